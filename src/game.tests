fn new_game(seed: Int, days: Days, players: seating.ClassSize = 3) -> Game {
  Game.new(seed, days, List.filled_by(players, seat => "p{seat}"))
}

// On this seed's first night, the town needs 315 MWh and the wind gives 226. With 100 more for the
// pumps, the plants have to make 189, and only 180 costs less than $27.
test "pumping raises the price, and everyone pays the same" {
  var game = new_game(7, days: 1)
  game.add_offer(0, :buy, Offer { quantity: 50, price: 100 })
  game.add_offer(1, :buy, Offer { quantity: 50, price: 30 })
  game.add_offer(2, :buy, Offer { quantity: 50, price: 26 })

  report = game.close_market()[0]
  expect report.price_alone == 8 and report.price == 27
  expect report.bought == [50, 50, 0]
  expect game.players.map(each => each.profit) == [-1350, -1350, 0]
  expect game.bills == [Bill { paid: 315 * 27, alone: 315 * 8 }]
}

test "a day has four periods, and forecasts stop with the last" {
  var game = new_game(7, days: 1)
  for left in [4, 3, 2, 1] {
    expect not game.is_over() and game.forecast(0).size == left
    _ = game.close_market()
  }

  expect game.is_over()
}

fn Report.offered_up_to(self, price: Int) -> Int {
  @supply_curve.filter(source => source.ask.price <= price).sum(source => source.ask.quantity)
}

test "the supply curve pools the players' offers, and so doesn't say whose they are" {
  var game = new_game(7, days: 1)
  for seat in 0..2 {
    game.add_offer(seat, :buy, Offer { quantity: 50, price: 300 })
  }

  _ = game.close_market()
  for seat in 0..2 {
    game.add_offer(seat, :sell, Offer { quantity: 10 + seat, price: 60 })
  }

  expect game.close_market()[0].supply_curve.filter(source => source.ask.price == 60)
    == [Source { title: "RESERVOIRS", ask: Offer { quantity: 21, price: 60 } }]
}

type Seat = Int where 0 <= it <= 2
type Lot = Int where 1 <= it <= 60
type Move = offer(Seat, Side, Lot, Price) | cancel(Seat) | close

test "no play changes the weather or leaves the town short" (
  seed: Int,
  players: PlayerCount,
  moves: List<Move>,
) {
  var game = new_game(seed, 1000, players), idle = new_game(seed, 1000, players)
  for move in moves {
    match move {
      :offer(seat, side, quantity, price) => {
        game.add_offer(seat, side, Offer { quantity, price }) catch _ {}  // It may be refused.
      }
      :cancel(seat) => game.cancel_offers(seat)
      :close => {
        report = game.close_market()[0]
        unplayed = idle.close_market()[0]
        expect report.conditions == unplayed.conditions
        for seat in 0..players { expect game.forecast(seat) == idle.forecast(seat) }
        expect report.price_alone == unplayed.price
        expect report.town_bought == report.conditions.demand

        // What was traded lies on the curve's step at the price.
        traded = report.grid_sold + report.sold.sum()
        expect report.offered_up_to(report.price - 1) <= traded
        expect traded <= report.offered_up_to(report.price)
      }
    }
  }
}

// The total profit of a long game in which everyone pumps this much each night, and sells all that
// they can each evening.
fn profit_of_habit(players: PlayerCount, nightly: Lot) -> Int {
  var game = new_game(1, 50, players)
  while not game.is_over() {
    for seat in 0..players {
      match weather.part_of(game.period) {
        :night => game.add_offer(seat, :buy, Offer { quantity: nightly, price: 300 })
        :morning | :afternoon => {}
        :evening => {
          quantity = game.players[seat].reservoir.turbine_limit()
          game.add_offer(seat, :sell, Offer { quantity, price: 0 })
        }
      }
    }

    _ = game.close_market()
  }

  game.players.sum(each => each.profit)
}

test "storage pays, but less when everyone piles in" {
  players = each(3, 6)
  expect profit_of_habit(players, 25) > max(profit_of_habit(players, 50), 0)
}

type ClassSeat = Int where 0 <= it <= 59
type Round = List<(ClassSeat, Side, Lot, Price)>

test "each table of a class plays as a game of its size would alone" (
  seed: Int,
  players: seating.ClassSize,
  rounds: [Round; 3],
) {
  tables = (players + 5) / 6
  var class = new_game(seed, 1, players)
  var alone = List.filled_by(tables, table => new_game(seed, 1, (players - table - 1) / tables + 1))

  // Everyone begins by pumping, so that there's water to sell.
  opening: Round = List.filled_by(players, seat => (seat, :buy, 20 + seat / 2, 300))
  for round in [opening, rounds[0], rounds[1], rounds[2]] {
    for (drawn, side, quantity, price) in round {
      seat = drawn % players
      class.add_offer(seat, side, Offer { quantity, price }) catch _ {}  // It may be refused.
      alone[seat % tables].add_offer(seat / tables, side, Offer { quantity, price }) catch _ {}
    }

    reports = class.close_market()
    expect reports.size == tables
    for table in 0..tables {
      expect alone[table].close_market() == [reports[table]]
      expect alone[table].bills == [class.bills[table]]
    }

    for seat, owner in class.players {
      twin = alone[seat % tables].players[seat / tables]
      expect owner.profit == twin.profit and owner.reservoir == twin.reservoir
    }
  }
}

// The game after that seat has withdrawn its offers and typed these, unless one is refused.
fn retyped(take game: Game, seat: Size, book: Book) -> Game? {
  game.cancel_offers(seat)
  for bid in book.bids {
    game.add_offer(seat, :buy, bid) catch _ { return none }
  }

  for ask in book.asks {
    game.add_offer(seat, :sell, ask) catch _ { return none }
  }

  game
}

test "a game goes the same whether yesterday's offers are repeated or typed again" (
  seed: Int,
  players: seating.ClassSize,
  rounds: [Round; 12],
) {
  var repeated = new_game(seed, 3, players), typed = new_game(seed, 3, players)
  var closed = List<List<Book>>()  // by period, and then by seat

  // Everyone begins by pumping, so that there's water to sell and a reservoir can fill up.
  opening: Round = List.filled_by(players, seat => (seat, :buy, 50 - seat / 2, 300))
  for period, round in rounds {
    for seat in 0..players {
      yesterday = if period < 4 { Book {} } else { closed[period - 4][seat] }
      if yesterday != Book {} and retyped(typed, seat, yesterday) is some(game) {
        typed = game
        repeated.repeat_offers(seat)
      } else {
        expect repeated.repeat_offers(seat) fails _
      }
    }

    for (drawn, side, quantity, price) in if period == 0 { opening } else { round } {
      typed.add_offer(drawn % players, side, Offer { quantity, price }) catch _ { continue }
      repeated.add_offer(drawn % players, side, Offer { quantity, price })
    }

    closed.push(typed.players.map(owner => owner.book))
    expect repeated.close_market() == typed.close_market()
    expect repeated == typed
  }
}
