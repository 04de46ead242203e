// One game, from its first night to its last evening. Each table has a market of its own, and all
// of them share the period.
import ./grid { Source }
import ./market { Book, Offer, Price, max_price, total_demand, total_supply, would_buy, would_sell }
import ./player {
  Player, Side, four_periods_ago, has_added, has_no_past, may_offer, may_repeat, remembers_book,
}
import ./reservoir
import ./seating { Seating, max_class_size }
import ./weather { Conditions, PlayerCount, Weather, periods_per_day }

pub type Days = Int where 1 <= it <= 1000

// What a table's town has paid, and what it would have if no reservoir had traded.
pub data Bill { paid: Int = 0, alone: Int = 0 }

pub type Game {
  pub readonly seed: Int,
  pub readonly days: Days,
  pub readonly seating: Seating,
  pub readonly players: List<Player>,  // by seat
  pub readonly bills: List<Bill>,      // by table
  pub readonly period: Size = 0,       // the one that's open for offers
}
  claim @players.size == @seating.seats and @bills.size == @seating.tables()

  // Nothing that happens in a game changes its weather or its tables.
  claim every method {
    @seed == old @seed and @days == old @days and @seating == old @seating
  }

  // Only a market's close changes what anyone can repeat.
  claim every method except [close_market] {
    every seat, owner in @players { owner.past_books == (old @players)[seat].past_books }
  }

// What happened at one table in one period. All of it is public.
pub data Report {
  period: Size,
  conditions: Conditions,
  price: Price,
  price_alone: Price,  // what it would have been if no reservoir had traded
  town_bought: Int,
  grid_sold: Int,     // by the wind farm and the plants
  bought: List<Int>,  // by place at the table
  sold: List<Int>,
  supply_curve: List<Source>,
}

pub fn Game.new(seed: Int, days: Days, names: [Text]) -> Game {
  require weather.min_players <= names.size <= max_class_size
  claim result.seed == seed and result.seating.seats == names.size
  claim result.days == days and result.period == 0
  claim result.players.size == names.size
  claim every seat, owner in result.players {
    owner.name == names[seat]
      and owner.book == Book {}
      and owner.profit == 0
      and owner.reservoir.pumped == 0
      and has_no_past(owner)
  }

  dealt = Seating { seats: names.size }
  Game {
    seed,
    days,
    seating: dealt,
    players: names.map(name => Player.new(name)),
    bills: List.filled(dealt.tables(), Bill {}),
  }
}

pub fn Game.weather_at(self, table: Size) -> Weather {
  Weather { seed: @seed, players: @seating.size_of(table), table }
}

pub fn Game.players_at(self, table: Size) -> List<Player> {
  require table < @seating.tables()
  claim never panics

  List.filled_by(@seating.size_of(table), place => @players[@seating.seat_at(table, place)])
}

pub fn Game.periods_left(self) -> Int { @days * periods_per_day - @period }

pub fn Game.is_over(self) -> Bool { @periods_left() <= 0 }

// One player's forecast, which stops at the end of the game.
pub fn Game.forecast(self, seat: Size) -> List<Conditions> {
  require not @is_over()
  claim result
    == @weather_at(@seating.table_of(seat))
      .forecast(@seating.place_of(seat), @period)
      .first_items(@periods_left())

  sky = @weather_at(@seating.table_of(seat))
  copy sky.forecast(@seating.place_of(seat), @period).first_items(@periods_left())
}

pub fn Game.add_offer(edit self, seat: Size, side: Side, offer: Offer) {
  require seat < @players.size
  claim succeeds == may_offer((old @players)[seat], side, offer)
  claim if fails { identical(self, old self) }
  claim if succeeds {
    has_added((old @players)[seat].book, @players[seat].book, side, offer)
  }

  claim differs_only_in_open_book(old self, self, seat)

  @players[seat].add_offer(side, offer)
}

pub fn Game.cancel_offers(edit self, seat: Size) {
  require seat < @players.size
  claim @players[seat].book == Book {}
  claim differs_only_in_open_book(old self, self, seat)

  @players[seat].cancel_offers()
}

pub fn Game.repeat_offers(edit self, seat: Size) {
  require seat < @players.size
  claim succeeds == may_repeat((old @players)[seat])
  claim if fails { identical(self, old self) }
  claim if succeeds {
    @players[seat].book == four_periods_ago((old @players)[seat])
  }

  claim differs_only_in_open_book(old self, self, seat)

  @players[seat].repeat_offers()
}

// Finds each table's price, moves the water and the money, and opens the next period. Returns a
// report for each table.
pub fn Game.close_market(edit self) -> List<Report> {
  require not @is_over()
  claim @players.size == (old @players).size

  // Every table's market closes, and for the same period.
  claim result.size == @seating.tables() and @period == old @period + 1
  claim every report in result { report.period == old @period }

  // A table's auction is run with its own players and weather, and with nothing else.
  claim every table, report in result {
    report == run_auction((old self).weather_at(table), old @period, (old self).players_at(table))
  }

  // The market uses this period's weather, whatever anyone has traded.
  claim every table, report in result {
    report.conditions == @weather_at(table).actual(old @period)
      and is_sound(report, @seating.size_of(table))
  }

  // Each player trades in their own table's market, within their offers and at its price.
  claim every seat, was in old @players {
    report = result[@seating.table_of(seat)]
    place = @seating.place_of(seat)
    is_fair(was.book, report.price, report.bought[place], report.sold[place])
      and is_settled(was, @players[seat], report.price, report.bought[place], report.sold[place])
  }

  claim every seat, owner in @players { owner.name == (old @players)[seat].name }

  // No offer outlasts its period.
  claim every owner in @players { owner.book == Book {} }

  // Each player remembers their own offers, whether or not they traded.
  claim every seat, was in old @players { remembers_book(was, @players[seat]) }

  reports = List.filled_by(
    @seating.tables(),
    table => run_auction(@weather_at(table), @period, @players_at(table)),
  )

  for seat in 0..@players.size {
    report = reports[@seating.table_of(seat)]
    place = @seating.place_of(seat)
    @players[seat].settle(report.price, report.bought[place], report.sold[place])
  }

  for table, report in reports {
    @bills[table].paid += report.town_bought * report.price
    @bills[table].alone += report.town_bought * report.price_alone
  }

  @period += 1
  reports
}

// One table's auction. It isn't given the game, so nothing at another table can move it.
fn run_auction(sky: Weather, period: Size, traders: [Player]) -> Report uses nothing {
  require traders.size == sky.players
  claim result.period == period and result.conditions == sky.actual(period)
  claim is_sound(result, sky.players)
  claim every place, owner in traders {
    is_fair(owner.book, result.price, result.bought[place], result.sold[place])
  }

  conditions = sky.actual(period)
  books = [grid.book(sky.players, conditions)] + traders.map(p => p.book)
  clearing = market.clear(books)

  // Even at the highest price, where a pump ties with the town, the grid can cover them all.
  prove every owner in traders { would_buy(owner.book, max_price) <= reservoir.max_flow }
  prove total_demand(books[1..], max_price) <= traders.size * reservoir.max_flow
  prove total_demand(books, max_price) <= would_sell(books[0], max_price)
  prove would_sell(books[0], max_price) <= total_supply(books, max_price)
  prove clearing.bought[0] == conditions.demand

  Report {
    period,
    conditions,
    price: clearing.price,
    price_alone: grid.price_alone(sky.players, conditions),
    town_bought: clearing.bought[0],
    grid_sold: clearing.sold[0],
    bought: copy clearing.bought[1..],
    sold: copy clearing.sold[1..],
    supply_curve: supply_curve(traders, conditions),
  }
}

// All that's on offer, cheapest first. The players' offers at each price are pooled and unnamed.
fn supply_curve(traders: [Player], conditions: Conditions) -> List<Source> {
  var pooled = Map<Price, Int>()
  for owner in traders {
    for ask in owner.book.asks { pooled.get_or_insert(ask.price, 0) += ask.quantity }
  }

  var curve = grid.sources(traders.size, conditions)
  for price, quantity in pooled {
    curve.push(Source { title: "RESERVOIRS", ask: Offer { quantity, price } })
  }

  curve.retain(source => source.ask.quantity > 0)
  curve.sort_by(source => source.ask.price)
  curve
}

// Two games that agree at one table still do once their markets have closed, whatever was offered,
// stored or earned at the others. This is only here to be proved.
pub fn tables_are_apart(take one: Game, take other: Game, table: Size) -> ProofOnly<Bool> {
  proved require table < one.seating.tables() and agree_at(one, other, table)
  claim result

  prove identical(one.players_at(table), other.players_at(table))
  reports = one.close_market()
  other_reports = other.close_market()
  proof_only(reports[table] == other_reports[table] and agree_at(one, other, table))
}

// If a seat repeats its offers in one game, and has typed the same ones in another, the markets
// come out the same and leave the same game. This is only here to be proved.
pub fn repeating_is_typing(take repeated: Game, take typed: Game, seat: Size) -> ProofOnly<Bool> {
  proved require seat < repeated.players.size and may_repeat(repeated.players[seat])
  proved require differs_only_in_open_book(repeated, typed, seat)
  proved require typed.players[seat].book == four_periods_ago(repeated.players[seat])
  claim succeeds and result

  repeated.repeat_offers(seat)
  prove identical(repeated, typed)
  reports = repeated.close_market()
  typed_reports = typed.close_market()
  proof_only(reports == typed_reports and repeated == typed)
}

spec fn agree_at(one: Game, other: Game, table: Int) -> Bool {
  one.seed == other.seed
    and one.seating == other.seating
    and one.period == other.period
    and every seat, owner in one.players {
      one.seating.table_of(seat) != table or owner == other.players[seat]
    }
}

// Power bought equals power sold, and the grid trades within its offers. However hard the players
// pump, the town's lights stay on.
spec fn is_sound(report: Report, players: PlayerCount) -> Bool {
  report.bought.size == players
    and report.sold.size == players
    and report.bought.sum() + report.town_bought == report.sold.sum() + report.grid_sold
    and is_fair(
      grid.book(players, report.conditions),
      report.price,
      report.town_bought,
      report.grid_sold,
    )
    and report.town_bought == report.conditions.demand
}

// A trader trades no more than they agreed to at the price, and all that they offered at a better
// one.
spec fn is_fair(book: Book, price: Int, bought: Int, sold: Int) -> Bool {
  would_buy(book, price + 1) <= bought <= would_buy(book, price)
    and would_sell(book, price - 1) <= sold <= would_sell(book, price)
}

// Just what was traded goes through the pump and the turbine, and is paid for at the price.
spec fn is_settled(before: Player, after: Player, price: Int, bought: Int, sold: Int) -> Bool {
  after.reservoir.pumped == before.reservoir.pumped + bought
    and after.reservoir.generated == before.reservoir.generated + sold
    and after.profit == before.profit + price * (sold - bought)
}

// The two games are the same, except perhaps for the offers that this seat has now.
pub spec fn differs_only_in_open_book(one: Game, other: Game, seat: Int) -> Bool {
  differs_only_in_open_and_past_books(one, other, seat)
    and every at, owner in one.players { other.players[at].past_books == owner.past_books }
}

// The two games are the same, except perhaps for this seat's offers, past and present.
pub spec fn differs_only_in_open_and_past_books(one: Game, other: Game, seat: Int) -> Bool {
  one.players.size == other.players.size
    and identical(other, Game { ..one, players: other.players })
    and every at, owner in one.players {
      twin = other.players[at]
      twin.name == owner.name
        and twin.profit == owner.profit
        and twin.reservoir == owner.reservoir
        and (at == seat or (twin.book == owner.book and twin.past_books == owner.past_books))
    }
}
