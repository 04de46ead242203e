// One game, from its first night to its last evening.
import ./grid { Source }
import ./market { Book, Offer, Price, max_price, total_demand, total_supply, would_buy, would_sell }
import ./player { Player, Side, has_added, may_offer }
import ./reservoir
import ./weather { Conditions, PlayerCount, Weather, periods_per_day }

pub type Days = Int where 1 <= it <= 1000

pub type Game {
  pub readonly weather: Weather,
  pub readonly days: Days,
  pub readonly players: List<Player>,  // by seat
  pub readonly period: Size = 0,       // the one that's open for offers
  pub readonly town_bill: Int = 0,
  pub readonly town_bill_alone: Int = 0,  // what it would be if no reservoir had traded
}
  claim @players.size == @weather.players

  // Nothing that happens in a game changes its weather.
  claim every method { @weather == old @weather and @days == old @days }

// What happened in one period. All of it is public.
pub data Report {
  period: Size,
  conditions: Conditions,
  price: Price,
  price_alone: Price,  // what it would have been if no reservoir had traded
  town_bought: Int,
  grid_sold: Int,     // by the wind farm and the plants
  bought: List<Int>,  // by seat
  sold: List<Int>,
  supply_curve: List<Source>,
}

pub fn Game.new(seed: Int, days: Days, names: [Text]) -> Game {
  require weather.min_players <= names.size <= weather.max_players
  claim result.weather == Weather { seed, players: names.size }
  claim result.days == days and result.period == 0
  claim result.players.size == names.size
  claim every seat, owner in result.players {
    owner.name == names[seat]
      and owner.book == Book {}
      and owner.profit == 0
      and owner.reservoir.pumped == 0
  }

  Game {
    weather: Weather { seed, players: names.size },
    days,
    players: names.map(name => Player.new(name)),
  }
}

pub fn Game.periods_left(self) -> Int { @days * periods_per_day - @period }

pub fn Game.is_over(self) -> Bool { @periods_left() <= 0 }

// One player's forecast, which stops at the end of the game.
pub fn Game.forecast(self, seat: Size) -> List<Conditions> {
  require not @is_over()
  claim result == @weather.forecast(seat, @period).first_items(@periods_left())

  copy @weather.forecast(seat, @period).first_items(@periods_left())
}

pub fn Game.place(edit self, seat: Size, side: Side, offer: Offer) {
  require seat < @players.size
  claim succeeds == may_offer((old @players)[seat], side, offer)
  claim if fails { identical(self, old self) }
  claim if succeeds {
    has_added((old @players)[seat].book, @players[seat].book, side, offer)
  }

  claim differs_only_in_book(old self, self, seat)

  @players[seat].place(side, offer)
}

pub fn Game.cancel_offers(edit self, seat: Size) {
  require seat < @players.size
  claim @players[seat].book == Book {}
  claim differs_only_in_book(old self, self, seat)

  @players[seat].cancel_offers()
}

// Finds the price, moves the water and the money, and opens the next period.
pub fn Game.close_market(edit self) -> Report {
  require not @is_over()
  claim @players.size == (old @players).size
  claim result.bought.size == @players.size and result.sold.size == @players.size

  // The market uses this period's weather, whatever anyone has traded.
  claim result.conditions == @weather.actual(old @period)
  claim result.period == old @period and @period == old @period + 1

  // Power bought equals power sold.
  claim result.bought.sum() + result.town_bought == result.sold.sum() + result.grid_sold

  claim is_fair(
    grid.book(@weather.players, result.conditions),
    result.price,
    result.town_bought,
    result.grid_sold,
  )
  claim every seat in 0..@players.size {
    is_fair((old @players)[seat].book, result.price, result.bought[seat], result.sold[seat])
  }

  claim every seat in 0..@players.size {
    is_settled(
      (old @players)[seat],
      @players[seat],
      result.price,
      result.bought[seat],
      result.sold[seat],
    )
  }

  // However hard the players pump, the town's lights stay on.
  claim result.town_bought == result.conditions.demand

  claim every seat, owner in @players { owner.name == (old @players)[seat].name }

  // No offer outlasts its period.
  claim every owner in @players { owner.book == Book {} }

  conditions = @weather.actual(@period)
  books = [grid.book(@weather.players, conditions)] + @players.map(p => p.book)
  clearing = market.clear(books)

  // Even at the highest price, where a pump ties with the town, the grid can cover them all.
  prove every owner in @players { would_buy(owner.book, max_price) <= reservoir.max_flow }
  prove total_demand(books[1..], max_price) <= @players.size * reservoir.max_flow
  prove total_demand(books, max_price) <= would_sell(books[0], max_price)
  prove would_sell(books[0], max_price) <= total_supply(books, max_price)
  prove clearing.bought[0] == conditions.demand

  report = Report {
    period: @period,
    conditions,
    price: clearing.price,
    price_alone: grid.price_alone(@weather.players, conditions),
    town_bought: clearing.bought[0],
    grid_sold: clearing.sold[0],
    bought: copy clearing.bought[1..],
    sold: copy clearing.sold[1..],
    supply_curve: @supply_curve(conditions),
  }

  for seat in 0..@players.size {
    @players[seat].settle(report.price, report.bought[seat], report.sold[seat])
  }

  @town_bill += report.town_bought * report.price
  @town_bill_alone += report.town_bought * report.price_alone
  @period += 1
  report
}

// All that's on offer, cheapest first. The players' offers at each price are pooled and unnamed.
fn Game.supply_curve(self, conditions: Conditions) -> List<Source> {
  var pooled = Map<Price, Int>()
  for owner in @players {
    for ask in owner.book.asks { pooled.get_or_insert(ask.price, 0) += ask.quantity }
  }

  var curve = grid.sources(@weather.players, conditions)
  for price, quantity in pooled {
    curve.push(Source { title: "RESERVOIRS", ask: Offer { quantity, price } })
  }

  curve.retain(source => source.ask.quantity > 0)
  curve.sort_by(source => source.ask.price)
  curve
}

// A trader trades no more than they agreed to at the price, and all that they offered at a better
// one.
spec fn is_fair(book: Book, price: Int, bought: Int, sold: Int) -> Bool {
  would_buy(book, price + 1) <= bought <= would_buy(book, price)
    and would_sell(book, price - 1) <= sold <= would_sell(book, price)
}

// Just what was traded goes through the pump and the turbine, and is paid for at the price.
spec fn is_settled(before: Player, after: Player, price: Int, bought: Int, sold: Int) -> Bool {
  after.reservoir.pumped == before.reservoir.pumped + bought
    and after.reservoir.generated == before.reservoir.generated + sold
    and after.profit == before.profit + price * (sold - bought)
}

// The two games are the same, except perhaps for this seat's offers.
pub spec fn differs_only_in_book(one: Game, other: Game, seat: Int) -> Bool {
  one.players.size == other.players.size
    and identical(other, Game { ..one, players: other.players })
    and every at, owner in one.players {
      twin = other.players[at]
      twin.name == owner.name
        and twin.profit == owner.profit
        and twin.reservoir == owner.reservoir
        and (at == seat or twin.book == owner.book)
    }
}
