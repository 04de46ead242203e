// The game as text. It's all ASCII, so that any client can show it. No text
// here ends with a newline.
import unicode
import ./game { Bill, Game, Report }
import ./grid
import ./market { Book, Offer }
import ./player { Player }
import ./reservoir { Reservoir, capacity_mwh, max_flow, water_per_mwh, water_per_mwh_pumped }
import ./seating { max_class_size }
import ./weather { Conditions, PlayerCount, max_players, min_players, periods_per_day }

const gauge_width = 20
const dollars_per_mark = 8  // in the supply curve's bars

pub const welcome = """
  PUMP TONIGHT, SELL TOMORROW
  Type 'join NAME' to take a reservoir, or stay and watch. 'help' has the rules.
  """

pub const first_steps = "Make offers such as 'buy 30 at 25' or 'sell 30 at 90', then type 'ready'."

pub const clock_stopped = "The teacher has stopped the clock."

const rules = """
  Buy power when it's cheap to pump water uphill, and sell it when it's dear.
  Your reservoir holds {capacity_mwh} MWh, and you can trade up to {max_flow} MWh in a period.
  Each {water_per_mwh} MWh that you pump gives back {water_per_mwh_pumped}. Water left at the end earns nothing.
  Offers are secret, and last for one period. You can make several.
  Everyone trades at the one price where supply meets demand, so pumping raises
  the price and selling lowers it. The highest profit wins.

    join NAME       take a seat
    rejoin KEY      take your seat back after losing the connection
  """

const game_commands = """
    buy 30 at 25    pump up to 30 MWh, if the price is $25 or less
    sell 30 at 90   generate up to 30 MWh, if the price is $90 or more
    again           replace your offers with those you had at this time yesterday
    cancel          withdraw all your offers
    ready           seal your offers, or pass if you have none
    status          show where things stand
    quit            disconnect
  """

pub const help = """
  {rules}
    start           begin the game, once {min_players} to {max_players} have a seat
  {game_commands}
  """

pub const class_help = """
  {rules}
  {game_commands}
    table 2         show that table's latest results
    teach KEY       become the teacher

  Only the teacher can type these:
    start           begin the game, once {min_players} to {max_class_size} have a seat
    hold            stop the clock
    resume          let the clock run again
    close           make this period's time run out now
    end             end the game now, without trading in this period
  """

fn dollars(amount: Int) -> Text {
  "{if amount < 0 { "-" } else { "" }}${amount.abs().with_commas()}"
}

fn stored_mwh(lake: Reservoir) -> Text {
  "{lake.water / water_per_mwh}.{lake.water % water_per_mwh}"
}

fn gauge(lake: Reservoir) -> Text {
  filled = (lake.water * gauge_width).ceil_div(capacity_mwh * water_per_mwh)
  "[{"~".repeat(filled).pad_end(gauge_width)}]"
}

fn period_name(period: Size) -> Text {
  "Day {period / periods_per_day + 1}, {weather.part_of(period).name}"
}

// Lays out rows with their first column to the left, and the others to the right.
fn columns(rows: [List<Text>]) -> Text {
  unicode.format_table(rows, [:left, :right, :right, :right, :right, :right]).trim_end()
}

pub fn heading(current: Game) -> Text {
  total = current.days * periods_per_day
  "\n=== {period_name(current.period)} (period {current.period + 1} of {total}) ==="
}

pub fn time_left(left: Duration) -> Text {
  seconds = max(left.ms().ceil_div(1000), 1)  // A market that's overdue is about to close.
  if seconds < 120 {
    return "The market closes within {seconds.with_noun("second", "seconds")}."
  }

  rest = if seconds % 60 == 0 { "" } else { " {(seconds % 60).with_noun("second")}" }
  "The market closes within {seconds / 60} minutes{rest}."
}

pub fn table_mates(table: Size, traders: [Player]) -> Text {
  "You are at table {table + 1}: {traders.map(owner => owner.name).join(", ")}."
}

// What one player, and nobody else, is told before they make their offers.
// It isn't given the game, so it can't show anything of the other players'.
pub fn briefing(owner: Player, period: Size, players: PlayerCount, day: [Conditions]) -> Text {
  [forecast(period, players, day), position(owner), offers(owner.book)].join("\n")
}

fn forecast(period: Size, players: PlayerCount, day: [Conditions]) -> Text {
  var rows: List<List<Text>> = [
    ["Your forecast", "Town MWh", "Wind MWh", "Price without reservoirs"],
  ]
  for ahead, expected in day {
    rows.push([
      "  {weather.part_of(period + ahead).name}{if ahead == 0 { " (now)" } else { "" }}",
      "{expected.demand}",
      "{expected.wind}",
      dollars(grid.price_alone(players, expected)),
    ])
  }

  columns(rows)
}

fn position(owner: Player) -> Text {
  lake = owner.reservoir
  """
    Your reservoir {gauge(lake)} {stored_mwh(lake)} of {capacity_mwh} MWh, profit {dollars(owner.profit)}
    You can buy up to {lake.pump_limit()} MWh, or sell up to {lake.turbine_limit()}.
    """
}

pub fn offers(book: Book) -> Text {
  all = book.bids.map(bid => "buy {bid.quantity} at {dollars(bid.price)}")
    + book.asks.map(ask => "sell {ask.quantity} at {dollars(ask.price)}")
  if all.is_empty() { "You have no offers." } else { "Your offers: {all.join(", ")}." }
}

// What a table is told when its market has closed, and its players have been settled with.
pub fn results(traders: [Player], report: Report) -> Text {
  [
    "\n--- {period_name(report.period)}: the price is {dollars(report.price)} ---",
    supply_curve(report),
    "",
    "The town took {report.town_bought} MWh, and the wind could give {report.conditions.wind}.",
    price_effect(report),
    trades(traders, report),
  ].join("\n")
}

// What a class's watchers are told in place of every table's results.
pub fn summary(reports: [Report]) -> Text {
  var rows: List<List<Text>> = [
    ["Table", "Players", "Price", "Without reservoirs", "Bought", "Sold"],
  ]
  for table, report in reports {
    rows.push([
      "  {table + 1}",
      "{report.bought.size}",
      dollars(report.price),
      dollars(report.price_alone),
      "{report.bought.sum()}",
      "{report.sold.sum()}",
    ])
  }

  "\n--- {period_name(reports[0].period)} ---\n{columns(rows)}"
}

fn price_effect(report: Report) -> Text {
  before = dollars(report.price_alone)
  if report.price == report.price_alone { return "The reservoirs left the price at {before}." }
  direction = if report.price > report.price_alone { "up" } else { "down" }
  "The reservoirs moved the price {direction} from {before} to {dollars(report.price)}."
}

// A staircase on its side, with a line drawn across it at the market's price.
fn supply_curve(report: Report) -> Text {
  var rows: List<List<Text>> = [["Supply curve", "MWh", "Total", "Offer"]], total = 0
  for source in report.supply_curve {
    Offer { quantity, price } = source.ask
    total += quantity
    mark = if price <= report.price { "#" } else { "." }
    bar = mark.repeat(price.ceil_div(dollars_per_mark))
    rows.push(["  {source.title}", "{quantity}", "{total}", dollars(price), bar])
  }

  layout = unicode.format_table(rows, [:left, :right, :right, :right, :left])
  var lines = layout.lines().map(line => Text(line.trim_end()))
  traded = report.grid_sold + report.sold.sum()
  lines.insert(
    1 + report.supply_curve.count(source => source.ask.price <= report.price),
    "  ======== {traded} MWh traded at {dollars(report.price)} ========",
  )
  lines.join("\n")
}

fn trades(traders: [Player], report: Report) -> Text {
  var rows: List<List<Text>> = [["Player", "Bought", "Sold", "Earned", "Profit", "Stored MWh"]]
  for place, owner in traders {
    rows.push([
      "  {owner.name}",
      "{report.bought[place]}",
      "{report.sold[place]}",
      dollars(report.price * (report.sold[place] - report.bought[place])),
      dollars(owner.profit),
      "{stored_mwh(owner.reservoir)} {gauge(owner.reservoir)}",
    ])
  }

  columns(rows)
}

// The seed is told only now, since it gives away the weather.
pub fn standings(finished: Game, has_tables: Bool) -> Text {
  var rows: List<List<Text>> = [["Player", "Profit", "MWh bought", "MWh sold"]]
  if has_tables { rows[0].push("Table") }

  seats = List.filled_by(finished.players.size, seat => seat)
  for seat in seats.sorted_by(each => -finished.players[each].profit) {
    owner = finished.players[seat]
    rank = 1 + finished.players.count(other => other.profit > owner.profit)
    lake = owner.reservoir
    var row: List<Text> = [
      "{rank}. {owner.name}",
      dollars(owner.profit),
      "{lake.pumped}",
      "{lake.generated}",
    ]
    if has_tables { row.push("{finished.seating.table_of(seat) + 1}") }
    rows.push(row)
  }

  var bills = List<Text>()
  for table, bill in finished.bills {
    bills.push(if has_tables { "Table {table + 1}: {town_bill(bill)}" } else { town_bill(bill) })
  }

  """

    === The game is over ===
    {columns(rows)}
    {bills.join("\n")}
    The weather came from seed {finished.seed}.
    """
}

fn town_bill(bill: Bill) -> Text {
  "The town paid {dollars(bill.paid)}. Without reservoirs it would have paid {dollars(bill.alone)}."
}

expect dollars(-1350) == "-$1,350" and dollars(0) == "$0"
