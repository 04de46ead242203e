// The game as text. It's all ASCII, so that any client can show it. No text
// here ends with a newline.
import unicode
import ./game { Game }
import ./grid
import ./market { Book }
import ./player { Player }
import ./reservoir { Reservoir, capacity_mwh, water_per_mwh }
import ./weather { periods_per_day }

const gauge_width = 20

fn dollars(amount: Int) -> Text {
  "{if amount < 0 { "-" } else { "" }}${amount.abs().with_commas()}"
}

fn stored_mwh(lake: Reservoir) -> Text {
  "{lake.water / water_per_mwh}.{lake.water % water_per_mwh}"
}

fn gauge(lake: Reservoir) -> Text {
  filled = (lake.water * gauge_width).ceil_div(capacity_mwh * water_per_mwh)
  "[{"~".repeat(filled).pad_end(gauge_width)}]"
}

fn period_name(period: Size) -> Text {
  "Day {period / periods_per_day + 1}, {weather.part_of(period).name}"
}

// Lays out rows with their first column to the left, and the others to the right.
fn columns(rows: [List<Text>]) -> Text {
  unicode.format_table(rows, [:left, :right, :right, :right, :right, :right]).trim_end()
}

pub fn heading(current: Game) -> Text {
  total = current.days * periods_per_day
  "\n=== {period_name(current.period)} (period {current.period + 1} of {total}) ==="
}

// What one player, and nobody else, is told before they make their offers.
pub fn briefing(current: Game, seat: Size) -> Text {
  owner = current.players[seat]
  [forecast(current, seat), position(owner), offers(owner.book)].join("\n")
}

fn forecast(current: Game, seat: Size) -> Text {
  var rows: List<List<Text>> = [
    ["Your forecast", "Town MWh", "Wind MWh", "Price without reservoirs"],
  ]
  for ahead, expected in current.forecast(seat) {
    rows.push([
      "  {weather.part_of(current.period + ahead).name}{if ahead == 0 { " (now)" } else { "" }}",
      "{expected.demand}",
      "{expected.wind}",
      dollars(grid.price_alone(current.weather.players, expected)),
    ])
  }

  columns(rows)
}

fn position(owner: Player) -> Text {
  lake = owner.reservoir
  """
    Your reservoir {gauge(lake)} {stored_mwh(lake)} of {capacity_mwh} MWh, profit {dollars(owner.profit)}
    You can buy up to {lake.pump_limit()} MWh, or sell up to {lake.turbine_limit()}.
    """
}

pub fn offers(book: Book) -> Text {
  all = book.bids.map(bid => "buy {bid.quantity} at {dollars(bid.price)}")
    + book.asks.map(ask => "sell {ask.quantity} at {dollars(ask.price)}")
  if all.is_empty() { "You have no offers." } else { "Your offers: {all.join(", ")}." }
}

expect dollars(-1350) == "-$1,350" and dollars(0) == "$0"
