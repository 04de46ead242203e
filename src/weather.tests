test "another seed brings other weather" {
  expect Weather { seed: 1, players: 3 }.actual(0) != Weather { seed: 2, players: 3 }.actual(0)
}

// A teacher may have written a lesson around a seed, so a later version has to bring the same day.
test "a seed keeps its weather and its forecasts" {
  sky = Weather { seed: 7, players: 6 }
  expect List.filled_by(4, period => sky.actual(period)).map(each => (each.wind, each.demand))
    == [(453, 630), (479, 1050), (533, 818), (380, 1264)]
  expect sky.forecast(5, 9).map(each => (each.wind, each.demand))
    == [(130, 1012), (277, 773), (191, 1283), (191, 514)]
}

type TableNumber = Int where 0 <= it <= 9

test "each player at each table gets a different forecast" (
  seed: Int,
  players: PlayerCount,
  period: u16,
) {
  forecasts = List.filled_by(
    10 * players,
    at => Weather { seed, players, table: at / players }.forecast(at % players, period),
  )
  for forecast in forecasts { expect forecasts.count(other => other == forecast) == 1 }
}

test "a forecast is rough, but near the truth" (
  seed: Int,
  players: PlayerCount,
  table: TableNumber,
  period: u16,
) {
  weather = Weather { seed, players, table }
  forecast = weather.forecast(each(0..3), period)
  truth = List.filled_by(4, ahead => Weather { seed, players }.actual(Int(period) + ahead))
  expect forecast != truth
  for ahead in 0..4 {
    expect (forecast[ahead].wind - truth[ahead].wind).abs() <= 30 * weather.players
    expect (forecast[ahead].demand - truth[ahead].demand).abs() <= 12 * weather.players
  }
}
