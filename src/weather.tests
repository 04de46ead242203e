test "another seed brings other weather" {
  expect Weather { seed: 1, players: 3 }.actual(0) != Weather { seed: 2, players: 3 }.actual(0)
}

test "each player gets a different forecast" (weather: Weather, period: u16) {
  forecasts = List.filled_by(weather.players, seat => weather.forecast(seat, period))
  for forecast in forecasts { expect forecasts.count(other => other == forecast) == 1 }
}

test "a forecast is rough, but near the truth" (weather: Weather, period: u16) {
  forecast = weather.forecast(each(0..3), period)
  truth = List.filled_by(4, ahead => weather.actual(Int(period) + ahead))
  expect forecast != truth
  for ahead in 0..4 {
    expect (forecast[ahead].wind - truth[ahead].wind).abs() <= 30 * weather.players
    expect (forecast[ahead].demand - truth[ahead].demand).abs() <= 12 * weather.players
  }
}
