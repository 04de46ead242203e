import ./weather { Weather }

expect price_alone(3, Conditions { wind: 300, demand: 300 }) == 0
expect price_alone(3, Conditions { wind: 120, demand: 300 }) == 20
expect price_alone(3, Conditions { wind: 119, demand: 300 }) == 27
expect price_alone(6, Conditions { wind: 0, demand: 1290 }) == 300

test "the town is served even if every pump bids the most" (sky: Weather, period: u16) {
  conditions = Conditions { ..sky.actual(period), wind: 0 }
  pumps = Book { bids: [Offer { quantity: 50 * sky.players, price: max_price }] }
  expect market.clear([book(sky.players, conditions), pumps]).bought[0] == conditions.demand
}

test "on most days, it pays to pump at night and sell in the evening" {
  sky = Weather { seed: 1, players: each(3..=6) }
  var good_days = 0
  for day in 0..100 {
    night = price_alone(sky.players, sky.actual(4 * day))
    evening = price_alone(sky.players, sky.actual(4 * day + 3))
    if evening * 8 > night * 10 { good_days += 1 }
  }

  expect good_days >= 90
}
