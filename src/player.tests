fn offer(quantity: market.Quantity, price: Price) -> Offer { Offer { quantity, price } }

// A player who has pumped 50 MWh at $20.
fn half_full() -> Player {
  var ann = Player.new("ann")
  ann.add_offer(:buy, offer(50, 30))
  ann.settle(20, bought: 50, sold: 0)
  ann
}

test "50 MWh pumped gives back 40, and both are paid at the market price" {
  var ann = half_full()
  expect ann.profit == -1000
  expect ann.add_offer(:sell, offer(41, 60)) fails :too_much(:sell, 40)

  ann.add_offer(:sell, offer(40, 60))
  ann.settle(100, bought: 0, sold: 40)
  expect ann.profit == 3000 and ann.reservoir.water == 0
}

test "an empty reservoir has nothing to sell, and a full one has no room" {
  expect Player.new("bob").add_offer(:sell, offer(1, 0)) fails :too_much(:sell, 0)

  var ann = half_full()
  ann.add_offer(:buy, offer(50, 30))
  ann.settle(30, bought: 50, sold: 0)
  expect ann.reservoir.water == 800
  expect ann.add_offer(:buy, offer(1, 30)) fails :too_much(:buy, 0)
  expect ann.add_offer(:sell, offer(51, 30)) fails :too_much(:sell, 50)
}

test "offers count against the limit together, until they're canceled" {
  var ann = Player.new("ann")
  ann.add_offer(:buy, offer(30, 40))
  expect ann.add_offer(:buy, offer(21, 20)) fails :too_much(:buy, 50)
  ann.add_offer(:buy, offer(20, 20))

  ann.cancel_offers()
  ann.add_offer(:buy, offer(50, 10))
  expect ann.book == Book { bids: [offer(50, 10)] }
}

test "a player may buy low and sell high at once, but never from themselves" {
  var ann = half_full()
  ann.add_offer(:buy, offer(10, 40))
  expect ann.add_offer(:sell, offer(10, 40)) fails :trades_with_self
  ann.add_offer(:sell, offer(10, 41))
  expect ann.add_offer(:buy, offer(10, 41)) fails :trades_with_self
}

fn Player.pass(edit self, periods: Int) {
  for _ in 0..periods { @settle(20, bought: 0, sold: 0) }
}

test "offers that didn't trade can be repeated four periods later, and at no other time" {
  var ann = half_full()
  ann.pass(4)
  for bid in [offer(5, 3), offer(7, 9), offer(5, 3)] { ann.add_offer(:buy, bid) }
  for ask in [offer(4, 90), offer(6, 80)] { ann.add_offer(:sell, ask) }
  typed = ann.book
  periods = each(1..=8)
  ann.pass(periods)

  if periods == 4 {
    ann.repeat_offers()
    expect ann.book == typed
  } else {
    expect ann.repeat_offers() fails :nothing_to_repeat
  }
}

test "yesterday's bids need room in the reservoir, which the bids that they replace don't take" {
  pumped_since = each(0, 1)
  var ann = half_full()
  ann.add_offer(:buy, offer(1, 20))
  ann.settle(20, bought: pumped_since, sold: 0)
  ann.pass(2)
  ann.add_offer(:buy, offer(49, 5))

  if pumped_since == 0 {
    ann.repeat_offers()
    expect ann.book == Book { bids: [offer(50, 30)] }
  } else {
    expect ann.repeat_offers() fails :too_much(:buy, 49)
    expect ann.book == Book { bids: [offer(49, 5)] }
  }
}

test "if there's too little water for yesterday's offers, none of them is repeated" {
  sold = each(10, 11)
  var ann = half_full()
  ann.add_offer(:buy, offer(5, 3))
  for ask in [offer(20, 50), offer(10, 90)] { ann.add_offer(:sell, ask) }
  typed = ann.book
  ann.settle(50, bought: 0, sold: sold)
  ann.pass(3)

  if sold == 10 {
    ann.repeat_offers()
    expect ann.book == typed
  } else {
    expect ann.repeat_offers() fails :too_much(:sell, 29)
    expect ann.book == Book {}
  }
}
