fn offer(quantity: market.Quantity, price: Price) -> Offer { Offer { quantity, price } }

// A player who has pumped 50 MWh at $20.
fn half_full() -> Player {
  var ann = Player.new("ann")
  ann.place(:buy, offer(50, 30))
  ann.settle(20, bought: 50, sold: 0)
  ann
}

test "50 MWh pumped gives back 40, and both are paid at the market price" {
  var ann = half_full()
  expect ann.profit == -1000
  expect ann.place(:sell, offer(41, 60)) fails :too_much(:sell, 40)

  ann.place(:sell, offer(40, 60))
  ann.settle(100, bought: 0, sold: 40)
  expect ann.profit == 3000 and ann.reservoir.water == 0
}

test "an empty reservoir has nothing to sell, and a full one has no room" {
  expect Player.new("bob").place(:sell, offer(1, 0)) fails :too_much(:sell, 0)

  var ann = half_full()
  ann.place(:buy, offer(50, 30))
  ann.settle(30, bought: 50, sold: 0)
  expect ann.reservoir.water == 800
  expect ann.place(:buy, offer(1, 30)) fails :too_much(:buy, 0)
  expect ann.place(:sell, offer(51, 30)) fails :too_much(:sell, 50)
}

test "offers count against the limit together, until they're canceled" {
  var ann = Player.new("ann")
  ann.place(:buy, offer(30, 40))
  expect ann.place(:buy, offer(21, 20)) fails :too_much(:buy, 50)
  ann.place(:buy, offer(20, 20))

  ann.cancel_offers()
  ann.place(:buy, offer(50, 10))
  expect ann.book == Book { bids: [offer(50, 10)] }
}

test "a player may buy low and sell high at once, but never from themselves" {
  var ann = half_full()
  ann.place(:buy, offer(10, 40))
  expect ann.place(:sell, offer(10, 40)) fails :trades_with_self
  ann.place(:sell, offer(10, 41))
  expect ann.place(:buy, offer(10, 41)) fails :trades_with_self
}
