fn buyer(quantity: Quantity, price: Price) -> Book { Book { bids: [Offer { quantity, price }] } }

fn seller(quantity: Quantity, price: Price) -> Book { Book { asks: [Offer { quantity, price }] } }

test "the last seller who is needed sets the price" {
  expect clear([buyer(50, 300), seller(30, 10), seller(30, 40), seller(30, 90)])
    == Clearing { price: 40, bought: [50, 0, 0, 0], sold: [0, 30, 20, 0] }
}

test "a buyer who can't be filled sets the price" {
  expect clear([buyer(20, 300), buyer(40, 25), seller(30, 10), seller(30, 40)])
    == Clearing { price: 25, bought: [20, 10, 0, 0], sold: [0, 0, 30, 0] }
}

test "when several prices would clear the market, the lowest is taken" {
  expect clear([buyer(30, 80), seller(30, 20)]).price == 20
}

test "offers that tie at the price share in proportion" {
  expect clear([buyer(40, 30), buyer(20, 30), seller(30, 5)]).bought == [20, 10, 0]
  expect clear([seller(9, 7), seller(9, 7), seller(9, 7), buyer(10, 8)]).sold == [3, 3, 4, 0]
}

test "nothing trades unless a bid reaches an ask" {
  expect clear([]) == Clearing { price: 0, bought: [], sold: [] }
  expect clear([buyer(10, 19), seller(10, 20)]).bought == [0, 0]
}

test "a shortage takes the price to its cap" {
  expect clear([buyer(50, 300), seller(30, 10)])
    == Clearing { price: 300, bought: [30, 0], sold: [0, 30] }
}

// Small numbers, so that offers often tie.
type Few = Int where 0 <= it <= 6

test "the market agrees with pairing off one MWh at a time" (offers: [(Bool, Few, Few)]) {
  var books = List<Book>(), bids = List<Int>(), asks = List<Int>()
  for (is_bid, quantity, price) in offers {
    books.push(if is_bid { buyer(quantity, price) } else { seller(quantity, price) })
    for _ in 0..quantity {
      if is_bid { bids.push(price) } else { asks.push(price) }
    }
  }

  bids.sort_by(price => -price)
  asks.sort()
  var pairs = 0
  while pairs < bids.size and pairs < asks.size and bids[pairs] >= asks[pairs] { pairs += 1 }

  // The price has to satisfy the last seller who traded, and put off the first buyer who didn't.
  clearing = clear(books)
  expect clearing.bought.sum() == pairs
  expect clearing.price == max(asks.get(pairs - 1) else 0, bids.get(pairs) else 0)
}

test "ties share in proportion to within 1 MWh, once the better offers are filled" (
  traders: [(Few, Few)],
  spare: Few,
) {
  is_buying = each(true, false)
  better = traders.sum(((firm, _)) => firm)
  tied = traders.sum(((_, at_price)) => at_price)
  if not 0 < spare < tied { return }

  // Each trader has one offer that beats $20 and one at it. The last book is the other side.
  var books = List<Book>()
  for (firm, at_price) in traders {
    offers: List<Offer> = [
      Offer { quantity: firm, price: if is_buying { 21 } else { 19 } },
      Offer { quantity: at_price, price: 20 },
    ]
    books.push(if is_buying { Book { bids: offers } } else { Book { asks: offers } })
  }

  books.push(if is_buying { seller(better + spare, 0) } else { buyer(better + spare, 300) })
  clearing = clear(books)
  expect clearing.price == 20

  filled = if is_buying { clearing.bought } else { clearing.sold }
  for at, (firm, at_price) in traders {
    expect ((filled[at] - firm) * tied - spare * at_price).abs() < tied
  }
}
