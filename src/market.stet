// A sealed-bid auction with one price for everyone. It knows nothing of reservoirs or weather.

pub const max_price = 300

pub type Price = Int where 0 <= it <= max_price     // dollars for each MWh
pub type Quantity = Int where 0 <= it <= 1_000_000  // MWh

pub data Offer { quantity: Quantity, price: Price }

// One trader's offers: bids to buy, and asks to sell.
pub data Book { bids: List<Offer> = [], asks: List<Offer> = [] }

// The market's price, and how much each trader bought and sold, in the order of their books.
pub data Clearing { price: Price, bought: List<Int>, sold: List<Int> }

// The most that a trader agreed to buy at this price.
pub spec fn would_buy(book: Book, price: Int) -> Int {
  book.bids.sum(bid => if bid.price >= price { bid.quantity } else { 0 })
}

// The most that a trader agreed to sell at this price.
pub spec fn would_sell(book: Book, price: Int) -> Int {
  book.asks.sum(ask => if ask.price <= price { ask.quantity } else { 0 })
}

// Finds the lowest price at which supply covers every higher bid, and fills the offers at it.
pub fn clear(books: [Book]) -> Clearing {
  claim result.bought.size == books.size and result.sold.size == books.size
  claim result.bought.sum() == result.sold.sum()

  // Nobody buys above their bid or sells below their ask.
  claim every i in 0..books.size { 0 <= result.bought[i] <= would_buy(books[i], result.price) }
  claim every i in 0..books.size { 0 <= result.sold[i] <= would_sell(books[i], result.price) }

  // An offer that beats the price is filled in full.
  claim every i in 0..books.size { result.bought[i] >= would_buy(books[i], result.price + 1) }
  claim every i in 0..books.size { result.sold[i] >= would_sell(books[i], result.price - 1) }

  // No willing buyer and willing seller are both left over.
  claim result.bought.sum() == total_demand(books, result.price)
    or result.sold.sum() == total_supply(books, result.price)

  // At any lower price, a bid above it would have gone short.
  claim every lower in 0..result.price {
    total_supply(books, lower) < total_demand(books, lower + 1)
  }

  // If there's enough for everyone at the price, no bid at it goes short.
  claim if total_supply(books, result.price) >= total_demand(books, result.price) {
    every i in 0..books.size { result.bought[i] == would_buy(books[i], result.price) }
  }

  price = find_price(books)
  wanted = demand(books, price)
  offered = supply(books, price)
  volume = min(wanted.sum(), offered.sum())
  Clearing {
    price,
    bought: allocate(volume, demand(books, price + 1), wanted),
    sold: allocate(volume, supply(books, price - 1), offered),
  }
}

pub spec fn total_demand(books: [Book], price: Int) -> Int {
  books.sum(book => would_buy(book, price))
}

pub spec fn total_supply(books: [Book], price: Int) -> Int {
  books.sum(book => would_sell(book, price))
}

fn find_price(books: [Book]) -> Price {
  claim total_supply(books, result) >= total_demand(books, result + 1)
  claim total_supply(books, result - 1) <= total_demand(books, result)
  claim every lower in 0..result { total_supply(books, lower) < total_demand(books, lower + 1) }

  for price in 0..max_price {
    if supply(books, price).sum() >= demand(books, price + 1).sum() { return price }
  }

  max_price
}

fn demand(books: [Book], price: Int) -> List<Int> {
  claim result.size == books.size and result.sum() == total_demand(books, price)
  claim every i in 0..books.size { result[i] == would_buy(books[i], price) }

  books.map(book => book.bids.sum(bid => if bid.price >= price { bid.quantity } else { 0 }))
}

fn supply(books: [Book], price: Int) -> List<Int> {
  claim result.size == books.size and result.sum() == total_supply(books, price)
  claim every i in 0..books.size { result[i] == would_sell(books[i], price) }

  books.map(book => book.asks.sum(ask => if ask.price <= price { ask.quantity } else { 0 }))
}

// Gives each trader their least, and shares the rest of the volume in proportion to how much more
// they'd take. Fractions of a MWh are carried on to the next trader, so that none is lost.
fn allocate(volume: Int, least: [Int], most: [Int]) -> List<Int> {
  proved require least.size == most.size
  proved require every i in 0..least.size { least[i] <= most[i] }
  proved require least.sum() <= volume <= most.sum()
  claim result.size == least.size and result.sum() == volume
  claim every i in 0..least.size { least[i] <= result[i] <= most[i] }
  claim if volume == most.sum() {
    every i in 0..least.size { result[i] == most[i] }
  }

  spare = volume - least.sum()
  tied = most.sum() - least.sum()
  if tied == 0 { return copy least }

  var shares = List<Int>(), carry = 0
  for at in 0..least.size {
    invariant shares.size == at and 0 <= carry < tied
    invariant every i in 0..at { least[i] <= shares[i] <= most[i] }
    invariant (shares.sum() - least[..at].sum()) * tied + carry
      == spare * (most[..at].sum() - least[..at].sum())

    due = spare * (most[at] - least[at]) + carry
    shares.push(least[at] + due / tied)
    carry = due % tied
  }

  shares
}
