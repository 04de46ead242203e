// A reservoir's owner, with their money and their secret offers for the coming period.
import ./market { Book, Offer, Price, max_price, would_buy, would_sell }
import ./reservoir { Reservoir }
import ./weather { periods_per_day }

pub type Side = buy | sell

pub type Player {
  pub readonly name: Text,
  pub readonly reservoir: Reservoir = Reservoir.new(),
  pub readonly profit: Int = 0,  // dollars
  pub readonly book: Book = Book {},

  // The book as each of the last four periods closed, oldest first. It's frozen since every command
  // copies the game.
  pub readonly past_books: Frozen<List<Book>>,
}
  // The reservoir can honor every offer, whatever the price turns out to be.
  claim @book.bids.sum(bid => bid.quantity) <= @reservoir.pump_limit()
  claim @book.asks.sum(ask => ask.quantity) <= @reservoir.turbine_limit()

  // At no price would the player buy from themselves.
  claim every bid in @book.bids {
    every ask in @book.asks { bid.price < ask.price }
  }

  // The claims say 4 where the code says `periods_per_day`, so that one slip can't change both.
  claim @past_books.value.size == 4
  claim every past in @past_books.value {
    every bid in past.bids {
      every ask in past.asks { bid.price < ask.price }
    }
  }

pub type BadOffer = too_much(side: Side, limit: Int) | trades_with_self | nothing_to_repeat

pub BadOffer is Shown {
  fn text(self) -> Text {
    match self {
      :too_much(:buy, limit) => "You can pump at most {limit} MWh in all this period."
      :too_much(:sell, limit) => "You can generate at most {limit} MWh in all this period."
      :trades_with_self => "Each price that you'd buy at must be below each that you'd sell at."
      :nothing_to_repeat => "You had no offers at this time yesterday."
    }
  }
}

pub fn Player.new(name: Str) -> Player {
  Player { name, past_books: Frozen.of(List.filled(periods_per_day, Book {})) }
}

pub fn Player.add_offer(edit self, side: Side, offer: Offer) {
  claim succeeds == may_offer(old self, side, offer)
  claim if fails { identical(self, old self) }
  claim if succeeds { has_added(old @book, @book, side, offer) }
  claim identical(self, Player { ..old self, book: @book })

  match side {
    :buy => {
      limit = @reservoir.pump_limit()
      if total(@book.bids) + offer.quantity > limit { fail BadOffer.too_much(side, limit) }
      if @book.asks.any(ask => ask.price <= offer.price) { fail BadOffer.trades_with_self }
      @book.bids.push(offer)
    }
    :sell => {
      limit = @reservoir.turbine_limit()
      if total(@book.asks) + offer.quantity > limit { fail BadOffer.too_much(side, limit) }
      if @book.bids.any(bid => bid.price >= offer.price) { fail BadOffer.trades_with_self }
      @book.asks.push(offer)
    }
  }
}

fn total(offers: [Offer]) -> Int { offers.sum(offer => offer.quantity) }

pub fn Player.cancel_offers(edit self) {
  claim identical(self, Player { ..old self, book: Book {} })

  @book = Book {}
}

// The offers that the player had when this part of the previous day closed.
pub fn Player.yesterday(self) -> read Book { @past_books.value[0] }

// Replaces the offers with yesterday's, if the reservoir can still honor them all.
pub fn Player.repeat_offers(edit self) {
  claim succeeds == may_repeat(old self)
  claim if fails { identical(self, old self) }
  claim if succeeds { @book == four_periods_ago(old self) }
  claim identical(self, Player { ..old self, book: @book })

  yesterday = @yesterday()
  if yesterday == Book {} { fail BadOffer.nothing_to_repeat }

  pump_limit = @reservoir.pump_limit()
  turbine_limit = @reservoir.turbine_limit()
  if total(yesterday.bids) > pump_limit { fail BadOffer.too_much(:buy, pump_limit) }
  if total(yesterday.asks) > turbine_limit { fail BadOffer.too_much(:sell, turbine_limit) }

  @book = yesterday
}

// Moves the water and the money for what the market filled. The other offers lapse.
pub fn Player.settle(edit self, price: Price, bought: Int, sold: Int) {
  proved require 0 <= bought <= would_buy(@book, price)
  proved require 0 <= sold <= would_sell(@book, price)
  claim @reservoir.pumped == old @reservoir.pumped + bought
  claim @reservoir.generated == old @reservoir.generated + sold
  claim @profit == old @profit + price * (sold - bought)
  claim @book == Book {} and remembers_book(old self, self)

  @past_books = Frozen.of(@past_books.value[1..] + [@book])
  @book = Book {}
  @reservoir.move_water(pumped: bought, generated: sold)
  @profit += price * (sold - bought)
}

// The reservoir could honor this offer along with the others, and it crosses none of them.
pub spec fn may_offer(owner: Player, side: Side, offer: Offer) -> Bool {
  match side {
    :buy => would_buy(owner.book, 0) + offer.quantity <= owner.reservoir.pump_limit()
      and every ask in owner.book.asks { offer.price < ask.price }
    :sell => would_sell(owner.book, max_price) + offer.quantity <= owner.reservoir.turbine_limit()
      and every bid in owner.book.bids { bid.price < offer.price }
  }
}

// The book has gained just this offer, on the side that was asked for.
pub spec fn has_added(before: Book, after: Book, side: Side, offer: Offer) -> Bool {
  match side {
    :buy => after.bids == before.bids + [offer] and after.asks == before.asks
    :sell => after.asks == before.asks + [offer] and after.bids == before.bids
  }
}

// There were offers, and the reservoir could honor them all now.
pub spec fn may_repeat(owner: Player) -> Bool {
  book = four_periods_ago(owner)
  book.bids.size + book.asks.size > 0
    and would_buy(book, 0) <= owner.reservoir.pump_limit()
    and would_sell(book, max_price) <= owner.reservoir.turbine_limit()
}

// What `Player.yesterday` should return. Like the claims on Player, it has a 4 of its own.
pub spec fn four_periods_ago(owner: Player) -> Book {
  owner.past_books.value[owner.past_books.value.size - 4]
}

// The player's own book has become the latest of their past ones, and the oldest is forgotten.
pub spec fn remembers_book(before: Player, after: Player) -> Bool {
  after.past_books.value == before.past_books.value[1..] + [before.book]
}

pub spec fn has_no_past(owner: Player) -> Bool {
  every past in owner.past_books.value { past == Book {} }
}
