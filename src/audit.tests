// An auditor, who keeps books from what the players typed and checks what the server printed
// against them. It shares no code and no constants with the game, so that one slip can't change
// both.

pub data Order { is_buy: Bool, quantity: Int, price: Int }

type Account {
  name: Text,
  orders: List<Order> = [],
  closed: List<List<Order>> = [],  // by period
  pumped: Int = 0,
  generated: Int = 0,
  profit: Int = 0,
}

pub type Audit { accounts: List<Account>, town_bill: Int = 0 }

pub fn Audit.new(names: [Text]) -> Audit { Audit { accounts: names.map(name => Account { name }) } }

fn Account.stored_tenths(self) -> Int { 8 * @pumped - 10 * @generated }

// Records the order, and returns false if the server has to refuse it.
pub fn Audit.add_order(edit self, seat: Int, order: Order) -> Bool {
  edit account = @accounts[seat]
  if not account.can_offer(account.orders + [order]) { return false }

  account.orders.push(order)
  true
}

// Puts back the orders of four periods ago, and returns false if the server has to refuse that.
pub fn Audit.again(edit self, seat: Int) -> Bool {
  edit account = @accounts[seat]
  orders = account.closed.get(account.closed.size - 4) else return false
  if orders.is_empty() or not account.can_offer(orders) { return false }

  account.orders = orders
  true
}

fn Account.can_offer(self, orders: [Order]) -> Bool {
  buys = orders.filter(each => each.is_buy)
  sells = orders.filter(each => not each.is_buy)
  bought = buys.sum(buy => buy.quantity)
  sold = sells.sum(sell => sell.quantity)
  if bought > 50 or @stored_tenths() + 8 * bought > 800 { return false }
  if sold > 50 or @stored_tenths() - 10 * sold < 0 { return false }
  not buys.any(buy => sells.any(sell => buy.price >= sell.price))
}

pub fn Audit.cancel(edit self, seat: Int) { @accounts[seat].orders.clear() }

// Checks the first results in the text.
pub fn Audit.check_results(edit self, text: Str) {
  price = numbers_after(text, "the price is")[0]
  town = numbers_after(text, "The town took")[0]
  traded = numbers_after(text, "========")[0]

  var curve = List<Order>(), reservoirs = List<Order>(), total = 0
  for row in after(text, "Supply curve").cut_text("\n\n").0.lines()[1..] {
    [quantity, so_far, offered_at] = numbers_in(row) else continue
    total += quantity
    expect so_far == total

    order = Order { is_buy: false, quantity, price: offered_at }
    if row.contains("RESERVOIRS") { reservoirs.push(order) } else { curve.push(order) }
  }

  // The curve has just the offers to sell that the players made.
  asks = @accounts.flat_map(account => account.orders.filter(order => not order.is_buy))
  for order in asks + reservoirs {
    expect offered(reservoirs, false, at => at == order.price)
      == offered(asks, false, at => at == order.price)
  }

  var all_bought = town, all_sold = 0
  for edit account in @accounts {
    [bought, sold, earned, profit, stored] = numbers_after(text, "\n  {account.name} ")
      else panic("no results for {account.name} in: {text}")
    expect_fair(account.orders, price, bought, sold)
    all_bought += bought
    all_sold += sold

    account.closed.push(replace(edit account.orders, []))
    account.pumped += bought
    account.generated += sold
    account.profit += price * (sold - bought)
    expect earned == price * (sold - bought) and profit == account.profit
    expect stored == account.stored_tenths() and 0 <= stored <= 800
  }

  // The wind and the plants made up the difference, at prices that they had offered.
  expect all_bought == traded
  expect_fair(curve, price, bought: 0, sold: traded - all_sold)
  @town_bill += town * price
}

pub fn Audit.check_standings(self, text: Str) {
  standings = after(text, "The game is over")
  expect numbers_after(standings, "The town paid")[0] == @town_bill
  for account in @accounts {
    rank = 1 + @accounts.count(other => other.profit > account.profit)
    expect numbers_after(standings, "\n{rank}. {account.name} ")
      == [account.profit, account.pumped, account.generated]
  }
}

fn expect_fair(orders: [Order], price: Int, bought: Int, sold: Int) {
  expect offered(orders, true, at => at > price) <= bought
  expect bought <= offered(orders, true, at => at >= price)
  expect offered(orders, false, at => at < price) <= sold
  expect sold <= offered(orders, false, at => at <= price)
}

fn offered(orders: [Order], is_buy: Bool, has_price: fn(Int) -> Bool) -> Int {
  orders
    .filter(order => order.is_buy == is_buy and has_price(order.price))
    .sum(order => order.quantity)
}

fn after(text: Str, marker: Str) -> Str {
  text.cut_text(marker).1 else panic("'{marker}' isn't in: {text}")
}

// The numbers on the rest of the marker's line.
fn numbers_after(text: Str, marker: Str) -> List<Int> { numbers_in(after(text, marker).lines()[0]) }

// It drops each point, so "40.8" is read in tenths.
fn numbers_in(line: Str) -> List<Int> {
  line.replace("$", "").replace(",", "").replace(".", "").words().filter_map(word => word.to_int())
}
