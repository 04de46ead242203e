// What a client can type.
import ./market { Offer, Price, Quantity, max_price }
import ./player { Side }

const max_name_size = 16
const name_bytes = ascii_set_where(c => c is 'a'..='z' | '0'..='9' | '_')

// Everyone sees a name, so it can't hold anything that could pass for the server's own words.
pub type Name = Text where is_name(it)

fn is_name(text: Str) -> Bool {
  1 <= text.size <= max_name_size and text.bytes.all(byte => name_bytes.has(byte))
}

pub type Command =
  | join(Name)
  | rejoin(key: Text)
  | start
  | offer(Side, Offer)
  | again
  | cancel
  | ready
  | status
  | help
  | quit
  | teach(key: Text)
  | hold
  | resume
  | close
  | end
  | table(index: Int)  // from 0, where people count from 1

// Without --class, these commands are unknown.
pub fn Command.needs_class(self) -> Bool {
  match self {
    :teach(_) | :hold | :resume | :close | :end | :table(_) => true
    :join(_) | :rejoin(_) | :start | :offer(_, _) | :again | :cancel | :ready => false
    :status | :help | :quit => false
  }
}

pub type Mistake = unknown_command | bad_name | bad_offer

pub Mistake is Shown {
  fn text(self) -> Text {
    match self {
      :unknown_command => "That isn't a command. Type 'help' for the list."
      :bad_name => "Type 'join NAME', with up to {max_name_size} letters, digits or underscores."
      :bad_offer => "Type 'buy 30 at 25' or 'sell 30 at 90': whole MWh, at $0 to ${max_price}."
    }
  }
}

pub fn parse(line: [u8]) -> Command {
  text = line.utf8_lossy().lower_ascii()
  words = text.words().list()
  match words {
    ["join", name] => :join(Name.of(name) else fail Mistake.bad_name)
    ["join", ..] => fail Mistake.bad_name
    ["rejoin", key] => :rejoin(key)
    ["start"] => :start
    ["buy", ..] => :offer(:buy, parse_offer(words[1..]) else fail Mistake.bad_offer)
    ["sell", ..] => :offer(:sell, parse_offer(words[1..]) else fail Mistake.bad_offer)
    ["again"] => :again
    ["cancel"] => :cancel
    ["ready"] => :ready
    ["status"] => :status
    ["help"] => :help
    ["quit"] => :quit
    ["teach", key] => :teach(key)
    ["hold"] => :hold
    ["resume"] => :resume
    ["close"] => :close
    ["end"] => :end
    ["table", number] if number.parse_digits(10) is some(n) and Size.of(n) is some(table) =>
      :table(table - 1)
    else => fail Mistake.unknown_command
  }
}

fn parse_offer(terms: [Str]) -> Offer? {
  [quantity, "at", price] = terms else return none
  offer = Offer {
    quantity: try Quantity.of(try quantity.parse_digits(10)),
    price: try Price.of(try price.trim_prefix("$").parse_digits(10)),
  }

  if offer.quantity > 0 { offer } else { none }
}

expect parse("  JOIN Ann ") == :join("ann")
expect parse("join {"a".repeat(16)}") is :join(_)
expect parse("join {"a".repeat(17)}") fails :bad_name
expect parse(each("join", "join ann lee", "join a\u{1b}[2J", "join zoë")) fails :bad_name
expect parse("dance") fails :unknown_command
expect parse("buy 30 at 0") == :offer(:buy, Offer { quantity: 30, price: 0 })
expect parse("Sell 1 at $300") == :offer(:sell, Offer { quantity: 1, price: 300 })
expect parse("buy {each("0", "-1", "1.5", "99999999999999999999")} at 9") fails :bad_offer
expect parse("sell 5 {each("", "9", "at", "at -1", "at 301", "at 9 now")}") fails :bad_offer
expect parse("Table 2") == :table(1)
expect parse("table {each("", "x", "-1", "1 2", "99999999999999999999")}") fails :unknown_command

test "every offer that a reservoir could make is read as it was typed" {
  side = each(Side.all)
  for quantity in 1..=50 {
    for price in 0..=300 {
      expect parse("{side.name} {quantity} at {price}") == :offer(side, Offer { quantity, price })
    }
  }
}
