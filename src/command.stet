// What a client can type.

const max_name_size = 16
const name_bytes = ascii_set_where(c => c is 'a'..='z' | '0'..='9' | '_')

// Everyone sees a name, so it can't hold anything that could pass for the server's own words.
pub type Name = Text where is_name(it)

fn is_name(text: Str) -> Bool {
  1 <= text.size <= max_name_size and text.bytes.all(byte => name_bytes.has(byte))
}

pub type Command = join(Name) | start | status | help | quit

pub type Mistake = unknown_command | bad_name

pub Mistake is Shown {
  fn text(self) -> Text {
    match self {
      :unknown_command => "That isn't a command. Type 'help' for the list."
      :bad_name => "Type 'join NAME', with up to {max_name_size} letters, digits or underscores."
    }
  }
}

pub fn parse(line: [u8]) -> Command {
  text = line.utf8_lossy().lower_ascii()
  match text.words().list() {
    ["join", name] => :join(Name.of(name) else fail Mistake.bad_name)
    ["join", ..] => fail Mistake.bad_name
    ["start"] => :start
    ["status"] => :status
    ["help"] => :help
    ["quit"] => :quit
    else => fail Mistake.unknown_command
  }
}

expect parse("  JOIN Ann ") == :join("ann")
expect parse("join {"a".repeat(16)}") is :join(_)
expect parse("join {"a".repeat(17)}") fails :bad_name
expect parse(each("join", "join ann lee", "join a\u{1b}[2J", "join zoë")) fails :bad_name
expect parse("dance") fails :unknown_command
