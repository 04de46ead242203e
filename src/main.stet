// Pump Tonight, Sell Tomorrow: a market game that players reach with a line-by-line client.
import cli
import net
import tasks
import server/listener
import ./game { Days }
import ./room { Settings, Shared }
import ./talk

// Runs a sealed-bid power market for three to six reservoir owners.
data Options is cli.Cli {
  listen: net.Address,  // where players connect
  days: Days = 3,       // how long a game lasts, at four periods a day
  seed: Int?,           // gives every game the same weather, which is otherwise new each time
}

// The exit code is 2 for a bad option, and 1 for any other failure.
fn main() {
  Options { listen: address, days, seed } = cli.read<Options>("pump")
  with Shared = room.new(Settings { days, seed }) {
    has_listened = listener.serve(
      address.host,
      address.port,
      talk.options,
      port => Console.line("listening on {address.line_with_port(port)}"),
      connection => talk.handle_connection(edit connection),
      talk.send_goodbye,
    )
    if not has_listened { tasks.quit(1) }
  }
}
