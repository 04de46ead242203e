// Pump Tonight, Sell Tomorrow: a market game that players reach with a line-by-line client.
import cli
import codec
import net
import tasks
import server/listener
import ./game { Days }
import ./room { Settings, Shared }
import ./talk
import ./weather

// Offers only change by a client's command, whose claims say who may change which.
claim never uses game.Game.add_offer except [room.Room.run]
claim never uses game.Game.cancel_offers except [room.Room.run]
claim never uses game.Game.repeat_offers except [room.Room.run]

// The server never makes up a command.
claim never uses room.Room.run except [talk.obey]
claim never uses talk.obey except [talk.handle_connection]

// Only these close a market, and their claims say that it trades the offers as they stood.
claim never uses game.Game.close_market except [room.Room.run, room.Room.check_time]

// A forecast is only worked out for a status, which only goes to the seat's occupant. The true
// weather is only looked at for a forecast, or to close a market.
claim never uses weather.Weather.actual except [weather.Weather.forecast, game.Game.close_market]
claim never uses weather.Weather.forecast except [game.Game.forecast]
claim never uses game.Game.forecast except [room.Room.status]
claim never uses room.Room.status except [room.Room.tell_status]

// Everyone is told when the game moves on, which only a teacher can make it do while a player is
// thinking. Any other message to a group is an announcement, and those have a limit.
claim never uses room.Room.tell_everyone except [
  room.Room.start,
  room.Room.close_period,
  room.Room.check_time,
  room.Room.close_early,
  room.Room.end_early,
  room.Room.announce,
]

claim never uses room.Room.tell_table except [
  room.Room.start,
  room.Room.close_period,
  room.Room.announce,
]

claim never uses room.Room.tell_watchers except [room.Room.close_period, room.Room.announce]

// Only a seat's key and a connection's last message may take an outbox over its limit.
claim never uses room.Room.enqueue except [room.Room.tell, room.Room.join, room.Room.dismiss]

// Runs a sealed-bid power market for three to six reservoir owners, or for a class of up to 60.
data Options is cli.Cli {
  listen: net.Address,       // where players connect
  days: Days = 3,            // how long a game lasts, at four periods a day
  seed: Int?,                // gives every game the same weather, which is otherwise new each time
  turn_time: Duration = 3m,  // how long a market waits for players who aren't ready
  class: Bool = false,       // lets a teacher run the games, at as many tables as it takes
}

// The exit code is 2 for a bad option, and 1 for any other failure.
fn main() {
  Options { listen: address, days, seed, turn_time, class } = cli.read<Options>("pump")
  if turn_time < 1s {
    fail cli.invalid("pump", "--turn-time has to be at least 1s")
  }

  teacher_key = if class { codec.hex(Random.bytes(16)) } else { none }
  with Shared = room.new(Settings { days, seed, turn_time, teacher_key }) {
    has_listened = listener.serve(
      address.host,
      address.port,
      talk.options,
      port => {
        Console.line("listening on {address.line_with_port(port)}")
        if teacher_key is some(key) { Console.print("teacher key: {key}") }
      },
      connection => talk.handle_connection(edit connection),
      talk.send_goodbye,
      background: room.keep_time,
    )
    if not has_listened { tasks.quit(1) }
  }
}
