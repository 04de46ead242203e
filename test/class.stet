// Runs the largest class on the built server, over real sockets: 60 players with the longest names,
// who split all that they trade into offers of 1 MWh. The teacher holds and resumes each period.
import ./driver { read_through, read_until, send }

const days = 20
const days_typed = 10  // After these, the players repeat their offers with `again`.

// Pumps 50 MWh each night, and sells the 40 that it gives back each evening.
fn offers(period: Int) -> Text {
  match period % 4 {
    0 | 3 if period / 4 >= days_typed => "again\n"
    0 => "buy 1 at 300\n".repeat(50)
    3 => "sell 1 at 0\n".repeat(40)
    else => ""
  }
}

fn main() {
  server = driver.start("--class --days {days}")
  teacher = server.connect_teacher()
  players = List.filled_by(60, seat => server.connect_player(seat.zero_pad(16)))

  send(teacher, "start")
  for period in 0..days * 4 {
    send(teacher, "hold")
    for player in players {
      _ = read_through(player, "The teacher has stopped the clock.")
      send(player, "{offers(period)}ready")
    }

    _ = read_until(teacher, told => told.count(" is ready.") == 60)
    send(teacher, "resume")
  }

  ending = read_through(players[59], "for another game.")
  totals = "{50 * days}{"{40 * days}".pad_start(10)}  "
  if ending.count(totals) != 60 or ending.count(": The town paid") != 10 {
    panic("wrong standings: {ending}")
  }

  server.stop()
}
