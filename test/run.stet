// Plays the largest game on the built server, over real sockets: six players for 1,000 days, who
// split all that they trade into offers of 1 MWh, beside a watcher who never reads.
import ./driver { read_through, send }

const days = 1000
const all_awaited = "from p0, p1, p2, p3, p4, p5.\n"

// Pumps 50 MWh each night, and sells the 40 that it gives back each evening.
fn offers(seat: Int, period: Int) -> Text {
  match period % 4 {
    0 => "buy 1 at 300\n".repeat(50)
    3 => List.filled_by(40, i => "sell 1 at {(seat + i) % 8}\n").join("")
    else => ""
  }
}

fn main() {
  server = driver.start("--days {days} --seed 1")
  _watcher = server.connect()
  players = List.filled_by(6, seat => server.connect_player("p{seat}"))

  send(players[0], "start")
  for period in 0..days * 4 {
    for player in players { _ = read_through(player, all_awaited) }
    for seat, player in players { send(player, "{offers(seat, period)}ready") }
  }

  ending = read_through(players[0], "for another game.\n")
  if ending.count("50000     40000\n") != 6 { panic("wrong standings: {ending}") }

  server.stop()
}
