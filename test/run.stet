// Plays the largest game on the built server, over real sockets: six players for 1,000 days, who
// split all that they trade into offers of 1 MWh, beside a watcher who never reads.
//
// It starts with the program's path in PROGRAM and a free port in PORT.
import exec
import net
import settings
import unix

const days = 1000
const all_awaited = "from p0, p1, p2, p3, p4, p5.\n"

fn read_until(client: net.Conn, ending: Str) -> Text {
  var told = ""
  while not told.ends_with(ending) {
    told.add((client.next() else panic("the server hung up after: {told}")).utf8_lossy())
  }

  told
}

// Pumps 50 MWh each night, and sells the 40 that it gives back each evening.
fn offers(seat: Int, period: Int) -> Text {
  match period % 4 {
    0 => "buy 1 at 300\n".repeat(50)
    3 => List.filled_by(40, i => "sell 1 at {(seat + i) % 8}\n").join("")
    else => ""
  }
}

fn main() {
  program = Env.get("PROGRAM") else panic("PROGRAM isn't set")
  port = settings.port("PORT") else panic("PORT isn't set")
  command =
    exec.any_program(program, ["--listen", "127.0.0.1:{port}", "--days", "{days}", "--seed", "1"])
  :started(server) = exec.start(command, exec.Start { output: :pipe, error: :inherit })
    else panic("the server didn't start")
  if Exec.stream(server, :output)?.next() is none { panic("the server didn't start") }

  _watcher = net.connect("127.0.0.1", port)
  var players = List<net.Conn>()
  for seat in 0..6 {
    players.push(net.connect("127.0.0.1", port))
    players[seat].add("join p{seat}\n".bytes)
    _ = read_until(players[seat], "p{seat}.\n")
  }

  players[0].add("start\n".bytes)
  for period in 0..days * 4 {
    for player in players {
      if read_until(player, all_awaited).contains("No:") { panic("an offer was refused") }
    }

    for seat, player in players { player.add("{offers(seat, period)}ready\n".bytes) }
  }

  ending = read_until(players[0], "for another game.\n")
  if ending.count("50000     40000\n") != 6 { panic("wrong standings: {ending}") }

  // On Windows, :term is a kill.
  stopped = exec.stop(server, :term, 10s)
  if stopped is not :exited(0) and Process.system() is not :windows {
    panic("the server didn't stop cleanly")
  }
}
