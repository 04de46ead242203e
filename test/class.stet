// Runs the largest class on the built server, over real sockets: 60 players with the longest names,
// who split all that they trade into offers of 1 MWh. The teacher holds and resumes each period.
//
// It starts with the program's path in PROGRAM and a free port in PORT.
import exec
import net
import settings

const days = 20
const days_typed = 10  // After these, the players repeat their offers with `again`.

fn read_until(client: net.Conn, is_complete: fn(Str) -> Bool) -> Text {
  var told = ""
  while not is_complete(told) {
    told.add((client.next() else panic("the server hung up after: {told}")).utf8_lossy())
  }

  if told.contains("No:") { panic("a command was refused: {told}") }
  told
}

fn read_through(client: net.Conn, marker: Str) -> Text {
  read_until(client, told => told.contains(marker) and told.ends_with("\n"))
}

// Pumps 50 MWh each night, and sells the 40 that it gives back each evening.
fn offers(period: Int) -> Text {
  match period % 4 {
    0 | 3 if period / 4 >= days_typed => "again\n"
    0 => "buy 1 at 300\n".repeat(50)
    3 => "sell 1 at 0\n".repeat(40)
    else => ""
  }
}

fn main() {
  program = Env.get("PROGRAM") else panic("PROGRAM isn't set")
  port = settings.port("PORT") else panic("PORT isn't set")
  command =
    exec.any_program(program, ["--listen", "127.0.0.1:{port}", "--class", "--days", "{days}"])
  :started(server) = exec.start(command, exec.Start { output: :pipe, error: :inherit })
    else panic("the server didn't start")
  output = Exec.stream(server, :output) else panic("the server has no output")
  var printed = ""
  while printed.count("\n") < 2 {
    printed.add((output.next() else panic("the server stopped after: {printed}")).utf8_lossy())
  }

  key = printed.lines()[1].strip_prefix("teacher key: ") else panic("no key in: {printed}")
  teacher = net.connect("127.0.0.1", port)
  teacher.add("teach {key}\n".bytes)
  _ = read_through(teacher, "You are the teacher.")

  var players = List<net.Conn>()
  for seat in 0..60 {
    players.push(net.connect("127.0.0.1", port))
    players[seat].add("join {seat.zero_pad(16)}\n".bytes)
    _ = read_through(players[seat], "type: rejoin")
  }

  teacher.add("start\n".bytes)
  for period in 0..days * 4 {
    teacher.add("hold\n".bytes)
    for player in players {
      _ = read_through(player, "The teacher has stopped the clock.")
      player.add("{offers(period)}ready\n".bytes)
    }

    _ = read_until(teacher, told => told.count(" is ready.") == 60)
    teacher.add("resume\n".bytes)
  }

  ending = read_through(players[59], "for another game.")
  totals = "{50 * days}{"{40 * days}".pad_start(10)}  "
  if ending.count(totals) != 60 or ending.count(": The town paid") != 10 {
    panic("wrong standings: {ending}")
  }

  _ = exec.stop(server, :term, 10s)
}
