// Floods a slow reader on the built server, over real sockets, whose buffers and time limits a
// scene can't show. On one server she reads nothing, and on another 100 bytes a second. It takes
// over three minutes, so the gate leaves it out. After `stet build`, run:
//
//     PROGRAM=tmp/main PORT=9000 stet run slow/flood.stet
import exec
import net
import settings
import tasks

const fell_behind = "You fell behind, so some news was skipped.\n"
const all_awaited = "Waiting for 'ready' from ann, bob, cat.\n"

// Sends a line, and returns what the client is told until that ends as expected.
fn ask(client: net.Conn, line: Str, ending: Str) -> Text {
  client.add("{line}\n".bytes)
  var told = ""
  while not told.ends_with(ending) {
    told.add((client.next() else panic("the server hung up after '{line}'")).utf8_lossy())
    if told.contains("No:") { panic("'{line}' was refused: {told.last_bytes(200)}") }
  }

  told
}

// Reads at most that many bytes at each interval, until it's canceled.
fn keep_reading(client: net.Conn, bytes: Int, interval: Duration) {
  while tasks.sleep(interval) is :woke {
    var news = List<u8>()
    if bytes > 0 { _ = Net.read(client, edit news, bytes) }
  }
}

fn seat(port: net.Port, name: Str) -> net.Conn {
  client = net.connect("127.0.0.1", port)
  _ = ask(client, "join {name}", "{name}.\n")
  client
}

fn flood(program: Str, port: net.Port, bytes_per_second: Int) {
  options = "--listen 127.0.0.1:{port} --class --seed 7 --turn-time 10m"
  command = exec.any_program(program, options.words().map(word => Text(word)))
  :started(server) = exec.start(command, exec.Start { output: :pipe, error: :inherit })
    else panic("the server didn't start")
  output = Exec.stream(server, :output) else panic("the server has no output")
  var printed = ""
  while printed.count("\n") < 2 {
    printed.add((output.next() else panic("the server stopped after: {printed}")).utf8_lossy())
  }

  key = printed.lines()[1].strip_prefix("teacher key: ") else panic("no key in: {printed}")
  ann = seat(port, "ann")
  others = [seat(port, "bob"), seat(port, "cat")]
  teacher = net.connect("127.0.0.1", port)
  _ = ask(teacher, "teach {key}", "You are the teacher.\n")

  tasks.cancel_when(
    () => {
      for _ in 0..3000 {
        _ = ask(teacher, "start", all_awaited)
        _ = ask(teacher, "end", "for another game.\n")
      }

      _ = tasks.sleep(3m)
      _ = ask(teacher, "start", all_awaited)
    },
    () => {
      _ = tasks.all(
        () => keep_reading(ann, bytes_per_second, 1s),
        () => keep_reading(others[0], 64 << 10, 1ms),
        () => keep_reading(others[1], 64 << 10, 1ms),
      )
    },
  )

  // Once bob is ready, this game's status ends unlike any in the flood.
  _ = ask(others[0], "ready", "from ann, cat.\n")
  told = ask(ann, "", "from ann, cat.\n")
  status = told.split_text(fell_behind).last() else ""
  if not status.starts_with("\n=== Day 1, night") or status.contains("the game") {
    panic("she didn't catch up: {told.last_bytes(2000)}")
  }

  _ = exec.stop(server, :term, 10s)
}

fn main() {
  program = Env.get("PROGRAM") else panic("PROGRAM isn't set")
  port = settings.port("PORT") else panic("PORT isn't set")
  _ = tasks.all(() => flood(program, port, 0), () => flood(program, port + 1, 100))
}
