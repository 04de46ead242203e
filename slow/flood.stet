// Floods a slow reader on the built server, over real sockets, whose buffers and time limits a
// scene can't show. On one server she reads nothing, and on another 100 bytes a second. It takes
// over three minutes, so the gate leaves it out. After `stet build`, run:
//
//     PROGRAM=tmp/main PORT=9000 stet run slow/flood.stet
import net
import tasks
import ../test/driver { ask }

const fell_behind = "You fell behind, so some news was skipped.\n"
const all_awaited = "Waiting for 'ready' from ann, bob, cat.\n"

// Reads at most that many bytes at each interval, until it's canceled.
fn keep_reading(client: net.Conn, bytes: Int, interval: Duration) {
  while tasks.sleep(interval) is :woke {
    var news = List<u8>()
    if bytes > 0 { _ = Net.read(client, edit news, bytes) }
  }
}

fn flood(port_offset: Int, bytes_per_second: Int) {
  server = driver.start("--class --seed 7 --turn-time 10m", port_offset)
  ann = server.connect_player("ann")
  others = [server.connect_player("bob"), server.connect_player("cat")]
  teacher = server.connect_teacher()

  tasks.cancel_when(
    () => {
      for _ in 0..3000 {
        _ = ask(teacher, "start", all_awaited)
        _ = ask(teacher, "end", "for another game.\n")
      }

      _ = tasks.sleep(3m)
      _ = ask(teacher, "start", all_awaited)
    },
    () => {
      _ = tasks.all(
        () => keep_reading(ann, bytes_per_second, 1s),
        () => keep_reading(others[0], 64 << 10, 1ms),
        () => keep_reading(others[1], 64 << 10, 1ms),
      )
    },
  )

  // Once bob is ready, this game's status ends unlike any in the flood.
  _ = ask(others[0], "ready", "from ann, cat.\n")
  told = ask(ann, "", "from ann, cat.\n")
  status = told.split_text(fell_behind).last() else ""
  if not status.starts_with("\n=== Day 1, night") or status.contains("the game") {
    panic("she didn't catch up: {told.last_bytes(2000)}")
  }

  server.stop()
}

fn main() {
  _ = tasks.all(
    () => flood(port_offset: 0, bytes_per_second: 0),
    () => flood(port_offset: 1, bytes_per_second: 100),
  )
}
