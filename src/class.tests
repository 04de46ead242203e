// A class, on the real main with a simulated network and clock.
import tasks
import server/scenarios { Checkpoint, checkpoint, close, wait, write_bytes }
import ./main

const seven: List<Text> = ["ann", "bob", "cat", "dan", "eve", "fay", "gus"]
const not_teacher = "No: Only the teacher can do that.\n"

// Sends a line on the named connection, and returns what arrives. It waits only briefly, so that
// a whole class can act within a second or two.
fn send(connection: Str, line: Str) -> Text {
  write_bytes(connection, "{line}\n", 20ms).bytes().utf8_lossy()
}

fn receive(connection: Str) -> Text { write_bytes(connection, "", 20ms).bytes().utf8_lossy() }

fn skip_news(names: [Text]) {
  for name in names + ["teacher", "watcher"] { _ = receive(name) }
}

// All that the server has printed, once it's listening.
fn printed() -> Text {
  _ = receive("watcher")
  Checkpoint {}.output()
}

fn teacher_key() -> Text {
  (_, rest) = printed().cut_text("\nteacher key: ")
  (rest else panic("no key was printed")).trim()
}

// Seats each player on a connection of the same name, once the teacher has given the key.
fn with_class(names: [Text], scenario: fn()) {
  options = "--listen 127.0.0.1:8090 --class --seed 7 --days 1 --turn-time 1m"
  scenarios.run(main.main, settings: options.words().list(), () => {
    expect send("teacher", "teach {teacher_key()}").ends_with("\nYou are the teacher.\n")
    for name in names { expect send(name, "join {name}").contains("{name} joined.") }
    skip_news(names)
    scenario()
  })
}

// The teacher

test "each run prints a new key, after the line that says it's listening" with scenarios {
  with_class([], () => {
    key = teacher_key()
    expect printed() == "listening on 127.0.0.1:8090\nteacher key: {key}\n" and key.size == 32
    scenarios.send_sigterm()
    since = checkpoint()
    scenarios.start([])
    expect since.output().contains("teacher key: ") and not since.output().contains(key)
  })
}

test "only the teacher starts a class's game, which needs three players" with scenarios {
  with_class(["ann", "bob"], () => {
    expect send("teacher", "start") == "No: A game needs at least 3 players.\n"
    _ = send("cat", "join cat")
    skip_news(["ann"])
    for other in ["ann", "watcher"] { expect send(other, "start") == not_teacher }
    expect send("teacher", "start").starts_with("The teacher started the game.\n")
    expect send("teacher", "start") == "No: The game has already started.\n"
  })
}

test "a player can't teach, and the teacher can't take a seat" with scenarios {
  with_class([], () => {
    (_, rest) = send("ann", "join ann").cut_text("type: ")
    rejoin = (rest else panic("ann wasn't given a key")).lines()[0]
    skip_news([])
    expect send("ann", "teach {teacher_key()}") == "No: You already have a seat.\n"
    for line in ["join tom", rejoin] {
      expect send("teacher", line) == "No: The teacher can't take a seat.\n"
    }

    expect receive("ann") == ""
  })
}

test "anything short of the teacher's key closes the connection" with scenarios {
  with_class(seven[..3], () => {
    key = teacher_key()
    near_misses: List<Text> = ["x", key[..31], key[1..], "{key}0", "{key[..31]}x", "x{key[1..]}"]
    for at, guess in near_misses {
      reply = write_bytes("thief-{at}", "teach {guess}\nteach {key}\nstart\n", 1s)
      expect reply.bytes().ends_with("That isn't the teacher's key.\n") and reply.is_closed()
    }

    expect send("teacher", "start").starts_with("The teacher started the game.")
  })
}

test "of the connections that give the key at once, one teaches and the rest watch" with scenarios {
  with_class(seven[..2], () => {
    key = teacher_key()
    _ = simulate(only: [], () => tasks.map_index(3, i => send("desk-{i}", "teach {key}")))
    expect List.filled_by(3, i => send("desk-{i}", "start")).count(told => told == not_teacher) == 2
    expect send("teacher", "start") == not_teacher
    expect send("teacher", "join tom").contains("tom joined.")
  })
}

test "without --class there's no key, and the teacher's commands are unknown" with scenarios {
  scenarios.run(main.main, settings: ["--listen", "127.0.0.1:8090"], () => {
    expect printed() == "listening on 127.0.0.1:8090\n"
    for line in ["teach x", "hold", "resume", "close", "end", "table 1"] {
      expect send("watcher", line) == "No: That isn't a command. Type 'help' for the list.\n"
    }

    for name in seven[..6] { _ = send(name, "join {name}") }
    expect send("gus", "join gus").ends_with("No: All 6 seats are taken, but you can watch.\n")
    expect send("ann", "start").contains("ann started the game.")
  })
}
