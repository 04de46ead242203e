// What the scenes share. A scene runs the real main on a simulated network and clock, so a wait
// takes no time and a race can be repeated.
//
// A connection has a name, and opens when it's first used. A player's has the player's name,
// "watcher" never takes a seat, and "teacher" has given a class's key.
import server/scenarios { Checkpoint, checkpoint, wait, write_bytes }
import ../main

pub const trio: List<Text> = ["ann", "bob", "cat"]
pub const fell_behind = "You fell behind, so some news was skipped.\n"

pub const too_late = "No: Time ran out on the last period, so that didn't count. "
  + "If you mean it for this one, type it again in a moment.\n"

// Servers

pub fn with_server(options: Str = "--seed 7 --days 1", scenario: fn()) {
  command_line = "--listen 127.0.0.1:8090 {options}"
  scenarios.run(main.main, settings: command_line.words().list(), scenario)
}

// The teacher has given the key, and the players have seats.
pub fn with_class(players: [Text], days: Int = 1, turn_time: Duration = 1m, scenario: fn()) {
  with_server("--class --seed 7 --days {days} --turn-time {turn_time}", () => {
    expect send("teacher", "teach {teacher_key()}").ends_with("\nYou are the teacher.\n")
    seat_players(players)
    skip_news([])
    scenario()
  })
}

// All that the server has printed, once it's listening.
pub fn printed() -> Text {
  _ = receive("watcher")
  Checkpoint {}.output()
}

pub fn teacher_key() -> Text {
  (_, rest) = printed().cut_text("\nteacher key: ")
  (rest else panic("no key was printed")).trim()
}

fn is_class() -> Bool { Checkpoint {}.output().contains("\nteacher key: ") }

// Connections

// Adds the last newline, and returns all that arrives until the server is quiet for 100 ms.
pub fn send(connection: Str, lines: Str) -> Text {
  write_bytes(connection, "{lines}\n", 1s).bytes().utf8_lossy()
}

// Returns what has arrived. It waits only briefly, so that a whole class can look within a second.
pub fn receive(connection: Str) -> Text { write_bytes(connection, "", 20ms).bytes().utf8_lossy() }

// Discards what these players have been told, along with the watcher and any teacher.
pub fn skip_news(players: [Text] = trio) {
  for name in players { _ = receive(name) }
  if is_class() { _ = receive("teacher") }
  _ = receive("watcher")
}

// Playing

// Seats a player, and returns their key.
pub fn join(name: Str) -> Text {
  told = send(name, "join {name}")
  expect told.contains("{name} joined.")
  (told.cut_text("type: rejoin ").1 else panic("{name} wasn't given a key")).lines()[0]
}

// Seats the players, and discards what they've been told.
pub fn seat_players(players: [Text]) {
  for name in players { _ = join(name) }
  for name in players { _ = receive(name) }
}

// Has a class's teacher start the game, or else the first of these players, and skips the news.
pub fn start_game(players: [Text] = trio) {
  if is_class() {
    expect send("teacher", "start").starts_with("The teacher started the game.")
  } else {
    expect send(players[0], "start").starts_with("{players[0]} started the game.")
  }

  skip_news(players)
}

// Time

pub type Stopwatch { started: Checkpoint }

// A line that's sent now arrives a millisecond later, and the time left is rounded up. So a test
// that times a game from its `start`, and reads the time left, acts just after the second.
pub fn Stopwatch.start() -> Stopwatch { Stopwatch { started: checkpoint() } }

pub fn Stopwatch.elapsed(self) -> Duration { Duration.from_ms(checkpoint().at - @started.at) }

pub fn Stopwatch.wait_until(self, time: Duration) {
  expect @elapsed() <= time
  wait(time - @elapsed())
}

// A game without a class

// Ann, bob and cat have started a game.
pub fn with_game(options: Str = "--seed 7 --days 1", scenario: fn()) {
  with_server(options, () => {
    seat_players(trio)
    start_game()
    scenario()
  })
}

// The scenario gets a stopwatch that runs from `start`, and cat's key.
pub fn with_timed_game(turn_time: Duration, scenario: fn(Stopwatch, Str)) {
  with_server("--seed 7 --days 1 --turn-time {turn_time}", () => {
    seat_players(["ann", "bob"])
    cat_key = join("cat")
    skip_news()
    stopwatch = Stopwatch.start()
    start_game()
    scenario(stopwatch, cat_key)
  })
}

// Starts a game in which dan, who joined first, has made an offer. Returns his key.
pub fn start_game_with_dan() -> Text {
  key = join("dan")
  seat_players(trio)
  start_game()
  _ = send("dan", "buy 7 at 33")
  key
}

// Each player sends their line and then `ready`. Returns all that the watcher is told.
pub fn play_period(ann: Str = "", bob: Str = "", cat: Str = "") -> Text {
  _ = send("ann", "{ann}\nready")
  _ = send("bob", "{bob}\nready")
  _ = send("cat", "{cat}\nready")
  receive("watcher")
}

// Returns all that the watcher is told.
pub fn ann_and_bob_ready() -> Text {
  for name in ["ann", "bob"] { _ = send(name, "ready") }
  receive("watcher")
}

// Expects the watcher to see the next results at that time, and returns all that they're told.
pub fn results_at(stopwatch: Stopwatch, time: Duration) -> Text {
  reply = scenarios.write_bytes_until("watcher", "", 2m, told => told.contains("the price is"))
  expect time <= stopwatch.elapsed() <= time + 200ms  // A read returns 100 ms after its text.
  reply.bytes().utf8_lossy()
}
