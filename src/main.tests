// These tests run the real main on a simulated network and clock, so a wait takes no time and a
// race can be repeated.
import tasks
import server/scenarios { checkpoint, close, send_sigterm, write_bytes }

fn with_server(scenario: fn()) {
  scenarios.run(
    main,
    settings: ["--listen", "127.0.0.1:8090", "--seed", "7", "--days", "1"],
    scenario,
  )
}

// Sends text on the named connection, which stays open, and returns what arrives within a second.
fn send(connection: Str, text: Str) -> Text {
  write_bytes(connection, text, 1s).bytes().utf8_lossy()
}

fn receive(connection: Str) -> Text { send(connection, "") }

// Seats each player on a connection of the same name, and discards what they've been told.
fn seat_players(names: [Str]) {
  for name in names {
    expect send(name, "join {name}\n").contains("{name} joined.")
  }

  for name in names { _ = receive(name) }
}

// Discards what the players and the teacher, who only watches, have been told.
fn skip_news() {
  for name in ["ann", "bob", "cat", "teacher"] { _ = receive(name) }
}

fn start_game() {
  seat_players(["ann", "bob", "cat"])
  expect send("ann", "start\n").starts_with("ann started the game.")
  skip_news()
}

test "everyone hears who takes a seat and who gives one up" with scenarios {
  with_server(() => {
    expect receive("teacher").ends_with("Nobody has a seat yet.\n")
    seat_players(["ann", "bob"])
    expect receive("teacher") == "ann joined. Seated: ann.\nbob joined. Seated: ann, bob.\n"

    close("ann")
    expect receive("bob") == "ann left. Seated: bob.\n"

    reply = write_bytes("bob", "quit\njoin cat\n", 1s)
    expect reply.bytes() == "Goodbye.\n" and reply.is_closed()
    expect receive("teacher") == "ann left. Seated: bob.\nbob left. Nobody has a seat yet.\n"
  })
}

test "a mistake is explained, and the connection stays open" with scenarios {
  with_server(() => {
    seat_players(["ann"])
    expect send("ann", "\r\njion\r\n") == "No: That isn't a command. Type 'help' for the list.\n"
    expect send("ann", "join bob\n") == "No: You already have a seat.\n"
    expect send("other", "join ANN\n").ends_with("No: That name is taken.\n")
    expect send("other", "help\n").contains("join NAME")
  })
}

test "of seven who join at once, six get a seat" with scenarios {
  with_server(() => {
    replies = simulate(only: [], () => tasks.map_index(7, i => send("p{i}", "join p{i}\n")))
    expect replies.count(reply => reply.contains("No: All 6 seats are taken")) == 1
    expect receive("teacher").count(", p") == 5
  })
}

test "a browser's request or an endless line is turned away" with scenarios {
  with_server(() => {
    expect write_bytes("browser", "POST / HTTP/1.1\r\n\r\njoin ann\n", 1s).is_closed()
    expect receive("teacher").ends_with("Nobody has a seat yet.\n")

    reply = write_bytes("teacher", "x".repeat(300), 1s)
    expect reply.bytes() == "That line is too long.\n" and reply.is_closed()
  })
}

test "a shutdown doesn't wait for an idle client" with scenarios {
  with_server(() => {
    seat_players(["ann"])
    since = checkpoint()
    send_sigterm()
    expect since.exit_codes() == [0]
    expect checkpoint().at - since.at < 1000
    expect receive("ann") == "The server is shutting down.\n"
  })
}

test "a player starts the game once three have a seat, and then the seats are fixed"
    with scenarios {
  with_server(() => {
    seat_players(["ann", "bob"])
    expect send("ann", "start\n") == "No: A game needs at least 3 players.\n"
    seat_players(["cat"])
    skip_news()
    expect send("teacher", "start\n") == "No: Only a player can do that, and you have no seat.\n"

    expect send("cat", "start\nstart\n").ends_with("No: A game is under way.\n")
    close("bob")
    expect receive("teacher").ends_with("bob has gone away.\n")
    expect send("teacher", "join bob\n") == "No: A game is under way.\n"
  })
}

test "each player is shown their own forecast, and asking again doesn't sharpen it" with scenarios {
  with_server(() => {
    start_game()
    briefing = """

      === Day 1, night (period 1 of 4) ===
      Your forecast  Town MWh  Wind MWh  Price without reservoirs
        night (now)       307       240                        $8
        morning           532       222                       $44
        afternoon         421       263                       $20
        evening           663       251                       $84
      Your reservoir [                    ] 0.0 of 80 MWh, profit $0
      You can buy up to 50 MWh, or sell up to 0.
      You have no offers.

      """
    expect send("ann", "status\nstatus\n") == briefing + briefing
    expect send("bob", "status\n").contains("night (now)       319       253")
    expect send("teacher", "status\n") == "\n=== Day 1, night (period 1 of 4) ===\n"
  })
}

test "a player builds up offers, and may withdraw them" with scenarios {
  with_server(() => {
    start_game()
    expect send("ann", "buy 30 at 25\n") == "Your offers: buy 30 at $25.\n"
    expect send("ann", "buy 21 at 9\n") == "No: You can pump at most 50 MWh in all this period.\n"
    expect send("ann", "sell 1 at 90\n").starts_with("No: You can generate at most 0 MWh")
    expect send("ann", "buy 20 at 9\n") == "Your offers: buy 30 at $25, buy 20 at $9.\n"
    expect send("ann", "cancel\n") == "You have no offers.\n"
  })
}

test "nobody else can tell that an offer was made" with scenarios {
  with_server(() => {
    start_game()
    other = each("bob", "teacher")
    before = send(other, "status\n")
    _ = send("ann", "buy 30 at 25\n")
    expect send(other, "status\n") == before
  })
}

test "only a player in a game can trade" with scenarios {
  with_server(() => {
    line = each("buy 1 at 1\n", "cancel\n")
    seat_players(["ann", "bob", "cat"])
    expect send("ann", line) == "No: The game hasn't started.\n"
    _ = send("ann", "start\n")
    expect send("teacher", line).ends_with("No: Only a player can do that, and you have no seat.\n")
  })
}
