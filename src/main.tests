// These tests run the real main on a simulated network and clock, so a wait takes no time and a
// race can be repeated.
import tasks
import server/scenarios { checkpoint, close, send_sigterm, write_bytes }

fn with_server(scenario: fn()) {
  scenarios.run(main, settings: ["--listen", "127.0.0.1:8090"], scenario)
}

// Sends text on the named connection, which stays open, and returns what arrives within a second.
fn send(connection: Str, text: Str) -> Text {
  write_bytes(connection, text, 1s).bytes().utf8_lossy()
}

fn receive(connection: Str) -> Text { send(connection, "") }

// Seats each player on a connection of the same name, and discards what they've been told.
fn seat_players(names: [Str]) {
  for name in names {
    expect send(name, "join {name}\n").contains("{name} joined.")
  }

  for name in names { _ = receive(name) }
}

test "everyone hears who takes a seat and who gives one up" with scenarios {
  with_server(() => {
    expect receive("teacher").ends_with("Nobody has a seat yet.\n")
    seat_players(["ann", "bob"])
    expect receive("teacher") == "ann joined. Seated: ann.\nbob joined. Seated: ann, bob.\n"

    close("ann")
    expect receive("bob") == "ann left. Seated: bob.\n"

    reply = write_bytes("bob", "quit\njoin cat\n", 1s)
    expect reply.bytes() == "Goodbye.\n" and reply.is_closed()
    expect receive("teacher") == "ann left. Seated: bob.\nbob left. Nobody has a seat yet.\n"
  })
}

test "a mistake is explained, and the connection stays open" with scenarios {
  with_server(() => {
    seat_players(["ann"])
    expect send("ann", "\r\njion\r\n") == "No: That isn't a command. Type 'help' for the list.\n"
    expect send("ann", "join bob\n") == "No: You already have a seat.\n"
    expect send("other", "join ANN\n").ends_with("No: That name is taken.\n")
    expect send("other", "help\n").contains("join NAME")
  })
}

test "of seven who join at once, six get a seat" with scenarios {
  with_server(() => {
    replies = simulate(only: [], () => tasks.map_index(7, i => send("p{i}", "join p{i}\n")))
    expect replies.count(reply => reply.contains("No: All 6 seats are taken")) == 1
    expect receive("teacher").count(", p") == 5
  })
}

test "a browser's request or an endless line is turned away" with scenarios {
  with_server(() => {
    expect write_bytes("browser", "POST / HTTP/1.1\r\n\r\njoin ann\n", 1s).is_closed()
    expect receive("teacher").ends_with("Nobody has a seat yet.\n")

    reply = write_bytes("teacher", "x".repeat(300), 1s)
    expect reply.bytes() == "That line is too long.\n" and reply.is_closed()
  })
}

test "a shutdown doesn't wait for an idle client" with scenarios {
  with_server(() => {
    seat_players(["ann"])
    since = checkpoint()
    send_sigterm()
    expect since.exit_codes() == [0]
    expect checkpoint().at - since.at < 1000
    expect receive("ann") == "The server is shutting down.\n"
  })
}
