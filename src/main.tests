// The server itself: its options, its connections and how it stops. The game is tested in scenes/.
import tasks
import server/scenarios { checkpoint, send_sigterm, wait, write_bytes }
import ./scenes/helpers { receive, seat_players, send, with_game, with_server }

test "a mistake is explained, and the connection stays open" with scenarios {
  with_server(() => {
    seat_players(["ann"])
    expect send("ann", "\r\njion\r") == "No: That isn't a command. Type 'help' for the list.\n"
    expect send("ann", "join bob") == "No: You already have a seat.\n"
    expect send("other", "join ANN").ends_with("No: That name is taken.\n")
    help = send("other", "help")
    expect help.contains("join NAME") and help.contains("\n  again  ")
  })
}

test "a browser's request or an endless line is turned away" with scenarios {
  with_server(() => {
    expect write_bytes("browser", "POST / HTTP/1.1\r\n\r\njoin ann\n", 1s).is_closed()
    expect receive("watcher").ends_with("Nobody has a seat yet.\n")

    reply = write_bytes("watcher", "x".repeat(300), 1s)
    expect reply.bytes() == "That line is too long.\n" and reply.is_closed()
  })
}

test "a line may have 256 bytes, and no more" with scenarios {
  with_server(() => {
    expect send("ann", "{"join ann".pad_end(256)}").contains("ann joined.")
    expect write_bytes("bob", "{"join bob".pad_end(257)}\n", 1s).is_closed()
    expect receive("ann") == ""
  })
}

test "a crowd fills the server at 500, and displaces only a watcher who never typed"
    with scenarios {
  with_game(() => {
    replies = tasks.map_index(496, i => send("fan-{i}", "status"))
    expect replies.all(reply => reply.contains("period 1 of 4"))
    wait(10s)

    expect send("late", "status").contains("period 1 of 4")
    expect write_bytes("watcher", "", 1s).is_closed()
    expect send("later", "status") == "The server is full.\n"
    expect send("ann", "ready") == "ann is ready. Waiting for 'ready' from bob, cat.\n"
  })
}

test "a shutdown doesn't wait for an idle client" with scenarios {
  with_server(() => {
    seat_players(["ann"])
    since = checkpoint()
    send_sigterm()
    expect since.exit_codes() == [0]
    expect checkpoint().at - since.at < 1000
    expect receive("ann") == "The server is shutting down.\n"
  })
}

test "the server refuses a turn or a game of a length that it can't run" with scenarios {
  scenarios.run(main, autostart: false, () => {
    option = each("--turn-time 999ms", "--days 0", "--days 1001")
    expect scenarios.run_command("--listen 127.0.0.1:8090 {option}").exit_code == 2
  })
}
