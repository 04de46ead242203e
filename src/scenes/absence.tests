// How long the others wait for a player who has quit or been cut off.
import tasks
import server/scenarios { close, wait, write_bytes }
import ./helpers {
  ann_and_bob_ready, receive, results_at, send, start_game_with_dan, with_game, with_server,
  with_timed_game,
}

test "nobody waits for a player who has quit, whose offers stand" with scenarios {
  with_game(() => {
    _ = send("ann", "ready")
    _ = send("bob", "ready")
    _ = send("cat", "buy 10 at 50\nquit")
    close("cat")
    expect receive("watcher").contains("cat       10")

    for _ in 0..3 {
      _ = send("ann", "ready")
      _ = send("bob", "ready")
    }

    told = receive("watcher")
    expect told.contains("1. ann") and told.contains("1. bob") and told.contains("3. cat")
    expect told.contains("Seated: ann, bob. ")
  })
}

test "a market waits for a player who is cut off, who can come back and trade in it"
    with scenarios {
  with_timed_game(1m, (stopwatch, cat_key) => {
    _ = ann_and_bob_ready()
    stopwatch.wait_until(10s)
    close("cat")
    expect receive("watcher") == "cat has gone away.\n"
    expect send("ann", "status").ends_with("Waiting for 'ready' from cat.\n")

    stopwatch.wait_until(40s)
    expect send("cat", "rejoin {cat_key}").contains("period 1 of 4")
    night = send("cat", "buy 50 at 100\nready")
    expect night.contains("night: the price is $20")
    expect night.contains("cat       50     0  -$1,000  -$1,000")
  })
}

test "a player who stays away holds up one market, and no more" with scenarios {
  with_timed_game(1m, (stopwatch, _) => {
    _ = ann_and_bob_ready()
    stopwatch.wait_until(10s)
    close("cat")
    expect results_at(stopwatch, 60s).contains("night: the price is $8")

    stopwatch.wait_until(66s)
    for period in ["morning", "afternoon", "evening"] {
      expect ann_and_bob_ready().contains("{period}: the price is")
    }
  })
}

test "a 'ready' outlasts its connection, so it's the next market that waits" with scenarios {
  with_timed_game(1m, (stopwatch, _) => {
    _ = send("cat", "ready")
    close("cat")
    _ = send("ann", "ready")
    morning_opens = stopwatch.elapsed()
    expect send("bob", "ready").contains("night: the price is")

    expect ann_and_bob_ready().ends_with("bob is ready. Waiting for 'ready' from cat.\n")
    expect results_at(stopwatch, morning_opens + 1m).contains("morning: the price is")
  })
}

test "no market waits for a player who has quit, until they come back" with scenarios {
  with_timed_game(1m, (_, cat_key) => {
    _ = send("cat", "ready\nquit")
    close("cat")
    expect ann_and_bob_ready().contains("night: the price is")
    expect ann_and_bob_ready().contains("morning: the price is")

    _ = send("cat", "rejoin {cat_key}")
    expect ann_and_bob_ready().ends_with("bob is ready. Waiting for 'ready' from cat.\n")
  })
}

test "a player whom the server disconnects is awaited too" with scenarios {
  with_timed_game(1m, (stopwatch, _) => {
    expect write_bytes("cat", "x".repeat(300), 1s).is_closed()
    expect ann_and_bob_ready().ends_with("bob is ready. Waiting for 'ready' from cat.\n")
    expect results_at(stopwatch, 60s).contains("night: the price is")
  })
}

test "of a 'ready', a 'quit' and a drop at once, only the drop holds up the market" with scenarios {
  with_timed_game(1m, (stopwatch, _) => {
    _ = simulate(
      only: [],
      () => tasks.all(() => send("ann", "ready"), () => send("bob", "quit"), () => close("cat")),
    )
    expect send("watcher", "status").ends_with("Waiting for 'ready' from cat.\n")
    expect results_at(stopwatch, 60s).ends_with("Waiting for 'ready' from ann.\n")
  })
}

test "a player who was away at the end sees the standings, until another game starts"
    with scenarios {
  with_timed_game(1m, (stopwatch, _) => {
    close("cat")
    stopwatch.wait_until(66s)
    for _ in 0..3 { _ = ann_and_bob_ready() }

    lobby = """

      === The game is over ===
      Player  Profit  MWh bought  MWh sold
      1. ann      $0           0         0
      1. bob      $0           0         0
      1. cat      $0           0         0
      The town paid $86,888. Without reservoirs it would have paid $86,888.
      The weather came from seed 7.
      Seated: ann, bob.

      """
    expect receive("cat").ends_with(lobby)
    expect send("cat", "status") == lobby

    _ = send("cat", "join cat\nstart")
    greeting = receive("newcomer")
    expect greeting.contains("period 1 of 4") and not greeting.contains("The game is over")
  })
}

test "coming back doesn't move the closing time" with scenarios {
  with_timed_game(1m, (stopwatch, cat_key) => {
    _ = ann_and_bob_ready()
    stopwatch.wait_until(10s)
    close("cat")
    stopwatch.wait_until(50s)
    expect send("cat", "rejoin {cat_key}").contains("cat is back.")
    expect results_at(stopwatch, 60s).contains("night: the price is")
  })
}

test "coming back keeps a 'ready'" with scenarios {
  with_timed_game(1m, (_, cat_key) => {
    _ = send("cat", "ready")
    close("cat")
    expect send("cat", "rejoin {cat_key}").ends_with("Waiting for 'ready' from ann, bob.\n")
    expect ann_and_bob_ready().contains("night: the price is")
  })
}

test "a game ends once no player has been there for a whole period" with scenarios {
  with_server(() => {
    key = start_game_with_dan()
    for name in ["ann", "bob", "cat", "dan"] { close(name) }
    wait(200s)
    expect send("phone", "rejoin {key}").contains("period 2 of 4")
    close("phone")
    wait(200s)
    expect receive("watcher").contains("period 3 of 4")

    wait(200s)
    expect receive("watcher").contains("No player came back, so the game ends here.")
    expect send("eve", "join eve").ends_with("eve joined. Seated: eve.\n")
  })
}
