// Taking a seat, starting a game, and getting a seat back with its key.
import tasks
import server/scenarios { close, write_bytes }
import ./helpers {
  ann_and_bob_ready, join, play_period, receive, seat_players, send, skip_news, start_game,
  start_game_with_dan, trio, with_server,
}

test "everyone hears who takes a seat and who gives one up" with scenarios {
  with_server(() => {
    expect receive("watcher").ends_with("Nobody has a seat yet.\n")
    seat_players(["ann", "bob"])
    expect receive("watcher") == "ann joined. Seated: ann.\nbob joined. Seated: ann, bob.\n"

    close("ann")
    expect receive("bob") == "ann left. Seated: bob.\n"

    reply = write_bytes("bob", "quit\njoin cat\n", 1s)
    expect reply.bytes() == "Goodbye.\n" and reply.is_closed()
    expect receive("watcher") == "ann left. Seated: bob.\nbob left. Nobody has a seat yet.\n"
  })
}

test "of seven who join at once, six get a seat" with scenarios {
  with_server(() => {
    replies = simulate(only: [], () => tasks.map_index(7, i => send("p{i}", "join p{i}")))
    expect replies.count(reply => reply.contains("No: All 6 seats are taken")) == 1
    expect receive("watcher").count(", p") == 5
  })
}

test "a player starts the game once three have a seat, and then the seats are fixed"
    with scenarios {
  with_server(() => {
    seat_players(["ann", "bob"])
    expect send("ann", "start") == "No: A game needs at least 3 players.\n"
    seat_players(["cat"])
    skip_news()
    expect send("watcher", "start") == "No: Only a player can do that, and you have no seat.\n"

    expect send("cat", "start\nstart").ends_with("No: The game has already started.\n")
    close("bob")
    expect receive("watcher").ends_with("bob has gone away.\n")
    expect send("watcher", "join bob")
      == "No: A game is under way. If you were cut off from it, type 'rejoin KEY'.\n"
  })
}

// Keys

test "a player who is cut off comes back to the same offers" with scenarios {
  with_server(() => {
    key = start_game_with_dan()
    close("dan")
    expect send("phone", "rejoin {key}").contains("Your offers: buy 7 at $33.")
    expect receive("watcher") == "dan has gone away.\ndan is back.\n"
    expect play_period().ends_with("Waiting for 'ready' from dan.\n")
    expect send("phone", "ready").contains("dan        7")
  })
}

test "a wrong key closes the connection, and nobody can have two seats" with scenarios {
  with_server(() => {
    key = start_game_with_dan()
    reply = write_bytes("thief", "rejoin {"0".repeat(32)}\nrejoin {key}\n", 1s)
    expect reply.bytes().ends_with("No seat has that key.\n") and reply.is_closed()
    expect send("ann", "rejoin {key}") == "No: You already have a seat.\n"
  })
}

test "a key is new each time, and is no good once its seat has been given up" with scenarios {
  with_server(() => {
    old_key = join("ann")
    close("ann")
    key = join("ann")
    expect key.size == 32 and key != old_key
    expect send("thief", "rejoin {old_key}").ends_with("No seat has that key.\n")
  })
}

test "after a game, only a connected player's key still works, and its case doesn't matter"
    with scenarios {
  with_server(() => {
    keys = trio.map(name => join(name))
    skip_news()
    start_game()
    _ = send("cat", "quit")
    for _ in 0..4 { _ = ann_and_bob_ready() }

    for phone in ["cat-phone", "bob-phone"] { _ = receive(phone) }
    refused = write_bytes("cat-phone", "rejoin {keys[2]}\n", 1s)
    expect refused.bytes() == "No seat has that key.\n" and refused.is_closed()
    expect send("bob-phone", "rejoin {keys[1].upper_ascii()}") == """
      bob is back.

      === The game is over ===
      Player  Profit  MWh bought  MWh sold
      1. ann      $0           0         0
      1. bob      $0           0         0
      1. cat      $0           0         0
      The town paid $86,888. Without reservoirs it would have paid $86,888.
      The weather came from seed 7.
      Seated: ann, bob.

      """
  })
}

test "nothing short of the whole key takes a seat" with scenarios {
  with_server(() => {
    key = join("ann")
    near_misses: List<Text> = ["ann", key[..31], key[1..], "{key}0", "{key[..31]}x", "x{key[1..]}"]
    for at, guess in near_misses {
      expect send("thief-{at}", "rejoin {guess}").ends_with("No seat has that key.\n")
    }

    expect receive("ann") == ""
    expect send("phone", "rejoin {key}").contains("ann is back.")
  })
}

test "of the connections that use one key at once, just one keeps the seat" with scenarios {
  with_server(() => {
    key = start_game_with_dan()
    replies = simulate(only: [], () => tasks.map_index(3, i => send("phone-{i}", "rejoin {key}")))
    expect replies.count(reply => reply.contains("Your seat has moved")) == 2

    previous = write_bytes("dan", "", 1s)
    expect previous.bytes() == "Your seat has moved to another connection.\n"
    expect previous.is_closed()
    expect receive("watcher") == "dan is back.\n".repeat(3)
  })
}

test "of two racing connections just one keeps the seat, even if one gives the key twice"
    with scenarios {
  with_server("--seed 7", () => {
    keys = ["ann", "bob", "cat"].map(name => join(name))
    _ = send("ann", "start")
    _ = send("bob", "buy 10 at 60")
    close("bob")

    rejoin = "rejoin {keys[1]}\n"
    phones = ["first", "second"]
    for phone in phones { _ = receive(phone) }
    replies = simulate(
      only: [],
      () => tasks.map_index(2, at => write_bytes(phones[at], rejoin.repeat(2 - at), 1s)),
    )

    loser = replies.find_where(reply => reply.is_closed()) else panic("both are open")
    expect replies[loser].bytes().ends_with("Your seat has moved to another connection.\n")
    expect not replies[1 - loser].is_closed()
    expect send(phones[1 - loser], "status").contains("Your offers: buy 10 at $60.")
    expect receive("ann").ends_with("bob is back.\n")
  })
}
