// Reminders, running out of time, and the pause that follows.
import server/scenarios { wait }
import ./helpers {
  play_period, receive, results_at, seat_players, send, too_late, trio, with_game, with_server,
  with_timed_game,
}

test "after a reminder, the market closes on time with the offers as they stand" with scenarios {
  with_timed_game(3m, (stopwatch, _) => {
    _ = send("ann", "buy 10 at 50")
    stopwatch.wait_until(149.8s)
    expect receive("watcher") == ""
    stopwatch.wait_until(150.1s)
    expect receive("watcher")
      == "The market closes within 30 seconds. Waiting for 'ready' from ann, bob, cat.\n"

    stopwatch.wait_until(179.8s)
    expect receive("watcher") == ""
    stopwatch.wait_until(180.1s)
    told = receive("watcher")
    expect told.starts_with("Time is up.") and told.contains("ann       10")
  })
}

test "a turn of 30 seconds or less has no reminder" with scenarios {
  seconds = each(10, 30)
  with_server("--turn-time {seconds}s", () => {
    seat_players(trio)
    expect send("ann", "start").ends_with(
      "The market closes within {seconds} seconds.\nWaiting for 'ready' from ann, bob, cat.\n"
    )
    wait(1s * seconds - 500ms)
    expect receive("ann") == ""
    wait(1s)
    expect receive("ann").starts_with("Time is up.")
  })
}

test "a period opens with its time in minutes and seconds" with scenarios {
  (turn, shown) = each(
    ("121s", "2 minutes 1 second"),
    ("150s", "2 minutes 30 seconds"),
    ("120s", "2 minutes"),
    ("119s", "119 seconds"),
    ("", "3 minutes"),
  )
  with_server(if turn == "" { "" } else { "--turn-time {turn}" }, () => {
    seat_players(trio)
    expect send("ann", "start").contains("\nThe market closes within {shown}.\n")
  })
}

test "a market that closes early leaves the next one its full time" with scenarios {
  with_game(() => {
    wait(100s)
    expect play_period().contains("period 2 of 4")
    wait(145s)
    expect receive("watcher") == ""
    wait(40s)
    expect receive("watcher").count("the price is") == 1
  })
}

// Late offers

test "a bid and a 'ready' that come just too late are refused, and nobody else hears"
    with scenarios {
  with_timed_game(1m, (stopwatch, _) => {
    _ = results_at(stopwatch, 60s)
    for name in ["ann", "bob", "cat"] { _ = receive(name) }
    stopwatch.wait_until(61s)
    expect send("ann", "buy 50 at 100\nready") == too_late + too_late
    expect receive("bob") == "" and receive("cat") == ""

    stopwatch.wait_until(66s)
    morning = play_period()
    expect morning.contains("morning: the price is $44") and morning.contains("ann        0")
  })
}

test "a bid counts once the pause is over, and no pause follows a market that closed on 'ready'"
    with scenarios {
  with_timed_game(1m, (stopwatch, _) => {
    stopwatch.wait_until(64s)
    expect send("ann", "buy 50 at 100").ends_with(too_late)
    stopwatch.wait_until(66s)
    expect send("ann", "buy 50 at 100") == "Your offers: buy 50 at $100.\n"

    morning = play_period()
    expect morning.contains("morning: the price is $55")
    expect morning.contains("ann       50     0  -$2,750  -$2,750")
    expect send("ann", "sell 40 at 0").ends_with("Your offers: sell 40 at $0.\n")
  })
}

test "a short turn pauses for a quarter of its time, and still closes on time" with scenarios {
  with_timed_game(4s, (stopwatch, _) => {
    _ = results_at(stopwatch, 4s)
    stopwatch.wait_until(4.5s)
    expect send("ann", "buy 10 at 100").ends_with(too_late)
    stopwatch.wait_until(5.5s)
    expect send("ann", "buy 10 at 100") == "Your offers: buy 10 at $100.\n"
    expect results_at(stopwatch, 8s).contains("morning: the price is")
  })
}

test "a pause leaves the other commands alone, and doesn't carry over to a new game"
    with scenarios {
  with_timed_game(1m, (stopwatch, _) => {
    stopwatch.wait_until(61s)
    expect send("ann", "cancel").ends_with("from ann, bob, cat.\nYou have no offers.\n")
    expect send("ann", "status").contains("The market closes within 59 seconds.")
    expect send("watcher", "ready").ends_with("Only a player can do that, and you have no seat.\n")

    stopwatch.wait_until(240.1s)
    expect send("ann", "start\nbuy 5 at 5").ends_with("Your offers: buy 5 at $5.\n")
  })
}
