// The limit on announcements, and players who read more slowly than the news comes.
import server/scenarios { checkpoint, close, send_sigterm, wait, write_bytes }
import ./helpers {
  Stopwatch, fell_behind, join, play_period, receive, seat_players, send, skip_news,
  start_game_with_dan, trio, with_game, with_server,
}

test "a player who floods the room is still answered, and the others are still awaited"
    with scenarios {
  with_game(() => {
    // Bob and cat are on slow links, and read nothing for these few seconds.
    for _ in 0..16 { _ = send("ann", "ready\ncancel\n".repeat(500)) }
    for name in ["bob", "cat"] { expect not write_bytes(name, "", 1s).is_closed() }

    expect send("ann", "ready") == "ann is ready. Waiting for 'ready' from bob, cat.\n"
  })
}

test "a stranger who keeps joining and leaving is announced 60 times a minute" with scenarios {
  with_server(() => {
    seat_players(["ann"])
    for _ in 0..2 {
      wait(1m)
      for _ in 0..40 {
        expect send("eve", "join eve\nquit").contains("eve joined.")
        close("eve")
      }

      expect receive("ann") == "eve joined. Seated: ann, eve.\neve left. Seated: ann.\n".repeat(30)
    }
  })
}

test "a flood in a game's last period uses up the announcements of the lobby that follows"
    with scenarios {
  with_game(() => {
    for _ in 0..3 { _ = play_period() }
    _ = send("ann", "ready\ncancel\n".repeat(60))
    expect play_period().contains("The game is over")

    _ = join("dan")
    expect receive("watcher") == ""
  })
}

test "a flood ends with its period, and holds back no results" with scenarios {
  with_game(() => {
    _ = send("ann", "ready\ncancel\n".repeat(100))
    expect receive("watcher").count("ann is ready.") == 60

    expect play_period().starts_with("\n--- Day 1, night: the price is")
    expect play_period().count(" is ready.") == 3
  })
}

// Slow readers

test "players who don't read an hour of joining and leaving keep their seats" with scenarios {
  with_server(() => {
    names = List.filled_by(5, seat => seat.zero_pad(16))
    for name in names { _ = join(name) }
    for _ in 0..60 {
      for _ in 0..30 {
        _ = send("eve", "join eve")
        close("eve")
      }

      wait(1m)
    }

    expect receive("watcher").ends_with("Seated: {names.join(", ")}.\n")
    for name in names { expect not write_bytes(name, "", 1s).is_closed() }
  })
}

// How each message ends, in a game that only ann is left in.
const message_ends: List<Text> = ["has gone away.\n", "from ann.\n", "as they are.\n", "]\n"]

// The number of the period in each status in the text.
fn periods_in(told: Str) -> List<Int> {
  told.lines().filter_map(line => (try line.cut_text("(period ").1).cut(' ').0.to_int())
}

// A period passes each second, and ann reads only at the end of each stall. Returns how often she
// is told that news was skipped.
fn count_skips(stalls: [Duration]) -> Int {
  var skips = 0
  with_server("--seed 7 --days 1000 --turn-time 1s", () => {
    seat_players(trio)
    stopwatch = Stopwatch.start()
    _ = send("bob", "start\nquit")
    _ = send("cat", "quit")

    var period = 0
    for stall in stalls {
      wait(stall, jumps: 10_000)  // With fewer, a long wait would pass over periods.
      opened = 1 + (stopwatch.elapsed().ms() - 100) / 1000
      reply = write_bytes("ann", "", 2s)
      expect not reply.is_closed()

      // The network holds 64 KB, and the server what it's sending and one more outbox.
      expect reply.bytes().size <= (64 + 2 * 256) << 10

      // The news runs on without a gap, except where she's told of one.
      for at, part in reply.bytes().utf8_lossy().split_text(fell_behind).list() {
        periods = periods_in(part)
        if at > 0 {
          expect at == 1 and reply.bytes().size > 256 << 10
          expect part.starts_with("\n=== Day") and periods[0] >= opened
          period = periods[0] - 1
          skips += 1
        }

        expect periods == List.filled_by(periods.size, i => period + 1 + i)
        expect part.count("\nYour forecast") == periods.size
        expect message_ends.any(end => part.ends_with(end))
        period += periods.size
      }

      expect period >= opened
    }
  })

  skips
}

type StallSeconds = Int where 0 <= it <= 300

test "however long a player doesn't read, she keeps her seat and is told of any gap in the news" (
  stalls: [StallSeconds; 2],
) with scenarios {
  _ = count_skips(stalls.map(seconds => 1s * seconds))
}

test "a player is told that news was skipped each time she falls behind, and only then"
    with scenarios {
  expect count_skips([5m, 2m, 20m, 0s]) == 2
}

// Dan has made an offer and is ready. Then he reads nothing, while ann floods him for three hours.
fn with_dan_far_behind(scenario: fn(Str)) {
  with_server("--seed 7 --turn-time 4h", () => {
    key = start_game_with_dan()
    _ = send("dan", "ready")
    for _ in 0..180 {
      _ = send("ann", "ready\ncancel\n".repeat(60))
      wait(1m)
      skip_news()
    }

    scenario(key)
  })
}

test "the offers and 'ready' of a player who is far behind stand" with scenarios {
  with_dan_far_behind(_ => {
    expect play_period().contains("dan        7")
    told = receive("dan")
    expect told.contains("{fell_behind}\n=== Day 1, morning") and told.contains("profit -$")
    expect not told.contains("the price is")
  })
}

test "catching up leaves a player's offers and 'ready' as they were" with scenarios {
  with_dan_far_behind(_ => {
    status = receive("dan").cut_text(fell_behind).1 else panic("dan wasn't told of a gap")
    expect status.starts_with("\n=== Day 1, night")
    expect status.contains("\nYour offers: buy 7 at $33.\n")
    expect status.ends_with("\nWaiting for 'ready' from ann, bob, cat.\n")

    night = play_period()
    expect night.contains("night: the price is $14")
      and night.contains("dan        7     0    -$98")
  })
}

test "a player who is far behind can hang up, and come back with nothing to catch up on"
    with scenarios {
  with_dan_far_behind(key => {
    close("dan")
    expect receive("watcher") == "dan has gone away.\n"
    told = send("dan", "rejoin {key}")
    expect told.contains("Your offers: buy 7 at $33.") and not told.contains(fell_behind)
  })
}

test "a shutdown doesn't wait long for a player who is far behind" with scenarios {
  with_dan_far_behind(_ => {
    since = checkpoint()
    send_sigterm()
    expect since.exit_codes() == [0]
    expect checkpoint().at - since.at <= 4000
  })
}
