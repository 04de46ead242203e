// The game without a class.
import tasks
import server/scenarios { checkpoint, close, send_sigterm, wait, write_bytes }
import ./audit { Audit, Order }
import ./scenes/helpers {
  Stopwatch, fell_behind, join, receive, seat_players, send, skip_news, start_game, trio,
  with_server,
}

// Ann, bob and cat have started a game.
fn with_game(options: Str = "--seed 7 --days 1", scenario: fn()) {
  with_server(options, () => {
    seat_players(trio)
    start_game()
    scenario()
  })
}

// Each player sends their line and then `ready`. Returns all that the watcher is told.
fn play_period(ann: Str = "", bob: Str = "", cat: Str = "") -> Text {
  _ = send("ann", "{ann}\nready")
  _ = send("bob", "{bob}\nready")
  _ = send("cat", "{cat}\nready")
  receive("watcher")
}

test "everyone hears who takes a seat and who gives one up" with scenarios {
  with_server(() => {
    expect receive("watcher").ends_with("Nobody has a seat yet.\n")
    seat_players(["ann", "bob"])
    expect receive("watcher") == "ann joined. Seated: ann.\nbob joined. Seated: ann, bob.\n"

    close("ann")
    expect receive("bob") == "ann left. Seated: bob.\n"

    reply = write_bytes("bob", "quit\njoin cat\n", 1s)
    expect reply.bytes() == "Goodbye.\n" and reply.is_closed()
    expect receive("watcher") == "ann left. Seated: bob.\nbob left. Nobody has a seat yet.\n"
  })
}

test "a mistake is explained, and the connection stays open" with scenarios {
  with_server(() => {
    seat_players(["ann"])
    expect send("ann", "\r\njion\r") == "No: That isn't a command. Type 'help' for the list.\n"
    expect send("ann", "join bob") == "No: You already have a seat.\n"
    expect send("other", "join ANN").ends_with("No: That name is taken.\n")
    help = send("other", "help")
    expect help.contains("join NAME") and help.contains("\n  again  ")
  })
}

test "of seven who join at once, six get a seat" with scenarios {
  with_server(() => {
    replies = simulate(only: [], () => tasks.map_index(7, i => send("p{i}", "join p{i}")))
    expect replies.count(reply => reply.contains("No: All 6 seats are taken")) == 1
    expect receive("watcher").count(", p") == 5
  })
}

test "a browser's request or an endless line is turned away" with scenarios {
  with_server(() => {
    expect write_bytes("browser", "POST / HTTP/1.1\r\n\r\njoin ann\n", 1s).is_closed()
    expect receive("watcher").ends_with("Nobody has a seat yet.\n")

    reply = write_bytes("watcher", "x".repeat(300), 1s)
    expect reply.bytes() == "That line is too long.\n" and reply.is_closed()
  })
}

test "a line may have 256 bytes, and no more" with scenarios {
  with_server(() => {
    expect send("ann", "{"join ann".pad_end(256)}").contains("ann joined.")
    expect write_bytes("bob", "{"join bob".pad_end(257)}\n", 1s).is_closed()
    expect receive("ann") == ""
  })
}

test "a crowd fills the server at 500, and displaces only a watcher who never typed"
    with scenarios {
  with_game(() => {
    replies = tasks.map_index(496, i => send("fan-{i}", "status"))
    expect replies.all(reply => reply.contains("period 1 of 4"))
    wait(10s)

    expect send("late", "status").contains("period 1 of 4")
    expect write_bytes("watcher", "", 1s).is_closed()
    expect send("later", "status") == "The server is full.\n"
    expect send("ann", "ready") == "ann is ready. Waiting for 'ready' from bob, cat.\n"
  })
}

test "a shutdown doesn't wait for an idle client" with scenarios {
  with_server(() => {
    seat_players(["ann"])
    since = checkpoint()
    send_sigterm()
    expect since.exit_codes() == [0]
    expect checkpoint().at - since.at < 1000
    expect receive("ann") == "The server is shutting down.\n"
  })
}

test "a player starts the game once three have a seat, and then the seats are fixed"
    with scenarios {
  with_server(() => {
    seat_players(["ann", "bob"])
    expect send("ann", "start") == "No: A game needs at least 3 players.\n"
    seat_players(["cat"])
    skip_news()
    expect send("watcher", "start") == "No: Only a player can do that, and you have no seat.\n"

    expect send("cat", "start\nstart").ends_with("No: The game has already started.\n")
    close("bob")
    expect receive("watcher").ends_with("bob has gone away.\n")
    expect send("watcher", "join bob")
      == "No: A game is under way. If you were cut off from it, type 'rejoin KEY'.\n"
  })
}

test "each player is shown their own forecast, and asking again doesn't sharpen it" with scenarios {
  with_game(() => {
    wait(1s)
    briefing = """

      === Day 1, night (period 1 of 4) ===
      Your forecast  Town MWh  Wind MWh  Price without reservoirs
        night (now)       307       240                        $8
        morning           532       222                       $44
        afternoon         421       263                       $20
        evening           663       251                       $84
      Your reservoir [                    ] 0.0 of 80 MWh, profit $0
      You can buy up to 50 MWh, or sell up to 0.
      You have no offers.
      The market closes within 2 minutes 59 seconds.
      Waiting for 'ready' from ann, bob, cat.

      """
    expect send("ann", "status\nstatus") == briefing + briefing
    expect send("bob", "status").contains("night (now)       319       253")
    expect send("watcher", "status") == """

      === Day 1, night (period 1 of 4) ===
      The market closes within 2 minutes 59 seconds.
      Waiting for 'ready' from ann, bob, cat.

      """
  })
}

test "a player builds up offers, and may withdraw them" with scenarios {
  with_game(() => {
    expect send("ann", "buy 30 at 25") == "Your offers: buy 30 at $25.\n"
    expect send("ann", "buy 21 at 9") == "No: You can pump at most 50 MWh in all this period.\n"
    expect send("ann", "sell 1 at 90").starts_with("No: You can generate at most 0 MWh")
    expect send("ann", "buy 20 at 9") == "Your offers: buy 30 at $25, buy 20 at $9.\n"
    expect send("ann", "cancel") == "You have no offers.\n"
  })
}

test "an offer that was withdrawn doesn't trade, and the others' offers still do" with scenarios {
  with_game(() => {
    names = ["ann", "bob", "cat"]
    for name in names { _ = send(name, "buy 10 at 300") }
    withdrew = names[each(0..3)]
    expect send(withdrew, "cancel") == "You have no offers.\n"

    night = play_period()
    for name in names {
      expect night.contains("{name}       {if name == withdrew { " 0" } else { "10" }}")
    }
  })
}

// Returns a status whose time left has just changed, and so will stay the same for a few more
// sends.
fn status_at_new_second(connection: Str) -> Text {
  first = send(connection, "status")
  loop {
    status = send(connection, "status")
    if status != first { return status }
  }
}

test "nobody else can tell that an offer was made" with scenarios {
  with_game(() => {
    other = each("bob", "watcher")
    before = status_at_new_second(other)
    _ = send("ann", "buy 30 at 25")
    expect send(other, "status") == before
  })
}

test "nobody else hears of an offer to sell, a withdrawal or a refusal" with scenarios {
  with_game(() => {
    _ = play_period(ann: "buy 50 at 100")
    skip_news()
    other = each("bob", "watcher")
    for line in ["sell 30 at 90", "sell 30 at 91", "buy 5 at 95", "sell 5 at 9x", "cancel"] {
      before = status_at_new_second(other)
      expect send("ann", "{line}") != ""
      expect send(other, "status") == before
    }
  })
}

test "only a player in a game can trade" with scenarios {
  with_server(() => {
    line = each("buy 1 at 1", "again", "cancel", "ready")
    seat_players(trio)
    expect send("ann", line) == "No: The game hasn't started.\n"
    _ = send("ann", "start")
    expect send("watcher", line).ends_with("No: Only a player can do that, and you have no seat.\n")
  })
}

test "a day of trading, from the first pump to the standings and a new game" with scenarios {
  with_game(() => {
    night = play_period(ann: "buy 50 at 100", bob: "buy 50 at 30", cat: "buy 50 at 26")
    expect night.contains("--- Day 1, night: the price is $27 ---\nSupply curve")
    expect night.contains("""
      The town took 315 MWh, and the wind could give 226.
      The reservoirs moved the price up from $8 to $27.
      Player  Bought  Sold   Earned   Profit                   Stored MWh
        ann       50     0  -$1,350  -$1,350  40.0 [~~~~~~~~~~          ]
        bob       50     0  -$1,350  -$1,350  40.0 [~~~~~~~~~~          ]
        cat        0     0       $0       $0   0.0 [                    ]
      """)

    // Cat's unfilled bid has lapsed, or it would be filled in the afternoon, at $20.
    expect play_period().contains("The reservoirs left the price at $44.")
    expect play_period().contains("afternoon: the price is $20")

    evening = play_period(ann: "sell 40 at 50", bob: "sell 40 at 90")
    expect evening.contains("the price is $68")
    expect evening.contains("The reservoirs moved the price down from $84 to $68.")
    expect evening.contains("""
      Supply curve  MWh  Total  Offer
        wind        190    190     $0
        nuclear      90    280     $8  #
        river dam    45    325    $14  ##
        new coal     45    370    $20  ###
        coal         45    415    $27  ####
        old coal     45    460    $35  #####
        new gas      45    505    $44  ######
        RESERVOIRS   40    545    $50  #######
        gas          45    590    $55  #######
        old gas      45    635    $68  #########
        ======== 632 MWh traded at $68 ========
        biomass      45    680    $84  ...........
        RESERVOIRS   40    720    $90  ............
      """)
    expect evening.contains("""
      === The game is over ===
      Player   Profit  MWh bought  MWh sold
      1. ann   $1,370          50        40
      2. cat       $0           0         0
      3. bob  -$1,350          50         0
      The town paid $82,761. Without reservoirs it would have paid $86,888.
      The weather came from seed 7.
      """)

    skip_news()
    again = send("ann", "start")
    expect again.contains("0.0 of 80 MWh, profit $0")
    expect again.contains("Waiting for 'ready' from ann, bob, cat.")
  })
}

type Period = Int where 0 <= it <= 7
type Seat = Int where 0 <= it <= 5
type Lot = Int where 1 <= it <= 55
type Dollars = Int where 0 <= it <= 300
type Move = buy(Lot, Dollars) | sell(Lot, Dollars) | again | cancel

// Everyone begins by pumping, so that there's soon water to sell and a reservoir can fill up.
fn audit_game(seed: Int, players: weather.PlayerCount, moves: [(Period, Seat, Move)]) {
  names = List.filled_by(players, seat => "p{seat}")
  opening = List.filled_by(players, seat => (Period(0), Seat(seat), Move.buy(44 + seat, 300)))
  with_server("--seed {seed} --days 2", () => {
    var audit = Audit(names)
    for name in names { _ = send(name, "join {name}") }
    _ = send(names[0], "start")
    _ = receive("watcher")
    for period in 0..8 {
      for (_, seat, move) in (opening + moves).filter(each => each.0 == period) {
        type_move(edit audit, seat % players, move)
      }

      for name in names { _ = send(name, "ready") }
      told = receive("watcher")
      audit.check_results(told)
      if period == 7 { audit.check_standings(told) }
    }
  })
}

fn type_move(edit audit: Audit, seat: Int, move: Move) {
  (line, is_allowed) = match move {
    :buy(quantity, price) =>
      ("buy {quantity} at {price}", audit.place(seat, Order { is_buy: true, quantity, price }))
    :sell(quantity, price) =>
      ("sell {quantity} at {price}", audit.place(seat, Order { is_buy: false, quantity, price }))
    :again => ("again", audit.again(seat))
    :cancel => {
      audit.cancel(seat)
      ("cancel", true)
    }
  }

  expect send("p{seat}", "{line}").contains("No:") == not is_allowed
}

test "what's printed keeps the rules, given what was typed" (
  seed: u16,
  players: weather.PlayerCount,
  moves: List<(Period, Seat, Move)>,
) with scenarios {
  audit_game(seed, players, moves)
}

test "six players fill up, tie and sell out, and what's printed keeps the rules" with scenarios {
  var moves = List<(Period, Seat, Move)>()
  for seat in 0..6 {
    moves.extend([
      (1, seat, :buy(50, 300)),
      (2, seat, :buy(7 - seat, 300)),
      (2, seat, :buy(1, 300)),
      (3, seat, :sell(45 + seat, 84)),
      (4, seat, :buy(30, 20)),
      (7, seat, :sell(50 - 5 * seat, 0)),
    ])
  }

  audit_game(7, 6, moves)
}

test "six players repeat their first day, as far as they can, and what's printed keeps the rules"
    with scenarios {
  var moves = List<(Period, Seat, Move)>()
  for seat in 0..6 {
    moves.extend([(1, seat, :buy(10, 20 * seat)), (3, seat, :sell(35 - 6 * seat, 30 * seat))])
    for period in 3..8 { moves.push((period, seat, :again)) }
  }

  audit_game(7, 6, moves)
}

test "changing an offer after 'ready' holds the market open" with scenarios {
  with_game(() => {
    expect send("ann", "ready\n{each("cancel", "buy 5 at 5")}").contains("Type 'ready' again")
    _ = send("bob", "ready")
    expect send("cat", "ready").ends_with("cat is ready. Waiting for 'ready' from ann.\n")
    expect send("cat", "ready") == "Waiting for 'ready' from ann.\n"
  })
}

test "players who trade at once all see the market close once, the same way" with scenarios {
  with_game(() => {
    names = ["ann", "bob", "cat"]
    replies = simulate(only: [], () => tasks.map(names, name => send(name, "buy 50 at 20\nready")))
    for at, name in names {
      told = replies[at] + receive(name)
      expect told.count("the price is") == 1 and told.contains("night: the price is $20")
      expect told.contains("ann       30") and told.contains("cat       31")
    }
  })
}

test "an offer that races the last 'ready' is filled once, in the period that took it"
    with scenarios {
  with_game(() => {
    _ = send("ann", "ready")
    _ = send("bob", "ready")
    skip_news()
    (reply, _) = simulate(
      only: [],
      () => tasks.all(() => send("ann", "buy 10 at 300"), () => send("cat", "ready")),
    )

    // Either it held the night open, or it's for the morning.
    held_open = reply.contains("Type 'ready' again")
    expect receive("watcher").contains("night: the price is") == not held_open
    next = play_period()
    expect next.contains(if held_open { "night: the price is" } else { "morning: the price is" })
    expect next.contains("ann       10") and play_period().contains("ann        0")
  })
}

test "nobody waits for a player who has quit, whose offers stand" with scenarios {
  with_game(() => {
    _ = send("ann", "ready")
    _ = send("bob", "ready")
    _ = send("cat", "buy 10 at 50\nquit")
    close("cat")
    expect receive("watcher").contains("cat       10")

    for _ in 0..3 {
      _ = send("ann", "ready")
      _ = send("bob", "ready")
    }

    told = receive("watcher")
    expect told.contains("1. ann") and told.contains("1. bob") and told.contains("3. cat")
    expect told.contains("Seated: ann, bob. ")
  })
}

test "a player who floods the room can't knock the others off and play on alone" with scenarios {
  with_game(() => {
    // Bob and cat are on slow links, and read nothing for these few seconds.
    for _ in 0..16 { _ = send("ann", "ready\ncancel\n".repeat(500)) }
    for name in ["bob", "cat"] { expect not write_bytes(name, "", 1s).is_closed() }

    expect send("ann", "ready") == "ann is ready. Waiting for 'ready' from bob, cat.\n"
  })
}

test "a stranger who keeps joining and leaving is announced 60 times a minute" with scenarios {
  with_server(() => {
    seat_players(["ann"])
    for _ in 0..2 {
      wait(1m)
      for _ in 0..40 {
        expect send("eve", "join eve\nquit").contains("eve joined.")
        close("eve")
      }

      expect receive("ann") == "eve joined. Seated: ann, eve.\neve left. Seated: ann.\n".repeat(30)
    }
  })
}

test "a flood ends with its period, and holds back no results" with scenarios {
  with_game(() => {
    _ = send("ann", "ready\ncancel\n".repeat(100))
    expect receive("watcher").count("ann is ready.") == 60

    expect play_period().starts_with("\n--- Day 1, night: the price is")
    expect play_period().count(" is ready.") == 3
  })
}

// Starts a game in which dan, who joined first, has made an offer. Returns his key.
fn start_game_with_dan() -> Text {
  key = join("dan")
  seat_players(trio)
  start_game()
  _ = send("dan", "buy 7 at 33")
  key
}

test "a player who is cut off comes back to the same offers" with scenarios {
  with_server(() => {
    key = start_game_with_dan()
    close("dan")
    expect send("phone", "rejoin {key}").contains("Your offers: buy 7 at $33.")
    expect receive("watcher") == "dan has gone away.\ndan is back.\n"
    expect play_period().ends_with("Waiting for 'ready' from dan.\n")
    expect send("phone", "ready").contains("dan        7")
  })
}

test "a wrong key closes the connection, and nobody can hold two seats" with scenarios {
  with_server(() => {
    key = start_game_with_dan()
    reply = write_bytes("thief", "rejoin {"0".repeat(32)}\nrejoin {key}\n", 1s)
    expect reply.bytes().ends_with("No seat has that key.\n") and reply.is_closed()
    expect send("ann", "rejoin {key}") == "No: You already have a seat.\n"
  })
}

test "a key is new each time, and is no good once its seat has been given up" with scenarios {
  with_server(() => {
    old_key = join("ann")
    close("ann")
    key = join("ann")
    expect key.size == 32 and key != old_key
    expect send("thief", "rejoin {old_key}").ends_with("No seat has that key.\n")
  })
}

test "nothing short of the whole key takes a seat" with scenarios {
  with_server(() => {
    key = join("ann")
    near_misses: List<Text> = ["ann", key[..31], key[1..], "{key}0", "{key[..31]}x", "x{key[1..]}"]
    for at, guess in near_misses {
      expect send("thief-{at}", "rejoin {guess}").ends_with("No seat has that key.\n")
    }

    expect receive("ann") == ""
    expect send("phone", "rejoin {key}").contains("ann is back.")
  })
}

test "of the connections that use one key at once, just one keeps the seat" with scenarios {
  with_server(() => {
    key = start_game_with_dan()
    replies = simulate(only: [], () => tasks.map_index(3, i => send("phone-{i}", "rejoin {key}")))
    expect replies.count(reply => reply.contains("Your seat has moved")) == 2

    previous = write_bytes("dan", "", 1s)
    expect previous.bytes() == "Your seat has moved to another connection.\n"
    expect previous.is_closed()
    expect receive("watcher") == "dan is back.\n".repeat(3)
  })
}

test "of two racing connections just one keeps the seat, even if one gives the key twice"
    with scenarios {
  with_server("--seed 7", () => {
    keys = ["ann", "bob", "cat"].map(name => join(name))
    _ = send("ann", "start")
    _ = send("bob", "buy 10 at 60")
    close("bob")

    rejoin = "rejoin {keys[1]}\n"
    phones = ["first", "second"]
    for phone in phones { _ = receive(phone) }
    replies = simulate(
      only: [],
      () => tasks.map_index(2, at => write_bytes(phones[at], rejoin.repeat(2 - at), 1s)),
    )

    loser = replies.find_where(reply => reply.is_closed()) else panic("both are open")
    expect replies[loser].bytes().ends_with("Your seat has moved to another connection.\n")
    expect not replies[1 - loser].is_closed()
    expect send(phones[1 - loser], "status").contains("Your offers: buy 10 at $60.")
    expect receive("ann").ends_with("bob is back.\n")
  })
}

test "after a reminder, the market closes on time with the offers as they stand" with scenarios {
  with_timed_game(3m, (stopwatch, _) => {
    _ = send("ann", "buy 10 at 50")
    stopwatch.wait_until(149.8s)
    expect receive("watcher") == ""
    stopwatch.wait_until(150.1s)
    expect receive("watcher")
      == "The market closes within 30 seconds. Waiting for 'ready' from ann, bob, cat.\n"

    stopwatch.wait_until(179.8s)
    expect receive("watcher") == ""
    stopwatch.wait_until(180.1s)
    told = receive("watcher")
    expect told.starts_with("Time is up.") and told.contains("ann       10")
  })
}

test "a turn of 30 seconds or less has no reminder" with scenarios {
  seconds = each(10, 30)
  with_server("--turn-time {seconds}s", () => {
    seat_players(trio)
    expect send("ann", "start").ends_with(
      "The market closes within {seconds} seconds.\nWaiting for 'ready' from ann, bob, cat.\n"
    )
    wait(1s * seconds - 500ms)
    expect receive("ann") == ""
    wait(1s)
    expect receive("ann").starts_with("Time is up.")
  })
}

test "a period opens with its time in minutes and seconds" with scenarios {
  (turn, shown) = each(
    ("121s", "2 minutes 1 second"),
    ("150s", "2 minutes 30 seconds"),
    ("120s", "2 minutes"),
    ("119s", "119 seconds"),
    ("", "3 minutes"),
  )
  with_server(if turn == "" { "" } else { "--turn-time {turn}" }, () => {
    seat_players(trio)
    expect send("ann", "start").contains("\nThe market closes within {shown}.\n")
  })
}

test "the server refuses a turn or a game of a length that it can't run" with scenarios {
  scenarios.run(main, autostart: false, () => {
    option = each("--turn-time 999ms", "--days 0", "--days 1001")
    expect scenarios.run_command("--listen 127.0.0.1:8090 {option}").exit_code == 2
  })
}

test "a market that closes early leaves the next one its full time" with scenarios {
  with_game(() => {
    wait(100s)
    expect play_period().contains("period 2 of 4")
    wait(145s)
    expect receive("watcher") == ""
    wait(40s)
    expect receive("watcher").count("the price is") == 1
  })
}

test "a game ends once no player has been there for a whole period" with scenarios {
  with_server(() => {
    key = start_game_with_dan()
    for name in ["ann", "bob", "cat", "dan"] { close(name) }
    wait(200s)
    expect send("phone", "rejoin {key}").contains("period 2 of 4")
    close("phone")
    wait(200s)
    expect receive("watcher").contains("period 3 of 4")

    wait(200s)
    expect receive("watcher").contains("No player came back, so the game ends here.")
    expect send("eve", "join eve").ends_with("eve joined. Seated: eve.\n")
  })
}

// Late offers and lost connections

const too_late = "No: Time ran out on the last period, so that didn't count. "
  + "If you mean it for this one, type it again in a moment.\n"

// The scenario gets a stopwatch that runs from `start`, and cat's key.
fn with_timed_game(turn_time: Duration, scenario: fn(Stopwatch, Str)) {
  with_server("--seed 7 --days 1 --turn-time {turn_time}", () => {
    seat_players(["ann", "bob"])
    cat_key = join("cat")
    skip_news()
    stopwatch = Stopwatch.start()
    start_game()
    scenario(stopwatch, cat_key)
  })
}

// Expects the watcher to see the next results at that time, and returns all that they're told.
fn results_at(stopwatch: Stopwatch, time: Duration) -> Text {
  reply = scenarios.write_bytes_until("watcher", "", 2m, told => told.contains("the price is"))
  expect time <= stopwatch.elapsed() <= time + 200ms  // A read returns 100 ms after its text.
  reply.bytes().utf8_lossy()
}

test "a bid and a 'ready' that come just too late are refused, and nobody else hears"
    with scenarios {
  with_timed_game(1m, (stopwatch, _) => {
    _ = results_at(stopwatch, 60s)
    for name in ["ann", "bob", "cat"] { _ = receive(name) }
    stopwatch.wait_until(61s)
    expect send("ann", "buy 50 at 100\nready") == too_late + too_late
    expect receive("bob") == "" and receive("cat") == ""

    stopwatch.wait_until(66s)
    morning = play_period()
    expect morning.contains("morning: the price is $44") and morning.contains("ann        0")
  })
}

test "a bid counts once the pause is over, and no pause follows a market that closed on 'ready'"
    with scenarios {
  with_timed_game(1m, (stopwatch, _) => {
    stopwatch.wait_until(64s)
    expect send("ann", "buy 50 at 100").ends_with(too_late)
    stopwatch.wait_until(66s)
    expect send("ann", "buy 50 at 100") == "Your offers: buy 50 at $100.\n"

    morning = play_period()
    expect morning.contains("morning: the price is $55")
    expect morning.contains("ann       50     0  -$2,750  -$2,750")
    expect send("ann", "sell 40 at 0").ends_with("Your offers: sell 40 at $0.\n")
  })
}

test "a short turn pauses for a quarter of its time, and still closes on time" with scenarios {
  with_timed_game(4s, (stopwatch, _) => {
    _ = results_at(stopwatch, 4s)
    stopwatch.wait_until(4.5s)
    expect send("ann", "buy 10 at 100").ends_with(too_late)
    stopwatch.wait_until(5.5s)
    expect send("ann", "buy 10 at 100") == "Your offers: buy 10 at $100.\n"
    expect results_at(stopwatch, 8s).contains("morning: the price is")
  })
}

test "a pause leaves the other commands alone, and doesn't carry over to a new game"
    with scenarios {
  with_timed_game(1m, (stopwatch, _) => {
    stopwatch.wait_until(61s)
    expect send("ann", "cancel").ends_with("from ann, bob, cat.\nYou have no offers.\n")
    expect send("ann", "status").contains("The market closes within 59 seconds.")
    expect send("watcher", "ready").ends_with("Only a player can do that, and you have no seat.\n")

    stopwatch.wait_until(240.1s)
    expect send("ann", "start\nbuy 5 at 5").ends_with("Your offers: buy 5 at $5.\n")
  })
}

// Returns all that the watcher is told.
fn ann_and_bob_ready() -> Text {
  for name in ["ann", "bob"] { _ = send(name, "ready") }
  receive("watcher")
}

test "a market waits for a player who is cut off, who can come back and trade in it"
    with scenarios {
  with_timed_game(1m, (stopwatch, cat_key) => {
    _ = ann_and_bob_ready()
    stopwatch.wait_until(10s)
    close("cat")
    expect receive("watcher") == "cat has gone away.\n"
    expect send("ann", "status").ends_with("Waiting for 'ready' from cat.\n")

    stopwatch.wait_until(40s)
    expect send("cat", "rejoin {cat_key}").contains("period 1 of 4")
    night = send("cat", "buy 50 at 100\nready")
    expect night.contains("night: the price is $20")
    expect night.contains("cat       50     0  -$1,000  -$1,000")
  })
}

test "a player who stays away holds up one market, and no more" with scenarios {
  with_timed_game(1m, (stopwatch, _) => {
    _ = ann_and_bob_ready()
    stopwatch.wait_until(10s)
    close("cat")
    expect results_at(stopwatch, 60s).contains("night: the price is $8")

    stopwatch.wait_until(66s)
    for period in ["morning", "afternoon", "evening"] {
      expect ann_and_bob_ready().contains("{period}: the price is")
    }
  })
}

test "a 'ready' outlasts its connection, so it's the next market that waits" with scenarios {
  with_timed_game(1m, (stopwatch, _) => {
    _ = send("cat", "ready")
    close("cat")
    _ = send("ann", "ready")
    morning_opens = stopwatch.elapsed()
    expect send("bob", "ready").contains("night: the price is")

    expect ann_and_bob_ready().ends_with("bob is ready. Waiting for 'ready' from cat.\n")
    expect results_at(stopwatch, morning_opens + 1m).contains("morning: the price is")
  })
}

test "no market waits for a player who has quit, until they come back" with scenarios {
  with_timed_game(1m, (_, cat_key) => {
    _ = send("cat", "ready\nquit")
    close("cat")
    expect ann_and_bob_ready().contains("night: the price is")
    expect ann_and_bob_ready().contains("morning: the price is")

    _ = send("cat", "rejoin {cat_key}")
    expect ann_and_bob_ready().ends_with("bob is ready. Waiting for 'ready' from cat.\n")
  })
}

test "a player whom the server disconnects is awaited too" with scenarios {
  with_timed_game(1m, (stopwatch, _) => {
    expect write_bytes("cat", "x".repeat(300), 1s).is_closed()
    expect ann_and_bob_ready().ends_with("bob is ready. Waiting for 'ready' from cat.\n")
    expect results_at(stopwatch, 60s).contains("night: the price is")
  })
}

test "of a 'ready', a 'quit' and a drop at once, only the drop holds up the market" with scenarios {
  with_timed_game(1m, (stopwatch, _) => {
    _ = simulate(
      only: [],
      () => tasks.all(() => send("ann", "ready"), () => send("bob", "quit"), () => close("cat")),
    )
    expect send("watcher", "status").ends_with("Waiting for 'ready' from cat.\n")
    expect results_at(stopwatch, 60s).ends_with("Waiting for 'ready' from ann.\n")
  })
}

test "a player who was away at the end sees the standings, until another game starts"
    with scenarios {
  with_timed_game(1m, (stopwatch, _) => {
    close("cat")
    stopwatch.wait_until(66s)
    for _ in 0..3 { _ = ann_and_bob_ready() }

    lobby = """

      === The game is over ===
      Player  Profit  MWh bought  MWh sold
      1. ann      $0           0         0
      1. bob      $0           0         0
      1. cat      $0           0         0
      The town paid $86,888. Without reservoirs it would have paid $86,888.
      The weather came from seed 7.
      Seated: ann, bob.

      """
    expect receive("cat").ends_with(lobby)
    expect send("cat", "status") == lobby

    _ = send("cat", "join cat\nstart")
    greeting = receive("newcomer")
    expect greeting.contains("period 1 of 4") and not greeting.contains("The game is over")
  })
}

test "coming back doesn't move the closing time" with scenarios {
  with_timed_game(1m, (stopwatch, cat_key) => {
    _ = ann_and_bob_ready()
    stopwatch.wait_until(10s)
    close("cat")
    stopwatch.wait_until(50s)
    expect send("cat", "rejoin {cat_key}").contains("cat is back.")
    expect results_at(stopwatch, 60s).contains("night: the price is")
  })
}

test "coming back keeps a 'ready'" with scenarios {
  with_timed_game(1m, (_, cat_key) => {
    _ = send("cat", "ready")
    close("cat")
    expect send("cat", "rejoin {cat_key}").ends_with("Waiting for 'ready' from ann, bob.\n")
    expect ann_and_bob_ready().contains("night: the price is")
  })
}

// Slow readers

test "a stranger who comes and goes for an hour costs no player their seat" with scenarios {
  with_server(() => {
    names = List.filled_by(5, seat => seat.zero_pad(16))
    for name in names { _ = join(name) }
    for _ in 0..60 {
      for _ in 0..30 {
        _ = send("eve", "join eve")
        close("eve")
      }

      wait(1m)
    }

    expect receive("watcher").ends_with("Seated: {names.join(", ")}.\n")
    for name in names { expect not write_bytes(name, "", 1s).is_closed() }
  })
}

// How each message ends, in a game that only ann is left in.
const message_ends: List<Text> = ["has gone away.\n", "from ann.\n", "as they are.\n", "]\n"]

// The number of the period in each status in the text.
fn periods_in(told: Str) -> List<Int> {
  told.lines().filter_map(line => (try line.cut_text("(period ").1).cut(' ').0.to_int())
}

// A period passes each second, and ann reads only at the end of each stall. Returns how often she
// is told that news was skipped.
fn count_skips(stalls: [Duration]) -> Int {
  var skips = 0
  with_server("--seed 7 --days 1000 --turn-time 1s", () => {
    seat_players(trio)
    stopwatch = Stopwatch.start()
    _ = send("bob", "start\nquit")
    _ = send("cat", "quit")

    var period = 0
    for stall in stalls {
      wait(stall, jumps: 10_000)  // With fewer, a long wait would pass over periods.
      opened = 1 + (stopwatch.elapsed().ms() - 100) / 1000
      reply = write_bytes("ann", "", 2s)
      expect not reply.is_closed()

      // The network holds 64 KB, and the server what it's sending and one more outbox.
      expect reply.bytes().size <= (64 + 2 * 256) << 10

      // The news runs on without a gap, except where she's told of one.
      for at, part in reply.bytes().utf8_lossy().split_text(fell_behind).list() {
        periods = periods_in(part)
        if at > 0 {
          expect at == 1 and reply.bytes().size > 256 << 10
          expect part.starts_with("\n=== Day") and periods[0] >= opened
          period = periods[0] - 1
          skips += 1
        }

        expect periods == List.filled_by(periods.size, i => period + 1 + i)
        expect part.count("\nYour forecast") == periods.size
        expect message_ends.any(end => part.ends_with(end))
        period += periods.size
      }

      expect period >= opened
    }
  })

  skips
}

type StallSeconds = Int where 0 <= it <= 300

test "however long a player doesn't read, she keeps her seat and is told of any gap in the news" (
  stalls: [StallSeconds; 2],
) with scenarios {
  _ = count_skips(stalls.map(seconds => 1s * seconds))
}

test "a player is told that news was skipped each time she falls behind, and only then"
    with scenarios {
  expect count_skips([5m, 2m, 20m, 0s]) == 2
}

// Dan has made an offer and is ready. Then he reads nothing, while ann floods him for three hours.
fn with_dan_far_behind(scenario: fn(Str)) {
  with_server("--seed 7 --turn-time 4h", () => {
    key = start_game_with_dan()
    _ = send("dan", "ready")
    for _ in 0..180 {
      _ = send("ann", "ready\ncancel\n".repeat(60))
      wait(1m)
      skip_news()
    }

    scenario(key)
  })
}

test "the offers and 'ready' of a player who is far behind stand" with scenarios {
  with_dan_far_behind(_ => {
    expect play_period().contains("dan        7")
    told = receive("dan")
    expect told.contains("{fell_behind}\n=== Day 1, morning") and told.contains("profit -$")
    expect not told.contains("the price is")
  })
}

test "a player who is far behind can hang up, and come back with nothing to catch up on"
    with scenarios {
  with_dan_far_behind(key => {
    close("dan")
    expect receive("watcher") == "dan has gone away.\n"
    told = send("dan", "rejoin {key}")
    expect told.contains("Your offers: buy 7 at $33.") and not told.contains(fell_behind)
  })
}

test "a shutdown doesn't wait long for a player who is far behind" with scenarios {
  with_dan_far_behind(_ => {
    since = checkpoint()
    send_sigterm()
    expect since.exit_codes() == [0]
    expect checkpoint().at - since.at <= 4000
  })
}

// Repeating yesterday's offers

const nothing_to_repeat = "No: You had no offers at this time yesterday.\n"
const anns_bids = "Your offers: buy 30 at $100, buy 20 at $10.\n"
const bobs_bid = "Your offers: buy 10 at $60.\n"

// Closes that many periods with the offers as they stand. Returns what the watcher is told of the
// first, and discards the rest.
fn close_periods(count: Int) -> Text {
  first = play_period()
  for _ in 1..count { _ = play_period() }
  skip_news()
  first
}

// Plays the first of three days, and gives the scenario ann's key.
fn with_second_night(scenario: fn(Str)) {
  with_server("--seed 7 --days 3", () => {
    key = join("ann")
    seat_players(["bob", "cat"])
    skip_news()
    _ = send("ann", "start")
    expect send("ann", "again") == nothing_to_repeat

    _ = send("ann", "buy 30 at 100\nbuy 20 at 10")
    _ = send("bob", "buy 50 at 100\ncancel\nbuy 10 at 60")
    _ = send("cat", "buy 5 at 5\ncancel")
    expect close_periods(3).contains("night: the price is $14")

    _ = send("ann", "sell 24 at 50")
    evening = close_periods(1)
    expect evening.contains("evening: the price is $84") and evening.contains("$2,016  $1,596")
    scenario(key)
  })
}

test "'again' repeats what each player had at this time yesterday, until the game ends"
    with scenarios {
  with_second_night(key => {
    expect send("ann", "again\nagain") == anns_bids + anns_bids
    _ = send("bob", "sell 8 at 20\nready")
    expect send("bob", "again") == "{bobs_bid}Type 'ready' again when you're done.\n"

    // Cat's bid and her `ready` stand.
    _ = send("cat", "buy 5 at 5\nready")
    expect send("cat", "again") == nothing_to_repeat
    night = ann_and_bob_ready()
    expect night.contains("Day 2, night: the price is $44")
    expect night.contains("ann       30     0  -$1,320    $276")
    expect night.contains("bob       10     0    -$440   -$580")
    skip_news()
    expect send("ann", "again") == nothing_to_repeat
    _ = close_periods(2)

    close("ann")
    _ = send("ann", "rejoin {key}")
    expect send("ann", "again") == "Your offers: sell 24 at $50.\n"
    _ = send("ann", "buy 10 at 5")
    evening = close_periods(1)
    expect evening.contains("evening: the price is $130") and evening.contains("$3,120  $3,396")

    expect send("ann", "again") == anns_bids and send("bob", "again") == bobs_bid
    expect send("cat", "again") == "Your offers: buy 5 at $5.\n"
    expect close_periods(3).contains("Day 3, night: the price is $27")
    expect send("ann", "again") == "Your offers: buy 10 at $5, sell 24 at $50.\n"
    ending = close_periods(1)
    for line in [
      "evening: the price is $105",
      "1. ann  $5,106",
      "2. cat      $0",
      "3. bob   -$850",
    ] {
      expect ending.contains(line)
    }

    expect send("ann", "again") == "No: The game hasn't started.\n"
    _ = send("ann", "start")
    expect send("ann", "again") == nothing_to_repeat
  })
}

test "repeated offers can be withdrawn, and then there are none to repeat tomorrow" with scenarios {
  with_second_night(_ => {
    expect send("ann", "again\ncancel") == "{anns_bids}You have no offers.\n"
    expect close_periods(4).contains("ann        0")
    expect send("ann", "again") == nothing_to_repeat
  })
}

test "'again' can't sell water that's gone, and then leaves the offers and 'ready' alone"
    with scenarios {
  with_second_night(_ => {
    _ = close_periods(3)
    _ = send("ann", "buy 7 at 300\nready")
    expect send("ann", "again") == "No: You can generate at most 0 MWh in all this period.\n"
    _ = send("bob", "ready")
    expect send("cat", "ready").contains("ann        7     0")
  })
}

test "an 'again' that comes just too late repeats nothing in the next period" with scenarios {
  with_second_night(_ => {
    _ = send("ann", "again")
    for answer in [nothing_to_repeat, nothing_to_repeat, too_late, too_late] {
      _ = scenarios.write_bytes_until("ann", "", 4m, told => told.contains("Time is up."))
      expect send("ann", "again") == answer
      expect send("ann", "status").contains("You have no offers.")
    }

    wait(5s)
    expect send("ann", "again") == anns_bids
  })
}

test "players who type 'again' at once each get their own offers" with scenarios {
  with_second_night(_ => {
    replies =
      simulate(only: [], () => tasks.map(["ann", "bob", "cat"], name => send(name, "again")))
    expect replies == [anns_bids, bobs_bid, nothing_to_repeat]
    expect receive("watcher") == ""
  })
}

test "when time runs out, nobody's offers are repeated for them" with scenarios {
  with_game("--seed 7 --days 2 --turn-time 20s", () => {
    expect play_period(ann: "buy 30 at 100", bob: "buy 10 at 60").contains("the price is $14")
    _ = close_periods(3)

    close("ann")
    _ = send("cat", "ready")
    wait(20s)
    night = receive("watcher")
    expect night.contains("Day 2, night: the price is $44")
    for (name, profit) in [("ann", "-$420"), ("bob", "-$140"), ("cat", "   $0")] {
      expect night.contains("{name}        0     0      $0   {profit}")
    }
  })
}

// What a player does in one period.
type Conduct = think | ready | look | hang_up | quit | come_back | again

type SecondDay = [[Conduct; 3]; 4]  // by period and seat

test "whoever is away or silent, only those who type 'again' trade on the second day" (
  day: SecondDay,
) with scenarios {
  with_server("--seed 7 --days 2 --turn-time 1m", () => {
    names: List<Text> = ["ann", "bob", "cat"]
    keys = names.map(name => join(name))
    _ = send("ann", "start")
    for _ in 0..4 {
      _ = play_period("buy 1 at 300", "buy 2 at 300", "buy 3 at 300")
    }

    var is_here = [true, true, true]
    for conducts in day {
      var bought = [0, 0, 0], told = ""
      for seat, conduct in conducts {
        name = names[seat]
        match conduct {
          :think | :hang_up => _ = receive(name)
          :ready | :again | :quit => _ = send(name, "{conduct.name}")
          :look => _ = send(name, "\nstatus\nhelp\nagain please")
          :come_back => _ = send(name, "rejoin {keys[seat]}")
        }

        if conduct is :hang_up | :quit { close(name) }
        if conduct is :hang_up | :quit | :come_back { is_here[seat] = conduct is :come_back }
        if conduct is :again and is_here[seat] { bought[seat] = 1 + seat }
        told.add(receive("watcher"))
        if told.contains("the price is") { break }
      }

      if not told.contains("the price is") {
        reply = scenarios.write_bytes_until("watcher", "", 1m, news => news.contains("\n=== "))
        told = reply.bytes().utf8_lossy()
      }

      if told.contains("No player came back") { return }
      for seat, name in names { expect told.contains("  {name}        {bought[seat]}     0") }
      wait(5s)  // until any pause is over
    }
  })
}
