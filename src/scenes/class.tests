// A class: its teacher, its tables and its clock.
import tasks
import server/scenarios { checkpoint, close, wait, write_bytes }
import ../audit { Audit, Order }
import ./helpers {
  Stopwatch, fell_behind, join, printed, receive, seat_players, send, skip_news, start_game,
  teacher_key, trio, with_class, with_server,
}

const seven: List<Text> = ["ann", "bob", "cat", "dan", "eve", "fay", "gus"]
const not_teacher = "No: Only the teacher can do that.\n"

// The teacher

test "each run prints a new key, after the line that says it's listening" with scenarios {
  with_class([], () => {
    key = teacher_key()
    expect printed() == "listening on 127.0.0.1:8090\nteacher key: {key}\n" and key.size == 32
    scenarios.send_sigterm()
    since = checkpoint()
    scenarios.start([])
    expect since.output().contains("teacher key: ") and not since.output().contains(key)
  })
}

test "only the teacher starts a class's game, which needs three players" with scenarios {
  with_class(["ann", "bob"], () => {
    expect send("teacher", "start") == "No: A game needs at least 3 players.\n"
    _ = send("cat", "join cat")
    skip_news(["ann"])
    for other in ["ann", "watcher"] { expect send(other, "start") == not_teacher }
    expect send("teacher", "start").starts_with("The teacher started the game.\n")
    expect send("teacher", "start") == "No: The game has already started.\n"
  })
}

test "a player can't teach, and the teacher can't take a seat" with scenarios {
  with_class([], () => {
    key = join("ann")
    skip_news([])
    expect send("ann", "teach {teacher_key()}") == "No: You already have a seat.\n"
    for line in ["join tom", "rejoin {key}"] {
      expect send("teacher", line) == "No: The teacher can't take a seat.\n"
    }

    expect receive("ann") == ""
  })
}

test "anything short of the teacher's key closes the connection" with scenarios {
  with_class(trio, () => {
    key = teacher_key()
    near_misses: List<Text> = ["x", key[..31], key[1..], "{key}0", "{key[..31]}x", "x{key[1..]}"]
    for at, guess in near_misses {
      reply = write_bytes("thief-{at}", "teach {guess}\nteach {key}\nstart\n", 1s)
      expect reply.bytes().ends_with("That isn't the teacher's key.\n") and reply.is_closed()
    }

    expect send("teacher", "start").starts_with("The teacher started the game.")
  })
}

test "of the connections that give the key at once, one teaches and the rest watch" with scenarios {
  with_class(seven[..2], () => {
    key = teacher_key()
    _ = simulate(only: [], () => tasks.map_index(3, i => send("desk-{i}", "teach {key}")))
    expect List.filled_by(3, i => send("desk-{i}", "start")).count(told => told == not_teacher) == 2
    expect send("teacher", "start") == not_teacher
    expect send("teacher", "join tom").contains("tom joined.")
  })
}

const class_commands: List<Text> = ["teach KEY", "hold", "resume", "close", "end", "table 2"]

test "'help' lists a class's commands" with scenarios {
  with_class([], () => {
    help = send("watcher", "help")
    for command in class_commands + ["join NAME", "start", "again", "ready"] {
      expect help.count("\n  {command}  ") == 1
    }
  })
}

test "without --class there's no key, and the teacher's commands are unknown" with scenarios {
  with_server("", () => {
    expect printed() == "listening on 127.0.0.1:8090\n"
    for line in ["teach x", "hold", "resume", "close", "end", "table 1"] {
      expect send("watcher", line) == "No: That isn't a command. Type 'help' for the list.\n"
    }

    help = send("watcher", "help")
    expect not class_commands.any(command => help.contains("\n  {command}  "))
    expect help.contains(
      "connection\n  start           begin the game, once 3 to 6 have a seat\n  buy"
    )

    for name in seven[..6] { _ = send(name, "join {name}") }
    expect send("gus", "join gus").ends_with("No: All 6 seats are taken, but you can watch.\n")
    expect send("ann", "start").contains("ann started the game.")
  })
}

// Tables

const no_results = "No: There are no results for that table.\n"

fn numbered(count: Int) -> List<Text> { List.filled_by(count, seat => "p{seat}") }

fn all_ready(names: [Text]) {
  for name in names { expect not send(name, "ready").contains("No:") }
}

fn make_night_bids() {
  for (name, price) in [("ann", 100), ("bob", 100), ("dan", 30), ("fay", 26)] {
    expect send(name, "buy 50 at {price}") == "Your offers: buy 50 at ${price}.\n"
  }
}

// The first results in the text, from the blank line above them to the last player's row.
fn results_in(told: Str) -> Text {
  rest = told.cut_text("\n--- ").1 else panic("no results in: {told}")
  "\n--- {rest.cut_text("\n=== ").0}"
}

test "each player is told who is at their table" with scenarios {
  with_class(seven, () => {
    expect not send("teacher", "start").contains("You are at")
    for seat, name in seven {
      told = receive(name)
      table = if seat % 2 == 0 { "1: ann, cat, eve, gus" } else { "2: bob, dan, fay" }
      expect told.contains("\nYou are at table {table}.\n") and told.count("You are at") == 1
    }
  })
}

test "13 players make tables of 5, 4 and 4" with scenarios {
  with_class(numbered(13), () => {
    _ = send("teacher", "start")
    expect receive("p12").contains("You are at table 1: p0, p3, p6, p9, p12.\n")
    expect receive("p1").contains("You are at table 2: p1, p4, p7, p10.\n")
    expect receive("p11").contains("You are at table 3: p2, p5, p8, p11.\n")
  })
}

test "of 61 who join at once, 60 get a seat, and make ten tables of six" with scenarios {
  with_class([], () => {
    names = numbered(61)
    replies = tasks.map(names, name => send(name, "join {name}"))
    expect replies.count(told => told.contains("No: All 60 seats are taken, but you can")) == 1

    _ = send("teacher", "start")
    tables = names.filter_map(name => {
      Text((try receive(name).cut_text("You are at table ").1).lines()[0])
    })

    for number in 1..=10 {
      expect tables.count(table => table.starts_with("{number}:") and table.count(", ") == 5) == 6
    }
  })
}

test "no two in a class share a name, even if they'd sit at different tables" with scenarios {
  with_class(seven, () => {
    expect send("watcher", "join ANN") == "No: That name is taken.\n"
  })
}

test "tables of one size have the same weather, and each player has their own forecast"
    with scenarios {
  names = numbered(12)
  with_class(names, () => {
    start_game(names)
    forecasts = names.map(name => Text(send(name, "status").cut_text("Your reservoir").0))
    expect Set.of(forecasts).size == 12

    all_ready(names)
    for name in ["p0", "p1"] {
      expect receive(name).contains("The town took 630 MWh, and the wind could give 453.")
    }
  })
}

test "players get their own table's results, watchers a summary, and anyone can ask for more"
    with scenarios {
  with_class(seven, () => {
    expect send("ann", "table 1") == no_results
    start_game(seven)
    make_night_bids()
    all_ready(["bob", "dan", "fay"])
    expect send("teacher", "table 1").ends_with(no_results)

    all_ready(["ann", "cat", "eve", "gus"])
    summary = """

      --- Day 1, night ---
      Table  Players  Price  Without reservoirs  Bought  Sold
        1          4    $14                  $8      50     0
        2          3    $27                  $8     100     0

      """
    for watcher in ["teacher", "watcher"] { expect results_in(receive(watcher)) == summary }

    first = results_in(receive("ann"))
    second = results_in(receive("bob"))
    expect first.contains("The town took 420 MWh, and the wind could give 302.")
    expect second.contains("The town took 315 MWh, and the wind could give 226.")
    expect first.count("--- Day") == 1 and second.count("--- Day") == 1
    for asker in ["ann", "bob", "teacher", "watcher"] {
      expect send(asker, "table 1") == first and send(asker, "table 2") == second
      expect send(asker, "table 3") == no_results and send(asker, "table 0") == no_results
    }
  })
}

test "the standings rank the whole class, and the last results stay until the next game"
    with scenarios {
  with_class(seven, () => {
    start_game(seven)
    make_night_bids()
    all_ready(seven)
    for price in [44, 20] {
      skip_news(seven)
      all_ready(seven)
      for name in ["ann", "bob"] { expect receive(name).contains("the price is ${price} ---") }
    }

    for name in ["ann", "bob", "dan"] { _ = send(name, "sell 40 at 0") }
    all_ready(seven)
    expect receive("ann").contains("evening: the price is $84")
    told = receive("bob")
    expect told.contains("evening: the price is $68")
    expect told.ends_with("""
      === The game is over ===
      Player  Profit  MWh bought  MWh sold  Table
      1. ann  $2,660          50        40      1
      2. bob  $1,370          50        40      2
      2. dan  $1,370          50        40      2
      4. cat      $0           0         0      1
      4. eve      $0           0         0      1
      4. fay      $0           0         0      2
      4. gus      $0           0         0      1
      Table 1: The town paid $118,308. Without reservoirs it would have paid $115,788.
      Table 2: The town paid $82,761. Without reservoirs it would have paid $86,888.
      The weather came from seed 7.
      Seated: ann, bob, cat, dan, eve, fay, gus. The teacher can type 'start' for another game.

      """)
    expect receive("teacher").contains("""
        1          4    $84                 $84       0    40
        2          3    $68                 $84       0    80
      """)

    expect send("ann", "table 2") == results_in(told)
    start_game(seven)
    expect send("ann", "table 2") == no_results
  })
}

test "a class of three still has a table, a summary and a 'Table' column" with scenarios {
  with_class(trio, days: 3, turn_time: 3m, () => {
    expect send("ann", "teach x") == "No: You already have a seat.\n"
    start_game()
    expect send("ann", "buy 50 at 100") == "Your offers: buy 50 at $100.\n"
    all_ready(trio)
    expect results_in(receive("teacher")) == """

      --- Day 1, night ---
      Table  Players  Price  Without reservoirs  Bought  Sold
        1          3    $20                  $8      50     0

      """
    expect send("teacher", "end").contains("""
      Player   Profit  MWh bought  MWh sold  Table
      1. bob       $0           0         0      1
      1. cat       $0           0         0      1
      3. ann  -$1,000          50         0      1
      Table 1: The town paid $6,300. Without reservoirs it would have paid $2,520.
      """)
  })
}

test "what each table is told keeps the rules, given what its own players typed" with scenarios {
  names = numbered(13)
  with_class(names, () => {
    var audits = List.filled_by(
      3,
      table => Audit(List.filled_by([5, 4, 4][table], place => names[3 * place + table])),
    )
    start_game(names)
    for period in 0..4 {
      for seat, name in names {
        order = Order {
          is_buy: period % 2 == 0,
          quantity: 45 - 3 * seat - 2 * period,
          price: 7 * seat + 10,
        }

        is_allowed = audits[seat % 3].add_order(seat / 3, order)
        line = "{if order.is_buy { "buy" } else { "sell" }} {order.quantity} at {order.price}"
        expect send(name, line).contains("No:") == not is_allowed
      }

      all_ready(names)
      for table in 0..3 { audits[table].check_results(receive(names[table])) }
      skip_news(names)
    }
  })
}

// Announcements

test "a table that's ready waits for the others, who hear nothing of it" with scenarios {
  with_class(seven, () => {
    start_game(seven)
    make_night_bids()
    all_ready(["bob", "dan", "fay"])
    expect receive("ann") == ""
    expect receive("bob") == """
      dan is ready. Waiting for 'ready' from fay.
      fay is ready. Waiting for the other tables.

      """
    expect receive("teacher") == """
      bob is ready. Waiting for 'ready' from ann, cat, dan, eve, fay, gus.
      dan is ready. Waiting for 'ready' from ann, cat, eve, fay, gus.
      fay is ready. Waiting for 'ready' from ann, cat, eve, gus.

      """
    expect send("bob", "ready") == "Waiting for the other tables.\n"
    expect send("bob", "status").ends_with("\nWaiting for the other tables.\n")
    expect send("teacher", "status").ends_with("\nWaiting for 'ready' from ann, cat, eve, gus.\n")

    _ = send("dan", "cancel")
    wait(30s)
    reminder = "The market closes within 30 seconds. Waiting for 'ready' from"
    expect receive("ann") == "{reminder} ann, cat, eve, gus.\n"
    expect receive("bob") == "{reminder} dan.\n"
    expect receive("teacher") == "{reminder} ann, cat, dan, eve, gus.\n"
  })
}

test "during a game, only a player's table and the watchers hear them come and go" with scenarios {
  with_class(seven, () => {
    key = join("hal")
    skip_news([])
    start_game(seven)
    close("hal")
    _ = send("phone", "rejoin {key}")
    _ = send("phone", "quit")
    for name in ["bob", "teacher", "watcher"] {
      expect receive(name) == "hal has gone away.\nhal is back.\nhal has gone away.\n"
    }

    expect receive("ann") == ""
  })
}

test "a flood at one table silences no other" with scenarios {
  with_class(seven, () => {
    start_game(seven)
    _ = send("ann", "ready\ncancel\n".repeat(100))
    expect receive("cat").count("ann is ready.") == 60
    all_ready(["bob"])
    expect receive("dan") == "bob is ready. Waiting for 'ready' from dan, fay.\n"
  })
}

test "a game goes on without a whole table, and is deserted only when the class is away"
    with scenarios {
  with_class(seven, () => {
    start_game(seven)
    for name in seven[1..] { close(name) }
    wait(125s)
    expect send("teacher", "table 2").contains("morning: the price is")

    close("ann")
    wait(2m)
    expect receive("teacher").contains("No player came back, so the game ends here.")
  })
}

test "a class that trades at once sees each table close once, and together" with scenarios {
  with_class(seven, () => {
    start_game(seven)
    replies = simulate(only: [], () => tasks.map(seven, name => send(name, "buy 9 at 99\nready")))
    wait(1s)
    for at, name in seven {
      told = replies[at] + receive(name)
      expect told.count("the price is") == 1 and told.contains("period 2 of 4")
    }

    expect results_in(receive("teacher")).ends_with("""
        1          4    $14                  $8      36     0
        2          3    $14                  $8      27     0

      """)
  })
}

// The clock

const stopped = "The teacher has stopped the clock.\n"

// Seven have started a game, and the stopwatch runs from its `start`.
fn with_lesson(scenario: fn(Stopwatch)) {
  with_class(seven, () => {
    stopwatch = Stopwatch.start()
    start_game(seven)
    scenario(stopwatch)
  })
}

test "a new teacher takes over, and nobody else can work the clock" with scenarios {
  with_lesson(_ => {
    expect send("desk", "teach {teacher_key()}").ends_with("You are the teacher.\n")
    expect send("desk", "hold") == stopped
    for name in ["teacher", "ann", "watcher"] {
      expect receive(name) == stopped
      for line in ["resume", "hold", "close", "end"] { expect send(name, line) == not_teacher }
    }

    expect send("desk", "status").contains(stopped)
  })
}

test "a hold outlasts the teacher's connection, and 'resume' gives back the time that was left"
    with scenarios {
  with_lesson(stopwatch => {
    expect send("teacher", "resume") == "No: The clock isn't stopped.\n"
    stopwatch.wait_until(20.01s)
    expect send("teacher", "hold") == stopped
    expect send("teacher", "hold") == "No: The clock is already stopped.\n"
    stopwatch.wait_until(30s)
    close("teacher")
    stopwatch.wait_until(90s)
    expect send("teacher", "teach {teacher_key()}").ends_with("You are the teacher.\n")
    expect send("teacher", "status") == """

      === Day 1, night (period 1 of 4) ===
      The teacher has stopped the clock.
      Waiting for 'ready' from ann, bob, cat, dan, eve, fay, gus.

      """
    expect receive("ann") == stopped

    stopwatch.wait_until(100s)
    expect send("teacher", "resume") == "The market closes within 40 seconds.\n"
    stopwatch.wait_until(109.8s)
    expect receive("ann") == "The market closes within 40 seconds.\n"
    stopwatch.wait_until(110.1s)
    expect receive("ann").starts_with("The market closes within 30 seconds. Waiting")
    stopwatch.wait_until(139.8s)
    expect receive("ann") == ""
    stopwatch.wait_until(140.1s)
    expect receive("ann").contains("night: the price is $8")
  })
}

test "'resume' gives everyone the time left to the second" with scenarios {
  with_class(trio, turn_time: 3m, () => {
    stopwatch = Stopwatch.start()
    start_game()
    stopwatch.wait_until(59.01s)
    _ = send("teacher", "hold")
    stopwatch.wait_until(100s)
    skip_news()

    time_left = "The market closes within 2 minutes 1 second.\n"
    expect send("teacher", "resume") == time_left
    for name in ["ann", "bob", "cat", "watcher"] { expect receive(name) == time_left }
  })
}

test "a reminder that came before a hold doesn't come again" with scenarios {
  with_lesson(stopwatch => {
    stopwatch.wait_until(45.01s)
    _ = send("teacher", "hold")
    stopwatch.wait_until(55s)
    expect send("teacher", "resume") == "The market closes within 15 seconds.\n"
    stopwatch.wait_until(69.8s)
    expect receive("teacher") == ""
  })
}

test "a class that's ready during a hold waits for 'resume', and closes then" with scenarios {
  with_lesson(stopwatch => {
    stopwatch.wait_until(2.5s)
    _ = send("teacher", "hold")
    skip_news(seven)
    make_night_bids()
    all_ready(seven[..6])
    expect send("bob", "status").ends_with("{stopped}Waiting for the other tables.\n")
    _ = send("gus", each("ready", "quit"))
    stopwatch.wait_until(100s)
    for name in ["teacher", "ann", "bob"] {
      expect send(name, "status").ends_with("{stopped}Waiting for the teacher.\n")
    }

    expect send("bob", "ready") == "Waiting for the teacher.\n"

    told = send("teacher", "resume")
    expect told.starts_with("The market closes within 58 seconds.\n\n--- Day 1, night ---")
    expect told.contains("2          3    $27") and not told.contains(stopped)
    expect send("ann", "sell 5 at 5").ends_with("Your offers: sell 5 at $5.\n")
  })
}

test "a class at one table isn't told to wait for others" with scenarios {
  with_class(seven[..6], () => {
    start_game(seven[..6])
    _ = send("teacher", "hold")
    all_ready(seven[..6])
    expect send("ann", "ready").ends_with("fay is ready.\nWaiting for the teacher.\n")
  })
}

test "a 'hold' that races the last 'ready' stops one period or the other, at both tables"
    with scenarios {
  with_lesson(_ => {
    all_ready(seven[..6])
    _ = simulate(
      only: [],
      () => tasks.all(() => send("gus", "ready"), () => send("teacher", "hold")),
    )
    wait(2m)
    skip_news(seven)
    statuses = ["ann", "bob"].map(name => send(name, "status"))
    expect statuses.all(status => status.contains(stopped))
    expect statuses[0].lines()[1] == statuses[1].lines()[1]
  })
}

test "'hold' and 'resume' are announced 60 times a minute, whatever a table has used"
    with scenarios {
  with_lesson(_ => {
    _ = send("ann", "ready\ncancel\n".repeat(100))
    skip_news(seven)
    for _ in 0..16 { _ = send("teacher", "hold\nresume\n".repeat(500)) }
    expect receive("cat").count(stopped) == 30
    expect send("teacher", "hold") == stopped and send("cat", "status").contains(stopped)
  })
}

test "'hold' and 'resume' share their announcements with the lobby that follows" with scenarios {
  with_class(trio, days: 3, turn_time: 3m, () => {
    start_game()
    _ = send("teacher", "{"hold\nresume\n".repeat(30)}end")
    skip_news(trio + ["dan"])

    [key_line, news] = send("dan", "join dan").lines() else panic("dan wasn't told two lines")
    expect key_line.contains("type: rejoin ") and news == "dan joined. Seated: ann, bob, cat, dan."
    expect receive("ann") == ""
    expect send("ann", "status").ends_with("Seated: ann, bob, cat, dan.\n")
  })
}

// Cutting things short

const too_soon = "No: This period has only just opened. "
  + "If you mean to close it too, type 'close' again in a moment.\n"

test "'close' makes time run out, and the pause that follows runs on through a hold"
    with scenarios {
  with_lesson(stopwatch => {
    _ = send("ann", "buy 50 at 100")
    close("gus")
    stopwatch.wait_until(3s)
    expect send("teacher", "close").ends_with(too_soon)
    stopwatch.wait_until(10s)
    expect send("teacher", "close").starts_with("Time is up.")
    night = receive("ann")
    expect night.contains("night: the price is $14")
    expect night.contains("ann       50     0   -$700   -$700")
    expect receive("bob").contains("night: the price is $8")

    stopwatch.wait_until(11s)
    expect send("teacher", "hold") == stopped
    stopwatch.wait_until(12s)
    expect send("bob", "ready").contains("No: Time ran out on the last period")
    stopwatch.wait_until(16s)
    expect send("bob", "ready").starts_with("bob is ready.")

    _ = send("teacher", "resume")
    all_ready(["ann", "cat", "dan", "eve", "fay"])
    expect receive("teacher").contains("--- Day 1, morning ---")
  })
}

test "a 'close' that's too soon leaves a hold on, and one that isn't ends it" with scenarios {
  with_lesson(stopwatch => {
    _ = send("teacher", "hold")
    stopwatch.wait_until(4.7s)
    expect send("teacher", "close") == too_soon
    expect send("teacher", "status").contains(stopped)
    stopwatch.wait_until(5.01s)
    told = send("teacher", "close\nclose")
    expect told.count("--- Day") == 1 and told.ends_with(too_soon)
    expect told.contains("(period 2 of 4) ===\nThe market closes within 60 seconds.")

    stopwatch.wait_until(65.1s)
    expect receive("teacher").contains("--- Day 1, morning ---")
  })
}

test "a 'close' that races the last 'ready' closes just one period" with scenarios {
  with_lesson(stopwatch => {
    all_ready(seven[..6])
    stopwatch.wait_until(10s)
    _ = simulate(
      only: [],
      () => tasks.all(() => send("gus", "ready"), () => send("teacher", "close")),
    )
    wait(1s)
    expect receive("watcher").count("--- Day") == 1
  })
}

test "once everyone has quit, 'resume' closes nothing, and a second 'close' ends the game"
    with scenarios {
  with_class(trio, days: 3, turn_time: 3m, () => {
    start_game()
    _ = send("teacher", "hold")
    for name in trio { _ = send(name, "quit") }
    skip_news([])
    expect send("teacher", "status").ends_with("\n{stopped}Every player has gone away.\n")
    expect not send("teacher", "resume").contains("--- Day")

    wait(6s)
    expect results_in(send("teacher", "close")) == """

      --- Day 1, night ---
      Table  Players  Price  Without reservoirs  Bought  Sold
        1          3     $8                  $8       0     0

      """
    wait(6s)
    told = send("teacher", "close")
    expect told.starts_with("No player came back, so the game ends here.\n\n=== The game is over")
    expect told.ends_with("Nobody has a seat yet. The teacher can type 'start' for another game.\n")
  })
}

test "'end' shows the standings without trading, and the next game's clock runs" with scenarios {
  with_lesson(_ => {
    make_night_bids()
    all_ready(seven)
    _ = send("ann", "sell 40 at 0\nready")
    _ = send("teacher", "hold")
    skip_news(seven)
    told = send("teacher", "end")
    expect told.starts_with("""
      The teacher has ended the game.

      === The game is over ===
      Player   Profit  MWh bought  MWh sold  Table
      1. cat       $0           0         0      1
      1. eve       $0           0         0      1
      1. fay       $0           0         0      2
      1. gus       $0           0         0      1
      5. ann    -$700          50         0      1
      6. bob  -$1,350          50         0      2
      6. dan  -$1,350          50         0      2
      Table 1: The town paid $5,880. Without reservoirs it would have paid $3,360.
      Table 2: The town paid $8,505. Without reservoirs it would have paid $2,520.
      """)
    expect receive("ann") == told
    for line in ["hold", "resume", "close", "end"] {
      expect send("teacher", line) == "No: The game hasn't started.\n"
    }

    _ = send("gus", "quit")
    _ = send("teacher", "start")
    again = receive("ann")
    expect again.contains("You are at table 1: ann, bob, cat, dan, eve, fay.\n")
    expect again.ends_with("60 seconds.\nWaiting for 'ready' from ann, bob, cat, dan, eve, fay.\n")
    wait(1m)
    expect receive("ann").contains("night: the price is")
  })
}

// Slow readers

// Ann and the watcher read nothing while the teacher starts and ends that many games, or for three
// minutes after. The scenario gets ann's key.
fn with_flood(games: Int, scenario: fn(Str)) {
  with_class([], days: 3, turn_time: 10m, () => {
    key = join("ann")
    seat_players(["bob", "cat"])
    skip_news()
    for _ in 0..games {
      expect send("teacher", "start").starts_with("The teacher started the game.")
      expect send("teacher", "end").starts_with("The teacher has ended the game.")
      for name in ["bob", "cat"] { _ = receive(name) }
    }

    wait(3m)
    expect send("teacher", "status").ends_with("Seated: ann, bob, cat.\n")
    scenario(key)
  })
}

test "after 3,000 games that she didn't read, a player catches up and plays the next"
    with scenarios {
  with_flood(3000, _ => {
    expect write_bytes("watcher", "", 1s).is_closed()
    start_game(["bob", "cat"])
    told = write_bytes("ann", "", 1s).bytes().utf8_lossy()
    expect told.ends_with("\n{fell_behind}{send("ann", "status")}")

    _ = send("ann", "buy 50 at 100")
    all_ready(trio)
    night = receive("ann")
    expect night.contains("Day 1, night: the price is $20")
    expect night.contains("ann       50     0  -$1,000  -$1,000")
  })
}

test "a player who is far behind can move her seat to a connection that isn't" with scenarios {
  with_flood(3000, key => {
    start_game(["bob", "cat", "phone"])
    told = send("phone", "rejoin {key}")
    expect told == "ann is back.\n{send("phone", "status")}"

    stalled = write_bytes("ann", "", 1s)
    expect stalled.bytes().ends_with("\nYour seat has moved to another connection.\n")
    expect stalled.is_closed()
  })
}

// Repeating yesterday's offers

test "at each table, 'again' repeats the offers that stood at the teacher's 'close'"
    with scenarios {
  with_class(seven, days: 2, () => {
    stopwatch = Stopwatch.start()
    start_game(seven)
    _ = send("ann", "buy 20 at 100")
    _ = send("bob", "buy 10 at 60")
    stopwatch.wait_until(10s)
    _ = send("teacher", "close")
    stopwatch.wait_until(20s)
    for _ in 0..3 { all_ready(seven) }
    skip_news(seven)
    expect send("ann", "again") == "Your offers: buy 20 at $100.\n"
    expect send("bob", "again") == "Your offers: buy 10 at $60.\n"

    _ = send("teacher", "hold")
    all_ready(seven[..6])
    expect send("bob", "status").ends_with("\nWaiting for the other tables.\n")
    all_ready(["gus"])
    expect send("bob", "status").ends_with("\nWaiting for the teacher.\n")

    _ = send("teacher", "resume")
    for (name, row) in [("ann", "20     0   -$880  -$1,160"), ("bob", "10     0   -$440   -$580")] {
      told = receive(name)
      expect told.contains("night: the price is $44") and told.contains("{name}       {row}")
    }
  })
}
