// Repeating yesterday's offers.
import tasks
import server/scenarios { close, wait }
import ./helpers {
  ann_and_bob_ready, join, play_period, receive, seat_players, send, skip_news, too_late, with_game,
  with_server,
}

const nothing_to_repeat = "No: You had no offers at this time yesterday.\n"
const anns_bids = "Your offers: buy 30 at $100, buy 20 at $10.\n"
const bobs_bid = "Your offers: buy 10 at $60.\n"

// Closes that many periods with the offers as they stand. Returns what the watcher is told of the
// first, and discards the rest.
fn close_periods(count: Int) -> Text {
  first = play_period()
  for _ in 1..count { _ = play_period() }
  skip_news()
  first
}

// Plays the first of three days, and gives the scenario ann's key.
fn with_second_night(scenario: fn(Str)) {
  with_server("--seed 7 --days 3", () => {
    key = join("ann")
    seat_players(["bob", "cat"])
    skip_news()
    _ = send("ann", "start")
    expect send("ann", "again") == nothing_to_repeat

    _ = send("ann", "buy 30 at 100\nbuy 20 at 10")
    _ = send("bob", "buy 50 at 100\ncancel\nbuy 10 at 60")
    _ = send("cat", "buy 5 at 5\ncancel")
    expect close_periods(3).contains("night: the price is $14")

    _ = send("ann", "sell 24 at 50")
    evening = close_periods(1)
    expect evening.contains("evening: the price is $84") and evening.contains("$2,016  $1,596")
    scenario(key)
  })
}

test "'again' repeats what each player had at this time yesterday, until the game ends"
    with scenarios {
  with_second_night(key => {
    expect send("ann", "again\nagain") == anns_bids + anns_bids
    _ = send("bob", "sell 8 at 20\nready")
    expect send("bob", "again") == "{bobs_bid}Type 'ready' again when you're done.\n"

    // Cat's bid and her `ready` stand.
    _ = send("cat", "buy 5 at 5\nready")
    expect send("cat", "again") == nothing_to_repeat
    night = ann_and_bob_ready()
    expect night.contains("Day 2, night: the price is $44")
    expect night.contains("ann       30     0  -$1,320    $276")
    expect night.contains("bob       10     0    -$440   -$580")
    skip_news()
    expect send("ann", "again") == nothing_to_repeat
    _ = close_periods(2)

    close("ann")
    _ = send("ann", "rejoin {key}")
    expect send("ann", "again") == "Your offers: sell 24 at $50.\n"
    _ = send("ann", "buy 10 at 5")
    evening = close_periods(1)
    expect evening.contains("evening: the price is $130") and evening.contains("$3,120  $3,396")

    expect send("ann", "again") == anns_bids and send("bob", "again") == bobs_bid
    expect send("cat", "again") == "Your offers: buy 5 at $5.\n"
    expect close_periods(3).contains("Day 3, night: the price is $27")
    expect send("ann", "again") == "Your offers: buy 10 at $5, sell 24 at $50.\n"
    ending = close_periods(1)
    for line in [
      "evening: the price is $105",
      "1. ann  $5,106",
      "2. cat      $0",
      "3. bob   -$850",
    ] {
      expect ending.contains(line)
    }

    expect send("ann", "again") == "No: The game hasn't started.\n"
    _ = send("ann", "start")
    expect send("ann", "again") == nothing_to_repeat
  })
}

test "repeated offers can be withdrawn, and then there are none to repeat tomorrow" with scenarios {
  with_second_night(_ => {
    expect send("ann", "again\ncancel") == "{anns_bids}You have no offers.\n"
    expect close_periods(4).contains("ann        0")
    expect send("ann", "again") == nothing_to_repeat
  })
}

test "'again' can't sell water that's gone, and then leaves the offers and 'ready' alone"
    with scenarios {
  with_second_night(_ => {
    _ = close_periods(3)
    _ = send("ann", "buy 7 at 300\nready")
    expect send("ann", "again") == "No: You can generate at most 0 MWh in all this period.\n"
    _ = send("bob", "ready")
    expect send("cat", "ready").contains("ann        7     0")
  })
}

test "an 'again' that comes just too late repeats nothing in the next period" with scenarios {
  with_second_night(_ => {
    _ = send("ann", "again")
    for answer in [nothing_to_repeat, nothing_to_repeat, too_late, too_late] {
      _ = scenarios.write_bytes_until("ann", "", 4m, told => told.contains("Time is up."))
      expect send("ann", "again") == answer
      expect send("ann", "status").contains("You have no offers.")
    }

    wait(5s)
    expect send("ann", "again") == anns_bids
  })
}

test "players who type 'again' at once each get their own offers" with scenarios {
  with_second_night(_ => {
    replies =
      simulate(only: [], () => tasks.map(["ann", "bob", "cat"], name => send(name, "again")))
    expect replies == [anns_bids, bobs_bid, nothing_to_repeat]
    expect receive("watcher") == ""
  })
}

test "when time runs out, nobody's offers are repeated for them" with scenarios {
  with_game("--seed 7 --days 2 --turn-time 20s", () => {
    expect play_period(ann: "buy 30 at 100", bob: "buy 10 at 60").contains("the price is $14")
    _ = close_periods(3)

    close("ann")
    _ = send("cat", "ready")
    wait(20s)
    night = receive("watcher")
    expect night.contains("Day 2, night: the price is $44")
    for (name, profit) in [("ann", "-$420"), ("bob", "-$140"), ("cat", "   $0")] {
      expect night.contains("{name}        0     0      $0   {profit}")
    }
  })
}

// What a player does in one period.
type Conduct = think | ready | look | hang_up | quit | come_back | again

type SecondDay = [[Conduct; 3]; 4]  // by period and seat

test "whoever is away or silent, only those who type 'again' trade on the second day" (
  day: SecondDay,
) with scenarios {
  with_server("--seed 7 --days 2 --turn-time 1m", () => {
    names: List<Text> = ["ann", "bob", "cat"]
    keys = names.map(name => join(name))
    _ = send("ann", "start")
    for _ in 0..4 {
      _ = play_period("buy 1 at 300", "buy 2 at 300", "buy 3 at 300")
    }

    var is_here = [true, true, true]
    for conducts in day {
      var bought = [0, 0, 0], told = ""
      for seat, conduct in conducts {
        name = names[seat]
        match conduct {
          :think | :hang_up => _ = receive(name)
          :ready | :again | :quit => _ = send(name, "{conduct.name}")
          :look => _ = send(name, "\nstatus\nhelp\nagain please")
          :come_back => _ = send(name, "rejoin {keys[seat]}")
        }

        if conduct is :hang_up | :quit { close(name) }
        if conduct is :hang_up | :quit | :come_back { is_here[seat] = conduct is :come_back }
        if conduct is :again and is_here[seat] { bought[seat] = 1 + seat }
        told.add(receive("watcher"))
        if told.contains("the price is") { break }
      }

      if not told.contains("the price is") {
        reply = scenarios.write_bytes_until("watcher", "", 1m, news => news.contains("\n=== "))
        told = reply.bytes().utf8_lossy()
      }

      if told.contains("No player came back") { return }
      for seat, name in names { expect told.contains("  {name}        {bought[seat]}     0") }
      wait(5s)  // until any pause is over
    }
  })
}
