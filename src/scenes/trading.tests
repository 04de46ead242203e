// Forecasts, offers, `ready` and the results.
import tasks
import server/scenarios { wait }
import ./helpers {
  play_period, receive, seat_players, send, skip_news, trio, with_game, with_server,
}

test "each player is shown their own forecast, and asking again doesn't sharpen it" with scenarios {
  with_game(() => {
    wait(1s)
    briefing = """

      === Day 1, night (period 1 of 4) ===
      Your forecast  Town MWh  Wind MWh  Price without reservoirs
        night (now)       307       240                        $8
        morning           532       222                       $44
        afternoon         421       263                       $20
        evening           663       251                       $84
      Your reservoir [                    ] 0.0 of 80 MWh, profit $0
      You can buy up to 50 MWh, or sell up to 0.
      You have no offers.
      The market closes within 2 minutes 59 seconds.
      Waiting for 'ready' from ann, bob, cat.

      """
    expect send("ann", "status\nstatus") == briefing + briefing
    expect send("bob", "status").contains("night (now)       319       253")
    expect send("watcher", "status") == """

      === Day 1, night (period 1 of 4) ===
      The market closes within 2 minutes 59 seconds.
      Waiting for 'ready' from ann, bob, cat.

      """
  })
}

test "a player builds up offers, and may withdraw them" with scenarios {
  with_game(() => {
    expect send("ann", "buy 30 at 25") == "Your offers: buy 30 at $25.\n"
    expect send("ann", "buy 21 at 9") == "No: You can pump at most 50 MWh in all this period.\n"
    expect send("ann", "sell 1 at 90").starts_with("No: You can generate at most 0 MWh")
    expect send("ann", "buy 20 at 9") == "Your offers: buy 30 at $25, buy 20 at $9.\n"
    expect send("ann", "cancel") == "You have no offers.\n"
  })
}

test "a refused name or offer is told what would be accepted" with scenarios {
  with_game("--seed 7", () => {
    expect send("watcher", "join ann lee")
      == "No: Type 'join NAME', with up to 16 letters, digits or underscores.\n"
    expect send("ann", "buy 30 at 301")
      == "No: Type 'buy 30 at 25' or 'sell 30 at 90': whole MWh, at $0 to $300.\n"
    expect send("ann", "BUY 50 AT $100") == "Your offers: buy 50 at $100.\n"
    _ = play_period()
    skip_news()

    expect send("ann", "sell 10 at 40") == "Your offers: sell 10 at $40.\n"
    expect send("ann", "buy 10 at 40")
      == "No: Each price that you'd buy at must be below each that you'd sell at.\n"
    expect send("ann", "buy 10 at 39") == "Your offers: buy 10 at $39, sell 10 at $40.\n"
  })
}

test "an offer that was withdrawn doesn't trade, and the others' offers still do" with scenarios {
  with_game(() => {
    names = ["ann", "bob", "cat"]
    for name in names { _ = send(name, "buy 10 at 300") }
    withdrew = names[each(0..3)]
    expect send(withdrew, "cancel") == "You have no offers.\n"

    night = play_period()
    for name in names {
      expect night.contains("{name}       {if name == withdrew { " 0" } else { "10" }}")
    }
  })
}

// Returns a status whose time left has just changed, and so will stay the same for a few more
// sends.
fn status_at_new_second(connection: Str) -> Text {
  first = send(connection, "status")
  loop {
    status = send(connection, "status")
    if status != first { return status }
  }
}

fn expect_unnoticed_by(other: Str, anns_line: Str) {
  before = status_at_new_second(other)
  expect send("ann", anns_line) != ""
  expect send(other, "status") == before
}

test "nobody else can tell that an offer was made, withdrawn or refused" with scenarios {
  with_game(() => {
    other = each("bob", "watcher")
    expect_unnoticed_by(other, "buy 30 at 25")
    _ = play_period(ann: "cancel\nbuy 50 at 100")
    skip_news()
    for line in ["sell 30 at 90", "sell 30 at 91", "buy 5 at 95", "sell 5 at 9x", "cancel"] {
      expect_unnoticed_by(other, line)
    }
  })
}

test "only a player in a game can trade" with scenarios {
  with_server(() => {
    line = each("buy 1 at 1", "again", "cancel", "ready")
    seat_players(trio)
    expect send("ann", line) == "No: The game hasn't started.\n"
    _ = send("ann", "start")
    expect send("watcher", line).ends_with("No: Only a player can do that, and you have no seat.\n")
  })
}

test "a day of trading, from the first pump to the standings and a new game" with scenarios {
  with_game(() => {
    night = play_period(ann: "buy 50 at 100", bob: "buy 50 at 30", cat: "buy 50 at 26")
    expect night.contains("--- Day 1, night: the price is $27 ---\nSupply curve")
    expect night.contains("""
      The town took 315 MWh, and the wind could give 226.
      The reservoirs moved the price up from $8 to $27.
      Player  Bought  Sold   Earned   Profit                   Stored MWh
        ann       50     0  -$1,350  -$1,350  40.0 [~~~~~~~~~~          ]
        bob       50     0  -$1,350  -$1,350  40.0 [~~~~~~~~~~          ]
        cat        0     0       $0       $0   0.0 [                    ]
      """)

    // Cat's unfilled bid has lapsed, or it would be filled in the afternoon, at $20.
    expect play_period().contains("The reservoirs left the price at $44.")
    expect play_period().contains("afternoon: the price is $20")

    evening = play_period(ann: "sell 40 at 50", bob: "sell 40 at 90")
    expect evening.contains("the price is $68")
    expect evening.contains("The reservoirs moved the price down from $84 to $68.")
    expect evening.contains("""
      Supply curve  MWh  Total  Offer
        wind        190    190     $0
        nuclear      90    280     $8  #
        river dam    45    325    $14  ##
        new coal     45    370    $20  ###
        coal         45    415    $27  ####
        old coal     45    460    $35  #####
        new gas      45    505    $44  ######
        RESERVOIRS   40    545    $50  #######
        gas          45    590    $55  #######
        old gas      45    635    $68  #########
        ======== 632 MWh traded at $68 ========
        biomass      45    680    $84  ...........
        RESERVOIRS   40    720    $90  ............
      """)
    expect evening.contains("""
      === The game is over ===
      Player   Profit  MWh bought  MWh sold
      1. ann   $1,370          50        40
      2. cat       $0           0         0
      3. bob  -$1,350          50         0
      The town paid $82,761. Without reservoirs it would have paid $86,888.
      The weather came from seed 7.
      """)

    skip_news()
    again = send("ann", "start")
    expect again.contains("0.0 of 80 MWh, profit $0")
    expect again.contains("Waiting for 'ready' from ann, bob, cat.")
  })
}

test "changing an offer after 'ready' keeps the market open" with scenarios {
  with_game(() => {
    expect send("ann", "ready\n{each("cancel", "buy 5 at 5")}").contains("Type 'ready' again")
    _ = send("bob", "ready")
    expect send("cat", "ready").ends_with("cat is ready. Waiting for 'ready' from ann.\n")
    expect send("cat", "ready") == "Waiting for 'ready' from ann.\n"
  })
}

test "players who trade at once all see the market close once, the same way" with scenarios {
  with_game(() => {
    names = ["ann", "bob", "cat"]
    replies = simulate(only: [], () => tasks.map(names, name => send(name, "buy 50 at 20\nready")))
    for at, name in names {
      told = replies[at] + receive(name)
      expect told.count("the price is") == 1 and told.contains("night: the price is $20")
      expect told.contains("ann       30") and told.contains("cat       31")
    }
  })
}

test "an offer that races the last 'ready' is filled once, in the period that took it"
    with scenarios {
  with_game(() => {
    _ = send("ann", "ready")
    _ = send("bob", "ready")
    skip_news()
    (reply, _) = simulate(
      only: [],
      () => tasks.all(() => send("ann", "buy 10 at 300"), () => send("cat", "ready")),
    )

    // Either it kept the night open, or it's for the morning.
    kept_open = reply.contains("Type 'ready' again")
    expect receive("watcher").contains("night: the price is") == not kept_open
    next = play_period()
    expect next.contains(if kept_open { "night: the price is" } else { "morning: the price is" })
    expect next.contains("ann       10") and play_period().contains("ann        0")
  })
}
