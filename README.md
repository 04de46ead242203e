# Pump Tonight, Sell Tomorrow

This is a market game for a teacher or a group of friends who want to feel how stored energy is traded. Each player owns a reservoir, buys cheap power to pump water uphill, and sells it back when the town needs it. Offers are secret, and together they set the one market price, so a plan stops paying when everyone has it. The highest profit wins.

One person hosts the server, and the others connect with any line-by-line client, such as `nc`. A game takes three to six players, or a class of up to 60.

## A first game

Build the server with the Stet toolchain, and start it:

    stet build
    tmp/main --listen 127.0.0.1:9000 --seed 7

Open three more terminals, one for each player, and run this in each:

    nc 127.0.0.1 9000

Then type these lines in order, each in its player's terminal:

| Terminal | Type |
|-|-|
| ann | `join ann` |
| bob | `join bob` |
| cat | `join cat` |
| ann | `start` |
| ann | `buy 50 at 100`, and then `ready` |
| bob | `buy 50 at 30`, and then `ready` |
| cat | `buy 50 at 26`, and then `ready` |

After `start`, each player sees their own forecast, and has three minutes to make offers for the first night. Once all three are ready, the market closes and everyone sees the results. Here the supply curve's dearest rows are left out.

    --- Day 1, night: the price is $27 ---
    Supply curve  MWh  Total  Offer
      wind        226    226     $0
      nuclear      90    316     $8  #
      river dam    45    361    $14  ##
      new coal     45    406    $20  ###
      coal         45    451    $27  ####
      ======== 415 MWh traded at $27 ========
      old coal     45    496    $35  .....
      new gas      45    541    $44  ......

    The town took 315 MWh, and the wind could give 226.
    The reservoirs moved the price up from $8 to $27.
    Player  Bought  Sold   Earned   Profit                   Stored MWh
      ann       50     0  -$1,350  -$1,350  40.0 [~~~~~~~~~~          ]
      bob       50     0  -$1,350  -$1,350  40.0 [~~~~~~~~~~          ]
      cat        0     0       $0       $0   0.0 [                    ]

Pumping raised the price from $8 to $27. Both ann and bob paid that price, whatever they had bid, and cat's bid was too low to buy anything. The morning is now open, and ann and bob each have 40 MWh to sell. Press Ctrl-C in the server's terminal when you're done.

## Hosting

| Option | Default | What it does |
|-|-|-|
| `--listen HOST:PORT` | required | Players connect here. Use `0.0.0.0:9000` to let other machines in. |
| `--days N` | 3 | A game lasts this many days, up to 1000. A day has four periods: night, morning, afternoon and evening. |
| `--seed N` | new for each game | Every game uses this seed, for a rematch. The same seed and number of players bring the same weather and forecasts. A game's seed is printed when it ends. |
| `--turn-time TIME` | `3m` | A market waits this long for players who aren't ready. It has to be at least `1s`. |
| `--class` | off | A teacher runs the games, at as many tables as it takes. See [Running a class](#running-a-class). |

A host should know these limits:

- Nothing is encrypted, and anyone who can connect may take a free seat. One person can take many seats, and only a restart removes a player who stays connected.
- The server runs one game at a time and saves nothing, so a restart loses the game.
- Whoever knows the seed, or has played it, can learn the weather and everyone's forecasts. So leave out `--seed` if those should be secret.
- The server takes 500 connections, and keeps no room for its players or a teacher. If others fill it, whoever is cut off can't get back in.
- A link that dies silently can slow the game for many minutes. See [If you're cut off](#if-youre-cut-off).

## Playing

Whoever connects and doesn't join is a watcher.

| Type | To |
|-|-|
| `join ann` | take a seat, and get its key |
| `start` | begin the game, once three to six have a seat |
| `buy 30 at 25` | pump up to 30 MWh, if the price is $25 or less |
| `sell 30 at 90` | generate up to 30 MWh, if the price is $90 or more |
| `again` | replace your offers with those you had at this time yesterday |
| `cancel` | withdraw all your offers |
| `ready` | seal your offers, or pass if you have none |
| `rejoin KEY` | take your seat back after losing the connection |
| `status`, `help`, `quit` | see where things stand, read the rules, or disconnect |

A reservoir starts empty, stores 80 MWh, and trades up to 50 MWh in a period. Each 10 MWh pumped gives back 8, and water left at the end earns nothing. You can make several offers, in whole MWh at $0 to $300, and they last for one period.

Before each period you get your own rough forecast of the next four. When everyone is ready, or time is up, the market closes, and all see the supply curve and the profits. From the end of a game until the next one starts, `status` and each new connection show its standings.

### Repeating yesterday's offers

`again` makes the offers that you had when the same part of the previous day closed, whether or not they traded. They replace any that you have now, and take back your `ready`. From then on they're ordinary offers, and whatever you have when the period closes is what tomorrow's `again` repeats. They stay with your seat when you `rejoin`, and aren't carried into the next game.

If you had no offers then, or your reservoir now lacks the room or the water for all of them, `again` is refused and nothing changes.

### If you're too late

When a market closes because time is up, the next period begins with a pause. It lasts 5 seconds, or a quarter of the turn if that's shorter. During it, `buy`, `sell`, `again` and `ready` are refused, in case they were meant for the last period. There's no such pause when a game starts, or after a market that closed on `ready`. Any other offer counts for the period that's open when it arrives, whichever you meant it for.

### If you're cut off

Connect again and type `rejoin KEY`. You're shown your status, and not the results that you missed. The others wait for you until time runs out on a period while you're away and not ready, and after that nobody does until you come back. A `ready` that you gave before the drop stands, so then it's the next market that waits. Nobody waits for a player who typed `quit`, until they come back.

That counts from when the server learns of the loss. If a link dies silently, as when Wi-Fi goes out, its player is awaited like one who is thinking until TCP gives up, which can take many minutes. Every market until then waits out its time, and then one more does. The player can `rejoin` at any time, and a class's teacher can `close` each market.

### If you read slowly

You're never disconnected from a seat for reading slowly, or not at all. Once you're 256 KB behind, whole messages are skipped. When you catch up, you get "You fell behind, so some news was skipped." and your `status`, and the news goes on from there. Your offers and `ready` stand meanwhile, and you're awaited like a player who is thinking. While the server is stuck sending to you, it doesn't read what you type.

A watcher or a teacher is disconnected for falling 256 KB behind, or for leaving the server stuck sending to them for a minute.

## Running a class

With `--class`, the server prints `teacher key: KEY` as it starts. Connect, take no seat, and type `teach KEY`. You see only what any watcher sees. If you're cut off, nothing changes and a hold goes on, so connect and give the key again. Whoever gave it last is the teacher, so keep it off the projector.

| The teacher types | To |
|-|-|
| `start` | begin the game, once 3 to 60 have a seat. Nobody else can |
| `hold` | stop the clock. Offers and `ready` work as usual, but no market closes by itself |
| `resume` | go on with the time that was left, or close the period now if everyone is ready |
| `close` | end any hold, and make time run out now |
| `end` | end the game and show the standings. The open period doesn't trade |

In case it was meant for the last period, `close` is refused in any period's first 5 seconds, or the first quarter of the turn if that's shorter. That wait, and the pause for late offers, run on through a hold.

At each `start`, the players are dealt in seat order, like cards, round the fewest tables of six at most. Each table has its own market, with the wind and demand of a game of its size, and each player has their own forecast. So that nobody learns the weather early, a period closes at all tables together.

Players get their own table's results and announcements. Watchers get every announcement, and a summary in place of the results:

    --- Day 1, night ---
    Table  Players  Price  Without reservoirs  Bought  Sold
      1          4    $14                  $8      50     0
      2          3    $27                  $8     100     0

Until the next game starts, anyone can type `table 2` for that table's latest results in full. The standings rank the whole class together, and give each player's table and each town's bill.

## What's proved

`stet prove` proves these for any offers and any weather.

**The market**
- At each table, power bought equals power sold in every period, and the town gets all that it needs.
- Nobody buys above their bid or sells below their offer, and an offer that beats the price is filled in full.
- When a market closes, a player's water and money change by just what they traded, at the one price.
- A reservoir never overflows or goes below empty, and pumping always costs more energy than the water gives back.
- Trading never changes the wind, the demand or the forecasts.

**Offers and seats**
- Only you can make, repeat or withdraw your seat's offers, or say `ready` for it. An offer, `again` or `cancel` that's accepted leaves you with just the offers that you asked for, and the market trades them as they stood.
- Outside a pause, an offer is accepted just when your reservoir can honor it with your others, and you couldn't buy from yourself. In a pause it's refused, and changes nothing.
- Changing your offers sends nothing to anyone else, and their terms make no difference to anyone's `status` but yours. Others can still see that you've taken back a `ready`.
- Your forecast is only worked out for your own status.
- A seat is only had by joining or by giving its key. No amount of news takes it from you, and no command does but your `quit` or one that gives your key.

**Time**
- Only the teacher can move a period's closing time, or type anything that finishes the period while another player is awaited.
- Losing your connection or coming back closes no market, and changes nobody's offers or `ready`.

**A class**
- Each table has three to six players, and all the tables' markets close together.
- Nothing offered at one table changes another table's price, water or profits.
- Nobody becomes the teacher without the key, and nobody else can start a game or stop its clock.

The proofs begin at a command that has been parsed. They end at the numbers in a market's results, and at the text that's queued for each client. They say nothing of how long a reply takes, or of whether the seed could be worked out from the weather. `stet prove --list-claims` lists every claim in full.

## What's only tested

`stet test --scripts` tests the rest, including these:

- **The text.** Reading typed lines, printing the results and standings, and carrying them over the right connection are tested. An auditor checks generated games from the typed and printed text alone.
- **Other secrets.** That no other message gives away an offer, a forecast or a key is tested by playing in two worlds that differ in a secret.
- **The course of a game.** That a market closes as soon as it should, that it then trades, and that a game runs to its last evening are tested. A referee with a stopwatch checks the closing times, pauses and holds of generated play.
- **The market's details.** The sharing of ties, the plants' offers, the price without reservoirs and the roughness of forecasts are tested by examples and generated cases.
- **Connections.** That a right key works, the limits on announcements, what a slow reader is sent, and that a player has no time limit for reading are tested, as are players who act at once. slow/flood.stet floods a slow reader over real sockets, and is run by hand.

Overflow and indexes that aren't proved safe are checked at run time. [NOTES.md](NOTES.md) has the finer rules, and [AGENTS.md](AGENTS.md) says where things are in the code.
