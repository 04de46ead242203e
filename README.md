# Pump Tonight, Sell Tomorrow

A sealed-bid market game for three to six players, or for a class of up to 60. Each owns a reservoir, buys cheap power to pump water uphill, and sells it back when the town needs it. Everyone's offers move the one market price, so a plan stops paying when everyone has it.

## Running it

    stet build
    tmp/main --listen 127.0.0.1:9000

| Option | Default | |
|-|-|-|
| `--listen HOST:PORT` | required | Use `0.0.0.0:9000` to let other machines in. Nothing is encrypted, and anyone who can connect may take a free seat. |
| `--days N` | 3 | A day is night, morning, afternoon and evening. At most 1000. |
| `--seed N` | new for each game | Applies to every game, for a rematch: the same seed and number of players bring the same weather and forecasts. A game's seed is printed when it ends. |
| `--turn-time TIME` | `3m` | How long a market waits for players who aren't ready. At least `1s`. |
| `--class` | off | Lets a teacher run the games, at as many tables as it takes. See [Running a class](#running-a-class). |

Whoever knows the seed, or has played it, can learn the weather and everyone's forecasts. So leave out `--seed` if those should be secret.

A server holds 500 connections, and keeps no room for its players or a teacher. If others fill it, whoever is cut off can't get back in.

One person can take many seats, and only a restart removes a player who stays connected.

## Playing

Connect with any line-by-line client, such as `nc 127.0.0.1 9000`. Whoever doesn't join, such as a teacher, watches.

| Type | To |
|-|-|
| `join ann` | take a seat, and get its key |
| `start` | begin the game, once three to six have a seat |
| `buy 30 at 25` | pump up to 30 MWh, if the price is $25 or less |
| `sell 30 at 90` | generate up to 30 MWh, if the price is $90 or more |
| `again` | replace your offers with those you had at this time yesterday |
| `cancel` | withdraw all your offers |
| `ready` | seal your offers, or pass if you have none |
| `rejoin KEY` | take your seat back after losing the connection |
| `status`, `help`, `quit` | see where things stand, read the rules, or disconnect |

A reservoir starts empty, holds 80 MWh, and trades up to 50 MWh in a period. Each 10 MWh pumped gives back 8, and water left at the end earns nothing. You can make several offers, in whole MWh at $0 to $300, and they last for one period.

Before each period you get your own rough forecast of the next four. When everyone is ready, or time is up, all see the supply curve and the profits. Here is part of the first night of `--seed 7`, after ann typed `buy 50 at 100`, bob `buy 50 at 30` and cat `buy 50 at 26`:

    --- Day 1, night: the price is $27 ---
    Supply curve  MWh  Total  Offer
      wind        226    226     $0
      nuclear      90    316     $8  #
      river dam    45    361    $14  ##
      new coal     45    406    $20  ###
      coal         45    451    $27  ####
      ======== 415 MWh traded at $27 ========
      old coal     45    496    $35  .....
      new gas      45    541    $44  ......

    The town took 315 MWh, and the wind could give 226.
    The reservoirs moved the price up from $8 to $27.
    Player  Bought  Sold   Earned   Profit                   Stored MWh
      ann       50     0  -$1,350  -$1,350  40.0 [~~~~~~~~~~          ]
      bob       50     0  -$1,350  -$1,350  40.0 [~~~~~~~~~~          ]
      cat        0     0       $0       $0   0.0 [                    ]

### Repeating yesterday's offers

`again` makes the offers that you had when the same part of the previous day closed, whether or not they traded. They replace any that you have now, and take back your `ready`. From then on they're ordinary offers, and whatever you have when the period closes is what tomorrow's `again` repeats. They stay with your seat when you `rejoin`, and aren't carried into the next game.

If you had no offers then, or your reservoir now lacks the room or the water for all of them, `again` is refused and nothing changes.

### If you're too late

When a market closes because time is up, the next period refuses `buy`, `sell`, `again` and `ready` for its first 5 seconds, or for the first quarter of the turn if that's shorter, in case they were meant for the last one. There's no such pause when a game starts, or after a market that closed on `ready`. Any other offer counts for the period that's open when it arrives, whichever you meant it for.

### If you're cut off

Connect again and type `rejoin KEY`. You're shown your status, and not the results that you missed. The others wait for you until time runs out on a period while you're away and not ready, and after that nobody does until you come back. A `ready` that you gave before the drop stands, so then it's the next market that waits. Nobody waits for a player who typed `quit`, until they come back.

That counts from when the server learns of the loss. If a link dies silently, as when Wi-Fi goes out, its player is awaited like one who is thinking until TCP gives up, which can take many minutes. Every market until then waits out its time, and then one more does. The player can `rejoin` at any time, and a class's teacher can `close` each market.

From the end of a game until the next one starts, `status` and each new connection show its standings.

### If you read slowly

You're never disconnected from a seat for reading slowly, or not at all. Once you're 256 KB behind, whole messages are skipped. When you catch up, you get "You fell behind, so some news was skipped." and your `status`, and the news goes on from there. Your offers and `ready` stand meanwhile, and you're awaited like a player who is thinking. While the server is stuck sending to you, it doesn't read what you type.

A watcher or a teacher is disconnected for falling 256 KB behind, or for leaving the server stuck sending to them for a minute.

## Running a class

With `--class`, the server prints `teacher key: KEY` as it starts. Connect, take no seat, and type `teach KEY`. You see only what any watcher sees. If you're cut off, nothing changes and a hold goes on, so connect and give the key again. Whoever gave it last is the teacher, so keep it off the projector.

| The teacher types | To |
|-|-|
| `start` | begin the game, once 3 to 60 have a seat. Nobody else can |
| `hold` | stop the clock. Offers and `ready` work as usual, but no market closes by itself |
| `resume` | go on with the time that was left, or close the period now if everyone is ready |
| `close` | end any hold, and make time run out now |
| `end` | end the game and show the standings. The open period doesn't trade |

In case it was meant for the last period, `close` is refused in any period's first 5 seconds, or the first quarter of the turn if that's shorter. That wait, and the pause for late offers, run on through a hold.

At each `start`, the players are dealt in seat order, like cards, round the fewest tables of six at most. Each table has its own market, with the wind and demand of a game of its size, and each player has their own forecast. So that nobody learns the weather early, a period closes at all tables together.

Players get their own table's results and announcements. Watchers get every announcement, and a summary in place of the results:

    --- Day 1, night ---
    Table  Players  Price  Without reservoirs  Bought  Sold
      1          4    $14                  $8      50     0
      2          3    $27                  $8     100     0

Until the next game starts, anyone can type `table 2` for that table's latest results in full. The standings rank the whole class together, and give each player's table and each town's bill.

## What's proved

**The market,** at each table, for any offers and any weather:

- Power bought equals power sold in every period, counting the town, the wind and the plants.
- Nobody buys above their bid or sells below their offer, and an offer that beats the price is filled in full.
- The town gets all that it needs, however hard the players pump.
- When a market closes, just what a player traded goes through their pump or turbine, and is paid for at the one price.
- A reservoir never overflows or goes below empty.
- Pumping always costs more energy than the water gives back, even counting what's still stored.
- The auction takes the lowest price that clears the offers that it's given.
- A game's wind, demand and forecasts follow from its seed and number of players, whatever anyone trades.

**Your offers:**

- An offer, an `again` or a `ready` that comes in a pause is refused, and changes nothing. When a pause begins and ends is only tested.
- Outside a pause, your offer is accepted just when it's within your reservoir's limit, along with your others, and couldn't have you buy from yourself. It's then held as you gave it.
- `cancel` withdraws all your offers and nobody else's. No offer outlasts its period.
- `again` gives you just the offers that you had when the market closed four periods ago, in the same order, and changes nobody else's. A game starts with none to repeat.
- Outside a pause, `again` is accepted just when you had offers then, and your reservoir can honor them all now.
- A market comes out the same whether you repeated your offers or typed the same ones.
- Only whoever holds a seat can place or withdraw its offers, or say `again` or `ready` for it.
- Your offers are repeated only on an `again` that was read from your connection. No other command repeats them, and nor does a lost connection or the clock. However a market closes, it trades the offers as they stood.
- Nobody gets a seat except by joining before a game, or by giving that seat's key. A key is made from 16 random bytes.
- No amount of news, and no command but your `quit` or one that gives your key, takes your seat or has your connection closed. That the connection has no time limit for reading is only tested.
- No command counts from a connection that the server has decided to close, so no seat goes to one.

**Your time:**

- Once a period has opened, no lost connection and no command but the teacher's `resume` moves its closing time.
- Whenever the server checks the clock, it finishes the period if time is up and there's no hold, and otherwise leaves it open.
- Losing your connection or coming back closes no market, and leaves everyone's offers and `ready` as they were.
- No command but the teacher's `close` or `end` finishes a period while it's waiting for another player, whether or not they're connected.
- Later markets stop waiting for you only if you `quit`, or if you're away and not ready when time runs out or the teacher types `close`. Coming back undoes that.

**A class:**

- It's dealt round the fewest tables that hold it. Each has three to six players, and each player has one place.
- Nothing offered at one table changes another table's price, water or profits.
- Every table's market closes together, for the same period.
- Between games, the teacher's `start` begins one whenever three have a seat. How far behind a player is in reading has no bearing on that, or on whether `hold`, `resume`, `close` or `end` is accepted.
- Nobody becomes the teacher except by giving the key, and the teacher has no seat.
- No command from anyone else starts a game, stops or restarts its clock, or finishes a period during a hold or while another player is awaited.
- `resume` puts off the closing time by just as long as the hold lasted, and ending a game trades nothing. That `resume` and `end` do no more than that is only tested.
- Without `--class`, the commands for a class are refused, and change nothing.

**Your secrets:**

- Placing, repeating or withdrawing an offer sends nothing to anyone else. What you've offered makes no difference to anyone else's `status`, or to whether their offers are accepted. But any change takes back your `ready`, and others can see that.
- A seat's forecast is only worked out for its holder's status, which is addressed to nobody else.

These proofs begin at a command that has been parsed. They end at the numbers in a market's results, and at the queue of text for each client. They say nothing of how long a reply takes, or of whether the seed could be worked out from the weather.

They say when a period may finish, but not what follows. That its market then trades, and that a game runs to its last evening unless the teacher ends it or every player has gone, is only tested.

## What's only tested

- Reading typed lines, printing the results, and carrying text over the right connection. Generated games of three to six are audited from the typed and printed text alone, which also checks the reservoir's limits, the supply curve, the standings and the town's bill.
- That no other message gives away an offer, a forecast or a key. Generated play runs in two worlds that differ in a secret, and everyone else has to be told the same in both.
- Which reason a refused `again` is given, and whom a class is said to be waiting for.
- That the results show no bids, and don't say who made an offer that didn't sell.
- The limits on announcements. A teacher's `start` and `end` have none.
- What a slow reader is sent: whole messages, a line at each gap in the news, and no more than the limit allows. slow/flood.stet floods one over real sockets, and is run by hand.
- That in a class, each table is told its own results and announcements, and what the summary and the standings show. In two worlds that differ in one table's trades, another table has to be told the same.
- That the seats are dealt like cards, and that the teacher's key is new for each run.
- That the last standings are shown between games, however the game ended.
- That ties are shared in proportion.
- That a game uses `--seed` or else a fresh one, and that each player's forecast is different and near the truth.
- That a market closes as soon as nobody is awaited or time is up, and that a lost connection holds up only one. A referee with a stopwatch follows generated play, and checks this, the pause, holds and the wait before `close` to the millisecond.
- The plants' offers, and the price without reservoirs.
- That a seat's or the teacher's right key is accepted, and the rest of seats, timers, limits, lost connections, slow clients, and players who act at the same time.

Overflow and indexes that aren't proved safe are checked at run time.
