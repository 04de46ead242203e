# Pump Tonight, Sell Tomorrow

A sealed-bid market game for three to six players. Each owns a reservoir, buys cheap power to pump water uphill, and sells it back when the town needs it. Everyone's offers move the one market price, so a plan stops paying when everyone has it.

## Running it

    stet build
    tmp/main --listen 127.0.0.1:9000

| Option | Default | |
|-|-|-|
| `--listen HOST:PORT` | required | Use `0.0.0.0:9000` to let other machines in. Nothing is encrypted, and anyone who can connect may take a free seat. |
| `--days N` | 3 | A day is night, morning, afternoon and evening. At most 1000. |
| `--seed N` | new for each game | The same seed and number of players bring the same weather and forecasts. A game's seed is printed when it ends. |
| `--turn-time TIME` | `3m` | How long a market waits for players who aren't ready. At least `1s`. |

## Playing

Connect with any line-by-line client, such as `nc 127.0.0.1 9000`. Whoever doesn't join, such as a teacher, watches.

| Type | To |
|-|-|
| `join ann` | take a seat, and get its key |
| `start` | begin the game, once three to six have a seat |
| `buy 30 at 25` | pump up to 30 MWh, if the price is $25 or less |
| `sell 30 at 90` | generate up to 30 MWh, if the price is $90 or more |
| `cancel` | withdraw all your offers |
| `ready` | seal your offers, or pass if you have none |
| `rejoin KEY` | take your seat back after losing the connection |
| `status`, `help`, `quit` | see where things stand, read the rules, or disconnect |

A reservoir starts empty, holds 80 MWh, and trades up to 50 MWh in a period. Each 10 MWh pumped gives back 8, and water left at the end earns nothing. You can make several offers, in whole MWh at $0 to $300, and they last for one period.

Before each period you get your own rough forecast of the next four. When everyone is ready, or time is up, all see the supply curve and the profits. Here is part of the first night of `--seed 7`, after ann typed `buy 50 at 100`, bob `buy 50 at 30` and cat `buy 50 at 26`:

    --- Day 1, night: the price is $27 ---
    Supply curve  MWh  Total  Offer
      wind        226    226     $0
      nuclear      90    316     $8  #
      river dam    45    361    $14  ##
      new coal     45    406    $20  ###
      coal         45    451    $27  ####
      ======== 415 MWh traded at $27 ========
      old coal     45    496    $35  .....
      new gas      45    541    $44  ......

    The town took 315 MWh, and the wind could give 226.
    The reservoirs moved the price up from $8 to $27.
    Player  Bought  Sold   Earned   Profit                   Stored MWh
      ann       50     0  -$1,350  -$1,350  40.0 [~~~~~~~~~~          ]
      bob       50     0  -$1,350  -$1,350  40.0 [~~~~~~~~~~          ]
      cat        0     0       $0       $0   0.0 [                    ]

## What's proved

For any offers and any weather:

- Power bought equals power sold in every period, counting the town, the wind and the plants.
- Nobody buys above their bid or sells below their offer, and an offer that beats the price is filled in full.
- When a market closes, just what a player traded goes through their pump or turbine, and is paid for at the one price.
- A reservoir never overflows or goes below empty.
- Pumping always costs more energy than the water gives back, even counting what's still stored.

These are about the offers that the game holds and the results that it works out. Turning typed lines into offers, and results into text, is only tested.

## What's only tested

- The lowest clearing price is chosen, ties are shared in proportion, and the town is always served.
- Offers and forecasts stay secret, and a seat can only be taken over with its key.
- The weather follows from the seed, and each player's forecast is different.
- The supply curve, the price without reservoirs and the town's bill.
- Seats, timers, lost connections, slow clients, and players who act at the same time.

Overflow and indexes that aren't proved safe are checked at run time.
