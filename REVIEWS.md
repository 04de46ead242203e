# Reviews

## 2027-01-07, at 64dbfe4

One minor bug. No wrong price, trade, profit or water level was found.

### Bug: a flood can disconnect a seated player whose link is stalled or very slow

**Input.** Run the built server with `--class --seed 7 --turn-time 10m`, over real sockets. ann, bob and cat join. ann's client stays connected but stops reading, as a suspended `nc` does. The teacher sends `start` and `end` in turn until `start` is refused with "A player has a lot left to read", which took about 470 rounds and 0.2 s. Then nobody types anything.

**Right answer.** ann keeps her seat. Rule 8 of NOTES.md says "Nobody can get a seated player disconnected by flooding them with messages", and README.md says so of the teacher too.

**What happened.** 62 s later she was disconnected, and the teacher got "ann left. Seated: bob, cat." She was also dropped when she kept reading at 100 bytes a second (after 62 s) or 300 (after 116 s). She still had her seat after 150 s when she read 1,000 bytes a second, or when she read nothing and there was no flood.

**A stranger can do it too,** within the limit on announcements. In a class's lobby, ann isn't reading, and 58 others with 16-letter names are seated. Once a second, a stranger connects, types `join x` and hangs up. After 428 s ann was disconnected, and her `rejoin` got "No seat has that key." Without the stranger, she still had her seat after 470 s.

### For the owner to decide

These follow the rules as written, but could hurt a user. Those that earlier tickets settled are left out: a full server, a silent link, a known seed and a restart.

- **A bid that just misses the last `ready` buys in the next period,** since no pause follows a market that closed on `ready`. With `--seed 7`, ann is ready on the first night, and sends `buy 50 at 100` and `ready` just after the last player's `ready`. Unless she notices and cancels, she buys in the morning for $2,750, where the night would have cost $1,000. Should a short pause follow every close?
- **One person can take all of a class's seats.** 60 connections from one address all got seats, and ann was then refused. They kept them through `start` and `end`, and the teacher has no way to remove a player short of restarting the server. Should there be one?

### What was tried, and held

All on the built server, over real sockets.

- 30 random five-day games of 3 to 60 players, with and without `--class`, against a separate model. They had ties, offers at $0 and $300, offers at and past the reservoir's limits, `cancel`, `rejoin`, rematches, extreme seeds and 3,389 accepted `again`s. All 2,040 markets agreed, as did the refusals, summaries, standings and what each town paid.
- The largest game: 60 players with 50 bids each, typing `again` for 1,000 days. It took 58 s, including the client's time.
- Odd lines: upper case, tabs, CR LF, bad UTF-8, 256 and 257 bytes, `table 0`, huge numbers, and a bid cut off in mid-line.
- `rejoin` and `quit` during a hold, commands in the pause, turns from 1 s to 292 years, an old key after a restart, and a full server while a player had half a line typed.
- Floods of commands from up to 200 watchers. Markets still closed within 0.03 s of their time.

Not tried: a link that really dies silently, and working out the seed from the weather.

### What's called proved

Each of these edits to a copy of src/room.stet left all 202 claims proved, though it broke a sentence under "What's proved". README.md now says less there.

1. `check_time` repeats the first seat's offers when time is up, though its holder typed nothing. **`stet test` passes too** (the scripts weren't run). The same edit with `cancel_offers` is caught by a claim in src/main.stet, which has none for `repeat_offers`.
2. `close_period` ends the game a period early, so that a player's `ready` cuts it short. Tests catch it.
3. `run_out_of_time` ends a game that isn't deserted, in place of closing its market. Tests catch it.
4. `run` closes the market before it calls `end_early`, so that `end` trades. The tests weren't run on this one.

## 2027-01-07, second review, at ed37649

One very minor bug. The code is as the review above found it, so its bug and its questions stand. This one looked at connections, forecasts and options, and found no wrong price, trade, profit or water level.

### Bug: when two connections race to `rejoin`, both can be closed and neither keeps the seat

**Input.** Run the built server with `--seed 7`. ann, bob and cat join and start, and bob is cut off. He opens two connections. The first sends `rejoin KEY` twice in one write, as a double paste would, and the second sends it once straight afterwards.

**Right answer.** One of them ends up with the seat. NOTES.md says "Using a key moves the seat from any connection that still holds it", and nobody hung up.

**What happened.** In 20 tries of 20, both were told "Your seat has moved to another connection." and closed. The others got "bob is back." three times, and then "bob has gone away." His offers stood, and another `rejoin` worked. It never happened with one `rejoin` from each, or with 10 ms before the repeat, so a script could meet it but hardly a person.

### For the owner to decide

- **One student can keep a class from starting for minutes, and the teacher isn't told who.** This follows the rule that `start` is refused while a player is 128 KB behind. 58 others with 16-letter names were seated. The student kept sending `help` and read 100 bytes a second, through a 2 KB receive buffer. For the first four minutes, they also had another connection join and hang up once a second. From then on, every `start` got "No: A player has a lot left to read. Type 'start' again in a moment.", and still did when the trial stopped 339 s later. At 150 bytes a second it lasted 232 s. Should the refusal name the player, or apply only when the teacher has just ended a game?
- **The time left can be overstated by nearly a minute.** From two minutes up, it's rounded up to whole minutes. With the default turn, `hold` at 59 s and then `resume` told everyone "The market closes within 3 minutes.", and it closed 121 s later. Should it give the seconds too?
- **A player who comes back isn't shown the results that they missed.** In a class they can type `table 2`, but neither `rejoin` nor `status` says which table is theirs. Without `--class`, no command shows them. Should `rejoin`?

### What was tried, and held

All on the built server, over real sockets.

- A link that dies silently, made by having the client's socket drop every packet. The server learned of it after 194 s in a quiet lobby, and after 939 s in a game. With the default options, six of the game's twelve markets waited out their time, which is the limit that README.md describes.
- 24,000 forecasts, from 60 players over 100 days. No two in a period were the same, and none ran past the game's end. The errors stayed within their bounds, and no player's error in demand followed another's, in the same period or the next.
- 40 clients in a class with two teachers, and 8 without `--class`, all acting at random and at once for a minute, with 1 s turns, shared keys and reset connections. Nothing panicked, all 4,695 copies of the results added up, and no seat was left behind.
- 50,000 connections that sent `join` and were reset. The server stayed within 5 MB, and kept no socket or seat.
- A class of 60 with 430 watchers who had stopped reading. A period took 1 s at most, though the server grew to 460 MB.
- Clients that send their lines and hang up at once, or close just their sending side. Results that arrive while half a line is typed. A wrong key with the right one behind it. Telnet's negotiation, a byte order mark, backspaces, arrow keys and first words that resemble HTTP.
- Freezing the server past a closing time with offers waiting, and shutting it down in mid-game.
- Odd options, IPv6 and a port that's in use.

Not tried: working out the seed from the weather. What README.md calls proved wasn't checked again.
