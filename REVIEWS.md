# Reviews

## 2027-01-07, at 64dbfe4

One minor bug. No wrong price, trade, profit or water level was found.

### Bug: a flood can disconnect a seated player whose link is stalled or very slow

**Input.** Run the built server with `--class --seed 7 --turn-time 10m`, over real sockets. ann, bob and cat join. ann's client stays connected but stops reading, as a suspended `nc` does. The teacher sends `start` and `end` in turn until `start` is refused with "A player has a lot left to read", which took about 470 rounds and 0.2 s. Then nobody types anything.

**Right answer.** ann keeps her seat. Rule 8 of NOTES.md says "Nobody can get a seated player disconnected by flooding them with messages", and README.md says so of the teacher too.

**What happened.** 62 s later she was disconnected, and the teacher got "ann left. Seated: bob, cat." She was also dropped when she kept reading at 100 bytes a second (after 62 s) or 300 (after 116 s). She still had her seat after 150 s when she read 1,000 bytes a second, or when she read nothing and there was no flood.

**A stranger can do it too,** within the limit on announcements. In a class's lobby, ann isn't reading, and 58 others with 16-letter names are seated. Once a second, a stranger connects, types `join x` and hangs up. After 428 s ann was disconnected, and her `rejoin` got "No seat has that key." Without the stranger, she still had her seat after 470 s.

### For the owner to decide

These follow the rules as written, but could hurt a user. Those that earlier tickets settled are left out: a full server, a silent link, a known seed and a restart.

- **A bid that just misses the last `ready` buys in the next period,** since no pause follows a market that closed on `ready`. With `--seed 7`, ann is ready on the first night, and sends `buy 50 at 100` and `ready` just after the last player's `ready`. Unless she notices and cancels, she buys in the morning for $2,750, where the night would have cost $1,000. Should a short pause follow every close?
- **One person can take all of a class's seats.** 60 connections from one address all got seats, and ann was then refused. They kept them through `start` and `end`, and the teacher has no way to remove a player short of restarting the server. Should there be one?

### What was tried, and held

All on the built server, over real sockets.

- 30 random five-day games of 3 to 60 players, with and without `--class`, against a separate model. They had ties, offers at $0 and $300, offers at and past the reservoir's limits, `cancel`, `rejoin`, rematches, extreme seeds and 3,389 accepted `again`s. All 2,040 markets agreed, as did the refusals, summaries, standings and what each town paid.
- The largest game: 60 players with 50 bids each, typing `again` for 1,000 days. It took 58 s, including the client's time.
- Odd lines: upper case, tabs, CR LF, bad UTF-8, 256 and 257 bytes, `table 0`, huge numbers, and a bid cut off in mid-line.
- `rejoin` and `quit` during a hold, commands in the pause, turns from 1 s to 292 years, an old key after a restart, and a full server while a player had half a line typed.
- Floods of commands from up to 200 watchers. Markets still closed within 0.03 s of their time.

Not tried: a link that really dies silently, and working out the seed from the weather.

### What's called proved

Each of these edits to a copy of src/room.stet left all 202 claims proved, though it broke a sentence under "What's proved". README.md now says less there.

1. `check_time` repeats the first seat's offers when time is up, though its holder typed nothing. **`stet test` passes too** (the scripts weren't run). The same edit with `cancel_offers` is caught by a claim in src/main.stet, which has none for `repeat_offers`.
2. `close_period` ends the game a period early, so that a player's `ready` cuts it short. Tests catch it.
3. `run_out_of_time` ends a game that isn't deserted, in place of closing its market. Tests catch it.
4. `run` closes the market before it calls `end_early`, so that `end` trades. The tests weren't run on this one.
