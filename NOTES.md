# Notes

## Rules that must always hold
1. Power bought equals power sold in every period.
2. Everyone trades at the one market price. Nobody buys above their bid or sells below their offer, and an offer that beats the price is filled in full.
3. A reservoir never overflows or goes below empty.
4. Pumping always costs more energy than the water gives back.
5. Until the market closes, nobody else learns what I've offered. The server never sends my forecast to anyone else.
6. Without my key, nobody can trade in my name, or get me disconnected from my seat.
7. The same seed and number of players bring the same wind, demand and forecasts, whatever anyone trades.
8. What I offer in the pause after time runs out never trades.
9. If I'm cut off, I have until time is up to come back. Once the server has learned of a lost connection, it holds up one market at most, and no leaving or coming back keeps a market open past its time.
10. Nothing offered at one table changes another table's price, water or profits, and no table's period closes before another's.
11. Only the teacher's key lets anyone start a class's game, stop its clock, or cut a period or the game short.
12. My offers are repeated only when I type `again`. It repeats only my own, from this game, and the market comes out as if I had typed them.
13. A slow reader holds up nobody more than a player who is thinking does, and what the server keeps for them stays bounded.

## Other rules

### The market
- If several prices would clear the market, the lowest is taken.
- Traders who tie at the price share in proportion to what they offered at it. A fraction of a MWh passes on to the next in seat order, so a later seat may get 1 MWh more.
- The town bids $300 for all that it needs, and the wind farm offers at $0. Imports at $300 cover any shortfall. The town, the wind farm and the plants grow with the number of players at the table.
- After a market closes, its offers to sell are shown without names, and its bids never are. What each player traded is public.
- An offer is refused if the reservoir couldn't honor it along with the player's others, or if the player could end up buying from themselves. An `again` that the reservoir can't honor is told the same limit as a typed offer.
- Changing offers after `ready` takes back the `ready`. Others can see that the player is awaited again.
- Equal profits share a rank, and are listed in seat order.

### Time
- A line arrives when the server reads its end. So an offer that's typed while the server is stuck sending to its player counts for the period that's open when it's read, however much later that is.
- Nobody else is told of a command that's refused in the pause. An `again` with nothing to repeat is told that, and not that it's too late.
- The time left is rounded up to the second. From two minutes up it's given as minutes and then any seconds, and below that as seconds.
- Everyone gets a reminder 30 seconds before time is up, if a turn is longer than that. When it's up, offers count even without `ready`.
- If no player has been connected since a period opened, the game ends when its time runs out, or at the teacher's `close`.

### Seats and connections
- A key is made from 16 random bytes.
- A name is up to 16 letters, digits or underscores. Names, commands and keys are read in lower case.
- A mistyped command is answered with a line that begins `No:`, and the connection stays open. A line over 256 bytes closes it, and so does a wrong key. Once the server has decided to close a connection, no further line from it counts.
- A player who disconnects before a game loses the seat. During one, the seat, its offers and any `ready` are kept, even after `quit`. When it ends, the players who are connected keep their seats for the next, and the others' keys stop working.
- A player whom the server disconnects counts as cut off. Each new drop after coming back starts a new wait.
- Using a key moves the seat from any connection that still has it. If that connection is stalled, it stays open until it reads or hangs up.
- When the server is full, a newcomer may displace a watcher who has never typed anything.

### News
- Joining, leaving, coming back, `ready`, `hold` and `resume` are announced at most 60 times a minute, counted afresh as each period opens. In a class's game each table has its own 60. The rest share one count, so a teacher's `hold` and `resume` can use up that of the lobby that follows. Past the limit they still take effect, and `status` shows them, but only whoever did it is told.
- A teacher's `start` and `end` have no such limit, so they can make a slow player miss news.
- A class's watchers, and so its teacher, can get 600 announcements a minute from the tables. If several tables flood at once, one on a slow link can fall too far behind and have to connect again.
- How far behind a client is counts the text that's waiting its turn, and not what the server is already sending or the network holds. A player has caught up once the network has taken all that came before the gap. Until then, the replies to their own commands are skipped too, but never a seat's key or a connection's last message.

### A class
- Without `--class`, the commands for a class are refused as unknown.
- A seated player's `teach` is refused whatever the key, and so is the teacher's `rejoin`. Neither closes the connection. A teacher who is replaced isn't told.
- A class of six or fewer still has a table number, a summary and a "Table" column. Table 1 has the forecasts of a game of its size without `--class`.
- During a hold, when someone is ready and nobody in the class is awaited, players and watchers alike get "Waiting for the teacher."
- A hold puts off the reminder along with the closing time, and a deserted game doesn't end by itself during one. A `close` that's refused leaves a hold on.
