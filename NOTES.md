# Notes

## Open questions
- **Should a line count if it was typed long before the server read it?** The server reads nothing from a player while it's stuck sending to them, which can last any number of periods. An offer that they type meanwhile counts for the period that's open when it's read, as any late offer does.

## Rules that must always hold
1. Power bought equals power sold in every period.
2. Nobody buys above their bid or sells below their offer, and everyone trades at the one market price.
3. A reservoir never overflows or goes below empty.
4. Pumping always costs more energy than the water gives back.
5. Nobody is passed over: a bid above the price, or an offer below it, is filled in full.
6. Until the market closes, nobody else learns what I've offered. The server never sends my forecast to anyone else, and nobody trades in my name without my key.
7. The same seed and number of players bring the same wind, demand and forecasts, whatever anyone trades.
8. Nothing that others type can get me disconnected from my seat, unless they have my key.
9. What I offer in the pause after time runs out never trades.
10. If I'm cut off, I have until time is up to come back, and one lost connection holds up one market at most.
11. Nobody can keep a market open past its time by leaving or coming back.
12. Nothing offered at one table changes another table's price, water or profits.
13. No table's period closes before another's.
14. Only the teacher's key lets anyone start a class's game, stop its clock, or cut a period or the game short.
15. `again` only ever repeats my own offers, from this game.
16. A market comes out the same whether its offers were typed or repeated.
17. A slow reader holds up nobody more than a player who is thinking does, and what the server keeps for them stays bounded.
18. My offers are repeated only when I type `again`.

## Other rules
- After a market closes, its offers to sell are shown without names, and its bids never are. What each player traded is public.
- `--seed` applies to every game, since a rematch on the same weather is what it's for.
- A server runs one game at a time, which anyone may watch, and saves nothing.
- If several prices would clear the market, the lowest is taken.
- Traders who tie at the price share in proportion to what they offered at it. A fraction of a MWh passes on to the next in seat order, so a later seat may get 1 MWh more.
- The town bids $300 for all that it needs, and the wind farm offers at $0. Imports at $300 cover any shortfall.
- The town, the wind farm and the plants grow with the number of players at the table.
- An offer is refused if the reservoir couldn't honor it along with the player's others, or if the player could end up buying from themselves.
- Changing offers after `ready` takes back the `ready`. Others can see that the player is awaited again.
- In the pause after time runs out, a refused `buy`, `sell`, `again` or `ready` changes nothing, and nobody else is told. The other commands work as usual, and the period closes at its usual time.
- No pause follows a market that closed on `ready`.
- `again` is refused whole when the reservoir can't honor it, with the limit that a typed offer is told. It's refused in the pause too, as a late `buy` is, unless it's refused for having nothing to repeat.
- A line arrives when the server reads its end. The server reads nothing from a client while it's stuck sending to it.
- The time left is rounded up to the second. From two minutes up it's given as minutes and then any seconds, and below that as seconds.
- Everyone gets a reminder 30 seconds before time is up, if a turn is longer than that. When it's up, offers count even without `ready`.
- A player who disconnects before a game loses the seat. During one, the seat, its offers and any `ready` are kept, even after `quit`.
- A link that dies silently isn't lost until the server learns of it, and rule 10 counts from then. Until then its player is awaited like one who is thinking.
- A player whom the server disconnects, as for a line that's too long, is awaited like any other who is cut off. Each new drop after coming back starts a new wait.
- Using a key moves the seat from any connection that still holds it. A wrong key closes the connection.
- Once the server has decided to close a connection, no further line from it counts.
- `rejoin` shows the status, and not the results that were missed.
- One person can take many seats, and only a restart removes a player who stays connected.
- A game ends early once no player has been connected for a whole period.
- After a game, the players who are connected keep their seats for the next, and the others' keys stop working. Equal profits share a rank.
- A name is up to 16 letters, digits or underscores. Names and commands are read in lower case.
- A mistyped command is answered with a line that begins `No:`, and the connection stays open. A line over 256 bytes closes it.
- How far behind a client is counts the text that's waiting its turn, and not what the server is already sending or the network holds. A player has caught up once the network has taken all that came before the gap.
- Until then, the replies to their own commands are skipped too. A seat's key and a connection's last message never are.
- A stalled connection whose seat has moved stays open until it reads or hangs up.
- Joining, leaving, coming back and `ready` are announced at most 60 times a minute, counted afresh each period. In a class's game each table has its own 60. Past that they still take effect, and `status` shows them, but only whoever did it is told.
- The teacher's `hold` and `resume` have 60 announcements a minute of their own. Past that they still take effect, but only the teacher is told.
- A class's watchers, and so its teacher, get every table's announcements, which can be 600 a minute. If several tables flood at once, one on a slow link can fall too far behind and have to connect again.
- At most 500 clients can be connected. When that many are, a newcomer may displace a watcher who has never typed anything. No room is kept for players or the teacher.
- A seated player's `teach` is refused whatever the key, and so is the teacher's `rejoin`. Neither closes the connection. A teacher who is replaced isn't told.
- A class of six or fewer still has a table number, a summary and a "Table" column. Table 1 has the forecasts of a game of its size without `--class`.
- During a hold, when someone is ready and nobody in the class is awaited, players and watchers alike get "Waiting for the teacher."
- A hold puts off the reminder along with the closing time, and a deserted game doesn't end during one.
- `close` ends the game if no player has been connected since the period opened, as running out of time does. A `close` that's refused leaves a hold on.
- A class's players are dealt afresh at each `start`, and those with equal profits are listed in seat order.
