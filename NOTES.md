# Notes

## Open questions
SPEC.md is a short brief, so these were decided here. The owner may want them otherwise.

- **Do offers stay secret after the market closes?** The supply curve has to show the prices at which power was offered, so it shows them without names. What each player traded is public. Bids to buy are never shown.
- **Does a teacher need several games at once?** A server runs one game at a time, which anyone may watch. A larger class needs a server for each group.
- **Should a game survive a restart of the server?** It doesn't. Nothing is saved.

## Rules that must always hold
1. Power bought equals power sold in every period.
2. Nobody buys above their bid or sells below their offer, and everyone trades at the one market price.
3. A reservoir never overflows or goes below empty.
4. Pumping always costs more energy than the water gives back.
5. Nobody is passed over: a bid above the price, or an offer below it, is filled in full.
6. Until the market closes, nobody else learns anything of my offers, and nobody ever sees my forecast or trades in my name.
7. The same seed brings the same wind, demand and forecasts.
