# Pump Tonight, Sell Tomorrow

A sealed-bid market game for three to six reservoir owners, played over TCP with a line-by-line client.
