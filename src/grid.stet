// Everyone in the market who isn't a player: the town, the wind farm and the power plants.
import ./market { Book, Offer, Price, Quantity, max_price }
import ./reservoir
import ./weather { Conditions, PlayerCount }

// Each plant offers its whole capacity at its running cost. Capacity is in MWh for each player, and
// comes in small steps so that the players' offers move the price. Imports can cover the town and
// every pump together, so the lights never go out.
table Plant  | title: Str   | capacity: Quantity | cost: Price {
  nuclear    | "nuclear"    | 30                 | 8
  river      | "river dam"  | 15                 | 14
  new_coal   | "new coal"   | 15                 | 20
  coal       | "coal"       | 15                 | 27
  old_coal   | "old coal"   | 15                 | 35
  new_gas    | "new gas"    | 15                 | 44
  gas        | "gas"        | 15                 | 55
  old_gas    | "old gas"    | 15                 | 68
  biomass    | "biomass"    | 15                 | 84
  peaker     | "peaker"     | 15                 | 105
  old_peaker | "old peaker" | 15                 | 130
  oil        | "oil"        | 15                 | 165
  diesel     | "diesel"     | 15                 | 210
  imports    | "imports"    | 90                 | 300
}

pub data Source { title: Text, ask: Offer }

// The wind farm and the plants, cheapest first.
pub fn sources(players: PlayerCount, conditions: Conditions) -> List<Source> {
  var all: List<Source> = [
    Source { title: "wind", ask: Offer { quantity: conditions.wind, price: 0 } },
  ]
  for plant in Plant.all {
    ask = Offer { quantity: plant.capacity * players, price: plant.cost }
    all.push(Source { title: plant.title, ask })
  }

  all
}

// The grid's offers. The town buys what it needs at any price.
pub fn book(players: PlayerCount, conditions: Conditions) -> Book {
  claim result.bids == [Offer { quantity: conditions.demand, price: max_price }]
  claim market.would_sell(result, max_price) >= players * (weather.max_demand + reservoir.max_flow)

  Book {
    bids: [Offer { quantity: conditions.demand, price: max_price }],
    asks: sources(players, conditions).map(source => source.ask),
  }
}

// What the price would be if no reservoir traded.
pub fn price_alone(players: PlayerCount, conditions: Conditions) -> Price {
  market.clear([book(players, conditions)]).price
}
