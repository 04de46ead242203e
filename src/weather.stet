// The wind and the town's demand, and each player's forecast of them. All of it follows from the
// seed and the number of players, and nothing that a player does can change it.
import random
import ./market { Quantity }

pub const min_players = 3
pub const max_players = 6

pub type PlayerCount = Int where min_players <= it <= max_players

// The town's usual demand is in MWh for each player, so that a larger game has a larger town.
pub table Part | usual_demand: Int {
  night        | 100
  morning      | 170
  afternoon    | 135
  evening      | 215
}

pub const periods_per_day = 4
pub const max_demand = 237  // MWh for each player
const max_wind = 150        // MWh for each player

// Periods count from 0, which is the first night.
pub fn part_of(period: Size) -> Part { Part.all[period % periods_per_day] }

pub data Conditions { wind: Quantity, demand: Quantity }

// Tables of one size have the same wind and demand, and differ only in their forecasts.
pub data Weather { seed: Int, players: PlayerCount, table: Size = 0 }

// Each period has a stream of random numbers for each use, so that no draw shifts another.
const wind_stream = 0
const demand_stream = 1
const first_forecast_stream = 2
const streams_per_period = first_forecast_stream + max_players
const streams_per_table = 1 << 40  // far more than the longest game uses

fn Weather.stream(self, period: Size, stream: Int) -> random.Rng {
  random.stream(@seed, period * streams_per_period + stream)
}

pub fn Weather.actual(self, period: Size) -> Conditions uses nothing {
  claim result.demand <= @players * max_demand

  // Neighboring periods share a gust, so that windy and calm spells last. Squaring the speed makes
  // gales rare.
  speed = @gust(period) + @gust(period + 1)
  var rng = @stream(period, demand_stream)
  Conditions {
    wind: @players * max_wind * speed * speed / (100 * 100),
    demand: @players * part_of(period).usual_demand * rng.between(90, 110) / 100,
  }
}

fn Weather.gust(self, period: Size) -> Int {
  var rng = @stream(period, wind_stream)
  rng.between(0, 50)
}

// What the player in this place at the table expects of the day that begins with this period. It's
// rougher further ahead. The errors are drawn afresh each period, or two forecasts could be solved
// for the truth.
pub fn Weather.forecast(self, place: Size, period: Size) -> List<Conditions> uses nothing {
  require place < @players

  var rng = @stream(period, @table * streams_per_table + first_forecast_stream + place)
  var day = List<Conditions>()
  for ahead in 0..periods_per_day {
    truth = @actual(period + ahead)
    wind_error = @players * (12 + 6 * ahead)
    demand_error = @players * (6 + 2 * ahead)
    day.push(Conditions {
      // Nobody forecasts below calm.
      wind: max(truth.wind + rng.between(-wind_error, wind_error), 0),
      demand: truth.demand + rng.between(-demand_error, demand_error),
    })
  }

  day
}
