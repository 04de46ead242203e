// A reservoir. Water is counted in tenths of the MWh that it would generate, so that the pump's
// loss is exact and nothing is rounded.

pub const water_per_mwh = 10
pub const water_per_mwh_pumped = 8
pub const capacity_mwh = 80
pub const max_flow = 50  // the MWh that the pump can use, or the turbine make, in one period

const capacity = capacity_mwh * water_per_mwh

pub type Reservoir {
  pub readonly water: Int = 0,
  pub readonly pumped: Int = 0,     // all the MWh that the pump has used
  pub readonly generated: Int = 0,  // all the MWh that the turbine has made
}
  claim 0 <= @water <= capacity
  claim @generated >= 0
  claim @water == @pumped * water_per_mwh_pumped - @generated * water_per_mwh

  // Pumping always costs more energy than the water gives back, even counting what's still stored.
  claim @pumped == 0 or @generated * water_per_mwh + @water < @pumped * water_per_mwh

pub fn Reservoir.new() -> Reservoir { Reservoir {} }

// The most MWh that can be pumped in one period. Any more would be too fast, or would overflow.
pub fn Reservoir.pump_limit(self) -> Int {
  claim result <= max_flow
  claim result == max_flow or @water + (result + 1) * water_per_mwh_pumped > capacity

  min(max_flow, (capacity - @water) / water_per_mwh_pumped)
}

// The most MWh that can be generated in one period. Any more would be too fast, or isn't there.
pub fn Reservoir.turbine_limit(self) -> Int {
  claim result <= max_flow
  claim result == max_flow or @water - (result + 1) * water_per_mwh < 0

  min(max_flow, @water / water_per_mwh)
}

pub fn Reservoir.move_water(edit self, pumped: Int, generated: Int) {
  proved require 0 <= pumped <= @pump_limit()
  proved require 0 <= generated <= @turbine_limit()
  claim @pumped == old @pumped + pumped and @generated == old @generated + generated

  @water += pumped * water_per_mwh_pumped - generated * water_per_mwh
  @pumped += pumped
  @generated += generated
}
