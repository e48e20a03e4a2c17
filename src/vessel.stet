// The vacuum vessel. Its time passes in ticks of a tenth of a second.

import server/store

pub type Pascals = Decimal(6)
pub type Pressure = Pascals where 0.0002 <= it <= 101_325

const base_pressure: Pressure = 0.0002  // The lowest that the pump reaches.
const good_vacuum: Pressure = 0.005
const rough_vacuum: Pressure = 1
const atmosphere: Pressure = 101_325

const pump_ticks = 200  // Each tick, the pump removes one part in this many of the gas.
const outgassing_per_tick: Pascals = 0.00005
const venting_per_tick: Pascals = 200

pub type Valve = pumping | sealed | venting

pub type Vessel { pub readonly valve: Valve = :venting, pub readonly pressure: Pressure = 101_325 }

pub Vessel is store.Row

pub fn Vessel.new() -> Vessel { Vessel {} }

pub fn Vessel.has_good_vacuum(self) -> Bool { @valve is not :venting and @pressure <= good_vacuum }

pub fn Vessel.is_vented(self) -> Bool { @valve is :venting and @pressure == atmosphere }

// Whether it has got to where it was told to go.
pub fn Vessel.is_settled(self) -> Bool {
  match @valve {
    :pumping => @has_good_vacuum()
    :sealed => true
    :venting => @is_vented()
  }
}

pub fn Vessel.set_valve(edit self, valve: Valve) { @valve = valve }

pub fn Vessel.tick(edit self) { @pressure = next_pressure(@valve, @pressure) }

fn next_pressure(valve: Valve, pressure: Pressure) -> Pressure {
  match valve {
    :pumping => pressure - Pascals.units((pressure - base_pressure).units.ceil_div(pump_ticks))
    // Without the pump, gas from the walls spoils the vacuum, though only up to a point.
    :sealed => max(pressure, min(pressure + outgassing_per_tick, rough_vacuum))
    :venting => min(pressure + venting_per_tick, atmosphere)
  }
}
