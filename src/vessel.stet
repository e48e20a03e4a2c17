// The vacuum vessel and the sources inside it. Its time passes in ticks of a tenth of a second.

import server/store
import ./materials { Material, material_count }
import ./refusal { Refusal }
import ./units { Celsius }

pub type Pascals = Decimal(6)
pub type Pressure = Pascals where 0.0002 <= it <= 101_325

const base_pressure: Pressure = 0.0002  // The lowest that the pump reaches.
const good_vacuum: Pressure = 0.005
const rough_vacuum: Pressure = 1  // A heater would burn out in more gas than this.
const atmosphere: Pressure = 101_325

const pump_ticks = 200  // Each tick, the pump removes one part in this many of the gas.
const outgassing_per_tick: Pascals = 0.00005
const venting_per_tick: Pascals = 200

const room_temperature = 20
const safe_temperature = 100
const heating_per_tick = 5

// Each tick, a source that's off loses one part in this many of its heat.
const cooling_ticks = 300

pub data Source { is_on: Bool = false, temperature: Celsius = room_temperature }

pub type Valve = pumping | sealed | venting

pub type Vessel {
  pub readonly valve: Valve = :venting,
  pub readonly pressure: Pressure = 101_325,
  pub readonly sources: [Source; material_count] = [Source {}; material_count],
}
  // **Venting.** The vent is never open while a source is hot.
  claim if @valve is :venting {
    every source in @sources { not source.is_on and source.temperature <= 100 }
  }

  // However the air got in, no hot source is ever in it.
  claim every source in @sources {
    if source.temperature > 100 or source.is_on { @pressure <= 1 }
  }

pub Vessel is store.Row

pub fn Vessel.new() -> Vessel { Vessel {} }

pub fn Vessel.has_good_vacuum(self) -> Bool { @valve is not :venting and @pressure <= good_vacuum }

pub fn Vessel.is_vented(self) -> Bool {
  claim result == (@valve is :venting and @pressure == 101_325)

  @valve is :venting and @pressure == atmosphere
}

pub fn Vessel.can_heat(self) -> Bool { @valve is not :venting and @pressure <= rough_vacuum }

pub fn Vessel.has_hot_source(self) -> Bool { @sources.any(source => source.is_hot()) }

pub fn Vessel.source(self, material: Material) -> Source { @sources[Int(material)] }

pub fn Vessel.is_evaporating(self, material: Material) -> Bool {
  source = @source(material)
  source.is_on and source.temperature == material.working_temperature
}

fn Source.is_hot(self) -> Bool { @is_on or @temperature > safe_temperature }

// Whether the pressure and every source have got to where they were told to go.
pub fn Vessel.is_settled(self) -> Bool {
  has_pressure = match @valve {
    :pumping => @has_good_vacuum()
    :sealed => true
    :venting => @is_vented()
  }

  has_pressure
    and Material.all.all(material => @is_evaporating(material) or not @source(material).is_hot())
}

pub fn Vessel.set_valve(edit self, valve: Valve) {
  // Only venting is ever refused, and only while a source is hot.
  claim fails
    == (valve is :venting
      and (old @sources).any(source => source.is_on or source.temperature > 100))
  claim @valve == if succeeds { valve } else { old @valve }

  if valve is :venting and @has_hot_source() { fail Refusal.hot }
  @valve = valve
}

pub fn Vessel.heat(edit self, material: Material) {
  if not @can_heat() { fail Refusal.air }
  @sources[Int(material)].is_on = true
}

pub fn Vessel.cool(edit self, material: Material) { @sources[Int(material)].is_on = false }

pub fn Vessel.tick(edit self) {
  @pressure = next_pressure(@valve, @pressure)
  for at, material in Material.all {
    @sources[at].temperature = next_temperature(@sources[at], material.working_temperature)
  }
}

fn next_temperature(source: Source, working_temperature: Celsius) -> Celsius {
  if source.is_on {
    return min(source.temperature + heating_per_tick, working_temperature)
  }

  source.temperature - (source.temperature - room_temperature).ceil_div(cooling_ticks)
}

fn next_pressure(valve: Valve, pressure: Pressure) -> Pressure {
  match valve {
    :pumping => pressure - Pascals.units((pressure - base_pressure).units.ceil_div(pump_ticks))
    // Without the pump, gas from the walls spoils the vacuum, though only up to a point.
    :sealed => max(pressure, min(pressure + outgassing_per_tick, rough_vacuum))
    :venting => min(pressure + venting_per_tick, atmosphere)
  }
}

// ## Terms for claims

// Whether the pressure and every temperature are the same in both.
pub spec fn Vessel.reads_as(self, other: Vessel) -> Bool {
  @pressure == other.pressure
    and every at in 0..material_count { @sources[at].temperature == other.sources[at].temperature }
}
