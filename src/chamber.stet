// The whole machine: the vessel, the lenses inside it, and the shutters between the sources and the
// lenses. Every control has its interlocks here, whoever works it.
import server/store
import ./coating { Coating }
import ./materials { Gain, Glass, Material }
import ./recipes { Instruction }
import ./refusal { Refusal }
import ./units { Nanometers }
import ./vessel { Valve, Vessel }

// How far the rate is from the material's usual one, in parts per 10,000.
const max_drift = 2_500
type Drift = Int where -max_drift <= it <= max_drift

// A random change to the drift.
pub const max_jolt = 150
pub type Jolt = Int where -max_jolt <= it <= max_jolt

const drift_ticks = 100  // Each tick, the drift dies away by one part in this many.

// The shutter over the unfinished layer's source. All the others are closed.
pub type Shutter =
  | closed
  | open
  | tripped  // It closed by itself, because the vacuum was lost.

pub type Chamber {
  pub readonly vessel: Vessel = Vessel(),
  pub readonly coating: Coating? = none,  // This is none if no lenses are loaded.
  pub readonly shutter: Shutter = :closed,
  drift: Drift = 0,
}
  // **Vacuum.** A shutter is open only under good vacuum.
  claim if @shutter is :open { @vessel.pressure <= 0.005 and @vessel.valve is not :venting }

  // Whatever comes through it is what's being recorded.
  claim if @shutter is :open {
    @coating?.unfinished is some(top) and @vessel.is_evaporating(top.step.material)
  }

  // **Order.** While the lenses are inside, their record is only ever added to.
  claim every method except [unload] {
    if old @coating is some(earlier) { @coating is some(later) and later.builds_on(earlier) }
  }

  // **Resuming.** No interruption touches a layer, or what the monitor has seen of it.
  claim every method except [load, unload, swap, begin_layer, end_layer, tick] {
    @coating == old @coating
  }

pub Chamber is store.Row

pub fn Chamber.new() -> Chamber { Chamber {} }

pub fn Chamber.loaded(self) -> Coating { @coating else fail Refusal.empty }

pub fn Chamber.is_settled(self) -> Bool { @shutter is not :open and @vessel.is_settled() }

// What the layer gains in a tick at the present rate, if its shutter is open.
pub fn Chamber.gain(self) -> Gain? {
  claim (result is not none) == (@shutter is :open)
  claim if result is some(gain) {
    @coating?.unfinished is some(top) and top.step.material.may_gain(gain)
  }

  if @shutter is not :open { return none }
  gain_at((try @coating?.unfinished).step.material, @drift)
}

// This rounds toward the usual gain, so that rounding never takes the rate past the drift's limit.
fn gain_at(material: Material, drift: Drift) -> Gain {
  usual = material.usual_gain().units
  Nanometers.units(usual + usual * drift / 10_000)
}

// ## The vessel

pub fn Chamber.set_valve(edit self, valve: Valve) { @vessel.set_valve(valve) }

pub fn Chamber.heat(edit self, material: Material) { @vessel.heat(material) }

// Turning off the source that's in use interrupts its layer.
pub fn Chamber.cool(edit self, material: Material) {
  if @coating?.unfinished is some(top) and top.step.material == material { @close_shutter() }
  @vessel.cool(material)
}

pub fn Chamber.load(edit self, glass: Glass) {
  if @coating is not none { fail Refusal.loaded }
  if not @vessel.is_vented() { fail Refusal.not_vented }
  @coating = Coating(glass)
}

pub fn Chamber.unload(edit self) -> Coating {
  // The lenses come out with their whole record, and never past a hot source.
  claim if succeeds { old @coating == some(result) and @coating is none }
  claim if succeeds { result.unfinished is none and not @vessel.has_hot_source() }
  claim if fails { @coating == old @coating }

  coating = @loaded()
  if not @vessel.is_vented() { fail Refusal.not_vented }
  if coating.unfinished is not none { fail Refusal.unfinished }
  @coating = none
  coating
}

// The door stays shut, so this has no interlock.
pub fn Chamber.swap(edit self, glass: Glass) {
  edit coating = @coating else fail Refusal.empty
  coating.swap(glass)
}

// ## Layers

pub fn Chamber.begin_layer(edit self, instruction: Instruction) {
  claim if succeeds {
    @shutter is :open and @coating?.unfinished is some(top) and top.step.carries_out(instruction)
  }

  claim if fails { self == old self }

  // The layer's own refusals come first, since no pumping or heating would cure them. So it's begun
  // on a copy, and a chamber that then isn't ready keeps its layers and any fresh test glass.
  var coating = @loaded()
  coating.begin_layer(instruction)
  @check_ready(instruction.material())
  @coating = coating
  @shutter = :open
}

pub fn Chamber.resume_layer(edit self) {
  // An interrupted layer can always go on, once the vacuum and its source are back.
  claim succeeds == (old self).can_resume()
  claim if succeeds { @shutter is :open }

  top = @loaded().unfinished else fail Refusal.no_layer
  @check_ready(top.step.material)
  @shutter = :open
}

fn Chamber.check_ready(self, material: Material) {
  if not @vessel.has_good_vacuum() { fail Refusal.vacuum }
  if not @vessel.is_evaporating(material) { fail Refusal.cold }
}

pub fn Chamber.close_shutter(edit self) {
  claim @shutter is :closed

  @shutter = :closed
}

pub fn Chamber.end_layer(edit self) {
  edit coating = @coating else fail Refusal.empty
  coating.end_layer()
  @shutter = :closed
}

// Lets a tenth of a second pass.
pub fn Chamber.tick(edit self, jolt: Jolt) {
  // Nothing reaches the lenses past a closed shutter, or through a poor vacuum.
  claim if old @shutter is not :open or @vessel.pressure > 0.005 { @coating == old @coating }

  // An open shutter stays open for as long as the vacuum is good and the layer is unfinished.
  claim if old @shutter is :open {
    (@shutter is :open) == (@vessel.pressure <= 0.005 and @coating?.unfinished is not none)
  }

  // **Rate.** Meanwhile the layer gains just what the chamber then reports.
  claim if @shutter is :open {
    old @coating?.unfinished is some(was)
      and @coating?.unfinished is some(top)
      and @gain() is some(gain)
      and top.thickness == was.thickness + gain
  }

  // **Cutoff.** The layer ends at the first reading that meets its cutoff, or else at 5,000 nm.
  claim if old @shutter is :open and @vessel.pressure <= 0.005 {
    old @coating is some(earlier) and @coating is some(later) and later.has_grown_from(earlier)
  }

  @vessel.tick()
  if @shutter is not :open { return }
  if not @vessel.has_good_vacuum() {
    @shutter = :tripped
    return
  }

  @drift = (@drift - @drift / drift_ticks + jolt).clamp(-max_drift, max_drift)
  edit coating = @coating else panic("a shutter opens only on lenses")
  top = coating.unfinished else panic("a shutter opens only for a layer")
  coating.grow(gain_at(top.step.material, @drift))
  if coating.unfinished is none { @shutter = :closed }
}

// ## Terms for claims

pub spec fn Chamber.can_begin(self, material: Material) -> Bool {
  coating = @coating else return false
  coating.unfinished is none and coating.layers.size < 100 and @is_ready_for(material)
}

pub spec fn Chamber.can_resume(self) -> Bool {
  @coating?.unfinished is some(top) and @is_ready_for(top.step.material)
}

// This spells out what the vessel's own tests mean, so that a slip in one of them is caught.
spec fn Chamber.is_ready_for(self, material: Material) -> Bool {
  source = @vessel.sources[Int(material)]
  @vessel.pressure <= 0.005
    and @vessel.valve is not :venting
    and source.is_on
    and source.temperature == material.working_temperature
}
