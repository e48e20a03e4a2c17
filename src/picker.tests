import random
import ./materials { Glass }
import ./optics { Film }
import ./units { Wavelength }

fn film(material: Material, thickness: Thickness) -> Film { Film { material, thickness } }

// How the rate wanders.
type Pace = slowest | fastest | erratic

// Grows the layer reading by reading, and returns how thick it comes out. Gives up at `limit`.
fn thickness_laid(trace: Trace, step: Step, pace: Pace, limit: Nanometers) -> Nanometers {
  usual = step.material.rate.units / 10
  (least, most) = (usual - usual / 4, usual + usual / 4)
  var monitor = Monitor(trace.at(0)), thickness: Thickness = 0, rng = random.new(limit.units)
  while thickness <= limit {
    thickness += Nanometers.units(match pace {
      :slowest => least
      :fastest => most
      :erratic => rng.between(least, most)
    })

    signal = trace.at(thickness)
    if monitor.is_due(step, signal) { break }
    monitor.record(signal)
  }

  thickness
}

fn holds(beneath: Stack, step: Step, target: Target, margin: Nanometers) -> Bool {
  trace = beneath.trace(step.material, step.wavelength)
  Pace.all.all(pace => (thickness_laid(trace, step, pace, target + 1) - target).abs() <= margin)
}

test "on bare glass, any thickness is held to 0.1 nm, except of sio2 on silica" {
  bare = Stack { glass: each(Glass.all), films: [] }
  (material, target) = (each(Material.all), each<Target>(5, 12.5, 115, 700, 1_000))
  match pick(bare, material, target) {
    some(step) => expect holds(bare, step, target, 0.1)
    none => expect bare.glass is :silica and material is :sio2
  }
}

test "sio2 on silica has no signal, even over more sio2" {
  beneath = Stack { glass: :silica, films: [film(:sio2, each<Thickness>(0, 80))] }
  expect pick(beneath, :sio2, each<Target>(5, 100, 1_000)) is none
}

type Films = List<Film> where it.size <= 99

test "on any stack and at any pace, a pick comes within 0.2 nm" (
  glass: Glass,
  films: Films,
  material: Material,
  target: Target,
) {
  beneath = Stack { glass, films }
  match pick(beneath, material, target) {
    some(step) => expect holds(beneath, step, target, 0.2)
    none => expect not some_level_holds(beneath, material, target)
  }
}

// A search that knows nothing of turning points: it tries the level at the target, for every
// wavelength and every count.
fn some_level_holds(beneath: Stack, material: Material, target: Target) -> Bool {
  for wavelength in 380..=780 {
    trace = beneath.trace(material, wavelength)
    (before, level) = (trace.at(target - 0.15), trace.at(target + 0.05))
    if before == level { continue }

    cutoff: Cutoff = if before < level { :rise(level) } else { :fall(level) }
    for after in 0..=20 {
      step = Step { material, wavelength, cutoff, after }
      if holds(beneath, step, target, 0.2) { return true }

      // A higher count can only end the layer later.
      if thickness_laid(trace, step, :fastest, target + 1) > target + 0.2 { break }
    }
  }

  false
}

// Over a trace of another material, sio2 on silica swings by about the 0.01% that makes a turn.
type Sliver = Thickness where it <= 0.3

test "on a faint signal, a pick still comes within 0.2 nm, and there's one if any level holds" (
  sliver: Sliver,
  cover: u8,
  target: Target,
) {
  films = [film(:mgf2, sliver), film(:sio2, Nanometers.units(1_000 * Int(cover)))]
  beneath = Stack { glass: :silica, films }
  match pick(beneath, :sio2, target) {
    some(step) => expect holds(beneath, step, target, 0.2)
    none => expect not some_level_holds(beneath, :sio2, target)
  }
}

test "a signal too faint to show a turn holds a layer within its first cycle, and no further" {
  beneath = Stack { glass: :silica, films: [film(:mgf2, 0.02)] }
  expect beneath.swing(:sio2, 380).high - beneath.swing(:sio2, 380).low < 0.01
  for target in [Target(20), 100, 200] {
    expect pick(beneath, :sio2, target) is some(step) and holds(beneath, step, target, 0.2)
  }

  expect pick(beneath, :sio2, 300) is none
}

// The first turn is then so slight that one pace counts it, and another doesn't.
test "a pick holds whether or not a slight first turn is counted" {
  light: Wavelength = 380
  goal = Goal { material: :mgf2, target: each<Target>(100, 170, 240, 310) }
  var counts = Set<Int>()
  for picometers in 0..600 {
    films = [film(:tio2, 37), film(:mgf2, Nanometers.units(68_000 + 2 * picometers))]
    beneath = Stack { glass: :crown, films }
    trace = beneath.trace(:mgf2, light)
    step = Step { material: :mgf2, wavelength: light, cutoff: level_for(goal, trace) }
    after = turns_to_wait(goal, trace, step) else panic("the signal is strong")
    expect holds(beneath, Step { ..step, after }, goal.target, 0.1)
    counts.add(after)
  }

  expect goal.target == 100 or counts.size == 2
}
