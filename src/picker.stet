// Picks the wavelength and the cutoff for a layer that was asked for by thickness. The pick has to
// hold however the rate wanders, so it allows for a reading at any thickness, up to a stride apart.
import ./materials { Material }
import ./monitor { Monitor }
import ./optics { Stack, Trace }
import ./recipes { Cutoff, Step, Target, Turns }
import ./units { Nanometers, Percent, Reflectance, Thickness }

const tolerance: Nanometers = 0.2
const resolution: Percent = 0.0001  // Of a reading.

// A layer to be laid, and the thicknesses between which its signal has to pass the level.
data Goal { material: Material, target: Target }

// The layer mustn't end until it's thicker than this.
fn Goal.too_early(self) -> Thickness { @target - tolerance }

// The signal has to be at the level by here, since the next reading may be a stride further on.
fn Goal.deadline(self) -> Thickness { @target + tolerance - @stride() }

fn Goal.stride(self) -> Thickness { @material.fastest_gain() }

// Returns none if no wavelength can hold the layer to 0.2 nm.
pub fn pick(beneath: Stack, material: Material, target: Target) -> Step? {
  claim if result is some(step) { step.material == material and step.target == target }

  goal = Goal { material, target }
  var candidates = List<(Percent, Trace)>()
  for wavelength in 380..=780 {
    trace = beneath.trace(material, wavelength)
    change = (trace.at(goal.deadline()) - trace.at(goal.too_early())).abs()
    if change > 0 { candidates.push((change, trace)) }
  }

  // The steepest signal gives the most exact thickness.
  candidates.sort_by(((change, _)) => -change)
  for (_, trace) in candidates {
    step = Step { material, wavelength: trace.wavelength, cutoff: level_for(goal, trace), target }
    if turns_to_wait(goal, trace, step) is some(after) { return Step { ..step, after } }
  }

  none
}

// The signal has to differ between the goal's two thicknesses.
fn level_for(goal: Goal, trace: Trace) -> Cutoff {
  // A faint signal gives the same reading for some way, and the level mustn't be one that's early.
  (early, aim) = (trace.at(goal.too_early()), trace.at(goal.target))
  if early < trace.at(goal.deadline()) {
    :rise(max(aim, early + resolution))
  } else {
    :fall(min(aim, early - resolution))
  }
}

// The `after` that makes this step's level apply on the goal's swing, and on no earlier one.
// Returns none if no count is sure to.
fn turns_to_wait(goal: Goal, trace: Trace, step: Step) -> Turns? {
  // The last reading that's too early may be a stride short of that, and has to be on this swing.
  last_reading = goal.too_early() - goal.stride()
  points = trace.turning_points(goal.target + tolerance)
  if points.any(point => point + goal.stride() >= last_reading) { return none }

  // Whether a slight turn counts depends on how near it a reading falls. The count is highest when
  // one falls right on every turn, and even then it mustn't let an earlier swing end the layer.
  var eager = Monitor(trace.at(0)), after = 0
  for point in points {
    signal = trace.at(point)
    passes_level = eager.is_due(step, signal)
    eager.record(signal)
    if passes_level { after = eager.turns + 1 }
  }

  // It's lowest when they all miss, and even then it has to be complete in time.
  var late = Monitor(trace.at(0))
  for point in points { late.record(trace.at(point + goal.stride())) }
  late.record(trace.at(last_reading))

  if late.turns < after { none } else { Turns.of(after) }
}
