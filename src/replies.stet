// The text of each reply, without its last newline.
import ./coating { Coating }
import ./controller { Controller, Run }
import ./materials { Glass, Material }
import ./recipes { Instruction, Recipe, Step }
import ./refusal { Refusal }
import ./trial { Obstacle }
import ./units { Wavelength }
import ./vessel { Vessel }

pub fn refused(reason: Refusal) -> Text { "ERR {reason.name} {reason.explanation}" }

pub fn obstacle(found: Obstacle) -> Text {
  "ERR {found.reason.name} step {found.step_number} {found.reason.explanation}"
}

pub fn listing(lines: [Text], after_count: Str = "") -> Text {
  var reply = "OK {lines.size}{after_count}"
  for line in lines { reply.add("\n{line}") }
  reply
}

pub fn status(controller: Controller) -> Text {
  chamber = controller.chamber
  var text = "{vessel_text(chamber.vessel)} shutter={chamber.shutter.name}"
  if chamber.coating is some(coating) { text.add(" {coating_text(coating)}") }
  if chamber.gain() is some(gain) { text.add(" rate={gain * 10}") }
  if controller.run is some(run) { text.add(" {run_text(run, controller.steps_done(run))}") }
  text
}

fn run_text(run: Run, steps_done: Int) -> Text {
  progress: Text = match run.progress {
    :running => "running"
    :paused => "paused"
    :stuck(reason) => "stuck:{reason.name}"
  }

  "recipe={run.name} done={steps_done}/{run.recipe.steps.size} run={progress}"
}

fn coating_text(coating: Coating) -> Text {
  test_glass: Text = if coating.last_swap() is some(glass) { " test={glass.name}" } else { "" }
  lenses = "glass={coating.glass.name}{test_glass} layers={coating.layers.size}"
  top = coating.unfinished else return lenses
  "{lenses} material={top.step.material.name} thickness={top.thickness} signal={top.monitor.latest}"
}

fn vessel_text(vessel: Vessel) -> Text {
  vacuum = if vessel.has_good_vacuum() { "good" } else { "poor" }
  var text = "valve={vessel.valve.name} pressure={vessel.pressure} vacuum={vacuum}"
  for material in Material.all {
    source = vessel.source(material)
    text.add(" {material.name}={if source.is_on { "on" } else { "off" }}:{source.temperature}")
  }

  text
}

pub fn layers(coating: Coating) -> List<Text> {
  // **Order.** The layers are listed from the glass up, and an unfinished one comes last.
  claim result.size == coating.layers.size + (if coating.unfinished is none { 0 } else { 1 })
  claim every at, layer in coating.layers {
    result[at]
      == "{at + 1} {layer.thickness} {layer.signal} {layer.ending.name} {laid_text(layer.step, layer.fresh_glass)}"
  }

  claim if coating.unfinished is some(top) {
    at = coating.layers.size
    result[at]
      == "{at + 1} {top.thickness} {top.monitor.latest} unfinished {laid_text(top.step, top.fresh_glass)}"
  }

  var lines = List<Text>()
  for at, layer in coating.layers {
    lines.push(
      "{at + 1} {layer.thickness} {layer.signal} {layer.ending.name} {laid_text(layer.step, layer.fresh_glass)}"
    )
  }

  if coating.unfinished is some(top) {
    lines.push(
      "{lines.size + 1} {top.thickness} {top.monitor.latest} unfinished {laid_text(top.step, top.fresh_glass)}"
    )
  }

  lines
}

pub fn curve(coating: Coating) -> List<Text> {
  // **Curve.** Each line is the reflection of all that's on the glass, finished or not.
  claim result.size == 41
  claim every at in 0..41 { result[at] == curve_line(coating, 380 + 10 * at) }

  stack = coating.stack()
  var lines = List<Text>()
  for wavelength in 380..=780 by 10 { lines.push("{wavelength} {stack.reflectance(wavelength)}") }
  lines
}

pub fn recipe(saved: Recipe) -> List<Text> { saved.steps.map(step => instruction_text(step)) }

fn instruction_text(instruction: Instruction) -> Text {
  match instruction {
    :by_signal(step) => step_text(step)
    :by_thickness(material, target) => "{material.name} thickness {target}"
  }
}

// Writes a layer's step, and then its test glass if it's the first layer on a fresh one.
fn laid_text(step: Step, fresh_glass: Glass?) -> Text {
  glass = fresh_glass else return step_text(step)
  "{step_text(step)} on {glass.name}"
}

// Writes a step as a command gives it, and then the thickness that it was picked for, if any.
fn step_text(step: Step) -> Text {
  cutoff: Text = match step.cutoff {
    :max => "max"
    :min => "min"
    :rise(level) => "rise {level}"
    :fall(level) => "fall {level}"
    :hand => "hand"
  }

  var text = "{step.material.name} {step.wavelength} {cutoff}"
  if step.after > 0 { text.add(" after {step.after}") }
  if step.target is some(target) { text.add(" for {target}") }
  text
}

// ## Terms for claims

spec fn curve_line(coating: Coating, wavelength: Wavelength) -> Text {
  "{wavelength} {coating.stack().reflectance(wavelength)}"
}
