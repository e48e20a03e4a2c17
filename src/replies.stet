// The text of each reply, without its last newline.
import ./materials { Material }
import ./recipes { Recipe, Step }
import ./refusal { Refusal }
import ./vessel { Vessel }

pub fn refused(reason: Refusal) -> Text { "ERR {reason.name} {reason.explanation}" }

pub fn listing(lines: [Text]) -> Text {
  var reply = "OK {lines.size}"
  for line in lines { reply.add("\n{line}") }
  reply
}

pub fn status(vessel: Vessel) -> Text {
  vacuum = if vessel.has_good_vacuum() { "good" } else { "poor" }
  var text = "valve={vessel.valve.name} pressure={vessel.pressure} vacuum={vacuum}"
  for material in Material.all {
    source = vessel.source(material)
    text.add(" {material.name}={if source.is_on { "on" } else { "off" }}:{source.temperature}")
  }

  text
}

pub fn recipe(saved: Recipe) -> Text { listing(saved.steps.map(step => step_text(step))) }

// Writes a step as a command gives it.
fn step_text(step: Step) -> Text {
  cutoff: Text = match step.cutoff {
    :max => "max"
    :min => "min"
    :rise(level) => "rise {level}"
    :fall(level) => "fall {level}"
    :hand => "hand"
  }

  "{step.material.name} {step.wavelength} {cutoff}"
}
