// Helpers that take apart the replies to LAYERS and CURVE, and judge what they list.
import ./units { Nanometers, Percent }

// Returns the lines that follow a listing's count, which has to be right.
fn lines_in(reply: Str) -> List<Text> {
  lines = reply.lines()
  expect lines[0].cut_text(" batch=").0 == "OK {lines.size - 1}"
  lines[1..].map(line => "{line}")
}

// ## Layers

// The step is the rest of the line, so it includes any `for` and `on`.
pub data ListedLayer { thickness: Nanometers, signal: Percent, ending: Text, step: Text }

pub fn layers_in(reply: Str) -> List<ListedLayer> {
  var layers = List<ListedLayer>()
  for at, line in lines_in(reply) {
    words = line.words().list()
    layer = ListedLayer {
      thickness: Nanometers.read(words[1]) else panic("that isn't a thickness"),
      signal: Percent.read(words[2]) else panic("that isn't a signal"),
      ending: words[3],
      step: words[4..].join(" "),
    }

    expect line == "{at + 1} {layer.thickness} {layer.signal} {layer.ending} {layer.step}"
    layers.push(layer)
  }

  layers
}

// Whether the layers are just these thicknesses, each ended by its signal within 0.2 nm.
pub fn meets_design(layers: [ListedLayer], design: [Nanometers]) -> Bool {
  layers.size == design.size and every at, layer in layers {
    (layer.thickness - design[at]).abs() <= 0.2
      and layer.ending == "signal"
      and layer.step.ends_with(" for {design[at]}")
  }
}

// On bare crown glass, the signal of `mgf2 550 min` turns at a quarter wave. The layer ends a
// little later, once a reading has shown the turn.
const quarter_wave: Nanometers = 99.715
const quarter_wave_and_overshoot: Nanometers = 100.3

pub fn is_just_past_quarter_wave(thickness: Nanometers) -> Bool {
  quarter_wave < thickness < quarter_wave_and_overshoot
}

// ## Curves

// Returns the reflectance at each wavelength.
pub fn curve_in(reply: Str) -> Map<Int, Percent> {
  var curve = Map<Int, Percent>()
  for at, line in lines_in(reply) {
    wavelength = 380 + 10 * at
    percent = line.strip_prefix("{wavelength} ") else panic("that isn't the next wavelength")
    curve[wavelength] = Percent.read(percent) else panic("that isn't a percentage")
  }

  curve
}

// The mean from 420 to 680 nm, which is the band that the tests' designs are for.
pub fn mean_reflectance(curve: Map<Int, Percent>) -> F64 {
  band = curve.filter_map((at, percent) => if 420 <= at <= 680 { F64(percent) } else { none })
  band.sum() / 27.0
}
