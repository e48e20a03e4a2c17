import ./materials { Material }
import ./optics { Swing }
import ./recipes { Cutoff, Target, Turns }
import ./units { Wavelength }

fn deposit(edit coating: Coating, material: Material, light: Wavelength, cutoff: Cutoff) -> Layer {
  coating.begin_layer(:by_signal(Step { material, wavelength: light, cutoff }))
  while coating.unfinished is not none { coating.grow(0.05) }
  coating.layers[coating.layers.size - 1]
}

fn quarter_wave(material: Material, light: Wavelength) -> F64 {
  F64(light) / material.index.at(light) / 4.0
}

test "on bare glass, the first turning point ends a layer just past a quarter wave" {
  (material, light) = (each(Material.all), each(380, 550, 780))
  var coating = Coating(:crown)
  layer =
    deposit(edit coating, material, light, if material is :mgf2 | :sio2 { :min } else { :max })
  expect 0.0 < F64(layer.thickness) - quarter_wave(material, light) < 1.0
  expect layer.ending is :signal
}

test "a half wave isn't cut short by the overshoot of the layer beneath it" {
  var coating = Coating(:crown)
  _ = deposit(edit coating, :al2o3, 510, :max)
  half = deposit(edit coating, :zro2, 510, :min)
  expect (F64(half.thickness) - 2.0 * quarter_wave(:zro2, 510)).abs() < 1.0

  expect deposit(edit coating, :mgf2, 510, :min).signal < 0.2
  expect coating.layers.map(layer => layer.step.material) == [:al2o3, :zro2, :mgf2]
}

test "a level ends a layer on the side of the peak that was asked for" {
  var rising = Coating(:crown), falling = Coating(:crown)
  before = deposit(edit rising, :tio2, 550, :rise(20))
  after = deposit(edit falling, :tio2, 550, :fall(20))
  expect 20 <= before.signal < 20.05 and 19.95 < after.signal <= 20
  expect (F64(before.thickness + after.thickness) - 2.0 * quarter_wave(:tio2, 550)).abs() <= 0.1
}

test "a layer that couldn't be cut off isn't begun" {
  var coating = Coating(:silica)
  expect deposit(edit coating, :sio2, 550, :min) fails :flat
  expect deposit(edit coating, :mgf2, 550, :rise(5)) fails :unreachable
  expect coating == Coating(:silica)
}

test "a layer that nobody ends stops at 5,000 nm" {
  var coating = Coating(:flint)
  layer = deposit(edit coating, :sio2, 550, :hand)
  expect layer.thickness == 5_000 and layer.ending is :limit
}

test "a coating takes 100 layers, one at a time" {
  var coating = Coating(:crown)
  step = Step { material: :mgf2, wavelength: 550, cutoff: :hand }
  for _ in 0..100 {
    expect coating.end_layer() fails :no_layer
    coating.begin_layer(:by_signal(step))
    expect coating.begin_layer(:by_signal(step)) fails :unfinished
    coating.end_layer()
  }

  expect coating.begin_layer(:by_signal(step)) fails :too_many_layers
}

type Base = List<(Material, Thickness)> where it.size <= 6

fn layers_of(base: Base) -> List<Layer> {
  base.map(((beneath, thickness)) => Layer {
    step: Step { material: beneath, wavelength: 550, cutoff: :hand },
    thickness,
    signal: 0,
    ending: :hand,
  })
}

// Levels are taken from the very edges of what's accepted, where a reading could step over one.
fn edge_cutoffs(swing: Swing) -> List<Cutoff> {
  var cutoffs: List<Cutoff> = [:max, :min]
  for edge in [swing.low + 0.01, swing.high - 0.01] {
    if Reflectance.of(edge) is some(level) { cutoffs.extend([:rise(level), :fall(level)]) }
  }

  cutoffs
}

test "on any stack, an accepted cutoff comes within one cycle of the signal" (
  glass: Glass,
  base: Base,
  material: Material,
  light: Wavelength,
) {
  layers = layers_of(base)
  swing = Coating { glass, layers }.stack().swing(material, light)

  // The fastest that this material can grow, which leaves the widest gaps between readings.
  gain: Gain = Nanometers.units(material.rate.units * 5 / 4 / 10)

  for cutoff in edge_cutoffs(swing) {
    var coating = Coating { glass, layers }
    coating.begin_layer(:by_signal(Step { material, wavelength: light, cutoff })) catch _ {
      continue
    }

    while coating.unfinished is not none { coating.grow(gain) }

    // A cycle is half a wave. A turning point that's too near the start to count adds a little.
    layer = coating.layers[layers.size]
    expect F64(layer.thickness) < 2.5 * quarter_wave(material, light)
    match cutoff {
      :max => expect swing.high - 0.005 <= layer.signal <= swing.high
      :min => expect swing.low <= layer.signal <= swing.low + 0.005
      :rise(level) => expect level <= layer.signal < level + 0.05
      :fall(level) => expect level - 0.05 < layer.signal <= level
      :hand => panic("it isn't one of the cutoffs")
    }
  }
}

fn ends_as_if_grown(base: Coating, instruction: Instruction) -> Bool {
  var quick = copy base
  quick.begin_layer(instruction) catch _ { return true }
  var slow = copy quick
  quick.grow_to_end()
  while slow.unfinished is not none { slow.grow(instruction.material().usual_gain()) }
  quick == slow
}

test "on any stack, growing a layer to its end at once is the same as taking every reading" (
  glass: Glass,
  base: Base,
  material: Material,
  wavelength: Wavelength,
  after: Turns,
) {
  coating = Coating { glass, layers: layers_of(base) }
  swing = coating.stack().swing(material, wavelength)
  for cutoff in edge_cutoffs(swing) {
    expect ends_as_if_grown(coating, :by_signal(Step { material, wavelength, cutoff, after }))
  }
}

test "on a faint signal or to the limit, growing a layer at once is the same as taking every reading" {
  sliver: Thickness = each(0.02, 0.05, 0.1, 0.3)
  coating = Coating { glass: :silica, layers: layers_of([(:mgf2, sliver)]) }
  expect ends_as_if_grown(coating, :by_thickness(:sio2, each<Target>(5, 150, 400, 1_000)))
  expect ends_as_if_grown(coating, :by_signal(Step {
    material: :mgf2,
    wavelength: 550,
    cutoff: :hand,
  }))
}

test "on any stack, an accepted cutoff with `after` comes within a cycle of that many turns" (
  glass: Glass,
  base: Base,
  material: Material,
  wavelength: Wavelength,
  after: Turns,
) {
  beneath = Coating { glass, layers: layers_of(base) }
  for cutoff in edge_cutoffs(beneath.stack().swing(material, wavelength)) {
    var coating = copy beneath
    coating.begin_layer(:by_signal(Step { material, wavelength, cutoff, after })) catch _ {
      continue
    }

    coating.grow_to_end()

    // The first turn may come at once, or be too slight to count.
    layer = coating.layers[base.size]
    quarters = F64(layer.thickness) / quarter_wave(material, wavelength)
    expect layer.ending is :signal and F64(after - 1) < quarters < F64(after) + 3.0
  }
}

// ## A fresh test glass

// A glass is swapped in before the layer begins, while it grows, both or neither.
data Laying { before: Glass?, material: Material, target: Target, meanwhile: Glass? }
type Layings = List<Laying> where it.size <= 5

// The model is a coating that never has a swap, and is replaced by a bare one instead.
test "each layer goes just as it would on lenses with only what was begun on its test glass" (
  glass: Glass,
  layings: Layings,
) {
  var coating = Coating(glass), model = Coating(glass), films = List<Film>()
  var fresh_glass: Glass? = none
  for laying in layings {
    if laying.before is some(bare) {
      coating.swap(bare)
      (model, fresh_glass) = (Coating(bare), bare)
    }

    instruction = Instruction.by_thickness(laying.material, laying.target)
    model.begin_layer(instruction) catch reason {
      expect coating.begin_layer(instruction) fails reason
      continue
    }

    coating.begin_layer(instruction)
    coating.grow(laying.material.usual_gain())
    if laying.meanwhile is some(bare) { coating.swap(bare) }
    coating.grow(laying.material.usual_gain())
    coating.grow_to_end()
    model.grow_to_end()

    expected = model.layers.last() else panic("it has ended")
    expect coating.layers.last() == Layer { ..expected, fresh_glass: fresh_glass.take() }
    films.push(Film { material: laying.material, thickness: expected.thickness })
    if laying.meanwhile is some(bare) { (model, fresh_glass) = (Coating(bare), bare) }
  }

  expect coating.stack() == Stack { glass, films }
}

test "a layer can't be moved to another test glass" {
  var earlier = Coating(:crown), moved = Coating(:crown)
  step = Step { material: :mgf2, wavelength: 550, cutoff: :hand }
  moved.swap(:flint)
  earlier.begin_layer(:by_signal(step))
  moved.begin_layer(:by_signal(step))
  if each(true, false) { moved.end_layer() }
  expect not moved.builds_on(earlier)
}
