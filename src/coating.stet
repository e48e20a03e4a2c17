// What has been deposited on one batch of lenses, and on which test glass. The first test glass is
// of the lenses' own glass, and each one gets the layers that are begun on it.
import server/store
import ./materials { Gain, Glass }
import ./monitor { Monitor }
import ./optics { Film, Stack }
import ./picker
import ./recipes { Instruction, Step, max_layers }
import ./refusal { Refusal }
import ./units { Nanometers, Reflectance, Thickness, max_thickness }

// What ended a layer: its signal, the engineer, or the limit on its thickness.
pub type Ending = signal | hand | limit

pub data Layer {
  step: Step,
  thickness: Thickness,
  signal: Reflectance,
  ending: Ending,
  fresh_glass: Glass? = none,  // The test glass, if this is the first layer on it since a swap.
}

// A layer that's growing, or has been interrupted.
pub data Unfinished {
  step: Step,
  thickness: Thickness,
  monitor: Monitor,
  fresh_glass: Glass? = none,
}

// Claims spell a film out instead of calling these, so that a slip here is caught.
fn Layer.film(self) -> Film { Film { material: @step.material, thickness: @thickness } }
fn Unfinished.film(self) -> Film { Film { material: @step.material, thickness: @thickness } }

pub type Coating {
  pub readonly glass: Glass,
  pub readonly layers: List<Layer> = [],  // The first is on the glass.
  pub readonly unfinished: Unfinished? = none,
  pub readonly next_glass: Glass? = none,  // A fresh test glass on which no layer has been begun.
}
  claim @layers.size + (if @unfinished is none { 0 } else { 1 }) <= max_layers

  // **Order.** Nothing that has been deposited is ever moved, thinned or lost.
  claim every method { @builds_on(old self) }

  // **Swaps.** A fresh test glass goes to the next layer that begins, and nothing else brings one.
  claim every method except [swap] { @has_no_swap_since(old self) }

pub Coating is store.Row

pub fn Coating.new(glass: Glass) -> Coating { Coating { glass } }

// Lenses that a trial imagines, with these layers already on them.
pub fn Coating.with_layers(glass: Glass, take layers: List<Layer>) -> Coating {
  require layers.size <= max_layers

  Coating { glass, layers }
}

// Whether this could have come from `earlier` by depositing more. Claims use it, but it's an
// ordinary function because `State.rules` also runs it at every save.
pub fn Coating.builds_on(self, earlier: Coating) -> Bool {
  count = earlier.layers.size
  if @glass != earlier.glass or @layers.size < count { return false }
  if @layers[..count] != earlier.layers[..] { return false }

  top = earlier.unfinished else return true
  if @layers.get(count) is some(layer) {
    return layer.step == top.step
      and layer.fresh_glass == top.fresh_glass
      and layer.thickness >= top.thickness
  }

  @unfinished is some(layer)
    and layer.step == top.step
    and layer.fresh_glass == top.fresh_glass
    and layer.thickness >= top.thickness
}

// Everything that's on the lenses, including an unfinished layer.
pub fn Coating.stack(self) -> Stack {
  claim result.glass == @glass
  claim result.films.size == @layers.size + (if @unfinished is none { 0 } else { 1 })
  claim every at, layer in @layers {
    result.films[at] == Film { material: layer.step.material, thickness: layer.thickness }
  }

  claim if @unfinished is some(top) {
    result.films[@layers.size] == Film { material: top.step.material, thickness: top.thickness }
  }

  var films = films_of(@layers)
  if @unfinished is some(top) { films.push(top.film()) }
  Stack { glass: @glass, films }
}

fn films_of(layers: [Layer]) -> List<Film> { layers.map(layer => layer.film()) }

// ## The test glass

// An unfinished layer is watched to its end on the glass that it began on, since its cutoff would
// mean nothing on another. So the fresh glass is first used by the next layer.
pub fn Coating.swap(edit self, glass: Glass) { @next_glass = glass }

// The glass of the latest swap, if there has been one.
pub fn Coating.last_swap(self) -> Glass? {
  @next_glass
    else @unfinished?.fresh_glass
    else @layers.last_where(layer => layer.fresh_glass is not none)?.fresh_glass
}

// The test glass that the unfinished layer is watched on, or else that the next one will be, with
// the finished layers that are on it.
fn Coating.beneath(self) -> Stack {
  // **Swaps.** It has the layers since the last one that was begun on a fresh glass, and no others.
  claim 0 <= result.films.size <= @layers.size
  claim @is_first_on(result.glass, @layers.size - result.films.size)
  claim every at, film in result.films {
    layer = @layers[@layers.size - result.films.size + at]
    film == Film { material: layer.step.material, thickness: layer.thickness }
  }

  fresh_glass = if @unfinished is some(top) { top.fresh_glass } else { @next_glass }
  if fresh_glass is some(glass) { return Stack { glass, films: [] } }

  for first, layer in reverse @layers {
    if layer.fresh_glass is some(glass) {
      return Stack { glass, films: films_of(@layers[first..]) }
    }
  }

  Stack { glass: @glass, films: films_of(@layers) }
}

// ## Layers

pub fn Coating.begin_layer(edit self, instruction: Instruction) {
  claim @layers == old @layers
  claim if fails { @unfinished == old @unfinished }
  claim if succeeds {
    old @unfinished is none
      and @unfinished is some(top)
      and top.step.carries_out(instruction)
      and top.thickness == 0
  }

  // **Thickness.** The pick is made for what's really on the test glass.
  claim if succeeds and instruction is :by_thickness(material, target) {
    @unfinished?.step == picker.pick((old self).beneath(), material, target)
  }

  claim if fails Refusal.flat and instruction is :by_thickness(material, target) {
    picker.pick((old self).beneath(), material, target) is none
  }

  // The monitor starts afresh, from the reflection of the layers beneath.
  claim if succeeds { @has_just_begun() }

  if @unfinished is not none { fail Refusal.unfinished }
  if @layers.size >= max_layers { fail Refusal.too_many_layers }

  beneath = @beneath()
  step = step_for(instruction, beneath)
  @unfinished = Unfinished {
    step,
    thickness: 0,
    monitor: Monitor(beneath.reflectance(step.wavelength)),
    fresh_glass: @next_glass.take(),
  }
}

fn step_for(instruction: Instruction, beneath: Stack) -> Step {
  match instruction {
    :by_signal(step) => {
      monitor.check_reachable(step.cutoff, beneath.swing(step.material, step.wavelength))
      step
    }
    :by_thickness(material, target) => picker.pick(beneath, material, target) else fail Refusal.flat
  }
}

// Thickens the unfinished layer, takes a reading, and ends the layer if that's its signal.
pub fn Coating.grow(edit self, gain: Gain) {
  require @unfinished is not none

  // **Resuming.** A layer grows on from the thickness that it had, and is recorded at the top.
  claim if old @unfinished is some(was) {
    thickness = min(was.thickness + gain, 5_000)
    match @unfinished {
      some(top) => @layers == old @layers and top.step == was.step and top.thickness == thickness
      none => @has_added(old @layers, was.step, thickness)
    }
  }

  // **Cutoff.** It ends at the reading that the monitor calls for, and otherwise only at the limit.
  claim if old @unfinished is some(was) {
    match @unfinished {
      some(top) => not was.monitor.is_due(was.step, top.monitor.latest)
      none => @layers.last() is some(layer)
        and (was.monitor.is_due(was.step, layer.signal) or layer.thickness == 5_000)
    }
  }

  // That reading is the test glass's reflection as it now stands, and the monitor keeps it.
  claim if old @unfinished is some(was)
      and (old self).signal_at(min(was.thickness + gain, 5_000)) is some(signal) {
    match @unfinished {
      some(top) => top.monitor.follows(was.monitor, signal)
      none => @layers.last() is some(layer) and layer.signal == signal
    }
  }

  // What the chamber and the controller claim of a tick follows from this.
  claim if old @unfinished is some(was) and was.step.material.may_gain(gain) {
    @has_grown_from(old self)
  }

  var stack = @beneath()
  edit top = @unfinished else panic("a layer has begun")
  top.thickness = min(top.thickness + gain, max_thickness)
  stack.films.push(top.film())
  @take_reading(stack.reflectance(top.step.wavelength))
}

// Does what `grow` would at exactly the usual rate, until the layer ends. This is for trials, which
// can't afford to take every reading.
pub fn Coating.grow_to_end(edit self) {
  require @unfinished is not none

  claim @unfinished is none
  claim old @unfinished is some(was)
    and @layers.last() is some(layer)
    and @has_added(old @layers, was.step, layer.thickness)

  step = @unfinished?.step else panic("a layer has begun")
  trace = @beneath().trace(step.material, step.wavelength)
  (gain, turning_points) = (step.material.usual_gain(), trace.turning_points(max_thickness))

  // While the signal moves one way, a reading that shows nothing means that those before it would
  // have shown nothing either. So this takes many ticks at once, and fewer as an event gets near.
  var ticks = 1
  loop {
    invariant ticks >= 1 and @layers == old @layers and @unfinished?.step == step

    edit top = @unfinished else panic("the layer hasn't ended")
    thickness = min(top.thickness + ticks * gain, max_thickness)
    signal = trace.at(thickness)
    may_skip_an_event = ticks > 1
      and (top.monitor.is_due(step, signal)
        or top.monitor.turn_at(signal) is not none
        or turning_points.any(point => top.thickness <= point <= thickness))
    if may_skip_an_event {
      ticks /= 2
      continue
    }

    top.thickness = thickness
    @take_reading(signal)
    if @unfinished is none { return }
    ticks *= 2
  }
}

// Records the signal at the layer's new thickness, and ends the layer if that meets its cutoff, or
// else if the layer is at the limit.
fn Coating.take_reading(edit self, signal: Reflectance) {
  edit top = @unfinished else panic("a layer has begun")
  is_due = top.monitor.is_due(top.step, signal)
  top.monitor.record(signal)
  if is_due { @finish(:signal) } else if top.thickness == max_thickness { @finish(:limit) }
}

pub fn Coating.end_layer(edit self) {
  claim fails == (old @unfinished is none)
  claim @unfinished is none
  claim if old @unfinished is some(was) {
    @has_added(old @layers, was.step, was.thickness)
  } else {
    @layers == old @layers
  }

  claim if succeeds { @is_ended_by_hand(old self) }

  if @unfinished is none { fail Refusal.no_layer }
  @finish(:hand)
}

fn Coating.finish(edit self, ending: Ending) {
  top = @unfinished.take() else panic("a layer has begun")
  @layers.push(Layer {
    step: top.step,
    thickness: top.thickness,
    signal: top.monitor.latest,
    ending,
    fresh_glass: top.fresh_glass,
  })
}

// ## Terms for claims

// Whether this is `earlier` after one tick under an open shutter. The layer has grown at its rate,
// and has ended if and only if its new reading met the cutoff or it got to 5,000 nm.
pub spec fn Coating.has_grown_from(self, earlier: Coating) -> Bool {
  was = earlier.unfinished else return false
  if not @has_no_swap_since(earlier) { return false }
  if @layers == earlier.layers {
    top = @unfinished else return false
    signal = top.monitor.latest
    return top.step == was.step
      and earlier.may_read(top.thickness, signal)
      and top.monitor.follows(was.monitor, signal)
      and not was.monitor.is_due(was.step, signal)
      and top.thickness < 5_000
  }

  layer = @layers.last() else return false
  is_due = was.monitor.is_due(was.step, layer.signal)
  @has_added(earlier.layers, was.step, layer.thickness)
    and earlier.may_read(layer.thickness, layer.signal)
    and (if is_due { layer.ending is :signal } else { layer.ending is :limit })
    and (is_due or layer.thickness == 5_000)
    and (@unfinished is none or @has_just_begun())
}

// Whether this is `earlier` with its unfinished layer recorded just as it stood.
pub spec fn Coating.is_ended_by_hand(self, earlier: Coating) -> Bool {
  was = earlier.unfinished else return false
  layer = @layers.last() else return false
  @has_added(earlier.layers, was.step, was.thickness)
    and layer.signal == was.monitor.latest
    and layer.ending is :hand
    and @unfinished is none
    and @has_no_swap_since(earlier)
}

// Whether all that `earlier` had is exactly as it was, including what the monitor had seen.
pub spec fn Coating.is_untouched_since(self, earlier: Coating) -> Bool {
  @layers == earlier.layers
    and (@unfinished == earlier.unfinished or (earlier.unfinished is none and @has_just_begun()))
    and @has_no_swap_since(earlier)
}

// Whether the next layer's test glass is as it was, unless that layer has now been begun on it.
spec fn Coating.has_no_swap_since(self, earlier: Coating) -> Bool {
  if @layers_begun() == earlier.layers_begun() { return @next_glass == earlier.next_glass }
  @layers_begun() == earlier.layers_begun() + 1
    and @unfinished is some(top)
    and top.fresh_glass == earlier.next_glass
    and @next_glass is none
}

spec fn Coating.layers_begun(self) -> Int {
  @layers.size + (if @unfinished is none { 0 } else { 1 })
}

// Whether the unfinished layer, or else the next one, is on a test glass of this kind whose first
// layer is at `first`.
spec fn Coating.is_first_on(self, glass: Glass, first: Int) -> Bool {
  (every later in first + 1..=@layers.size { @fresh_glass_at(later) is none })
    and match @fresh_glass_at(first) {
      some(fresh) => glass == fresh
      none => first == 0 and glass == @glass
    }
}

// Just past the finished layers is the unfinished one, or else the next.
spec fn Coating.fresh_glass_at(self, at: Int) -> Glass? {
  if @layers.get(at) is some(layer) { return layer.fresh_glass }
  if @unfinished is some(top) { top.fresh_glass } else { @next_glass }
}

// Whether the unfinished layer has no thickness yet, and its monitor has seen only what's beneath.
pub spec fn Coating.has_just_begun(self) -> Bool {
  @unfinished is some(top)
    and top.thickness == 0
    and @signal_beneath() is some(signal)
    and top.monitor.has_only_read(signal)
}

// Whether the unfinished layer could be this thick a tick from now, and would then give this
// signal.
spec fn Coating.may_read(self, thickness: Thickness, signal: Reflectance) -> Bool {
  top = @unfinished else return false
  (material, gain) = (top.step.material, thickness - top.thickness)
  is_last_sliver = thickness == 5_000 and 10 * gain <= material.rate
  (material.may_gain(gain) or is_last_sliver) and @signal_at(thickness) == signal
}

spec fn Coating.signal_at(self, thickness: Thickness) -> Reflectance? {
  top = try @unfinished
  var stack = @beneath()
  stack.films.push(Film { material: top.step.material, thickness })
  stack.reflectance(top.step.wavelength)
}

spec fn Coating.signal_beneath(self) -> Reflectance? {
  top = try @unfinished
  @beneath().reflectance(top.step.wavelength)
}

spec fn Coating.has_added(self, earlier: [Layer], step: Step, thickness: Nanometers) -> Bool {
  @layers.last() is some(layer)
    and @layers == earlier + [layer]
    and layer.step == step
    and layer.thickness == thickness
}
