// Works the chamber's controls, either for the engineer or from a recipe. A recipe uses the same
// controls as the engineer does, so it meets the same interlocks.
import server/store
import ./chamber { Chamber, Jolt }
import ./coating { Coating }
import ./materials { Glass, Material }
import ./recipes { Instruction, Recipe, RecipeName, max_layers }
import ./refusal { Refusal }
import ./vessel { Valve }

// What the engineer can do by hand.
pub type Control =
  | set_valve(Valve)
  | heat(Material)
  | cool(Material)
  | load(Glass)
  | swap(Glass)
  | open(Instruction)
  | close
  | resume
  | end

pub type Progress =
  | running
  | paused
  | stuck(Refusal)  // The chamber refused the next step.

// A run has its own copy of the recipe. It doesn't count its steps, since the coating does.
pub data Run {
  name: RecipeName,
  recipe: Recipe,
  layers_before: Size,
  progress: Progress = :running,
}

pub type Controller { pub readonly chamber: Chamber = Chamber(), pub readonly run: Run? = none }
  // **Recipes.** The layers that have been begun since a run started are its first steps, in order.
  claim if @run is some(run) {
    @chamber.coating is some(coating) and run.is_followed_by(coating)
  }

  // There's room for all of its steps.
  claim if @run is some(run) { run.layers_before + run.recipe.steps.size <= 100 }

  // No control drops a run but ABORT.
  claim every method except [abort, tick] {
    if old @run is not none { @run is not none }
  }

  // A run keeps the recipe that it started with, and its place in the coating.
  claim every method {
    if old @run is some(was) and @run is some(run) {
      run.recipe == was.recipe and run.layers_before == was.layers_before
    }
  }

  // A run that's stuck stays so until it's aborted, or `operate` swaps the test glass.
  claim every method except [abort, operate, set_progress] {
    if old @run?.progress is some(:stuck(reason)) { @run?.progress == Progress.stuck(reason) }
  }

  // **Resuming.** Starting or aborting a run leaves the layers, and what the monitor has seen of
  // them, exactly as they were. The methods that are left out say what they do to a layer.
  claim every method except [operate, unload, tick] { @chamber.coating == old @chamber.coating }

  // Nothing but time changes the pressure or a temperature, so no interlock can be hurried.
  claim every method except [tick] { @chamber.vessel.reads_as(old @chamber.vessel) }

pub Controller is store.Row

pub fn Controller.new() -> Controller { Controller {} }

pub fn Controller.is_running(self) -> Bool {
  claim result == (@run?.progress is some(:running))

  @run is some(run) and run.progress is :running
}

// Whether the chamber has done all that it was told to.
pub fn Controller.is_settled(self) -> Bool { @chamber.is_settled() and not @is_running() }

pub fn Controller.steps_done(self, run: Run) -> Int {
  coating = @chamber.coating else panic("a run has lenses")
  coating.layers.size - run.layers_before
}

// ## By hand

pub fn Controller.operate(edit self, control: Control) {
  // A refused control changes nothing.
  claim if fails { self == old self }

  // **Vessel.** Unless a recipe is running, the vessel's controls are refused only by their
  // interlocks.
  claim if not (old self).is_running() {
    vessel = old @chamber.vessel
    match control {
      :set_valve(:venting) =>
        fails == vessel.sources.any(source => source.is_on or source.temperature > 100)
      :set_valve(_) | :cool(_) => succeeds
      :heat(_) => succeeds == (vessel.valve is not :venting and vessel.pressure <= 1)
      :load(_) | :swap(_) | :open(_) | :close | :resume | :end => true
    }
  }

  // Each control moves its own valve or heater, and no other.
  claim if succeeds {
    @chamber.vessel.valve
      == if control is :set_valve(valve) { valve } else { old @chamber.vessel.valve }
  }

  claim if succeeds {
    every at, material in Material.all {
      was_on = (old @chamber).vessel.sources[at].is_on
      @chamber.vessel.sources[at].is_on
        == (control == :heat(material) or (was_on and control != :cool(material)))
    }
  }

  // **Shutter.** The engineer can always stop the deposition.
  claim if control is :close {
    succeeds and @chamber.shutter is :closed and not @is_running()
  }

  // A layer goes on growing unless it's told to stop, or its own source is turned off.
  claim if old @chamber.shutter is :open and @chamber.shutter is not :open {
    control is :close | :end
      or (control is :cool(material) and @chamber.coating?.unfinished?.step.material == material)
  }

  // A shutter that has closed or tripped doesn't open unless it's asked to.
  claim if old @chamber.shutter is not :open and @chamber.shutter is :open {
    control is :open(_) | :resume
  }

  // **Resuming.** Only LOAD, SWAP, OPEN and END touch the coating, so no interruption does.
  claim if control is not (:load(_) | :swap(_) | :open(_) | :end) {
    @chamber.coating == old @chamber.coating
  }

  // SWAP only sets the next layer's test glass, and leaves an unfinished layer just as it was.
  claim if succeeds and control is :swap(glass) {
    old @chamber.coating is some(earlier)
      and @chamber.coating is some(later)
      and later.next_glass == glass
      and later.glass == earlier.glass
      and later.layers == earlier.layers
      and later.unfinished == earlier.unfinished
  }

  // An interrupted layer can always go on, once the vacuum and its source are back.
  claim if control is :resume and old @run is none {
    succeeds == (old @chamber).can_resume() and (fails or @chamber.shutter is :open)
  }

  // **Layers.** LOAD brings bare lenses, OPEN begins a layer on top, and END records it as it is.
  claim if succeeds and control is :load(glass) {
    old @chamber.coating is none
      and @chamber.coating is some(bare)
      and bare.glass == glass
      and bare.layers.is_empty()
      and bare.unfinished is none
      and bare.next_glass is none
  }

  claim if succeeds and control is :open(step) {
    old @chamber.coating is some(earlier)
      and @chamber.coating is some(later)
      and later.is_untouched_since(earlier)
      and earlier.unfinished is none
      and later.unfinished is some(top)
      and top.step.carries_out(step)
      and @chamber.shutter is :open
  }

  claim if succeeds and control is :end {
    old @chamber.coating is some(earlier)
      and @chamber.coating is some(later)
      and later.is_ended_by_hand(earlier)
  }

  // Unless a recipe is running, LOAD needs only an empty, vented chamber, and END only a layer.
  claim if control is :load(_) and not (old self).is_running() {
    succeeds == (old @chamber.coating is none and (old @chamber).vessel.is_vented())
  }

  claim if control is :end and not (old self).is_running() {
    succeeds == (old @chamber.coating?.unfinished is not none)
  }

  // SWAP then needs only lenses, at any pressure or temperature and with any layer or run.
  claim if control is :swap(_) and not (old self).is_running() {
    succeeds == (old @chamber.coating is not none)
  }

  // With room on the lenses and everything ready, a layer is refused only for its cutoff.
  claim if control is :open(step)
      and old @run is none
      and (old @chamber).can_begin(step.material()) {
    match step {
      :by_signal(given) => succeeds
        or (given.cutoff is not :hand and (fails Refusal.flat or fails Refusal.unreachable))
      :by_thickness(_, _) => succeeds or fails Refusal.flat
    }
  }

  // **Recipes.** A running one has the controls. It can always be paused, and then resumed.
  claim if (old self).is_running() { succeeds == (control is :close) }

  claim if control is :close and (old self).is_running() { @run?.progress is some(:paused) }

  claim if control is :resume and old @run?.progress is some(:paused) { succeeds and @is_running() }

  // A stuck one is paused by a swap, and by no other control. A swap does nothing else to a run.
  claim if old @run?.progress is some(:stuck(reason)) {
    @run?.progress == if control is :swap(_) { Progress.paused } else { Progress.stuck(reason) }
  }

  claim if control is :swap(_) and old @run?.progress is not some(:stuck(_)) { @run == old @run }

  if @is_running() and control is not :close { fail Refusal.running }
  match control {
    :set_valve(valve) => @chamber.set_valve(valve)
    :heat(material) => @chamber.heat(material)
    :cool(material) => @chamber.cool(material)
    :load(glass) => @chamber.load(glass)
    :swap(glass) => {
      @chamber.swap(glass)
      if @run?.progress is some(:stuck(_)) { @set_progress(:paused) }
    }
    :open(step) => {
      @check_no_run()
      @chamber.begin_layer(step)
    }
    :close => {
      @chamber.close_shutter()
      if @is_running() { @set_progress(:paused) }
    }
    :resume => match @run?.progress {
      none => @chamber.resume_layer()
      some(:stuck(reason)) => fail reason
      some(:paused | :running) => @set_progress(:running)
    }
    :end => @chamber.end_layer()
  }
}

pub fn Controller.unload(edit self) -> Coating {
  claim if succeeds {
    old @chamber.coating == some(result) and @chamber.coating is none
  }

  claim if fails { self == old self }

  // The lenses come out just when the chamber is vented, and no layer or run is unfinished.
  claim succeeds
    == (old @run is none
      and old @chamber.coating is some(lenses)
      and lenses.unfinished is none
      and (old @chamber).vessel.is_vented())

  @check_no_run()
  @chamber.unload()
}

// ## From a recipe

pub fn Controller.start(edit self, name: RecipeName, take recipe: Recipe) {
  claim if succeeds {
    @run is some(run) and run.recipe == old recipe and @steps_done(run) == 0
  }

  // A run starts on any lenses that have room for it, unless a layer or another run is unfinished.
  claim succeeds
    == (old @run is none
      and old @chamber.coating is some(lenses)
      and lenses.unfinished is none
      and lenses.layers.size + (old recipe).steps.size <= 100)
  claim if succeeds {
    @is_running() and @run?.layers_before == @chamber.coating?.layers.size
  }

  layers_before = @lenses_for(recipe).layers.size
  @run = Run { name, recipe, layers_before }
}

// The lenses that a run of this recipe would start from. It fails if one couldn't start.
pub fn Controller.lenses_for(self, recipe: Recipe) -> Coating {
  @check_no_run()
  coating = @chamber.loaded()
  if coating.unfinished is not none { fail Refusal.unfinished }
  if coating.layers.size + recipe.steps.size > max_layers { fail Refusal.too_many_layers }
  coating
}

// Drops the rest of the recipe. An unfinished layer is left for the engineer.
pub fn Controller.abort(edit self) {
  claim fails == (old @run is none)
  claim if succeeds { @run is none and @chamber.shutter is :closed }
  claim @chamber.vessel == old @chamber.vessel

  if @run is none { fail Refusal.no_run }
  @chamber.close_shutter()
  @run = none
}

fn Controller.check_no_run(self) {
  match @run?.progress {
    none => {}
    some(:running) => fail Refusal.running
    some(:paused) => fail Refusal.paused
    some(:stuck(_)) => fail Refusal.stuck
  }
}

fn Controller.set_progress(edit self, progress: Progress) {
  edit run = @run else panic("there's a run")
  run.progress = progress
}

// Lets a tenth of a second pass.
pub fn Controller.tick(edit self, jolt: Jolt) {
  // A run ends by itself only once all of its layers are finished and the lenses can come out.
  claim if old @run is some(run) and @run is none {
    @chamber.coating is some(coating)
      and coating.layers.size == run.layers_before + run.recipe.steps.size
      and run.is_followed_by(coating)
      and @chamber.vessel.is_vented()
  }

  // It stops short only at a step that couldn't be cut off, and then with every source off.
  claim if (old self).is_running() and @run is some(run) and not @is_running() {
    run.progress is :stuck(:flat | :unreachable)
      and @chamber.shutter is not :open
      and every source in @chamber.vessel.sources { not source.is_on }
  }

  // Until then, each tick brings its end nearer, so it never stalls or goes round in circles.
  claim if (old self).is_running() and @is_running() { @work_left() < (old self).work_left() }

  // **Cutoff.** With a recipe or without, a layer grows only through an open shutter and a good
  // vacuum, and ends only at the first reading that meets its cutoff, or else at 5,000 nm.
  claim if old @chamber.coating is some(earlier) {
    is_depositing = old @chamber.shutter is :open and @chamber.vessel.pressure <= 0.005
    @chamber.coating is some(later)
      and if is_depositing {
        later.has_grown_from(earlier)
      } else {
        later.is_untouched_since(earlier)
      }
  }

  claim if old @chamber.coating is none { @chamber.coating is none }

  // Only a running recipe opens a shutter by itself.
  claim if old @chamber.shutter is not :open and @chamber.shutter is :open {
    old @run?.progress is some(:running)
  }

  // Nor does anything else move the valve or a heater, so a paused run leaves them to the engineer.
  claim if not (old self).is_running() {
    @chamber.vessel.valve == old @chamber.vessel.valve
      and every at, source in @chamber.vessel.sources {
        source.is_on == (old @chamber).vessel.sources[at].is_on
      }
  }

  // A recipe never holds a layer up.
  claim if old @chamber.shutter is :open and @chamber.vessel.pressure <= 0.005 {
    @chamber.shutter is :open or @chamber.coating?.layers != old @chamber.coating?.layers
  }

  @chamber.tick(jolt)
  run = @run else return
  if run.progress is not :running { return }

  next = run.recipe.steps.get(@steps_done(run))
  steer(edit @chamber, next) catch reason {
    cool_all_but(edit @chamber, none)
    return @set_progress(:stuck(reason))
  }

  if next is none and @chamber.vessel.is_vented() { @run = none }
}

// Does whatever brings this step nearer, from any state that the engineer left the chamber in. With
// no step left, it heads for a vented chamber.
fn steer(edit chamber: Chamber, next: Instruction?) {
  // It may begin a layer, but only the signal ends one.
  claim if old chamber.coating is some(earlier) {
    chamber.coating is some(later) and later.is_untouched_since(earlier)
  }

  cool_all_but(edit chamber, next?.material())
  step = next else {
    if not chamber.vessel.has_hot_source() { chamber.set_valve(:venting) }
    return
  }

  chamber.set_valve(:pumping)
  if chamber.vessel.can_heat() { chamber.heat(step.material()) }

  is_ready = chamber.vessel.has_good_vacuum() and chamber.vessel.is_evaporating(step.material())
  if chamber.shutter is :open or not is_ready { return }
  if chamber.coating?.unfinished is none {
    chamber.begin_layer(step)
  } else {
    chamber.resume_layer()
  }
}

fn cool_all_but(edit chamber: Chamber, kept: Material?) {
  claim chamber.vessel.reads_as(old chamber.vessel)
    and chamber.vessel.valve == old chamber.vessel.valve
  claim every at, material in Material.all {
    chamber.vessel.sources[at].is_on
      == (kept == material and (old chamber).vessel.sources[at].is_on)
  }

  for material in Material.all {
    if kept != material { chamber.cool(material) }
  }
}

// ## Terms for claims

// Whether the layers that have been begun since this run started are its first steps, in order.
// Saved data is also tested against this when it's opened, as it is against any claim on a type.
spec fn Run.is_followed_by(self, coating: Coating) -> Bool {
  done = coating.layers.size - @layers_before
  0 <= done <= @recipe.steps.size
    and (every at in 0..done {
      coating.layers[@layers_before + at].step.carries_out(@recipe.steps[at])
    })
    and match coating.unfinished {
      some(top) => @recipe.steps.get(done) is some(next) and top.step.carries_out(next)
      none => true
    }
}

// How far a run is from its end, with what matters most first. No part is ever negative, so this
// can't go on falling forever.
spec fn Controller.work_left(self) -> (Int, Int, Int, Int, Int, Int, Int) {
  claim result.0 >= 0 and result.1 >= 0 and result.2 >= 0 and result.3 >= 0
  claim result.4 >= 0 and result.5 >= 0 and result.6 >= 0

  run = @run else return (0, 0, 0, 0, 0, 0, 0)
  coating = @chamber.coating else return (0, 0, 0, 0, 0, 0, 0)
  vessel = @chamber.vessel
  done = coating.layers.size - run.layers_before
  step = run.recipe.steps.get(done)
    else return (
      0,
      vessel.sources.count(source => source.is_on),
      vessel.sources.sum(source => max(source.temperature - 100, 0)),
      one_unless(vessel.valve is :venting),
      (101_325 - vessel.pressure).units,
      0,
      0,
    )

  source = vessel.sources[Int(step.material())]
  (
    run.recipe.steps.size - done,
    (5_000 - (coating.unfinished?.thickness else 0)).units,
    one_unless(vessel.valve is :pumping),
    max(vessel.pressure - 0.005, 0).units,
    one_unless(source.is_on),
    (step.material().working_temperature - source.temperature).abs(),
    one_unless(@chamber.shutter is :open),
  )
}

spec fn one_unless(is_done: Bool) -> Int {
  if is_done { 0 } else { 1 }
}
