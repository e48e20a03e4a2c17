// Works the chamber's controls, either for the engineer or from a recipe. A recipe uses the same
// controls as the engineer does, so it meets the same interlocks.
import server/store
import ./chamber { Chamber, Jolt }
import ./coating { Coating }
import ./materials { Glass, Material }
import ./recipes { Recipe, RecipeName, Step, max_layers }
import ./refusal { Refusal }
import ./vessel { Valve }

// What the engineer can do by hand.
pub type Control =
  | set_valve(Valve)
  | heat(Material)
  | cool(Material)
  | load(Glass)
  | open(Step)
  | close
  | resume
  | end

pub type Progress =
  | running
  | paused
  | stuck(Refusal)  // The chamber refused the next step.

// A run has its own copy of the recipe. It doesn't count its steps, since the coating does.
pub data Run {
  name: RecipeName,
  recipe: Recipe,
  layers_before: Size,
  progress: Progress = :running,
}

pub type Controller { pub readonly chamber: Chamber = Chamber(), pub readonly run: Run? = none }
  // **Recipes.** The layers that have been begun since a run started are its first steps, in order.
  claim if @run is some(run) {
    @chamber.coating is some(coating) and run.is_followed_by(coating)
  }

  // A run keeps the recipe that it started with, and its place in the coating.
  claim every method {
    if old @run is some(was) and @run is some(run) {
      run.recipe == was.recipe and run.layers_before == was.layers_before
    }
  }

  // A run that's stuck stays so until it's aborted.
  claim every method except [abort, set_progress] {
    if old @run?.progress is some(:stuck(reason)) { @run?.progress == Progress.stuck(reason) }
  }

  // **Resuming.** Starting or aborting a run leaves the layers, and what the monitor has seen of
  // them, exactly as they were. The methods that are left out say what they do to a layer.
  claim every method except [operate, unload, tick] { @chamber.coating == old @chamber.coating }

  // Nothing but time changes the pressure or a temperature, so no interlock can be hurried.
  claim every method except [tick] { @chamber.vessel.reads_as(old @chamber.vessel) }

pub Controller is store.Row

// Only claims use this.
fn Run.is_followed_by(self, coating: Coating) -> Bool {
  done = coating.layers.size - @layers_before
  0 <= done <= @recipe.steps.size
    and (every at in 0..done {
      coating.layers[@layers_before + at].step == @recipe.steps[at]
    })
    and (coating.unfinished is none or coating.unfinished?.step == @recipe.steps.get(done))
}

pub fn Controller.new() -> Controller { Controller {} }

pub fn Controller.is_running(self) -> Bool { @run is some(run) and run.progress is :running }

// Whether the chamber has done all that it was told to.
pub fn Controller.is_settled(self) -> Bool { @chamber.is_settled() and not @is_running() }

pub fn Controller.steps_done(self, run: Run) -> Int {
  coating = @chamber.coating else panic("a run has lenses")
  coating.layers.size - run.layers_before
}

// ## By hand

pub fn Controller.operate(edit self, control: Control) {
  // The engineer can always stop the deposition.
  claim if control is :close {
    succeeds and @chamber.shutter is :closed and not @is_running()
  }

  // A refused control changes nothing.
  claim if fails { self == old self }

  // **Resuming.** Only these three touch the coating, so no interruption does.
  claim if control is not (:load(_) | :open(_) | :end) { @chamber.coating == old @chamber.coating }

  claim if succeeds and control is :load(glass) {
    old @chamber.coating is none
      and @chamber.coating is some(bare)
      and bare.glass == glass
      and bare.layers.is_empty()
      and bare.unfinished is none
  }

  claim if succeeds and control is :open(step) {
    old @chamber.coating is some(earlier)
      and @chamber.coating is some(later)
      and later.is_untouched_since(earlier)
      and earlier.unfinished is none
      and later.unfinished?.step == step
      and @chamber.shutter is :open
  }

  claim if succeeds and control is :end {
    old @chamber.coating is some(earlier)
      and @chamber.coating is some(later)
      and later.is_ended_by_hand(earlier)
  }

  // An interrupted layer can always go on, once the vacuum and its source are back.
  claim if control is :resume and old @run is none {
    succeeds == (old @chamber).can_resume() and (fails or @chamber.shutter is :open)
  }

  // A shutter that has closed or tripped doesn't open unless it's asked to.
  claim if old @chamber.shutter is not :open and @chamber.shutter is :open {
    control is :open(_) | :resume
  }

  if @is_running() and control is not :close { fail Refusal.running }
  match control {
    :set_valve(valve) => @chamber.set_valve(valve)
    :heat(material) => @chamber.heat(material)
    :cool(material) => @chamber.cool(material)
    :load(glass) => @chamber.load(glass)
    :open(step) => {
      @check_no_run()
      @chamber.begin_layer(step)
    }
    :close => {
      @chamber.close_shutter()
      if @is_running() { @set_progress(:paused) }
    }
    :resume => match @run?.progress {
      none => @chamber.resume_layer()
      some(:stuck(reason)) => fail reason
      some(:paused | :running) => @set_progress(:running)
    }
    :end => @chamber.end_layer()
  }
}

pub fn Controller.unload(edit self) -> Coating {
  claim if succeeds {
    old @chamber.coating == some(result) and @chamber.coating is none
  }

  claim if fails { self == old self }

  @check_no_run()
  @chamber.unload()
}

// ## From a recipe

pub fn Controller.start(edit self, name: RecipeName, take recipe: Recipe) {
  claim if succeeds {
    @run is some(run) and run.recipe == old recipe and @steps_done(run) == 0
  }

  @check_no_run()
  coating = @chamber.loaded()
  if coating.unfinished is not none { fail Refusal.unfinished }
  if coating.layers.size + recipe.steps.size > max_layers { fail Refusal.too_many_layers }
  @run = Run { name, recipe, layers_before: coating.layers.size }
}

// Drops the rest of the recipe. An unfinished layer is left for the engineer.
pub fn Controller.abort(edit self) {
  claim fails == (old @run is none)
  claim if succeeds { @run is none and @chamber.shutter is :closed }
  claim @chamber.vessel == old @chamber.vessel

  if @run is none { fail Refusal.no_run }
  @chamber.close_shutter()
  @run = none
}

fn Controller.check_no_run(self) {
  if @run is not none {
    fail if @is_running() { Refusal.running } else { Refusal.paused }
  }
}

fn Controller.set_progress(edit self, progress: Progress) {
  edit run = @run else panic("there's a run")
  run.progress = progress
}

// Lets a tenth of a second pass.
pub fn Controller.tick(edit self, jolt: Jolt) {
  // A run ends by itself only once all of its layers are finished and the lenses can come out.
  claim if old @run is some(run) and @run is none {
    @chamber.coating is some(coating)
      and coating.layers.size == run.layers_before + run.recipe.steps.size
      and run.is_followed_by(coating)
      and @chamber.vessel.is_vented()
  }

  // **Cutoff.** With a recipe or without, a layer grows only through an open shutter and a good
  // vacuum, and ends only at the first reading that meets its cutoff, or else at 5,000 nm.
  claim if old @chamber.coating is some(earlier) {
    is_depositing = old @chamber.shutter is :open and @chamber.vessel.pressure <= 0.005
    @chamber.coating is some(later)
      and if is_depositing {
        later.has_grown_from(earlier)
      } else {
        later.is_untouched_since(earlier)
      }
  }

  claim if old @chamber.coating is none { @chamber.coating is none }

  // Only a running recipe opens a shutter by itself.
  claim if old @chamber.shutter is not :open and @chamber.shutter is :open {
    old @run?.progress is some(:running)
  }

  // A recipe never holds a layer up.
  claim if old @chamber.shutter is :open and @chamber.vessel.pressure <= 0.005 {
    @chamber.shutter is :open or @chamber.coating?.layers != old @chamber.coating?.layers
  }

  @chamber.tick(jolt)
  run = @run else return
  if run.progress is not :running { return }

  next = run.recipe.steps.get(@steps_done(run))
  steer(edit @chamber, next) catch reason {
    cool_all_but(edit @chamber, none)
    return @set_progress(:stuck(reason))
  }

  if next is none and @chamber.vessel.is_vented() { @run = none }
}

// Does whatever brings this step nearer, from any state that the engineer left the chamber in. With
// no step left, it heads for a vented chamber.
fn steer(edit chamber: Chamber, next: Step?) {
  // It may begin a layer, but only the signal ends one.
  claim if old chamber.coating is some(earlier) {
    chamber.coating is some(later) and later.is_untouched_since(earlier)
  }

  cool_all_but(edit chamber, next?.material)
  step = next else {
    if not chamber.vessel.has_hot_source() { chamber.set_valve(:venting) }
    return
  }

  chamber.set_valve(:pumping)
  if chamber.vessel.can_heat() { chamber.heat(step.material) }

  is_ready = chamber.vessel.has_good_vacuum() and chamber.vessel.is_evaporating(step.material)
  if chamber.shutter is :open or not is_ready { return }
  if chamber.coating?.unfinished is none {
    chamber.begin_layer(step)
  } else {
    chamber.resume_layer()
  }
}

fn cool_all_but(edit chamber: Chamber, kept: Material?) {
  for material in Material.all {
    if kept != material { chamber.cool(material) }
  }
}
