import ./controller { Controller }
import ./materials { Glass, Material }
import ./monitor { Monitor }
import ./optics { Film, Stack }
import ./recipes { Cutoff, Instruction, Step, Target, Turns }
import ./units { Nanometers, Percent, Reflectance, Thickness, Wavelength }

// Runs the recipe in the real chamber, tick by tick. With no jolts, the rate never drifts.
fn run_steadily(edit controller: Controller, recipe: Recipe) {
  controller.start("steady", recipe)
  while controller.is_running() { controller.tick(0) }
}

// Most levels from 0 to 100 are unreachable, so these are kept to where the signal usually is.
type Level = Reflectance where 2 <= it <= 12

type Choice =
  | peak(Wavelength, Turns)
  | trough(Wavelength, Turns)
  | rise(Wavelength, Turns, Level)
  | fall(Wavelength, Turns, Level)
  | thickness(Target)

type Choices = List<(Material, Choice)> where 1 <= it.size <= 4

fn instruction_for(material: Material, choice: Choice) -> Instruction {
  :by_signal(match choice {
    :peak(wavelength, after) => Step { material, wavelength, cutoff: :max, after }
    :trough(wavelength, after) => Step { material, wavelength, cutoff: :min, after }
    :rise(wavelength, after, level) => Step { material, wavelength, cutoff: :rise(level), after }
    :fall(wavelength, after, level) => Step { material, wavelength, cutoff: :fall(level), after }
    :thickness(target) => return :by_thickness(material, target)
  })
}

// How thick a step's layer comes out at the usual rate, taking every reading. It's none if the step
// is refused.
fn thickness_on(beneath: Stack, step: Step) -> Thickness? {
  monitor.check_reachable(step.cutoff, beneath.swing(step.material, step.wavelength)) catch _ {
    return none
  }

  trace = beneath.trace(step.material, step.wavelength)
  var readings = Monitor(trace.at(0)), thickness: Thickness = 0
  loop {
    thickness += step.material.usual_gain()
    signal = trace.at(thickness)
    if readings.is_due(step, signal) { return thickness }
    readings.record(signal)
  }
}

// The number of the first marginal step among the layers of a run on one test glass.
fn first_marginal(test_glass: Glass, run: Coating) -> Int? {
  errors: List<Nanometers> = [0.2, -0.2]
  for at, layer in run.layers {
    if at == 0 or layer.step.target is not none { continue }
    for error in errors {
      var films: List<Film> = copy run.stack().films[..at]
      films[at - 1].thickness = max(films[at - 1].thickness + error, 0)
      other = thickness_on(Stack { glass: test_glass, films }, layer.step) else return at + 1
      if (other - layer.thickness).abs() > 10 { return at + 1 }
    }
  }

  none
}

// A trial has to stop at a run's first marginal step, or else where the run sticks, and otherwise
// give just what the run lays.
fn check_trial(glass: Glass, test_glass: Glass?, recipe: Recipe) {
  var controller = Controller(), lenses = Coating(glass)
  controller.operate(:load(glass))
  if test_glass is some(fresh) {
    controller.operate(:swap(fresh))
    lenses.swap(fresh)
  }

  run_steadily(edit controller, recipe)

  (trial, real) = (Trial { lenses, recipe }, controller.chamber.loaded())
  if first_marginal(test_glass else glass, real) is some(step_number) {
    expect trial.outcome() fails Obstacle { step_number, reason: :marginal }
  } else if controller.run?.progress is some(:stuck(reason)) {
    expect trial.outcome() fails Obstacle { step_number: real.layers.size + 1, reason }
  } else {
    expect trial.outcome() == real
  }
}

test "a trial gives exactly what a run at the usual rates does, unless a step is marginal" (
  glass: Glass,
  test_glass: Glass?,
  choices: Choices,
) {
  set_time_limit(120s)
  recipe = Recipe { steps: choices.map(((material, choice)) => instruction_for(material, choice)) }
  check_trial(glass, test_glass, recipe)
}

fn by_signal(material: Material, wavelength: Wavelength, cutoff: Cutoff) -> Instruction {
  :by_signal(Step { material, wavelength, cutoff })
}

// Few random steps are marginal. Most that are begin near a turning point of their own signal.
test "a trial matches its run or is marginal, for a turn watched near the wavelength beneath" {
  set_time_limit(120s)
  first = by_signal(each<Material>(:mgf2, :tio2), 520, each<Cutoff>(:max, :min))
  second = by_signal(each<Material>(:sio2, :tio2), 490 + 2 * each(0..=30), each<Cutoff>(:max, :min))
  check_trial(:silica, none, Recipe { steps: [first, second] })
}

// Such a level is passed at once, or else only a whole cycle later.
test "a trial matches its run or is marginal, for a level that's near where its signal starts" {
  level = Reflectance.of(Percent.units(64_000 + 200 * each(0..=30))) else panic("it's about 7%")
  recipe = Recipe {
    steps: [by_signal(:tio2, 550, :rise(6.7)), by_signal(:zro2, 550, :rise(level))],
  }

  check_trial(:crown, none, recipe)
}

test "a trial matches its run or is marginal, over a layer that's under 0.2 nm thick" {
  level = Reflectance.of(Percent.units(34_913 + each(0..=10))) else panic("it's about 3.5%")
  top = by_signal(each(Material.all), 550, each<Cutoff>(:max, :min))
  check_trial(:silica, none, Recipe { steps: [by_signal(:tio2, 550, :rise(level)), top] })
}
