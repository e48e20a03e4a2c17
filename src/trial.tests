import ./controller { Controller }
import ./materials { Glass, Material }
import ./recipes { Instruction, Step, Target, Turns }
import ./units { Reflectance, Wavelength }

// Runs the recipe in the real chamber, tick by tick. With no jolts, the rate never drifts.
fn run_steadily(edit controller: Controller, recipe: Recipe) {
  controller.start("steady", recipe)
  while controller.is_running() { controller.tick(0) }
}

// Most levels from 0 to 100 are unreachable, so these are kept to where the signal usually is.
type Level = Reflectance where 2 <= it <= 12

type Choice =
  | peak(Wavelength, Turns)
  | trough(Wavelength, Turns)
  | rise(Wavelength, Turns, Level)
  | fall(Wavelength, Turns, Level)
  | thickness(Target)

type Choices = List<(Material, Choice)> where 1 <= it.size <= 4

fn instruction_for(material: Material, choice: Choice) -> Instruction {
  :by_signal(match choice {
    :peak(wavelength, after) => Step { material, wavelength, cutoff: :max, after }
    :trough(wavelength, after) => Step { material, wavelength, cutoff: :min, after }
    :rise(wavelength, after, level) => Step { material, wavelength, cutoff: :rise(level), after }
    :fall(wavelength, after, level) => Step { material, wavelength, cutoff: :fall(level), after }
    :thickness(target) => return :by_thickness(material, target)
  })
}

test "a trial gives exactly what a run at the usual rates does, and sticks where that does" (
  glass: Glass,
  test_glass: Glass?,
  choices: Choices,
) {
  set_time_limit(120s)
  recipe = Recipe { steps: choices.map(((material, choice)) => instruction_for(material, choice)) }
  var controller = Controller(), lenses = Coating(glass)
  controller.operate(:load(glass))
  if test_glass is some(fresh) {
    controller.operate(:swap(fresh))
    lenses.swap(fresh)
  }

  run_steadily(edit controller, recipe)

  (trial, real) = (Trial { lenses, recipe }, controller.chamber.loaded())
  if controller.run?.progress is some(:stuck(reason)) {
    expect trial.outcome() fails Obstacle { step_number: real.layers.size + 1, reason }
  } else {
    expect trial.outcome() == real
  }
}
