// Works out what a recipe would lay, with every material at exactly its usual rate. It works on its
// own copy of the lenses, and never sees the chamber.
import ./coating { Coating, Layer }
import ./materials { Glass }
import ./recipes { Recipe, max_layers }
import ./refusal { Refusal }
import ./units { Nanometers, Thickness, max_thickness }

// A step is marginal if this error in the layer beneath would change its own by more than this.
const error_beneath: Nanometers = 0.2
const max_difference: Nanometers = 10

pub data Trial { lenses: Coating, recipe: Recipe }

// The first step that a trial can't get past. Steps are numbered from 1.
pub data Obstacle { step_number: Int, reason: Refusal }

pub fn Trial.outcome(self) -> Coating {
  // **Trials.** What's on the lenses stays as it is, and each step lays one layer, in order.
  claim if succeeds {
    before = @lenses.layers.size
    result.glass == @lenses.glass
      and result.unfinished is none
      and result.layers.size == before + @recipe.steps.size
      and result.layers[..before] == @lenses.layers[..]
      and every at, instruction in @recipe.steps {
        result.layers[before + at].step.carries_out(instruction)
      }
  }

  // A fresh test glass goes to the first step, and the rest stay on that glass.
  claim if succeeds {
    every at in 0..@recipe.steps.size {
      result.layers[@lenses.layers.size + at].fresh_glass
        == if at == 0 { @lenses.next_glass } else { none }
    }
  }

  // No marginal step gets through.
  claim if succeeds {
    every at in 1..@recipe.steps.size {
      if @recipe.steps[at] is :by_signal(_) {
        not is_marginal(result.glass, result.layers[..@lenses.layers.size + at + 1])
      }
    }
  }

  // The first step is never called marginal, and nor is one by thickness.
  claim if fails Obstacle { step_number, reason: :marginal } {
    2 <= step_number <= @recipe.steps.size and @recipe.steps[step_number - 1] is :by_signal(_)
  }

  var lenses = copy @lenses
  for at, instruction in @recipe.steps {
    invariant lenses.next_glass == if at == 0 { @lenses.next_glass } else { none }

    if instruction is :by_signal(step) and step.cutoff is :hand {
      fail Obstacle { step_number: at + 1, reason: :hand }
    }

    lenses.begin_layer(instruction) catch reason { fail Obstacle { step_number: at + 1, reason } }
    lenses.grow_to_end()

    // Two kinds of step are never marginal. The recipe's first step lies on the very same layers in
    // a run as it does here. A step by thickness is picked afresh for whatever lies beneath it.
    if at > 0 and instruction is :by_signal(_) and is_marginal(lenses.glass, lenses.layers) {
      fail Obstacle { step_number: at + 1, reason: :marginal }
    }
  }

  lenses
}

// Whether the last of these layers hangs on just where the one beneath it ended.
fn is_marginal(glass: Glass, layers: [Layer]) -> Bool {
  require 2 <= layers.size <= max_layers

  tried = layers[layers.size - 1].thickness
  for error in [error_beneath, -error_beneath] {
    thickness = thickness_with_error(glass, layers, error) else return true
    if (thickness - tried).abs() > max_difference { return true }
  }

  false
}

// How thick the last of these layers would come out at the usual rate, were the one beneath it
// thicker by `error`. Returns none if its step would then be refused.
fn thickness_with_error(glass: Glass, layers: [Layer], error: Nanometers) -> Thickness? {
  require 2 <= layers.size <= max_layers

  at = layers.size - 1
  var beneath: List<Layer> = copy layers[..at]
  beneath[at - 1].thickness = (beneath[at - 1].thickness + error).clamp(0, max_thickness)

  var lenses = Coating.with_layers(glass, beneath)
  if layers[at].fresh_glass is some(fresh) { lenses.swap(fresh) }
  lenses.begin_layer(:by_signal(layers[at].step)) catch _ { return none }
  lenses.grow_to_end()
  lenses.layers[at].thickness
}
