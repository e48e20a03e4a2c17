// An engineer who does things at random, checked against a gauge that counts what was deposited.
import ../materials { Glass }
import ../optics { Film, Stack }
import ../state { State }
import ./helpers { pass, send, send_all, state_with }

type Used = mgf2 | tio2

type Action =
  | pump
  | seal
  | vent
  | heat(Used)
  | cool(Used)
  | swap(Glass)
  | open(Used)
  | open_by_thickness(Used)
  | close
  | resume
  | end
  | run
  | run_design
  | abort
  | pass(u8)

type Actions = List<Action> where it.size <= 30

// Returns the line for a command, or none to let time pass.
fn line_for(action: Action) -> Text? {
  match action {
    :heat(used) => "HEAT {used.name}"
    :cool(used) => "COOL {used.name}"
    :swap(glass) => "SWAP {glass.name}"
    :open(used) => "OPEN {used.name} 400 {if used is :mgf2 { "min" } else { "max" }}"
    :open_by_thickness(used) => "OPEN {used.name} thickness 60"
    :run => "RUN pair"
    :run_design => "RUN design"
    :pass(_) => none
    :pump | :seal | :vent | :close | :resume | :end | :abort => "{action}".trim_prefix(":")
  }
}

// What a thickness gauge beside the lenses would have counted, layer by layer.
data Deposit { material: Text, picometers: Int = 0 }

// Lets one tick pass, and adds what came through the shutter to the model. It goes by the reported
// rate, and never reads a thickness.
fn pass_and_measure(edit state: State, edit deposits: List<Deposit>) {
  was_open = state.controller.chamber.shutter is :open
  pass(edit state, 1)

  // If the layer has just ended, any rate is that of the next one, which has gained nothing yet.
  is_same_layer = state.controller.chamber.coating?.layers.size == deposits.size - 1
  if was_open and is_same_layer and state.controller.chamber.gain() is some(gain) {
    deposits[deposits.size - 1].picometers += gain.units
  }

  note_new_layer(state, edit deposits)
}

fn note_new_layer(state: State, edit deposits: List<Deposit>) {
  coating = state.controller.chamber.coating else panic("the lenses stay loaded")
  if coating.unfinished is some(top) and deposits.size == coating.layers.size {
    deposits.push(Deposit { material: top.step.material.name })
  }
}

fn check_record_after(actions: [Action]) {
  var state = state_with("crown", ["mgf2"]), deposits = List<Deposit>()
  var swaps = Map<Int, Glass>()  // By how many layers had been begun.
  send_all(edit state, ["RECIPE pair tio2 400 max, mgf2 400 min", "HEAT tio2", "WAIT"])
  send_all(edit state, ["RECIPE design mgf2 thickness 150, mgf2 380 max after 1, tio2 thickness 5"])
  for action in actions {
    if line_for(action) is some(line) {
      reply = send(edit state, line)
      expect reply != "ERR unknown"
      if action is :swap(glass) and reply == "OK" { swaps[deposits.size] = glass }
    }

    note_new_layer(state, edit deposits)
    for _ in 0..if action is :pass(tens) { 10 * Int(tens) } else { 20 } {
      pass_and_measure(edit state, edit deposits)
    }
  }

  for line in ["ABORT", "END"] { _ = send(edit state, line) }
  send_all(edit state, ["COOL mgf2", "COOL tio2", "WAIT", "VENT", "WAIT", "UNLOAD"])

  layers = state.coating(1).layers
  expect layers.map(layer => layer.step.material.name) == deposits.map(it => it.material[..])
  for at, layer in layers {
    // No rate is reported for the tick in which the signal closes the shutter.
    unseen = layer.thickness.units - deposits[at].picometers
    expect if layer.ending is :signal { 0 < unseen <= 100 } else { unseen == 0 }
    if layer.step.target is some(target) {
      expect layer.thickness <= target + 0.2
      expect layer.ending is :hand or layer.thickness >= target - 0.2
    }
  }

  var test_glass = Stack { glass: :crown, films: [] }
  for at, layer in layers {
    if swaps.get(at) is some(glass) { test_glass = Stack { glass, films: [] } }
    test_glass.films.push(Film { material: layer.step.material, thickness: layer.thickness })
    expect layer.signal == test_glass.reflectance(layer.step.wavelength)
    expect layer.fresh_glass == swaps.get(at)
  }
}

test "whatever the engineer does, the record is what was deposited and the lenses can come out" (
  actions: Actions,
) {
  check_record_after(actions)
}

test "the record is what was deposited when a run begins a layer in the tick that ends another" {
  check_record_after([:run_design, :pass(255)])
}

test "the record is what was deposited when the glass is swapped in the middle of a run's layer" {
  check_record_after([
    :run_design,
    :pass(50),
    :close,
    :swap(:flint),
    :resume,
    :pass(255),
    :pass(255),
  ])
}
