import ./commands/helpers {
  ar4, ar4_design, endings, field, listed_layers, low, pass, send, send_all, state_with,
}
import ./listings { curve_in, layers_in, mean_reflectance, meets_design }
import ./materials { Glass }
import ./optics { Film, Stack }
import ./units { Nanometers, Percent }

// ## Trying a recipe

test "a design is tried on bare glass, whatever the chamber is doing" {
  var state = State.new()
  send_all(edit state, [ar4])
  before = send(edit state, "STATUS")
  (layers, curve) =
    (send(edit state, "TRY LAYERS ar4 crown"), send(edit state, "try curve ar4 crown"))
  expect meets_design(layers_in(layers), ar4_design)
  expect layers.contains(" signal tio2 380 rise 15.2533 for 12.500\n")
  expect curve.lines().size == 42 and curve.starts_with("OK 41\n380 ")
  expect 0.36 < mean_reflectance(curve_in(curve)) < 0.40
  expect send(edit state, "TRY CURVE ar4 flint") != curve
  expect send(edit state, "STATUS") == before and send(edit state, "BATCHES") == "OK 0"
  expect send(edit state, "TRY LAYERS ar4") == "ERR empty"
  expect send(edit state, "TRY CURVE nosuch crown") == "ERR missing"
  expect send(edit state, "TRY CURVE ar4 ruby") == "ERR bad_glass"

  send_all(edit state, ["LOAD {each("crown", "flint")}", "RUN ar4"])
  while field(state, "material") != "sio2" { pass(edit state, 100) }
  expect send(edit state, "TRY CURVE ar4") == "ERR running"
  expect send(edit state, "TRY CURVE ar4 crown") == curve
  expect send(edit state, "TRY LAYERS ar4 crown") == layers
}

test "with no glass, a trial builds on the lenses in the chamber" {
  var state = state_with("crown", ["mgf2"])
  send_all(edit state, ["OPEN mgf2 550 hand"])
  pass(edit state, 500)
  send_all(edit state, ["END", "RECIPE top zro2 thickness 5, sio2 550 min"])
  there = listed_layers(edit state)

  [first, second, third] =
    layers_in(send(edit state, "TRY LAYERS top"))[..] else panic("there are three layers")
  expect there == [first] and listed_layers(edit state) == there
  expect meets_design([second], [5])
  expect third.ending == "signal" and third.step == "sio2 550 min"

  tried = mean_reflectance(curve_in(send(edit state, "TRY CURVE top")))
  send_all(edit state, ["RUN top", "WAIT"])
  expect (state.coating(none).layers[1].thickness - 5).abs() <= 0.2
  expect (mean_reflectance(curve_in(send(edit state, "CURVE"))) - tried).abs() < 0.05
}

test "with no glass, a trial is refused just as RUN would be" {
  cases: List<(List<Text>, Text)> = [
    (["DELETE RECIPE long", "RUN good"], "missing"),
    (["COOL mgf2", "WAIT", "VENT", "WAIT", "UNLOAD"], "empty"),
    (["OPEN mgf2 550 hand"], "unfinished"),
    (["OPEN mgf2 550 hand", "END"], "too_many_layers"),
    (["RUN good"], "running"),
    (["RUN good", "CLOSE"], "paused"),
    (["RUN bad", "WAIT"], "stuck"),
  ]

  (lines, reason) = each(cases)
  var state = state_with("crown", ["mgf2"])
  send_all(edit state, ["RECIPE good mgf2 550 hand", "RECIPE bad mgf2 550 rise 50"])
  send_all(edit state, ["RECIPE long {"mgf2 550 min, ".repeat(99)}mgf2 550 min"])
  for line in lines { send_all(edit state, [line]) }
  for line in ["TRY LAYERS long", "TRY CURVE long", "RUN long"] {
    expect send(edit state, line) == "ERR {reason}"
  }
}

test "a trial stops at the first step that would stick or that's ended by hand" {
  cases: List<(Text, Text, Text)> = [
    (List.filled(20, "tio2 550 max, sio2 550 min").join(","), "crown", "flat step 20"),
    ("sio2 thickness 100", "silica", "flat step 1"),
    ("mgf2 550 min, sio2 550 rise 20", "crown", "unreachable step 2"),
    ("mgf2 550 min, sio2 550 rise 20, sio2 550 hand", "crown", "unreachable step 2"),
    ("mgf2 550 min, sio2 550 hand, sio2 550 rise 20", "crown", "hand step 2"),
  ]

  (steps, glass, obstacle) = each(cases)
  var state = State.new()
  send_all(edit state, ["RECIPE a {steps}"])
  for report in ["LAYERS", "CURVE"] {
    reply = send(edit state, "TRY {report} a {glass}")
    expect reply.starts_with("ERR {obstacle} ") and reply.lines().size == 1
  }
}

test "a trial numbers the recipe's steps, and not the layers on the lenses" {
  var state = state_with("crown", ["mgf2"])
  send_all(edit state, ["OPEN mgf2 550 min", "WAIT", "RECIPE a sio2 550 rise 20"])
  expect send(edit state, "TRY LAYERS a").starts_with("ERR unreachable step 1 ")
}

test "a trial shows that a turn under 0.01% away is skipped" {
  var state = State.new()
  send_all(edit state, ["RECIPE a mgf2 550 min, mgf2 560 min"])
  tried = layers_in(send(edit state, "TRY LAYERS a crown"))
  expect tried.map(layer => F64(layer.thickness).round()) == [100.0, 205.0]
}

// ## Marginal steps

test "a trial refuses a step that a run might lay far from where it shows, or stick at" {
  cases: List<(Text, Text, Int)> = [
    ("mgf2 520 max, tio2 500 min", "silica", 2),
    ("mgf2 520 max, tio2 500 max after 1", "silica", 2),
    ("mgf2 thickness 188.65, tio2 500 min", "silica", 2),
    ("tio2 550 min, sio2 550 min", "silica", 2),
    ("mgf2 520 max, tio2 500 min, mgf2 550 hand", "silica", 2),
    ("al2o3 500 max, zro2 500 max, sio2 500 max, tio2 500 min", "silica", 4),
    ("tio2 510 max, zro2 620 max, sio2 640 max", "crown", 3),
  ]

  (steps, glass, number) = each(cases)
  var state = State.new()
  send_all(edit state, ["RECIPE a {steps}"])
  for report in ["LAYERS", "CURVE"] {
    reply = send(edit state, "TRY {report} a {glass}")
    expect reply.starts_with("ERR marginal step {number} ") and reply.lines().size == 1
    expect reply.contains("another wavelength") and reply.contains("by thickness")
  }
}

test "a trial with no marginal step lists its layers, or gives its other obstacle" {
  cases: List<(Text, Text, Text)> = [
    ("mgf2 520 max, tio2 520 min", "silica", "188.640 109.925"),
    ("mgf2 520 max, tio2 thickness 105.6", "silica", "188.640 105.600"),
    ("mgf2 550 min, mgf2 560 min", "crown", "100.080 204.880"),
    ("al2o3 510 max, zro2 510 min, mgf2 510 min", "crown", "78.270 123.840 92.560"),
  ]

  (steps, glass, thicknesses) = each(cases)
  var state = State.new()
  pairs = List.filled(15, "tio2 550 max, sio2 550 min").join(",")
  send_all(edit state, ["RECIPE a {steps}", "RECIPE mirror {pairs}"])
  tried = layers_in(send(edit state, "TRY LAYERS a {glass}"))
  expect tried.map(layer => "{layer.thickness}").join(" ") == thicknesses
  expect send(edit state, "TRY LAYERS mirror crown").starts_with("ERR flat step 20 ")
}

test "a recipe's first step is never marginal, and RUN and OPEN accept one that is" {
  var state = State.new()
  send_all(edit state, ["RECIPE base mgf2 520 max", "RECIPE top tio2 500 min"])
  send_all(edit state, ["RECIPE both mgf2 520 max, tio2 500 min"])
  send_all(edit state, ["LOAD silica", "RUN base", "WAIT"])
  expect send(edit state, "TRY LAYERS top").starts_with("OK 2\n")

  send_all(edit state, ["UNLOAD", "LOAD silica"])
  expect send(edit state, "TRY LAYERS both").starts_with("ERR marginal step 2 ")
  if each(true, false) {
    send_all(edit state, ["RUN both", "WAIT"])
  } else {
    send_all(edit state, ["PUMP", "WAIT", "HEAT mgf2", "HEAT tio2", "WAIT"])
    send_all(edit state, ["OPEN mgf2 520 max", "WAIT", "OPEN tio2 500 min", "WAIT"])
  }

  expect endings(edit state) == ["signal mgf2 520 max", "signal tio2 500 min"]
}

test "a step is marginal on the test glass, whatever the lenses are and have" {
  var state = state_with("crown", ["mgf2"])
  send_all(edit state, ["OPEN mgf2 550 min", "WAIT", "RECIPE a mgf2 520 max, tio2 500 min"])
  send_all(edit state, ["SWAP silica"])
  expect send(edit state, "TRY LAYERS a").starts_with("ERR marginal step 2 ")
  send_all(edit state, ["SWAP flint"])
  expect send(edit state, "TRY LAYERS a").starts_with("OK 3\n")
}

// ## A fresh test glass

test "sio2 on silica can be watched on flint, and the lenses are still silica" {
  var state = state_with("silica", ["sio2"])
  expect send(edit state, "OPEN sio2 thickness 100") == "ERR flat"
  expect send(edit state, "SWAP flint") == "OK"
  for line in ["STATUS", "OPEN sio2 thickness 100", "WAIT"] {
    send_all(edit state, [line])
    expect field(state, "glass") == "silica" and field(state, "test") == "flint"
  }

  [layer] = listed_layers(edit state)[..] else panic("there's one layer")
  expect (layer.thickness - 100).abs() <= 0.2 and layer.step.ends_with(" for 100.000 on flint")
  expect send(edit state, "CURVE").contains("\n550 3.4913\n")
}

test "after a swap, a layer starts from the bare glass, and only its own line says so" {
  var state = state_with("crown", ["tio2", "sio2"])
  send_all(edit state, ["OPEN tio2 550 max", "WAIT"])
  var unswapped = copy state
  send_all(edit unswapped, ["OPEN tio2 550 max", "WAIT"])
  expect (listed_layers(edit unswapped)[1].thickness - 117.1).abs() <= 0.2

  send_all(edit state, ["SWAP crown", "OPEN tio2 550 max"])
  expect send(edit state, "LAYERS").ends_with("\n2 0.000 4.2383 unfinished tio2 550 max on crown")
  send_all(edit state, ["WAIT", "OPEN sio2 550 min", "WAIT"])
  expect endings(edit state)
    == ["signal tio2 550 max", "signal tio2 550 max on crown", "signal sio2 550 min"]
  expect field(state, "test") == "crown"

  listed = send(edit state, "LAYERS")
  expected: List<(Nanometers, Percent)> = [(58.6, 32.30), (58.6, 32.30), (94.3, 6.80)]
  for at, layer in layers_in(listed) {
    (thickness, signal) = expected[at]
    expect (layer.thickness - thickness).abs() <= 0.2 and (layer.signal - signal).abs() <= 0.005
  }

  expect (curve_in(send(edit state, "CURVE"))[550] - 2.81).abs() <= 0.02
  send_all(edit state, ["COOL tio2", "COOL sio2", "WAIT", "VENT", "WAIT", "UNLOAD"])
  expect send(edit state, "LAYERS 1") == listed
}

test "a trial from the lenses goes by the test glass, and one with a glass doesn't" {
  var state = State.new()
  send_all(edit state, [low, "LOAD crown"])
  expect send(edit state, "TRY LAYERS low").starts_with("ERR unreachable step 1 ")

  send_all(edit state, ["SWAP flint"])
  listed = send(edit state, "TRY LAYERS low")
  expect listed.starts_with("OK 1\n") and listed.ends_with(" mgf2 550 fall 1.0000 on flint")
  expect (layers_in(listed)[0].thickness - 78.7).abs() <= 0.2
  expect (curve_in(send(edit state, "TRY CURVE low"))[550] - 1.58).abs() <= 0.005
  expect send(edit state, "TRY LAYERS low crown").starts_with("ERR unreachable step 1 ")
  expect send(edit state, "TRY LAYERS low flint") == listed.trim_suffix(" on flint")

  // The trials haven't used the glass up.
  send_all(edit state, ["RUN low", "WAIT"])
  expect endings(edit state) == ["signal mgf2 550 fall 1.0000 on flint"]
}

test "a swap needs lenses and a glass, and LOAD brings its own test glass" {
  var state = State.new()
  expect send(edit state, "SWAP flint") == "ERR empty"
  send_all(edit state, ["LOAD crown"])
  expect send(edit state, "SWAP ruby") == "ERR bad_glass"
  for line in ["SWAP", "SWAP flint crown"] { expect send(edit state, line) == "ERR arguments" }

  send_all(edit state, ["SWAP flint", "UNLOAD", "LOAD crown"])
  expect field(state, "test") is none and send(edit state, "LAYERS 1") == "OK 0"
  send_all(edit state, ["PUMP", "WAIT", "HEAT mgf2", "WAIT", "OPEN mgf2 550 min", "WAIT"])
  [layer] = listed_layers(edit state)[..] else panic("there's one layer")
  expect (layer.thickness - 100.1).abs() <= 0.2 and (layer.signal - 1.25).abs() <= 0.005
  expect endings(edit state) == ["signal mgf2 550 min"]
}

test "the latest swap is the one that counts" {
  var state = state_with("crown", ["mgf2"])
  for glass in ["flint", "silica", "crown"] {
    send_all(edit state, ["SWAP {each("silica", "flint")}", "SWAP {glass}"])
    for line in ["STATUS", "OPEN mgf2 550 hand", "END", "OPEN mgf2 550 hand", "END"] {
      send_all(edit state, [line])
      expect field(state, "test") == glass
    }

    expect endings(edit state).last_items(2)
      == ["hand mgf2 550 hand on {glass}", "hand mgf2 550 hand"]
  }
}

test "a layer that's unfinished at a swap ends just as it would have, and the next is on the glass" {
  var state = state_with("crown", ["mgf2"])
  step = each("mgf2 550 min", "mgf2 550 rise 3 after 1", "mgf2 thickness 150")
  send_all(edit state, ["RECIPE single {step}"])
  cases: List<(Text, List<Text>, List<Text>)> = [
    ("OPEN {step}", [], []),
    ("OPEN {step}", ["CLOSE"], ["RESUME"]),
    ("OPEN {step}", ["SEAL", "WAIT", "PUMP", "WAIT"], ["RESUME"]),
    ("RUN single", ["CLOSE"], ["RESUME"]),
  ]

  (start, interruption, resumption) = each(cases)
  send_all(edit state, [start])
  pass(edit state, 500)
  for line in interruption { send_all(edit state, [line]) }

  var unswapped = copy state
  send_all(edit state, ["SWAP flint"])
  expect send(edit state, "STATUS").replace(" test=flint", "") == send(edit unswapped, "STATUS")
  for line in resumption {
    expect send(edit state, line) == "OK" and send(edit unswapped, line) == "OK"
  }

  // With one seed, both chambers get the same rates.
  state.advance(10_000, 1)
  unswapped.advance(10_000, 1)
  expect state.coating(none).layers.size == 1
  expect send(edit state, "LAYERS") == send(edit unswapped, "LAYERS")
  send_all(edit state, ["PUMP", "WAIT", "HEAT mgf2", "WAIT", "OPEN mgf2 550 min"])
  expect send(edit state, "LAYERS").ends_with("\n2 0.000 7.1976 unfinished mgf2 550 min on flint")
}

test "a mirror that sticks at its 20th layer runs to its end on a fresh test glass" {
  var state = State.new()
  steps = List.filled(15, "tio2 550 max, sio2 550 min").join(",")
  send_all(edit state, ["RECIPE mirror {steps}", "LOAD crown", "RUN mirror"])
  expect send(edit state, "SWAP crown") == "ERR running"
  expect send(edit state, "WAIT").ends_with(" done=19/30 run=stuck:flat")
  before = listed_layers(edit state)

  send_all(edit state, ["SWAP crown"])
  expect send(edit state, "STATUS").ends_with(" done=19/30 run=paused")
  send_all(edit state, ["RESUME", "WAIT"])
  expect field(state, "run") is none and field(state, "test") == "crown"

  layers = listed_layers(edit state)
  expect layers.size == 30 and layers[..19] == before[..]
  expect layers[19].step == "sio2 550 min on crown"
  expect layers.count(layer => layer.step.contains(" on ")) == 1
  expect curve_in(send(edit state, "CURVE"))[550] > 99.999
}

test "after a swap, a stuck run waits for RESUME, and may then stick again" {
  var state = State.new()
  send_all(edit state, [low, "LOAD crown", "RUN low", "WAIT"])
  expect send(edit state, "SWAP ruby") == "ERR bad_glass"
  expect field(state, "run") == "stuck:unreachable"

  send_all(edit state, ["SWAP silica"])
  pass(edit state, 1_000)
  expect field(state, "run") == "paused" and field(state, "mgf2") == "off:20"
  expect send(edit state, "OPEN mgf2 550 min") == "ERR paused"

  send_all(edit state, ["RESUME", "WAIT"])
  expect field(state, "run") == "stuck:unreachable" and send(edit state, "LAYERS") == "OK 0"
}

// ## An engineer who does things at random

type Used = mgf2 | tio2

type Action =
  | pump
  | seal
  | vent
  | heat(Used)
  | cool(Used)
  | swap(Glass)
  | open(Used)
  | open_by_thickness(Used)
  | close
  | resume
  | end
  | run
  | run_design
  | abort
  | pass(u8)

type Actions = List<Action> where it.size <= 30

// Returns the line for a command, or none to let time pass.
fn line_for(action: Action) -> Text? {
  match action {
    :heat(used) => "HEAT {used.name}"
    :cool(used) => "COOL {used.name}"
    :swap(glass) => "SWAP {glass.name}"
    :open(used) => "OPEN {used.name} 400 {if used is :mgf2 { "min" } else { "max" }}"
    :open_by_thickness(used) => "OPEN {used.name} thickness 60"
    :run => "RUN pair"
    :run_design => "RUN design"
    :pass(_) => none
    :pump | :seal | :vent | :close | :resume | :end | :abort => "{action}".trim_prefix(":")
  }
}

// What a thickness gauge beside the lenses would have counted, layer by layer.
data Deposit { material: Text, picometers: Int = 0 }

// Lets one tick pass, and adds what came through the shutter to the model. It goes by the reported
// rate, and never reads a thickness.
fn pass_and_measure(edit state: State, edit deposits: List<Deposit>) {
  was_open = state.controller.chamber.shutter is :open
  pass(edit state, 1)

  // If the layer has just ended, any rate is that of the next one, which has gained nothing yet.
  is_same_layer = state.controller.chamber.coating?.layers.size == deposits.size - 1
  if was_open and is_same_layer and state.controller.chamber.gain() is some(gain) {
    deposits[deposits.size - 1].picometers += gain.units
  }

  note_new_layer(state, edit deposits)
}

fn note_new_layer(state: State, edit deposits: List<Deposit>) {
  coating = state.controller.chamber.coating else panic("the lenses stay loaded")
  if coating.unfinished is some(top) and deposits.size == coating.layers.size {
    deposits.push(Deposit { material: top.step.material.name })
  }
}

test "whatever the engineer does, the record is what was deposited and the lenses can come out" (
  actions: Actions,
) {
  check_record_after(actions)
}

test "the record is what was deposited when a run begins a layer in the tick that ends another" {
  check_record_after([:run_design, :pass(255)])
}

test "the record is what was deposited when the glass is swapped in the middle of a run's layer" {
  check_record_after([
    :run_design,
    :pass(50),
    :close,
    :swap(:flint),
    :resume,
    :pass(255),
    :pass(255),
  ])
}

fn check_record_after(actions: [Action]) {
  var state = state_with("crown", ["mgf2"]), deposits = List<Deposit>()
  var swaps = Map<Int, Glass>()  // By how many layers had been begun.
  send_all(edit state, ["RECIPE pair tio2 400 max, mgf2 400 min", "HEAT tio2", "WAIT"])
  send_all(edit state, ["RECIPE design mgf2 thickness 150, mgf2 380 max after 1, tio2 thickness 5"])
  for action in actions {
    if line_for(action) is some(line) {
      reply = send(edit state, line)
      expect reply != "ERR unknown"
      if action is :swap(glass) and reply == "OK" { swaps[deposits.size] = glass }
    }

    note_new_layer(state, edit deposits)
    for _ in 0..if action is :pass(tens) { 10 * Int(tens) } else { 20 } {
      pass_and_measure(edit state, edit deposits)
    }
  }

  for line in ["ABORT", "END"] { _ = send(edit state, line) }
  send_all(edit state, ["COOL mgf2", "COOL tio2", "WAIT", "VENT", "WAIT", "UNLOAD"])

  layers = state.coating(1).layers
  expect layers.map(layer => layer.step.material.name) == deposits.map(it => it.material[..])
  for at, layer in layers {
    // No rate is reported for the tick in which the signal closes the shutter.
    unseen = layer.thickness.units - deposits[at].picometers
    expect if layer.ending is :signal { 0 < unseen <= 100 } else { unseen == 0 }
    if layer.step.target is some(target) {
      expect layer.thickness <= target + 0.2
      expect layer.ending is :hand or layer.thickness >= target - 0.2
    }
  }

  var test_glass = Stack { glass: :crown, films: [] }
  for at, layer in layers {
    if swaps.get(at) is some(glass) { test_glass = Stack { glass, films: [] } }
    test_glass.films.push(Film { material: layer.step.material, thickness: layer.thickness })
    expect layer.signal == test_glass.reflectance(layer.step.wavelength)
    expect layer.fresh_glass == swaps.get(at)
  }
}
