// Swapping in a fresh test glass.
import ../listings { curve_in, layers_in }
import ../state { State }
import ../units { Nanometers, Percent }
import ./helpers { endings, field, listed_layers, low, pass, send, send_all, state_with }

test "sio2 on silica can be watched on flint, and the lenses are still silica" {
  var state = state_with("silica", ["sio2"])
  expect send(edit state, "OPEN sio2 thickness 100") == "ERR flat"
  expect send(edit state, "SWAP flint") == "OK"
  for line in ["STATUS", "OPEN sio2 thickness 100", "WAIT"] {
    send_all(edit state, [line])
    expect field(state, "glass") == "silica" and field(state, "test") == "flint"
  }

  [layer] = listed_layers(edit state)[..] else panic("there's one layer")
  expect (layer.thickness - 100).abs() <= 0.2 and layer.step.ends_with(" for 100.000 on flint")
  expect send(edit state, "CURVE").contains("\n550 3.4913\n")
}

test "after a swap, a layer starts from the bare glass, and only its own line says so" {
  var state = state_with("crown", ["tio2", "sio2"])
  send_all(edit state, ["OPEN tio2 550 max", "WAIT"])
  var unswapped = copy state
  send_all(edit unswapped, ["OPEN tio2 550 max", "WAIT"])
  expect (listed_layers(edit unswapped)[1].thickness - 117.1).abs() <= 0.2

  send_all(edit state, ["SWAP crown", "OPEN tio2 550 max"])
  expect send(edit state, "LAYERS").ends_with("\n2 0.000 4.2383 unfinished tio2 550 max on crown")
  send_all(edit state, ["WAIT", "OPEN sio2 550 min", "WAIT"])
  expect endings(edit state)
    == ["signal tio2 550 max", "signal tio2 550 max on crown", "signal sio2 550 min"]
  expect field(state, "test") == "crown"

  listed = send(edit state, "LAYERS")
  expected: List<(Nanometers, Percent)> = [(58.6, 32.30), (58.6, 32.30), (94.3, 6.80)]
  for at, layer in layers_in(listed) {
    (thickness, signal) = expected[at]
    expect (layer.thickness - thickness).abs() <= 0.2 and (layer.signal - signal).abs() <= 0.005
  }

  expect (curve_in(send(edit state, "CURVE"))[550] - 2.81).abs() <= 0.02
  send_all(edit state, ["COOL tio2", "COOL sio2", "WAIT", "VENT", "WAIT", "UNLOAD"])
  expect send(edit state, "LAYERS 1") == listed
}

test "a trial from the lenses goes by the test glass, and one with a glass doesn't" {
  var state = State.new()
  send_all(edit state, [low, "LOAD crown"])
  expect send(edit state, "TRY LAYERS low").starts_with("ERR unreachable step 1 ")

  send_all(edit state, ["SWAP flint"])
  listed = send(edit state, "TRY LAYERS low")
  expect listed.starts_with("OK 1\n") and listed.ends_with(" mgf2 550 fall 1.0000 on flint")
  expect (layers_in(listed)[0].thickness - 78.7).abs() <= 0.2
  expect (curve_in(send(edit state, "TRY CURVE low"))[550] - 1.58).abs() <= 0.005
  expect send(edit state, "TRY LAYERS low crown").starts_with("ERR unreachable step 1 ")
  expect send(edit state, "TRY LAYERS low flint") == listed.trim_suffix(" on flint")

  // The trials haven't used the glass up.
  send_all(edit state, ["RUN low", "WAIT"])
  expect endings(edit state) == ["signal mgf2 550 fall 1.0000 on flint"]
}

test "a swap needs lenses and a glass, and LOAD brings its own test glass" {
  var state = State.new()
  expect send(edit state, "SWAP flint") == "ERR empty"
  send_all(edit state, ["LOAD crown"])
  expect send(edit state, "SWAP ruby") == "ERR bad_glass"
  for line in ["SWAP", "SWAP flint crown"] { expect send(edit state, line) == "ERR arguments" }

  send_all(edit state, ["SWAP flint", "UNLOAD", "LOAD crown"])
  expect field(state, "test") is none and send(edit state, "LAYERS 1") == "OK 0"
  send_all(edit state, ["PUMP", "WAIT", "HEAT mgf2", "WAIT", "OPEN mgf2 550 min", "WAIT"])
  [layer] = listed_layers(edit state)[..] else panic("there's one layer")
  expect (layer.thickness - 100.1).abs() <= 0.2 and (layer.signal - 1.25).abs() <= 0.005
  expect endings(edit state) == ["signal mgf2 550 min"]
}

test "the latest swap is the one that counts" {
  var state = state_with("crown", ["mgf2"])
  for glass in ["flint", "silica", "crown"] {
    send_all(edit state, ["SWAP {each("silica", "flint")}", "SWAP {glass}"])
    for line in ["STATUS", "OPEN mgf2 550 hand", "END", "OPEN mgf2 550 hand", "END"] {
      send_all(edit state, [line])
      expect field(state, "test") == glass
    }

    expect endings(edit state).last_items(2)
      == ["hand mgf2 550 hand on {glass}", "hand mgf2 550 hand"]
  }
}

test "a layer that's unfinished at a swap ends just as it would have, and the next is on the glass" {
  var state = state_with("crown", ["mgf2"])
  step = each("mgf2 550 min", "mgf2 550 rise 3 after 1", "mgf2 thickness 150")
  send_all(edit state, ["RECIPE single {step}"])
  cases: List<(Text, List<Text>, List<Text>)> = [
    ("OPEN {step}", [], []),
    ("OPEN {step}", ["CLOSE"], ["RESUME"]),
    ("OPEN {step}", ["SEAL", "WAIT", "PUMP", "WAIT"], ["RESUME"]),
    ("RUN single", ["CLOSE"], ["RESUME"]),
  ]

  (start, interruption, resumption) = each(cases)
  send_all(edit state, [start])
  pass(edit state, 500)
  for line in interruption { send_all(edit state, [line]) }

  var unswapped = copy state
  send_all(edit state, ["SWAP flint"])
  expect send(edit state, "STATUS").replace(" test=flint", "") == send(edit unswapped, "STATUS")
  for line in resumption {
    expect send(edit state, line) == "OK" and send(edit unswapped, line) == "OK"
  }

  // With one seed, both chambers get the same rates.
  state.advance(10_000, 1)
  unswapped.advance(10_000, 1)
  expect state.coating(none).layers.size == 1
  expect send(edit state, "LAYERS") == send(edit unswapped, "LAYERS")
  send_all(edit state, ["PUMP", "WAIT", "HEAT mgf2", "WAIT", "OPEN mgf2 550 min"])
  expect send(edit state, "LAYERS").ends_with("\n2 0.000 7.1976 unfinished mgf2 550 min on flint")
}

test "a mirror that sticks at its 20th layer runs to its end on a fresh test glass" {
  var state = State.new()
  steps = List.filled(15, "tio2 550 max, sio2 550 min").join(",")
  send_all(edit state, ["RECIPE mirror {steps}", "LOAD crown", "RUN mirror"])
  expect send(edit state, "SWAP crown") == "ERR running"
  expect send(edit state, "WAIT").ends_with(" done=19/30 run=stuck:flat")
  before = listed_layers(edit state)

  send_all(edit state, ["SWAP crown"])
  expect send(edit state, "STATUS").ends_with(" done=19/30 run=paused")
  send_all(edit state, ["RESUME", "WAIT"])
  expect field(state, "run") is none and field(state, "test") == "crown"

  layers = listed_layers(edit state)
  expect layers.size == 30 and layers[..19] == before[..]
  expect layers[19].step == "sio2 550 min on crown"
  expect layers.count(layer => layer.step.contains(" on ")) == 1
  expect curve_in(send(edit state, "CURVE"))[550] > 99.999
}

test "after a swap, a stuck run waits for RESUME, and may then stick again" {
  var state = State.new()
  send_all(edit state, [low, "LOAD crown", "RUN low", "WAIT"])
  expect send(edit state, "SWAP ruby") == "ERR bad_glass"
  expect field(state, "run") == "stuck:unreachable"

  send_all(edit state, ["SWAP silica"])
  pass(edit state, 1_000)
  expect field(state, "run") == "paused" and field(state, "mgf2") == "off:20"
  expect send(edit state, "OPEN mgf2 550 min") == "ERR paused"

  send_all(edit state, ["RESUME", "WAIT"])
  expect field(state, "run") == "stuck:unreachable" and send(edit state, "LAYERS") == "OK 0"
}
