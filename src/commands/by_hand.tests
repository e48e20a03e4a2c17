// Working the chamber by hand.
import ../listings { is_just_past_quarter_wave }
import ../state { State }
import ../units { Nanometers }
import ./helpers { endings, field, listed_layers, pass, send, send_all, state_with }

// ## The vessel

test "the chamber is pumped down, loses its vacuum when it's sealed, and is vented" {
  var state = State.new()
  expect send(edit state, "STATUS")
    .starts_with("OK valve=venting pressure=101325.000000 vacuum=poor")
  expect state.is_at_rest()

  expect send(edit state, "PUMP") == "OK"
  pass(edit state, 3_000)
  expect send(edit state, "STATUS").contains("vacuum=poor")
  expect send(edit state, "WAIT").contains("vacuum=good")
  pass(edit state, 1_000)
  expect send(edit state, "STATUS").contains("pressure=0.000200") and state.is_at_rest()

  expect send(edit state, "SEAL") == "OK"
  pass(edit state, 96)
  expect send(edit state, "STATUS").contains("pressure=0.005000 vacuum=good")
  pass(edit state, 1)
  expect send(edit state, "STATUS").contains("pressure=0.005050 vacuum=poor")
  pass(edit state, 20_000)
  expect send(edit state, "STATUS").contains("pressure=1.000000") and state.is_at_rest()

  expect send(edit state, "VENT") == "OK"
  expect send(edit state, "WAIT").contains("valve=venting pressure=101325.000000")
}

test "a source heats only once the air is out" {
  var state = State.new()
  expect send(edit state, "HEAT mgf2") == "ERR air"
  expect send(edit state, "PUMP") == "OK"
  expect send(edit state, "HEAT mgf2") == "ERR air"

  // The pressure hasn't risen yet, but it's about to.
  send_all(edit state, ["WAIT", "VENT"])
  expect send(edit state, "HEAT mgf2") == "ERR air"

  send_all(edit state, ["PUMP", "HEAT mgf2", "HEAT zro2"])
  expect send(edit state, "WAIT")
    .contains("mgf2=on:1250 sio2=off:20 al2o3=off:20 zro2=on:2500 tio2=off:20")
}

test "the chamber can't be vented from when a source is turned on until it has cooled to 100 C" {
  var state = State.new()
  material = each(["mgf2", "sio2", "al2o3", "zro2", "tio2"])
  send_all(edit state, ["PUMP", "WAIT", "HEAT {material}"])
  expect send(edit state, "VENT") == "ERR hot"

  send_all(edit state, ["WAIT", "COOL {material}"])
  while not send(edit state, "STATUS").contains("{material}=off:100 ") {
    expect send(edit state, "VENT") == "ERR hot"
    pass(edit state, 1)
  }

  expect send(edit state, "VENT") == "OK"
}

// ## Layers

test "a shutter opens only on lenses, under good vacuum, over a source that's ready" {
  var state = State.new()
  expect send(edit state, "OPEN mgf2 550 min") == "ERR empty"
  expect send(edit state, "PUMP") == "OK"
  expect send(edit state, "LOAD crown") == "ERR not_vented"

  send_all(edit state, ["VENT", "LOAD crown", "PUMP"])
  expect send(edit state, "LOAD flint") == "ERR loaded"
  pass(edit state, 2_500)
  expect send(edit state, "HEAT mgf2") == "OK"
  pass(edit state, 300)
  expect field(state, "mgf2") == "on:1250"
  expect send(edit state, "OPEN mgf2 550 min") == "ERR vacuum"

  send_all(edit state, ["WAIT", "HEAT tio2"])
  expect send(edit state, "OPEN tio2 550 max") == "ERR cold"
  expect send(edit state, "RESUME") == "ERR no_layer"
  expect send(edit state, "LAYERS") == "OK 0"
  expect send(edit state, "OPEN mgf2 550 min") == "OK"
  expect send(edit state, "OPEN mgf2 550 min") == "ERR unfinished"
  expect send(edit state, "LAYERS") == "OK 1\n1 0.000 4.2383 unfinished mgf2 550 min"
}

test "the rate wanders, and the layer still ends at a quarter wave" {
  var state = state_with("crown", ["mgf2"]), rates = Set<Text>()
  expect send(edit state, "OPEN mgf2 550 min") == "OK"
  while field(state, "rate") is some(rate) {
    expect "0.600" <= rate <= "1.000"
    rates.add(rate)
    pass(edit state, 1)
  }

  expect rates.size > 10
  [layer] = state.coating(none).layers[..] else panic("there's one layer")
  expect is_just_past_quarter_wave(layer.thickness)
  expect send(edit state, "LAYERS") == "OK 1\n1 {layer.thickness} 1.2540 signal mgf2 550 min"
}

test "a cutoff with `after` comes on a later swing of the signal" {
  cases: List<(Text, Nanometers)> = [
    ("tio2 450 rise 12.0000", 13.3),
    ("tio2 450 rise 12.0000 after 1", 106.2),
    ("tio2 450 rise 12.0000 after 2", 106.2),
    ("tio2 450 rise 12.0000 after 3", 199.1),
    ("tio2 450 rise 12.0000 after 20", 942.2),
    ("tio2 550 max after 1", 175.7),
    ("tio2 550 min after 1", 117.1),
  ]

  (step, thickness) = each(cases)
  var state = state_with("crown", ["tio2"])
  send_all(edit state, ["RECIPE later {step}", "OPEN {step}", "WAIT"])
  expect (state.coating(none).layers[0].thickness - thickness).abs() <= 0.1
  expect endings(edit state) == ["signal {step}"]
  expect send(edit state, "RECIPE later") == "OK 1\n{step}"
}

test "a later swing is refused just as the first one is" {
  var state = state_with("silica", ["sio2", "mgf2"])
  expect send(edit state, "OPEN sio2 550 max after 2") == "ERR flat"
  expect send(edit state, "OPEN mgf2 550 rise 5 after 2") == "ERR unreachable"
}

test "END records a layer as it stands" {
  var state = state_with("crown", ["mgf2"])
  expect send(edit state, "OPEN mgf2 550 hand") == "OK"
  pass(edit state, 2_000)
  growing = send(edit state, "LAYERS")
  expect send(edit state, "END") == "OK"
  pass(edit state, 10)
  expect send(edit state, "LAYERS") == growing.replace("unfinished", "hand")
  expect send(edit state, "END") == "ERR no_layer"
}

test "a layer that nobody ends stops only at 5,000 nm, by hand or in a recipe" {
  var state = state_with("crown", ["mgf2"])
  send_all(edit state, ["RECIPE thick mgf2 550 hand", each("OPEN mgf2 550 hand", "RUN thick")])
  send_all(edit state, ["WAIT"])
  expect endings(edit state) == ["limit mgf2 550 hand"]
  expect state.coating(none).layers[0].thickness == 5_000
}

test "STATUS shows the layers that are finished, and the latest reading of the one that isn't" {
  var state = state_with("crown", ["mgf2"])
  send_all(edit state, ["OPEN mgf2 550 min", "WAIT", "RECIPE thick mgf2 550 hand", "RUN thick"])

  // By then the signal has passed a peak and a trough, so the latest reading is neither.
  pass(edit state, 3_000)
  top = state.coating(none).unfinished else panic("the layer is unfinished")
  signal = state.coating(none).stack().reflectance(550)
  expect top.monitor.lowest < signal < top.monitor.highest

  gain = state.controller.chamber.gain() else panic("the shutter is open")
  expect send(edit state, "STATUS")
    == [
      "OK valve=pumping pressure=0.000200 vacuum=good",
      "mgf2=on:1250 sio2=off:20 al2o3=off:20 zro2=off:20 tio2=off:20",
      "shutter=open glass=crown layers=1",
      "material=mgf2 thickness={top.thickness} signal={signal} rate={gain * 10}",
      "recipe=thick done=0/1 run=running",
    ].join(" ")
}

// ## Interruptions

test "however a layer is interrupted, it resumes from the thickness that it had reached" {
  var state = state_with("crown", ["mgf2"])
  expect send(edit state, "OPEN mgf2 550 min") == "OK"
  pass(edit state, 500)

  interruption = each("CLOSE", "COOL mgf2", "SEAL")
  send_all(edit state, [interruption, "WAIT"])
  expect field(state, "shutter") == if interruption == "SEAL" { "tripped" } else { "closed" }
  reached = state.coating(none).unfinished else panic("the layer is unfinished")
  expect 30 < reached.thickness < 60

  send_all(edit state, ["COOL mgf2", "WAIT", "VENT", "WAIT"])
  expect send(edit state, "RESUME") == "ERR vacuum"
  send_all(edit state, ["PUMP", "WAIT"])
  expect send(edit state, "RESUME") == "ERR cold"
  send_all(edit state, ["HEAT mgf2", "WAIT", "RESUME"])
  expect state.coating(none).unfinished == reached

  send_all(edit state, ["WAIT"])
  [layer] = state.coating(none).layers[..] else panic("there's one layer")
  expect is_just_past_quarter_wave(layer.thickness)
}

// A monitor that started afresh there would miss the turn, and go on to the next one.
test "a layer that's interrupted right at its turning point still ends there" {
  var state = state_with("crown", ["mgf2"])
  send_all(edit state, ["OPEN mgf2 550 min"])
  while field(state, "signal") != "1.2539" { pass(edit state, 1) }

  send_all(edit state, ["COOL mgf2", "WAIT", "HEAT mgf2", "WAIT", "RESUME", "WAIT"])
  [layer] = state.coating(none).layers[..] else panic("there's one layer")
  expect is_just_past_quarter_wave(layer.thickness)
}

test "a shutter that has tripped stays closed when the vacuum comes back" {
  var state = state_with("crown", ["mgf2"])
  send_all(edit state, ["OPEN mgf2 550 min", "SEAL", "WAIT"])
  reached = state.coating(none)
  send_all(edit state, ["PUMP", "WAIT"])
  pass(edit state, 100)
  expect field(state, "vacuum") == "good" and field(state, "shutter") == "tripped"
  expect state.coating(none) == reached
}

test "a shutter shows as tripped until its own source is turned off" {
  var state = state_with("crown", ["tio2", "mgf2"])
  send_all(edit state, ["OPEN tio2 550 hand", "SEAL", "WAIT"])
  [reached] = listed_layers(edit state)[..] else panic("there's one layer")
  for line in ["STATUS", "COOL mgf2", "SWAP flint"] {
    send_all(edit state, [line])
    expect field(state, "shutter") == "tripped"
  }

  send_all(edit state, ["COOL tio2"])
  expect field(state, "shutter") == "closed"
  expect reached.ending == "unfinished" and listed_layers(edit state) == [reached]
}

// ## Curves and batches

test "each glass can be loaded, and reflects what Fresnel's formula says" {
  var state = State.new()
  (glass, percent) = each(("silica", "3.4913"), ("crown", "4.2383"), ("flint", "7.1976"))
  send_all(edit state, ["LOAD {glass}"])
  expect field(state, "glass") == glass
  expect send(edit state, "CURVE").contains("\n550 {percent}\n")
}

test "the curve includes an unfinished layer, whether it's growing or interrupted" {
  var state = state_with("crown", ["mgf2"])
  send_all(edit state, ["OPEN mgf2 550 min", "WAIT"])
  beneath = send(edit state, "CURVE")
  send_all(edit state, ["OPEN mgf2 550 max"])
  pass(edit state, 500)

  growing = send(edit state, "CURVE")
  expect growing != beneath
  expect field(state, "signal") is some(signal) and growing.contains("\n550 {signal}\n")
  for line in ["CLOSE", "END"] {
    send_all(edit state, [line])
    expect send(edit state, "CURVE") == growing
  }
}

test "lenses stay in the chamber until their last layer has been ended" {
  var state = state_with("crown", ["mgf2"])
  send_all(edit state, ["OPEN mgf2 550 min", "COOL mgf2", "WAIT", "VENT", "WAIT"])
  expect send(edit state, "UNLOAD") == "ERR unfinished"
  send_all(edit state, ["END", "UNLOAD"])
}

test "unloading returns the finished curve, and keeps the batch until it's deleted" {
  var state = state_with("crown", ["mgf2"])
  send_all(edit state, ["OPEN mgf2 550 min", "WAIT"])
  (curve, layers) = (send(edit state, "CURVE"), send(edit state, "LAYERS"))
  expect curve.starts_with("OK 41\n380 ") and curve.contains("\n550 1.2540\n560 ")
  expect send(edit state, "UNLOAD") == "ERR not_vented"

  send_all(edit state, ["COOL mgf2", "WAIT", "VENT", "WAIT"])
  expect send(edit state, "UNLOAD") == curve.replace("OK 41", "OK 41 batch=1")
  for line in ["UNLOAD", "CURVE", "LAYERS"] { expect send(edit state, line) == "ERR empty" }

  send_all(edit state, ["LOAD flint", "UNLOAD", "DELETE BATCH 2", "LOAD silica", "UNLOAD"])
  expect send(edit state, "BATCHES") == "OK 2\n1\n3"
  expect send(edit state, "CURVE 1") == curve and send(edit state, "LAYERS 1") == layers
  for line in ["CURVE 2", "DELETE BATCH 2"] { expect send(edit state, line) == "ERR missing" }
}
