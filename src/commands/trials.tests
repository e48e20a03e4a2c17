// Trying a recipe.
import ../listings { curve_in, layers_in, mean_reflectance, meets_design }
import ../state { State }
import ./helpers {
  ar4, ar4_design, endings, field, listed_layers, pass, send, send_all, state_with,
}

test "a design is tried on bare glass, whatever the chamber is doing" {
  var state = State.new()
  send_all(edit state, [ar4])
  before = send(edit state, "STATUS")
  (layers, curve) =
    (send(edit state, "TRY LAYERS ar4 crown"), send(edit state, "try curve ar4 crown"))
  expect meets_design(layers_in(layers), ar4_design)
  expect layers.contains(" signal tio2 380 rise 15.2533 for 12.500\n")
  expect curve.lines().size == 42 and curve.starts_with("OK 41\n380 ")
  expect 0.36 < mean_reflectance(curve_in(curve)) < 0.40
  expect send(edit state, "TRY CURVE ar4 flint") != curve
  expect send(edit state, "STATUS") == before and send(edit state, "BATCHES") == "OK 0"
  expect send(edit state, "TRY LAYERS ar4") == "ERR empty"
  expect send(edit state, "TRY CURVE nosuch crown") == "ERR missing"
  expect send(edit state, "TRY CURVE ar4 ruby") == "ERR bad_glass"

  send_all(edit state, ["LOAD {each("crown", "flint")}", "RUN ar4"])
  while field(state, "material") != "sio2" { pass(edit state, 100) }
  expect send(edit state, "TRY CURVE ar4") == "ERR running"
  expect send(edit state, "TRY CURVE ar4 crown") == curve
  expect send(edit state, "TRY LAYERS ar4 crown") == layers
}

test "with no glass, a trial builds on the lenses in the chamber" {
  var state = state_with("crown", ["mgf2"])
  send_all(edit state, ["OPEN mgf2 550 hand"])
  pass(edit state, 500)
  send_all(edit state, ["END", "RECIPE top zro2 thickness 5, sio2 550 min"])
  there = listed_layers(edit state)

  [first, second, third] =
    layers_in(send(edit state, "TRY LAYERS top"))[..] else panic("there are three layers")
  expect there == [first] and listed_layers(edit state) == there
  expect meets_design([second], [5])
  expect third.ending == "signal" and third.step == "sio2 550 min"

  tried = mean_reflectance(curve_in(send(edit state, "TRY CURVE top")))
  send_all(edit state, ["RUN top", "WAIT"])
  expect (state.coating(none).layers[1].thickness - 5).abs() <= 0.2
  expect (mean_reflectance(curve_in(send(edit state, "CURVE"))) - tried).abs() < 0.05
}

test "with no glass, a trial is refused just as RUN would be" {
  cases: List<(List<Text>, Text)> = [
    (["DELETE RECIPE long", "RUN good"], "missing"),
    (["COOL mgf2", "WAIT", "VENT", "WAIT", "UNLOAD"], "empty"),
    (["OPEN mgf2 550 hand"], "unfinished"),
    (["OPEN mgf2 550 hand", "END"], "too_many_layers"),
    (["RUN good"], "running"),
    (["RUN good", "CLOSE"], "paused"),
    (["RUN bad", "WAIT"], "stuck"),
  ]

  (lines, reason) = each(cases)
  var state = state_with("crown", ["mgf2"])
  send_all(edit state, ["RECIPE good mgf2 550 hand", "RECIPE bad mgf2 550 rise 50"])
  send_all(edit state, ["RECIPE long {"mgf2 550 min, ".repeat(99)}mgf2 550 min"])
  for line in lines { send_all(edit state, [line]) }
  for line in ["TRY LAYERS long", "TRY CURVE long", "RUN long"] {
    expect send(edit state, line) == "ERR {reason}"
  }
}

test "a trial stops at the first step that would stick or that's ended by hand" {
  cases: List<(Text, Text, Text)> = [
    (List.filled(20, "tio2 550 max, sio2 550 min").join(","), "crown", "flat step 20"),
    ("sio2 thickness 100", "silica", "flat step 1"),
    ("mgf2 550 min, sio2 550 rise 20", "crown", "unreachable step 2"),
    ("mgf2 550 min, sio2 550 rise 20, sio2 550 hand", "crown", "unreachable step 2"),
    ("mgf2 550 min, sio2 550 hand, sio2 550 rise 20", "crown", "hand step 2"),
  ]

  (steps, glass, obstacle) = each(cases)
  var state = State.new()
  send_all(edit state, ["RECIPE a {steps}"])
  for report in ["LAYERS", "CURVE"] {
    reply = send(edit state, "TRY {report} a {glass}")
    expect reply.starts_with("ERR {obstacle} ") and reply.lines().size == 1
  }
}

test "a trial numbers the recipe's steps, and not the layers on the lenses" {
  var state = state_with("crown", ["mgf2"])
  send_all(edit state, ["OPEN mgf2 550 min", "WAIT", "RECIPE a sio2 550 rise 20"])
  expect send(edit state, "TRY LAYERS a").starts_with("ERR unreachable step 1 ")
}

test "a trial shows that a turn under 0.01% away is skipped" {
  var state = State.new()
  send_all(edit state, ["RECIPE a mgf2 550 min, mgf2 560 min"])
  tried = layers_in(send(edit state, "TRY LAYERS a crown"))
  expect tried.map(layer => F64(layer.thickness).round()) == [100.0, 205.0]
}

// ## Marginal steps

test "a trial refuses a step that a run might lay far from where it shows, or stick at" {
  cases: List<(Text, Text, Int)> = [
    ("mgf2 520 max, tio2 500 min", "silica", 2),
    ("mgf2 520 max, tio2 500 max after 1", "silica", 2),
    ("mgf2 thickness 188.65, tio2 500 min", "silica", 2),
    ("tio2 550 min, sio2 550 min", "silica", 2),
    ("mgf2 520 max, tio2 500 min, mgf2 550 hand", "silica", 2),
    ("al2o3 500 max, zro2 500 max, sio2 500 max, tio2 500 min", "silica", 4),
    ("tio2 510 max, zro2 620 max, sio2 640 max", "crown", 3),
  ]

  (steps, glass, number) = each(cases)
  var state = State.new()
  send_all(edit state, ["RECIPE a {steps}"])
  for report in ["LAYERS", "CURVE"] {
    reply = send(edit state, "TRY {report} a {glass}")
    expect reply.starts_with("ERR marginal step {number} ") and reply.lines().size == 1
    expect reply.contains("another wavelength") and reply.contains("by thickness")
  }
}

test "a trial with no marginal step lists its layers, or gives its other obstacle" {
  cases: List<(Text, Text, Text)> = [
    ("mgf2 520 max, tio2 520 min", "silica", "188.640 109.925"),
    ("mgf2 520 max, tio2 thickness 105.6", "silica", "188.640 105.600"),
    ("mgf2 520 max, tio2 500 min", "crown", "188.720 0.950"),
    ("mgf2 520 max, tio2 500 min", "flint", "188.560 3.150"),
    ("mgf2 550 min, mgf2 560 min", "crown", "100.080 204.880"),
    ("al2o3 510 max, zro2 510 min, mgf2 510 min", "crown", "78.270 123.840 92.560"),
  ]

  (steps, glass, thicknesses) = each(cases)
  var state = State.new()
  pairs = List.filled(15, "tio2 550 max, sio2 550 min").join(",")
  send_all(edit state, ["RECIPE a {steps}", "RECIPE mirror {pairs}"])
  tried = layers_in(send(edit state, "TRY LAYERS a {glass}"))
  expect tried.map(layer => "{layer.thickness}").join(" ") == thicknesses
  expect send(edit state, "TRY LAYERS mirror crown").starts_with("ERR flat step 20 ")
}

test "a recipe's first step is never marginal, and RUN and OPEN accept one that is" {
  var state = State.new()
  send_all(edit state, ["RECIPE base mgf2 520 max", "RECIPE top tio2 500 min"])
  send_all(edit state, ["RECIPE both mgf2 520 max, tio2 500 min"])
  send_all(edit state, ["LOAD silica", "RUN base", "WAIT"])
  expect send(edit state, "TRY LAYERS top").starts_with("OK 2\n")

  send_all(edit state, ["UNLOAD", "LOAD silica"])
  expect send(edit state, "TRY LAYERS both").starts_with("ERR marginal step 2 ")
  if each(true, false) {
    send_all(edit state, ["RUN both", "WAIT"])
  } else {
    send_all(edit state, ["PUMP", "WAIT", "HEAT mgf2", "HEAT tio2", "WAIT"])
    send_all(edit state, ["OPEN mgf2 520 max", "WAIT", "OPEN tio2 500 min", "WAIT"])
  }

  expect endings(edit state) == ["signal mgf2 520 max", "signal tio2 500 min"]
}

test "a step is marginal on the test glass, whatever the lenses are and have" {
  var state = state_with("crown", ["mgf2"])
  send_all(edit state, ["OPEN mgf2 550 min", "WAIT", "RECIPE a mgf2 520 max, tio2 500 min"])
  send_all(edit state, ["SWAP silica"])
  expect send(edit state, "TRY LAYERS a").starts_with("ERR marginal step 2 ")
  send_all(edit state, ["SWAP flint"])
  expect send(edit state, "TRY LAYERS a").starts_with("OK 3\n")
}
