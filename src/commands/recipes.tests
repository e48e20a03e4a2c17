// Saving recipes, and running them.
import ../listings { is_just_past_quarter_wave, meets_design }
import ../state { State }
import ./helpers { endings, field, listed_layers, pass, send, send_all, state_with }

const broadband = "RECIPE broadband al2o3 510 max, zro2 510 min, mgf2 510 min"

// ## Saving

test "a recipe is saved, replaced, listed and deleted" {
  var state = State.new()
  expect send(edit state, "RECIPE v-coat tio2 550 rise 7.5,MgF2  550 MIN , sio2 380 fall 1") == "OK"
  expect send(edit state, "RECIPE v-coat")
    == "OK 3\ntio2 550 rise 7.5000\nmgf2 550 min\nsio2 380 fall 1.0000"

  expect send(edit state, "recipe V-COAT zro2 780 max") == "OK"
  expect send(edit state, "RECIPE single mgf2 550 min") == "OK"
  expect send(edit state, "RECIPE v-coat") == "OK 1\nzro2 780 max"
  expect send(edit state, "RECIPES") == "OK 2\nsingle\nv-coat"

  expect send(edit state, "RECIPE {"a".repeat(32)} mgf2 550 min") == "OK"
  expect send(edit state, "RECIPE {"a".repeat(33)} mgf2 550 min") == "ERR bad_name"

  expect send(edit state, "DELETE RECIPE single") == "OK"
  expect send(edit state, "DELETE RECIPE single") == "ERR missing"
  expect send(edit state, "RECIPE single") == "ERR missing"
}

test "there's room for 1,000 recipes of up to 100 layers" {
  var state = State.new()
  expect send(edit state, "RECIPE 0 {"mgf2 550 min, ".repeat(99)}mgf2 550 min") == "OK"
  expect send(edit state, "RECIPE 0 {"mgf2 550 min, ".repeat(100)}mgf2 550 min")
    == "ERR too_many_layers"

  for name in 1..1_000 {
    expect send(edit state, "RECIPE {name} mgf2 550 min") == "OK"
  }

  expect send(edit state, "RECIPE extra mgf2 550 min") == "ERR full"
  expect send(edit state, "RECIPE 7 sio2 550 min") == "OK"
}

// ## Running

test "a recipe needs lenses, a finished layer to build on, and room for its own" {
  var state = State.new()
  send_all(edit state, ["RECIPE long {"mgf2 550 min, ".repeat(99)}mgf2 550 min"])
  expect send(edit state, "RUN short") == "ERR missing"
  expect send(edit state, "RUN long") == "ERR empty"

  send_all(edit state, ["LOAD crown", "RUN long"])
  while field(state, "shutter") != "open" { pass(edit state, 100) }
  send_all(edit state, ["ABORT"])
  expect field(state, "shutter") == "closed"
  expect send(edit state, "RUN long") == "ERR unfinished"
  send_all(edit state, ["END"])
  expect send(edit state, "RUN long") == "ERR too_many_layers"
}

test "a recipe takes the lenses from air to air, and makes a broadband coating" {
  var state = State.new()
  send_all(edit state, [broadband, "LOAD crown", "RUN broadband"])

  // The run has its own copy.
  send_all(edit state, ["RECIPE broadband sio2 400 hand", "WAIT"])
  expect field(state, "run") is none
  expect endings(edit state)
    == ["signal al2o3 510 max", "signal zro2 510 min", "signal mgf2 510 min"]

  expect send(edit state, "UNLOAD").starts_with("OK 41 batch=1\n")
  stack = state.coating(1).stack()
  for wavelength in 430..=640 { expect stack.reflectance(wavelength) < 0.4 }
}

test "a running recipe has the controls until it's paused, and it resumes from any state" {
  var state = State.new()
  send_all(edit state, [broadband, "LOAD crown", "RUN broadband"])
  while field(state, "material") != "zro2" { pass(edit state, 100) }
  for line in ["VENT", "SEAL", "COOL zro2", "END", "OPEN mgf2 550 min", "UNLOAD", "RUN broadband"] {
    expect send(edit state, line) == "ERR running"
  }

  send_all(edit state, ["CLOSE", "COOL zro2", "WAIT", "VENT", "WAIT"])
  expect send(edit state, "STATUS").ends_with("recipe=broadband done=1/3 run=paused")
  for line in ["OPEN mgf2 550 min", "UNLOAD", "RUN broadband"] {
    expect send(edit state, line) == "ERR paused"
  }

  send_all(edit state, ["RESUME", "WAIT"])
  expect endings(edit state)
    == ["signal al2o3 510 max", "signal zro2 510 min", "signal mgf2 510 min"]
}

test "pausing or aborting a recipe leaves its layer unfinished, and the layer resumes from there" {
  var state = state_with("crown", ["mgf2"])
  send_all(edit state, ["RECIPE single mgf2 550 min", "RUN single"])
  pass(edit state, 500)
  reached = state.coating(none)
  expect reached.unfinished is some(top) and 30 < top.thickness < 60

  send_all(edit state, each([["CLOSE"][..], ["ABORT"], ["CLOSE", "ABORT"]]))
  pass(edit state, 500)
  expect state.coating(none) == reached
  expect field(state, "valve") == "pumping" and field(state, "mgf2") == "on:1250"

  send_all(edit state, ["RESUME", "WAIT"])
  expect endings(edit state) == ["signal mgf2 550 min"]
  expect is_just_past_quarter_wave(state.coating(none).layers[0].thickness)
}

test "a recipe's hand step takes CLOSE, END and RESUME" {
  var state = State.new()
  send_all(edit state, ["RECIPE a mgf2 550 hand, tio2 thickness 20", "LOAD crown", "RUN a"])
  while field(state, "shutter") != "open" { pass(edit state, 100) }
  expect send(edit state, "END") == "ERR running"

  send_all(edit state, ["CLOSE", "END"])
  expect send(edit state, "STATUS").ends_with(" done=1/2 run=paused")
  send_all(edit state, ["RESUME", "WAIT"])
  [first, second] = listed_layers(edit state)[..] else panic("there are two layers")
  expect first.ending == "hand" and meets_design([second], [20])
}

test "a recipe's hand step that's left alone grows to the limit, and the run goes on" {
  var state = State.new()
  send_all(edit state, ["RECIPE a mgf2 550 hand, tio2 thickness 20", "LOAD crown", "RUN a", "WAIT"])
  [first, second] = listed_layers(edit state)[..] else panic("there are two layers")
  expect first.thickness == 5_000 and first.ending == "limit" and meets_design([second], [20])
}

test "a run goes on after its recipe is deleted" {
  var state = State.new()
  for line in ["RECIPE a mgf2 550 min, tio2 550 max", "LOAD crown", "RUN a", "DELETE RECIPE a"] {
    expect send(edit state, line) == "OK"
  }

  send_all(edit state, ["WAIT"])
  expect endings(edit state) == ["signal mgf2 550 min", "signal tio2 550 max"]
  expect send(edit state, "RUN a") == "ERR missing"
}

test "a recipe stops with its sources off at a step that couldn't be cut off" {
  var state = State.new()
  send_all(edit state, ["RECIPE a mgf2 550 min, sio2 550 rise 50", "LOAD crown", "RUN a", "WAIT"])
  expect send(edit state, "STATUS").ends_with("recipe=a done=1/2 run=stuck:unreachable")
  expect not send(edit state, "STATUS").contains("=on:")

  // Without a swap, the test glass stays as it is, so trying the step again would only heat its
  // source.
  expect send(edit state, "RESUME") == "ERR unreachable"
  send_all(edit state, ["CLOSE"])
  expect field(state, "run") == "stuck:unreachable"
  for line in ["OPEN mgf2 550 min", "UNLOAD", "RUN a"] {
    expect send(edit state, line) == "ERR stuck"
  }

  send_all(edit state, ["ABORT", "VENT", "WAIT"])
  expect endings(edit state) == ["signal mgf2 550 min"]
  expect send(edit state, "ABORT") == "ERR no_run"
}
