// Steps that are given by thickness.
import ../listings { curve_in, layers_in, mean_reflectance, meets_design }
import ../state { State }
import ../units { Nanometers }
import ./helpers {
  ar4, ar4_design, endings, field, listed_layers, pass, send, send_all, state_with,
}

const mirror =
  "RECIPE mirror " + List.filled(20, "tio2 thickness 58.5, sio2 thickness 94.2").join(",")

test "a recipe lists its steps by thickness among the others" {
  var state = State.new()
  send_all(edit state, [ar4, "RECIPE mixed ZrO2 Thickness 5, sio2 550 min, mgf2 thickness 1000"])
  expect send(edit state, "RECIPE ar4").lines()[..2] == ["OK 4", "tio2 thickness 12.500"]
  expect send(edit state, "RECIPE mixed")
    == "OK 3\nzro2 thickness 5.000\nsio2 550 min\nmgf2 thickness 1000.000"
}

test "a design comes out at its thicknesses, whatever the glass" {
  var state = State.new()
  glass = each("crown", "flint")
  send_all(edit state, [ar4, "LOAD {glass}", "RUN ar4", "WAIT"])
  curve = send(edit state, "UNLOAD")
  expect meets_design(layers_in(send(edit state, "LAYERS 1")), ar4_design)
  if glass == "crown" { expect 0.36 < mean_reflectance(curve_in(curve)) < 0.40 }
}

test "a mirror that's given by thickness runs to its end" {
  var state = State.new()
  send_all(edit state, [mirror, "LOAD crown", "RUN mirror", "WAIT"])
  pair: List<Nanometers> = [58.5, 94.2]
  design = List.filled_by(40, at => pair[at % 2])
  expect meets_design(listed_layers(edit state), design)
  expect state.coating(none).stack().reflectance(550) > 99.99
}

test "a layer by thickness keeps its pick and its thickness, however it's interrupted" {
  var state = state_with("crown", ["mgf2"])
  send_all(edit state, ["OPEN mgf2 thickness 700"])
  [unfinished] = endings(edit state)[..] else panic("there's one layer")
  expect unfinished.starts_with("unfinished mgf2 ") and unfinished.ends_with(" for 700.000")

  interruption = each("CLOSE", "COOL mgf2", "SEAL")
  while state.coating(none).unfinished is not none {
    expect endings(edit state) == [unfinished]
    send_all(edit state, [interruption, "WAIT", "PUMP", "WAIT", "HEAT mgf2", "WAIT"])
    if state.coating(none).unfinished is not none { send_all(edit state, ["RESUME"]) }
    pass(edit state, 300)
  }

  expect meets_design(listed_layers(edit state), [700])
  expect endings(edit state) == [unfinished.replace("unfinished", "signal")]
}

test "END cuts a layer by thickness short, and the next is picked for what's really there" {
  var state = state_with("crown", ["mgf2"])
  send_all(edit state, ["RECIPE two mgf2 thickness 100, tio2 thickness 50", "RUN two"])
  pass(edit state, 500)
  send_all(edit state, ["CLOSE", "END", "RESUME", "WAIT"])
  [cut, whole] = state.coating(none).layers[..] else panic("there are two layers")
  expect cut.thickness < 60 and cut.ending is :hand and cut.step.target == 100
  expect (whole.thickness - 50).abs() <= 0.2
}

test "a thickness that no wavelength can hold is refused as flat, and a run sticks at it" {
  var state = state_with("silica", ["sio2", "mgf2"])
  expect send(edit state, "OPEN sio2 thickness 100") == "ERR flat"
  expect send(edit state, "LAYERS") == "OK 0"

  send_all(edit state, ["RECIPE same sio2 thickness 100", "RUN same", "WAIT"])
  expect field(state, "run") == "stuck:flat" and not send(edit state, "STATUS").contains("=on:")

  send_all(edit state, ["ABORT", "HEAT mgf2", "WAIT", "OPEN mgf2 thickness 5", "WAIT"])
  expect meets_design(listed_layers(edit state), [5])
}
