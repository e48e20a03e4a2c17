// What a client is told when a line is refused.
import ../state { State }
import ./helpers { field, listed_layers, low, pass, respond, send, send_all, state_with }

// ## Malformed lines

test "a malformed line is told what's wrong with it" {
  var state = State.new()
  for (line, reason) in [
    ("HELLO", "unknown"),
    ("LOAD jade", "bad_glass"),
    ("CURVE last", "bad_batch"),
    ("OPEN mgf2", "arguments"),
    ("RECIPE", "arguments"),
    ("RECIPE a mgf2 550 min,", "arguments"),
    ("RECIPE a_b mgf2 550 min", "bad_name"),
    ("RECIPE a gold 550 min", "bad_material"),
    ("RECIPE a mgf2 379 min", "bad_wavelength"),
    ("RECIPE a mgf2 781 min", "bad_wavelength"),
    ("RECIPE a mgf2 99999999999999999999 min", "bad_wavelength"),
    ("RECIPE a mgf2 550", "bad_cutoff"),
    ("RECIPE a mgf2 550 min 2", "bad_cutoff"),
    ("OPEN mgf2 550 max after 0", "bad_cutoff"),
    ("OPEN mgf2 550 max after 21", "bad_cutoff"),
    ("OPEN mgf2 550 hand after 1", "bad_cutoff"),
    ("OPEN mgf2 550 max after", "bad_cutoff"),
    ("OPEN mgf2 550 max after -1", "bad_cutoff"),
    ("OPEN mgf2 550 max after 1.5", "bad_cutoff"),
    ("OPEN mgf2 550 max after 1 after 2", "bad_cutoff"),
    ("OPEN mgf2 550 after 1", "bad_cutoff"),
    ("OPEN mgf2 550 rise after 1", "bad_cutoff"),
    ("OPEN mgf2 550 rise after", "bad_level"),
    ("OPEN mgf2 550 rise 101 after", "bad_cutoff"),
    ("OPEN mgf2 thickness 4.999", "bad_thickness"),
    ("OPEN mgf2 thickness 1000.001", "bad_thickness"),
    ("OPEN mgf2 thickness 12.3456", "bad_thickness"),
    ("OPEN mgf2 thickness ten", "bad_thickness"),
    ("OPEN mgf2 thickness", "bad_thickness"),
    ("OPEN mgf2 thickness 100 after 1", "bad_thickness"),
    ("OPEN gold thickness 100", "bad_material"),
    ("OPEN mgf2 550 rise 3 for 100", "bad_cutoff"),
    ("RECIPE a mgf2 550 min, mgf2 thickness -5", "bad_thickness"),
    ("TRY", "arguments"),
    ("TRY CURVE", "arguments"),
    ("TRY STATUS a", "arguments"),
    ("TRY CURVE a crown flint", "arguments"),
    ("TRY CURVE a_b crown", "bad_name"),
    ("RECIPE a mgf2 550 fall -1", "bad_level"),
    ("RECIPE a mgf2 550 rise 100.0001", "bad_level"),
    ("RECIPE a mgf2 550 rise 1.00001", "bad_level"),
  ] {
    expect send(edit state, line) == "ERR {reason}"
  }
}

test "a step with several mistakes is refused for the first" {
  var state = State.new()
  expect send(edit state, "OPEN gold 379 max after 0") == "ERR bad_material"
  expect send(edit state, "OPEN mgf2 379 max after 0") == "ERR bad_wavelength"
  expect send(edit state, "OPEN mgf2 550 rise 101 after 0") == "ERR bad_level"
  expect send(edit state, "OPEN mgf2 550 rise 5 after 0") == "ERR bad_cutoff"
}

// ## A chamber that isn't ready

test "OPEN is refused for its cutoff before the vacuum or the source, and keeps a fresh glass" {
  var state = State.new()
  send_all(edit state, ["LOAD silica"])
  expect send(edit state, "OPEN sio2 550 max") == "ERR flat"
  expect send(edit state, "OPEN mgf2 550 rise 50") == "ERR unreachable"
  expect send(edit state, "OPEN mgf2 550 min") == "ERR vacuum"

  send_all(edit state, ["PUMP", "WAIT", "SWAP flint"])
  expect send(edit state, "OPEN mgf2 550 min") == "ERR cold"
  expect send(edit state, "LAYERS") == "OK 0"

  send_all(edit state, ["HEAT mgf2", "WAIT", "OPEN mgf2 550 min", "WAIT"])
  [layer] = listed_layers(edit state)[..] else panic("there's one layer")
  expect (layer.thickness - 99.9).abs() <= 0.2 and layer.step == "mgf2 550 min on flint"
}

// ## Advice

// Returns the commands that the line's refusal advises, in order, or none if it's accepted.
fn advice_for(state: State, line: Str) -> List<Text>? {
  var draft = copy state
  _ = respond(edit draft, line) catch reason {
    words = reason.explanation.words().map(word => "{word.trim_suffix(",")}")
    return words.filter(word => word.size > 1 and word.bytes.all(c => c is 'A'..='Z'))
  }

  none
}

test "each command that a refusal advises is accepted" {
  var state = state_with("crown", ["mgf2"])
  send_all(edit state, ["RECIPE good mgf2 550 hand", "RECIPE bad mgf2 550 rise 50"])
  send_all(edit state, [each("OPEN mgf2 550 hand", "RUN good", "RUN bad")])
  pass(edit state, 10)
  if each(true, false) { send_all(edit state, ["CLOSE"]) }

  var advised = List<Text>()
  for line in ["OPEN mgf2 550 min", "RUN good", "UNLOAD", "LOAD flint", "VENT", "RESUME", "END"] {
    if advice_for(state, line) is some(commands) { advised.extend(commands) }
  }

  expect not advised.is_empty()
  for at, command in advised {
    var draft = copy state

    // The RESUME that's advised along with a swap comes after it.
    if command == "RESUME" and advised.get(at - 1) == "SWAP" {
      send_all(edit draft, ["SWAP flint"])
    }

    expect send(edit draft, if command == "SWAP" { "SWAP flint" } else { command }) == "OK"
  }
}

test "a stuck run's refusal offers SWAP and RESUME, as well as ABORT" {
  var state = State.new()
  send_all(edit state, [low, "LOAD crown", "RUN low", "WAIT"])
  expect send(edit state, "UNLOAD") == "ERR stuck"
  expect advice_for(state, "UNLOAD") is some(advised) and advised == ["SWAP", "RESUME", "ABORT"]
}

test "when a run is in the way, the refusal names every command that would move the run on" {
  var state = state_with("crown", ["mgf2"])
  send_all(edit state, [low, "RECIPE good mgf2 550 hand", each("RUN good", "RUN low")])
  pass(edit state, 10)
  send_all(edit state, each([["STATUS"][..], ["CLOSE"], ["CLOSE", "SWAP flint"]]))

  refused = each("OPEN mgf2 550 min", "RUN good", "UNLOAD", "TRY LAYERS good")
  advised = advice_for(state, refused) else panic("the run is in the way")
  for line in [
    "PUMP",
    "SEAL",
    "VENT",
    "HEAT tio2",
    "COOL mgf2",
    "LOAD flint",
    "SWAP flint",
    "OPEN mgf2 550 min",
    "CLOSE",
    "RESUME",
    "END",
    "RUN good",
    "ABORT",
    "UNLOAD",
  ] {
    var draft = copy state
    _ = send(edit draft, line)
    if field(draft, "run") != field(state, "run") { expect advised.has(line.cut(' ').0) }
  }
}
