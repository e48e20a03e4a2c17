import ./protocol

// Handles a line as talk.stet does, but without a disk. A refusal is cut down to its name.
fn send(edit state: State, line: Str) -> Text {
  var draft = copy state
  reply = respond(edit draft, line) catch reason { return "ERR {reason.name}" }
  state = draft
  reply
}

fn respond(edit state: State, line: Str) -> Text {
  match protocol.parse(line) {
    :query(query) => answer(state, query)
    :command(command) => run(edit state, command)
    :wait => {
      while not state.is_settled() { state.advance(1) }
      answer(state, :status)
    }
  }
}

fn send_all(edit state: State, lines: [Str]) {
  for line in lines { expect send(edit state, line).starts_with("OK") }
}

test "the chamber is pumped down, loses its vacuum when it's sealed, and is vented" {
  var state = State.new()
  expect send(edit state, "STATUS")
    .starts_with("OK valve=venting pressure=101325.000000 vacuum=poor")
  expect state.is_at_rest()

  expect send(edit state, "PUMP") == "OK"
  state.advance(3_000)
  expect send(edit state, "STATUS").contains("vacuum=poor")
  expect send(edit state, "WAIT").contains("vacuum=good")
  state.advance(1_000)
  expect send(edit state, "STATUS").contains("pressure=0.000200") and state.is_at_rest()

  expect send(edit state, "SEAL") == "OK"
  state.advance(96)
  expect send(edit state, "STATUS").contains("pressure=0.005000 vacuum=good")
  state.advance(1)
  expect send(edit state, "STATUS").contains("pressure=0.005050 vacuum=poor")
  state.advance(20_000)
  expect send(edit state, "STATUS").contains("pressure=1.000000") and state.is_at_rest()

  expect send(edit state, "VENT") == "OK"
  expect send(edit state, "WAIT").contains("valve=venting pressure=101325.000000")
}

test "a source heats only once the air is out" {
  var state = State.new()
  expect send(edit state, "HEAT mgf2") == "ERR air"
  expect send(edit state, "PUMP") == "OK"
  expect send(edit state, "HEAT mgf2") == "ERR air"

  // The pressure hasn't risen yet, but it's about to.
  send_all(edit state, ["WAIT", "VENT"])
  expect send(edit state, "HEAT mgf2") == "ERR air"

  send_all(edit state, ["PUMP", "HEAT mgf2", "HEAT zro2"])
  expect send(edit state, "WAIT")
    .contains("mgf2=on:1250 sio2=off:20 al2o3=off:20 zro2=on:2500 tio2=off:20")
}

test "the chamber can't be vented from when a source is turned on until it has cooled to 100 C" {
  var state = State.new()
  material = each(["mgf2", "sio2", "al2o3", "zro2", "tio2"])
  send_all(edit state, ["PUMP", "WAIT", "HEAT {material}"])
  expect send(edit state, "VENT") == "ERR hot"

  send_all(edit state, ["WAIT", "COOL {material}"])
  while not send(edit state, "STATUS").contains("{material}=off:100 ")
      and not send(edit state, "STATUS").ends_with("{material}=off:100") {
    expect send(edit state, "VENT") == "ERR hot"
    state.advance(1)
  }

  expect send(edit state, "VENT") == "OK"
}

test "a recipe is saved, replaced, listed and deleted" {
  var state = State.new()
  expect send(edit state, "RECIPE v-coat tio2 550 rise 7.5,MgF2  550 MIN , sio2 380 fall 1") == "OK"
  expect send(edit state, "RECIPE v-coat")
    == "OK 3\ntio2 550 rise 7.5000\nmgf2 550 min\nsio2 380 fall 1.0000"

  expect send(edit state, "recipe V-COAT zro2 780 max") == "OK"
  expect send(edit state, "RECIPE single mgf2 550 min") == "OK"
  expect send(edit state, "RECIPE v-coat") == "OK 1\nzro2 780 max"
  expect send(edit state, "RECIPES") == "OK 2\nsingle\nv-coat"

  expect send(edit state, "DELETE RECIPE single") == "OK"
  expect send(edit state, "DELETE RECIPE single") == "ERR missing"
  expect send(edit state, "RECIPE single") == "ERR missing"
}

test "a malformed line is told what's wrong with it" {
  var state = State.new()
  for (line, reason) in [
    ("HELLO", "unknown"),
    ("RECIPE", "arguments"),
    ("RECIPE a mgf2 550 min,", "arguments"),
    ("RECIPE a_b mgf2 550 min", "bad_name"),
    ("RECIPE a gold 550 min", "bad_material"),
    ("RECIPE a mgf2 379 min", "bad_wavelength"),
    ("RECIPE a mgf2 781 min", "bad_wavelength"),
    ("RECIPE a mgf2 99999999999999999999 min", "bad_wavelength"),
    ("RECIPE a mgf2 550", "bad_cutoff"),
    ("RECIPE a mgf2 550 min 2", "bad_cutoff"),
    ("RECIPE a mgf2 550 fall -1", "bad_level"),
    ("RECIPE a mgf2 550 rise 100.0001", "bad_level"),
    ("RECIPE a mgf2 550 rise 1.00001", "bad_level"),
  ] {
    expect send(edit state, line) == "ERR {reason}"
  }
}

test "there's room for 1,000 recipes of up to 100 layers" {
  var state = State.new()
  expect send(edit state, "RECIPE 0 {"mgf2 550 min, ".repeat(99)}mgf2 550 min") == "OK"
  expect send(edit state, "RECIPE 0 {"mgf2 550 min, ".repeat(100)}mgf2 550 min")
    == "ERR too_many_layers"

  for name in 1..1_000 {
    expect send(edit state, "RECIPE {name} mgf2 550 min") == "OK"
  }

  expect send(edit state, "RECIPE extra mgf2 550 min") == "ERR full"
  expect send(edit state, "RECIPE 7 sio2 550 min") == "OK"
}
