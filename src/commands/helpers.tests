// What the tests in this folder share. They send lines to a State, with no server, disk or clock.
import ../commands
import ../listings { ListedLayer, layers_in }
import ../protocol
import ../state { State }
import ../units { Nanometers }

// ## Working the chamber

// Handles a line as talk.stet does. A refusal is cut down to its name.
pub fn send(edit state: State, line: Str) -> Text {
  var draft = copy state
  reply = respond(edit draft, line) catch reason { return "ERR {reason.name}" }
  state = draft
  reply
}

pub fn send_all(edit state: State, lines: [Str]) {
  for line in lines { expect send(edit state, line).starts_with("OK") }
}

// Fails with the line's refusal, if it has one.
pub fn respond(edit state: State, line: Str) -> Text {
  match protocol.parse(line) {
    :query(query) => commands.answer(state, query)
    :trial(request) => commands.answer_trial(commands.set_up_trial(state, request), request.report)
    :command(command) => commands.run(edit state, command)
    :quit => "OK"
    :wait | :watch => {
      while not state.controller.is_settled() { pass(edit state, 1) }
      commands.answer(state, :status)
    }
  }
}

pub fn pass(edit state: State, ticks: Int) { state.advance(ticks, Random.below(1 << 60)) }

// The lenses are under vacuum, and these sources are ready.
pub fn state_with(glass: Str, materials: [Str]) -> State {
  var state = State.new()
  send_all(edit state, ["LOAD {glass}", "PUMP", "WAIT"])
  for material in materials { send_all(edit state, ["HEAT {material}"]) }
  send_all(edit state, ["WAIT"])
  state
}

// ## Reading the chamber

// Returns the value of one of the status line's fields.
pub fn field(state: State, name: Str) -> Text? {
  status = commands.answer(state, :status) catch _ { panic("STATUS is never refused") }
  status.words().filter_map(word => word.strip_prefix("{name}=").map(value => "{value}")).first()
}

pub fn listed_layers(edit state: State) -> List<ListedLayer> {
  layers_in(send(edit state, "LAYERS"))
}

// Returns what ended each layer and its step, leaving out the numbers that vary.
pub fn endings(edit state: State) -> List<Text> {
  listed_layers(edit state).map(layer => "{layer.ending} {layer.step}")
}

// ## Recipes

// A four-layer antireflection coating for crown glass.
pub const ar4 =
  "RECIPE ar4 tio2 thickness 12.5, sio2 thickness 33, tio2 thickness 115, mgf2 thickness 92"

pub const ar4_design: List<Nanometers> = [12.5, 33, 115, 92]

// Its level is unreachable on crown and on silica, so a run sticks until flint is swapped in.
pub const low = "RECIPE low mgf2 550 fall 1"
