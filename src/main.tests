// These tests run the real main on a simulated network, disk and clock.
import tasks
import server/scenarios {
  checkpoint, close, kill, power_loss, send_sigterm, set_disk_fault, start, wait, write_bytes,
  write_bytes_until,
}
import ./listings { ListedLayer, is_just_past_quarter_wave, layers_in }
import ./units { Nanometers }
import ./vessel { Vessel }

with scenarios

fn with_server(scenario: fn()) {
  scenarios.run(main, settings: ["--port", "8090", "--speed", "100"], scenario)
}

// Sends a request on the named connection, which stays open. Returns the reply, which is empty if
// there wasn't one.
fn send(connection: Str, request: Str) -> Text {
  write_bytes(connection, "{request}\n", 1m).bytes().utf8_lossy().trim_end()
}

// Sends a request, and returns the lines that arrive, up to the first that starts with OK.
fn send_until_ok(connection: Str, request: Str) -> List<Text> {
  reply = write_bytes_until(
    connection,
    "{request}\n",
    1m,
    so_far => so_far.bytes().split('\n').any(line => line.starts_with("OK")),
  )
  reply.bytes().utf8_lossy().lines().map(line => "{line}")
}

fn connect_and_send(requests: Str) -> net.Conn {
  :ok(socket) = Net.connect("127.0.0.1", 8090) else panic("the server is listening")
  expect Net.write(socket, "{requests}\n") is :sent
  socket
}

// Returns all that the server sends before it closes.
fn read_to_end(socket: net.Conn) -> Text {
  var reply = List<u8>()
  while Net.read(socket, edit reply, 4_096) is :ok(_) {}
  reply.utf8_lossy()
}

// Sends the requests on a new connection and then closes its sending side, as `echo … | nc -N`
// does. Returns all of the replies.
fn send_and_half_close(requests: Str) -> Text {
  socket = connect_and_send(requests)
  Net.shutdown(socket)
  read_to_end(socket)
}

fn send_all(requests: [Str]) {
  for request in requests { expect send("engineer", request).starts_with("OK") }
}

fn layers(connection: Str) -> List<ListedLayer> { layers_in(send(connection, "LAYERS")) }

// Returns the thickness of the lenses' only layer, which its signal has to have ended.
fn only_finished_thickness(connection: Str) -> Nanometers {
  [layer] = layers(connection)[..] else panic("there's one layer")
  expect layer.ending == "signal"
  layer.thickness
}

test "a recipe survives a power failure" {
  with_server(() => {
    expect send("before", "\r\nRECIPE single mgf2 550 min\r") == "OK"
    power_loss()
    start([])
    expect send("after", "RECIPE single") == "OK 1\nmgf2 550 min"
  })
}

test "a refusal keeps the connection open, but a line that isn't a command closes it" {
  with_server(() => {
    reply = write_bytes("stranger", "RECIPE a\nHELLO\nRECIPE a mgf2 550 min\n", 1s)
    expect reply.bytes()
      == "ERR missing there's no such record\nERR unknown there's no such command\n"
    expect reply.is_closed()
    expect send("engineer", "RECIPES") == "OK 0"
    expect send("engineer", "RECIPE {"a".repeat(5_000)}").starts_with("ERR too_long ")
  })
}

test "every command is refused for the wrong arguments, and the connection stays open" {
  take_none = "STATUS WAIT WATCH QUIT PUMP SEAL VENT UNLOAD BATCHES CLOSE RESUME END ABORT RECIPES"
  need_some = "HEAT COOL LOAD SWAP OPEN RUN RECIPE DELETE TRY"
  var lines: List<Text> = ["CURVE 1 2", "LAYERS 1 2"]
  for command in take_none.words() { lines.push("{command} now") }
  for command in need_some.words() { lines.push(command) }

  with_server(() => {
    for line in lines {
      reply = write_bytes("engineer", "{line}\n", 1s)
      expect reply.bytes().starts_with("ERR arguments ") and not reply.is_closed()
    }
  })
}

test "a line that isn't UTF-8 isn't a command" {
  with_server(() => {
    reply = write_bytes("stranger", concat(["RECIPE ", [u8(0xff)], "\nPUMP\n"]), 1s)
    expect reply.bytes() == "ERR unknown there's no such command\n" and reply.is_closed()
    expect send("engineer", "STATUS").contains("valve=venting")
  })
}

test "a line may have 4,096 bytes" {
  with_server(() => {
    expect send("engineer", "RECIPES".pad_end(4_096)) == "OK 0"
    expect send("engineer", "RECIPES".pad_end(4_097)).starts_with("ERR too_long ")
  })
}

test "a connection is closed once it has been silent for an hour" {
  with_server(() => {
    expect send("engineer", "RECIPES") == "OK 0"
    wait(59m)
    expect send("engineer", "RECIPES") == "OK 0"
    wait(61m)
    expect write_bytes("engineer", "", 1s).is_closed()
  })
}

test "a client isn't dropped while it waits, even for over an hour" {
  with_server(() => {
    expect send("engineer", "PUMP\nWAIT\nRECIPES") == "OK"
    set_disk_fault(:full)
    wait(2h)
    set_disk_fault(:ok)
    wait(10s)
    reply = send("engineer", "")
    expect reply.starts_with("OK valve=pumping") and reply.ends_with("\nOK 0")
  })
}

test "a command that can't be saved isn't confirmed, and the ones after it aren't run" {
  with_server(() => {
    set_disk_fault(:full)
    reply = write_bytes("first", "RECIPE single mgf2 550 min\nRECIPES\n", 1m)
    expect reply.bytes() == "ERR down the command may not have been saved\n" and reply.is_closed()
    set_disk_fault(:ok)
    expect send("second", "RECIPES") == "OK 0"
  })
}

test "WAIT holds back the commands after it until the chamber has settled" {
  with_server(() => {
    expect send("engineer", "PUMP\nWAIT\nSEAL") == "OK"
    expect send("visitor", "STATUS").contains("valve=pumping")

    reply = send("engineer", "")
    expect reply.starts_with("OK valve=pumping") and reply.contains("vacuum=good")
    expect reply.ends_with("\nOK")
  })
}

test "WAIT waits for a run that has yet to move anything" {
  with_server(() => {
    send_all(["RECIPE single mgf2 550 min", "LOAD crown"])
    expect send("engineer", "RUN single\nWAIT") == "OK"
    expect send("engineer", "").ends_with(" shutter=closed glass=crown layers=1")
  })
}

test "a shutdown isn't held up by a client that waits or watches" {
  with_server(() => {
    expect send("engineer", "PUMP\nWAIT") == "OK"
    expect write_bytes("visitor", "WATCH\n", 100ms).bytes().starts_with("* ")
    since = checkpoint()
    send_sigterm()
    expect since.exit_codes() == [0]
    expect checkpoint().at - since.at < 1_500
  })
}

test "WATCH shows each change until the chamber has settled" {
  with_server(() => {
    expect send("engineer", "PUMP") == "OK"
    lines = send_until_ok("engineer", "WATCH")
    expect lines.size > 20 and Set.of(lines).size == lines.size
    expect lines[..lines.size - 1].all(line => line.starts_with("* ") and line.contains("=poor"))
    expect lines.last() is some(last) and last.starts_with("OK ") and last.contains("vacuum=good")
  })
}

test "WATCH goes on showing changes to a client that has closed its sending side" {
  with_server(() => {
    expect send("engineer", "PUMP") == "OK"
    expect send_and_half_close("WATCH").lines().count(line => line.starts_with("* ")) > 20
  })
}

test "a client gets the same replies whether or not it closes its sending side" {
  work = each("LOAD crown", "PUMP", "PUMP\nWAIT\nHEAT zro2", "PUMP\nWAIT\nVENT")
  ending = each(
    "STATUS",
    "RECIPE a mgf2 550 min\nTRY CURVE a crown\nRECIPES",
    "HELLO",
    "WAIT",
    "WATCH",
    "WAIT\nCURVE",
    "WATCH\nWATCH",
  )
  requests = "{work}\n{ending}"

  var kept_open = "", half_closed = ""
  with_server(() => {
    kept_open = write_bytes_until("engineer", "{requests}\n", 10s, _ => false).bytes().utf8_lossy()
  })

  with_server(() => { half_closed = send_and_half_close(requests) })
  expect kept_open.starts_with("OK") and half_closed == kept_open
}

test "the next line ends a WATCH" {
  with_server(() => {
    expect send("engineer", "PUMP") == "OK"
    expect write_bytes("engineer", "WATCH\n", 100ms).bytes().starts_with("* ")

    replies = send_until_ok("engineer", "SEAL").filter(line => not line.starts_with("* "))
    expect replies.size == 2 and replies[0].starts_with("OK valve=pumping") and replies[1] == "OK"
  })
}

test "QUIT closes the connection, and the chamber carries on" {
  with_server(() => {
    reply = write_bytes("engineer", "PUMP\nQUIT\nVENT\n", 1s)
    expect reply.bytes() == "OK\nOK\n" and reply.is_closed()
    expect send("visitor", "WAIT").contains("vacuum=good")
  })
}

// ## Clients that quit
// test/left_behind.py has those that quit during a WAIT.

test "an END behind a WAIT runs if its client has only closed its sending side" {
  with_server(() => {
    send_all(["LOAD crown", "PUMP", "WAIT", "HEAT tio2", "WAIT", "OPEN tio2 thickness 1000"])
    script = connect_and_send("WAIT\nEND")
    wait(200ms)
    Net.shutdown(script)
    wait(1s)

    send_all(["CLOSE"])
    [status, "OK"] = read_to_end(script).lines()[..] else panic("there are two replies")
    expect status.starts_with("OK valve=pumping ") and status.contains(" shutter=closed ")
    expect layers("engineer")[0].ending == "hand"
  })
}

test "the lines behind a WAIT run past a refusal and another WAIT, and stop at QUIT" {
  with_server(() => {
    replies = send_and_half_close("PUMP\nWAIT\nHEAT gold\nHEAT mgf2\nWAIT\nQUIT\nCOOL mgf2")
    ["OK", pumped, refused, "OK", heated, "OK"] = replies.lines()[..] else panic("wrong replies")
    expect pumped.starts_with("OK valve=pumping ") and refused.starts_with("ERR bad_material ")
    expect heated.starts_with("OK valve=pumping ") and heated.contains(" mgf2=on:1250 ")
    expect send("engineer", "STATUS").contains(" mgf2=on:1250 ")
  })
}

test "a client that quits after its WAIT has ended takes the rest of its lines with it" {
  with_server(() => {
    send_all(["RECIPE a mgf2 550 min", "PUMP"])
    script = connect_and_send("WAIT\nRECIPE b tio2 550 max\n{each("", "WAIT\n")}DELETE RECIPE a")
    if each(true, false) { Net.shutdown(script) }
    wait(1s)

    // This ends the WAIT, and the client quits while its next line is being saved.
    set_disk_fault(:slow(2s))
    send_all(["SEAL"])
    Net.close(script)
    wait(1m)
    expect send("engineer", "RECIPES") == "OK 2\na\nb"
  })
}

test "lines that aren't behind a WAIT still run after their client has quit" {
  with_server(() => {
    send_all(["RECIPE a mgf2 550 min", "PUMP"])
    script = connect_and_send(each("STATUS", "WAIT"))
    var reply = List<u8>()
    expect Net.read(script, edit reply, 4_096) is :ok(_)

    set_disk_fault(:slow(2s))
    expect Net.write(script, "RECIPE b tio2 550 max\nDELETE RECIPE a\n") is :sent
    wait(1s)
    net.reset(script)
    wait(1m)
    expect send("engineer", "RECIPES") == "OK 1\nb"
  })
}

// ## The clock

// Returns the rates that a new server shows as it lays its first layer.
fn rates_of_a_first_layer() -> List<Nanometers> {
  var rates = List<Nanometers>()
  with_server(() => {
    send_all(["RECIPE single mgf2 550 min", "LOAD crown", "RUN single"])
    for line in send_until_ok("engineer", "WATCH") {
      if reading(line, "rate") is some(rate) { rates.push(rate) }
    }
  })

  rates
}

fn reading(status: Str, name: Str) -> Nanometers? {
  Nanometers.read((try status.cut_text(" {name}=").1).cut(' ').0)
}

test "the rate differs from run to run" {
  (first, second) = (rates_of_a_first_layer(), rates_of_a_first_layer())
  expect first.size > 10 and second.size > 10
  expect first[..10] != second[..10]
}

// Each save then has one jolt, so a seed that was used again would push the rate only one way.
test "in real time, the rate wanders both ways and the layer grows at that many nm a second" {
  scenarios.run(main, settings: ["--port", "8090"], () => {
    send_all(["LOAD crown", "PUMP"])
    wait(6m)
    send_all(["HEAT mgf2"])
    wait(30s)
    send_all(["OPEN mgf2 550 hand"])

    // A reply is read for 100 ms, so these are a second apart.
    var rates = List<Nanometers>()
    for _ in 0..60 {
      wait(900ms)
      rates.push(reading(send("engineer", "STATUS"), "rate") else panic("the shutter is open"))
    }

    changes = List.filled_by(59, at => rates[at + 1] - rates[at])
    expect changes.count(change => change > 0) > 10 and changes.count(change => change < 0) > 10
    expect (layers("engineer")[0].thickness - rates.sum()).abs() < 1
  })
}

// Tells the chamber's time from how far it has been pumped down from the atmosphere.
fn ticks_pumped() -> Int {
  status = send("clock", "STATUS")
  var vessel = Vessel(), ticks = 0
  vessel.set_valve(:pumping)
  while not status.contains(" pressure={vessel.pressure} ") {
    expect not vessel.has_good_vacuum()
    vessel.tick()
    ticks += 1
  }

  ticks
}

fn ticks_in_ten_seconds() -> Int {
  before = ticks_pumped()
  wait(9_900ms)  // A reply is read for 100 ms.
  ticks_pumped() - before
}

test "speed 1 is real time on a disk that takes 30 ms to save" {
  scenarios.run(main, settings: ["--port", "8090"], () => {
    send_all(["PUMP"])
    set_disk_fault(:slow(30ms))
    expect 99 <= ticks_in_ten_seconds() <= 101
  })
}

test "the chamber keeps to its speed for as long as a save takes less than a tick" {
  (speed, save_time) = (each(1, 20), each(0ms, 10ms, 50ms, 80ms))
  scenarios.run(main, settings: ["--port", "8090", "--speed", "{speed}"], () => {
    send_all(["PUMP"])
    set_disk_fault(:slow(save_time))
    expect 99 * speed <= ticks_in_ten_seconds() <= 101 * speed
  })
}

test "the chamber doesn't rush to make up for time that it lost to its disk" {
  scenarios.run(main, settings: ["--port", "8090"], () => {
    send_all(["PUMP"])
    set_disk_fault(each(:full, :slow(2s)))
    expect ticks_in_ten_seconds() <= 6

    set_disk_fault(:ok)
    expect 75 <= ticks_in_ten_seconds() <= 101
    expect 99 <= ticks_in_ten_seconds() <= 101
  })
}

test "a clock that has no time left to sleep holds up neither a command nor a shutdown" {
  scenarios.run(main, settings: ["--port", "8090"], () => {
    send_all(["PUMP"])
    set_disk_fault(:slow(300ms))
    wait(2s)
    expect write_bytes("engineer", "RECIPE single mgf2 550 min\n", 1s).bytes() == "OK\n"

    since = checkpoint()
    send_sigterm()
    expect since.exit_codes() == [0]
  })
}

test "time goes on once the chamber has settled, so a sealed one loses its vacuum" {
  with_server(() => {
    send_all(["PUMP", "WAIT", "SEAL"])
    wait(30s)
    expect send("engineer", "STATUS").starts_with("OK valve=sealed pressure=1.000000 vacuum=poor")
  })
}

// ## Crashes and races

// Leaves a layer of mgf2 partly grown, with its shutter closed.
fn grow_part_of_a_layer() {
  send_all(["LOAD crown", "PUMP", "WAIT", "HEAT mgf2", "WAIT", "OPEN mgf2 550 min", "CLOSE"])
}

type Stop = kill | power_loss | sigterm

fn stop_and_restart(stop: Stop) {
  match stop {
    :kill => kill()
    :power_loss => power_loss()
    :sigterm => send_sigterm()
  }

  wait(1m)
  start([])
}

test "a growing layer goes on from its thickness after the server stops, however long for" {
  scenarios.run(main, settings: ["--port", "8090", "--speed", "20"], () => {
    grow_part_of_a_layer()
    send_all(["RESUME"])
    wait(2s)
    before = layers("engineer")[0].thickness
    expect before > 20

    stop_and_restart(each(Stop.all))

    // It grows by 2 nm at most in each 100 ms, and did so for a moment on either side of the stop.
    after = layers("after")[0]
    expect before <= after.thickness <= before + 6 and after.ending == "unfinished"
  })
}

test "a layer that was interrupted before a stop is exactly as it was after it, and resumes" {
  scenarios.run(main, settings: ["--port", "8090", "--speed", "20"], () => {
    send_all(["RECIPE single mgf2 550 min", "LOAD crown", "PUMP", "WAIT", "HEAT mgf2", "WAIT"])
    send_all(["RUN single"])
    wait(2s)
    send_all(each([["CLOSE"][..], ["ABORT"], ["ABORT", "RESUME", "SEAL", "WAIT", "PUMP"]]))
    wait(10s)
    before = send("engineer", "STATUS\nLAYERS\nCURVE")
    expect before.contains(" unfinished mgf2 550 min\n")

    stop_and_restart(each(Stop.all))
    wait(10s)
    expect send("after", "STATUS\nLAYERS\nCURVE") == before

    expect send("after", "RESUME") == "OK" and send("after", "WAIT").starts_with("OK ")
    expect is_just_past_quarter_wave(only_finished_thickness("after"))
  })
}

// Waits until the top layer is this thick.
fn wait_for_thickness(connection: Str, thickness: Nanometers) {
  while layers(connection).last() is some(top) and top.thickness < thickness {}
}

test "a count of turns and a pick both survive a pause, a stop and a lost vacuum" {
  with_server(() => {
    send_all(["LOAD crown", "PUMP", "WAIT", "HEAT tio2", "HEAT mgf2", "WAIT"])
    send_all(["OPEN tio2 450 rise 12 after 3"])
    wait_for_thickness("engineer", 70)
    send_all(["CLOSE", "RESUME"])
    wait_for_thickness("engineer", 120)
    stop_and_restart(each(Stop.all))
    expect send("after", "WAIT").starts_with("OK ")
    first = only_finished_thickness("after")
    expect (first - 199.1).abs() <= 0.1

    expect send("after", "OPEN mgf2 thickness 700") == "OK"
    expect send("after", "SEAL") == "OK" and send("after", "WAIT").contains("shutter=tripped")
    picked = send("after", "LAYERS").cut_text(" unfinished ").1 else panic("it has tripped")
    for request in ["PUMP", "WAIT", "RESUME"] { expect send("after", request).starts_with("OK") }
    wait_for_thickness("after", 400)
    stop_and_restart(:kill)

    expect send("last", "WAIT").starts_with("OK ")
    expect 699.8 <= layers("last")[1].thickness <= 700.2
    expect send("last", "LAYERS").ends_with(" signal {picked}") and picked.ends_with(" for 700.000")
  })
}

test "a swap survives a stop, and the run that it unstuck goes on" {
  with_server(() => {
    send_all(["RECIPE low mgf2 550 fall 1", "LOAD crown", "RUN low"])
    expect send("engineer", "WAIT").ends_with(" run=stuck:unreachable")
    send_all(["SWAP silica", "RESUME"])
    expect send("engineer", "WAIT").ends_with(" layers=0 recipe=low done=0/1 run=stuck:unreachable")
    send_all(["SWAP flint"])

    stop_and_restart(each(Stop.all))
    expect send("after", "STATUS").ends_with(" test=flint layers=0 recipe=low done=0/1 run=paused")
    expect send("after", "RESUME") == "OK"
    expect send("after", "WAIT").ends_with(" glass=crown test=flint layers=1")
    thickness = only_finished_thickness("after")
    expect (thickness - 78.7).abs() <= 0.2 and send("after", "LAYERS").ends_with(" on flint")
  })
}

test "the chamber stands still while its disk is full, and then goes on" {
  with_server(() => {
    grow_part_of_a_layer()
    send_all(["RESUME"])
    set_disk_fault(:full)
    before = layers("engineer")
    wait(10s)
    expect layers("engineer") == before and before[0].ending == "unfinished"

    set_disk_fault(:ok)
    send_all(["WAIT"])
    expect is_just_past_quarter_wave(only_finished_thickness("engineer"))
  })
}

// This runs many times, each with a different fault inside `simulate`: a crash, a power loss, a
// full disk or a failed sync, at each write and sync in turn.
test "whatever fails during a recipe, nothing that was seen is lost and each layer is laid once" {
  scenarios.run(main, settings: ["--port", "8090", "--speed", "1000"], () => {
    send_all(["RECIPE two mgf2 550 min, mgf2 550 max", "LOAD crown", "PUMP", "WAIT", "RUN two"])
    seen = simulate(() => {
      wait(100ms)
      send("visitor", "STATUS")
    })

    // The fault may have cut the visitor off.
    if seen.cut_text("thickness=").1 is some(rest) {
      at = if seen.contains("layers=0") { 0 } else { 1 }
      expect Nanometers.read(rest.cut(' ').0) is some(was) and layers("after")[at].thickness >= was
    }

    expect send("after", "WAIT").contains("valve=venting")
    [first, second] = layers("after")[..] else panic("there are two layers")
    expect first.ending == "signal" and second.ending == "signal"
    expect is_just_past_quarter_wave(first.thickness)
    expect 199.431 < first.thickness + second.thickness < 200.1  // Just past a half wave.
  })
}

test "whatever fails, unloaded lenses are either on record or still in the chamber" {
  with_server(() => {
    send_all(["LOAD flint"])
    curve = send("engineer", "CURVE")
    reply = simulate(() => send("engineer", "UNLOAD"))

    // A save outlasts a connection that's cut off, and mustn't land between the two reads.
    wait(1m)
    (inside, recorded) = (send("after", "CURVE"), send("after", "CURVE 1"))
    was_saved = recorded == curve and inside.starts_with("ERR empty ")
    was_dropped = inside == curve and recorded.starts_with("ERR missing ")
    expect was_saved or (was_dropped and not reply.starts_with("OK"))
  })
}

test "a command whose client is cut off during its save shows only once it has been saved" {
  with_server(() => {
    send_all(["LOAD flint"])
    set_disk_fault(:slow(2s))
    expect write_bytes("engineer", "UNLOAD\n", 500ms).bytes().is_empty()
    close("engineer")
    expect send("after", "BATCHES") == "OK 0" and send("after", "LAYERS") == "OK 0"

    wait(1m)
    expect send("after", "BATCHES") == "OK 1\n1"
      and send("after", "LAYERS").starts_with("ERR empty ")
  })
}

test "a deleted batch's number isn't used again after a power failure" {
  with_server(() => {
    send_all(["LOAD flint", "UNLOAD", "DELETE BATCH 1", "LOAD crown"])
    power_loss()
    start([])
    expect send("after", "UNLOAD").starts_with("OK 41 batch=2\n")
  })
}

// Sends each request from its own client, all at once, and returns how each reply begins.
fn race(requests: [Str]) -> List<Text> {
  tasks.map_index(requests.size, at => {
    send("client-{at}", requests[at]).words().list().first_items(2).join(" ")
  })
}

test "trials that race with a run are answered from before it or refused, and save nothing" {
  with_server(() => {
    send_all(["RECIPE two mgf2 thickness 50, tio2 550 max", "LOAD crown"])
    before = send("engineer", "STATUS\nLAYERS\nRECIPES\nBATCHES")

    // Anything that had to be saved would now be refused.
    set_disk_fault(:full, optional: true)
    expect race(["TRY LAYERS two", "TRY CURVE two", "TRY LAYERS two flint"])
      == ["OK 2", "OK 41", "OK 2"]
    expect send("engineer", "STATUS\nLAYERS\nRECIPES\nBATCHES") == before
    set_disk_fault(:ok)

    outcome = simulate(only: [], () => race(["RUN two", "TRY LAYERS two", "TRY CURVE two crown"]))
    expect outcome == ["OK", "OK 2", "OK 41"] or outcome == ["OK", "ERR running", "OK 41"]
    send_all(["WAIT"])
    expect layers("engineer").size == 2
  })
}

test "when a swap races with OPEN, the layer is watched on the glass that its line names" {
  with_server(() => {
    send_all(["LOAD crown", "PUMP", "WAIT", "HEAT mgf2", "WAIT"])
    expect simulate(only: [], () => race(["SWAP flint", "OPEN mgf2 550 min"])) == ["OK", "OK"]
    send_all(["WAIT", "OPEN mgf2 550 hand"])

    // A quarter wave of mgf2 leaves 1.25% on crown, and 0.21% on flint.
    [first, second] = layers("engineer")[..] else panic("there are two layers")
    was_first = first.step.ends_with(" on flint")
    expect "{first.signal}".starts_with(if was_first { "0.21" } else { "1.25" })
    expect second.step.ends_with(" on flint") != was_first
  })
}

test "whatever fails, a stuck run is paused just if the swap was saved" {
  with_server(() => {
    send_all(["RECIPE low mgf2 550 fall 1", "LOAD crown", "RUN low", "WAIT"])
    wait(1m)
    reply = simulate(() => send("engineer", "SWAP flint"))

    status = send("after", "STATUS")
    was_saved = status.ends_with(" glass=crown test=flint layers=0 recipe=low done=0/1 run=paused")
    was_dropped =
      status.ends_with(" glass=crown layers=0 recipe=low done=0/1 run=stuck:unreachable")
    expect was_saved or (was_dropped and reply != "OK")
  })
}

test "when one client heats a source as another vents, only one of them succeeds" {
  with_server(() => {
    send_all(["PUMP", "WAIT"])
    outcome = simulate(only: [], () => race(["HEAT mgf2", "VENT"]))
    expect outcome == ["OK", "ERR hot"] or outcome == ["ERR air", "OK"]
  })
}

test "when clients open shutters at once, only one opens, and its layer is the one recorded" {
  with_server(() => {
    send_all(["LOAD crown", "PUMP", "WAIT", "HEAT mgf2", "HEAT sio2", "HEAT tio2", "WAIT"])
    steps = ["mgf2 550 hand", "sio2 550 hand", "tio2 550 hand"]
    outcome = simulate(only: [], () => race(steps.map(step => "OPEN {step}").map(line => line[..])))
    expect outcome.sorted() == ["ERR unfinished", "ERR unfinished", "OK"]

    record = send("engineer", "LAYERS")
    expect record.starts_with("OK 1\n")
    expect outcome.find("OK") is some(winner) and record.ends_with(steps[winner])
  })
}
