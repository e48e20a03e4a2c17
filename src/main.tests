// These tests run the real main on a simulated network, disk and clock.
import server/scenarios {
  checkpoint, power_loss, send_sigterm, set_disk_fault, start, write_bytes, write_bytes_until,
}

with scenarios

fn with_server(scenario: fn()) {
  scenarios.run(main, settings: ["--port", "8090", "--speed", "100"], scenario)
}

// Sends a request on the named connection, which stays open. Returns the reply, which is empty if
// there wasn't one.
fn send(connection: Str, request: Str) -> Text {
  write_bytes(connection, "{request}\n", 1m).bytes().utf8_lossy().trim_end()
}

// Sends a request, and returns the lines that arrive, up to the first that starts with OK.
fn send_until_ok(connection: Str, request: Str) -> List<Text> {
  reply = write_bytes_until(
    connection,
    "{request}\n",
    1m,
    so_far => so_far.bytes().split('\n').any(line => line.starts_with("OK")),
  )
  reply.bytes().utf8_lossy().lines().map(line => "{line}")
}

test "a recipe survives a power failure" {
  with_server(() => {
    expect send("before", "\r\nRECIPE single mgf2 550 min\r") == "OK"
    power_loss()
    start([])
    expect send("after", "RECIPE single") == "OK 1\nmgf2 550 min"
  })
}

test "a refusal keeps the connection open, but a line that isn't a command closes it" {
  with_server(() => {
    reply = write_bytes("stranger", "RECIPE a\nHELLO\nRECIPE a mgf2 550 min\n", 1s)
    expect reply.bytes()
      == "ERR missing there's no such record\nERR unknown there's no such command\n"
    expect reply.is_closed()
    expect send("engineer", "RECIPES") == "OK 0"
    expect send("engineer", "RECIPE {"a".repeat(5_000)}").starts_with("ERR too_long ")
  })
}

test "a command that can't be saved isn't confirmed" {
  with_server(() => {
    set_disk_fault(:full)
    expect send("first", "RECIPE single mgf2 550 min").starts_with("ERR down ")
    set_disk_fault(:ok)
    expect send("second", "RECIPES") == "OK 0"
  })
}

test "WAIT holds back the commands after it until the chamber has settled" {
  with_server(() => {
    expect send("engineer", "PUMP\nWAIT\nSEAL") == "OK"
    expect send("visitor", "STATUS").contains("valve=pumping")

    reply = send("engineer", "")
    expect reply.starts_with("OK valve=pumping") and reply.contains("vacuum=good")
    expect reply.ends_with("\nOK")
  })
}

test "a shutdown isn't held up by a client that waits or watches" {
  with_server(() => {
    expect send("engineer", "PUMP\nWAIT") == "OK"
    expect write_bytes("visitor", "WATCH\n", 100ms).bytes().starts_with("* ")
    since = checkpoint()
    send_sigterm()
    expect since.exit_codes() == [0]
    expect checkpoint().at - since.at < 1_500
  })
}

test "WATCH shows each change until the chamber has settled" {
  with_server(() => {
    expect send("engineer", "PUMP") == "OK"
    lines = send_until_ok("engineer", "WATCH")
    expect lines.size > 20 and Set.of(lines).size == lines.size
    expect lines[..lines.size - 1].all(line => line.starts_with("* ") and line.contains("=poor"))
    expect lines.last() is some(last) and last.starts_with("OK ") and last.contains("vacuum=good")
  })
}

test "the next line ends a WATCH" {
  with_server(() => {
    expect send("engineer", "PUMP") == "OK"
    expect write_bytes("engineer", "WATCH\n", 100ms).bytes().starts_with("* ")

    replies = send_until_ok("engineer", "SEAL").filter(line => not line.starts_with("* "))
    expect replies.size == 2 and replies[0].starts_with("OK valve=pumping") and replies[1] == "OK"
  })
}
