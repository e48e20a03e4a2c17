// These tests run the real main on a simulated network, disk and clock.
import server/scenarios { checkpoint, power_loss, send_sigterm, set_disk_fault, start, write_bytes }

with scenarios

fn with_server(scenario: fn()) {
  scenarios.run(main, settings: ["--port", "8090", "--speed", "100"], scenario)
}

// Sends a request on the named connection, which stays open. Returns the reply, which is empty if
// there wasn't one.
fn send(connection: Str, request: Str) -> Text {
  write_bytes(connection, "{request}\n", 1m).bytes().utf8_lossy().trim_end()
}

test "a recipe survives a power failure" {
  with_server(() => {
    expect send("before", "\r\nRECIPE single mgf2 550 min\r") == "OK"
    power_loss()
    start([])
    expect send("after", "RECIPE single") == "OK 1\nmgf2 550 min"
  })
}

test "a refusal keeps the connection open, but a line that isn't a command closes it" {
  with_server(() => {
    reply = write_bytes("stranger", "RECIPE a\nHELLO\nRECIPE a mgf2 550 min\n", 1s)
    expect reply.bytes()
      == "ERR missing there's no such record\nERR unknown there's no such command\n"
    expect reply.is_closed()
    expect send("engineer", "RECIPES") == "OK 0"
    expect send("engineer", "RECIPE {"a".repeat(5_000)}").starts_with("ERR too_long ")
  })
}

test "a command that can't be saved isn't confirmed" {
  with_server(() => {
    set_disk_fault(:full)
    expect send("first", "RECIPE single mgf2 550 min").starts_with("ERR down ")
    set_disk_fault(:ok)
    expect send("second", "RECIPES") == "OK 0"
  })
}

test "WAIT holds back the commands after it until the chamber has settled" {
  with_server(() => {
    expect send("engineer", "PUMP\nWAIT\nSEAL") == "OK"
    expect send("visitor", "STATUS").contains("valve=pumping")

    reply = send("engineer", "")
    expect reply.starts_with("OK valve=pumping") and reply.contains("vacuum=good")
    expect reply.ends_with("\nOK")
  })
}

test "a shutdown isn't held up by a client that waits" {
  with_server(() => {
    expect send("engineer", "PUMP\nWAIT") == "OK"
    since = checkpoint()
    send_sigterm()
    expect since.exit_codes() == [0]
    expect checkpoint().at - since.at < 1_500
  })
}
