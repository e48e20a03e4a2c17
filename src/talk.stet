// Handles one connection. A command gets its reply only once it's safely on disk, and a query sees
// only what's on disk.
import cores
import error
import net
import tasks
import server/listener
import server/rules
import server/saved_state
import ./commands
import ./protocol { TrialRequest }
import ./refusal { Refusal }
import ./replies
import ./state { database }

const max_line_size = 4_096    // The longest recipe fits.
const max_reset_delay = 250ms  // On the loopback address, a reset usually comes at once.

pub const options: listener.Options = listener.Options {
  idle_timeout: 1h,
  request_read_timeout: 60s,
  shutdown_timeout: 4s,
}

pub fn handle_connection(edit connection: listener.Connection) {
  // When the latest WAIT ended, for as long as there are lines that were left behind it.
  var wait_ended: MonotonicTime? = none
  loop {
    connection.mark_idle()  // A shutdown doesn't wait for a connection that is between requests.
    line = connection.read_line(max_line_size)
    if line.trim().is_empty() { continue }

    reply = respond(edit connection, line, edit wait_ended) catch e {
      match e {
        // The client may be speaking another protocol, so its later lines mustn't run as commands.
        Refusal(:unknown) => return connection.send("{replies.refused(:unknown)}\n")
        Refusal(reason) => replies.refused(reason)
        listener.EndReason(reason) => fail reason
        error.Error(failure) => {
          Log.line("can't save a command: {failure}")
          return connection.send("ERR down the command may not have been saved\n")
        }
      }
    }

    text = reply else return connection.send("OK\n")
    if connection.buffered_size() == 0 and Net.peek(connection.socket) is :quiet {
      wait_ended = none
    }

    connection.send("{text}\n")
  }
}

// Fails if the client has quit. That looks like closing its sending side until it's sent a reply,
// which its system answers with a reset in place of an acknowledgment. An acknowledgment can be
// slow to come, so one deadline serves for all of the lines behind a WAIT.
fn check_client(edit connection: listener.Connection, deadline: MonotonicTime) {
  connection.flush()
  loop {
    is_acknowledged = Net.unacked_bytes(connection.socket) == 0
    match Net.peek(connection.socket) {
      :broken => fail listener.EndReason.aborted
      :quiet => return  // It hasn't closed anything.
      :has_input => if is_acknowledged or Clock.monotonic() >= deadline { return }
    }

    if tasks.sleep(1ms) is not :woke { fail listener.EndReason.draining }
  }
}

// Returns none if the client has finished.
fn respond(
  edit connection: listener.Connection,
  line: [u8],
  edit wait_ended: MonotonicTime?,
) -> Text? {
  // Only the command that the line spells is carried out.
  claim before commands.run(_, command) {
    any protocol.parse(parsed) returned spelled { parsed == line and spelled == :command(command) }
  }

  request = protocol.parse(line)

  // The other requests do nothing but reply, which a client that has quit never sees.
  if request is :command(_) | :trial(_) and wait_ended is some(time) {
    check_client(edit connection, time + max_reset_delay)
  }

  match request {
    :query(query) => commands.answer(database.state(), query)
    :trial(trial) => try_recipe(edit connection, trial)
    :command(command) =>
      database.change(rules.no_caller(), (state, _) => commands.run(edit state, command))
    :wait => {
      status = wait_until_settled(edit connection)
      wait_ended = Clock.monotonic()
      status
    }
    :watch => watch(edit connection)
    :quit => none
  }
}

// The trial is worked out on another thread, so that the clock and the other clients carry on.
fn try_recipe(edit connection: listener.Connection, request: TrialRequest) -> Text {
  // **Trials.** Nothing is changed or saved.
  claim never uses saved_state.Database.change

  trial = commands.set_up_trial(database.state(), request)
  connection.flush()
  cores.compute(() => commands.answer_trial(trial, request.report))
    else fail listener.EndReason.draining
}

// Returns the status. A client that has only closed its sending side still gets it.
fn wait_until_settled(edit connection: listener.Connection) -> Text {
  connection.flush()
  loop {
    state = database.state()
    if state.controller.is_settled() { return commands.answer(state, :status) }
    if listener.is_draining() { fail listener.EndReason.draining }

    wait_for_news(edit connection, database.watch(later => later.controller.is_settled()))
  }
}

// Sends the status whenever it changes, until the chamber settles or the client sends more, and
// returns the last one. A client that reads slowly skips ahead.
fn watch(edit connection: listener.Connection) -> Text {
  var last_sent = ""
  loop {
    controller = copy database.state().controller
    status = replies.status(controller)
    if controller.is_settled() { return "OK {status}" }
    if listener.is_draining() { fail listener.EndReason.draining }
    if status != last_sent { connection.send("* {status}\n") }
    last_sent = status

    connection.flush()
    news = database.watch(later => replies.status(later.controller) != last_sent)
    woken_by = connection.wait_for_input_or(news.key, 1s, () => news.is_due()) catch :closed {
      // The client may only have closed its sending side, and still be reading.
      wait_for_news(edit connection, news)
      continue
    }

    if woken_by is :input { return commands.answer(database.state(), :status) }
  }
}

// Waits for at most a second, and fails if the client has gone.
fn wait_for_news(edit connection: listener.Connection, news: saved_state.Watch) {
  _ = connection.wait_for(news.key, 1s, () => news.is_due())

  // A client that has quit looks like one that has only closed its sending side, until a write or a
  // keepalive probe breaks the connection. `wait_for` doesn't report a break that follows a close.
  if Net.peek(connection.socket) is :broken { fail listener.EndReason.aborted }
}

pub fn send_goodbye(socket: net.Conn, reason: listener.EndReason) {
  match reason {
    :too_long => _ = Net.write(socket, "ERR too_long a line has at most {max_line_size} bytes\n")
    :full => _ = Net.write(socket, "ERR crowded there are too many connections\n")
    :draining | :idle | :stopped(_) | :closed | :aborted => {}
  }
}
