// Handles one connection. A command gets its reply only once it's safely on disk, and a query sees
// only what's on disk.
import cores
import error
import net
import server/listener
import server/rules
import server/saved_state
import ./backlog { Backlog }
import ./commands
import ./protocol { TrialRequest }
import ./refusal { Refusal }
import ./replies
import ./state { database }

const max_line_size = 4_096  // The longest recipe fits.

pub const options: listener.Options = listener.Options {
  idle_timeout: 1h,
  request_read_timeout: 60s,
  shutdown_timeout: 4s,
}

type Reply =
  | ordinary(Text)
  | to_wait(Text)
  | last(Text)  // The connection closes after it.

pub fn handle_connection(edit connection: listener.Connection) {
  var backlog = Backlog.empty
  loop {
    connection.mark_idle()  // A shutdown doesn't wait for a connection that is between requests.
    line = connection.read_line(max_line_size)
    if line.trim().is_empty() { continue }

    reply = respond(edit connection, line, backlog) catch e {
      match e {
        // The client may be speaking another protocol, so its later lines mustn't run as commands.
        Refusal(:unknown) => :last(replies.refused(:unknown))
        Refusal(reason) => :ordinary(replies.refused(reason))
        listener.EndReason(reason) => fail reason
        error.Error(failure) => {
          Log.line("can't save a command: {failure}")
          :last("ERR down the command may not have been saved")
        }
      }
    }

    match reply {
      :ordinary(text) => backlog.answer(edit connection, text)
      :to_wait(text) => backlog.answer_wait(edit connection, text)
      :last(text) => return connection.send("{text}\n")
    }
  }
}

fn respond(edit connection: listener.Connection, line: [u8], backlog: Backlog) -> Reply {
  // Only the command that the line spells is carried out.
  claim before commands.run(_, command) {
    any protocol.parse(parsed) returned spelled { parsed == line and spelled == :command(command) }
  }

  request = protocol.parse(line)

  // The other requests do nothing but reply, which a client that has quit never sees.
  if request is :command(_) | :trial(_) { backlog.check_client(edit connection) }

  match request {
    :query(query) => :ordinary(commands.answer(database.state(), query))
    :trial(trial) => :ordinary(try_recipe(edit connection, trial))
    :command(command) =>
      :ordinary(database.change(rules.no_caller(), (state, _) => commands.run(edit state, command)))
    :wait => :to_wait(wait_until_settled(edit connection))
    :watch => :ordinary(watch(edit connection))
    :quit => :last("OK")
  }
}

// The trial is worked out on another thread, so that the clock and the other clients carry on.
fn try_recipe(edit connection: listener.Connection, request: TrialRequest) -> Text {
  // **Trials.** Nothing is changed or saved.
  claim never uses saved_state.Database.change

  trial = commands.set_up_trial(database.state(), request)
  connection.flush()
  cores.compute(() => commands.answer_trial(trial, request.report))
    else fail listener.EndReason.draining
}

// Returns the status. A client that has only closed its sending side still gets it.
fn wait_until_settled(edit connection: listener.Connection) -> Text {
  connection.flush()
  loop {
    state = database.state()
    if state.controller.is_settled() { return commands.answer(state, :status) }
    if listener.is_draining() { fail listener.EndReason.draining }

    wait_for_news(edit connection, database.watch(later => later.controller.is_settled()))
  }
}

// Sends the status whenever it changes, until the chamber settles or the client sends more, and
// returns the last one. A client that reads slowly skips ahead.
fn watch(edit connection: listener.Connection) -> Text {
  var last_sent = ""
  loop {
    controller = copy database.state().controller
    status = replies.status(controller)
    if controller.is_settled() { return "OK {status}" }
    if listener.is_draining() { fail listener.EndReason.draining }
    if status != last_sent { connection.send("* {status}\n") }
    last_sent = status

    connection.flush()
    news = database.watch(later => replies.status(later.controller) != last_sent)
    woken_by = connection.wait_for_input_or(news.key, 1s, () => news.is_due()) catch :closed {
      // The client may only have closed its sending side, and still be reading.
      wait_for_news(edit connection, news)
      continue
    }

    if woken_by is :input { return commands.answer(database.state(), :status) }
  }
}

// Waits for at most a second, and fails if the client has gone.
fn wait_for_news(edit connection: listener.Connection, news: saved_state.Watch) {
  _ = connection.wait_for(news.key, 1s, () => news.is_due())

  // A client that has quit looks like one that has only closed its sending side, until a write or a
  // keepalive probe breaks the connection. `wait_for` doesn't report a break that follows a close.
  if Net.peek(connection.socket) is :broken { fail listener.EndReason.aborted }
}

pub fn send_goodbye(socket: net.Conn, reason: listener.EndReason) {
  match reason {
    :too_long => _ = Net.write(socket, "ERR too_long a line has at most {max_line_size} bytes\n")
    :full => _ = Net.write(socket, "ERR crowded there are too many connections\n")
    :draining | :idle | :stopped(_) | :closed | :aborted => {}
  }
}
