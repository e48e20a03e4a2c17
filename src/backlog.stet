// The rule on clients that quit: once a client has quit, nothing that it left behind a WAIT runs.
//
// A line is behind a WAIT if it was sent before that WAIT, or another line behind it, was answered.
// So a backlog begins when a WAIT is answered, and lasts until a reply goes out with no more input
// waiting.
import tasks
import server/listener

const max_reset_delay = 250ms  // On the loopback address, a reset usually comes at once.

// Whether a connection's next line is behind a WAIT. An acknowledgment can be slow to come, so all
// of the lines behind one WAIT share one deadline for a reset.
pub type Backlog = empty | behind_wait(reset_deadline: MonotonicTime)

pub fn Backlog.answer_wait(edit self, edit connection: listener.Connection, reply: Str) {
  self = :behind_wait(Clock.monotonic() + max_reset_delay)
  @answer(edit connection, reply)
}

pub fn Backlog.answer(edit self, edit connection: listener.Connection, reply: Str) {
  // This has to come before the send. Afterward, the input could be from a client that has read
  // the reply, and so isn't behind anything.
  if connection.buffered_size() == 0 and Net.peek(connection.socket) is :quiet { self = :empty }
  connection.send("{reply}\n")
}

// Fails if the line that's about to run is behind a WAIT, and its client has quit. That looks like
// closing its sending side until it's sent a reply, which its system answers with a reset in place
// of an acknowledgment.
pub fn Backlog.check_client(self, edit connection: listener.Connection) {
  :behind_wait(reset_deadline) = self else return
  connection.flush()
  loop {
    is_acknowledged = Net.unacked_bytes(connection.socket) == 0
    match Net.peek(connection.socket) {
      :broken => fail listener.EndReason.aborted
      :quiet => return  // It hasn't closed anything.
      :has_input => if is_acknowledged or Clock.monotonic() >= reset_deadline { return }
    }

    if tasks.sleep(1ms) is not :woke { fail listener.EndReason.draining }
  }
}
