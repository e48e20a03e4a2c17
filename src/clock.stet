// Makes the chamber's time pass. Only saved time counts, so the chamber stands still while the
// server is down or its disk is failing, and nothing that a client has seen is ever undone.
import tasks
import server/rules
import ./state { State, database }

// How many times faster than real time the chamber runs.
pub type Speed = Int where 1 <= it <= 1_000

const tick_length = 100ms

// Runs until it's canceled.
pub fn run(speed: Speed) {
  // **Rate.** The drift comes from the machine's random numbers, so it differs from run to run.
  claim before State.advance(_, ticks, seed) { ticks == speed and Random.below returned seed }

  var was_failing = false, next_tick = Clock.monotonic() + tick_length
  while tasks.sleep(max(next_tick - Clock.monotonic(), 0s)) is :woke {
    // A save's own time comes out of the sleep. Time that's lost to a longer one isn't made up.
    next_tick = max(next_tick + tick_length, Clock.monotonic())
    if database.state().is_at_rest() { continue }
    seed = Random.below(Int.max_value())
    database.change(rules.no_caller(), (state, _) => state.advance(speed, seed)) catch e {
      if not was_failing and not tasks.is_canceled() {
        Log.line("the chamber stands still until it can be saved: {e}")
      }

      was_failing = true
      continue
    }

    was_failing = false
  }
}
