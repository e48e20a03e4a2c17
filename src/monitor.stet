// Decides when to cut a layer off. All that it sees is the test glass's reflection, the signal. It
// isn't told the layer's thickness or rate.
import server/store
import ./optics { Swing }
import ./recipes { Cutoff }
import ./refusal { Refusal }
import ./units { Percent, Reflectance }

// A layer that's cut at a turning point ends just past it, which can put a tiny turn at the start
// of the next layer's signal. So a turn counts only if the signal came this far to reach it.
const min_approach: Percent = 0.01

const min_swing: Percent = 0.05

// A level any nearer to a turning point could be passed and left again between two readings.
const level_margin: Percent = 0.01

// What has been read since the layer began.
pub type Monitor {
  pub readonly latest: Reflectance,
  pub readonly lowest: Reflectance,
  pub readonly highest: Reflectance,
}

pub Monitor is store.Row

pub fn Monitor.new(signal: Reflectance) -> Monitor {
  claim result.latest == signal and result.lowest == signal and result.highest == signal

  Monitor { latest: signal, lowest: signal, highest: signal }
}

// Whether the next reading ends the layer.
pub fn Monitor.is_due(self, cutoff: Cutoff, signal: Reflectance) -> Bool {
  // **Cutoff.** A level ends the layer at the reading that reaches it from the chosen side.
  claim if cutoff is :rise(level) { result == (@latest < level and signal >= level) }
  claim if cutoff is :fall(level) { result == (@latest > level and signal <= level) }

  // A turning point ends it at the first reading that turns back.
  claim if cutoff is :max { result == (signal < @latest and @latest >= @lowest + 0.01) }

  claim if cutoff is :min { result == (signal > @latest and @latest <= @highest - 0.01) }

  // A signal that stands still ends nothing, and a layer that's to be ended by hand is left alone.
  claim if signal == @latest or cutoff is :hand { not result }

  match cutoff {
    :max => signal < @latest and @latest - @lowest >= min_approach
    :min => signal > @latest and @highest - @latest >= min_approach
    :rise(level) => @latest < level <= signal
    :fall(level) => @latest > level >= signal
    :hand => false
  }
}

pub fn Monitor.record(edit self, signal: Reflectance) {
  claim @latest == signal
  claim @lowest == min(old @lowest, signal) and @highest == max(old @highest, signal)

  @latest = signal
  @lowest = min(@lowest, signal)
  @highest = max(@highest, signal)
}

// Refuses a cutoff that might never come, before the layer can spoil the lenses.
pub fn check_reachable(cutoff: Cutoff, swing: Swing) {
  match cutoff {
    :max | :min => if swing.high - swing.low < min_swing { fail Refusal.flat }
    :rise(level) | :fall(level) => {
      is_inside = swing.low + level_margin <= level <= swing.high - level_margin
      if not is_inside { fail Refusal.unreachable }
    }
    :hand => {}
  }
}
