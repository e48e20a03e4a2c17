// Decides when to cut a layer off. All that it sees is the test glass's reflection, the signal. It
// isn't told the layer's thickness or rate.
import server/store
import ./optics { Swing }
import ./recipes { Cutoff, Step }
import ./refusal { Refusal }
import ./units { Percent, Reflectance }

// A layer that's cut at a turning point ends just past it, which can put a tiny turn at the start
// of the next layer's signal. So a turn counts only if the signal came this far to reach it.
const min_approach: Percent = 0.01

const min_swing: Percent = 0.05

// A level any nearer to a turning point could be passed and left again between two readings.
const level_margin: Percent = 0.01

pub type Turn = peak | trough

// What has been read since the layer began. `lowest` and `highest` show how far the signal came to
// reach a turn, and needn't start again after one. Nothing absorbs light, so all of a layer's peaks
// are equally high and its troughs equally low, and the extreme so far stands for the latest turn.
pub type Monitor {
  pub readonly latest: Reflectance,
  pub readonly lowest: Reflectance,
  pub readonly highest: Reflectance,
  pub readonly turns: Int = 0,
  pub readonly last_turn: Turn? = none,
}

pub Monitor is store.Row

pub fn Monitor.new(signal: Reflectance) -> Monitor {
  claim result.has_only_read(signal)

  Monitor { latest: signal, lowest: signal, highest: signal }
}

// Whether the next reading ends the layer.
pub fn Monitor.is_due(self, step: Step, signal: Reflectance) -> Bool {
  // **Later swings.** Nothing ends it until an earlier reading has completed the count of turns.
  claim if @turns < step.after { not result }

  // **Cutoff.** Then a level ends the layer at the reading that reaches it from the chosen side.
  claim if @turns >= step.after and step.cutoff is :rise(level) {
    result == (@latest < level and signal >= level)
  }

  claim if @turns >= step.after and step.cutoff is :fall(level) {
    result == (@latest > level and signal <= level)
  }

  // A turning point ends it at the first reading that turns back.
  claim if @turns >= step.after and step.cutoff is :max { result == @shows_peak(signal) }
  claim if @turns >= step.after and step.cutoff is :min { result == @shows_trough(signal) }

  // A signal that stands still ends nothing, and a layer that's to be ended by hand is left alone.
  claim if signal == @latest or step.cutoff is :hand { not result }

  if @turns < step.after { return false }
  match step.cutoff {
    :max => @turn_at(signal) is some(:peak)
    :min => @turn_at(signal) is some(:trough)
    :rise(level) => @latest < level <= signal
    :fall(level) => @latest > level >= signal
    :hand => false
  }
}

pub fn Monitor.record(edit self, signal: Reflectance) {
  claim @follows(old self, signal)

  if @turn_at(signal) is some(turn) {
    @turns += 1
    @last_turn = turn
  }

  @latest = signal
  @lowest = min(@lowest, signal)
  @highest = max(@highest, signal)
}

// The turning point that the next reading shows, if it's the first to show it.
pub fn Monitor.turn_at(self, signal: Reflectance) -> Turn? {
  turn: Turn = if signal < @latest and @latest - @lowest >= min_approach {
    :peak
  } else if signal > @latest and @highest - @latest >= min_approach {
    :trough
  } else {
    return none
  }

  if @last_turn == turn { none } else { turn }
}

// Refuses a cutoff that might never come, before the layer can spoil the lenses.
pub fn check_reachable(cutoff: Cutoff, swing: Swing) {
  match cutoff {
    :max | :min => if swing.high - swing.low < min_swing { fail Refusal.flat }
    :rise(level) | :fall(level) => {
      is_inside = swing.low + level_margin <= level <= swing.high - level_margin
      if not is_inside { fail Refusal.unreachable }
    }
    :hand => {}
  }
}

// ## Terms for claims

pub spec fn Monitor.has_only_read(self, signal: Reflectance) -> Bool {
  @latest == signal
    and @lowest == signal
    and @highest == signal
    and @turns == 0
    and @last_turn is none
}

// Whether this is `earlier` after one more reading. Peaks and troughs count alike, and once each.
pub spec fn Monitor.follows(self, earlier: Monitor, signal: Reflectance) -> Bool {
  @latest == signal
    and @lowest == min(earlier.lowest, signal)
    and @highest == max(earlier.highest, signal)
    and if earlier.shows_peak(signal) {
      @turns == earlier.turns + 1 and @last_turn is some(:peak)
    } else if earlier.shows_trough(signal) {
      @turns == earlier.turns + 1 and @last_turn is some(:trough)
    } else {
      @turns == earlier.turns and @last_turn == earlier.last_turn
    }
}

spec fn Monitor.shows_peak(self, signal: Reflectance) -> Bool {
  signal < @latest and @latest >= @lowest + 0.01 and @last_turn is not some(:peak)
}

spec fn Monitor.shows_trough(self, signal: Reflectance) -> Bool {
  signal > @latest and @latest <= @highest - 0.01 and @last_turn is not some(:trough)
}
