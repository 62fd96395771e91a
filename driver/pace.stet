// Chooses how fast to scan. Backing up takes time and wears the gears, so a scan that keeps
// outrunning the computer does better to slow down.

import ./ramp { Level }

// Three stops within this many lines are frequent.
const frequent_within = 200

pub type Pace {
  pub readonly level: Level,
  pub readonly stops: Size = 0,

  // The lines of the last two stops at this speed.
  last_stop: Size? = none,
  stop_before_last: Size? = none,
}

pub fn Pace.new(level: Level) -> Pace { Pace { level } }

// On a long ramp, halving the level takes about 30% off the speed. It never goes below level 1.
pub fn Pace.note_stop(edit self, line: Size) {
  @stops += 1
  if @stop_before_last is some(earlier) and line - earlier <= frequent_within {
    @level = @level.ceil_div(2)
    (@stop_before_last, @last_stop) = (none, none)
  } else {
    (@stop_before_last, @last_stop) = (@last_stop, line)
  }
}
