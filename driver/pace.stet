// Chooses how fast to scan. Backing up takes time and wears the gears, so a scan that keeps
// outrunning the computer does better to slow down. It speeds up again once the stops have ended.

import ../device { Motor }
import ./ramp { Level }

// Three stops within this many lines are frequent.
const frequent_within = 200

pub type Pace {
  pub readonly top_level: Level,
  pub readonly last_start_level: Level,
  pub readonly level: Level,
  pub readonly slowings: Size = 0,  // Those that haven't been undone.
  pub readonly stops: Size = 0,

  // The lines of the last two stops at this speed.
  last_stop: Size? = none,
  stop_before_last: Size? = none,

  // The lines that had been captured at the latest stop or change of speed.
  pub readonly calm_since: Size = 0,
  pub readonly lines_to_wait: Size = 200,
  pub readonly last_change_was_up: Bool = false,
}

pub fn Pace.new(motor: Motor) -> Pace {
  top_level = ramp.top_level(motor)
  Pace { top_level, last_start_level: ramp.last_start_level(motor), level: top_level }
}

// Notes a stop that came after `line` lines.
pub fn Pace.note_stop(edit self, line: Size) {
  @stops += 1
  @calm_since = line
  is_frequent = @stop_before_last is some(earlier) and line - earlier <= frequent_within
  if is_frequent and @level > @last_start_level {
    if @last_change_was_up { @lines_to_wait *= 2 }
    @change_stage(@slowings + 1)
  } else {
    (@stop_before_last, @last_stop) = (@last_stop, line)
  }
}

// Speeds up by one stage if `line` lines end the wait, and returns whether it did.
pub fn Pace.speed_up_if_due(edit self, line: Size) -> Bool {
  if @slowings == 0 or line - @calm_since < @lines_to_wait { return false }
  @calm_since = line
  @change_stage(@slowings - 1)
  true
}

fn Pace.change_stage(edit self, slowings: Size) {
  @last_change_was_up = slowings < @slowings
  @slowings = slowings
  @level = level_after(@top_level, slowings)
  (@stop_before_last, @last_stop) = (none, none)
}

// Each slowing halves the level, which on a long ramp takes about 30% off the speed. That rounds
// up, so doubling the level wouldn't undo it.
fn level_after(top_level: Level, slowings: Size) -> Level {
  var level = top_level
  for _ in 0..slowings { level = level.ceil_div(2) }
  level
}
