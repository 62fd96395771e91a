// Chooses how fast to scan. Backing up takes time and wears the gears, so a scan that keeps
// outrunning the computer does better to slow down. It speeds up again once the stops have ended.

import ../device { Motor }
import ./ramp { Level }

// Three stops within this many lines are frequent.
const frequent_within = 200

// The lines that a slowed scan captures without a stop before it speeds up, until that doubles.
const first_wait = 200

pub type Pace {
  pub readonly top_level: Level,
  pub readonly last_start_level: Level,
  pub readonly level: Level,
  pub readonly slowings: Size = 0,  // Those that haven't been undone.
  pub readonly stops: Size = 0,

  // The lines of the last two stops at this speed.
  last_stop: Size? = none,
  stop_before_last: Size? = none,

  // The lines that had been captured at the latest stop or change of speed.
  pub readonly calm_since: Size = 0,
  pub readonly lines_to_wait: Size = first_wait,
  pub readonly last_change_was_up: Bool = false,
}
  claim @level == stage(@top_level, @slowings) and @level <= @top_level
  claim @lines_to_wait >= first_wait

  // No slowing began at the start speed.
  claim if @slowings > 0 { stage(@top_level, @slowings - 1) > @last_start_level }

// The level after this many slowings.
spec fn stage(top_level: Int, slowings: Int) -> Int {
  claim if top_level >= 1 { 1 <= result <= top_level }

  if slowings <= 0 { top_level } else { (stage(top_level, slowings - 1) + 1) / 2 }
}

// Whether a scan that has captured `line` lines is slowed, and has just finished its wait.
pub spec fn Pace.is_due_at(self, line: Int) -> Bool {
  @level < @top_level and line - @calm_since == @lines_to_wait
}

// Whether the wait is as it should be, one turn after `earlier`, with `line` lines captured.
pub spec fn Pace.keeps_wait(self, earlier: Pace, line: Int) -> Bool {
  has_changed = @level != earlier.level
  has_relapsed = @level < earlier.level and earlier.last_change_was_up
  @calm_since == (if has_changed or @stops != earlier.stops { line } else { earlier.calm_since })
    and @lines_to_wait == earlier.lines_to_wait * (if has_relapsed { 2 } else { 1 })
    and @last_change_was_up
      == (if has_changed { @level > earlier.level } else { earlier.last_change_was_up })
}

pub fn Pace.new(motor: Motor) -> Pace {
  top_level = ramp.top_level(motor)
  Pace { top_level, last_start_level: ramp.last_start_level(motor), level: top_level }
}

// Notes a stop that came after `line` lines.
pub fn Pace.note_stop(edit self, line: Size) {
  @stops += 1
  @calm_since = line
  is_frequent = @stop_before_last is some(earlier) and line - earlier <= frequent_within
  if is_frequent and @level > @last_start_level {
    if @last_change_was_up { @lines_to_wait *= 2 }
    @change_stage(@slowings + 1)
  } else {
    (@stop_before_last, @last_stop) = (@last_stop, line)
  }
}

// Speeds up by one stage if `line` lines end the wait, and returns whether it did.
pub fn Pace.speed_up_if_due(edit self, line: Size) -> Bool {
  if @slowings == 0 or line - @calm_since < @lines_to_wait { return false }
  @calm_since = line
  @change_stage(@slowings - 1)
  true
}

fn Pace.change_stage(edit self, slowings: Size) {
  proved require slowings == @slowings - 1
    or (slowings == @slowings + 1 and @level > @last_start_level)

  @last_change_was_up = slowings < @slowings
  @slowings = slowings
  @level = level_after(@top_level, slowings)
  (@stop_before_last, @last_stop) = (none, none)
}

// Each slowing halves the level, which on a long ramp takes about 30% off the speed. That rounds
// up, so doubling the level wouldn't undo it.
fn level_after(top_level: Level, slowings: Size) -> Level {
  claim result == stage(top_level, slowings)

  var level = top_level
  for done in 0..slowings {
    invariant level == stage(top_level, done)

    level = level.ceil_div(2)
  }

  level
}
