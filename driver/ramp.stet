// The speeds that the motor passes through as it accelerates at a constant rate.

import ../device { Motor, PositiveFigure }

// A place on the ramp. Level 1 is the start speed, and each step may go up or down by one level.
pub type Level = Size where it >= 1

// The first level that runs at the motor's top speed.
pub fn top_level(motor: Motor) -> Level {
  gain = motor.top_speed * motor.top_speed - motor.start_speed * motor.start_speed
  1 + gain.ceil_div(2 * motor.acceleration)
}

// The last level that runs at the motor's start speed. Speeds are whole numbers, so on a very
// gentle ramp that's above 1.
pub fn last_start_level(motor: Motor) -> Level { 1 + motor.start_speed / motor.acceleration }

// Returns steps per second, from v² = u² + 2as.
pub fn speed_at(motor: Motor, level: Level) -> PositiveFigure {
  claim motor.start_speed <= result <= motor.top_speed
  claim if level == 1 { result == motor.start_speed }

  square = motor.start_speed * motor.start_speed + 2 * motor.acceleration * (level - 1)
  min(square.isqrt(), motor.top_speed)
}

// Whether a motor that's turning at one speed can take its next step at another. Over a step, v²
// changes by at most 2a. The 1 allows for speeds being whole numbers.
pub spec fn can_change(motor: Motor, from: Int, to: Int) -> Bool {
  slower = min(from, to) + 1
  max(from, to) * max(from, to) - slower * slower < 2 * motor.acceleration
}

pub proof fn next_level_is_in_reach(motor: Motor, from: Level, to: Level) {
  require from - 1 <= to <= from + 1
  claim can_change(motor, speed_at(motor, from), speed_at(motor, to))
}

// Halving a level lowers the speed just when it's above the last at the start speed.
pub proof fn halving_slows(motor: Motor, level: Level) {
  require level <= top_level(motor)
  claim (speed_at(motor, level) > motor.start_speed) == (level > last_start_level(motor))
  claim if level > last_start_level(motor) {
    speed_at(motor, level.ceil_div(2)) < speed_at(motor, level)
  }
}
