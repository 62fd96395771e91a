// The speeds that the motor passes through as it accelerates at a constant rate.

import ../device { Motor, PositiveFigure }

// A place on the ramp. Level 1 is the start speed, and each step may go up or down by one level.
pub type Level = Size where it >= 1

// The first level that runs at the motor's top speed.
pub fn top_level(motor: Motor) -> Level {
  gain = motor.top_speed * motor.top_speed - motor.start_speed * motor.start_speed
  1 + gain.ceil_div(2 * motor.acceleration)
}

// Returns steps per second, from v² = u² + 2as.
pub fn speed_at(motor: Motor, level: Level) -> PositiveFigure {
  square = motor.start_speed * motor.start_speed + 2 * motor.acceleration * (level - 1)
  min(square.isqrt(), motor.top_speed)
}
