// Moves the carriage a step at a time, and keeps track of where it is and whether it's steady.
// Nothing else in the driver turns the motor.

import ../device { Device, Direction, Fault, Motor }
import ./ramp { Level }

pub type Carriage {
  pub readonly motor: Motor,

  // The motor's steps from home. The carriage itself is only there once the slack is taken up.
  pub readonly position: Int,

  // The ramp level of the latest step, or 0 at rest.
  pub readonly level: Size,
  pub readonly direction: Direction,

  // The forward steps that may still go into the slack, and the steady ones needed after those.
  slack_left: Size,
  shaking_left: Size,
}

// Finds the home switch from wherever the carriage was left. It ends by creeping forward off the
// switch, so positions don't depend on how much slack the gears really have.
pub fn Carriage.home() -> Carriage fails Fault {
  motor = Device.datasheet().motor
  Device.rest()
  creep_past_switch(motor, :backward)
  creep_past_switch(motor, :forward)
  Carriage {
    motor,
    position: 0,
    level: 0,
    direction: :forward,
    slack_left: 0,
    shaking_left: motor.settle_steps,
  }
}

fn creep_past_switch(motor: Motor, direction: Direction) fails Fault {
  var steps_left = motor.travel + motor.slack + 1
  while not is_past_switch(direction) and steps_left > 0 {
    Device.step(direction, motor.start_speed)
    steps_left -= 1
  }

  Device.rest()
  if not is_past_switch(direction) { fail Fault.home_not_found }
}

fn is_past_switch(direction: Direction) -> Bool {
  Device.is_behind_home() == (direction == :backward)
}

// The steps that it takes to get from rest to a steady run at `level`, even right after reversing.
pub fn run_up(motor: Motor, level: Level) -> Int {
  max(level, motor.slack + 1) + motor.settle_steps
}

// Whether the carriage is going forward at a constant speed, with its gears engaged.
pub fn Carriage.is_steady(self) -> Bool { @shaking_left == 0 }

pub fn Carriage.rests_at(self, mark: Int) -> Bool { @level == 0 and @position == mark }

// Makes one move toward resting at `mark`. If the carriage is heading away, or is too fast to stop
// there, it brakes and comes back.
pub fn Carriage.step_toward(edit self, mark: Int) fails Fault {
  direction: Direction = if @level > 0 {
    @direction
  } else if mark < @position {
    :backward
  } else {
    :forward
  }

  remaining = if direction == :forward { mark - @position } else { @position - mark }
  level = min(remaining, ramp.top_level(@motor)).clamp(@level - 1, @level + 1)
  if level == 0 { @rest() } else { @step(direction, level) }
}

pub fn Carriage.move_to(edit self, mark: Int) fails Fault {
  while not @rests_at(mark) { @step_toward(mark) }
}

pub fn Carriage.brake(edit self) fails Fault {
  while @level > 1 { @step(@direction, @level - 1) }
  @rest()
}

// Takes one step forward, speeding up until it's at `level`.
pub fn Carriage.run_forward(edit self, level: Level) fails Fault {
  @step(:forward, min(@level + 1, level))
}

fn Carriage.step(edit self, direction: Direction, level: Level) fails Fault {
  Device.step(direction, ramp.speed_at(@motor, level))
  is_jolt = direction == :backward or @slack_left > 0 or level != @level
  @shaking_left = if is_jolt { @motor.settle_steps } else { max(@shaking_left - 1, 0) }

  // The step after the slack counts as part of it, since that one jerks the carriage into motion.
  @slack_left = if direction == :backward { @motor.slack + 1 } else { max(@slack_left - 1, 0) }
  @position += if direction == :backward { -1 } else { 1 }
  @direction = direction
  @level = level
}

fn Carriage.rest(edit self) {
  Device.rest()
  @level = 0
  @shaking_left = @motor.settle_steps
}
