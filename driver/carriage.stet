// Moves the carriage a step at a time, and keeps track of where it is and whether it's steady.
// Nothing else in the driver turns the motor. Its count starts from home, which homing.stet finds.

import ../device { Device, Direction, Fault, Motor }
import ./motion { Motion, Move, motion_after }
import ./ramp { Level }

part homing

pub type Carriage {
  pub readonly motor: Motor,

  // The motor's steps from home. The carriage itself is only there once the slack is taken up.
  // Until home is found, this is only the least that they can be.
  pub readonly position: Int,
  homing: Homing,

  // The ramp level of the latest step, or 0 at rest.
  pub readonly level: Size,
  pub readonly direction: Direction,

  // The steps since the last backward one, and the steps in a row that were at this level.
  pub readonly forward_steps: Size = 0,
  pub readonly steps_at_level: Size = 0,

  // All that the motor has been asked to do since homing.
  moves: ProofOnly<List<Move>> = proof_only([]),
}
  claim @level <= ramp.top_level(@motor)

  // There's always enough rail left to stop on. A creep can stop at once.
  claim match @homing {
    :settling => @level == 0
    :approaching => @level == 0 or (@direction == :backward and @position >= @level - 1)
    :creeping(creep) => @level == 0 or (@direction == creep.direction and @level == 1)
    :found => 0 <= @position <= @motor.travel and @rail_ahead(@direction) >= @level - 1
  }

  // The counts are true of any gears and any slips that are within the datasheet.
  claim @has_true_counts()

spec fn Carriage.has_true_counts(self) -> Bool {
  opaque

  every slack in 0..=@motor.slack {
    every slips: List<Int> { @accounts_for(motion_after(@moves, slack, slips), slack) }
  }
}

spec fn Carriage.rail_ahead(self, direction: Direction) -> Int {
  if direction == :forward { @motor.travel - @position } else { @position }
}

spec fn Carriage.accounts_for(self, real: Motion, slack: Int) -> Bool {
  real.position >= @position + real.play
    and (@is_lost() or (real.position == @position + real.play and real.position <= @motor.travel))
    and 0 <= real.play <= max(slack - @forward_steps, 0)
    and real.speed == (if @level == 0 { 0 } else { ramp.speed_at(@motor, @level) })
    and real.steady_steps >= max(min(@forward_steps - slack, @steps_at_level), 0) - 1
}

// Whether this step can't run the real carriage into the end of the rail, however it has slipped.
spec fn Carriage.has_rail_for(self, direction: Direction) -> Bool {
  every slack in 0..=@motor.slack {
    every slips: List<Int> {
      real = motion_after(@moves, slack, slips)
      if direction == :backward {
        real.position > 0
      } else {
        real.play > 0 or real.position < @motor.travel
      }
    }
  }
}

// Whether the datasheet lets the motor take this step next.
spec fn Carriage.can_step(self, direction: Direction, speed: Int) -> Bool {
  speed <= @motor.top_speed
    and if @level == 0 {
      speed <= @motor.start_speed
    } else {
      direction == @direction and ramp.can_change(@motor, ramp.speed_at(@motor, @level), speed)
    }
}

// Whether the count may be wrong, because home has yet to be found.
pub fn Carriage.is_lost(self) -> Bool { @homing != :found }

// The steps that it takes to get from rest to a steady run at `level`, even right after reversing.
pub fn run_up(motor: Motor, level: Level) -> Int {
  max(level, motor.slack + 1) + motor.settle_steps
}

// Whether the carriage is going forward at a constant speed, with its gears engaged, and has
// stopped shaking. The first step after the slack jolts it, as does the first at a new speed.
pub fn Carriage.is_steady(self) -> Bool {
  @forward_steps > @motor.slack + @motor.settle_steps and @steps_at_level > @motor.settle_steps
}

pub fn Carriage.rests_at(self, mark: Int) -> Bool { @level == 0 and @position == mark }

// The steps and rests that it takes to be at rest at `mark`.
pub spec fn Carriage.moves_to(self, mark: Int) -> Int {
  claim result >= 0

  if @level == 0 { return (mark - @position).abs() + Int(mark != @position) }
  ahead = if @direction == :forward { mark - @position } else { @position - mark }
  overshoot = @level - 1 - ahead
  if overshoot > 0 { @level + overshoot + 1 } else { ahead + 1 }
}

// Makes one move toward resting at `mark`. If the carriage is heading away, or is too fast to stop
// there, it brakes and comes back.
pub fn Carriage.step_toward(edit self, mark: Int) fails Fault {
  proved require 0 <= mark <= @motor.travel
  proved require @homing == :found or (@homing == :approaching and mark == 0 and @position >= 0)
  claim if succeeds { @moves_to(mark) == max((old self).moves_to(mark) - 1, 0) }

  direction: Direction = if @level > 0 {
    @direction
  } else if mark < @position {
    :backward
  } else {
    :forward
  }

  remaining = if direction == :forward { mark - @position } else { @position - mark }
  level = min(remaining, ramp.top_level(@motor)).clamp(@level - 1, @level + 1)
  if level == 0 { @rest() } else { @step(direction, level) }
}

pub fn Carriage.move_to(edit self, mark: Int) fails Fault {
  proved require not @is_lost(), 0 <= mark <= @motor.travel
  claim if succeeds { not @is_lost() and @rests_at(mark) }

  while not @rests_at(mark) {
    decreases @moves_to(mark)
    invariant not @is_lost()
    invariant failed_steps(Device.step.calls) == 0

    @step_toward(mark)
  }
}

// Returns once the motor is at rest at home, which it finds first if it has to.
pub fn Carriage.go_home(edit self) fails Fault {
  claim @motor == old @motor
  claim if succeeds { not @is_lost() and @rests_at(0) }
  claim if succeeds {
    Device.step never failed _ and failed_steps(Device.step.calls) == 0
  }

  claim if fails Fault.late {
    Device.step failed :late and failed_steps(Device.step.calls) == 1
  }

  while @is_lost() {
    decreases @moves_to_find_home()
    invariant failed_steps(Device.step.calls) == 0
    invariant Device.step never failed _
    invariant @motor == old @motor

    @seek_home()
  }

  @move_to(0)
}

// How many of these steps were late or jammed. The claims on a trip home count them, to show that
// ending a scan passes over one at most.
pub spec fn failed_steps(calls: [CallOf<Device.step>]) -> Int {
  calls.count(call => call.result is none)
}

// Makes one move toward resting as soon as the motor can.
pub fn Carriage.slow_down(edit self) fails Fault {
  claim @motor == old @motor
  claim if succeeds { @level == max(old @level - 1, 0) and @homing == old @homing }
  claim @direction == old @direction

  if @level > 1 { @step(@direction, @level - 1) } else { @rest() }
}

pub fn Carriage.brake(edit self) fails Fault {
  claim @motor == old @motor and @level == 0
  claim if succeeds { @homing == old @homing } else { @is_lost() and Device.step failed _ }
  claim every Device.step(_, _) failed fault { fails Fault(given) and given == fault }

  while @level > 0 {
    invariant @motor == old @motor and @homing == old @homing

    @slow_down()
  }
}

// Takes one step forward, speeding up until it's at `level`.
pub fn Carriage.run_forward(edit self, level: Level) fails Fault {
  proved require @level == 0 or (@direction == :forward and @level <= level)
  proved require not @is_lost(), @position + level <= @motor.travel
  proved require level <= ramp.top_level(@motor)
  claim if succeeds { @position == old @position + 1 and not @is_lost() }

  @step(:forward, min(@level + 1, level))
}

// Every capture goes through here.
pub fn Carriage.capture(self) fails Fault {
  proved require not @is_lost(), @is_steady()

  // The carriage is really where the count says, and has been running evenly for long enough.
  claim before Device.capture {
    every slack in 0..=@motor.slack {
      every slips: List<Int> {
        real = motion_after(@moves, slack, slips)
        real.position == @position and real.steady_steps >= @motor.settle_steps
      }
    }
  }

  Device.capture()
}

fn Carriage.step(edit self, direction: Direction, level: Level) fails Fault {
  // The motor never skips a level of the ramp, reverses while it's turning, or runs out of rail.
  proved require @level - 1 <= level <= @level + 1, level <= ramp.top_level(@motor)
  proved require @level == 0 or direction == @direction
  proved require match @homing {
    :settling => false
    :approaching => direction == :backward and @position >= level
    :creeping(creep) => direction == creep.direction and level == 1
    :found => @rail_ahead(direction) >= level
  }

  // It asks for one step that the motor can take, and remembers which it was.
  claim Device.step.calls.size == 1
  claim before Device.step(way, speed) { (old self).can_step(way, speed) }
  claim every Device.step(way, speed) returned _ {
    way == @direction
      and @level > 0
      and speed == ramp.speed_at(@motor, @level)
      and @moves == old @moves + [:step(way, speed)]
  }

  // Only a creep, which has the switch to go by, may step without being sure that there's rail.
  claim before Device.step(way, _) { old @homing is :creeping(_) or (old self).has_rail_for(way) }

  claim if fails {
    @is_lost() and @moves == old @moves + [:dead_stop(@motor.max_slip)]
  }

  proof if @level > 0 { ramp.next_level_is_in_reach(@motor, @level, level) }
  Device.step(direction, ramp.speed_at(@motor, level)) catch fault {
    @note_dead_stop()
    fail fault
  }

  @position += if direction == :forward { 1 } else { -1 }
  @forward_steps = if direction == :forward { @forward_steps + 1 } else { 0 }
  @steps_at_level = if level == @level { @steps_at_level + 1 } else { 1 }
  @direction = direction
  @level = level
  @moves = proof_only(@moves + [:step(direction, ramp.speed_at(@motor, level))])
}

// The carriage may have slipped either way. It can only go toward home from here, so the count
// assumes the worst, which is the furthest backward.
fn Carriage.note_dead_stop(edit self) {
  @position -= @motor.max_slip
  @homing = :settling
  @level = 0
  @steps_at_level = 0
  @moves = proof_only(@moves + [:dead_stop(@motor.max_slip)])
}

pub fn Carriage.rest(edit self) {
  proved require @level <= 1
  claim Device.rest.calls.size == 1 and @moves == old @moves + [:rest]

  Device.rest()
  @level = 0
  @steps_at_level = 0
  @moves = proof_only(@moves + [:rest])
}
