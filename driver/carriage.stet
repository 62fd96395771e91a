// Moves the carriage a step at a time, and keeps track of where it is and whether it's steady.
// Nothing else in the driver turns the motor.

import ../device { Device, Direction, Fault, Motor }
import ./motion { Motion, Move, motion_after }
import ./ramp { Level }

// How far the search for home has got. It creeps backward onto the switch and then forward off it,
// so positions don't depend on how much slack the gears really have.
type Homing =
  | settling     // The motor may have only just stopped, and has to rest before it reverses.
  | approaching  // Going back at speed, as far as it's sure that there's rail.
  | creeping(direction: Direction, steps_left: Size, pass: Pass)
  | found

// The search makes two passes onto the switch and off it, which have to end at the same count. One
// false reading can only spoil one of them. Reading again wouldn't do, since the switch may be
// wrong until the next step, and nor would stepping on, since it may be wrong right beside home.
type Pass =
  | unmoved  // The first, before any step of it.
  | first
  | second(first_ended_at: Int)

pub type Carriage {
  pub readonly motor: Motor,

  // The motor's steps from home. The carriage itself is only there once the slack is taken up.
  // Until home is found, this is only the least that they can be.
  pub readonly position: Int,
  homing: Homing,

  // The ramp level of the latest step, or 0 at rest.
  pub readonly level: Size,
  pub readonly direction: Direction,

  // The steps since the last backward one, and the steps in a row that were at this level.
  pub readonly forward_steps: Size = 0,
  pub readonly steps_at_level: Size = 0,

  // All that the motor has been asked to do since homing.
  moves: ProofOnly<List<Move>> = proof_only([]),
}
  claim @level <= ramp.top_level(@motor)

  // There's always enough rail left to stop on. A creep can stop at once.
  claim match @homing {
    :settling => @level == 0
    :approaching => @level == 0 or (@direction == :backward and @position >= @level - 1)
    :creeping(direction, _, _) => @level == 0 or (@direction == direction and @level == 1)
    :found => 0 <= @position <= @motor.travel and @rail_ahead(@direction) >= @level - 1
  }

  // The counts are true of any gears and any slips that are within the datasheet.
  claim @has_true_counts()

spec fn Carriage.has_true_counts(self) -> Bool {
  opaque

  every slack in 0..=@motor.slack {
    every slips: List<Int> { @accounts_for(motion_after(@moves, slack, slips), slack) }
  }
}

spec fn Carriage.rail_ahead(self, direction: Direction) -> Int {
  if direction == :forward { @motor.travel - @position } else { @position }
}

spec fn Carriage.accounts_for(self, real: Motion, slack: Int) -> Bool {
  real.position >= @position + real.play
    and (@is_lost() or (real.position == @position + real.play and real.position <= @motor.travel))
    and 0 <= real.play <= max(slack - @forward_steps, 0)
    and real.speed == (if @level == 0 { 0 } else { ramp.speed_at(@motor, @level) })
    and real.steady_steps >= max(min(@forward_steps - slack, @steps_at_level), 0) - 1
}

// Whether this step can't run the real carriage into the end of the rail, however it has slipped.
spec fn Carriage.has_rail_for(self, direction: Direction) -> Bool {
  every slack in 0..=@motor.slack {
    every slips: List<Int> {
      real = motion_after(@moves, slack, slips)
      if direction == :backward {
        real.position > 0
      } else {
        real.play > 0 or real.position < @motor.travel
      }
    }
  }
}

// Whether the datasheet lets the motor take this step next.
spec fn Carriage.can_step(self, direction: Direction, speed: Int) -> Bool {
  speed <= @motor.top_speed
    and if @level == 0 {
      speed <= @motor.start_speed
    } else {
      direction == @direction and ramp.can_change(@motor, ramp.speed_at(@motor, @level), speed)
    }
}

// Finds the home switch from wherever the carriage was left.
pub fn Carriage.home(motor: Motor) -> Carriage fails Fault {
  claim before Device.step(_, speed) { speed == motor.start_speed }
  claim if succeeds { Device.step never failed _ }

  // Whatever the switch says, neither pass goes further forward than home could be.
  claim Device.step(:forward).calls.size <= 2 * (motor.behind_home + motor.slack + 1)

  // A switch that's stuck pressed gets no second pass.
  claim Device.is_behind_home returned false
    or Device.step(:forward).calls.size <= motor.behind_home + motor.slack + 1

  // It could be at the very back of the rail, so it has to creep all the way.
  var carriage = Carriage {
    motor,
    position: -motor.behind_home - motor.slack,
    level: 0,
    direction: :forward,
    homing: :settling,
  }

  while carriage.is_lost() {
    decreases carriage.moves_to_find_home()
    invariant carriage.motor == motor and Device.step never failed _
    invariant Device.step(:forward).calls.size + carriage.forward_steps_left()
      <= 2 * creep_limit(motor, :forward)
    invariant Device.is_behind_home returned false or carriage.has_pass_to_come()
    invariant if carriage.homing is :settling | :approaching {
      carriage.position <= 0 and carriage.level == 0
    }

    invariant carriage.is_lost() or carriage.rests_at(0)

    carriage.seek_home()
  }

  carriage
}

// Whether the count may be wrong, because home has yet to be found.
pub fn Carriage.is_lost(self) -> Bool { @homing != :found }

pub spec fn failed_steps(calls: [CallOf<Device.step>]) -> Int {
  calls.count(call => call.result is none)
}

// Returns once the motor is at rest at home, which it finds first if it has to.
pub fn Carriage.go_home(edit self) fails Fault {
  claim @motor == old @motor
  claim if succeeds { not @is_lost() and @rests_at(0) }
  claim if succeeds {
    Device.step never failed _ and failed_steps(Device.step.calls) == 0
  }

  claim if fails Fault.late {
    Device.step failed :late and failed_steps(Device.step.calls) == 1
  }

  while @is_lost() {
    decreases @moves_to_find_home()
    invariant failed_steps(Device.step.calls) == 0
    invariant Device.step never failed _
    invariant @motor == old @motor

    @seek_home()
  }

  @move_to(0)
}

// A limit on the calls of `seek_home` that are still to come.
pub spec fn Carriage.moves_to_find_home(self) -> Int {
  claim result >= 0

  leaving = creep_limit(@motor, :forward) + 1
  both_creeps = creep_limit(@motor, :backward) + 1 + leaving
  approach = if @position > 0 or @level > 0 { @moves_to(0) } else { 0 }
  this_pass = match @homing {
    :settling => 2 + approach + both_creeps
    :approaching => 1 + approach + both_creeps
    :creeping(:backward, steps_left, _) => steps_left + 1 + leaving
    :creeping(:forward, steps_left, _) => steps_left + 1
    :found => 0
  }

  this_pass + if @has_pass_to_come() { both_creeps } else { 0 }
}

spec fn Carriage.has_pass_to_come(self) -> Bool {
  @homing is not (:creeping(_, _, :second(_)) | :found)
}

spec fn Carriage.forward_steps_in_pass(self) -> Int {
  match @homing {
    :creeping(:forward, steps_left, _) => steps_left
    :found => 0
    else => creep_limit(@motor, :forward)
  }
}

spec fn Carriage.forward_steps_left(self) -> Int {
  @forward_steps_in_pass() + if @has_pass_to_come() { creep_limit(@motor, :forward) } else { 0 }
}

// Makes one move toward finding home. The carriage may be braked between any two.
pub fn Carriage.seek_home(edit self) fails Fault {
  claim if succeeds and (old self).is_lost() {
    @moves_to_find_home() < (old self).moves_to_find_home()
  }

  claim @motor == old @motor
  claim Device.step.calls.size <= 1
  claim if succeeds and @is_lost() {
    @position - old @position
      == Device.step(:forward).calls.size - Device.step(:backward).calls.size
  }

  claim if (old self).was_misled() { fails Fault.home_not_found }
  claim (old self).was_misled()
    or every Device.step(_, _) failed fault { fails Fault(given) and given == fault }

  claim if fails Fault(fault) {
    @homing == :settling and (Device.step failed _ or fault == :home_not_found)
  }

  // Its forward steps count against homing's limit, which only a fault renews.
  claim Device.step(:forward).calls.size + (if succeeds { @forward_steps_left() } else { 0 })
    <= (old self).forward_steps_left()
  claim Device.step(:forward).calls.size <= (old self).forward_steps_in_pass()

  // A creep only steps toward home, from the side that the switch has just said that it's on.
  claim before Device.step(way, speed) {
    if old @homing is :creeping(_, _, _) {
      speed == old @motor.start_speed and switch_said(way == :forward)
    }
  }

  // Home is only found by creeping onto the switch and then off it, twice, with no dead stop in
  // between, and coming off it at the same count both times.
  claim if @homing is :creeping(:forward, _, _) {
    old @homing is :creeping(_, _, _) and switch_said(is_pressed: true)
  }

  claim if @homing is :creeping(way, _, :second(first_ended_at)) {
    match old @homing {
      :creeping(_, _, :second(earlier)) => first_ended_at == earlier
      :creeping(:forward, _, _) =>
        switch_said(is_pressed: false) and first_ended_at == @position and way == :backward
      else => false
    }
  }

  claim if (old self).is_lost() and not @is_lost() {
    old @homing is :creeping(:forward, _, :second(first_ended_at))
      and first_ended_at == old @position
      and switch_said(is_pressed: false)
      and @rests_at(0)
  }

  match @homing {
    :settling => {
      @rest()
      @homing = :approaching
    }
    :approaching => if @position > 0 or @level > 0 {
      @step_toward(0)
    } else {
      @homing = creep(@motor, :backward, :unmoved)
    }
    :creeping(direction, steps_left, pass) => if not is_past_switch(direction) and steps_left > 0 {
      may_be_at_end = @may_be_at_end(direction, pass)
      @step(direction, 1) catch :jammed {
        fail if may_be_at_end and is_past_switch(direction) {
          Fault.home_not_found
        } else {
          Fault.jammed
        }
      }

      @homing = :creeping(direction, steps_left - 1, if pass == :unmoved { :first } else { pass })
    } else {
      @end_creep(direction, pass)
    }
    :found => {}
  }
}

spec fn switch_said(is_pressed: Bool) -> Bool { last Device.is_behind_home returned is_pressed }

// Whether a creep from here has jammed where the rail may end, and the switch now says that it was
// going the wrong way. That's put down to a false reading, and isn't reported as a jam.
pub spec fn Carriage.was_misled(self) -> Bool {
  @homing is :creeping(way, _, pass)
    and @may_be_at_end(way, pass)
    and Device.step failed :jammed
    and switch_said(is_pressed: way == :backward)
}

// Whether one false reading could send a creep's next step into the end of the rail. Either the
// carriage began there, or the switch is pressed for only the rail's last step.
fn Carriage.may_be_at_end(self, direction: Direction, pass: Pass) -> Bool {
  match direction {
    :forward => pass == :unmoved
    :backward => @position <= -@motor.behind_home and (pass == :unmoved or @motor.behind_home == 1)
  }
}

fn Carriage.end_creep(edit self, direction: Direction, pass: Pass) fails Fault {
  proved require @homing is :creeping(_, _, _)

  @rest()
  passes_differ = direction == :forward and pass is :second(ended_at) and ended_at != @position
  if passes_differ or not is_past_switch(direction) {
    @homing = :settling
    fail Fault.home_not_found
  }

  if direction == :backward {
    @homing = creep(@motor, :forward, pass)
  } else if pass is :second(_) {
    self = Carriage { motor: @motor, position: 0, level: 0, direction, homing: :found }
  } else {
    @homing = creep(@motor, :backward, :second(@position))
  }
}

fn creep(motor: Motor, direction: Direction, pass: Pass) -> Homing {
  :creeping(direction, creep_limit(motor, direction), pass)
}

// The most steps that it can take to get past the switch, from anywhere on the other side of it.
fn creep_limit(motor: Motor, direction: Direction) -> Size {
  rail = if direction == :backward { motor.travel } else { motor.behind_home }
  rail + motor.slack + 1
}

fn is_past_switch(direction: Direction) -> Bool {
  Device.is_behind_home() == (direction == :backward)
}

// The steps that it takes to get from rest to a steady run at `level`, even right after reversing.
pub fn run_up(motor: Motor, level: Level) -> Int {
  max(level, motor.slack + 1) + motor.settle_steps
}

// Whether the carriage is going forward at a constant speed, with its gears engaged, and has
// stopped shaking. The first step after the slack jolts it, as does the first at a new speed.
pub fn Carriage.is_steady(self) -> Bool {
  @forward_steps > @motor.slack + @motor.settle_steps and @steps_at_level > @motor.settle_steps
}

pub fn Carriage.rests_at(self, mark: Int) -> Bool { @level == 0 and @position == mark }

// The steps and rests that it takes to be at rest at `mark`.
pub spec fn Carriage.moves_to(self, mark: Int) -> Int {
  claim result >= 0

  if @level == 0 { return (mark - @position).abs() + Int(mark != @position) }
  ahead = if @direction == :forward { mark - @position } else { @position - mark }
  overshoot = @level - 1 - ahead
  if overshoot > 0 { @level + overshoot + 1 } else { ahead + 1 }
}

// Makes one move toward resting at `mark`. If the carriage is heading away, or is too fast to stop
// there, it brakes and comes back.
pub fn Carriage.step_toward(edit self, mark: Int) fails Fault {
  proved require 0 <= mark <= @motor.travel
  proved require @homing == :found or (@homing == :approaching and mark == 0 and @position >= 0)
  claim if succeeds { @moves_to(mark) == max((old self).moves_to(mark) - 1, 0) }

  direction: Direction = if @level > 0 {
    @direction
  } else if mark < @position {
    :backward
  } else {
    :forward
  }

  remaining = if direction == :forward { mark - @position } else { @position - mark }
  level = min(remaining, ramp.top_level(@motor)).clamp(@level - 1, @level + 1)
  if level == 0 { @rest() } else { @step(direction, level) }
}

pub fn Carriage.move_to(edit self, mark: Int) fails Fault {
  proved require not @is_lost(), 0 <= mark <= @motor.travel
  claim if succeeds { not @is_lost() and @rests_at(mark) }

  while not @rests_at(mark) {
    decreases @moves_to(mark)
    invariant not @is_lost()
    invariant failed_steps(Device.step.calls) == 0

    @step_toward(mark)
  }
}

// Makes one move toward resting as soon as the motor can.
pub fn Carriage.slow_down(edit self) fails Fault {
  claim @motor == old @motor
  claim if succeeds { @level == max(old @level - 1, 0) and @homing == old @homing }
  claim @direction == old @direction

  if @level > 1 { @step(@direction, @level - 1) } else { @rest() }
}

pub fn Carriage.brake(edit self) fails Fault {
  claim @motor == old @motor and @level == 0
  claim if succeeds { @homing == old @homing } else { @is_lost() and Device.step failed _ }
  claim every Device.step(_, _) failed fault { fails Fault(given) and given == fault }

  while @level > 0 {
    invariant @motor == old @motor and @homing == old @homing

    @slow_down()
  }
}

// Takes one step forward, speeding up until it's at `level`.
pub fn Carriage.run_forward(edit self, level: Level) fails Fault {
  proved require @level == 0 or (@direction == :forward and @level <= level)
  proved require not @is_lost(), @position + level <= @motor.travel
  proved require level <= ramp.top_level(@motor)
  claim if succeeds { @position == old @position + 1 and not @is_lost() }

  @step(:forward, min(@level + 1, level))
}

// Every capture goes through here.
pub fn Carriage.capture(self) fails Fault {
  proved require not @is_lost(), @is_steady()

  // The carriage is really where the count says, and has been running evenly for long enough.
  claim before Device.capture {
    every slack in 0..=@motor.slack {
      every slips: List<Int> {
        real = motion_after(@moves, slack, slips)
        real.position == @position and real.steady_steps >= @motor.settle_steps
      }
    }
  }

  Device.capture()
}

fn Carriage.step(edit self, direction: Direction, level: Level) fails Fault {
  // The motor never skips a level of the ramp, reverses while it's turning, or runs out of rail.
  proved require @level - 1 <= level <= @level + 1, level <= ramp.top_level(@motor)
  proved require @level == 0 or direction == @direction
  proved require match @homing {
    :settling => false
    :approaching => direction == :backward and @position >= level
    :creeping(way, _, _) => direction == way and level == 1
    :found => @rail_ahead(direction) >= level
  }

  // It asks for one step that the motor can take, and remembers which it was.
  claim Device.step.calls.size == 1
  claim before Device.step(way, speed) { (old self).can_step(way, speed) }
  claim every Device.step(way, speed) returned _ {
    way == @direction
      and @level > 0
      and speed == ramp.speed_at(@motor, @level)
      and @moves == old @moves + [:step(way, speed)]
  }

  // Only a creep, which has the switch to go by, may step without being sure that there's rail.
  claim before Device.step(way, _) {
    old @homing is :creeping(_, _, _) or (old self).has_rail_for(way)
  }

  claim if fails {
    @is_lost() and @moves == old @moves + [:dead_stop(@motor.max_slip)]
  }

  proof if @level > 0 { ramp.next_level_is_in_reach(@motor, @level, level) }
  Device.step(direction, ramp.speed_at(@motor, level)) catch fault {
    @note_dead_stop()
    fail fault
  }

  @position += if direction == :forward { 1 } else { -1 }
  @forward_steps = if direction == :forward { @forward_steps + 1 } else { 0 }
  @steps_at_level = if level == @level { @steps_at_level + 1 } else { 1 }
  @direction = direction
  @level = level
  @moves = proof_only(@moves + [:step(direction, ramp.speed_at(@motor, level))])
}

// The carriage may have slipped either way. It can only go toward home from here, so the count
// assumes the worst, which is the furthest backward.
fn Carriage.note_dead_stop(edit self) {
  @position -= @motor.max_slip
  @homing = :settling
  @level = 0
  @steps_at_level = 0
  @moves = proof_only(@moves + [:dead_stop(@motor.max_slip)])
}

pub fn Carriage.rest(edit self) {
  proved require @level <= 1
  claim Device.rest.calls.size == 1 and @moves == old @moves + [:rest]

  Device.rest()
  @level = 0
  @steps_at_level = 0
  @moves = proof_only(@moves + [:rest])
}
