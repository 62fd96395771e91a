// Finds home, when a sweep starts and again whenever the carriage may have slipped.
//
// The search goes back at speed as far as is safe, and then makes two passes. Each creeps backward
// onto the switch and then forward off it, so positions don't depend on how much slack the gears
// really have. Both have to end at the same count, and one false reading can only spoil one of
// them. Reading again wouldn't do, since the switch may be wrong until the next step, and nor would
// stepping on, since it may be wrong right beside home.

part of carriage

// How far the search for home has got.
type Homing =
  | settling     // The motor may have only just stopped, and has to rest before it reverses.
  | approaching  // Going back at speed, as far as it's sure that there's rail.
  | creeping(Creep)
  | found

// Half of a pass, which steps one way at the start speed until the switch changes.
type Creep {
  direction: Direction,
  pass: Pass,
  steps_left: Size,

  // Whether this search has crept at all yet. It's only kept to judge a jam, in `may_be_at_end`.
  has_crept: Bool,
}

type Pass = first | second(first_ended_at: Int)

// Finds the home switch from wherever the carriage was left.
pub fn Carriage.home(motor: Motor) -> Carriage fails Fault {
  claim before Device.step(_, speed) { speed == motor.start_speed }
  claim if succeeds { Device.step never failed _ }

  // Whatever the switch says, neither pass goes further forward than home could be.
  claim Device.step(:forward).calls.size <= 2 * (motor.behind_home + motor.slack + 1)

  // A switch that's stuck pressed gets no second pass.
  claim Device.is_behind_home returned false
    or Device.step(:forward).calls.size <= motor.behind_home + motor.slack + 1

  // It could be at the very back of the rail, so it has to creep all the way.
  var carriage = Carriage {
    motor,
    position: -motor.behind_home - motor.slack,
    level: 0,
    direction: :forward,
    homing: :settling,
  }

  while carriage.is_lost() {
    decreases carriage.moves_to_find_home()
    invariant carriage.motor == motor and Device.step never failed _
    invariant Device.step(:forward).calls.size + carriage.forward_steps_left()
      <= 2 * creep_limit(motor, :forward)
    invariant Device.is_behind_home returned false or carriage.has_pass_to_come()
    invariant if carriage.homing is :settling | :approaching {
      carriage.position <= 0 and carriage.level == 0
    }

    invariant carriage.is_lost() or carriage.rests_at(0)

    carriage.seek_home()
  }

  carriage
}

// Makes one move toward finding home. The carriage may be braked between any two.
pub fn Carriage.seek_home(edit self) fails Fault {
  claim if succeeds and (old self).is_lost() {
    @moves_to_find_home() < (old self).moves_to_find_home()
  }

  claim @motor == old @motor
  claim Device.step.calls.size <= 1
  claim if succeeds and @is_lost() {
    @position - old @position
      == Device.step(:forward).calls.size - Device.step(:backward).calls.size
  }

  claim if (old self).was_misled() { fails Fault.home_not_found }
  claim (old self).was_misled()
    or every Device.step(_, _) failed fault { fails Fault(given) and given == fault }

  claim if fails Fault(fault) {
    @homing == :settling and (Device.step failed _ or fault == :home_not_found)
  }

  // Its forward steps count against homing's limit, which only a fault renews.
  claim Device.step(:forward).calls.size + (if succeeds { @forward_steps_left() } else { 0 })
    <= (old self).forward_steps_left()
  claim Device.step(:forward).calls.size <= (old self).forward_steps_in_pass()

  // A creep only steps toward home, from the side that the switch has just said that it's on.
  claim before Device.step(way, speed) {
    if old @homing is :creeping(_) {
      speed == old @motor.start_speed and switch_said(way == :forward)
    }
  }

  // Home is only found by creeping onto the switch and then off it, twice, with no dead stop in
  // between, and coming off it at the same count both times.
  claim if @homing is :creeping(creep) and creep.direction == :forward {
    old @homing is :creeping(_) and switch_said(is_pressed: true)
  }

  claim if @homing is :creeping(creep) and creep.pass is :second(first_ended_at) {
    old @homing is :creeping(earlier) and match earlier.pass {
      :second(_) => creep.pass == earlier.pass
      :first => earlier.direction == :forward
        and switch_said(is_pressed: false)
        and first_ended_at == @position
        and creep.direction == :backward
    }
  }

  claim if (old self).is_lost() and not @is_lost() {
    old @homing is :creeping(creep)
      and creep.direction == :forward
      and creep.pass == :second(old @position)
      and switch_said(is_pressed: false)
      and @rests_at(0)
  }

  match @homing {
    :settling => {
      @rest()
      @homing = :approaching
    }
    :approaching if @position > 0 or @level > 0 => @step_toward(0)
    :approaching => @homing = start_creep(@motor, :backward, :first, has_crept: false)
    :creeping(creep) => if not is_past_switch(creep.direction) and creep.steps_left > 0 {
      @step_creep(creep)
    } else {
      @end_creep(creep)
    }
    :found => {}
  }
}

spec fn switch_said(is_pressed: Bool) -> Bool { last Device.is_behind_home returned is_pressed }

fn start_creep(motor: Motor, direction: Direction, pass: Pass, has_crept: Bool) -> Homing {
  :creeping(Creep { direction, pass, steps_left: creep_limit(motor, direction), has_crept })
}

// The most steps that it can take to get past the switch, from anywhere on the other side of it.
fn creep_limit(motor: Motor, direction: Direction) -> Size {
  rail = if direction == :backward { motor.travel } else { motor.behind_home }
  rail + motor.slack + 1
}

fn is_past_switch(direction: Direction) -> Bool {
  Device.is_behind_home() == (direction == :backward)
}

fn Carriage.step_creep(edit self, creep: Creep) fails Fault {
  proved require @homing == :creeping(creep), creep.steps_left > 0

  // This is asked first, since a jam changes the count.
  may_be_at_end = @may_be_at_end(creep)
  @step(creep.direction, 1) catch :jammed { fail name_jam(creep.direction, may_be_at_end) }
  @homing = :creeping(Creep { ..creep, steps_left: creep.steps_left - 1, has_crept: true })
}

// Stops a creep that has passed the switch or run out of steps. If it didn't end where it should,
// the search gives up, and any later one starts over.
fn Carriage.end_creep(edit self, creep: Creep) fails Fault {
  proved require @homing is :creeping(_)

  @rest()
  if creep.contradicts_first_pass(@position) or not is_past_switch(creep.direction) {
    @homing = :settling
    fail Fault.home_not_found
  }

  @move_on_from(creep)
}

// Whether ending this creep at `position` would end the second pass somewhere other than the first.
fn Creep.contradicts_first_pass(self, position: Int) -> Bool {
  @direction == :forward and @pass is :second(first_ended_at) and first_ended_at != position
}

// Turns around for the search's next creep. After the last, the count starts again from here.
fn Carriage.move_on_from(edit self, creep: Creep) {
  proved require @homing is :creeping(_), @level == 0

  match (creep.direction, creep.pass) {
    (:backward, pass) => @homing = start_creep(@motor, :forward, pass, creep.has_crept)
    (:forward, :first) =>
      @homing = start_creep(@motor, :backward, :second(@position), has_crept: true)
    (:forward, :second(_)) => self = Carriage {
      motor: @motor,
      position: 0,
      level: 0,
      direction: :forward,
      homing: :found,
    }
  }
}

// A false reading at the very end of the rail sends a creep into it, which jams the motor. So if a
// creep jams where the rail may end, and the switch now says that it was going the wrong way, the
// switch is to blame.
fn name_jam(direction: Direction, may_be_at_end: Bool) -> Fault {
  if may_be_at_end and is_past_switch(direction) { :home_not_found } else { :jammed }
}

// Whether one false reading could send a creep's next step into the end of the rail. Either the
// carriage began there, or the switch is pressed for only the rail's last step.
fn Carriage.may_be_at_end(self, creep: Creep) -> Bool {
  match creep.direction {
    :forward => not creep.has_crept
    :backward =>
      @position <= -@motor.behind_home and (not creep.has_crept or @motor.behind_home == 1)
  }
}

// Whether a creep from here has met a jam that's put down to a false reading. The claims go by
// this, which reads what the device answered, and not by `name_jam`.
pub spec fn Carriage.was_misled(self) -> Bool {
  @homing is :creeping(creep)
    and @may_be_at_end(creep)
    and Device.step failed :jammed
    and switch_said(is_pressed: creep.direction == :backward)
}

// A limit on the calls of `seek_home` that are still to come.
pub spec fn Carriage.moves_to_find_home(self) -> Int {
  claim result >= 0

  leaving = creep_limit(@motor, :forward) + 1
  both_creeps = creep_limit(@motor, :backward) + 1 + leaving
  approach = if @position > 0 or @level > 0 { @moves_to(0) } else { 0 }
  this_pass = match @homing {
    :settling => 2 + approach + both_creeps
    :approaching => 1 + approach + both_creeps
    :creeping(creep) if creep.direction == :backward => creep.steps_left + 1 + leaving
    :creeping(creep) => creep.steps_left + 1
    :found => 0
  }

  this_pass + if @has_pass_to_come() { both_creeps } else { 0 }
}

spec fn Carriage.has_pass_to_come(self) -> Bool {
  if @homing is :creeping(creep) { creep.pass == :first } else { @is_lost() }
}

// The most steps forward that this pass may still take.
spec fn Carriage.forward_steps_in_pass(self) -> Int {
  match @homing {
    :creeping(creep) if creep.direction == :forward => creep.steps_left
    :found => 0
    else => creep_limit(@motor, :forward)
  }
}

// The same, for the whole search.
spec fn Carriage.forward_steps_left(self) -> Int {
  @forward_steps_in_pass() + if @has_pass_to_come() { creep_limit(@motor, :forward) } else { 0 }
}
