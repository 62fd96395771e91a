// Finds home, when a sweep starts and again whenever the carriage may have slipped.

part of carriage

// How far the search for home has got. It creeps backward onto the switch and then forward off it,
// so positions don't depend on how much slack the gears really have.
type Homing =
  | settling     // The motor may have only just stopped, and has to rest before it reverses.
  | approaching  // Going back at speed, as far as it's sure that there's rail.
  | creeping(direction: Direction, steps_left: Size, pass: Pass)
  | found

// The search makes two passes onto the switch and off it, which have to end at the same count. One
// false reading can only spoil one of them. Reading again wouldn't do, since the switch may be
// wrong until the next step, and nor would stepping on, since it may be wrong right beside home.
type Pass =
  | unmoved  // The first, before any step of it.
  | first
  | second(first_ended_at: Int)

// Finds the home switch from wherever the carriage was left.
pub fn Carriage.home(motor: Motor) -> Carriage fails Fault {
  claim before Device.step(_, speed) { speed == motor.start_speed }
  claim if succeeds { Device.step never failed _ }

  // Whatever the switch says, neither pass goes further forward than home could be.
  claim Device.step(:forward).calls.size <= 2 * (motor.behind_home + motor.slack + 1)

  // A switch that's stuck pressed gets no second pass.
  claim Device.is_behind_home returned false
    or Device.step(:forward).calls.size <= motor.behind_home + motor.slack + 1

  // It could be at the very back of the rail, so it has to creep all the way.
  var carriage = Carriage {
    motor,
    position: -motor.behind_home - motor.slack,
    level: 0,
    direction: :forward,
    homing: :settling,
  }

  while carriage.is_lost() {
    decreases carriage.moves_to_find_home()
    invariant carriage.motor == motor and Device.step never failed _
    invariant Device.step(:forward).calls.size + carriage.forward_steps_left()
      <= 2 * creep_limit(motor, :forward)
    invariant Device.is_behind_home returned false or carriage.has_pass_to_come()
    invariant if carriage.homing is :settling | :approaching {
      carriage.position <= 0 and carriage.level == 0
    }

    invariant carriage.is_lost() or carriage.rests_at(0)

    carriage.seek_home()
  }

  carriage
}

// Makes one move toward finding home. The carriage may be braked between any two.
pub fn Carriage.seek_home(edit self) fails Fault {
  claim if succeeds and (old self).is_lost() {
    @moves_to_find_home() < (old self).moves_to_find_home()
  }

  claim @motor == old @motor
  claim Device.step.calls.size <= 1
  claim if succeeds and @is_lost() {
    @position - old @position
      == Device.step(:forward).calls.size - Device.step(:backward).calls.size
  }

  claim if (old self).was_misled() { fails Fault.home_not_found }
  claim (old self).was_misled()
    or every Device.step(_, _) failed fault { fails Fault(given) and given == fault }

  claim if fails Fault(fault) {
    @homing == :settling and (Device.step failed _ or fault == :home_not_found)
  }

  // Its forward steps count against homing's limit, which only a fault renews.
  claim Device.step(:forward).calls.size + (if succeeds { @forward_steps_left() } else { 0 })
    <= (old self).forward_steps_left()
  claim Device.step(:forward).calls.size <= (old self).forward_steps_in_pass()

  // A creep only steps toward home, from the side that the switch has just said that it's on.
  claim before Device.step(way, speed) {
    if old @homing is :creeping(_, _, _) {
      speed == old @motor.start_speed and switch_said(way == :forward)
    }
  }

  // Home is only found by creeping onto the switch and then off it, twice, with no dead stop in
  // between, and coming off it at the same count both times.
  claim if @homing is :creeping(:forward, _, _) {
    old @homing is :creeping(_, _, _) and switch_said(is_pressed: true)
  }

  claim if @homing is :creeping(way, _, :second(first_ended_at)) {
    match old @homing {
      :creeping(_, _, :second(earlier)) => first_ended_at == earlier
      :creeping(:forward, _, _) =>
        switch_said(is_pressed: false) and first_ended_at == @position and way == :backward
      else => false
    }
  }

  claim if (old self).is_lost() and not @is_lost() {
    old @homing is :creeping(:forward, _, :second(first_ended_at))
      and first_ended_at == old @position
      and switch_said(is_pressed: false)
      and @rests_at(0)
  }

  match @homing {
    :settling => {
      @rest()
      @homing = :approaching
    }
    :approaching => if @position > 0 or @level > 0 {
      @step_toward(0)
    } else {
      @homing = creep(@motor, :backward, :unmoved)
    }
    :creeping(direction, steps_left, pass) => if not is_past_switch(direction) and steps_left > 0 {
      may_be_at_end = @may_be_at_end(direction, pass)
      @step(direction, 1) catch :jammed {
        fail if may_be_at_end and is_past_switch(direction) {
          Fault.home_not_found
        } else {
          Fault.jammed
        }
      }

      @homing = :creeping(direction, steps_left - 1, if pass == :unmoved { :first } else { pass })
    } else {
      @end_creep(direction, pass)
    }
    :found => {}
  }
}

spec fn switch_said(is_pressed: Bool) -> Bool { last Device.is_behind_home returned is_pressed }

// Whether a creep from here has jammed where the rail may end, and the switch now says that it was
// going the wrong way. That's put down to a false reading, and isn't reported as a jam.
pub spec fn Carriage.was_misled(self) -> Bool {
  @homing is :creeping(way, _, pass)
    and @may_be_at_end(way, pass)
    and Device.step failed :jammed
    and switch_said(is_pressed: way == :backward)
}

// Whether one false reading could send a creep's next step into the end of the rail. Either the
// carriage began there, or the switch is pressed for only the rail's last step.
fn Carriage.may_be_at_end(self, direction: Direction, pass: Pass) -> Bool {
  match direction {
    :forward => pass == :unmoved
    :backward => @position <= -@motor.behind_home and (pass == :unmoved or @motor.behind_home == 1)
  }
}

fn Carriage.end_creep(edit self, direction: Direction, pass: Pass) fails Fault {
  proved require @homing is :creeping(_, _, _)

  @rest()
  passes_differ = direction == :forward and pass is :second(ended_at) and ended_at != @position
  if passes_differ or not is_past_switch(direction) {
    @homing = :settling
    fail Fault.home_not_found
  }

  if direction == :backward {
    @homing = creep(@motor, :forward, pass)
  } else if pass is :second(_) {
    self = Carriage { motor: @motor, position: 0, level: 0, direction, homing: :found }
  } else {
    @homing = creep(@motor, :backward, :second(@position))
  }
}

fn creep(motor: Motor, direction: Direction, pass: Pass) -> Homing {
  :creeping(direction, creep_limit(motor, direction), pass)
}

// The most steps that it can take to get past the switch, from anywhere on the other side of it.
fn creep_limit(motor: Motor, direction: Direction) -> Size {
  rail = if direction == :backward { motor.travel } else { motor.behind_home }
  rail + motor.slack + 1
}

fn is_past_switch(direction: Direction) -> Bool {
  Device.is_behind_home() == (direction == :backward)
}

// A limit on the calls of `seek_home` that are still to come.
pub spec fn Carriage.moves_to_find_home(self) -> Int {
  claim result >= 0

  leaving = creep_limit(@motor, :forward) + 1
  both_creeps = creep_limit(@motor, :backward) + 1 + leaving
  approach = if @position > 0 or @level > 0 { @moves_to(0) } else { 0 }
  this_pass = match @homing {
    :settling => 2 + approach + both_creeps
    :approaching => 1 + approach + both_creeps
    :creeping(:backward, steps_left, _) => steps_left + 1 + leaving
    :creeping(:forward, steps_left, _) => steps_left + 1
    :found => 0
  }

  this_pass + if @has_pass_to_come() { both_creeps } else { 0 }
}

spec fn Carriage.has_pass_to_come(self) -> Bool {
  @homing is not (:creeping(_, _, :second(_)) | :found)
}

spec fn Carriage.forward_steps_in_pass(self) -> Int {
  match @homing {
    :creeping(:forward, steps_left, _) => steps_left
    :found => 0
    else => creep_limit(@motor, :forward)
  }
}

spec fn Carriage.forward_steps_left(self) -> Int {
  @forward_steps_in_pass() + if @has_pass_to_come() { creep_limit(@motor, :forward) } else { 0 }
}
