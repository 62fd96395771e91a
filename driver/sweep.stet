// One trip of the carriage, which captures evenly spaced lines and then goes home.
//
// If there's no room for a line when the carriage reaches it, the carriage overshoots, brakes, and
// backs up to a full run-up before that line. So every line is approached as the first one was.
// It takes a new run-up to speed up too, since lines are seldom far enough apart to settle between.

import ../device { Device, Fault, Motor }
import ./carriage { Carriage, run_up }
import ./pace { Pace }
import ./ramp

// How much of the buffer is free. A running carriage needs only a little, but one that has stopped
// waits for plenty, or it would have to stop again at once. Plenty is half the buffer, or enough
// for every row that's still to come.
pub type Room = full | little | plenty

pub type Phase =
  | positioning  // Going to the start of a run-up, which includes braking and backing up.
  | waiting      // At rest there, until the buffer has room.
  | running      // Going forward, and capturing lines once the run-up is over.
  | parking
  | parked
  | braking  // Coming to rest for a hold.
  | held     // At rest wherever that ended, until it's resumed.
  | homing   // Finding home again, since the carriage may have slipped.
  | failed(Fault)

pub type Sweep {
  pub readonly carriage: Carriage,
  pub readonly first_at: Int,
  pub readonly pitch: Size,  // The steps from one line to the next.
  pub readonly lines: Size,
  pub readonly pace: Pace,
  pub readonly captured: Size = 0,
  pub readonly phase: Phase = :positioning,
}
  claim @pitch > 0 and @captured <= @lines
  claim @pace.top_level == ramp.top_level(@carriage.motor)
  claim @pace.last_start_level == ramp.last_start_level(@carriage.motor)
  claim @first_at >= run_up(@carriage.motor, @pace.top_level)
  claim @first_at + (@lines - 1) * @pitch + @pace.top_level - 1 <= @carriage.motor.travel
  claim if @phase is :waiting | :parked | :held { @carriage.level == 0 }
  claim if @phase == :parked { @carriage.position == 0 }

  // Speeding up is never overdue.
  claim @pace.calm_since <= @captured
  claim if @pace.slowings > 0 and @captured < @lines {
    @captured - @pace.calm_since < @pace.lines_to_wait
  }

  // A carriage that may have slipped does nothing but brake or find home.
  claim if @carriage.is_lost() { @phase is :homing | :braking | :held | :failed(_) }
  claim match @phase {
    :positioning => @captured < @lines
    :waiting | :running =>
      @captured < @lines and will_be_steady(@carriage, @pace.level, @first_at + @captured * @pitch)
    :parking | :parked => @captured == @lines
    :homing => @carriage.is_lost()
    :braking | :held | :failed(_) => true
  }

// Whether a carriage that runs forward from here, speeding up to `level`, is steady by `line_at`.
spec fn will_be_steady(carriage: Carriage, level: Int, line_at: Int) -> Bool {
  motor = carriage.motor
  ahead = line_at - carriage.position
  steps_at_level = if carriage.level == level {
    carriage.steps_at_level + ahead
  } else {
    ahead - (level - carriage.level) + 1
  }

  ahead > 0
    and (carriage.level == 0 or (carriage.direction == :forward and carriage.level <= level))
    and carriage.forward_steps + ahead > motor.slack + motor.settle_steps
    and steps_at_level > motor.settle_steps
}

// The lines that are left, and a limit on the turns until the next one, or until it's parked or
// held.
pub spec fn Sweep.work_left(self) -> (Int, Int) {
  line_at = @first_at + @captured * @pitch
  approach = run_up(@carriage.motor, @pace.level)
  turns = match @phase {
    :positioning => @carriage.moves_to(line_at - approach) + approach + 2
    :waiting => line_at - @carriage.position + 1
    :running => line_at - @carriage.position
    :parking => @carriage.moves_to(0) + 1
    :braking => @carriage.level + 1
    :homing => @carriage.moves_to_find_home() + line_at + 3
    :parked | :held | :failed(_) => 0
  }

  (@lines - @captured, turns)
}

pub spec fn Sweep.is_on_hold(self) -> Bool { @phase is :braking | :held }

// Whether the latest capture was made at this position.
pub spec fn was_captured_at(position: Int) -> Bool {
  last Carriage.capture(over) returned _ and over.position == position
}

// Whether the sensor has failed, and the motor has been no worse than late.
pub spec fn sensor_is_to_blame() -> Bool {
  Device.capture failed :sensor_failed and every Device.step(_, _) failed fault { fault == :late }
}

// Homes the carriage, once it's sure that the whole trip fits on the rail.
pub fn Sweep.start(motor: Motor, first_at: Int, pitch: Size, lines: Size) -> Sweep fails Fault {
  require pitch > 0, lines > 0
  claim if succeeds {
    result.first_at == first_at
      and result.pitch == pitch
      and result.lines == lines
      and result.captured == 0
      and result.phase == :positioning
      and result.carriage.motor == motor
      and result.pace == Pace(motor)
  }

  level = ramp.top_level(motor)
  stops_at = first_at + (lines - 1) * pitch + level - 1
  if first_at < run_up(motor, level) or stops_at > motor.travel { fail Fault.rail_too_short }
  Sweep { carriage: Carriage.home(motor), first_at, pitch, lines, pace: Pace(motor) }
}

// Takes at most one step of the motor, and returns whether a line was captured at the end of it.
pub fn Sweep.advance(edit self, room: Room) -> Bool fails Fault {
  // Each line is captured at a steady speed, and at a place that doesn't depend on any stop.
  claim never uses Device.capture except [Carriage.capture]
  claim before Carriage.capture(carriage) {
    carriage.is_steady() and carriage.position == old @first_at + old @captured * old @pitch
  }

  // That's the pace's own speed, even for the first line after a change.
  claim before Carriage.capture(carriage) { carriage.level == old @pace.level }

  // It reports every capture, and makes none that there's no room for.
  claim if succeeds { Device.capture.calls.size == Int(result) }
  claim @captured == old @captured + Int(succeeds and result)
  claim if succeeds and result { was_captured_at(old @first_at + old @captured * old @pitch) }

  claim if room == :full { Device.capture never called }
  claim if room == :full and succeeds { not result }

  // With plenty of room, every turn gets closer to the end.
  claim if succeeds and room == :plenty and old @phase is not (:parked | :held) {
    @work_left() < (old self).work_left()
  }

  claim before Device.step(_, _) { Device.step never called or Device.capture failed _ }
  claim if succeeds { Device.step never failed _ and Device.capture never failed _ }
  claim if fails and old @phase is not :failed(_) { @carriage.level == 0 or Device.step failed _ }
  claim @first_at == old @first_at and @pitch == old @pitch and @lines == old @lines
  claim @carriage.motor == old @carriage.motor

  // Every step is counted, until finding home resets the count.
  claim if succeeds and (old @phase != :homing or @phase == :homing) {
    @carriage.position - old @carriage.position
      == Device.step(:forward).calls.size - Device.step(:backward).calls.size
  }

  // A hold brakes as hard as the motor can, and then stays at rest.
  claim if succeeds { @is_on_hold() == (old self).is_on_hold() }
  claim if (old self).is_on_hold() and succeeds {
    @carriage.level == max(old @carriage.level - 1, 0)
      and (@phase == :held) == (@carriage.level == 0)
  }

  claim if old @phase == :held { Device.step never called and @phase == :held }
  claim if old @phase != :running { Device.capture never called }

  // The count is in doubt from a step that fails until homing ends, and at no other time.
  claim if Device.step failed _ { @carriage.is_lost() }
  claim Device.step failed _
    or old @phase == :homing
    or @carriage.is_lost() == (old @carriage).is_lost()

  // Only a full buffer counts as a stop, or slows the sweep.
  claim if @pace != old @pace and @pace.level <= old @pace.level {
    succeeds and room == :full and old @phase == :running
  }

  // It undoes one slowing at the line that ends its wait, unless that's the last. That's no stop.
  claim (@pace.level > old @pace.level)
    == (old @captured < @captured < @lines and (old @pace).is_due_at(@captured))
  claim if @pace.level > old @pace.level {
    @pace.slowings == old @pace.slowings - 1 and @pace.stops == old @pace.stops
  }

  claim @pace.keeps_wait(old @pace, @captured)

  // A fault is kept until the sweep is resumed.
  claim fails == (@phase is :failed(_))
  claim if old @phase is :failed(_) { @phase == old @phase }
  claim if fails Fault(fault) { @phase == :failed(fault) }
  claim if sensor_is_to_blame() { @phase == :failed(:sensor_failed) }
  claim (old @carriage).was_misled()
    or (Device.capture failed _ and Device.step failed :late)
    or every Device.step(_, _) failed fault { @phase == :failed(fault) }

  @follow_phase(room)
}

pub fn Sweep.hold(edit self) {
  if @phase is :parked | :failed(_) { return }
  @phase = if @carriage.level == 0 { :held } else { :braking }
}

pub fn Sweep.resume(edit self) {
  if @phase is :braking | :held | :failed(_) { @phase = next_leg(@carriage, @lines - @captured) }
}

// How to carry on from anywhere. A line that's left is approached just as it is after a stop.
fn next_leg(carriage: Carriage, lines_left: Int) -> Phase {
  if carriage.is_lost() { :homing } else if lines_left > 0 { :positioning } else { :parking }
}

// Cuts the sweep short at the lines that it has, and goes home from any phase. It ends up parked,
// or failed with the fault that stopped it on the way.
pub fn Sweep.cancel(edit self) {
  claim @phase is :parked | :failed(_)

  @lines = @captured
  @phase = :parked
  @carriage.go_home() catch fault { @phase = :failed(fault) }
}

// Takes one turn, and records any fault. The helpers that can fail are given just the carriage,
// since a method of Sweep would have to record the fault too, to keep the type's claims.
fn Sweep.follow_phase(edit self, room: Room) -> Bool fails Fault {
  claim if succeeds and result { was_captured_at(old @first_at + old @captured * old @pitch) }

  match @phase {
    :positioning => {
      mark = @next_line_at() - run_up(@carriage.motor, @pace.level)
      @carriage.step_toward(mark)
      if @carriage.rests_at(mark) { @phase = :waiting }
    }
    :waiting => if room == :plenty { @phase = :running } else { @carriage.rest() }
    :running => {
      line_at = @next_line_at()
      @carriage.run_forward(@pace.level)
      if @carriage.position < line_at { return false }
      if room == :full {
        @pace.note_stop(@captured)
        @phase = :positioning
        return false
      }

      capture_or_brake(edit @carriage)
      @captured += 1
      @phase = phase_after_line(edit @pace, @captured, @lines)
      return true
    }
    :parking => {
      @carriage.step_toward(0)
      if @carriage.rests_at(0) { @phase = :parked }
    }
    :braking => {
      @carriage.slow_down()
      if @carriage.level == 0 { @phase = :held }
    }
    :homing => {
      @carriage.seek_home()
      @phase = next_leg(@carriage, @lines - @captured)
    }
    :parked | :held => @carriage.rest()
    :failed(fault) => fail fault
  } catch fault {
    @phase = :failed(fault)
    fail fault
  }

  false
}

fn Sweep.next_line_at(self) -> Int { @first_at + @captured * @pitch }

// If the sensor fails, the carriage brakes to rest, and only a jam on the way is reported instead.
fn capture_or_brake(edit carriage: Carriage) fails Fault {
  proved require not carriage.is_lost(), carriage.is_steady()

  carriage.capture() catch fault {
    // A sensor that's slow to fail makes braking late. The carriage remembers that it may have
    // slipped.
    carriage.brake() catch :late {}
    fail fault
  }
}

// A sweep runs on from a line, unless that was its last, or it speeds up and needs a new run-up.
fn phase_after_line(edit pace: Pace, captured: Size, lines: Size) -> Phase {
  if captured == lines { return :parking }
  if pace.speed_up_if_due(captured) { :positioning } else { :running }
}
