// One trip of the carriage, which captures evenly spaced lines and then goes home.
//
// If there's no room for a line when the carriage reaches it, the carriage overshoots, brakes, and
// backs up to a full run-up before that line. So every line is approached as the first one was.

import ../device { Device, Fault, PositiveFigure }
import ./carriage { Carriage, run_up }
import ./pace { Pace }
import ./ramp

// How much of the buffer is free. A running carriage needs only a little, but one that has stopped
// waits for plenty, or it would have to stop again at once.
pub type Room = full | little | plenty

pub type Phase =
  | positioning  // Going to the start of a run-up, which includes braking and backing up.
  | waiting      // At rest there, until the buffer has room.
  | running      // Going forward, and capturing lines once the run-up is over.
  | parking
  | parked
  | failed(Fault)

pub type Sweep {
  pub readonly carriage: Carriage,
  pub readonly first_at: Int,
  pub readonly pitch: Size,  // The steps from one line to the next.
  pub readonly lines: Size,
  pub readonly pace: Pace,
  pub readonly captured: Size = 0,
  pub readonly phase: Phase = :positioning,
}

// Homes the carriage, once it's sure that the whole trip fits on the rail.
pub fn Sweep.start(first_at: Int, pitch: Size, lines: Size) -> Sweep fails Fault {
  require pitch > 0, lines > 0

  motor = Device.datasheet().motor
  level = ramp.top_level(motor)
  stops_at = first_at + (lines - 1) * pitch + level - 1
  if first_at < run_up(motor, level) or stops_at > motor.travel { fail Fault.rail_too_short }
  Sweep { carriage: Carriage.home(), first_at, pitch, lines, pace: Pace(level) }
}

// Takes at most one step of the motor, and returns whether a line was captured at the end of it.
pub fn Sweep.advance(edit self, room: Room) -> Bool fails Fault {
  // A fault is final. The motor may have lost steps, so going on could leave a seam.
  @follow_phase(room) catch fault {
    @phase = :failed(fault)
    fail fault
  }
}

// Brakes, and takes the carriage home.
pub fn Sweep.cancel(take self) fails Fault {
  if @phase is :failed(fault) { fail fault }
  var carriage = take @carriage
  carriage.move_to(0)
}

fn Sweep.follow_phase(edit self, room: Room) -> Bool fails Fault {
  match @phase {
    :positioning =>
      @head_for(@next_line_at() - run_up(@carriage.motor, @pace.level), then: :waiting)
    :waiting => if room == :plenty { @phase = :running } else { Device.rest() }
    :running => return @run(room)
    :parking => @head_for(0, then: :parked)
    :parked => Device.rest()
    :failed(fault) => fail fault
  }

  false
}

fn Sweep.next_line_at(self) -> Int { @first_at + @captured * @pitch }

fn Sweep.head_for(edit self, mark: Int, then: Phase) fails Fault {
  @carriage.step_toward(mark)
  if @carriage.rests_at(mark) { @phase = then }
}

fn Sweep.run(edit self, room: Room) -> Bool fails Fault {
  @carriage.run_forward(@pace.level)
  if @carriage.position < @next_line_at() { return false }
  if room == :full {
    @pace.note_stop(@captured)
    @phase = :positioning
    return false
  }

  Device.capture() catch fault {
    @carriage.brake()
    fail fault
  }

  @captured += 1
  if @captured == @lines { @phase = :parking }
  true
}
