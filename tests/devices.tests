// Devices that each add one thing to the simulator. `Flicker` is in fixtures.stet, for a script.

import filmscan/device { Color, Datasheet, Device, Direction, Fault, PositiveFigure }
import filmscan/simulator { Simulator }

// Lets time pass where a test can't reach its simulator, as in a closure or inside a driver's call.
// Provide it with `with Device, Time = SharedScanner { … }`.
pub port Time {
  pause(time: Duration)
}

// Lets tasks, closures and other devices use one simulator. `forward` can't reach a field, so each
// operation is passed on by hand.
pub shared type SharedScanner { pub scanner: Simulator }

pub SharedScanner is Time {
  fn pause(edit self, time: Duration) { @scanner.pause(time) }
}

pub SharedScanner is Device {
  fn datasheet(edit self) -> Datasheet {
    with Device = edit @scanner { Device.datasheet() }
  }

  fn serial_number(edit self) -> Int {
    with Device = edit @scanner { Device.serial_number() }
  }

  fn is_behind_home(edit self) -> Bool {
    with Device = edit @scanner { Device.is_behind_home() }
  }

  fn reserve(edit self) -> Bool {
    with Device = edit @scanner { Device.reserve() }
  }

  fn release(edit self) {
    with Device = edit @scanner { Device.release() }
  }

  fn rest(edit self) {
    with Device = edit @scanner { Device.rest() }
  }

  fn capture(edit self) fails Fault {
    with Device = edit @scanner { Device.capture() }
  }

  fn step(edit self, direction: Direction, speed: PositiveFigure) fails Fault {
    with Device = edit @scanner { Device.step(direction, speed) }
  }

  fn read_out(edit self, color: Color, edit readings: [u16]) {
    with Device = edit @scanner { Device.read_out(color, edit readings) }
  }
}

// Keeps the computer away for 20 ms after this many steps, so the next is late if the motor is
// turning. It's shared so that the work of a lent scan can set it.
pub shared type LateStep { pub after_steps: Int? = none, pub steps: Int = 0 }

pub fn LateStep.go_away_in(edit self, steps: Int) { @after_steps = @steps + steps }

pub LateStep is Device {
  forward datasheet, serial_number, reserve, release, is_behind_home, rest, capture, read_out

  fn step(edit self, direction: Direction, speed: PositiveFigure) fails Fault {
    if @steps == @after_steps { Time.pause(20ms) }
    Device.step(direction, speed)
    @steps += 1
  }
}

// After this many captures, each takes 1 ms and fails.
pub data DyingSensor { captures_left: Int }

pub DyingSensor is Device {
  forward datasheet, serial_number, reserve, release, is_behind_home, step, rest, read_out

  fn capture(edit self) fails Fault {
    if @captures_left == 0 {
      Time.pause(1ms)
      fail Fault.sensor_failed
    }

    @captures_left -= 1
    Device.capture()
  }
}

pub data StuckSwitch { is_pressed: Bool }

pub StuckSwitch is Device {
  forward datasheet, serial_number, reserve, release, step, rest, capture, read_out

  fn is_behind_home(self) -> Bool { @is_pressed }
}
