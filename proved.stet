// Rules about using the package as a whole. Each function here makes the real calls.

import ./device { Color, Datasheet, Device, Direction, Fault, PositiveFigure }
import ./filmscan { BadCell, BadSettings, Calibration, Scan, Settings }

// A device that needs no memory of its own.
type IdleScanner { sheet: Datasheet }

IdleScanner is Device {
  fn datasheet(self) -> Datasheet { @sheet }
  fn serial_number(self) -> Int { 1 }
  fn reserve(self) -> Bool { true }
  fn release(self) {}
  fn is_behind_home(self) -> Bool { false }
  fn step(self, _direction: Direction, _speed: PositiveFigure) {}
  fn rest(self) {}
  fn capture(self) {}
  fn read_out(self, _color: Color, edit _readings: [u16]) {}
}

// Once a scan has started, the driver asks for no more memory. The compiler checks every branch,
// including those that this device never leads to. The claim isn't on Scan's own methods, because
// there it would bind a user's device and `receive` too.
pub fn scanning_never_allocates(take scan: Scan, sheet: Datasheet) fails Fault {
  claim never allocates

  with Device = (IdleScanner { sheet }) {
    scan.advance() catch _ {}
    scan.hold()
    scan.resume()
    _ = scan.take_row(_ => {})
    scan.cancel()
  }
}

// Nothing hangs, whatever the device answers, so long as it does answer.
pub fn starting_ends(settings: Settings) -> Scan fails BadCell | BadSettings | Fault uses Device {
  claim terminates

  Scan.start(filmscan.calibrate(), settings)
}

pub fn canceling_ends(take scan: Scan) fails Fault uses Device {
  claim terminates

  scan.cancel()
}

// This is `with_scan`'s trip home, from wherever its work left the scan, and through a late step.
pub fn riding_home_ends(take scan: Scan) fails Fault uses Device {
  claim terminates

  scan.end(rides_out_late: true)
}

// Nor does the rest of `with_scan` hang, whether its work returns or fails.
pub fn lending_ends(calibration: Calibration, settings: Settings) fails BadSettings | Fault
    uses Device {
  claim terminates

  filmscan.with_scan(calibration, settings, scan => scan.advance())
}

// Wherever a scan is, advancing it after a hold brings it to rest, and captures nothing.
pub fn holding_ends(edit scan: Scan) fails Fault uses Device {
  claim terminates
  claim Device.capture never called

  scan.hold()
  while scan.phase() is not (:held | :parked) {
    decreases (scan.work_left().0, scan.work_left().1)
    invariant scan.phase() is :braking | :held | :parked | :failed(_)

    scan.advance()
  }
}

// However far behind the computer has been, once it resumes and keeps asking, it gets every row.
pub fn scanning_ends(edit scan: Scan) fails Fault uses Device {
  claim terminates
  claim if succeeds { scan.rows_taken() == scan.height() }

  scan.resume()
  while not scan.is_done() {
    decreases (scan.height() - scan.rows_taken(), scan.work_left().0, scan.work_left().1)
    invariant scan.phase() is not (:braking | :held)

    scan.advance()
    _ = scan.take_row(_ => {})
  }
}
