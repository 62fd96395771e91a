// Rules about using the package as a whole. Each function here makes the real calls.

import ./device { Color, Datasheet, Device, Direction, Fault, PositiveFigure }
import ./filmscan { Scan }

// A device that needs no memory of its own.
type IdleScanner { sheet: Datasheet }

IdleScanner is Device {
  fn datasheet(self) -> Datasheet { @sheet }
  fn is_behind_home(self) -> Bool { false }
  fn step(self, _direction: Direction, _speed: PositiveFigure) {}
  fn rest(self) {}
  fn capture(self) {}
  fn read_out(self, _color: Color, edit _readings: [u16]) {}
}

// Once a scan has started, the driver asks for no more memory. The compiler checks every branch,
// including those that this device never leads to. The claim isn't on Scan's own methods, because
// there it would bind a user's device and `receive` too.
pub fn scanning_never_allocates(take scan: Scan, sheet: Datasheet) fails Fault {
  claim never allocates

  with Device = (IdleScanner { sheet }) {
    scan.advance() catch _ {}
    _ = scan.take_row(_ => {})
    scan.cancel()
  }
}
