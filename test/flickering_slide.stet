// Scans a whole slide that's late at row 1,000, with a false reading of the home switch after each
// step of finding home in turn, and compares each picture with that of an undisturbed scan.

import filmscan { Area, Calibration, Scan, Settings }
import filmscan/device { Color, Datasheet, Device, Direction, Fault, PositiveFigure }
import filmscan/simulator { Quirks, Simulator, slide_scanner }

type Picture = List<List<u16>>

// One cell is enough to show a row that's out of place, and there are thousands of scans.
const narrow_scanner = Datasheet { ..slide_scanner, cells: 1 }

type Flicker { after_steps: Int, steps: Int = 0 }

Flicker is Device {
  forward datasheet, serial_number, reserve, release, rest, capture, read_out

  fn is_behind_home(self) -> Bool { Device.is_behind_home() != (@steps == @after_steps) }

  fn step(edit self, direction: Direction, speed: PositiveFigure) fails Fault {
    @steps += 1
    Device.step(direction, speed)
  }
}

fn film(x: Int, y: Int, color: Color) -> u16 { u16.wrap(x * 7919 + y * 25_033 + Int(color) * 999) }

fn take_rows(edit scan: Scan, edit picture: Picture, until: Int) {
  while picture.size < until {
    scan.advance() catch fault { panic("{fault}") }
    _ = scan.take_row(row => picture.push(row.red + row.green + row.blue))
  }
}

// Returns whether the search was long enough to meet the false reading.
fn scan_through_flicker(calibration: Calibration, after_steps: Int, whole: Picture) -> Bool {
  var scanner = Simulator(film, narrow_scanner, Quirks { slip: -40 }), picture: Picture = []
  var flicker = Flicker { after_steps }, has_flickered = false
  var scan = with Device = edit scanner { Scan.start(calibration) }
  with Device = edit scanner { take_rows(edit scan, edit picture, until: 1000) }
  scanner.pause(20ms)
  with Device = edit scanner {
    scan.advance() catch _ { scan.resume() }
    with Device = edit flicker {
      while scan.phase() == :homing {
        scan.advance() catch fault {
          if fault != :home_not_found { panic("{fault}") }
        }
      }
    }

    has_flickered = after_steps <= flicker.steps
    scan.resume()
    with Device = edit flicker { take_rows(edit scan, edit picture, until: whole.size) }
    scan.cancel()
  }

  if picture != whole {
    panic("a false reading after {after_steps} steps spoiled the picture")
  }

  if scanner.violations != [] { panic("the simulator noted {scanner.violations}") }
  has_flickered
}

fn main() {
  var whole: Picture = [], after_steps = 0
  calibration = with Device = Simulator(film, narrow_scanner) { filmscan.calibrate() }
  with Device = Simulator(film, narrow_scanner) {
    filmscan.with_scan(calibration, Settings {}, scan => take_rows(edit scan, edit whole, 5670))
  }

  while scan_through_flicker(calibration, after_steps, whole) { after_steps += 1 }
  if after_steps < 4500 { panic("finding home took only {after_steps} steps") }
}
