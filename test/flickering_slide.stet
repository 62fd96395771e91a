// Scans a whole slide that's late at row 1,000, with a false reading of the home switch after each
// step of finding home in turn, and compares each picture with that of an undisturbed scan.

import filmscan { Calibration, Scan, Settings }
import filmscan/device { Device }
import filmscan/simulator { Quirks, Simulator }
import ../tests/fixtures { Flicker, confetti, narrow_scanner }

type Picture = List<List<u16>>

fn take_rows(edit scan: Scan, edit picture: Picture, until: Int) {
  while picture.size < until {
    scan.advance() catch fault { panic("{fault}") }
    _ = scan.take_row(row => picture.push(row.red + row.green + row.blue))
  }
}

// Returns whether the search was long enough to meet the false reading.
fn scan_through_flicker(calibration: Calibration, after_steps: Int, whole: Picture) -> Bool {
  var scanner = Simulator(confetti, narrow_scanner, Quirks { slip: -40 }), picture: Picture = []
  var flicker = Flicker { after_steps }, has_flickered = false
  var scan = with Device = edit scanner { Scan.start(calibration) }
  with Device = edit scanner { take_rows(edit scan, edit picture, until: 1000) }
  scanner.pause(20ms)
  with Device = edit scanner {
    scan.advance() catch _ { scan.resume() }
    with Device = edit flicker {
      while scan.phase() == :homing {
        scan.advance() catch fault {
          if fault != :home_not_found { panic("{fault}") }
        }
      }
    }

    has_flickered = after_steps <= flicker.steps
    scan.resume()
    with Device = edit flicker { take_rows(edit scan, edit picture, until: whole.size) }
    scan.cancel()
  }

  if picture != whole {
    panic("a false reading after {after_steps} steps spoiled the picture")
  }

  if scanner.violations != [] { panic("the simulator noted {scanner.violations}") }
  has_flickered
}

fn main() {
  var whole: Picture = [], after_steps = 0
  calibration = with Device = Simulator(confetti, narrow_scanner) { filmscan.calibrate() }
  with Device = Simulator(confetti, narrow_scanner) {
    filmscan.with_scan(calibration, Settings {}, scan => take_rows(edit scan, edit whole, 5670))
  }

  while scan_through_flicker(calibration, after_steps, whole) { after_steps += 1 }
  if after_steps < 4500 { panic("finding home took only {after_steps} steps") }
}
