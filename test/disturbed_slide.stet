// Scans a whole slide at full resolution through pauses, holds, slips and second users, and
// compares each row with that of an undisturbed scan.

import filmscan { Area, Row, Scan, Settings }
import filmscan/device { Device, Fault }
import filmscan/simulator { Quirks, Simulator, slide_scanner }
import ../tests/fixtures { confetti }

type Picture = List<List<u16>>

fn samples(row: Row) -> List<u16> { row.red + row.green + row.blue }

fn scan_from(top: Int, calibration: filmscan.Calibration, edit picture: Picture) {
  area = Area { left: 0, top, width: slide_scanner.cells, height: slide_scanner.film_lines - top }
  filmscan.with_scan(calibration, Settings { area }, scan => {
    while not scan.is_done() {
      scan.advance()
      _ = scan.take_row(row => picture.push(samples(row)))
    }
  })
}

// After each row, someone else tries the scanner, and the computer is away for one step's time.
// After row 3,000 it's away for a microsecond more.
fn scan_until_late(edit scan: Scan, edit scanner: Simulator, edit picture: Picture) {
  while not scan.is_done() {
    with Device = edit scanner { scan.advance() }
    if not scan.take_row(row => picture.push(samples(row))) { continue }
    with Device = edit scanner {
      _ = filmscan.calibrate() catch Fault.busy {}
    }

    scanner.pause(if picture.size == 3000 { 501us } else { 500us })
  }
}

// README.md's loop, for a computer that holds to save every 100 rows, and is also away without
// warning after every 777th. Returns how many steps were late.
fn ride_out_late_steps(edit scan: Scan, edit scanner: Simulator, edit picture: Picture) -> Int {
  var saved = 0, late_steps = 0
  while not scan.is_done() {
    with Device = edit scanner {
      scan.advance() catch :late {
        late_steps += 1
        scan.resume()
      }
    }

    has_row = scan.take_row(row => picture.push(samples(row)))
    if has_row and picture.size % 777 == 0 { scanner.pause(20ms) }
    if picture.size >= saved + 100 { scan.hold() }
    if scan.phase() == :held {
      scanner.pause(20ms)
      saved = picture.size
      scan.resume()
    }
  }

  late_steps
}

fn main() {
  var scanner = Simulator(confetti, quirks: Quirks { slip: -40 })
  var whole: Picture = []
  var picture: Picture = []
  calibration = with Device = edit scanner { filmscan.calibrate() }
  with Device = edit scanner { scan_from(0, calibration, edit whole) }

  var scan = with Device = edit scanner { Scan.start(calibration) }
  scan_until_late(edit scan, edit scanner, edit picture) catch _ {}
  phase = scan.phase()
  with Device = edit scanner {
    scan.cancel() catch :late {}
  }

  if phase != :failed(:late) or picture.size != 3000 { panic("it wasn't late at row 3,000") }

  with Device = edit scanner { scan_from(3000, calibration, edit picture) }
  if picture.size != 5670 or picture != whole { panic("the pictures differ") }

  picture.clear()
  var resumed = with Device = edit scanner { Scan.start(calibration) }
  late_steps = ride_out_late_steps(edit resumed, edit scanner, edit picture) catch fault {
    panic("{fault}")
  }

  with Device = edit scanner { resumed.cancel() }
  if late_steps != 7 or picture != whole { panic("the resumed scan differs") }
  if scanner.violations != [] { panic("the simulator noted {scanner.violations}") }
}
