// Scans a whole slide at full resolution for a computer that takes 50 ms over each of the first 100
// rows and then recovers, and compares each row with that of an undisturbed scan.

import filmscan { Calibration, Scan }
import filmscan/device { Device }
import filmscan/simulator { Simulator }
import ../tests/fixtures { confetti }

data Outcome { picture: List<List<u16>>, speeds: List<Int>, elapsed: Duration }

fn scan_slide(calibration: Calibration, slow_rows: Int) -> Outcome {
  var scanner = Simulator(confetti)
  var picture = List<List<u16>>()
  var speeds = List<Int>()
  var ready_at = 0s
  var scan = with Device = edit scanner { Scan.start(calibration) }
  while not scan.is_done() {
    with Device = edit scanner {
      scan.advance() catch fault { panic("{fault}") }
    }

    if speeds.last() != scan.speed() { speeds.push(scan.speed()) }
    if scanner.elapsed < ready_at { continue }
    has_row = scan.take_row(row => picture.push(row.red + row.green + row.blue))
    if has_row and picture.size <= slow_rows { ready_at = scanner.elapsed + 50ms }
  }

  with Device = edit scanner { scan.cancel() }
  if scanner.violations != [] { panic("the simulator noted {scanner.violations}") }
  Outcome { picture, speeds, elapsed: scanner.elapsed }
}

fn main() {
  calibration = with Device = Simulator(confetti) { filmscan.calibrate() }
  smooth = scan_slide(calibration, slow_rows: 0)
  recovered = scan_slide(calibration, slow_rows: 100)
  if recovered.picture.size != 5670 or recovered.picture != smooth.picture {
    panic("the pictures differ")
  }

  if recovered.speeds != [2000, 1428, 1000, 721, 529, 346, 200, 346, 529, 721, 1000, 1428, 2000] {
    panic("the speeds were {recovered.speeds}")
  }

  if recovered.elapsed > 38s { panic("it took {recovered.elapsed}") }
}
