// Ways to run a scan and judge its picture, which the tests in this folder share.

import filmscan { Calibration, Scan, Settings, calibrate, with_scan }
import filmscan/device { Color, Datasheet, Device }
import filmscan/simulator { Quirks, Simulator, slide_scanner }
import ../fixtures { confetti, small_scanner }

// Each row's three lines.
pub type Picture = List<List<List<u16>>>

// `top` is the index of the picture's first row.
pub fn take_row_into(edit scan: Scan, edit picture: Picture, top: Int = 0) -> Bool {
  scan.take_row(row => {
    expect row.index == top + picture.size
    picture.push([copy row.red, copy row.green, copy row.blue])
  })
}

// Runs a scan to its end. After each row, the computer is busy for the next of `delays` turns.
pub fn finish(edit scan: Scan, delays: [u8] = []) -> Picture {
  var picture: Picture = [], busy_for = 0
  while not scan.is_done() {
    scan.advance()
    if busy_for > 0 {
      busy_for -= 1
    } else if take_row_into(edit scan, edit picture) and not delays.is_empty() {
      busy_for = delays[picture.size % delays.size]
    }
  }

  picture
}

// Takes each row as soon as it's ready, until it has `count` of them. None of that may fail.
pub fn take_rows(edit scan: Scan, count: Int) -> Picture {
  top = scan.rows_taken()
  var picture: Picture = []
  while picture.size < count {
    expect scan.advance() succeeds
    _ = take_row_into(edit scan, edit picture, top)
  }

  picture
}

// Takes each remaining row as soon as it's ready, and parks. None of that may fail.
pub fn take_rest(edit scan: Scan) -> Picture {
  picture = take_rows(edit scan, scan.height() - scan.rows_taken())
  while not scan.is_done() { expect scan.advance() succeeds }
  picture
}

pub fn take_turns(edit scan: Scan, turns: Int, reads: Bool) {
  for _ in 0..turns {
    scan.advance()
    if reads {
      _ = scan.take_row(_ => {})
    }
  }
}

pub fn hold_until_held(edit scan: Scan) {
  scan.hold()
  while scan.phase() != :held { expect scan.advance() succeeds }
}

// A calibration that leaves the scanner under test fresh, with its clock and its counts at 0.
pub fn calibration_for(sheet: Datasheet) -> Calibration {
  with Device = Simulator(confetti, sheet) { calibrate() }
}

pub fn scan_with(calibration: Calibration, delays: [u8] = []) -> Picture {
  with_scan(calibration, Settings {}, scan => finish(edit scan, delays))
}

pub fn scan_confetti(
  settings: Settings = Settings {},
  delays: [u8] = [],
  sheet: Datasheet = small_scanner,
  quirks: Quirks = Quirks {},
) -> Picture {
  with Device = Simulator(confetti, sheet, quirks) {
    with_scan(calibrate(), settings, scan => {
      picture = finish(edit scan, delays)
      expect picture.size == scan.height() and picture[0][0].size == scan.width()
      expect Device.violations == [] and Device.speed == 0

      // The motor has come back to home, and the carriage trails it by the slack.
      expect Device.position == (quirks.slack else sheet.motor.slack)
      picture
    })
  }
}

pub fn undisturbed_slide() -> Picture { scan_confetti(sheet: slide_scanner) }

pub fn undisturbed_preview() -> Picture {
  scan_confetti(Settings { dpi: 500 }, sheet: slide_scanner)
}

// How far the worst sample is from the film itself, out of 65,535. Rounding accounts for up to 3.
pub fn worst_error(picture: Picture, left: Int = 0, top: Int = 0, stride: Int = 1) -> Int {
  var worst = 0
  for y, row in picture {
    for color in Color.all {
      for x, shade in row[Int(color)] {
        worst =
          max(worst, (Int(shade) - confetti(left + x * stride, top + y * stride, color)).abs())
      }
    }
  }

  worst
}
