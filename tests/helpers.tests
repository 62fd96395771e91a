// Ways to run a scan and judge its picture, which the tests in this folder share.

import filmscan { Calibration, Scan, Settings, calibrate, with_scan }
import filmscan/device { Color, Datasheet, Device }
import filmscan/simulator { Quirks, Simulator, slide_scanner }
import ./fixtures { confetti, small_scanner }

// The ranges that tests draw from: the turns between rows, the turns of most of a scan on the small
// scanner, and the turns, steps or lines until something happens.
pub type Delay = Int where 1 <= it <= 60
pub type Turns = Int where 0 <= it <= 700
pub type Wait = Int where 0 <= it <= 400

// Each row's three lines.
pub type Picture = List<List<List<u16>>>

// `top` is the index of the picture's first row.
pub fn take_row_into(edit scan: Scan, edit picture: Picture, top: Int = 0) -> Bool {
  scan.take_row(row => {
    expect row.index == top + picture.size
    picture.push([copy row.red, copy row.green, copy row.blue])
  })
}

// On which turns a computer asks for a row.
pub type Habit =
  | every_turn
  | no_turn
  | every_nth_turn(Int)
  | after_delays(List<u8>)  // After each row, it's busy for the next of these numbers of turns.

// A computer that drives a scan, and collects its rows from `top` on.
pub data Reader {
  habit: Habit = :every_turn,
  top: Int = 0,
  keeps_rows: Bool = true,
  picture: Picture = [],
  turns: Int = 0,
  last_row_turn: Int = 0,
}

// Advances the scan, and takes a row if it's time to.
pub fn Reader.take_turn(edit self, edit scan: Scan) {
  @turns += 1
  scan.advance()
  if not @wants_row() { return }
  if not @keeps_rows {
    _ = scan.take_row(_ => {})
  } else if take_row_into(edit scan, edit @picture, @top) {
    @last_row_turn = @turns
  }
}

fn Reader.wants_row(self) -> Bool {
  match @habit {
    :every_turn => true
    :no_turn => false
    :every_nth_turn(n) => @turns % n == 0
    :after_delays(delays) => delays.is_empty()
      or @picture.is_empty()
      or @turns - @last_row_turn > delays[@picture.size % delays.size]
  }
}

// Runs a scan to its end, and returns the rows that hadn't been taken yet.
pub fn finish(edit scan: Scan, habit: Habit = :every_turn) -> Picture {
  var reader = Reader { habit, top: scan.rows_taken() }
  while not scan.is_done() { reader.take_turn(edit scan) }
  reader.picture
}

// The same, where any fault fails the test. Its caller then needs no path that cancels the scan.
pub fn take_rest(edit scan: Scan) -> Picture {
  finish(edit scan) catch fault { panic("the scan failed: {fault}") }
}

// Returns the next `count` rows, and expects no fault on the way.
pub fn take_rows(edit scan: Scan, count: Int) -> Picture {
  var reader = Reader { top: scan.rows_taken() }
  while reader.picture.size < count { expect reader.take_turn(edit scan) succeeds }
  reader.picture
}

pub fn take_turns(edit scan: Scan, turns: Int, reads: Bool) {
  var reader = Reader { habit: if reads { :every_turn } else { :no_turn }, keeps_rows: false }
  for _ in 0..turns { reader.take_turn(edit scan) }
}

pub fn hold_until_held(edit scan: Scan) {
  scan.hold()
  while scan.phase() != :held { expect scan.advance() succeeds }
}

// A calibration that leaves the scanner under test fresh, with its clock and its counts at 0.
pub fn calibration_for(sheet: Datasheet) -> Calibration {
  with Device = Simulator(confetti, sheet) { calibrate() }
}

// The steps that a start takes to find home, if the carriage was left there. Each of the two passes
// crosses the gears' slack and one step more, both ways.
pub fn homing_steps(slack: Int = small_scanner.motor.slack) -> Int { 4 * (slack + 1) }

pub fn scan_with(calibration: Calibration, delays: [u8] = []) -> Picture {
  with_scan(calibration, Settings {}, scan => finish(edit scan, :after_delays(delays)))
}

pub fn scan_confetti(
  settings: Settings = Settings {},
  delays: [u8] = [],
  sheet: Datasheet = small_scanner,
  quirks: Quirks = Quirks {},
) -> Picture {
  with Device = Simulator(confetti, sheet, quirks) {
    with_scan(calibrate(), settings, scan => {
      picture = finish(edit scan, :after_delays(delays))
      expect picture.size == scan.height() and picture[0][0].size == scan.width()
      expect Device.violations == [] and Device.speed == 0

      // The motor has come back to home, and the carriage trails it by the slack.
      expect Device.position == (quirks.slack else sheet.motor.slack)
      picture
    })
  }
}

pub fn undisturbed_slide() -> Picture { scan_confetti(sheet: slide_scanner) }

pub fn undisturbed_preview() -> Picture {
  scan_confetti(Settings { dpi: 500 }, sheet: slide_scanner)
}

// How far the worst sample is from the film itself, out of 65,535. Rounding accounts for up to 3.
pub fn worst_error(picture: Picture, left: Int = 0, top: Int = 0, stride: Int = 1) -> Int {
  var worst = 0
  for y, row in picture {
    for color in Color.all {
      for x, shade in row[Int(color)] {
        worst =
          max(worst, (Int(shade) - confetti(left + x * stride, top + y * stride, color)).abs())
      }
    }
  }

  worst
}
