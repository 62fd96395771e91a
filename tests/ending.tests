// The trip home when a scan is canceled, or when the work that `with_scan` lent it to has ended.

import filmscan { Scan, Settings, calibrate, with_scan }
import filmscan/device { Device, Fault }
import filmscan/simulator { Defect, Quirks, Simulator, slide_scanner }
import ./devices { LateStep, SharedScanner, Time }
import ./fixtures { confetti, narrow_scanner, small_scanner }
import ./helpers {
  Turns, Wait, calibration_for, finish, homing_steps, scan_confetti, scan_with, take_rows,
  take_turns,
}
import ./random_scanner { Medium }

type DiskFull {}

test "a pause at speed ends a cancel" {
  with Device = Simulator(confetti, small_scanner) {
    var scan = Scan.start(calibrate())
    _ = take_rows(edit scan, 10)
    steps = Device.steps
    Device.pause(20ms)
    expect scan.cancel() fails :late
    expect Device.steps == steps and Device.speed == 0 and Device.violations == []
  }
}

test "a jam on the way home from a cancel is reported" {
  calibration = calibration_for(small_scanner)
  with Device = Simulator(confetti, small_scanner, Quirks { defect: :jam(100) }) {
    var scan = Scan.start(calibration)
    while Device.steps < 90 { expect scan.advance() succeeds }
    expect scan.cancel() fails :jammed
    expect Device.speed == 0 and Device.steps == 101
  }
}

test "canceling a jammed scan takes the carriage home only if it's resumed first" {
  with Device = Simulator(confetti, quirks: Quirks { slip: -40, defect: :jam(10_000) }) {
    var scan = Scan.start(calibration_for(slide_scanner))
    expect finish(edit scan) fails :jammed
    captures = Device.captures
    scan.hold()
    expect scan.phase() == :failed(:jammed)

    if each(true, false) {
      scan.resume()
      expect scan.cancel() succeeds
      expect 0 <= Device.position <= 24
    } else {
      expect scan.cancel() fails :jammed
      expect Device.steps == 10_001
    }

    expect Device.captures == captures and Device.speed == 0
    expect Device.violations == [] and Device.reserve()
  }
}

test "the computer can give up or fail at any moment, and the next scan is unharmed" (
  turns: Turns,
  reads: Bool,
) {
  with Device = Simulator(confetti, small_scanner) {
    calibration = calibrate()
    if each(true, false) {
      with_scan(calibration, Settings {}, scan => take_turns(edit scan, turns, reads))
    } else {
      expect with_scan(calibration, Settings {}, scan => {
        take_turns(edit scan, turns, reads)
        fail DiskFull {}
      }) fails DiskFull {}
    }

    expect Device.speed == 0 and Device.position <= small_scanner.motor.slack
    expect scan_with(calibration) == scan_confetti() and Device.violations == []
  }
}

test "a jam on the way home is reported, even though the computer failed first" {
  calibration = calibration_for(small_scanner)
  with Device = Simulator(confetti, small_scanner, Quirks { defect: :jam(100) }) {
    expect with_scan(calibration, Settings {}, scan => {
      while Device.steps < 90 { scan.advance() }
      fail DiskFull {}
    }) fails Fault.jammed
  }
}

test "a jam on the way home is reported, even though the computer returned early" {
  calibration = calibration_for(small_scanner)
  with Device = Simulator(confetti, small_scanner, Quirks { defect: :jam(100) }) {
    expect with_scan(calibration, Settings {}, scan => {
      while Device.steps < 90 { expect scan.advance() succeeds }
    }) fails Fault.jammed

    expect Device.speed == 0
  }
}

test "work that takes 1 ms to end gets its own outcome, and the carriage gets home" {
  (slip, is_full) = (each(0, 40, -40), each(true, false))
  scanner = Simulator(confetti, narrow_scanner, Quirks { slip })
  with Device, Time = (SharedScanner { scanner }) {
    outcome = with_scan(calibration_for(narrow_scanner), Settings {}, scan => {
      picture = take_rows(edit scan, 5001)
      Time.pause(1ms)
      if is_full { fail DiskFull {} }
      "{picture.size} rows"
    }) catch DiskFull(_) {
      "disk full"
    }

    expect outcome == if is_full { "disk full" } else { "5001 rows" }
    expect Device.scanner.speed == 0 and Device.scanner.position == 0
    expect Device.scanner.violations == [] and Device.reserve()
  }
}

test "a jam or a second late step on the way home from slow work is reported" {
  (fault, is_full) = (each(Fault.jammed, :late), each(true, false))

  // The 5,001st row is 20,564 steps out.
  after_steps = homing_steps(narrow_scanner.motor.slack) + 20_564 + 999
  defect: Defect? = if fault == :jammed { :jam(after_steps) } else { none }
  scanner = Simulator(confetti, narrow_scanner, Quirks { defect })
  with Device, Time = (SharedScanner { scanner }) {
    with Device = (LateStep {}) {
      expect with_scan(calibration_for(narrow_scanner), Settings {}, scan => {
        _ = take_rows(edit scan, 5001)
        expect Device.steps == after_steps - 999
        if fault == :late { Device.go_away_in(999) }
        Time.pause(1ms)
        if is_full { fail DiskFull {} }
      }) fails Fault(given) and given == fault
    }

    expect Device.scanner.speed == 0 and Device.scanner.position > 19_000
    expect Device.scanner.violations == [] and Device.reserve()
  }
}

type Slip = Int where -10 <= it <= 10
type LastAct = nothing | hold | resume_after_pause

test "however work ends, one late step on the way home costs neither its outcome nor the trip" (
  turns: Turns,
  reads: Bool,
  last_act: LastAct,
  more_turns: Medium,
  away_in: Wait,
  slip: Slip,
  is_full: Bool,
) {
  scanner = Simulator(confetti, small_scanner, Quirks { slip })
  with Device, Time = (SharedScanner { scanner }) {
    outcome = with Device = (LateStep {}) {
      with_scan(calibration_for(small_scanner), Settings {}, scan => {
        take_turns(edit scan, turns, reads)
        if last_act == :hold { scan.hold() }
        if last_act == :resume_after_pause {
          Time.pause(1s)
          scan.advance() catch :late { scan.resume() }
        }

        take_turns(edit scan, more_turns, reads)
        Device.go_away_in(each(0, away_in))
        if is_full { fail DiskFull {} }
        "done"
      }) catch DiskFull(_) {
        "disk full"
      }
    }

    expect outcome == if is_full { "disk full" } else { "done" }
    expect Device.scanner.speed == 0 and 0 <= Device.scanner.position <= small_scanner.motor.slack
    expect Device.scanner.violations == [] and Device.reserve()
  }
}

test "a lent scan that has already failed leaves the carriage where it is" {
  is_full = each(true, false)
  with Device, Time = (SharedScanner { scanner: Simulator(confetti, small_scanner) }) {
    with Device = (LateStep { after_steps: 200 }) {
      expect with_scan(calibration_for(small_scanner), Settings {}, scan => {
        expect finish(edit scan) fails :late
        if is_full { fail DiskFull {} }
      }) fails Fault.late
    }

    expect Device.scanner.steps == 200 and Device.reserve()
  }
}

// Lends a scan to work that takes each row as it comes, ignores a fault, and returns how many rows
// it had.
fn count_rows_until_fault(resumes: Bool) -> Int {
  with_scan(calibration_for(slide_scanner), Settings {}, scan => {
    _ = finish(edit scan) catch _ {}
    if resumes { scan.resume() }
    scan.rows_taken()
  })
}

test "work that ignores a failure of the sensor doesn't hide it from the caller" {
  with Device = Simulator(confetti, quirks: Quirks { defect: :sensor_failure(5000) }) {
    expect count_rows_until_fault(resumes: false) fails Fault.sensor_failed
    expect Device.speed == 0 and Device.position == 20_550
    expect Device.violations == [] and Device.reserve()
  }
}

test "work that resumes a failed scan just before it returns gets its result, and the carriage home" {
  with Device = Simulator(confetti, quirks: Quirks { defect: :sensor_failure(5000) }) {
    expect count_rows_until_fault(resumes: true) == 4984
    expect Device.speed == 0 and Device.position == 24
    expect Device.steps == 41_200 and Device.captures == 5001
    expect Device.violations == [] and Device.reserve()
  }
}
