// A scan is refused if it doesn't fit on the rail, or is for another machine.

import filmscan { BadSettings, Scan, calibrate }
import sim
import tasks
import filmscan/device { Datasheet, Device, Fault, Motor }
import filmscan/simulator { Quirks, Simulator, slide_scanner }
import ./devices { SharedScanner }
import ./fixtures { confetti, small_scanner }
import ./helpers { calibration_for, scan_with, take_rows, undisturbed_slide }

test "a scan or a calibration that doesn't fit on the rail is refused" {
  motor = Motor { ..small_scanner.motor, travel: 361 }
  with Device = Simulator(confetti, Datasheet { ..small_scanner, motor }) {
    calibration = calibrate()
    steps = Device.steps
    expect scan_with(calibration) fails Fault.rail_too_short
    expect Device.steps == steps
  }

  with Device = Simulator(confetti, Datasheet { ..small_scanner, dark_strip_at: 15 }) {
    expect calibrate() fails Fault.rail_too_short
    expect Device.steps == 0
  }
}

test "a calibration from another kind of scanner is refused" {
  calibration = calibration_for(small_scanner)
  with Device = Simulator(confetti) {
    expect scan_with(calibration) fails BadSettings.other_scanner
  }
}

test "a calibration is only accepted by the machine that it was measured on" {
  calibration = calibration_for(slide_scanner)
  with Device = Simulator(confetti, slide_scanner, Quirks { seed: 2 }) {
    expect scan_with(calibration) fails BadSettings.other_scanner
    expect Device.steps == 0
  }

  quirks = each(Quirks { seed: 1 }, Quirks { seed: 1, slack: 10, starts_at: 5000 })
  with Device = Simulator(confetti, slide_scanner, quirks) {
    expect scan_with(calibration) == undisturbed_slide()
  }
}

test "a scan that was started on one machine can't be carried on or canceled on another" {
  sim.allow_panics(1)
  cancels = each(true, false)
  other = Simulator(confetti, small_scanner, Quirks { seed: 2 })
  with Device = (SharedScanner { scanner: other }) {
    expect Device.reserve()
    expect tasks.isolated(() => {
      var scan = with Device = Simulator(confetti, small_scanner) { Scan.start(calibrate()) }
      if not cancels { _ = take_rows(edit scan, 1) }
      scan.cancel()
    }) fails _

    expect Device.scanner.steps == 0 and not Device.reserve()
  }
}
