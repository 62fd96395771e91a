// Jams and failures of the sensor, and resuming after them.

import filmscan { Scan, Settings, calibrate }
import filmscan/device { Device, Fault }
import filmscan/simulator { Defect, Quirks, Simulator, slide_scanner }
import ./devices { DyingSensor, SharedScanner, Time }
import ./fixtures { confetti, small_scanner }
import ./helpers {
  Delay, Picture, Reader, Turns, calibration_for, finish, homing_steps, scan_confetti, scan_with,
  take_rest, take_row_into, take_rows, undisturbed_slide,
}

test "a fault during calibration is reported" {
  expect scan_confetti(quirks: Quirks { defect: :jam(each(0, 50, 76, 352)) }) fails Fault.jammed
  expect scan_confetti(quirks: Quirks {
    defect: :sensor_failure(each(0, 47)),
  }) fails Fault.sensor_failed
}

test "a fault ends the scan with the motor at rest, and spoils no row" {
  (defect, fault) =
    each((Defect.jam(700), Fault.jammed), (Defect.sensor_failure(70), Fault.sensor_failed))
  with Device = Simulator(confetti, small_scanner, Quirks { defect }) {
    calibration = calibrate()
    var scan = Scan.start(calibration, Settings { buffer_rows: 120 }), picture: Picture = []
    for _ in 0..400 {
      scan.advance() catch _ { break }
    }

    expect scan.phase() == :failed(fault) and Device.speed == 0

    // The defect has passed, but the scan doesn't go on.
    steps = Device.steps
    while take_row_into(edit scan, edit picture) {}
    expect scan.advance() fails _
    expect not scan.is_done() and Device.steps == steps
    expect scan.cancel() fails _

    whole = scan_with(calibration)
    expect whole == scan_confetti() and Device.violations == []
    expect 0 < picture.size < 120 and picture == whole[..picture.size]
  }
}

test "a fault at any moment is reported, and leaves the motor at rest and the rows right" (
  moment: Turns,
  delay: Delay,
  is_jam: Bool,
) {
  calibration = calibration_for(small_scanner)

  // After homing, the shortest scan takes 724 steps and 128 captures.
  (defect, fault) = if is_jam {
    (Defect.jam(homing_steps() + moment), Fault.jammed)
  } else {
    (Defect.sensor_failure(moment % 128), Fault.sensor_failed)
  }

  with Device = Simulator(confetti, small_scanner, Quirks { defect }) {
    var scan = Scan.start(calibration), reader = Reader { habit: :every_nth_turn(delay) }
    while not scan.is_done() {
      reader.take_turn(edit scan) catch _ { break }
    }

    expect scan.phase() == :failed(fault) and Device.speed == 0 and Device.violations == []
    while take_row_into(edit scan, edit reader.picture) {}
    captured = Device.captures - Int(not is_jam)
    expect not scan.is_done()
    expect scan.cancel() fails _
    expect reader.picture == scan_confetti()[..max(captured - 2 * small_scanner.row_gap, 0)]
  }
}

test "a scan that jams on its way home just finds home and parks when it's resumed" {
  whole = undisturbed_slide()
  with Device = Simulator(confetti, quirks: Quirks { slip: 40, defect: :jam(30_000) }) {
    var scan = Scan.start(calibration_for(slide_scanner))
    expect take_rows(edit scan, 5670) == whole
    expect finish(edit scan) fails :jammed
    expect not scan.is_done()

    scan.resume()
    expect take_rest(edit scan) == [] and Device.captures == 5686
    expect Device.speed == 0 and 0 <= Device.position <= 24
    expect scan.cancel() succeeds
    expect Device.violations == []
  }
}

test "a scan that's resumed after a sensor failure doesn't go home first" {
  whole = undisturbed_slide()
  with Device = Simulator(confetti, quirks: Quirks { defect: :sensor_failure(1000) }) {
    var scan = Scan.start(calibration_for(slide_scanner)), picture = take_rows(edit scan, 984)
    expect finish(edit scan) fails :sensor_failed
    scan.resume()
    while Device.captures < 5687 {
      expect scan.advance() succeeds
      expect Device.position >= 4400
      _ = take_row_into(edit scan, edit picture)
    }

    expect picture + take_rest(edit scan) == whole
    expect Device.captures == 5687 and Device.violations == []
    scan.cancel()
  }
}

test "a jam while braking after a sensor failure still sends the scan home" {
  whole = scan_confetti()
  with Device =
      Simulator(confetti, small_scanner, Quirks { slip: 10, defect: :jam(homing_steps() + 103) }) {
    var scan = Scan.start(calibration_for(small_scanner))
    Device.capture.answer_next(Fault.sensor_failed)
    expect finish(edit scan) fails :jammed
    expect Device.capture failed :sensor_failed
    scan.resume()
    expect scan.phase() == :homing
    expect take_rest(edit scan) == whole and Device.violations == []
    scan.cancel()
  }
}

test "a sensor that takes 1 ms to fail is named, and the resumed scan finds home first" {
  whole = undisturbed_slide()
  scanner = Simulator(confetti, quirks: Quirks { slip: each(0, -40) })
  with Device, Time = (SharedScanner { scanner }) {
    var scan = Scan.start(calibration_for(slide_scanner)), picture: Picture = []
    with Device = (DyingSensor { captures_left: 1000 }) {
      picture = take_rows(edit scan, 984)
      expect finish(edit scan) fails :sensor_failed
      for _ in 0..3 { expect scan.advance() fails :sensor_failed }
    }

    expect scan.rows_taken() == 984 and Device.scanner.speed == 0
    scan.resume()
    expect scan.phase() == :homing
    expect picture + take_rest(edit scan) == whole and Device.scanner.violations == []
    scan.cancel()
  }
}

test "a sensor that takes 1 ms to fail is named by a calibration" {
  with Device, Time = (SharedScanner { scanner: Simulator(confetti) }) {
    with Device = (DyingSensor { captures_left: 0 }) {
      expect calibrate() fails Fault.sensor_failed
    }

    expect Device.scanner.violations == [] and Device.reserve()
  }
}
