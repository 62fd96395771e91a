// Scans whose home switch is stuck or flickers.

import filmscan { Scan, Settings }
import filmscan/device { Datasheet, Device, Fault }
import filmscan/simulator { Quirks, Simulator, slide_scanner }
import ./devices { StuckSwitch }
import ./fixtures { Flicker, confetti, narrow_scanner, small_scanner }
import ./helpers {
  calibration_for, finish, scan_confetti, scan_with, take_rest, take_rows, take_turns,
  undisturbed_slide,
}

test "a scan that can't find home gets no nearer to the far end, however often it's resumed" {
  whole = scan_confetti()
  with Device = Simulator(confetti, small_scanner, Quirks { slip: 10, defect: :jam(200) }) {
    var scan = Scan.start(calibration_for(small_scanner), Settings { buffer_rows: 120 })
    expect take_turns(edit scan, 200, reads: false) fails :jammed
    for _ in 0..50 {
      scan.resume()
      with Device = (StuckSwitch { is_pressed: true }) {
        expect take_turns(edit scan, 700, reads: false) fails :home_not_found
      }

      // It went back to the 20 steps that it can't be sure of, and then forward by homing's limit.
      expect Device.position == 20 + (2 + 12 + 1) and Device.speed == 0
    }

    scan.resume()
    expect take_rest(edit scan) == whole and Device.violations == []
    scan.cancel()
  }
}

test "if the switch never presses, a resumed scan meets the end of the rail at the start speed" {
  with Device = Simulator(confetti, small_scanner, Quirks { slip: -10, defect: :jam(200) }) {
    var scan = Scan.start(calibration_for(small_scanner))
    expect finish(edit scan) fails :jammed
    scan.resume()
    with Device = (StuckSwitch { is_pressed: false }) { expect scan.cancel() fails :jammed }
    expect Device.step.calls.last()?.args.speed == 200 and Device.violations == [:hit_end_of_rail]
  }
}

test "a switch that reads as pressed for just the 30th step of homing spoils no picture" {
  whole = scan_confetti(sheet: narrow_scanner)
  calibration = calibration_for(narrow_scanner)
  with Device = Simulator(confetti, narrow_scanner, Quirks { starts_at: each(24, 5000) }) {
    with Device = (Flicker { after_steps: 30 }) {
      expect (scan_with(calibration) catch Fault.home_not_found { whole }) == whole
    }

    expect Device.violations == []
  }
}

test "a false reading at the far end of the rail fails the start, and the next scan is unharmed" {
  calibration = calibration_for(slide_scanner)
  with Device = Simulator(confetti, quirks: Quirks { starts_at: 23_400 }) {
    with Device = (Flicker { after_steps: 0 }) {
      expect scan_with(calibration) fails Fault.home_not_found
    }

    expect Device.steps == 1 and Device.speed == 0 and Device.violations == [:hit_end_of_rail]
    expect scan_with(calibration) == undisturbed_slide()
    expect Device.violations == [:hit_end_of_rail]
  }
}

test "a false reading at any step of homing fails the start, or spoils nothing" {
  set_time_limit(120s)
  whole = scan_confetti(sheet: narrow_scanner)
  calibration = calibration_for(narrow_scanner)
  for after_steps in 0..130 {
    with Device = Simulator(confetti, narrow_scanner, Quirks { starts_at: 24 }) {
      with Device = (Flicker { after_steps }) {
        expect (scan_with(calibration) catch Fault.home_not_found { whole }) == whole
      }

      expect Device.violations == []
    }
  }
}

test "a false reading at any step of finding home again costs one more resume at most" {
  set_time_limit(120s)
  sheet = Datasheet { ..narrow_scanner, film_lines: 20 }
  whole = scan_confetti(sheet: sheet)
  calibration = calibration_for(sheet)
  for after_steps in 0..720 {
    with Device = Simulator(confetti, sheet, Quirks { slip: -40 }) {
      var scan = Scan.start(calibration), picture = take_rows(edit scan, 10)
      Device.pause(20ms)
      expect scan.advance() fails :late
      scan.resume()
      with Device = (Flicker { after_steps }) {
        while scan.phase() == :homing {
          scan.advance() catch fault { expect fault == :home_not_found }
        }

        expect Device.steps < 720
        scan.resume()
        expect picture + take_rest(edit scan) == whole
      }

      scan.cancel()
      expect Device.violations == []
    }
  }
}
