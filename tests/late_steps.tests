// How long the computer may be away between calls, and what happens if it overstays.

import filmscan { Area, Scan, Settings, calibrate, with_scan }
import filmscan/device { Device }
import filmscan/simulator { Quirks, Simulator, slide_scanner }
import ./fixtures { confetti, small_scanner }
import ./helpers {
  Delay, Picture, Reader, calibration_for, finish, hold_until_held, scan_confetti, take_rest,
  take_row_into, take_rows, undisturbed_slide,
}

test "no turn takes more than one step, from the first run-up to parking" (delay: Delay) {
  with Device = Simulator(confetti, small_scanner) {
    with_scan(calibrate(), Settings {}, scan => {
      var reader = Reader { habit: :every_nth_turn(delay) }
      while not scan.is_done() {
        steps = Device.steps
        reader.take_turn(edit scan)
        expect Device.steps - steps <= 1
      }
    })
  }
}

test "a computer that's away for just one step's time after every row disturbs nothing" {
  with Device = Simulator(confetti, slide_scanner) {
    var scan = Scan.start(calibrate()), picture: Picture = []
    while not scan.is_done() {
      expect scan.advance() succeeds
      if take_row_into(edit scan, edit picture) { Device.pause(500us) }
    }

    expect scan.stops() == 0 and Device.violations == []
    scan.cancel()
    expect picture == undisturbed_slide()
  }
}

test "a long pause is harmless while the carriage waits for room" {
  with Device = Simulator(confetti, slide_scanner) {
    var scan = Scan.start(calibrate())
    while scan.stops() == 0 or scan.phase() != :waiting { expect scan.advance() succeeds }
    Device.pause(10s)
    picture = take_rows(edit scan, 5670)
    scan.cancel()
    expect picture == undisturbed_slide() and Device.violations == []
  }
}

test "a pause at speed ends the scan, and a new one can pick up where it left off" {
  whole = undisturbed_slide()
  with Device = Simulator(confetti, slide_scanner) {
    calibration = calibrate()
    var scan = Scan.start(calibration)
    expect take_rows(edit scan, 100) == whole[..100]
    for time in each([20ms, 0s], [501us, 0s], [300us, 300us]) { Device.pause(time) }

    (steps, captures) = (Device.steps, Device.captures)
    for _ in 0..3 { expect scan.advance() fails :late }
    expect Device.steps == steps and Device.captures == captures
    expect not scan.take_row(_ => {})
    expect Device.speed == 0 and Device.violations == []
    expect scan.cancel() fails :late

    area = Area { left: 0, top: 100, width: slide_scanner.cells, height: 5570 }
    expect with_scan(calibration, Settings { area }, rest => finish(edit rest)) == whole[100..]
    expect whole.size == 5670 and Device.violations == []
  }
}

// The motor's speed before each turn of an undisturbed scan, and after the last.
fn speeds_by_turn(delay: Delay) -> List<Int> {
  with Device = Simulator(confetti, small_scanner) {
    with_scan(calibrate(), Settings {}, scan => {
      var speeds: List<Int> = [0], reader = Reader { habit: :every_nth_turn(delay) }
      while not scan.is_done() {
        reader.take_turn(edit scan)
        speeds.push(Device.speed)
      }

      speeds
    })
  }
}

test "the computer may be away for as long as a step takes, and any longer spoils no row" (
  delay: Delay,
  overstays_at: u16?,
  excess: Size,
) {
  speeds = speeds_by_turn(delay)
  long_turn = overstays_at.map(turn => 1 + turn % (speeds.size - 1))
  with Device = Simulator(confetti, small_scanner) {
    var scan = Scan.start(calibrate()), is_late = false
    var reader = Reader { habit: :every_nth_turn(delay) }
    for turn in 1..speeds.size {
      // Only a step of a turning motor can be late. Before each turn, it's away for all it may be.
      is_urgent = speeds[turn - 1] > 0 and speeds[turn] > 0
      allowed = if is_urgent { 1s / speeds[turn] } else { 1h }
      Device.pause(allowed / 3)
      Device.pause(allowed - allowed / 3)
      if turn == long_turn {
        Device.pause(1us + excess * 1us)
        is_late = is_urgent
      }

      (steps, captures) = (Device.steps, Device.captures)
      if is_late {
        expect scan.advance() fails :late
        expect Device.steps == steps and Device.captures == captures and Device.speed == 0
        _ = take_row_into(edit scan, edit reader.picture)
      } else {
        expect reader.take_turn(edit scan) succeeds
      }
    }

    expect scan.is_done() == not is_late and Device.violations == []
    scan.cancel() catch fault { expect is_late and fault == :late }
    whole = scan_confetti()
    expect reader.picture == if is_late { whole[..reader.picture.size] } else { whole[..] }
  }
}

test "a scan that's late after 5,000 rows is resumed and done in under 50 seconds, however it slips" {
  whole = undisturbed_slide()
  with Device = Simulator(confetti, quirks: Quirks { slip: each(0, 40, -40) }) {
    var scan = Scan.start(calibration_for(slide_scanner)), picture = take_rows(edit scan, 5000)
    Device.pause(20ms)
    for _ in 0..2 { expect scan.advance() fails :late }
    scan.resume()
    while not scan.is_done() {
      steps = Device.steps
      expect scan.advance() succeeds
      expect Device.steps <= steps + 1
      _ = take_row_into(edit scan, edit picture)
    }

    expect picture == whole and Device.captures == 5686 and scan.stops() == 0
    expect Device.elapsed < 50s and Device.violations == []
    scan.cancel()
  }
}

test "slips add up on the way to find home, and a hold doesn't forget them" {
  whole = undisturbed_slide()
  with Device = Simulator(confetti, quirks: Quirks { slip: -40 }) {
    var scan = Scan.start(calibration_for(slide_scanner)), picture = take_rows(edit scan, 3000)
    for _ in 0..4 {
      Device.pause(20ms)
      expect scan.advance() fails :late
      scan.resume()
      steps = Device.steps
      while Device.steps < steps + 200 { expect scan.advance() succeeds }
    }

    hold_until_held(edit scan)
    Device.pause(10s)
    scan.resume()
    expect picture + take_rest(edit scan) == whole
    expect Device.captures == 5686 and Device.violations == []
    scan.cancel()
  }
}
