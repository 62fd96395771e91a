import ./device { Motor }
import ./simulator { Defect, Quirks, Simulator, slide_scanner }
import ./tests/devices { DyingSensor, LateStep, SharedScanner, StuckSwitch, Time }
import ./tests/fixtures { Flicker, confetti, narrow_scanner, small_scanner }
import ./tests/helpers {
  Delay, Picture, Reader, Turns, Wait, calibration_for, finish, hold_until_held, homing_steps,
  scan_confetti, scan_with, take_rest, take_row_into, take_rows, take_turns, undisturbed_preview,
  undisturbed_slide,
}
import ./tests/random_scanner { Design, Medium }

test "no turn takes more than one step, from the first run-up to parking" (delay: Delay) {
  with Device = Simulator(confetti, small_scanner) {
    with_scan(calibrate(), Settings {}, scan => {
      var reader = Reader { habit: :every_nth_turn(delay) }
      while not scan.is_done() {
        steps = Device.steps
        reader.take_turn(edit scan)
        expect Device.steps - steps <= 1
      }
    })
  }
}

type DiskFull {}

test "the computer can give up or fail at any moment, and the next scan is unharmed" (
  turns: Turns,
  reads: Bool,
) {
  with Device = Simulator(confetti, small_scanner) {
    calibration = calibrate()
    if each(true, false) {
      with_scan(calibration, Settings {}, scan => take_turns(edit scan, turns, reads))
    } else {
      expect with_scan(calibration, Settings {}, scan => {
        take_turns(edit scan, turns, reads)
        fail DiskFull {}
      }) fails DiskFull {}
    }

    expect Device.speed == 0 and Device.position <= small_scanner.motor.slack
    expect scan_with(calibration) == scan_confetti() and Device.violations == []
  }
}

test "a fault ends the scan with the motor at rest, and spoils no row" {
  (defect, fault) =
    each((Defect.jam(700), Fault.jammed), (Defect.sensor_failure(70), Fault.sensor_failed))
  with Device = Simulator(confetti, small_scanner, Quirks { defect }) {
    calibration = calibrate()
    var scan = Scan.start(calibration, Settings { buffer_rows: 120 }), picture: Picture = []
    for _ in 0..400 {
      scan.advance() catch _ { break }
    }

    expect scan.phase() == :failed(fault) and Device.speed == 0

    // The defect has passed, but the scan doesn't go on.
    steps = Device.steps
    while take_row_into(edit scan, edit picture) {}
    expect scan.advance() fails _
    expect not scan.is_done() and Device.steps == steps
    expect scan.cancel() fails _

    whole = scan_with(calibration)
    expect whole == scan_confetti() and Device.violations == []
    expect 0 < picture.size < 120 and picture == whole[..picture.size]
  }
}

test "a fault at any moment is reported, and leaves the motor at rest and the rows right" (
  moment: Turns,
  delay: Delay,
  is_jam: Bool,
) {
  calibration = calibration_for(small_scanner)

  // After homing, the shortest scan takes 724 steps and 128 captures.
  (defect, fault) = if is_jam {
    (Defect.jam(homing_steps() + moment), Fault.jammed)
  } else {
    (Defect.sensor_failure(moment % 128), Fault.sensor_failed)
  }

  with Device = Simulator(confetti, small_scanner, Quirks { defect }) {
    var scan = Scan.start(calibration), reader = Reader { habit: :every_nth_turn(delay) }
    while not scan.is_done() {
      reader.take_turn(edit scan) catch _ { break }
    }

    expect scan.phase() == :failed(fault) and Device.speed == 0 and Device.violations == []
    while take_row_into(edit scan, edit reader.picture) {}
    captured = Device.captures - Int(not is_jam)
    expect not scan.is_done()
    expect scan.cancel() fails _
    expect reader.picture == scan_confetti()[..max(captured - 2 * small_scanner.row_gap, 0)]
  }
}

test "a jam on the way home from a cancel is reported" {
  calibration = calibration_for(small_scanner)
  with Device = Simulator(confetti, small_scanner, Quirks { defect: :jam(100) }) {
    var scan = Scan.start(calibration)
    while Device.steps < 90 { expect scan.advance() succeeds }
    expect scan.cancel() fails :jammed
    expect Device.speed == 0 and Device.steps == 101
  }
}

test "a jam on the way home is reported, even though the computer failed first" {
  calibration = calibration_for(small_scanner)
  with Device = Simulator(confetti, small_scanner, Quirks { defect: :jam(100) }) {
    expect with_scan(calibration, Settings {}, scan => {
      while Device.steps < 90 { scan.advance() }
      fail DiskFull {}
    }) fails Fault.jammed
  }
}

test "a jam on the way home is reported, even though the computer returned early" {
  calibration = calibration_for(small_scanner)
  with Device = Simulator(confetti, small_scanner, Quirks { defect: :jam(100) }) {
    expect with_scan(calibration, Settings {}, scan => {
      while Device.steps < 90 { expect scan.advance() succeeds }
    }) fails Fault.jammed

    expect Device.speed == 0
  }
}

test "a fault during calibration is reported" {
  expect scan_confetti(quirks: Quirks { defect: :jam(each(0, 50, 76, 352)) }) fails Fault.jammed
  expect scan_confetti(quirks: Quirks {
    defect: :sensor_failure(each(0, 47)),
  }) fails Fault.sensor_failed
}

test "a pause at speed ends the scan, and a new one can pick up where it left off" {
  whole = undisturbed_slide()
  with Device = Simulator(confetti, slide_scanner) {
    calibration = calibrate()
    var scan = Scan.start(calibration)
    expect take_rows(edit scan, 100) == whole[..100]
    for time in each([20ms, 0s], [501us, 0s], [300us, 300us]) { Device.pause(time) }

    (steps, captures) = (Device.steps, Device.captures)
    for _ in 0..3 { expect scan.advance() fails :late }
    expect Device.steps == steps and Device.captures == captures
    expect not scan.take_row(_ => {})
    expect Device.speed == 0 and Device.violations == []
    expect scan.cancel() fails :late

    area = Area { left: 0, top: 100, width: slide_scanner.cells, height: 5570 }
    expect with_scan(calibration, Settings { area }, rest => finish(edit rest)) == whole[100..]
    expect whole.size == 5670 and Device.violations == []
  }
}

test "a computer that's away for just one step's time after every row disturbs nothing" {
  with Device = Simulator(confetti, slide_scanner) {
    var scan = Scan.start(calibrate()), picture: Picture = []
    while not scan.is_done() {
      expect scan.advance() succeeds
      if take_row_into(edit scan, edit picture) { Device.pause(500us) }
    }

    expect scan.stops() == 0 and Device.violations == []
    scan.cancel()
    expect picture == undisturbed_slide()
  }
}

test "a long pause is harmless while the carriage waits for room" {
  with Device = Simulator(confetti, slide_scanner) {
    var scan = Scan.start(calibrate())
    while scan.stops() == 0 or scan.phase() != :waiting { expect scan.advance() succeeds }
    Device.pause(10s)
    picture = take_rows(edit scan, 5670)
    scan.cancel()
    expect picture == undisturbed_slide() and Device.violations == []
  }
}

test "a pause at speed ends a cancel" {
  with Device = Simulator(confetti, small_scanner) {
    var scan = Scan.start(calibrate())
    _ = take_rows(edit scan, 10)
    steps = Device.steps
    Device.pause(20ms)
    expect scan.cancel() fails :late
    expect Device.steps == steps and Device.speed == 0 and Device.violations == []
  }
}

// The motor's speed before each turn of an undisturbed scan, and after the last.
fn speeds_by_turn(delay: Delay) -> List<Int> {
  with Device = Simulator(confetti, small_scanner) {
    with_scan(calibrate(), Settings {}, scan => {
      var speeds: List<Int> = [0], reader = Reader { habit: :every_nth_turn(delay) }
      while not scan.is_done() {
        reader.take_turn(edit scan)
        speeds.push(Device.speed)
      }

      speeds
    })
  }
}

test "the computer may be away for as long as a step takes, and any longer spoils no row" (
  delay: Delay,
  overstays_at: u16?,
  excess: Size,
) {
  speeds = speeds_by_turn(delay)
  long_turn = overstays_at.map(turn => 1 + turn % (speeds.size - 1))
  with Device = Simulator(confetti, small_scanner) {
    var scan = Scan.start(calibrate()), is_late = false
    var reader = Reader { habit: :every_nth_turn(delay) }
    for turn in 1..speeds.size {
      // Only a step of a turning motor can be late. Before each turn, it's away for all it may be.
      is_urgent = speeds[turn - 1] > 0 and speeds[turn] > 0
      allowed = if is_urgent { 1s / speeds[turn] } else { 1h }
      Device.pause(allowed / 3)
      Device.pause(allowed - allowed / 3)
      if turn == long_turn {
        Device.pause(1us + excess * 1us)
        is_late = is_urgent
      }

      (steps, captures) = (Device.steps, Device.captures)
      if is_late {
        expect scan.advance() fails :late
        expect Device.steps == steps and Device.captures == captures and Device.speed == 0
        _ = take_row_into(edit scan, edit reader.picture)
      } else {
        expect reader.take_turn(edit scan) succeeds
      }
    }

    expect scan.is_done() == not is_late and Device.violations == []
    scan.cancel() catch fault { expect is_late and fault == :late }
    whole = scan_confetti()
    expect reader.picture == if is_late { whole[..reader.picture.size] } else { whole[..] }
  }
}

test "a held scan keeps its rows and the device, and stays at rest until it's resumed or canceled" {
  whole = undisturbed_slide()
  with Device = Simulator(confetti) {
    var scan = Scan.start(calibration_for(slide_scanner)), picture = take_rows(edit scan, 100)
    while Device.captures < 119 { expect scan.advance() succeeds }

    asked_at = Device.steps
    scan.hold()
    expect Device.steps == asked_at and Device.speed == 2000 and scan.phase() == :braking
    hold_until_held(edit scan)
    expect Device.steps == asked_at + 50 and Device.speed == 0 and Device.captures == 119
    while take_row_into(edit scan, edit picture) {}
    expect picture.size == 103

    Device.pause(10s)
    for _ in 0..1000 { expect scan.advance() succeeds }
    expect Device.steps == asked_at + 50 and scan.phase() == :held
    expect calibrate() fails Fault.busy

    resumes = each(true, false)
    if resumes {
      scan.resume()
      expect Device.steps == asked_at + 50
      expect picture + take_rest(edit scan) == whole and scan.stops() == 0
    }

    scan.cancel()
    expect Device.captures == if resumes { 5686 } else { 119 }
    expect Device.speed == 0 and 0 <= Device.position <= 24
    expect Device.violations == [] and Device.reserve()
  }
}

test "a hold after every 100th row takes under 40 seconds, and doesn't slow the scan" {
  whole = undisturbed_slide()
  with Device = Simulator(confetti) {
    var scan = Scan.start(calibration_for(slide_scanner)), picture: Picture = []
    for _ in 0..56 {
      picture += take_rows(edit scan, 100)
      hold_until_held(edit scan)
      Device.pause(20ms)
      scan.resume()
    }

    expect picture + take_rest(edit scan) == whole
    expect scan.stops() == 0 and scan.speed() == 2000 and Device.captures == 5686
    expect Device.elapsed < 40s and Device.violations == []
    scan.cancel()
  }
}

test "a resumed scan waits until the buffer is at most half full" {
  whole = scan_confetti()
  with Device = Simulator(confetti, small_scanner) {
    var scan = Scan.start(calibration_for(small_scanner)), picture: Picture = []
    while Device.captures < 2 * small_scanner.row_gap + 5 { expect scan.advance() succeeds }
    hold_until_held(edit scan)
    scan.resume()
    for _ in 0..200 { expect scan.advance() succeeds }
    expect scan.phase() == :waiting and scan.stops() == 0

    expect take_row_into(edit scan, edit picture)
    expect scan.advance() succeeds
    expect scan.phase() == :running
    expect picture + take_rest(edit scan) == whole
    scan.cancel()
  }
}

// Takes no row, is held or late after 402 captures, and resumes. Returns once the scan is parked,
// or has had time to be.
fn resume_unread(edit scan: Scan, event: Event, edit scanner: Simulator) {
  with Device = edit scanner {
    while Device.captures < 402 { expect scan.advance() succeeds }
    if event == :hold {
      hold_until_held(edit scan)
    } else {
      Device.pause(20ms)
      expect scan.advance() fails :late
    }

    scan.resume()
    while scan.phase() != :parked and Device.elapsed < 1m { expect scan.advance() succeeds }
  }
}

test "a resumed scan doesn't wait for room if all of its rows fit" {
  whole = undisturbed_preview()
  (buffer_rows, event) = (each(2000, 709, 708), each(Event.hold, :go_away))
  var scanner = Simulator(confetti), picture: Picture = []
  settings = Settings { dpi: 500, buffer_rows }
  var scan = with Device = edit scanner { Scan.start(calibration_for(slide_scanner), settings) }
  resume_unread(edit scan, event, edit scanner)
  with Device = edit scanner {
    if buffer_rows == 708 {
      expect scan.phase() == :waiting and take_row_into(edit scan, edit picture)
      while scan.phase() != :parked and Device.elapsed < 2m { expect scan.advance() succeeds }
    }

    expect scan.phase() == :parked and scan.stops() == 0
    expect picture + take_rest(edit scan) == whole and Device.violations == []
    scan.cancel()
  }
}

test "a scan that's at rest is held at once, unless it's parked" {
  with Device = Simulator(confetti, small_scanner) {
    with_scan(calibrate(), Settings {}, scan => {
      scan.hold()
      expect scan.phase() == :held
      scan.resume()
      expect finish(edit scan) == scan_confetti()
      scan.hold()
      expect scan.is_done()
      scan.resume()
      expect scan.is_done()
    })
  }
}

test "a scan that's late after 5,000 rows is resumed and done in under 50 seconds, however it slips" {
  whole = undisturbed_slide()
  with Device = Simulator(confetti, quirks: Quirks { slip: each(0, 40, -40) }) {
    var scan = Scan.start(calibration_for(slide_scanner)), picture = take_rows(edit scan, 5000)
    Device.pause(20ms)
    for _ in 0..2 { expect scan.advance() fails :late }
    scan.resume()
    while not scan.is_done() {
      steps = Device.steps
      expect scan.advance() succeeds
      expect Device.steps <= steps + 1
      _ = take_row_into(edit scan, edit picture)
    }

    expect picture == whole and Device.captures == 5686 and scan.stops() == 0
    expect Device.elapsed < 50s and Device.violations == []
    scan.cancel()
  }
}

test "slips add up on the way to find home, and a hold doesn't forget them" {
  whole = undisturbed_slide()
  with Device = Simulator(confetti, quirks: Quirks { slip: -40 }) {
    var scan = Scan.start(calibration_for(slide_scanner)), picture = take_rows(edit scan, 3000)
    for _ in 0..4 {
      Device.pause(20ms)
      expect scan.advance() fails :late
      scan.resume()
      steps = Device.steps
      while Device.steps < steps + 200 { expect scan.advance() succeeds }
    }

    hold_until_held(edit scan)
    Device.pause(10s)
    scan.resume()
    expect picture + take_rest(edit scan) == whole
    expect Device.captures == 5686 and Device.violations == []
    scan.cancel()
  }
}

test "a scan that's resumed after a sensor failure doesn't go home first" {
  whole = undisturbed_slide()
  with Device = Simulator(confetti, quirks: Quirks { defect: :sensor_failure(1000) }) {
    var scan = Scan.start(calibration_for(slide_scanner)), picture = take_rows(edit scan, 984)
    expect finish(edit scan) fails :sensor_failed
    scan.resume()
    while Device.captures < 5687 {
      expect scan.advance() succeeds
      expect Device.position >= 4400
      _ = take_row_into(edit scan, edit picture)
    }

    expect picture + take_rest(edit scan) == whole
    expect Device.captures == 5687 and Device.violations == []
    scan.cancel()
  }
}

test "a scan that jams on its way home just finds home and parks when it's resumed" {
  whole = undisturbed_slide()
  with Device = Simulator(confetti, quirks: Quirks { slip: 40, defect: :jam(30_000) }) {
    var scan = Scan.start(calibration_for(slide_scanner))
    expect take_rows(edit scan, 5670) == whole
    expect finish(edit scan) fails :jammed
    expect not scan.is_done()

    scan.resume()
    expect take_rest(edit scan) == [] and Device.captures == 5686
    expect Device.speed == 0 and 0 <= Device.position <= 24
    expect scan.cancel() succeeds
    expect Device.violations == []
  }
}

test "canceling a jammed scan takes the carriage home only if it's resumed first" {
  with Device = Simulator(confetti, quirks: Quirks { slip: -40, defect: :jam(10_000) }) {
    var scan = Scan.start(calibration_for(slide_scanner))
    expect finish(edit scan) fails :jammed
    captures = Device.captures
    scan.hold()
    expect scan.phase() == :failed(:jammed)

    if each(true, false) {
      scan.resume()
      expect scan.cancel() succeeds
      expect 0 <= Device.position <= 24
    } else {
      expect scan.cancel() fails :jammed
      expect Device.steps == 10_001
    }

    expect Device.captures == captures and Device.speed == 0
    expect Device.violations == [] and Device.reserve()
  }
}

test "a resume may be needless, come before the carriage rests, or clear both a hold and a fault" {
  whole = undisturbed_slide()
  with Device = Simulator(confetti) {
    var scan = Scan.start(calibration_for(slide_scanner)), picture = take_rows(edit scan, 100)
    scan.resume()
    expect scan.phase() == :running

    picture += take_rows(edit scan, 100)
    scan.hold()
    for _ in 0..10 { expect scan.advance() succeeds }
    expect scan.phase() == :braking
    scan.resume()

    picture += take_rows(edit scan, 100)
    scan.hold()
    Device.pause(20ms)
    expect scan.advance() fails :late
    scan.resume()

    expect picture + take_rest(edit scan) == whole
    expect Device.captures == 5686 and scan.stops() == 0 and Device.violations == []
    scan.cancel()
  }
}

type Event = hold | resume | go_away | fail_next_capture | stop_reading | read_again

// Has each event happen after its number of turns, and then resumes, and finishes or cancels. It
// checks the rules of holds and faults at every turn, by what the simulator saw.
fn scan_through(
  events: [(Wait, Event)],
  sheet: Datasheet,
  quirks: Quirks,
  cancels: Bool = false,
) -> Picture {
  with Device = Simulator(confetti, sheet, quirks) {
    var scan = Scan.start(calibration_for(sheet), Settings { buffer_rows: 2 })
    var picture: Picture = []
    var is_reading = true, is_on_hold = false, passes_owed = 0
    for (wait, event) in events {
      for _ in 0..wait {
        (phase, steps, captures) = (scan.phase(), Device.steps, Device.captures)
        (position, speed) = (Device.position, Device.speed)
        scan.advance() catch fault {
          expect Device.speed == 0
          if fault is :late | :jammed | :home_not_found { passes_owed = 2 }
        }

        if is_on_hold or passes_owed > 0 { expect Device.captures == captures }
        if is_on_hold { expect Device.speed < speed or Device.steps == steps }
        if phase is :held | :failed(_) { expect scan.phase() == phase and Device.steps == steps }
        if scan.phase() == :held { expect is_on_hold and Device.speed == 0 }
        if position == -1 and Device.position == 0 and Device.speed > 0 { passes_owed -= 1 }
        expect passes_owed > 0 or Device.position >= 0
        if is_reading { _ = take_row_into(edit scan, edit picture) }
      }

      match event {
        :hold => {
          scan.hold()
          is_on_hold = true
        }
        :resume => {
          scan.resume()
          is_on_hold = false
        }
        :go_away => Device.pause(1s)
        :fail_next_capture => Device.capture.answer_next(Fault.sensor_failed)
        :stop_reading => is_reading = false
        :read_again => is_reading = true
      }
    }

    scan.resume()
    while not (cancels or scan.is_done()) {
      scan.advance() catch _ { scan.resume() }
      _ = take_row_into(edit scan, edit picture)
    }

    // A pause or the jam may still be to come, and a cancel can't be resumed.
    var is_home = true
    scan.cancel() catch fault {
      // A jam that slips it onto the switch can look like a false reading at the end of the rail.
      is_at_end = Device.position == -sheet.motor.behind_home
      cause = if fault == :home_not_found and is_at_end { Fault.jammed } else { fault }
      expect cancels and cause is :late | :jammed and Device.step failed cause
      is_home = false
    }

    if is_home { expect 0 <= Device.position <= sheet.motor.slack }
    if not cancels {
      expect Device.captures == sheet.film_lines + 2 * sheet.row_gap
    }

    expect Device.speed == 0 and Device.violations == []
    picture
  }
}

test "on any scanner, no mix of holds, faults, slips and resumes changes the picture" (
  design: Design,
  events: List<(Medium, Event)>,
  slip: Medium,
  jam_at: Wait,
  cancels: Bool,
) {
  sheet = design.sheet()
  whole = scan_confetti(sheet: sheet)
  slack = max(design.slack - design.tightness, 0)
  quirks = Quirks {
    slack,
    slip: each(
      -design.max_slip,
      design.max_slip,
      slip % (2 * design.max_slip + 1) - design.max_slip,
    ),
    defect: :jam(homing_steps(slack) + jam_at),
  }

  picture = scan_through(events.map(((wait, event)) => (Wait(wait), event)), sheet, quirks, cancels)
  expect picture == if cancels { whole[..picture.size] } else { whole[..] }
}

test "a jam that slips the carriage onto the switch starts both passes over" {
  motor = Motor { ..small_scanner.motor, behind_home: 1 }
  sheet = Datasheet { ..small_scanner, motor, film_lines: 4 }
  events: List<(Wait, Event)> = [(1, :go_away), (1, :resume), (40, :resume), (400, :resume)]
  quirks = Quirks { slip: -10, defect: :jam(homing_steps() + 5) }
  expect scan_through(events, sheet, quirks) == scan_confetti(sheet: sheet)
  expect scan_through(events[..2], sheet, quirks, cancels: true) == []
}

test "a scan can be held or be late at any turn, even while it's finding home" {
  sheet = Datasheet { ..small_scanner, film_lines: 4 }
  whole = scan_confetti(sheet: sheet)
  quirks = Quirks { slip: each(-10, 10) }
  start: List<(Wait, Event)> = each([], [(0, :stop_reading)], [(60, :go_away), (1, :resume)])
  event = each(Event.hold, :go_away)
  for turn in 0..400 {
    expect scan_through(start + [(turn, event), (12, :resume), (400, :read_again)], sheet, quirks)
      == whole
  }
}

test "a scan that can't find home gets no nearer to the far end, however often it's resumed" {
  whole = scan_confetti()
  with Device = Simulator(confetti, small_scanner, Quirks { slip: 10, defect: :jam(200) }) {
    var scan = Scan.start(calibration_for(small_scanner), Settings { buffer_rows: 120 })
    expect take_turns(edit scan, 200, reads: false) fails :jammed
    for _ in 0..50 {
      scan.resume()
      with Device = (StuckSwitch { is_pressed: true }) {
        expect take_turns(edit scan, 700, reads: false) fails :home_not_found
      }

      // It went back to the 20 steps that it can't be sure of, and then forward by homing's limit.
      expect Device.position == 20 + (2 + 12 + 1) and Device.speed == 0
    }

    scan.resume()
    expect take_rest(edit scan) == whole and Device.violations == []
    scan.cancel()
  }
}

test "if the switch never presses, a resumed scan meets the end of the rail at the start speed" {
  with Device = Simulator(confetti, small_scanner, Quirks { slip: -10, defect: :jam(200) }) {
    var scan = Scan.start(calibration_for(small_scanner))
    expect finish(edit scan) fails :jammed
    scan.resume()
    with Device = (StuckSwitch { is_pressed: false }) { expect scan.cancel() fails :jammed }
    expect Device.step.calls.last()?.args.speed == 200 and Device.violations == [:hit_end_of_rail]
  }
}

test "a switch that reads as pressed for just the 30th step of homing spoils no picture" {
  whole = scan_confetti(sheet: narrow_scanner)
  calibration = calibration_for(narrow_scanner)
  with Device = Simulator(confetti, narrow_scanner, Quirks { starts_at: each(24, 5000) }) {
    with Device = (Flicker { after_steps: 30 }) {
      expect (scan_with(calibration) catch Fault.home_not_found { whole }) == whole
    }

    expect Device.violations == []
  }
}

test "a false reading at any step of homing fails the start, or spoils nothing" {
  set_time_limit(120s)
  whole = scan_confetti(sheet: narrow_scanner)
  calibration = calibration_for(narrow_scanner)
  for after_steps in 0..130 {
    with Device = Simulator(confetti, narrow_scanner, Quirks { starts_at: 24 }) {
      with Device = (Flicker { after_steps }) {
        expect (scan_with(calibration) catch Fault.home_not_found { whole }) == whole
      }

      expect Device.violations == []
    }
  }
}

test "a false reading at any step of finding home again costs one more resume at most" {
  set_time_limit(120s)
  sheet = Datasheet { ..narrow_scanner, film_lines: 20 }
  whole = scan_confetti(sheet: sheet)
  calibration = calibration_for(sheet)
  for after_steps in 0..720 {
    with Device = Simulator(confetti, sheet, Quirks { slip: -40 }) {
      var scan = Scan.start(calibration), picture = take_rows(edit scan, 10)
      Device.pause(20ms)
      expect scan.advance() fails :late
      scan.resume()
      with Device = (Flicker { after_steps }) {
        while scan.phase() == :homing {
          scan.advance() catch fault { expect fault == :home_not_found }
        }

        expect Device.steps < 720
        scan.resume()
        expect picture + take_rest(edit scan) == whole
      }

      scan.cancel()
      expect Device.violations == []
    }
  }
}

test "a jam while braking after a sensor failure still sends the scan home" {
  whole = scan_confetti()
  with Device =
      Simulator(confetti, small_scanner, Quirks { slip: 10, defect: :jam(homing_steps() + 103) }) {
    var scan = Scan.start(calibration_for(small_scanner))
    Device.capture.answer_next(Fault.sensor_failed)
    expect finish(edit scan) fails :jammed
    expect Device.capture failed :sensor_failed
    scan.resume()
    expect scan.phase() == :homing
    expect take_rest(edit scan) == whole and Device.violations == []
    scan.cancel()
  }
}

test "a sensor that takes 1 ms to fail is named, and the resumed scan finds home first" {
  whole = undisturbed_slide()
  scanner = Simulator(confetti, quirks: Quirks { slip: each(0, -40) })
  with Device, Time = (SharedScanner { scanner }) {
    var scan = Scan.start(calibration_for(slide_scanner)), picture: Picture = []
    with Device = (DyingSensor { captures_left: 1000 }) {
      picture = take_rows(edit scan, 984)
      expect finish(edit scan) fails :sensor_failed
      for _ in 0..3 { expect scan.advance() fails :sensor_failed }
    }

    expect scan.rows_taken() == 984 and Device.scanner.speed == 0
    scan.resume()
    expect scan.phase() == :homing
    expect picture + take_rest(edit scan) == whole and Device.scanner.violations == []
    scan.cancel()
  }
}

test "a sensor that takes 1 ms to fail is named by a calibration" {
  with Device, Time = (SharedScanner { scanner: Simulator(confetti) }) {
    with Device = (DyingSensor { captures_left: 0 }) {
      expect calibrate() fails Fault.sensor_failed
    }

    expect Device.scanner.violations == [] and Device.reserve()
  }
}

test "work that takes 1 ms to end gets its own outcome, and the carriage gets home" {
  (slip, is_full) = (each(0, 40, -40), each(true, false))
  scanner = Simulator(confetti, narrow_scanner, Quirks { slip })
  with Device, Time = (SharedScanner { scanner }) {
    outcome = with_scan(calibration_for(narrow_scanner), Settings {}, scan => {
      picture = take_rows(edit scan, 5001)
      Time.pause(1ms)
      if is_full { fail DiskFull {} }
      "{picture.size} rows"
    }) catch DiskFull(_) {
      "disk full"
    }

    expect outcome == if is_full { "disk full" } else { "5001 rows" }
    expect Device.scanner.speed == 0 and Device.scanner.position == 0
    expect Device.scanner.violations == [] and Device.reserve()
  }
}

test "a jam or a second late step on the way home from slow work is reported" {
  (fault, is_full) = (each(Fault.jammed, :late), each(true, false))

  // The 5,001st row is 20,564 steps out.
  after_steps = homing_steps(narrow_scanner.motor.slack) + 20_564 + 999
  defect: Defect? = if fault == :jammed { :jam(after_steps) } else { none }
  scanner = Simulator(confetti, narrow_scanner, Quirks { defect })
  with Device, Time = (SharedScanner { scanner }) {
    with Device = (LateStep {}) {
      expect with_scan(calibration_for(narrow_scanner), Settings {}, scan => {
        _ = take_rows(edit scan, 5001)
        expect Device.steps == after_steps - 999
        if fault == :late { Device.go_away_in(999) }
        Time.pause(1ms)
        if is_full { fail DiskFull {} }
      }) fails Fault(given) and given == fault
    }

    expect Device.scanner.speed == 0 and Device.scanner.position > 19_000
    expect Device.scanner.violations == [] and Device.reserve()
  }
}

type Slip = Int where -10 <= it <= 10
type LastAct = nothing | hold | resume_after_pause

test "however work ends, one late step on the way home costs neither its outcome nor the trip" (
  turns: Turns,
  reads: Bool,
  last_act: LastAct,
  more_turns: Medium,
  away_in: Wait,
  slip: Slip,
  is_full: Bool,
) {
  scanner = Simulator(confetti, small_scanner, Quirks { slip })
  with Device, Time = (SharedScanner { scanner }) {
    outcome = with Device = (LateStep {}) {
      with_scan(calibration_for(small_scanner), Settings {}, scan => {
        take_turns(edit scan, turns, reads)
        if last_act == :hold { scan.hold() }
        if last_act == :resume_after_pause {
          Time.pause(1s)
          scan.advance() catch :late { scan.resume() }
        }

        take_turns(edit scan, more_turns, reads)
        Device.go_away_in(each(0, away_in))
        if is_full { fail DiskFull {} }
        "done"
      }) catch DiskFull(_) {
        "disk full"
      }
    }

    expect outcome == if is_full { "disk full" } else { "done" }
    expect Device.scanner.speed == 0 and 0 <= Device.scanner.position <= small_scanner.motor.slack
    expect Device.scanner.violations == [] and Device.reserve()
  }
}

test "a lent scan that has already failed leaves the carriage where it is" {
  is_full = each(true, false)
  with Device, Time = (SharedScanner { scanner: Simulator(confetti, small_scanner) }) {
    with Device = (LateStep { after_steps: 200 }) {
      expect with_scan(calibration_for(small_scanner), Settings {}, scan => {
        expect finish(edit scan) fails :late
        if is_full { fail DiskFull {} }
      }) fails Fault.late
    }

    expect Device.scanner.steps == 200 and Device.reserve()
  }
}
