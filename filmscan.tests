import ./device { Motor }
import ./simulator { Quirks, Simulator, slide_scanner }
import ./tests/fixtures { confetti, small_scanner }
import ./tests/helpers {
  Picture, Wait, calibration_for, finish, hold_until_held, homing_steps, scan_confetti, take_rest,
  take_row_into, take_rows, undisturbed_preview, undisturbed_slide,
}
import ./tests/random_scanner { Design, Medium }

test "a held scan keeps its rows and the device, and stays at rest until it's resumed or canceled" {
  whole = undisturbed_slide()
  with Device = Simulator(confetti) {
    var scan = Scan.start(calibration_for(slide_scanner)), picture = take_rows(edit scan, 100)
    while Device.captures < 119 { expect scan.advance() succeeds }

    asked_at = Device.steps
    scan.hold()
    expect Device.steps == asked_at and Device.speed == 2000 and scan.phase() == :braking
    hold_until_held(edit scan)
    expect Device.steps == asked_at + 50 and Device.speed == 0 and Device.captures == 119
    while take_row_into(edit scan, edit picture) {}
    expect picture.size == 103

    Device.pause(10s)
    for _ in 0..1000 { expect scan.advance() succeeds }
    expect Device.steps == asked_at + 50 and scan.phase() == :held
    expect calibrate() fails Fault.busy

    resumes = each(true, false)
    if resumes {
      scan.resume()
      expect Device.steps == asked_at + 50
      expect picture + take_rest(edit scan) == whole and scan.stops() == 0
    }

    scan.cancel()
    expect Device.captures == if resumes { 5686 } else { 119 }
    expect Device.speed == 0 and 0 <= Device.position <= 24
    expect Device.violations == [] and Device.reserve()
  }
}

test "a hold after every 100th row takes under 40 seconds, and doesn't slow the scan" {
  whole = undisturbed_slide()
  with Device = Simulator(confetti) {
    var scan = Scan.start(calibration_for(slide_scanner)), picture: Picture = []
    for _ in 0..56 {
      picture += take_rows(edit scan, 100)
      hold_until_held(edit scan)
      Device.pause(20ms)
      scan.resume()
    }

    expect picture + take_rest(edit scan) == whole
    expect scan.stops() == 0 and scan.speed() == 2000 and Device.captures == 5686
    expect Device.elapsed < 40s and Device.violations == []
    scan.cancel()
  }
}

test "a resumed scan waits until the buffer is at most half full" {
  whole = scan_confetti()
  with Device = Simulator(confetti, small_scanner) {
    var scan = Scan.start(calibration_for(small_scanner)), picture: Picture = []
    while Device.captures < 2 * small_scanner.row_gap + 5 { expect scan.advance() succeeds }
    hold_until_held(edit scan)
    scan.resume()
    for _ in 0..200 { expect scan.advance() succeeds }
    expect scan.phase() == :waiting and scan.stops() == 0

    expect take_row_into(edit scan, edit picture)
    expect scan.advance() succeeds
    expect scan.phase() == :running
    expect picture + take_rest(edit scan) == whole
    scan.cancel()
  }
}

// Takes no row, is held or late after 402 captures, and resumes. Returns once the scan is parked,
// or has had time to be.
fn resume_unread(edit scan: Scan, event: Event, edit scanner: Simulator) {
  with Device = edit scanner {
    while Device.captures < 402 { expect scan.advance() succeeds }
    if event == :hold {
      hold_until_held(edit scan)
    } else {
      Device.pause(20ms)
      expect scan.advance() fails :late
    }

    scan.resume()
    while scan.phase() != :parked and Device.elapsed < 1m { expect scan.advance() succeeds }
  }
}

test "a resumed scan doesn't wait for room if all of its rows fit" {
  whole = undisturbed_preview()
  (buffer_rows, event) = (each(2000, 709, 708), each(Event.hold, :go_away))
  var scanner = Simulator(confetti), picture: Picture = []
  settings = Settings { dpi: 500, buffer_rows }
  var scan = with Device = edit scanner { Scan.start(calibration_for(slide_scanner), settings) }
  resume_unread(edit scan, event, edit scanner)
  with Device = edit scanner {
    if buffer_rows == 708 {
      expect scan.phase() == :waiting and take_row_into(edit scan, edit picture)
      while scan.phase() != :parked and Device.elapsed < 2m { expect scan.advance() succeeds }
    }

    expect scan.phase() == :parked and scan.stops() == 0
    expect picture + take_rest(edit scan) == whole and Device.violations == []
    scan.cancel()
  }
}

test "a scan that's at rest is held at once, unless it's parked" {
  with Device = Simulator(confetti, small_scanner) {
    with_scan(calibrate(), Settings {}, scan => {
      scan.hold()
      expect scan.phase() == :held
      scan.resume()
      expect finish(edit scan) == scan_confetti()
      scan.hold()
      expect scan.is_done()
      scan.resume()
      expect scan.is_done()
    })
  }
}

test "a resume may be needless, come before the carriage rests, or clear both a hold and a fault" {
  whole = undisturbed_slide()
  with Device = Simulator(confetti) {
    var scan = Scan.start(calibration_for(slide_scanner)), picture = take_rows(edit scan, 100)
    scan.resume()
    expect scan.phase() == :running

    picture += take_rows(edit scan, 100)
    scan.hold()
    for _ in 0..10 { expect scan.advance() succeeds }
    expect scan.phase() == :braking
    scan.resume()

    picture += take_rows(edit scan, 100)
    scan.hold()
    Device.pause(20ms)
    expect scan.advance() fails :late
    scan.resume()

    expect picture + take_rest(edit scan) == whole
    expect Device.captures == 5686 and scan.stops() == 0 and Device.violations == []
    scan.cancel()
  }
}

type Event = hold | resume | go_away | fail_next_capture | stop_reading | read_again

// Has each event happen after its number of turns, and then resumes, and finishes or cancels. It
// checks the rules of holds and faults at every turn, by what the simulator saw.
fn scan_through(
  events: [(Wait, Event)],
  sheet: Datasheet,
  quirks: Quirks,
  cancels: Bool = false,
) -> Picture {
  with Device = Simulator(confetti, sheet, quirks) {
    var scan = Scan.start(calibration_for(sheet), Settings { buffer_rows: 2 })
    var picture: Picture = []
    var is_reading = true, is_on_hold = false, passes_owed = 0
    for (wait, event) in events {
      for _ in 0..wait {
        (phase, steps, captures) = (scan.phase(), Device.steps, Device.captures)
        (position, speed) = (Device.position, Device.speed)
        scan.advance() catch fault {
          expect Device.speed == 0
          if fault is :late | :jammed | :home_not_found { passes_owed = 2 }
        }

        if is_on_hold or passes_owed > 0 { expect Device.captures == captures }
        if is_on_hold { expect Device.speed < speed or Device.steps == steps }
        if phase is :held | :failed(_) { expect scan.phase() == phase and Device.steps == steps }
        if scan.phase() == :held { expect is_on_hold and Device.speed == 0 }
        if position == -1 and Device.position == 0 and Device.speed > 0 { passes_owed -= 1 }
        expect passes_owed > 0 or Device.position >= 0
        if is_reading { _ = take_row_into(edit scan, edit picture) }
      }

      match event {
        :hold => {
          scan.hold()
          is_on_hold = true
        }
        :resume => {
          scan.resume()
          is_on_hold = false
        }
        :go_away => Device.pause(1s)
        :fail_next_capture => Device.capture.answer_next(Fault.sensor_failed)
        :stop_reading => is_reading = false
        :read_again => is_reading = true
      }
    }

    scan.resume()
    while not (cancels or scan.is_done()) {
      scan.advance() catch _ { scan.resume() }
      _ = take_row_into(edit scan, edit picture)
    }

    // A pause or the jam may still be to come, and a cancel can't be resumed.
    var is_home = true
    scan.cancel() catch fault {
      // A jam that slips it onto the switch can look like a false reading at the end of the rail.
      is_at_end = Device.position == -sheet.motor.behind_home
      cause = if fault == :home_not_found and is_at_end { Fault.jammed } else { fault }
      expect cancels and cause is :late | :jammed and Device.step failed cause
      is_home = false
    }

    if is_home { expect 0 <= Device.position <= sheet.motor.slack }
    if not cancels {
      expect Device.captures == sheet.film_lines + 2 * sheet.row_gap
    }

    expect Device.speed == 0 and Device.violations == []
    picture
  }
}

test "on any scanner, no mix of holds, faults, slips and resumes changes the picture" (
  design: Design,
  events: List<(Medium, Event)>,
  slip: Medium,
  jam_at: Wait,
  cancels: Bool,
) {
  sheet = design.sheet()
  whole = scan_confetti(sheet: sheet)
  slack = max(design.slack - design.tightness, 0)
  quirks = Quirks {
    slack,
    slip: each(
      -design.max_slip,
      design.max_slip,
      slip % (2 * design.max_slip + 1) - design.max_slip,
    ),
    defect: :jam(homing_steps(slack) + jam_at),
  }

  picture = scan_through(events.map(((wait, event)) => (Wait(wait), event)), sheet, quirks, cancels)
  expect picture == if cancels { whole[..picture.size] } else { whole[..] }
}

test "a jam that slips the carriage onto the switch starts both passes over" {
  motor = Motor { ..small_scanner.motor, behind_home: 1 }
  sheet = Datasheet { ..small_scanner, motor, film_lines: 4 }
  events: List<(Wait, Event)> = [(1, :go_away), (1, :resume), (40, :resume), (400, :resume)]
  quirks = Quirks { slip: -10, defect: :jam(homing_steps() + 5) }
  expect scan_through(events, sheet, quirks) == scan_confetti(sheet: sheet)
  expect scan_through(events[..2], sheet, quirks, cancels: true) == []
}

test "a scan can be held or be late at any turn, even while it's finding home" {
  sheet = Datasheet { ..small_scanner, film_lines: 4 }
  whole = scan_confetti(sheet: sheet)
  quirks = Quirks { slip: each(-10, 10) }
  start: List<(Wait, Event)> = each([], [(0, :stop_reading)], [(60, :go_away), (1, :resume)])
  event = each(Event.hold, :go_away)
  for turn in 0..400 {
    expect scan_through(start + [(turn, event), (12, :resume), (400, :read_again)], sheet, quirks)
      == whole
  }
}
