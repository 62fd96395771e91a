// Holds, faults, slips and resumes, in any order and at any turn.

import filmscan { Scan, Settings }
import filmscan/device { Datasheet, Device, Fault, Motor }
import filmscan/simulator { Quirks, Simulator }
import ./fixtures { confetti, small_scanner }
import ./helpers { Picture, Wait, calibration_for, homing_steps, scan_confetti, take_row_into }
import ./random_scanner { Design, Medium }

type Event = hold | resume | go_away | fail_next_capture | stop_reading | read_again

// Has each event happen after its number of turns, and then resumes, and finishes or cancels. It
// checks the rules of holds and faults at every turn, by what the simulator saw.
fn scan_through(
  events: [(Wait, Event)],
  sheet: Datasheet,
  quirks: Quirks,
  cancels: Bool = false,
) -> Picture {
  with Device = Simulator(confetti, sheet, quirks) {
    var scan = Scan.start(calibration_for(sheet), Settings { buffer_rows: 2 })
    var picture: Picture = []
    var is_reading = true, is_on_hold = false, passes_owed = 0
    for (wait, event) in events {
      for _ in 0..wait {
        (phase, steps, captures) = (scan.phase(), Device.steps, Device.captures)
        (position, speed) = (Device.position, Device.speed)
        scan.advance() catch fault {
          expect Device.speed == 0
          if fault is :late | :jammed | :home_not_found { passes_owed = 2 }
        }

        if is_on_hold or passes_owed > 0 { expect Device.captures == captures }
        if is_on_hold { expect Device.speed < speed or Device.steps == steps }
        if phase is :held | :failed(_) { expect scan.phase() == phase and Device.steps == steps }
        if scan.phase() == :held { expect is_on_hold and Device.speed == 0 }
        if position == -1 and Device.position == 0 and Device.speed > 0 { passes_owed -= 1 }
        expect passes_owed > 0 or Device.position >= 0
        if is_reading { _ = take_row_into(edit scan, edit picture) }
      }

      match event {
        :hold => {
          scan.hold()
          is_on_hold = true
        }
        :resume => {
          scan.resume()
          is_on_hold = false
        }
        :go_away => Device.pause(1s)
        :fail_next_capture => Device.capture.answer_next(Fault.sensor_failed)
        :stop_reading => is_reading = false
        :read_again => is_reading = true
      }
    }

    scan.resume()
    while not (cancels or scan.is_done()) {
      scan.advance() catch _ { scan.resume() }
      _ = take_row_into(edit scan, edit picture)
    }

    // A pause or the jam may still be to come, and a cancel can't be resumed.
    var is_home = true
    scan.cancel() catch fault {
      // A jam that slips it onto the switch can look like a false reading at the end of the rail.
      is_at_end = Device.position == -sheet.motor.behind_home
      cause = if fault == :home_not_found and is_at_end { Fault.jammed } else { fault }
      expect cancels and cause is :late | :jammed and Device.step failed cause
      is_home = false
    }

    if is_home { expect 0 <= Device.position <= sheet.motor.slack }
    if not cancels {
      expect Device.captures == sheet.film_lines + 2 * sheet.row_gap
    }

    expect Device.speed == 0 and Device.violations == []
    picture
  }
}

test "on any scanner, no mix of holds, faults, slips and resumes changes the picture" (
  design: Design,
  events: List<(Medium, Event)>,
  slip: Medium,
  jam_at: Wait,
  cancels: Bool,
) {
  sheet = design.sheet()
  whole = scan_confetti(sheet: sheet)
  slack = max(design.slack - design.tightness, 0)
  quirks = Quirks {
    slack,
    slip: each(
      -design.max_slip,
      design.max_slip,
      slip % (2 * design.max_slip + 1) - design.max_slip,
    ),
    defect: :jam(homing_steps(slack) + jam_at),
  }

  picture = scan_through(events.map(((wait, event)) => (Wait(wait), event)), sheet, quirks, cancels)
  expect picture == if cancels { whole[..picture.size] } else { whole[..] }
}

test "a jam that slips the carriage onto the switch starts both passes over" {
  motor = Motor { ..small_scanner.motor, behind_home: 1 }
  sheet = Datasheet { ..small_scanner, motor, film_lines: 4 }
  events: List<(Wait, Event)> = [(1, :go_away), (1, :resume), (40, :resume), (400, :resume)]
  quirks = Quirks { slip: -10, defect: :jam(homing_steps() + 5) }
  expect scan_through(events, sheet, quirks) == scan_confetti(sheet: sheet)
  expect scan_through(events[..2], sheet, quirks, cancels: true) == []
}

test "a scan can be held or be late at any turn, even while it's finding home" {
  sheet = Datasheet { ..small_scanner, film_lines: 4 }
  whole = scan_confetti(sheet: sheet)
  quirks = Quirks { slip: each(-10, 10) }
  start: List<(Wait, Event)> = each([], [(0, :stop_reading)], [(60, :go_away), (1, :resume)])
  event = each(Event.hold, :go_away)
  for turn in 0..400 {
    expect scan_through(start + [(turn, event), (12, :resume), (400, :read_again)], sheet, quirks)
      == whole
  }
}
