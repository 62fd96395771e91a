// Slowing down when stops are frequent, and speeding up again once they have ended.

import filmscan { Area, Scan, Settings, calibrate, with_scan }
import filmscan/device { Datasheet, Device, Fault, Motor }
import filmscan/simulator { Quirks, Simulator, slide_scanner }
import ./fixtures { confetti, narrow_scanner }
import ./helpers {
  Picture, Wait, calibration_for, scan_confetti, scan_with, take_row_into, undisturbed_preview,
  worst_error,
}
import ./random_scanner { Design, Medium, Small }

data Pacing { stops: Int, speed: Int }

// Scans 2,000 rows for a computer that takes `time_per_row` over each, by the simulator's clock.
fn scan_for_computer(time_per_row: Duration) -> Pacing {
  with Device = Simulator(confetti, narrow_scanner) {
    area = Area { left: 0, top: 0, width: 1, height: 2000 }
    with_scan(calibrate(), Settings { area }, scan => {
      var picture: Picture = [], ready_at = 0s
      while not scan.is_done() {
        scan.advance()
        if Device.elapsed >= ready_at and take_row_into(edit scan, edit picture) {
          ready_at = Device.elapsed + time_per_row
        }
      }

      expect picture.size == 2000 and worst_error(picture) <= 3 and Device.violations == []
      Pacing { stops: scan.stops(), speed: scan.speed() }
    })
  }
}

test "a computer that keeps up gets top speed and no stops" {
  expect scan_for_computer(2ms) == Pacing { stops: 0, speed: 2000 }
}

test "a whole slide takes just under 24 seconds, homing included" {
  with Device = Simulator(confetti) {
    _ = scan_with(calibration_for(slide_scanner))
    expect Device.steps == 46_680 and Device.captures == 5686 and Device.elapsed == 23_943_142us
    expect Device.position == 24 and Device.violations == []
  }
}

test "a scan slows until the computer keeps up, and tries the next speed less and less often" {
  // This computer can follow 1,000 steps a second, and the speeds are 2,000, 1,428, 1,000 and 721.
  // Six stops get there. It tries 1,428 after 200, 400 and 800 lines, for three more each time.
  expect scan_for_computer(4ms) == Pacing { stops: 15, speed: 1000 }
}

// A computer that lags takes rows only while the scan is waiting.
data Lag { after_row: Int = 0, until_stop: Int }

// It takes each row as soon as it's ready unless it's lagging, and resumes after any hold or fault.
data Computer { lags: List<Lag> = [], holds_after_line: Int? = none, away_after_line: Int? = none }

fn Computer.is_reading(self, scan: Scan) -> Bool {
  scan.phase() is :waiting | :parked
    or not @lags.any(lag => scan.rows_taken() >= lag.after_row and scan.stops() < lag.until_stop)
}

data History {
  picture: Picture = [],
  speeds: List<Int> = [],    // The motor's real speed at each line.
  reported: List<Int> = [],  // What the scan said that its speed was, once it had each line.
  stops: List<Int> = [],     // The line that each stop came after.
  faults: List<Fault> = [],
  fingerprint: u64 = 0,  // A hash of what the simulator did at every turn, but for creeping home.
}

fn Computer.scan(
  self,
  settings: Settings = Settings { dpi: 500 },
  sheet: Datasheet = slide_scanner,
  quirks: Quirks = Quirks {},
) -> History {
  with Device = Simulator(confetti, sheet, quirks) {
    var scan = Scan.start(calibration_for(sheet), settings), history = History {}
    while not scan.is_done() {
      (steps, captures, stops) = (Device.steps, Device.captures, scan.stops())
      (phase, began) = (scan.phase(), Device.elapsed)
      scan.advance() catch fault {
        history.faults.push(fault)
        scan.resume()
        continue
      }

      expect Device.steps <= steps + 1
      if phase != :homing or Device.speed > sheet.motor.start_speed {
        took = Device.elapsed - began
        for figure in [Device.position, Device.speed, Device.captures, took.micros()] {
          history.fingerprint = history.fingerprint *% 1_000_003 +% u64.wrap(figure)
        }
      }

      if scan.stops() != stops { history.stops.push(history.speeds.size) }
      if Device.captures > captures {
        history.speeds.push(Device.speed)
        history.reported.push(scan.speed())
        if history.speeds.size == @holds_after_line { scan.hold() }
        if history.speeds.size == @away_after_line { Device.pause(20ms) }
      }

      if scan.phase() == :held { scan.resume() }
      while @is_reading(scan) and take_row_into(edit scan, edit history.picture) {}
    }

    expect scan.stops() == history.stops.size and scan.speed() == history.reported.last()
    scan.cancel()
    expect Device.violations == []
    history
  }
}

// Lists a speed for each line, from pairs of a speed and the last line that's captured at it.
fn speeds_until(spans: [(Int, Int)]) -> List<Int> {
  var speeds = List<Int>()
  for (speed, line) in spans { speeds.grow_to(line, speed) }
  speeds
}

// The next two fingerprints are recordings. They change with any step, rest or capture of a scan
// that never slows, so only retake them for a change that's meant to move the carriage differently.
test "a scan for a computer that never lags takes exactly the recorded steps" {
  history = Computer {}.scan()
  expect history.speeds == speeds_until([(2000, 711)]) and history.stops == []
  expect history.picture == undisturbed_preview()
  expect history.fingerprint == 7_338_304_881_876_950_825
}

test "a scan that stops, is held and fails, but never slows, takes exactly the recorded steps" {
  computer = Computer {
    lags: [Lag { until_stop: 2 }, Lag { after_row: 450, until_stop: 4 }],
    holds_after_line: 150,
    away_after_line: 218,
  }

  history = computer.scan(quirks: Quirks { slip: -40, defect: :sensor_failure(250) })
  expect history.speeds == speeds_until([(2000, 711)]) and history.stops == [10, 18, 460, 468]
  expect history.faults == [:late, :sensor_failed]
  expect history.fingerprint == 3_901_073_976_634_148_101
}

// Lagging from the start, a scan stops after line 10 and every 8th line from there.
const first_four_stages: List<(Int, Int)> = [(2000, 26), (1428, 50), (1000, 74), (721, 98)]

test "a slowed scan speeds up by one stage every 200 lines, and says so at once" {
  history = Computer { lags: [Lag { until_stop: 12 }] }.scan()
  expect history.speeds
    == speeds_until(first_four_stages + [(529, 298), (721, 498), (1000, 698), (1428, 711)])
  expect history.reported[297 - 1] == 529 and history.reported[298 - 1] == 721
  expect history.stops.size == 12 and history.stops.last() == 98
  expect history.picture == undisturbed_preview()
}

test "stops at the start speed restart the wait, but add no stage to climb" {
  history = Computer { lags: [Lag { until_stop: 21 }] }.scan()
  expect history.speeds == speeds_until(
    first_four_stages + [(529, 122), (346, 146), (200, 370), (346, 570), (529, 711)]
  )
  expect history.stops.size == 21 and history.stops[18 - 1] == 146 and history.stops.last() == 170
  expect history.picture == undisturbed_preview()
}

test "one more stop restarts the wait" {
  history =
    Computer { lags: [Lag { until_stop: 12 }, Lag { after_row: 248, until_stop: 13 }] }.scan()
  expect history.speeds == speeds_until(first_four_stages + [(529, 458), (721, 658), (1000, 711)])
  expect history.stops[11..] == [98, 258] and history.picture == undisturbed_preview()
}

test "a scan that slows after speeding up waits twice as long" {
  history = Computer { lags: [Lag { until_stop: 6 }, Lag { after_row: 258, until_stop: 9 }] }.scan()
  expect history.speeds
    == speeds_until([(2000, 26), (1428, 50), (1000, 250), (1428, 284), (1000, 684), (1428, 711)])
  expect history.stops[5..] == [50, 268, 276, 284] and history.picture == undisturbed_preview()
}

test "holds and faults don't change the wait, even right beside the line that ends it" {
  (holds_after_line, away_after_line, fails_after) =
    each((150, 200, 250), (298, 498, 698), (297, 497, 697))
  computer = Computer { lags: [Lag { until_stop: 12 }], holds_after_line, away_after_line }
  history = computer.scan(quirks: Quirks { slip: -40, defect: :sensor_failure(fails_after) })
  expect history.speeds
    == speeds_until(first_four_stages + [(529, 298), (721, 498), (1000, 698), (1428, 711)])
  expect history.faults == [:late, :sensor_failed]
  expect history.stops.size == 12 and history.picture == undisturbed_preview()
}

test "a scan doesn't speed up after its last line, but does for it" {
  (height, lines, speed) = each((2368, 298, 529), (2369, 299, 721))
  area = Area { left: 0, top: 0, width: slide_scanner.cells, height }
  history = Computer { lags: [Lag { until_stop: 12 }] }.scan(Settings { dpi: 500, area })
  expect history.speeds == speeds_until(first_four_stages + [(529, 298), (speed, lines)])
  expect history.reported.last() == speed and history.stops.size == 12
  expect history.picture == undisturbed_preview()[..lines - 2]
}

// A plain model of the rules for slowing and speeding up. It works out the speed of each line from
// the lines that the stops came after.
fn modeled_speeds(motor: Motor, lines: Int, stops: [Int]) -> List<Int> {
  var top_level = 1
  while modeled_speed(motor, top_level) < motor.top_speed { top_level += 1 }
  var levels: List<Int> = [top_level], speeds = List<Int>()
  var stops_at_speed = List<Int>(), waited = 0, wait = 200, went_up = false
  for line in 1..=lines {
    speeds.push(modeled_speed(motor, levels[levels.size - 1]))
    waited += 1
    if levels.size > 1 and waited == wait {
      _ = levels.pop()
      (stops_at_speed, waited, went_up) = ([], 0, true)
    }

    if not stops.has(line) { continue }
    stops_at_speed.push(line)
    waited = 0
    level = levels[levels.size - 1]
    if stops_at_speed.count(stop => line - stop <= 200) >= 3
        and modeled_speed(motor, level) > motor.start_speed {
      levels.push((level + 1) / 2)
      if went_up { wait *= 2 }
      (stops_at_speed, went_up) = ([], false)
    }
  }

  speeds
}

// The speed at a level of the ramp, from v² = u² + 2as. The driver's own ramp is private to it.
fn modeled_speed(motor: Motor, level: Int) -> Int {
  min((motor.start_speed.pow(2) + 2 * motor.acceleration * (level - 1)).isqrt(), motor.top_speed)
}

test "on any scanner and at any resolution, each line has the speed that the model gives" (
  design: Design,
  first_stops: Medium,
  relapses: [(Wait, Small); 3],
  spare_rows: Small,
  hold_at: Wait,
  away_at: Wait,
  failure_at: Wait,
) {
  stride = design.stride + 1
  sheet = design.sheet(film_lines: 1000 * stride)
  settings = Settings { dpi: 1200 / stride, buffer_rows: 1 + spare_rows }
  var lag = Lag { until_stop: 3 + first_stops }, lags: List<Lag> = [lag]
  for (rows, stops) in relapses {
    lag = Lag { after_row: lag.after_row + 200 + rows, until_stop: lag.until_stop + 1 + stops }
    lags.push(lag)
  }

  quirks = Quirks {
    slack: max(design.slack - design.tightness, 0),
    slip: -design.max_slip,
    defect: :sensor_failure(failure_at),
  }

  computer = Computer { lags, holds_after_line: hold_at, away_after_line: away_at }
  history = computer.scan(settings, sheet, quirks)
  expect history.speeds == modeled_speeds(sheet.motor, 1000 + 2 * design.gap, history.stops)
  expect history.picture == scan_confetti(settings, sheet: sheet)
}
