import ../tests/fixtures { small_scanner }

// A pace for a motor whose ramp has this many levels.
fn pace_from(top_level: Level, acceleration: Int = 40_000) -> Pace {
  motor = Motor { ..small_scanner.motor, top_speed: 1_000_000, acceleration }
  Pace(Motor { ..motor, top_speed: ramp.speed_at(motor, top_level) })
}

fn levels_after(start: Level, stops: [Size]) -> List<Int> {
  var pace = pace_from(start), levels = List<Int>()
  for line in stops {
    pace.note_stop(line)
    levels.push(pace.level)
  }

  expect pace.stops == stops.size
  levels
}

test "the third stop within 200 lines slows the scan" {
  expect levels_after(50, [10, 11, 210]) == [50, 50, 25]
  expect levels_after(50, [10, 11, 211, 212, 213]) == [50, 50, 50, 50, 25]
}

test "stops at an earlier speed don't count against the new one" {
  expect levels_after(50, [1, 2, 3, 4, 5, 6]) == [50, 50, 25, 25, 25, 13]
}

test "the start speed is the slowest" { expect levels_after(1, [1, 2, 3]) == [1, 1, 1] }

fn Pace.stop_at(edit self, line: Size, times: Size) {
  for _ in 0..times { @note_stop(line) }
}

// Captures the lines after `from`, up to `to`, and returns the line and level of each speeding up.
fn Pace.climb(edit self, from: Size, to: Size) -> List<(Int, Int)> {
  var rises = List<(Int, Int)>()
  for line in from + 1..=to {
    if @speed_up_if_due(line) { rises.push((line, @level)) }
  }

  rises
}

test "a scan climbs back through the levels that it came down by, and no higher" {
  var pace = pace_from(51)
  pace.stop_at(10, times: each(18, 30))
  expect pace.climb(10, 5000) == [(210, 2), (410, 4), (610, 7), (810, 13), (1010, 26), (1210, 51)]
}

test "the wait doubles for good at each slowing that follows a speeding up, and at no other" {
  var pace = pace_from(51)
  pace.stop_at(0, times: 3)
  expect pace.climb(0, 1000) == [(200, 51)]
  pace.stop_at(1000, times: 6)
  expect pace.climb(1000, 2000) == [(1400, 26), (1800, 51)]
  pace.stop_at(2000, times: 3)
  expect pace.climb(2000, 5000) == [(2800, 51)]
}

test "stops before speeding up don't count against the new speed" {
  var pace = pace_from(51)
  pace.stop_at(0, times: 5)
  expect pace.climb(0, 200) == [(200, 51)]
  pace.stop_at(200, times: 2)
  expect pace.level == 51 and pace.stops == 7
}

test "frequent stops at the start speed aren't a slowing, even above the ramp's first level" {
  // Levels 1 to 3 all run at 200, level 4 at 201, and level 8 at 203.
  var pace = pace_from(8, acceleration: 100)
  pace.stop_at(0, times: 30)
  expect pace.climb(0, 1000) == [(200, 4), (400, 8)]
}
