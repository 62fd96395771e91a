fn levels_after(start: Level, stops: [Size]) -> List<Int> {
  var pace = Pace(start), levels = List<Int>()
  for line in stops {
    pace.note_stop(line)
    levels.push(pace.level)
  }

  expect pace.stops == stops.size
  levels
}

test "the third stop within 200 lines slows the scan" {
  expect levels_after(50, [10, 11, 210]) == [50, 50, 25]
  expect levels_after(50, [10, 11, 211, 212, 213]) == [50, 50, 50, 50, 25]
}

test "stops at an earlier speed don't count against the new one" {
  expect levels_after(50, [1, 2, 3, 4, 5, 6]) == [50, 50, 25, 25, 25, 13]
}

test "the start speed is the slowest" { expect levels_after(1, [1, 2, 3]) == [1, 1, 1] }
