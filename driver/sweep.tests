import ../device { Datasheet }
import ../simulator { Quirks, Simulator }
import ../tests/fixtures { confetti, small_scanner }

type Slack = Int where 0 <= it <= 12
type Pitch = Int where 1 <= it <= 8

// Runs a sweep to its end, and returns where the carriage really was at each capture. Each item of
// `spells` says how much room the buffer has, and for how long. After those it has plenty.
fn Sweep.finish(edit self, edit scanner: Simulator, spells: [(Room, u8)] = []) -> List<Int> {
  rooms = spells.flat_map(((room, length)) => List.filled(length, room))
  var positions = List<Int>(), turn = 0
  while @phase != :parked {
    is_captured = with Device = edit scanner { @advance(rooms.get(turn) else :plenty) }
    if is_captured { positions.push(scanner.position) }
    turn += 1
  }

  expect scanner.violations == [] and scanner.speed == 0
  positions
}

test "lines are evenly spaced, whenever the buffer fills" (
  spells: List<(Room, u8)>,
  slack: Slack,
  pitch: Pitch,
) {
  var scanner = Simulator(confetti, small_scanner, Quirks { slack })
  var sweep = with Device = edit scanner { Sweep.start(small_scanner.motor, 50, pitch, 40) }
  expect sweep.finish(edit scanner, spells) == List.filled_by(40, line => 50 + line * pitch)
}

test "a full buffer backs the carriage up, and it waits there for plenty of room" {
  with Device = Simulator(confetti, small_scanner) {
    var sweep = Sweep.start(small_scanner.motor, 100, 2, 10)
    while not sweep.advance(:plenty) {}
    var furthest = 0
    for _ in 0..100 {
      expect not sweep.advance(:full)
      furthest = max(furthest, Device.position)
    }

    // It misses the line at 102, brakes for 8 steps, and reverses for 24, of which 12 are slack.
    expect furthest == 110 and sweep.carriage.position == 86 and Device.position == 98
    since = Device.elapsed
    for _ in 0..100 { expect not sweep.advance(:little) }

    // Each turn rests for a moment, so that a caller's loop doesn't spin.
    expect sweep.phase == :waiting and Device.elapsed - since == 200ms
    while not sweep.advance(:plenty) {}
    expect Device.position == 102 and Device.speed == 1000
  }
}

test "stops slow a sweep by how many lines apart they are" {
  (apart, level) = each((100, 5), (101, 9))
  motor = Motor { ..small_scanner.motor, travel: 1000 }
  with Device = Simulator(confetti, Datasheet { ..small_scanner, motor }) {
    var sweep = Sweep.start(motor, 50, 2, 400)
    for stop in 1..=3 {
      while sweep.captured < stop * apart { _ = sweep.advance(:plenty) }
      while sweep.phase != :waiting { expect not sweep.advance(:full) }
    }

    expect sweep.pace.stops == 3 and sweep.pace.level == level
  }
}

test "a sweep that speeds up waits for plenty of room, and can still brake at the end of the rail" {
  var scanner = Simulator(confetti, small_scanner)
  var sweep = with Device = edit scanner { Sweep.start(small_scanner.motor, 192, 1, 201) }
  with Device = edit scanner {
    for _ in 0..3 {
      while sweep.phase != :running { expect not sweep.advance(:plenty) }
      while sweep.phase != :waiting { expect not sweep.advance(:full) }
    }

    while sweep.captured < 200 { _ = sweep.advance(:plenty) }
    expect Device.speed == 721
    for _ in 0..100 { expect not sweep.advance(:little) }
    expect sweep.phase == :waiting and sweep.pace.level == 9 and sweep.pace.stops == 3
  }

  expect sweep.finish(edit scanner) == [392]
}

test "a sweep may use the whole rail, and no more" {
  var scanner = Simulator(confetti, small_scanner)
  var sweep = with Device = edit scanner {
    expect Sweep.start(small_scanner.motor, 15, 1, 1) fails :rail_too_short
    expect Sweep.start(small_scanner.motor, 16, 377, 2) fails :rail_too_short
    expect Device.steps == 0
    Sweep.start(small_scanner.motor, 16, 376, 2)
  }

  expect sweep.finish(edit scanner) == [16, 392]
}
