import ./tests/fixtures { confetti, small_scanner }

fn Simulator.creep(edit self, direction: Direction, steps: Int) {
  @rest()
  for _ in 0..steps { @step(direction, 200) }
}

fn readings_at(position: Int, color: Color, quirks: Quirks = Quirks {}) -> List<u16> {
  var scanner = Simulator(confetti, small_scanner, quirks), readings = List.filled(6, u16(0))
  scanner.creep(:forward, position)
  scanner.capture()
  scanner.read_out(color, edit readings)
  readings
}

test "the carriage doesn't follow the motor until the slack is taken up" {
  var scanner = Simulator(confetti, small_scanner, Quirks { starts_at: 50 })
  scanner.creep(:backward, 15)
  expect scanner.position == 47
  scanner.creep(:forward, 12)
  expect scanner.position == 47
  scanner.creep(:forward, 3)
  expect scanner.position == 50
}

test "each color reaches the white strip four lines after the one before" {
  (color, position) = each((Color.red, 60), (Color.green, 68), (Color.blue, 76))
  expect readings_at(position - 1, color).all(reading => reading < 25_000)
  expect readings_at(position, color).all(reading => reading > 30_000)
}

test "cells differ, and noise stays within its limit" {
  quiet = readings_at(60, :red)
  noisy = readings_at(60, :red, Quirks { noise: 50 })
  expect Set.of(quiet).size == 6 and noisy != quiet
  for x in 0..6 { expect (Int(noisy[x]) - quiet[x]).abs() <= 50 }
}

test "each way to strain the motor is noted" {
  var scanner = Simulator(confetti, small_scanner)
  scanner.creep(:forward, 30)
  scanner.step(:forward, 400)
  expect scanner.violations == []
  scanner.rest()
  scanner.step(:forward, 201)
  scanner.step(:backward, 200)
  scanner.step(:backward, 401)
  scanner.step(:backward, 1001)
  expect scanner.creep(:forward, 400) fails :jammed
  expect scanner.violations == [
    :stopped_too_fast,
    :started_too_fast,
    :reversed_while_turning,
    :speed_changed_too_sharply,
    :too_fast,
    :hit_end_of_rail,
  ]
}

test "a capture is noted if the carriage is still shaking from a change of speed or the slack" {
  var scanner = Simulator(confetti, small_scanner)
  scanner.creep(:forward, 30)
  scanner.capture()
  expect scanner.violations == []
  if each(true, false) {
    for _ in 0..3 { scanner.step(:forward, 300) }
  } else {
    scanner.creep(:backward, 12)
    scanner.creep(:forward, 15)
  }

  scanner.capture()
  expect scanner.violations == [:captured_while_unsteady]
}

test "a step is late by its own speed, and the time away counts toward it" {
  var scanner = Simulator(confetti, small_scanner)
  scanner.pause(1s)
  scanner.step(:forward, 200)
  scanner.pause(2500us)
  scanner.step(:forward, 400)
  expect scanner.elapsed == 1s + 5ms + 2500us

  scanner.pause(2501us)
  expect scanner.step(:forward, 400) fails :late
  expect scanner.steps == 2 and scanner.position == 2 and scanner.speed == 0
  expect scanner.step(:forward, 200) succeeds
}

test "two simulators have the same serial number just when they have the same seed" (
  a: Int,
  b: Int,
) {
  scanner = Simulator(confetti, small_scanner, Quirks { seed: a })
  seed = each(a, b)
  other = Simulator(confetti, small_scanner, Quirks { seed, noise: 9, slack: 1, starts_at: 5 })
  expect (scanner.serial_number() == other.serial_number()) == (a == seed)
}

test "the carriage slips at each jam or late step, as far as the end of the rail" {
  (slip, after_jam, after_late) = each((0, 50, 51), (7, 57, 65), (-30, 20, -2), (200, 250, 400))
  var scanner = Simulator(confetti, small_scanner, Quirks { slip, defect: :jam(50) })
  expect scanner.creep(:forward, 51) fails :jammed
  expect scanner.position == after_jam

  scanner.creep(:forward, 1)
  scanner.pause(1s)
  expect scanner.step(:forward, 200) fails :late
  expect scanner.position == after_late and scanner.violations == []
}

test "neither a sensor failure nor a rest makes the carriage slip" {
  var scanner = Simulator(confetti, small_scanner, Quirks { slip: 7, defect: :sensor_failure(0) })
  scanner.creep(:forward, 50)
  expect scanner.capture() fails :sensor_failed
  scanner.rest()
  expect scanner.position == 50
}
