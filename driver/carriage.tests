import ../simulator { Quirks, Simulator }
import ../tests/fixtures { confetti, small_scanner }

type Mark = Int where 0 <= it <= 400
type Slack = Int where 0 <= it <= 12

fn scanner_with(quirks: Quirks) -> Simulator { Simulator(confetti, small_scanner, quirks) }

test "a move ramps up and down again" with Device = scanner_with(Quirks {}) {
  var carriage = Carriage.home(small_scanner.motor), speeds = List<Int>()
  while not carriage.rests_at(6) {
    carriage.step_toward(6)
    speeds.push(Device.speed)
  }

  expect speeds == [200, 400, 529, 529, 400, 200, 0]
}

test "changing the mark in mid-move never strains the motor" (moves: List<(Mark, u8)>, last: Mark) {
  with Device = scanner_with(Quirks {}) {
    var carriage = Carriage.home(small_scanner.motor)
    for (mark, steps) in moves {
      for _ in 0..steps { carriage.step_toward(mark) }
    }

    carriage.move_to(last)
    expect Device.violations == []
  }
}

test "after reversing, the run-up is just long enough" (slack: Slack) {
  level = each(1, 5, 9)
  with Device = scanner_with(Quirks { slack }) {
    var carriage = Carriage.home(small_scanner.motor)
    carriage.move_to(200)
    carriage.move_to(100)
    for _ in 0..run_up(carriage.motor, level) {
      expect not carriage.is_steady()
      carriage.run_forward(level)
    }

    Device.capture()
    expect carriage.is_steady() and carriage.position == Device.position
    expect Device.violations == []
  }
}
