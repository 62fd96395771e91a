import ../fixtures { confetti, small_scanner }
import ../simulator { Quirks, Simulator }

type Mark = Int where 0 <= it <= 400
type Slack = Int where 0 <= it <= 12

fn scanner_with(quirks: Quirks) -> Simulator { Simulator(confetti, small_scanner, quirks) }

test "home is the same place from any start, with any slack" {
  with Device = scanner_with(Quirks { starts_at: each(0, 1, 400), slack: each(0, 5, 12) }) {
    expect Carriage.home(small_scanner.motor).rests_at(0)
    expect Device.position == 0 and Device.speed == 0 and Device.violations == []
  }
}

test "homing gives up if the switch is stuck" {
  with Device = scanner_with(Quirks { defect: :stuck_home_switch(each(true, false)) }) {
    expect Carriage.home(small_scanner.motor) fails :jammed
  }

  // Gears that never engage leave the motor free to turn forever.
  with Device = scanner_with(Quirks { slack: 1000 }) {
    expect Carriage.home(small_scanner.motor) fails :home_not_found
    expect Device.speed == 0 and Device.steps == 400 + 12 + 1
  }
}

test "homing stops a motor that was left turning before it reverses" {
  with Device = scanner_with(Quirks {}) {
    Device.step(:forward, 200)
    expect Carriage.home(small_scanner.motor).rests_at(0) and Device.violations == []
  }
}

test "a move ramps up and down again" with Device = scanner_with(Quirks {}) {
  var carriage = Carriage.home(small_scanner.motor), speeds = List<Int>()
  while not carriage.rests_at(6) {
    carriage.step_toward(6)
    speeds.push(Device.speed)
  }

  expect speeds == [200, 400, 529, 529, 400, 200, 0]
}

test "changing the mark in mid-move never strains the motor" (moves: List<(Mark, u8)>, last: Mark) {
  with Device = scanner_with(Quirks {}) {
    var carriage = Carriage.home(small_scanner.motor)
    for (mark, steps) in moves {
      for _ in 0..steps { carriage.step_toward(mark) }
    }

    carriage.move_to(last)
    expect Device.violations == []
  }
}

test "after reversing, the run-up is just long enough" (slack: Slack) {
  level = each(1, 5, 9)
  with Device = scanner_with(Quirks { slack }) {
    var carriage = Carriage.home(small_scanner.motor)
    carriage.move_to(200)
    carriage.move_to(100)
    for _ in 0..run_up(carriage.motor, level) {
      expect not carriage.is_steady()
      carriage.run_forward(level)
    }

    Device.capture()
    expect carriage.is_steady() and carriage.position == Device.position
    expect Device.violations == []
  }
}
