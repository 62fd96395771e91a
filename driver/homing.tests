import ../device { Datasheet }
import ../simulator { Defect, Quirks, Simulator, slide_scanner }
import ../tests/fixtures { Flicker, confetti, narrow_scanner, small_scanner }

test "home is the same place from any start, with any slack" {
  with Device = scanner_with(Quirks { starts_at: each(0, 1, 400), slack: each(0, 5, 12) }) {
    expect Carriage.home(small_scanner.motor).rests_at(0)
    expect Device.position == 0 and Device.speed == 0 and Device.violations == []
  }
}

test "the slide scanner finds home from either end of its rail" {
  with Device = Simulator(confetti, quirks: Quirks { starts_at: each(0, 23_400) }) {
    // With the gears' slack and the 2 steps behind home, this is as far back as it can be left.
    if Device.position == 0 {
      for _ in 0..24 + 2 { Device.step(:backward, 200) }
    }

    expect Carriage.home(slide_scanner.motor).rests_at(0)
    expect Device.position == 0 and Device.violations == []
  }
}

test "the second pass adds a quarter of a second to homing on the slide scanner" {
  with Device = Simulator(confetti, quirks: Quirks { starts_at: 24 }) {
    expect Carriage.home(slide_scanner.motor) succeeds
    expect Device.steps == 74 + 50 and Device.elapsed == 376ms + 254ms
  }
}

test "homing stops a motor that was left turning before it reverses" {
  with Device = scanner_with(Quirks {}) {
    Device.step(:forward, 200)
    expect Carriage.home(small_scanner.motor).rests_at(0) and Device.violations == []
  }
}

test "homing takes a step at most in each move, and braking doesn't renew its limits" {
  is_stuck = each(false, true)
  defect: Defect? = if is_stuck { :stuck_home_switch(true) } else { none }
  with Device = scanner_with(Quirks { starts_at: 30, defect }) {
    motor = small_scanner.motor
    var carriage = Carriage { motor, position: 0, level: 0, direction: :forward, homing: :settling }
    for _ in 0..100 {
      steps = Device.steps
      carriage.seek_home() catch :home_not_found { break }
      carriage.brake()
      expect Device.steps <= steps + 1
    }

    expect carriage.is_lost() == is_stuck and Device.violations == []
    expect Device.position == if is_stuck { 30 + 2 + 12 + 1 } else { 0 }
  }
}

test "after slips, it goes at speed as far as is safe, and creeps only the rest" {
  (slip, slips, slack) = (each(-10, 0, 10), each(1, 3), each(0, 12))
  with Device = scanner_with(Quirks { slip, slack }) {
    var carriage = Carriage.home(small_scanner.motor)
    carriage.move_to(300)
    for _ in 0..slips {
      while Device.speed < 400 {
        if carriage.is_lost() { carriage.seek_home() } else { carriage.step_toward(400) }
      }

      Device.pause(1s)
      expect carriage.brake() fails :late
    }

    var slowed_at = 400
    while carriage.is_lost() {
      carriage.seek_home()
      if Device.speed > 200 { slowed_at = Device.position }
    }

    // After the worst slips, with tight gears, the last step of braking ends exactly at home.
    expect slowed_at == 1 + slack + slips * (10 + slip)
    expect carriage.rests_at(0) and Device.position == 0 and Device.violations == []
  }
}

test "homing gives up if the switch is stuck" {
  with Device = scanner_with(Quirks { defect: :stuck_home_switch(true) }) {
    expect Carriage.home(small_scanner.motor) fails :home_not_found
    expect Device.steps == 2 + 12 + 1
  }

  with Device = scanner_with(Quirks { defect: :stuck_home_switch(false) }) {
    expect Carriage.home(small_scanner.motor) fails :jammed
  }

  // Gears that never engage leave the motor free to turn forever.
  with Device = scanner_with(Quirks { slack: 1000 }) {
    expect Carriage.home(small_scanner.motor) fails :home_not_found
    expect Device.speed == 0 and Device.steps == 400 + 12 + 1
  }
}

type Overrun = Int where 1 <= it <= 5

test "homing only touches the end of the rail if the switch gives it no way to know" (
  left_at: Mark,
  backed: Slack,
  slack: Slack,
  behind_home: Overrun,
) {
  motor = Motor { ..small_scanner.motor, behind_home }
  stuck_at: Bool? = each(none, true, false)
  starts_at = each(left_at, left_at % 3, 400 - left_at % 20)
  defect = stuck_at.map(is_pressed => Defect.stuck_home_switch(is_pressed))
  quirks = Quirks { starts_at, slack, defect }
  with Device = Simulator(confetti, Datasheet { ..small_scanner, motor }, quirks) {
    // It may have been left going backward, as far as the very end of the rail.
    for _ in 0..2 * backed {
      if Device.position > -behind_home { Device.step(:backward, 200) }
    }

    is_near_end = motor.travel - Device.position < behind_home + motor.slack + 1
    if stuck_at is none {
      expect Carriage.home(motor) succeeds
      expect Device.position == 0 and Device.violations == []
    } else if stuck_at == true and not is_near_end {
      expect Carriage.home(motor) fails :home_not_found
      expect Device.violations == []
    } else {
      expect Carriage.home(motor) fails _
      expect Device.violations.all(violation => violation == :hit_end_of_rail)
    }

    expect Device.speed == 0
  }
}

type Slip = Int where -10 <= it <= 10

// Finds home for a carriage that has slipped, or else for the first time.
fn search(slipped: Carriage?) fails Fault {
  var carriage = copy slipped else Carriage.home(Device.datasheet().motor)
  carriage.go_home()
}

// Expects a search to find the true home or give up, whichever step the switch is wrong after.
fn expect_no_false_home(scanner: Simulator, slipped: Carriage? = none) {
  steps = with Device = copy scanner {
    search(slipped)
    Device.steps - scanner.steps
  }

  for after_steps in 0..=steps {
    with Device = copy scanner {
      var fault: Fault? = none
      with Device = (Flicker { after_steps }) {
        search(slipped) catch given { fault = given }
      }

      expect Device.speed == 0
      if fault is none {
        expect Device.position == 0 and Device.violations == []

        // The gears have to be engaged too, or every count would be off by their play.
        Device.step(:forward, 200)
        expect Device.position == 1
      } else if Device.violations == [] {
        expect fault == :home_not_found
      } else {
        // One that met the back of the rail, and slipped off the switch, can't be told from a jam.
        has_slipped_off =
          Device.step.calls.last()?.args.direction == :backward and Device.position >= 0
        expect fault == if has_slipped_off { Fault.jammed } else { Fault.home_not_found }
        expect Device.violations == [:hit_end_of_rail]
        expect Device.step.calls.last()?.args.speed == 200
      }
    }
  }
}

test "no false reading of the switch gives a false home, wherever the carriage was left" (
  left_at: Slack,
  backed: Slack,
  slack: Slack,
  behind_home: Overrun,
) {
  motor = Motor { ..small_scanner.motor, behind_home, travel: 12 }
  quirks = Quirks { starts_at: left_at, slack }
  var scanner = Simulator(confetti, Datasheet { ..small_scanner, motor }, quirks)
  with Device = edit scanner {
    for _ in 0..2 * backed {
      if Device.position > -behind_home { Device.step(:backward, 200) }
    }
  }

  expect_no_false_home(scanner)
}

test "no false reading of the switch gives a false home, however the carriage has slipped" (
  late_at: Slack,
  is_backward: Bool,
  slip: Slip,
  slack: Slack,
  behind_home: Overrun,
) {
  motor = Motor { ..small_scanner.motor, behind_home }
  var scanner = Simulator(confetti, Datasheet { ..small_scanner, motor }, Quirks { slip, slack })
  slipped = with Device = edit scanner {
    var carriage = Carriage.home(motor)
    if is_backward { carriage.move_to(50) }
    while carriage.position != 1 + 3 * late_at {
      carriage.step_toward(if is_backward { 0 } else { 50 })
    }

    Device.pause(1s)
    expect carriage.move_to(if is_backward { 0 } else { 50 }) fails :late
    carriage
  }

  expect_no_false_home(scanner, slipped)
}

test "a jam in homing is called one, unless a false reading at the end of the rail looks the same" {
  (after_steps, slip) = (each(0..124), each(-40, 0, 40))
  quirks = Quirks { starts_at: 24, slip, defect: :jam(after_steps) }
  with Device = Simulator(confetti, narrow_scanner, quirks) {
    if after_steps == 0 and slip == -40 {
      expect Carriage.home(slide_scanner.motor) fails :home_not_found
    } else {
      expect Carriage.home(slide_scanner.motor) fails :jammed
    }
  }
}
