import ../tests/fixtures { small_scanner }

test "the ramp climbs from the start speed to the top speed" {
  motor = small_scanner.motor
  speeds = List.filled_by(top_level(motor), below => Int(speed_at(motor, below + 1)))
  expect speeds == [200, 400, 529, 632, 721, 800, 871, 938, 1000]
}

test "every motor reaches its top speed at the top level, and no sooner" (motor: Motor) {
  top = top_level(motor)
  expect speed_at(motor, 1) == motor.start_speed
  expect speed_at(motor, top) == motor.top_speed
  if top > 1 { expect speed_at(motor, top - 1) < motor.top_speed }
}

test "a gentle ramp has several levels at the start speed" {
  motor = Motor { ..small_scanner.motor, acceleration: 100 }
  expect last_start_level(motor) == 3 and speed_at(motor, 3) == 200 and speed_at(motor, 4) == 201
  expect last_start_level(small_scanner.motor) == 1
}
