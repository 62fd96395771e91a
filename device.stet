// The hardware, as the driver sees it. To drive a real scanner, provide the `Device` port.

pub module

// The sensor has a row of cells for each color. Going forward, they pass a place in this order.
pub type Color = red | green | blue

pub type Direction = forward | backward

// A datasheet's figures fit in 24 bits, so that no product of two of them can overflow.
pub type Figure = Int where 0 <= it < 1 << 24
pub type PositiveFigure = Int where 1 <= it < 1 << 24

// What the motor and its gears can do. Distances are in motor steps, and times are in seconds.
pub data Motor {
  start_speed: PositiveFigure,  // The fastest that it can start at, or stop from.
  top_speed: PositiveFigure,
  acceleration: PositiveFigure,
  slack: Figure,  // The most steps that it can take after reversing before the carriage follows.
  settle_steps: PositiveFigure,  // How far the carriage goes on shaking after a change of speed.
  travel: PositiveFigure,  // How far the carriage can go from home.
  behind_home: PositiveFigure,  // How far the rail goes on behind home.
  max_slip: Figure,  // The most that the carriage slips, either way, at a late step or a jam.
} where start_speed <= top_speed

// The scanner's fixed properties. A line is as tall as a cell is wide. Each `_at` says how many
// steps from home the carriage is when the red row is over the first line of that thing.
pub data Datasheet {
  motor: Motor,
  dpi: PositiveFigure,
  cells: PositiveFigure,  // The number in each color's row.
  min_response: u16,  // A cell whose white is no more than this above its dark is dead.
  row_gap: Figure,  // The lines from the red row to the green, and from the green to the blue.
  steps_per_line: PositiveFigure,
  dark_strip_at: Figure,
  white_strip_at: Figure,
  strip_lines: PositiveFigure,
  film_at: Figure,
  film_lines: PositiveFigure,
}

pub type Fault = jammed | late | sensor_failed | home_not_found | rail_too_short | busy

pub Fault is Shown {
  fn text(self) -> Text {
    match self {
      :jammed => "the carriage is jammed"
      :late => "the computer was away for too long while the motor was turning"
      :sensor_failed => "the sensor didn't capture a line"
      :home_not_found => "the carriage couldn't find its home switch"
      :rail_too_short => "the rail has no room for the carriage to speed up or slow down"
      :busy => "the scanner is in use by another scan or calibration"
    }
  }
}

pub port Device {
  datasheet() readonly -> Datasheet

  // Tells this machine from every other, including those that have the same datasheet.
  serial_number() readonly -> Int

  // Marks the device as in use, or returns false and changes nothing if it already is. Neither this
  // nor `release` touches the motor or the sensor.
  reserve() -> Bool
  release()

  // Whether the home switch is pressed. Home is the first step forward at which it isn't.
  is_behind_home() readonly -> Bool

  // Turns the motor by one step, which ends 1/speed seconds after the one before it. If it fails,
  // the motor has stopped, and the carriage may have slipped by up to `max_slip`.
  //
  // If the motor is turning, and the computer has been away for longer than 1/speed seconds in all
  // since the latest step, this has to fail with `late` and take no step. The driver has no clock.
  step(direction: Direction, speed: PositiveFigure) fails Fault

  // Holds the motor still for a moment, after which it may start in either direction.
  rest()

  // Flashes the lamp, and latches what all three rows see at the end of the latest step.
  capture() fails Fault

  // Copies out one color of the latest capture. `readings` has an item for each cell.
  read_out(color: Color, edit readings: [u16])
}
