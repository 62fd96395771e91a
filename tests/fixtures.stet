// Two scanners, a slide and a flickering switch, which the tests share with the scripts in test/.
// The driver uses none of this. It's a plain module only because a script can't import a test's.

import filmscan/device { Color, Datasheet, Device, Direction, Fault, Motor, PositiveFigure }
import filmscan/simulator { slide_scanner }

pub const small_scanner = Datasheet {
  motor: Motor {
    start_speed: 200,
    top_speed: 1000,
    acceleration: 60_000,
    slack: 12,
    settle_steps: 3,
    travel: 400,
    behind_home: 2,
    max_slip: 10,
  },
  dpi: 1200,
  cells: 6,
  min_response: 4000,
  row_gap: 4,
  steps_per_line: 2,
  dark_strip_at: 20,
  white_strip_at: 60,
  strip_lines: 16,
  film_at: 100,
  film_lines: 120,
}

// The slide scanner's motor and rail, with a sensor that's cheap enough to scan with many times.
pub const narrow_scanner = Datasheet { ..slide_scanner, cells: 1 }

// A slide on which every pixel is far from its neighbors in every color, so that any mix-up shows.
pub fn confetti(x: Int, y: Int, color: Color) -> u16 {
  u16((x * 7919 + y * 25_033 + Int(color) * 11_003) % 65_536)
}

// Has the home switch read the opposite of the truth, from one step until the next.
pub data Flicker { after_steps: Int, steps: Int = 0 }

pub Flicker is Device {
  forward datasheet, serial_number, reserve, release, rest, capture, read_out

  fn is_behind_home(self) -> Bool { Device.is_behind_home() != (@steps == @after_steps) }

  fn step(edit self, direction: Direction, speed: PositiveFigure) fails Fault {
    @steps += 1
    Device.step(direction, speed)
  }
}
