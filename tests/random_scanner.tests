// A scanner that a test can draw at random.

import filmscan/device { Datasheet, Motor }

pub type Small = Int where 0 <= it <= 3
pub type Medium = Int where 0 <= it <= 30

// The choices that make up a random scanner. Its rail has no step to spare at either end.
pub data Design {
  speeds: Small,
  slack: Medium,
  tightness: Medium,
  settling: Small,
  stride: Small,
  gap: Small,
  gearing: Small,
  left_at: Medium,
  max_slip: Medium,
}

pub fn Design.sheet(self, film_lines: Int = 40) -> Datasheet {
  top_speed = 200 + 300 * @speeds
  ramp_steps = (top_speed * top_speed - 200 * 200).ceil_div(100_000)
  row_gap = @gap * (@stride + 1)
  steps_per_line = @gearing + 1
  dark_strip_at = max(ramp_steps, @slack) + @settling + 2
  film_at = dark_strip_at + 4 * steps_per_line
  Datasheet {
    motor: Motor {
      start_speed: 200,
      top_speed,
      acceleration: 50_000,
      slack: @slack,
      settle_steps: @settling + 1,
      travel: film_at + (film_lines - 1 + 2 * row_gap) * steps_per_line + ramp_steps,
      behind_home: 1,
      max_slip: @max_slip,
    },
    dpi: 1200,
    cells: 6,
    min_response: 4000,
    row_gap,
    steps_per_line,
    dark_strip_at,
    white_strip_at: dark_strip_at + 2 * steps_per_line,
    strip_lines: 2,
    film_at,
    film_lines,
  }
}
