// A sailboat at sunset. Its long, sharp diagonals would show any seam or color fringe.

import filmscan/device { Color }

data Paint { red: Int, green: Int, blue: Int }

const horizon = 3600
const waterline = 4300
const mast = 1500
const sun_x = 2750

pub fn sailboat(x: Int, y: Int, color: Color) -> u16 {
  paint = boat(x, y) else backdrop(x, y)
  u16(match color {
    :red => paint.red
    :green => paint.green
    :blue => paint.blue
  })
}

fn boat(x: Int, y: Int) -> Paint? {
  across = x - mast
  is_hull = 4080 <= y < waterline and across.abs() < 1050 - (y - 4080)
  is_mast = 1100 <= y < 4080 and across.abs() < 14
  if is_hull or is_mast { return Paint { red: 4000, green: 3000, blue: 7000 } }
  if y >= 3960 { return none }
  if 40 < -across < (y - 1100) / 3 { return Paint { red: 63_000, green: 60_000, blue: 54_000 } }
  if 40 < across < (y - 1500) / 3 { return Paint { red: 46_000, green: 9000, blue: 10_000 } }
  none
}

fn backdrop(x: Int, y: Int) -> Paint {
  sunlight = Paint { red: 65_000, green: 58_000, blue: 32_000 }
  across = x - sun_x
  if y < horizon {
    if across * across + (y - 3250) * (y - 3250) < 520 * 520 { return sunlight }
    return Paint { red: 8000 + 15 * y, green: 12_000 + y * y / 600, blue: 32_000 - 4 * y }
  }

  depth = y - horizon
  ripple = depth / 70
  if depth % 70 > 42 and across.abs() < 400 - 12 * ripple + ripple * 67 % 150 { return sunlight }
  Paint { red: 16_000 - 6 * depth, green: 18_000 - 5 * depth, blue: 30_000 - 5 * depth }
}
