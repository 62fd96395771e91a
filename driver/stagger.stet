// The sensor's rows are some lines apart, so each capture holds three different lines of the film.

import ../device { Color }

// The captures that it takes for all three rows, `gap` lines apart, to pass over `lines` lines.
pub fn captures_for(lines: Size, gap: Size) -> Size { lines + 2 * gap }

// The line that a color sees in a capture, or none if it's before the first or past the last. Red
// sees line 0 in capture 0.
pub fn line_under(color: Color, capture: Size, gap: Size, lines: Size) -> Size? {
  line = capture - Int(color) * gap
  if 0 <= line < lines { line } else { none }
}
