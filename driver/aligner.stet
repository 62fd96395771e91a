// The scanner's memory. It holds each color of a row until the other two have been over the same
// place, and then holds the row until the computer takes it.

import ../device { Color }
import ./calibration { Calibration }
import ./channel { Channel, Columns, is_made_from }
import ./stagger { line_under }
import ./sweep { Room }

// One row of the picture, from 0 for black to 65,535 for clear film. The top row's index is 0.
pub data Row { index: Size, red: [u16], green: [u16], blue: [u16] }

// Fills `pixels` with 6 bytes for each pixel: red, green and blue, each with its high byte first,
// as PPM and PNG files have them.
pub simd fn Row.write_rgb48(self, edit pixels: [u8]) {
  require @green.size == @red.size, @blue.size == @red.size, pixels.size == 6 * @red.size

  for x in 0..@red.size {
    pixels.store_be16(6 * x, @red[x])
    pixels.store_be16(6 * x + 2, @green[x])
    pixels.store_be16(6 * x + 4, @blue[x])
  }
}

pub type Aligner {
  red: Channel,
  green: Channel,
  blue: Channel,
  readings: List<u16>,
  pub readonly calibration: ProofOnly<Calibration>,
  pub readonly columns: Columns,
  pub readonly rows: Size,
  pub readonly gap: Size,       // The captures from one color's seeing a row to the next color's.
  pub readonly capacity: Size,  // The most finished rows that can wait for the computer.
  pub readonly captures: Size = 0,
  pub readonly delivered: Size = 0,
}
  claim 0 <= max(@captures - 2 * @gap, 0) - @delivered <= @capacity
  claim @captures <= @rows + 2 * @gap
  claim @red.color == :red and @green.color == :green and @blue.color == :blue
  claim @lags(@red, 0) and @lags(@green, @gap) and @lags(@blue, 2 * @gap)

// Whether a channel that's `lag` captures behind red has read every row that it has been over, and
// is deep enough to keep them until they're delivered.
spec fn Aligner.lags(self, channel: Channel, lag: Int) -> Bool {
  channel.depth == @capacity + 2 * @gap - lag
    and channel.sensed.size == (@captures - lag).clamp(0, @rows)
    and channel.columns == @columns
    and channel.levels == @calibration.cells(channel.color)
    and channel.levels.size == @readings.size
}

// What the sensor gave in one color, for each row so far.
pub spec fn Aligner.sensed(self, color: Color) -> [List<u16>] {
  match color {
    :red => @red.sensed
    :green => @green.sensed
    :blue => @blue.sensed
  }
}

// Whether each of a row's colors is made from what the sensor gave in that color for that row.
pub spec fn Aligner.vouches_for(self, row: Row) -> Bool {
  every color: Color {
    line = match color {
      :red => row.red
      :green => row.green
      :blue => row.blue
    }

    row.index < @sensed(color).size
      and is_made_from(line, @sensed(color)[row.index], @columns, @calibration.cells(color))
  }
}

pub fn Aligner.new(
  calibration: Calibration,
  columns: Columns,
  rows: Size,
  gap: Size,
  capacity: Size,
) -> Aligner {
  require capacity > 0

  Aligner {
    // A color that reaches the film earlier has longer to wait for the others.
    red: Channel(:red, calibration, columns, depth: capacity + 2 * gap),
    green: Channel(:green, calibration, columns, depth: capacity + gap),
    blue: Channel(:blue, calibration, columns, depth: capacity),
    readings: List.filled(calibration.sheet.cells, u16(0)),
    calibration: proof_only(calibration),
    columns,
    rows,
    gap,
    capacity,
  }
}

// The number of rows that have all three colors, and haven't been taken.
pub fn Aligner.waiting(self) -> Int { max(@captures - 2 * @gap, 0) - @delivered }

pub fn Aligner.room(self) -> Room {
  if @waiting() == @capacity { return :full }
  rest_fits = @rows - @delivered <= @capacity
  if rest_fits or @waiting() <= @capacity / 2 { :plenty } else { :little }
}

// Reads the latest capture from the sensor, and files each color under the row that it saw.
pub fn Aligner.store_capture(edit self) {
  proved require @waiting() < @capacity, @captures < @rows + 2 * @gap

  if line_under(:red, @captures, @gap, @rows) is some(row) { @red.read(row, edit @readings) }

  if line_under(:green, @captures, @gap, @rows) is some(row) { @green.read(row, edit @readings) }

  if line_under(:blue, @captures, @gap, @rows) is some(row) { @blue.read(row, edit @readings) }

  @captures += 1
}

// The oldest finished row, which stays the same until it's released.
pub fn Aligner.next_row(self) -> Row? {
  claim (result is not none) == (@waiting() > 0)
  claim if result is some(row) { row.index == @delivered and row.index < @rows }
  claim if result is some(row) { @vouches_for(row) }

  if @waiting() == 0 { return none }
  index = @delivered
  Row { index, red: @red.line(index), green: @green.line(index), blue: @blue.line(index) }
}

// Frees the oldest finished row's slots for later captures.
pub fn Aligner.release_row(edit self) {
  require @waiting() > 0

  @delivered += 1
}
