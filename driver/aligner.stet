// The scanner's memory. It holds each color of a row until the other two have been over the same
// place, and then holds the row until the computer takes it.

import ./calibration { Calibration }
import ./channel { Channel, Columns }
import ./stagger { line_under }
import ./sweep { Room }

// One row of the picture, from 0 for black to 65,535 for clear film. The top row's index is 0.
pub data Row { index: Size, red: [u16], green: [u16], blue: [u16] }

// Fills `pixels` with 6 bytes for each pixel: red, green and blue, each with its high byte first,
// as PPM and PNG files have them.
pub simd fn Row.write_rgb48(self, edit pixels: [u8]) {
  require @green.size == @red.size, @blue.size == @red.size, pixels.size == 6 * @red.size

  for x in 0..@red.size {
    pixels.store_be16(6 * x, @red[x])
    pixels.store_be16(6 * x + 2, @green[x])
    pixels.store_be16(6 * x + 4, @blue[x])
  }
}

pub type Aligner {
  red: Channel,
  green: Channel,
  blue: Channel,
  readings: List<u16>,
  pub readonly columns: Columns,
  pub readonly rows: Size,
  pub readonly gap: Size,       // The captures from one color's seeing a row to the next color's.
  pub readonly capacity: Size,  // The most finished rows that can wait for the computer.
  pub readonly captures: Size = 0,
  pub readonly delivered: Size = 0,
}
  claim 0 <= max(@captures - 2 * @gap, 0) - @delivered <= @capacity
  claim @captures <= @rows + 2 * @gap
  claim @red.color == :red and @green.color == :green and @blue.color == :blue
  claim @lags(@red, 0) and @lags(@green, @gap) and @lags(@blue, 2 * @gap)

// Whether a channel that's `lag` captures behind red holds every row that it has seen and that's
// still to be delivered, each from the capture in which it was over that row.
spec fn Aligner.lags(self, channel: Channel, lag: Int) -> Bool {
  channel.depth == @capacity + 2 * @gap - lag
    and every row in @delivered..min(@captures - lag, @rows) { channel.source(row) == row + lag }
}

pub fn Aligner.new(
  calibration: Calibration,
  columns: Columns,
  rows: Size,
  gap: Size,
  capacity: Size,
) -> Aligner {
  require capacity > 0

  Aligner {
    // A color that reaches the film earlier has longer to wait for the others.
    red: Channel(:red, calibration, columns, depth: capacity + 2 * gap),
    green: Channel(:green, calibration, columns, depth: capacity + gap),
    blue: Channel(:blue, calibration, columns, depth: capacity),
    readings: List.filled(calibration.sheet.cells, u16(0)),
    columns,
    rows,
    gap,
    capacity,
  }
}

// The number of rows that have all three colors, and haven't been taken.
pub fn Aligner.waiting(self) -> Int { max(@captures - 2 * @gap, 0) - @delivered }

pub fn Aligner.room(self) -> Room {
  if @waiting() == @capacity { return :full }
  if @waiting() > @capacity / 2 { :little } else { :plenty }
}

// Reads the latest capture from the sensor, and files each color under the row that it saw.
pub fn Aligner.store_capture(edit self) {
  proved require @waiting() < @capacity, @captures < @rows + 2 * @gap

  if line_under(:red, @captures, @gap, @rows) is some(row) {
    @red.read(row, @captures, edit @readings)
  }

  if line_under(:green, @captures, @gap, @rows) is some(row) {
    @green.read(row, @captures, edit @readings)
  }

  if line_under(:blue, @captures, @gap, @rows) is some(row) {
    @blue.read(row, @captures, edit @readings)
  }

  @captures += 1
}

// The oldest finished row, which stays the same until it's released.
pub fn Aligner.next_row(self) -> Row? {
  claim (result is not none) == (@waiting() > 0)
  claim if result is some(row) { row.index == @delivered and row.index < @rows }

  // Each color was captured `gap` captures after the one before, when it had reached the same
  // place.
  claim if result is some(row) {
    row.red == @red.line(row.index)
      and @red.source(row.index) == row.index
      and row.green == @green.line(row.index)
      and @green.source(row.index) == row.index + @gap
      and row.blue == @blue.line(row.index)
      and @blue.source(row.index) == row.index + 2 * @gap
  }

  if @waiting() == 0 { return none }
  index = @delivered
  Row { index, red: @red.line(index), green: @green.line(index), blue: @blue.line(index) }
}

// Frees the oldest finished row's slots for later captures.
pub fn Aligner.release_row(edit self) {
  require @waiting() > 0

  @delivered += 1
}
