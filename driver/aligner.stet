// The scanner's memory. It holds each color of a row until the other two have been over the same
// place, and then holds the row until the computer takes it.
//
// A line is corrected straight into the slot that the computer reads it from, and is never moved.

import ../device { Color, Device }
import ./calibration { Calibration }
import ./correction { Correction }
import ./stagger
import ./sweep { Room }

// One row of the picture, from 0 for black to 65,535 for clear film. The top row's index is 0.
pub data Row { index: Size, red: [u16], green: [u16], blue: [u16] }

// Fills `pixels` with 6 bytes for each pixel: red, green and blue, each with its high byte first,
// as PPM and PNG files have them.
pub simd fn Row.write_rgb48(self, edit pixels: [u8]) {
  require @green.size == @red.size, @blue.size == @red.size, pixels.size == 6 * @red.size

  for x in 0..@red.size {
    pixels.store_be16(6 * x, @red[x])
    pixels.store_be16(6 * x + 2, @green[x])
    pixels.store_be16(6 * x + 4, @blue[x])
  }
}

// The cells that a picture is made from: `count` of them, `stride` apart.
pub data Columns { first: Size, stride: Size, count: Size }

// A ring of one color's lines. A color that reaches the film earlier needs a longer one.
type Channel { correction: Correction, slots: List<List<u16>> }

pub type Aligner {
  channels: List<Channel>,
  readings: List<u16>,
  pub readonly columns: Columns,
  pub readonly rows: Size,
  pub readonly gap: Size,       // The captures from one color's seeing a row to the next color's.
  pub readonly capacity: Size,  // The most finished rows that can wait for the computer.
  pub readonly captures: Size = 0,
  pub readonly delivered: Size = 0,
}

pub fn Aligner.new(
  calibration: Calibration,
  columns: Columns,
  rows: Size,
  gap: Size,
  capacity: Size,
) -> Aligner {
  require capacity > 0

  channels = Color.all.map(color => {
    cells = calibration.cells(color)
    Channel {
      correction: Correction(List.filled_by(columns.count, x => cells[columns.cell(x)])),
      slots: List.filled(capacity + (2 - Int(color)) * gap, List.filled(columns.count, u16(0))),
    }
  })

  readings = List.filled(calibration.sheet.cells, u16(0))
  Aligner { channels, readings, columns, rows, gap, capacity }
}

fn Columns.cell(self, x: Int) -> Int { @first + x * @stride }

// The number of rows that have all three colors, and haven't been taken.
pub fn Aligner.waiting(self) -> Int { max(@captures - 2 * @gap, 0) - @delivered }

pub fn Aligner.room(self) -> Room {
  if @waiting() == @capacity { return :full }
  if @waiting() > @capacity / 2 { :little } else { :plenty }
}

// Reads the latest capture from the sensor, and files each color under the row that it saw.
pub fn Aligner.store_capture(edit self) {
  require @waiting() < @capacity

  for color in Color.all {
    row = stagger.line_under(color, @captures, @gap, @rows) else continue
    Device.read_out(color, edit @readings)
    gather(@columns, edit @readings)
    @channels[Int(color)].store(row, @readings[@columns.first..][..@columns.count])
  }

  @captures += 1
}

// Moves the columns' readings together, so that they follow the first one.
fn gather(columns: Columns, edit readings: [u16]) {
  if columns.stride == 1 { return }
  for x in 1..columns.count { readings[columns.first + x] = readings[columns.cell(x)] }
}

// The oldest finished row, which stays the same until it's released.
pub fn Aligner.next_row(self) -> Row? {
  if @waiting() == 0 { return none }
  index = @delivered
  Row { index, red: @line(:red, index), green: @line(:green, index), blue: @line(:blue, index) }
}

// Frees the oldest finished row's slots for later captures.
pub fn Aligner.release_row(edit self) {
  require @waiting() > 0

  @delivered += 1
}

fn Aligner.line(self, color: Color, row: Size) -> [u16] { @channels[Int(color)].line(row) }

fn Channel.line(self, row: Size) -> [u16] { @slots[row % @slots.size] }

fn Channel.store(edit self, row: Size, readings: [u16]) {
  slot = row % @slots.size
  @correction.apply(readings, edit @slots[slot])
}
