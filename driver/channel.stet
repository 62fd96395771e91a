// A ring of one color's latest lines. A line is corrected straight into the slot that the computer
// reads it from, and is never moved.

import ../device { Color, Device }
import ./calibration { Calibration }
import ./correction { Correction }

// The cells that a picture is made from: `count` of them, `stride` apart.
pub data Columns { first: Size, stride: Size, count: Size }

pub type Channel {
  pub readonly color: Color,
  pub readonly depth: Size,
  columns: Columns,
  correction: Correction,
  slots: List<Slot>,
} where depth > 0, slots.size == depth

type Slot { line: List<u16>, capture: ProofOnly<Int> }

pub fn Channel.new(
  color: Color,
  calibration: Calibration,
  columns: Columns,
  depth: Size,
) -> Channel {
  require depth > 0

  cells = calibration.cells(color)
  Channel {
    color,
    depth,
    columns,
    correction: Correction(List.filled_by(columns.count, x => cells[columns.cell(x)])),
    slots: List.filled(depth, Slot {
      line: List.filled(columns.count, u16(0)),
      capture: proof_only(-1),
    }),
  }
}

pub fn Channel.line(self, row: Size) -> [u16] { @slots[row % @depth].line }

// The number of the capture that `line(row)` came from.
pub spec fn Channel.source(self, row: Int) -> Int {
  if row < 0 { -1 } else { @slots[row % @depth].capture }
}

// Reads this color of the latest capture, and keeps it as `row`. `readings` is scratch space.
pub fn Channel.read(edit self, row: Size, capture: Size, edit readings: [u16]) {
  claim before Device.read_out(color, _) { color == old @color }
  claim @color == old @color and @depth == old @depth
  claim @source(row) == capture
  claim every earlier in row - @depth + 1..row { @source(earlier) == (old self).source(earlier) }

  Device.read_out(@color, edit readings)
  @columns.gather(edit readings)
  edit slot = @slots[row % @depth]
  @correction.apply(readings[@columns.first..][..@columns.count], edit slot.line)
  slot.capture = proof_only(capture)
}

fn Columns.cell(self, x: Int) -> Int { @first + x * @stride }

// Moves the columns' readings together, so that they follow the first one.
fn Columns.gather(self, edit readings: [u16]) {
  if @stride == 1 { return }
  for x in 1..@count { readings[@first + x] = readings[@cell(x)] }
}
