// A ring of one color's latest lines. A line is corrected straight into the slot that the computer
// reads it from, and is never moved.

import ../device { Color, Device }
import ./calibration { Calibration, CellLevels }
import ./correction { Correction, evened }

// The cells that a picture is made from: `count` of them, `stride` apart.
pub data Columns { first: Size, stride: Size, count: Size }

// Whether each sample of `line` is its own cell's reading, evened out by that cell's levels.
pub spec fn is_made_from(
  line: [u16],
  readings: [u16],
  columns: Columns,
  levels: [CellLevels],
) -> Bool {
  line.size == columns.count and readings.size == levels.size and every x, sample in line {
    cell = columns.first + x * columns.stride
    cell < levels.size and sample == evened(readings[cell], levels[cell])
  }
}

pub type Channel {
  pub readonly color: Color,
  pub readonly depth: Size,
  pub readonly columns: Columns,
  correction: Correction,
  slots: List<List<u16>>,
  pub readonly levels: ProofOnly<List<CellLevels>>,

  // What the sensor gave for each row so far.
  pub readonly sensed: ProofOnly<List<List<u16>>> = proof_only([]),
} where depth > 0, slots.size == depth
  claim @correction.cells.size == @columns.count
  claim every x, levels in @correction.cells {
    cell = @columns.first + x * @columns.stride
    cell < @levels.size and levels == @levels[cell]
  }

  // The ring holds the latest rows.
  claim every row in max(@sensed.size - @depth, 0)..@sensed.size {
    is_made_from(@slots[row % @depth], @sensed[row], @columns, @levels)
  }

pub fn Channel.new(
  color: Color,
  calibration: Calibration,
  columns: Columns,
  depth: Size,
) -> Channel {
  require depth > 0

  cells = calibration.cells(color)
  Channel {
    color,
    depth,
    columns,
    correction: Correction(List.filled_by(columns.count, x => cells[columns.cell(x)])),
    slots: List.filled(depth, List.filled(columns.count, u16(0))),
    levels: proof_only(cells),
  }
}

pub fn Channel.line(self, row: Size) -> [u16] {
  proved require @sensed.size - @depth <= row < @sensed.size
  claim is_made_from(result, @sensed[row], @columns, @levels)

  @slots[row % @depth]
}

// Reads this color of the latest capture, and keeps it as `row`. `readings` is scratch space.
pub fn Channel.read(edit self, row: Size, edit readings: [u16]) {
  proved require row == @sensed.size, readings.size == @levels.size
  claim before Device.read_out(color, _) { color == old @color }
  claim @color == old @color and @depth == old @depth
  claim @columns == old @columns and @levels == old @levels
  claim Device.read_out.calls.size == 1
  claim any Device.read_out(color, given) returned _ {
    color == @color and @sensed == old @sensed + [given]
  }

  Device.read_out(@color, edit readings)
  spec given = readings
  @columns.gather(edit readings)
  @correction.apply(readings[@columns.first..][..@columns.count], edit @slots[row % @depth])
  @sensed = proof_only(@sensed + [given])
}

fn Columns.cell(self, x: Int) -> Int { @first + x * @stride }

// Moves the columns' readings together, so that they follow the first one.
fn Columns.gather(self, edit readings: [u16]) {
  proved require every x in 0..@count { @first + x * @stride < readings.size }
  claim every x in 0..@count {
    @first + x < readings.size and readings[@first + x] == (old readings)[@first + x * @stride]
  }

  if @stride == 1 { return }
  for x in 1..@count { readings[@first + x] = readings[@cell(x)] }
}
