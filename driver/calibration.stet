// Measures what each cell of the sensor reads over the dark strip and over the white one.

import ../device { Color, Datasheet, Device, Fault }
import ./stagger
import ./sweep { Sweep }

pub data CellLevels { dark: u16, white: u16 } where dark < white

// It can serve any number of scans on the scanner that it was measured on.
pub type Calibration { pub readonly sheet: Datasheet, levels: List<List<CellLevels>> }
  claim has_every_cell(@levels, @sheet)
  claim every row in @levels {
    every cell in row { is_usable(cell.dark, cell.white, @sheet) }
  }

spec fn has_every_cell<T: Exact>(rows: [List<T>], sheet: Datasheet) -> Bool {
  rows.size == 3 and every row in rows { row.size == sheet.cells }
}

// Whether a cell with these levels is neither dead nor saturated.
spec fn is_usable(dark: Int, white: Int, sheet: Datasheet) -> Bool {
  dark + sheet.min_response < white < 65_535
}

// A cell that would leave a streak down every scan. If the lamp is out, that's the first red one.
pub type BadCell = dead(color: Color, cell: Size) | saturated(color: Color, cell: Size)

pub BadCell is Shown {
  fn text(self) -> Text {
    match self {
      :dead(color, cell) => "{color.name} cell {cell} can't tell the white strip from the dark one"
      :saturated(color, cell) => "{color.name} cell {cell} is saturated by the white strip"
    }
  }
}

// Runs the carriage over both strips. It averages all of each strip's lines, to cancel out noise.
pub fn calibrate() -> Calibration fails Fault | BadCell {
  sheet = Device.datasheet()
  darks = average_strip(sheet, sheet.dark_strip_at)
  whites = average_strip(sheet, sheet.white_strip_at)
  Calibration.of_strips(sheet, darks, whites)
}

// Pairs each cell's two levels. Each strip has a row of readings for each color.
fn Calibration.of_strips(sheet: Datasheet, darks: [List<u16>], whites: [List<u16>]) -> Calibration
    fails BadCell {
  proved require has_every_cell(darks, sheet), has_every_cell(whites, sheet)
  claim if succeeds {
    result.sheet == sheet and every row in 0..3 {
      every x in 0..sheet.cells {
        result.levels[row][x].dark == darks[row][x]
          and result.levels[row][x].white == whites[row][x]
      }
    }
  }

  // It only fails for a cell that really has the defect that's named.
  claim if fails BadCell.saturated(color, x) { x < sheet.cells and whites[Int(color)][x] == 65_535 }
  claim if fails BadCell.dead(color, x) {
    x < sheet.cells and whites[Int(color)][x] <= darks[Int(color)][x] + sheet.min_response
  }

  levels = Color.all.map(color => List.filled_by(sheet.cells, cell => {
    dark = darks[Int(color)][cell]
    white = whites[Int(color)][cell]
    if white == u16.max_value() { fail BadCell.saturated(color, cell) }
    if Int(white) - dark <= sheet.min_response { fail BadCell.dead(color, cell) }
    CellLevels { dark, white }
  }))

  Calibration { sheet, levels }
}

// What was measured for each cell in one color's row.
pub fn Calibration.cells(self, color: Color) -> [CellLevels] { @levels[Int(color)] }

// Returns each cell's mean reading, for each color.
fn average_strip(sheet: Datasheet, strip_at: Int) -> List<List<u16>> fails Fault {
  claim if succeeds { has_every_cell(result, sheet) }

  lines = sheet.strip_lines
  var sweep = Sweep.start(
    sheet.motor,
    strip_at,
    sheet.steps_per_line,
    stagger.captures_for(lines, sheet.row_gap),
  )
  var totals = Color.all.map(_ => List.filled(sheet.cells, 0))
  var readings = List.filled(sheet.cells, u16(0))
  while sweep.phase != :parked {
    capture = sweep.captured
    if not sweep.advance(:plenty) { continue }
    for color in Color.all {
      if stagger.line_under(color, capture, sheet.row_gap, lines) is none { continue }
      Device.read_out(color, edit readings)
      for cell, reading in readings { totals[Int(color)][cell] += reading }
    }
  }

  totals.map(row => row.map(total => u16((total + lines / 2) / lines)))
}
