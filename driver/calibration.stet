// Measures what each cell of the sensor reads over the dark strip and over the white one.

import ../device { Color, Datasheet, Device, Fault, PositiveFigure }
import ./carriage { Carriage }
import ./median { follows_majority, is_half_clipped, is_median, median_of }
import ./reservation { Reservation, holds_device }
import ./stagger
import ./sweep { Sweep, sensor_is_to_blame, was_captured_at }

pub data CellLevels { dark: u16, white: u16 } where dark < white

// It can serve any number of scans on the scanner that it was measured on.
pub type Calibration {
  pub readonly sheet: Datasheet,
  pub readonly serial_number: Int,
  levels: List<List<CellLevels>>,
}
  claim has_every_cell(@levels, @sheet)
  claim every row in @levels {
    every cell in row { is_usable(cell.dark, cell.white, @sheet) }
  }

spec fn has_every_cell<T: Exact>(rows: [List<T>], sheet: Datasheet) -> Bool {
  rows.size == 3 and every row in rows { row.size == sheet.cells }
}

// Whether a cell with these levels is neither dead nor saturated.
spec fn is_usable(dark: Int, white: Int, sheet: Datasheet) -> Bool {
  dark + sheet.min_response < white < 65_535
}

// A cell that would leave a streak down every scan. If the lamp is out, that's the first red one.
pub type BadCell = dead(color: Color, cell: Size) | saturated(color: Color, cell: Size)

pub BadCell is Shown {
  fn text(self) -> Text {
    match self {
      :dead(color, cell) => "{color.name} cell {cell} can't tell the white strip from the dark one"
      :saturated(color, cell) => "{color.name} cell {cell} is saturated by the white strip"
    }
  }
}

// Runs the carriage over both strips. Each level is a median, which keeps out dust and most noise.
pub fn calibrate() -> Calibration fails Fault | BadCell {
  claim never uses Device.step except [Carriage.home, Carriage.step]
  claim never uses Device.rest except [Carriage.home, Carriage.rest]
  claim never uses Device.capture except [Sweep.advance]
  claim never uses Device.read_out except [measure_strip]
  claim if succeeds {
    Device.datasheet returned result.sheet
      and Device.serial_number returned result.serial_number
      and result.is_from_strip(result.sheet.dark_strip_at, is_white: false)
      and result.is_from_strip(result.sheet.white_strip_at, is_white: true)
  }

  // It has the device to itself, and frees it however it ends. If it's refused, it does nothing.
  claim never uses Device except [
    Device.datasheet,
    Device.serial_number,
    Device.reserve,
    Device.release,
    measure_strip,
  ]
  claim before measure_strip(_, _) { holds_device() }
  claim Device.reserve.calls.size == 1
  claim Device.release.calls.size == Int(Device.reserve returned true)
  claim if Device.reserve returned false { fails Fault.busy }

  // A late step never hides a failure of the sensor.
  claim if sensor_is_to_blame() { fails Fault.sensor_failed }

  // It only blames a cell that the strips showed to have that defect.
  claim if fails BadCell.saturated(color, x) {
    any measure_strip(sheet, at) returned whites {
      at == sheet.white_strip_at
        and has_every_cell(whites, sheet)
        and x < sheet.cells
        and whites[Int(color)][x] == 65_535
    }
  }

  claim if fails BadCell.dead(color, x) {
    any measure_strip(sheet, dark_at) returned darks {
      any measure_strip(_, white_at) returned whites {
        dark_at == sheet.dark_strip_at
          and white_at == sheet.white_strip_at
          and has_every_cell(darks, sheet)
          and has_every_cell(whites, sheet)
          and x < sheet.cells
          and whites[Int(color)][x] <= darks[Int(color)][x] + sheet.min_response
      }
    }
  }

  _reservation = Reservation()
  sheet = Device.datasheet()
  darks = measure_strip(sheet, sheet.dark_strip_at)
  whites = measure_strip(sheet, sheet.white_strip_at)
  Calibration.of_strips(sheet, Device.serial_number(), darks, whites)
}

// Whether every cell's dark or white level is its median over the strip that's at `strip_at`.
spec fn Calibration.is_from_strip(self, strip_at: Int, is_white: Bool) -> Bool {
  any measure_strip(sheet, at) returned medians {
    sheet == @sheet and at == strip_at and has_every_cell(medians, sheet) and every color: Color {
      medians[Int(color)]
        == @cells(color).map(cell => if is_white { cell.white } else { cell.dark })
    }
  }
}

// Pairs each cell's two levels. Each strip has a row of readings for each color.
fn Calibration.of_strips(
  sheet: Datasheet,
  serial_number: Int,
  darks: [List<u16>],
  whites: [List<u16>],
) -> Calibration fails BadCell {
  proved require has_every_cell(darks, sheet), has_every_cell(whites, sheet)
  claim if succeeds {
    result.sheet == sheet and result.serial_number == serial_number and every row in 0..3 {
      every x in 0..sheet.cells {
        result.levels[row][x].dark == darks[row][x]
          and result.levels[row][x].white == whites[row][x]
      }
    }
  }

  // It only fails for a cell that really has the defect that's named.
  claim if fails BadCell.saturated(color, x) { x < sheet.cells and whites[Int(color)][x] == 65_535 }
  claim if fails BadCell.dead(color, x) {
    x < sheet.cells and whites[Int(color)][x] <= darks[Int(color)][x] + sheet.min_response
  }

  levels = Color.all.map(color => List.filled_by(sheet.cells, cell => {
    dark = darks[Int(color)][cell]
    white = whites[Int(color)][cell]
    if white == u16.max_value() { fail BadCell.saturated(color, cell) }
    if Int(white) - dark <= sheet.min_response { fail BadCell.dead(color, cell) }
    CellLevels { dark, white }
  }))

  Calibration { sheet, serial_number, levels }
}

// What was measured for each cell in one color's row.
pub fn Calibration.cells(self, color: Color) -> [CellLevels] { @levels[Int(color)] }

// Returns each cell's level over a strip, for each color.
fn measure_strip(sheet: Datasheet, strip_at: Int) -> List<List<u16>> fails Fault {
  claim if succeeds { has_every_cell(result, sheet) }
  claim never uses Device.release
  claim before Sweep.start(motor, _, _, _) { motor == sheet.motor }

  // No fault is passed over, and a late step doesn't hide the sensor's.
  claim if succeeds { Device.step never failed _ and Device.capture never failed _ }
  claim if sensor_is_to_blame() { fails Fault.sensor_failed }

  // It ends parked, since the next homing would stop a moving carriage dead.
  claim Carriage.home.calls.size <= 1
  claim if succeeds {
    last Sweep.advance(ended, _) returned _ and ended.phase == :parked
  }

  // Each color is read once over each line of the strip, and nowhere else.
  claim never uses Device.read_out except [read_line]
  claim before read_line(color, _) {
    lag = Int(color) * sheet.row_gap
    was_captured_at(strip_at + (lines_of(read_line.calls, color).size + lag) * sheet.steps_per_line)
  }

  claim if succeeds {
    every color: Color { lines_of(read_line.calls, color).size == sheet.strip_lines }
  }

  // Each level is the median of that cell's own readings. So if most of them agree, no dust on the
  // rest matters. It's at full scale, which no Calibration allows, if at least half of them are.
  claim if succeeds {
    every color: Color {
      every x, level in result[Int(color)] {
        readings = column(lines_of(read_line.calls, color), x)
        is_median(level, readings)
          and follows_majority(level, readings)
          and (level == 65_535) == is_half_clipped(readings)
      }
    }
  }

  lines = sheet.strip_lines
  var sweep = Sweep.start(
    sheet.motor,
    strip_at,
    sheet.steps_per_line,
    stagger.captures_for(lines, sheet.row_gap),
  )

  // Each color's lines. Nothing is sorted until the carriage is parked, or a step could be late.
  var strip = Color.all.map(_ => List<List<u16>>())
  while sweep.phase != :parked {
    decreases (sweep.work_left().0, sweep.work_left().1)
    invariant has_every_line(strip, read_line.calls, sheet.cells)
    invariant if sweep.phase == :parked {
      last Sweep.advance(ended, _) returned _ and ended.phase == :parked
    }

    invariant Device.step never failed _ and Device.capture never failed _
    invariant not sweep.is_on_hold()
    invariant sweep.first_at == strip_at and sweep.pitch == sheet.steps_per_line
    invariant every color: Color {
      lines_of(read_line.calls, color).size == lines_passed(color, sweep.captured, sheet)
    }

    capture = sweep.captured
    if not sweep.advance(:plenty) { continue }
    for done, color in Color.all {
      invariant has_every_line(strip, read_line.calls, sheet.cells)
      invariant every other: Color {
        lines_of(read_line.calls, other).size
          == lines_passed(other, capture + Int(Int(other) < done), sheet)
      }

      if stagger.line_under(color, capture, sheet.row_gap, lines) is none { continue }
      prove lines_of(read_line.calls, color).size + Int(color) * sheet.row_gap == capture
      strip[Int(color)].push(read_line(color, sheet.cells).readings)
    }
  }

  Color.all.map(color => List.filled_by(sheet.cells, x => {
    median_of(strip[Int(color)].map(line => line[x]))
  }))
}

data Line { color: Color, readings: List<u16> }

// Returns one color of the latest capture.
fn read_line(color: Color, cells: Size) -> Line {
  claim result.color == color and result.readings.size == cells
  claim Device.read_out.calls.size == 1
  claim every Device.read_out(asked, readings) returned _ {
    asked == color and readings == result.readings
  }

  var readings = List.filled(cells, u16(0))
  Device.read_out(color, edit readings)
  Line { color, readings }
}

// What was read in one color, a line at a time.
spec fn lines_of(calls: [CallOf<read_line>], color: Color) -> [List<u16>] {
  calls.filter_map(call => match call.result {
    some(line) if line.color == color => line.readings
    else => none
  })
}

// One cell's reading on each line.
spec fn column(lines: [List<u16>], x: Int) -> [u16] { lines.map(line => line.get(x) else 0) }

spec fn has_every_line(strip: [List<List<u16>>], calls: [CallOf<read_line>], cells: Int) -> Bool {
  strip == [lines_of(calls, :red), lines_of(calls, :green), lines_of(calls, :blue)]
    and every lines in strip {
      every line in lines { line.size == cells }
    }
}

// How many of a strip's lines one color has been over, after this many captures.
spec fn lines_passed(color: Color, captures: Int, sheet: Datasheet) -> Int {
  (captures - Int(color) * sheet.row_gap).clamp(0, sheet.strip_lines)
}
