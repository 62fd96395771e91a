// Measures what each cell of the sensor reads over the dark strip and over the white one.

import ../device { Color, Datasheet, Device, Fault, PositiveFigure }
import ./carriage { Carriage }
import ./reservation { Reservation, holds_device }
import ./stagger
import ./sweep { Sweep, was_captured_at }

pub data CellLevels { dark: u16, white: u16 } where dark < white

// It can serve any number of scans on the scanner that it was measured on.
pub type Calibration {
  pub readonly sheet: Datasheet,
  pub readonly serial_number: Int,
  levels: List<List<CellLevels>>,
}
  claim has_every_cell(@levels, @sheet)
  claim every row in @levels {
    every cell in row { is_usable(cell.dark, cell.white, @sheet) }
  }

spec fn has_every_cell<T: Exact>(rows: [List<T>], sheet: Datasheet) -> Bool {
  rows.size == 3 and every row in rows { row.size == sheet.cells }
}

// Whether a cell with these levels is neither dead nor saturated.
spec fn is_usable(dark: Int, white: Int, sheet: Datasheet) -> Bool {
  dark + sheet.min_response < white < 65_535
}

// A cell that would leave a streak down every scan. If the lamp is out, that's the first red one.
pub type BadCell = dead(color: Color, cell: Size) | saturated(color: Color, cell: Size)

pub BadCell is Shown {
  fn text(self) -> Text {
    match self {
      :dead(color, cell) => "{color.name} cell {cell} can't tell the white strip from the dark one"
      :saturated(color, cell) => "{color.name} cell {cell} is saturated by the white strip"
    }
  }
}

// Runs the carriage over both strips. It averages all of each strip's lines, to cancel out noise.
pub fn calibrate() -> Calibration fails Fault | BadCell {
  claim never uses Device.step except [Carriage.home, Carriage.step]
  claim never uses Device.rest except [Carriage.home, Carriage.rest]
  claim never uses Device.capture except [Sweep.advance]
  claim never uses Device.read_out except [average_strip]
  claim if succeeds {
    Device.datasheet returned result.sheet
      and Device.serial_number returned result.serial_number
      and result.is_from_strip(result.sheet.dark_strip_at, is_white: false)
      and result.is_from_strip(result.sheet.white_strip_at, is_white: true)
  }

  // It has the device to itself, and frees it however it ends. If it's refused, it does nothing.
  claim never uses Device except [
    Device.datasheet,
    Device.serial_number,
    Device.reserve,
    Device.release,
    average_strip,
  ]
  claim before average_strip(_, _) { holds_device() }
  claim Device.reserve.calls.size == 1
  claim Device.release.calls.size == Int(Device.reserve returned true)
  claim if Device.reserve returned false { fails Fault.busy }

  // It only blames a cell that the strips showed to have that defect.
  claim if fails BadCell.saturated(color, x) {
    any average_strip(sheet, at) returned whites {
      at == sheet.white_strip_at
        and has_every_cell(whites, sheet)
        and x < sheet.cells
        and whites[Int(color)][x] == 65_535
    }
  }

  claim if fails BadCell.dead(color, x) {
    any average_strip(sheet, dark_at) returned darks {
      any average_strip(_, white_at) returned whites {
        dark_at == sheet.dark_strip_at
          and white_at == sheet.white_strip_at
          and has_every_cell(darks, sheet)
          and has_every_cell(whites, sheet)
          and x < sheet.cells
          and whites[Int(color)][x] <= darks[Int(color)][x] + sheet.min_response
      }
    }
  }

  _reservation = Reservation()
  sheet = Device.datasheet()
  darks = average_strip(sheet, sheet.dark_strip_at)
  whites = average_strip(sheet, sheet.white_strip_at)
  Calibration.of_strips(sheet, Device.serial_number(), darks, whites)
}

// Whether every cell's dark or white level is its mean over the strip that's at `strip_at`.
spec fn Calibration.is_from_strip(self, strip_at: Int, is_white: Bool) -> Bool {
  any average_strip(sheet, at) returned means {
    sheet == @sheet and at == strip_at and has_every_cell(means, sheet) and every color: Color {
      means[Int(color)] == @cells(color).map(cell => if is_white { cell.white } else { cell.dark })
    }
  }
}

// Pairs each cell's two levels. Each strip has a row of readings for each color.
fn Calibration.of_strips(
  sheet: Datasheet,
  serial_number: Int,
  darks: [List<u16>],
  whites: [List<u16>],
) -> Calibration fails BadCell {
  proved require has_every_cell(darks, sheet), has_every_cell(whites, sheet)
  claim if succeeds {
    result.sheet == sheet and result.serial_number == serial_number and every row in 0..3 {
      every x in 0..sheet.cells {
        result.levels[row][x].dark == darks[row][x]
          and result.levels[row][x].white == whites[row][x]
      }
    }
  }

  // It only fails for a cell that really has the defect that's named.
  claim if fails BadCell.saturated(color, x) { x < sheet.cells and whites[Int(color)][x] == 65_535 }
  claim if fails BadCell.dead(color, x) {
    x < sheet.cells and whites[Int(color)][x] <= darks[Int(color)][x] + sheet.min_response
  }

  levels = Color.all.map(color => List.filled_by(sheet.cells, cell => {
    dark = darks[Int(color)][cell]
    white = whites[Int(color)][cell]
    if white == u16.max_value() { fail BadCell.saturated(color, cell) }
    if Int(white) - dark <= sheet.min_response { fail BadCell.dead(color, cell) }
    CellLevels { dark, white }
  }))

  Calibration { sheet, serial_number, levels }
}

// What was measured for each cell in one color's row.
pub fn Calibration.cells(self, color: Color) -> [CellLevels] { @levels[Int(color)] }

// Returns each cell's level over a strip, for each color.
fn average_strip(sheet: Datasheet, strip_at: Int) -> List<List<u16>> fails Fault {
  claim if succeeds { has_every_cell(result, sheet) }
  claim never uses Device.release
  claim before Sweep.start(motor, _, _, _) { motor == sheet.motor }

  // A step that's late or jammed isn't passed over.
  claim if succeeds { Device.step never failed _ }

  // It ends parked, since the next homing would stop a moving carriage dead.
  claim Carriage.home.calls.size <= 1
  claim if succeeds {
    last Sweep.advance(ended, _) returned _ and ended.phase == :parked
  }

  // Each color is read once over each line of the strip, and nowhere else.
  claim never uses Device.read_out except [read_line]
  claim before read_line(color, _) {
    lag = Int(color) * sheet.row_gap
    was_captured_at(strip_at + (lines_read(read_line.calls, color) + lag) * sheet.steps_per_line)
  }

  claim if succeeds {
    every color: Color { lines_read(read_line.calls, color) == sheet.strip_lines }
  }

  // A cell is at full scale, which no Calibration allows, if it clipped on at least half the lines.
  claim if succeeds {
    every color: Color {
      every x, level in result[Int(color)] {
        (level == 65_535) == (2 * times_clipped(read_line.calls, color, x) >= sheet.strip_lines)
      }
    }
  }

  // Any other level is within a half of the exact mean.
  claim if succeeds {
    every color: Color {
      every x, level in result[Int(color)] {
        level == 65_535
          or 2 * (level * sheet.strip_lines - total_read(read_line.calls, color, x)).abs()
            <= sheet.strip_lines
      }
    }
  }

  // If a cell reads the same on most of the lines, that's its level, whatever is on the others.
  claim if succeeds {
    every color: Color {
      every x, level in result[Int(color)] {
        follows_majority(level, column(lines_of(read_line.calls, color), x))
      }
    }
  }

  lines = sheet.strip_lines
  var sweep = Sweep.start(
    sheet.motor,
    strip_at,
    sheet.steps_per_line,
    stagger.captures_for(lines, sheet.row_gap),
  )
  var tallies = Color.all.map(_ => List.filled(sheet.cells, Tally {}))
  while sweep.phase != :parked {
    decreases (sweep.work_left().0, sweep.work_left().1)
    invariant has_every_cell(tallies, sheet) and adds_up(tallies, read_line.calls)
    invariant if sweep.phase == :parked {
      last Sweep.advance(ended, _) returned _ and ended.phase == :parked
    }

    invariant Device.step never failed _
    invariant not sweep.is_on_hold()
    invariant sweep.first_at == strip_at and sweep.pitch == sheet.steps_per_line
    invariant every color: Color {
      lines_read(read_line.calls, color) == lines_passed(color, sweep.captured, sheet)
    }

    capture = sweep.captured
    if not sweep.advance(:plenty) { continue }
    for done, color in Color.all {
      invariant has_every_cell(tallies, sheet) and adds_up(tallies, read_line.calls)
      invariant every other: Color {
        lines_read(read_line.calls, other)
          == lines_passed(other, capture + Int(Int(other) < done), sheet)
      }

      if stagger.line_under(color, capture, sheet.row_gap, lines) is none { continue }
      prove lines_read(read_line.calls, color) + Int(color) * sheet.row_gap == capture
      add_readings(edit tallies[Int(color)], read_line(color, sheet.cells).readings)
    }
  }

  tallies.map(row => row.map(tally => tally.level(lines)))
}

// The sum of one cell's readings, and how many of them were at full scale.
data Tally { total: Int = 0, clipped: Int = 0 }

// A cell that mostly clips is really past full scale. Its mean would hide that, if dust or noise
// dimmed a single line.
fn Tally.level(self, lines: PositiveFigure) -> u16 {
  if 2 * @clipped >= lines { u16.max_value() } else { u16((@total + lines / 2) / lines) }
}

fn add_readings(edit tallies: [Tally], readings: [u16]) {
  require readings.size == tallies.size
  claim every x, reading in readings {
    tallies[x].total == (old tallies)[x].total + reading
      and tallies[x].clipped == (old tallies)[x].clipped + Int(reading == 65_535)
  }

  for x, reading in readings {
    tallies[x].total += reading
    tallies[x].clipped += Int(reading == u16.max_value())
  }
}

data Line { color: Color, readings: List<u16> }

// Returns one color of the latest capture.
fn read_line(color: Color, cells: Size) -> Line {
  claim result.color == color and result.readings.size == cells
  claim Device.read_out.calls.size == 1
  claim every Device.read_out(asked, readings) returned _ {
    asked == color and readings == result.readings
  }

  var readings = List.filled(cells, u16(0))
  Device.read_out(color, edit readings)
  Line { color, readings }
}

spec fn follows_majority(level: u16, readings: [u16]) -> Bool {
  every clean: u16 {
    if 2 * readings.count(reading => reading == clean) > readings.size { level == clean }
  }
}

// What was read in one color, a line at a time.
spec fn lines_of(calls: [CallOf<read_line>], color: Color) -> [List<u16>] {
  calls.filter_map(call => match call.result {
    some(line) if line.color == color => line.readings
    else => none
  })
}

// One cell's reading on each line.
spec fn column(lines: [List<u16>], x: Int) -> [u16] { lines.map(line => line.get(x) else 0) }

spec fn lines_read(calls: [CallOf<read_line>], color: Color) -> Int {
  calls.count(call => call.result is some(line) and line.color == color)
}

spec fn total_read(calls: [CallOf<read_line>], color: Color, x: Int) -> Int {
  calls.sum(call => match call.result {
    some(line) if line.color == color => Int(line.readings.get(x) else 0)
    else => 0
  })
}

spec fn times_clipped(calls: [CallOf<read_line>], color: Color, x: Int) -> Int {
  calls.count(
    call => call.result is some(line) and line.color == color and line.readings.get(x) == 65_535
  )
}

spec fn adds_up(tallies: [List<Tally>], calls: [CallOf<read_line>]) -> Bool {
  tallies.size == 3 and every color: Color {
    every x, tally in tallies[Int(color)] {
      tally.total == total_read(calls, color, x)
        and tally.clipped == times_clipped(calls, color, x)
        and tally.total <= 65_534 * lines_read(calls, color) + tally.clipped
    }
  }
}

// How many of a strip's lines one color has been over, after this many captures.
spec fn lines_passed(color: Color, captures: Int, sheet: Datasheet) -> Int {
  (captures - Int(color) * sheet.row_gap).clamp(0, sheet.strip_lines)
}
