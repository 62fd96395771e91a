import random
import ../simulator { Quirks, Simulator, slide_scanner }
import ../tests/devices { LateStep, SharedScanner, Time }
import ../tests/fixtures { confetti, small_scanner }

// Replaces what these cells of these colors read on each line of the dark strip, and then of the
// white. They read as usual on a line that has none.
type AlteredStrips {
  colors: List<Color>,
  cells: List<Int>,
  by_line: List<u16?>,
  lines_read: [Int; 3] = [0; 3],
}

AlteredStrips is Device {
  forward datasheet, serial_number, reserve, release, is_behind_home, step, rest, capture

  fn read_out(edit self, color: Color, edit readings: [u16]) {
    Device.read_out(color, edit readings)
    if @colors.has(color) and @by_line[@lines_read[Int(color)]] is some(reading) {
      for cell in @cells { readings[cell] = reading }
    }

    @lines_read[Int(color)] += 1
  }
}

fn measure_with(quirks: Quirks) -> Calibration {
  with Device = Simulator(confetti, small_scanner, quirks) {
    calibration = calibrate()
    expect Device.violations == [] and Device.speed == 0
    expect Device.position == small_scanner.motor.slack
    calibration
  }
}

// Drives the simulator by hand, without the driver.
fn readings_at(position: Int, color: Color, seed: Int) -> List<u16> {
  with Device = Simulator(confetti, small_scanner, Quirks { seed }) {
    var readings = List.filled(6, u16(0))
    for _ in 0..position { Device.step(:forward, 200) }
    Device.capture()
    Device.read_out(color, edit readings)
    readings
  }
}

test "each cell's levels are what it reads in the middle of the strips" (seed: Int) {
  (color, lag) = each((Color.red, 0), (Color.green, 8), (Color.blue, 16))
  calibration = measure_with(Quirks { seed })
  expect calibration.cells(color).map(cell => cell.dark) == readings_at(36 + lag, color, seed)
  expect calibration.cells(color).map(cell => cell.white) == readings_at(76 + lag, color, seed)
}

test "a level has less noise than a reading" {
  quiet = measure_with(Quirks {})
  noisy = measure_with(Quirks { noise: 240 })
  for color in Color.all {
    for x, cell in noisy.cells(color) {
      expect (Int(cell.dark) - quiet.cells(color)[x].dark).abs() < 150
      expect (Int(cell.white) - quiet.cells(color)[x].white).abs() < 150
    }
  }
}

test "a cell that can't be evened out is named" {
  expect measure_with(Quirks { defect: :dead_cell(:green, 4) }) fails BadCell.dead(:green, 4)
  expect measure_with(Quirks { defect: :saturated_cell(:blue, 0) }) fails BadCell.saturated(
    :blue,
    0,
  )
}

// Calibrates the small scanner, with every cell of these colors altered. Its strips have 16 lines.
fn measure_altered(colors: [Color], by_line: [u16?]) -> Calibration {
  cells = List.filled_by(small_scanner.cells, cell => cell)
  with Device = Simulator(confetti, small_scanner) {
    with Device = (AlteredStrips { colors, cells, by_line }) { calibrate() }
  }
}

// Every cell reads `dark` and `white` over the strips.
fn measure_even_sensor(dark: u16, white: u16) -> CellLevels {
  by_line: List<u16?> = List.filled_by(32, line => if line < 16 { dark } else { white })
  measure_altered(Color.all, by_line).cells(:blue)[5]
}

test "a cell is dead unless its response is above the datasheet's least" {
  expect small_scanner.min_response == 4000
  expect measure_even_sensor(1000, 5001) == CellLevels { dark: 1000, white: 5001 }
  expect measure_even_sensor(1000, each(5000, 1001, 1000, 0)) fails BadCell.dead(:red, 0)
}

test "a cell is saturated only at full scale" {
  expect measure_even_sensor(0, 65_534) == CellLevels { dark: 0, white: 65_534 }
  expect measure_even_sensor(0, 65_535) fails BadCell.saturated(:red, 0)
}

// The red cells read full scale on the white strip's first `clipped` lines, and `white` on the
// rest.
fn measure_clipped(clipped: Int, white: u16) -> u16 {
  var by_line: List<u16?> = List.filled(16, none)
  by_line.grow_by(clipped, 65_535)
  by_line.grow_to(32, white)
  measure_altered([:red], by_line).cells(:red)[0].white
}

test "dust or noise on the white strip doesn't hide a saturated cell" {
  expect measure_clipped(each(15, 8), each(50_000, 65_500)) fails BadCell.saturated(:red, 0)
}

test "a cell that only touches full scale now and then is usable" {
  expect measure_clipped(1, 65_375) == 65_375
  expect measure_clipped(7, 65_375) == 65_375
  expect measure_clipped(7, 65_534) == 65_534
}

// Calibrates the slide scanner, whose red cell 5 has these readings on each strip's first lines.
fn measure_dusty(darks: [u16] = [], whites: [u16] = []) -> Calibration {
  by_line =
    List.filled_by(64, line => if line < 32 { darks.get(line) } else { whites.get(line - 32) })
  with Device = Simulator(confetti, slide_scanner) {
    dust = AlteredStrips { colors: [:red], cells: [5], by_line }
    calibration = with Device = take dust { calibrate() }
    expect Device.violations == []
    calibration
  }
}

test "a speck of dust on either strip changes no level" {
  clean = measure_dusty().levels
  (on_white, on_dark) = each((1, 1), (8, 8), (16, 15))
  expect measure_dusty(whites: List.filled(on_white, u16(4000))).levels == clean
  expect measure_dusty(darks: List.filled(on_dark, u16(20_000))).levels == clean
}

test "dust on half of the dark strip becomes the cell's dark level" {
  expect measure_dusty().cells(:red)[5] == CellLevels { dark: 3764, white: 51_279 }
  dusty = measure_dusty(darks: List.filled(16, u16(20_000)))
  expect dusty.cells(:red)[5] == CellLevels { dark: 20_000, white: 51_279 }
}

test "a cell that's dark on most of the white strip is dead" {
  expect measure_dusty(whites: List.filled(17, u16(4000))) fails BadCell.dead(:red, 5)
}

test "a level is the higher of the middle two readings, in any order" (seed: Int) {
  var whites = List.filled_by(31, i => u16(50_000 + i)) + [60_000], rng = random.new(seed)
  rng.shuffle(edit whites)
  expect measure_dusty(whites: whites).cells(:red)[5].white == 50_016
}

test "clipping on 15 of 32 lines leaves no trace, and on 16 it's saturation" {
  whites = List.filled(15, u16(65_535)) + List.filled(16, u16(50_000))
  expect measure_dusty(whites: whites + [50_000]).cells(:red)[5].white == 50_000
  expect measure_dusty(whites: whites + [65_535]) fails BadCell.saturated(:red, 5)
}

type StripLines = Int where 1 <= it <= 16
type Cell = Int where 0 <= it <= 5

// Spreads specks, each of them a place and a reading, over fewer than half of a strip's lines.
fn scatter(specks: [(u8, u16)], lines: StripLines) -> List<u16?> {
  var by_line: List<u16?> = List.filled(lines, none)
  for (place, reading) in specks.first_items((lines - 1) / 2) { by_line[place % lines] = reading }
  by_line
}

test "no dust on fewer than half of each strip's lines changes a calibration" (
  seed: Int,
  strip_lines: StripLines,
  color: Color,
  cell: Cell,
  on_dark: List<(u8, u16)>,
  on_white: List<(u8, u16)>,
) {
  by_line = scatter(on_dark, strip_lines) + scatter(on_white, strip_lines)
  with Device = Simulator(confetti, Datasheet { ..small_scanner, strip_lines }, Quirks { seed }) {
    clean = calibrate()
    with Device = (AlteredStrips { colors: [color], cells: [cell], by_line }) {
      expect calibrate() == clean
    }
  }
}

test "a late step ends a calibration, in homing, over a strip or on the way back" {
  after_steps = each(4, 85, 145)
  with Device, Time = (SharedScanner { scanner: Simulator(confetti, small_scanner) }) {
    with Device = (LateStep { after_steps }) { expect calibrate() fails Fault.late }
    expect Device.scanner.steps == after_steps
  }
}

test "a calibration that's refused for a bad cell leaves the device free" {
  with Device = Simulator(confetti, small_scanner, Quirks { defect: :dead_cell(:green, 4) }) {
    for _ in 0..2 { expect calibrate() fails BadCell.dead(:green, 4) }
  }
}

test "a home switch that's stuck pressed is found out within a few steps" {
  quirks = Quirks { defect: :stuck_home_switch(true), starts_at: each(0, 10_000) }
  with Device = Simulator(confetti, quirks: quirks) {
    expect calibrate() fails Fault.home_not_found
    expect Device.steps <= 27 and Device.speed == 0 and Device.violations == []
  }
}
