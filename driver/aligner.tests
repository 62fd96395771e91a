import sim
import ../device { Device }
import ../simulator { Simulator }
import ../tests/fixtures { confetti, small_scanner }
import ./calibration { calibrate }

type Gap = Int where 0 <= it <= 4
type Capacity = Int where 1 <= it <= 5
type Rows = Int where 1 <= it <= 20

// Creeps on to the next line, without the driver's carriage.
fn capture_line(edit aligner: Aligner) {
  for _ in 0..2 { Device.step(:forward, 200) }
  Device.capture()
  aligner.store_capture()
}

fn expect_film(line: [u16], y: Int, color: Color) {
  expect line.size == 3
  for x, shade in line {
    expect (Int(shade) - confetti(1 + 2 * x, y, color)).abs() <= 3
  }
}

test "rows come out whole and in order, however captures and reads take turns" (
  gap: Gap,
  capacity: Capacity,
  rows: Rows,
  reads_early: List<Bool>,
) {
  var sheet = copy small_scanner
  sheet.row_gap = gap
  calibration = with Device = Simulator(confetti, sheet) { calibrate() }
  var aligner = Aligner(calibration, Columns { first: 1, stride: 2, count: 3 }, rows, gap, capacity)
  with Device = Simulator(confetti, sheet) {
    for _ in 0..98 { Device.step(:forward, 200) }
    for y in 0..rows {
      while aligner.captures <= y + 2 * gap {
        expect aligner.next_row() is none
        capture_line(edit aligner)
      }

      while reads_early.get(y) != true
          and aligner.room() != :full
          and aligner.captures < rows + 2 * gap {
        capture_line(edit aligner)
      }

      row = try aligner.next_row()
      expect row.index == y
      expect_film(row.red, y, :red)
      expect_film(row.green, y, :green)
      expect_film(row.blue, y, :blue)
      aligner.release_row()
    }

    expect aligner.next_row() is none
  }
}

test "there's plenty of room until the buffer is over half full" {
  calibration = with Device = Simulator(confetti, small_scanner) { calibrate() }
  var aligner = Aligner(calibration, Columns { first: 0, stride: 1, count: 6 }, 50, 1, 4)
  var rooms = List<Room>()
  with Device = Simulator(confetti, small_scanner) {
    for _ in 0..6 {
      capture_line(edit aligner)
      rooms.push(aligner.room())
    }
  }

  expect rooms == [:plenty, :plenty, :plenty, :plenty, :little, :full]
}

test "a long slide sets aside no more memory than a short one" {
  calibration = with Device = Simulator(confetti, small_scanner) { calibrate() }
  columns = Columns { first: 0, stride: 1, count: 6 }
  short = sim.bytes_allocated(() => { _ = Aligner(calibration, columns, 8, 4, 8) })
  long = sim.bytes_allocated(() => { _ = Aligner(calibration, columns, 1_000_000, 4, 8) })
  expect long == short and short > 0
}

test "a row's colors are interleaved, high byte first" {
  row = Row { index: 0, red: [0x0102, 0x0708], green: [0x0304, 0x090a], blue: [0x0506, 0x0b0c] }
  var pixels = List.filled(12, u8(0))
  row.write_rgb48(edit pixels)
  expect pixels == [1, 2, 3, 4, 5, 6, 7, 8, 9, 10, 11, 12]
}
