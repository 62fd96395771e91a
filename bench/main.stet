// Times the driver alone on a whole slide, with a device that does next to no work.

import filmscan { Calibration, Settings }
import filmscan/device { Color, Datasheet, Device, Direction, PositiveFigure }
import filmscan/simulator { slide_scanner }

type InstantScanner { position: Int = 0 }

InstantScanner is Device {
  fn datasheet(self) -> Datasheet { slide_scanner }
  fn serial_number(self) -> Int { 1 }
  fn reserve(self) -> Bool { true }
  fn release(self) {}
  fn is_behind_home(self) -> Bool { @position < 0 }
  fn rest(self) {}
  fn capture(self) {}

  fn step(edit self, direction: Direction, _speed: PositiveFigure) {
    @position += if direction == :forward { 1 } else { -1 }
  }

  fn read_out(self, _color: Color, edit readings: [u16]) {
    readings.fill(
      if @position < slide_scanner.white_strip_at { 900 } else { u16(50_000 - @position) }
    )
  }
}

fn time_scan(name: Str, calibration: Calibration, interleaves: Bool) {
  start = Clock.monotonic()
  var checksum = 0
  filmscan.with_scan(calibration, Settings {}, scan => {
    var pixels = List.filled(6 * scan.width(), u8(0))
    while not scan.is_done() {
      scan.advance()
      _ = scan.take_row(row => {
        if interleaves { row.write_rgb48(edit pixels) }
        checksum += Int(row.green[row.index % row.green.size]) + pixels[row.index]
      })
    }
  })

  Console.print("{name}: {Clock.monotonic() - start}, with checksum {checksum}")
}

fn main() {
  with Device = (InstantScanner {}) {
    calibration = filmscan.calibrate()
    time_scan("corrected and aligned", calibration, interleaves: false)
    time_scan("and interleaved", calibration, interleaves: true)
  }
}
