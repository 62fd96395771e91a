// The device has one user at a time, and is free again however that one ends.

import filmscan { Area, BadSettings, Calibration, Scan, Settings, calibrate, with_scan }
import sim
import tasks
import filmscan/device { Color, Device, Fault }
import filmscan/simulator { Defect, Quirks, Simulator, slide_scanner }
import ./devices { SharedScanner }
import ./fixtures { confetti, small_scanner }
import ./helpers {
  Delay, Picture, Reader, calibration_for, finish, scan_confetti, scan_with, take_row_into,
  take_rows, undisturbed_slide,
}

test "a scan has the device to itself until it's canceled, even once it's done" {
  whole = undisturbed_slide()
  with Device = Simulator(confetti, slide_scanner) {
    calibration = calibrate()
    var scan = Scan.start(calibration)
    expect take_rows(edit scan, 100) == whole[..100]

    before = (Device.steps, Device.captures, Device.speed)
    expect calibrate() fails Fault.busy
    expect scan_with(calibration) fails Fault.busy
    expect (Device.steps, Device.captures, Device.speed) == before

    expect take_rows(edit scan, 5570) == whole[100..]
    while not scan.is_done() { expect scan.advance() succeeds }
    expect Device.violations == []
    expect calibrate() fails Fault.busy
    scan.cancel()
    expect calibrate() succeeds
  }
}

type Intruder = calibration | scan | scan_at_bad_dpi

fn intrude(intruder: Intruder, calibration: Calibration) {
  match intruder {
    :calibration => { _ = calibrate() }
    :scan => Scan.start(calibration).cancel()
    :scan_at_bad_dpi => Scan.start(calibration, Settings { dpi: 700 }).cancel()
  }
}

test "others may try the device before every turn of a scan, and it makes no difference" (
  intruders: List<Intruder>,
  delay: Delay,
) {
  with Device = Simulator(confetti, small_scanner) {
    calibration = calibrate()
    picture = with_scan(calibration, Settings {}, scan => {
      var reader = Reader { habit: :every_nth_turn(delay) }
      while not scan.is_done() {
        before = (Device.steps, Device.captures, Device.speed, Device.elapsed)
        intruder = if intruders.is_empty() {
          :scan
        } else {
          intruders[reader.turns % intruders.size]
        }

        expect intrude(intruder, calibration) fails Fault.busy
        expect (Device.steps, Device.captures, Device.speed, Device.elapsed) == before

        reader.take_turn(edit scan)
      }

      reader.picture
    })

    expect picture == scan_confetti() and Device.violations == []
  }
}

// Waits its turn to scan two rows, and lets the other tasks run after each.
fn scan_when_free(calibration: Calibration, top: Int) -> Picture {
  settings = Settings { area: Area { left: 0, top, width: 6, height: 2 } }
  loop {
    _ = tasks.sleep(1ms)
    return with_scan(calibration, settings, scan => {
      var picture: Picture = []
      while not scan.is_done() {
        scan.advance()
        if take_row_into(edit scan, edit picture) { _ = tasks.sleep(1ms) }
      }

      picture
    }) catch Fault.busy {
      continue
    }
  }
}

test "tasks that share a scanner each get their own rows" {
  whole = scan_confetti()
  with Device = (SharedScanner { scanner: Simulator(confetti, small_scanner) }) {
    calibration = calibrate()
    parts = simulate(only: [], () => tasks.map_index(3, i => scan_when_free(calibration, 2 * i)))
    expect parts.flat_map(part => part) == whole[..6] and Device.scanner.violations == []
  }
}

test "a start, a calibration or a cancel that fails leaves the device free" {
  calibration = calibration_for(slide_scanner)
  defect = each(none, Defect.jam(50), Defect.jam(1000))
  with Device = Simulator(confetti, slide_scanner, Quirks { defect }) {
    if defect is none {
      expect intrude(:scan_at_bad_dpi, calibration) fails BadSettings.unsupported_dpi(700)
    } else if defect == :jam(50) {
      expect calibrate() fails Fault.jammed
    } else {
      var scan = Scan.start(calibration)
      expect finish(edit scan) fails :jammed
      expect intrude(:calibration, calibration) fails Fault.busy
      expect scan.cancel() fails :jammed
    }

    expect scan_with(calibration) == undisturbed_slide() and Device.violations == []
  }
}

type BrokenReadout {}

BrokenReadout is Device {
  forward datasheet, serial_number, reserve, release, is_behind_home, step, rest, capture

  fn read_out(self, _color: Color, edit _readings: [u16]) { panic("a bug in the device") }
}

test "even a calibration that panics leaves the device free" {
  sim.allow_panics(1)
  with Device = (SharedScanner { scanner: Simulator(confetti, small_scanner) }) {
    with Device = (BrokenReadout {}) { expect tasks.isolated(() => calibrate()) fails _ }
    expect calibrate() succeeds
  }
}
