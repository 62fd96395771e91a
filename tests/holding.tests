// Holding a scan, and how a resumed one sets off again.

import filmscan { Area, Scan, Settings, calibrate, with_scan }
import filmscan/device { Device, Fault }
import filmscan/simulator { Simulator, slide_scanner }
import ./fixtures { confetti, small_scanner }
import ./helpers {
  Picture, calibration_for, finish, hold_until_held, scan_confetti, take_rest, take_row_into,
  take_rows, undisturbed_preview, undisturbed_slide,
}

test "a held scan keeps its rows and the device, and stays at rest until it's resumed or canceled" {
  whole = undisturbed_slide()
  with Device = Simulator(confetti) {
    var scan = Scan.start(calibration_for(slide_scanner)), picture = take_rows(edit scan, 100)
    while Device.captures < 119 { expect scan.advance() succeeds }

    asked_at = Device.steps
    scan.hold()
    expect Device.steps == asked_at and Device.speed == 2000 and scan.phase() == :braking
    hold_until_held(edit scan)
    expect Device.steps == asked_at + 50 and Device.speed == 0 and Device.captures == 119
    while take_row_into(edit scan, edit picture) {}
    expect picture.size == 103

    Device.pause(10s)
    for _ in 0..1000 { expect scan.advance() succeeds }
    expect Device.steps == asked_at + 50 and scan.phase() == :held
    expect calibrate() fails Fault.busy

    resumes = each(true, false)
    if resumes {
      scan.resume()
      expect Device.steps == asked_at + 50
      expect picture + take_rest(edit scan) == whole and scan.stops() == 0
    }

    scan.cancel()
    expect Device.captures == if resumes { 5686 } else { 119 }
    expect Device.speed == 0 and 0 <= Device.position <= 24
    expect Device.violations == [] and Device.reserve()
  }
}

test "a scan that's at rest is held at once, unless it's parked" {
  with Device = Simulator(confetti, small_scanner) {
    with_scan(calibrate(), Settings {}, scan => {
      scan.hold()
      expect scan.phase() == :held
      scan.resume()
      expect finish(edit scan) == scan_confetti()
      scan.hold()
      expect scan.is_done()
      scan.resume()
      expect scan.is_done()
    })
  }
}

test "a hold after every 100th row takes under 40 seconds, and doesn't slow the scan" {
  whole = undisturbed_slide()
  with Device = Simulator(confetti) {
    var scan = Scan.start(calibration_for(slide_scanner)), picture: Picture = []
    for _ in 0..56 {
      picture += take_rows(edit scan, 100)
      hold_until_held(edit scan)
      Device.pause(20ms)
      scan.resume()
    }

    expect picture + take_rest(edit scan) == whole
    expect scan.stops() == 0 and scan.speed() == 2000 and Device.captures == 5686
    expect Device.elapsed < 40s and Device.violations == []
    scan.cancel()
  }
}

test "a resume may be needless, come before the carriage rests, or clear both a hold and a fault" {
  whole = undisturbed_slide()
  with Device = Simulator(confetti) {
    var scan = Scan.start(calibration_for(slide_scanner)), picture = take_rows(edit scan, 100)
    scan.resume()
    expect scan.phase() == :running

    picture += take_rows(edit scan, 100)
    scan.hold()
    for _ in 0..10 { expect scan.advance() succeeds }
    expect scan.phase() == :braking
    scan.resume()

    picture += take_rows(edit scan, 100)
    scan.hold()
    Device.pause(20ms)
    expect scan.advance() fails :late
    scan.resume()

    expect picture + take_rest(edit scan) == whole
    expect Device.captures == 5686 and scan.stops() == 0 and Device.violations == []
    scan.cancel()
  }
}

test "a resumed scan waits until the buffer is at most half full" {
  whole = scan_confetti()
  with Device = Simulator(confetti, small_scanner) {
    var scan = Scan.start(calibration_for(small_scanner)), picture: Picture = []
    while Device.captures < 2 * small_scanner.row_gap + 5 { expect scan.advance() succeeds }
    hold_until_held(edit scan)
    scan.resume()
    for _ in 0..200 { expect scan.advance() succeeds }
    expect scan.phase() == :waiting and scan.stops() == 0

    expect take_row_into(edit scan, edit picture)
    expect scan.advance() succeeds
    expect scan.phase() == :running
    expect picture + take_rest(edit scan) == whole
    scan.cancel()
  }
}

// Takes no row, is held or late after 402 captures, and resumes. Returns once the scan is parked,
// or has had time to be.
fn resume_unread(edit scan: Scan, is_held: Bool, edit scanner: Simulator) {
  with Device = edit scanner {
    while Device.captures < 402 { expect scan.advance() succeeds }
    if is_held {
      hold_until_held(edit scan)
    } else {
      Device.pause(20ms)
      expect scan.advance() fails :late
    }

    scan.resume()
    while scan.phase() != :parked and Device.elapsed < 1m { expect scan.advance() succeeds }
  }
}

test "a resumed scan doesn't wait for room if all of its rows fit" {
  whole = undisturbed_preview()
  (buffer_rows, is_held) = (each(2000, 709, 708), each(true, false))
  var scanner = Simulator(confetti), picture: Picture = []
  settings = Settings { dpi: 500, buffer_rows }
  var scan = with Device = edit scanner { Scan.start(calibration_for(slide_scanner), settings) }
  resume_unread(edit scan, is_held, edit scanner)
  with Device = edit scanner {
    if buffer_rows == 708 {
      expect scan.phase() == :waiting and take_row_into(edit scan, edit picture)
      while scan.phase() != :parked and Device.elapsed < 2m { expect scan.advance() succeeds }
    }

    expect scan.phase() == :parked and scan.stops() == 0
    expect picture + take_rest(edit scan) == whole and Device.violations == []
    scan.cancel()
  }
}

test "a resumed scan of five rows parks without any of them being taken" {
  top_rows = undisturbed_slide()[..5]
  area = Area { left: 0, top: 0, width: slide_scanner.cells, height: 5 }
  with Device = Simulator(confetti) {
    with_scan(calibration_for(slide_scanner), Settings { area }, scan => {
      while Device.captures < 19 { scan.advance() }
      hold_until_held(edit scan)
      scan.resume()
      while scan.phase() != :parked and Device.elapsed < 1m { scan.advance() }
      expect scan.phase() == :parked and scan.stops() == 0 and Device.captures == 21
      expect finish(edit scan) == top_rows
    })

    expect Device.violations == []
  }
}
