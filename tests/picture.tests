// The picture shows the film, and is the same however often a full buffer stops the scan.

import filmscan { Area, Settings, calibrate, resolutions, with_scan }
import filmscan/device { Datasheet, Device, Fault, Motor }
import filmscan/simulator { Quirks, Simulator }
import ./fixtures { confetti, small_scanner }
import ./helpers { finish, scan_confetti, scan_with, worst_error }
import ./random_scanner { Design, Medium, Small }

test "a scan shows what's on the film" {
  picture = scan_confetti()
  expect picture.size == 120 and worst_error(picture) <= 3
}

test "each listed resolution can be scanned" {
  expect resolutions(small_scanner) == [1200, 600, 300]
  dpi = each(1200, 600, 300)
  expect worst_error(scan_confetti(Settings { dpi }, delays: [40]), stride: 1200 / dpi) <= 3
}

test "a scan that stops for every row matches one that never stops" {
  expect scan_confetti(Settings { buffer_rows: 1 }, delays: [255]) == scan_confetti()
}

test "a noisy scan stays close to the film, even across stops" {
  expect 3 < worst_error(scan_confetti(delays: [40], quirks: Quirks { noise: 100 })) < 300
}

test "on any scanner, an interrupted scan matches an uninterrupted one and the film" (
  design: Design,
  seed: Int,
  left: Small,
  top: Medium,
  spare_rows: Small,
  delays: List<u8>,
) {
  stride = design.stride + 1
  quirks = Quirks {
    seed,
    slack: max(design.slack - design.tightness, 0),
    starts_at: design.left_at,
  }

  settings = Settings {
    dpi: 1200 / stride,
    area: Area { left, top, width: 6 - left, height: 40 - top },
    buffer_rows: 1 + spare_rows,
  }

  picture = scan_confetti(settings, delays, design.sheet(), quirks)
  expect picture == scan_confetti(settings, [], design.sheet(), quirks)
  expect picture.size == (40 - top).ceil_div(stride)
  expect worst_error(picture, left, top, stride) <= 3
}

test "gears that are looser than their datasheet do leave seams, unless homing finds them out" {
  expect scan_confetti(quirks: Quirks { slack: 20 }) fails Fault.home_not_found

  // With more rail behind home, homing has the steps to spare.
  sheet = Datasheet { ..small_scanner, motor: Motor { ..small_scanner.motor, behind_home: 8 } }
  with Device = Simulator(confetti, sheet, Quirks { slack: 20 }) {
    calibration = calibrate()
    expect worst_error(scan_with(calibration)) <= 3
    expect worst_error(scan_with(calibration, delays: [40])) > 10_000
  }
}

test "a row that the computer fails to receive is offered again" {
  with Device = Simulator(confetti, small_scanner) {
    with_scan(calibrate(), Settings {}, scan => {
      for _ in 0..200 { scan.advance() }
      expect scan.take_row(_ => fail Fault.jammed) fails :jammed
      expect finish(edit scan) == scan_confetti()
    })
  }
}
