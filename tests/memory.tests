// A scan holds only a few lines in memory.

import filmscan { Scan, Settings, calibrate, with_scan }
import sim
import filmscan/device { Datasheet, Device }
import filmscan/simulator { Simulator, slide_scanner }
import ./fixtures { confetti }
import ./helpers { Reader }

test "a scan of 129 MB sets aside about half a megabyte" {
  with Device = Simulator(confetti) {
    calibration = calibrate()
    expect sim.bytes_allocated(() => Scan.start(calibration).cancel()) < 600_000
  }
}

// The test runner allocates a few hundred bytes a row to follow port calls, so this can't expect 0.
// proved.stet has the exact rule.
test "running a scan of 200 rows, with stops, takes less memory than 10 of them" {
  with Device = Simulator(confetti, Datasheet { ..slide_scanner, film_lines: 200 }) {
    with_scan(calibrate(), Settings {}, scan => {
      var reader = Reader { habit: :every_nth_turn(5), keeps_rows: false }
      allocated = sim.bytes_allocated(() => {
        while not scan.is_done() { reader.take_turn(edit scan) }
      })

      expect scan.stops() > 0 and allocated < 10 * 6 * scan.width()
    })
  }
}
