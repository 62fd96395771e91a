import system { FakeDisk }
import filmscan/simulator { slide_scanner }

with Fs, Disk, FileInfo, FileControl = FakeDisk.new()

test "a full disk is reported, and leaves the carriage parked" {
  Fs.free_bytes = 100_000
  var scanner = Simulator(slide.sailboat)
  expect scan_to_file(edit scanner, "slide.ppm", dpi: 500, row_time: 0s) fails io.Error {
    reason: :full,
    ..,
  }

  expect scanner.speed == 0 and scanner.violations == []
  expect scanner.position == slide_scanner.motor.slack
}
