// Scans a simulated slide to a PPM file, for a simulated computer that may be too slow to keep up.

import cli
import filmscan { Scan, Settings }
import io
import filmscan/device { Device }
import filmscan/simulator { Quirks, Simulator }
import ./slide

// Scans a simulated slide.
data Options {
  out: cli.File,            // the PPM file to write
  dpi: Int = 1000,          // 4000, 2000, 1000 or 500
  row_time: Duration = 0s,  // how long the computer takes over each row
  noise: u8 = 0,            // the most that a sensor reading is off by
}

Options is cli.Cli { out as "FILE" }

fn main() -> u8 {
  options = cli.read<Options>("demo") catch e { return cli.report(e) }
  var scanner = Simulator(slide.sailboat, quirks: Quirks { noise: options.noise })
  scan_to_file(edit scanner, options.out.path(), options.dpi, options.row_time)
  0
}

// This can't use `with_scan`, because it reads the scanner's clock between the driver's calls.
fn scan_to_file(edit scanner: Simulator, out: Path, dpi: Int, row_time: Duration) {
  var scan = with Device = edit scanner { Scan.start(filmscan.calibrate(), Settings { dpi }) }
  save_picture(edit scan, edit scanner, out, row_time) catch problem {
    with Device = edit scanner { scan.cancel() }
    fail problem
  }

  Console.print(
    "{scan.width()} by {scan.height()} pixels in {scanner.elapsed.seconds()} simulated seconds"
  )
  Console.print(
    "{scan.stops().with_noun("stop", "stops")}, ending at {scan.speed()} steps a second"
  )
  with Device = edit scanner { scan.cancel() }
}

fn save_picture(edit scan: Scan, edit scanner: Simulator, out: Path, row_time: Duration) {
  io.save_with(out, write => {
    write("P6\n{scan.width()} {scan.height()}\n65535\n")
    var pixels = List.filled(6 * scan.width(), u8(0)), ready_at = 0s
    while not scan.is_done() {
      with Device = edit scanner { scan.advance() }
      if scanner.elapsed < ready_at { continue }
      _ = scan.take_row(row => {
        row.write_rgb48(edit pixels)
        write(pixels)
        ready_at = scanner.elapsed + row_time
      })
    }
  })
}
