// What to scan, and whether a given scanner can.

import ../device { Datasheet }
import ./channel { Columns }

// A part of the slide, in the sensor's own cells and lines, so it's the same part at any
// resolution.
pub data Area { left: Int, top: Int, width: Int, height: Int }

pub data Settings {
  dpi: Int? = none,      // By default, the sensor's own.
  area: Area? = none,    // By default, the whole slide.
  buffer_rows: Int = 8,  // The most finished rows that can wait for the computer.
}

pub type BadSettings =
  | unsupported_dpi(Int)
  | empty_area
  | area_off_slide
  | no_buffer
  | other_scanner

pub BadSettings is Shown {
  fn text(self) -> Text {
    match self {
      :unsupported_dpi(dpi) => "this sensor's colors can't be lined up at {dpi} dpi"
      :empty_area => "the area to scan is empty"
      :area_off_slide => "the area to scan isn't all on the slide"
      :no_buffer => "the buffer has to hold at least one row"
      :other_scanner => "the calibration was measured on another scanner"
    }
  }
}

// The cells and lines that a scan uses. Its rows are as far apart as its columns.
pub data Plan { columns: Columns, top: Size, rows: Size, buffer_rows: Size }

pub spec fn Settings.area_on(self, sheet: Datasheet) -> Area {
  @area else Area { left: 0, top: 0, width: sheet.cells, height: sheet.film_lines }
}

// Whether the settings ask for something that this scanner can do.
pub spec fn Settings.suit(self, sheet: Datasheet) -> Bool {
  area = @area_on(sheet)
  dpi = @dpi else sheet.dpi
  dpi > 0
    and sheet.dpi % dpi == 0
    and sheet.row_gap % (sheet.dpi / dpi) == 0
    and 0 <= area.left < area.left + area.width <= sheet.cells
    and 0 <= area.top < area.top + area.height <= sheet.film_lines
    and @buffer_rows > 0
}

// Whether `count` samples that are `stride` apart cover `length`, with none past its end.
pub spec fn covers(count: Int, stride: Int, length: Int) -> Bool {
  (count - 1) * stride < length <= count * stride
}

pub fn Plan.new(settings: Settings, sheet: Datasheet) -> Plan fails BadSettings {
  claim succeeds == settings.suit(sheet)
  claim if succeeds {
    asked = settings.area_on(sheet)
    result.columns.stride * (settings.dpi else sheet.dpi) == sheet.dpi
      and sheet.row_gap % result.columns.stride == 0
      and result.columns.first == asked.left
      and result.top == asked.top
      and covers(result.columns.count, result.columns.stride, asked.width)
      and covers(result.rows, result.columns.stride, asked.height)
      and result.buffer_rows == min(settings.buffer_rows, result.rows)
  }

  dpi = settings.dpi else sheet.dpi
  stride = stride_for(sheet, dpi) else fail BadSettings.unsupported_dpi(dpi)
  area = settings.area else Area { left: 0, top: 0, width: sheet.cells, height: sheet.film_lines }
  if area.width < 1 or area.height < 1 { fail BadSettings.empty_area }
  if not (0 <= area.left <= sheet.cells - area.width
      and 0 <= area.top <= sheet.film_lines - area.height) {
    fail BadSettings.area_off_slide
  }

  if settings.buffer_rows < 1 { fail BadSettings.no_buffer }
  rows = area.height.ceil_div(stride)
  Plan {
    columns: Columns { first: area.left, stride, count: area.width.ceil_div(stride) },
    top: area.top,
    rows,
    buffer_rows: min(settings.buffer_rows, rows),
  }
}

// The resolutions that a scanner can scan at, in dpi, from the highest down.
pub fn resolutions(sheet: Datasheet) -> List<Int> {
  var found = List<Int>()
  for dpi in reverse 1..sheet.dpi + 1 {
    if stride_for(sheet, dpi) is not none { found.push(dpi) }
  }

  found
}

// A lower resolution uses every nth cell and line. Unless n divides the gap between the color rows,
// green and blue would pass over the lines that red saw while the lamp was off.
fn stride_for(sheet: Datasheet, dpi: Int) -> Size? {
  if dpi < 1 or sheet.dpi % dpi != 0 { return none }
  stride = sheet.dpi / dpi
  if sheet.row_gap % stride == 0 { stride } else { none }
}
