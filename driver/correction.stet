// Evens out a row of cells, so that each one's dark level becomes 0 and its white level 65,535.

import ./calibration { CellLevels }

// Each cell's gain is a fixed-point number, kept as two halves so that all the work of correcting a
// line fits in 16-bit vector lanes.
pub type Correction {
  darks: List<u16>,
  spans: List<u16>,
  whole_gains: List<u16>,
  fraction_gains: List<u16>,
} where spans.size == darks.size, whole_gains.size == darks.size, fraction_gains.size == darks.size

pub fn Correction.new(cells: [CellLevels]) -> Correction {
  Correction {
    darks: cells.map(cell => cell.dark),
    spans: cells.map(cell => cell.white - cell.dark),
    whole_gains: cells.map(cell => u16(gain_of(cell) / 65_536)),
    fraction_gains: cells.map(cell => u16(gain_of(cell) % 65_536)),
  }
}

// It's rounded up, so that the white level reaches full scale.
fn gain_of(cell: CellLevels) -> Int { (65_535 * 65_536).ceil_div(cell.white - cell.dark) }

pub simd fn Correction.apply(self, readings: [u16], edit line: [u16]) {
  require readings.size == @darks.size, line.size == @darks.size

  for x in 0..line.size {
    line[x] = correct(readings[x], @darks[x], @spans[x], @whole_gains[x], @fraction_gains[x])
  }
}

// Noise can take a reading past either strip's level, and then it's simply black or white.
inline fn correct(reading: u16, dark: u16, span: u16, whole_gain: u16, fraction_gain: u16) -> u16 {
  signal = min(reading.saturating_sub(dark), span)

  // A span times its own gain fits, so nothing wraps. Plain operators would put guards in the loop.
  signal *% whole_gain +% u16((u32(signal) * fraction_gain) >> 16)
}
