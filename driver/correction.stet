// Evens out a row of cells, so that each one's dark level becomes 0 and its white level 65,535.

import ./calibration { CellLevels }

// What a reading comes out as. The lemmas at the end of this file say what that means for a
// picture.
pub spec fn evened(reading: Int, cell: CellLevels) -> Int {
  opaque
  span = cell.white - cell.dark
  (reading - cell.dark).clamp(0, span) * (65_535 * 65_536).ceil_div(span) / 65_536
}

// Each cell's gain is a fixed-point number, kept as two halves so that all the work of correcting a
// line fits in 16-bit vector lanes.
pub type Correction {
  pub readonly cells: ProofOnly<List<CellLevels>>,
  darks: List<u16>,
  spans: List<u16>,
  whole_gains: List<u16>,
  fraction_gains: List<u16>,
} where spans.size == darks.size, whole_gains.size == darks.size, fraction_gains.size == darks.size
  claim @cells.size == @darks.size
  claim every x, cell in @cells {
    is_set_for(cell, @darks[x], @spans[x], @whole_gains[x], @fraction_gains[x])
  }

spec fn is_set_for(
  cell: CellLevels,
  dark: Int,
  span: Int,
  whole_gain: Int,
  fraction_gain: Int,
) -> Bool {
  dark == cell.dark
    and span == cell.white - cell.dark
    and whole_gain * 65_536 + fraction_gain == (65_535 * 65_536).ceil_div(span)
}

pub fn Correction.new(cells: [CellLevels]) -> Correction {
  claim result.cells == cells

  Correction {
    cells: proof_only(cells),
    darks: cells.map(cell => cell.dark),
    spans: cells.map(cell => cell.white - cell.dark),
    whole_gains: cells.map(cell => u16(gain_of(cell) / 65_536)),
    fraction_gains: cells.map(cell => u16(gain_of(cell) % 65_536)),
  }
}

// It's rounded up, so that the white level reaches full scale.
fn gain_of(cell: CellLevels) -> Int { (65_535 * 65_536).ceil_div(cell.white - cell.dark) }

pub simd fn Correction.apply(self, readings: [u16], edit line: [u16]) {
  require readings.size == @darks.size, line.size == @darks.size
  claim line.size == @cells.size
    and every x, cell in @cells { line[x] == evened(readings[x], cell) }

  for x in 0..line.size {
    proof lanes_are_exact(
      readings[x],
      @cells[x],
      @darks[x],
      @spans[x],
      @whole_gains[x],
      @fraction_gains[x],
    )
    line[x] = correct(readings[x], @darks[x], @spans[x], @whole_gains[x], @fraction_gains[x])
  }
}

// Noise can take a reading past either strip's level, and then it's simply black or white.
inline fn correct(reading: u16, dark: u16, span: u16, whole_gain: u16, fraction_gain: u16) -> u16 {
  signal = min(reading.saturating_sub(dark), span)

  // A span times its own gain fits, so nothing wraps. Plain operators would put guards in the loop.
  signal *% whole_gain +% u16((u32(signal) * fraction_gain) >> 16)
}

proof fn lanes_are_exact(
  reading: u16,
  cell: CellLevels,
  dark: u16,
  span: u16,
  whole_gain: u16,
  fraction_gain: u16,
) {
  require is_set_for(cell, dark, span, whole_gain, fraction_gain)
  claim correct(reading, dark, span, whole_gain, fraction_gain) == evened(reading, cell)
}

// The strips come out as black and white, as does any reading beyond them.
pub proof fn strips_are_black_and_white(reading: u16, cell: CellLevels) {
  claim if reading <= cell.dark { evened(reading, cell) == 0 }
  claim if reading >= cell.white { evened(reading, cell) == 65_535 }
}

// Between them, a sample is less than 1 from its exact place on the scale.
pub proof fn scale_is_linear(reading: u16, cell: CellLevels) {
  require cell.dark <= reading <= cell.white

  spec span = cell.white - cell.dark
  claim (evened(reading, cell) * span - (reading - cell.dark) * 65_535).abs() < span

  // Rounding the gain up adds less than 1, and dropping the fraction takes less than 1 off.
  signal = reading - cell.dark
  gain = (65_535 * 65_536).ceil_div(span)
  prove 0 <= signal * (gain * span - 65_535 * 65_536) <= signal * span
  prove signal * span < 65_536 * span
  sample = signal * gain / 65_536
  prove 0 <= (signal * gain - sample * 65_536) * span < 65_536 * span
}

// Whether a cell that responds linearly could give this reading for this light, out of 65,535.
spec fn could_read(cell: CellLevels, light: Int, reading: Int) -> Bool {
  ((reading - cell.dark) * 65_535 - light * (cell.white - cell.dark)).abs() < 65_535
}

// Whatever its levels, a cell shows the light that fell on it, to within one step of its own
// reading, rounded up. So an even patch comes out even.
pub proof fn sample_shows_the_light(cell: CellLevels, light: u16, reading: u16) {
  require could_read(cell, light, reading)
  claim (evened(reading, cell) - light).abs() <= 65_535.ceil_div(cell.white - cell.dark)

  scale_is_linear(reading, cell)
}
