// The plain version, with a division for each reading.
fn plain(reading: u16, cell: CellLevels) -> Int {
  ((Int(reading) - cell.dark) * 65_535 / (Int(cell.white) - cell.dark)).clamp(0, 65_535)
}

fn expect_like_plain(samples: [(u16, CellLevels)]) {
  var line = List.filled(samples.size, u16(0))
  Correction(samples.map(sample => sample.1)).apply(samples.map(sample => sample.0), edit line)
  for x, (reading, cell) in samples {
    if cell.dark < reading < cell.white {
      expect 0 <= line[x] - plain(reading, cell) <= 1
    } else {
      expect line[x] == plain(reading, cell)
    }
  }
}

test "a line of any cells matches the plain version" (samples: List<(u16, CellLevels)>) {
  expect_like_plain(samples)
}

test "every reading matches the plain version, for the narrowest and widest spans" {
  (dark, white) = each((0, 1), (0, 65_535), (65_534, 65_535), (1, 65_535), (3000, 47_111))
  cell = CellLevels { dark: u16(dark), white: u16(white) }
  expect_like_plain(List.filled_by(65_536, reading => (u16(reading), cell)))
}

// The white level is the largest product, so this is where a lane would wrap.
test "white reaches full scale for every span" {
  expect_like_plain(
    List.filled_by(65_535, dark => (u16(65_535), CellLevels { dark: u16(dark), white: 65_535 }))
  )
}
