// Picks a cell's level from its readings of a strip. Unlike a mean, it isn't moved by a few
// readings that dust has spoiled.

// Whether `level` is the middle reading by size, or the higher of the middle two.
pub spec fn is_median(level: u16, readings: [u16]) -> Bool {
  2 * readings.count(reading => reading < level) <= readings.size
    and 2 * readings.count(reading => reading > level) < readings.size
}

// Whether `level` is what most of the readings are, if most of them agree.
pub spec fn follows_majority(level: u16, readings: [u16]) -> Bool {
  every clean: u16 {
    if 2 * readings.count(reading => reading == clean) > readings.size { level == clean }
  }
}

pub spec fn is_half_clipped(readings: [u16]) -> Bool {
  2 * readings.count(reading => reading == 65_535) >= readings.size
}

pub fn median_of(readings: [u16]) -> u16 {
  require readings.size > 0
  claim is_median(result, readings)
  claim follows_majority(result, readings)
  claim (result == 65_535) == is_half_clipped(readings)

  prove readings.count(reading => reading == 65_535) + readings.count(reading => reading < 65_535)
    == readings.size
  readings.sorted()[readings.size / 2]
}
