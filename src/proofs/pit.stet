// Why adding up the tallies' bands gives the totals of the blocks themselves.
part of pit

// One mass of the blocks in the bands from `from` up to `to`.
spec fn in_bands(blocks: [Block], floors: [Ppm], from: Int, to: Int, mass: Int) -> Int {
  blocks.sum(block => if from <= band_of(floors, nickel_of(block)) < to {
    mass_of(block, mass)
  } else {
    0
  })
}

spec fn are_by_band(by_band: [Totals], floors: [Ppm], blocks: [Block]) -> Bool {
  by_band.size == floors.size and every band, totals in by_band {
    every mass in 0..mass_count {
      totals.mass(mass) == in_bands(blocks, floors, band, band + 1, mass)
    }
  }
}

proof fn one_more_level(
  entries: [Entry],
  floors: [Ppm],
  levels: [Level],
  level: Level,
  band: Int,
  mass: Int,
) {
  require not levels.has(level)
  claim in_bands(blocks_in(entries, levels + [level]), floors, band, band + 1, mass)
    == in_bands(blocks_in(entries, levels), floors, band, band + 1, mass)
      + pooled(entries, floors, level, band, mass)
}

proof fn one_more_band(blocks: [Block], floors: [Ppm], from: Int, band: Int, mass: Int) {
  claim in_bands(blocks, floors, from, band + 1, mass)
    == in_bands(blocks, floors, from, band, mass)
      + if from <= band { in_bands(blocks, floors, band, band + 1, mass) } else { 0 }
}

// So it loses nothing to leave such a band out.
proof fn weightless_band_is_empty(blocks: [Block], floors: [Ppm], band: Int, mass: Int) {
  spec wet_kg = in_bands(blocks, floors, band, band + 1, wet_mass)
  claim wet_kg >= 0 and if wet_kg == 0 { in_bands(blocks, floors, band, band + 1, mass) == 0 }
}

proof fn richer_bands_reach_a_floor(blocks: [Block], floors: [Ppm], from: Int, mass: Int) {
  require bands.are_rising(floors), 0 <= from < floors.size
  claim in_bands(blocks, floors, from, floors.size, mass)
    == total_of(reaching(blocks, floors[from]), mass)

  prove every block in blocks {
    (from <= band_of(floors, nickel_of(block)) < floors.size) == (nickel_of(block) >= floors[from])
  }
}

proof fn band_is_between_thresholds(
  blocks: [Block],
  floors: [Ppm],
  thresholds: Thresholds,
  band: Int,
  mass: Int,
) {
  require bands.are_rising(floors), thresholds.are_among(floors), 0 <= band < floors.size
  require every floor in floors { thresholds.start_a_band_at(floor) }
  claim in_bands(blocks, floors, band, band + 1, mass)
    == total_of(thresholds.in_band(blocks, floors[band]), mass)

  prove every block in blocks {
    (band_of(floors, nickel_of(block)) == band)
      == thresholds.band_has(floors[band], nickel_of(block))
  }
}
