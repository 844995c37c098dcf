// The plain version, which adds up blocks one at a time. It shares no arithmetic with the program.
import ./block { Block }
import ./totals { Totals }

pub fn plain_totals(blocks: [Block]) -> Totals {
  var totals = Totals {}
  for block in blocks {
    wet_mg = i128(block.wet_kg) * 1_000_000
    water_mg = i128(block.wet_kg) * block.moisture
    totals.wet_kg += block.wet_kg
    totals.dry_mg += wet_mg - water_mg
    for i, grade in block.grades { totals.contents_ng[i] += (wet_mg - water_mg) * grade }
  }

  totals
}
