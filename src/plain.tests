// The plain version, which adds up blocks one at a time. It shares no arithmetic with the program.
import ./block { Block }
import ./curve { Curve, Thresholds, Point }
import ./masked_sums { Parcel }
import ./totals { Totals }

pub fn plain_totals(blocks: [Block]) -> Totals {
  var totals = Totals {}
  for block in blocks {
    wet_mg = i128(block.wet_kg) * 1_000_000
    water_mg = i128(block.wet_kg) * block.moisture
    totals.wet_kg += block.wet_kg
    totals.dry_mg += wet_mg - water_mg
    for i, grade in block.grades { totals.contents_ng[i] += (wet_mg - water_mg) * grade }
  }

  totals
}

// Makes each block a parcel by itself.
pub fn plain_parcels(blocks: [Block]) -> List<Parcel> {
  parcels = blocks.map(block => Parcel { nickel: block.grades[0], totals: plain_totals([block]) })
  parcels.sorted_by(parcel => parcel.nickel)
}

// The program's curve, with no pooling.
pub fn unpooled_curve(blocks: [Block], thresholds: Thresholds) -> Curve {
  Curve.of(plain_parcels(blocks), thresholds, proof_only(blocks))
}

// Sends each block to one of the three places, and weighs each place by itself.
pub fn plain_points(blocks: [Block], thresholds: Thresholds) -> List<Point> {
  thresholds.cutoffs.map(cutoff => {
    var ore = List<Block>(), stockpile_kg: i128 = 0, waste_kg: i128 = 0
    for block in blocks {
      if block.grades[0] >= cutoff.units {
        ore.push(block)
      } else if block.grades[0] >= thresholds.stockpile.units {
        stockpile_kg += block.wet_kg
      } else {
        waste_kg += block.wet_kg
      }
    }

    Point { cutoff, ore: plain_totals(ore), stockpile_kg, waste_kg }
  })
}
