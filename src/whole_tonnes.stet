// Rounds a row of a curve to whole tonnes, so that it still adds up to the curve's rounded total.
import ./curve { Curve, Point }
import ./measure { tonnes }

// A row's wet masses.
pub data WholeTonnes { ore: i128, stockpile: i128, waste: i128 }

// The ore is the nearest tonne. That way it never rises with the cutoff, and is never less than the
// dry ore.
pub fn WholeTonnes.of(point: Point) -> WholeTonnes {
  require point.ore.wet_kg >= 0, point.stockpile_kg >= 0, point.waste_kg >= 0

  spec total_kg = point.ore.wet_kg + point.stockpile_kg + point.waste_kg
  claim result.ore == to_nearest(point.ore.wet_kg)
  claim result.ore + result.stockpile == to_nearest(point.ore.wet_kg + point.stockpile_kg)
  claim result.ore + result.stockpile + result.waste == to_nearest(total_kg)
  claim is_a_rounding_of(result.stockpile, point.stockpile_kg)
  claim is_a_rounding_of(result.waste, point.waste_kg)

  // Rounding running totals leaves the waste the same, however the rest is divided.
  ore = nearest(point.ore.wet_kg)
  kept = nearest(point.ore.wet_kg + point.stockpile_kg)
  total = nearest(point.ore.wet_kg + point.stockpile_kg + point.waste_kg)
  WholeTonnes { ore, stockpile: kept - ore, waste: total - kept }
}

// In any two rows of a table, the same waste prints the same, and a higher cutoff has no less.
pub proof fn waste_is_steady(curve: Curve, row: Point, other: Point) {
  require curve.points.has(row), curve.points.has(other)

  spec waste = WholeTonnes.of(row).waste
  spec other_waste = WholeTonnes.of(other).waste
  claim if row.waste_kg == other.waste_kg { waste == other_waste }
  claim if row.cutoff <= other.cutoff { waste <= other_waste }
}

// This rounds as a table's title does.
fn nearest(kg: i128) -> i128 {
  claim if kg >= 0 { result == to_nearest(kg) }

  tonnes(kg).scaled(1, :half_up)
}

spec fn to_nearest(kg: Int) -> Int { (kg + 500) / 1000 }

// It's less than a tonne from the exact mass. So a mass of nothing stays nothing.
spec fn is_a_rounding_of(whole: Int, exact_kg: Int) -> Bool {
  whole >= 0 and -1000 < whole * 1000 - exact_kg < 1000
}
