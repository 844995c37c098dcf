// Rounds a row of a curve to whole tonnes, so that it still adds up to the curve's rounded total.
import ./curve { Curve, Point }
import ./measure { tonnes }

// Rounds the stockpile and the waste, which stay in kilograms. The ore is left exact for the sake
// of its grades, and is always printed to the nearest tonne. That way it never rises with the
// cutoff, and is never less than the dry ore.
pub fn balanced(point: Point) -> Point {
  require point.ore.wet_kg >= 0, point.stockpile_kg >= 0, point.waste_kg >= 0

  spec total_kg = point.ore.wet_kg + point.stockpile_kg + point.waste_kg
  spec rest_kg = to_nearest(total_kg) - to_nearest(point.ore.wet_kg)
  claim result.cutoff == point.cutoff, result.ore == point.ore
  claim result.stockpile_kg + result.waste_kg == rest_kg
  claim is_a_rounding_of(result.stockpile_kg, point.stockpile_kg)
  claim is_a_rounding_of(result.waste_kg, point.waste_kg)
  claim to_nearest(point.ore.wet_kg) + result.stockpile_kg
    == to_nearest(point.ore.wet_kg + point.stockpile_kg)

  // Rounding running totals leaves the waste the same, however the rest is divided.
  ore_kg = nearest(point.ore.wet_kg)
  kept_kg = nearest(point.ore.wet_kg + point.stockpile_kg)
  title_kg = nearest(point.ore.wet_kg + point.stockpile_kg + point.waste_kg)
  Point { ..point, stockpile_kg: kept_kg - ore_kg, waste_kg: title_kg - kept_kg }
}

// In any two rows of a table, the same waste prints the same, and a higher cutoff has no less.
pub proof fn waste_is_steady(curve: Curve, row: Point, other: Point) {
  require curve.points.has(row), curve.points.has(other)
  claim if row.waste_kg == other.waste_kg { balanced(row).waste_kg == balanced(other).waste_kg }
  claim if row.cutoff <= other.cutoff { balanced(row).waste_kg <= balanced(other).waste_kg }
}

// This rounds as printing does.
fn nearest(kg: i128) -> i128 {
  claim if kg >= 0 { result == to_nearest(kg) }

  tonnes(kg).scaled(1, :half_up) * 1000
}

spec fn to_nearest(kg: Int) -> Int { (kg + 500) / 1000 * 1000 }

// It's in whole tonnes, and less than one from the exact mass. So a mass of nothing stays nothing.
spec fn is_a_rounding_of(kg: Int, exact_kg: Int) -> Bool {
  kg >= 0 and kg % 1000 == 0 and -1000 < kg - exact_kg < 1000
}
