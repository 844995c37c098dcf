// Tonnage curves: how some ground divides into ore, stockpile and waste at each candidate cutoff.
import ./bands { Bands }
import ./block { Percent, ppm }
import ./masked_sums { Parcel }
import ./totals { Totals }

// The nickel grades that decide where a block goes.
pub data Grades { cutoffs: List<Percent>, stockpile: Percent }

pub fn Grades.bands(self) -> Bands { Bands.of(([@stockpile] + @cutoffs).map(ppm)) }

// Ore has at least the cutoff's nickel. Of the rest, what has at least the stockpile grade is
// stockpile, and the remainder is waste.
pub data Point { cutoff: Percent, ore: Totals, stockpile_kg: i128, waste_kg: i128 }

pub type Curve { pub readonly total_kg: i128, pub readonly points: List<Point> }
  claim every point in @points { adds_up(point, @total_kg) }

spec fn adds_up(point: Point, total_kg: i128) -> Bool {
  point.ore.wet_kg + point.stockpile_kg + point.waste_kg == total_kg
}

pub fn Curve.of(parcels: [Parcel], grades: Grades) -> Curve {
  proved require masked_sums.are_in_order(parcels)
  claim result.points.size == grades.cutoffs.size

  // Every block has at least no nickel, so a grade of 0 gives the total.
  sums = masked_sums.totals_at_or_above(parcels, ([0, grades.stockpile] + grades.cutoffs).map(ppm))
  total_kg = sums[0].wet_kg
  worth_keeping_kg = sums[1].wet_kg

  var points = List<Point>()
  for i, cutoff in grades.cutoffs {
    ore = sums[2 + i]
    kept_kg = if cutoff > grades.stockpile { worth_keeping_kg } else { ore.wet_kg }
    points.push(Point {
      cutoff,
      ore,
      stockpile_kg: kept_kg - ore.wet_kg,
      waste_kg: total_kg - kept_kg,
    })
  }

  Curve { total_kg, points }
}
