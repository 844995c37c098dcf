// The plant's blend limits, and the choice of a cutoff that meets them.
import ./block { Number }
import ./curve { Point }
import ./measure { Measure }
import ./totals { Totals }

pub type Bound = min | max

// A value that's exactly at the limit meets it.
pub data Limit { bound: Bound, measure: Measure, value: Number }

// What it means to meet a limit, straight from the totals and with no division. It has its own
// formula for each measure, so that a slip in the measure module can't hide.
spec fn meets(ore: Totals, limit: Limit) -> Bool {
  match limit.measure {
    :wet_t => is_within(ore.wet_kg, 1000, limit)
    :dry_t => is_within(ore.dry_mg, 1000 * 1_000_000, limit)
    :moisture => {
      wet_mg = ore.wet_kg * 1_000_000
      is_within(100 * (wet_mg - ore.dry_mg), wet_mg, limit)
    }
    :ni => is_grade_within(ore, 0, limit)
    :fe => is_grade_within(ore, 1, limit)
    :sio2 => is_grade_within(ore, 2, limit)
    :mgo => is_grade_within(ore, 3, limit)
    :al2o3 => is_grade_within(ore, 4, limit)
    :sio2_mgo => is_within(ore.contents_ng[2], ore.contents_ng[3], limit)
  }
}

// A grade is a percentage of the dry mass.
spec fn is_grade_within(ore: Totals, assay: Int, limit: Limit) -> Bool {
  0 <= assay < 5 and is_within(100 * ore.contents_ng[assay], ore.dry_mg * 1_000_000, limit)
}

spec fn is_within(part: Int, whole: Int, limit: Limit) -> Bool {
  whole > 0 and match limit.bound {
    :min => part * 10_000 >= limit.value.units * whole
    :max => part * 10_000 <= limit.value.units * whole
  }
}

pub spec fn feeds_plant(ore: Totals, limits: [Limit]) -> Bool {
  ore.dry_mg > 0 and every limit in limits { meets(ore, limit) }
}

pub fn Limit.is_met_by(self, ore: Totals) -> Bool {
  claim result == meets(ore, self)

  actual = @measure.of(ore) else return false

  // Multiplying a huge limit by the denominator could overflow. Dividing is just as exact, as long
  // as it rounds toward breaking the limit.
  units = actual.numerator * 10_000
  match @bound {
    :min => units.floor_div(actual.denominator) >= @value.units
    :max => -(-units).floor_div(actual.denominator) <= @value.units
  }
}

pub fn has_dry_mass(ore: Totals) -> Bool { ore.dry_mg > 0 }

pub fn is_workable(ore: Totals, limits: [Limit]) -> Bool {
  claim result == feeds_plant(ore, limits)

  has_dry_mass(ore) and limits.all(limit => limit.is_met_by(ore))
}

// Returns the lowest cutoff that works, which is the one that sends the plant the most nickel.
pub fn recommend(points: [Point], limits: [Limit]) -> Point? {
  claim if result is some(chosen) { points.has(chosen) and feeds_plant(chosen.ore, limits) }
  claim every point in points {
    if feeds_plant(point.ore, limits) { result is some(chosen) and chosen.cutoff <= point.cutoff }
  }

  points.filter(point => is_workable(point.ore, limits)).min_by(point => point.cutoff)
}
