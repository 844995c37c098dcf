// Tonnage curves: how some ground divides into ore, stockpile and waste at each candidate cutoff.
import ./bands { Bands }
import ./block { Block, Percent, Ppm, ppm }
import ./ground { mass_count, nickel_of, reaching, total_of, wet_mass }
import ./masked_sums { Parcel, at_or_above }
import ./totals { Totals }

// The nickel grades that decide where a block goes.
pub data Thresholds { cutoffs: List<Percent>, stockpile: Percent }

// No grade that decides where a block goes falls inside a band.
pub spec fn Thresholds.are_among(self, floors: [Ppm]) -> Bool {
  floors.has(ppm(@stockpile)) and every cutoff in @cutoffs { floors.has(ppm(cutoff)) }
}

pub spec fn Thresholds.start_a_band_at(self, grade: Int) -> Bool {
  grade == 0 or grade == @stockpile.units or any cutoff in @cutoffs { grade == cutoff.units }
}

// The band that starts at `start` ends just below the next threshold.
pub spec fn Thresholds.band_has(self, start: Int, nickel: Int) -> Bool {
  start <= nickel
    and not start < @stockpile.units <= nickel
    and every cutoff in @cutoffs { not start < cutoff.units <= nickel }
}

pub spec fn Thresholds.in_band(self, blocks: [Block], start: Int) -> [Block] {
  blocks.filter(block => @band_has(start, nickel_of(block)))
}

pub fn Thresholds.bands(self) -> Bands {
  claim @are_among(result.floors)
  claim every floor in result.floors { @start_a_band_at(floor) }

  Bands.of(([@stockpile] + @cutoffs).map(ppm))
}

// Ore has at least the cutoff's nickel. Of the rest, what has at least the stockpile grade is
// stockpile, and the remainder is waste.
pub data Point { cutoff: Percent, ore: Totals, stockpile_kg: i128, waste_kg: i128 }

// `blocks` is the ground that it describes, at `thresholds`.
pub type Curve {
  pub readonly total_kg: i128,
  pub readonly points: List<Point>,
  pub readonly blocks: ProofOnly<List<Block>>,
  pub readonly thresholds: ProofOnly<Thresholds>,
}
  // There's a point for each candidate, and every block is weighed in the place where it belongs.
  claim @points.size == @thresholds.cutoffs.size
  claim every i, point in @points { point.cutoff == @thresholds.cutoffs[i] }
  claim every point in @points { divides(point, @blocks, @thresholds.stockpile) }
  // No kilogram is lost or made up.
  claim @total_kg == total_of(@blocks, wet_mass)
  claim every point in @points { adds_up(point, @total_kg) }
  claim every point in @points {
    point.ore.wet_kg >= 0 and point.stockpile_kg >= 0 and point.waste_kg >= 0
  }

spec fn divides(point: Point, blocks: [Block], stockpile: Percent) -> Bool {
  cutoff = point.cutoff.units
  kept = blocks.filter(block => stockpile.units <= nickel_of(block) < cutoff)
  dumped = blocks.filter(block => nickel_of(block) < cutoff and nickel_of(block) < stockpile.units)
  point.ore.are_of(reaching(blocks, cutoff))
    and point.stockpile_kg == total_of(kept, wet_mass)
    and point.waste_kg == total_of(dumped, wet_mass)
}

spec fn adds_up(point: Point, total_kg: i128) -> Bool {
  point.ore.wet_kg + point.stockpile_kg + point.waste_kg == total_kg
}

// At this grade, it makes no difference that the blocks were pooled into parcels.
pub spec fn stand_for(parcels: [Parcel], blocks: [Block], grade: Int) -> Bool {
  every mass in 0..mass_count {
    at_or_above(parcels, grade, mass) == total_of(reaching(blocks, grade), mass)
  }
}

pub fn Curve.of(
  parcels: [Parcel],
  thresholds: Thresholds,
  blocks: ProofOnly<List<Block>>,
) -> Curve {
  proved require masked_sums.are_in_order(parcels)
  proved require stand_for(parcels, blocks, 0),
    stand_for(parcels, blocks, thresholds.stockpile.units)
  proved require every cutoff in thresholds.cutoffs { stand_for(parcels, blocks, cutoff.units) }
  claim result.blocks == blocks, result.thresholds == thresholds

  // Every block has at least no nickel, so a grade of 0 gives the total.
  sums = masked_sums.totals_at_or_above(
    parcels,
    ([0, thresholds.stockpile] + thresholds.cutoffs).map(ppm),
  )
  total_kg = sums[0].wet_kg
  worth_keeping_kg = sums[1].wet_kg

  prove worth_keeping_kg == at_or_above(parcels, thresholds.stockpile.units, wet_mass)
  prove total_kg == total_of(blocks, wet_mass)

  var points = List<Point>()
  for i, cutoff in thresholds.cutoffs {
    invariant points.size == i

    ore = sums[2 + i]
    prove ore.are_of(reaching(blocks, cutoff.units))
    prove ore.mass(wet_mass) == total_of(reaching(blocks, cutoff.units), wet_mass)
    proof rest_by_subtraction(blocks, cutoff.units, thresholds.stockpile.units)
    kept_kg = if cutoff > thresholds.stockpile { worth_keeping_kg } else { ore.wet_kg }
    points.push(Point {
      cutoff,
      ore,
      stockpile_kg: kept_kg - ore.wet_kg,
      waste_kg: total_kg - kept_kg,
    })
  }

  Curve { total_kg, points, blocks, thresholds: proof_only(thresholds) }
}

proof fn rest_by_subtraction(blocks: [Block], cutoff: Int, stockpile: Int) {
  spec kept_kg = total_of(reaching(blocks, min(cutoff, stockpile)), wet_mass)
  claim total_of(blocks.filter(block => stockpile <= nickel_of(block) < cutoff), wet_mass)
    == kept_kg - total_of(reaching(blocks, cutoff), wet_mass)
  claim total_of(
    blocks.filter(block => nickel_of(block) < cutoff and nickel_of(block) < stockpile),
    wet_mass,
  ) == total_of(blocks, wet_mass) - kept_kg
}
