// Divides stockpiled ground into lots, one for each level and grade band.
part proofs/lots

import ./block { Block, Level, Ppm, whole_ppm }
import ./curve { Thresholds, stand_for }
import ./ground { Entry, between, blocks_in, mass_count, reaching, total_of }
import ./masked_sums { Parcel, at_or_above }
import ./pit { Pit, have_no_repeats, is_band }
import ./totals { Totals }

// The end of a range of grades that leaves none out. An end is never in its range, and a block can
// be all nickel, so it's one past the highest grade.
pub const above_every_grade = whole_ppm + 1

pub data Lot {
  period: Size?,  // the position of the period that left it, or none for the opening stock
  level: Level,
  band: Ppm,  // where its band starts
  totals: Totals,
}

// It has all the blocks of its level and band, and weighs something.
pub spec fn Lot.is_in(self, pit: Pit) -> Bool {
  is_band(
    Parcel { nickel: @band, totals: @totals },
    blocks_in(pit.entries(), [@level]),
    pit.thresholds,
  )
}

// No two lots have the same period, level and band.
pub spec fn are_distinct(lots: [Lot]) -> Bool {
  every period: Size?, level: Level, band: Ppm { count_at(lots, period, level, band) <= 1 }
}

pub spec fn count_at(lots: [Lot], period: Size?, level: Level, band: Ppm) -> Int {
  lots.count(lot => lot.period == period and lot.level == level and lot.band == band)
}

// These lots have each of the blocks of some levels and grades once, and no other.
pub spec fn are_lots_of(
  lots: [Lot],
  pit: Pit,
  levels: [Level],
  from: Int,
  below: Int,
  period: Size?,
) -> Bool {
  are_distinct(lots)
    and (every lot in lots {
      lot.is_in(pit) and lot.period == period and levels.has(lot.level) and from <= lot.band < below
    })
    and every mass in 0..mass_count {
      mass_in(lots, mass) == total_of(between(blocks_in(pit.entries(), levels), from, below), mass)
    }
}

// Returns the lots of these levels, in the bands that start from `from` to just below `below`.
pub fn lots_in(pit: Pit, levels: [Level], from: Ppm, below: Int, period: Size?) -> List<Lot> {
  proved require have_no_repeats(levels), splits_no_band(pit.thresholds, from, below)
  claim are_lots_of(result, pit, levels, from, below, period)

  var lots = List<Lot>()
  for done, level in levels {
    invariant are_lots_of(lots, pit, levels[..done], from, below, period)

    more = lots_in_level(pit, level, from, below, period)
    proof one_more_level(lots, more, pit, levels[..done], level, from, below, period)
    lots.append(more)
  }

  lots
}

pub spec fn splits_no_band(thresholds: Thresholds, from: Int, below: Int) -> Bool {
  thresholds.start_a_band_at(from)
    and (thresholds.start_a_band_at(below) or below >= above_every_grade)
}

fn lots_in_level(pit: Pit, level: Level, from: Ppm, below: Int, period: Size?) -> List<Lot> {
  proved require splits_no_band(pit.thresholds, from, below)
  claim are_lots_of(result, pit, [level], from, below, period)

  parcels = pit.parcels_of([level])
  kept = parcels.filter(parcel => from <= parcel.nickel < below)
  lots = kept.map(parcel => Lot { period, level, band: parcel.nickel, totals: parcel.totals })
  spec blocks = blocks_in(pit.entries(), [level])
  prove stand_for(parcels, blocks, from)
  prove stand_for(parcels, blocks, below) by {
    if below >= above_every_grade { nothing_is_richer(parcels, blocks, below) }
  }

  prove every mass in 0..mass_count {
    mass_in(lots, mass) == total_of(between(blocks, from, below), mass)
  } by {
    parcels_between(parcels, from, below, mass)
    blocks_between(blocks, from, below, mass)
  }

  prove are_distinct(lots) by { rising_bands_are_distinct(lots) }
  lots
}

// One mass of some lots together, as the ground module numbers them.
pub spec fn mass_in(lots: [Lot], mass: Int) -> Int { lots.sum(lot => lot.totals.mass(mass)) }

pub fn total(lots: [Lot]) -> Totals {
  claim every mass in 0..mass_count { result.mass(mass) == mass_in(lots, mass) }

  var totals = Totals {}
  for lot in lots { totals.add(lot.totals) }
  totals
}
