// The tonnage curves of the mining levels.
part proofs/pit

import ./bands { band_of }
import ./block { Block, Level, Ppm }
import ./curve { Curve, Thresholds }
import ./ground { Entry, blocks_in, mass_count, mass_of, nickel_of, reaching, total_of, wet_mass }
import ./masked_sums { Parcel, at_or_above }
import ./tally { Tally, pooled }
import ./totals { Totals }

// A curve is worked out when it's asked for, so the tallies are all that stays in memory.
pub type Pit {
  pub readonly thresholds: Thresholds,
  pub readonly levels: List<Level>,
  floors: List<Ppm>,
  tallies: List<Tally>,
}
  // `levels` has just those that have blocks, from the highest down.
  claim every level: Level {
    @levels.has(level) == any entry in entries_of(@tallies) { entry.level == level }
  }
  claim every j in 0..@levels.size {
    every i in 0..j { @levels[i] > @levels[j] }
  }
  claim bands.are_rising(@floors) and @thresholds.are_among(@floors)
  claim every floor in @floors { @thresholds.start_a_band_at(floor) }
  claim every each in @tallies { each.bands.floors == @floors }

pub spec fn entries_of(tallies: [Tally]) -> [Entry] { tallies.flat_map(each => each.entries) }

// Every block that any core has read.
pub spec fn Pit.entries(self) -> [Entry] { entries_of(@tallies) }

pub spec fn have_no_repeats(levels: [Level]) -> Bool {
  every j in 0..levels.size {
    every i in 0..j { levels[i] != levels[j] }
  }
}

pub fn Pit.of(take tallies: List<Tally>, thresholds: Thresholds) -> Pit {
  claim result.entries() == entries_of(tallies), result.thresholds == thresholds

  floors = thresholds.bands().floors
  if tallies.any(each => each.bands.floors != floors) { panic("a tally has other bands") }

  var levels = List<Level>()
  for done, each in tallies {
    invariant every level: Level {
      levels.has(level) == any entry in entries_of(tallies[..done]) { entry.level == level }
    }

    levels.append(each.levels())
  }

  Pit { thresholds, levels: highest_first(levels), floors, tallies }
}

// Returns each of the levels once, in the order that they're printed.
pub fn highest_first(take levels: List<Level>) -> List<Level> {
  claim every level: Level { result.has(level) == (old levels).has(level) }
  claim every j in 0..result.size {
    every i in 0..j { result[i] > result[j] }
  }

  levels.sort_by_int(level => level.units)
  levels.dedup()
  levels.reverse()
  levels
}

// Returns the curve of some levels together.
pub fn Pit.curve_of(self, levels: [Level]) -> Curve {
  proved require have_no_repeats(levels)
  claim result.blocks == blocks_in(@entries(), levels), result.thresholds == @thresholds

  Curve.of(@parcels_of(levels), @thresholds, proof_only(blocks_in(@entries(), levels)))
}

pub spec fn rise_in_nickel(parcels: [Parcel]) -> Bool {
  every j in 0..parcels.size {
    every i in 0..j { parcels[i].nickel < parcels[j].nickel }
  }
}

// The parcel has all of these blocks that are in one band, and weighs something.
pub spec fn is_band(parcel: Parcel, blocks: [Block], thresholds: Thresholds) -> Bool {
  thresholds.start_a_band_at(parcel.nickel)
    and parcel.totals.wet_kg > 0
    and parcel.totals.are_of(thresholds.in_band(blocks, parcel.nickel))
}

// Returns a parcel for each band that weighs anything in these levels, from the leanest up. Its
// nickel is where the band starts.
pub fn Pit.parcels_of(self, levels: [Level]) -> List<Parcel> {
  proved require have_no_repeats(levels)
  spec blocks = blocks_in(@entries(), levels)
  claim rise_in_nickel(result)
  claim every parcel in result { is_band(parcel, blocks, @thresholds) }
  claim every floor in @floors { curve.stand_for(result, blocks, floor) }

  by_band = @totals_by_band(levels)
  var parcels = List<Parcel>()
  parcels.reserve(by_band.size)
  for band, totals in by_band {
    invariant every parcel in parcels { band > 0 and parcel.nickel <= @floors[band - 1] }
    invariant rise_in_nickel(parcels)
    invariant every parcel in parcels { is_band(parcel, blocks, @thresholds) }
    invariant every from, floor in @floors {
      every mass in 0..mass_count {
        at_or_above(parcels, floor, mass) == in_bands(blocks, @floors, from, band, mass)
      }
    }

    prove totals.are_of(@thresholds.in_band(blocks, @floors[band])) by {
      prove every mass in 0..mass_count {
        totals.mass(mass) == total_of(@thresholds.in_band(blocks, @floors[band]), mass)
      } by {
        band_is_between_thresholds(blocks, @floors, @thresholds, band, mass)
      }
    }

    spec before = parcels
    if totals.wet_kg > 0 { parcels.push(Parcel { nickel: @floors[band], totals }) }
    prove every from, floor in @floors {
      every mass in 0..mass_count {
        at_or_above(parcels, floor, mass) == in_bands(blocks, @floors, from, band + 1, mass)
      }
    } by {
      prove totals.wet_kg == totals.mass(wet_mass)
      prove totals.mass(wet_mass) == in_bands(blocks, @floors, band, band + 1, wet_mass)
      one_more_band(blocks, @floors, from, band, mass)
      weightless_band_is_empty(blocks, @floors, band, mass)
      prove at_or_above(parcels, floor, mass)
        == at_or_above(before, floor, mass) + if from <= band { totals.mass(mass) } else { 0 }
    }
  }

  prove every from, floor in @floors { curve.stand_for(parcels, blocks, floor) } by {
    prove every mass in 0..mass_count {
      at_or_above(parcels, floor, mass) == total_of(reaching(blocks, floor), mass)
    } by {
      richer_bands_reach_a_floor(blocks, @floors, from, mass)
    }
  }

  parcels
}

// Joins the cores' tallies.
fn Pit.totals_by_band(self, levels: [Level]) -> List<Totals> {
  proved require have_no_repeats(levels)
  claim are_by_band(result, @floors, blocks_in(@entries(), levels))

  var by_band = List.filled(@floors.size, Totals {})
  for done, each in @tallies {
    invariant are_by_band(by_band, @floors, blocks_in(entries_of(@tallies[..done]), levels))

    spec earlier = blocks_in(entries_of(@tallies[..done]), levels)
    for at, level in levels {
      invariant are_by_band(by_band, @floors, earlier + blocks_in(each.entries, levels[..at]))

      each.add_level_to(level, edit by_band)
      prove levels[..at + 1] == levels[..at] + [level]
      prove every band, totals in by_band {
        every mass in 0..mass_count {
          totals.mass(mass) == in_bands(
            earlier + blocks_in(each.entries, levels[..at + 1]),
            @floors,
            band,
            band + 1,
            mass,
          )
        }
      } by {
        one_more_level(each.entries, @floors, levels[..at], level, band, mass)
      }
    }
  }

  by_band
}
