// Divides stockpiled ground into lots, one for each level and grade band.
import ./block { Level, Ppm }
import ./ground { mass_count }
import ./pit { Pit }
import ./totals { Totals }

pub data Lot {
  period: Size?,  // the position of the period that left it, or none for the opening stock
  level: Level,
  band: Ppm,  // where its band starts
  totals: Totals,
}

// Returns the lots of these levels, in the bands that start from `from` to just below `below`.
pub fn lots_in(pit: Pit, levels: [Level], from: Ppm, below: Int, period: Size?) -> List<Lot> {
  var lots = List<Lot>()
  for level in levels {
    kept = pit.parcels_of([level]).filter(parcel => from <= parcel.nickel < below)
    lots.append(kept.map(parcel => Lot {
      period,
      level,
      band: parcel.nickel,
      totals: parcel.totals,
    }))
  }

  lots
}

// One mass of some lots together, as the ground module numbers them.
pub spec fn mass_in(lots: [Lot], mass: Int) -> Int { lots.sum(lot => lot.totals.mass(mass)) }

pub fn total(lots: [Lot]) -> Totals {
  claim every mass in 0..mass_count { result.mass(mass) == mass_in(lots, mass) }

  var totals = Totals {}
  for done, lot in lots {
    invariant every mass in 0..mass_count { totals.mass(mass) == mass_in(lots[..done], mass) }

    totals.add(lot.totals)
  }

  totals
}
