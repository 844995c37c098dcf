// The tonnage curves of the mining levels.
import ./bands
import ./block { Level, Ppm }
import ./curve { Curve, Grades }
import ./masked_sums { Parcel }
import ./tally { Tally }
import ./totals { Totals }

// A curve is worked out when it's asked for, so the tallies are all that stays in memory.
pub type Pit {
  pub readonly grades: Grades,
  pub readonly levels: List<Level>,  // those that have blocks, from the highest down
  floors: List<Ppm>,
  tallies: List<Tally>,
}
  claim bands.are_rising(@floors)

// The tallies have to have the bands of `grades`.
pub fn Pit.of(take tallies: List<Tally>, grades: Grades) -> Pit {
  var levels = tallies.flat_map(tally => tally.levels())
  levels.sort_by_int(level => level.units)
  levels.dedup()
  levels.reverse()
  Pit { grades, levels, floors: grades.bands().floors, tallies }
}

// Returns the curve of some levels together.
pub fn Pit.curve_of(self, levels: [Level]) -> Curve {
  var by_band = List.filled(@floors.size, Totals {})
  for tally in @tallies {
    for level in levels { tally.add_level_to(level, edit by_band) }
  }

  var parcels = List<Parcel>()
  parcels.reserve(by_band.size)
  for band, totals in by_band {
    invariant masked_sums.are_in_order(parcels)
    invariant every parcel in parcels { band > 0 and parcel.nickel <= @floors[band - 1] }

    if totals.wet_kg > 0 { parcels.push(Parcel { nickel: @floors[band], totals }) }
  }

  Curve.of(parcels, @grades)
}

pub fn Pit.curve_where(self, is_chosen: fn(Level) -> Bool) -> Curve {
  @curve_of(@levels.filter(is_chosen))
}
