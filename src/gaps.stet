// Where the pit's levels and the schedule's don't match. Both kinds of plan end with these.
import ./block { Level }
import ./pit { Pit, highest_first }
import ./schedule { Period, Schedule }

// Returns the levels that have blocks and are in no period, from the highest down.
pub fn unplanned_levels(pit: Pit, schedule: Schedule) -> List<Level> {
  pit.levels.filter(level => not schedule.mines(level))
}

// Returns the levels that a period names and that have no blocks, from the highest down.
pub fn missing_levels(pit: Pit, schedule: Schedule) -> List<Level> {
  claim every level: Level {
    result.has(level)
      == (is_named(level, schedule.periods)
        and every entry in pit.entries() { entry.level != level })
  }

  claim every j in 0..result.size {
    every i in 0..j { result[i] > result[j] }
  }

  present = Set.of(pit.levels)
  var missing = List<Level>()
  for done, period in schedule.periods {
    invariant every level: Level {
      missing.has(level) == (is_named(level, schedule.periods[..done]) and not present.has(level))
    }

    range = period.levels else continue
    if not present.has(range.top) { missing.push(range.top) }
    if not present.has(range.bottom) { missing.push(range.bottom) }
  }

  highest_first(missing)
}

spec fn is_named(level: Level, periods: [Period]) -> Bool {
  any period in periods {
    period.levels is some(range) and (level == range.top or level == range.bottom)
  }
}
