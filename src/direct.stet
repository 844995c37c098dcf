// The planner without --reclaim, in which each period feeds the plant from its own ore.
part proofs/direct

import parallel
import ./blend { feeds_plant }
import ./curve { Curve, Point }
import ./ground { Entry, total_of, wet_mass }
import ./mining { Mined, mined_in }
import ./pit { Pit }
import ./schedule { Period, Schedule }

// One period's plan. `curve` has all its levels together. `choice` is none if no candidate works.
pub type DirectPlan {
  pub readonly period: Period,
  pub readonly curve: Curve,
  pub readonly choice: Point?,
}
  claim match @choice {
    some(chosen) => @curve.points.has(chosen) and feeds_plant(chosen.ore, @period.limits)
    none => every point in @curve.points { not feeds_plant(point.ore, @period.limits) }
  }
  // No lower candidate works.
  claim every point in @curve.points {
    if @choice is some(chosen) and point.cutoff < chosen.cutoff {
      not feeds_plant(point.ore, @period.limits)
    }
  }

spec fn DirectPlan.is_for(self, period: Period, pit: Pit) -> Bool {
  @period == period
    and @curve.thresholds == pit.thresholds
    and @curve.blocks == mined_in(period, pit.entries())
}

spec fn DirectPlan.promised_kg(self) -> Int {
  if @choice is some(chosen) { chosen.ore.wet_kg } else { 0 }
}

pub fn plan_periods(pit: Pit, schedule: Schedule) -> List<DirectPlan> {
  claim result.size == schedule.periods.size
  claim every i, period in schedule.periods { result[i].is_for(period, pit) }

  // The plant is never promised more than there is in the pit.
  claim result.sum(each => each.promised_kg()) <= pit.entries().sum(entry => entry.block.wet_kg)

  all = parallel.map(schedule.periods, period => plan_period(pit, period))
  prove every i, period in schedule.periods {
    all[i].promised_kg() <= mined_kg(period, pit.entries())
  } by {
    prove all[i].is_for(period, pit)
  }

  prove every n in 0..all.size + 1 {
    all[..n].sum(each => each.promised_kg())
      <= schedule.periods[..n].sum(period => mined_kg(period, pit.entries()))
  }

  proof nothing_is_mined_twice(schedule, pit.entries())
  all
}

fn plan_period(pit: Pit, period: Period) -> DirectPlan {
  claim result.is_for(period, pit)
  claim result.promised_kg() <= mined_kg(period, pit.entries())

  Mined { curve, .. } = Mined.of(pit, period)
  DirectPlan { period, curve, choice: blend.recommend(curve.points, period.limits) }
}
