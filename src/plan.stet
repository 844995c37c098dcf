// A cutoff for each period.
import parallel
import ./blend { feeds_plant }
import ./curve { Curve, Point }
import ./pit { Pit }
import ./schedule { Period, Schedule }

// `curve` has all of the period's levels together. `choice` is none if no candidate works.
pub type Outcome {
  pub readonly period: Period,
  pub readonly curve: Curve,
  pub readonly choice: Point?,
}
  claim match @choice {
    some(chosen) => @curve.points.has(chosen) and feeds_plant(chosen.ore, @period.limits)
    none => every point in @curve.points { not feeds_plant(point.ore, @period.limits) }
  }

pub fn outcomes(pit: Pit, schedule: Schedule) -> List<Outcome> {
  claim result.size == schedule.periods.size

  parallel.map(schedule.periods, period => outcome(pit, period))
}

fn outcome(pit: Pit, period: Period) -> Outcome {
  curve = pit.curve_where(level => period.mines(level))
  Outcome { period, curve, choice: blend.recommend(curve.points, period.limits) }
}
