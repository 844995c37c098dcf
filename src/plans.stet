// A plan for each period, from whichever planner was asked for.
import ./direct { DirectPlan }
import ./pit { Pit }
import ./reclaim { ReclaimPlan }
import ./schedule { Schedule }

pub type Plans = direct(List<DirectPlan>) | reclaiming(List<ReclaimPlan>)

// Only a plan that may reclaim can use the opening stock.
pub fn Plans.of(pit: Pit, schedule: Schedule, may_reclaim: Bool, opening: Pit?) -> Plans {
  if may_reclaim {
    :reclaiming(reclaim.plan_periods(pit, schedule, opening))
  } else {
    :direct(direct.plan_periods(pit, schedule))
  }
}

pub fn Plans.all_work(self) -> Bool {
  match self {
    :direct(plans) => plans.all(plan => plan.choice is not none)
    :reclaiming(plans) => plans.all(plan => plan.verdict is :workable(_, _))
  }
}
