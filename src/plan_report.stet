// Words a whole plan: a section for each period, and then the levels that need a second look.
import ./block { Level }
import ./direct { DirectPlan }
import ./figures { cutoff_heading, cutoff_text, legend, short, wet }
import ./gaps
import ./period_report { objections, ore_section, period_title, unworkable_section }
import ./pit { Pit }
import ./plans { Plans }
import ./reclaim_report
import ./schedule { Schedule }

pub fn text_of(plans: Plans, pit: Pit, schedule: Schedule) -> Text {
  var text = legend(pit.thresholds)
  match plans {
    :direct(periods) => for plan in periods { text.add(direct_section(plan)) }
    :reclaiming(periods) => for plan in periods { text.add(reclaim_report.section(plan, schedule)) }
  }

  unplanned = gaps.unplanned_levels(pit, schedule)
  if not unplanned.is_empty() {
    left = pit.curve_of(unplanned)
    text.add("\nLevels in no period ({wet(left.total_kg)} t): {level_list(unplanned)}\n")
  }

  missing = gaps.missing_levels(pit, schedule)
  if not missing.is_empty() {
    text.add("\nWarning: periods name levels with no blocks: {level_list(missing)}\n")
  }

  text
}

// Without --reclaim, a period has its cutoff, or else what's wrong with each of its candidates.
fn direct_section(plan: DirectPlan) -> Text {
  title = period_title(plan.period, plan.curve)
  if plan.choice is some(chosen) { return ore_section(title, chosen) }

  var rows: List<List<Text>> = [[cutoff_heading, "why not"]]
  for point in plan.curve.points {
    rows.push([cutoff_text(point.cutoff), objections(point.ore, plan.period.limits)])
  }

  unworkable_section(title, rows, [:right, :left])
}

fn level_list(levels: [Level]) -> Text { levels.map(short).join(", ") }
