// Words and tables for the planner.
import cores
import parallel
import printf
import unicode
import ./blend { Limit }
import ./block { Level, Number }
import ./curve { Curve, Point }
import ./figures {
  Makeup, Precision, cutoff_heading, cutoff_text, feed_table, legend, point_table, short, wet,
}
import ./lots { Lot }
import ./measure { Measure }
import ./pit { Pit }
import ./plan { Outcome }
import ./reclaim { Balance }
import ./schedule { Levels, Period, Schedule }
import ./totals { Totals }

// About how many rows of curves are in memory at a time.
const rows_per_batch = 1024

// Writes a table for each level, and one for the whole pit.
pub fn write_curves<E>(pit: Pit, makeup: Makeup, precision: Precision, write: fn([u8]) fails E) {
  write(legend(pit.grades))
  levels_per_batch = max(rows_per_batch / (pit.grades.cutoffs.size + 1), cores.count())
  for levels in pit.levels.chunks(levels_per_batch) {
    tables = parallel.map(
      levels,
      level => curve_table("Level {short(level)}", pit.curve_of([level]), makeup, precision),
    )
    for text in tables { write(text) }
  }

  write(curve_table("Whole pit", pit.curve_of(pit.levels), makeup, precision))
}

// Returns each period's cutoff, or else what's wrong with each of its candidates.
pub fn recommendations(pit: Pit, schedule: Schedule, outcomes: [Outcome]) -> Text {
  plan_text(pit, schedule, outcomes.map(period_section))
}

// The same, with what each period reclaims and what it leaves on the stockpile.
pub fn with_reclaiming(pit: Pit, schedule: Schedule, outcomes: [reclaim.Outcome]) -> Text {
  sections =
    outcomes.map(outcome => reclaim_section(outcome, schedule) + balance_line(outcome.balance))
  plan_text(pit, schedule, sections)
}

fn plan_text(pit: Pit, schedule: Schedule, sections: [Text]) -> Text {
  var text = legend(pit.grades)
  for section in sections { text.add(section) }

  unmined = pit.levels.filter(level => not schedule.mines(level))
  if not unmined.is_empty() {
    left = pit.curve_of(unmined)
    text.add("\nLevels in no period ({wet(left.total_kg)} t): {level_list(unmined)}\n")
  }

  missing = plan.missing_levels(pit, schedule)
  if not missing.is_empty() {
    text.add("\nWarning: periods name levels with no blocks: {level_list(missing)}\n")
  }

  text
}

fn period_section(outcome: Outcome) -> Text {
  title = period_title(outcome.period, outcome.curve)
  if outcome.choice is some(chosen) { return ore_section(title, chosen) }

  var rows: List<List<Text>> = [[cutoff_heading, "why not"]]
  for point in outcome.curve.points {
    rows.push([cutoff_text(point.cutoff), objections(point.ore, outcome.period.limits)])
  }

  unworkable_section(title, rows, [:right, :left])
}

fn reclaim_section(outcome: reclaim.Outcome, schedule: Schedule) -> Text {
  title = period_title(outcome.period, outcome.curve)
  is_mining = outcome.period.levels is not none
  match outcome.verdict {
    :workable(feed, reclaimed) => {
      var text = if is_mining {
        ore_section(title, feed.point)
      } else {
        "{title}: stockpile only\n"
      }

      for lot in reclaimed { text.add(lot_line(lot, schedule)) }
      if not reclaimed.is_empty() { text.add(feed_table(feed.totals)) }
      text
    }
    :unworkable(tried) => {
      var rows: List<List<Text>> = [[cutoff_heading, "lots", "why not"]]

      // With no ore, every candidate has the same feed.
      for feed in if is_mining { tried[..] } else { tried[..1] } {
        cutoff: Text = if is_mining { cutoff_text(feed.point.cutoff) } else { "-" }
        rows.push([cutoff, "{feed.lot_count}", objections(feed.totals, outcome.period.limits)])
      }

      unworkable_section(title, rows, [:right, :right, :left])
    }
  }
}

fn ore_section(title: Str, chosen: Point) -> Text {
  row = point_table([chosen], :qualities, :kilogram)
  "{title}: cutoff {cutoff_text(chosen.cutoff)}% Ni\n{row}"
}

fn unworkable_section(title: Str, rows: [List<Text>], alignments: [unicode.Align]) -> Text {
  "{title}: NO WORKABLE CUTOFF\n{unicode.format_table(rows, alignments)}"
}

fn lot_line(lot: Lot, schedule: Schedule) -> Text {
  source: Text = if lot.period is some(at) { period_name(schedule.periods[at]) } else { "opening" }
  band = cutoff_text(Number.units(lot.band))
  "Reclaim {source} level {short(lot.level)} from {band}% Ni: {wet(lot.totals.wet_kg)} t\n"
}

fn balance_line(balance: Balance) -> Text {
  changes = "+ {wet(balance.added_kg)} added - {wet(balance.reclaimed_kg)} reclaimed"
  sum = "Stockpile: {wet(balance.start_kg)} {changes} = {wet(balance.left.wet_kg)} t"
  grade = Measure.ni.of(balance.left) else return "{sum}\n"
  "{sum} at {grade.to_fixed(Measure.ni.places)}% Ni\n"
}

fn period_title(period: Period, curve: Curve) -> Text {
  levels = period.levels else return "\n{period_name(period)} (no mining)"
  "\n{period_name(period)} ({level_range(levels)}, {wet(curve.total_kg)} t)"
}

fn period_name(period: Period) -> Text { printf.replace_control_chars(period.name) }

fn level_range(levels: Levels) -> Text {
  if levels.top == levels.bottom { return "level {short(levels.top)}" }
  "levels {short(levels.top)} to {short(levels.bottom)}"
}

fn level_list(levels: [Level]) -> Text { levels.map(short).join(", ") }

fn objections(ore: Totals, limits: [Limit]) -> Text {
  if not blend.has_dry_mass(ore) { return "no ore" }
  broken = limits.filter(limit => not limit.is_met_by(ore))
  broken.map(limit => objection(ore, limit)).join("; ")
}

fn objection(ore: Totals, limit: Limit) -> Text {
  measure = limit.measure
  actual = measure.of(ore) else return "{measure.name} has no value"

  // It's rounded away from the limit, so that a near miss doesn't print as the limit itself.
  comparison = match limit.bound {
    :min => "{actual.to_fixed(measure.places, :floor)} <"
    :max => "{actual.to_fixed(measure.places, :ceiling)} >"
  }

  "{measure.name} {comparison} {short(limit.value)}"
}

fn curve_table(title: Str, curve: Curve, makeup: Makeup, precision: Precision) -> Text {
  "\n{title}: {wet(curve.total_kg, precision)} t\n{point_table(curve.points, makeup, precision)}"
}
