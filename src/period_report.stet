// The parts of a period's section that both kinds of plan print.
import printf
import unicode
import ./blend { Limit }
import ./curve { Curve, Point }
import ./figures { cutoff_text, point_table, short, wet }
import ./schedule { Levels, Period }
import ./totals { Totals }

pub fn period_title(period: Period, curve: Curve) -> Text {
  levels = period.levels else return "\n{period_name(period)} (no mining)"
  "\n{period_name(period)} ({level_range(levels)}, {wet(curve.total_kg)} t)"
}

pub fn period_name(period: Period) -> Text { printf.replace_control_chars(period.name) }

fn level_range(levels: Levels) -> Text {
  if levels.top == levels.bottom { return "level {short(levels.top)}" }
  "levels {short(levels.top)} to {short(levels.bottom)}"
}

pub fn ore_section(title: Str, chosen: Point) -> Text {
  row = point_table([chosen], :qualities, :kilogram)
  "{title}: cutoff {cutoff_text(chosen.cutoff)}% Ni\n{row}"
}

pub fn unworkable_section(title: Str, rows: [List<Text>], alignments: [unicode.Align]) -> Text {
  "{title}: NO WORKABLE CUTOFF\n{unicode.format_table(rows, alignments)}"
}

pub fn objections(ore: Totals, limits: [Limit]) -> Text {
  if not blend.has_dry_mass(ore) { return "no ore" }
  broken = limits.filter(limit => not limit.is_met_by(ore))
  broken.map(limit => objection(ore, limit)).join("; ")
}

fn objection(ore: Totals, limit: Limit) -> Text {
  measure = limit.measure
  actual = measure.of(ore) else return "{measure.name} has no value"

  // It's rounded away from the limit, so that a near miss doesn't print as the limit itself.
  comparison = match limit.bound {
    :min => "{actual.to_fixed(measure.places, :floor)} <"
    :max => "{actual.to_fixed(measure.places, :ceiling)} >"
  }

  "{measure.name} {comparison} {short(limit.value)}"
}
