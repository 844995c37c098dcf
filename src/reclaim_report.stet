// A period's section in a plan with --reclaim.
import ./blend { Limit }
import ./block { Number }
import ./feed { Feed }
import ./figures { cutoff_heading, cutoff_text, feed_table, short, wet }
import ./lots { Lot }
import ./measure { Measure }
import ./period_report { objections, ore_section, period_name, period_title, unworkable_section }
import ./reclaim { Balance, ReclaimPlan }
import ./schedule { Schedule }

pub fn section(plan: ReclaimPlan, schedule: Schedule) -> Text {
  title = period_title(plan.period, plan.curve)
  verdict = if plan.period.levels is none {
    stockpile_only_verdict(title, plan, schedule)
  } else {
    mining_verdict(title, plan, schedule)
  }

  verdict + balance_line(plan.balance)
}

fn mining_verdict(title: Str, plan: ReclaimPlan, schedule: Schedule) -> Text {
  match plan.verdict {
    :workable(feed, lots) => ore_section(title, feed.point) + reclaimed_lines(feed, lots, schedule)
    :unworkable(tried) => {
      limits = plan.period.limits
      reasons(title, tried.map(feed => reason_row(cutoff_text(feed.point.cutoff), feed, limits)))
    }
  }
}

fn stockpile_only_verdict(title: Str, plan: ReclaimPlan, schedule: Schedule) -> Text {
  match plan.verdict {
    :workable(feed, lots) => "{title}: stockpile only\n{reclaimed_lines(feed, lots, schedule)}"
    // With no ore, every candidate has the same feed.
    :unworkable(tried) => reasons(title, [reason_row("-", tried[0], plan.period.limits)])
  }
}

fn reasons(title: Str, take rows: List<List<Text>>) -> Text {
  rows.insert(0, [cutoff_heading, "lots", "why not"])
  unworkable_section(title, rows, [:right, :right, :left])
}

fn reason_row(take cutoff: Text, feed: Feed, limits: [Limit]) -> List<Text> {
  [cutoff, "{feed.lot_count}", objections(feed.totals, limits)]
}

// With no lots, the feed is just the ore, so it isn't printed again.
fn reclaimed_lines(feed: Feed, lots: [Lot], schedule: Schedule) -> Text {
  var text = ""
  for lot in lots { text.add(lot_line(lot, schedule)) }
  if not lots.is_empty() { text.add(feed_table(feed.totals)) }
  text
}

fn lot_line(lot: Lot, schedule: Schedule) -> Text {
  source: Text = if lot.period is some(at) { period_name(schedule.periods[at]) } else { "opening" }
  band = cutoff_text(Number.units(lot.band))
  "Reclaim {source} level {short(lot.level)} from {band}% Ni: {wet(lot.totals.wet_kg)} t\n"
}

fn balance_line(balance: Balance) -> Text {
  changes = "+ {wet(balance.added_kg)} added - {wet(balance.reclaimed_kg)} reclaimed"
  sum = "Stockpile: {wet(balance.start_kg)} {changes} = {wet(balance.left.wet_kg)} t"
  grade = Measure.ni.of(balance.left) else return "{sum}\n"
  "{sum} at {grade.to_fixed(Measure.ni.places)}% Ni\n"
}
