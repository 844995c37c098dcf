// Reads the schedule, a CSV file with a line for each period.
import ./blend { Bound, Limit }
import ./block { Number }
import ./measure { Measure }
import ./schedule { Levels, Period, Schedule }
import ./sheet { Mistake, excerpt, is_only }

data LimitColumn { at: Size, bound: Bound, measure: Measure }

data Layout {
  names: List<Text>,
  period: Size,
  from_level: Size,
  to_level: Size,
  limits: List<LimitColumn>,
}

// Every column is one of the period's three, or else is the limit that its name says.
spec fn Layout.is_whole(self) -> Bool {
  is_only(@names, @period, "period")
    and is_only(@names, @from_level, "from_level")
    and is_only(@names, @to_level, "to_level")
    and (every column in @limits {
      is_only(@names, column.at, column.bound.name + "_" + column.measure.name)
    })
    and every at in 0..@names.size {
      at == @period
        or at == @from_level
        or at == @to_level
        or any column in @limits { column.at == at }
    }
}

// The period has the row's levels, and a limit for each cell that's filled. It has no other limit.
spec fn is_in_row(period: Period, row: [Text], layout: Layout) -> Bool {
  row.get(layout.period) == period.name
    and are_its_levels(period.levels, row, layout)
    and are_in_row(period.limits, row, layout.limits)
}

spec fn are_its_levels(levels: Levels?, row: [Text], layout: Layout) -> Bool {
  range = levels else return row.get(layout.from_level) == "" and row.get(layout.to_level) == ""
  number_at(row, layout.from_level) is some(from)
    and number_at(row, layout.to_level) is some(to)
    and range.bottom == min(from, to)
    and range.top == max(from, to)
}

spec fn are_in_row(limits: [Limit], row: [Text], columns: [LimitColumn]) -> Bool {
  (every column in columns {
    row.get(column.at) is some(cell)
      and (cell.is_empty() or any limit in limits { is_in_cell(limit, row, column) })
  })
    and every limit in limits {
      any column in columns { is_in_cell(limit, row, column) }
    }
}

spec fn is_in_cell(limit: Limit, row: [Text], column: LimitColumn) -> Bool {
  limit.bound == column.bound
    and limit.measure == column.measure
    and number_at(row, column.at) == limit.value
}

spec fn number_at(row: [Text], at: Int) -> Number? { Number.read(try row.get(at)) }

// There's a period for each of the lines that has cells, in order.
spec fn are_in_lines(periods: [Period], lines: [List<u8>], layout: Layout) -> Bool {
  decreases lines.size

  line = lines.last() else return periods.is_empty()
  others = lines[..lines.size - 1]
  line.size <= Size.max_items()
    and sheet.cells(line) returns row
    and if row.is_empty() {
      are_in_lines(periods, others, layout)
    } else {
      periods.last() is some(period)
        and is_in_row(period, row, layout)
        and are_in_lines(periods[..periods.size - 1], others, layout)
    }
}

// Takes a line at a time, so that a damaged file is refused before the rest of it is read. `lines`
// has those below the header that it has accepted.
pub type Reader {
  layout: Layout,
  may_reclaim: Bool,
  schedule: Schedule = Schedule.new(),
  lines: ProofOnly<List<List<u8>>>,
}
  claim are_in_lines(@schedule.periods, @lines, @layout)
  // Only a plan that may reclaim can have a period that mines nothing.
  claim @may_reclaim or every period in @schedule.periods { period.levels is not none }

pub fn Reader.new(header: [u8], may_reclaim: Bool) -> Reader {
  claim if succeeds {
    result.layout == Layout.of(header) and result.may_reclaim == may_reclaim and result.lines == []
  }

  Reader { layout: Layout.of(header), may_reclaim, lines: proof_only([]) }
}

pub fn Reader.read_line(edit self, line: [u8]) {
  claim @layout == old @layout and @may_reclaim == old @may_reclaim
  claim if succeeds { @lines == old @lines + [line] }

  add_line(edit @schedule, line, @layout, @may_reclaim)
  @lines = proof_only(@lines + [line])
}

pub fn Reader.into_schedule(take self) -> Schedule {
  claim result.periods == @schedule.periods

  take @schedule
}

fn Layout.of(header: [u8]) -> Layout {
  claim if succeeds { result.names == sheet.names(header) and result.is_whole() }

  names = sheet.names(header)
  period = sheet.column(names, "period")
  from_level = sheet.column(names, "from_level")
  to_level = sheet.column(names, "to_level")

  // Ignoring an unknown column would drop a limit whose name is misspelled.
  var limits = List<LimitColumn>()
  for at, name in names {
    invariant every i in 0..at {
      i == period or i == from_level or i == to_level or any column in limits { column.at == i }
    }

    if at == period or at == from_level or at == to_level { continue }
    (bound, measure) = read_limit_name(name) else fail unknown_column(name)
    limits.push(LimitColumn { at: sheet.column(names, name), bound, measure })
  }

  Layout { names, period, from_level, to_level, limits }
}

fn read_limit_name(name: Str) -> (Bound, Measure)? {
  claim if result is some((bound, measure)) { name == bound.name + "_" + measure.name }

  (bound, measure) = name.cut('_')
  (try Bound.from_name(bound), try Measure.from_name(try measure))
}

fn unknown_column(name: Str) -> Mistake {
  measures = Measure.all.map(measure => measure.name).join(", ")
  Mistake {
    message: "the column \"{excerpt(name)}\" isn't min_ or max_ followed by one of {measures}",
  }
}

fn add_line(edit schedule: Schedule, line: [u8], layout: Layout, may_reclaim: Bool) {
  claim if succeeds {
    if sheet.cells(line).is_empty() {
      schedule.periods == old schedule.periods
    } else {
      schedule.periods.last() is some(added)
        and schedule.periods == old schedule.periods + [added]
        and is_in_row(added, sheet.cells(line), layout)
        and (may_reclaim or added.levels is not none)
    }
  }

  row = sheet.cells(line)
  if row.is_empty() { return }
  sheet.check_width(row, layout.names.size)

  name = row[layout.period]
  if name.is_empty() { fail Mistake { message: "the period has no name" } }
  levels = read_levels(row[layout.from_level], row[layout.to_level], may_reclaim)

  var limits = List<Limit>()
  for done, column in layout.limits {
    invariant are_in_row(limits, row, layout.limits[..done])

    if row[column.at].is_empty() { continue }
    value = read_limit(row[column.at], layout.names[column.at], column.measure)
    limits.push(Limit { bound: column.bound, measure: column.measure, value })
  }

  schedule.add(Period { name, levels, limits }) catch e {
    fail Mistake { message: "{excerpt(name)} shares a level with {excerpt(e.earlier)}" }
  }
}

fn read_levels(from_cell: Str, to_cell: Str, may_reclaim: Bool) -> Levels? {
  if may_reclaim and from_cell.is_empty() and to_cell.is_empty() { return none }
  from = sheet.number(from_cell, "from_level")
  to = sheet.number(to_cell, "to_level")
  Levels { bottom: min(from, to), top: max(from, to) }
}

fn read_limit(cell: Str, name: Str, measure: Measure) -> Number {
  if measure.is_percent { return sheet.percent(cell, name) }
  value = sheet.number(cell, name)
  if value < 0 { fail sheet.misfit(cell, name, "at least 0") }
  value
}
