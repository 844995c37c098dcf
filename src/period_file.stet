// Reads the schedule, a CSV file with a line for each period.
import ./blend { Bound, Limit }
import ./block { Number }
import ./measure { Measure }
import ./schedule { Period, Schedule }
import ./sheet { BadLine, Mistake }

data LimitColumn { at: Size, bound: Bound, measure: Measure }

data Layout {
  names: List<Text>,
  period: Size,
  from_level: Size,
  to_level: Size,
  limits: List<LimitColumn>,
}

pub fn read(header: [u8], body: [u8]) -> Schedule {
  layout = Layout.of(header) catch e { fail BadLine { number: 1, message: e.message } }
  var schedule = Schedule.new()
  for i, line in body.lines() {
    add_line(edit schedule, line, layout) catch e {
      fail BadLine { number: i + 2, message: e.message }
    }
  }

  schedule
}

fn Layout.of(header: [u8]) -> Layout {
  names = sheet.names(header)
  period = sheet.column(names, "period")
  from_level = sheet.column(names, "from_level")
  to_level = sheet.column(names, "to_level")

  // Ignoring an unknown column would drop a limit whose name is misspelled.
  var limits = List<LimitColumn>()
  for at, name in names {
    if at == period or at == from_level or at == to_level { continue }
    (bound, measure) = read_limit_name(name) else fail unknown_column(name)
    limits.push(LimitColumn { at: sheet.column(names, name), bound, measure })
  }

  Layout { names, period, from_level, to_level, limits }
}

fn read_limit_name(name: Str) -> (Bound, Measure)? {
  (bound, measure) = name.cut('_')
  (try Bound.from_name(bound), try Measure.from_name(try measure))
}

fn unknown_column(name: Str) -> Mistake {
  measures = Measure.all.map(measure => measure.name).join(", ")
  Mistake { message: "the column \"{name}\" isn't min_ or max_ followed by one of {measures}" }
}

fn add_line(edit schedule: Schedule, line: [u8], layout: Layout) {
  row = sheet.cells(line)
  if row.is_empty() { return }
  sheet.check_width(row, layout.names.size)

  name = row[layout.period]
  if name.is_empty() { fail Mistake { message: "the period has no name" } }
  from = sheet.number(row[layout.from_level], "from_level")
  to = sheet.number(row[layout.to_level], "to_level")

  var limits = List<Limit>()
  for column in layout.limits {
    if row[column.at].is_empty() { continue }
    value = read_limit(row[column.at], layout.names[column.at], column.measure)
    limits.push(Limit { bound: column.bound, measure: column.measure, value })
  }

  schedule.add(Period { name, bottom: min(from, to), top: max(from, to), limits }) catch e {
    fail Mistake { message: "{name} shares a level with {e.earlier}" }
  }
}

fn read_limit(cell: Str, name: Str, measure: Measure) -> Number {
  if measure.is_percent { return sheet.percent(cell, name) }
  value = sheet.number(cell, name)
  if value < 0 { fail sheet.misfit(cell, name, "at least 0") }
  value
}
