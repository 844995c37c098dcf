// What the input files have in common: CSV with a header, and one row on each line.
import csv
import ./block { Number, Percent }
import ./line_rules { line_limit }

// What's wrong with a line, in words for the planner.
pub data Mistake { message: Text }

// It's UTF-8 with no quote, line ending or byte-order mark.
pub spec fn is_bare(line: [u8]) -> Bool {
  is_utf8(line)
    and not (line.has('"') or line.has('\r') or line.has('\n') or line.starts_with("\u{feff}"))
}

// Returns a line's cells, without the spaces around them. A blank line has none.
pub fn cells(line: [u8]) -> List<Text> {
  claim if is_bare(line) and line.size <= line_limit and not line.trim().is_empty() {
    succeeds
      and result.size == line.parts(',').size
      and every i, cell in result { cell == line.parts(',')[i].trim() }
  }

  claim if succeeds { line.size <= line_limit }

  // A line that isn't CSV is never passed off as a blank one.
  claim if succeeds { rows_in never failed }

  if line_rules.fault_in(line) is some(fault) { fail Mistake { message: fault.message() } }
  if line.trim().is_empty() { return [] }

  // Numbers are ASCII, so the encoding only matters to how a period's name is printed.
  text = line.utf8_lossy()
  proof if is_bare(line) { parts_one(line, '\n') }

  rows = rows_in(text) catch e { fail Mistake { message: "{e.kind.message()}" } }
  rows.flatten().map(cell => copy cell.trim())
}

// Strict CSV has no spaces around a quoted cell. Dropping them takes a pass that few lines need.
fn rows_in(text: Str) -> List<List<Text>> {
  csv.rows(text, ',') catch _ {
    csv.rows(csv.repair(text, ',', csv.Leniency { trim_around_quotes: true }), ',')
  }
}

// Returns the names of the columns, in lower case.
pub fn names(header: [u8]) -> List<Text> { cells(header).map(cell => cell.lower_ascii()) }

pub fn find_column(names: [Text], name: Str) -> Size? {
  if names.count(each => each == name) > 1 {
    fail Mistake { message: "there's more than one column named {name}" }
  }

  names.find_where(each => each == name)
}

// This column has the name, and no other does.
pub spec fn is_only(names: [Text], at: Int, name: [u8]) -> Bool {
  0 <= at < names.size and names[at] == name and names.count(each => each == name) == 1
}

pub fn column(names: [Text], name: Str) -> Size {
  claim if succeeds { is_only(names, result, name) }

  find_column(names, name) else fail Mistake { message: "there's no column named {name}" }
}

pub fn check_width(row: [Text], width: Int) {
  if row.size != width {
    fail Mistake { message: "the header has {width} cells, but this line has {row.size}" }
  }
}

pub fn number(cell: Str, name: Str) -> Number {
  Number.read(cell) else fail misfit(cell, name, "a number with up to 4 decimals")
}

pub fn percent(cell: Str, name: Str) -> Percent {
  read_percent(cell) else fail misfit(cell, name, "from 0 to 100, with up to 4 decimals")
}

pub fn read_percent(text: Str) -> Percent? { Percent.of(try Number.read(text)) }

pub fn misfit(cell: Str, name: Str, wanted: Str) -> Mistake {
  Mistake { message: "{name} is \"{excerpt(cell)}\", but must be {wanted}" }
}

const max_shown_chars = 40

// What a message shows of a cell or a name from a file.
pub fn excerpt(cell: Str) -> Text {
  start = cell.first_chars(max_shown_chars)
  if start.size < cell.size { "{start}..." } else { cell }
}
