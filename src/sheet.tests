import sim

// The claim on `cells` leaves out lines with quotes, and the other readers are only compared with
// it. So these tests say what such lines mean.
fn any_spaces() -> Text { sim.one_of(["", "", " ", "  ", "\t"]) }

fn any_cell() -> Text {
  List.filled_by(Sim.below(5), _ => sim.one_of<Text>(["x", "1.5", "é", ",", "\"", " "])).join("")
}

fn any_spelling(cell: Str) -> Text {
  is_quoted = cell.has(',') or cell.has('"') or Sim.below(2) == 0
  written: Text = if is_quoted { "\"{cell.replace("\"", "\"\"")}\"" } else { cell }
  "{any_spaces()}{written}{any_spaces()}"
}

test "a row is read back, however its cells are quoted and spaced" (width: u8) {
  row = List.filled_by(2 + width % 4, _ => any_cell())
  line = row.map(cell => any_spelling(cell)).join(",")
  trace(line)
  expect cells(line) == row.map(cell => copy cell.trim())
}

test "a line with a stray quote is refused, and never skipped or cut at a guess" {
  cell = each(`"`, `"a`, `a"`, `"a"b`, `a"b"`, `a "b"`, `"a" b`, `"a" "b"`, `"a""`)
  (before, after) = (each("", " ", "1,", "1, "), each("", " ", ",2", " ,2"))
  expect cells("{before}{cell}{after}") fails Mistake { .. }
}

test "a short line has no cells only if it's blank" {
  var line = List<u8>()
  for _ in 0..each(0..=4) { line.push(each<u8>('1', '"', ',', ' ', '\r', 0, 0xff)) }
  row = cells(line) catch _ { return }
  expect row.is_empty() == line.all(byte => byte is ' ' | '\r')
}
