import ./sheet

// Returns the cells that were found in the first line, or none if it was declined.
fn cut(line: Str, width: Size) -> List<Text>? {
  text = "{line}\n{"a,\"\r\n".repeat(20)}"
  var starts: List<Size> = List.filled(width + 1, 0)
  next = try cut_line(text, 0, edit starts)
  expect next == line.size + 1
  List.filled_by(width, i => text.bytes[starts[i]..starts[i + 1] - 1].utf8_lossy())
}

fn short(cell: Str) -> Number? { short_number("{cell},9.9,9.9".bytes.load_le64(0), cell.size) }

// Returns the nth of the texts that can be made of `letters`, shortest first.
fn spelled(n: Int, letters: [Str]) -> Text {
  if n == 0 {
    ""
  } else {
    spelled((n - 1) / letters.size, letters) + letters[(n - 1) % letters.size]
  }
}

test "usual lines are cut, wherever a window ends" {
  filler = "x".repeat(each(0..140))
  expect cut("{filler},1.5,\"LIM\",{each("", "\r")}", 4) == [filler, "1.5", "\"LIM\"", ""]
}

test "a short line is declined, or has the general reader's cells" {
  for n in 0..22_000 {
    line = spelled(n, ["1", ",", "\"", "\r"])
    for width in 2..=3 {
      cells = cut(line, width) else continue
      expect cells.map(cell => copy cell.trim_chars("\"")) == sheet.cells(line.trim_suffix("\r"))
    }
  }
}

test "a number of up to eight bytes is read without help" (n: u32) {
  digits = (n % 10_000_000).zero_pad(7).last_bytes(each(1..=7))
  point = max(digits.size - each(0..=4), 0)
  for cell in ["{digits}", "9{digits}", "{digits[..point]}.{digits[point..]}"] {
    expect short(cell) is some(value) and Number.read(cell) == value
  }
}

test "any other cell is declined, or has the general reader's value" {
  for n in 0..40_000 {
    cell = spelled(n, ["0", "9", ".", "/", ":", "-", "e", "é"])
    if short(cell) is some(value) { expect Number.read(cell) == value }
  }

  expect short(each("1.23456", "123456789", ".")) is none
}
