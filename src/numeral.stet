// Numbers that are written in the usual way, which the fast readers work out for themselves.
part proofs/numeral

import ./block { Number }

// What the general reader takes a cell to mean, if it has no quotes.
pub spec fn number_in(cell: [u8]) -> Number? {
  if cell.size > Size.max_items() { return none }
  Number.read(try cell.trim().utf8())
}

// Where a number is in some text. Its whole part ends at `point`, which is `end` if it has none.
pub data Numeral { from: Int, point: Int, end: Int }

// Returns none unless the cell is digits with at most one point, and few enough of them.
pub fn Numeral.find(text: [u8], cell_from: Size, cell_to: Size) -> Numeral? {
  claim if result is some(found) {
    found.fills(text, cell_from, cell_to) and found.has_digits(text)
  }

  number = text[cell_from..cell_to].trim_start()
  written = number.trim_end()
  (whole, after_point) = written.cut('.')
  decimals = after_point else ""
  if whole.is_empty() or whole.size > 8 or decimals.size > 4 { return none }
  if not (whole.all(byte => byte.is_digit()) and decimals.all(byte => byte.is_digit())) {
    return none
  }

  from = cell_to - number.size

  Numeral { from, point: from + whole.size, end: from + written.size }
}

// Where the digit is that stands for 10 to the power of `place`, if it's written.
pub fn Numeral.position(self, place: Int) -> Int? {
  spec place_at = if place >= 0 { @point - 1 - place } else { @point - place }
  claim if @from <= place_at < @end {
    result is some(at) and at == place_at
  } else {
    result is none
  }

  at = if place >= 0 { @point - 1 - place } else { @point - place }
  if @from <= at < @end { at } else { none }
}

// The numeral is all of this cell but for spaces. It has up to eight places, and four decimals.
pub spec fn Numeral.fills(self, text: [u8], cell_from: Int, cell_to: Int) -> Bool {
  0 <= cell_from <= @from <= @point <= @end <= cell_to <= text.size
    and @point - @from <= 8
    and @end - @point <= 5
    and (@from < @point or @point + 1 < @end)
    and (@point == @end or text[@point] == '.')
    and every at in cell_from..cell_to { @from <= at < @end or is_space(text[at]) }
}

spec fn is_space(byte: u8) -> Bool { byte is ' ' | '\t' | '\n' | '\r' | 12 }

pub spec fn Numeral.has_digits(self, text: [u8]) -> Bool {
  0 <= @from
    and @end <= text.size
    and every at in @from..@end { at == @point or '0' <= text[at] <= '9' }
}

pub spec fn Numeral.digit(self, text: [u8], place: Int) -> Int {
  at = if place >= 0 { @point - 1 - place } else { @point - place }
  if max(@from, 0) <= at < min(@end, text.size) { text[at] - '0' } else { 0 }
}

// The value of the four digits from `place` up.
pub spec fn Numeral.four_digits(self, text: [u8], place: Int) -> Int {
  @digit(text, place)
    + 10 * @digit(text, place + 1)
    + 100 * @digit(text, place + 2)
    + 1000 * @digit(text, place + 3)
}

// Adding up the digits by their places gives what the general reader does.
pub proof fn has_its_value(numeral: Numeral, text: [u8], cell_from: Int, cell_to: Int) {
  require text.size <= Size.max_items(),
    numeral.fills(text, cell_from, cell_to),
    numeral.has_digits(text)
  claim number_in(text[cell_from..cell_to]) is some(number)
    and number.units
      == numeral.four_digits(text, -4)
        + 10_000 * numeral.four_digits(text, 0)
        + 100_000_000 * numeral.four_digits(text, 4)

  written = text[numeral.from..numeral.end]
  spaces_are_trimmed(text[cell_from..cell_to], numeral.from - cell_from, numeral.end - cell_from)
  whole_part(numeral, text)
  if numeral.point == numeral.end {
    integer_is_read(written)
  } else {
    whole = text[numeral.from..numeral.point]
    with_decimals(numeral, text)
    fraction_is_read(written, whole.size)
  }
}

pub proof fn no_number_starts_with_a_zero_byte(cell: [u8]) {
  require cell.size > 0, cell[0] == 0
  claim number_in(cell) is none

  prove cell.trim().size > 0 and cell.trim()[0] == 0
}
