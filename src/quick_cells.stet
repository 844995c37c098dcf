// Finds a line's cells with vector compares, and reads their numbers a word at a time.
//
// This only handles the usual spellings. It declines anything else, and never reports a mistake, so
// the caller has to pass what's declined to the general reader.
part proofs/quick_cuts, proofs/quick_numbers

import masks
import ./bit_counts
import ./block { Number }
import ./line_starts { has_no_newline, is_line }
import ./numeral { Numeral, number_in }
import ./plain_line { are_cuts, cell_at, have_no_commas, is_plain_cell, is_quoted }

const window = 64
const word_bytes = 8

// Finds the cells of the line at `start`, and returns where the next line starts. Cell i is then
// `text[starts[i]..starts[i + 1] - 1]`, with its quotes if it has any.
//
// It declines a line that has another number of cells, a quote or a comma inside quotes, or a stray
// CR. It also declines the last few, so that a whole word can be loaded from any cell.
pub inline fn cut_line(text: [u8], start: Size, edit starts: [Size]) -> Size? {
  require starts.size >= 2
  claim if result is some(end) {
    is_line(text, start, end) and are_cuts(text, starts, start, end)
  }

  width = starts.size - 1
  starts[0] = start
  var at = start, cell_count = 1, quotes_and_returns = 0
  while at + window + word_bytes <= text.size {
    invariant start <= at and has_no_newline(text, start, at) and starts[0] == start
    invariant has_cut(text, starts, cell_count, at) and starts[cell_count - 1] <= at
    invariant quotes_and_returns == marks_in(text, start, at)

    bytes = text[at..at + window]
    newlines = masks.bitmask_x64(k => bytes[k] == '\n')
    in_line = (newlines -% 1) & ~newlines
    var commas = masks.bitmask_x64(k => bytes[k] == ',') & in_line
    marks = masks.bitmask_x64(k => (bytes[k] == '"') | (bytes[k] == '\r')) & in_line
    quotes_and_returns += marks.count_ones()
    spec size = masks.first_set_bit(newlines)
    proof {
      mask_ends_at_first_bit(newlines)
      prove has_no_newline(text, start, at + size)

      bit_counts.mask_counts_bytes(marks, text[at..at + size], byte => is_mark(byte))
      prove quotes_and_returns == marks_in(text, start, at + size)
    }

    if cell_count + commas.count_ones() > width { return none }
    while commas != 0 {
      invariant starts[0] == start and cell_count + commas.count_ones() <= width
      invariant is_cutting(text, starts, cell_count, at, size, commas)

      proof bit_counts.clearing_leaves_one_fewer(commas)
      spec before = starts
      starts[cell_count] = at + masks.first_set_bit(commas) + 1
      proof first_bit_ends_a_cell(text, before, starts, cell_count, at, size, commas)
      cell_count += 1
      commas = masks.clear_first_set_bit(commas)
    }

    proof no_commas_are_left(text, starts, cell_count, at, size, commas)
    if newlines != 0 {
      newline = at + masks.first_set_bit(newlines)
      if cell_count < width or newline == start { return none }
      returns = Int(text[newline - 1] == '\r')
      starts[width] = newline - returns + 1
      others = quotes_and_returns - returns
      prove have_no_commas(text, starts, width)
      proof quotes_are_counted(text, starts, width)
      if others > 0 and others != 2 * count_quoted(text, starts) { return none }
      return newline + 1
    }

    at += window
  }

  none
}

// Counts the cells that have a quote at each end.
inline fn count_quoted(text: [u8], starts: [Size]) -> Int {
  proved require have_no_commas(text, starts, starts.size - 1)
  claim result == quoted_cells(text, starts, starts.size - 1)

  var count = 0
  for i in 1..starts.size {
    (first, last) = (starts[i - 1], starts[i] - 2)
    if text[first] == '"' and first < last and text[last] == '"' { count += 1 }
  }

  count
}

// Reads a cell of a line that `cut_line` accepted.
pub inline fn number(text: [u8], starts: [Size], column: Size) -> Number? {
  claim if result is not none {
    starts[column] < starts[column + 1] <= text.size + 1
      and result == number_in(text[starts[column]..starts[column + 1] - 1])
  }

  start = starts[column]
  size = starts[column + 1] - 1 - start

  short_number(text.load_le64(start), size) else any_number(text[start..start + size])
}

fn any_number(cell: [u8]) -> Number? {
  claim result == number_in(cell)

  Number.read(try cell.trim().utf8())
}

const each_byte: u64 = 0x0101_0101_0101_0101
const units_per_last_digit = [10_000, 1000, 100, 10, 1]

// Reads the first `size` bytes of `word`, if they're digits with at most one point.
inline fn short_number(word: u64, size: Int) -> Number? {
  claim if result is not none {
    1 <= size <= word_bytes and result == number_in(word.le_bytes()[..size])
  }

  if size < 1 or size > word_bytes { return none }

  // Each digit becomes its value. The shift drops what follows the cell, and adds leading zeros.
  var digits = (word ^ (each_byte * '0')) <<% (8 * (word_bytes - size))
  non_digits = ((digits +% each_byte * (0x80 - 10)) | digits) & (each_byte * 0x80)
  spec shifted = digits
  prove is_shifted(shifted, word, size) by { cases size }
  if non_digits == 0 {
    proof integer_has_its_value(word, size, digits)
    return Number.units(eight_digits(digits) * 10_000)
  }

  point = masks.first_set_bit(non_digits) / 8
  places = word_bytes - 1 - point
  is_point = u8.wrap(digits >> (8 * point)) == ('.' ^ '0')
  if not is_point or masks.clear_first_set_bit(non_digits) != 0 or size == 1 or places > 4 {
    return none
  }

  prove every k in 0..8 { k == point or byte_of(digits, k) <= 9 } by bits

  // The digits before the point move up to take its place.
  before = (u64(1) << (8 * point)) - 1
  digits = (digits & (~before <<% 8)) | ((digits & before) <<% 8)
  proof point_is_dropped(shifted, point)
  proof fraction_has_its_value(word, size, shifted, point, digits)
  Number.units(eight_digits(digits) * units_per_last_digit[places])
}

// Joins neighbors into pairs, fours and then all eight. The first digit is in the lowest byte.
inline fn eight_digits(digits: u64) -> Int {
  claim if every k in 0..8 { byte_of(digits, k) <= 9 } { result == value_of(digits) }

  pairs = ((digits *% (1 + (10 << 8))) >> 8) & 0x00ff_00ff_00ff_00ff
  fours = ((pairs *% (1 + (100 << 16))) >> 16) & 0x0000_ffff_0000_ffff
  Int((fours *% (1 + (10_000 << 32))) >> 32)
}
