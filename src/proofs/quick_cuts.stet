// Why the masks find every comma, and why counting quotes shows that none is out of place.
part of quick_cells

// `count` cells have been started, and there's no other comma before `at`.
spec fn has_cut(text: [u8], starts: [Int], count: Int, at: Int) -> Bool {
  1 <= count < starts.size
    and have_no_commas(text, starts, count - 1)
    and (every i in 1..count { 0 < starts[i] <= text.size and text[starts[i] - 1] == ',' })
    and every k in max(starts[count - 1], 0)..min(at, text.size) { text[k] != ',' }
}

// The mask has the commas that are left in the `size` bytes at `at`.
spec fn is_cutting(text: [u8], starts: [Int], count: Int, at: Int, size: Int, commas: u64) -> Bool {
  has_cut(text, starts, count, at)
    and 0 <= at <= text.size - window
    and 0 <= size <= window
    and 0 <= starts[count - 1] <= at + size
    and every k in 0..window {
      has_bit(commas, k) == (k < size and at + k >= starts[count - 1] and text[at + k] == ',')
    }
}

proof fn mask_ends_at_first_bit(mask: u64) {
  claim every k in 0..64 {
    has_bit((mask -% 1) & ~mask, k) == (k < masks.first_set_bit(mask))
  }
}

proof fn first_bit_ends_a_cell(
  text: [u8],
  before: [Int],
  starts: [Int],
  count: Int,
  at: Int,
  size: Int,
  commas: u64,
) {
  spec next = at + masks.first_set_bit(commas) + 1

  require commas != 0,
    is_cutting(text, before, count, at, size, commas),
    count + 1 < starts.size,
    starts.size == before.size
  require starts[count] == next, every i in 0..count { starts[i] == before[i] }

  claim is_cutting(text, starts, count + 1, at, size, masks.clear_first_set_bit(commas))
}

proof fn no_commas_are_left(
  text: [u8],
  starts: [Int],
  count: Int,
  at: Int,
  size: Int,
  commas: u64,
) {
  require commas == 0, is_cutting(text, starts, count, at, size, commas)
  claim has_cut(text, starts, count, at + size)
}

spec fn is_mark(byte: u8) -> Bool { byte == '"' or byte == '\r' }

spec fn marks_in(text: [u8], from: Int, to: Int) -> Int {
  if 0 <= from <= to <= text.size { text[from..to].count(byte => is_mark(byte)) } else { 0 }
}

spec fn quoted_cells(text: [u8], starts: [Int], count: Int) -> Int {
  require have_no_commas(text, starts, count)
  decreases count
  claim result >= 0

  if count == 0 {
    0
  } else {
    quoted_cells(text, starts, count - 1) + Int(is_quoted(cell_at(text, starts, count - 1)))
  }
}

proof fn cell_has_its_quotes(cell: [u8]) {
  spec marks = cell.count(byte => is_mark(byte))
  claim marks >= 2 * Int(is_quoted(cell))
  claim if marks == 2 * Int(is_quoted(cell)) { is_plain_cell(cell) }
}

// Each quoted cell has at least two marks. So if there are no more than that, there's no other.
proof fn quotes_are_counted(text: [u8], starts: [Int], count: Int) {
  require count >= 1, have_no_commas(text, starts, count)
  require every i in 1..count { 0 < starts[i] <= text.size and text[starts[i] - 1] == ',' }
  decreases count

  spec marks = marks_in(text, starts[0], starts[count] - 1)
  claim starts[0] < starts[count] and marks >= 2 * quoted_cells(text, starts, count)
  claim if marks == 2 * quoted_cells(text, starts, count) {
    every i in 0..count { is_plain_cell(cell_at(text, starts, i)) }
  }

  last = cell_at(text, starts, count - 1)
  cell_has_its_quotes(last)
  if count > 1 { quotes_are_counted(text, starts, count - 1) }
}
