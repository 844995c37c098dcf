// Why visiting a mask's bits in order finds each line once.
part of line_starts

// `count` lines have been found, and no other ends before `at`.
spec fn has_scanned(text: [u8], at: Int, starts: Starts, count: Int) -> Bool {
  are_lines(text, starts, count) and starts[count] <= at and has_no_newline(text, starts[count], at)
}

// The mask has the newlines of the stride at `at` that are at or after `from`.
spec fn are_left(newlines: u64, text: [u8], at: Int, from: Int) -> Bool {
  0 <= at <= text.size - stride and from <= at + stride and every k in 0..stride {
    has_bit(newlines, k) == (at + k >= from and text[at + k] == '\n')
  }
}

spec fn is_scanning(text: [u8], at: Int, starts: Starts, count: Int, newlines: u64) -> Bool {
  are_lines(text, starts, count)
    and has_no_newline(text, starts[count], at)
    and are_left(newlines, text, at, starts[count])
}

proof fn first_bit_ends_a_line(
  text: [u8],
  at: Int,
  before: Starts,
  starts: Starts,
  count: Int,
  newlines: u64,
) {
  spec end = at + masks.first_set_bit(newlines) + 1

  require newlines != 0, is_scanning(text, at, before, count, newlines), count + 1 < starts_size
  require starts[count + 1] == end, every i in 0..count + 1 { starts[i] == before[i] }

  claim is_scanning(text, at, starts, count + 1, masks.clear_first_set_bit(newlines))
}

proof fn no_bits_are_left(newlines: u64, text: [u8], at: Int, from: Int) {
  require newlines == 0, are_left(newlines, text, at, from)
  claim has_no_newline(text, max(at, from), at + stride)
}
