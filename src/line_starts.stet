// Finds where lines start, a tile of them at a time, with vector compares.
part proofs/line_starts

import masks
import ./bit_counts

pub const stride = 64

// Few enough that all that's worked out for a tile stays in the first-level cache.
pub const tile_lines = 64
pub type LineCount = Size where it <= tile_lines

// Line i is from `starts[i]` up to `starts[i + 1]`. The rest is room for one stride's overshoot.
pub type Starts = [Size; starts_size]
pub const starts_size = tile_lines + stride + 1

// This part of the text is one whole line, with its ending.
pub spec fn is_line(text: [u8], start: Int, end: Int) -> Bool {
  0 <= start < end <= text.size and text[end - 1] == '\n' and has_no_newline(text, start, end - 1)
}

pub spec fn has_no_newline(text: [u8], from: Int, to: Int) -> Bool {
  every k in max(from, 0)..min(to, text.size) { text[k] != '\n' }
}

pub spec fn are_lines(text: [u8], starts: Starts, count: Int) -> Bool {
  0 <= count < starts_size and every i in 0..count { is_line(text, starts[i], starts[i + 1]) }
}

// Finds the next lines from `from`, and returns how many.
pub simd fn find(text: [u8], from: Size, edit starts: Starts) -> LineCount {
  claim starts[0] == from and are_lines(text, starts, result)

  // It only misses lines that end in the last bytes of `text`, if those are less than a stride.
  claim if result == 0 { has_no_newline(text, from, text.size - stride + 1) }

  var at = from, count = 0
  starts[0] = from
  while count < tile_lines and at <= text.size - stride {
    invariant starts[0] == from and has_scanned(text, at, starts, count)

    bytes = text[at..at + stride]
    var newlines = masks.bitmask_x64(k => bytes[k] == '\n')
    found = newlines.count_ones()

    // A stride seldom has more than two. Storing two regardless saves a branch that's hard to
    // predict.
    for i in 1..=2 {
      invariant starts[0] == from and newlines.count_ones() == found - min(i - 1, found)
      invariant is_scanning(text, at, starts, count + min(i - 1, found), newlines)

      proof bit_counts.clearing_leaves_one_fewer(newlines)
      spec before = starts
      starts[count + i] = at + masks.first_set_bit(newlines) + 1
      proof if newlines != 0 {
        first_bit_ends_a_line(text, at, before, starts, count + i - 1, newlines)
      }

      newlines = masks.clear_first_set_bit(newlines)
    }

    var i = 3
    while newlines != 0 {
      invariant i >= 3 and starts[0] == from and newlines.count_ones() == found - min(i - 1, found)
      invariant is_scanning(text, at, starts, count + min(i - 1, found), newlines)

      proof bit_counts.clearing_leaves_one_fewer(newlines)
      spec before = starts
      starts[count + i] = at + masks.first_set_bit(newlines) + 1
      proof if newlines != 0 {
        first_bit_ends_a_line(text, at, before, starts, count + i - 1, newlines)
      }

      newlines = masks.clear_first_set_bit(newlines)
      i += 1
    }

    proof no_bits_are_left(newlines, text, at, starts[count + found])
    count += found
    at += stride
  }

  min(count, tile_lines)
}
