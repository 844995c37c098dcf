// Finds where lines start, a tile of them at a time, with vector compares.
import masks

const stride = 64

// Few enough that all that's worked out for a tile stays in the first-level cache.
pub const tile_lines = 64
pub type LineCount = Size where it <= tile_lines

// Line i is from `starts[i]` up to `starts[i + 1]`. The rest is room for one stride's overshoot.
pub type Starts = [Size; starts_size]
pub const starts_size = tile_lines + stride + 1

// Finds the next lines from `from`, and returns how many. It misses any that end in the last
// bytes of `text`, if those are less than a stride.
pub simd fn find(text: [u8], from: Size, edit starts: Starts) -> LineCount {
  var at = from, count = 0
  starts[0] = from
  while count < tile_lines and at <= text.size - stride {
    bytes = text[at..at + stride]
    var newlines = masks.bitmask_x64(k => bytes[k] == '\n')
    found = newlines.count_ones()

    // A stride seldom has more than two. Storing two regardless saves a branch that's hard to
    // predict.
    for i in 1..=2 {
      starts[count + i] = at + masks.first_set_bit(newlines) + 1
      newlines = masks.clear_first_set_bit(newlines)
    }

    var i = 3
    while newlines != 0 {
      starts[count + i] = at + masks.first_set_bit(newlines) + 1
      newlines = masks.clear_first_set_bit(newlines)
      i += 1
    }

    count += found
    at += stride
  }

  min(count, tile_lines)
}
