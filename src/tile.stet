// Reads a tile of the block file's lines by their shapes, which is how nearly every line is read.
import ./block { Row, block_in, row_lanes }
import ./ground { Entry }
import ./layout { Layout }
import ./level_words { LevelWord, is_spelling_of, no_word }
import ./line_starts { LineCount, Starts, are_lines, is_line, tile_lines }
import ./plain_line { cells_of }
import ./shapes { Digits, Shapes, max_shape_bytes }

// What's known of some lines. They go through one short loop for each field.
pub data Tile {
  digits: [Digits; tile_lines] = [[0; shapes.window]; tile_lines],
  rows: [Row; tile_lines] = [[0; row_lanes]; tile_lines],
  levels: [LevelWord; tile_lines] = [no_word; tile_lines],
  starts: Starts = [0; line_starts.starts_size],
}

// Line i has been left to a slower reader, or is short and has its level's word and its row.
pub spec fn Tile.has_line(self, text: [u8], i: Int, layout: Layout) -> Bool {
  0 <= i < tile_lines
    and (@levels[i] == no_word
      or (@starts[i + 1] - @starts[i] <= max_shape_bytes
        and shapes.has_row(
          cells_of(text, @starts[i], @starts[i + 1]),
          layout,
          @levels[i],
          @rows[i],
        )))
}

pub spec fn Tile.has_added(self, earlier: [Entry], now: [Entry], from: Int, to: Int) -> Bool {
  0 <= from <= to <= tile_lines
    and now.size == earlier.size + to - from
    and earlier.is_prefix_of(now)
    and every i in from..to {
      entry = now[earlier.size + i - from]
      is_spelling_of(@levels[i], entry.level) and entry.block == block_in(@rows[i])
    }
}

// Reads the first `count` lines. One whose shape isn't found at once gets `no_word` as its level.
pub simd fn Tile.read_shapes(edit self, known: Shapes, text: [u8], count: LineCount) {
  proved require are_lines(text, @starts, count)
  claim @starts == old @starts and every i in 0..count { @has_line(text, i, known.layout) }

  for i in 0..count {
    invariant every j in 0..i {
      @levels[j] == no_word
        or shapes.has_digits(
          cells_of(text, @starts[j], @starts[j + 1]),
          known.layout,
          @levels[j],
          @digits[j],
        )
    }

    invariant every j in 0..i {
      @levels[j] == no_word or @starts[j + 1] - @starts[j] <= max_shape_bytes
    }

    start = @starts[i]
    size = @starts[i + 1] - start

    @levels[i] = if 0 <= size <= max_shape_bytes {
      known.read(text[start..start + max_shape_bytes], size, edit @digits[i])
    } else {
      no_word
    }
  }

  for i in 0..count {
    invariant every j in 0..i { @has_line(text, j, known.layout) }

    shapes.to_row(@digits[i], edit @rows[i])
  }
}

// Returns true if a longer search has found the shape of a line that had none.
pub simd fn Tile.search(edit self, known: Shapes, text: [u8], i: Size) -> Bool {
  proved require i < tile_lines and is_line(text, @starts[i], @starts[i + 1])
  claim @starts == old @starts
  claim every j in 0..tile_lines {
    if (old self).has_line(text, j, known.layout) { @has_line(text, j, known.layout) }
  }

  start = @starts[i]
  size = @starts[i + 1] - start
  if @levels[i] != no_word or size > max_shape_bytes { return false }

  @levels[i] = known.search(text[start..start + max_shape_bytes], size, edit @digits[i])
  if @levels[i] == no_word { return false }
  shapes.to_row(@digits[i], edit @rows[i])
  true
}
