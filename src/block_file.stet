// Reads the block model, a CSV file with a line for each block.
//
// A line goes to the first of three readers that can take it:
// 1. `tile` reads many lines at once, if their shapes and their levels' spellings are known.
// 2. `quick_reader` reads a usual line alone. The part `learning` then teaches it to the first.
// 3. `general_reader` reads any line, or says what's wrong with it.
//
// `reading` says what the claims mean by having read a line.
part learning, proofs/block_file

import ./block { Level, first_assay_lane, moisture_lane, spare_lane, wet_lane }
import ./general_reader
import ./ground { Entry }
import ./layout { Layout }
import ./level_words { LevelWord, LevelWords, is_spelling_of, word_bytes }
import ./line_starts { LineCount, are_lines, has_no_newline, is_line }
import ./numeral
import ./plain_line { are_cuts, cells_of, has_units, without_ending }
import ./quick_reader
import ./reading {
  a_prefix_has_the_first_lines, has_read, has_stopped, is_line_start, is_refused, lines_join,
  one_more_line, whole_lines,
}
import ./shapes { Cell, Shapes, max_shape_bytes }
import ./tally { LevelId, Tally }
import ./tile { Tile }

pub data BadLine { number: Int, message: Text }

// One core's reader, which keeps what it has learned from one piece of the file to the next.
pub type Reader {
  pub readonly layout: Layout,
  pub readonly tally: Tally,
  shapes: Shapes,
  levels: LevelWords = LevelWords.new(),
  misses: Int = 0,
  tile: Box<Tile> = Box.of(Tile {}),
  cell_starts: List<Size>,
}
  claim @cell_starts.size == @layout.width + 1 and @shapes.layout == @layout
  claim every word: LevelWord {
    every id: LevelId {
      if @levels.has(word, id) {
        @tally.level_by_id.get(id) is some(level) and is_spelling_of(word, level)
      }
    }
  }

pub fn Reader.new(layout: Layout, take tally: Tally) -> Reader {
  claim result.layout == layout and identical(result.tally, tally)

  Reader {
    layout,
    tally,
    shapes: Shapes.new(proof_only(layout)),
    cell_starts: List.filled(layout.width + 1, 0),
  }
}

pub fn Reader.into_tally(take self) -> Tally {
  claim identical(result, @tally)

  take @tally
}

// Adds the blocks in some whole lines of the file to the tally, and returns the number of lines.
pub fn Reader.read_lines(edit self, text: [u8], first_line: Int) -> Int {
  spec lines =
    whole_lines(if text.is_empty() or text[text.size - 1] == '\n' { text } else { text + ['\n'] })
  claim if succeeds {
    result == lines.size and has_read(old @tally.entries, @tally.entries, lines, @layout)
  }

  claim if fails bad {
    has_stopped(old @tally.entries, @tally.entries, lines, bad.number - first_line, @layout)
  }

  var line_number = first_line
  proof a_prefix_has_the_first_lines(text, ['\n'])
  done = @read_tiles(text, edit line_number)
  rest = text[done..]
  if not rest.is_empty() {
    // Vectors are loaded from beyond a line's end, so the last few lines are read from a longer
    // copy.
    ending = if rest.ends_with("\n") { "" } else { "\n" }
    padded = concat([rest, ending, [u8(0); 2 * max_shape_bytes]])
    spec ended = rest + ending.bytes
    proof {
      prove padded == ended + padded[ended.size..]
      lines_join(ended, padded[ended.size..])
      lines_join(text[..done], ended)
      prove lines == whole_lines(text[..done]) + whole_lines(ended)
    }

    _stop = @read_tiles(padded, edit line_number)
    prove _stop == ended.size
  }

  line_number - first_line
}

// Reads the lines that are well clear of the end of `text`, and returns where it stopped.
fn Reader.read_tiles(edit self, text: [u8], edit line_number: Int) -> Size {
  claim if succeeds {
    is_line_start(text, result) and has_no_newline(text, result, text.size - unread_bytes)
  }

  claim if succeeds {
    lines = whole_lines(text[..result])
    line_number == old line_number + lines.size
      and has_read(old @tally.entries, @tally.entries, lines, @layout)
  }

  claim if fails bad {
    has_stopped(
      old @tally.entries,
      @tally.entries,
      whole_lines(text),
      bad.number - old line_number,
      @layout,
    )
  }

  var at: Size = 0
  loop {
    invariant is_line_start(text, at)
      and line_number == old line_number + whole_lines(text[..at]).size
    invariant has_read(old @tally.entries, @tally.entries, whole_lines(text[..at]), @layout)

    count = line_starts.find(text[..max(text.size - max_shape_bytes, 0)], at, edit @tile.starts)
    if count == 0 { return at }
    @tile.read_shapes(@shapes, text, count)

    var i = 0
    while i < count {
      invariant 0 <= i <= count and every j in 0..count { @tile.has_line(text, j, @layout) }
      invariant whole_lines(text[..@tile.starts[i]]).size == whole_lines(text[..at]).size + i

      // The tally has every line before the tile's ith.
      invariant has_read(
        old @tally.entries,
        @tally.entries,
        whole_lines(text[..@tile.starts[i]]),
        @layout,
      )

      spec (before, from) = (@tally.entries, i)
      i += @add_rows(i, count)
      proof rows_are_read(old @tally.entries, before, @tally.entries, @tile, text, from, i, @layout)
      if i < count and not @tile.search(@shapes, text, i) {
        proof one_more_line(text, @tile.starts[i], @tile.starts[i + 1])
        @read_alone(text, @tile.starts[i], @tile.starts[i + 1], line_number + i)
        i += 1
      }
    }

    at = @tile.starts[count]
    line_number += count
  }
}

// Adds the tile's rows up to the first whose shape or level isn't known, and returns how many.
simd fn Reader.add_rows(edit self, from: Size, to: LineCount) -> Size {
  require from <= to
  claim result <= to - from
    and @tile.has_added(old @tally.entries, @tally.entries, from, from + result)

  words = @tile.levels[from..to]
  @tally.add_rows(@tile.rows[from..to], i => @levels.find(words[i]))
}

// Reads a line that the tile couldn't, by the quick reader or else by the general one.
simd fn Reader.read_alone(edit self, text: [u8], start: Size, end: Size, line_number: Int) {
  proved require is_line(text, start, end)
  spec whole = without_ending(text, start, end)
  claim if succeeds {
    has_read(old @tally.entries, @tally.entries, [whole], @layout)
  }

  claim if fails bad {
    bad.number == line_number
      and is_refused(whole, @layout)
      and @tally.entries == old @tally.entries
  }

  if quick_reader.read_line(text, start, end, @layout, edit @cell_starts) is some(entry) {
    id = @tally.add(entry.level, entry.block)
    @learn_from(text, start, end, id)
  } else {
    line = text[start..end - 1]
    @read_generally(line.strip_suffix("\r") else line, line_number)
  }
}

fn Reader.read_generally(edit self, line: [u8], line_number: Int) {
  claim if succeeds {
    has_read(old @tally.entries, @tally.entries, [line], @layout)
  }

  claim if fails bad {
    bad.number == line_number and is_refused(line, @layout) and @tally.entries == old @tally.entries
  }

  found = general_reader.read_line(line, @layout) catch e {
    fail BadLine { number: line_number, message: e.message }
  }

  if found is some(entry) { _ = @tally.add(entry.level, entry.block) }
}
