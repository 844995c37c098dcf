// Reads the block model, a CSV file with a line for each block.
//
// There are three readers. Nearly every line is read by its shape. The rest go to the quick reader,
// whose lines the shapes are learned from, and what that declines goes to the general one.
part proofs/block_file

import ./block {
  Block, Level, Percent, Row, assay_count, block_in, first_assay_lane, moisture_lane, ppm,
  row_lanes, spare_lane, wet_lane,
}
import ./general_reader { kilograms }
import ./ground { Entry }
import ./layout { Layout }
import ./level_words { LevelWord, LevelWords, is_word_of, no_word, word_bytes }
import ./line_starts { LineCount, Starts, are_lines, has_no_newline, is_line, tile_lines }
import ./numeral { number_in }
import ./plain_line {
  are_cuts, cell_at, cells_of, has_units, have_no_commas, spells, without_ending,
}
import ./quick_cells
import ./reading {
  a_prefix_has_the_first_lines, has_read, has_stopped, is_line_start, is_refused, lines_join,
  one_more_line, whole_lines,
}
import ./shapes { Cell, Digits, Shapes, max_line_bytes }
import ./sheet { BadLine, line_limit }
import ./tally { LevelId, Tally }

// What's known of some lines. They go through one short loop for each field.
type Tile {
  digits: [Digits; tile_lines] = [[0; shapes.window]; tile_lines],
  rows: [Row; tile_lines] = [[0; row_lanes]; tile_lines],
  levels: [LevelWord; tile_lines] = [no_word; tile_lines],
  starts: Starts = [0; line_starts.starts_size],
}

// Learning a shape costs more than reading a line, and may come to nothing, so only some of the
// lines that have none are tried. If there's no room and they keep coming, the old shapes go.
const misses_per_lesson = 8
const misses_per_fresh_start = 1 << 16

// One core's reader, which keeps what it has learned from one piece of the file to the next.
pub type Reader {
  pub readonly layout: Layout,
  pub readonly tally: Tally,
  shapes: Shapes,
  levels: LevelWords = LevelWords.new(),
  misses: Int = 0,
  tile: Box<Tile> = Box.of(Tile {}),
  cell_starts: List<Size>,
}
  claim @cell_starts.size == @layout.width + 1 and @shapes.layout == @layout
  claim every word: LevelWord {
    every id: LevelId {
      if @levels.has(word, id) {
        @tally.level_by_id.get(id) is some(level) and is_spelling_of(word, level)
      }
    }
  }

pub fn Reader.new(layout: Layout, take tally: Tally) -> Reader {
  claim result.layout == layout and identical(result.tally, tally)

  Reader {
    layout,
    tally,
    shapes: Shapes.new(proof_only(layout)),
    cell_starts: List.filled(layout.width + 1, 0),
  }
}

pub fn Reader.into_tally(take self) -> Tally {
  claim identical(result, @tally)

  take @tally
}

// Adds the blocks in some whole lines of the file to the tally, and returns the number of lines.
pub fn Reader.read_lines(edit self, text: [u8], first_line: Int) -> Int {
  spec lines =
    whole_lines(if text.is_empty() or text[text.size - 1] == '\n' { text } else { text + ['\n'] })
  claim if succeeds {
    result == lines.size and has_read(old @tally.entries, @tally.entries, lines, @layout)
  }

  claim if fails bad {
    has_stopped(old @tally.entries, @tally.entries, lines, bad.number - first_line, @layout)
  }

  var line_number = first_line
  proof a_prefix_has_the_first_lines(text, ['\n'])
  done = @read_tiles(text, edit line_number)
  rest = text[done..]
  if not rest.is_empty() {
    // Vectors are loaded from beyond a line's end, so the last few lines are read from a longer
    // copy.
    ending = if rest.ends_with("\n") { "" } else { "\n" }
    padded = concat([rest, ending, [u8(0); 2 * max_line_bytes]])
    spec ended = rest + ending.bytes
    proof {
      prove padded == ended + padded[ended.size..]
      lines_join(ended, padded[ended.size..])
      lines_join(text[..done], ended)
      prove lines == whole_lines(text[..done]) + whole_lines(ended)
    }

    _stop = @read_tiles(padded, edit line_number)
    prove _stop == ended.size
  }

  line_number - first_line
}

// Reads the lines that are well clear of the end of `text`, and returns where it stopped.
fn Reader.read_tiles(edit self, text: [u8], edit line_number: Int) -> Size {
  claim if succeeds {
    is_line_start(text, result) and has_no_newline(text, result, text.size - unread_bytes)
  }

  claim if succeeds {
    lines = whole_lines(text[..result])
    line_number == old line_number + lines.size
      and has_read(old @tally.entries, @tally.entries, lines, @layout)
  }

  claim if fails bad {
    has_stopped(
      old @tally.entries,
      @tally.entries,
      whole_lines(text),
      bad.number - old line_number,
      @layout,
    )
  }

  var at: Size = 0
  loop {
    invariant is_line_start(text, at)
      and line_number == old line_number + whole_lines(text[..at]).size
    invariant has_read(old @tally.entries, @tally.entries, whole_lines(text[..at]), @layout)

    count = line_starts.find(text[..max(text.size - max_line_bytes, 0)], at, edit @tile.starts)
    if count == 0 { return at }
    @tile.read_shapes(@shapes, text, count)

    var i = 0
    while i < count {
      invariant 0 <= i <= count and every j in 0..count { @tile.has_line(text, j, @layout) }
      invariant whole_lines(text[..@tile.starts[i]]).size == whole_lines(text[..at]).size + i

      // The tally has every line before the tile's ith.
      invariant has_read(
        old @tally.entries,
        @tally.entries,
        whole_lines(text[..@tile.starts[i]]),
        @layout,
      )

      spec (before, from) = (@tally.entries, i)
      i += @add_rows(i, count)
      proof rows_are_read(old @tally.entries, before, @tally.entries, @tile, text, from, i, @layout)
      if i < count and not @search(text, i) {
        proof one_more_line(text, @tile.starts[i], @tile.starts[i + 1])
        @read_slowly(text, @tile.starts[i], @tile.starts[i + 1], line_number + i)
        i += 1
      }
    }

    at = @tile.starts[count]
    line_number += count
  }
}

simd fn Tile.read_shapes(edit self, known: Shapes, text: [u8], count: LineCount) {
  proved require are_lines(text, @starts, count)
  claim @starts == old @starts and every i in 0..count { @has_line(text, i, known.layout) }

  for i in 0..count {
    invariant every j in 0..i {
      @levels[j] == no_word
        or shapes.has_digits(
          cells_of(text, @starts[j], @starts[j + 1]),
          known.layout,
          @levels[j],
          @digits[j],
        )
    }

    invariant every j in 0..i {
      @levels[j] == no_word or @starts[j + 1] - @starts[j] <= max_line_bytes
    }

    start = @starts[i]
    size = @starts[i + 1] - start

    @levels[i] = if 0 <= size <= max_line_bytes {
      known.read(text[start..start + max_line_bytes], size, edit @digits[i])
    } else {
      no_word
    }
  }

  for i in 0..count {
    invariant every j in 0..i { @has_line(text, j, known.layout) }

    shapes.to_row(@digits[i], edit @rows[i])
  }
}

// Adds the tile's rows up to the first whose shape or level isn't known, and returns how many.
simd fn Reader.add_rows(edit self, from: Size, to: LineCount) -> Size {
  require from <= to
  claim result <= to - from
    and @tile.has_added(old @tally.entries, @tally.entries, from, from + result)

  words = @tile.levels[from..to]
  @tally.add_rows(@tile.rows[from..to], i => @levels.find(words[i]))
}

// Returns true if a longer search has found the shape of a line that had none.
simd fn Reader.search(edit self, text: [u8], i: Size) -> Bool {
  proved require i < tile_lines and is_line(text, @tile.starts[i], @tile.starts[i + 1])
  claim @tile.starts == old @tile.starts
  claim every j in 0..tile_lines {
    if (old @tile).has_line(text, j, @layout) { @tile.has_line(text, j, @layout) }
  }

  start = @tile.starts[i]
  size = @tile.starts[i + 1] - start
  if @tile.levels[i] != no_word or size > max_line_bytes { return false }

  @tile.levels[i] = @shapes.search(text[start..start + max_line_bytes], size, edit @tile.digits[i])
  if @tile.levels[i] == no_word { return false }
  shapes.to_row(@tile.digits[i], edit @tile.rows[i])
  true
}

simd fn Reader.read_slowly(edit self, text: [u8], start: Size, end: Size, line_number: Int) {
  proved require is_line(text, start, end)
  spec whole = without_ending(text, start, end)
  claim if succeeds {
    has_read(old @tally.entries, @tally.entries, [whole], @layout)
  }

  claim if fails bad {
    bad.number == line_number
      and is_refused(whole, @layout)
      and @tally.entries == old @tally.entries
  }

  if @read_quickly(text, start, end) { return }
  line = text[start..end - 1]
  @read_generally(line.strip_suffix("\r") else line, line_number)
}

// Returns false if the quick reader declines the line.
inline fn Reader.read_quickly(edit self, text: [u8], start: Size, end: Size) -> Bool {
  claim if result {
    has_read(old @tally.entries, @tally.entries, [without_ending(text, start, end)], @layout)
  } else {
    @tally.entries == old @tally.entries
  }

  if end - 1 - start > line_limit { return false }
  if quick_cells.cut_line(text, start, edit @cell_starts) != end { return false }
  entry = quick_block(text, @cell_starts, @layout) else return false
  proof plain_line.cuts_give_the_cells(text, @cell_starts, start, end)
  prove cells_of(text, start, end)
    == range_list(0, @layout.width).map(i => cell_at(text, @cell_starts, i))
  prove spells(without_ending(text, start, end), @layout, entry)

  id = @tally.add(entry.level, entry.block)
  if end - start <= max_line_bytes {
    head = text[start..start + max_line_bytes]
    proof {
      plain_line.alike_lines_are_cut_alike(text, @cell_starts, start, head, end - start)
      prove @cuts() == @cell_starts.map(at => at - start)
      line_is_the_same_in_its_window(text, start, end)
    }

    @learn(head, end - start, id)
  }

  true
}

fn Reader.read_generally(edit self, line: [u8], line_number: Int) {
  claim if succeeds {
    has_read(old @tally.entries, @tally.entries, [line], @layout)
  }

  claim if fails bad {
    bad.number == line_number and is_refused(line, @layout) and @tally.entries == old @tally.entries
  }

  found = general_reader.read_line(line, @layout) catch e {
    fail BadLine { number: line_number, message: e.message }
  }

  if found is some(entry) { _ = @tally.add(entry.level, entry.block) }
}

// Learns from the line that the quick reader has just accepted.
fn Reader.learn(edit self, text: [u8], size: Size, id: LevelId) {
  proved require @tally.level_by_id.has(id)
  proved require is_line(text, 0, size), are_cuts(text, @cuts(), 0, size)
  proved require has_units(cells_of(text, 0, size), @layout.level, @tally.level_by_id[id].units)

  level = @cell(@layout.level)
  proof {
    plain_line.cuts_give_the_cells(text, @cuts(), 0, size)
    prove cells_of(text, 0, size)[@layout.level] == text[level.from..level.to]
    if level.from < level.to and text[level.from] == 0 {
      numeral.no_number_starts_with_a_zero_byte(text[level.from..level.to])
    }
  }

  excess = level_words.excess_bits(level.to - level.from) else return
  if level.from + word_bytes > text.size { return }
  word = level_words.word_at(text, level.from, excess)

  @levels.add(word, id)

  @misses += 1
  if @misses % misses_per_fresh_start == 0 and @shapes.is_full() { @shapes.forget() }
  if @misses % misses_per_lesson != 0 { return }

  var numbers = [Cell { from: 0, to: 0 }; spare_lane]
  numbers[wet_lane] = @cell(@layout.wet_kg)
  numbers[moisture_lane] = @cell(@layout.moisture)
  for i, column in @layout.assays { numbers[first_assay_lane + i] = @cell(column) }
  @shapes.learn(text, size, level, numbers, proof_only(@cuts()))
}

// Where the cells of the quick reader's last line start, from the start of that line.
spec fn Reader.cuts(self) -> [Int] { @cell_starts.map(at => at - (@cell_starts.first() else 0)) }

fn Reader.cell(self, column: Size) -> Cell {
  claim result.is_column(@cuts(), column)

  line_start = @cell_starts[0]
  Cell { from: @cell_starts[column] - line_start, to: @cell_starts[column + 1] - 1 - line_start }
}

// Returns none if the line is unusual or wrong, and leaves it to `read_line` to say which.
inline fn quick_block(text: [u8], starts: [Size], layout: Layout) -> Entry? {
  proved require starts.size == layout.width + 1 and have_no_commas(text, starts, layout.width)
  claim if result is some(Entry { level, block }) {
    cells = range_list(0, layout.width).map(i => cell_at(text, starts, i))
    has_units(cells, layout.level, level.units) and plain_line.has_numbers(cells, layout, block)
  }

  level = try quick_cells.number(text, starts, layout.level)
  wet_kg = try kilograms(try quick_cells.number(text, starts, layout.wet_kg))
  moisture = ppm(try Percent.of(try quick_cells.number(text, starts, layout.moisture)))

  var block = Block { wet_kg, moisture, grades: [0; assay_count] }
  for i in 0..assay_count {
    block.grades[i] = ppm(try Percent.of(try quick_cells.number(text, starts, layout.assays[i])))
  }

  Entry { level, block }
}
