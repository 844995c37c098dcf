// Reads the block model, a CSV file with a line for each block.
//
// There are three readers. Nearly every line is read by its shape. The rest go to the quick reader,
// whose lines the shapes are learned from, and what that declines goes to the general one.
import ./block {
  Assay, Block, Level, Number, Percent, Row, assay_count, first_assay_lane, moisture_lane, ppm,
  row_lanes, spare_lane, wet_lane,
}
import ./layout { Layout }
import ./level_words { LevelWord, LevelWords, no_word, word_bytes }
import ./line_starts { LineCount, Starts, is_line, tile_lines }
import ./numeral
import ./plain_line { are_cuts, cell_at, cells_of, has_units, have_no_commas }
import ./quick_cells
import ./shapes { Cell, Digits, Shapes, max_line_bytes }
import ./sheet { BadLine }
import ./tally { LevelId, Tally }

// What's known of some lines. They go through one short loop for each field.
type Tile {
  digits: [Digits; tile_lines] = [[0; shapes.window]; tile_lines],
  rows: [Row; tile_lines] = [[0; row_lanes]; tile_lines],
  levels: [LevelWord; tile_lines] = [no_word; tile_lines],
  starts: Starts = [0; line_starts.starts_size],
}

// Learning a shape costs more than reading a line, and may come to nothing, so only some of the
// lines that have none are tried. If there's no room and they keep coming, the old shapes go.
const misses_per_lesson = 8
const misses_per_fresh_start = 1 << 16

// One core's reader, which keeps what it has learned from one piece of the file to the next.
pub type Reader {
  layout: Layout,
  tally: Tally,
  shapes: Shapes,
  levels: LevelWords = LevelWords.new(),
  misses: Int = 0,
  tile: Box<Tile> = Box.of(Tile {}),
  cell_starts: List<Size>,
}
  claim @cell_starts.size == @layout.width + 1 and @shapes.layout == @layout
  claim every word: LevelWord {
    every id: LevelId {
      if @levels.has(word, id) { @tally.level_by_id.has(id) }
    }
  }

pub fn Reader.new(layout: Layout, take tally: Tally) -> Reader {
  Reader {
    layout,
    tally,
    shapes: Shapes.new(proof_only(layout)),
    cell_starts: List.filled(layout.width + 1, 0),
  }
}

pub fn Reader.into_tally(take self) -> Tally { take @tally }

// Adds the blocks in some whole lines of the file to the tally, and returns the number of lines.
pub fn Reader.read_lines(edit self, text: [u8], first_line: Int) -> Int {
  var line_number = first_line
  rest = text[@read_tiles(text, edit line_number)..]
  if not rest.is_empty() {
    // Vectors are loaded from beyond a line's end, so the last few lines are read from a longer
    // copy.
    ending = if rest.ends_with("\n") { "" } else { "\n" }
    _ = @read_tiles(concat([rest, ending, [u8(0); 2 * max_line_bytes]]), edit line_number)
  }

  line_number - first_line
}

// Reads the lines that are well clear of the end of `text`, and returns where it stopped.
fn Reader.read_tiles(edit self, text: [u8], edit line_number: Int) -> Size {
  var at: Size = 0
  loop {
    count = line_starts.find(text[..max(text.size - max_line_bytes, 0)], at, edit @tile.starts)
    if count == 0 { return at }
    @tile.read_shapes(@shapes, text, count)

    var i = 0
    while i < count {
      i += @add_rows(i, count)
      if i < count and not @search(text, i) {
        @read_slowly(text, @tile.starts[i], @tile.starts[i + 1], line_number + i)
        i += 1
      }
    }

    at = @tile.starts[count]
    line_number += count
  }
}

simd fn Tile.read_shapes(edit self, known: Shapes, text: [u8], count: LineCount) {
  for i in 0..count {
    start = @starts[i]
    size = @starts[i + 1] - start
    @levels[i] = if 0 <= size <= max_line_bytes {
      known.read(text[start..start + max_line_bytes], size, edit @digits[i])
    } else {
      no_word
    }
  }

  for i in 0..count { shapes.to_row(@digits[i], edit @rows[i]) }
}

// Adds the tile's rows up to the first whose shape or level isn't known, and returns how many.
simd fn Reader.add_rows(edit self, from: Size, to: LineCount) -> Size {
  require from <= to

  words = @tile.levels[from..to]
  @tally.add_rows(@tile.rows[from..to], i => @levels.find(words[i]))
}

// Returns true if a longer search has found the shape of a line that had none.
simd fn Reader.search(edit self, text: [u8], i: Size) -> Bool {
  start = @tile.starts[i]
  size = @tile.starts[i + 1] - start
  if @tile.levels[i] != no_word or size > max_line_bytes { return false }

  @tile.levels[i] = @shapes.search(text[start..start + max_line_bytes], size, edit @tile.digits[i])
  if @tile.levels[i] == no_word { return false }
  shapes.to_row(@tile.digits[i], edit @tile.rows[i])
  true
}

simd fn Reader.read_slowly(edit self, text: [u8], start: Size, end: Size, line_number: Int) {
  if quick_cells.cut_line(text, start, edit @cell_starts) == end
      and quick_block(text, @cell_starts, @layout) is some((level, block)) {
    proof plain_line.cuts_give_the_cells(text, @cell_starts, start, end)
    prove cells_of(text, start, end)
      == range_list(0, @layout.width).map(i => cell_at(text, @cell_starts, i))
    id = @tally.add(level, block)
    if end - start <= max_line_bytes {
      proof if start + max_line_bytes <= text.size {
        plain_line.alike_lines_are_cut_alike(
          text,
          @cell_starts,
          start,
          text[start..start + max_line_bytes],
          end - start,
        )
        prove @cuts() == @cell_starts.map(at => at - start)
        line_is_the_same_in_its_window(text, start, end)
      }

      @learn(text[start..start + max_line_bytes], end - start, id)
    }

    return
  }

  line = text[start..end - 1]
  found = read_line(line.strip_suffix("\r") else line, @layout) catch e {
    fail BadLine { number: line_number, message: e.message }
  }

  if found is some((level, block)) { _ = @tally.add(level, block) }
}

// Learns from the line that the quick reader has just accepted.
fn Reader.learn(edit self, text: [u8], size: Size, id: LevelId) {
  proved require @tally.level_by_id.has(id)
  proved require is_line(text, 0, size), are_cuts(text, @cuts(), 0, size)
  proved require has_units(cells_of(text, 0, size), @layout.level, @tally.level_by_id[id].units)

  level = @cell(@layout.level)
  proof {
    plain_line.cuts_give_the_cells(text, @cuts(), 0, size)
    prove cells_of(text, 0, size)[@layout.level] == text[level.from..level.to]
    if level.from < level.to and text[level.from] == 0 {
      numeral.no_number_starts_with_a_zero_byte(text[level.from..level.to])
    }
  }

  excess = level_words.excess_bits(level.to - level.from) else return
  if level.from + word_bytes > text.size { return }
  @levels.add(level_words.word_at(text, level.from, excess), id)

  @misses += 1
  if @misses % misses_per_fresh_start == 0 and @shapes.is_full() { @shapes.forget() }
  if @misses % misses_per_lesson != 0 { return }

  var numbers = [Cell { from: 0, to: 0 }; spare_lane]
  numbers[wet_lane] = @cell(@layout.wet_kg)
  numbers[moisture_lane] = @cell(@layout.moisture)
  for i, column in @layout.assays { numbers[first_assay_lane + i] = @cell(column) }
  @shapes.learn(text, size, level, numbers, proof_only(@cuts()))
}

// Where the cells of the quick reader's last line start, from the start of that line.
spec fn Reader.cuts(self) -> [Int] { @cell_starts.map(at => at - (@cell_starts.first() else 0)) }

fn Reader.cell(self, column: Size) -> Cell {
  claim result.is_column(@cuts(), column)

  line_start = @cell_starts[0]
  Cell { from: @cell_starts[column] - line_start, to: @cell_starts[column + 1] - 1 - line_start }
}

// Returns none if the line is unusual or wrong, and leaves it to `read_line` to say which.
inline fn quick_block(text: [u8], starts: [Size], layout: Layout) -> (Level, Block)? {
  proved require starts.size == layout.width + 1 and have_no_commas(text, starts, layout.width)
  claim if result is some((level, block)) {
    cells = range_list(0, layout.width).map(i => cell_at(text, starts, i))
    has_units(cells, layout.level, level.units) and plain_line.has_numbers(cells, layout, block)
  }

  level = try quick_cells.number(text, starts, layout.level)
  wet_kg = try kilograms(try quick_cells.number(text, starts, layout.wet_kg))
  moisture = ppm(try Percent.of(try quick_cells.number(text, starts, layout.moisture)))

  var block = Block { wet_kg, moisture, grades: [0; assay_count] }
  for i in 0..assay_count {
    block.grades[i] = ppm(try Percent.of(try quick_cells.number(text, starts, layout.assays[i])))
  }

  (level, block)
}

// Returns none for a blank line.
fn read_line(line: [u8], layout: Layout) -> (Level, Block)? {
  row = sheet.cells(line)
  if row.is_empty() { return none }
  sheet.check_width(row, layout.width)

  level = sheet.number(row[layout.level], "level")
  weight = row[layout.wet_kg]
  wet_kg = read_kilograms(weight)
    else fail sheet.misfit(weight, "wet_kg", "a whole number from 0 to {u32.max_value()}")
  moisture = ppm(sheet.percent(row[layout.moisture], "moisture"))

  var block = Block { wet_kg, moisture, grades: [0; assay_count] }
  for i, assay in Assay.all {
    block.grades[i] = ppm(sheet.percent(row[layout.assays[i]], assay.name))
  }

  (level, block)
}

fn read_kilograms(cell: Str) -> u32? { kilograms(try Number.read(cell)) }

fn kilograms(weight: Number) -> u32? {
  if weight.units % 10_000 == 0 { u32.of(weight.units / 10_000) } else { none }
}

proof fn line_is_the_same_in_its_window(text: [u8], start: Int, end: Int) {
  require is_line(text, start, end), end <= start + max_line_bytes <= text.size

  spec from_start = text[start..start + max_line_bytes]
  claim is_line(from_start, 0, end - start)
    and cells_of(from_start, 0, end - start) == cells_of(text, start, end)

  prove plain_line.without_ending(from_start, 0, end - start)
    == plain_line.without_ending(text, start, end)
}
