// What a Reader learns from the quick reader's lines, so that later ones can be read by shape.
part of block_file

// Learning a shape costs more than reading a line, and may come to nothing, so only some of the
// lines that have none are tried. If there's no room and they keep coming, the old shapes go.
const misses_per_lesson = 8
const misses_per_fresh_start = 1 << 16

// Learns from the line that the quick reader has just accepted, whose level has this id.
inline fn Reader.learn_from(edit self, text: [u8], start: Size, end: Size, id: LevelId) {
  proved require @tally.level_by_id.has(id)
  proved require is_line(text, start, end), are_cuts(text, @cell_starts, start, end)
  proved require has_units(cells_of(text, start, end), @layout.level, @tally.level_by_id[id].units)

  size = end - start
  if size > max_shape_bytes { return }
  head = text[start..start + max_shape_bytes]
  proof plain_line.alike_lines_are_cut_alike(text, @cell_starts, start, head, size)

  // A line can only be read by its shape if its level is written as a word.
  word = @level_word(head, size, proof_only(@tally.level_by_id[id])) else return
  @levels.add(word, id)
  if @count_miss() { @learn_shape(head, size) }
}

// Returns how the line's level is written, or none if that doesn't make a word.
fn Reader.level_word(self, text: [u8], size: Size, level: ProofOnly<Level>) -> LevelWord? {
  proved require is_line(text, 0, size), are_cuts(text, @cuts(), 0, size)
  proved require has_units(cells_of(text, 0, size), @layout.level, level.units)
  claim if result is some(word) { is_spelling_of(word, level) and @has_level_in(text) }

  cell = @cell(@layout.level)
  proof {
    plain_line.cuts_give_the_cells(text, @cuts(), 0, size)
    prove cells_of(text, 0, size)[@layout.level] == text[cell.from..cell.to]
    if cell.from < cell.to and text[cell.from] == 0 {
      numeral.no_number_starts_with_a_zero_byte(text[cell.from..cell.to])
    }
  }

  excess = try level_words.excess_bits(cell.to - cell.from)
  if cell.from + word_bytes > text.size { return none }
  level_words.word_at(text, cell.from, excess)
}

// Counts a line that wasn't read by its shape, and returns true if that shape is to be learned.
fn Reader.count_miss(edit self) -> Bool {
  @misses += 1
  if @misses % misses_per_fresh_start == 0 and @shapes.is_full() { @shapes.forget() }
  @misses % misses_per_lesson == 0
}

fn Reader.learn_shape(edit self, text: [u8], size: Size) {
  proved require is_line(text, 0, size), are_cuts(text, @cuts(), 0, size)
  proved require @has_level_in(text)

  var numbers = [Cell { from: 0, to: 0 }; spare_lane]
  numbers[wet_lane] = @cell(@layout.wet_kg)
  numbers[moisture_lane] = @cell(@layout.moisture)
  for i, column in @layout.assays { numbers[first_assay_lane + i] = @cell(column) }
  @shapes.learn(text, size, @cell(@layout.level), numbers, proof_only(@cuts()))
}

// The level's cell starts inside the text, and not with a zero byte.
spec fn Reader.has_level_in(self, text: [u8]) -> Bool {
  @cuts().get(@layout.level) is some(at) and text.get(at) is some(first) and first != 0
}

// Where the cells of the quick reader's last line start, from the start of that line.
spec fn Reader.cuts(self) -> [Int] { @cell_starts.map(at => at - (@cell_starts.first() else 0)) }

fn Reader.cell(self, column: Size) -> Cell {
  claim result.is_column(@cuts(), column)

  line_start = @cell_starts[0]
  Cell { from: @cell_starts[column] - line_start, to: @cell_starts[column + 1] - 1 - line_start }
}
