// A table of figures, with each column aligned to the right.
//
// It prints what `unicode.format_table` would for cells of printable ASCII, but keeps all the cells
// in one buffer and has no characters to measure.

const gap = 2

pub type Table { column_count: Size, cells: List<u8> = [], ends: List<Size> = [] }
  where column_count > 0

pub fn Table.new(column_count: Size) -> Table {
  require column_count > 0

  Table { column_count }
}

// Adds the next cell, row by row. It's whatever `write` appends.
pub inline fn Table.add(edit self, write: fn(edit List<u8>)) {
  write(edit @cells)
  @ends.push(@cells.size)
}

pub fn Table.text(self) -> Text {
  require @ends.size % @column_count == 0

  var widths = List.filled(@column_count, 0), start = 0
  for row in @ends.chunks(@column_count) {
    for column, end in row {
      widths[column] = max(widths[column], end - start)
      start = end
    }
  }

  line_size = widths.sum() + gap * (@column_count - 1) + 1
  var out = List.filled(@ends.size / @column_count * line_size, u8(' ')), at = 0
  start = 0
  for row in @ends.chunks(@column_count) {
    for column, end in row {
      at += widths[column] + if column > 0 { gap } else { 0 }
      out[at - (end - start)..at].copy_from(@cells[start..end])
      start = end
    }

    out[at] = '\n'
    at += 1
  }

  out.into_text() else panic("the cells are ASCII")
}
