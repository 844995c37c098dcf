// What the claims mean by a plain line: one whose cells are just what's between its commas.
import ./block { Block }
import ./ground { Entry }
import ./layout { Layout }
import ./numeral { number_in }

// The line, without its ending, is plain, and its columns have exactly this level and block.
pub spec fn spells(line: [u8], layout: Layout, entry: Entry) -> Bool {
  has_block(line.parts(','), layout, entry.block)
    and has_units(line.parts(','), layout.level, entry.level.units)
}

pub spec fn has_block(cells: [List<u8>], layout: Layout, block: Block) -> Bool {
  cells.size == layout.width
    and (every cell in cells { is_plain_cell(cell) })
    and has_numbers(cells, layout, block)
}

pub spec fn has_numbers(cells: [List<u8>], layout: Layout, block: Block) -> Bool {
  has_units(cells, layout.wet_kg, block.wet_kg * 10_000)
    and has_units(cells, layout.moisture, block.moisture)
    and every i, grade in block.grades { has_units(cells, layout.assays[i], grade) }
}

// The column's number is that many ten-thousandths.
pub spec fn has_units(cells: [List<u8>], column: Int, units: Int) -> Bool {
  0 <= column < cells.size and number_in(cells[column]) is some(number) and number.units == units
}

// The line from `start` up to `end`, which ends in LF or CR LF, has its last cell up to here.
pub spec fn cells_end(text: [u8], start: Int, end: Int) -> Int {
  if 0 <= start <= end - 2 < text.size and text[end - 2] == '\r' { end - 2 } else { end - 1 }
}

// It has no CR, and no quote unless there's one at each end and none between.
pub spec fn is_plain_cell(cell: [u8]) -> Bool {
  every at, byte in cell {
    byte != '\r' and (byte == '"') == (is_quoted(cell) and (at == 0 or at == cell.size - 1))
  }
}

pub spec fn is_quoted(cell: [u8]) -> Bool {
  cell.size >= 2 and cell[0] == '"' and cell[cell.size - 1] == '"'
}

// Cell i is from `starts[i]` up to the byte before the next start.
pub spec fn cell_at(text: [u8], starts: [Int], i: Int) -> [u8] {
  require 0 <= i < starts.size - 1, 0 <= starts[i] < starts[i + 1] <= text.size

  text[starts[i]..starts[i + 1] - 1]
}

// The first `count` cells have no commas in them.
pub spec fn have_no_commas(text: [u8], starts: [Int], count: Int) -> Bool {
  0 <= count < starts.size and every i in 0..count {
    0 <= starts[i] < starts[i + 1] <= text.size
      and every at in starts[i]..starts[i + 1] - 1 { text[at] != ',' }
  }
}

// `starts` divides the line from `start` up to `end` at each of its commas, into plain cells.
pub spec fn are_cuts(text: [u8], starts: [Int], start: Int, end: Int) -> Bool {
  width = starts.size - 1
  width >= 1
    and have_no_commas(text, starts, width)
    and starts[0] == start
    and starts[width] == cells_end(text, start, end) + 1
    and (every i in 1..width {
      starts[i] > 0 and starts[i] <= text.size and text[starts[i] - 1] == ','
    })
    and every i in 0..width { is_plain_cell(cell_at(text, starts, i)) }
}

// The cells of the line from `start` up to `end`.
pub spec fn cells_of(text: [u8], start: Int, end: Int) -> [List<u8>] {
  without_ending(text, start, end).parts(',')
}

pub spec fn without_ending(text: [u8], start: Int, end: Int) -> [u8] {
  if 0 <= start < end <= text.size { text[start..cells_end(text, start, end)] } else { [] }
}

pub proof fn cuts_give_the_cells(text: [u8], starts: [Int], start: Int, end: Int) {
  require 0 <= start < end <= text.size, are_cuts(text, starts, start, end)

  spec cells = cells_of(text, start, end)
  claim cells.size == starts.size - 1
    and every i, cell in cells { cell == cell_at(text, starts, i) }
  claim every at in starts { start <= at <= end }

  first_cells(text, starts, starts.size - 1)
}

proof fn first_cells(text: [u8], starts: [Int], count: Int) {
  require 1 <= count, have_no_commas(text, starts, count)
  require every i in 1..count { 0 < starts[i] <= text.size and text[starts[i] - 1] == ',' }
  decreases count
  claim starts[0] < starts[count]
    and every i in 0..count + 1 { starts[0] <= starts[i] <= starts[count] }
  claim starts[0] < starts[count]
    and text[starts[0]..starts[count] - 1].parts(',')
      == range_list(0, count).map(i => cell_at(text, starts, i))

  last = cell_at(text, starts, count - 1)
  if count > 1 {
    first_cells(text, starts, count - 1)
    earlier = text[starts[0]..starts[count - 1] - 1]
    prove text[starts[0]..starts[count] - 1] == earlier + [','] + last
  }
}

// Two lines of one size have the same punctuation, which is any byte below '0'.
pub spec fn are_alike(text: [u8], start: Int, other: [u8], size: Int) -> Bool {
  0 <= start
    and 0 < size <= other.size
    and start + size <= text.size
    and every at in 0..size { min(text[start + at], '0') == min(other[at], '0') }
}

// So they have the same cells in the same places.
pub proof fn alike_lines_are_cut_alike(
  text: [u8],
  starts: [Int],
  start: Int,
  other: [u8],
  size: Int,
) {
  require are_alike(text, start, other, size), are_cuts(text, starts, start, start + size)

  spec moved = starts.map(at => at - start)
  claim are_cuts(other, moved, 0, size)

  cuts_give_the_cells(text, starts, start, start + size)
  prove every at in start..start + size { min(text[at], '0') == min(other[at - start], '0') }
}
