// Reads a line of the block file whose shape isn't known, if it's spelled in a usual way.
import ./block { Block, Percent, assay_count, ppm }
import ./general_reader { kilograms }
import ./ground { Entry }
import ./layout { Layout }
import ./line_rules { line_limit }
import ./line_starts { is_line }
import ./plain_line {
  are_cuts, cell_at, cells_of, has_units, have_no_commas, spells, without_ending,
}
import ./quick_cells

// Reads the line from `start` up to `end`, and leaves where its cells start in `cell_starts`.
// Returns none if the line is unusual or wrong, and leaves it to the general reader to say which.
pub inline fn read_line(
  text: [u8],
  start: Size,
  end: Size,
  layout: Layout,
  edit cell_starts: [Size],
) -> Entry? {
  proved require cell_starts.size == layout.width + 1

  spec line = without_ending(text, start, end)
  claim if result is some(entry) { line.size <= line_limit and spells(line, layout, entry) }
  claim if result is not none {
    is_line(text, start, end) and are_cuts(text, cell_starts, start, end)
  }

  // A line that may be too long is left to the general reader, which knows how to refuse it.
  if end - 1 - start > line_limit { return none }
  if quick_cells.cut_line(text, start, edit cell_starts) != end { return none }
  entry = try entry_in(text, cell_starts, layout)
  proof plain_line.cuts_give_the_cells(text, cell_starts, start, end)
  prove cells_of(text, start, end)
    == range_list(0, layout.width).map(i => cell_at(text, cell_starts, i))
  entry
}

inline fn entry_in(text: [u8], starts: [Size], layout: Layout) -> Entry? {
  proved require starts.size == layout.width + 1 and have_no_commas(text, starts, layout.width)
  claim if result is some(Entry { level, block }) {
    cells = range_list(0, layout.width).map(i => cell_at(text, starts, i))
    has_units(cells, layout.level, level.units) and plain_line.has_numbers(cells, layout, block)
  }

  level = try quick_cells.number(text, starts, layout.level)
  wet_kg = try kilograms(try quick_cells.number(text, starts, layout.wet_kg))
  moisture = ppm(try Percent.of(try quick_cells.number(text, starts, layout.moisture)))

  var block = Block { wet_kg, moisture, grades: [0; assay_count] }
  for i in 0..assay_count {
    block.grades[i] = ppm(try Percent.of(try quick_cells.number(text, starts, layout.assays[i])))
  }

  Entry { level, block }
}
