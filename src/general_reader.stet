// Reads any line of the block file, or says what's wrong with it. It's the slowest of the three
// readers, and the only one that reports a mistake.
import ./block { Assay, Block, Number, assay_count, ppm }
import ./ground { Entry }
import ./layout { Layout }
import ./line_rules { line_limit }
import ./plain_line { has_units, spells }
import ./sheet

spec fn has_entry(row: [Text], layout: Layout, entry: Entry) -> Bool {
  row.size == layout.width
    and says(row, layout.level, entry.level.units)
    and says(row, layout.wet_kg, entry.block.wet_kg * 10_000)
    and says(row, layout.moisture, entry.block.moisture)
    and every i, grade in entry.block.grades { says(row, layout.assays[i], grade) }
}

spec fn says(row: [Text], column: Int, units: Int) -> Bool {
  0 <= column < row.size and Number.read(row[column]) is some(number) and number.units == units
}

// Returns none for a blank line.
pub fn read_line(line: [u8], layout: Layout) -> Entry? {
  // It skips nothing but a line with no cells, and never rounds or guesses at a value.
  claim if succeeds {
    if result is some(entry) {
      has_entry(sheet.cells(line), layout, entry)
    } else {
      sheet.cells(line).is_empty()
    }
  }

  // It accepts any line whose cells are a block's.
  claim every entry: Entry {
    if sheet.cells(line) returns row and has_entry(row, layout, entry) {
      succeeds and result == entry
    }
  }

  // It agrees with the fast readers. For a line that isn't bare, that's only tested.
  claim every entry: Entry {
    if sheet.is_bare(line) and line.size <= line_limit and spells(line, layout, entry) {
      succeeds and result == entry
    }
  }

  row = sheet.cells(line)
  prove every entry: Entry {
    if sheet.is_bare(line) and line.size <= line_limit and spells(line, layout, entry) {
      has_entry(row, layout, entry)
    }
  } by {
    same_cells_have_the_same_entry(line.parts(','), row, layout, entry)
  }

  if row.is_empty() { return none }
  sheet.check_width(row, layout.width)

  level = sheet.number(row[layout.level], "level")
  weight = row[layout.wet_kg]
  wet_kg = read_kilograms(weight)
    else fail sheet.misfit(weight, "wet_kg", "a whole number from 0 to {u32.max_value()}")
  moisture = ppm(sheet.percent(row[layout.moisture], "moisture"))

  var block = Block { wet_kg, moisture, grades: [0; assay_count] }
  for i, assay in Assay.all {
    block.grades[i] = ppm(sheet.percent(row[layout.assays[i]], assay.name))
  }

  Entry { level, block }
}

fn read_kilograms(cell: Str) -> u32? { kilograms(try Number.read(cell)) }

pub fn kilograms(weight: Number) -> u32? {
  if weight.units % 10_000 == 0 { u32.of(weight.units / 10_000) } else { none }
}

proof fn same_cells_have_the_same_entry(
  cells: [List<u8>],
  row: [Text],
  layout: Layout,
  entry: Entry,
) {
  require row.size == cells.size, every i, cell in row { cell == cells[i].trim() }
  require plain_line.has_block(cells, layout, entry.block),
    has_units(cells, layout.level, entry.level.units)
  claim has_entry(row, layout, entry)
}
