// Reads the block model, a CSV file with a line for each block.
import ./block { Assay, Block, Level, Number, assay_count, ppm }
import ./sheet { BadLine }

// Which column holds each value. Any other columns are ignored.
pub data Layout {
  width: Size,
  level: Size,
  wet_kg: Size,
  moisture: Size,
  assays: [Size; assay_count],
}

pub fn Layout.of(header: [u8]) -> Layout {
  names = sheet.names(header)
  var layout = Layout {
    width: names.size,
    level: sheet.column(names, "level"),
    wet_kg: sheet.column(names, "wet_kg"),
    moisture: sheet.column(names, "moisture"),
    assays: [0; assay_count],
  }

  for assay in Assay.all { layout.assays[Int(assay)] = sheet.column(names, assay.name) }
  layout
}

// Sorts the blocks in some whole lines of the file into their levels.
pub fn read_levels(text: [u8], first_line: Int, layout: Layout) -> Map<Level, List<Block>> {
  var levels = Map<Level, List<Block>>()
  for i, line in text.lines() {
    found = read_line(line, layout) catch e {
      fail BadLine { number: first_line + i, message: e.message }
    }

    if found is some((level, block)) { levels.get_or_insert(level, []).push(block) }
  }

  levels
}

// Returns none for a blank line.
fn read_line(line: [u8], layout: Layout) -> (Level, Block)? {
  row = sheet.cells(line)
  if row.is_empty() { return none }
  sheet.check_width(row, layout.width)

  level = sheet.number(row[layout.level], "level")
  weight = row[layout.wet_kg]
  wet_kg = read_kilograms(weight)
    else fail sheet.misfit(weight, "wet_kg", "a whole number from 0 to {u32.max_value()}")
  moisture = ppm(sheet.percent(row[layout.moisture], "moisture"))

  var block = Block { wet_kg, moisture, grades: [0; assay_count] }
  for i, assay in Assay.all {
    block.grades[i] = ppm(sheet.percent(row[layout.assays[i]], assay.name))
  }

  (level, block)
}

fn read_kilograms(cell: Str) -> u32? {
  weight = try Number.read(cell)
  if weight.to_int(:floor) != weight.to_int(:ceiling) { return none }
  u32.of(weight.to_int(:floor))
}
