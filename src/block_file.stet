// Reads the block model, a CSV file with a line for each block.
import ./block { Assay, Block, Level, Number, Percent, assay_count, ppm }
import ./quick_cells
import ./sheet { BadLine }
import ./tally { Tally }

// Which column holds each value. Any other columns are ignored.
pub data Layout {
  width: Size,
  level: Size,
  wet_kg: Size,
  moisture: Size,
  assays: [Size; assay_count],
}

pub fn Layout.of(header: [u8]) -> Layout {
  names = sheet.names(header)
  var layout = Layout {
    width: names.size,
    level: sheet.column(names, "level"),
    wet_kg: sheet.column(names, "wet_kg"),
    moisture: sheet.column(names, "moisture"),
    assays: [0; assay_count],
  }

  for assay in Assay.all { layout.assays[Int(assay)] = sheet.column(names, assay.name) }
  layout
}

// Adds the blocks in some whole lines of the file to `tally`, and returns the number of lines.
pub simd fn read_lines(text: [u8], first_line: Int, layout: Layout, edit tally: Tally) -> Int {
  var starts: List<Size> = List.filled(layout.width + 1, 0)
  var at: Size = 0, line_number = first_line
  while at < text.size {
    if quick_cells.cut_line(text, at, edit starts) is some(next)
        and quick_block(text, starts, layout) is some((level, block)) {
      tally.add(tally.level_id(level), block)
      at = next
    } else {
      (line, rest) = text[at..].cut('\n')
      found = read_line(line.strip_suffix("\r") else line, layout) catch e {
        fail BadLine { number: line_number, message: e.message }
      }

      if found is some((level, block)) { tally.add(tally.level_id(level), block) }
      at = text.size - (rest?.size else 0)
    }

    line_number += 1
  }

  line_number - first_line
}

// Returns none if the line is unusual or wrong, and leaves it to `read_line` to say which.
inline fn quick_block(text: [u8], starts: [Size], layout: Layout) -> (Level, Block)? {
  level = try quick_cells.number(text, starts, layout.level)
  wet_kg = try kilograms(try quick_cells.number(text, starts, layout.wet_kg))
  moisture = ppm(try Percent.of(try quick_cells.number(text, starts, layout.moisture)))

  var block = Block { wet_kg, moisture, grades: [0; assay_count] }
  for i in 0..assay_count {
    block.grades[i] = ppm(try Percent.of(try quick_cells.number(text, starts, layout.assays[i])))
  }

  (level, block)
}

// Returns none for a blank line.
fn read_line(line: [u8], layout: Layout) -> (Level, Block)? {
  row = sheet.cells(line)
  if row.is_empty() { return none }
  sheet.check_width(row, layout.width)

  level = sheet.number(row[layout.level], "level")
  weight = row[layout.wet_kg]
  wet_kg = read_kilograms(weight)
    else fail sheet.misfit(weight, "wet_kg", "a whole number from 0 to {u32.max_value()}")
  moisture = ppm(sheet.percent(row[layout.moisture], "moisture"))

  var block = Block { wet_kg, moisture, grades: [0; assay_count] }
  for i, assay in Assay.all {
    block.grades[i] = ppm(sheet.percent(row[layout.assays[i]], assay.name))
  }

  (level, block)
}

fn read_kilograms(cell: Str) -> u32? { kilograms(try Number.read(cell)) }

fn kilograms(weight: Number) -> u32? {
  if weight.units % 10_000 == 0 { u32.of(weight.units / 10_000) } else { none }
}
