import ./block { Ppm, assay_count }
import ./plain { plain_totals }
import ./pools { most_light_kg }

fn expect_plain_totals(blocks: [Block], floor: Ppm) {
  var tally = Tally.new(Bands.of([floor]))
  id = tally.add(7, Block { wet_kg: 0, moisture: 0, grades: [0; assay_count] })
  if each(true, false) {
    for block in blocks { _ = tally.add(7, block) }
  } else {
    for part in blocks.chunks(max_rows) {
      expect tally.add_rows(part.map(block => block.row()), _ => id) == part.size
    }
  }

  var by_band = List.filled(2, Totals {})
  tally.add_level_to(7, edit by_band)
  expect by_band[0] == plain_totals(blocks.filter(block => block.grades[0] < floor))
  expect by_band[1] == plain_totals(blocks.filter(block => block.grades[0] >= floor))
}

test "each band has the plain version's totals" (blocks: List<Block>, floor: Ppm) {
  expect_plain_totals(blocks, max(floor, 1))
}

test "nothing is lost when any one lane fills up, or a block is too heavy for it" {
  wet_kg = each<u32>(60_000, most_light_kg - 1, most_light_kg, most_light_kg + 1, u32.max_value())
  var block = Block { wet_kg, moisture: each(0, 1), grades: [1; assay_count] }
  block.grades[each(0..assay_count)] = 1_000_000
  expect_plain_totals(List.filled(400, block), 500)
}
