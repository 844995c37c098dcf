import ./block { Block }
import ./fixtures { pit_of }
import ./ground { Entry }
import ./plain { plain_points, plain_totals, unpooled_curve }

// With so few grades, a block often has exactly a cutoff's grade or the stockpile's.
type Step = Int where 0 <= it <= 4

fn grade_at(step: Step) -> Percent { Percent.units(step * 5000) }

fn with_nickel(take block: Block, step: Step) -> Block {
  block.grades[0] = ppm(grade_at(step))
  block
}

test "a curve matches the plain version" (blocks: List<Block>, grades: Grades) {
  curve = unpooled_curve(blocks, grades)
  expect curve.total_kg == plain_totals(blocks).wet_kg
  expect curve.points == plain_points(blocks, grades)
}

test "so does one that's added up from two parts, with grades that tie" (
  ground: List<(Block, Step)>,
  stockpile: Step,
  cut: u8,
) {
  blocks = ground.map(((block, step)) => with_nickel(block, step))
  grades = Grades { cutoffs: [0, 0.5, 1, 1.5, 2], stockpile: grade_at(stockpile) }
  at = cut % (blocks.size + 1)
  entries = blocks.map(block => Entry { level: 0, block })
  curve = pit_of([entries[..at], entries[at..]], grades).curve_of([0])
  expect curve.total_kg == plain_totals(blocks).wet_kg
  expect curve.points == plain_points(blocks, grades)
}

test "water changes neither the dry mass nor the metal" (block: Block, dry_kg: u16) {
  grades = Grades { cutoffs: [0], stockpile: 0 }
  dry = unpooled_curve([Block { ..block, wet_kg: dry_kg, moisture: 0 }], grades)
  soaked = unpooled_curve([Block { ..block, wet_kg: u32(dry_kg) * 4, moisture: 750_000 }], grades)
  expect soaked.points[0].ore.dry_mg == dry.points[0].ore.dry_mg
  expect soaked.points[0].ore.contents_ng == dry.points[0].ore.contents_ng
}
