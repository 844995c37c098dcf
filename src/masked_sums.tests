import random
import ./block { Block }
import ./plain { plain_parcels, plain_totals }

fn plain_at_or_above(blocks: [Block], grades: [Ppm]) -> List<Totals> {
  grades.map(grade => plain_totals(blocks.filter(block => block.grades[0] >= grade)))
}

fn random_block(edit rng: random.Rng) -> Block {
  var block = Block {
    wet_kg: u32(rng.below(1 << 32)),
    moisture: u32(rng.below(1_000_001)),
    grades: [0; 5],
  }

  for edit grade in block.grades { grade = u32(rng.below(1_000_001)) }
  block
}

test "a wet block counts for its dry mass, and one at the grade is included" {
  wet = Block { wet_kg: 1000, moisture: 500_000, grades: [20_000, 1, 2, 3, 4] }
  lean = Block { wet_kg: 7, moisture: 0, grades: [19_999, 0, 0, 0, 0] }
  expect totals_at_or_above(plain_parcels([wet, lean]), [20_000, 20_001]) == [
    Totals {
      wet_kg: 1000,
      dry_mg: 500_000_000,
      contents_ng: [10_000_000_000_000, 500_000_000, 1_000_000_000, 1_500_000_000, 2_000_000_000],
    },
    Totals {},
  ]
}

test "the sums match the plain version" (blocks: List<Block>, other_grades: List<Ppm>) {
  grades = other_grades + blocks.map(block => block.grades[0])
  expect totals_at_or_above(plain_parcels(blocks), grades) == plain_at_or_above(blocks, grades)
}

test "they match at every size around the end of a tile" {
  var rng = random.new(1)
  count = each(0, 256, 512) + each(0, 1, 2, 3, 4, 5, 7, 8, 9, 253, 255)
  blocks = List.filled_by(count, _ => random_block(edit rng))
  grades: List<Ppm> = [0, 300_000, 900_000, 1_000_000]
  expect totals_at_or_above(plain_parcels(blocks), grades) == plain_at_or_above(blocks, grades)
}

test "the heaviest and richest blocks don't overflow a lane" {
  heaviest = Block { wet_kg: u32.max_value(), moisture: each(0, 1), grades: [1_000_000; 5] }
  blocks = List.filled(5000, heaviest)
  expect totals_at_or_above(plain_parcels(blocks), [1_000_000]) == [plain_totals(blocks)]
}

test "nor do the largest totals that a tile holds" {
  most: i128 = (1 << 122) - 1
  parcel = Parcel { nickel: 1, totals: Totals { wet_kg: most, contents_ng: [most; 5] } }
  expect totals_at_or_above(List.filled(9, parcel), [1])
    == [Totals { wet_kg: 9 * most, contents_ng: [9 * most; 5] }]
}
