import ./fixtures { pit_of }
import ./plain { plain_totals }

const thresholds = Thresholds { cutoffs: [1.2, 1.5], stockpile: 1 }

fn block_of(wet_kg: u32, nickel: Ppm, moisture: Ppm = 300_000) -> Block {
  Block { wet_kg, moisture, grades: [nickel, 1, 2, 3, 4] }
}

fn one_block_per_core(ground: [(Level, Block)]) -> Pit {
  pit_of(ground.map(((level, block)) => List.filled(1, Entry { level, block })), thresholds)
}

test "a lot has all the blocks of one level and band" {
  (first, last, next) = (block_of(1, 12_000), block_of(20, 14_999), block_of(300, 15_000))
  pit = one_block_per_core([(5, first), (5, next), (7, first), (5, last)])
  found = lots_in(pit, pit.levels, 0, above_every_grade, 3)
  expect found == [
    Lot { period: 3, level: 7, band: 12_000, totals: plain_totals([first]) },
    Lot { period: 3, level: 5, band: 12_000, totals: plain_totals([first, last]) },
    Lot { period: 3, level: 5, band: 15_000, totals: plain_totals([next]) },
  ]
  expect total(found) == plain_totals([first, next, first, last])
}

test "only the levels and bands that are asked for become lots" {
  pit = one_block_per_core([
    (5, block_of(1, 9999)),
    (5, block_of(1, 10_000)),
    (5, block_of(1, 15_000)),
    (7, block_of(1, 12_000)),
  ])
  expect lots_in(pit, [5], 10_000, 15_000, none).map(lot => lot.band) == [10_000]
  expect lots_in(pit, [5], 10_000, 10_000, none).is_empty()
}

test "a band that weighs nothing isn't a lot, but one that's all water is" {
  pit = one_block_per_core([
    (5, block_of(0, 10_000)),
    (5, block_of(1, 12_000, moisture: whole_ppm)),
  ])
  expect lots_in(pit, [5], 0, above_every_grade, none).map(lot => lot.band) == [12_000]
}
