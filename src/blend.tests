import ./block { Block, Percent, Ppm }
import ./curve { Thresholds }
import ./fixtures { at_least, at_most }
import ./plain { plain_totals, unpooled_curve }

fn dry_block(wet_kg: u32, ni: Ppm, fe: Ppm = 0) -> Block {
  Block { wet_kg, moisture: 0, grades: [ni, fe, 0, 0, 0] }
}

// The cutoffs are out of order on purpose.
fn chosen(blocks: [Block], limits: [Limit]) -> Percent? {
  curve = unpooled_curve(blocks, Thresholds { cutoffs: [2, 1, 3, 1.5], stockpile: 0 })
  recommend(curve.points, limits)?.cutoff
}

test "the lowest cutoff that meets every limit is chosen" {
  blocks = [
    dry_block(1000, 10_000, fe: 400_000),
    dry_block(1000, 15_000, fe: 100_000),
    dry_block(1000, 20_000, fe: 250_000),
  ]
  expect chosen(blocks, []) == 1
  expect chosen(blocks, [at_least(:ni, 1.5)]) == 1
  expect chosen(blocks, [at_least(:ni, 1.5001)]) == 1.5
  expect chosen(blocks, [at_most(:dry_t, 1)]) == 2
  expect chosen(blocks, [at_most(:fe, 20)]) == 1.5
  expect chosen(blocks, [at_least(:ni, 1.8), at_least(:dry_t, 2)]) is none
}

test "a limit that's missed by the least possible amount is broken" {
  heavy = dry_block(u32.max_value(), 18_000)
  expect at_least(:ni, 1.8).is_met_by(plain_totals([heavy]))
  expect at_most(:ni, 1.8).is_met_by(plain_totals([heavy]))
  expect not at_least(:ni, 1.8).is_met_by(plain_totals([heavy, dry_block(1, 17_999)]))
  expect not at_most(:ni, 1.8).is_met_by(plain_totals([heavy, dry_block(1, 18_001)]))
}

test "a cutoff that sends the plant nothing, or only water, never works" {
  expect chosen([dry_block(1000, 20_000)], [at_most(:wet_t, 0.5)]) is none
  expect chosen([Block { ..dry_block(1000, 20_000), moisture: 1_000_000 }], []) is none
  expect recommend([], []) is none
}

test "ore with no MgO meets no limit on the ratio" {
  ore = plain_totals([Block { wet_kg: 1, moisture: 0, grades: [1, 1, 1, 0, 1] }])
  expect not each(at_least(:sio2_mgo, 0), at_most(:sio2_mgo, 99)).is_met_by(ore)
}

test "the largest limit doesn't overflow" {
  ore = plain_totals(List.filled(1000, Block {
    wet_kg: u32.max_value(),
    moisture: 0,
    grades: [1_000_000; 5],
  }))

  expect at_most(each(Measure.all), Number.units(Int.max_value())).is_met_by(ore)
}

test "no workable cutoff would have sent more nickel" (
  blocks: List<Block>,
  thresholds: Thresholds,
  limits: List<Limit>,
) {
  points = unpooled_curve(blocks, thresholds).points
  best = recommend(points, limits) else return
  for point in points.filter(point => is_workable(point.ore, limits)) {
    expect point.ore.content_ng(:ni) <= best.ore.content_ng(:ni)
  }
}
