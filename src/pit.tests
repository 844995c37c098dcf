import ./plain { plain_points, plain_totals }

type FewLevels = Int where -1 <= it <= 2

fn pit_of(ground: [(FewLevels, Block)], grades: Grades) -> Pit {
  var levels = Map<Level, List<Block>>()
  for (level, block) in ground { levels.get_or_insert(Level.units(level), []).push(block) }
  Pit.of(levels, grades)
}

test "each block counts once, in its own level, whichever batch it came in" (
  batches: List<List<(FewLevels, Block)>>,
  grades: Grades,
) {
  var pit = pit_of([], grades)
  for batch in batches { pit.add(pit_of(batch, grades)) }

  ground = batches.flatten()
  present = [2, 1, 0, -1].filter(level => ground.any(each => each.0 == level))
  expect pit.levels() == present.map(level => Level.units(level))
  for level in present {
    blocks = ground.filter(each => each.0 == level).map(each => each.1)
    expect pit.level_curve(Level.units(level)).points == plain_points(blocks, grades)
  }

  upper_blocks = ground.filter(each => each.0 > 0).map(each => each.1)
  upper = pit.curve_where(level => level > 0)
  expect upper.points == plain_points(upper_blocks, grades)
  expect upper.total_kg == plain_totals(upper_blocks).wet_kg
}
