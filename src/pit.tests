import sim
import tasks
import ./block { Block }
import ./fixtures { pit_of, tally_of }
import ./plain { plain_points, plain_totals }

type FewLevels = Int where -1 <= it <= 2

fn entry_of(level: FewLevels, block: Block) -> Entry { Entry { level: Level.units(level), block } }

test "each block counts once, in its own level, whichever tally it went to" (
  batches: List<List<(FewLevels, Block)>>,
  thresholds: Thresholds,
) {
  pit = pit_of(batches.map(batch => batch.map(each => entry_of(each.0, each.1))), thresholds)
  ground = batches.flatten()
  present = [2, 1, 0, -1].filter(level => ground.any(each => each.0 == level))
  expect pit.levels == present.map(level => Level.units(level))
  for level in present {
    blocks = ground.filter(each => each.0 == level).map(each => each.1)
    expect pit.curve_of([Level.units(level)]).points == plain_points(blocks, thresholds)
  }

  upper_blocks = ground.filter(each => each.0 > 0).map(each => each.1)
  upper = pit.curve_of(pit.levels.filter(level => level > 0))
  expect upper.points == plain_points(upper_blocks, thresholds)
  expect upper.total_kg == plain_totals(upper_blocks).wet_kg
}

test "a tally with the bands of other thresholds is refused" {
  sim.allow_panics(1)
  other = tally_of([], Thresholds { cutoffs: [2], stockpile: 0 })
  expect tasks.isolated(
    () => Pit.of([other], Thresholds { cutoffs: [1], stockpile: 0 }).levels.size
  ) fails tasks.StopReport { .. }
}
