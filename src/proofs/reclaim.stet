// Why a period keeps every lot in just one place: on the stockpile, or in one feed.
part of reclaim

spec fn are_from_before(lots: [Lot], position: Int) -> Bool {
  every lot in lots { (lot.period else -1) < position }
}

proof fn order_changes_nothing(sorted: [Lot], unsorted: [Lot]) {
  require is_permutation(sorted, unsorted)
  claim every mass in 0..mass_count { mass_in(sorted, mass) == mass_in(unsorted, mass) }
  claim every period: Size?, level: Level, band: Ppm {
    count_at(sorted, period, level, band) == count_at(unsorted, period, level, band)
  }

  claim every lot in sorted { unsorted.has(lot) }
}

proof fn every_block_is_kept(stock: Pit) {
  spec blocks = blocks_in(stock.entries(), stock.levels)
  claim total_of(between(blocks, 0, above_every_grade), wet_mass)
    == stock.entries().sum(entry => entry.block.wet_kg)

  prove every entry in stock.entries() { stock.levels.has(entry.level) }
  prove blocks == stock.entries().map(entry => entry.block)
}

proof fn lots_stay_distinct(
  fed: [Lot],
  plan: ReclaimPlan,
  period: Period,
  position: Size,
  pit: Pit,
) {
  require plan.is_for(period, position, pit)
  require are_distinct(fed + plan.start), are_from_before(fed + plan.start, position)

  spec after = fed + reclaimed_by(plan.verdict) + plan.end
  claim are_distinct(after), are_from_before(after, position + 1)

  if plan.verdict is :workable(feed, reclaimed) {
    rest = plan.start[feed.lot_count..]
    order_changes_nothing(plan.end, rest + plan.added)
    prove plan.start == reclaimed + rest
    prove every source: Size?, level: Level, band: Ppm {
      count_at(after, source, level, band) <= 1
    } by {
      prove count_at(after, source, level, band)
        == count_at(fed + plan.start, source, level, band)
          + count_at(plan.added, source, level, band)
      if source == position {
        prove count_at(fed + plan.start, source, level, band) == 0
      } else {
        prove count_at(plan.added, source, level, band) == 0
      }
    }
  }
}

proof fn lots_were_left(
  all: [ReclaimPlan],
  plan: ReclaimPlan,
  period: Period,
  position: Size,
  pit: Pit,
  opening: Pit?,
) {
  require all.size == position, plan.is_for(period, position, pit)
  require every lot in plan.start { was_left(lot, all, position, pit, opening) }
  claim every lot in plan.end { was_left(lot, all + [plan], position + 1, pit, opening) }
  claim every lot in reclaimed_by(plan.verdict) {
    was_left(lot, all + [plan], position, pit, opening)
  }

  if plan.verdict is :workable(feed, _) {
    prove every lot in plan.added { plan.leaves(lot, pit) }
  }
}
