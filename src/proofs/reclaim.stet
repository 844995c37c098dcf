// Why a period keeps every lot in just one place: on the stockpile, or in one feed.
part of reclaim

spec fn are_from_before(lots: [Lot], position: Int) -> Bool {
  every lot in lots { (lot.period else -1) < position }
}

proof fn order_changes_nothing(sorted: [Lot], unsorted: [Lot]) {
  require is_permutation(sorted, unsorted)
  claim every mass in 0..mass_count { mass_in(sorted, mass) == mass_in(unsorted, mass) }
  claim every period: Size?, level: Level, band: Ppm {
    count_at(sorted, period, level, band) == count_at(unsorted, period, level, band)
  }

  claim every lot in sorted { unsorted.has(lot) }
}

proof fn every_block_is_kept(stock: Pit) {
  spec blocks = blocks_in(stock.entries(), stock.levels)
  claim total_of(between(blocks, 0, above_every_grade), wet_mass)
    == stock.entries().sum(entry => entry.block.wet_kg)

  prove every entry in stock.entries() { stock.levels.has(entry.level) }
  prove blocks == stock.entries().map(entry => entry.block)
}

proof fn lots_stay_distinct(
  fed: [Lot],
  outcome: Outcome,
  period: Period,
  position: Size,
  pit: Pit,
) {
  require outcome.is_for(period, position, pit)
  require are_distinct(fed + outcome.start), are_from_before(fed + outcome.start, position)

  spec after = fed + reclaimed_by(outcome.verdict) + outcome.end
  claim are_distinct(after), are_from_before(after, position + 1)

  if outcome.verdict is :workable(feed, reclaimed) {
    rest = outcome.start[feed.lot_count..]
    order_changes_nothing(outcome.end, rest + outcome.added)
    prove outcome.start == reclaimed + rest
    prove every source: Size?, level: Level, band: Ppm {
      count_at(after, source, level, band) <= 1
    } by {
      prove count_at(after, source, level, band)
        == count_at(fed + outcome.start, source, level, band)
          + count_at(outcome.added, source, level, band)
      if source == position {
        prove count_at(fed + outcome.start, source, level, band) == 0
      } else {
        prove count_at(outcome.added, source, level, band) == 0
      }
    }
  }
}

proof fn lots_were_left(
  all: [Outcome],
  outcome: Outcome,
  period: Period,
  position: Size,
  pit: Pit,
  opening: Pit?,
) {
  require all.size == position, outcome.is_for(period, position, pit)
  require every lot in outcome.start { was_left(lot, all, position, pit, opening) }
  claim every lot in outcome.end { was_left(lot, all + [outcome], position + 1, pit, opening) }
  claim every lot in reclaimed_by(outcome.verdict) {
    was_left(lot, all + [outcome], position, pit, opening)
  }

  if outcome.verdict is :workable(feed, _) {
    prove every lot in outcome.added { outcome.leaves(lot, pit) }
  }
}
