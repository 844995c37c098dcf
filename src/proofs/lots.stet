// Why the parcels of each level in turn hold the blocks of all of them, once each.
part of lots

proof fn nothing_is_richer(parcels: [Parcel], blocks: [Block], grade: Int) {
  require grade >= above_every_grade
  claim stand_for(parcels, blocks, grade)
}

proof fn parcels_between(parcels: [Parcel], from: Int, below: Int, mass: Int) {
  claim parcels
      .filter(parcel => from <= parcel.nickel < below)
      .sum(parcel => parcel.totals.mass(mass))
    == if from < below {
      at_or_above(parcels, from, mass) - at_or_above(parcels, below, mass)
    } else {
      0
    }
}

proof fn blocks_between(blocks: [Block], from: Int, below: Int, mass: Int) {
  claim total_of(between(blocks, from, below), mass)
    == if from < below {
      total_of(reaching(blocks, from), mass) - total_of(reaching(blocks, below), mass)
    } else {
      0
    }
}

proof fn rising_bands_are_distinct(lots: [Lot]) {
  require every j in 0..lots.size {
    every i in 0..j { lots[i].band < lots[j].band }
  }

  claim are_distinct(lots)

  if lots.last() is some(last) {
    rest = lots[..lots.size - 1]
    rising_bands_are_distinct(rest)
  }
}

proof fn levels_add_up(
  entries: [Entry],
  levels: [Level],
  level: Level,
  from: Int,
  below: Int,
  mass: Int,
) {
  require not levels.has(level)
  claim total_of(between(blocks_in(entries, levels + [level]), from, below), mass)
    == total_of(between(blocks_in(entries, levels), from, below), mass)
      + total_of(between(blocks_in(entries, [level]), from, below), mass)
}

proof fn one_more_level(
  lots: [Lot],
  more: [Lot],
  pit: Pit,
  levels: [Level],
  level: Level,
  from: Int,
  below: Int,
  period: Size?,
) {
  require not levels.has(level),
    are_lots_of(lots, pit, levels, from, below, period),
    are_lots_of(more, pit, [level], from, below, period)
  claim are_lots_of(lots + more, pit, levels + [level], from, below, period)

  prove every source: Size?, at: Level, band: Ppm {
    count_at(lots + more, source, at, band) <= 1
  } by {
    if at != level { prove count_at(more, source, at, band) == 0 }
  }

  prove every mass in 0..mass_count {
    mass_in(lots + more, mass)
      == total_of(between(blocks_in(pit.entries(), levels + [level]), from, below), mass)
  } by {
    levels_add_up(pit.entries(), levels, level, from, below, mass)
  }
}
