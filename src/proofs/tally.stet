// Why a block changes the totals of its own band and level, and no others.
part of tally

spec fn has_totals(all: Pools, ids: Map<Level, LevelId>, floors: [Ppm], entries: [Entry]) -> Bool {
  every level, id in ids {
    every band in 0..floors.size {
      every mass in 0..mass_count {
        all.mass(id + band, mass) == pooled(entries, floors, level, band, mass)
      }
    }
  }
}

// No two levels share a pool.
spec fn share_no_pool(ids: Map<Level, LevelId>, band_count: Int, pool_count: Int) -> Bool {
  every level, id in ids {
    id + band_count <= pool_count and every other, other_id in ids {
      other == level or id + band_count <= other_id or other_id + band_count <= id
    }
  }
}

spec fn is_place_of(place: Int, entry: Entry, ids: Map<Level, LevelId>, floors: [Ppm]) -> Bool {
  ids.get(entry.level) is some(id) and place == id + band_of(floors, nickel_of(entry.block))
}

proof fn sent_to_its_own_pool(
  ids: Map<Level, LevelId>,
  floors: [Ppm],
  pool_count: Int,
  added: [Entry],
  places: [Int],
  blocks: [Block],
  level: Level,
  band: Int,
  mass: Int,
) {
  require bands.are_rising(floors),
    share_no_pool(ids, floors.size, pool_count),
    ids.has(level),
    0 <= band < floors.size
  require places.size == added.size, blocks.size == added.size
  require every i, entry in added {
    entry.block == blocks[i] and is_place_of(places[i], entry, ids, floors)
  }

  decreases added.size
  claim pools.sent_to(ids[level] + band, places, blocks, mass)
    == pooled(added, floors, level, band, mass)

  if added.size > 0 {
    last = added.size - 1
    sent_to_its_own_pool(
      ids,
      floors,
      pool_count,
      added[..last],
      places[..last],
      blocks[..last],
      level,
      band,
      mass,
    )
  }
}

proof fn totals_are_kept(
  before: Pools,
  now: Pools,
  ids: Map<Level, LevelId>,
  floors: [Ppm],
  entries: [Entry],
  added: [Entry],
  places: [Int],
  blocks: [Block],
) {
  require bands.are_rising(floors), share_no_pool(ids, floors.size, before.count())
  require has_totals(before, ids, floors, entries), now.have_gained(before, places, blocks)
  require places.size == added.size, blocks.size == added.size
  require every i, entry in added {
    entry.block == blocks[i] and is_place_of(places[i], entry, ids, floors)
  }

  claim has_totals(now, ids, floors, entries + added)

  prove every level, id in ids {
    every band in 0..floors.size {
      every mass in 0..mass_count {
        now.mass(id + band, mass) == pooled(entries + added, floors, level, band, mass)
      }
    }
  } by {
    sent_to_its_own_pool(ids, floors, before.count(), added, places, blocks, level, band, mass)
  }
}
