// Running totals of blocks, for each level and grade band. Each core keeps a tally of its own.
part proofs/tally

import ./bands { Bands, band_of }
import ./block { Block, Level, Ppm, Row, block_in, nickel_lane }
import ./ground { Entry, mass_count, mass_of, nickel_of }
import ./pools { Pools }
import ./totals { Totals }

// The most rows that `add_rows` takes at once.
pub const max_rows = 128

// Where a level's bands start in one tally. A band's place is that plus its position.
pub type LevelId = Size

// `entries` has every block that has been added, in order.
pub type Tally {
  pub readonly bands: Bands,
  ids: Map<Level, LevelId> = Map(),
  pools: Pools = Pools.new(),
  places: [Int; max_rows] = [0; max_rows],  // scratch space
  pub readonly entries: ProofOnly<List<Entry>> = proof_only([]),
  pub readonly level_by_id: ProofOnly<SpecMap<LevelId, Level>> = proof_only(SpecMap()),
}
  // Each band of each level has the totals of its own blocks.
  claim has_totals(@pools, @ids, @bands.floors, @entries)
  claim share_no_pool(@ids, @bands.floors.size, @pools.count())
  claim every level: Level {
    @ids.has(level) == any entry in @entries { entry.level == level }
  }
  claim every id, level in @level_by_id { @ids.get(level) == id }

// One mass of the blocks that are in one band of one level.
pub spec fn pooled(entries: [Entry], floors: [Ppm], level: Level, band: Int, mass: Int) -> Int {
  entries.sum(entry => if entry.level == level and band_of(floors, nickel_of(entry.block)) == band {
    mass_of(entry.block, mass)
  } else {
    0
  })
}

pub fn Tally.new(take bands: Bands) -> Tally {
  claim result.entries.is_empty(), result.bands == bands

  Tally { bands }
}

// Returns the id that `add_rows` takes for the level.
pub inline fn Tally.add(edit self, level: Level, block: Block) -> LevelId {
  claim @entries == old @entries + [Entry { level, block }]
  claim @level_by_id.get(result) == level
  claim every id, known in old @level_by_id { @level_by_id.get(id) == known }

  id = @ids.get_or_insert(level, @pools.count())
  if id == @pools.count() { @pools.grow_by(@bands.floors.size) }
  prove @ids.get(level) == id
  prove share_no_pool(@ids, @bands.floors.size, @pools.count())
  prove if not (old @ids).has(level) {
    every band in 0..@bands.floors.size {
      every mass in 0..mass_count { pooled(@entries, @bands.floors, level, band, mass) == 0 }
    }
  }

  prove has_totals(@pools, @ids, @bands.floors, @entries)

  spec before = @pools
  place = id + @bands.find(block.row()[nickel_lane])
  @pools.add(place, block)
  proof {
    bands.band_has_its_grades(@bands.floors, nickel_of(block))
    prove band_of(@bands.floors, block.row()[nickel_lane])
      == band_of(@bands.floors, nickel_of(block))
    totals_are_kept(
      before,
      @pools,
      @ids,
      @bands.floors,
      @entries,
      [Entry { level, block }],
      [place],
      [block],
    )
  }

  @entries = proof_only(@entries + [Entry { level, block }])
  @level_by_id = proof_only(@level_by_id.with_entry(id, level))
  id
}

// Adds rows until `level_of` has no level for one, and returns how many it added.
//
// Finding the places and adding to them are separate loops, since the processor overlaps more
// passes of a short loop.
pub inline fn Tally.add_rows(edit self, rows: [Row], level_of: fn(Size) -> LevelId?) -> Size {
  require rows.size <= max_rows
  proved require every i in 0..rows.size {
    if level_of(i) returns some(id) { @level_by_id.has(id) }
  }

  spec start = (old @entries).size
  claim result <= rows.size
    and @entries.size == start + result
    and (old @entries).is_prefix_of(@entries)
  claim every i in 0..result {
    level_of(i) is some(id)
      and @level_by_id.get(id) == @entries[start + i].level
      and @entries[start + i].block == block_in(rows[i])
  }

  var count: Size = 0
  spec var added = List<Entry>()
  while count < rows.size and level_of(count) is some(id) {
    invariant every i, entry in added {
      level_of(i) is some(its_id)
        and @level_by_id.get(its_id) == entry.level
        and entry.block == block_in(rows[i])
    }

    // Each row so far has the place of its level and band.
    invariant every i, entry in added { is_place_of(@places[i], entry, @ids, @bands.floors) }

    @places[count] = id + @bands.find(rows[count][nickel_lane])
    spec entry = Entry { level: @level_by_id[id], block: block_in(rows[count]) }
    spec added = added + [entry]
    count += 1
  }

  spec before = @pools
  @pools.add_rows(@places[..count], rows[..count])
  proof totals_are_kept(
    before,
    @pools,
    @ids,
    @bands.floors,
    @entries,
    added,
    @places[..count],
    rows[..count].map(row => block_in(row)),
  )
  @entries = proof_only(@entries + added)
  count
}

pub fn Tally.levels(self) -> List<Level> {
  claim every level: Level {
    result.has(level) == any entry in @entries { entry.level == level }
  }

  @ids.keys()
}

// Adds what this tally has of a level to `by_band`.
pub fn Tally.add_level_to(self, level: Level, edit by_band: [Totals]) {
  require by_band.size == @bands.floors.size
  claim every band, totals in by_band {
    every mass in 0..mass_count {
      totals.mass(mass)
        == (old by_band)[band].mass(mass) + pooled(@entries, @bands.floors, level, band, mass)
    }
  }

  id = @ids.get(level) else return
  for band, edit totals in by_band {
    invariant every i, each in by_band {
      every mass in 0..mass_count {
        each.mass(mass)
          == (old by_band)[i].mass(mass) + if i < band { @pools.mass(id + i, mass) } else { 0 }
      }
    }

    @pools.add_to(id + band, edit totals)
  }
}
