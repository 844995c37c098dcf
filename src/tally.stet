// Running totals of blocks, for each level and grade band. Each core keeps a tally of its own.
import ./bands { Bands }
import ./block { Block, Level, Row, nickel_lane }
import ./pools { Pools }
import ./totals { Totals }

// The most rows that `add_rows` takes at once.
pub const max_rows = 128

// Where a level's bands start in one tally. A band's place is that plus its position.
pub type LevelId = Size

pub type Tally {
  bands: Bands,
  ids: Map<Level, LevelId> = Map(),
  pools: Pools = Pools.new(),
  places: [Int; max_rows] = [0; max_rows],  // scratch space
}

pub fn Tally.new(take bands: Bands) -> Tally { Tally { bands } }

// Adds the level if it's new.
pub fn Tally.level_id(edit self, level: Level) -> LevelId {
  id = @ids.get_or_insert(level, @pools.count())
  if id == @pools.count() { @pools.grow_by(@bands.floors.size) }
  id
}

pub inline fn Tally.add(edit self, id: LevelId, block: Block) {
  @pools.add(id + @bands.find(block.row()[nickel_lane]), block)
}

// Adds rows until `level_of` has no level for one, and returns how many it added.
//
// Finding the places and adding to them are separate loops, since the processor overlaps more
// passes of a short loop.
pub inline fn Tally.add_rows(edit self, rows: [Row], level_of: fn(Size) -> LevelId?) -> Size {
  require rows.size <= max_rows

  var count: Size = 0
  while count < rows.size and level_of(count) is some(id) {
    @places[count] = id + @bands.find(rows[count][nickel_lane])
    count += 1
  }

  @pools.add_rows(@places[..count], rows[..count])
  count
}

pub fn Tally.levels(self) -> List<Level> { @ids.keys() }

// Adds what this tally has of a level to `by_band`.
pub fn Tally.add_level_to(self, level: Level, edit by_band: [Totals]) {
  require by_band.size == @bands.floors.size

  id = @ids.get(level) else return
  for band, edit totals in by_band { @pools.add_to(id + band, edit totals) }
}
