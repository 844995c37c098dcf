// Running totals of blocks, for each level and grade band. Each core keeps a tally of its own.
//
// A band's totals are one vector, so a block takes one vector addition. What doesn't fit there goes
// to 128-bit totals, which few bands need.
import masks
import ./bands { Bands }
import ./block {
  Block, Level, Row, assay_count, first_assay_lane, moisture_lane, nickel_lane, row_lanes,
  spare_lane, wet_lane, whole_ppm,
}
import ./totals { Totals }

// The masses of some blocks, in a Row's lanes, with the dry mass in place of the moisture.
// Each is the low 64 bits of its mass, and the spare lane has a byte with the next eight.
type Amounts = [u64; row_lanes]
const dry_lane = moisture_lane

// The heaviest block whose contents are sure to fit in a lane.
const most_light_kg = u32(u64.max_value() / (whole_ppm * whole_ppm))

const most_light_row =
  Block { wet_kg: most_light_kg, moisture: whole_ppm, grades: [whole_ppm; assay_count] }.row()

// The most rows that `add_rows` takes at once.
pub const max_rows = 128

// Where a level's bands start in one tally. A band's place is that plus its position.
pub type LevelId = Size

// A band's totals are its `running` amounts plus whatever it has in `spilled`.
pub type Tally {
  bands: Bands,
  ids: Map<Level, LevelId> = Map(),
  running: List<Amounts> = [],
  spilled: Map<Int, Totals> = Map(),
  places: [Int; max_rows] = [0; max_rows],  // scratch space
}

pub fn Tally.new(take bands: Bands) -> Tally { Tally { bands } }

// Adds the level if it's new.
pub fn Tally.level_id(edit self, level: Level) -> LevelId {
  id = @ids.get_or_insert(level, @running.size)
  if id == @running.size { @running.grow_by(@bands.floors.size, [0; row_lanes]) }
  id
}

pub inline fn Tally.add(edit self, id: LevelId, block: Block) {
  row = block.row()
  place = id + @bands.find(row[nickel_lane])
  if not try_add(edit @running[place], row) { @add_slowly(place, block) }
}

// Adds rows until `level_of` has no level for one, and returns how many it added.
//
// Finding the places and adding to them are separate loops, since the processor overlaps more
// passes of a short loop.
pub inline fn Tally.add_rows(edit self, rows: [Row], level_of: fn(Size) -> LevelId?) -> Size {
  require rows.size <= max_rows

  var count: Size = 0
  while count < rows.size and level_of(count) is some(id) {
    @places[count] = id + @bands.find(rows[count][nickel_lane])
    count += 1
  }

  var at: Size = 0
  while at < count {
    at += add_while_they_fit(edit @running, @places[at..count], rows[at..count])
    if at < count {
      @add_slowly(@places[at], Block.of(rows[at]))
      at += 1
    }
  }

  count
}

simd fn add_while_they_fit(edit running: [Amounts], places: [Int], rows: [Row]) -> Size {
  require places.size == rows.size

  for i, row in rows {
    if not try_add(edit running[places[i]], row) { return i }
  }

  rows.size
}

// Returns false, and changes nothing, if the block is too heavy or a lane would overflow.
inline fn try_add(edit running: Amounts, row: Row) -> Bool {
  // The products are of `light`, so they can't overflow. They only count if it's the row itself.
  var light: Row = [0; row_lanes], sums: Amounts = [0; row_lanes]
  for k in 0..row_lanes { light[k] = min(row[k], most_light_row[k]) }
  amounts = amounts_of(light)
  for k in 0..row_lanes { sums[k] = running[k] +% amounts[k] }

  // Testing these as 64 bytes is what gets the loop a version for AVX-512.
  var trouble = [u8(0); 8 * row_lanes]
  for k in 0..row_lanes {
    has_wrapped = sums[k] < amounts[k]
    trouble.store_le64(8 * k, if has_wrapped { u64.max_value() } else { light[k] ^ row[k] })
  }

  if masks.bitmask_x64(k => trouble[k] != 0) != 0 { return false }
  for k in 0..row_lanes { running[k] = sums[k] }
  true
}

inline fn amounts_of(row: Row) -> Amounts {
  var shares: Row = [0; row_lanes], amounts: Amounts = [0; row_lanes]
  dry_mg = row[wet_lane] * (whole_ppm - row[moisture_lane])
  for k in 0..row_lanes {
    shares[k] = if k < first_assay_lane { 1 } else { row[k] }
  }

  for k in 0..row_lanes { amounts[k] = dry_mg * shares[k] }
  for k in 0..row_lanes {
    amounts[k] = if k == wet_lane { row[k] } else { amounts[k] }
  }

  amounts
}

// Adds a block that `try_add` declined.
fn Tally.add_slowly(edit self, place: Int, block: Block) {
  if block.wet_kg > most_light_kg { return @spill(place, Totals.of(block)) }
  if @running[place][spare_lane].le_bytes().has(u8.max_value()) {
    @spill(place, widened(replace(edit @running[place], [0; row_lanes])))
  }

  edit running = @running[place]
  amounts = amounts_of(block.row())
  for k in 0..spare_lane {
    running[k] = running[k] +% amounts[k]
    if running[k] < amounts[k] { running[spare_lane] += u64(1) << (8 * k) }
  }
}

fn Tally.spill(edit self, place: Int, totals: Totals) {
  @spilled.get_or_insert(place, Totals {}).add(totals)
}

inline fn widened(amounts: Amounts) -> Totals {
  var totals = Totals { wet_kg: mass(amounts, wet_lane), dry_mg: mass(amounts, dry_lane) }
  for i in 0..assay_count { totals.contents_ng[i] = mass(amounts, first_assay_lane + i) }
  totals
}

inline fn mass(amounts: Amounts, lane: Size) -> i128 {
  i128(amounts[spare_lane].le_bytes()[lane]) * (1 << 64) + amounts[lane]
}

pub fn Tally.levels(self) -> List<Level> { @ids.keys() }

// Adds what this tally has of a level to `by_band`.
pub fn Tally.add_level_to(self, level: Level, edit by_band: [Totals]) {
  require by_band.size == @bands.floors.size

  id = @ids.get(level) else return
  for band, edit totals in by_band {
    totals.add(widened(@running[id + band]))
    if @spilled.get(id + band) is some(more) { totals.add(more) }
  }
}
