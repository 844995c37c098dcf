// Running totals of blocks, for each level and grade band. Each core keeps a tally of its own.
//
// A band's totals are one vector of 64-bit lanes, so a block takes one vector addition. What
// doesn't fit there goes to the exact 128-bit totals, which few bands need.
import ./bands { Bands }
import ./block { Block, Level, assay_count, whole_ppm }
import ./totals { Totals }

const lanes = 8
const wet_lane = 0
const dry_lane = 1
const first_assay_lane = 2

// Two of these add up without overflow.
type Amount = u64 where it < 1 << 63
type Amounts = [Amount; lanes]

// The heaviest block whose contents are sure to be Amounts.
const most_light_kg = ((1 << 63) - 1) / (whole_ppm * whole_ppm)

// A band's totals are its `running` amounts plus whatever it has in `spilled`.
type LevelTally { running: List<Amounts>, spilled: Map<Size, Totals> = Map() }

// A level's position in one tally.
pub type LevelId = u32

pub type Tally { bands: Bands, ids: Map<Level, LevelId> = Map(), by_level: List<LevelTally> = [] }

pub fn Tally.new(take bands: Bands) -> Tally { Tally { bands } }

// Adds the level if it's new.
pub fn Tally.level_id(edit self, level: Level) -> LevelId {
  id = @ids.get_or_insert(level, u32(@by_level.size))
  if id == @by_level.size {
    @by_level.push(LevelTally { running: List.filled(@bands.floors.size, [0; lanes]) })
  }

  id
}

pub inline fn Tally.add(edit self, id: LevelId, block: Block) {
  band = @bands.find(block.nickel())
  edit level = @by_level[id]
  if block.wet_kg > most_light_kg { return level.spill(band, Totals.of(block)) }

  dry_mg = u64(block.wet_kg) * u64(whole_ppm - block.moisture)
  var amounts: Amounts = [0; lanes]
  amounts[wet_lane] = block.wet_kg
  amounts[dry_lane] = dry_mg
  for i in 0..assay_count { amounts[first_assay_lane + i] = dry_mg * block.grades[i] }
  level.add(band, amounts)
}

inline fn LevelTally.add(edit self, band: Size, amounts: Amounts) {
  var sums = [u64(0); lanes], all_bits: u64 = 0
  for k in 0..lanes { sums[k] = @running[band][k] + amounts[k] }
  for k in 0..lanes { all_bits |= sums[k] }
  if all_bits < 1 << 63 {
    for k in 0..lanes { @running[band][k] = sums[k] }
  } else {
    @spill(band, widened(@running[band]))
    @running[band] = amounts
  }
}

fn LevelTally.spill(edit self, band: Size, totals: Totals) {
  @spilled.get_or_insert(band, Totals {}).add(totals)
}

fn widened(amounts: Amounts) -> Totals {
  var totals = Totals { wet_kg: amounts[wet_lane], dry_mg: amounts[dry_lane] }
  for i in 0..assay_count { totals.contents_ng[i] = amounts[first_assay_lane + i] }
  totals
}

pub fn Tally.levels(self) -> List<Level> { @ids.keys() }

// Adds what this tally has of a level to `by_band`.
pub fn Tally.add_level_to(self, level: Level, edit by_band: [Totals]) {
  require by_band.size == @bands.floors.size

  id = @ids.get(level) else return
  for band, amounts in @by_level[id].running { by_band[band].add(widened(amounts)) }
  for band, totals in @by_level[id].spilled { by_band[band].add(totals) }
}
