// Running totals of blocks, in numbered pools.
//
// A pool's totals are one vector, so a block takes one vector addition. What doesn't fit there goes
// to 128-bit totals, which few pools need.
part proofs/pools

import masks
import ./block {
  Block, Row, block_in, assay_count, first_assay_lane, moisture_lane, row_lanes, spare_lane,
  wet_lane, whole_ppm,
}
import ./ground { mass_count, mass_of }
import ./totals { Totals }

// The masses of some blocks, in a Row's lanes, with the dry mass in place of the moisture.
// Each is the low 64 bits of its mass, and the spare lane has a byte with the next eight.
type Amounts = [u64; row_lanes]
const dry_lane = moisture_lane

// The heaviest block whose contents are sure to fit in a lane.
pub const most_light_kg = u32(u64.max_value() / (whole_ppm * whole_ppm))

const most_light_row =
  Block { wet_kg: most_light_kg, moisture: whole_ppm, grades: [whole_ppm; assay_count] }.row()

// A pool's totals are its `running` amounts plus whatever it has in `spilled`.
pub type Pools { running: List<Amounts> = [], spilled: Map<Int, Totals> = Map() }
  claim every place, _ in @spilled { place < @running.size }

pub fn Pools.new() -> Pools {
  claim result.count() == 0

  Pools {}
}

pub inline fn Pools.count(self) -> Size { @running.size }

// One of a pool's totals. There's nothing in a pool that hasn't been made.
pub spec fn Pools.mass(self, place: Int, mass: Int) -> Int {
  if not (0 <= place < @running.size and 0 <= mass < mass_count) { return 0 }
  lane_mass(@running[place], mass)
    + if @spilled.get(place) is some(more) { more.mass(mass) } else { 0 }
}

// These pools are the earlier ones, with each of `blocks` added in its place and nowhere else.
pub spec fn Pools.have_gained(self, earlier: Pools, places: [Int], blocks: [Block]) -> Bool {
  @count() == earlier.count() and every place in 0..@count() {
    every mass in 0..mass_count {
      @mass(place, mass) == earlier.mass(place, mass) + sent_to(place, places, blocks, mass)
    }
  }
}

pub spec fn sent_to(place: Int, places: [Int], blocks: [Block], mass: Int) -> Int {
  last = min(places.size, blocks.size) - 1
  if last < 0 { return 0 }
  sent_to(place, places[..last], blocks[..last], mass)
    + if places[last] == place { mass_of(blocks[last], mass) } else { 0 }
}

pub fn Pools.grow_by(edit self, count: Size) {
  claim @count() == (old self).count() + count
  claim every place in 0..@count() {
    every mass in 0..mass_count { @mass(place, mass) == (old self).mass(place, mass) }
  }

  @running.grow_by(count, [0; row_lanes])
}

pub inline fn Pools.add(edit self, place: Int, block: Block) {
  claim @have_gained(old self, [place], [block])

  if not try_add(edit @running[place], block.row()) { @add_slowly(place, block) }
}

pub inline fn Pools.add_rows(edit self, places: [Int], rows: [Row]) {
  require places.size == rows.size
  spec blocks = rows.map(row => block_in(row))
  claim @have_gained(old self, places, blocks)

  var at: Size = 0
  while at < rows.size {
    invariant at <= rows.size and @have_gained(old self, places[..at], blocks[..at])

    spec (before, from) = (self, at)
    at += add_while_they_fit(edit @running, places[at..], rows[at..])
    prove places[from..][..at - from] == places[from..at]
      and blocks[from..][..at - from] == blocks[from..at]
    prove @have_gained(before, places[from..at], blocks[from..at])
    proof gains_add_up(old self, before, self, places, blocks, from, at)
    if at < rows.size {
      spec fitted = self
      block = Block.of(rows[at])
      @add_slowly(places[at], block)
      proof gains_add_up(old self, fitted, self, places, blocks, at, at + 1)
      at += 1
    }
  }
}

simd fn add_while_they_fit(edit running: [Amounts], places: [Int], rows: [Row]) -> Size {
  require places.size == rows.size
  spec blocks = rows.map(row => block_in(row))
  claim result <= rows.size
    and lanes_gained(running, old running, places[..result], blocks[..result])

  for i, row in rows {
    invariant lanes_gained(running, old running, places[..i], blocks[..i])

    if not try_add(edit running[places[i]], row) { return i }
  }

  rows.size
}

// Returns false, and changes nothing, if the block is too heavy or a lane would overflow.
inline fn try_add(edit running: Amounts, row: Row) -> Bool {
  spec block = block_in(row)
  claim every mass in 0..mass_count {
    lane_mass(running, mass)
      == lane_mass(old running, mass) + if result { mass_of(block, mass) } else { 0 }
  }

  // The products are of `light`, so they can't overflow. They only count if it's the row itself.
  var light: Row = [0; row_lanes], sums: Amounts = [0; row_lanes]
  for k in 0..row_lanes { light[k] = min(row[k], most_light_row[k]) }
  amounts = amounts_of(light)
  for k in 0..row_lanes { sums[k] = running[k] +% amounts[k] }

  // Testing these as 64 bytes is what gets the loop a version for AVX-512.
  var trouble = [u8(0); 8 * row_lanes]
  for k in 0..row_lanes {
    has_wrapped = sums[k] < amounts[k]
    trouble.store_le64(8 * k, if has_wrapped { u64.max_value() } else { light[k] ^ row[k] })
  }

  if masks.bitmask_x64(k => trouble[k] != 0) != 0 { return false }
  prove every k in 0..64 { trouble[k] == 0 }
  prove every k in 0..row_lanes { trouble.load_le64(8 * k) == 0 } by { cases k }
  prove every k in 0..row_lanes { sums[k] >= amounts[k] and light[k] == row[k] } by { cases k }
  prove every k in 0..mass_count { amounts[k] == mass_of(block, k) } by { cases k }
  prove every k in 0..row_lanes { sums[k] == running[k] + amounts[k] } by { cases k }
  for k in 0..row_lanes { running[k] = sums[k] }
  true
}

inline fn amounts_of(row: Row) -> Amounts {
  claim result[wet_lane] == row[wet_lane]
  claim result[dry_lane] == row[wet_lane] * (whole_ppm - row[moisture_lane])
  claim every k in first_assay_lane..row_lanes { result[k] == result[dry_lane] * row[k] }

  var shares: Row = [0; row_lanes], amounts: Amounts = [0; row_lanes]
  dry_mg = row[wet_lane] * (whole_ppm - row[moisture_lane])
  for k in 0..row_lanes {
    shares[k] = if k < first_assay_lane { 1 } else { row[k] }
  }

  for k in 0..row_lanes { amounts[k] = dry_mg * shares[k] }
  for k in 0..row_lanes {
    amounts[k] = if k == wet_lane { row[k] } else { amounts[k] }
  }

  amounts
}

// Adds a block that `try_add` declined.
fn Pools.add_slowly(edit self, place: Int, block: Block) {
  claim @have_gained(old self, [place], [block])

  if block.wet_kg > most_light_kg { return @spill(place, Totals.of(block)) }
  if @running[place][spare_lane].le_bytes().has(u8.max_value()) {
    @spill(place, widened(replace(edit @running[place], [0; row_lanes])))
  }

  // Spilling only moves a pool's totals.
  prove @have_gained(old self, [], [])
  edit running = @running[place]
  amounts = amounts_of(block.row())
  spec before = running
  prove every k in 0..mass_count { amounts[k] == mass_of(block, k) }
  for k in 0..spare_lane {
    invariant every lane in k..spare_lane {
      running[lane] == before[lane]
        and carries(running[spare_lane], lane) == carries(before[spare_lane], lane)
    }

    invariant every lane in 0..k {
      lane_mass(running, lane) == lane_mass(before, lane) + amounts[lane]
    }

    proof carry_stays_in_its_byte(running[spare_lane], k)
    running[k] = running[k] +% amounts[k]
    if running[k] < amounts[k] { running[spare_lane] += u64(1) << (8 * k) }
  }
}

fn Pools.spill(edit self, place: Int, totals: Totals) {
  require place < @count()
  claim @running == old @running
  claim every other in 0..@count() {
    every mass in 0..mass_count {
      @mass(other, mass)
        == (old self).mass(other, mass) + if other == place { totals.mass(mass) } else { 0 }
    }
  }

  @spilled.get_or_insert(place, Totals {}).add(totals)
}

inline fn widened(amounts: Amounts) -> Totals {
  claim every mass in 0..mass_count { result.mass(mass) == lane_mass(amounts, mass) }

  var totals = Totals {
    wet_kg: widened_lane(amounts, wet_lane),
    dry_mg: widened_lane(amounts, dry_lane),
  }

  for i in 0..assay_count {
    totals.contents_ng[i] = widened_lane(amounts, first_assay_lane + i)
  }

  totals
}

inline fn widened_lane(amounts: Amounts, lane: Size) -> i128 {
  i128(amounts[spare_lane].le_bytes()[lane]) * (1 << 64) + amounts[lane]
}

// Adds a pool's totals to `totals`.
pub inline fn Pools.add_to(self, place: Int, edit totals: Totals) {
  claim every mass in 0..mass_count {
    totals.mass(mass) == (old totals).mass(mass) + @mass(place, mass)
  }

  totals.add(widened(@running[place]))
  if @spilled.get(place) is some(more) { totals.add(more) }
}
