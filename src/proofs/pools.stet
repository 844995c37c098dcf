// What a pool's lanes hold, and why no carry is lost.
part of pools

spec fn carries(spare: u64, lane: Int) -> Int {
  require 0 <= lane < row_lanes

  spare.le_bytes()[lane]
}

spec fn lane_mass(amounts: Amounts, lane: Int) -> Int {
  require 0 <= lane < mass_count

  carries(amounts[spare_lane], lane) * (1 << 64) + amounts[lane]
}

spec fn lanes_gained(
  running: [Amounts],
  earlier: [Amounts],
  places: [Int],
  blocks: [Block],
) -> Bool {
  running.size == earlier.size and every place in 0..running.size {
    every mass in 0..mass_count {
      lane_mass(running[place], mass)
        == lane_mass(earlier[place], mass) + sent_to(place, places, blocks, mass)
    }
  }
}

proof fn carry_stays_in_its_byte(spare: u64, lane: Int) {
  require 0 <= lane < mass_count, carries(spare, lane) < 255
  claim spare + (1 << (8 * lane)) <= u64.max_value() and every other in 0..mass_count {
    carries(spare +% (u64(1) << (8 * lane)), other) == carries(spare, other) + Int(other == lane)
  }
}

proof fn sent_in_two_parts(
  place: Int,
  places: [Int],
  blocks: [Block],
  from: Int,
  to: Int,
  mass: Int,
) {
  require 0 <= from <= to <= places.size, places.size == blocks.size
  decreases to
  claim sent_to(place, places[..to], blocks[..to], mass)
    == sent_to(place, places[..from], blocks[..from], mass)
      + sent_to(place, places[from..to], blocks[from..to], mass)

  if from < to { sent_in_two_parts(place, places, blocks, from, to - 1, mass) }
}

proof fn gains_add_up(
  first: Pools,
  second: Pools,
  third: Pools,
  places: [Int],
  blocks: [Block],
  from: Int,
  to: Int,
) {
  require 0 <= from <= to <= places.size, places.size == blocks.size
  require second.have_gained(first, places[..from], blocks[..from])
  require third.have_gained(second, places[from..to], blocks[from..to])
  claim third.have_gained(first, places[..to], blocks[..to])

  prove every place in 0..third.count() {
    every mass in 0..mass_count {
      third.mass(place, mass)
        == first.mass(place, mass) + sent_to(place, places[..to], blocks[..to], mass)
    }
  } by {
    sent_in_two_parts(place, places, blocks, from, to, mass)
  }
}
