// Totals the ground that reaches each of many nickel grades, with masked vector sums.
//
// Parcels are laid out in tiles, one in each lane. A tile's sum compares its vector of nickel
// grades with the wanted grade, and adds every column under that mask. Since the parcels are in
// order, a grade needs that for one tile only: all of the richer ones count, and no leaner one.
part proofs/masked_sums

import ./block { Ppm, assay_count }
import ./ground { first_content, mass_count, wet_mass }
import ./totals { Totals }

// Ground that goes the same way at every cutoff, as a block with that much nickel would.
pub data Parcel { nickel: Ppm, totals: Totals }

pub spec fn are_in_order(parcels: [Parcel]) -> Bool {
  every j in 0..parcels.size {
    every i in 0..j { parcels[i].nickel <= parcels[j].nickel }
  }
}

// One mass of the parcels that have at least that much nickel.
pub spec fn at_or_above(parcels: [Parcel], grade: Int, mass: Int) -> Int {
  parcels.sum(parcel => if parcel.nickel >= grade { parcel.totals.mass(mass) } else { 0 })
}

const lanes = 8

// A total is wider than a lane, so it's cut into halves, which are small enough for a whole row of
// them to add up in 64 bits.
const half_bits = 61
type Half = u64 where it < 1 << half_bits
type Column { low: [Half; lanes] = [0; lanes], high: [Half; lanes] = [0; lanes] }

// Spare lanes weigh nothing.
type Tile {
  nickel: [Int; lanes] = [0; lanes],
  wet_kg: Column = Column {},
  dry_mg: Column = Column {},
  contents_ng: [Column; assay_count] = [Column {}; assay_count],
}

// Returns the totals of the parcels that have at least that much nickel, for each of `grades`.
pub simd fn totals_at_or_above(parcels: [Parcel], grades: [Ppm]) -> List<Totals> {
  require every i in 1..parcels.size { parcels[i - 1].nickel <= parcels[i].nickel }
  proved require are_in_order(parcels)
  claim result.size == grades.size
  claim every i, grade in grades {
    every mass in 0..mass_count { result[i].mass(mass) == at_or_above(parcels, grade, mass) }
  }

  tiles = parcels.chunks(lanes).map(part => Tile.of(part))
  prove every i, tile in tiles { tile.holds(tile_part(parcels, i)) }

  var richer = List.filled(tiles.size, Totals {})
  for i in reverse 1..tiles.size {
    invariant every j in max(i - 1, 0)..tiles.size {
      every mass in 0..mass_count {
        richer[j].mass(mass) == at_or_above(after_tile(parcels, j), 0, mass)
      }
    }

    richer[i - 1] = tiles[i].masked_sums(0).plus(richer[i])
    prove every mass in 0..mass_count {
      richer[i - 1].mass(mass) == at_or_above(after_tile(parcels, i - 1), 0, mass)
    } by {
      tile_has_its_parcels(tiles[i], tile_part(parcels, i), 0, mass)
    }
  }

  var totals = List.filled(grades.size, Totals {})
  for i, grade in grades {
    invariant totals.size == grades.size

    // The grades that are done have their totals, and the rest still have nothing.
    invariant every j in 0..grades.size {
      every mass in 0..mass_count {
        totals[j].mass(mass) == if j < i { at_or_above(parcels, grades[j], mass) } else { 0 }
      }
    }

    first = parcels.partition_point(parcel => parcel.nickel < grade)
    if first < parcels.size {
      totals[i] = tiles[first / lanes].masked_sums(grade).plus(richer[first / lanes])
    }

    prove every mass in 0..mass_count {
      totals[i].mass(mass) == at_or_above(parcels, grade, mass)
    } by {
      if first < parcels.size { one_tile_is_masked(parcels, grade, first, mass) }
    }
  }

  totals
}

fn Tile.of(parcels: [Parcel]) -> Tile {
  require parcels.size <= lanes
  claim result.holds(parcels)

  var tile = Tile {}
  for lane, parcel in parcels {
    tile.nickel[lane] = parcel.nickel
    tile.wet_kg.set(lane, parcel.totals.wet_kg)
    tile.dry_mg.set(lane, parcel.totals.dry_mg)
    for i in 0..assay_count { tile.contents_ng[i].set(lane, parcel.totals.contents_ng[i]) }
  }

  tile
}

inline fn Column.set(edit self, lane: Size, total: i128) {
  claim lane < lanes and @total(lane) == total
  claim every other in 0..lanes { other == lane or @total(other) == (old self).total(other) }

  @low[lane] = u64(total & ((1 << half_bits) - 1))
  @high[lane] = u64(total >> half_bits)
}

inline fn Tile.masked_sums(self, grade: Int) -> Totals {
  claim every mass in 0..mass_count { result.mass(mass) == @at_or_above(grade, mass) }

  var mask = [u64(0); lanes]
  for k in 0..lanes {
    mask[k] = if @nickel[k] >= grade { u64.max_value() } else { 0 }
  }

  var sums = Totals { wet_kg: @wet_kg.masked_sum(mask), dry_mg: @dry_mg.masked_sum(mask) }
  for i in 0..assay_count { sums.contents_ng[i] = @contents_ng[i].masked_sum(mask) }
  sums
}

inline fn Column.masked_sum(self, mask: [u64; lanes]) -> i128 {
  proved require every k in 0..lanes { mask[k] == 0 or mask[k] == u64.max_value() }
  claim result == range_list(0, lanes).sum(k => if mask[k] != 0 { @total(k) } else { 0 })

  i128(masked_sum(@high, mask)) * (1 << half_bits) + masked_sum(@low, mask)
}

inline fn masked_sum(halves: [Half; lanes], mask: [u64; lanes]) -> u64 {
  proved require every k in 0..lanes { mask[k] == 0 or mask[k] == u64.max_value() }
  claim result == range_list(0, lanes).sum(k => if mask[k] != 0 { halves[k] } else { 0 })

  var sum: u64 = 0
  for k in 0..lanes {
    invariant sum <= k * ((1 << half_bits) - 1)
    invariant sum == range_list(0, k).sum(j => if mask[j] != 0 { halves[j] } else { 0 })

    sum += halves[k] & mask[k]
  }

  sum
}
