// Totals the ground that reaches each of many nickel grades, with masked vector sums.
//
// Parcels are laid out in tiles, one in each lane. A tile's sum compares its vector of nickel
// grades with the wanted grade, and adds every column under that mask. Since the parcels are in
// order, a grade needs that for one tile only: all of the richer ones count, and no leaner one.
import ./block { Ppm, assay_count }
import ./totals { Totals }

// Ground that goes the same way at every cutoff, as a block with that much nickel would.
pub data Parcel { nickel: Ppm, totals: Totals }

const lanes = 8

// A total is wider than a lane, so it's cut into halves, which are small enough for a whole row of
// them to add up in 64 bits.
const half_bits = 61
type Half = u64 where it < 1 << half_bits
type Column { low: [Half; lanes] = [0; lanes], high: [Half; lanes] = [0; lanes] }

// Spare lanes weigh nothing.
type Tile {
  nickel: [Int; lanes] = [0; lanes],
  wet_kg: Column = Column {},
  dry_mg: Column = Column {},
  contents_ng: [Column; assay_count] = [Column {}; assay_count],
}

// Returns the totals of the parcels that have at least that much nickel, for each of `grades`.
pub simd fn totals_at_or_above(parcels: [Parcel], grades: [Ppm]) -> List<Totals> {
  require every i in 1..parcels.size { parcels[i - 1].nickel <= parcels[i].nickel }
  claim result.size == grades.size

  tiles = parcels.chunks(lanes).map(part => Tile.of(part))
  var richer = List.filled(tiles.size, Totals {})
  for i in reverse 1..tiles.size { richer[i - 1] = tiles[i].masked_sums(0).plus(richer[i]) }

  var totals = List.filled(grades.size, Totals {})
  for i, grade in grades {
    first = parcels.partition_point(parcel => parcel.nickel < grade)
    if first < parcels.size {
      totals[i] = tiles[first / lanes].masked_sums(grade).plus(richer[first / lanes])
    }
  }

  totals
}

fn Tile.of(parcels: [Parcel]) -> Tile {
  require parcels.size <= lanes

  var tile = Tile {}
  for lane, parcel in parcels {
    tile.nickel[lane] = parcel.nickel
    tile.wet_kg.set(lane, parcel.totals.wet_kg)
    tile.dry_mg.set(lane, parcel.totals.dry_mg)
    for i in 0..assay_count { tile.contents_ng[i].set(lane, parcel.totals.contents_ng[i]) }
  }

  tile
}

inline fn Column.set(edit self, lane: Size, total: i128) {
  @low[lane] = u64(total & ((1 << half_bits) - 1))
  @high[lane] = u64(total >> half_bits)
}

inline fn Tile.masked_sums(self, grade: Int) -> Totals {
  var mask = [u64(0); lanes]
  for k in 0..lanes {
    mask[k] = if @nickel[k] >= grade { u64.max_value() } else { 0 }
  }

  var sums = Totals { wet_kg: @wet_kg.masked_sum(mask), dry_mg: @dry_mg.masked_sum(mask) }
  for i in 0..assay_count { sums.contents_ng[i] = @contents_ng[i].masked_sum(mask) }
  sums
}

inline fn Column.masked_sum(self, mask: [u64; lanes]) -> i128 {
  i128(masked_sum(@high, mask)) * (1 << half_bits) + masked_sum(@low, mask)
}

inline fn masked_sum(halves: [Half; lanes], mask: [u64; lanes]) -> u64 {
  var sum: u64 = 0
  for k in 0..lanes {
    invariant sum <= k * ((1 << half_bits) - 1)

    sum += halves[k] & mask[k]
  }

  sum
}
