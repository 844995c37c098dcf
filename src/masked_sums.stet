// Totals the blocks that reach each of many nickel grades, with masked vector sums.
//
// Blocks are taken a tile at a time. Their masses are multiplied out once, into columns that fit in
// the first-level cache. Each grade then takes one pass over the tile, which compares a vector of
// blocks with the grade, and adds every column under that mask.
import ./block { Block, Ppm, assay_count }
import ./totals { Totals }

const lanes = 4
const tile_blocks = 256

// An assay's content takes up to 72 bits, which is more than a lane has. So the dry mass, of up to
// 52 bits, is cut into halves, and each half is multiplied by the grade in a column of its own.
const half_bits = 26

// No cell has more than 52 bits, so a column of a tile adds up to at most 60, and never wraps.
const wet_column = 0
const dry_column = 1
const first_low_column = 2
const first_high_column = first_low_column + assay_count
const column_count = first_high_column + assay_count

type Row = [u64; lanes]

// One block in each lane.
type Group {
  nickel: [Int; lanes] = [0; lanes],
  columns: [Row; column_count] = [[0; lanes]; column_count],
}

// Returns the totals of the blocks that have at least that much nickel, for each of `grades`.
pub simd fn totals_at_or_above(blocks: [Block], grades: [Ppm]) -> List<Totals> {
  claim result.size == grades.size

  var totals = List.filled(grades.size, Totals {})
  var tile = [Group {}; tile_blocks / lanes]
  for part in blocks.chunks(tile_blocks) {
    group_count = part.size.ceil_div(lanes)
    fill(edit tile[..group_count], part)
    for i, grade in grades {
      totals[i].add(joined(masked_sums(tile[..group_count], grade)))
    }
  }

  totals
}

inline fn fill(edit groups: [Group], blocks: [Block]) {
  require groups.size > 0, blocks.size <= groups.size * lanes

  // The last group's spare lanes have to weigh nothing.
  groups[groups.size - 1] = Group {}
  for i, block in blocks {
    edit group = groups[i / lanes]
    lane = i % lanes
    dry = block.dry_mg()
    low = dry & ((1 << half_bits) - 1)
    high = dry >> half_bits
    group.nickel[lane] = block.nickel()
    group.columns[wet_column][lane] = block.wet_kg
    group.columns[dry_column][lane] = dry
    for assay in 0..assay_count {
      group.columns[first_low_column + assay][lane] = low * block.grades[assay]
      group.columns[first_high_column + assay][lane] = high * block.grades[assay]
    }
  }
}

// The additions are written to wrap only so that they need no overflow test: see the columns above.
inline fn masked_sums(groups: [Group], grade: Int) -> [u64; column_count] {
  var rows = [[u64(0); lanes]; column_count]
  for group in groups {
    var mask = [u64(0); lanes]
    for k in 0..lanes {
      mask[k] = if group.nickel[k] >= grade { u64.max_value() } else { 0 }
    }

    for column in 0..column_count {
      for k in 0..lanes {
        rows[column][k] = rows[column][k] +% (group.columns[column][k] & mask[k])
      }
    }
  }

  var sums = [u64(0); column_count]
  for column in 0..column_count {
    for k in 0..lanes { sums[column] += rows[column][k] }
  }

  sums
}

// Puts the halves of each content together again.
inline fn joined(sums: [u64; column_count]) -> Totals {
  var totals = Totals { wet_kg: sums[wet_column], dry_mg: sums[dry_column] }
  for assay in 0..assay_count {
    high = i128(sums[first_high_column + assay])
    totals.contents_ng[assay] = high * (1 << half_bits) + sums[first_low_column + assay]
  }

  totals
}
