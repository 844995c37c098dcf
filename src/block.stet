// A block of ground, and the units that describe it.

// Parts per million. One part is 0.0001%, the last place of a Percent.
pub const whole_ppm = 1_000_000
pub type Ppm = u32 where it <= whole_ppm

pub type Number = Decimal(4)
pub type Percent = Number where 0 <= it <= 100

// A mining level, as a bench number or an elevation.
pub type Level = Number

// What a block's chemistry is measured for: nickel, and then the impurities.
pub table Assay | symbol: Str {
  ni            | "Ni"
  fe            | "Fe"
  sio2          | "SiO2"
  mgo           | "MgO"
  al2o3         | "Al2O3"
}

pub const assay_count = 5

pub data Block {
  wet_kg: u32,
  moisture: Ppm,               // a share of the wet mass
  grades: [Ppm; assay_count],  // shares of the dry mass, in the order of Assay
}

pub fn ppm(share: Percent) -> Ppm { u32(share.units) }

// A millionth of a kilogram is a milligram, so nothing is rounded.
pub fn Block.dry_mg(self) -> u64 { u64(@wet_kg) * u64(whole_ppm - @moisture) }

// A block as one vector: its weight, its moisture, its grades, and a spare lane that holds 0.
pub type Row = [u64; row_lanes]

pub const row_lanes = 8
pub const wet_lane = 0
pub const moisture_lane = 1
pub const first_assay_lane = 2
pub const nickel_lane = first_assay_lane + Int(Assay.ni)
pub const spare_lane = first_assay_lane + assay_count

// The block that a row stands for. The limits only matter for a row that isn't a block's.
pub spec fn block_in(row: Row) -> Block {
  Block {
    wet_kg: u32(min(row[0], u32.max_value())),
    moisture: share_in(row[1]),
    grades: [
      share_in(row[2]),
      share_in(row[3]),
      share_in(row[4]),
      share_in(row[5]),
      share_in(row[6]),
    ],
  }
}

spec fn share_in(lane: u64) -> Ppm { u32(min(lane, whole_ppm)) }

pub inline fn Block.row(self) -> Row {
  claim block_in(result) == self

  var row: Row = [0; row_lanes]
  row[wet_lane] = @wet_kg
  row[moisture_lane] = @moisture
  for i, grade in @grades { row[first_assay_lane + i] = grade }
  row
}

// The row's values have to be in a block's ranges.
pub fn Block.of(row: Row) -> Block {
  claim result == block_in(row)

  var block = Block {
    wet_kg: u32(row[wet_lane]),
    moisture: u32(row[moisture_lane]),
    grades: [0; assay_count],
  }

  for i in 0..assay_count { block.grades[i] = u32(row[first_assay_lane + i]) }
  block
}

expect Assay.all.size == assay_count
expect Block { wet_kg: 3, moisture: ppm(33.3333), grades: [0; 5] }.dry_mg() == 2_000_001
