// A block of ground, and the units that describe it.

// Parts per million. One part is 0.0001%, the last place of a Percent.
pub const whole_ppm = 1_000_000
pub type Ppm = u32 where it <= whole_ppm

pub type Number = Decimal(4)
pub type Percent = Number where 0 <= it <= 100

// A mining level, as a bench number or an elevation.
pub type Level = Number

// What a block's chemistry is measured for: nickel, and then the impurities.
pub table Assay | symbol: Str {
  ni            | "Ni"
  fe            | "Fe"
  sio2          | "SiO2"
  mgo           | "MgO"
  al2o3         | "Al2O3"
}

pub const assay_count = 5

pub data Block {
  wet_kg: u32,
  moisture: Ppm,               // a share of the wet mass
  grades: [Ppm; assay_count],  // shares of the dry mass, in the order of Assay
}

pub fn ppm(share: Percent) -> Ppm { u32(share.units) }

pub fn Block.nickel(self) -> Ppm { @grades[Int(Assay.ni)] }

// A millionth of a kilogram is a milligram, so nothing is rounded.
pub fn Block.dry_mg(self) -> u64 { u64(@wet_kg) * u64(whole_ppm - @moisture) }

expect Assay.all.size == assay_count
expect Block { wet_kg: 3, moisture: ppm(33.3333), grades: [0; 5] }.dry_mg() == 2_000_001
