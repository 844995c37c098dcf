// Exact totals of some blocks. Each unit is small enough that no product has to be rounded.
import ./block { Assay, Block, assay_count }
import ./ground { first_content, mass_count, mass_of, total_of, wet_mass }

pub data Totals {
  wet_kg: i128 = 0,
  dry_mg: i128 = 0,
  // The mass of each assay: dry milligrams times parts per million, which is nanograms.
  contents_ng: [i128; assay_count] = [0; assay_count],
}

// One of the totals, as the ground module numbers them.
pub spec fn Totals.mass(self, mass: Int) -> Int {
  if mass == wet_mass { return @wet_kg }
  if first_content <= mass < mass_count { @contents_ng[mass - first_content] } else { @dry_mg }
}

pub spec fn Totals.are_of(self, blocks: [Block]) -> Bool {
  every mass in 0..mass_count { @mass(mass) == total_of(blocks, mass) }
}

pub fn Totals.of(block: Block) -> Totals {
  claim every mass in 0..mass_count { result.mass(mass) == mass_of(block, mass) }

  var totals = Totals { wet_kg: block.wet_kg, dry_mg: block.dry_mg() }
  for i, grade in block.grades { totals.contents_ng[i] = totals.dry_mg * grade }
  totals
}

pub fn Totals.content_ng(self, assay: Assay) -> i128 { @contents_ng[Int(assay)] }

pub fn Totals.add(edit self, other: Totals) {
  claim every mass in 0..mass_count { @mass(mass) == (old self).mass(mass) + other.mass(mass) }

  @wet_kg += other.wet_kg
  @dry_mg += other.dry_mg
  for i in 0..assay_count { @contents_ng[i] += other.contents_ng[i] }
}

pub fn Totals.plus(take self, other: Totals) -> Totals {
  claim every mass in 0..mass_count { result.mass(mass) == @mass(mass) + other.mass(mass) }

  @add(other)
  self
}

// The totals of two parts of the ground add up to those of both together.
pub proof fn parts_add_up(first: Totals, second: Totals, some_blocks: [Block], others: [Block]) {
  require first.are_of(some_blocks), second.are_of(others)
  claim first.plus(second).are_of(some_blocks + others)
}

// However wet two blocks are, the same dry mass at the same grades holds the same metal.
pub proof fn water_changes_no_content(block: Block, other: Block) {
  require block.dry_mg() == other.dry_mg(), block.grades == other.grades
  claim Totals.of(block).contents_ng == Totals.of(other).contents_ng
}
