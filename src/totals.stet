// Exact totals of some blocks. Each unit is small enough that no product has to be rounded.
import ./block { Assay, Block, assay_count }

pub data Totals {
  wet_kg: i128 = 0,
  dry_mg: i128 = 0,
  // The mass of each assay: dry milligrams times parts per million, which is nanograms.
  contents_ng: [i128; assay_count] = [0; assay_count],
}

pub fn Totals.of(block: Block) -> Totals {
  var totals = Totals { wet_kg: block.wet_kg, dry_mg: block.dry_mg() }
  for i, grade in block.grades { totals.contents_ng[i] = totals.dry_mg * grade }
  totals
}

pub fn Totals.content_ng(self, assay: Assay) -> i128 { @contents_ng[Int(assay)] }

pub fn Totals.add(edit self, other: Totals) {
  @wet_kg += other.wet_kg
  @dry_mg += other.dry_mg
  for i in 0..assay_count { @contents_ng[i] += other.contents_ng[i] }
}

pub fn Totals.plus(take self, other: Totals) -> Totals {
  @add(other)
  self
}
