// What the claims mean by the totals of some blocks: the blocks' masses, added one at a time.
//
// Nothing here is compiled, and it shares no arithmetic with the code that it judges.
import ./block { Block, Level }

// The masses that are totaled are numbered: wet kilograms, dry milligrams, and then the nanograms
// of each assay.
pub const wet_mass = 0
pub const dry_mass = 1
pub const first_content = 2
pub const mass_count = 7

// An assay's mass is its grade's share of the dry mass, so water has no part in it.
pub spec fn mass_of(block: Block, mass: Int) -> Int {
  claim result >= 0
  claim if block.wet_kg == 0 { result == 0 }

  dry_mg = block.wet_kg * (1_000_000 - block.moisture)
  if mass == wet_mass { return block.wet_kg }
  if first_content <= mass < mass_count {
    dry_mg * block.grades[mass - first_content]
  } else {
    dry_mg
  }
}

pub spec fn total_of(blocks: [Block], mass: Int) -> Int {
  claim result >= 0

  blocks.sum(block => mass_of(block, mass))
}

// A block, and the level that it's in.
pub data Entry { level: Level, block: Block }

pub spec fn nickel_of(block: Block) -> Int { block.grades[0] }

// The blocks that have at least that many parts per million of nickel.
pub spec fn reaching(blocks: [Block], grade: Int) -> [Block] {
  blocks.filter(block => nickel_of(block) >= grade)
}

pub spec fn between(blocks: [Block], from: Int, below: Int) -> [Block] {
  blocks.filter(block => from <= nickel_of(block) < below)
}

pub spec fn blocks_in(entries: [Entry], levels: [Level]) -> [Block] {
  entries.filter(entry => levels.has(entry.level)).map(entry => entry.block)
}
