// Builds the limits, blocks and pits that several modules' tests need.
import ./blend { Limit }
import ./block { Block, Level, Number }
import ./curve { Thresholds }
import ./ground { Entry }
import ./measure { Measure }
import ./pit { Pit }
import ./tally { Tally }

pub fn at_least(measure: Measure, value: Number) -> Limit { Limit { bound: :min, measure, value } }
pub fn at_most(measure: Measure, value: Number) -> Limit { Limit { bound: :max, measure, value } }

// With so few values, a block often ties with a cutoff, a blend with a limit, and a lot with a lot.
pub type Few = Int where 0 <= it <= 4
pub data Sample { level: Few, tonnes: Few, wetness: Few, nickel: Few }

pub fn Sample.block(self) -> Block {
  Block {
    wet_kg: u32(@tonnes * 1000),
    moisture: u32(@wetness * 250_000),
    grades: [u32(@nickel * 10_000), u32(@level * 10_000), 10_000, 20_000, 30_000],
  }
}

pub fn Sample.entry(self) -> Entry { Entry { level: Level(@level), block: @block() } }

// The same block, as a line of the block file.
pub fn Sample.line(self) -> Text {
  "{@level},{@tonnes * 1000},{@wetness * 25},{@nickel},{@level},1,2,3\n"
}

pub fn tally_of(entries: [Entry], thresholds: Thresholds) -> Tally {
  var tally = Tally.new(thresholds.bands())
  for entry in entries { _ = tally.add(entry.level, entry.block) }
  tally
}

// Each batch goes to a tally of its own, as if a different core had read it.
pub fn pit_of(batches: [List<Entry>], thresholds: Thresholds) -> Pit {
  Pit.of(batches.map(batch => tally_of(batch, thresholds)), thresholds)
}
