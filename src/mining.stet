// The ground that a period mines, which both planners start from.
import ./block { Block, Level }
import ./curve { Curve }
import ./ground { Entry, blocks_in }
import ./pit { Pit }
import ./schedule { Period }

// The blocks of both of a period's end levels, and of all between.
pub spec fn mined_in(period: Period, entries: [Entry]) -> [Block] {
  levels = period.levels else return []
  entries.filter(entry => levels.bottom <= entry.level <= levels.top).map(entry => entry.block)
}

// `curve` has all of the levels together.
pub data Mined { levels: List<Level>, curve: Curve }

pub fn Mined.of(pit: Pit, period: Period) -> Mined {
  claim result.levels == pit.levels.filter(level => period.mines(level))
  claim result.curve.blocks == mined_in(period, pit.entries()),
    result.curve.thresholds == pit.thresholds

  levels = pit.levels.filter(level => period.mines(level))
  curve = pit.curve_of(levels)
  proof levels_have_its_blocks(pit, period)
  Mined { levels, curve }
}

proof fn levels_have_its_blocks(pit: Pit, period: Period) {
  claim blocks_in(pit.entries(), pit.levels.filter(level => period.mines(level)))
    == mined_in(period, pit.entries())

  prove every entry in pit.entries() {
    pit.levels.filter(level => period.mines(level)).has(entry.level)
      == (period.levels is some(levels) and levels.bottom <= entry.level <= levels.top)
  }
}
