// Which levels are mined in each period, and what the plant needs then.
import ./blend { Limit }
import ./block { Level }

pub data Period { name: Text, bottom: Level, top: Level, limits: List<Limit> } where bottom <= top

pub fn Period.mines(self, level: Level) -> Bool { @bottom <= level <= @top }

pub type Schedule { pub readonly periods: List<Period> = [] }
  // No level is mined twice.
  claim every level: Level { @periods.count(period => period.mines(level)) <= 1 }

pub data Overlap { earlier: Text }

pub fn Schedule.new() -> Schedule { Schedule {} }

pub fn Schedule.add(edit self, take period: Period) {
  claim succeeds == every other in old @periods {
    other.top < (old period).bottom or (old period).top < other.bottom
  }

  claim if succeeds { @periods == old @periods + [old period] }

  if @periods.first_where(other => other.bottom <= period.top and period.bottom <= other.top)
      is some(other) {
    fail Overlap { earlier: other.name }
  }

  @periods.push(period)
}

pub fn Schedule.mines(self, level: Level) -> Bool { @periods.any(period => period.mines(level)) }
