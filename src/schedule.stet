// Which levels are mined in each period, and what the plant needs then.
import ./blend { Limit }
import ./block { Level }

pub data Levels { bottom: Level, top: Level } where bottom <= top

// A period with no levels mines nothing, and lives on the stockpile.
pub data Period { name: Text, levels: Levels?, limits: List<Limit> }

pub fn Period.mines(self, level: Level) -> Bool {
  @levels is some(levels) and levels.bottom <= level <= levels.top
}

fn Period.overlaps(self, other: Period) -> Bool {
  @levels is some(own)
    and other.levels is some(its)
    and its.bottom <= own.top
    and own.bottom <= its.top
}

pub type Schedule { pub readonly periods: List<Period> = [] }
  // No level is mined twice.
  claim every level: Level { @periods.count(period => period.mines(level)) <= 1 }

pub data Overlap { earlier: Text }

pub fn Schedule.new() -> Schedule { Schedule {} }

pub fn Schedule.add(edit self, take period: Period) {
  claim succeeds == every other in old @periods {
    if (old period).levels is some(own) and other.levels is some(its) {
      its.top < own.bottom or own.top < its.bottom
    }
  }

  claim if succeeds { @periods == old @periods + [old period] }

  if @periods.first_where(other => period.overlaps(other)) is some(other) {
    fail Overlap { earlier: other.name }
  }

  @periods.push(period)
}

pub fn Schedule.mines(self, level: Level) -> Bool { @periods.any(period => period.mines(level)) }
