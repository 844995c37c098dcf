// Why periods that share no level can't take more than the pit has.
part of direct

spec fn mined_kg(period: Period, entries: [Entry]) -> Int {
  total_of(mined_in(period, entries), wet_mass)
}

proof fn nothing_is_mined_twice(schedule: Schedule, entries: [Entry]) {
  decreases entries.size
  claim schedule.periods.sum(period => mined_kg(period, entries))
    <= entries.sum(entry => entry.block.wet_kg)

  if entries.last() is some(last) {
    rest = entries[..entries.size - 1]
    nothing_is_mined_twice(schedule, rest)
    one_more_block(schedule.periods, rest, last)
  }
}

proof fn one_more_block(periods: [Period], entries: [Entry], last: Entry) {
  claim periods.sum(period => mined_kg(period, entries + [last]))
    == periods.sum(period => mined_kg(period, entries))
      + last.block.wet_kg * periods.count(period => period.mines(last.level))

  prove every period in periods {
    mined_kg(period, entries + [last])
      == mined_kg(period, entries)
        + if period.mines(last.level) { Int(last.block.wet_kg) } else { 0 }
  }

  if periods.size > 0 { one_more_block(periods[..periods.size - 1], entries, last) }
}
