// The lots that are waiting to be reclaimed.
import ./lots { Lot }

pub type Stockpile { pub readonly queue: List<Lot> = [] }

pub fn Stockpile.new() -> Stockpile { Stockpile {} }

pub fn Stockpile.add(edit self, take lots: List<Lot>) {
  @queue.append(lots)
  @queue.sort_with(goes_before)
}

// Takes lots from the front.
pub fn Stockpile.reclaim(edit self, count: Size) -> List<Lot> {
  require count <= @queue.size

  rest = @queue.split_off(count)
  replace(edit @queue, rest)
}

// The highest band goes first, then the oldest, and then the highest level.
fn goes_before(lot: Lot, other: Lot) -> Bool {
  if lot.band != other.band { return lot.band > other.band }
  if lot.period != other.period { return (lot.period else -1) < (other.period else -1) }
  lot.level > other.level
}
