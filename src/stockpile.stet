// The lots that are waiting to be reclaimed.
import ./lots { Lot }

pub type Stockpile { pub readonly queue: List<Lot> = [] }
  claim is_in_order(@queue)

pub spec fn is_in_order(queue: [Lot]) -> Bool {
  every j in 0..queue.size {
    every i in 0..j { may_precede(queue[i], queue[j]) }
  }
}

spec fn may_precede(lot: Lot, later: Lot) -> Bool {
  is_older = later.period is some(its) and if lot.period is some(own) { own < its } else { true }
  lot.band > later.band
    or (lot.band == later.band and is_older)
    or (lot.band == later.band and lot.period == later.period and lot.level >= later.level)
}

pub fn Stockpile.new() -> Stockpile { Stockpile {} }

pub fn Stockpile.add(edit self, take lots: List<Lot>) {
  claim is_permutation(@queue, old @queue + old lots)

  @queue.append(lots)
  @queue.sort_with(goes_before)
}

// Takes lots from the front.
pub fn Stockpile.reclaim(edit self, count: Size) -> List<Lot> {
  require count <= @queue.size
  claim result == (old @queue)[..count] and @queue == (old @queue)[count..]

  // The plan keeps these, so they get a list of their own, without the whole queue's capacity.
  front = copy @queue[..count]
  @queue.remove_range(0, count)
  front
}

// The highest band goes first, then the oldest, and then the highest level.
fn goes_before(lot: Lot, other: Lot) -> Bool {
  if lot.band != other.band { return lot.band > other.band }
  if lot.period != other.period { return (lot.period else -1) < (other.period else -1) }
  lot.level > other.level
}
