// What the plant gets when a period may reclaim: its ore, plus lots from the front of the queue.
import ./blend { Limit, feeds_plant }
import ./curve { Point }
import ./ground { mass_count }
import ./lots { Lot, mass_in }
import ./totals { Totals }

// `totals` has the point's ore and the first `lot_count` lots.
pub data Feed { point: Point, lot_count: Size, totals: Totals }

pub spec fn is_sum(totals: Totals, ore: Totals, lots: [Lot]) -> Bool {
  every mass in 0..mass_count { totals.mass(mass) == ore.mass(mass) + mass_in(lots, mass) }
}

spec fn can_not_work(ore: Totals, lots: [Lot], limits: [Limit]) -> Bool {
  every totals: Totals {
    if is_sum(totals, ore, lots) { not feeds_plant(totals, limits) }
  }
}

// No candidate works with fewer than `count` lots from the front.
pub spec fn none_works_below(count: Int, points: [Point], queue: [Lot], limits: [Limit]) -> Bool {
  count <= queue.size + 1 and every fewer in 0..count {
    every point in points { can_not_work(point.ore, queue[..fewer], limits) }
  }
}

// It's a candidate's ore plus whole lots from the front, and it meets every limit.
pub spec fn Feed.is_sound(self, points: [Point], queue: [Lot], limits: [Limit]) -> Bool {
  points.has(@point)
    and @lot_count <= queue.size
    and is_sum(@totals, @point.ore, queue[..@lot_count])
    and feeds_plant(@totals, limits)
}

// No candidate works with fewer lots, and no lower one works with as many.
pub spec fn Feed.is_first(self, points: [Point], queue: [Lot], limits: [Limit]) -> Bool {
  @lot_count <= queue.size
    and none_works_below(@lot_count, points, queue, limits)
    and every point in points {
      point.cutoff >= @point.cutoff or can_not_work(point.ore, queue[..@lot_count], limits)
    }
}

// Returns the feed with the fewest lots that works, and of those the one with the lowest cutoff.
// A lot can mend a blend that the last one spoiled, so every number of lots is tried.
pub fn recommend(points: [Point], queue: [Lot], limits: [Limit]) -> Feed? {
  claim match result {
    some(feed) => feed.is_sound(points, queue, limits) and feed.is_first(points, queue, limits)
    none => none_works_below(queue.size + 1, points, queue, limits)
  }

  var suspect: Size = 0
  for lot_count, front in front_totals(queue) {
    invariant none_works_below(lot_count, points, queue, limits)

    var best: Feed? = none
    for done, point in points {
      invariant if best is some(feed) {
        feed.lot_count == lot_count and feed.is_sound(points, queue, limits)
      }

      invariant every tried in points[..done] {
        (best is some(feed) and feed.point.cutoff <= tried.cutoff)
          or can_not_work(tried.ore, queue[..lot_count], limits)
      }

      totals = point.ore.plus(front)
      if not works(totals, limits, edit suspect) { continue }
      if best is some(other) and other.point.cutoff <= point.cutoff { continue }
      best = Feed { point, lot_count, totals }
    }

    if best is not none { return best }
  }

  none
}

// A search can try millions of feeds, and most break the same limit as the one before. So that
// limit, whose position is `suspect`, is tried first.
fn works(totals: Totals, limits: [Limit], edit suspect: Size) -> Bool {
  claim result == feeds_plant(totals, limits)

  if limits.get(suspect) is some(limit) and not limit.is_met_by(totals) { return false }
  broken =
    limits.find_where(limit => not limit.is_met_by(totals)) else return blend.has_dry_mass(totals)
  suspect = broken
  false
}

// Returns each candidate's feed with the fewest lots that make up its tonnage, or else with all the
// lots. These are the feeds that an unworkable period's reasons are about.
pub fn topped_up(points: [Point], queue: [Lot], limits: [Limit]) -> List<Feed> {
  fronts = front_totals(queue)
  minimums = limits.filter(limit => limit.bound is :min and limit.measure is :wet_t | :dry_t)
  points.map(point => {
    // No lot makes a feed lighter, so the ones that fall short all come first.
    enough = fronts.partition_point(front => not blend.is_workable(point.ore.plus(front), minimums))
    lot_count = min(enough, queue.size)
    Feed { point, lot_count, totals: point.ore.plus(fronts[lot_count]) }
  })
}

// Item n has the totals of the first n lots.
fn front_totals(queue: [Lot]) -> List<Totals> {
  claim result.size == queue.size + 1 and are_fronts(result, queue)

  var fronts: List<Totals> = [Totals {}]
  for i, lot in queue { fronts.push(fronts[i].plus(lot.totals)) }
  fronts
}

spec fn are_fronts(fronts: [Totals], queue: [Lot]) -> Bool {
  fronts.size <= queue.size + 1 and every n, front in fronts {
    every mass in 0..mass_count { front.mass(mass) == mass_in(queue[..n], mass) }
  }
}
