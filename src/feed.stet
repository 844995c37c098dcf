// What the plant gets when a period may reclaim: its ore, plus lots from the front of the queue.
import ./blend { Limit }
import ./curve { Point }
import ./lots { Lot }
import ./totals { Totals }

// `totals` has the point's ore and the first `lot_count` lots.
pub data Feed { point: Point, lot_count: Size, totals: Totals }

// Returns the feed with the fewest lots that works, and of those the one with the lowest cutoff.
// A lot can mend a blend that the last one spoiled, so every number of lots is tried.
pub fn recommend(points: [Point], queue: [Lot], limits: [Limit]) -> Feed? {
  var suspect: Size = 0
  for lot_count, front in front_totals(queue) {
    var best: Feed? = none
    for point in points {
      totals = point.ore.plus(front)
      if not works(totals, limits, edit suspect) { continue }
      if best is some(other) and other.point.cutoff <= point.cutoff { continue }
      best = Feed { point, lot_count, totals }
    }

    if best is not none { return best }
  }

  none
}

// A search can try millions of feeds, and most break the same limit as the one before. So that
// limit, whose position is `suspect`, is tried first.
fn works(totals: Totals, limits: [Limit], edit suspect: Size) -> Bool {
  if limits.get(suspect) is some(limit) and not limit.is_met_by(totals) { return false }
  broken =
    limits.find_where(limit => not limit.is_met_by(totals)) else return blend.has_dry_mass(totals)
  suspect = broken
  false
}

// Returns each candidate's feed with the fewest lots that make up its tonnage, or else with all the
// lots. These are the feeds that an unworkable period's reasons are about.
pub fn topped_up(points: [Point], queue: [Lot], limits: [Limit]) -> List<Feed> {
  fronts = front_totals(queue)
  minimums = limits.filter(limit => limit.bound is :min and limit.measure is :wet_t | :dry_t)
  points.map(point => {
    // No lot makes a feed lighter, so the ones that fall short all come first.
    enough = fronts.partition_point(front => not blend.is_workable(point.ore.plus(front), minimums))
    lot_count = min(enough, queue.size)
    Feed { point, lot_count, totals: point.ore.plus(fronts[lot_count]) }
  })
}

// Item n has the totals of the first n lots.
fn front_totals(queue: [Lot]) -> List<Totals> {
  var fronts: List<Totals> = [Totals {}]
  for i, lot in queue { fronts.push(fronts[i].plus(lot.totals)) }
  fronts
}
