import ./block { Block, Percent, Ppm }
import ./curve { Thresholds }
import ./fixtures { at_least, at_most }
import ./plain { plain_points, plain_totals }

fn tonne(ni: Ppm, fe: Ppm = 0, moisture: Ppm = 0) -> Block {
  Block { wet_kg: 1000, moisture, grades: [ni, fe, 0, 0, 0] }
}

// The cutoffs are out of order on purpose.
fn points_of(mined: [Block]) -> List<Point> {
  plain_points(mined, Thresholds { cutoffs: [2, 1, 3], stockpile: 0 })
}

fn queue_of(stock: [Block]) -> List<Lot> {
  stock.map(block => Lot { period: none, level: 0, band: 0, totals: plain_totals([block]) })
}

fn chosen(mined: [Block], stock: [Block], limits: [Limit]) -> (Size, Percent)? {
  feed = try recommend(points_of(mined), queue_of(stock), limits)
  (feed.lot_count, feed.point.cutoff)
}

test "the fewest lots come before the lowest cutoff" {
  mined = [tonne(10_000), tonne(20_000)]
  stock = [tonne(30_000), tonne(30_000)]
  expect chosen(mined, stock, []) == (0, 1)
  expect chosen(mined, stock, [at_least(:ni, 2)]) == (0, 2)
  expect chosen(mined, stock, [at_least(:ni, 2), at_least(:dry_t, 2)]) == (1, 1)
  expect chosen(mined, stock, [at_least(:dry_t, 4)]) == (2, 1)
  expect chosen(mined, stock, [at_least(:dry_t, 4.0001)]) is none
}

test "a later lot can mend a blend, but no lot is skipped or split" {
  mined = [tonne(30_000, fe: 200_000)]
  stock = [tonne(0, fe: 400_000), tonne(0), tonne(0, fe: 900_000)]
  limits: List<Limit> = [at_least(:wet_t, 1.5), at_most(:fe, 20)]
  expect chosen(mined, stock, limits) == (2, 1)
  expect chosen(mined, stock, limits + [at_most(:wet_t, 2.9999)]) is none
}

test "the feed needs dry mass, though the ore doesn't" {
  water = tonne(30_000, moisture: 1_000_000)
  expect chosen([water], [water], []) is none
  expect chosen([water], [water, tonne(0)], []) == (2, 1)
  expect chosen([], [tonne(0)], []) == (1, 1)
}

test "a feed is topped up for dry mass and the least tonnages, and for no other limit" {
  points = points_of([tonne(10_000), tonne(20_000)])
  queue = queue_of([tonne(0, moisture: 1_000_000), tonne(0, moisture: 500_000), tonne(0)])
  (limits, counts): (List<Limit>, List<Size>) = each(
    ([at_least(:ni, 50), at_most(:wet_t, 0)], [0, 0, 2]),
    ([at_least(:wet_t, 2)], [1, 0, 2]),
    ([at_least(:wet_t, 2), at_least(:dry_t, 1.5)], [2, 0, 3]),
    ([at_least(:dry_t, 99)], [3, 3, 3]),
  )
  expect topped_up(points, queue, limits).map(feed => feed.lot_count) == counts
}
