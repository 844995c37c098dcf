// Compares plans with a plain version, which keeps every block and tries every feed.
import ./blend { Limit }
import ./block { Block, Number, Percent }
import ./curve { Grades }
import ./fixtures { Few, Sample, at_least, at_most, pit_of }
import ./ground { Entry }
import ./plain { plain_totals }
import ./schedule { Levels }

data Demand { min_wet_t: Few, max_wet_t: Few?, min_ni: Few }

fn Demand.limits(self) -> List<Limit> {
  var limits: List<Limit> = [
    at_least(:wet_t, Number.units(@min_wet_t * 20_000)),
    at_least(:ni, Number.units(@min_ni * 7500)),
  ]
  if @max_wet_t is some(most) { limits.push(at_most(:wet_t, Number.units(most * 30_000))) }

  limits
}

fn Demand.has_tonnes(self, feed: Totals) -> Bool {
  feed.dry_mg > 0 and feed.wet_kg >= @min_wet_t * 2000
}

fn Demand.is_met_by(self, feed: Totals) -> Bool {
  @has_tonnes(feed)
    and feed.contents_ng[0] >= feed.dry_mg * @min_ni * 7500
    and (@max_wet_t is none or (@max_wet_t is some(most) and feed.wet_kg <= most * 3000))
}

// A block on the stockpile. The opening stock's period is -1.
data Stocked { period: Int, entry: Entry }
data PlainLot { lot: Lot, blocks: List<Stocked> }

fn blocks_of(stock: [Stocked]) -> List<Block> { stock.map(each => each.entry.block) }

// Visits every place in the queue in turn, so it sorts nothing.
fn plain_queue(stock: [Stocked], grades: Grades, period_count: Size) -> List<PlainLot> {
  var queue = List<PlainLot>(), top = 1_000_001
  for band in [40_000, 30_000, 20_000, 10_000, 0] {
    starts = [0, grades.stockpile] + grades.cutoffs
    if not starts.any(grade => grade.units == band) { continue }
    for period in -1..period_count {
      for level in [4, 3, 2, 1, 0].map(level => Level(level)) {
        blocks = stock.filter(
          each => each.period == period
            and each.entry.level == level
            and band <= each.entry.block.grades[0] < top
        )
        totals = plain_totals(blocks_of(blocks))
        lot = Lot { period: Size.of(period), level, band: u32(band), totals }
        if totals.wet_kg > 0 { queue.push(PlainLot { lot, blocks }) }
      }
    }

    top = band
  }

  queue
}

fn plain_feed(mined: [Entry], cutoff: Percent, front: [PlainLot]) -> Totals {
  ore = mined.map(entry => entry.block).filter(block => block.grades[0] >= cutoff.units)
  plain_totals(ore + front.flat_map(each => blocks_of(each.blocks)))
}

fn plain_choice(
  mined: [Entry],
  cutoffs: [Percent],
  queue: [PlainLot],
  demand: Demand,
) -> (Size, Percent)? {
  for count in 0..=queue.size {
    for cutoff in cutoffs {
      if demand.is_met_by(plain_feed(mined, cutoff, queue[..count])) { return (count, cutoff) }
    }
  }

  none
}

fn levels(bottom: Level, top: Level) -> Levels? { Levels { bottom, top } }

test "a plan matches the plain version, and no kilogram is lost or fed twice" (
  ground: List<Sample>,
  opening: List<Sample>,
  stockpile: Few,
  demands: [Demand; 5],
) {
  grades = Grades { cutoffs: [1, 3, 4], stockpile: Percent.units(stockpile * 10_000) }
  var schedule = Schedule.new()
  for i, range in [levels(1, 2), levels(3, 4), none, levels(0, 0), none] {
    schedule.add(Period { name: "same", levels: range, limits: demands[i].limits() })
  }

  in_pit = ground.map(sample => sample.entry())
  on_hand = opening.map(sample => sample.entry())
  planned = outcomes(pit_of([in_pit], grades), schedule, pit_of([on_hand], grades))
  var stock = on_hand.map(entry => Stocked { period: -1, entry })
  var unspent_kg = plain_totals(blocks_of(stock)).wet_kg
  for i, period in schedule.periods {
    (outcome, demand) = (planned[i], demands[i])
    mined = in_pit.filter(entry => period.mines(entry.level))
    queue = plain_queue(stock, grades, i)
    var balance = Balance { start_kg: unspent_kg, left: plain_totals(blocks_of(stock)) }
    choice = plain_choice(mined, grades.cutoffs, queue, demand)
    match outcome.verdict {
      :workable(feed, reclaimed) => {
        (count, cutoff) = (feed.lot_count, feed.point.cutoff)
        expect choice == (count, cutoff)
        expect reclaimed == queue[..count].map(each => each.lot)
        expect feed.totals == plain_feed(mined, cutoff, queue[..count])

        added = mined
          .filter(entry => grades.stockpile.units <= entry.block.grades[0] < cutoff.units)
          .map(entry => Stocked { period: i, entry })
        stock = queue[count..].flat_map(each => each.blocks) + added
        balance.added_kg = plain_totals(blocks_of(added)).wet_kg
        balance.reclaimed_kg = plain_feed([], cutoff, queue[..count]).wet_kg
        balance.left = plain_totals(blocks_of(stock))
        unspent_kg += outcome.curve.total_kg - feed.totals.wet_kg - feed.point.waste_kg
      }
      :unworkable(tried) => {
        expect choice is none and tried.map(feed => feed.point.cutoff) == grades.cutoffs
        for feed in tried {
          feeds =
            List.filled_by(queue.size + 1, n => plain_feed(mined, feed.point.cutoff, queue[..n]))
          expect feed.lot_count
            == (feeds.find_where(each => demand.has_tonnes(each)) else queue.size)
          expect feed.totals == feeds[feed.lot_count]
        }
      }
    }

    expect outcome.balance == balance and outcome.balance.left.wet_kg == unspent_kg
  }
}
