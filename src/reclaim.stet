// A plan in which each period may feed the plant from what earlier ones stockpiled.
import ./block { ppm, whole_ppm }
import ./curve { Curve }
import ./feed { Feed }
import ./lots { Lot, lots_in, total }
import ./pit { Pit }
import ./schedule { Period, Schedule }
import ./stockpile { Stockpile }
import ./totals { Totals }

pub type Verdict =
  | workable(feed: Feed, reclaimed: List<Lot>)
  | unworkable(tried: List<Feed>)  // one feed for each candidate

// How a period changed the stockpile. The kilograms are wet.
pub data Balance { start_kg: i128, added_kg: i128 = 0, reclaimed_kg: i128 = 0, left: Totals }

// `curve` has all of the period's levels together.
pub type Outcome {
  pub readonly period: Period,
  pub readonly curve: Curve,
  pub readonly verdict: Verdict,
  pub readonly balance: Balance,
}

// `opening` is the stock that's already on hand. It has to have been read at the pit's grades.
pub fn outcomes(pit: Pit, schedule: Schedule, opening: Pit?) -> List<Outcome> {
  require if opening is some(stock) { stock.grades == pit.grades }

  var stockpile = Stockpile.new(), all = List<Outcome>()
  if opening is some(stock) {
    stockpile.add(lots_in(stock, stock.levels, 0, whole_ppm + 1, none))
  }

  for position, period in schedule.periods {
    all.push(run_period(pit, period, position, edit stockpile))
  }

  all
}

fn run_period(pit: Pit, period: Period, position: Size, edit stockpile: Stockpile) -> Outcome {
  levels = pit.levels.filter(level => period.mines(level))
  curve = pit.curve_of(levels)
  start = total(stockpile.queue)
  chosen = feed.recommend(curve.points, stockpile.queue, period.limits) else {
    verdict: Verdict = :unworkable(feed.topped_up(curve.points, stockpile.queue, period.limits))
    return Outcome {
      period,
      curve,
      verdict,
      balance: Balance { start_kg: start.wet_kg, left: start },
    }
  }

  // Its own lots join the queue last, so that only later periods can take them.
  reclaimed = stockpile.reclaim(chosen.lot_count)
  stockpile.add(lots_in(pit, levels, ppm(pit.grades.stockpile), ppm(chosen.point.cutoff), position))
  balance = Balance {
    start_kg: start.wet_kg,
    added_kg: chosen.point.stockpile_kg,
    reclaimed_kg: total(reclaimed).wet_kg,
    left: total(stockpile.queue),
  }

  Outcome { period, curve, verdict: :workable(chosen, reclaimed), balance }
}
