// The planner with --reclaim, in which a period may also feed the plant from the stockpile.
part proofs/reclaim

import ./block { Level, Ppm, ppm }
import ./curve { Curve }
import ./feed { Feed, none_works_below }
import ./ground { between, blocks_in, mass_count, total_of, wet_mass }
import ./lots {
  Lot, above_every_grade, are_distinct, are_lots_of, count_at, lots_in, mass_in, total,
}
import ./mining { Mined, mined_in }
import ./pit { Pit }
import ./schedule { Period, Schedule }
import ./stockpile { Stockpile, is_in_order }
import ./totals { Totals }

pub type Verdict =
  | workable(feed: Feed, reclaimed: List<Lot>)
  | unworkable(tried: List<Feed>)  // one feed for each candidate

// How a period changed the stockpile. The kilograms are wet.
pub data Balance { start_kg: i128, added_kg: i128 = 0, reclaimed_kg: i128 = 0, left: Totals }

// One period's plan. `curve` has all its levels together. `start` and `end` are the queue that it
// finds and the one that it leaves.
pub type ReclaimPlan {
  pub readonly period: Period,
  pub readonly curve: Curve,
  pub readonly verdict: Verdict,
  pub readonly balance: Balance,
  start: ProofOnly<List<Lot>>,
  added: ProofOnly<List<Lot>>,
  end: ProofOnly<List<Lot>>,
}
  claim is_in_order(@start)
  claim match @verdict {
    :workable(feed, reclaimed) => feed.is_sound(@curve.points, @start, @period.limits)
      and feed.is_first(@curve.points, @start, @period.limits)
      and reclaimed == @start[..feed.lot_count]
      and is_permutation(@end, @start[feed.lot_count..] + @added)
    :unworkable(_) => none_works_below(@start.size + 1, @curve.points, @start, @period.limits)
      and @added.is_empty()
      and @end == @start
  }
  // The balance weighs those lots, and adds up.
  claim @balance.start_kg == mass_in(@start, wet_mass)
  claim @balance.added_kg == mass_in(@added, wet_mass)
  claim @balance.reclaimed_kg == mass_in(reclaimed_by(@verdict), wet_mass)
  claim every mass in 0..mass_count { @balance.left.mass(mass) == mass_in(@end, mass) }
  claim @balance.start_kg + @balance.added_kg - @balance.reclaimed_kg == @balance.left.wet_kg

spec fn reclaimed_by(verdict: Verdict) -> [Lot] {
  if verdict is :workable(_, reclaimed) { reclaimed } else { [] }
}

spec fn ReclaimPlan.mined_kg(self) -> Int {
  if @verdict is :workable(_, _) { @curve.total_kg } else { 0 }
}

spec fn ReclaimPlan.fed_or_dumped_kg(self) -> Int {
  if @verdict is :workable(feed, _) { feed.totals.wet_kg + feed.point.waste_kg } else { 0 }
}

// It's planned from the period's own blocks, and adds the ones that its cutoff stockpiles.
spec fn ReclaimPlan.is_for(self, period: Period, position: Size, pit: Pit) -> Bool {
  levels = pit.levels.filter(level => period.mines(level))
  @period == period
    and @curve.thresholds == pit.thresholds
    and @curve.blocks == mined_in(period, pit.entries())
    and if @verdict is :workable(feed, _) {
      are_lots_of(
        @added, pit, levels, pit.thresholds.stockpile.units, feed.point.cutoff.units, position,
      )
    }
}

spec fn is_all_of(lots: [Lot], opening: Pit?) -> Bool {
  stock = opening else return lots.is_empty()
  are_lots_of(lots, stock, stock.levels, 0, above_every_grade, none)
}

spec fn opening_kg(opening: Pit?) -> Int {
  stock = opening else return 0
  stock.entries().sum(entry => entry.block.wet_kg)
}

// The lot is opening stock, or ground that one of the first `count` periods mined and didn't feed.
spec fn was_left(lot: Lot, all: [ReclaimPlan], count: Int, pit: Pit, opening: Pit?) -> Bool {
  at = lot.period else return opening is some(stock) and lot.is_in(stock)
  at < count <= all.size and all[at].leaves(lot, pit)
}

spec fn ReclaimPlan.leaves(self, lot: Lot, pit: Pit) -> Bool {
  @verdict is :workable(feed, _)
    and @period.mines(lot.level)
    and pit.thresholds.stockpile.units <= lot.band < feed.point.cutoff.units
    and lot.is_in(pit)
}

// `opening` is the stock that's already on hand. It must have the pit's thresholds.
pub fn plan_periods(pit: Pit, schedule: Schedule, opening: Pit?) -> List<ReclaimPlan> {
  require if opening is some(stock) { stock.thresholds == pit.thresholds }

  claim result.size == schedule.periods.size
  claim every i, period in schedule.periods { result[i].is_for(period, i, pit) }
  claim if result.first() is some(first) { is_all_of(first.start, opening) }
  claim every i in 1..result.size { result[i].start == result[i - 1].end }

  // No lot is fed twice, or before it's stockpiled.
  claim are_distinct(all_reclaimed(result))
  claim every i, plan in result {
    every lot in reclaimed_by(plan.verdict) { was_left(lot, result, i, pit, opening) }
  }

  // No kilogram is lost or made up.
  claim if result.last() is some(last) {
    opening_kg(opening) + result.sum(each => each.mined_kg())
      == result.sum(each => each.fed_or_dumped_kg()) + last.balance.left.wet_kg
  }

  var stockpile = opening_stockpile(opening), all = List<ReclaimPlan>()
  for position, period in schedule.periods {
    invariant all.size == position
    invariant every i, each in all { each.is_for(schedule.periods[i], i, pit) }
    invariant is_all_of(
      if all.first() is some(first) { first.start } else { stockpile.queue },
      opening,
    )
    invariant every i in 1..all.size { all[i].start == all[i - 1].end }
    invariant if all.last() is some(last) { last.end == stockpile.queue }
    invariant are_distinct(all_reclaimed(all) + stockpile.queue)
    invariant are_from_before(all_reclaimed(all) + stockpile.queue, position)
    invariant every lot in stockpile.queue { was_left(lot, all, position, pit, opening) }
    invariant every i, each in all {
      every lot in reclaimed_by(each.verdict) { was_left(lot, all, i, pit, opening) }
    }

    invariant opening_kg(opening) + all.sum(each => each.mined_kg())
      == all.sum(each => each.fed_or_dumped_kg()) + mass_in(stockpile.queue, wet_mass)

    plan = plan_period(pit, period, position, edit stockpile)
    proof {
      lots_stay_distinct(all_reclaimed(all), plan, period, position, pit)
      lots_were_left(all, plan, period, position, pit, opening)
      prove all_reclaimed(all + [plan]) == all_reclaimed(all) + reclaimed_by(plan.verdict)
    }

    all.push(plan)
  }

  all
}

spec fn all_reclaimed(all: [ReclaimPlan]) -> [Lot] {
  all.flat_map(each => reclaimed_by(each.verdict))
}

fn opening_stockpile(opening: Pit?) -> Stockpile {
  claim is_all_of(result.queue, opening)
  claim mass_in(result.queue, wet_mass) == opening_kg(opening)

  var stockpile = Stockpile.new()
  stock = opening else return stockpile
  stockpile.add(lots_in(stock, stock.levels, 0, above_every_grade, none))
  proof every_block_is_kept(stock)
  stockpile
}

fn plan_period(pit: Pit, period: Period, position: Size, edit stockpile: Stockpile) -> ReclaimPlan {
  claim result.is_for(period, position, pit)
  claim result.start == old stockpile.queue and result.end == stockpile.queue
  claim result.balance.start_kg + result.mined_kg()
    == result.fed_or_dumped_kg() + result.balance.left.wet_kg

  Mined { levels, curve } = Mined.of(pit, period)
  start: ProofOnly<List<Lot>> = proof_only(stockpile.queue)
  on_hand = total(stockpile.queue)
  prove on_hand.mass(wet_mass) == on_hand.wet_kg
  chosen = feed.recommend(curve.points, stockpile.queue, period.limits) else {
    verdict: Verdict = :unworkable(feed.topped_up(curve.points, stockpile.queue, period.limits))
    balance = Balance { start_kg: on_hand.wet_kg, left: on_hand }
    return ReclaimPlan { period, curve, verdict, balance, start, added: proof_only([]), end: start }
  }

  // Its own lots join the queue last, so that only later periods can take them.
  reclaimed = stockpile.reclaim(chosen.lot_count)
  kept = lots_in(pit, levels, ppm(pit.thresholds.stockpile), ppm(chosen.point.cutoff), position)
  added: ProofOnly<List<Lot>> = proof_only(kept)
  spec rest = stockpile.queue
  stockpile.add(kept)
  balance = Balance {
    start_kg: on_hand.wet_kg,
    added_kg: chosen.point.stockpile_kg,
    reclaimed_kg: total(reclaimed).wet_kg,
    left: total(stockpile.queue),
  }

  proof order_changes_nothing(stockpile.queue, rest + added)
  prove start == reclaimed + rest
  prove balance.added_kg == mass_in(added, wet_mass)
  prove balance.reclaimed_kg == mass_in(reclaimed, wet_mass)
  prove balance.left.mass(wet_mass) == mass_in(rest, wet_mass) + mass_in(added, wet_mass)
  prove chosen.totals.mass(wet_mass) == chosen.point.ore.wet_kg + balance.reclaimed_kg
  verdict: Verdict = :workable(chosen, reclaimed)
  ReclaimPlan { period, curve, verdict, balance, start, added, end: proof_only(stockpile.queue) }
}
