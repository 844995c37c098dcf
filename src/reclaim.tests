// Compares plans with a plain version, which keeps every block and tries every feed, and then
// checks how they're printed.
import server/scenarios { CommandResult, run_command }
import ./blend { Limit }
import ./block { Block, Number, Percent }
import ./curve { Thresholds }
import ./fixtures { Few, Sample, at_least, at_most, pit_of }
import ./ground { Entry }
import ./main { block_header, four_blocks, plan_with_every_file, refused, run_with, with_tool }
import ./plain { plain_totals }
import ./schedule { Levels }

data Demand { min_wet_t: Few, max_wet_t: Few?, min_ni: Few }

fn Demand.limits(self) -> List<Limit> {
  var limits: List<Limit> = [
    at_least(:wet_t, Number.units(@min_wet_t * 20_000)),
    at_least(:ni, Number.units(@min_ni * 7500)),
  ]
  if @max_wet_t is some(most) { limits.push(at_most(:wet_t, Number.units(most * 30_000))) }

  limits
}

fn Demand.has_tonnes(self, feed: Totals) -> Bool {
  feed.dry_mg > 0 and feed.wet_kg >= @min_wet_t * 2000
}

fn Demand.is_met_by(self, feed: Totals) -> Bool {
  @has_tonnes(feed)
    and feed.contents_ng[0] >= feed.dry_mg * @min_ni * 7500
    and (@max_wet_t is none or (@max_wet_t is some(most) and feed.wet_kg <= most * 3000))
}

// A block on the stockpile. The opening stock's period is -1.
data Stocked { period: Int, entry: Entry }
data PlainLot { lot: Lot, blocks: List<Stocked> }

fn blocks_of(stock: [Stocked]) -> List<Block> { stock.map(each => each.entry.block) }

// Visits every place in the queue in turn, so it sorts nothing.
fn plain_queue(stock: [Stocked], thresholds: Thresholds, period_count: Size) -> List<PlainLot> {
  var queue = List<PlainLot>(), top = 1_000_001
  for band in [40_000, 30_000, 20_000, 10_000, 0] {
    starts = [0, thresholds.stockpile] + thresholds.cutoffs
    if not starts.any(grade => grade.units == band) { continue }
    for period in -1..period_count {
      for level in [4, 3, 2, 1, 0].map(level => Level(level)) {
        blocks = stock.filter(
          each => each.period == period
            and each.entry.level == level
            and band <= each.entry.block.grades[0] < top
        )
        totals = plain_totals(blocks_of(blocks))
        lot = Lot { period: Size.of(period), level, band: u32(band), totals }
        if totals.wet_kg > 0 { queue.push(PlainLot { lot, blocks }) }
      }
    }

    top = band
  }

  queue
}

fn plain_feed(mined: [Entry], cutoff: Percent, front: [PlainLot]) -> Totals {
  ore = mined.map(entry => entry.block).filter(block => block.grades[0] >= cutoff.units)
  plain_totals(ore + front.flat_map(each => blocks_of(each.blocks)))
}

fn plain_choice(
  mined: [Entry],
  cutoffs: [Percent],
  queue: [PlainLot],
  demand: Demand,
) -> (Size, Percent)? {
  for count in 0..=queue.size {
    for cutoff in cutoffs {
      if demand.is_met_by(plain_feed(mined, cutoff, queue[..count])) { return (count, cutoff) }
    }
  }

  none
}

fn levels(bottom: Level, top: Level) -> Levels? { Levels { bottom, top } }

test "a plan matches the plain version, and no kilogram is lost or fed twice" (
  ground: List<Sample>,
  opening: List<Sample>,
  stockpile: Few,
  demands: [Demand; 5],
) {
  thresholds = Thresholds { cutoffs: [1, 3, 4], stockpile: Percent.units(stockpile * 10_000) }
  var schedule = Schedule.new()
  for i, range in [levels(1, 2), levels(3, 4), none, levels(0, 0), none] {
    schedule.add(Period { name: "same", levels: range, limits: demands[i].limits() })
  }

  in_pit = ground.map(sample => sample.entry())
  on_hand = opening.map(sample => sample.entry())
  planned = plan_periods(pit_of([in_pit], thresholds), schedule, pit_of([on_hand], thresholds))
  var stock = on_hand.map(entry => Stocked { period: -1, entry })
  var unspent_kg = plain_totals(blocks_of(stock)).wet_kg
  for i, period in schedule.periods {
    (plan, demand) = (planned[i], demands[i])
    mined = in_pit.filter(entry => period.mines(entry.level))
    queue = plain_queue(stock, thresholds, i)
    var balance = Balance { start_kg: unspent_kg, left: plain_totals(blocks_of(stock)) }
    choice = plain_choice(mined, thresholds.cutoffs, queue, demand)
    match plan.verdict {
      :workable(feed, reclaimed) => {
        (count, cutoff) = (feed.lot_count, feed.point.cutoff)
        expect choice == (count, cutoff)
        expect reclaimed == queue[..count].map(each => each.lot)
        expect feed.totals == plain_feed(mined, cutoff, queue[..count])

        added = mined
          .filter(entry => thresholds.stockpile.units <= entry.block.grades[0] < cutoff.units)
          .map(entry => Stocked { period: i, entry })
        stock = queue[count..].flat_map(each => each.blocks) + added
        balance.added_kg = plain_totals(blocks_of(added)).wet_kg
        balance.reclaimed_kg = plain_feed([], cutoff, queue[..count]).wet_kg
        balance.left = plain_totals(blocks_of(stock))
        unspent_kg += plan.curve.total_kg - feed.totals.wet_kg - feed.point.waste_kg
      }
      :unworkable(tried) => {
        expect choice is none and tried.map(feed => feed.point.cutoff) == thresholds.cutoffs
        for feed in tried {
          feeds =
            List.filled_by(queue.size + 1, n => plain_feed(mined, feed.point.cutoff, queue[..n]))
          expect feed.lot_count
            == (feeds.find_where(each => demand.has_tonnes(each)) else queue.size)
          expect feed.totals == feeds[feed.lot_count]
        }
      }
    }

    expect plan.balance == balance and plan.balance.left.wet_kg == unspent_kg
  }
}

test "a period that's short of tonnes reclaims what an earlier one stockpiled" with scenarios {
  ground = """
    level,wet_kg,moisture,ni,fe,sio2,mgo,al2o3
    30,2000000,30,2,18,38,20,2
    30,1000000,40,1.6,24,32,16,3
    30,1000000,30,1.2,30,24,12,5
    30,500000,20,0.5,8,41,36,1
    20,1000000,30,2.1,16,40,22,2
    20,500000,30,1.1,12,42,28,1

    """
  periods = """
    period,from_level,to_level,min_dry_t,max_dry_t,min_ni
    Q1,30,30,1200,1500,1.8
    Q2,20,20,1200,1500,1.8

    """
  expected = """
    Ore, stockpile and waste are in wet tonnes. Stockpile has at least 1% Ni.

    Q1 (level 30, 4500.000 t): cutoff 1.80% Ni
    cutoff %     ore t  stockpile t  waste t  dry ore t    Ni t  H2O %   Ni %   Fe %  SiO2 %  MgO %  Al2O3 %  SiO2/MgO
        1.80  2000.000     2000.000  500.000   1400.000  28.000  30.00  2.000  18.00   38.00  20.00     2.00      1.90
    Stockpile: 0.000 + 2000.000 added - 0.000 reclaimed = 2000.000 t at 1.385% Ni

    Q2 (level 20, 1500.000 t): cutoff 1.20% Ni
    cutoff %     ore t  stockpile t  waste t  dry ore t    Ni t  H2O %   Ni %   Fe %  SiO2 %  MgO %  Al2O3 %  SiO2/MgO
        1.20  1000.000      500.000    0.000    700.000  14.700  30.00  2.100  16.00   40.00  22.00     2.00      1.82
    Reclaim Q1 level 30 from 1.50% Ni: 1000.000 t
      feed t  dry feed t    Ni t  H2O %   Ni %   Fe %  SiO2 %  MgO %  Al2O3 %  SiO2/MgO
    2000.000    1300.000  24.300  35.00  1.869  19.69   36.31  19.23     2.46      1.89
    Stockpile: 2000.000 + 500.000 added - 1000.000 reclaimed = 1500.000 t at 1.167% Ni

    """
  with_tool(() => {
    expect run_with("plan b.csv p.csv --reclaim --cutoffs 1.2,1.5,1.8", [
      ("b.csv", ground),
      ("p.csv", periods),
    ]) == CommandResult { stdout: expected }
  })
}

test "an unworkable period says how many lots it tried, and leaves the stockpile alone"
    with scenarios {
  ground = """
    level,wet_kg,moisture,ni,fe,sio2,mgo,al2o3
    30,1000000,20,2,18,38,20,2
    30,500000,20,1.7,45,8,2,9
    30,500000,20,1.4,15,40,24,2
    20,500000,20,2,18,38,20,2
    20,250000,20,1.3,18,38,20,2
    10,500000,20,2,18,38,20,2
    5,700000,20,1.9,18,38,20,2

    """
  periods = """
    period,from_level,to_level,min_dry_t,max_fe
    Q1,30,30,800,20
    Q2,20,20,800,22
    Q3,10,10,800,32

    """
  expected = """
    Ore, stockpile and waste are in wet tonnes. Stockpile has at least 1.125% Ni.

    Q1 (level 30, 2000.000 t): cutoff 1.80% Ni
    cutoff %     ore t  stockpile t  waste t  dry ore t    Ni t  H2O %   Ni %   Fe %  SiO2 %  MgO %  Al2O3 %  SiO2/MgO
        1.80  1000.000     1000.000    0.000    800.000  16.000  20.00  2.000  18.00   38.00  20.00     2.00      1.90
    Stockpile: 0.000 + 1000.000 added - 0.000 reclaimed = 1000.000 t at 1.550% Ni

    Q2 (level 20, 750.000 t): NO WORKABLE CUTOFF
    cutoff %  lots  why not
        1.25     1  fe 28.80 > 22
        1.50     1  fe 31.50 > 22
        1.80     1  fe 31.50 > 22
    Stockpile: 1000.000 + 0.000 added - 0.000 reclaimed = 1000.000 t at 1.550% Ni

    Q3 (level 10, 500.000 t): cutoff 1.25% Ni
    cutoff %    ore t  stockpile t  waste t  dry ore t   Ni t  H2O %   Ni %   Fe %  SiO2 %  MgO %  Al2O3 %  SiO2/MgO
        1.25  500.000        0.000    0.000    400.000  8.000  20.00  2.000  18.00   38.00  20.00     2.00      1.90
    Reclaim Q1 level 30 from 1.50% Ni: 500.000 t
      feed t  dry feed t    Ni t  H2O %   Ni %   Fe %  SiO2 %  MgO %  Al2O3 %  SiO2/MgO
    1000.000     800.000  14.800  20.00  1.850  31.50   23.00  11.00     5.50      2.09
    Stockpile: 1000.000 + 0.000 added - 500.000 reclaimed = 500.000 t at 1.400% Ni

    Levels in no period (700.000 t): 5

    """
  with_tool(() => {
    expect run_with("plan b.csv p.csv --reclaim --cutoffs 1.25,1.5,1.8 --stockpile 1.125", [
      ("b.csv", ground),
      ("p.csv", periods),
    ]) == CommandResult { exit_code: 1, stdout: expected }
  })
}

test "a period that mines nothing lives on the stockpile, while that lasts" with scenarios {
  ground = """
    level,wet_kg,moisture,ni,fe,sio2,mgo,al2o3
    30,1000000,30,2,18,38,20,2
    30,100000,30,1.5,20,36,18,3
    25,200000,30,1.7999,20,36,18,3
    25,0,30,1.3,20,36,18,3
    25,50000,30,1,30,24,12,5
    25,70000,30,0.9999,30,24,12,5
    40,1000000,30,2,18,38,20,2
    40,300000,30,1.6,20,36,18,3

    """
  periods = """
    period,from_level,to_level,min_wet_t,max_wet_t
    Q1,25,30,1000,1000
    Q2,40,40,1000,1000
    Q3,,,1010,
    Q4,,,100,
    Q5,,,80,
    Q6,,,,

    """
  opening = """
    level,wet_kg,moisture,ni,fe,sio2,mgo,al2o3
    1,400000,30,1.55,20,36,18,3
    1,30000,30,0.6,40,10,4,8
    2,10000,30,2.5,15,40,22,1

    """
  expected = """
    Ore, stockpile and waste are in wet tonnes. Stockpile has at least 1% Ni.

    Q1 (levels 30 to 25, 1420.000 t): cutoff 1.80% Ni
    cutoff %     ore t  stockpile t  waste t  dry ore t    Ni t  H2O %   Ni %   Fe %  SiO2 %  MgO %  Al2O3 %  SiO2/MgO
        1.80  1000.000      350.000   70.000    700.000  14.000  30.00  2.000  18.00   38.00  20.00     2.00      1.90
    Stockpile: 440.000 + 350.000 added - 0.000 reclaimed = 790.000 t at 1.548% Ni

    Q2 (level 40, 1300.000 t): cutoff 1.80% Ni
    cutoff %     ore t  stockpile t  waste t  dry ore t    Ni t  H2O %   Ni %   Fe %  SiO2 %  MgO %  Al2O3 %  SiO2/MgO
        1.80  1000.000      300.000    0.000    700.000  14.000  30.00  2.000  18.00   38.00  20.00     2.00      1.90
    Stockpile: 790.000 + 300.000 added - 0.000 reclaimed = 1090.000 t at 1.562% Ni

    Q3 (no mining): stockpile only
    Reclaim opening level 2 from 1.80% Ni: 10.000 t
    Reclaim opening level 1 from 1.50% Ni: 400.000 t
    Reclaim Q1 level 30 from 1.50% Ni: 100.000 t
    Reclaim Q1 level 25 from 1.50% Ni: 200.000 t
    Reclaim Q2 level 40 from 1.50% Ni: 300.000 t
      feed t  dry feed t    Ni t  H2O %   Ni %   Fe %  SiO2 %  MgO %  Al2O3 %  SiO2/MgO
    1010.000     707.000  11.445  30.00  1.619  19.95   36.04  18.04     2.98      2.00
    Stockpile: 1090.000 + 0.000 added - 1010.000 reclaimed = 80.000 t at 0.850% Ni

    Q4 (no mining): NO WORKABLE CUTOFF
    cutoff %  lots  why not
           -     2  wet_t 80.000 < 100
    Stockpile: 80.000 + 0.000 added - 0.000 reclaimed = 80.000 t at 0.850% Ni

    Q5 (no mining): stockpile only
    Reclaim Q1 level 25 from 1.00% Ni: 50.000 t
    Reclaim opening level 1 from 0.00% Ni: 30.000 t
    feed t  dry feed t   Ni t  H2O %   Ni %   Fe %  SiO2 %  MgO %  Al2O3 %  SiO2/MgO
    80.000      56.000  0.476  30.00  0.850  33.75   18.75   9.00     6.13      2.08
    Stockpile: 80.000 + 0.000 added - 80.000 reclaimed = 0.000 t

    Q6 (no mining): NO WORKABLE CUTOFF
    cutoff %  lots  why not
           -     0  no ore
    Stockpile: 0.000 + 0.000 added - 0.000 reclaimed = 0.000 t

    """
  with_tool(() => {
    expect run_with("plan b.csv p.csv --reclaim --cutoffs 1.2,1.5,1.8 --opening o.csv", [
      ("b.csv", ground),
      ("p.csv", periods),
      ("o.csv", opening),
    ]) == CommandResult { exit_code: 1, stdout: expected }
  })
}

test "a lot's age goes by its period's place in the file, and one that's all water counts"
    with scenarios {
  ground = """
    level,wet_kg,moisture,ni,fe,sio2,mgo,al2o3
    10,1000000,0,2,20,36,18,3
    10,100000,100,1.3,20,36,18,3
    20,1000000,0,2,20,36,18,3
    20,200000,0,1.4,20,36,18,3

    """
  periods = """
    period,from_level,to_level,max_wet_t
    Z,10,10,1000
    A,20,20,1000
    Z,,,

    """
  expected = """
    Ore, stockpile and waste are in wet tonnes. Stockpile has at least 1% Ni.

    Z (level 10, 1100.000 t): cutoff 1.50% Ni
    cutoff %     ore t  stockpile t  waste t  dry ore t    Ni t  H2O %   Ni %   Fe %  SiO2 %  MgO %  Al2O3 %  SiO2/MgO
        1.50  1000.000      100.000    0.000   1000.000  20.000   0.00  2.000  20.00   36.00  18.00     3.00      2.00
    Stockpile: 0.000 + 100.000 added - 0.000 reclaimed = 100.000 t

    A (level 20, 1200.000 t): cutoff 1.50% Ni
    cutoff %     ore t  stockpile t  waste t  dry ore t    Ni t  H2O %   Ni %   Fe %  SiO2 %  MgO %  Al2O3 %  SiO2/MgO
        1.50  1000.000      200.000    0.000   1000.000  20.000   0.00  2.000  20.00   36.00  18.00     3.00      2.00
    Stockpile: 100.000 + 200.000 added - 0.000 reclaimed = 300.000 t at 1.400% Ni

    Z (no mining): stockpile only
    Reclaim Z level 10 from 1.20% Ni: 100.000 t
    Reclaim A level 20 from 1.20% Ni: 200.000 t
     feed t  dry feed t   Ni t  H2O %   Ni %   Fe %  SiO2 %  MgO %  Al2O3 %  SiO2/MgO
    300.000     200.000  2.800  33.33  1.400  20.00   36.00  18.00     3.00      2.00
    Stockpile: 300.000 + 0.000 added - 300.000 reclaimed = 0.000 t

    """
  with_tool(() => {
    expect run_with("plan b.csv p.csv --reclaim --cutoffs 1.2,1.5", [
      ("b.csv", ground),
      ("p.csv", periods),
    ]) == CommandResult { stdout: expected }
  })
}

test "one empty level cell is bad input, and so are two without --reclaim" with scenarios {
  (options, row, column) =
    each(("--reclaim", "Q2,20,,1200", "to_level"), ("", "Q2,,,500", "from_level"))
  periods = "period,from_level,to_level,min_dry_t\nQ1,30,30,1200\n{row}\n"
  with_tool(() => {
    expect run_with("plan b.csv p.csv {options}", [("p.csv", periods)])
      == refused("p.csv, line 3: {column} is \"\", but must be a number with up to 4 decimals")
  })
}

test "the opening stock is reclaimed by level within a band, and weighted by dry mass"
    with scenarios {
  ground = """
    level,wet_kg,moisture,ni,fe,sio2,mgo,al2o3
    10,1000000,50,2,20,36,18,3
    10,500000,0,1.2,20,36,18,3
    5,1000000,50,2,20,36,18,3

    """
  periods = """
    period,from_level,to_level,min_dry_t,min_ni
    Q1,10,10,1000,1.8
    Q2,5,5,,

    """
  opening = """
    level,wet_kg,moisture,ni,fe,sio2,mgo,al2o3
    2,625000,20,1.6,20,36,18,3
    1,8000000,0,1.899,20,36,18,3

    """
  expected = """
    Ore, stockpile and waste are in wet tonnes. Stockpile has at least 1% Ni.

    Q1 (level 10, 1500.000 t): cutoff 1.40% Ni
    cutoff %     ore t  stockpile t  waste t  dry ore t    Ni t  H2O %   Ni %   Fe %  SiO2 %  MgO %  Al2O3 %  SiO2/MgO
        1.40  1000.000      500.000    0.000    500.000  10.000  50.00  2.000  20.00   36.00  18.00     3.00      2.00
    Reclaim opening level 2 from 1.40% Ni: 625.000 t
      feed t  dry feed t    Ni t  H2O %   Ni %   Fe %  SiO2 %  MgO %  Al2O3 %  SiO2/MgO
    1625.000    1000.000  18.000  38.46  1.800  20.00   36.00  18.00     3.00      2.00
    Stockpile: 8625.000 + 500.000 added - 625.000 reclaimed = 8500.000 t at 1.858% Ni

    Q2 (level 5, 1000.000 t): cutoff 1.10% Ni
    cutoff %     ore t  stockpile t  waste t  dry ore t    Ni t  H2O %   Ni %   Fe %  SiO2 %  MgO %  Al2O3 %  SiO2/MgO
        1.10  1000.000        0.000    0.000    500.000  10.000  50.00  2.000  20.00   36.00  18.00     3.00      2.00
    Stockpile: 8500.000 + 0.000 added - 0.000 reclaimed = 8500.000 t at 1.858% Ni

    """
  with_tool(() => {
    expect run_with("plan b.csv p.csv --reclaim --cutoffs 1.1,1.4,1.9 --opening o.csv", [
      ("b.csv", ground),
      ("p.csv", periods),
      ("o.csv", opening),
    ]) == CommandResult { stdout: expected }
  })
}

test "opening stock of any grade is kept, and a stockpile with no dry mass has no grade"
    with scenarios {
  (opening, balance) = each(
    ("1,1000,0,0,0,0,0,0\n1,3000,0,100,0,0,0,0", "4.000 t at 75.000% Ni"),
    ("1,4000,100,2,0,0,0,0", "4.000 t"),
  )
  with_tool(() => {
    result =
      run_with("plan b.csv p.csv --reclaim --opening o.csv", [("o.csv", block_header + opening)])
    expect result.stdout.contains("Stockpile: 4.000 + 0.000 added - 0.000 reclaimed = {balance}\n")
  })
}

test "the opening stock needs --reclaim, and is read as strictly as the blocks" with scenarios {
  with_tool(() => {
    expect run_command("plan b.csv p.csv --opening o.csv")
      == refused("--opening needs --reclaim (see --help)")

    expect run_with(plan_with_every_file, [("o.csv", "")]) == refused("o.csv is empty")
    expect run_with(plan_with_every_file, [("o.csv", block_header)])
      == refused("o.csv has no blocks")
    marked = "{block_header}1,400000,30,1.55,20,36,18,3\n1,400000,30,-99,20,36,18,3\n"
    expect run_with(plan_with_every_file, [("o.csv", marked)])
      == refused("o.csv, line 3: ni is \"-99\", but must be from 0 to 100, with up to 4 decimals")
    expect run_command("plan b.csv p.csv --reclaim --opening x")
      == refused("\"x\": no such file or folder")

    piped = run_command("plan b.csv p.csv --reclaim --opening -", input: four_blocks)
    expect piped.exit_code == 2 and piped.stdout == "" and piped.stderr.contains("--opening")
  })
}

test "curves has no --reclaim" with scenarios {
  with_tool(() => {
    expect run_command("curves b.csv --reclaim") == refused("unknown option --reclaim (see --help)")
  })
}
