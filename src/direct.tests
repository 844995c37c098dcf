// Plans without --reclaim, as they're printed.
import server/scenarios { CommandResult }
import ./curve { Thresholds }
import ./fixtures { Few, Sample }
import ./main { block_header, run_with, with_tool }
import ./plain { plain_points, plain_totals }
import ./printed { in_tonnes, masses_in, masses_of, sections }

test "plan recommends a cutoff for a period, and names the levels that are left" with scenarios {
  expected = """
    Ore, stockpile and waste are in wet tonnes. Stockpile has at least 1% Ni.

    Q1 (levels 9 to 0, 300.000 t): cutoff 1.60% Ni
    cutoff %    ore t  stockpile t  waste t  dry ore t   Ni t  H2O %   Ni %   Fe %  SiO2 %  MgO %  Al2O3 %  SiO2/MgO
        1.60  100.000      200.000    0.000     80.000  1.600  20.00  2.000  12.00   40.00  24.00     1.00      1.67

    Levels in no period (150.001 t): 10

    Warning: periods name levels with no blocks: 9, 0

    """
  with_tool(() => {
    expect run_with("plan b.csv p.csv", [
      ("p.csv", "period,from_level,to_level,min_ni,min_dry_t\nQ1,0,9,1.7,80\n"),
    ]) == CommandResult { stdout: expected }
  })
}

test "a period with no workable cutoff is reported, and the others are still planned"
    with scenarios {
  periods = """
    period,from_level,to_level,min_ni,max_fe,min_dry_t
    Q1,5,5,1.682,15.81,100
    Q2,10,10,,,
    Q3,-5,0,,,
    """
  expected = """
    Ore, stockpile and waste are in wet tonnes. Stockpile has at least 1% Ni.

    Q1 (level 5, 300.000 t): NO WORKABLE CUTOFF
    cutoff %  why not
        1.00  ni 1.681 < 1.682; fe 15.82 > 15.81
        2.00  dry_t 80.000 < 100
        3.00  no ore

    Q2 (level 10, 150.001 t): cutoff 1.00% Ni
    cutoff %    ore t  stockpile t  waste t  dry ore t   Ni t  H2O %   Ni %   Fe %  SiO2 %  MgO %  Al2O3 %  SiO2/MgO
        1.00  100.000        0.000   50.001     60.000  0.720  40.00  1.200  45.00    8.00   2.00     9.00      4.00

    Q3 (levels 0 to -5, 0.000 t): NO WORKABLE CUTOFF
    cutoff %  why not
        1.00  no ore
        2.00  no ore
        3.00  no ore

    Warning: periods name levels with no blocks: 0, -5

    """
  with_tool(() => {
    expect run_with("plan b.csv p.csv --cutoffs 1:3:1", [("p.csv", periods)])
      == CommandResult { exit_code: 1, stdout: expected }
  })
}

test "ore with no MgO is reported as having no ratio" with scenarios {
  with_tool(() => {
    result = run_with(
      "plan - p.csv --cutoffs 1",
      [("p.csv", "period,from_level,to_level,max_sio2_mgo\nQ1,5,5,2\n")],
      input: "{block_header}5,1000,30,1.5,18,36,0,3\n",
    )
    expect result.exit_code == 1 and result.stdout.ends_with("1.00  sio2_mgo has no value\n")
  })
}

test "a value at its limit meets it, and a near miss is rounded away from the limit"
    with scenarios {
  ground = """
    level,wet_kg,moisture,ni,fe,sio2,mgo,al2o3
    20,1000000,0,1.7,20,36,18,3
    20,1000,0,1.6,21,36,18,3
    10,2000000,25,1.7,20,36,18,3
    10,1000000,25,1.3,44,9,3,9

    """
  periods = """
    period,from_level,to_level,min_ni,max_fe,min_dry_t,max_moisture
    Q1,20,20,1.7,20,1000.5,
    Q2,10,10,1.7,20,1500,25

    """
  expected = """
    Ore, stockpile and waste are in wet tonnes. Stockpile has at least 1% Ni.

    Q1 (level 20, 1001.000 t): NO WORKABLE CUTOFF
    cutoff %  why not
        1.20  ni 1.699 < 1.7; fe 20.01 > 20
        1.70  dry_t 1000.000 < 1000.5
        2.20  no ore

    Q2 (level 10, 3000.000 t): cutoff 1.70% Ni
    cutoff %     ore t  stockpile t  waste t  dry ore t    Ni t  H2O %   Ni %   Fe %  SiO2 %  MgO %  Al2O3 %  SiO2/MgO
        1.70  2000.000     1000.000    0.000   1500.000  25.500  25.00  1.700  20.00   36.00  18.00     3.00      2.00

    """
  with_tool(() => {
    expect run_with("plan b.csv p.csv --cutoffs 1.2:2.4:0.5", [
      ("b.csv", ground),
      ("p.csv", periods),
    ]) == CommandResult { exit_code: 1, stdout: expected }
  })
}

test "a ratio with no value breaks only a limit on it, and limits may contradict each other"
    with scenarios {
  ground = """
    level,wet_kg,moisture,ni,fe,sio2,mgo,al2o3
    30,1000000,30,1.8,45,8,0,9
    20,1000000,30,1.8,18,38,20,2
    10,1000000,30,1.8,45,8,0,9

    """
  periods = """
    period,from_level,to_level,max_sio2_mgo,min_wet_t,max_wet_t
    Q1,30,30,2,,
    Q2,20,20,1.9,1200,800
    Q3,10,10,,,

    """
  expected = """
    Ore, stockpile and waste are in wet tonnes. Stockpile has at least 1% Ni.

    Q1 (level 30, 1000.000 t): NO WORKABLE CUTOFF
    cutoff %  why not
        1.50  sio2_mgo has no value

    Q2 (level 20, 1000.000 t): NO WORKABLE CUTOFF
    cutoff %  why not
        1.50  wet_t 1000.000 < 1200; wet_t 1000.000 > 800

    Q3 (level 10, 1000.000 t): cutoff 1.50% Ni
    cutoff %     ore t  stockpile t  waste t  dry ore t    Ni t  H2O %   Ni %   Fe %  SiO2 %  MgO %  Al2O3 %  SiO2/MgO
        1.50  1000.000        0.000    0.000    700.000  12.600  30.00  1.800  45.00    8.00   0.00     9.00         -

    """
  with_tool(() => {
    expect run_with("plan b.csv p.csv --cutoffs 1.5", [("b.csv", ground), ("p.csv", periods)])
      == CommandResult { exit_code: 1, stdout: expected }
  })
}

data Demand { min_ni: Few, max_wet_t: Few? }

fn Demand.is_met_at(self, point: Point) -> Bool {
  point.ore.dry_mg > 0
    and point.ore.contents_ng[0] >= point.ore.dry_mg * @min_ni * 10_000
    and (@max_wet_t is none or (@max_wet_t is some(most) and point.ore.wet_kg <= most * 1000))
}

test "each period is printed with the plain version's cutoff" (
  first: Sample,
  others: List<Sample>,
  early: Demand,
  late: Demand,
) with scenarios {
  samples = [first] + others
  thresholds = Thresholds { cutoffs: [1, 2, 3], stockpile: 2 }
  periods = [("A", 3, 4, early), ("B", 0, 1, late)]
  with_tool(() => {
    var schedule = "period,from_level,to_level,min_ni,max_wet_t\n"
    for (name, bottom, top, demand) in periods {
      most = if demand.max_wet_t is some(tonnes) { "{tonnes}" } else { "" }
      schedule.add("{name},{bottom},{top},{demand.min_ni},{most}\n")
    }

    result = run_with(
      "plan - p.csv --cutoffs 1:3:1 --stockpile 2",
      [("p.csv", schedule)],
      input: block_header + samples.map(sample => sample.line()).join(""),
    )
    printed = sections(result.stdout)

    var exit_code = 0
    for i, (name, bottom, top, demand) in periods {
      mined = samples.filter(sample => bottom <= sample.level <= top).map(sample => sample.block())
      title = "{name} (levels {top} to {bottom}, {in_tonnes(plain_totals(mined).wet_kg)} t)"
      if plain_points(mined, thresholds).first_where(point => demand.is_met_at(point))
          is some(point) {
        expect printed[i][0] == "{title}: cutoff {point.cutoff.units / 10_000}.00% Ni"
        expect printed[i][2..].map(row => masses_in(row)) == [masses_of(point)]
      } else {
        expect printed[i][0] == "{title}: NO WORKABLE CUTOFF"
        expect printed[i].size == 2 + thresholds.cutoffs.size
        exit_code = 1
      }
    }

    left = samples.filter(sample => sample.level == 2).map(sample => sample.block())
    left_line = "Levels in no period ({in_tonnes(plain_totals(left).wet_kg)} t): 2"
    missing = [4, 3, 1, 0].filter(level => samples.all(sample => sample.level != level))
    listed = missing.map(level => "{level}").join(", ")
    var ending = List<List<Text>>()
    if not left.is_empty() { ending.push([left_line]) }
    if not missing.is_empty() {
      ending.push(["Warning: periods name levels with no blocks: {listed}"])
    }

    expect printed[periods.size..] == ending
    expect result.exit_code == exit_code
  })
}
