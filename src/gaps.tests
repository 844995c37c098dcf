import server/scenarios { CommandResult }
import ./fixtures { Few, Sample }
import ./main { block_header, eight_blocks, run_with, with_tool }

test "a plan warns of a level that the export lost, and keeps its cutoff" with scenarios {
  expected = """
    Ore, stockpile and waste are in wet tonnes. Stockpile has at least 1% Ni.

    Q1 (levels 120 to 110, 8408.455 t): cutoff 0.80% Ni
    cutoff %     ore t  stockpile t  waste t  dry ore t    Ni t  H2O %   Ni %   Fe %  SiO2 %  MgO %  Al2O3 %  SiO2/MgO
        0.80  8408.455        0.000    0.000   5382.677  79.887  35.98  1.484  32.60   22.83  10.52     6.00      2.17

    Warning: periods name levels with no blocks: 110

    """
  with_tool(() => {
    expect run_with("plan b.csv p.csv", [
      ("b.csv", eight_blocks),
      ("p.csv", "period,from_level,to_level,max_dry_t\nQ1,120,110,6000\n"),
    ]) == CommandResult { stdout: expected }
  })
}

test "a weightless block gives a level blocks, and opening stock doesn't" with scenarios {
  ground = """
    level,wet_kg,moisture,ni,fe,sio2,mgo,al2o3
    40,700000,30,1.9,18,38,20,2
    30,1000000,30,2,18,38,20,2
    25,0,30,1.3,20,36,18,3
    10,500000,20,1.6,20,36,18,3

    """
  periods = """
    period,from_level,to_level,min_wet_t
    Q1,-2.50,12.5,500
    Q2,30,25,1000
    Q3,20,20,400
    Q4,,,100

    """
  opening = "{block_header}20,400000,30,1.55,20,36,18,3\n"
  expected = """
    Ore, stockpile and waste are in wet tonnes. Stockpile has at least 1% Ni.

    Q1 (levels 12.5 to -2.5, 500.000 t): cutoff 1.20% Ni
    cutoff %    ore t  stockpile t  waste t  dry ore t   Ni t  H2O %   Ni %   Fe %  SiO2 %  MgO %  Al2O3 %  SiO2/MgO
        1.20  500.000        0.000    0.000    400.000  6.400  20.00  1.600  20.00   36.00  18.00     3.00      2.00
    Stockpile: 400.000 + 0.000 added - 0.000 reclaimed = 400.000 t at 1.550% Ni

    Q2 (levels 30 to 25, 1000.000 t): cutoff 1.20% Ni
    cutoff %     ore t  stockpile t  waste t  dry ore t    Ni t  H2O %   Ni %   Fe %  SiO2 %  MgO %  Al2O3 %  SiO2/MgO
        1.20  1000.000        0.000    0.000    700.000  14.000  30.00  2.000  18.00   38.00  20.00     2.00      1.90
    Stockpile: 400.000 + 0.000 added - 0.000 reclaimed = 400.000 t at 1.550% Ni

    Q3 (level 20, 0.000 t): cutoff 1.20% Ni
    cutoff %  ore t  stockpile t  waste t  dry ore t   Ni t  H2O %  Ni %  Fe %  SiO2 %  MgO %  Al2O3 %  SiO2/MgO
        1.20  0.000        0.000    0.000      0.000  0.000      -     -     -       -      -        -         -
    Reclaim opening level 20 from 1.50% Ni: 400.000 t
     feed t  dry feed t   Ni t  H2O %   Ni %   Fe %  SiO2 %  MgO %  Al2O3 %  SiO2/MgO
    400.000     280.000  4.340  30.00  1.550  20.00   36.00  18.00     3.00      2.00
    Stockpile: 400.000 + 0.000 added - 400.000 reclaimed = 0.000 t

    Q4 (no mining): NO WORKABLE CUTOFF
    cutoff %  lots  why not
           -     0  no ore
    Stockpile: 0.000 + 0.000 added - 0.000 reclaimed = 0.000 t

    Levels in no period (700.000 t): 40

    Warning: periods name levels with no blocks: 20, 12.5, -2.5

    """
  with_tool(() => {
    expect run_with("plan b.csv p.csv --reclaim --opening o.csv --cutoffs 1.2,1.5", [
      ("b.csv", ground),
      ("p.csv", periods),
      ("o.csv", opening),
    ]) == CommandResult { exit_code: 1, stdout: expected }
  })
}

test "a plan warns of just those named levels that have no blocks" (
  first: Sample,
  others: List<Sample>,
  ends: List<(Few, Few)>,
  stock: Sample,
  is_reclaiming: Bool,
) with scenarios {
  samples = [first] + others.first_items(3)
  var periods = "period,from_level,to_level\n", ranges = List<(Few, Few)>()
  for (from, to) in ends + [(stock.level, stock.level)] {
    if ranges.any(((low, high)) => low <= max(from, to) and min(from, to) <= high) { continue }
    ranges.push((min(from, to), max(from, to)))
    periods.add("P,{from},{to}.0\n")
  }

  missing = [4, 3, 2, 1, 0].filter(
    level => ranges.any(((low, high)) => level == low or level == high)
      and samples.all(sample => sample.level != level)
  )
  listed = missing.map(level => "{level}").join(", ")
  with_tool(() => {
    options = if is_reclaiming { "--cutoffs 1 --reclaim --opening o.csv" } else { "--cutoffs 1" }
    output = run_with("plan b.csv p.csv {options}", [
      ("b.csv", block_header + samples.map(sample => sample.line()).join("")),
      ("p.csv", if is_reclaiming { "{periods}Rest,,\n" } else { periods }),
      ("o.csv", block_header + stock.line()),
    ]).stdout
    expect output.starts_with("Ore, ")
    expect output.cut_text("\n\nWarning: ").1
      == if missing.is_empty() { none } else { "periods name levels with no blocks: {listed}\n" }
  })
}
