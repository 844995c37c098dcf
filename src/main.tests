// These tests run the real main on a simulated machine.
import sim
import tasks
import server/scenarios { CommandResult, run_command, start_command, write_file }
import ./curve { Point }
import ./fixtures { Few, Sample }
import ./plain { plain_points, plain_totals }
import ./printed { in_tonnes, masses_in, masses_of, sections }

pub const block_header = "level,wet_kg,moisture,ni,fe,sio2,mgo,al2o3\n"

pub const four_blocks = """
  level,wet_kg,moisture,ni,fe,sio2,mgo,al2o3
  10,100000,40,1.2,45,8,2,9
  5,100000,20,2,12,40,24,1
  10,50001,35,0.7,48,4,1,12
  5,200000,30,1.5,18,36,20,3

  """

// Levels 120 and 115 of examples/blocks.csv.
pub const eight_blocks = """
  level,rock,wet_kg,moisture,ni,fe,sio2,mgo,al2o3
  120,LIM,1010400,38.2,0.82,47.1,5.2,1.1,11.4
  120,LIM,1032750,37.5,1.08,45.3,7.9,1.8,9.6
  120,LIM,998210,39.0,1.27,42.8,11.4,3.2,8.1
  120,LIM,1021330,36.4,1.46,35.6,19.7,6.5,6.3
  115,LIM,1040120,36.1,1.31,38.9,15.2,4.8,7.2
  115,SAP,1102480,33.8,1.58,22.4,36.5,17.9,3.1
  115,SAP,1087960,34.6,1.94,18.7,39.1,21.3,2.2
  115,SAP,1115205,32.9,2.21,16.2,40.4,23.0,1.8

  """

pub const one_period = "period,from_level,to_level\nQ1,5,5\n"

pub const plan_with_every_file = "plan b.csv p.csv --reclaim --opening o.csv --cutoffs 1"

// The machine starts with good blocks, periods and opening stock.
pub fn with_tool(scene: fn()) {
  scenarios.run(
    main,
    autostart: false,
    files: [("b.csv", four_blocks), ("p.csv", one_period), ("o.csv", four_blocks)],
    scene,
  )
}

// Saves these files first. The others stay as they are.
pub fn run_with(command: Str, files: [(Str, [u8])], input: [u8] = []) -> CommandResult {
  for (name, contents) in files { write_file(name, contents) }
  run_command(command, input)
}

pub fn refused(message: Str) -> CommandResult {
  CommandResult { exit_code: 2, stderr: "cutoff: {message}\n" }
}

test "plan recommends a cutoff for a period, and names the levels that are left" with scenarios {
  expected = """
    Ore, stockpile and waste are in wet tonnes. Stockpile has at least 1% Ni.

    Q1 (levels 9 to 0, 300.000 t): cutoff 1.60% Ni
    cutoff %    ore t  stockpile t  waste t  dry ore t   Ni t  H2O %   Ni %   Fe %  SiO2 %  MgO %  Al2O3 %  SiO2/MgO
        1.60  100.000      200.000    0.000     80.000  1.600  20.00  2.000  12.00   40.00  24.00     1.00      1.67

    Levels in no period (150.001 t): 10

    Warning: periods name levels with no blocks: 9, 0

    """
  with_tool(() => {
    expect run_with("plan b.csv p.csv", [
      ("p.csv", "period,from_level,to_level,min_ni,min_dry_t\nQ1,0,9,1.7,80\n"),
    ]) == CommandResult { stdout: expected }
  })
}

test "a period with no workable cutoff is reported, and the others are still planned"
    with scenarios {
  periods = """
    period,from_level,to_level,min_ni,max_fe,min_dry_t
    Q1,5,5,1.682,15.81,100
    Q2,10,10,,,
    Q3,-5,0,,,
    """
  expected = """
    Ore, stockpile and waste are in wet tonnes. Stockpile has at least 1% Ni.

    Q1 (level 5, 300.000 t): NO WORKABLE CUTOFF
    cutoff %  why not
        1.00  ni 1.681 < 1.682; fe 15.82 > 15.81
        2.00  dry_t 80.000 < 100
        3.00  no ore

    Q2 (level 10, 150.001 t): cutoff 1.00% Ni
    cutoff %    ore t  stockpile t  waste t  dry ore t   Ni t  H2O %   Ni %   Fe %  SiO2 %  MgO %  Al2O3 %  SiO2/MgO
        1.00  100.000        0.000   50.001     60.000  0.720  40.00  1.200  45.00    8.00   2.00     9.00      4.00

    Q3 (levels 0 to -5, 0.000 t): NO WORKABLE CUTOFF
    cutoff %  why not
        1.00  no ore
        2.00  no ore
        3.00  no ore

    Warning: periods name levels with no blocks: 0, -5

    """
  with_tool(() => {
    expect run_with("plan b.csv p.csv --cutoffs 1:3:1", [("p.csv", periods)])
      == CommandResult { exit_code: 1, stdout: expected }
  })
}

test "bad periods stop the run before anything is printed" with scenarios {
  with_tool(() => {
    expect run_with("plan b.csv p.csv", [("p.csv", "")]) == refused("p.csv is empty")
    expect run_with("plan b.csv p.csv", [("p.csv", "period,from_level,to_level\n")])
      == refused("p.csv has no periods")
    expect run_with("plan b.csv p.csv", [
      ("p.csv", "period,from_level,to_level\nQ1,10,5\nQ2,5,0\n"),
    ]) == refused("p.csv, line 3: Q2 shares a level with Q1")
  })
}

test "bad blocks stop the run before anything is printed" with scenarios {
  with_tool(() => {
    expect run_command("curves x") == refused("\"x\": no such file or folder")
    expect run_command("curves -") == refused("standard input is empty")
    expect run_command("curves -", input: block_header) == refused("standard input has no blocks")
    expect run_command("curves -", input: "level\n1\n")
      == refused("standard input, line 1: there's no column named wet_kg")
    expect run_command("curves -", input: "{four_blocks}5,1000,3")
      == refused("standard input, line 6: the header has 8 cells, but this line has 3")
  })
}

test "so does a bad option" with scenarios {
  with_tool(() => {
    result = run_command("curves b.csv {each("--cutoffs 2:1:0.1", "--stockpile 101")}")
    expect result.exit_code == 2 and result.stdout == ""
  })
}

test "a reader that goes away ends the tool with 141" with scenarios {
  with_tool(() => {
    process = start_command("curves b.csv")
    process.close_output()
    expect process.wait_for_exit(1m) == 141
  })
}

test "ore with no MgO is reported as having no ratio" with scenarios {
  with_tool(() => {
    result = run_with(
      "plan - p.csv --cutoffs 1",
      [("p.csv", "period,from_level,to_level,max_sio2_mgo\nQ1,5,5,2\n")],
      input: "{block_header}5,1000,30,1.5,18,36,0,3\n",
    )
    expect result.exit_code == 1 and result.stdout.ends_with("1.00  sio2_mgo has no value\n")
  })
}

data Demand { min_ni: Few, max_wet_t: Few? }

fn Demand.is_met_at(self, point: Point) -> Bool {
  point.ore.dry_mg > 0
    and point.ore.contents_ng[0] >= point.ore.dry_mg * @min_ni * 10_000
    and (@max_wet_t is none or (@max_wet_t is some(most) and point.ore.wet_kg <= most * 1000))
}

test "each period is printed with the plain version's cutoff" (
  first: Sample,
  others: List<Sample>,
  early: Demand,
  late: Demand,
) with scenarios {
  samples = [first] + others
  grades = Grades { cutoffs: [1, 2, 3], stockpile: 2 }
  periods = [("A", 3, 4, early), ("B", 0, 1, late)]
  with_tool(() => {
    var schedule = "period,from_level,to_level,min_ni,max_wet_t\n"
    for (name, bottom, top, demand) in periods {
      most = if demand.max_wet_t is some(tonnes) { "{tonnes}" } else { "" }
      schedule.add("{name},{bottom},{top},{demand.min_ni},{most}\n")
    }

    result = run_with(
      "plan - p.csv --cutoffs 1:3:1 --stockpile 2",
      [("p.csv", schedule)],
      input: block_header + samples.map(sample => sample.line()).join(""),
    )
    printed = sections(result.stdout)

    var exit_code = 0
    for i, (name, bottom, top, demand) in periods {
      mined = samples.filter(sample => bottom <= sample.level <= top).map(sample => sample.block())
      title = "{name} (levels {top} to {bottom}, {in_tonnes(plain_totals(mined).wet_kg)} t)"
      if plain_points(mined, grades).first_where(point => demand.is_met_at(point)) is some(point) {
        expect printed[i][0] == "{title}: cutoff {point.cutoff.units / 10_000}.00% Ni"
        expect printed[i][2..].map(row => masses_in(row)) == [masses_of(point)]
      } else {
        expect printed[i][0] == "{title}: NO WORKABLE CUTOFF"
        expect printed[i].size == 2 + grades.cutoffs.size
        exit_code = 1
      }
    }

    left = samples.filter(sample => sample.level == 2).map(sample => sample.block())
    left_line = "Levels in no period ({in_tonnes(plain_totals(left).wet_kg)} t): 2"
    missing = [4, 3, 1, 0].filter(level => samples.all(sample => sample.level != level))
    listed = missing.map(level => "{level}").join(", ")
    var ending = List<List<Text>>()
    if not left.is_empty() { ending.push([left_line]) }
    if not missing.is_empty() {
      ending.push(["Warning: periods name levels with no blocks: {listed}"])
    }

    expect printed[periods.size..] == ending
    expect result.exit_code == exit_code
  })
}

// Blank lines set the two rows so far apart that they take separate reads.
fn far_apart(heading: Str, first: Str, second: Str) -> Text {
  "{heading}{first}\n{"{" ".repeat(99)}\n".repeat(50)}{second}\n"
}

fn two_blocks(wet_kg: Int) -> Text {
  far_apart(block_header, "1,{wet_kg},0,1,1,1,1,1", "2,{wet_kg},0,1,1,1,1,1")
}

// Saves `text` over a file just before the command's nth file operation. Returns none if it has
// fewer.
fn run_and_save(command: Str, n: Int, name: Str, text: Str) -> CommandResult? {
  (result, saved) = sim.pause_at_file_operation(
    n,
    1m,
    () => run_command(command),
    _ => {
      _ = tasks.sleep(1s)
      write_file(name, text)
    },
  )

  if saved is none { none } else { result }
}

test "blocks that are saved over during a run aren't mixed with the old ones" with scenarios {
  with_tool(() => {
    write_file("b.csv", two_blocks(1000))
    result = run_and_save("curves b.csv", each(1..=12), "b.csv", two_blocks(2000)) else return
    expect not result.stdout.contains("Whole pit: 3.000 t")
    expect result.exit_code == 0 or result == refused("\"b.csv\": it has changed since it was read")
  })
}

fn two_periods(max_wet_t: Int) -> Text {
  far_apart("period,from_level,to_level,max_wet_t\n", "A,1,1,{max_wet_t}", "B,2,2,{max_wet_t}")
}

test "whenever either file is saved over, a plan is of one whole version or is refused"
    with scenarios {
  set_time_limit(120s)

  // The new version is shorter, as long, longer, or the old one with another row.
  (name, text) = each(
    ("b.csv", two_blocks(200)),
    ("b.csv", two_blocks(20_000)),
    ("b.csv", two_blocks(2_000_000)),
    ("b.csv", two_blocks(50_000) + "3,1,0,1,1,1,1,1\n"),
    ("p.csv", two_periods(2)),
    ("p.csv", two_periods(90)),
    ("p.csv", two_periods(9000)),
    ("p.csv", two_periods(10) + "C,3,3,1\n"),
  )
  most_operations = 20
  n = each(1..=most_operations)
  command = "plan b.csv p.csv --cutoffs 1"
  with_tool(() => {
    earlier = run_with(command, [("b.csv", two_blocks(50_000)), ("p.csv", two_periods(10))])
    during = run_and_save(command, n, name, text) else return
    later = run_command(command)
    expect n < most_operations and earlier != later

    if during.exit_code == 2 {
      expect during.stdout == "" and during.stderr.contains(name)
    } else {
      expect during == earlier or during == later
    }
  })
}

// The next tests are about --reclaim.
test "a period that's short of tonnes reclaims what an earlier one stockpiled" with scenarios {
  ground = """
    level,wet_kg,moisture,ni,fe,sio2,mgo,al2o3
    30,2000000,30,2,18,38,20,2
    30,1000000,40,1.6,24,32,16,3
    30,1000000,30,1.2,30,24,12,5
    30,500000,20,0.5,8,41,36,1
    20,1000000,30,2.1,16,40,22,2
    20,500000,30,1.1,12,42,28,1

    """
  periods = """
    period,from_level,to_level,min_dry_t,max_dry_t,min_ni
    Q1,30,30,1200,1500,1.8
    Q2,20,20,1200,1500,1.8

    """
  expected = """
    Ore, stockpile and waste are in wet tonnes. Stockpile has at least 1% Ni.

    Q1 (level 30, 4500.000 t): cutoff 1.80% Ni
    cutoff %     ore t  stockpile t  waste t  dry ore t    Ni t  H2O %   Ni %   Fe %  SiO2 %  MgO %  Al2O3 %  SiO2/MgO
        1.80  2000.000     2000.000  500.000   1400.000  28.000  30.00  2.000  18.00   38.00  20.00     2.00      1.90
    Stockpile: 0.000 + 2000.000 added - 0.000 reclaimed = 2000.000 t at 1.385% Ni

    Q2 (level 20, 1500.000 t): cutoff 1.20% Ni
    cutoff %     ore t  stockpile t  waste t  dry ore t    Ni t  H2O %   Ni %   Fe %  SiO2 %  MgO %  Al2O3 %  SiO2/MgO
        1.20  1000.000      500.000    0.000    700.000  14.700  30.00  2.100  16.00   40.00  22.00     2.00      1.82
    Reclaim Q1 level 30 from 1.50% Ni: 1000.000 t
      feed t  dry feed t    Ni t  H2O %   Ni %   Fe %  SiO2 %  MgO %  Al2O3 %  SiO2/MgO
    2000.000    1300.000  24.300  35.00  1.869  19.69   36.31  19.23     2.46      1.89
    Stockpile: 2000.000 + 500.000 added - 1000.000 reclaimed = 1500.000 t at 1.167% Ni

    """
  with_tool(() => {
    expect run_with("plan b.csv p.csv --reclaim --cutoffs 1.2,1.5,1.8", [
      ("b.csv", ground),
      ("p.csv", periods),
    ]) == CommandResult { stdout: expected }
  })
}

test "an unworkable period says how many lots it tried, and leaves the stockpile alone"
    with scenarios {
  ground = """
    level,wet_kg,moisture,ni,fe,sio2,mgo,al2o3
    30,1000000,20,2,18,38,20,2
    30,500000,20,1.7,45,8,2,9
    30,500000,20,1.4,15,40,24,2
    20,500000,20,2,18,38,20,2
    20,250000,20,1.3,18,38,20,2
    10,500000,20,2,18,38,20,2
    5,700000,20,1.9,18,38,20,2

    """
  periods = """
    period,from_level,to_level,min_dry_t,max_fe
    Q1,30,30,800,20
    Q2,20,20,800,22
    Q3,10,10,800,32

    """
  expected = """
    Ore, stockpile and waste are in wet tonnes. Stockpile has at least 1.125% Ni.

    Q1 (level 30, 2000.000 t): cutoff 1.80% Ni
    cutoff %     ore t  stockpile t  waste t  dry ore t    Ni t  H2O %   Ni %   Fe %  SiO2 %  MgO %  Al2O3 %  SiO2/MgO
        1.80  1000.000     1000.000    0.000    800.000  16.000  20.00  2.000  18.00   38.00  20.00     2.00      1.90
    Stockpile: 0.000 + 1000.000 added - 0.000 reclaimed = 1000.000 t at 1.550% Ni

    Q2 (level 20, 750.000 t): NO WORKABLE CUTOFF
    cutoff %  lots  why not
        1.25     1  fe 28.80 > 22
        1.50     1  fe 31.50 > 22
        1.80     1  fe 31.50 > 22
    Stockpile: 1000.000 + 0.000 added - 0.000 reclaimed = 1000.000 t at 1.550% Ni

    Q3 (level 10, 500.000 t): cutoff 1.25% Ni
    cutoff %    ore t  stockpile t  waste t  dry ore t   Ni t  H2O %   Ni %   Fe %  SiO2 %  MgO %  Al2O3 %  SiO2/MgO
        1.25  500.000        0.000    0.000    400.000  8.000  20.00  2.000  18.00   38.00  20.00     2.00      1.90
    Reclaim Q1 level 30 from 1.50% Ni: 500.000 t
      feed t  dry feed t    Ni t  H2O %   Ni %   Fe %  SiO2 %  MgO %  Al2O3 %  SiO2/MgO
    1000.000     800.000  14.800  20.00  1.850  31.50   23.00  11.00     5.50      2.09
    Stockpile: 1000.000 + 0.000 added - 500.000 reclaimed = 500.000 t at 1.400% Ni

    Levels in no period (700.000 t): 5

    """
  with_tool(() => {
    expect run_with("plan b.csv p.csv --reclaim --cutoffs 1.25,1.5,1.8 --stockpile 1.125", [
      ("b.csv", ground),
      ("p.csv", periods),
    ]) == CommandResult { exit_code: 1, stdout: expected }
  })
}

test "curves has no --reclaim" with scenarios {
  with_tool(() => {
    expect run_command("curves b.csv --reclaim") == refused("unknown option --reclaim (see --help)")
  })
}

test "the opening stock is reclaimed by level within a band, and weighted by dry mass"
    with scenarios {
  ground = """
    level,wet_kg,moisture,ni,fe,sio2,mgo,al2o3
    10,1000000,50,2,20,36,18,3
    10,500000,0,1.2,20,36,18,3
    5,1000000,50,2,20,36,18,3

    """
  periods = """
    period,from_level,to_level,min_dry_t,min_ni
    Q1,10,10,1000,1.8
    Q2,5,5,,

    """
  opening = """
    level,wet_kg,moisture,ni,fe,sio2,mgo,al2o3
    2,625000,20,1.6,20,36,18,3
    1,8000000,0,1.899,20,36,18,3

    """
  expected = """
    Ore, stockpile and waste are in wet tonnes. Stockpile has at least 1% Ni.

    Q1 (level 10, 1500.000 t): cutoff 1.40% Ni
    cutoff %     ore t  stockpile t  waste t  dry ore t    Ni t  H2O %   Ni %   Fe %  SiO2 %  MgO %  Al2O3 %  SiO2/MgO
        1.40  1000.000      500.000    0.000    500.000  10.000  50.00  2.000  20.00   36.00  18.00     3.00      2.00
    Reclaim opening level 2 from 1.40% Ni: 625.000 t
      feed t  dry feed t    Ni t  H2O %   Ni %   Fe %  SiO2 %  MgO %  Al2O3 %  SiO2/MgO
    1625.000    1000.000  18.000  38.46  1.800  20.00   36.00  18.00     3.00      2.00
    Stockpile: 8625.000 + 500.000 added - 625.000 reclaimed = 8500.000 t at 1.858% Ni

    Q2 (level 5, 1000.000 t): cutoff 1.10% Ni
    cutoff %     ore t  stockpile t  waste t  dry ore t    Ni t  H2O %   Ni %   Fe %  SiO2 %  MgO %  Al2O3 %  SiO2/MgO
        1.10  1000.000        0.000    0.000    500.000  10.000  50.00  2.000  20.00   36.00  18.00     3.00      2.00
    Stockpile: 8500.000 + 0.000 added - 0.000 reclaimed = 8500.000 t at 1.858% Ni

    """
  with_tool(() => {
    expect run_with("plan b.csv p.csv --reclaim --cutoffs 1.1,1.4,1.9 --opening o.csv", [
      ("b.csv", ground),
      ("p.csv", periods),
      ("o.csv", opening),
    ]) == CommandResult { stdout: expected }
  })
}

test "opening stock of any grade is kept, and a stockpile with no dry mass has no grade"
    with scenarios {
  (opening, balance) = each(
    ("1,1000,0,0,0,0,0,0\n1,3000,0,100,0,0,0,0", "4.000 t at 75.000% Ni"),
    ("1,4000,100,2,0,0,0,0", "4.000 t"),
  )
  with_tool(() => {
    result =
      run_with("plan b.csv p.csv --reclaim --opening o.csv", [("o.csv", block_header + opening)])
    expect result.stdout.contains("Stockpile: 4.000 + 0.000 added - 0.000 reclaimed = {balance}\n")
  })
}

test "the opening stock needs --reclaim, and is read as strictly as the blocks" with scenarios {
  with_tool(() => {
    expect run_command("plan b.csv p.csv --opening o.csv")
      == refused("--opening needs --reclaim (see --help)")

    expect run_with(plan_with_every_file, [("o.csv", "")]) == refused("o.csv is empty")
    expect run_with(plan_with_every_file, [("o.csv", block_header)])
      == refused("o.csv has no blocks")
    marked = "{block_header}1,400000,30,1.55,20,36,18,3\n1,400000,30,-99,20,36,18,3\n"
    expect run_with(plan_with_every_file, [("o.csv", marked)])
      == refused("o.csv, line 3: ni is \"-99\", but must be from 0 to 100, with up to 4 decimals")
    expect run_command("plan b.csv p.csv --reclaim --opening x")
      == refused("\"x\": no such file or folder")

    piped = run_command("plan b.csv p.csv --reclaim --opening -", input: four_blocks)
    expect piped.exit_code == 2 and piped.stdout == "" and piped.stderr.contains("--opening")
  })
}

test "opening stock that's saved over during a run isn't mixed with the old" with scenarios {
  with_tool(() => {
    write_file("o.csv", two_blocks(1000))
    command = "plan b.csv p.csv --reclaim --opening o.csv"
    result = run_and_save(command, each(1..=20), "o.csv", two_blocks(2000)) else return
    expect result.stdout.contains("Stockpile: 2.000 +")
      or result.stdout.contains("Stockpile: 4.000 +")
      or result == refused("\"o.csv\": it has changed since it was read")
  })
}

test "a period that mines nothing lives on the stockpile, while that lasts" with scenarios {
  ground = """
    level,wet_kg,moisture,ni,fe,sio2,mgo,al2o3
    30,1000000,30,2,18,38,20,2
    30,100000,30,1.5,20,36,18,3
    25,200000,30,1.7999,20,36,18,3
    25,0,30,1.3,20,36,18,3
    25,50000,30,1,30,24,12,5
    25,70000,30,0.9999,30,24,12,5
    40,1000000,30,2,18,38,20,2
    40,300000,30,1.6,20,36,18,3

    """
  periods = """
    period,from_level,to_level,min_wet_t,max_wet_t
    Q1,25,30,1000,1000
    Q2,40,40,1000,1000
    Q3,,,1010,
    Q4,,,100,
    Q5,,,80,
    Q6,,,,

    """
  opening = """
    level,wet_kg,moisture,ni,fe,sio2,mgo,al2o3
    1,400000,30,1.55,20,36,18,3
    1,30000,30,0.6,40,10,4,8
    2,10000,30,2.5,15,40,22,1

    """
  expected = """
    Ore, stockpile and waste are in wet tonnes. Stockpile has at least 1% Ni.

    Q1 (levels 30 to 25, 1420.000 t): cutoff 1.80% Ni
    cutoff %     ore t  stockpile t  waste t  dry ore t    Ni t  H2O %   Ni %   Fe %  SiO2 %  MgO %  Al2O3 %  SiO2/MgO
        1.80  1000.000      350.000   70.000    700.000  14.000  30.00  2.000  18.00   38.00  20.00     2.00      1.90
    Stockpile: 440.000 + 350.000 added - 0.000 reclaimed = 790.000 t at 1.548% Ni

    Q2 (level 40, 1300.000 t): cutoff 1.80% Ni
    cutoff %     ore t  stockpile t  waste t  dry ore t    Ni t  H2O %   Ni %   Fe %  SiO2 %  MgO %  Al2O3 %  SiO2/MgO
        1.80  1000.000      300.000    0.000    700.000  14.000  30.00  2.000  18.00   38.00  20.00     2.00      1.90
    Stockpile: 790.000 + 300.000 added - 0.000 reclaimed = 1090.000 t at 1.562% Ni

    Q3 (no mining): stockpile only
    Reclaim opening level 2 from 1.80% Ni: 10.000 t
    Reclaim opening level 1 from 1.50% Ni: 400.000 t
    Reclaim Q1 level 30 from 1.50% Ni: 100.000 t
    Reclaim Q1 level 25 from 1.50% Ni: 200.000 t
    Reclaim Q2 level 40 from 1.50% Ni: 300.000 t
      feed t  dry feed t    Ni t  H2O %   Ni %   Fe %  SiO2 %  MgO %  Al2O3 %  SiO2/MgO
    1010.000     707.000  11.445  30.00  1.619  19.95   36.04  18.04     2.98      2.00
    Stockpile: 1090.000 + 0.000 added - 1010.000 reclaimed = 80.000 t at 0.850% Ni

    Q4 (no mining): NO WORKABLE CUTOFF
    cutoff %  lots  why not
           -     2  wet_t 80.000 < 100
    Stockpile: 80.000 + 0.000 added - 0.000 reclaimed = 80.000 t at 0.850% Ni

    Q5 (no mining): stockpile only
    Reclaim Q1 level 25 from 1.00% Ni: 50.000 t
    Reclaim opening level 1 from 0.00% Ni: 30.000 t
    feed t  dry feed t   Ni t  H2O %   Ni %   Fe %  SiO2 %  MgO %  Al2O3 %  SiO2/MgO
    80.000      56.000  0.476  30.00  0.850  33.75   18.75   9.00     6.13      2.08
    Stockpile: 80.000 + 0.000 added - 80.000 reclaimed = 0.000 t

    Q6 (no mining): NO WORKABLE CUTOFF
    cutoff %  lots  why not
           -     0  no ore
    Stockpile: 0.000 + 0.000 added - 0.000 reclaimed = 0.000 t

    """
  with_tool(() => {
    expect run_with("plan b.csv p.csv --reclaim --cutoffs 1.2,1.5,1.8 --opening o.csv", [
      ("b.csv", ground),
      ("p.csv", periods),
      ("o.csv", opening),
    ]) == CommandResult { exit_code: 1, stdout: expected }
  })
}

test "one empty level cell is bad input, and so are two without --reclaim" with scenarios {
  (options, row, column) =
    each(("--reclaim", "Q2,20,,1200", "to_level"), ("", "Q2,,,500", "from_level"))
  periods = "period,from_level,to_level,min_dry_t\nQ1,30,30,1200\n{row}\n"
  with_tool(() => {
    expect run_with("plan b.csv p.csv {options}", [("p.csv", periods)])
      == refused("p.csv, line 3: {column} is \"\", but must be a number with up to 4 decimals")
  })
}

test "a plan warns of a level that the export lost, and keeps its cutoff" with scenarios {
  expected = """
    Ore, stockpile and waste are in wet tonnes. Stockpile has at least 1% Ni.

    Q1 (levels 120 to 110, 8408.455 t): cutoff 0.80% Ni
    cutoff %     ore t  stockpile t  waste t  dry ore t    Ni t  H2O %   Ni %   Fe %  SiO2 %  MgO %  Al2O3 %  SiO2/MgO
        0.80  8408.455        0.000    0.000   5382.677  79.887  35.98  1.484  32.60   22.83  10.52     6.00      2.17

    Warning: periods name levels with no blocks: 110

    """
  with_tool(() => {
    expect run_with("plan b.csv p.csv", [
      ("b.csv", eight_blocks),
      ("p.csv", "period,from_level,to_level,max_dry_t\nQ1,120,110,6000\n"),
    ]) == CommandResult { stdout: expected }
  })
}

test "a weightless block gives a level blocks, and opening stock doesn't" with scenarios {
  ground = """
    level,wet_kg,moisture,ni,fe,sio2,mgo,al2o3
    40,700000,30,1.9,18,38,20,2
    30,1000000,30,2,18,38,20,2
    25,0,30,1.3,20,36,18,3
    10,500000,20,1.6,20,36,18,3

    """
  periods = """
    period,from_level,to_level,min_wet_t
    Q1,-2.50,12.5,500
    Q2,30,25,1000
    Q3,20,20,400
    Q4,,,100

    """
  opening = "{block_header}20,400000,30,1.55,20,36,18,3\n"
  expected = """
    Ore, stockpile and waste are in wet tonnes. Stockpile has at least 1% Ni.

    Q1 (levels 12.5 to -2.5, 500.000 t): cutoff 1.20% Ni
    cutoff %    ore t  stockpile t  waste t  dry ore t   Ni t  H2O %   Ni %   Fe %  SiO2 %  MgO %  Al2O3 %  SiO2/MgO
        1.20  500.000        0.000    0.000    400.000  6.400  20.00  1.600  20.00   36.00  18.00     3.00      2.00
    Stockpile: 400.000 + 0.000 added - 0.000 reclaimed = 400.000 t at 1.550% Ni

    Q2 (levels 30 to 25, 1000.000 t): cutoff 1.20% Ni
    cutoff %     ore t  stockpile t  waste t  dry ore t    Ni t  H2O %   Ni %   Fe %  SiO2 %  MgO %  Al2O3 %  SiO2/MgO
        1.20  1000.000        0.000    0.000    700.000  14.000  30.00  2.000  18.00   38.00  20.00     2.00      1.90
    Stockpile: 400.000 + 0.000 added - 0.000 reclaimed = 400.000 t at 1.550% Ni

    Q3 (level 20, 0.000 t): cutoff 1.20% Ni
    cutoff %  ore t  stockpile t  waste t  dry ore t   Ni t  H2O %  Ni %  Fe %  SiO2 %  MgO %  Al2O3 %  SiO2/MgO
        1.20  0.000        0.000    0.000      0.000  0.000      -     -     -       -      -        -         -
    Reclaim opening level 20 from 1.50% Ni: 400.000 t
     feed t  dry feed t   Ni t  H2O %   Ni %   Fe %  SiO2 %  MgO %  Al2O3 %  SiO2/MgO
    400.000     280.000  4.340  30.00  1.550  20.00   36.00  18.00     3.00      2.00
    Stockpile: 400.000 + 0.000 added - 400.000 reclaimed = 0.000 t

    Q4 (no mining): NO WORKABLE CUTOFF
    cutoff %  lots  why not
           -     0  no ore
    Stockpile: 0.000 + 0.000 added - 0.000 reclaimed = 0.000 t

    Levels in no period (700.000 t): 40

    Warning: periods name levels with no blocks: 20, 12.5, -2.5

    """
  with_tool(() => {
    expect run_with("plan b.csv p.csv --reclaim --opening o.csv --cutoffs 1.2,1.5", [
      ("b.csv", ground),
      ("p.csv", periods),
      ("o.csv", opening),
    ]) == CommandResult { exit_code: 1, stdout: expected }
  })
}

test "a plan warns of just those named levels that have no blocks" (
  first: Sample,
  others: List<Sample>,
  ends: List<(Few, Few)>,
  stock: Sample,
  is_reclaiming: Bool,
) with scenarios {
  samples = [first] + others.first_items(3)
  var periods = "period,from_level,to_level\n", ranges = List<(Few, Few)>()
  for (from, to) in ends + [(stock.level, stock.level)] {
    if ranges.any(((low, high)) => low <= max(from, to) and min(from, to) <= high) { continue }
    ranges.push((min(from, to), max(from, to)))
    periods.add("P,{from},{to}.0\n")
  }

  missing = [4, 3, 2, 1, 0].filter(
    level => ranges.any(((low, high)) => level == low or level == high)
      and samples.all(sample => sample.level != level)
  )
  listed = missing.map(level => "{level}").join(", ")
  with_tool(() => {
    options = if is_reclaiming { "--cutoffs 1 --reclaim --opening o.csv" } else { "--cutoffs 1" }
    output = run_with("plan b.csv p.csv {options}", [
      ("b.csv", block_header + samples.map(sample => sample.line()).join("")),
      ("p.csv", if is_reclaiming { "{periods}Rest,,\n" } else { periods }),
      ("o.csv", block_header + stock.line()),
    ]).stdout
    expect output.starts_with("Ore, ")
    expect output.cut_text("\n\nWarning: ").1
      == if missing.is_empty() { none } else { "periods name levels with no blocks: {listed}\n" }
  })
}

// The next tests are about how much of a file a message shows.
test "a message shows only the start of a long cell" with scenarios {
  cell = "0.{"1234567890".repeat(20)}"
  shown = "\"0.12345678901234567890123456789012345678...\""
  with_tool(() => {
    expect run_with("curves b.csv", [
      ("b.csv", "{block_header}10,1000000,30,1.8,18,39,22,{cell}\n"),
    ])
      == refused(
        "b.csv, line 2: al2o3 is {shown}, but must be from 0 to 100, with up to 4 decimals"
      )
  })
}

// Returns a copy of the file for each of its cells, with a # in that cell's place.
fn with_each_cell_marked(text: Str) -> List<Text> {
  rows = text.lines().map(line => line.split(',').map(cell => copy cell))
  var copies = List<Text>()
  for at, row in rows {
    for column in 0..row.size {
      var marked = copy rows
      marked[at][column] = "#"
      copies.push(marked.map(cells => cells.join(",")).join("\n"))
    }
  }

  copies
}

test "whichever cell is long, a message has just its first 40 characters" with scenarios {
  set_time_limit(120s)
  (letter, count) = each(("z", 40), ("z", 41), ("é", 40), ("鉱", 500))
  shown = letter.repeat(40) + if count > 40 { "..." } else { "" }

  // The periods share a level, so that there's a message about their names too.
  (name, text) = each<(Str, Text)>(
    (each("b.csv", "o.csv"), "{block_header}1,1,1,1,1,1,1,1"),
    ("p.csv", "period,from_level,to_level,min_ni,min_dry_t\nA,1,1,1,1\nB,1,1,1,1"),
  )
  with_tool(() => {
    for marked in with_each_cell_marked(text) {
      short = run_with(plan_with_every_file, [(name, marked)])
      expect short.exit_code == 2
      expect run_with(plan_with_every_file, [(name, marked.replace("#", letter.repeat(count)))])
        == CommandResult { ..short, stderr: short.stderr.replace("#", shown) }
    }
  })
}

// The rest are about finding the header.
test "blank lines above the header are ignored, but counted" with scenarios {
  expected = """
    Ore, stockpile and waste are in wet tonnes. Stockpile has at least 1% Ni.

    Q1 (level 10, 2000.000 t): cutoff 1.50% Ni
    cutoff %     ore t  stockpile t  waste t  dry ore t    Ni t  H2O %   Ni %   Fe %  SiO2 %  MgO %  Al2O3 %  SiO2/MgO
        1.50  1000.000     1000.000    0.000    700.000  12.600  30.00  1.800  18.00   39.00  22.00     2.00      1.77

    """
  ground = "\n{block_header}10,1000000,30,1.8,18,39,22,2\n10,1000000,30,1.3,40,10,3,8\n"
  with_tool(() => {
    expect run_with(
      "plan - p.csv --cutoffs 1.2,1.5",
      [("p.csv", "\u{feff}\r\n  \r\nperiod,from_level,to_level,min_ni\r\nQ1,10,10,1.7\r\n")],
      input: ground,
    ) == CommandResult { stdout: expected }
    expect run_with("curves b.csv", [("b.csv", "\n{ground.replace("1.3", "-99")}")])
      == refused("b.csv, line 5: ni is \"-99\", but must be from 0 to 100, with up to 4 decimals")
  })
}

const wants_commas = "the header has semicolons, but its cells must be separated by commas"
const wants_utf8 = "the file is in UTF-16, but must be saved as UTF-8"

test "a file with semicolons is asked for commas" with scenarios {
  with_tool(() => {
    expect run_with("curves b.csv", [
      ("b.csv", "{block_header.replace(",", ";")}10;1000000;30;1,8;18;39;22;2\n"),
    ]) == refused("b.csv, line 1: {wants_commas}")
  })
}

fn in_utf16(text: Str, is_big_endian: Bool) -> List<u8> {
  var units = List<u16>(), bytes = List<u8>()
  units.extend_utf16("\u{feff}{text}")
  for unit in units {
    if is_big_endian { bytes.put_be16(unit) } else { bytes.put_le16(unit) }
  }

  bytes
}

test "a file in UTF-16 is asked for UTF-8" with scenarios {
  with_tool(() => {
    expect run_with(plan_with_every_file, [("b.csv", in_utf16(four_blocks, false))])
      == refused("b.csv, line 1: {wants_utf8}")
  })
}

table Blank | line: Str {
  bare      | "\n"
  windows   | "\r\n"
  spaced    | " \t \r\n"
}

table InputFile | path: Str | text: Str {
  pit           | "b.csv"   | four_blocks
  opening       | "o.csv"   | four_blocks
  periods       | "p.csv"   | one_period
}

test "in any file, blank lines above the header change nothing but line numbers" (
  file: InputFile,
  has_mark: Bool,
  blanks: List<Blank>,
) with scenarios {
  top = (if has_mark { "\u{feff}" } else { "" }) + blanks.map(blank => blank.line).join("")
  with_tool(() => {
    usual = run_with(plan_with_every_file, [(file.path, file.text)])
    expect usual.exit_code == 0
      and run_with(plan_with_every_file, [(file.path, top + file.text)]) == usual
    expect run_with(plan_with_every_file, [(file.path, top)]) == refused("{file.path} is empty")
    expect run_with(plan_with_every_file, [(file.path, "{top} ")])
      == refused("{file.path} is empty")

    for (text, number) in [("x\n", 1), ("{file.text}\nx\n", file.text.count("\n") + 2)] {
      message = run_with(plan_with_every_file, [(file.path, text)]).stderr
      expect message.starts_with("cutoff: {file.path}, line {number}: ")
      expect run_with(plan_with_every_file, [(file.path, top + text)]) == CommandResult {
        exit_code: 2,
        stderr: message.replace("line {number}:", "line {number + blanks.size}:"),
      }
    }
  })
}

test "any file that was saved in the wrong form is told which" with scenarios {
  set_time_limit(120s)
  file = each(InputFile.all)
  (quote, ending) = (each("", "\""), each("\n", "\r\n", "\r"))
  rows = file.text.lines().map(line => line.split(',').map(cell => "{quote}{cell}{quote}"))
  with_commas = rows.map(row => row.join(",") + ending).join("")
  with_semicolons = with_commas.replace(",", ";")
  at_line_1 = "{file.path}, line 1:"
  with_tool(() => {
    expect run_with(plan_with_every_file, [
      (file.path, in_utf16(each(with_commas, with_semicolons), each(true, false))),
    ]) == refused("{at_line_1} {wants_utf8}")

    if ending == "\r" {
      expect run_with(plan_with_every_file, [(file.path, with_commas)])
        == refused("{at_line_1} a CR isn't followed by an LF")
    } else {
      expect run_with(plan_with_every_file, [(file.path, with_semicolons)])
        == refused("{at_line_1} {wants_commas}")
      expect run_with(plan_with_every_file, [(file.path, ending + with_semicolons)])
        == refused("{file.path}, line 2: {wants_commas}")
    }
  })
}

test "a header with commas may have semicolons too, and CR endings are the first thing to mend"
    with scenarios {
  with_tool(() => {
    usual = run_command("curves b.csv")
    expect run_with("curves b.csv", [("b.csv", four_blocks.replace("\n", ",a;b\n"))]) == usual
    expect run_with("curves b.csv", [("b.csv", four_blocks.replace(",", ";").replace("\n", "\r"))])
      == refused("b.csv, line 1: a CR isn't followed by an LF")
  })
}
