// These tests run the real main on a simulated machine.
import sim
import tasks
import server/scenarios { CommandResult, run_command, start_command, write_file }
import ./block { Block }
import ./curve { Point }
import ./fixtures { Few, Sample }
import ./plain { plain_points, plain_totals }

const header = "level,wet_kg,moisture,ni,fe,sio2,mgo,al2o3\n"

const four_blocks = """
  level,wet_kg,moisture,ni,fe,sio2,mgo,al2o3
  10,100000,40,1.2,45,8,2,9
  5,100000,20,2,12,40,24,1
  10,50001,35,0.7,48,4,1,12
  5,200000,30,1.5,18,36,20,3

  """

const one_period = "period,from_level,to_level\nQ1,5,5\n"

// The machine starts with good blocks, periods and opening stock.
fn with_tool(scene: fn()) {
  scenarios.run(
    main,
    autostart: false,
    files: [("b.csv", four_blocks), ("p.csv", one_period), ("o.csv", four_blocks)],
    scene,
  )
}

// Saves these files first. The others stay as they are.
fn run_with(command: Str, files: [(Str, [u8])], input: [u8] = []) -> CommandResult {
  for (name, contents) in files { write_file(name, contents) }
  run_command(command, input)
}

fn refused(message: Str) -> CommandResult {
  CommandResult { exit_code: 2, stderr: "cutoff: {message}\n" }
}

test "curves prints a table for each level, and one for the pit" with scenarios {
  expected = """
    Ore, stockpile and waste are in wet tonnes. Stockpile has at least 1% Ni.

    Level 10: 150.001 t
    cutoff %    ore t  stockpile t  waste t  dry ore t   Ni t  H2O %   Ni %   Fe %  SiO2 %  MgO %  Al2O3 %  SiO2/MgO
        1.20  100.000        0.000   50.001     60.000  0.720  40.00  1.200  45.00    8.00   2.00     9.00      4.00
       1.505    0.000      100.000   50.001      0.000  0.000      -      -      -       -      -        -         -

    Level 5: 300.000 t
    cutoff %    ore t  stockpile t  waste t  dry ore t   Ni t  H2O %   Ni %   Fe %  SiO2 %  MgO %  Al2O3 %  SiO2/MgO
        1.20  300.000        0.000    0.000    220.000  3.700  26.67  1.682  15.82   37.45  21.45     2.27      1.75
       1.505  100.000      200.000    0.000     80.000  1.600  20.00  2.000  12.00   40.00  24.00     1.00      1.67

    Whole pit: 450.001 t
    cutoff %    ore t  stockpile t  waste t  dry ore t   Ni t  H2O %   Ni %   Fe %  SiO2 %  MgO %  Al2O3 %  SiO2/MgO
        1.20  400.000        0.000   50.001    280.000  4.420  30.00  1.579  22.07   31.14  17.29     3.71      1.80
       1.505  100.000      300.000   50.001     80.000  1.600  20.00  2.000  12.00   40.00  24.00     1.00      1.67

    """
  with_tool(() => {
    expect run_command("curves b.csv --cutoffs 1.505,1.2") == CommandResult { stdout: expected }
    expect run_command(
      "curves - --cutoffs 1.505,1.2",
      input: "\u{feff}{four_blocks.replace("\n", "\r\n")}",
    ) == CommandResult { stdout: expected }
  })
}

test "it can show contained tonnes, and use another stockpile grade" with scenarios {
  expected = """
    Whole pit: 450.001 t
    cutoff %    ore t  stockpile t  waste t  dry ore t   Ni t    Fe t  SiO2 t   MgO t  Al2O3 t
        1.50  300.000      150.001    0.000    220.000  3.700  34.800  82.400  47.200    5.000

    """
  with_tool(() => {
    result = run_command("curves b.csv --cutoffs 1.5 --stockpile 0.7 --contained")
    expect result.stdout.contains(expected)
  })
}

test "plan recommends a cutoff for a period, and names the levels that are left" with scenarios {
  expected = """
    Ore, stockpile and waste are in wet tonnes. Stockpile has at least 1% Ni.

    Q1 (levels 9 to 0, 300.000 t): cutoff 1.60% Ni
    cutoff %    ore t  stockpile t  waste t  dry ore t   Ni t  H2O %   Ni %   Fe %  SiO2 %  MgO %  Al2O3 %  SiO2/MgO
        1.60  100.000      200.000    0.000     80.000  1.600  20.00  2.000  12.00   40.00  24.00     1.00      1.67

    Levels in no period (150.001 t): 10

    Warning: periods name levels with no blocks: 9, 0

    """
  with_tool(() => {
    expect run_with("plan b.csv p.csv", [
      ("p.csv", "period,from_level,to_level,min_ni,min_dry_t\nQ1,0,9,1.7,80\n"),
    ]) == CommandResult { stdout: expected }
  })
}

test "a period with no workable cutoff is reported, and the others are still planned"
    with scenarios {
  periods = """
    period,from_level,to_level,min_ni,max_fe,min_dry_t
    Q1,5,5,1.682,15.81,100
    Q2,10,10,,,
    Q3,-5,0,,,
    """
  expected = """
    Ore, stockpile and waste are in wet tonnes. Stockpile has at least 1% Ni.

    Q1 (level 5, 300.000 t): NO WORKABLE CUTOFF
    cutoff %  why not
        1.00  ni 1.681 < 1.682; fe 15.82 > 15.81
        2.00  dry_t 80.000 < 100
        3.00  no ore

    Q2 (level 10, 150.001 t): cutoff 1.00% Ni
    cutoff %    ore t  stockpile t  waste t  dry ore t   Ni t  H2O %   Ni %   Fe %  SiO2 %  MgO %  Al2O3 %  SiO2/MgO
        1.00  100.000        0.000   50.001     60.000  0.720  40.00  1.200  45.00    8.00   2.00     9.00      4.00

    Q3 (levels 0 to -5, 0.000 t): NO WORKABLE CUTOFF
    cutoff %  why not
        1.00  no ore
        2.00  no ore
        3.00  no ore

    Warning: periods name levels with no blocks: 0, -5

    """
  with_tool(() => {
    expect run_with("plan b.csv p.csv --cutoffs 1:3:1", [("p.csv", periods)])
      == CommandResult { exit_code: 1, stdout: expected }
  })
}

test "bad periods stop the run before anything is printed" with scenarios {
  with_tool(() => {
    expect run_with("plan b.csv p.csv", [("p.csv", "")]) == refused("p.csv is empty")
    expect run_with("plan b.csv p.csv", [("p.csv", "period,from_level,to_level\n")])
      == refused("p.csv has no periods")
    expect run_with("plan b.csv p.csv", [
      ("p.csv", "period,from_level,to_level\nQ1,10,5\nQ2,5,0\n"),
    ]) == refused("p.csv, line 3: Q2 shares a level with Q1")
  })
}

test "bad blocks stop the run before anything is printed" with scenarios {
  with_tool(() => {
    expect run_command("curves x") == refused("\"x\": no such file or folder")
    expect run_command("curves -") == refused("standard input is empty")
    expect run_command("curves -", input: header) == refused("standard input has no blocks")
    expect run_command("curves -", input: "level\n1\n")
      == refused("standard input, line 1: there's no column named wet_kg")
    expect run_command("curves -", input: "{four_blocks}5,1000,3")
      == refused("standard input, line 6: the header has 8 cells, but this line has 3")
  })
}

test "so does a bad option" with scenarios {
  with_tool(() => {
    result = run_command("curves b.csv {each("--cutoffs 2:1:0.1", "--stockpile 101")}")
    expect result.exit_code == 2 and result.stdout == ""
  })
}

test "a reader that goes away ends the tool with 141" with scenarios {
  with_tool(() => {
    process = start_command("curves b.csv")
    process.close_output()
    expect process.wait_for_exit(1m) == 141
  })
}

test "ore with no MgO is reported as having no ratio" with scenarios {
  with_tool(() => {
    result = run_with(
      "plan - p.csv --cutoffs 1",
      [("p.csv", "period,from_level,to_level,max_sio2_mgo\nQ1,5,5,2\n")],
      input: "{header}5,1000,30,1.5,18,36,0,3\n",
    )
    expect result.exit_code == 1 and result.stdout.ends_with("1.00  sio2_mgo has no value\n")
  })
}

// The proofs stop at the curves and the outcomes. The next tests follow them to what's printed.
data Demand { min_ni: Few, max_wet_t: Few? }

fn Demand.is_met_at(self, point: Point) -> Bool {
  point.ore.dry_mg > 0
    and point.ore.contents_ng[0] >= point.ore.dry_mg * @min_ni * 10_000
    and (@max_wet_t is none or (@max_wet_t is some(most) and point.ore.wet_kg <= most * 1000))
}

fn in_tonnes(kg: i128) -> Text { "{kg / 1000}.{Int(kg % 1000).zero_pad(3)}" }

// A row's cutoff and its three wet masses.
fn masses_of(point: Point) -> Text {
  masses = [point.ore.wet_kg, point.stockpile_kg, point.waste_kg].map(in_tonnes).join(" ")
  "{point.cutoff.text().trim_suffix("00")} {masses}"
}

fn masses_in(row: Str) -> Text { row.words().list()[..4].join(" ") }

// The lines of each section, after the legend.
fn sections(output: Str) -> List<List<Text>> {
  output.split_text("\n\n").map(section => section.lines().map(line => copy line)).split_off(1)
}

test "each period is printed with the plain version's cutoff" (
  first: Sample,
  others: List<Sample>,
  early: Demand,
  late: Demand,
) with scenarios {
  samples = [first] + others
  grades = Grades { cutoffs: [1, 2, 3], stockpile: 2 }
  periods = [("A", 3, 4, early), ("B", 0, 1, late)]
  with_tool(() => {
    var schedule = "period,from_level,to_level,min_ni,max_wet_t\n"
    for (name, bottom, top, demand) in periods {
      most = if demand.max_wet_t is some(tonnes) { "{tonnes}" } else { "" }
      schedule.add("{name},{bottom},{top},{demand.min_ni},{most}\n")
    }

    result = run_with(
      "plan - p.csv --cutoffs 1:3:1 --stockpile 2",
      [("p.csv", schedule)],
      input: header + samples.map(sample => sample.line()).join(""),
    )
    printed = sections(result.stdout)

    var exit_code = 0
    for i, (name, bottom, top, demand) in periods {
      mined = samples.filter(sample => bottom <= sample.level <= top).map(sample => sample.block())
      title = "{name} (levels {top} to {bottom}, {in_tonnes(plain_totals(mined).wet_kg)} t)"
      if plain_points(mined, grades).first_where(point => demand.is_met_at(point)) is some(point) {
        expect printed[i][0] == "{title}: cutoff {point.cutoff.units / 10_000}.00% Ni"
        expect printed[i][2..].map(row => masses_in(row)) == [masses_of(point)]
      } else {
        expect printed[i][0] == "{title}: NO WORKABLE CUTOFF"
        expect printed[i].size == 2 + grades.cutoffs.size
        exit_code = 1
      }
    }

    left = samples.filter(sample => sample.level == 2).map(sample => sample.block())
    left_line = "Levels in no period ({in_tonnes(plain_totals(left).wet_kg)} t): 2"
    missing = [4, 3, 1, 0].filter(level => samples.all(sample => sample.level != level))
    listed = missing.map(level => "{level}").join(", ")
    var ending = List<List<Text>>()
    if not left.is_empty() { ending.push([left_line]) }
    if not missing.is_empty() {
      ending.push(["Warning: periods name levels with no blocks: {listed}"])
    }

    expect printed[periods.size..] == ending
    expect result.exit_code == exit_code
  })
}

test "every level is printed once with its own curve, when they take several batches"
    with scenarios {
  set_time_limit(120s)
  grades = Grades { cutoffs: List.filled_by(301, i => Percent.units(100 * i)), stockpile: 1 }
  ground = List.filled_by(40, i => Block {
    wet_kg: u32(1000 + i),
    moisture: 0,
    grades: [u32(700 * i), 0, 0, 0, 0],
  })

  var input: Text = header
  for i, block in ground {
    input.add("{i % 20},{block.wet_kg},0,{Percent.units(block.grades[0])},0,0,0,0\n")
  }

  with_tool(() => {
    printed = sections(run_command("curves - --cutoffs 0:3:0.01", input: input).stdout)
    parts = List.filled_by(
      20,
      i => ("Level {19 - i}", ground[19 - i..20 - i] + ground[39 - i..40 - i]),
    ) + [("Whole pit", ground)]
    expect printed.size == parts.size
    for i, (name, part) in parts {
      expect printed[i][0] == "{name}: {in_tonnes(plain_totals(part).wet_kg)} t"
      expect printed[i][2..].map(row => masses_in(row)) == plain_points(part, grades).map(masses_of)
    }
  })
}

// Blank lines set the two rows so far apart that they take separate reads.
fn far_apart(heading: Str, first: Str, second: Str) -> Text {
  "{heading}{first}\n{"{" ".repeat(99)}\n".repeat(50)}{second}\n"
}

fn two_blocks(wet_kg: Int) -> Text {
  far_apart(header, "1,{wet_kg},0,1,1,1,1,1", "2,{wet_kg},0,1,1,1,1,1")
}

// Saves `text` over a file just before the command's nth file operation. Returns none if it has
// fewer.
fn run_and_save(command: Str, n: Int, name: Str, text: Str) -> CommandResult? {
  (result, saved) = sim.pause_at_file_operation(
    n,
    1m,
    () => run_command(command),
    _ => {
      _ = tasks.sleep(1s)
      write_file(name, text)
    },
  )

  if saved is none { none } else { result }
}

test "blocks that are saved over during a run aren't mixed with the old ones" with scenarios {
  with_tool(() => {
    write_file("b.csv", two_blocks(1000))
    result = run_and_save("curves b.csv", each(1..=12), "b.csv", two_blocks(2000)) else return
    expect not result.stdout.contains("Whole pit: 3.000 t")
    expect result.exit_code == 0 or result == refused("\"b.csv\": it has changed since it was read")
  })
}

fn two_periods(max_wet_t: Int) -> Text {
  far_apart("period,from_level,to_level,max_wet_t\n", "A,1,1,{max_wet_t}", "B,2,2,{max_wet_t}")
}

test "whenever either file is saved over, a plan is of one whole version or is refused"
    with scenarios {
  set_time_limit(120s)

  // The new version is shorter, as long, longer, or the old one with another row.
  (name, text) = each(
    ("b.csv", two_blocks(200)),
    ("b.csv", two_blocks(20_000)),
    ("b.csv", two_blocks(2_000_000)),
    ("b.csv", two_blocks(50_000) + "3,1,0,1,1,1,1,1\n"),
    ("p.csv", two_periods(2)),
    ("p.csv", two_periods(90)),
    ("p.csv", two_periods(9000)),
    ("p.csv", two_periods(10) + "C,3,3,1\n"),
  )
  most_operations = 20
  n = each(1..=most_operations)
  command = "plan b.csv p.csv --cutoffs 1"
  with_tool(() => {
    earlier = run_with(command, [("b.csv", two_blocks(50_000)), ("p.csv", two_periods(10))])
    during = run_and_save(command, n, name, text) else return
    later = run_command(command)
    expect n < most_operations and earlier != later

    if during.exit_code == 2 {
      expect during.stdout == "" and during.stderr.contains(name)
    } else {
      expect during == earlier or during == later
    }
  })
}

// The next tests are about --reclaim.
test "a period that's short of tonnes reclaims what an earlier one stockpiled" with scenarios {
  ground = """
    level,wet_kg,moisture,ni,fe,sio2,mgo,al2o3
    30,2000000,30,2,18,38,20,2
    30,1000000,40,1.6,24,32,16,3
    30,1000000,30,1.2,30,24,12,5
    30,500000,20,0.5,8,41,36,1
    20,1000000,30,2.1,16,40,22,2
    20,500000,30,1.1,12,42,28,1

    """
  periods = """
    period,from_level,to_level,min_dry_t,max_dry_t,min_ni
    Q1,30,30,1200,1500,1.8
    Q2,20,20,1200,1500,1.8

    """
  expected = """
    Ore, stockpile and waste are in wet tonnes. Stockpile has at least 1% Ni.

    Q1 (level 30, 4500.000 t): cutoff 1.80% Ni
    cutoff %     ore t  stockpile t  waste t  dry ore t    Ni t  H2O %   Ni %   Fe %  SiO2 %  MgO %  Al2O3 %  SiO2/MgO
        1.80  2000.000     2000.000  500.000   1400.000  28.000  30.00  2.000  18.00   38.00  20.00     2.00      1.90
    Stockpile: 0.000 + 2000.000 added - 0.000 reclaimed = 2000.000 t at 1.385% Ni

    Q2 (level 20, 1500.000 t): cutoff 1.20% Ni
    cutoff %     ore t  stockpile t  waste t  dry ore t    Ni t  H2O %   Ni %   Fe %  SiO2 %  MgO %  Al2O3 %  SiO2/MgO
        1.20  1000.000      500.000    0.000    700.000  14.700  30.00  2.100  16.00   40.00  22.00     2.00      1.82
    Reclaim Q1 level 30 from 1.50% Ni: 1000.000 t
      feed t  dry feed t    Ni t  H2O %   Ni %   Fe %  SiO2 %  MgO %  Al2O3 %  SiO2/MgO
    2000.000    1300.000  24.300  35.00  1.869  19.69   36.31  19.23     2.46      1.89
    Stockpile: 2000.000 + 500.000 added - 1000.000 reclaimed = 1500.000 t at 1.167% Ni

    """
  with_tool(() => {
    expect run_with("plan b.csv p.csv --reclaim --cutoffs 1.2,1.5,1.8", [
      ("b.csv", ground),
      ("p.csv", periods),
    ]) == CommandResult { stdout: expected }
  })
}

test "an unworkable period says how many lots it tried, and leaves the stockpile alone"
    with scenarios {
  ground = """
    level,wet_kg,moisture,ni,fe,sio2,mgo,al2o3
    30,1000000,20,2,18,38,20,2
    30,500000,20,1.7,45,8,2,9
    30,500000,20,1.4,15,40,24,2
    20,500000,20,2,18,38,20,2
    20,250000,20,1.3,18,38,20,2
    10,500000,20,2,18,38,20,2
    5,700000,20,1.9,18,38,20,2

    """
  periods = """
    period,from_level,to_level,min_dry_t,max_fe
    Q1,30,30,800,20
    Q2,20,20,800,22
    Q3,10,10,800,32

    """
  expected = """
    Ore, stockpile and waste are in wet tonnes. Stockpile has at least 1.125% Ni.

    Q1 (level 30, 2000.000 t): cutoff 1.80% Ni
    cutoff %     ore t  stockpile t  waste t  dry ore t    Ni t  H2O %   Ni %   Fe %  SiO2 %  MgO %  Al2O3 %  SiO2/MgO
        1.80  1000.000     1000.000    0.000    800.000  16.000  20.00  2.000  18.00   38.00  20.00     2.00      1.90
    Stockpile: 0.000 + 1000.000 added - 0.000 reclaimed = 1000.000 t at 1.550% Ni

    Q2 (level 20, 750.000 t): NO WORKABLE CUTOFF
    cutoff %  lots  why not
        1.25     1  fe 28.80 > 22
        1.50     1  fe 31.50 > 22
        1.80     1  fe 31.50 > 22
    Stockpile: 1000.000 + 0.000 added - 0.000 reclaimed = 1000.000 t at 1.550% Ni

    Q3 (level 10, 500.000 t): cutoff 1.25% Ni
    cutoff %    ore t  stockpile t  waste t  dry ore t   Ni t  H2O %   Ni %   Fe %  SiO2 %  MgO %  Al2O3 %  SiO2/MgO
        1.25  500.000        0.000    0.000    400.000  8.000  20.00  2.000  18.00   38.00  20.00     2.00      1.90
    Reclaim Q1 level 30 from 1.50% Ni: 500.000 t
      feed t  dry feed t    Ni t  H2O %   Ni %   Fe %  SiO2 %  MgO %  Al2O3 %  SiO2/MgO
    1000.000     800.000  14.800  20.00  1.850  31.50   23.00  11.00     5.50      2.09
    Stockpile: 1000.000 + 0.000 added - 500.000 reclaimed = 500.000 t at 1.400% Ni

    Levels in no period (700.000 t): 5

    """
  with_tool(() => {
    expect run_with("plan b.csv p.csv --reclaim --cutoffs 1.25,1.5,1.8 --stockpile 1.125", [
      ("b.csv", ground),
      ("p.csv", periods),
    ]) == CommandResult { exit_code: 1, stdout: expected }
  })
}

test "curves has no --reclaim" with scenarios {
  with_tool(() => {
    expect run_command("curves b.csv --reclaim") == refused("unknown option --reclaim (see --help)")
  })
}

test "the opening stock is reclaimed by level within a band, and weighted by dry mass"
    with scenarios {
  ground = """
    level,wet_kg,moisture,ni,fe,sio2,mgo,al2o3
    10,1000000,50,2,20,36,18,3
    10,500000,0,1.2,20,36,18,3
    5,1000000,50,2,20,36,18,3

    """
  periods = """
    period,from_level,to_level,min_dry_t,min_ni
    Q1,10,10,1000,1.8
    Q2,5,5,,

    """
  opening = """
    level,wet_kg,moisture,ni,fe,sio2,mgo,al2o3
    2,625000,20,1.6,20,36,18,3
    1,8000000,0,1.899,20,36,18,3

    """
  expected = """
    Ore, stockpile and waste are in wet tonnes. Stockpile has at least 1% Ni.

    Q1 (level 10, 1500.000 t): cutoff 1.40% Ni
    cutoff %     ore t  stockpile t  waste t  dry ore t    Ni t  H2O %   Ni %   Fe %  SiO2 %  MgO %  Al2O3 %  SiO2/MgO
        1.40  1000.000      500.000    0.000    500.000  10.000  50.00  2.000  20.00   36.00  18.00     3.00      2.00
    Reclaim opening level 2 from 1.40% Ni: 625.000 t
      feed t  dry feed t    Ni t  H2O %   Ni %   Fe %  SiO2 %  MgO %  Al2O3 %  SiO2/MgO
    1625.000    1000.000  18.000  38.46  1.800  20.00   36.00  18.00     3.00      2.00
    Stockpile: 8625.000 + 500.000 added - 625.000 reclaimed = 8500.000 t at 1.858% Ni

    Q2 (level 5, 1000.000 t): cutoff 1.10% Ni
    cutoff %     ore t  stockpile t  waste t  dry ore t    Ni t  H2O %   Ni %   Fe %  SiO2 %  MgO %  Al2O3 %  SiO2/MgO
        1.10  1000.000        0.000    0.000    500.000  10.000  50.00  2.000  20.00   36.00  18.00     3.00      2.00
    Stockpile: 8500.000 + 0.000 added - 0.000 reclaimed = 8500.000 t at 1.858% Ni

    """
  with_tool(() => {
    expect run_with("plan b.csv p.csv --reclaim --cutoffs 1.1,1.4,1.9 --opening o.csv", [
      ("b.csv", ground),
      ("p.csv", periods),
      ("o.csv", opening),
    ]) == CommandResult { stdout: expected }
  })
}

test "opening stock of any grade is kept, and a stockpile with no dry mass has no grade"
    with scenarios {
  (opening, balance) = each(
    ("1,1000,0,0,0,0,0,0\n1,3000,0,100,0,0,0,0", "4.000 t at 75.000% Ni"),
    ("1,4000,100,2,0,0,0,0", "4.000 t"),
  )
  with_tool(() => {
    result = run_with("plan b.csv p.csv --reclaim --opening o.csv", [("o.csv", header + opening)])
    expect result.stdout.contains("Stockpile: 4.000 + 0.000 added - 0.000 reclaimed = {balance}\n")
  })
}

test "the opening stock needs --reclaim, and is read as strictly as the blocks" with scenarios {
  with_tool(() => {
    expect run_command("plan b.csv p.csv --opening o.csv")
      == refused("--opening needs --reclaim (see --help)")

    expect run_with(plan_with_every_file, [("o.csv", "")]) == refused("o.csv is empty")
    expect run_with(plan_with_every_file, [("o.csv", header)]) == refused("o.csv has no blocks")
    marked = "{header}1,400000,30,1.55,20,36,18,3\n1,400000,30,-99,20,36,18,3\n"
    expect run_with(plan_with_every_file, [("o.csv", marked)])
      == refused("o.csv, line 3: ni is \"-99\", but must be from 0 to 100, with up to 4 decimals")
    expect run_command("plan b.csv p.csv --reclaim --opening x")
      == refused("\"x\": no such file or folder")

    piped = run_command("plan b.csv p.csv --reclaim --opening -", input: four_blocks)
    expect piped.exit_code == 2 and piped.stdout == "" and piped.stderr.contains("--opening")
  })
}

test "opening stock that's saved over during a run isn't mixed with the old" with scenarios {
  with_tool(() => {
    write_file("o.csv", two_blocks(1000))
    command = "plan b.csv p.csv --reclaim --opening o.csv"
    result = run_and_save(command, each(1..=20), "o.csv", two_blocks(2000)) else return
    expect result.stdout.contains("Stockpile: 2.000 +")
      or result.stdout.contains("Stockpile: 4.000 +")
      or result == refused("\"o.csv\": it has changed since it was read")
  })
}

test "a period that mines nothing lives on the stockpile, while that lasts" with scenarios {
  ground = """
    level,wet_kg,moisture,ni,fe,sio2,mgo,al2o3
    30,1000000,30,2,18,38,20,2
    30,100000,30,1.5,20,36,18,3
    25,200000,30,1.7999,20,36,18,3
    25,0,30,1.3,20,36,18,3
    25,50000,30,1,30,24,12,5
    25,70000,30,0.9999,30,24,12,5
    40,1000000,30,2,18,38,20,2
    40,300000,30,1.6,20,36,18,3

    """
  periods = """
    period,from_level,to_level,min_wet_t,max_wet_t
    Q1,25,30,1000,1000
    Q2,40,40,1000,1000
    Q3,,,1010,
    Q4,,,100,
    Q5,,,80,
    Q6,,,,

    """
  opening = """
    level,wet_kg,moisture,ni,fe,sio2,mgo,al2o3
    1,400000,30,1.55,20,36,18,3
    1,30000,30,0.6,40,10,4,8
    2,10000,30,2.5,15,40,22,1

    """
  expected = """
    Ore, stockpile and waste are in wet tonnes. Stockpile has at least 1% Ni.

    Q1 (levels 30 to 25, 1420.000 t): cutoff 1.80% Ni
    cutoff %     ore t  stockpile t  waste t  dry ore t    Ni t  H2O %   Ni %   Fe %  SiO2 %  MgO %  Al2O3 %  SiO2/MgO
        1.80  1000.000      350.000   70.000    700.000  14.000  30.00  2.000  18.00   38.00  20.00     2.00      1.90
    Stockpile: 440.000 + 350.000 added - 0.000 reclaimed = 790.000 t at 1.548% Ni

    Q2 (level 40, 1300.000 t): cutoff 1.80% Ni
    cutoff %     ore t  stockpile t  waste t  dry ore t    Ni t  H2O %   Ni %   Fe %  SiO2 %  MgO %  Al2O3 %  SiO2/MgO
        1.80  1000.000      300.000    0.000    700.000  14.000  30.00  2.000  18.00   38.00  20.00     2.00      1.90
    Stockpile: 790.000 + 300.000 added - 0.000 reclaimed = 1090.000 t at 1.562% Ni

    Q3 (no mining): stockpile only
    Reclaim opening level 2 from 1.80% Ni: 10.000 t
    Reclaim opening level 1 from 1.50% Ni: 400.000 t
    Reclaim Q1 level 30 from 1.50% Ni: 100.000 t
    Reclaim Q1 level 25 from 1.50% Ni: 200.000 t
    Reclaim Q2 level 40 from 1.50% Ni: 300.000 t
      feed t  dry feed t    Ni t  H2O %   Ni %   Fe %  SiO2 %  MgO %  Al2O3 %  SiO2/MgO
    1010.000     707.000  11.445  30.00  1.619  19.95   36.04  18.04     2.98      2.00
    Stockpile: 1090.000 + 0.000 added - 1010.000 reclaimed = 80.000 t at 0.850% Ni

    Q4 (no mining): NO WORKABLE CUTOFF
    cutoff %  lots  why not
           -     2  wet_t 80.000 < 100
    Stockpile: 80.000 + 0.000 added - 0.000 reclaimed = 80.000 t at 0.850% Ni

    Q5 (no mining): stockpile only
    Reclaim Q1 level 25 from 1.00% Ni: 50.000 t
    Reclaim opening level 1 from 0.00% Ni: 30.000 t
    feed t  dry feed t   Ni t  H2O %   Ni %   Fe %  SiO2 %  MgO %  Al2O3 %  SiO2/MgO
    80.000      56.000  0.476  30.00  0.850  33.75   18.75   9.00     6.13      2.08
    Stockpile: 80.000 + 0.000 added - 80.000 reclaimed = 0.000 t

    Q6 (no mining): NO WORKABLE CUTOFF
    cutoff %  lots  why not
           -     0  no ore
    Stockpile: 0.000 + 0.000 added - 0.000 reclaimed = 0.000 t

    """
  with_tool(() => {
    expect run_with("plan b.csv p.csv --reclaim --cutoffs 1.2,1.5,1.8 --opening o.csv", [
      ("b.csv", ground),
      ("p.csv", periods),
      ("o.csv", opening),
    ]) == CommandResult { exit_code: 1, stdout: expected }
  })
}

test "one empty level cell is bad input, and so are two without --reclaim" with scenarios {
  (options, row, column) =
    each(("--reclaim", "Q2,20,,1200", "to_level"), ("", "Q2,,,500", "from_level"))
  periods = "period,from_level,to_level,min_dry_t\nQ1,30,30,1200\n{row}\n"
  with_tool(() => {
    expect run_with("plan b.csv p.csv {options}", [("p.csv", periods)])
      == refused("p.csv, line 3: {column} is \"\", but must be a number with up to 4 decimals")
  })
}

// The next tests are about --whole-tonnes.
const two_benches = """
  level,wet_kg,moisture,ni,fe,sio2,mgo,al2o3
  120,1010100,38.2,0.82,47.1,5.2,1.1,11.4
  120,1032900,37.5,1.08,45.3,7.9,1.8,9.6
  120,998150,39,1.57,42.8,11.4,3.2,8.1
  115,1040080,36.1,1.31,38.9,15.2,4.8,7.2
  115,1087860,34.6,1.94,18.7,39.1,21.3,2.2

  """

test "--whole-tonnes rounds the titles and every column of tonnes" with scenarios {
  expected = """
    Ore, stockpile and waste are in wet tonnes. Stockpile has at least 1% Ni.

    Level 120: 3041 t
    cutoff %  ore t  stockpile t  waste t  dry ore t  Ni t  H2O %   Ni %   Fe %  SiO2 %  MgO %  Al2O3 %  SiO2/MgO
        1.20    998         1033     1010        609    10  39.00  1.570  42.80   11.40   3.20     8.10      3.56
        1.50    998         1033     1010        609    10  39.00  1.570  42.80   11.40   3.20     8.10      3.56
        1.80      0         2031     1010          0     0      -      -      -       -      -        -         -

    Level 115: 2128 t
    cutoff %  ore t  stockpile t  waste t  dry ore t  Ni t  H2O %   Ni %   Fe %  SiO2 %  MgO %  Al2O3 %  SiO2/MgO
        1.20   2128            0        0       1376    23  35.33  1.636  28.46   27.56  13.33     4.61      2.07
        1.50   1088         1040        0        711    14  34.60  1.940  18.70   39.10  21.30     2.20      1.84
        1.80   1088         1040        0        711    14  34.60  1.940  18.70   39.10  21.30     2.20      1.84

    Whole pit: 5169 t
    cutoff %  ore t  stockpile t  waste t  dry ore t  Ni t  H2O %   Ni %   Fe %  SiO2 %  MgO %  Al2O3 %  SiO2/MgO
        1.20   3126         1033     1010       1985    32  36.50  1.616  32.86   22.60  10.22     5.68      2.21
        1.50   2086         2073     1010       1320    23  36.71  1.769  29.81   26.33  12.95     4.92      2.03
        1.80   1088         3071     1010        711    14  34.60  1.940  18.70   39.10  21.30     2.20      1.84

    """
  with_tool(() => {
    expect run_with("curves b.csv --cutoffs 1.2,1.5,1.8 --whole-tonnes", [("b.csv", two_benches)])
      == CommandResult { stdout: expected }
  })
}

test "it rounds contained tonnes too" with scenarios {
  expected = """
    Ore, stockpile and waste are in wet tonnes. Stockpile has at least 0.5% Ni.

    Level 120: 3041 t
    cutoff %  ore t  stockpile t  waste t  dry ore t  Ni t  Fe t  SiO2 t  MgO t  Al2O3 t
        1.20    998         2043        0        609    10   261      69     19       49
        1.80      0         3041        0          0     0     0       0      0        0

    Level 115: 2128 t
    cutoff %  ore t  stockpile t  waste t  dry ore t  Ni t  Fe t  SiO2 t  MgO t  Al2O3 t
        1.20   2128            0        0       1376    23   392     379    183       64
        1.80   1088         1040        0        711    14   133     278    152       16

    Whole pit: 5169 t
    cutoff %  ore t  stockpile t  waste t  dry ore t  Ni t  Fe t  SiO2 t  MgO t  Al2O3 t
        1.20   3126         2043        0       1985    32   652     449    203      113
        1.80   1088         4081        0        711    14   133     278    152       16

    """
  with_tool(() => {
    expect run_with("curves b.csv --cutoffs 1.2,1.8 --stockpile 0.5 --contained --whole-tonnes", [
      ("b.csv", two_benches),
    ]) == CommandResult { stdout: expected }
  })
}

test "half a tonne rounds up" with scenarios {
  ground = "{header}10,2500,0,20,20,40,20,0\n"
  expected = """
    Ore, stockpile and waste are in wet tonnes. Stockpile has at least 1% Ni.

    Level 10: 3 t
    cutoff %  ore t  stockpile t  waste t  dry ore t  Ni t  H2O %    Ni %   Fe %  SiO2 %  MgO %  Al2O3 %  SiO2/MgO
        1.50      3            0        0          3     1   0.00  20.000  20.00   40.00  20.00     0.00      2.00
       25.00      0            3        0          0     0      -       -      -       -      -        -         -

    Whole pit: 3 t
    cutoff %  ore t  stockpile t  waste t  dry ore t  Ni t  H2O %    Ni %   Fe %  SiO2 %  MgO %  Al2O3 %  SiO2/MgO
        1.50      3            0        0          3     1   0.00  20.000  20.00   40.00  20.00     0.00      2.00
       25.00      0            3        0          0     0      -       -      -       -      -        -         -

    """
  with_tool(() => {
    expect run_with("curves b.csv --cutoffs 1.5,25 --whole-tonnes", [("b.csv", ground)])
      == CommandResult { stdout: expected }
  })
}

test "a little ore that prints as 0 still shows its grades" with scenarios {
  ground = "{header}10,400,30,1.8,18,39,22,2\n10,2000,10,0.4,7,41,37,1\n"
  expected = """
    Ore, stockpile and waste are in wet tonnes. Stockpile has at least 1% Ni.

    Level 10: 2 t
    cutoff %  ore t  stockpile t  waste t  dry ore t  Ni t  H2O %   Ni %   Fe %  SiO2 %  MgO %  Al2O3 %  SiO2/MgO
        1.50      0            0        2          0     0  30.00  1.800  18.00   39.00  22.00     2.00      1.77

    Whole pit: 2 t
    cutoff %  ore t  stockpile t  waste t  dry ore t  Ni t  H2O %   Ni %   Fe %  SiO2 %  MgO %  Al2O3 %  SiO2/MgO
        1.50      0            0        2          0     0  30.00  1.800  18.00   39.00  22.00     2.00      1.77

    """
  with_tool(() => {
    expect run_command("curves - --cutoffs 1.5 --whole-tonnes", input: ground)
      == CommandResult { stdout: expected }
  })
}

test "rounding starts from the exact mass, and not from three decimals" with scenarios {
  ground = "{header}10,5000,50.008,1.6,20,40,20,2\n"
  expected = """
    Ore, stockpile and waste are in wet tonnes. Stockpile has at least 1% Ni.

    Level 10: 5 t
    cutoff %  ore t  stockpile t  waste t  dry ore t  Ni t  H2O %   Ni %   Fe %  SiO2 %  MgO %  Al2O3 %  SiO2/MgO
        1.50      5            0        0          2     0  50.01  1.600  20.00   40.00  20.00     2.00      2.00

    Whole pit: 5 t
    cutoff %  ore t  stockpile t  waste t  dry ore t  Ni t  H2O %   Ni %   Fe %  SiO2 %  MgO %  Al2O3 %  SiO2/MgO
        1.50      5            0        0          2     0  50.01  1.600  20.00   40.00  20.00     2.00      2.00

    """
  with_tool(() => {
    expect run_with("curves b.csv --cutoffs 1.5 --whole-tonnes", [("b.csv", ground)])
      == CommandResult { stdout: expected }
  })
}

test "large tonnages have no separators" with scenarios {
  ground = """
    level,wet_kg,moisture,ni,fe,sio2,mgo,al2o3
    10,4294967295,30,1.8,18,39,22,2
    10,4294966900,35,1.2,40,10,3,8
    10,4000000000,12,0.4,7,41,37,1

    """
  expected = """
    Ore, stockpile and waste are in wet tonnes. Stockpile has at least 1% Ni.

    Level 10: 12589934 t
    cutoff %    ore t  stockpile t  waste t  dry ore t   Ni t  H2O %   Ni %   Fe %  SiO2 %  MgO %  Al2O3 %  SiO2/MgO
        1.00  8589934            0  4000000    5798206  87617  32.50  1.511  28.59   25.04  12.85     4.89      1.95
        1.50  4294967      4294967  4000000    3006477  54117  30.00  1.800  18.00   39.00  22.00     2.00      1.77
        2.00        0      8589934  4000000          0      0      -      -      -       -      -        -         -

    Whole pit: 12589934 t
    cutoff %    ore t  stockpile t  waste t  dry ore t   Ni t  H2O %   Ni %   Fe %  SiO2 %  MgO %  Al2O3 %  SiO2/MgO
        1.00  8589934            0  4000000    5798206  87617  32.50  1.511  28.59   25.04  12.85     4.89      1.95
        1.50  4294967      4294967  4000000    3006477  54117  30.00  1.800  18.00   39.00  22.00     2.00      1.77
        2.00        0      8589934  4000000          0      0      -      -      -       -      -        -         -

    """
  with_tool(() => {
    expect run_with("curves b.csv --cutoffs 1,1.5,2 --whole-tonnes", [("b.csv", ground)])
      == CommandResult { stdout: expected }
  })
}

test "without the option, half a tonne is printed exactly" with scenarios {
  ground = "{header}10,2500,0,20,20,40,20,0\n"
  expected = """
    Ore, stockpile and waste are in wet tonnes. Stockpile has at least 1% Ni.

    Level 10: 2.500 t
    cutoff %  ore t  stockpile t  waste t  dry ore t   Ni t  H2O %    Ni %   Fe %  SiO2 %  MgO %  Al2O3 %  SiO2/MgO
        1.50  2.500        0.000    0.000      2.500  0.500   0.00  20.000  20.00   40.00  20.00     0.00      2.00

    Whole pit: 2.500 t
    cutoff %  ore t  stockpile t  waste t  dry ore t   Ni t  H2O %    Ni %   Fe %  SiO2 %  MgO %  Al2O3 %  SiO2/MgO
        1.50  2.500        0.000    0.000      2.500  0.500   0.00  20.000  20.00   40.00  20.00     0.00      2.00

    """
  with_tool(() => {
    expect run_with("curves b.csv --cutoffs 1.5", [("b.csv", ground)])
      == CommandResult { stdout: expected }
  })
}

test "a row adds up to its title, even if its nearest tonnes don't" with scenarios {
  ground = "{header}10,2500,0,20,20,40,20,0\n10,2500,0,0.5,20,40,20,0\n"
  expected = """
    Whole pit: 5 t
    cutoff %  ore t  stockpile t  waste t  dry ore t  Ni t  Fe t  SiO2 t  MgO t  Al2O3 t
        1.50      3            0        2          3     1     1       1      1        0
       25.00      0            3        2          0     0     0       0      0        0

    """
  with_tool(() => {
    expect run_with("curves b.csv --cutoffs 1.5,25 --contained --whole-tonnes", [
      ("b.csv", ground),
    ]).stdout.ends_with(expected)
  })
}

test "the same waste prints the same at both cutoffs" with scenarios {
  ground = eight_blocks + """
    110,SAP,1130640,31.7,2.05,14.9,41.2,24.6,1.5
    110,SAP,1168900,29.5,1.73,12.8,42.0,27.1,1.2
    110,SAP,1204315,26.3,1.22,10.1,42.7,30.8,0.9
    110,BRK,1562080,12.4,0.41,6.6,41.5,38.2,0.6

    """
  expected = """
    Ore, stockpile and waste are in wet tonnes. Stockpile has at least 1% Ni.

    Level 120: 4063 t
    cutoff %  ore t  stockpile t  waste t  dry ore t  Ni t  H2O %   Ni %   Fe %  SiO2 %  MgO %  Al2O3 %  SiO2/MgO
        1.20   2020         1032     1011       1258    17  37.69  1.368  39.08   15.68   4.90     7.17      3.20
        1.50      0         3052     1011          0     0      -      -      -       -      -        -         -

    Level 115: 4346 t
    cutoff %  ore t  stockpile t  waste t  dry ore t  Ni t  H2O %   Ni %   Fe %  SiO2 %  MgO %  Al2O3 %  SiO2/MgO
        1.20   4346            0        0       2854    51  34.32  1.772  23.69   33.21  17.03     3.49      1.95
        1.50   3306         1040        0       2190    42  33.76  1.912  19.08   38.68  20.75     2.36      1.86

    Level 110: 5066 t
    cutoff %  ore t  stockpile t  waste t  dry ore t  Ni t  H2O %   Ni %   Fe %  SiO2 %  MgO %  Al2O3 %  SiO2/MgO
        1.20   3504            0     1562       2484    41  29.11  1.647  12.49   42.00  27.64     1.19      1.52
        1.50   2300         1204     1562       1596    30  30.58  1.885  13.82   41.61  25.89     1.35      1.61

    Whole pit: 13474 t
    cutoff %  ore t  stockpile t  waste t  dry ore t  Ni t  H2O %   Ni %   Fe %  SiO2 %  MgO %  Al2O3 %  SiO2/MgO
        1.20   9869         1033     2572       6597   109  33.16  1.648  22.41   33.18  18.72     3.32      1.77
        1.50   5605         5297     2572       3786    72  32.46  1.901  16.86   39.92  22.92     1.93      1.74

    """
  with_tool(() => {
    expect run_with("curves b.csv --cutoffs 1.2,1.5 --whole-tonnes", [("b.csv", ground)])
      == CommandResult { stdout: expected }
  })
}

test "it's the ore, the ore plus stockpile, and the total that are rounded" with scenarios {
  ground = """
    level,wet_kg,moisture,ni,fe,sio2,mgo,al2o3
    30,2500,0,2,20,40,20,2
    30,2500,0,0.5,20,40,20,2
    20,10400,0,2,20,40,20,2
    20,10400,0,1.2,20,40,20,2
    20,10600,0,0.5,20,40,20,2

    """
  expected = """
    Ore, stockpile and waste are in wet tonnes. Stockpile has at least 1% Ni.

    Level 30: 5 t
    cutoff %  ore t  stockpile t  waste t  dry ore t  Ni t  Fe t  SiO2 t  MgO t  Al2O3 t
        0.40      5            0        0          5     0     1       2      1        0
        0.80      3            0        2          3     0     1       1      1        0
        1.50      3            0        2          3     0     1       1      1        0
        2.50      0            3        2          0     0     0       0      0        0

    Level 20: 31 t
    cutoff %  ore t  stockpile t  waste t  dry ore t  Ni t  Fe t  SiO2 t  MgO t  Al2O3 t
        0.40     31            0        0         31     0     6      13      6        1
        0.80     21            0       10         21     0     4       8      4        0
        1.50     10           11       10         10     0     2       4      2        0
        2.50      0           21       10          0     0     0       0      0        0

    Whole pit: 36 t
    cutoff %  ore t  stockpile t  waste t  dry ore t  Ni t  Fe t  SiO2 t  MgO t  Al2O3 t
        0.40     36            0        0         36     0     7      15      7        1
        0.80     23            0       13         23     0     5       9      5        0
        1.50     13           10       13         13     0     3       5      3        0
        2.50      0           23       13          0     0     0       0      0        0

    """
  with_tool(() => {
    expect run_with("curves b.csv --cutoffs 0.4,0.8,1.5,2.5 --contained --whole-tonnes", [
      ("b.csv", ground),
    ]) == CommandResult { stdout: expected }
  })
}

test "curves has --whole-tonnes in its help, and plan refuses it" with scenarios {
  with_tool(() => {
    expect run_command("curves --help").stdout.contains("--whole-tonnes")
    expect run_with("plan b.csv p.csv --whole-tonnes", [
      ("b.csv", two_benches),
      ("p.csv", "period,from_level,to_level\nQ1,120,115\n"),
    ]) == refused("unknown option --whole-tonnes (see --help)")
  })
}

// Tenths of a tonne often make halves, and rows whose nearest tonnes don't add up.
type Tenths = Int where 0 <= it <= 30

test "whole tonnes add up, stay within a tonne and change no grade" (
  tenths: [Tenths; 4],
  wetness: Few,
) with scenarios {
  ground = List.filled_by(4, i => Block {
    wet_kg: u32(tenths[i] * 100),
    moisture: u32(wetness * 250_000),
    grades: [u32(i * 10_000), 10_000, 10_000, 10_000, 10_000],
  })

  lines = List.filled_by(4, i => "1,{tenths[i] * 100},{wetness * 25},{i},1,1,1,1\n")
  points = plain_points(ground, Grades { cutoffs: [0, 1, 2, 3, 4], stockpile: 1 })
  total = (tenths.sum() + 5) / 10

  with_tool(() => {
    usual = sections(
      run_with("curves b.csv --cutoffs 0:4:1", [("b.csv", header + lines.join(""))]).stdout
    )
    whole = sections(run_command("curves b.csv --cutoffs 0:4:1 --whole-tonnes").stdout)
    expect whole.map(section => section[0]) == ["Level 1: {total} t", "Whole pit: {total} t"]
    for at, section in whole {
      for i, point in points {
        (cells, usual_cells) = (section[2 + i].words().list(), usual[at][2 + i].words().list())
        expect cells[0] == usual_cells[0] and cells[6..] == usual_cells[6..]

        printed = cells[1..4].map(cell => i128(cell.to_int() else panic("a whole number")))
        exact_kg = [point.ore.wet_kg, point.stockpile_kg, point.waste_kg]
        expect printed.sum() == total and printed[0] == (exact_kg[0] + 500) / 1000
        for j, kg in exact_kg { expect (printed[j] * 1000 - kg).abs() < 1000 }
        expect printed[0] + printed[1] == (exact_kg[0] + exact_kg[1] + 500) / 1000
      }

      wastes = section[2..].map(row => row.words().list()[3].to_int() else panic("a whole number"))
      expect wastes.is_sorted()
      for i in 1..points.size {
        if points[i].waste_kg == points[i - 1].waste_kg { expect wastes[i] == wastes[i - 1] }
      }
    }
  })
}

// The next tests are about levels that a period names, and that have no blocks.
const eight_blocks = """
  level,rock,wet_kg,moisture,ni,fe,sio2,mgo,al2o3
  120,LIM,1010400,38.2,0.82,47.1,5.2,1.1,11.4
  120,LIM,1032750,37.5,1.08,45.3,7.9,1.8,9.6
  120,LIM,998210,39.0,1.27,42.8,11.4,3.2,8.1
  120,LIM,1021330,36.4,1.46,35.6,19.7,6.5,6.3
  115,LIM,1040120,36.1,1.31,38.9,15.2,4.8,7.2
  115,SAP,1102480,33.8,1.58,22.4,36.5,17.9,3.1
  115,SAP,1087960,34.6,1.94,18.7,39.1,21.3,2.2
  115,SAP,1115205,32.9,2.21,16.2,40.4,23.0,1.8

  """

test "a plan warns of a level that the export lost, and keeps its cutoff" with scenarios {
  expected = """
    Ore, stockpile and waste are in wet tonnes. Stockpile has at least 1% Ni.

    Q1 (levels 120 to 110, 8408.455 t): cutoff 0.80% Ni
    cutoff %     ore t  stockpile t  waste t  dry ore t    Ni t  H2O %   Ni %   Fe %  SiO2 %  MgO %  Al2O3 %  SiO2/MgO
        0.80  8408.455        0.000    0.000   5382.677  79.887  35.98  1.484  32.60   22.83  10.52     6.00      2.17

    Warning: periods name levels with no blocks: 110

    """
  with_tool(() => {
    expect run_with("plan b.csv p.csv", [
      ("b.csv", eight_blocks),
      ("p.csv", "period,from_level,to_level,max_dry_t\nQ1,120,110,6000\n"),
    ]) == CommandResult { stdout: expected }
  })
}

test "a weightless block gives a level blocks, and opening stock doesn't" with scenarios {
  ground = """
    level,wet_kg,moisture,ni,fe,sio2,mgo,al2o3
    40,700000,30,1.9,18,38,20,2
    30,1000000,30,2,18,38,20,2
    25,0,30,1.3,20,36,18,3
    10,500000,20,1.6,20,36,18,3

    """
  periods = """
    period,from_level,to_level,min_wet_t
    Q1,-2.50,12.5,500
    Q2,30,25,1000
    Q3,20,20,400
    Q4,,,100

    """
  opening = "{header}20,400000,30,1.55,20,36,18,3\n"
  expected = """
    Ore, stockpile and waste are in wet tonnes. Stockpile has at least 1% Ni.

    Q1 (levels 12.5 to -2.5, 500.000 t): cutoff 1.20% Ni
    cutoff %    ore t  stockpile t  waste t  dry ore t   Ni t  H2O %   Ni %   Fe %  SiO2 %  MgO %  Al2O3 %  SiO2/MgO
        1.20  500.000        0.000    0.000    400.000  6.400  20.00  1.600  20.00   36.00  18.00     3.00      2.00
    Stockpile: 400.000 + 0.000 added - 0.000 reclaimed = 400.000 t at 1.550% Ni

    Q2 (levels 30 to 25, 1000.000 t): cutoff 1.20% Ni
    cutoff %     ore t  stockpile t  waste t  dry ore t    Ni t  H2O %   Ni %   Fe %  SiO2 %  MgO %  Al2O3 %  SiO2/MgO
        1.20  1000.000        0.000    0.000    700.000  14.000  30.00  2.000  18.00   38.00  20.00     2.00      1.90
    Stockpile: 400.000 + 0.000 added - 0.000 reclaimed = 400.000 t at 1.550% Ni

    Q3 (level 20, 0.000 t): cutoff 1.20% Ni
    cutoff %  ore t  stockpile t  waste t  dry ore t   Ni t  H2O %  Ni %  Fe %  SiO2 %  MgO %  Al2O3 %  SiO2/MgO
        1.20  0.000        0.000    0.000      0.000  0.000      -     -     -       -      -        -         -
    Reclaim opening level 20 from 1.50% Ni: 400.000 t
     feed t  dry feed t   Ni t  H2O %   Ni %   Fe %  SiO2 %  MgO %  Al2O3 %  SiO2/MgO
    400.000     280.000  4.340  30.00  1.550  20.00   36.00  18.00     3.00      2.00
    Stockpile: 400.000 + 0.000 added - 400.000 reclaimed = 0.000 t

    Q4 (no mining): NO WORKABLE CUTOFF
    cutoff %  lots  why not
           -     0  no ore
    Stockpile: 0.000 + 0.000 added - 0.000 reclaimed = 0.000 t

    Levels in no period (700.000 t): 40

    Warning: periods name levels with no blocks: 20, 12.5, -2.5

    """
  with_tool(() => {
    expect run_with("plan b.csv p.csv --reclaim --opening o.csv --cutoffs 1.2,1.5", [
      ("b.csv", ground),
      ("p.csv", periods),
      ("o.csv", opening),
    ]) == CommandResult { exit_code: 1, stdout: expected }
  })
}

test "a plan warns of just those named levels that have no blocks" (
  first: Sample,
  others: List<Sample>,
  ends: List<(Few, Few)>,
  stock: Sample,
  is_reclaiming: Bool,
) with scenarios {
  samples = [first] + others.first_items(3)
  var periods = "period,from_level,to_level\n", ranges = List<(Few, Few)>()
  for (from, to) in ends + [(stock.level, stock.level)] {
    if ranges.any(((low, high)) => low <= max(from, to) and min(from, to) <= high) { continue }
    ranges.push((min(from, to), max(from, to)))
    periods.add("P,{from},{to}.0\n")
  }

  missing = [4, 3, 2, 1, 0].filter(
    level => ranges.any(((low, high)) => level == low or level == high)
      and samples.all(sample => sample.level != level)
  )
  listed = missing.map(level => "{level}").join(", ")
  with_tool(() => {
    options = if is_reclaiming { "--cutoffs 1 --reclaim --opening o.csv" } else { "--cutoffs 1" }
    output = run_with("plan b.csv p.csv {options}", [
      ("b.csv", header + samples.map(sample => sample.line()).join("")),
      ("p.csv", if is_reclaiming { "{periods}Rest,,\n" } else { periods }),
      ("o.csv", header + stock.line()),
    ]).stdout
    expect output.starts_with("Ore, ")
    expect output.cut_text("\n\nWarning: ").1
      == if missing.is_empty() { none } else { "periods name levels with no blocks: {listed}\n" }
  })
}

// The next tests are about how much of a file a message shows.
test "a message shows only the start of a long cell" with scenarios {
  cell = "0.{"1234567890".repeat(20)}"
  shown = "\"0.12345678901234567890123456789012345678...\""
  with_tool(() => {
    expect run_with("curves b.csv", [("b.csv", "{header}10,1000000,30,1.8,18,39,22,{cell}\n")])
      == refused(
        "b.csv, line 2: al2o3 is {shown}, but must be from 0 to 100, with up to 4 decimals"
      )
  })
}

const plan_with_every_file = "plan b.csv p.csv --reclaim --opening o.csv --cutoffs 1"

// Returns a copy of the file for each of its cells, with a # in that cell's place.
fn with_each_cell_marked(text: Str) -> List<Text> {
  rows = text.lines().map(line => line.split(',').map(cell => copy cell))
  var copies = List<Text>()
  for at, row in rows {
    for column in 0..row.size {
      var marked = copy rows
      marked[at][column] = "#"
      copies.push(marked.map(cells => cells.join(",")).join("\n"))
    }
  }

  copies
}

test "whichever cell is long, a message has just its first 40 characters" with scenarios {
  set_time_limit(120s)
  (letter, count) = each(("z", 40), ("z", 41), ("é", 40), ("鉱", 500))
  shown = letter.repeat(40) + if count > 40 { "..." } else { "" }

  // The periods share a level, so that there's a message about their names too.
  (name, text) = each<(Str, Text)>(
    (each("b.csv", "o.csv"), "{header}1,1,1,1,1,1,1,1"),
    ("p.csv", "period,from_level,to_level,min_ni,min_dry_t\nA,1,1,1,1\nB,1,1,1,1"),
  )
  with_tool(() => {
    for marked in with_each_cell_marked(text) {
      short = run_with(plan_with_every_file, [(name, marked)])
      expect short.exit_code == 2
      expect run_with(plan_with_every_file, [(name, marked.replace("#", letter.repeat(count)))])
        == CommandResult { ..short, stderr: short.stderr.replace("#", shown) }
    }
  })
}

// The rest are about finding the header.
test "blank lines above the header are ignored, but counted" with scenarios {
  expected = """
    Ore, stockpile and waste are in wet tonnes. Stockpile has at least 1% Ni.

    Q1 (level 10, 2000.000 t): cutoff 1.50% Ni
    cutoff %     ore t  stockpile t  waste t  dry ore t    Ni t  H2O %   Ni %   Fe %  SiO2 %  MgO %  Al2O3 %  SiO2/MgO
        1.50  1000.000     1000.000    0.000    700.000  12.600  30.00  1.800  18.00   39.00  22.00     2.00      1.77

    """
  ground = "\n{header}10,1000000,30,1.8,18,39,22,2\n10,1000000,30,1.3,40,10,3,8\n"
  with_tool(() => {
    expect run_with(
      "plan - p.csv --cutoffs 1.2,1.5",
      [("p.csv", "\u{feff}\r\n  \r\nperiod,from_level,to_level,min_ni\r\nQ1,10,10,1.7\r\n")],
      input: ground,
    ) == CommandResult { stdout: expected }
    expect run_with("curves b.csv", [("b.csv", "\n{ground.replace("1.3", "-99")}")])
      == refused("b.csv, line 5: ni is \"-99\", but must be from 0 to 100, with up to 4 decimals")
  })
}

const wants_commas = "the header has semicolons, but its cells must be separated by commas"
const wants_utf8 = "the file is in UTF-16, but must be saved as UTF-8"

test "a file with semicolons is asked for commas" with scenarios {
  with_tool(() => {
    expect run_with("curves b.csv", [
      ("b.csv", "{header.replace(",", ";")}10;1000000;30;1,8;18;39;22;2\n"),
    ]) == refused("b.csv, line 1: {wants_commas}")
  })
}

fn in_utf16(text: Str, is_big_endian: Bool) -> List<u8> {
  var units = List<u16>(), bytes = List<u8>()
  units.extend_utf16("\u{feff}{text}")
  for unit in units {
    if is_big_endian { bytes.put_be16(unit) } else { bytes.put_le16(unit) }
  }

  bytes
}

test "a file in UTF-16 is asked for UTF-8" with scenarios {
  with_tool(() => {
    expect run_with(plan_with_every_file, [("b.csv", in_utf16(four_blocks, false))])
      == refused("b.csv, line 1: {wants_utf8}")
  })
}

table Blank | line: Str {
  bare      | "\n"
  windows   | "\r\n"
  spaced    | " \t \r\n"
}

table InputFile | path: Str | text: Str {
  pit           | "b.csv"   | four_blocks
  opening       | "o.csv"   | four_blocks
  periods       | "p.csv"   | one_period
}

test "in any file, blank lines above the header change nothing but line numbers" (
  file: InputFile,
  has_mark: Bool,
  blanks: List<Blank>,
) with scenarios {
  top = (if has_mark { "\u{feff}" } else { "" }) + blanks.map(blank => blank.line).join("")
  with_tool(() => {
    usual = run_with(plan_with_every_file, [(file.path, file.text)])
    expect usual.exit_code == 0
      and run_with(plan_with_every_file, [(file.path, top + file.text)]) == usual
    expect run_with(plan_with_every_file, [(file.path, top)]) == refused("{file.path} is empty")
    expect run_with(plan_with_every_file, [(file.path, "{top} ")])
      == refused("{file.path} is empty")

    for (text, number) in [("x\n", 1), ("{file.text}\nx\n", file.text.count("\n") + 2)] {
      message = run_with(plan_with_every_file, [(file.path, text)]).stderr
      expect message.starts_with("cutoff: {file.path}, line {number}: ")
      expect run_with(plan_with_every_file, [(file.path, top + text)]) == CommandResult {
        exit_code: 2,
        stderr: message.replace("line {number}:", "line {number + blanks.size}:"),
      }
    }
  })
}

test "any file that was saved in the wrong form is told which" with scenarios {
  set_time_limit(120s)
  file = each(InputFile.all)
  (quote, ending) = (each("", "\""), each("\n", "\r\n", "\r"))
  rows = file.text.lines().map(line => line.split(',').map(cell => "{quote}{cell}{quote}"))
  with_commas = rows.map(row => row.join(",") + ending).join("")
  with_semicolons = with_commas.replace(",", ";")
  at_line_1 = "{file.path}, line 1:"
  with_tool(() => {
    expect run_with(plan_with_every_file, [
      (file.path, in_utf16(each(with_commas, with_semicolons), each(true, false))),
    ]) == refused("{at_line_1} {wants_utf8}")

    if ending == "\r" {
      expect run_with(plan_with_every_file, [(file.path, with_commas)])
        == refused("{at_line_1} a CR isn't followed by an LF")
    } else {
      expect run_with(plan_with_every_file, [(file.path, with_semicolons)])
        == refused("{at_line_1} {wants_commas}")
      expect run_with(plan_with_every_file, [(file.path, ending + with_semicolons)])
        == refused("{file.path}, line 2: {wants_commas}")
    }
  })
}

test "a header with commas may have semicolons too, and CR endings are the first thing to mend"
    with scenarios {
  with_tool(() => {
    usual = run_command("curves b.csv")
    expect run_with("curves b.csv", [("b.csv", four_blocks.replace("\n", ",a;b\n"))]) == usual
    expect run_with("curves b.csv", [("b.csv", four_blocks.replace(",", ";").replace("\n", "\r"))])
      == refused("b.csv, line 1: a CR isn't followed by an LF")
  })
}
