import server/scenarios { CommandResult, run_command }
import ./block { Block }
import ./fixtures { pit_of }
import ./ground { Entry }
import ./main { block_header, four_blocks, run_with, with_tool }
import ./plain { plain_points, plain_totals, unpooled_curve }
import ./printed { in_tonnes, masses_in, masses_of, sections }

// With so few grades, a block often has exactly a cutoff's grade or the stockpile's.
type Step = Int where 0 <= it <= 4

fn grade_at(step: Step) -> Percent { Percent.units(step * 5000) }

fn with_nickel(take block: Block, step: Step) -> Block {
  block.grades[0] = ppm(grade_at(step))
  block
}

test "a curve matches the plain version" (blocks: List<Block>, thresholds: Thresholds) {
  curve = unpooled_curve(blocks, thresholds)
  expect curve.total_kg == plain_totals(blocks).wet_kg
  expect curve.points == plain_points(blocks, thresholds)
}

test "so does one that's added up from two parts, with grades that tie" (
  ground: List<(Block, Step)>,
  stockpile: Step,
  cut: u8,
) {
  blocks = ground.map(((block, step)) => with_nickel(block, step))
  thresholds = Thresholds { cutoffs: [0, 0.5, 1, 1.5, 2], stockpile: grade_at(stockpile) }
  at = cut % (blocks.size + 1)
  entries = blocks.map(block => Entry { level: 0, block })
  curve = pit_of([entries[..at], entries[at..]], thresholds).curve_of([0])
  expect curve.total_kg == plain_totals(blocks).wet_kg
  expect curve.points == plain_points(blocks, thresholds)
}

test "water changes neither the dry mass nor the metal" (block: Block, dry_kg: u16) {
  thresholds = Thresholds { cutoffs: [0], stockpile: 0 }
  dry = unpooled_curve([Block { ..block, wet_kg: dry_kg, moisture: 0 }], thresholds)
  soaked =
    unpooled_curve([Block { ..block, wet_kg: u32(dry_kg) * 4, moisture: 750_000 }], thresholds)
  expect soaked.points[0].ore.dry_mg == dry.points[0].ore.dry_mg
  expect soaked.points[0].ore.contents_ng == dry.points[0].ore.contents_ng
}

test "curves prints a table for each level, and one for the pit" with scenarios {
  expected = """
    Ore, stockpile and waste are in wet tonnes. Stockpile has at least 1% Ni.

    Level 10: 150.001 t
    cutoff %    ore t  stockpile t  waste t  dry ore t   Ni t  H2O %   Ni %   Fe %  SiO2 %  MgO %  Al2O3 %  SiO2/MgO
        1.20  100.000        0.000   50.001     60.000  0.720  40.00  1.200  45.00    8.00   2.00     9.00      4.00
       1.505    0.000      100.000   50.001      0.000  0.000      -      -      -       -      -        -         -

    Level 5: 300.000 t
    cutoff %    ore t  stockpile t  waste t  dry ore t   Ni t  H2O %   Ni %   Fe %  SiO2 %  MgO %  Al2O3 %  SiO2/MgO
        1.20  300.000        0.000    0.000    220.000  3.700  26.67  1.682  15.82   37.45  21.45     2.27      1.75
       1.505  100.000      200.000    0.000     80.000  1.600  20.00  2.000  12.00   40.00  24.00     1.00      1.67

    Whole pit: 450.001 t
    cutoff %    ore t  stockpile t  waste t  dry ore t   Ni t  H2O %   Ni %   Fe %  SiO2 %  MgO %  Al2O3 %  SiO2/MgO
        1.20  400.000        0.000   50.001    280.000  4.420  30.00  1.579  22.07   31.14  17.29     3.71      1.80
       1.505  100.000      300.000   50.001     80.000  1.600  20.00  2.000  12.00   40.00  24.00     1.00      1.67

    """
  with_tool(() => {
    expect run_command("curves b.csv --cutoffs 1.505,1.2") == CommandResult { stdout: expected }
    expect run_command(
      "curves - --cutoffs 1.505,1.2",
      input: "\u{feff}{four_blocks.replace("\n", "\r\n")}",
    ) == CommandResult { stdout: expected }
  })
}

test "it can show contained tonnes, and use another stockpile grade" with scenarios {
  expected = """
    Whole pit: 450.001 t
    cutoff %    ore t  stockpile t  waste t  dry ore t   Ni t    Fe t  SiO2 t   MgO t  Al2O3 t
        1.50  300.000      150.001    0.000    220.000  3.700  34.800  82.400  47.200    5.000

    """
  with_tool(() => {
    result = run_command("curves b.csv --cutoffs 1.5 --stockpile 0.7 --contained")
    expect result.stdout.contains(expected)
  })
}

test "curves reads an untidy file, and sorts its cutoffs and drops their repeats" with scenarios {
  lines = [
    `Al2O3,rock, MgO,SiO2,Fe,"Ni",moisture,WET_KG,level`,
    `2,"soft, red",20,40,10,2,50,1000000,-2.5`,
    "",
    `4,LIM, 10 ,20,"40",0.900000,20,500000.0,-2.50`,
    "1,BRK,30,42,8,0.4,10,250001,0",
  ]
  expected = """
    Ore, stockpile and waste are in wet tonnes. Stockpile has at least 1% Ni.

    Level 0: 250.001 t
    cutoff %  ore t  stockpile t  waste t  dry ore t   Ni t   Fe t  SiO2 t  MgO t  Al2O3 t
        0.50  0.000        0.000  250.001      0.000  0.000  0.000   0.000  0.000    0.000
        0.90  0.000        0.000  250.001      0.000  0.000  0.000   0.000  0.000    0.000
       1.125  0.000        0.000  250.001      0.000  0.000  0.000   0.000  0.000    0.000
        2.00  0.000        0.000  250.001      0.000  0.000  0.000   0.000  0.000    0.000

    Level -2.5: 1500.000 t
    cutoff %     ore t  stockpile t  waste t  dry ore t    Ni t     Fe t   SiO2 t    MgO t  Al2O3 t
        0.50  1500.000        0.000    0.000    900.000  13.600  210.000  280.000  140.000   26.000
        0.90  1500.000        0.000    0.000    900.000  13.600  210.000  280.000  140.000   26.000
       1.125  1000.000        0.000  500.000    500.000  10.000   50.000  200.000  100.000   10.000
        2.00  1000.000        0.000  500.000    500.000  10.000   50.000  200.000  100.000   10.000

    Whole pit: 1750.001 t
    cutoff %     ore t  stockpile t  waste t  dry ore t    Ni t     Fe t   SiO2 t    MgO t  Al2O3 t
        0.50  1500.000        0.000  250.001    900.000  13.600  210.000  280.000  140.000   26.000
        0.90  1500.000        0.000  250.001    900.000  13.600  210.000  280.000  140.000   26.000
       1.125  1000.000        0.000  750.001    500.000  10.000   50.000  200.000  100.000   10.000
        2.00  1000.000        0.000  750.001    500.000  10.000   50.000  200.000  100.000   10.000

    """
  with_tool(() => {
    expect run_with("curves b.csv --contained --cutoffs 2,0.5:1:0.4,0.9,1.125", [
      ("b.csv", lines.join("\r\n")),
    ]) == CommandResult { stdout: expected }
  })
}

test "every level is printed once with its own curve, when they take several batches"
    with scenarios {
  set_time_limit(120s)
  thresholds = Thresholds {
    cutoffs: List.filled_by(301, i => Percent.units(100 * i)),
    stockpile: 1,
  }

  ground = List.filled_by(40, i => Block {
    wet_kg: u32(1000 + i),
    moisture: 0,
    grades: [u32(700 * i), 0, 0, 0, 0],
  })

  var input: Text = block_header
  for i, block in ground {
    input.add("{i % 20},{block.wet_kg},0,{Percent.units(block.grades[0])},0,0,0,0\n")
  }

  with_tool(() => {
    printed = sections(run_command("curves - --cutoffs 0:3:0.01", input: input).stdout)
    parts = List.filled_by(
      20,
      i => ("Level {19 - i}", ground[19 - i..20 - i] + ground[39 - i..40 - i]),
    ) + [("Whole pit", ground)]
    expect printed.size == parts.size
    for i, (name, part) in parts {
      expect printed[i][0] == "{name}: {in_tonnes(plain_totals(part).wet_kg)} t"
      expect printed[i][2..].map(row => masses_in(row))
        == plain_points(part, thresholds).map(masses_of)
    }
  })
}
