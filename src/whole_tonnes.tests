import server/scenarios { CommandResult, run_command }
import ./block { Block }
import ./curve { Thresholds }
import ./fixtures { Few }
import ./main { block_header, eight_blocks, refused, run_with, with_tool }
import ./plain { plain_points }
import ./printed { sections }
import ./totals { Totals }

// Returns the ore, the stockpile and the waste.
fn rounded(ore_kg: i128, stockpile_kg: i128, waste_kg: i128) -> (i128, i128, i128) {
  row = WholeTonnes.of(Point { cutoff: 1, ore: Totals { wet_kg: ore_kg }, stockpile_kg, waste_kg })
  (row.ore, row.stockpile, row.waste)
}

test "the stockpile is the rounded ore plus stockpile, less the rounded ore" {
  expect rounded(998_150, 1_032_900, 1_010_100) == (998, 1033, 1010)
  expect rounded(0, 2500, 0) == (0, 3, 0)
  expect rounded(300, 300, 600) == (0, 1, 0)
  expect rounded(0, 0, 0) == (0, 0, 0)
}

test "a row whose nearest tonnes are a tonne short still adds up" {
  expect rounded(1400, 1300, 1200) == (1, 2, 1)
  expect rounded(1400, 1200, 1300) == (1, 2, 1)
  expect rounded(499, 0, 1) == (0, 0, 1)
  expect rounded(0, 1400, 1400) == (0, 1, 2)
}

test "so does one whose nearest tonnes are a tonne over" {
  expect rounded(1500, 1600, 1700) == (2, 1, 2)
  expect rounded(1500, 1700, 1600) == (2, 1, 2)
  expect rounded(2500, 0, 2500) == (3, 0, 2)
  expect rounded(0, 2500, 2500) == (0, 3, 2)
}

const two_benches = """
  level,wet_kg,moisture,ni,fe,sio2,mgo,al2o3
  120,1010100,38.2,0.82,47.1,5.2,1.1,11.4
  120,1032900,37.5,1.08,45.3,7.9,1.8,9.6
  120,998150,39,1.57,42.8,11.4,3.2,8.1
  115,1040080,36.1,1.31,38.9,15.2,4.8,7.2
  115,1087860,34.6,1.94,18.7,39.1,21.3,2.2

  """

test "--whole-tonnes rounds the titles and every column of tonnes" with scenarios {
  expected = """
    Ore, stockpile and waste are in wet tonnes. Stockpile has at least 1% Ni.

    Level 120: 3041 t
    cutoff %  ore t  stockpile t  waste t  dry ore t  Ni t  H2O %   Ni %   Fe %  SiO2 %  MgO %  Al2O3 %  SiO2/MgO
        1.20    998         1033     1010        609    10  39.00  1.570  42.80   11.40   3.20     8.10      3.56
        1.50    998         1033     1010        609    10  39.00  1.570  42.80   11.40   3.20     8.10      3.56
        1.80      0         2031     1010          0     0      -      -      -       -      -        -         -

    Level 115: 2128 t
    cutoff %  ore t  stockpile t  waste t  dry ore t  Ni t  H2O %   Ni %   Fe %  SiO2 %  MgO %  Al2O3 %  SiO2/MgO
        1.20   2128            0        0       1376    23  35.33  1.636  28.46   27.56  13.33     4.61      2.07
        1.50   1088         1040        0        711    14  34.60  1.940  18.70   39.10  21.30     2.20      1.84
        1.80   1088         1040        0        711    14  34.60  1.940  18.70   39.10  21.30     2.20      1.84

    Whole pit: 5169 t
    cutoff %  ore t  stockpile t  waste t  dry ore t  Ni t  H2O %   Ni %   Fe %  SiO2 %  MgO %  Al2O3 %  SiO2/MgO
        1.20   3126         1033     1010       1985    32  36.50  1.616  32.86   22.60  10.22     5.68      2.21
        1.50   2086         2073     1010       1320    23  36.71  1.769  29.81   26.33  12.95     4.92      2.03
        1.80   1088         3071     1010        711    14  34.60  1.940  18.70   39.10  21.30     2.20      1.84

    """
  with_tool(() => {
    expect run_with("curves b.csv --cutoffs 1.2,1.5,1.8 --whole-tonnes", [("b.csv", two_benches)])
      == CommandResult { stdout: expected }
  })
}

test "it rounds contained tonnes too" with scenarios {
  expected = """
    Ore, stockpile and waste are in wet tonnes. Stockpile has at least 0.5% Ni.

    Level 120: 3041 t
    cutoff %  ore t  stockpile t  waste t  dry ore t  Ni t  Fe t  SiO2 t  MgO t  Al2O3 t
        1.20    998         2043        0        609    10   261      69     19       49
        1.80      0         3041        0          0     0     0       0      0        0

    Level 115: 2128 t
    cutoff %  ore t  stockpile t  waste t  dry ore t  Ni t  Fe t  SiO2 t  MgO t  Al2O3 t
        1.20   2128            0        0       1376    23   392     379    183       64
        1.80   1088         1040        0        711    14   133     278    152       16

    Whole pit: 5169 t
    cutoff %  ore t  stockpile t  waste t  dry ore t  Ni t  Fe t  SiO2 t  MgO t  Al2O3 t
        1.20   3126         2043        0       1985    32   652     449    203      113
        1.80   1088         4081        0        711    14   133     278    152       16

    """
  with_tool(() => {
    expect run_with("curves b.csv --cutoffs 1.2,1.8 --stockpile 0.5 --contained --whole-tonnes", [
      ("b.csv", two_benches),
    ]) == CommandResult { stdout: expected }
  })
}

test "half a tonne rounds up" with scenarios {
  ground = "{block_header}10,2500,0,20,20,40,20,0\n"
  expected = """
    Ore, stockpile and waste are in wet tonnes. Stockpile has at least 1% Ni.

    Level 10: 3 t
    cutoff %  ore t  stockpile t  waste t  dry ore t  Ni t  H2O %    Ni %   Fe %  SiO2 %  MgO %  Al2O3 %  SiO2/MgO
        1.50      3            0        0          3     1   0.00  20.000  20.00   40.00  20.00     0.00      2.00
       25.00      0            3        0          0     0      -       -      -       -      -        -         -

    Whole pit: 3 t
    cutoff %  ore t  stockpile t  waste t  dry ore t  Ni t  H2O %    Ni %   Fe %  SiO2 %  MgO %  Al2O3 %  SiO2/MgO
        1.50      3            0        0          3     1   0.00  20.000  20.00   40.00  20.00     0.00      2.00
       25.00      0            3        0          0     0      -       -      -       -      -        -         -

    """
  with_tool(() => {
    expect run_with("curves b.csv --cutoffs 1.5,25 --whole-tonnes", [("b.csv", ground)])
      == CommandResult { stdout: expected }
  })
}

test "a little ore that prints as 0 still shows its grades" with scenarios {
  ground = "{block_header}10,400,30,1.8,18,39,22,2\n10,2000,10,0.4,7,41,37,1\n"
  expected = """
    Ore, stockpile and waste are in wet tonnes. Stockpile has at least 1% Ni.

    Level 10: 2 t
    cutoff %  ore t  stockpile t  waste t  dry ore t  Ni t  H2O %   Ni %   Fe %  SiO2 %  MgO %  Al2O3 %  SiO2/MgO
        1.50      0            0        2          0     0  30.00  1.800  18.00   39.00  22.00     2.00      1.77

    Whole pit: 2 t
    cutoff %  ore t  stockpile t  waste t  dry ore t  Ni t  H2O %   Ni %   Fe %  SiO2 %  MgO %  Al2O3 %  SiO2/MgO
        1.50      0            0        2          0     0  30.00  1.800  18.00   39.00  22.00     2.00      1.77

    """
  with_tool(() => {
    expect run_command("curves - --cutoffs 1.5 --whole-tonnes", input: ground)
      == CommandResult { stdout: expected }
  })
}

test "rounding starts from the exact mass, and not from three decimals" with scenarios {
  ground = "{block_header}10,5000,50.008,1.6,20,40,20,2\n"
  expected = """
    Ore, stockpile and waste are in wet tonnes. Stockpile has at least 1% Ni.

    Level 10: 5 t
    cutoff %  ore t  stockpile t  waste t  dry ore t  Ni t  H2O %   Ni %   Fe %  SiO2 %  MgO %  Al2O3 %  SiO2/MgO
        1.50      5            0        0          2     0  50.01  1.600  20.00   40.00  20.00     2.00      2.00

    Whole pit: 5 t
    cutoff %  ore t  stockpile t  waste t  dry ore t  Ni t  H2O %   Ni %   Fe %  SiO2 %  MgO %  Al2O3 %  SiO2/MgO
        1.50      5            0        0          2     0  50.01  1.600  20.00   40.00  20.00     2.00      2.00

    """
  with_tool(() => {
    expect run_with("curves b.csv --cutoffs 1.5 --whole-tonnes", [("b.csv", ground)])
      == CommandResult { stdout: expected }
  })
}

test "large tonnages have no separators" with scenarios {
  ground = """
    level,wet_kg,moisture,ni,fe,sio2,mgo,al2o3
    10,4294967295,30,1.8,18,39,22,2
    10,4294966900,35,1.2,40,10,3,8
    10,4000000000,12,0.4,7,41,37,1

    """
  expected = """
    Ore, stockpile and waste are in wet tonnes. Stockpile has at least 1% Ni.

    Level 10: 12589934 t
    cutoff %    ore t  stockpile t  waste t  dry ore t   Ni t  H2O %   Ni %   Fe %  SiO2 %  MgO %  Al2O3 %  SiO2/MgO
        1.00  8589934            0  4000000    5798206  87617  32.50  1.511  28.59   25.04  12.85     4.89      1.95
        1.50  4294967      4294967  4000000    3006477  54117  30.00  1.800  18.00   39.00  22.00     2.00      1.77
        2.00        0      8589934  4000000          0      0      -      -      -       -      -        -         -

    Whole pit: 12589934 t
    cutoff %    ore t  stockpile t  waste t  dry ore t   Ni t  H2O %   Ni %   Fe %  SiO2 %  MgO %  Al2O3 %  SiO2/MgO
        1.00  8589934            0  4000000    5798206  87617  32.50  1.511  28.59   25.04  12.85     4.89      1.95
        1.50  4294967      4294967  4000000    3006477  54117  30.00  1.800  18.00   39.00  22.00     2.00      1.77
        2.00        0      8589934  4000000          0      0      -      -      -       -      -        -         -

    """
  with_tool(() => {
    expect run_with("curves b.csv --cutoffs 1,1.5,2 --whole-tonnes", [("b.csv", ground)])
      == CommandResult { stdout: expected }
  })
}

test "without the option, half a tonne is printed exactly" with scenarios {
  ground = "{block_header}10,2500,0,20,20,40,20,0\n"
  expected = """
    Ore, stockpile and waste are in wet tonnes. Stockpile has at least 1% Ni.

    Level 10: 2.500 t
    cutoff %  ore t  stockpile t  waste t  dry ore t   Ni t  H2O %    Ni %   Fe %  SiO2 %  MgO %  Al2O3 %  SiO2/MgO
        1.50  2.500        0.000    0.000      2.500  0.500   0.00  20.000  20.00   40.00  20.00     0.00      2.00

    Whole pit: 2.500 t
    cutoff %  ore t  stockpile t  waste t  dry ore t   Ni t  H2O %    Ni %   Fe %  SiO2 %  MgO %  Al2O3 %  SiO2/MgO
        1.50  2.500        0.000    0.000      2.500  0.500   0.00  20.000  20.00   40.00  20.00     0.00      2.00

    """
  with_tool(() => {
    expect run_with("curves b.csv --cutoffs 1.5", [("b.csv", ground)])
      == CommandResult { stdout: expected }
  })
}

test "a row adds up to its title, even if its nearest tonnes don't" with scenarios {
  ground = "{block_header}10,2500,0,20,20,40,20,0\n10,2500,0,0.5,20,40,20,0\n"
  expected = """
    Whole pit: 5 t
    cutoff %  ore t  stockpile t  waste t  dry ore t  Ni t  Fe t  SiO2 t  MgO t  Al2O3 t
        1.50      3            0        2          3     1     1       1      1        0
       25.00      0            3        2          0     0     0       0      0        0

    """
  with_tool(() => {
    expect run_with("curves b.csv --cutoffs 1.5,25 --contained --whole-tonnes", [
      ("b.csv", ground),
    ]).stdout.ends_with(expected)
  })
}

test "the same waste prints the same at both cutoffs" with scenarios {
  ground = eight_blocks + """
    110,SAP,1130640,31.7,2.05,14.9,41.2,24.6,1.5
    110,SAP,1168900,29.5,1.73,12.8,42.0,27.1,1.2
    110,SAP,1204315,26.3,1.22,10.1,42.7,30.8,0.9
    110,BRK,1562080,12.4,0.41,6.6,41.5,38.2,0.6

    """
  expected = """
    Ore, stockpile and waste are in wet tonnes. Stockpile has at least 1% Ni.

    Level 120: 4063 t
    cutoff %  ore t  stockpile t  waste t  dry ore t  Ni t  H2O %   Ni %   Fe %  SiO2 %  MgO %  Al2O3 %  SiO2/MgO
        1.20   2020         1032     1011       1258    17  37.69  1.368  39.08   15.68   4.90     7.17      3.20
        1.50      0         3052     1011          0     0      -      -      -       -      -        -         -

    Level 115: 4346 t
    cutoff %  ore t  stockpile t  waste t  dry ore t  Ni t  H2O %   Ni %   Fe %  SiO2 %  MgO %  Al2O3 %  SiO2/MgO
        1.20   4346            0        0       2854    51  34.32  1.772  23.69   33.21  17.03     3.49      1.95
        1.50   3306         1040        0       2190    42  33.76  1.912  19.08   38.68  20.75     2.36      1.86

    Level 110: 5066 t
    cutoff %  ore t  stockpile t  waste t  dry ore t  Ni t  H2O %   Ni %   Fe %  SiO2 %  MgO %  Al2O3 %  SiO2/MgO
        1.20   3504            0     1562       2484    41  29.11  1.647  12.49   42.00  27.64     1.19      1.52
        1.50   2300         1204     1562       1596    30  30.58  1.885  13.82   41.61  25.89     1.35      1.61

    Whole pit: 13474 t
    cutoff %  ore t  stockpile t  waste t  dry ore t  Ni t  H2O %   Ni %   Fe %  SiO2 %  MgO %  Al2O3 %  SiO2/MgO
        1.20   9869         1033     2572       6597   109  33.16  1.648  22.41   33.18  18.72     3.32      1.77
        1.50   5605         5297     2572       3786    72  32.46  1.901  16.86   39.92  22.92     1.93      1.74

    """
  with_tool(() => {
    expect run_with("curves b.csv --cutoffs 1.2,1.5 --whole-tonnes", [("b.csv", ground)])
      == CommandResult { stdout: expected }
  })
}

test "it's the ore, the ore plus stockpile, and the total that are rounded" with scenarios {
  ground = """
    level,wet_kg,moisture,ni,fe,sio2,mgo,al2o3
    30,2500,0,2,20,40,20,2
    30,2500,0,0.5,20,40,20,2
    20,10400,0,2,20,40,20,2
    20,10400,0,1.2,20,40,20,2
    20,10600,0,0.5,20,40,20,2

    """
  expected = """
    Ore, stockpile and waste are in wet tonnes. Stockpile has at least 1% Ni.

    Level 30: 5 t
    cutoff %  ore t  stockpile t  waste t  dry ore t  Ni t  Fe t  SiO2 t  MgO t  Al2O3 t
        0.40      5            0        0          5     0     1       2      1        0
        0.80      3            0        2          3     0     1       1      1        0
        1.50      3            0        2          3     0     1       1      1        0
        2.50      0            3        2          0     0     0       0      0        0

    Level 20: 31 t
    cutoff %  ore t  stockpile t  waste t  dry ore t  Ni t  Fe t  SiO2 t  MgO t  Al2O3 t
        0.40     31            0        0         31     0     6      13      6        1
        0.80     21            0       10         21     0     4       8      4        0
        1.50     10           11       10         10     0     2       4      2        0
        2.50      0           21       10          0     0     0       0      0        0

    Whole pit: 36 t
    cutoff %  ore t  stockpile t  waste t  dry ore t  Ni t  Fe t  SiO2 t  MgO t  Al2O3 t
        0.40     36            0        0         36     0     7      15      7        1
        0.80     23            0       13         23     0     5       9      5        0
        1.50     13           10       13         13     0     3       5      3        0
        2.50      0           23       13          0     0     0       0      0        0

    """
  with_tool(() => {
    expect run_with("curves b.csv --cutoffs 0.4,0.8,1.5,2.5 --contained --whole-tonnes", [
      ("b.csv", ground),
    ]) == CommandResult { stdout: expected }
  })
}

test "curves has --whole-tonnes in its help, and plan refuses it" with scenarios {
  with_tool(() => {
    expect run_command("curves --help").stdout.contains("--whole-tonnes")
    expect run_with("plan b.csv p.csv --whole-tonnes", [
      ("b.csv", two_benches),
      ("p.csv", "period,from_level,to_level\nQ1,120,115\n"),
    ]) == refused("unknown option --whole-tonnes (see --help)")
  })
}

// Tenths of a tonne often make halves, and rows whose nearest tonnes don't add up.
type Tenths = Int where 0 <= it <= 30

test "whole tonnes add up, stay within a tonne and change no grade" (
  tenths: [Tenths; 4],
  wetness: Few,
) with scenarios {
  ground = List.filled_by(4, i => Block {
    wet_kg: u32(tenths[i] * 100),
    moisture: u32(wetness * 250_000),
    grades: [u32(i * 10_000), 10_000, 10_000, 10_000, 10_000],
  })

  lines = List.filled_by(4, i => "1,{tenths[i] * 100},{wetness * 25},{i},1,1,1,1\n")
  points = plain_points(ground, Thresholds { cutoffs: [0, 1, 2, 3, 4], stockpile: 1 })
  total = (tenths.sum() + 5) / 10

  with_tool(() => {
    usual = sections(
      run_with("curves b.csv --cutoffs 0:4:1", [("b.csv", block_header + lines.join(""))]).stdout
    )
    whole = sections(run_command("curves b.csv --cutoffs 0:4:1 --whole-tonnes").stdout)
    expect whole.map(section => section[0]) == ["Level 1: {total} t", "Whole pit: {total} t"]
    for at, section in whole {
      for i, point in points {
        (cells, usual_cells) = (section[2 + i].words().list(), usual[at][2 + i].words().list())
        expect cells[0] == usual_cells[0] and cells[6..] == usual_cells[6..]

        printed = cells[1..4].map(cell => i128(cell.to_int() else panic("a whole number")))
        exact_kg = [point.ore.wet_kg, point.stockpile_kg, point.waste_kg]
        expect printed.sum() == total and printed[0] == (exact_kg[0] + 500) / 1000
        for j, kg in exact_kg { expect (printed[j] * 1000 - kg).abs() < 1000 }
        expect printed[0] + printed[1] == (exact_kg[0] + exact_kg[1] + 500) / 1000
      }

      wastes = section[2..].map(row => row.words().list()[3].to_int() else panic("a whole number"))
      expect wastes.is_sorted()
      for i in 1..points.size {
        if points[i].waste_kg == points[i - 1].waste_kg { expect wastes[i] == wastes[i - 1] }
      }
    }
  })
}
