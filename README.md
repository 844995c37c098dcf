# Nickel Cutoff Grade Planner

`cutoff` is a command for the planners of a nickel pit. You give it one file that describes the ground,
and another that says what the processing plant needs in each period. It tells you which ground to
send to the plant in each period, or why nothing that it tried would do.

The ground is described as **blocks**, each with a weight, a moisture and a chemical makeup. A
**grade** is a share of a block's dry mass, and the **cutoff** is the lowest nickel grade that's sent
to the plant. The cutoff divides the blocks three ways:

- A block is **ore** if its nickel is at or above the cutoff. It goes to the plant.
- Any other block is **stockpile** if its nickel is at or above the stockpile grade, which is 1% unless
  you choose another. It's kept for later.
- The rest is **waste**.

A higher cutoff gives richer ore, but less of it. So the program tries a list of cutoffs, called the
**candidates**, and recommends the lowest one whose ore meets all of the plant's limits.

## From two files to a plan
Build the program with `stet release -o out/cutoff`. The examples here run from the project's top
folder.

### 1. Describe the ground
The block file is CSV, with a line for each block. It may have millions.

    $ head -3 examples/blocks.csv
    level,rock,wet_kg,moisture,ni,fe,sio2,mgo,al2o3
    120,LIM,1010400,38.2,0.82,47.1,5.2,1.1,11.4
    120,LIM,1032750,37.5,1.08,45.3,7.9,1.8,9.6

| Column | Meaning |
|-|-|
| `level` | The mining level, as a bench number or an elevation |
| `wet_kg` | The weight as mined, in whole kilograms, up to 4,294,967,295 |
| `moisture` | Water, in % of the wet mass |
| `ni`, `fe`, `sio2`, `mgo`, `al2o3` | The grades of nickel and four impurities, in % of the dry mass |

Other columns, such as `rock` or coordinates, are ignored.

### 2. Say what the plant needs
The periods' file is CSV too. Each line says which levels a period mines, and sets limits on its
**feed**, which is all that the plant gets in that period.

    $ cat examples/periods.csv
    period,from_level,to_level,min_dry_t,max_dry_t,min_ni,max_fe,max_sio2_mgo
    2027-Q1,120,115,2000,3000,1.7,24,2.1
    2027-Q2,110,110,2000,3000,1.7,24,2.1

Both of these periods need 2,000 to 3,000 dry tonnes, with at least 1.7% nickel, at most 24% iron, and
at most 2.1 times as much SiO2 as MgO.

| Column | Meaning |
|-|-|
| `period` | The period's name |
| `from_level`, `to_level` | It mines both of these levels and all between. Two periods can't share a level |
| `min_…`, `max_…` | Limits on its feed, for any of `wet_t` and `dry_t` (in tonnes), `moisture`, `ni`, `fe`, `sio2`, `mgo`, `al2o3` and the ratio `sio2_mgo`. An empty cell sets no limit |

Any other column is refused, so that a misspelled limit isn't lost.

### 3. Make the plan
This tries the cutoffs from 1.2% to 1.8%, in steps of 0.3:

    $ out/cutoff plan examples/blocks.csv examples/periods.csv --cutoffs 1.2:1.8:0.3
    Ore, stockpile and waste are in wet tonnes. Stockpile has at least 1% Ni.

    2027-Q1 (levels 120 to 115, 8408.455 t): cutoff 1.50% Ni
    cutoff %     ore t  stockpile t   waste t  dry ore t    Ni t  H2O %   Ni %   Fe %  SiO2 %  MgO %  Al2O3 %  SiO2/MgO
        1.50  3305.645     4092.410  1010.400   2189.670  41.873  33.76  1.912  19.08   38.68  20.75     2.36      1.86

    2027-Q2 (level 110, 5065.935 t): NO WORKABLE CUTOFF
    cutoff %  why not
        1.20  ni 1.647 < 1.7
        1.50  dry_t 1596.301 < 2000
        1.80  dry_t 772.227 < 2000

In the first period, 1.5% is the lowest candidate that meets every limit, and the table shows the ore
that it gives. No candidate works in the second. At 1.2% the ore has too little nickel, and at the
higher cutoffs there's too little ore.

If a period's `from_level` or `to_level` has no block in the pit, the plan ends with a line such as
`Warning: periods name levels with no blocks: 110`. A weightless block counts, and opening stock
doesn't. The warning changes no cutoff and no exit code.

**Other missing blocks, and repeated ones, go unnoticed.** So make sure that the export is whole, and
has each block once. One that lacks part of a level, or a level in the middle of a period, gives a
wrong plan with no warning.

The exit code is 0 if every period has a cutoff, and 1 if one doesn't, as here. It's 2 for bad input,
and 3 if the output couldn't be written. It's 141 if whatever reads the output stops early, as `head`
does.

## Tonnage curves
A tonnage curve shows how some ground divides at each candidate. `curves` needs only the block file, and
prints one for each mining level, and then one for the whole pit:

    $ out/cutoff curves examples/blocks.csv --cutoffs 1.2:1.8:0.3 | tail -5
    Whole pit: 13474.390 t
    cutoff %     ore t  stockpile t   waste t  dry ore t     Ni t  H2O %   Ni %   Fe %  SiO2 %  MgO %  Al2O3 %  SiO2/MgO
        1.20  9869.160     1032.750  2572.480   6596.663  108.712  33.16  1.648  22.41   33.18  18.72     3.32      1.77
        1.50  5605.185     5296.725  2572.480   3785.972   71.960  32.46  1.901  16.86   39.92  22.92     1.93      1.74
        1.80  3333.805     7568.105  2572.480   2232.056   46.172  33.05  2.069  16.55   40.26  23.01     1.82      1.75

### Whole tonnes
`curves --whole-tonnes` prints every tonnage as a whole number, for reserve reports. Cutoffs, moisture,
grades and the ratio stay as they are, even for a little ore that prints as 0.

    $ out/cutoff curves examples/blocks.csv --cutoffs 1.2,1.5 --whole-tonnes | sed -n 3,6p
    Level 120: 4063 t
    cutoff %  ore t  stockpile t  waste t  dry ore t  Ni t  H2O %   Ni %   Fe %  SiO2 %  MgO %  Al2O3 %  SiO2/MgO
        1.20   2020         1032     1011       1258    17  37.69  1.368  39.08   15.68   4.90     7.17      3.20
        1.50      0         3052     1011          0     0      -      -      -       -      -        -         -

Three exact masses are rounded to the nearest tonne, with a half going up: the ore, the ore plus
stockpile, and the total. The first is printed as ore, the second less the first as stockpile, and the
third less the second as waste. So a row adds up to its title, the same waste prints the same all down
a table, and waste never falls as the cutoff rises. Stockpile and waste are less than a tonne from
their exact masses, but aren't always the nearest: the waste above is 1010.400 t. Every other tonnage
is the nearest to its exact mass.

Each table is rounded by itself, so the levels' figures may not add up to the whole pit's.

## Reclaiming the stockpile
A period that's short of ore can top up its feed from the stockpile, which is called reclaiming. With
`--reclaim`, periods run in the file's order, and each may take **lots** that earlier ones stockpiled. A
period that mines nothing, and lives on the stockpile, leaves both of its levels empty. This example
shows the second and third periods of such a plan:

    $ out/cutoff plan examples/blocks.csv examples/short_periods.csv --cutoffs 1.2:1.8:0.3 --reclaim | tail -n +8
    2027-Q2 (level 110, 5065.935 t): cutoff 1.50% Ni
    cutoff %     ore t  stockpile t   waste t  dry ore t    Ni t  H2O %   Ni %   Fe %  SiO2 %  MgO %  Al2O3 %  SiO2/MgO
        1.50  2299.540     1204.315  1562.080   1596.302  30.087  30.58  1.885  13.82   41.61  25.89     1.35      1.61
    Reclaim 2027-Q1 level 120 from 1.20% Ni: 2019.540 t
      feed t  dry feed t    Ni t  H2O %   Ni %   Fe %  SiO2 %  MgO %  Al2O3 %  SiO2/MgO
    4319.080    2854.776  47.304  33.90  1.657  24.95   30.18  16.64     3.91      1.81
    Stockpile: 4092.410 + 1204.315 added - 2019.540 reclaimed = 3277.185 t at 1.206% Ni

    2027-Q3 (no mining): NO WORKABLE CUTOFF
    cutoff %  lots  why not
           -     3  dry_t 2197.685 < 3000
    Stockpile: 3277.185 + 0.000 added - 0.000 reclaimed = 3277.185 t at 1.206% Ni

- **Lots.** A workable period leaves its stockpile to later periods as lots, one for each level and
  grade band that weighs anything. A band starts at 0, the stockpile grade or a candidate, and ends
  just below the next of these. All the blocks of `--opening` become lots, whatever their grade.
- **The queue.** Lots queue by highest band, then oldest (opening first), then highest level. A
  period takes whole lots from the front, and skips none.
- **The choice.** A period's feed is its ore plus its lots. The feed must have dry mass and meet every
  limit. The plan has the fewest lots with which any candidate works, and then the lowest such
  candidate.
- **An unworkable period** mines, adds and reclaims nothing. Its `lots` column has the fewest lots
  that give each candidate's feed dry mass and meet `min_wet_t` and `min_dry_t`, or all the lots if no
  number does. The reasons are that feed's.
- **The balance** that ends each period is in wet tonnes.

`--opening` gives the stock that's already on hand, in a file with the same columns as the block file.
With no stock, leave the option out, since a file with no blocks is refused.

**Make sure that the opening stock is other ground than the pit. Nothing checks this.** A block that's
in both files is counted twice, and can be promised to the plant twice, even if you give the very same
file for both.

## Options
| Option | Meaning | Default |
|-|-|-|
| `--cutoffs GRADES` | The candidates, in % Ni: grades and `FROM:TO:STEP` ranges, as in `0.9,1.2:2:0.05` | `0.8:2.4:0.1` |
| `--stockpile GRADE` | The lowest % Ni that's worth stockpiling | `1` |
| `--contained` | For `curves`: the tonnes of nickel and each impurity, in place of their grades | |
| `--whole-tonnes` | For `curves`: every tonnage as a whole number | three decimals |
| `--reclaim` | For `plan`: let a period feed the plant from what earlier ones stockpiled | |
| `--opening FILE` | With `--reclaim`: the stock that's already on hand, as a block file. It can't be `-` | no stock |

If an option is repeated, its last value counts. In options and in files, a point is always a decimal
point: a limit of `2.000` is 2 t, and `--cutoffs 1,5` is the two cutoffs 1% and 5%.

A cutoff may be below the stockpile grade. Then the plant gets ground that wouldn't be worth
stockpiling, and nothing is stockpiled.

## Rules for every file
Each file is CSV in UTF-8, with commas between cells. The header is the first line that isn't blank, and
there's one row on each line after it. Columns may come in any order. Numbers have up to four
decimals, and one with more is refused, not rounded. To read the blocks from standard input, give `-` as
their file.

A line may have up to 1,000,000 bytes, not counting its ending, which is LF or CR LF. A file with a
longer one is refused there, without reading the rest. A message shows the first 40 characters of a
cell or a name, followed by `...` if there are more.

## Speed
On four cores with AVX-512, twenty million blocks (1.3 GB already in the system's cache, 60 levels)
take 0.1 to 0.2 s, in any order. That needs about 4 MB of memory at the default 17 cutoffs, and 9 MB at
201. With only AVX2 it takes twice as long. Through a pipe, it takes 0.4 to 0.6 s.

Each block is added once, to its level's total for the band of grades between two neighboring
cutoffs. Masked vector sums then total the bands at each cutoff. So more cutoffs hardly slow the
reading, and memory grows with levels times cutoffs times cores. All totals are whole numbers, so
they don't depend on the order of the blocks or the number of cores.

`--reclaim` tries each candidate with each number of lots until one works, so a period that fails
costs candidates times lots. With those blocks, 201 candidates and twelve periods of which half
fail, a run takes up to 0.5 s and 16 MB, or up to 1 s and 35 MB with 12,000 opening lots as well.
Memory grows with the lots, and with periods times candidates, but not with periods times lots. So
3,650 periods that each reclaim one of those lots take about 135 MB.

Lines are read fastest if they have up to 128 bytes and their numbers have a fixed count of
decimals, since lines with the same punctuation are read the same way. Any other line gives the same
answer, and can take five to ten times as long. One with a quoted number, a comma inside quotes or
zeros past the fourth decimal can take 20 to 40 times as long.

## What's proved
Stet's prover checks each rule below for every possible input, while a test only tries some inputs.
The proofs are about runs that finish. They don't rule out a panic, an endless loop or running out of
memory. They start from the blocks and options as they were read, and end at the numbers before
they're printed. Reading is partly proved, and printing is only tested.

**Totals.**
- A curve has one row for each candidate. In each, the ore, stockpile and waste are exactly what
  you'd get by sending its levels' blocks one at a time to where they belong.
- The three add up to the weight of those blocks, to the kilogram, and none is negative.
- The mass of nickel and of each impurity is each block's grade times its dry mass, so water changes
  none of them.
- The pit's levels are just those that have blocks, from the highest down, and the candidates are in
  rising order with no repeats.

**Whole tonnes.**
- Rounding an exact tonnage gives the nearest tonne, and a half goes up. Converting dry ore, nickel
  and impurities to tonnes beforehand is only tested.
- A rounded row's ore is the nearest tonne, and its ore, stockpile and waste add up to its rounded
  total.
- Its stockpile and waste are never negative, and are less than a tonne from their exact masses. Its
  ore and stockpile add up to the nearest tonne to their exact sum.
- In any two rows of a curve, the same waste is rounded the same way, and the row with the higher
  cutoff has no less.

**Plans.**
- Each period is planned with its own limits, and mines all the blocks of its levels and no others.
- Without `--reclaim`, the recommended cutoff has some ore and meets every limit, with no help from
  rounding and with grades weighted by dry mass. No lower candidate does. There's no recommendation
  just when no candidate works, and the exit code then isn't 0.
- No level is in two periods, and a period is refused for that only if its range of levels overlaps
  an earlier one's. Without `--reclaim`, the periods' ore together is never more than the pit's
  weight.
- The levels that are found for the warning are just those that a period names and that have no block
  in the pit, each once and from the highest down.

**Reclaiming.**
- A lot's figures are those of the blocks of its level and band, added one at a time. The first
  period's queue has all the opening stock. Each later one has what the last period didn't take, plus
  the ground that it stockpiled, in the order given above. An unworkable period changes nothing.
- A recommended feed is exactly a candidate's ore plus lots from the front of the queue. It has dry
  mass and meets every limit, with no help from rounding. No candidate works with fewer lots, and no
  lower one with as many.
- A period is unworkable just when no candidate works with any number of lots from the front, and the
  exit code then isn't 0.
- No lot is reclaimed twice. Each is opening stock, or ground that an earlier workable period mined,
  from the stockpile grade to just below its cutoff. Ground that's in both the opening stock and the
  pit can still be fed twice.
- The opening stock plus all that workable periods mine equals their feed, their waste and the
  stockpile that's left, to the kilogram. Each period's balance weighs the right lots, and adds up.

**Reading.** The block file is cut into pieces, which are read side by side. The first three rules are
proved for plain lines: those in UTF-8 with no quote, stray CR or byte-order mark. For other lines,
they're only tested.
- In each piece, every line that isn't blank is counted as one block, and nothing else is counted. Or
  else reading stops at the piece's first bad line.
- A line is accepted just when it's within the limit on bytes and its cells make a block. Each value
  comes from the column with its name, and is never rounded or guessed at.
- If the periods are accepted, each line that isn't blank is a period, with just the levels and limits
  that are written in it. No column is ignored.
- No line of over 1,000,000 bytes is taken for a block, a period or a blank line among them. That a
  reader which stops early passes on enough of such a line to be refused is only tested.
- If a block's line or the periods are refused, a read of an open file fails, or a file is seen to have
  changed, no table is printed and the exit code isn't 0.
- The exit code isn't 0 if the tables couldn't be written.

## What's checked on every run
A failure of one of these is a bug, and stops the run with a panic.
- The cores' tallies have the bands of the run's candidates and stockpile grade, and account for as
  many lines as were read.
- The opening stock was read with the same candidates and stockpile grade as the pit.
- No 128-bit total overflows. That would take over a trillion blocks of the greatest weight.

## What's only tested
Tests check the following, but no proof covers them.
- That every line of the block file is in just one piece, and that each piece is read once.
- That the periods' file is divided into lines at the right places.
- That the mistake that's reported is the file's first, and has the right line number.
- That the run stops if a file can't be opened, the opening stock included.
- Seeing that a file has changed or become shorter during a run.
- That a line that isn't plain, such as one with quotes, is read rightly or refused, and never skipped.
- That the header is found below blank lines, that its case is ignored, that valid headers and periods
  are accepted, that a limit out of its range isn't, and the words of each refusal.
- Reading the options, and passing them and the files on to the parts above. That includes refusing
  `--opening` or a period with no levels when there's no `--reclaim`.
- Which levels are listed as being in no period.
- Which feeds an unworkable period's `lots` column and reasons are about.
- All that's printed: which curve goes under which title, each figure's units, decimals and digits,
  the reasons why a cutoff fails, that `--whole-tonnes` changes no cutoff or grade, and which exit
  code each failure has. Generated plans and curves in whole tonnes are compared with a plain version.
  Five million blocks go through the built program, and every figure in their curves, with and without
  `--whole-tonnes`, is compared with a reference in exact fractions. So is the whole of a plan that
  reclaims, for twenty million blocks.
- That usual lines are read the fastest way.
- The memory that long plans take, and the time and memory that it takes to refuse a long line.

## Finding your way in the code
`src/main.stet` reads the options, and the work then goes through these modules in src/.

| Job | Where to start |
|-|-|
| Reading the files | `loading`, then `line_rules`, `block_file` and `period_file` |
| Adding up the blocks | `tally`, `pit` and `curve` |
| Planning | `plans`, then `direct` or `reclaim` |
| Printing | `curve_report` and `plan_report`, which share `figures` |

A subject's tests are in the .tests file with its name, and the scripts in test/ try the built program
on large inputs. `stet prove` checks the proofs, and `stet test --scripts` runs all the tests. NOTES.md
has the rules that must always hold, and the finer ones that this page leaves out.
