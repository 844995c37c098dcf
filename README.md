# Nickel Cutoff Grade Planner

`cutoff` totals a nickel pit's ore, stockpile, waste and impurities at many cutoff grades, and finds
a cutoff for each period that meets the plant's blend limits. Build it with
`stet release -o out/cutoff`.

`curves` prints a tonnage curve for each mining level, and then one for the whole pit:

    $ out/cutoff curves examples/blocks.csv --cutoffs 1.2:1.8:0.3 | tail -5
    Whole pit: 13474.390 t
    cutoff %     ore t  stockpile t   waste t  dry ore t     Ni t  H2O %   Ni %   Fe %  SiO2 %  MgO %  Al2O3 %  SiO2/MgO
        1.20  9869.160     1032.750  2572.480   6596.663  108.712  33.16  1.648  22.41   33.18  18.72     3.32      1.77
        1.50  5605.185     5296.725  2572.480   3785.972   71.960  32.46  1.901  16.86   39.92  22.92     1.93      1.74
        1.80  3333.805     7568.105  2572.480   2232.056   46.172  33.05  2.069  16.55   40.26  23.01     1.82      1.75

`plan` recommends the lowest cutoff that works in each period, or says why none does:

    $ out/cutoff plan examples/blocks.csv examples/periods.csv --cutoffs 1.2:1.8:0.3
    Ore, stockpile and waste are in wet tonnes. Stockpile has at least 1% Ni.

    2027-Q1 (levels 120 to 115, 8408.455 t): cutoff 1.50% Ni
    cutoff %     ore t  stockpile t   waste t  dry ore t    Ni t  H2O %   Ni %   Fe %  SiO2 %  MgO %  Al2O3 %  SiO2/MgO
        1.50  3305.645     4092.410  1010.400   2189.670  41.873  33.76  1.912  19.08   38.68  20.75     2.36      1.86

    2027-Q2 (level 110, 5065.935 t): NO WORKABLE CUTOFF
    cutoff %  why not
        1.20  ni 1.647 < 1.7
        1.50  dry_t 1596.301 < 2000
        1.80  dry_t 772.227 < 2000

| Option | Meaning | Default |
|-|-|-|
| `--cutoffs GRADES` | The candidates, in % Ni: grades and `FROM:TO:STEP` ranges, as in `0.9,1.2:2:0.05` | `0.8:2.4:0.1` |
| `--stockpile GRADE` | The lowest % Ni that's worth stockpiling | `1` |
| `--contained` | For `curves`: the tonnes of nickel and each impurity, in place of their grades | |

A block is ore if its nickel is at or above the cutoff. Otherwise it's stockpile if its nickel is at
or above the stockpile grade, and waste if not.

The exit code is 1 if a period has no workable cutoff, 2 for bad input, and 3 if the output couldn't
be written. It's 141 if whatever reads the output stops early, as `head` does.

## The files
Both are CSV with a header on the first line, and one row on each line after it. Columns may come in
any order. Numbers have up to four decimals, and one with more is refused, not rounded.

**Blocks** (`-` reads standard input). Other columns, such as coordinates, are ignored.

| Column | Meaning |
|-|-|
| `level` | The mining level, as a bench number or an elevation |
| `wet_kg` | The weight as mined, in whole kilograms, up to 4,294,967,295 |
| `moisture` | Water, in % of the wet mass |
| `ni`, `fe`, `sio2`, `mgo`, `al2o3` | Grades, in % of the dry mass |

**Periods.** Any other column is refused, so that a misspelled limit isn't lost.

| Column | Meaning |
|-|-|
| `period` | Its name |
| `from_level`, `to_level` | It mines both of these levels and all between. Two periods can't share a level |
| `min_…`, `max_…` | Limits on its ore, for any of `wet_t`, `dry_t`, `moisture`, `ni`, `fe`, `sio2`, `mgo`, `al2o3` and the ratio `sio2_mgo`. An empty cell sets no limit |

## Speed
On four cores with AVX-512, twenty million blocks (1.3 GB already in the system's cache, 60 levels)
take about 0.2 s, in any order. That needs 4 MB of memory at the default 17 cutoffs, and 8 MB at
201. With only AVX2 it takes twice as long, and through a pipe about 1.5 s.

Each block is added once, to its level's total for the band of grades between two neighboring
cutoffs. Masked vector sums then total the bands at each cutoff. So more cutoffs hardly slow the
reading, and memory grows with levels times cutoffs times cores. All totals are whole numbers, so
they don't depend on the order of the blocks or the number of cores.

Lines are read fastest if they have up to 128 bytes and their numbers have a fixed count of
decimals, since lines with the same punctuation are read the same way. Any other line gives the same
answer, and can take five to ten times as long. One with a quoted number, a comma inside quotes or
zeros past the fourth decimal can take 20 to 40 times as long.

## What's proved
The proofs are about runs that finish. They don't rule out a panic or an endless loop. What they
mean by a total is in src/ground.stet, and by a plain line in src/plain_line.stet.

**Totals.** Given the blocks that the cores have read:
- A curve has one point for each candidate. At each, the ore, stockpile and waste are exactly what
  you'd get by sending its levels' blocks one at a time to where they belong. That covers finding a
  block's band, the vector additions with their carries and spills, joining the cores' tallies and
  the masked sums.
- The three add up to the weight of those blocks, to the kilogram, and none is negative.
- The mass of nickel and of each impurity is each block's grade times its dry mass, so water changes
  none of them.
- The pit's levels are just those that have blocks, from the highest down, and the candidates are in
  rising order with no repeats.

**Plans.**
- Each period is planned with its own limits, from all the blocks of its levels and no others.
- The recommended cutoff has some ore and meets every limit exactly, with grades as shares of the
  dry mass. No lower candidate does. There's no recommendation just when no candidate works, and the
  exit code then isn't 0.
- No level is in two periods, and a period is refused for that only if its range of levels overlaps
  an earlier one's. The periods' ore together is never more than the pit's weight.

**Reading.**
- Given a piece of the block file, a core adds one block for each line that has any cells, and
  nothing else. Or else it stops at a line that the general reader refuses, having read all before
  it, and knows that line's place in the piece.
- The general reader accepts just the lines whose cells make a block, and takes each value exactly
  from the column with its name.
- The two fast readers only take a line that has the header's number of cells between its commas,
  and no quotes except around a whole cell. Its level and block are exactly the numbers in its
  columns. That is the general reader's block too, if the line is UTF-8 with no quotes or byte-order
  mark.
- If the periods are accepted, each line that has any cells is a period, with its levels, a limit
  for each limit's cell that's filled, and no other. Every column is known and used.
- If a block's line or the periods are refused, a read fails, or a file is seen to have changed, no
  table is printed. The exit code then isn't 0, nor is it if the tables couldn't be written.

## What's checked on every run
A failure of one of these is a bug, and stops the run with a panic.
- The cores' tallies have the bands of the run's grades, and account for as many lines as were read.
- No 128-bit total overflows. That would take over a trillion blocks of the greatest weight.

## What's only tested
- Cutting the file into pieces of whole lines, handing each to one core, and turning a place in a
  piece into the file's line number. That includes reporting the first mistake when there are
  several. All that's proved of the cuts is that a span starts where the last one ended.
- Seeing that a file has changed or become shorter during a run.
- Splitting a line into cells when it has quotes, a stray CR, a byte-order mark or bytes that aren't
  UTF-8, and that the fast readers agree with the general one on such lines.
- That a header's case is ignored, that valid headers and periods are accepted, that a limit out of
  its range isn't, and the words of each refusal.
- Reading the options, and passing them and the two files on to the parts above.
- All that's printed: which curve goes under which title, the division and rounding of each figure,
  the reasons why a cutoff fails, and which exit code each failure has. Generated plans are compared
  with a plain version. Five million blocks go through the built program, and every figure in their
  curves is compared with a reference in exact fractions.
- That usual lines do take the fast readers. A reader that declined every line would keep the
  claims.
