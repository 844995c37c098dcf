# Reviews

## 2027-01-07, at 078e234
I found one bug, which is about memory. I found no wrong figure and no panic.

### Bug: a long plan with `--reclaim` takes gigabytes, and can be killed
**Input.** Ten years of daily periods that live on 12,000 opening lots (60 levels, 201 candidates):

    awk 'BEGIN { print "level,wet_kg,moisture,ni,fe,sio2,mgo,al2o3"
      for (l = 0; l < 60; l++) for (g = 50; g < 250; g++)
        print l ",1000000,30," g / 100 ",20,30,20,2" }' > stock.csv
    awk 'BEGIN { print "period,from_level,to_level"
      for (d = 0; d < 3650; d++) print "D" d ",," }' > days.csv
    out/cutoff plan examples/blocks.csv days.csv --reclaim --opening stock.csv --cutoffs 0.5:2.5:0.01

**Right answer.** The plan, in hundreds of megabytes at most. The files are under 0.5 MB, and each day
reclaims one lot. README.md says that memory grows with levels times cutoffs times cores, and gives
35 MB for this many lots over twelve periods.

**What it did.** It printed the plan, but took 5 GB. Memory grows with periods times the lots on hand:

| Periods | 12 | 365 | 1,040 | 3,650 |
|-|-|-|-|-|
| Peak memory | 26 MB | 579 MB | 1,593 MB | 4,959 MB |

It happens with no opening stock too, and when nothing is reclaimed. With the same blocks on 520 levels
as the pit, and a period for each level with a `min_ni` of 2.1, a plan takes 26 MB without `--reclaim`
and 1,284 MB with it.

In an extreme case, the run was killed after taking all of 23 GB. That had a million blocks on 100,000
levels, 3,650 periods of 27 levels with a `min_ni` of 2.3, and the default cutoffs. Without `--reclaim`
it takes 535 MB. Plans of a few dozen periods aren't hurt.

### For the owner to decide
These are known gaps. I tried each, and it does what README.md or NOTES.md says.
1. **Whole tonnes aren't always the nearest** (the open question in NOTES.md). The ticket says that
   2.500 t prints as 3, but 2.500 t of waste beside 2.500 t of ore prints as 2. In
   `curves examples/blocks.csv --cutoffs 1.2,1.5 --whole-tonnes`, level 120's unchanged 1010.400 t of
   waste prints as 1010 and then 1011. The levels' titles add up to 13475 t, and the pit's is 13474 t.
   A reader of a reserve report may query either.
2. **Very fine cutoffs take minutes with `--reclaim`.** With twenty million blocks on 60 levels, nickel
   to four decimals, and twelve periods of which six fail, `--cutoffs 0.5:2.5:STEP` takes 0.1 s at a
   step of 0.01, 4 s at 0.001 and 181 s at 0.0001. The last takes 0.3 s without `--reclaim`.

The owner has already accepted these two, but each gives a wrong plan with exit code 0:

3. **A file that's cut off in its last cell is accepted.** Levels 120 to 115 of examples/blocks.csv
   can't meet a `min_dry_t` of `20000`. If the periods' file loses its last two bytes, the limit is
   2000 and a cutoff is recommended.
4. **The pit can be its own opening stock.** With examples/blocks.csv as both, and a `min_wet_t` of
   20000, the plant is promised 20577.155 t from 13474.390 t of ground.

### What I tried
- 3,000 random pits, each through `curves` and `plan`, against my own model in exact fractions. Every
  figure, reason and exit code agreed. They covered all the options, blocks at a cutoff, limits at the
  edge, half tonnes, weightless, all-water and heaviest blocks, negative levels, quotes, spaces, CR LF
  and byte-order marks. Over 2,000 of their periods reclaimed.
- 160 files of 4 MB and more, by name and through a pipe, with lines ending around the cuts between
  cores, lines of 9 MB, runs of blank lines and two mistakes. Totals and line numbers were right.
- Twenty million blocks that were cut short, grown or written over during a run (refused), and renamed
  over or removed (read as they were).
- Links, redirects, partly read standard input, the program piped into itself, and full or closed output.
- A repeated header, stray quotes and CRs, a quoted cell over two lines, NULs and malformed numbers (all
  refused with their line), the extreme levels, and a million candidates.

### What's called proved
In a scratch copy, all 231 claims were still proved with these three slips, none of which is in the
program: skipping every line with a quote that reaches the general reader, taking an opening file that
can't be opened for no stock, and making contained tonnes 1,000 times too large.
