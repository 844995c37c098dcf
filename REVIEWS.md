# Reviews

## 2027-01-07, second review, at 3dca279
I looked where the review below didn't, and found one minor bug, in refusing a damaged file. I found no
wrong figure and no panic. The code hasn't changed since that review, so its bug is still open.

### Bug: refusing a damaged block file takes gigabytes, and can print a 5 GB message
**Input.** A file of the usual size whose tail is zeros, as an interrupted copy or download can leave:

    head -c -2 examples/blocks.csv > broken.csv
    truncate -s 1300MB broken.csv
    out/cutoff curves broken.csv 2> message.txt

**Right answer.** A message that a planner can read, naming line 13, in seconds and in little memory.
README.md gives 0.2 s and 4 MB for a good file of this size, and says that memory grows with levels
times cutoffs times cores.

**What it did.** It exited with 2 and named the right line, but took 48 s and 11 GB. The message was one
line of 5.2 GB, `al2o3 is "0.\x00\x00…`, so on a terminal the line number would scroll away.

| Input | Time | Peak memory | Message |
|-|-|-|-|
| As above | 48 s | 11,160 MB | 5.2 GB |
| The same, with `-s 100MB` | 4 s | 861 MB | 400 MB |
| The same, with `-s 1MB` | at once | small | 4 MB |
| 1.3 GB, with the zeros starting after a whole line | 6 s | 4,963 MB | short |
| Twenty million good blocks whose lines end in CR alone, as in a Macintosh CSV | 12 to 18 s | 5,192 MB | short |

### For the owner to decide
The first two give a wrong plan with exit code 0, and neither README.md nor NOTES.md warns of them.
1. **A block file that's cut off between lines is taken for the whole pit,** even when a level that a
   period names is missing. Take one period, of levels 120 to 110, with a `max_dry_t` of 6000. The first
   nine lines of examples/blocks.csv have no level 110. They print `levels 120 to 110` and a cutoff of
   0.80%, which in the real pit sends 7866.559 dry tonnes. The whole file gives 1.30%. Should `plan` say
   when a period's first or last level has no blocks?
2. **Blocks that are in the file twice count twice,** as when overlapping exports are joined. With the
   rows of examples/blocks.csv doubled, 2027-Q1 of examples/periods.csv gets 1.60%, which really gives
   1459.828 dry tonnes against a minimum of 2000. README.md only warns of this for the opening stock.
3. **A blank line above the header is refused with the wrong reason.** The message is `line 1: there's
   no column named level`, though there is one. NOTES.md says that blank lines are ignored, while
   README.md wants the header on the first line. Files with semicolons or in UTF-16 get the same message.

### What I tried
- About 50 odd command lines: malformed grades and ranges, repeated and misplaced options, swapped
  files, folders, and empty or non-UTF-8 names. Each was read as documented, or refused with exit code 2.
- Twenty million blocks on eight counts of cores, from 1 to 256. The output was the same.
- Eight files of 600,000 blocks with shuffled columns, ragged decimals, six spellings of each of up to
  2,000 levels, and weights that carry past 64 bits. The pit's totals matched exact fractions. The output
  was the same on 1, 4 and 33 cores, and under valgrind, which has no AVX-512.
- All 256 values of each byte of one line, placed first and placed after 200 good lines of its shape.
  All 13,568 gave the same answer or refusal in both places.
- Four million blocks in nine styles of export, such as all quoted, with exponents, in Latin-1 and with
  111 columns. All gave the same curves. The slowest, 2.7 GB with a comma in quotes, took 9 s.
- Huge and oddly written limits, near misses, a ratio of 27 digits, and periods' names with control
  characters, quotes or other scripts. A plan of 10,000 one-level periods takes 0.2 s, and 100,000 take 27 s.
- Input from a terminal, a late FIFO, a reset socket and a closed descriptor; one pipe given as two
  files; non-blocking input and output; signals; and output that's cut one byte short by a size limit.

As the issue asked, I didn't check again what README.md calls proved.

## 2027-01-07, at 078e234
I found one bug, which is about memory. I found no wrong figure and no panic.

### Bug: a long plan with `--reclaim` takes gigabytes, and can be killed
**Input.** Ten years of daily periods that live on 12,000 opening lots (60 levels, 201 candidates):

    awk 'BEGIN { print "level,wet_kg,moisture,ni,fe,sio2,mgo,al2o3"
      for (l = 0; l < 60; l++) for (g = 50; g < 250; g++)
        print l ",1000000,30," g / 100 ",20,30,20,2" }' > stock.csv
    awk 'BEGIN { print "period,from_level,to_level"
      for (d = 0; d < 3650; d++) print "D" d ",," }' > days.csv
    out/cutoff plan examples/blocks.csv days.csv --reclaim --opening stock.csv --cutoffs 0.5:2.5:0.01

**Right answer.** The plan, in hundreds of megabytes at most. The files are under 0.5 MB, and each day
reclaims one lot. README.md says that memory grows with levels times cutoffs times cores, and gives
35 MB for this many lots over twelve periods.

**What it did.** It printed the plan, but took 5 GB. Memory grows with periods times the lots on hand:

| Periods | 12 | 365 | 1,040 | 3,650 |
|-|-|-|-|-|
| Peak memory | 26 MB | 579 MB | 1,593 MB | 4,959 MB |

It happens with no opening stock too, and when nothing is reclaimed. With the same blocks on 520 levels
as the pit, and a period for each level with a `min_ni` of 2.1, a plan takes 26 MB without `--reclaim`
and 1,284 MB with it.

In an extreme case, the run was killed after taking all of 23 GB. That had a million blocks on 100,000
levels, 3,650 periods of 27 levels with a `min_ni` of 2.3, and the default cutoffs. Without `--reclaim`
it takes 535 MB. Plans of a few dozen periods aren't hurt.

### For the owner to decide
These are known gaps. I tried each, and it does what README.md or NOTES.md says.
1. **Whole tonnes aren't always the nearest** (the open question in NOTES.md). The ticket says that
   2.500 t prints as 3, but 2.500 t of waste beside 2.500 t of ore prints as 2. In
   `curves examples/blocks.csv --cutoffs 1.2,1.5 --whole-tonnes`, level 120's unchanged 1010.400 t of
   waste prints as 1010 and then 1011. The levels' titles add up to 13475 t, and the pit's is 13474 t.
   A reader of a reserve report may query either.
2. **Very fine cutoffs take minutes with `--reclaim`.** With twenty million blocks on 60 levels, nickel
   to four decimals, and twelve periods of which six fail, `--cutoffs 0.5:2.5:STEP` takes 0.1 s at a
   step of 0.01, 4 s at 0.001 and 181 s at 0.0001. The last takes 0.3 s without `--reclaim`.

The owner has already accepted these two, but each gives a wrong plan with exit code 0:

3. **A file that's cut off in its last cell is accepted.** Levels 120 to 115 of examples/blocks.csv
   can't meet a `min_dry_t` of `20000`. If the periods' file loses its last two bytes, the limit is
   2000 and a cutoff is recommended.
4. **The pit can be its own opening stock.** With examples/blocks.csv as both, and a `min_wet_t` of
   20000, the plant is promised 20577.155 t from 13474.390 t of ground.

### What I tried
- 3,000 random pits, each through `curves` and `plan`, against my own model in exact fractions. Every
  figure, reason and exit code agreed. They covered all the options, blocks at a cutoff, limits at the
  edge, half tonnes, weightless, all-water and heaviest blocks, negative levels, quotes, spaces, CR LF
  and byte-order marks. Over 2,000 of their periods reclaimed.
- 160 files of 4 MB and more, by name and through a pipe, with lines ending around the cuts between
  cores, lines of 9 MB, runs of blank lines and two mistakes. Totals and line numbers were right.
- Twenty million blocks that were cut short, grown or written over during a run (refused), and renamed
  over or removed (read as they were).
- Links, redirects, partly read standard input, the program piped into itself, and full or closed output.
- A repeated header, stray quotes and CRs, a quoted cell over two lines, NULs and malformed numbers (all
  refused with their line), the extreme levels, and a million candidates.

### What's called proved
In a scratch copy, all 231 claims were still proved with these three slips, none of which is in the
program: skipping every line with a quote that reaches the general reader, taking an opening file that
can't be opened for no stock, and making contained tonnes 1,000 times too large.
