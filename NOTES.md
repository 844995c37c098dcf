# Notes

## Rules that must always hold
1. At every cutoff, ore, stockpile and waste add up to the total, to the kilogram.
2. The fast totals, a feed's included, are exactly the ones that adding up the blocks one at a time
   would give.
3. Grades are weighted by dry mass, so water never changes a grade.
4. A recommended feed meets every blend limit of its period, with no help from rounding. The feed is
   the period's ore, plus any lots that it reclaims.
5. A period is reported as having no workable cutoff when none of the candidates works, and only
   then. With `--reclaim`, that's with any number of lots from the front of its queue.
6. No ground is promised to the plant twice, and none is reclaimed before it's stockpiled.
7. A block or a limit that can't be read stops the run. It is never skipped or guessed at.
8. With `--reclaim`, the opening stock plus all that workable periods mine equals their feed, their
   waste and the stockpile that's left, to the kilogram.
9. A printed tonnage is less than a tonne from the exact one. In whole tonnes, a row adds up to the
   total that's printed, and no grade changes. The same waste prints the same all down a table, and
   never falls as the cutoff rises.
10. A plan warns of just those named levels that have no blocks.
11. Memory doesn't grow with periods times the lots on hand.

## Other rules
**Limits and periods**
- A value that's exactly at a limit meets it. A period whose minimum is above its maximum is accepted,
  and has no workable cutoff.
- A feed with no dry mass never works, even in a period with no limits, and its reason is `no ore`.
  So a period whose levels have no blocks has no workable cutoff, unless it can live on lots.
- Ore with no MgO has no SiO2/MgO ratio, and breaks any limit on it.
- A blend's moisture is its water as a share of its wet mass.
- Periods' names may repeat, so a lot's age goes by its period's place in the file.
- A lot that's all water still queues, and counts as a lot.

**Printing**
- Levels are printed from the highest number down, cutoffs in rising order, and periods in the
  file's order. After them, `plan` lists the levels that are in no period, and then any warning. An
  unworkable period's levels aren't in that list.
- A figure is rounded to the nearest, except that one that breaks a limit is rounded away from that
  limit. A grade of no ore is printed as `-`.
- A byte in a period's name that isn't UTF-8 is printed as a replacement character.

**Reading**
- Blank lines, spaces around a cell and the case of a column's name are ignored. Blank lines count in
  line numbers, even above the header, and a file with nothing else is refused as empty. A file with
  no periods is refused too.
- A file's last line needs no ending, so input that was cut off inside its last cell is accepted.
- An empty cell or a marker such as -99 in a block is a mistake. A block's grades aren't checked
  against each other, so they may add up to more than 100%.
- A pipe or a device that's given by its name, even /dev/stdin, is read like any file.
- A file whose size or modification time changes while it's being read is bad input, even if it has
  only grown. One that's replaced by a rename is read as it was.

**Refusing**
- After any bad input, only the first mistake is reported, and no table is printed. The periods are
  read first, then the opening stock, and then the blocks.
- If a line has several mistakes, the first of these is reported:
  1. The file starts with a UTF-16 byte-order mark, and is asked for UTF-8.
  2. The line is too long, even if it's blank. A byte-order mark doesn't count toward the header's
     length. If the line has a CR outside quotes within the limit, or just after it, it gets the
     message for CR endings.
  3. The header has semicolons, no comma and no CR outside quotes, and is asked for commas.
  4. Any other.
- The 40 characters that a message shows are Unicode code points.
