# Notes

## Open questions about the spec
SPEC.md is a brief, so these were decided without the owner.

1. **Which cutoff is recommended when several work?** The lowest, since it sends the plant the most
   nickel and leaves the least behind.
2. **What does a period mine?** All of a range of levels. Two periods can't share a level.
3. **What is stockpile?** Ground below the cutoff, but at or above a stockpile grade that the
   planner gives. It is never fed back to the plant in a later period.
4. **Which impurities and blend limits matter?** Fe, SiO2, MgO and Al2O3. A period may have a
   minimum and a maximum for each of them, and for nickel, moisture, tonnage and the SiO2/MgO ratio.
5. **Do the masked SIMD sums have to visit every block?** No. Blocks are first pooled by level and by
   the band of grades between two cutoffs, and the masked sums total those pools at each cutoff. The
   totals are the same, and masking every block at every cutoff is several times slower.
6. **May a recommended cutoff be below the stockpile grade?** Yes. With the defaults, a period with
   loose limits gets 0.8%, which feeds the plant ground that isn't worth stockpiling at 1%. The
   alternative is to pass over such candidates.
7. **Are numbers ever written the Indonesian way?** It's assumed not: a point is always a decimal
   point. So a limit of `2.000` is 2 t, and `--cutoffs 1,5` is the two cutoffs 1% and 5%. The
   alternative is an option for decimal commas and semicolons.
8. **Must a file's last line have an ending?** No, as is usual for CSV. So a file or a pipe that was
   cut off inside its last cell is accepted with what's left of that cell. Requiring an ending would
   catch that, though not a cut between lines.
9. **What does an option that's given twice mean?** The last one counts, so `--cutoffs 1.5 --cutoffs
   2` tries only 2%. The alternatives are to join them or to refuse.
10. **Must periods' names be distinct, and in UTF-8?** No. A name may be repeated, and a byte that
    isn't UTF-8 is printed as a replacement character. The alternative is to refuse the file.

## Rules that must always hold
1. At every cutoff, ore, stockpile and waste add up to the total, to the kilogram.
2. The fast totals are exactly the ones that I'd get by adding up the blocks one at a time.
3. Grades are weighted by dry mass, so water never changes a grade.
4. A recommended cutoff meets every blend limit of its period, with no help from rounding.
5. A period is reported as having no workable cutoff when none of the candidates works, and only
   then.
6. No ground is promised to the plant twice.
7. A block or a limit that can't be read stops the run. It is never skipped or guessed at.

## Other rules
- A value that's exactly at a limit meets it.
- A cutoff whose ore has no dry mass never works, even in a period with no limits. So a period whose
  levels have no blocks is reported as having no workable cutoff.
- Ore with no MgO has no SiO2/MgO ratio, and breaks any limit on it.
- A period whose minimum is above its maximum is accepted, and has no workable cutoff.
- A blend's moisture is its water as a share of its wet mass.
- Levels are printed from the highest number down, cutoffs in rising order, and periods in the
  file's order. `plan` ends by listing the levels that are in no period.
- Wet tonnes are printed exactly. Other figures are rounded to the nearest, except that one that
  breaks a limit is rounded away from that limit. A grade of no ore is printed as `-`.
- Blank lines, spaces around a cell and the case of a column's name are ignored.
- An empty cell or a marker such as -99 in a block is a mistake. A block's grades aren't checked
  against each other, so they may add up to more than 100%.
- A file whose size or modification time changes while it's being read is bad input, even if it has
  only grown. One that's replaced by a rename is read as it was.
- A file with no blocks or no periods is refused. After any bad input, only the first mistake is
  reported, and no table is printed.
