# Notes

## Open questions about the spec
SPEC.md is a brief, so these were decided without the owner.

1. **Which cutoff is recommended when several work?** The lowest, since it sends the plant the most
   nickel and leaves the least behind.
2. **What does a period mine?** All of a range of levels. Two periods can't share a level.
3. **What is stockpile?** Ground below the cutoff, but at or above a stockpile grade that the
   planner gives. It is never fed back to the plant in a later period.
4. **Which impurities and blend limits matter?** Fe, SiO2, MgO and Al2O3. A period may have a
   minimum and a maximum for each of them, and for nickel, moisture, tonnage and the SiO2/MgO ratio.

## Rules that must always hold
1. At every cutoff, ore, stockpile and waste add up to the total, to the kilogram.
2. The fast totals are exactly the ones that I'd get by adding up the blocks one at a time.
3. Grades are weighted by dry mass, so water never changes a grade.
4. A recommended cutoff meets every blend limit of its period, with no help from rounding.
5. A period is reported as having no workable cutoff when none of the candidates works, and only
   then.
6. No ground is promised to the plant twice.
7. A block or a limit that can't be read stops the run. It is never skipped or guessed at.
