# Notes

## Open questions
- **Should a dark gradient be allowed to step?** An ink may use a larger drop as soon as its amount
  passes a size, so a color's reach jumps there. A gradient that's beyond its reach shows that as a
  step. Smoothing it would take less than the reach on one side, or drops larger than are needed.
- **How large is a flat area?** Here it's 256 by 256 pixels, with about 5% of a drop or more on the
  average pixel. A paler patch of that size can have an ink's share off by more than 2 points, since
  its edges get a few drops too many. That's so with no limit too, where no dot may change.

## Rules that must always hold
1. Every planned drop is fired by exactly one working nozzle, on its own pixel, or is reported as
   unprintable.
2. A drop is only given up when every nozzle that passes over its row is blocked.
3. Pure white gets no ink.
4. No pixel's real drops add up to more than the limit.
5. How the rows are cut into chunks never changes a dot.
6. A color gets the ink that it asks for, as far as the limit and whole drops allow, and keeps its
   hue. With up to four inks, a flat area gets at least 95% of its reach, which README.md defines,
   and each ink's share of the total is within 2 points of what was asked.
7. Where rounding every ink up fits the limit, a tint gets the dots that it would with no limit, and
   as quickly. With the largest limit, the dots never change from one version to the next.
8. A longer banner takes no more memory.

## Other rules
- A job has 1 to 16 inks, and all of them have the same 1 to 3 drop sizes.
- A row is at most 16,777,216 pixels wide, and nozzles and pitch go up to 65,535.
- A limit below the smallest drop is refused, since nothing could be printed.
- All inks' nozzles are level with each other, and the blocked list is fixed for a job.
- A color near the limit can be grainier than a tint, since its pixels may skip sizes: 75% of each of
  four inks, at a limit of 300%, is three large drops and none of the fourth ink.
- A shadow takes a few pixels to reach its full depth, and spills about a pixel's worth of ink into
  the color after it, unless that has none of the ink.
- A pale line that's one pixel wide prints darker than was asked, by up to 16/9, and doesn't vanish.
- Which nozzles are blocked never changes which drops are planned, only which pass prints them.
- If the overlap doesn't divide the nozzles, all of them are still used, so rows can get more passes.
- While two nozzles work on a row, drops of one ink that are side by side land in different passes.
- A row with no working nozzle isn't reported if it has no drops of that ink. Lost drops aren't
  moved to the rows beside it.
- Blank passes are emitted too, and marked. A banner with no rows has no passes.
- Finishing inside a row is refused, and the caller may then push the rest of it.
