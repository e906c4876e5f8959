# Notes

## Open questions
- **May the dots with no limit change, so that a pale area isn't spoiled by a darker tint above
  it?** Rules 6 and 9 disagree there, and here rule 9 wins. A tint's rounding errors run on into the
  next color. With the usual drops, that can put a 1% tint's hue off by 6 points. With drops of 8,430,
  11,384 and 65,535 it can be 13% short, and with tiny drops it can vanish. A shadow's debts stop at
  a far paler color, and a tint's could too.
- **May a dark gradient change quickly in grain?** Here it may, since rule 7 is about amounts of ink.
  At a limit of 260%, no pixel of 255, 140, 140, 140 skips an ink, and 97% of 255, 158, 158, 158 do.
  The demo's chart shows that as a band across its dark part. A longer ramp would soften it, but
  would leave some shadows short of what they must get today.
- **On other heads, which matters more: 95% of the due, or no step?** Here it's the depth and hue,
  since no bound on their steps was asked for. So two kinds of head can still show an edge:
  - Where a drop is more than 7 times the one below it, it's allowed at once, and not gradually.
  - Where two sizes are close, a color with one ink a little above a size can be due
    more than a gradual start would give it. It then gets the larger drops at once.
- **May a fast gradient show a faint line where it gets lighter?** Here it may, as README.md
  measures. It's the ink that a shadow spills. Forgiving all debts would shrink it, but would cost
  shadows up to 3% of their depth.

## Rules that must always hold
1. Every planned drop is fired by exactly one working nozzle, on its own pixel, or is reported as
   unprintable.
2. A drop is only given up when every nozzle that passes over its row is blocked.
3. Pure white gets no ink.
4. No pixel's real drops add up to more than the limit.
5. How the rows are cut into chunks never changes a dot.
6. A color gets the ink that it asks for, as far as the limit and whole drops allow, and keeps its
   hue. With up to four inks, a flat area gets at least 95% of its due, which README.md defines,
   and each ink's share of the total is within 2 points of what was asked. A flat area is 256 by 256
   pixels. A very pale one, with under about 5% of a drop on the average pixel, is left out.
7. A smooth gradient has no hard edge. With drops of 16,000, 36,000 and 65,535, up to four inks and
   a limit of 100% or more, two flat colors whose amounts each differ by at most 257 get totals
   within 4 points of each other, and each ink within 3.
8. No drop is larger than it takes to hold its ink's amount.
9. Where rounding every ink up fits the limit, a tint gets the dots that it would with no limit, and
   as quickly. Only a color that doesn't fit, beside or above it, can move those dots. With the
   largest limit, the dots never change from one version to the next.
10. A longer banner takes no more memory.

## Other rules
- A job has 1 to 16 inks, and all of them have the same 1 to 3 drop sizes.
- A row is at most 16,777,216 pixels wide, and nozzles and pitch go up to 65,535.
- A limit below the smallest drop is refused, since nothing could be printed.
- All inks' nozzles are level with each other, and the blocked list is fixed for a job.
- A color near the limit can be grainier than a tint, since its pixels may skip sizes: 75% of each of
  four inks, at a limit of 300%, is three large drops and none of the fourth ink.
- An amount that's less than a third above two volumes is lowered to the nearer one, for its due.
- A shadow takes a few pixels to reach its full depth, so a thin dark stroke prints lighter.
- A shadow spills about a pixel's worth of ink into the color after it, unless that has none of the
  ink, or asks for less than half of the shadow's total or of the limit, whichever is less.
- A pale line that's one pixel wide doesn't vanish, but gets from about half to 16/9 of what was
  asked. Near the limit, it can lose its faintest ink.
- Which nozzles are blocked never changes which drops are planned, only which pass prints them.
- If the overlap doesn't divide the nozzles, all of them are still used, so rows can get more passes.
- While two nozzles work on a row, drops of one ink that are side by side land in different passes.
- A row with no working nozzle isn't reported if it has no drops of that ink. Lost drops aren't
  moved to the rows beside it.
- Blank passes are emitted too, and marked. A banner with no rows has no passes.
- Finishing inside a row is refused, and the caller may then push the rest of it.
