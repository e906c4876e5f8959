# Notes

## Open questions
None.

## Rules that must always hold
README.md defines the terms. The *usual case* is drops of 16,000, 36,000 and 65,535, up to four inks
and a limit of 100% or more.

1. However the list of blocked nozzles changes, every planned drop is either fired once, on its own
   pixel, by a nozzle that's working in that pass, or reported once as unprintable.
2. A drop is only given up when no nozzle that has yet to pass over it is working, even one that
   rests.
3. No drop is larger than it takes to hold its ink's amount, so pure white gets no ink.
4. No pixel's real drops add up to more than the limit.
5. The same lists, given after the same numbers of amounts, give the same passes and reports, however
   the chunks are cut.
6. Which nozzles are blocked or rest changes neither the planned drops nor the paper's advances, only
   which pass prints each drop.
7. A longer banner takes no more memory, and nor does changing the list or asking about one.
8. A color gets the ink that it asks for, as far as the limit and whole drops allow, and keeps its
   hue. With up to four inks, a flat area gets at least 95% of its due, and each ink's share of the
   total is within 2 points of what was asked. That's on any head, alone or inside a shadow. A flat
   area is 256 by 256 pixels. A very pale one, with under about 5% of a drop on the average pixel, is
   left out, and so is a pale one beside a darker tint.
9. In the usual case, two flat colors whose amounts each differ by at most 257 get totals within 4
   points of each other, and each ink within 3. That's about the amounts of ink in flat colors, and
   not about their grain or a real gradient. On other heads, rule 8 comes before smoothness.
10. Where rounding every ink up fits the limit, a tint gets the dots that it would with no limit, and
    as quickly. Only a color that doesn't fit, beside or above it, can move those dots. With the
    largest limit, the dots never change from one version to the next.
11. A shadow leaves no line in a pale tint far below it. In the usual case, with 16 or more rows of
    another color between them, it darkens the tint's darkest row of 1,024 pixels by at most 4
    points, against the same picture with white for the shadow.
12. A flat color prints evenly. In the usual case, no two bands of 8 rows by 1,024 pixels, from its
    17th row on, differ by more than 16 of 255 in red, green or blue, as the demo draws the paper.

## Other rules

### The head and the banner
- All inks' nozzles are level with each other.
- A banner with no rows has no passes.

### Which nozzle fires a drop
- If the overlap doesn't divide the nozzles, all of them are still used, so rows can get more passes.
- Whether a row needs its resting nozzles is decided for each ink when the row arrives, and again for
  its unfired drops at each change. Nothing says beforehand that they'll fire.
- A nozzle that has just come back takes its part of a begun row, but after a change that row's
  unfired drops needn't be shared evenly.
- A change reports in order of row and then ink. A row that hasn't fully arrived is reported when it
  does.
- A row with no working nozzle isn't reported if it has no drops of that ink. Lost drops aren't
  moved to the rows beside it.

### How colors print
- A color near the limit can be grainier than a tint, since its pixels may skip sizes: 75% of each of
  four inks, at a limit of 300%, is three large drops and none of the fourth ink.
- An amount that's less than a third above two volumes is lowered to the nearer one, for its due.
- A shadow takes up to a few dozen pixels to reach its full depth, so the corner where it begins, or
  a small dark shape, can print lighter.
- In the usual case, take a flat color whose inks are each solid or at most 3 8-bit levels, and a
  limit with room for the solid ones. At most 32 pixels side by side lack a solid ink's large drop.
- In the usual case, or the same with one drop size, take a line on white that's one pixel by 2,000,
  along or across the paper, and asks for 100% or more. An ink that asks for a quarter or more of its
  total gets at least half of its share. The line may print lighter than a flat area.
- A pale line on white that's one pixel wide doesn't vanish, but gets from about half to 16/9 of
  what was asked. Near the limit, it can lose its faintest ink. On a darker tint, it can get far
  more or less.
- A tint begins below a dark shadow just as it would below white.
- A flat shadow takes no ink from another color across its edge. It's only an edge if their amounts
  differ, in all, by more than an eighth of its total or of the limit, whichever is less.
- Otherwise a shadow spills about a pixel's worth of ink into the color after it, unless that has
  none of the ink, or asks for less than half of the shadow's total or of the limit, whichever is
  less.
