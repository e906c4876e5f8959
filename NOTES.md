# Notes

## Open questions
- **Does the ink limit bind the amounts or the drops?** Here it binds the drops that really land on
  each pixel, which is the stricter reading. So a head with one drop size and a limit of 250% lays
  at most 200%.
- **Are all inks' nozzles level with each other?** Here they are: nozzle n of every ink is over the
  same row. A head whose inks are staggered along the paper would need an offset for each ink.
- **Can a nozzle become blocked during a banner?** Here the list is fixed when the job begins.

## Rules that must always hold
1. Every planned drop is fired by exactly one working nozzle, on its own pixel, or is reported as
   unprintable.
2. A drop is only given up when every nozzle that passes over its row is blocked.
3. Pure white gets no ink.
4. No pixel gets more ink than the limit.
5. How the rows are cut into chunks never changes a dot.
6. A tint comes out as dark as was asked, and keeps its hue where the limit lightens it.
7. A longer banner takes no more memory.

## Other rules
- A job has 1 to 16 inks, and all of them have the same 1 to 3 drop sizes.
- A row is at most 16,777,216 pixels wide, and nozzles and pitch go up to 65,535.
- A limit below the smallest drop is refused, since nothing could be printed.
- A color near the limit can come out lighter than the limit, where whole drops can't add up to it.
- A pale line that's one pixel wide prints darker than was asked, by up to 16/9, and doesn't vanish.
- Which nozzles are blocked never changes which drops are planned, only which pass prints them.
- If the overlap doesn't divide the nozzles, all of them are still used, so rows can get more passes.
- While two nozzles work on a row, drops of one ink that are side by side land in different passes.
- A row with no working nozzle isn't reported if it has no drops of that ink. Lost drops aren't
  moved to the rows beside it.
- Blank passes are emitted too, and marked. A banner with no rows has no passes.
- Finishing inside a row is refused, and the caller may then push the rest of it.
