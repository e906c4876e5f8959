# Notes

## Open questions
- **Does the ink limit bind the amounts or the drops?** Here it binds the drops that really land on
  each pixel, which is the stricter reading. So a head with one drop size and a limit of 250% lays
  at most 200%.
- **Are all inks' nozzles level with each other?** Here they are: nozzle n of every ink is over the
  same row. A head whose inks are staggered along the paper would need an offset for each ink.
- **Can a nozzle become blocked during a banner?** Here the list is fixed when the job begins.

## Rules that must always hold
1. Every planned drop is fired by exactly one working nozzle, on its own pixel, or is reported as
   unprintable.
2. A drop is only given up when every nozzle that passes over its row is blocked.
3. Pure white gets no ink.
4. No pixel gets more ink than the limit.
5. How the rows are cut into chunks never changes a dot.
6. A tint comes out as dark as was asked, and keeps its hue where the limit lightens it.
7. A longer banner takes no more memory.
