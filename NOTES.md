# Notes

## Open questions about the spec
- **What is "depth"?** The spec gives a flaw one through-wall number, and a box needs two. Here
  `depth` runs from the outer surface to the flaw's deepest point, and an optional `height` column
  says how far the flaw rises from there. Without that column, every flaw is taken to reach the
  outer surface.
- **Which rules can a project have?** The spec names no standard, so none is built in. A project
  gives spacings, and tables of heights and lengths. There is no rule on the total length of flaws
  that don't interact, and none by type of flaw. A rules file that asks for one is refused.
- **Which group does an indication with a missing measurement belong to?** It can't be compared with
  the others, so it is a group by itself, neither accepted nor rejected.

## Rules that must always hold
1. Every indication belongs to exactly one final group, whose box encloses it.
2. The groups and the verdict don't depend on the order of the rows, or on where the circumference
   starts.
3. The SIMD comparison finds exactly the pairs that a plain check finds, and merging goes on until
   nothing more joins.
4. A weld with a missing measurement never passes.
5. A weld passes only if every group is within the project's limits, and a flaw never becomes
   acceptable by growing or by merging.
6. The repair stretches cover every rejected group, along its whole length and to its full depth.
