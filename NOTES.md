# Notes

## Open questions about the spec
None.

## Rules that must always hold
1. Every indication belongs to exactly one final group, whose box encloses it.
2. The groups, which of them are rejected and the verdict don't depend on the order of the rows, or
   on where the circumference starts.
3. All pairs are compared by SIMD, which never rules out a pair that a plain check finds. The exact
   rule decides the rest, and merging goes on until nothing more joins.
4. A weld with a missing measurement never passes.
5. A weld passes only if every group is within the project's limits, and a flaw never becomes
   acceptable by growing or by merging.
6. The repair stretches cover every rejected group, along its whole length and to its full depth.
7. Whenever there's a verdict, every line below the header that isn't a blank row is exactly one
   indication in the report, however large the file.
8. No weld is judged by a spacing for which the rules give no number.
9. A weld never passes while any stretch of it is over a total's limit.
10. One round of repairs is enough: with the rejected groups' rows taken out, nothing is rejected.
11. `depth_margin` and `min_wall` never change the groups, the verdict, the reasons, or where a
    repair starts and ends.
12. No cut is deeper than the wall.
13. Saving a picture never destroys a file that isn't a picture.
14. A repair is flagged exactly when it leaves less than `min_wall`.

## Other rules
- `depth` runs from the outer surface to the flaw's deepest point.
- No standard is built in. A project gives spacings, tables of heights and lengths, and any totals.
  There is no rule by type of flaw, and a rules file that asks for one is refused.
- A total's `length` and `within` may be of any size.
- A group that fails by its own size gets no reason from a total, even in a stretch that's over one.
- Rule 5 is about the flaw that grows or merges. A shorter neighbour that a total had rejected may
  then be accepted, since the longer one is cut out first. The weld is still rejected.
- Every pair of groups gets its own SIMD comparison, however far apart they are.
- An indication with a missing measurement is a group by itself, neither accepted nor rejected,
  however large its known sizes. It gets no reason and no repair.
- A gap of exactly the spacing interacts, and flaws that touch always do. A flaw of exactly a limit's
  size is accepted, and one at exactly the ligament is a surface flaw.
- A merged box interacts by its own size. With percentage spacings, a crowded weld can therefore
  snowball into one group.
- A box whose two ends are within the spacing of each other, around the back of the pipe, becomes a
  full ring from position 0. That holds for one long indication too. Rule 2 needs it.
- Measuring a surface flaw out to the surface only affects how it's judged, and not what it merges
  with or how deep it's cut.
- While any measurement is missing, groups within the limits are listed as provisional. Rejections
  and repairs are still given, those for totals too. Unmeasured indications aren't drawn.
- Only a blank cell is a missing measurement. A cell such as `n/a`, a size of 0, a fourth decimal, a
  flaw outside the wall, a short row, and a blank or repeated id all stop the check, with no verdict.
- A file with only its header is a weld with no flaws, and passes, unless a name in it is just a
  number. Spaces or quotes around one don't matter, and `.5` and `5.` count, but `-5` and `1e2`
  don't. The file's other mistakes are reported first. An empty file is refused.
- Column names ignore case and order, and other columns are ignored, even if they share a name. A
  column that's used can't be given twice.
- Wholly blank rows are skipped, whatever their width, and above the header too.
- A line break inside a cell's quotes stops the check, in the header and in blank rows too. The
  message gives the line where the first such cell begins. A quote that's never closed is reported
  as that. A CR with no LF isn't a line break, and may stand inside quotes.
- A file with no `height` column is refused if another column has that word in its name, as in
  `Height (mm)`. Any other such file, even one with no rows, gets a line that says so, under the
  summary in both the report and the picture.
- An empty table of limits allows no flaw. A percentage can be up to 1,000,000.
- Groups are numbered by their start and then their top, with unmeasured ones last, by id.
- A stretch goes `depth_margin` below its deepest rejected group, measured from the outer surface.
  `min_wall` cuts that margin short, but never the group itself. The stretch may cut through
  accepted groups, which it doesn't list.
- A `min_wall` that isn't less than the wall stops the check, even for a weld with no flaws. A
  `depth_margin` may be more than the wall.
- In the picture, an accepted group's name is left out if it would start too near another name, or
  run into a rejected group's, even one that has moved. A name at the right edge moves left to fit.
- `--svg` refuses to overwrite an input, with a message of its own. `/dev/stderr`, and any link to
  where standard output or error goes, is written as a stream, as `/dev/stdout` is.
