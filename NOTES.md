# Notes

## Open questions about the spec
None.

## Rules that must always hold
1. Whenever there's a verdict, every line below the header that isn't a blank row is exactly one
   indication in the report, however large the file. It belongs to exactly one final group, whose
   box encloses it.
2. The groups, which of them are rejected and the verdict don't depend on the order of the rows, or
   on where the circumference starts.
3. Every pair of groups gets its own SIMD comparison, however far apart they are, and that never
   rules out a pair that a plain check finds. The exact rule decides the rest, and merging goes on
   until nothing more joins.
4. No weld is judged by a spacing for which the rules give no number.
5. A weld passes only if no measurement is missing, every group is within the project's limits, and
   no stretch is over a total's limit.
6. A flaw never becomes acceptable by growing or by merging. A shorter neighbour that a total had
   rejected may, since the longer one is then cut out first, but the weld is still rejected.
7. The cuts cover every rejected group, along its whole length and to its full depth, and none is
   deeper than the wall.
8. One round of repairs is enough: with the rejected groups' rows taken out, nothing is rejected.
9. `depth_margin` and `min_wall` never change the groups, the verdict, the reasons, or where a
   repair starts and ends.
10. A repair is flagged exactly when it leaves less than `min_wall`.
11. Saving a picture never destroys a file that isn't a picture.

## Other rules
**The indications**
- Only a blank cell is a missing measurement. A cell such as `n/a`, a size of 0, a fourth decimal, a
  flaw outside the wall, a row of the wrong width, and a blank or repeated id all stop the check.
- Column names ignore case and order, and other columns are ignored, even if they share a name. A
  column that's used can't be given twice.
- A file with no `height` column is refused if another column has that word in its name, as in
  `Height (mm)`. Any other gets the line about its heights, even if it has no rows.
- Wholly blank rows are skipped, whatever their width, and above the header too. A file with no
  header is refused.
- A line break inside quotes stops the check even in the header or a blank row, and the message
  gives the line where the first such cell begins. A quote that's never closed is reported as that.
  A CR with no LF isn't a line break, and may stand inside quotes.
- A name in a header with no rows is a number even with spaces or quotes around it. `.5` and `5.`
  count, but `-5` and `1e2` don't. The file's other mistakes are reported first.

**The project's rules**
- There is no rule by type of flaw, and a rules file that asks for one is refused.
- A spacing's percentage can be up to 1,000,000. A total's `length` and `within` may be of any size,
  and a `depth_margin` may be more than the wall.
- An empty table of limits allows no flaw.
- A gap of exactly the spacing interacts, so flaws that touch always do. A flaw at exactly the
  ligament is a surface flaw.
- A `min_wall` that's too large stops the check even for a weld with no flaws.

**The report and the picture**
- Groups are numbered by their start and then their top, with unmeasured ones last, by id.
- A group that fails by its own size gets no reason from a total, even in a stretch that's over one.
- An indication with a missing measurement is a group by itself, which isn't drawn and gets no
  reason. The other groups' rejections and repairs are still given, those for totals too.
- In the picture, an accepted group's name is left out if it would start too near another name, or
  run into a rejected group's, even one that has moved. A name at the right edge moves left to fit.
- `--svg` refuses to overwrite an input, with a message of its own. `/dev/stderr`, and any link to
  where standard output or error goes, is written as a stream, as `/dev/stdout` is.
