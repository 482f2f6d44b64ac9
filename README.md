# weldcheck

Several small flaws in a pipe weld can matter as much as one large one. weldcheck compares every
recorded flaw with every other by SIMD, wrapping around the pipe, and merges those that interact
until nothing more joins. It judges each group by your project's rules, and prints an unrolled
drawing, the reasons for each rejection and the stretches to repair.

    stet build -o tmp/weldcheck
    tmp/weldcheck examples/rules.json examples/weld.csv --svg tmp/weld.svg

```text
REJECT: 3 groups are outside the limits
10 indications in 7 groups. Circumference 1916, wall 19.1. All sizes are in mm.

       0                 479               958               1437           1916
outer +------------------------------------------------------------------------+
      |                                                          oo            |
      |                             ####           ooo                         |
      |##                           ####                                     ##|
      |##                           ####                                     ##|
      |##         ooo                                                        ##|
      |           ooo                              ooo                         |
      |                        #                   ooo                         |
      |                        #                                               |
inner +------------------------------------------------------------------------+
                               G2   G3                                       G7
repair ===                   ===========                                    ===
       # rejected   o within the limits   = to repair

Group  From    To  Length  Depth  Height  Result    Indications
G1      310   370      60     12     1.5  accepted  C
G2      640   660      20   18.5     2.8  REJECTED  D
G3      790   852      62    9.5     6.5  REJECTED  E, F
G4     1180  1228      48    4.5       2  accepted  G, H
G5     1195  1235      40     15       2  accepted  J
G6     1560  1572      12    1.5     1.5  accepted  K
G7     1870    40      86   10.5     3.5  REJECTED  B, A

Reasons for rejection
G2: 3.4 high to the surface, but no surface flaw may be over 3 high
G3: 6.5 high, but no flaw may be over 6 high
G7: 86 long, but a flaw 3.5 high may be at most 75 long

Repair  From   To  Length  Depth  Groups
R1       600  877     277   18.5  G2, G3
R2      1845   65     136   10.5  G7
Repair 413 of 1916 in all.
```

`--svg` also saves the drawing as a picture, like [examples/weld.svg](examples/weld.svg). The exit
code is 0 if the weld passes, 1 if it's rejected, 3 if nothing is rejected but measurements are
missing, and 2 if it couldn't be checked. While any measurement is missing, the groups that are
within the limits are listed as provisional.

The picture names each group just below it, or a little lower if a repair's name is there. Where
names would overlap, repairs come first and then rejected groups, so a rejected group's name is left
out only if another rejected group's is in the way. Each shape's tip still gives its name.

`--svg` replaces a file only if it's empty or begins with `<svg`, and that goes for one that's
reached through a link too. Any other file, or one that can't be read, is left untouched, and the
check stops. Pipes, devices and `/dev/stdout` are just written to.

A check that stops leaves any earlier picture alone. **That picture is then out of date,** and may
still say PASS.

## Four results that may surprise you
**A flaw that's judged out to the surface still merges by its measured size.** Extending it to the
surface only affects how it's judged, and not what it merges with or how deep it's cut. With the
example's rules, `A,100,20,2,0.5` is judged as 2 high, but it doesn't merge with `B,100,20,4.4,1`,
and the weld passes. Had A been recorded as 2 high, the two would merge and be rejected.

**A cut may pass through an accepted flaw, or end inside one, and doesn't list it.** A repair lists
only its rejected groups. With a `depth_margin` of 2, `A,100,160,9,0.5` is cut to a depth of 11.
That's inside the accepted `B,150,20,11.5,1`, which runs from 10.5 to 11.5 deep. So compare each cut
with the table of groups.

**Groups of equal length are rejected together, so being slightly over a total can cost the whole
weld.** Twelve flaws that are each 20 long, and start 160 apart, put 240 against a total that allows
229.92. All twelve are rejected, and their cuts join into one around the whole pipe, though taking
out just one flaw would have met the total. Such ties are common if lengths are rounded.

**One long flaw whose ends interact around the back is reported, and cut out, as a full ring.** The
example's spacing bridges a gap as long as the flaw, and its pipe is 1916 around. So a flaw that's
957 long keeps its length, but one that's 958 long is reported as 1916 long, from position 0. The
same goes for a merged group, whose result could otherwise depend on the order of the rows.

## The indications
A CSV file with a header, like [examples/weld.csv](examples/weld.csv). Sizes are in millimetres,
with up to three decimals. Leave a cell blank if it wasn't measured.

| Column | Meaning |
|-|-|
| `id` | A name that no other row has |
| `position` | Where the flaw starts, from 0 to just under the circumference. It may run on past 0 |
| `length` | How far it runs around the pipe |
| `depth` | From the outer surface to its deepest point |
| `height` | How far it rises from there. Without this column, every flaw reaches the outer surface |

If there's no `height` column, the report and the picture say so under their summary. Look for that
line if you did measure heights, since a column with another name, such as `h`, is ignored.

A row is one line. A cell may be in quotes, but a line break inside them stops the check, in any
column. That keeps two ditto marks (`"`) from hiding the rows between them, and it also refuses a
note of several lines.

If a script joins the rows onto the header's line, they look like more column names. So the check
stops if a file has no indications, and some name in its header is just a number (digits, with at
most one decimal point). A file with indications may still have columns named `45` or `70`. **This
can't catch every joined file,** such as one whose joined rows have no plain number, or one where
only some rows were joined to the header.

**A file that was cut short can't always be told from a whole one.** One with only its header passes,
and the last line needs no line break. So check the report's count of indications against your own.

## The rules
A JSON file, like [examples/rules.json](examples/rules.json). That one's numbers are made up, and
aren't any standard's. A `null` anywhere stops the check, so leave out what doesn't apply.

- `pipe` has the `circumference` and the `wall`, each up to 1,000,000 mm.
- `spacing` says when two flaws interact: their gap has to be within `around` along the weld, and
  within `through` in depth. Each is the greater of a `fixed` distance and a whole `percent` `of`
  the `smaller`, `larger` or `mean` of the two lengths (for `through`, the two heights). Each has to
  give `fixed`, `percent` or both, and may give `of` only beside `percent`, or the check stops. The
  number that's left out is 0, and `of` defaults to `larger`. `{"fixed": 0}` merges only flaws that
  touch. A merged box interacts by its own size, so with percentages a crowded weld can snowball
  into one group.
- `acceptance` allows a group if some row of `limits` is at least its `height` and its `length`.
  `surface` is optional. A group within its `ligament` of either surface has to meet its `limits`
  too, with the height measured out to that surface. Both may have `totals`, as below.
- `repair` adds a `margin` at each end of a rejected group, lengthens the cut evenly to
  `min_length`, and joins cuts that are within `join_within` of each other. `depth_margin` and
  `min_wall` set how deep it goes, as below. Each defaults to 0.

## How deep a repair goes
    "repair": {"margin": 25, "depth_margin": 2, "min_wall": 3}

- `depth_margin` is how far a cut goes below the deepest rejected group in its stretch. It's added
  once, however many cuts were joined.
- `min_wall` is how much wall a cut leaves above the inner surface. The margin stops there, or with
  0 at the inner surface. A `min_wall` that isn't less than the wall stops the check.

With those rules and a wall of 19.1, a group 9 deep is cut to 11, and one 15 deep to 16.1. The table
of repairs and the picture give the cut's depth, and the table of groups keeps each group's own.

**A rejected group is always cut out whole, even if that leaves less than `min_wall`.** One that's
18.5 deep is cut to 18.5, with no margin. Each such repair gets a line at the end of the report,
which the picture adds to its tip. One that leaves exactly `min_wall` gets none.

    R1 leaves 0.6 of wall, but min_wall is 3.

## Totals
Flaws that are each acceptable can still be too many. A total caps the flawed length in every
stretch that's `within` long, wherever it starts, and across position 0 too. Add a list of them to
`acceptance`:

    "totals": [{"length": 100, "within": 300}, {"percent": 12}]

- The limit is either a `length`, which may be 0, or a whole `percent` of the stretch, from 0 to 100
  and rounded down to 0.001 mm. Exactly the limit is acceptable. A total with both, with neither, or
  with a `within` of 0 stops the check.
- With no `within`, or one over the circumference, the stretch is the whole weld.
- Totals in `acceptance.surface` count and reject only groups within the ligament of either surface.
- They're named T1, T2 and so on, in the order given, with the surface's last.

A stretch's flawed length is how much of it has a group's box at any depth. So a merged group counts
with its gaps, groups above one another count once, and unmeasured indications don't count.

Groups that fail by their own size are rejected first, and stop counting. The others are taken from
longest to shortest. One is rejected if it overlaps or touches a stretch that's still over a limit,
and then it stops counting for every total. Groups of equal length are decided together.

With that list in the example's rules, take these flaws:

```text
id,position,length,depth,height
A,1780,30,9,1.5
B,1870,45,9,1.5
C,60,40,9,1.5
D,900,80,9,1.5
```

A, B and C put 115 in the 300 from 1780. D is nowhere near them, so B, the longest of the three, is
rejected, and that's enough:

```text
Group  From    To  Length  Depth  Height  Result    Indications
G1       60   100      40      9     1.5  accepted  C
G2      900   980      80      9     1.5  accepted  D
G3     1780  1810      30      9     1.5  accepted  A
G4     1870  1915      45      9     1.5  REJECTED  B

Total  Flaws  Within   Limit  Found  From  Remaining
T1     all       300     100    115  1780         80
T2     all      1916  229.92    195     0        150

Reasons for rejection
G4: 115 flawed in 300, but T1 allows 100
```

Found is the flawed length of the worst stretch, with rejected groups counted too. From is the
lowest start of a counted group at which such a stretch begins, or 0 for the whole weld or if no
group counts. Remaining is like Found, without the rejected groups. A reason gives the worst stretch
that the group overlapped or touched at its turn, so its figure can be less than Found.

## What's proved
These hold for every input, in any run that finishes. It isn't proved that a run ends, or that it
doesn't stop with a panic. Two limits apply to the groups, the verdict and the repairs:
- The proofs start from the sizes and rules as they were read, and end before anything is printed or
  drawn. Reading the right numbers, and showing the right ones, is only tested.
- An indication with a missing measurement stops a pass, and takes no other part. It isn't merged,
  rejected or cut out, however large its known sizes.

**The groups** (`assess` in src/assessment.stet, and `group` in src/grouping.stet)
- Each indication comes back exactly once, measured or not, and with its own id.
- Every measured one is in exactly one group. That group's box encloses it, and no other's does.
- No two final groups interact, and the SIMD search never rules out a pair that does.
- Nothing merges unless it has to, and each box is as small as the spacings allow
  (src/outcome.stet). But a box whose own ends interact, around the back of the pipe, becomes a full
  ring, even if it holds just one indication.
- The order of the rows doesn't change the groups, their numbers and members, the verdict or the
  repairs (src/invariance.stet).
- Starting the circumference somewhere else turns the groups to match. It doesn't change their
  members, which of them are rejected, or the verdict.

**The verdict**
- A weld is rejected exactly when a group fails by its own size, or a stretch is over a total's limit.
- The rejected groups are just those that fail by their own size, and those that a total rejects
  when they're taken from longest to shortest (src/rejection.stet).
- A measured indication that's outside the limits by itself always gets the weld rejected, and is
  cut out.
- A rejected weld stays rejected, however its flaws grow and whatever others are found.
- A rejected group stays rejected when its flaws grow or new ones merge with it, if nothing else
  changes. One that only a total rejected may be accepted if another group grows and is cut out first.
- A weld that isn't rejected passes exactly when no indication was read as missing a measurement.
- A check exits with 0 only if the weld passes.

**The repairs**
- The cuts cover every rejected group, over its whole length and to its full depth.
- One round of repairs is enough: with the rejected groups' indications taken out, nothing is
  rejected (src/rechecking.stet).
- Each rejected group is in a cut that goes at least `depth_margin` below it, or as far as `min_wall`
  allows. No cut goes more than `depth_margin` below its deepest rejected group.
- A cut leaves less than `min_wall` only if a rejected group goes that deep. It then ends at that
  group's deepest point.
- A repair has a warning exactly when it leaves less than `min_wall`. Its words, and that it reaches
  the report and the picture, are only tested.
- No cut is deeper than the wall.
- `depth_margin` and `min_wall` don't change the groups, which of them are rejected, the verdict, the
  figures behind the reasons, or where a repair starts and ends (src/invariance.stet).

**Rows and blank cells.** A quick reader takes ordinary rows, and a plain reader takes the rest, or
sometimes the whole file. Each is proved by itself, given the columns that were found in the header.
Finding the columns, and choosing the reader for a file, are only tested.
- The quick reader loses no line and reads none twice, if the file doesn't change meanwhile. It takes
  a line as one measured indication only if it has all its cells and no measurement is blank. It
  hands every other line to the plain reader, and keeps all that's found there (src/reading.stet).
- The plain reader gives as many indications as there are rows below the header that aren't blank,
  and accepts no cell with a line break. The csv library defines what a row is.
- If one of those rows has a blank measurement, the plain reader either refuses the file or gives an
  unmeasured indication. That it marks just the right rows as unmeasured is only tested, and so is
  that it accepts a sound file, and which line a refusal names.

**Saving the picture** (src/main.stet and src/picture_file.stet)
- Nothing is saved to a path before `destination_of` allows it, and no file is changed in any
  other way.
- The look at a file's contents accepts just those that are empty or begin with `<svg`. That every
  regular file gets this look, unless it's a standard stream, is only tested. It comes just before
  the save, so what another program puts there during the save isn't protected.

**What those rest on.** The claims use the program's own rule for when two flaws interact, which is
`Spacings.interact` in src/interaction.stet, so a slip in that rule would be in the claims too.
- Proved: the gaps that it measures are the true shortest ones, around the pipe and through the
  wall, and a spacing bridges just the gaps that it should, except as below. For totals, the stretch
  and the limit are as stated, and a flawed length is a plain count of micrometres.
- Only tested: the exact limit of a `mean` spacing, that each gap is held against the spacing for its
  own direction, and which groups are near enough to a surface for its totals.
- Trusted: the compiler and its libraries, and that a parallel loop gives a plain loop's result.

## What's only tested
- That runs finish without a panic, on generated welds, on damaged files and at full size.
- Splitting a file into cells in the plain reader, finding the columns, and reading the rules. That
  includes the refusal of a spacing with no number or of a `min_wall` that's too large, and the line
  about a missing `height` column.
- The ids and sizes that the readers give, the refusal of a repeated id or of rows joined to the
  header, and the choice between the two readers. The quick one is compared with the plain one.
- Repairs have their margins at each end and their least lengths, and are no longer than the rules
  ask.
- All that's printed or drawn: the reasons' figures, the ids in each group and their order, the
  tables of totals and repairs, both drawings, and the exit codes other than 0.
  The table of groups, the totals' figures and both drawings are compared with plain versions.
  The picture's names are checked for overlaps by their places, at 9 pixels for each character.
- That the picture is saved whole, and never over an input or a file that can't be read.
- The built program, with its real vector instructions and threads. test/plain_check.py compares it
  with a separate plain check. test/whole_run.py follows 20,000 indications from file to report,
  shuffled, turned, and with one cell left blank. test/totals.py checks the totals of 100,000.

Nothing checks that every pair gets a comparison of its own, since skipping far ones would give the
same answers.

## Speed
Every pair is compared by SIMD, on all cores, so time grows with the square of the number of groups.
A pair first gets a coarse comparison, in a lane of four or eight bits, and the exact rule decides
the few that this doesn't rule out.

These are the best of several runs on four cores of a shared server with AVX-512:

| Weld | Time | Memory |
|-|-|-|
| 100,000 indications in 88,000 groups | 13 ms | 14 MB |
| The same with `--svg`, which saves 30 MB | 22 ms | 15 MB |
| 300,000 that merge into one, with `--svg` | 42 ms | 24 MB |
| The first with the two totals above | 0.35 s | 43 MB |
| The example | 1 ms | 3 MB |

It's slower when the coarse comparison can't tell flaws apart. 100,000 flaws at one position, which
merged in twos, took 1.7 seconds, and 100,000 long ones, each a micrometre high in a wall a kilometre
thick, took 9. The worst weld that was tried took 55, though it had only 400 groups: each was one
long flaw, with 2,500 small ones inside it.

Each total adds time in proportion to the number of groups, or a little more. With two, a million
groups took 9 seconds and 830 MB.

bench/ has scripts that write those first three welds, time builds on them, and take the profile in
src/main.counts again.
