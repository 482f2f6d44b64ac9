# weldcheck

weldcheck tells an inspector whether a pipe weld is acceptable, and where to repair it if it isn't.

Several small flaws can matter as much as one large one. So weldcheck compares every recorded flaw
with every other, all the way around the pipe, and merges those that are close enough to act as one,
until nothing more joins. Each flaw then belongs to one *group*, whose size is that of the box
around its flaws. weldcheck judges each group by your project's rules, and plans a cut for those
that it rejects. No standard is built in.

## Checking a weld
You need two files. One has your project's [rules](#the-rules), and the other has the weld's
[indications](#the-indications), which are the flaws that were recorded. In this folder, the first
command below builds the program with the Stet toolchain, and the second checks the example weld.

    stet build -o tmp/weldcheck
    tmp/weldcheck examples/rules.json examples/weld.csv --svg tmp/weld.svg

It prints this report, and `--svg` also saves the drawing as a [picture](#the-picture).

```text
REJECT: 3 groups are outside the limits
10 indications in 7 groups. Circumference 1916, wall 19.1. All sizes are in mm.

       0                 479               958               1437           1916
outer +------------------------------------------------------------------------+
      |                                                          oo            |
      |                             ####           ooo                         |
      |##                           ####                                     ##|
      |##                           ####                                     ##|
      |##         ooo                                                        ##|
      |           ooo                              ooo                         |
      |                        #                   ooo                         |
      |                        #                                               |
inner +------------------------------------------------------------------------+
                               G2   G3                                       G7
repair ===                   ===========                                    ===
       # rejected   o within the limits   = to repair

Group  From    To  Length  Depth  Height  Result    Indications
G1      310   370      60     12     1.5  accepted  C
G2      640   660      20   18.5     2.8  REJECTED  D
G3      790   852      62    9.5     6.5  REJECTED  E, F
G4     1180  1228      48    4.5       2  accepted  G, H
G5     1195  1235      40     15       2  accepted  J
G6     1560  1572      12    1.5     1.5  accepted  K
G7     1870    40      86   10.5     3.5  REJECTED  B, A

Reasons for rejection
G2: 3.4 high to the surface, but no surface flaw may be over 3 high
G3: 6.5 high, but no flaw may be over 6 high
G7: 86 long, but a flaw 3.5 high may be at most 75 long

Repair  From   To  Length  Depth  Groups
R1       600  877     277   18.5  G2, G3
R2      1845   65     136   10.5  G7
Repair 413 of 1916 in all.
```

The drawing shows the weld unrolled, with the outer surface on top. From and To are positions around
the pipe, so G7, which runs from 1870 to 40, crosses position 0. Each repair is one cut, which goes
from the outer surface down to its Depth.

The first line gives the verdict, and so does the exit code.

| Verdict | Exit code | Meaning |
|-|-|-|
| PASS | 0 | Every indication is measured, and every group is within the limits. |
| REJECT | 1 | At least one group is outside the limits. |
| INCOMPLETE | 3 | Nothing is rejected, but some measurements are missing. |
| None | 2 | The check stopped, and a message says why. |

An indication with a missing measurement is listed as UNMEASURED. It isn't merged, rejected or cut
out, however large its known sizes are. While there is one, the groups that are within the limits
are listed as provisional.

## Four results that may surprise you
These use the example's rules, and give each flaw as its `id,position,length,depth,height`.

**A flaw that's judged out to the surface still merges by its measured size.** Extending it to the
surface only affects how it's judged, and not what it merges with or how deep it's cut. The flaw
`A,100,20,2,0.5` is near enough to the outer surface to be judged as 2 high, but it doesn't merge
with `B,100,20,4.4,1`, and the weld passes. Had A been recorded as 2 high, the two would merge and
be rejected.

**A cut may pass through an accepted flaw, or end inside one, and doesn't list it.** A repair lists
only its rejected groups. With a `depth_margin` of 2, `A,100,160,9,0.5` is cut to a depth of 11.
That's inside the accepted `B,150,20,11.5,1`, which runs from 10.5 to 11.5 deep. So compare each cut
with the table of groups.

**Groups of equal length are rejected together, so being slightly over a total can cost the whole
weld.** Add a [total](#totals) of 12 percent, which allows 229.92. Twelve flaws that are each 20
long, and start 160 apart, come to 240. All twelve are rejected, and their cuts join into one around
the whole pipe, though taking out just one flaw would have met the total. Such ties are common if
lengths are rounded.

**One long flaw whose ends interact around the back is reported, and cut out, as a full ring.** The
example's spacing bridges a gap as long as the flaw, and its pipe is 1916 around. So a flaw that's
957 long keeps its length, but one that's 958 long is reported as 1916 long, from position 0. The
same goes for a merged group, whose result could otherwise depend on the order of the rows.

## The indications
The indications are in a CSV file with a header, like [examples/weld.csv](examples/weld.csv). Sizes
are in millimetres, with up to three decimals. Leave a cell blank if it wasn't measured.

| Column | Meaning |
|-|-|
| `id` | A name that no other row has |
| `position` | Where the flaw starts, from 0 to just under the circumference. It may run on past 0 |
| `length` | How far it runs around the pipe |
| `depth` | From the outer surface to its deepest point |
| `height` | How far it rises from there. Without this column, every flaw reaches the outer surface |

If there's no `height` column, the report and the picture say so under their summary. Look for that
line if you did measure heights, since a column with another name, such as `h`, is ignored.

A row is one line. A cell may be in quotes, but a line break inside them stops the check, in any
column. That keeps two ditto marks (`"`) from hiding the rows between them, and it also refuses a
note of several lines.

If a script joins the rows onto the header's line, they look like more column names. So the check
stops if a file has no indications, and some name in its header is just a number (digits, with at
most one decimal point). A file with indications may still have columns named `45` or `70`. **This
can't catch every joined file,** such as one whose joined rows have no plain number, or one where
only some rows were joined to the header.

**A file that was cut short can't always be told from a whole one.** One with only its header
passes, and the last line needs no line break. So check the report's count of indications against
your own.

## The rules
The rules are in a JSON file, like [examples/rules.json](examples/rules.json). That one's numbers
are made up, and aren't any standard's. A `null` anywhere stops the check, so leave out what doesn't
apply.

- `pipe` has the `circumference` and the `wall`, each up to 1,000,000 mm.
- `spacing` says when two flaws interact: their gap has to be within `around` along the weld, and
  within `through` in depth. Each is the greater of a `fixed` distance and a whole `percent` `of`
  the `smaller`, `larger` or `mean` of the two lengths (for `through`, the two heights). Each has to
  give `fixed`, `percent` or both, and may give `of` only beside `percent`, or the check stops. The
  number that's left out is 0, and `of` defaults to `larger`. `{"fixed": 0}` merges only flaws that
  touch. A merged box interacts by its own size, so with percentages a crowded weld can snowball
  into one group.
- `acceptance` allows a group if some row of `limits` is at least its `height` and its `length`.
  `surface` is optional. A group within its `ligament` of either surface has to meet its `limits`
  too, with the height measured out to that surface. Both may have `totals`, as below.
- `repair` adds a `margin` at each end of a rejected group, lengthens the cut evenly to
  `min_length`, and joins cuts that are within `join_within` of each other. `depth_margin` and
  `min_wall` set how deep it goes, as below. Each defaults to 0.

### How deep a repair goes
Two settings in `repair` decide this.

    "repair": {"margin": 25, "depth_margin": 2, "min_wall": 3}

- `depth_margin` is how far a cut goes below the deepest rejected group that it removes. It's added
  once, however many cuts were joined.
- `min_wall` is how much wall a cut leaves above the inner surface. The margin stops there, or with
  0 at the inner surface. A `min_wall` that isn't less than the wall stops the check.

With those rules and a wall of 19.1, a group 9 deep is cut to 11, and one 15 deep to 16.1. The table
of repairs and the picture give the cut's depth, and the table of groups keeps each group's own.

**A rejected group is always cut out whole, even if that leaves less than `min_wall`.** One that's
18.5 deep is cut to 18.5, with no margin. Each such repair gets a line at the end of the report,
which the picture adds to its tip. One that leaves exactly `min_wall` gets none.

    R1 leaves 0.6 of wall, but min_wall is 3.

### Totals
Flaws that are each acceptable can still be too many. A total caps the flawed length in every
stretch that's `within` long, wherever it starts, and across position 0 too. Add a list of them to
`acceptance`:

    "totals": [{"length": 100, "within": 300}, {"percent": 12}]

- The limit is either a `length`, which may be 0, or a whole `percent` of the stretch, from 0 to 100
  and rounded down to 0.001 mm. Exactly the limit is acceptable. A total with both, with neither, or
  with a `within` of 0 stops the check.
- With no `within`, or one over the circumference, the stretch is the whole weld.
- Totals in `acceptance.surface` count and reject only groups within the ligament of either surface.
- They're named T1, T2 and so on, in the order given, with the surface's last.

A stretch's flawed length is how much of it has a group's box at any depth. So a merged group counts
with its gaps, groups above one another count once, and unmeasured indications don't count.

Groups that fail by their own size are rejected first, and stop counting. The others are taken from
longest to shortest. One is rejected if it overlaps or touches a stretch that's still over a limit,
and then it stops counting for every total. Groups of equal length are decided together.

With that list in the example's rules, take these flaws:

```text
id,position,length,depth,height
A,1780,30,9,1.5
B,1870,45,9,1.5
C,60,40,9,1.5
D,900,80,9,1.5
```

A, B and C put 115 in the 300 from 1780. D is nowhere near them, so B, the longest of the three, is
rejected, and that's enough:

```text
Group  From    To  Length  Depth  Height  Result    Indications
G1       60   100      40      9     1.5  accepted  C
G2      900   980      80      9     1.5  accepted  D
G3     1780  1810      30      9     1.5  accepted  A
G4     1870  1915      45      9     1.5  REJECTED  B

Total  Flaws  Within   Limit  Found  From  Remaining
T1     all       300     100    115  1780         80
T2     all      1916  229.92    195     0        150

Reasons for rejection
G4: 115 flawed in 300, but T1 allows 100
```

Found is the flawed length of the worst stretch, with rejected groups counted too. From is the
lowest start of a counted group at which such a stretch begins, or 0 for the whole weld or if no
group counts. Remaining is like Found, without the rejected groups. A reason gives the worst stretch
that the group overlapped or touched at its turn, so its figure can be less than Found.

## The picture
`--svg` saves a picture like [examples/weld.svg](examples/weld.svg). Pointing at a shape in a
browser shows its *tip*, which gives its name and says why it was rejected or how deep it's cut.

The picture names each group just below it, or a little lower if a repair's name is there. Where
names would overlap, repairs come first and then rejected groups, so a rejected group's name is left
out only if another rejected group's is in the way.

`--svg` replaces a file only if it's empty or begins with `<svg`, and that goes for one that's
reached through a link too. Any other file, or one that can't be read, is left untouched, and the
check stops. Pipes, devices and `/dev/stdout` are just written to.

A check that stops leaves any earlier picture alone. **That picture is then out of date,** and may
still say PASS.

## What's proved
Stet's compiler proves the statements in this section from the program's code, where a test only
tries some inputs. They hold for every input, in any run that finishes. It isn't proved that a run
ends, or that it doesn't stop with a *panic*, which is a crash on an internal check. Two limits apply
to the groups, the verdict and the repairs:
- The proofs start from the sizes and rules as they were read, and end before anything is printed or
  drawn. Reading the right numbers, and showing the right ones, is only tested.
- An indication with a missing measurement stops a pass, and takes no other part in them.

**The groups**
- Each indication comes back exactly once, measured or not, and with its own id.
- Every measured one is in exactly one group. That group's box encloses it, and no other's does.
- No two final groups interact, and the fast search never rules out a pair that does.
- Nothing merges unless it has to, and each box is as small as the spacings allow. But a box whose
  own ends interact, around the back of the pipe, becomes a full ring, even if it holds just one
  indication.
- The order of the rows doesn't change the groups, their numbers and members, the verdict or the
  repairs.
- Starting the circumference somewhere else turns the groups to match. It doesn't change their
  members, which of them are rejected, or the verdict.

**The verdict**
- A weld is rejected exactly when a group fails by its own size, or a stretch is over a total's
  limit.
- The rejected groups are just those that fail by their own size, and those that a total rejects
  when they're taken from longest to shortest.
- A measured indication that's outside the limits by itself always gets the weld rejected, and is
  cut out.
- A rejected weld stays rejected, however its flaws grow and whatever others are found.
- A rejected group stays rejected when its flaws grow or new ones merge with it, if nothing else
  changes. One that only a total rejected may be accepted if another group grows and is cut out
  first.
- A weld that isn't rejected passes exactly when no indication was read as missing a measurement.
- A check exits with 0 only if the weld passes.

**The repairs**
- The cuts cover every rejected group, over its whole length and to its full depth.
- One round of repairs is enough: with the rejected groups' indications taken out, nothing is
  rejected.
- Each rejected group is in a cut that goes at least `depth_margin` below it, or as far as
  `min_wall` allows. No cut goes more than `depth_margin` below its deepest rejected group.
- A cut leaves less than `min_wall` only if a rejected group goes that deep. It then ends at that
  group's deepest point.
- A repair has a warning exactly when it leaves less than `min_wall`. Its words, and that it reaches
  the report and the picture, are only tested.
- No cut is deeper than the wall.
- `depth_margin` and `min_wall` don't change the groups, which of them are rejected, the verdict,
  the figures behind the reasons, or where a repair starts and ends.

**Rows and blank cells.** A quick reader takes ordinary rows, and a plain reader takes the rest, or
sometimes the whole file. Each is proved by itself, given the columns that were found in the header.
Finding the columns, and choosing the reader for a file, are only tested.
- The quick reader loses no line and reads none twice, if the file doesn't change meanwhile. It
  takes a line as one measured indication only if it has all its cells and no measurement is blank.
  It hands every other line to the plain reader, and keeps all that's found there.
- The plain reader gives as many indications as there are rows below the header that aren't blank,
  and accepts no cell with a line break. The csv library defines what a row is.
- If one of those rows has a blank measurement, the plain reader either refuses the file or gives an
  unmeasured indication. That it marks just the right rows as unmeasured is only tested, and so is
  that it accepts a sound file, and which line a refusal names.

**Saving the picture**
- Nothing is saved to a path before the program has looked at what it leads to and allowed it, and
  no file is changed in any other way.
- The look at a file's contents accepts just those that are empty or begin with `<svg`. That every
  regular file gets this look, unless it's a standard stream, is only tested. It comes just before
  the save, so what another program puts there during the save isn't protected.

**What those rest on.** The proofs use the program's own rule for when two flaws interact, so a slip
in that rule would be in the proofs too.
- It's proved that the gaps that it measures are the true shortest ones, around the pipe and through
  the wall, and a spacing bridges just the gaps that it should, except as below. For totals, the
  stretch and the limit are as stated, and a flawed length is a plain count of micrometres.
- Three things are only tested. They are the exact limit of a `mean` spacing, that each gap is held
  against the spacing for its own direction, and which groups are near enough to a surface for its
  totals.
- The compiler and its libraries are trusted, and so is that a parallel loop gives a plain loop's
  result.

## What's only tested
- Runs finish without a panic on generated welds, on damaged files and at full size.
- The plain reader splits a file into the right cells, the columns are found, and the rules are read
  as they're written. That includes the refusal of a spacing with no number or of a `min_wall`
  that's too large, and the line about a missing `height` column.
- The readers give the right ids and sizes, and the quick one agrees with the plain one. A repeated
  id is refused, and so are rows that were joined to the header.
- Repairs have their margins at each end and their least lengths, and are no longer than the rules
  ask.
- All that's printed or drawn is right. That covers the reasons' figures, the ids in each group and
  their order, the tables of totals and repairs, both drawings, and the exit codes other than 0. The
  table of groups, the totals' figures and both drawings are compared with plain versions. The
  picture's names are checked for overlaps by their places, at 9 pixels for each character.
- The picture is saved whole, and never over an input or a file that can't be read.
- The built program, with its real vector instructions and threads, agrees with a separate plain
  check. Scripts also follow 20,000 indications from file to report, shuffled, turned, and with one
  cell left blank, and check the totals of 100,000.

Nothing checks that every pair gets a comparison of its own, since skipping far ones would give the
same answers.

## Speed
Every pair is compared with the processor's vector instructions (SIMD), on all cores, so time grows
with the square of the number of groups. A pair first gets a coarse comparison, in a lane of four or
eight bits, and the exact rule decides the few that this doesn't rule out.

These are the best of several runs on four cores of a shared server with AVX-512:

| Weld | Time | Memory |
|-|-|-|
| 100,000 indications in 88,000 groups | 13 ms | 14 MB |
| The same with `--svg`, which saves 30 MB | 22 ms | 15 MB |
| 300,000 that merge into one, with `--svg` | 42 ms | 24 MB |
| The first with the two totals above | 0.35 s | 43 MB |
| The example | 1 ms | 3 MB |

It's slower when the coarse comparison can't tell flaws apart. 100,000 flaws at one position, which
merged in twos, took 1.7 seconds, and 100,000 long ones, each a micrometre high in a wall a
kilometre thick, took 9. The worst weld that was tried took 55, though it had only 400 groups: each
was one long flaw, with 2,500 small ones inside it.

Each total adds time in proportion to the number of groups, or a little more. With two, a million
groups took 9 seconds and 830 MB.

## For programmers
[SPEC.md](SPEC.md) is the owner's brief, and [NOTES.md](NOTES.md) has the rules that a change has to
keep. Before a change lands, both of these have to pass:

    stet prove --thorough
    stet test --thorough --scripts

src/main.stet is the command. It takes these steps in order, and the files are in src/.

| Step | Where it starts | Where its main claims are |
|-|-|-|
| Read the rules | project.stet | It has none. |
| Read the indications | quick_file.stet or plain_file.stet, and then sheet.stet | Those, and reading.stet |
| Merge them | grouping.stet, by the rule in interaction.stet | outcome.stet and invariance.stet |
| Judge the groups | assessment.stet, by acceptance.stet and totals.stet | `assess`, and rejection.stet |
| Plan the cuts | repair.stet | `assess`, and rechecking.stet |
| Save the picture | svg_drawing.stet and picture_file.stet | main.stet and picture_file.stet |
| Print the report | report.stet | `wall_warning` |

Each module's tests are beside it. They include the plain versions and slow models, which have to
stay apart from the code that they check. src/main.tests and src/command/ run the whole command on a
simulated machine, with a file for each topic, and the scripts in test/ run the built program.

bench/ has scripts that write the first three welds in the table of speeds, time builds on them, and
take the profile in src/main.counts again.
