# Reviews

The owner has since settled all the questions below. The program was changed for 1, 3, 5, 8, 9 and
11, as README.md describes, and stays as it was for the others.

## 2027-01-09, of 429a7ed
**No bug found.** All of this was tried on the built program:
- 61,000 small welds against a separate brute-force model of the groups, totals and repairs, with
  many ties, rings, flaws across position 0, and both `depth_margin` and `min_wall`.
- 4,300 welds of up to 20,000 indications, on pipes from a micrometre to a kilometre. Each was
  shuffled and turned, and had its indications' places in the picture checked. 21,000 damaged copies
  gave the same answer from a file as from a pipe, so the two readers agree. None panicked.
- Odd numbers, ids, line endings and encodings, a file joined to itself, and rules with repeated,
  misspelled, null or huge values.
- Links, named pipes, a full disk, `--svg` aimed at an input, the report piped back in, and a file
  that's replaced, rewritten or cut while it's read.
- Up to a million indications, and shapes meant to be slow, such as spirals of merges, 50,000 rings
  and ten totals. The slowest took 1.7 seconds.

The picture was checked as XML, and not seen rendered.

### For the owner to decide
These aren't bugs, but each could hurt a user. They use examples/rules.json, and rows are
`id,position,length,depth,height`. The first two add `"depth_margin": 2, "min_wall": 3` to `repair`.

1. **A cut can leave less than `min_wall`, with no warning.** In examples/weld.csv, R1 is cut to 18.5
   and leaves 0.6, where the ticket says 16.1. That removes all of G2, as SPEC.md asks. But it holds
   for the whole 277 mm, though G2 is 20 long and the other group there is only 9.5 deep. Should the
   report flag such a repair? NOTES.md asks this too.
2. **A cut can end inside an accepted flaw, with no warning.** With `A,100,160,9,0.5` and
   `B,150,20,11.5,1`, R1 is cut to 11 and lists only A's group. B runs from 10.5 to 11.5, so the
   floor of the cut is in B, and not in the sound metal that `depth_margin` is for. Should a repair
   list the accepted groups that it cuts into?
3. **`"surface": null` turns the surface limits off.** `A,10,20,18.5,2.8` is rejected, but passes
   with that in place of the example's `surface`. It's the same as leaving `surface` out, but a null
   spacing, total or repair size stops the check. Should this one too?
4. **One long flaw can be reported as a full ring.** `A,100,957,9,1` gets 1007 mm of repair.
   `A,100,958,9,1` is called "1916 long", and the whole weld is cut out, since its two ends interact
   around the back of the pipe. The report doesn't say why. Should it?
5. **Rows that end in something other than LF, CRLF or CR are all read as the header.** If the last
   column is an ignored one, such as `note`, a file whose rows end in U+0085 or U+2028 passes with 0
   indications. No usual export writes those. Should a header with such a character be refused?

An earlier ticket settled these, and they still behave as documented:
- `A,100,100,9,2.5` is rejected, but passes if the file is cut short after the `2`.
- `A,100,900,9,` is far too long, but with no height it only makes the weld incomplete.
- Heights headed `h` are ignored, with a line that says so, and a blank there doesn't stop a pass.
- A check that stops leaves an earlier picture, which may still say PASS.

## 2027-01-09, a second review, of 61f3958
**No bug found.** This one looked where the first didn't, all on the built program:
- The output of 12,000 welds of up to 5,000 indications, against a separate model that starts from
  the reported groups. It checked each reason's words and figures, each repair and its list of
  groups, the text drawing, and the picture's boxes, colours, tips, labels and scales.
- One, three and four cores, and valgrind's processor, which has no AVX-512. On welds of 100,000 and
  300,000 indications, each gave the same report and picture.
- Odd arguments and file names, closed standard streams, and a slow reader on a pipe, a socket and a
  terminal, blocking or not.
- 400 runs sent a signal at a random moment, eight saving one picture at once, and a limit on file
  size. The picture was always the old one or a whole new one.
- Files as spreadsheets, R and scripts write them, invisible and control characters in ids, and rules
  of the wrong JSON type.
- Large files that are all quoted, all unmeasured, all rejected or 2,000 columns wide, and a table of
  1,000 limits. Each took under a second.

The picture still hasn't been seen rendered, as no browser or SVG renderer was at hand.

### For the owner to decide
These aren't bugs either, and the five above are still open. They use examples/rules.json unless
they say otherwise, and rows are `id,position,length,depth,height`.

6. **A flaw that's judged as reaching the surface doesn't merge as one.** `A,100,20,2,0.5` and
   `B,100,20,4.4,1` pass. A is within the ligament, so it's judged as 2 high. Write it that way, as
   `A,100,20,2,2`, and the two merge and are rejected, at 4.4 high. NOTES.md gives this rule, but
   README.md doesn't. Does your procedure check interaction again once a flaw counts as a surface one?
7. **Equal lengths can get the whole weld cut out for being slightly over a total.** Add README.md's
   two totals, and take twelve flaws 20 long, 9 deep and 1 high, at 0, 160, 320 and so on. That's 240
   against 229.92. All twelve are rejected, and the repair is all 1916 mm. Make the first one 20.001
   long, and the repair is 100.001. The ticket on totals asks for ties to be decided together, but
   also says "I don't want a whole weld cut out for being slightly over". Ties will be common if
   lengths are rounded. Should the report say when fewer cuts would do?
8. **A script's slip can also cause 5.** `echo $(cat weld.csv)` puts a file on one line, as in
   `id,position,length,depth,height,note A,100,300,9,5,crack`. That passes with 0 indications, though
   A is far outside the limits. So does a file with a literal `\n` between its rows. Refusing the
   characters in 5 wouldn't catch these. Should a header with a number for a name be refused?
9. **`--svg` replaces another weld's file.** With the picture's name forgotten,
   `weldcheck rules.json --svg *.csv` in a folder of two welds checks the second, and saves its
   picture over the first one's measurements. Should it refuse to replace a file that isn't a picture?
10. **Many long flaws with small ones inside them are slow, even in few groups.** Use the rules that
    bench/make_load.py writes. Take 400 flaws from position 0, each 31,000 long and 0.1 high, at depths
    of 0.25, 0.5 and so on. Add a million that are 0.3 long and 0.1 high, at those depths, and at
    random positions from 100 to 30,000. The 400 groups took 55 seconds, and the million small flaws
    alone took 0.8. With 300,000 small ones it took 2.4. No real weld is likely to look like this, but
    README.md says that time goes by the number of groups, and that the worst weld tried took 9.
11. **The picture may not name a shallow rejected group.** With only `C,600,60,1,1`, the label R1 takes
    the place of G1, so only the box's tip gives that name, and a printed copy has no tips.
