# Reviews

## 2027-01-09, of 429a7ed
**No bug found.** All of this was tried on the built program:
- 61,000 small welds against a separate brute-force model of the groups, totals and repairs, with
  many ties, rings, flaws across position 0, and both `depth_margin` and `min_wall`.
- 4,300 welds of up to 20,000 indications, on pipes from a micrometre to a kilometre. Each was
  shuffled and turned, and had its indications' places in the picture checked. 21,000 damaged copies
  gave the same answer from a file as from a pipe, so the two readers agree. None panicked.
- Odd numbers, ids, line endings and encodings, a file joined to itself, and rules with repeated,
  misspelled, null or huge values.
- Links, named pipes, a full disk, `--svg` aimed at an input, the report piped back in, and a file
  that's replaced, rewritten or cut while it's read.
- Up to a million indications, and shapes meant to be slow, such as spirals of merges, 50,000 rings
  and ten totals. The slowest took 1.7 seconds.

The picture was checked as XML, and not seen rendered.

### For the owner to decide
These aren't bugs, but each could hurt a user. They use examples/rules.json, and rows are
`id,position,length,depth,height`. The first two add `"depth_margin": 2, "min_wall": 3` to `repair`.

1. **A cut can leave less than `min_wall`, with no warning.** In examples/weld.csv, R1 is cut to 18.5
   and leaves 0.6, where the ticket says 16.1. That removes all of G2, as SPEC.md asks. But it holds
   for the whole 277 mm, though G2 is 20 long and the other group there is only 9.5 deep. Should the
   report flag such a repair? NOTES.md asks this too.
2. **A cut can end inside an accepted flaw, with no warning.** With `A,100,160,9,0.5` and
   `B,150,20,11.5,1`, R1 is cut to 11 and lists only A's group. B runs from 10.5 to 11.5, so the
   floor of the cut is in B, and not in the sound metal that `depth_margin` is for. Should a repair
   list the accepted groups that it cuts into?
3. **`"surface": null` turns the surface limits off.** `A,10,20,18.5,2.8` is rejected, but passes
   with that in place of the example's `surface`. It's the same as leaving `surface` out, but a null
   spacing, total or repair size stops the check. Should this one too?
4. **One long flaw can be reported as a full ring.** `A,100,957,9,1` gets 1007 mm of repair.
   `A,100,958,9,1` is called "1916 long", and the whole weld is cut out, since its two ends interact
   around the back of the pipe. The report doesn't say why. Should it?
5. **Rows that end in something other than LF, CRLF or CR are all read as the header.** If the last
   column is an ignored one, such as `note`, a file whose rows end in U+0085 or U+2028 passes with 0
   indications. No usual export writes those. Should a header with such a character be refused?

An earlier ticket settled these, and they still behave as documented:
- `A,100,100,9,2.5` is rejected, but passes if the file is cut short after the `2`.
- `A,100,900,9,` is far too long, but with no height it only makes the weld incomplete.
- Heights headed `h` are ignored, with a line that says so, and a blank there doesn't stop a pass.
- A check that stops leaves an earlier picture, which may still say PASS.
