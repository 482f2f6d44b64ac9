#!/bin/sh
# Runs 100,000 indications through the built program, in the shapes that cost it the most.
set -eu

cat > rules.json <<'END'
{
  "pipe": { "circumference": 400000, "wall": 200 },
  "spacing": { "around": { "fixed": 1 }, "through": { "fixed": 0 } },
  "acceptance": { "limits": [] },
  "repair": {}
}
END

# Takes an awk expression for row i's four measurements, and the counts of groups and of repairs.
check() {
  awk "BEGIN { OFS = \",\"; print \"id,position,length,depth,height\"
               for (i = 0; i < 100000; i++) print i, $1 }" > weld.csv
  code=0
  "$PROGRAM" rules.json weld.csv --svg weld.svg > out || code=$?
  found="$code $(grep -c REJECTED out) $(grep -c '^R[0-9]*  *[0-9]' out)"
  [ "$found" = "1 $2 $3" ] || { echo "$1: expected 1 $2 $3, but got $found"; exit 1; }
}

check 'i * 4, 2, 5, 1' 100000 100000                   # Nothing joins, so every pair is compared.
check 'i * 4, 3, 5, 1' 1 1                             # One chain closes into a ring.
check '0, 2, (i + 1) * 2 "e-3", 0.001' 100000 1        # Only their depths keep these apart.
check 'i * 4, (i < 99999 ? 2 : 399000), 5, 1' 250 250  # The last takes in nearly all the others.

# The two sizes change only the repairs' depths and flags. The flaws go from 1 to 200 deep, so that
# some get the whole margin, some stop at min_wall and some reach into it.
check 'i * 4, 2, i % 200 + 1, 1' 100000 100000
awk '/^R[0-9]/ && $5 < 190 { $5 = ($5 > 187 ? 190 : $5 + 3) } { $1 = $1; print }' out > expected
awk '/^R[0-9]/ && $5 > 190 { print $1, "leaves", 200 - $5, "of wall, but min_wall is 10." }' out >> expected
sed 's/"repair": {}/"repair": { "depth_margin": 3, "min_wall": 10 }/' rules.json > deeper.json
mv deeper.json rules.json
check 'i * 4, 2, i % 200 + 1, 1' 100000 100000
awk '{ $1 = $1; print }' out | cmp - expected
[ "$(grep -c 'deep\. R[0-9]* leaves' weld.svg)" = 5000 ] || { echo "expected 5000 flagged tips"; exit 1; }
