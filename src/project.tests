import ./acceptance { Limit }
import ./interaction { Spacing }

const example: Str = embed "../examples/rules.json"

test "the example's rules are read exactly" {
  rules = read(example)
  expect rules.pipe == Pipe { circumference: 1916, wall: 19.1 }
  expect rules.spacing.around == Spacing { fixed: 5, percent: 100, of: :smaller }
  expect rules.spacing.through == Spacing { fixed: 0, percent: 100, of: :mean }
  expect rules.acceptance.limits[1] == Limit { height: 4, length: 75 }
  expect rules.acceptance.surface?.ligament == 1.5
  expect rules.repair == Repair { margin: 25, min_length: 100, join_within: 100 }
}

test "a rule that's misspelled, repeated or out of range is refused" {
  (right, wrong, path) = each(
    (`"surface"`, `"surfaces"`, "acceptance.surfaces"),
    (`"fixed": 5`, `"fixed": 5, "fixed": 1`, "spacing.around.fixed"),
    (`"fixed": 5`, `"fixed": -5`, "spacing.around.fixed"),
    (`"fixed": 5`, `"fixed": 5.0001`, "spacing.around.fixed"),
    (`"mean"`, `"average"`, "spacing.through.of"),
    (`, "wall": 19.1`, "", "pipe.wall"),
    ("1916", "0", "pipe.circumference"),
    ("1916", "1000000.001", "pipe.circumference"),
  )

  expect read(example.replace(right, wrong)) fails json.Error { path: found, .. } and found == path
}
