import ./acceptance { Limit }
import ./interaction { Basis, Percent, Spacing }
import ./units { Distance }

const example: Str = embed "../examples/rules.json"

test "the example's rules are read exactly" {
  rules = read(example)
  expect rules.pipe == Pipe { circumference: 1916, wall: 19.1 }
  expect rules.spacing.around == Spacing { fixed: 5, percent: 100, of: :smaller }
  expect rules.spacing.through == Spacing { fixed: 0, percent: 100, of: :mean }
  expect rules.acceptance.limits[1] == Limit { height: 4, length: 75 }
  expect rules.acceptance.surface?.ligament == 1.5
  expect rules.repair == Repair { margin: 25, min_length: 100, join_within: 100 }
}

test "a rule that's misspelled, repeated or out of range is refused" {
  (right, wrong, path) = each(
    (`"surface"`, `"surfaces"`, "acceptance.surfaces"),
    (`"fixed": 5`, `"fixed": 5, "fixed": 1`, "spacing.around.fixed"),
    (`"fixed": 5`, `"fixed": -5`, "spacing.around.fixed"),
    (`"fixed": 5`, `"fixed": 5.0001`, "spacing.around.fixed"),
    (`"fixed": 5`, `"fixed": null`, "spacing.around.fixed"),
    (`"mean"`, `"average"`, "spacing.through.of"),
    (`, "wall": 19.1`, "", "pipe.wall"),
    ("1916", "0", "pipe.circumference"),
    ("1916", "1000000.001", "pipe.circumference"),
  )

  expect read(example.replace(right, wrong)) fails json.Error { path: found, .. } and found == path
}

test "a spacing is read as it's stated, and is refused if a number that it needs isn't" (
  distance: Distance,
  share: Percent,
  basis: Basis,
) {
  (fixed, percent, of) =
    (each(some(distance), none), each(some(share), none), each(some(basis), none))
  var members = List<Text>()
  if fixed is some(value) { members.push("\"fixed\": {value}") }
  if percent is some(value) { members.push("\"percent\": {value}") }
  if of is some(value) { members.push("\"of\": \"{value.name}\"") }

  (name, usual) = each(
    ("around", `"fixed": 5, "percent": 100, "of": "smaller"`),
    ("through", `"percent": 100, "of": "mean"`),
  )

  text = example.replace(usual, members.join(", "))
  match (fixed, percent, of) {
    (_, some(_), _) | (some(_), none, none) => {
      found = read(text).spacing
      expect (if name == "around" { found.around } else { found.through })
        == Spacing { fixed: fixed else 0, percent: percent else 0, of: of else :larger }
    }
    else => expect read(text) fails json.Error { path, .. } and path == "spacing.{name}"
  }
}
