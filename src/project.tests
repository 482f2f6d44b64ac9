import ./acceptance { Limit }
import ./interaction { Basis, Percent, Spacing }
import ./totals { Total }
import ./units { Distance }

const example: Str = embed "../examples/rules.json"

test "the example's rules are read exactly" {
  rules = read(example)
  expect rules.pipe == Pipe { circumference: 1916, wall: 19.1 }
  expect rules.spacing.around == Spacing { fixed: 5, percent: 100, of: :smaller }
  expect rules.spacing.through == Spacing { fixed: 0, percent: 100, of: :mean }
  expect rules.acceptance.limits[1] == Limit { height: 4, length: 75 }
  expect rules.acceptance.surface?.ligament == 1.5
  expect rules.repair == Repair { margin: 25, min_length: 100, join_within: 100 }
}

test "a rule that's misspelled, repeated or out of range is refused" {
  (right, wrong, path) = each(
    (`"surface"`, `"surfaces"`, "acceptance.surfaces"),
    (`"fixed": 5`, `"fixed": 5, "fixed": 1`, "spacing.around.fixed"),
    (`"fixed": 5`, `"fixed": -5`, "spacing.around.fixed"),
    (`"fixed": 5`, `"fixed": 5.0001`, "spacing.around.fixed"),
    (`"fixed": 5`, `"fixed": null`, "spacing.around.fixed"),
    (`"mean"`, `"average"`, "spacing.through.of"),
    (`, "wall": 19.1`, "", "pipe.wall"),
    ("1916", "0", "pipe.circumference"),
    ("1916", "1000000.001", "pipe.circumference"),
  )

  expect read(example.replace(right, wrong)) fails json.Error { path: found, .. } and found == path
}

test "a spacing is read as it's stated, and is refused if a number that it needs isn't" (
  distance: Distance,
  share: Percent,
  basis: Basis,
) {
  (fixed, percent, of) =
    (each(some(distance), none), each(some(share), none), each(some(basis), none))
  var members = List<Text>()
  if fixed is some(value) { members.push("\"fixed\": {value}") }
  if percent is some(value) { members.push("\"percent\": {value}") }
  if of is some(value) { members.push("\"of\": \"{value.name}\"") }

  (name, usual) = each(
    ("around", `"fixed": 5, "percent": 100, "of": "smaller"`),
    ("through", `"percent": 100, "of": "mean"`),
  )

  text = example.replace(usual, members.join(", "))
  match (fixed, percent, of) {
    (_, some(_), _) | (some(_), none, none) => {
      found = read(text).spacing
      expect (if name == "around" { found.around } else { found.through })
        == Spacing { fixed: fixed else 0, percent: percent else 0, of: of else :larger }
    }
    else => expect read(text) fails json.Error { path, .. } and path == "spacing.{name}"
  }
}

// The example's rules, with a list of totals whose second is this one.
fn with_total(members: Str, is_surface: Bool) -> Text {
  before = if is_surface { `"ligament"` } else { `"surface"` }
  example.replace(before, "\"totals\": [\{\"percent\": 12}, \{{members}}], {before}")
}

test "a total is read as it's stated, however long" {
  (members, expected) = each(
    (`"length": 0`, Total { length: 0 }),
    (`"length": 2000000.5, "within": 3000000`, Total { length: 2_000_000.5, within: 3_000_000 }),
    (`"percent": 0, "within": 0.001`, Total { percent: 0, within: 0.001 }),
    (`"percent": 100`, Total { percent: 100 }),
  )

  stated = [Total { percent: 12 }, expected]
  expect read(with_total(members, false)).acceptance.totals == stated
  expect read(with_total(members, true)).acceptance.surface?.totals == stated
}

test "a total that's unclear or out of range is refused by its place" {
  (members, member) = each(
    (`"length": 100, "percent": 12`, ""),
    (`"within": 300`, ""),
    ("", ""),
    (`"length": 100, "within": 0`, ".within"),
    (`"length": 100, "within": null`, ".within"),
    (`"length": 100, "witin": 300`, ".witin"),
    (`"length": null, "percent": 12`, ".length"),
    (`"length": -0.001`, ".length"),
    (`"length": 0.0001`, ".length"),
    (`"percent": 101`, ".percent"),
    (`"percent": -1`, ".percent"),
    (`"percent": 12.5`, ".percent"),
  )

  (is_surface, list) = each((false, "acceptance.totals"), (true, "acceptance.surface.totals"))
  expect read(with_total(members, is_surface)) fails json.Error { path, .. }
    and path == "{list}[1]{member}"
}

test "the depth margin and the least wall are refused like the margin" {
  name = each("depth_margin", "min_wall")
  wrong = each("-0.001", "0.0001", "1000000.001", "null", `"two"`, "true")
  expect read(example.replace(`"margin": 25`, "\"margin\": {wrong}")) fails json.Error { .. }
  expect read(example.replace(`"margin": 25`, "\"{name}\": {wrong}")) fails json.Error { path, .. }
    and path == "repair.{name}"
}

test "the depth margin may be more than the wall, and the least wall just under it" {
  text = example.replace(`"margin": 25`, `"depth_margin": 1000000, "min_wall": 19.099`)
  expect read(text).repair
    == Repair { min_length: 100, join_within: 100, depth_margin: 1_000_000, min_wall: 19.099 }
}

test "the depth margin and the least wall may be in quotes, like the margin" {
  text = example.replace(`"margin": 25`, `"margin": "25", "depth_margin": "2", "min_wall": "3"`)
  expect read(text).repair == Repair { ..read(example).repair, depth_margin: 2, min_wall: 3 }
}

// The steps to each value inside a tree, and its path as a message gives it.
data Place { steps: List<Text> = [], path: Text = "" }

fn places_in(tree: json.Tree, from: Place = Place {}) -> List<Place> {
  var found = List<Place>()
  match tree {
    :object(fields) => for at, name in fields.names {
      place = Place { steps: from.steps + [name], path: "{from.path}.{name}".trim_prefix(".") }
      found.append([place] + places_in(fields.values[at], place))
    }
    :list(items) => for at, item in items {
      place = Place { steps: from.steps + ["{at}"], path: "{from.path}[{at}]" }
      found.append([place] + places_in(item, place))
    }
    else => {}
  }

  found
}

test "a null is refused wherever it is in the rules" {
  // Writing the rules out again adds each member that has a default.
  stated = read(with_total(`"length": 100, "within": 300`, is_surface: each(false, true)))
  var tree = json.parse(json.encode(stated)).tree()
  expect read(tree.json()) == stated

  place = each(places_in(tree))
  expect tree.put_at(place.steps.map(step => step[..]), :null)
  expect read(tree.json()) fails json.Error { path, .. } and path == place.path
}
