import ./samples { assessed_alone, flaw_at }

test "a flaw across the datum shows at both edges" {
  lines = wall(assessed_alone([flaw_at(990, 30, 0, 2.5)], tallest: 3))
  expect lines[0].utf8_lossy() == "oo{" ".repeat(69)}o"
  expect lines[1].utf8_lossy().is_blank()
}

test "the smallest rejected flaw shows, even in an accepted one's cell" {
  (speck, number) =
    each((flaw_at(990, 0.001, 19.999, 20), 0), (flaw_at(999.999, 0.001, 19.999, 20), 1))
  var weld = assessed_alone([speck, flaw_at(991, 5, 18, 19)], tallest: 3)

  // No limits could reject the speck and accept the larger flaw.
  (weld.is_rejected[number], weld.rejected) = (true, [number])
  lines = wall(weld)
  expect lines[7].utf8_lossy() == "{" ".repeat(71)}#"
}

test "a name with no room is left out" {
  weld = assessed_alone([flaw_at(0, 1), flaw_at(30, 1), flaw_at(45, 1)], tallest: 1)
  expect labels(weld) == "G1 G3"
}
