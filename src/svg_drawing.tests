import ./samples { assessed_alone, flaw_at, metre_pipe }

test "a box across the datum is drawn to scale at both edges" {
  drawn = boxes(flaw_at(900, 150, 5, 10), metre_pipe, :group, "G1").map(shape => shape.xml())
  expect drawn.size == 2
  expect drawn[0].contains(`x="1052.0" y="160.0" width="108.0" height="60.0"`)
  expect drawn[1].contains(`x="80.0" y="160.0" width="54.0" height="60.0"`)
}

test "ticks are round numbers on any pipe" {
  expect ticks(19.1, 5) == [0, 5, 10, 15]
  expect ticks(0.001, 5) == [0, 0.001]
  expect ticks(1_000_000, 5).size == 6
}

test "an id can't add markup" {
  picture = draw(assessed_alone([flaw_at(0, 1)], tallest: 3, id: "<script>&\u{1}"))
  expect picture.contains("<title>&lt;script&gt;&amp;\u{fffd}0, in G1")
}
