import ./samples { fixed_spacings, flaw_at, metre_pipe }

test "a gap of exactly the spacing is bridged, and a micrometre more isn't" {
  (spacing, widest) = each(
    (Spacing { fixed: 3 }, Mm(3)),
    (Spacing { percent: 50, of: :smaller }, Mm(5)),
    (Spacing { percent: 50, of: :larger }, Mm(15)),
    (Spacing { percent: 50, of: :mean }, Mm(10)),
    (Spacing { fixed: 6, percent: 50, of: :smaller }, Mm(6)),
    (Spacing {}, Mm(0)),
  )

  expect spacing.bridges(widest, 10, 30)
  expect not spacing.bridges(widest + 0.001, 10, 30)
}

test "flaws interact only if they're close in both directions" {
  spacings = fixed_spacings(10, 2)
  first = flaw_at(990, 8, 5, 7)
  expect spacings.interact(first, flaw_at(8, 5, 9, 10), metre_pipe)
  expect not spacings.interact(first, flaw_at(8.001, 5, 9, 10), metre_pipe)
  expect not spacings.interact(first, flaw_at(8, 5, 9.001, 10), metre_pipe)
}

test "a merged flaw is the box around both" {
  merged = fixed_spacings(10, 2).merged(flaw_at(8, 5, 9, 10), flaw_at(990, 8, 5, 7), metre_pipe)
  expect merged == flaw_at(990, 23, 5, 10)
}

test "a flaw whose ends interact becomes a ring" {
  spacings = fixed_spacings(10, 2)
  expect spacings.closed(flaw_at(300, 990), metre_pipe) == flaw_at(0, 1000)
  expect spacings.closed(flaw_at(300, 989.999), metre_pipe) == flaw_at(300, 989.999)
  expect spacings.merged(flaw_at(100, 495), flaw_at(600, 495), metre_pipe) == flaw_at(0, 1000)
}
