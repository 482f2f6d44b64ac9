fn span(start: Distance, length: Extent) -> Arc { Arc { start, length } }

test "a gap is measured the shorter way around" {
  expect gap(span(10, 5), span(20, 5), 100) == 5
  expect gap(span(20, 5), span(10, 5), 100) == 5
  expect gap(span(90, 8), span(1, 5), 100) == 3
  expect gap(span(95, 10), span(5.001, 5), 100) == 0.001
}

test "arcs that touch or overlap have no gap" {
  expect gap(span(10, 5), span(15, 5), 100) == 0
  expect gap(span(95, 5), span(0, 5), 100) == 0
  expect gap(span(90, 30), span(5, 1), 100) == 0
  expect gap(ring(100), span(50, 1), 100) == 0
}

test "an arc ends past the datum" {
  expect span(95, 10).end(100) == 5
  expect span(95, 5).end(100) == 100
}

test "an arc that only reaches the datum doesn't cross it" {
  expect span(95, 5.001).crosses_datum(100)
  expect not each(span(95, 5), ring(100)).crosses_datum(100)
}

test "an arc covers another only from end to end" {
  expect span(90, 30).covers(span(5, 15), 100)
  expect not span(90, 30).covers(span(5, 15.001), 100)
  expect not span(90, 30).covers(span(89.999, 1), 100)
  expect ring(100).covers(span(90, 30), 100)
}

test "the enclosing arc leaves out the larger gap" {
  expect enclosing(span(10, 5), span(20, 5), 100) == span(10, 15)
  expect enclosing(span(1, 5), span(90, 8), 100) == span(90, 16)
  expect enclosing(span(90, 30), span(5, 1), 100) == span(90, 30)
  expect enclosing(span(10, 60), span(60, 60), 100) == ring(100)
}

test "a widened arc may cross the datum, or close" {
  expect span(2, 5).widened(3, 100) == span(99, 11)
  expect span(20, 50).widened(25, 100) == ring(100)
}

test "an arc is unrolled in two pieces only if it crosses the datum" {
  expect span(95, 5).unrolled(100) == [span(95, 5)]
  expect span(95, 8).unrolled(100) == [span(95, 5), span(0, 3)]
}
