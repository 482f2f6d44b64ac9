import ./samples { flaw_at, metre_pipe }

fn cap_of(total: Total, ligament: Distance? = none) -> Cap { total.on(metre_pipe, ligament) }

test "a percentage is of the stretch, rounded down" {
  expect cap_of(Total { percent: 12 }).limit == 120
  expect cap_of(Total { percent: 33, within: 0.01 }).limit == 0.003
  expect cap_of(Total { percent: 100, within: 2_000_000 }).limit == 1000
}

test "a stretch is no longer than the weld" {
  expect cap_of(each(Total { length: 5 }, Total { length: 5, within: 1000.001 }))
    == cap_of(Total { length: 5, within: 1000 })
}

test "a surface total counts groups within the ligament of either surface" {
  cap = cap_of(Total { length: 0 }, ligament: 1)
  expect cap.counts(each(flaw_at(0, 1, 1, 3), flaw_at(0, 1, 17, 19)).packed(), metre_pipe)
  expect not cap.counts(flaw_at(0, 1, 1.001, 18.999).packed(), metre_pipe)
}

// Each group is a start and a length. The first `too_large` of them fail by their own size.
fn rejected(total: Total, groups: [(Distance, Distance)], too_large: Int = 0) -> List<Int> {
  boxes = groups.map(((start, length)) => flaw_at(start, length).packed())
  tally = cap_of(total).tally(boxes, List.filled_by(boxes.size, i => i < too_large), metre_pipe)
  List.filled_by(boxes.size, i => Int(i)).filter(number => tally.rejects(number))
}

const in_300 = Total { length: 100, within: 300 }

test "exactly the limit is acceptable, and just over it costs only the longest group" {
  expect rejected(in_300, [(900, 40), (140, 60)]).is_empty()
  expect rejected(in_300, [(900, 40.001), (140, 60)]) == [1]
}

test "groups of equal length are decided together" {
  expect rejected(in_300, [(0, 51), (100, 51), (200, 10)]) == [0, 1]
}

test "a group that only touches a stretch that's over is rejected" {
  total = Total { length: 19.999, within: 30 }
  expect rejected(total, [(100, 10), (120, 10), (130, 15), (85, 15)]) == [0, 1, 2, 3]
  expect rejected(Total { length: 29.999, within: 30 }, [(100, 10), (110, 20), (130.001, 25)])
    == [1]
}

test "a group that fails by its own size doesn't count, and gets no turn" {
  expect rejected(in_300, [(0, 30), (50, 60), (200, 40)], too_large: 1).is_empty()
}

test "a limit of 0 rejects every group" {
  expect rejected(Total { length: 0, within: 0.001 }, [(0, 0.001), (500, 1000)]) == [0, 1]
}
