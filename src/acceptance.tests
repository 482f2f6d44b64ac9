import ./samples { flaw_at, metre_pipe }

// The rows are out of order on purpose.
const rules = Acceptance {
  limits: [Limit { height: 4, length: 25 }, Limit { height: 2, length: 100 }],
  surface: Surface { ligament: 1, limits: [Limit { height: 2.5, length: 20 }] },
}

fn reasons(judged: Flaw) -> List<Reason> { rules.reasons_to_reject(judged, metre_pipe) }

test "a flaw of exactly a limit's size is accepted" {
  expect reasons(flaw_at(0, 100, 5, 7)).is_empty()
  expect reasons(flaw_at(0, 25, 5, 9)).is_empty()
  expect reasons(flaw_at(0, 20, 1, 2.5)).is_empty()
}

test "a reason names the most that the table allows" {
  expect reasons(flaw_at(0, 100.001, 5, 7))
    == [Reason { is_surface: false, height: 2, excess: :too_long(100) }]
  expect reasons(flaw_at(0, 26, 5, 7.001))
    == [Reason { is_surface: false, height: 2.001, excess: :too_long(25) }]
  expect reasons(flaw_at(0, 1, 5, 9.001))
    == [Reason { is_surface: false, height: 4.001, excess: :too_tall(4) }]
}

test "a flaw near either surface is judged with its ligament" {
  too_tall = Reason { is_surface: true, height: 3, excess: :too_tall(2.5) }
  expect reasons(flaw_at(0, 10, 1, 3)) == [too_tall]
  expect reasons(flaw_at(0, 10, 17, 19)) == [too_tall]
  expect reasons(flaw_at(0, 10, 1.001, 3)).is_empty()
  expect reasons(flaw_at(0, 10, 17, 18.999)).is_empty()
}

test "a flaw can break both tables" {
  expect reasons(flaw_at(0, 10, 1, 19)) == [
    Reason { is_surface: false, height: 18, excess: :too_tall(4) },
    Reason { is_surface: true, height: 20, excess: :too_tall(2.5) },
  ]
}

test "an empty table allows nothing" {
  expect Acceptance { limits: [], surface: none }.reasons_to_reject(flaw_at(0, 1), metre_pipe)
    == [Reason { is_surface: false, height: 2, excess: :nothing_allowed }]
}
