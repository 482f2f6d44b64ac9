import random
import ./acceptance { Acceptance, Limit, Surface }
import ./flaw { Flaw }
import ./interaction { Spacing, Spacings }
import ./project { Project }
import ./repair { Repair }
import ./samples { any_totals, assessed, flaw_at, metre_pipe, numbered }

fn cap_of(total: Total, ligament: Distance? = none) -> Cap { total.on(metre_pipe, ligament) }

test "a percentage is of the stretch, rounded down" {
  expect cap_of(Total { percent: 12 }).limit == 120
  expect cap_of(Total { percent: 33, within: 0.01 }).limit == 0.003
  expect cap_of(Total { percent: 100, within: 2_000_000 }).limit == 1000
}

test "a stretch is no longer than the weld" {
  expect cap_of(each(Total { length: 5 }, Total { length: 5, within: 1000.001 }))
    == cap_of(Total { length: 5, within: 1000 })
}

test "a surface total counts groups within the ligament of either surface" {
  cap = cap_of(Total { length: 0 }, ligament: 1)
  expect cap.counts(each(flaw_at(0, 1, 1, 3), flaw_at(0, 1, 17, 19)).packed(), metre_pipe)
  expect not cap.counts(flaw_at(0, 1, 1.001, 18.999).packed(), metre_pipe)
}

// Each group is a start and a length. The first `too_large` of them fail by their own size.
fn rejected(total: Total, groups: [(Distance, Distance)], too_large: Int = 0) -> List<Int> {
  boxes = groups.map(((start, length)) => flaw_at(start, length).packed())
  tally = cap_of(total).tally(boxes, List.filled_by(boxes.size, i => i < too_large), metre_pipe)
  List.filled_by(boxes.size, i => Int(i)).filter(number => tally.rejects(number))
}

const in_300 = Total { length: 100, within: 300 }

test "exactly the limit is acceptable, and just over it costs only the longest group" {
  expect rejected(in_300, [(900, 40), (140, 60)]).is_empty()
  expect rejected(in_300, [(900, 40.001), (140, 60)]) == [1]
}

test "groups of equal length are decided together" {
  expect rejected(in_300, [(0, 51), (100, 51), (200, 10)]) == [0, 1]
}

test "a group that only touches a stretch that's over is rejected" {
  total = Total { length: 19.999, within: 30 }
  expect rejected(total, [(100, 10), (120, 10), (130, 15), (85, 15)]) == [0, 1, 2, 3]
  expect rejected(Total { length: 29.999, within: 30 }, [(100, 10), (110, 20), (130.001, 25)])
    == [1]
}

test "a group that fails by its own size doesn't count, and gets no turn" {
  expect rejected(in_300, [(0, 30), (50, 60), (200, 40)], too_large: 1).is_empty()
}

test "a limit of 0 rejects every group" {
  expect rejected(Total { length: 0, within: 0.001 }, [(0, 0.001), (500, 1000)]) == [0, 1]
}

// The rest use whole welds, on a pipe so small that ties and exact limits are common.
const cells = 80
const wall = 16

data Case { rules: Project, flaws: List<Flaw> }

fn any_flaw(edit rng: random.Rng) -> Flaw {
  (length, top) = (1 + rng.below(1 + rng.below(12)), rng.below(wall))
  flaw_at(Mm.units(rng.below(cells)), Mm.units(length), Mm.units(top), Mm.units(top + 1))
}

fn any_case(edit rng: random.Rng) -> Case {
  limits = [Limit { height: Mm.units(2 + rng.below(4)), length: Mm.units(6 + rng.below(20)) }]
  surface = Surface {
    ligament: Mm.units(rng.below(5)),
    limits,
    totals: any_totals(edit rng, 2, cells),
  }

  rules = Project {
    pipe: Pipe { circumference: Mm.units(cells), wall: Mm.units(wall) },
    spacing: Spacings { around: Spacing { fixed: Mm.units(rng.below(4)) }, through: Spacing {} },
    acceptance: Acceptance { limits, surface, totals: any_totals(edit rng, 3, cells) },
    repair: Repair {},
  }

  Case { rules, flaws: List.filled_by(rng.below(20), _ => any_flaw(edit rng)) }
}

// Says whether each flaw is in a rejected group.
fn fates(flaws: [Flaw], rules: Project) -> List<Bool> {
  weld = assessed(numbered(flaws), rules)
  var is_rejected = List.filled(flaws.size, false)
  for number in weld.rejected {
    for member in weld.groups.members_of(number) {
      index = weld.ids.text(weld.measured[member].id).to_int() else panic("an id is an index")
      is_rejected[index] = true
    }
  }

  is_rejected
}

// The model follows the rule's own words. It paints cells, and takes the groups in their turns.
data PlainTotal { within: Int, limit: Int, counts: List<Bool> }

fn plain_totals(rules: Acceptance, boxes: [Packed]) -> List<PlainTotal> {
  surface = rules.surface else panic("every case has surface rules")
  var all = List<PlainTotal>()
  for index, total in rules.totals + surface.totals {
    within = min(total.within?.units else cells, cells)
    all.push(PlainTotal {
      within,
      limit: total.length?.units else (within * (total.percent else 0) / 100),
      counts: boxes.map(
        box => index < rules.totals.size or min(box.top, 16 - box.bottom) <= surface.ligament.units
      ),
    })
  }

  all
}

// The flawed length of the stretch that starts at each cell.
fn PlainTotal.stretches(self, boxes: [Packed], is_gone: [Bool]) -> List<Int> {
  var painted = List.filled(2 * cells, 0)
  for number, box in boxes {
    if is_gone[number] or not @counts[number] { continue }
    for at in box.start..box.start + box.length {
      (painted[Int(at) % cells], painted[Int(at) % cells + cells]) = (1, 1)
    }
  }

  List.filled_by(cells, from => painted[from..from + @within].sum())
}

test "the rejections, their figures and the table are a plain model's" (seed: u64) {
  var rng = random.new(seed)
  Case { rules, flaws } = any_case(edit rng)
  weld = assessed(numbered(flaws), rules)
  boxes = weld.groups.boxes
  plain = plain_totals(rules.acceptance, boxes)
  expect weld.tallies.size == plain.size

  var is_gone = List.filled_by(boxes.size, number => not weld.reasons(number).is_empty())
  for length in reverse 1..=cells {
    before = copy is_gone
    for number, box in boxes {
      if box.length != length { continue }
      for index, total in plain {
        flawed = total.stretches(boxes, before)
        end = Int(box.start) + length
        worst = List
            .filled_by(length + total.within + 1, i => flawed[(end - i).floor_mod(cells)])
            .max()
          else panic("some stretch touches it")
        is_over = not before[number] and total.counts[number] and worst > total.limit
        expect weld.tallies[index].rejects(number) == is_over
        expect not is_over or weld.tallies[index].worst[number] == worst
        if is_over { is_gone[number] = true }
      }
    }
  }

  expect weld.is_rejected == is_gone
  for index, total in plain {
    found = total.stretches(boxes, List.filled(boxes.size, false))
    starts = List
      .filled_by(boxes.size, i => Int(i))
      .filter(i => total.counts[i] and found[boxes[i].start] == found.max())
      .map(i => Int(boxes[i].start))
    worst = weld.tallies[index].cap.worst(boxes, rules.pipe)
    expect worst.flawed.units == found.max()
    expect worst.from.units == if total.within == cells { 0 } else { starts.min() else 0 }
    expect total.stretches(boxes, is_gone).all(flawed => flawed <= total.limit)
  }
}

test "with the rejected groups' rows taken out, the weld passes" (seed: u64) {
  var rng = random.new(seed)
  Case { rules, flaws } = any_case(edit rng)
  var left = List<Flaw>()
  for index, is_rejected in fates(flaws, rules) {
    if not is_rejected { left.push(flaws[index]) }
  }

  expect assessed(numbered(left), rules).verdict() == :pass
}

test "the same flaws are rejected in another order, from another datum" (seed: u64) {
  var rng = random.new(seed)
  Case { rules, flaws } = any_case(edit rng)
  shift = rng.below(cells)
  turned = flaws.map(each => {
    flaw_at(
      Mm.units((each.arc.start.units + shift) % cells),
      each.arc.length,
      each.top,
      each.bottom,
    )
  })

  expect fates(turned.reversed(), rules).reversed() == fates(flaws, rules)
}

test "a rejected flaw stays rejected when it grows, and so does the weld when any does" (
  seed: u64,
) {
  var rng = random.new(seed)
  Case { rules, flaws } = any_case(edit rng)
  before = fates(flaws, rules)
  for index, each in flaws {
    var grown = copy flaws
    grown[index] = Flaw {
      arc: each.arc.widened(Mm.units(rng.below(4)), rules.pipe.circumference),
      top: Mm.units(max(each.top.units - rng.below(3), 0)),
      bottom: Mm.units(min(each.bottom.units + rng.below(3), wall)),
    }

    after = fates(grown, rules)
    expect (after[index] or not before[index]) and (after.has(true) or not before.has(true))
  }
}
