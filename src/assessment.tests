import random
import ./acceptance { Limit }
import ./flaw { Flaw }
import ./repair { Repair }
import ./samples { Indication, PipeSize, any_weld, assessed, fixed_spacings, flaw_at, metre_pipe }
import ./units { Mm }

const rules = Project {
  pipe: metre_pipe,
  spacing: fixed_spacings(5, 1),
  acceptance: Acceptance { limits: [Limit { height: 3, length: 30 }], surface: none },
  repair: Repair { margin: 10 },
}

fn found(id: Str, at: Flaw) -> Indication { Indication { id, measurement: :complete(at) } }

fn blank(id: Str) -> Indication { Indication { id, measurement: :missing([:depth]) } }

fn Assessment.member_ids(self) -> List<Text> {
  @groups.members.map(index => @ids.text(@measured[index].id))
}

fn Assessment.unmeasured_ids(self) -> List<Text> { @unmeasured.map(each => @ids.text(each.id)) }

// All that it says, apart from where it keeps each indication.
data Findings {
  boxes: List<Packed>,
  ends: List<Size>,
  members: List<Packed>,
  ids: List<Text>,
  rejected: List<Size>,
  cuts: List<Cut>,
}

fn Assessment.findings(self) -> Findings {
  Findings {
    boxes: @groups.boxes,
    ends: @groups.ends,
    members: @groups.members.map(index => @measured[index].flaw),
    ids: @member_ids() + @unmeasured_ids(),
    rejected: @rejected,
    cuts: @cuts,
  }
}

test "members are listed by start, and then by id" {
  rows = [
    found("C", flaw_at(1, 5, 5, 7)),
    found("B", flaw_at(1, 5, 6, 7)),
    found("A", flaw_at(2, 5)),
    found("D", flaw_at(0, 5)),
  ]
  expect assessed(rows, rules).member_ids() == ["D", "B", "C", "A"]
}

test "a clean weld passes" { expect assessed([], rules).verdict() == :pass }

test "two flaws that pass apart are rejected together" {
  first = found("A", flaw_at(980, 20))
  expect assessed([first, found("B", flaw_at(5.001, 20))], rules).verdict() == :pass

  together = assessed([first, found("B", flaw_at(5, 20))], rules)
  expect together.verdict() == :reject
  expect together.cuts == [Cut { arc: flaw_at(970, 65).arc, depth: 7 }]
}

test "a missing measurement stops a pass, but not a rejection" {
  expect assessed([blank("A")], rules).verdict() == :incomplete
  expect assessed([blank("A"), found("B", flaw_at(0, 30))], rules).verdict() == :incomplete
  expect assessed([blank("A"), found("B", flaw_at(0, 31))], rules).verdict() == :reject
}

test "each indication is in one group, whatever the order" (seed: u64, count: u8, size: PipeSize) {
  set_time_limit(120s)
  weld = any_weld(seed, count, size.circumference, size.wall)
  limit = Limit { height: Mm.units(size.wall / 2), length: Mm.units(size.circumference / 10) }
  weld_rules = Project {
    pipe: weld.pipe,
    spacing: weld.spacings,
    acceptance: Acceptance { limits: [limit], surface: none },
    repair: Repair {},
  }

  var rng = random.new(seed)
  var all = List.filled_by(count, i => {
    if rng.below(20) == 0 { blank("{i}") } else { found("{i}", weld.flaws[i]) }
  })

  unshuffled = assessed(all, weld_rules)
  expect unshuffled.findings().ids.sorted() == all.map(each => each.id).sorted()

  // An indication that breaks the limit by itself is always cut out.
  for each in all {
    :complete(alone) = each.measurement else continue
    if alone.height() <= limit.height and alone.arc.length <= limit.length { continue }
    expect unshuffled.cuts.any(cut => cut.removes(alone, weld.pipe.circumference))
  }

  rng.shuffle(edit all)
  expect assessed(all, weld_rules).findings() == unshuffled.findings()
}
