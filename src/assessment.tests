import random
import ./acceptance { Acceptance, Limit }
import ./repair { Repair }
import ./samples { PipeSize, any_weld, fixed_spacings, flaw_at, metre_pipe }
import ./units { Mm }

const rules = Project {
  pipe: metre_pipe,
  spacing: fixed_spacings(5, 1),
  acceptance: Acceptance { limits: [Limit { height: 3, length: 30 }], surface: none },
  repair: Repair { margin: 10 },
}

fn found(id: Str, at: Flaw) -> Indication { Indication { id, measurement: :complete(at) } }

fn blank(id: Str) -> Indication { Indication { id, measurement: :missing([:depth]) } }

test "a clean weld passes" { expect assess([], rules).verdict() == :pass }

test "two flaws that pass apart are rejected together" {
  first = found("A", flaw_at(980, 20))
  expect assess([first, found("B", flaw_at(5.001, 20))], rules).verdict() == :pass

  together = assess([first, found("B", flaw_at(5, 20))], rules)
  expect together.verdict() == :reject
  expect together.stretches == [Stretch { arc: flaw_at(970, 65).arc, depth: 7 }]
}

test "a missing measurement stops a pass, but not a rejection" {
  expect assess([blank("A")], rules).verdict() == :incomplete
  expect assess([blank("A"), found("B", flaw_at(0, 30))], rules).verdict() == :incomplete
  expect assess([blank("A"), found("B", flaw_at(0, 31))], rules).verdict() == :reject
}

test "each indication is in one group, whatever the order" (seed: u64, count: u8, size: PipeSize) {
  set_time_limit(120s)
  weld = any_weld(seed, count, size.circumference, size.wall)
  limit = Limit { height: Mm.units(size.wall / 2), length: Mm.units(size.circumference / 10) }
  weld_rules = Project {
    pipe: weld.pipe,
    spacing: weld.spacings,
    acceptance: Acceptance { limits: [limit], surface: none },
    repair: Repair {},
  }

  var rng = random.new(seed)
  var all = List.filled_by(count, i => {
    if rng.below(20) == 0 { blank("{i}") } else { found("{i}", weld.flaws[i]) }
  })

  assessed = assess(all, weld_rules)
  ids = assessed.findings.flat_map(finding => finding.members.map(member => member.id))
    + assessed.unmeasured.map(each => each.id)
  expect ids.sorted() == all.map(each => each.id).sorted()

  // An indication that breaks the limit by itself is always cut out.
  for each in all {
    :complete(alone) = each.measurement else continue
    if alone.height() <= limit.height and alone.arc.length <= limit.length { continue }
    expect assessed.stretches.any(stretch => stretch.removes(alone, weld.pipe.circumference))
  }

  rng.shuffle(edit all)
  expect assess(all, weld_rules) == assessed
}
