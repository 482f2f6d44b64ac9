import ./samples { PipeSize, any_weld, fixed_spacings, flaw_at, metre_pipe }
import ./units { Mm }

fn FlawSet.plain_find_interacting(self, probe: Flaw) -> Int? {
  @flaws.find_last_where(stored => @spacings.interact(stored, probe, @pipe))
}

test "the vector search agrees with a plain one as flaws come and go" (
  seed: u64,
  count: u8,
  size: PipeSize,
) {
  weld = any_weld(seed, count, size.circumference, size.wall)
  var set = FlawSet(weld.spacings, weld.pipe)
  for index, probe in weld.flaws {
    found = set.find_interacting(probe)
    expect found == set.plain_find_interacting(probe)
    if index % 4 == 0 and found is some(at) { set.swap_remove(at) }
    set.push(probe)
  }
}

test "every pair of arcs on a tiny pipe is judged as the plain check judges it" {
  spacing = Spacing {
    fixed: each(Mm(0), Mm(0.001)),
    percent: each(0, 33, 50, 100),
    of: each(Basis.all),
  }

  pipe = Pipe { circumference: 0.009, wall: 20 }
  arcs = List.filled_by(81, i => flaw_at(Mm.units(i / 9), Mm.units(i % 9 + 1)))
  for stored in arcs {
    var set = FlawSet(Spacings { around: spacing, through: spacing }, pipe)
    set.push(stored)
    for probe in arcs {
      expect set.find_interacting(probe) == set.plain_find_interacting(probe)
    }
  }
}

test "a flaw is found in every lane, and not after it's removed" {
  var set = FlawSet(fixed_spacings(1, 1), metre_pipe)
  for index in 0..130 { set.push(flaw_at(Mm(index * 5), 1)) }
  for index in reverse 0..130 {
    probe = flaw_at(Mm(index * 5 + 2), 1)
    expect set.find_interacting(probe) == index
    set.swap_remove(index)
    expect set.find_interacting(probe) is none
  }
}

test "the last micrometre counts on the largest pipe" {
  pipe = Pipe { circumference: 1_000_000, wall: 1_000_000 }
  var set = FlawSet(fixed_spacings(0, 0), pipe)
  set.push(flaw_at(999_999.999, 999_999.997, 0, 1_000_000))
  expect set.find_interacting(flaw_at(999_999.997, 0.001)) is none
  expect set.find_interacting(flaw_at(999_999.996, 0.001)) == 0
  expect set.find_interacting(flaw_at(999_999.998, 0.001)) == 0
}
