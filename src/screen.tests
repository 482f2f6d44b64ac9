import ./flaw { Flaw }
import ./interaction { Basis, Spacing }
import ./units { Mm }
import ./samples { PipeSize, any_weld, fixed_spacings, flaw_at, metre_pipe }

// A screen beside the flaws in its slots.
data Filled { screen: Screen, flaws: List<Packed> = [] }

fn empty_over(flaws: [Flaw], spacings: Spacings, pipe: Pipe) -> Filled {
  Filled { screen: Screen(flaws.map(given => given.packed()), spacings, pipe) }
}

fn Screen.is_shown(self, slot: Slot) -> Bool { (@in_use[slot / lanes] >> (slot % lanes)) & 1 == 1 }

fn Filled.push(edit self, added: Flaw) {
  @screen.put(@flaws.size, added.packed())
  @screen.show(@flaws.size)
  @flaws.push(added.packed())
}

fn Filled.finds(self, probe: Flaw) -> Bool {
  @screen.has_interacting(@flaws, probe.packed(), @screen.grid.outline(probe.packed()))
}

fn Filled.plain_finds(self, probe: Flaw) -> Bool {
  for slot, stored in @flaws {
    if @screen.is_shown(slot)
        and @screen.grid.spacings.interact(stored.unpacked(), probe, @screen.grid.pipe) {
      return true
    }
  }

  false
}

test "the vector search agrees with a plain one as flaws come and go" (
  seed: u64,
  count: u8,
  size: PipeSize,
) {
  weld = any_weld(seed, Int(count) + 1, size.circumference, size.wall)

  // The grid is laid over only some of the flaws, so that others are beyond its edges.
  var set = empty_over(weld.flaws.first_items(1 + Int(seed % 8)), weld.spacings, weld.pipe)
  for index, probe in weld.flaws {
    expect set.finds(probe) == set.plain_finds(probe)
    set.push(probe)
    if index % 4 == 0 { set.screen.hide(index / 3) }
  }
}

test "every pair of arcs on a tiny pipe is judged as the plain check judges it" {
  set_time_limit(120s)
  spacing = Spacing {
    fixed: each(Mm(0), Mm(0.001)),
    percent: each(0, 33, 50, 100),
    of: each(Basis.all),
  }

  pipe = Pipe { circumference: 0.009, wall: 20 }
  arcs = List.filled_by(81, i => flaw_at(Mm.units(i / 9), Mm.units(i % 9 + 1)))
  for stored in arcs {
    var set = empty_over(arcs, Spacings { around: spacing, through: spacing }, pipe)
    set.push(stored)
    for probe in arcs { expect set.finds(probe) == set.plain_finds(probe) }
  }
}

test "a flaw is found in every lane, and not after it's removed" {
  flaws = List.filled_by(max_flaws, slot => flaw_at(Mm.units(slot * 500), 0.1))
  var set = empty_over(flaws, fixed_spacings(0.1, 1), metre_pipe)
  for added in flaws { set.push(added) }
  for slot in reverse 0..max_flaws {
    probe = flaw_at(Mm.units(slot * 500 + 200), 0.1)
    expect set.finds(probe)
    set.screen.hide(slot)
    expect not set.finds(probe)
  }
}

test "the last micrometre counts on the largest pipe" {
  pipe = Pipe { circumference: 1_000_000, wall: 1_000_000 }
  stored = flaw_at(999_999.999, 999_999.997, 0, 1_000_000)
  var set = empty_over([stored, flaw_at(0, 1)], fixed_spacings(0, 0), pipe)
  set.push(stored)
  expect not set.finds(flaw_at(999_999.997, 0.001))
  expect set.finds(flaw_at(999_999.996, 0.001))
  expect set.finds(flaw_at(999_999.998, 0.001))
}
