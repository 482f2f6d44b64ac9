import random
import sim
import ./arc { Arc }
import ./interaction { Spacing }
import ./samples { PipeSize, Weld, any_weld, fixed_spacings, flaw_at, metre_pipe }
import ./units { Mm }

fn Weld.groups(self) -> List<Group> { group(@flaws, @spacings, @pipe) }

test "no flaws make no groups" {
  expect group([], fixed_spacings(5, 1), metre_pipe).is_empty()
}

test "flaws merge across the datum" {
  flaws = [flaw_at(2, 4), flaw_at(500, 10), flaw_at(990, 8)]
  expect group(flaws, fixed_spacings(5, 1), metre_pipe) == [
    Group { flaw: flaw_at(500, 10), members: [1] },
    Group { flaw: flaw_at(990, 16), members: [0, 2] },
  ]
}

test "a merged box takes in a flaw that neither of its parts reached" {
  corner = flaw_at(100, 2, 11, 12)
  flaws = [corner, flaw_at(100, 20, 2, 4), flaw_at(122, 20, 4, 10)]
  spacings = fixed_spacings(5, 1)
  expect not flaws[1..].any(other => spacings.interact(corner, other, metre_pipe))
  expect group(flaws, spacings, metre_pipe)
    == [Group { flaw: flaw_at(100, 42, 2, 12), members: [0, 1, 2] }]
}

test "a chain of flaws all the way around becomes a ring" {
  flaws = List.filled_by(100, i => flaw_at(Mm(i * 10 + 3), 5))
  expect group(flaws, fixed_spacings(5, 1), metre_pipe).map(made => made.flaw) == [flaw_at(0, 1000)]
  expect group(flaws, fixed_spacings(4.999, 1), metre_pipe).size == 100
}

test "the order of the flaws doesn't matter" (seed: u64, count: u8, size: PipeSize) {
  set_time_limit(120s)
  weld = any_weld(seed, count, size.circumference, size.wall)
  var order: List<Size> = List.filled_by(count, i => i), rng = random.new(seed)
  rng.shuffle(edit order)

  shuffled = Weld { ..weld, flaws: order.map(i => weld.flaws[i]) }
  renumbered = shuffled.groups()
    .map(made => Group { ..made, members: made.members.map(i => order[i]).sorted() })

  expect renumbered == weld.groups()
}

fn turned(given: Flaw, shift: Int, pipe: Pipe) -> Flaw {
  start = Mm.units((given.arc.start.units + shift) % pipe.circumference.units)
  Flaw { ..given, arc: Arc { ..given.arc, start } }
}

test "where the circumference starts doesn't matter" (seed: u64, count: u8, size: PipeSize) {
  set_time_limit(120s)
  weld = any_weld(seed, count, size.circumference, size.wall)
  shift = Sim.below(size.circumference)
  after = Weld { ..weld, flaws: weld.flaws.map(given => turned(given, shift, weld.pipe)) }.groups()

  expected = weld.groups().map(made => {
    if made.flaw.arc.length == weld.pipe.circumference { return made }
    Group { ..made, flaw: turned(made.flaw, shift, weld.pipe) }
  })

  expect after.sorted_by(made => made.members[0]) == expected.sorted_by(made => made.members[0])
}

// A model that shares no logic with the program. A box is the set of micrometre cells that it
// covers in each direction, and merging paints every gap that a pair bridges.
data Painted { around: List<Bool>, through: List<Bool>, members: List<Size> }

fn painted(given: Flaw, members: [Size], pipe: Pipe) -> Painted {
  var around = List.filled(pipe.circumference.units, false)
  for i in 0..given.arc.length.units { around[(given.arc.start.units + i) % around.size] = true }
  through = List.filled_by(pipe.wall.units, i => given.top.units <= i < given.bottom.units)
  Painted { around, through, members }
}

fn widest_gap(spacing: Spacing, a: [Bool], b: [Bool]) -> Int {
  sizes = [a.count(cell => cell), b.count(cell => cell)].sorted()
  share = match spacing.of {
    :smaller => sizes[0] * spacing.percent / 100
    :larger => sizes[1] * spacing.percent / 100
    :mean => (sizes[0] + sizes[1]) * spacing.percent / 200
  }

  max(share, spacing.fixed.units)
}

// Returns the cells of both and of the gaps that they bridge, or none if they're too far apart.
fn bridge(spacing: Spacing, a: [Bool], b: [Bool], wraps: Bool) -> List<Bool>? {
  widest = widest_gap(spacing, a, b)
  both = List.filled_by(a.size, i => a[i] or b[i])
  var cells = copy both, is_close = List.filled_by(a.size, i => a[i] and b[i]).has(true)
  for from in 0..a.size {
    if not both[from] { continue }
    var to = from + 1
    while not both[to % a.size] { to += 1 }
    is_between_them = (a[from] and b[to % a.size]) or (b[from] and a[to % a.size])
    if is_between_them and to - from - 1 <= widest and (wraps or to < a.size) {
      is_close = true
      for i in from..to { cells[i % a.size] = true }
    }
  }

  if is_close { cells } else { none }
}

// Makes one change, if any is left to make. A box is paired with itself too, to close a ring.
fn merge_once(edit boxes: List<Painted>, spacings: Spacings) -> Bool {
  for i in 0..boxes.size {
    for j in i..boxes.size {
      around = bridge(spacings.around, boxes[i].around, boxes[j].around, true) else continue
      through = bridge(spacings.through, boxes[i].through, boxes[j].through, false) else continue
      if i == j and around == boxes[i].around { continue }
      others: List<Size> = if i == j { [] } else { boxes.remove(j).members }
      boxes[i] = Painted { around, through, members: (boxes[i].members + others).sorted() }
      return true
    }
  }

  false
}

type FewFlaws = Int where 0 <= it <= 14

test "the groups are those of a model that paints cells" (seed: u64, count: FewFlaws) {
  weld = any_weld(seed, count, 60, 12)
  var model = List.filled_by(count, i => painted(weld.flaws[i], [i], weld.pipe))
  while merge_once(edit model, weld.spacings) {}

  found = weld.groups().map(made => painted(made.flaw, made.members, weld.pipe))
  expect found.sorted_by(cells => cells.members[0]) == model
}
