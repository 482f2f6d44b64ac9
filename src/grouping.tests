import random
import sim
import ./arc { Arc }
import ./flaw { Flaw }
import ./interaction { Basis, Spacing }
import ./samples { PipeSize, Weld, any_weld, fixed_spacings, flaw_at, metre_pipe }
import ./units { Mm }

data Group { flaw: Flaw, members: List<Size> }

fn listed(
  flaws: [Flaw],
  spacings: Spacings,
  pipe: Pipe,
  per_screen: PerScreen = screen.max_flaws,
) -> List<Group> {
  made = group(flaws.map(given => given.packed()), spacings, pipe, per_screen)
  List.filled_by(made.boxes.size, i => Group { flaw: made.flaw(i), members: made.members_of(i) })
}

fn Weld.groups(self) -> List<Group> { listed(@flaws, @spacings, @pipe) }

// The plain version compares one pair at a time.
fn Weld.plain_groups(self) -> List<Group> {
  var settled = List<Group>()
  for index, given in @flaws {
    var grown = Group { flaw: @spacings.closed(given, @pipe), members: [index] }
    while settled.find_last_where(made => @spacings.interact(made.flaw, grown.flaw, @pipe))
        is some(at) {
      other = settled.swap_remove(at)
      grown.flaw = @spacings.merged(grown.flaw, other.flaw, @pipe)
      grown.members.extend(other.members)
    }

    settled.push(grown)
  }

  for edit made in settled { made.members.sort() }
  settled.sorted_by(made => (made.flaw.arc.start, made.flaw.top))
}

test "the groups are the plain version's, however the flaws are dealt" (
  seed: u64,
  count: u8,
  size: PipeSize,
  is_in_order: Bool,
) {
  set_time_limit(120s)
  var weld = any_weld(seed, count, size.circumference, size.wall)
  if is_in_order { weld.flaws.sort_by(given => given.arc.start) }
  per_screen = sim.one_of([3, 10, 70, 130])
  expect listed(weld.flaws, weld.spacings, weld.pipe, per_screen) == weld.plain_groups()
}

test "every pair of arcs on a tiny pipe is judged as the plain version judges it" {
  set_time_limit(120s)
  spacing = Spacing {
    fixed: each(Mm(0), Mm(0.001)),
    percent: each(0, 33, 50, 100),
    of: each(Basis.all),
  }

  pipe = Pipe { circumference: 0.009, wall: 20 }
  spacings = Spacings { around: spacing, through: spacing }
  for start in 0..9 {
    for length in 1..=9 {
      // Each of the other flaws is alone at its depth with a copy of the first.
      flaws = List.filled_by(162, i => {
        top = Mm.units(i % 81 * 10)
        (from, along) = if i < 81 { (start, length) } else { (i % 81 / 9, i % 9 + 1) }
        flaw_at(Mm.units(from), Mm.units(along), top, top + 0.001)
      })

      made = listed(flaws, spacings, pipe, 81)
      for i in 0..81 {
        (a, b) = (spacings.closed(flaws[i], pipe), spacings.closed(flaws[i + 81], pipe))
        expect made.any(each => each.members == [i, i + 81]) == spacings.interact(a, b, pipe)
      }
    }
  }
}

test "a pair is found between any two lanes of far apart screens" {
  lane = each(0, 7, 8, 63, 64, 129)
  var flaws = List.filled_by(390, i => flaw_at(Mm(i * 2 + 10), 0.5))
  flaws[lane] = flaw_at(flaws[389 - lane].arc.start + 0.75, 0.25)
  made = listed(flaws, fixed_spacings(0.25, 0), metre_pipe, 130)
  expect made.size == 389 and made.any(each => each.members == [lane, 389 - lane])
}

test "no flaws make no groups" {
  expect listed([], fixed_spacings(5, 1), metre_pipe).is_empty()
}

test "flaws merge across the datum" {
  flaws = [flaw_at(2, 4), flaw_at(500, 10), flaw_at(990, 8)]
  expect listed(flaws, fixed_spacings(5, 1), metre_pipe) == [
    Group { flaw: flaw_at(500, 10), members: [1] },
    Group { flaw: flaw_at(990, 16), members: [0, 2] },
  ]
}

test "a merged box takes in a flaw that neither of its parts reached" {
  corner = flaw_at(100, 2, 11, 12)
  flaws = [corner, flaw_at(100, 20, 2, 4), flaw_at(122, 20, 4, 10)]
  spacings = fixed_spacings(5, 1)
  expect not flaws[1..].any(other => spacings.interact(corner, other, metre_pipe))
  expect listed(flaws, spacings, metre_pipe)
    == [Group { flaw: flaw_at(100, 42, 2, 12), members: [0, 1, 2] }]
}

test "a chain of flaws all the way around becomes a ring" {
  flaws = List.filled_by(100, i => flaw_at(Mm(i * 10 + 3), 5))
  expect listed(flaws, fixed_spacings(5, 1), metre_pipe).map(made => made.flaw)
    == [flaw_at(0, 1000)]
  expect listed(flaws, fixed_spacings(4.999, 1), metre_pipe).size == 100
}

test "the order of the flaws doesn't matter" (seed: u64, count: u8, size: PipeSize) {
  set_time_limit(120s)
  weld = any_weld(seed, count, size.circumference, size.wall)
  var order: List<Size> = List.filled_by(count, i => i), rng = random.new(seed)
  rng.shuffle(edit order)

  shuffled = Weld { ..weld, flaws: order.map(i => weld.flaws[i]) }
  renumbered = shuffled.groups()
    .map(made => Group { ..made, members: made.members.map(i => order[i]).sorted() })

  expect renumbered == weld.groups()
}

fn turned(given: Flaw, shift: Int, pipe: Pipe) -> Flaw {
  start = Mm.units((given.arc.start.units + shift) % pipe.circumference.units)
  Flaw { ..given, arc: Arc { ..given.arc, start } }
}

test "where the circumference starts doesn't matter" (seed: u64, count: u8, size: PipeSize) {
  set_time_limit(120s)
  weld = any_weld(seed, count, size.circumference, size.wall)
  shift = Sim.below(size.circumference)
  after = Weld { ..weld, flaws: weld.flaws.map(given => turned(given, shift, weld.pipe)) }.groups()

  expected = weld.groups().map(made => {
    if made.flaw.arc.length == weld.pipe.circumference { return made }
    Group { ..made, flaw: turned(made.flaw, shift, weld.pipe) }
  })

  expect after.sorted_by(made => made.members[0]) == expected.sorted_by(made => made.members[0])
}

// A model that shares no logic with the program. A box is the set of micrometre cells that it
// covers in each direction, and merging paints every gap that a pair bridges.
data Painted { around: List<Bool>, through: List<Bool>, members: List<Size> }

fn painted(given: Flaw, members: [Size], pipe: Pipe) -> Painted {
  var around = List.filled(pipe.circumference.units, false)
  for i in 0..given.arc.length.units { around[(given.arc.start.units + i) % around.size] = true }
  through = List.filled_by(pipe.wall.units, i => given.top.units <= i < given.bottom.units)
  Painted { around, through, members }
}

fn widest_gap(spacing: Spacing, a: [Bool], b: [Bool]) -> Int {
  sizes = [a.count(cell => cell), b.count(cell => cell)].sorted()
  share = match spacing.of {
    :smaller => sizes[0] * spacing.percent / 100
    :larger => sizes[1] * spacing.percent / 100
    :mean => (sizes[0] + sizes[1]) * spacing.percent / 200
  }

  max(share, spacing.fixed.units)
}

// Returns the cells of both and of the gaps that they bridge, or none if they're too far apart.
fn bridge(spacing: Spacing, a: [Bool], b: [Bool], wraps: Bool) -> List<Bool>? {
  widest = widest_gap(spacing, a, b)
  both = List.filled_by(a.size, i => a[i] or b[i])
  var cells = copy both, is_close = List.filled_by(a.size, i => a[i] and b[i]).has(true)
  for from in 0..a.size {
    if not both[from] { continue }
    var to = from + 1
    while not both[to % a.size] { to += 1 }
    is_between_them = (a[from] and b[to % a.size]) or (b[from] and a[to % a.size])
    if is_between_them and to - from - 1 <= widest and (wraps or to < a.size) {
      is_close = true
      for i in from..to { cells[i % a.size] = true }
    }
  }

  if is_close { cells } else { none }
}

// Makes one change, if any is left to make. A box is paired with itself too, to close a ring.
fn merge_once(edit boxes: List<Painted>, spacings: Spacings) -> Bool {
  for i in 0..boxes.size {
    for j in i..boxes.size {
      around = bridge(spacings.around, boxes[i].around, boxes[j].around, true) else continue
      through = bridge(spacings.through, boxes[i].through, boxes[j].through, false) else continue
      if i == j and around == boxes[i].around { continue }
      others: List<Size> = if i == j { [] } else { boxes.remove(j).members }
      boxes[i] = Painted { around, through, members: (boxes[i].members + others).sorted() }
      return true
    }
  }

  false
}

type FewFlaws = Int where 0 <= it <= 14

test "the groups are those of a model that paints cells" (seed: u64, count: FewFlaws) {
  weld = any_weld(seed, count, 60, 12)
  var model = List.filled_by(count, i => painted(weld.flaws[i], [i], weld.pipe))
  while merge_once(edit model, weld.spacings) {}

  found = weld.groups().map(made => painted(made.flaw, made.members, weld.pipe))
  expect found.sorted_by(cells => cells.members[0]) == model
}

// The claims only cover calls that return, so this looks for a panic or a loop that never ends.
test "any flaws at all get the plain version's groups" (given: List<Packed>, spacings: Spacings) {
  set_time_limit(120s)
  flaws = given.first_items(40).map(box => box.unpacked())
  furthest = flaws.map(box => max(box.arc.start, box.arc.length)).max() else 1
  pipe = Pipe { circumference: furthest, wall: flaws.map(box => box.bottom).max() else 1 }
  weld = Weld { pipe, spacings, flaws: flaws.filter(box => box.fits(pipe)) }
  expect listed(weld.flaws, spacings, pipe, sim.one_of([1, 2, 5])) == weld.plain_groups()
}
