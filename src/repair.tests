import ./samples { any_weld, flaw_at, metre_pipe }

fn cut_at(start: Distance, length: Extent, depth: Extent = 7) -> Cut {
  Cut { arc: Arc { start, length }, depth }
}

test "nothing rejected means nothing to cut" {
  expect Repair { margin: 10 }.plan([], metre_pipe).is_empty()
}

test "a cut has its margin, or its least length" {
  rules = Repair { margin: 10, min_length: 50 }
  expect rules.plan([flaw_at(500, 40), flaw_at(5, 10)], metre_pipe)
    == [cut_at(490, 60), cut_at(985, 50)]
  expect rules.plan([flaw_at(100, 9.999)], metre_pipe) == [cut_at(79.999, 50.001)]
}

test "close cuts are made as one, to the greater depth" {
  rules = Repair { join_within: 20 }
  expect rules.plan([flaw_at(100, 10), flaw_at(130, 10, 9, 12)], metre_pipe)
    == [cut_at(100, 40, 12)]
  expect rules.plan([flaw_at(100, 10), flaw_at(130.001, 10)], metre_pipe).size == 2
}

test "a cut across the datum takes in those that it passes" {
  flaws = [flaw_at(10, 5, 9, 12), flaw_at(40, 20), flaw_at(300, 5), flaw_at(900, 150)]
  expect Repair {}.plan(flaws, metre_pipe) == [cut_at(300, 5), cut_at(900, 160, 12)]
}

test "cuts that meet around the pipe take the whole weld" {
  expect Repair { margin: 250 }.plan([flaw_at(100, 1), flaw_at(600, 1)], metre_pipe)
    == [cut_at(0, 1000)]
}

test "the depth margin is added once, however many cuts were joined" {
  flaws = [flaw_at(990, 5), flaw_at(10, 5, 9, 12), flaw_at(30, 5), flaw_at(500, 5)]
  expect Repair { join_within: 20, depth_margin: 2 }.plan(flaws, metre_pipe)
    == [cut_at(500, 5, 9), cut_at(990, 45, 14)]
}

test "a cut stops at the inner surface" {
  (depth_margin, depth) = each((Mm(12.999), Mm(19.999)), (13, 20), (13.001, 20), (1_000_000, 20))
  expect Repair { depth_margin }.plan([flaw_at(0, 5)], metre_pipe) == [cut_at(0, 5, depth)]
}

test "min_wall takes from the depth margin, but never from the flaw" {
  (bottom, depth) =
    each((Mm(14.999), Mm(16.999)), (15, 17), (15.001, 17), (17, 17), (17.001, 17.001), (20, 20))
  expect Repair { depth_margin: 2, min_wall: 3 }.plan([flaw_at(0, 5, 5, bottom)], metre_pipe)
    == [cut_at(0, 5, depth)]
}

type FewFlaws = Int where 1 <= it <= 12
type Microns = Int where 0 <= it <= 25
type UnderWall = Int where 0 <= it < 12

// The model paints each micrometre that's cut, and then each short run that's left between cuts.
// It grinds through the deepest flaw, and then on by a micrometre at a time.
test "the plan cuts just the cells that a model paints" (
  seed: u64,
  count: FewFlaws,
  margin: Microns,
  min_length: Microns,
  join_within: Microns,
  depth_margin: Microns,
  min_wall: UnderWall,
) {
  cells = 200
  weld = any_weld(seed, count, cells, 12)
  var is_cut = List.filled(cells, false)
  for rejected in weld.flaws {
    var from = rejected.arc.start.units - margin
    var to = rejected.arc.start.units + rejected.arc.length.units + margin
    while to - from < min_length { (from, to) = (from - 1, to + 1) }
    for i in from..to { is_cut[i.floor_mod(cells)] = true }
  }

  for from in 0..cells {
    for to in from..=from + join_within + 1 {
      if is_cut[from] and is_cut[to % cells] {
        for i in from..to { is_cut[i % cells] = true }
      }
    }
  }

  rules = Repair {
    margin: Mm.units(margin),
    min_length: Mm.units(min_length),
    join_within: Mm.units(join_within),
    depth_margin: Mm.units(depth_margin),
    min_wall: Mm.units(min_wall),
  }

  plan = rules.plan(weld.flaws, weld.pipe)
  var times_cut = List.filled(cells, 0)
  for cut in plan {
    for i in 0..cut.arc.length.units { times_cut[(cut.arc.start.units + i) % cells] += 1 }
    inside = weld.flaws.filter(each => cut.arc.covers(each.arc, weld.pipe.circumference))
    var depth = inside.map(each => each.bottom.units).max() else panic("a cut has a flaw")
    for _ in 0..depth_margin {
      if weld.pipe.wall.units - depth > min_wall { depth += 1 }
    }

    expect cut.depth.units == depth
  }

  expect times_cut == is_cut.map(cell => Int(cell))
  runs = List.filled_by(cells, i => is_cut[i] and not is_cut[(i + 1) % cells]).count(ends => ends)
  expect plan.size == max(runs, 1)
  expect plan.map(cut => cut.arc.start).is_sorted()
}
