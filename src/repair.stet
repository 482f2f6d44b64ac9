// Plans the cuts that take out the rejected groups. Each is one repair in the report.
import ./arc { Arc }
import ./flaw { Flaw, Pipe }
import ./units { Distance, Extent, Mm }

// A cut runs `margin` past each end of a flaw, and further if it would be under `min_length`. Cuts
// that would leave no more than `join_within` between them are made as one. Each then goes
// `depth_margin` below its deepest flaw, as far as that leaves `min_wall` under it.
pub data Repair {
  margin: Distance = 0,
  min_length: Distance = 0,
  join_within: Distance = 0,
  depth_margin: Distance = 0,
  min_wall: Distance = 0,
}

// `depth` is how far down from the outer surface the cut goes.
pub data Cut { arc: Arc, depth: Extent }

pub fn Cut.removes(self, rejected: Flaw, circumference: Extent) -> Bool {
  @arc.fits(circumference)
    and rejected.arc.fits(circumference)
    and @arc.covers(rejected.arc, circumference)
    and rejected.bottom <= @depth
}

spec fn Cut.includes(self, inner: Cut, circumference: Extent) -> Bool {
  @arc.fits(circumference)
    and inner.arc.fits(circumference)
    and @arc.covers(inner.arc, circumference)
    and inner.depth <= @depth
}

// A cut whose own ends are close enough to join goes all the way around.
fn Repair.closed(self, along: Arc, circumference: Extent) -> Arc {
  if circumference - along.length <= @join_within { arc.ring(circumference) } else { along }
}

fn Repair.cut_for(self, rejected: Flaw, circumference: Extent) -> Cut {
  require rejected.arc.fits(circumference)

  claim result.removes(rejected, circumference) and result.depth == rejected.bottom

  shortfall = Mm.units((@min_length - rejected.arc.length).units.ceil_div(2))
  along = rejected.arc.widened(max(@margin, shortfall), circumference)
  Cut { arc: @closed(along, circumference), depth: rejected.bottom }
}

// Returns the one cut that replaces both, if they're close enough to join.
fn Repair.joined(self, a: Cut, b: Cut, circumference: Extent) -> Cut? {
  require a.arc.fits(circumference), b.arc.fits(circumference)

  claim if result is some(both) {
    both.includes(a, circumference)
      and both.includes(b, circumference)
      and both.depth == max(a.depth, b.depth)
  }

  if arc.gap(a.arc, b.arc, circumference) > @join_within { return none }
  along = arc.enclosing(a.arc, b.arc, circumference)
  Cut { arc: @closed(along, circumference), depth: max(a.depth, b.depth) }
}

// Says whether one of the cuts takes out all that `cut` would.
spec fn is_planned(cut: Cut, cuts: [Cut], circumference: Extent) -> Bool {
  any each in cuts { each.includes(cut, circumference) }
}

// Says whether the cut ends just at the deepest point of a flaw that it removes.
spec fn Cut.rests_on(self, rejected: [Flaw], circumference: Extent) -> Bool {
  any each in rejected { @removes(each, circumference) and @depth == each.bottom }
}

// Adds a cut that starts no earlier than those before it.
fn Repair.add(self, edit cuts: List<Cut>, cut: Cut, circumference: Extent) {
  require cut.arc.fits(circumference)

  claim is_planned(cut, cuts, circumference)
  claim every other: Cut {
    if is_planned(other, old cuts, circumference) { is_planned(other, cuts, circumference) }
  }

  claim every rejected: [Flaw] {
    if cut.rests_on(rejected, circumference)
        and every each in old cuts { each.rests_on(rejected, circumference) } {
      every each in cuts { each.rests_on(rejected, circumference) }
    }
  }

  var grown = cut
  while cuts.last() is some(last) and @joined(last, grown, circumference) is some(both) {
    grown = both
    _ = cuts.pop()
  }

  cuts.push(grown)
}

// The last cut may run on past the datum, into the first ones.
fn Repair.joined_at_datum(self, cuts: [Cut], circumference: Extent) -> List<Cut> {
  claim every cut: Cut {
    if is_planned(cut, cuts, circumference) { is_planned(cut, result, circumference) }
  }

  claim every rejected: [Flaw] {
    if every each in cuts { each.rests_on(rejected, circumference) } {
      every each in result { each.rests_on(rejected, circumference) }
    }
  }

  var last = cuts.last() else return []
  var rest = cuts[..cuts.size - 1]
  while rest.first() is some(first) and @joined(last, first, circumference) is some(both) {
    last = both
    rest = rest[1..]
  }

  rest + [last]
}

// Returns the cuts in order around the pipe, each just as deep as its deepest flaw.
fn Repair.laid_out(self, rejected: [Flaw], circumference: Extent) -> List<Cut> {
  require rejected.all(each => each.arc.fits(circumference))

  claim every each in rejected {
    any cut in result { cut.removes(each, circumference) }
  }

  claim every cut in result { cut.rests_on(rejected, circumference) }

  separate = rejected.map(each => @cut_for(each, circumference)).sorted_by(cut => cut.arc.start)
  prove every each in rejected {
    any cut in separate { cut.removes(each, circumference) }
  }

  var cuts = List<Cut>()
  for cut in separate { @add(edit cuts, cut, circumference) }

  plan = @joined_at_datum(cuts, circumference).sorted_by(cut => cut.arc.start)
  prove every cut in separate { is_planned(cut, plan, circumference) }
  plan
}

// How deep to cut for a flaw that goes down to `deepest`. `min_wall` only takes from the margin,
// since a cut that stopped any higher would leave some of the flaw in the weld.
fn Repair.depth_for(self, deepest: Extent, wall: Extent) -> Extent {
  max(deepest, min(deepest + @depth_margin, wall - @min_wall))
}

// Says whether a flaw is cut out whole, with its depth margin or else as far as `min_wall`.
pub spec fn Repair.is_deep_enough(self, cut: Cut, rejected: Flaw, pipe: Pipe) -> Bool {
  cut.removes(rejected, pipe.circumference)
    and (cut.depth >= rejected.bottom + @depth_margin or pipe.wall - cut.depth <= @min_wall)
}

// Says whether a flaw in the cut accounts for all of its depth. The margin counts only once,
// and less than `min_wall` is left only to just reach the flaw's deepest point.
pub spec fn Repair.calls_for(self, cut: Cut, rejected: Flaw, pipe: Pipe) -> Bool {
  cut.removes(rejected, pipe.circumference)
    and cut.depth <= rejected.bottom + @depth_margin
    and (pipe.wall - cut.depth >= @min_wall or cut.depth == rejected.bottom)
}

// Returns the cuts in order around the pipe.
pub fn Repair.plan(self, rejected: [Flaw], pipe: Pipe) -> List<Cut> {
  require rejected.all(each => each.fits(pipe))

  claim every each in rejected {
    any cut in result { @is_deep_enough(cut, each, pipe) }
  }

  claim every cut in result {
    any each in rejected { @calls_for(cut, each, pipe) }
  }

  claim every cut in result { cut.depth <= pipe.wall }
  claim result.map(cut => cut.arc) == @laid_out(rejected, pipe.circumference).map(cut => cut.arc)

  var cuts = @laid_out(rejected, pipe.circumference)
  for edit cut in cuts { cut.depth = @depth_for(cut.depth, pipe.wall) }
  cuts
}

// Says whether the rules are the same, apart from how deep they cut.
pub spec fn Repair.differs_only_in_depth(self, other: Repair) -> Bool {
  other == Repair { ..self, depth_margin: other.depth_margin, min_wall: other.min_wall }
}

pub proof fn depths_move_no_cut(a: Repair, b: Repair, rejected: [Flaw], pipe: Pipe) {
  require a.differs_only_in_depth(b), rejected.all(each => each.fits(pipe))

  claim if a.plan(rejected, pipe) returns first and b.plan(rejected, pipe) returns second {
    first.map(cut => cut.arc) == second.map(cut => cut.arc)
  }
}
