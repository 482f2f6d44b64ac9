// Plans the stretches of weld to cut out.
import ./arc { Arc }
import ./flaw { Flaw, Pipe }
import ./units { Distance, Extent, Mm }

// A cut runs `margin` past each end of a flaw, and further if it would be under `min_length`. Cuts
// that would leave no more than `join_within` between them are made as one. Each then goes
// `depth_margin` below its deepest flaw, as far as that leaves `min_wall` under it.
pub data Repair {
  margin: Distance = 0,
  min_length: Distance = 0,
  join_within: Distance = 0,
  depth_margin: Distance = 0,
  min_wall: Distance = 0,
}

// `depth` is how far down from the outer surface the cut goes.
pub data Stretch { arc: Arc, depth: Extent }

pub fn Stretch.removes(self, rejected: Flaw, circumference: Extent) -> Bool {
  @arc.fits(circumference)
    and rejected.arc.fits(circumference)
    and @arc.covers(rejected.arc, circumference)
    and rejected.bottom <= @depth
}

spec fn Stretch.includes(self, inner: Stretch, circumference: Extent) -> Bool {
  @arc.fits(circumference)
    and inner.arc.fits(circumference)
    and @arc.covers(inner.arc, circumference)
    and inner.depth <= @depth
}

// A cut whose own ends are close enough to join goes all the way around.
fn Repair.closed(self, cut: Arc, circumference: Extent) -> Arc {
  if circumference - cut.length <= @join_within { arc.ring(circumference) } else { cut }
}

fn Repair.cut_for(self, rejected: Flaw, circumference: Extent) -> Stretch {
  require rejected.arc.fits(circumference)

  claim result.removes(rejected, circumference) and result.depth == rejected.bottom

  shortfall = Mm.units((@min_length - rejected.arc.length).units.ceil_div(2))
  cut = rejected.arc.widened(max(@margin, shortfall), circumference)
  Stretch { arc: @closed(cut, circumference), depth: rejected.bottom }
}

// Returns the one stretch that replaces both, if they're close enough to join.
fn Repair.joined(self, a: Stretch, b: Stretch, circumference: Extent) -> Stretch? {
  require a.arc.fits(circumference), b.arc.fits(circumference)

  claim if result is some(both) {
    both.includes(a, circumference)
      and both.includes(b, circumference)
      and both.depth == max(a.depth, b.depth)
  }

  if arc.gap(a.arc, b.arc, circumference) > @join_within { return none }
  cut = arc.enclosing(a.arc, b.arc, circumference)
  Stretch { arc: @closed(cut, circumference), depth: max(a.depth, b.depth) }
}

// Says whether one of the stretches takes out all that `cut` would.
spec fn is_planned(cut: Stretch, stretches: [Stretch], circumference: Extent) -> Bool {
  any stretch in stretches { stretch.includes(cut, circumference) }
}

// Says whether the stretch ends just at the deepest point of a flaw that it removes.
spec fn Stretch.rests_on(self, rejected: [Flaw], circumference: Extent) -> Bool {
  any each in rejected { @removes(each, circumference) and @depth == each.bottom }
}

// Adds a cut that starts no earlier than those before it.
fn Repair.add(self, edit stretches: List<Stretch>, cut: Stretch, circumference: Extent) {
  require cut.arc.fits(circumference)

  claim is_planned(cut, stretches, circumference)
  claim every other: Stretch {
    if is_planned(other, old stretches, circumference) {
      is_planned(other, stretches, circumference)
    }
  }

  claim every rejected: [Flaw] {
    if cut.rests_on(rejected, circumference)
        and every each in old stretches { each.rests_on(rejected, circumference) } {
      every each in stretches { each.rests_on(rejected, circumference) }
    }
  }

  var grown = cut
  while stretches.last() is some(last) and @joined(last, grown, circumference) is some(both) {
    grown = both
    _ = stretches.pop()
  }

  stretches.push(grown)
}

// The last stretch may run on past the datum, into the first ones.
fn Repair.joined_at_datum(self, stretches: [Stretch], circumference: Extent) -> List<Stretch> {
  claim every cut: Stretch {
    if is_planned(cut, stretches, circumference) { is_planned(cut, result, circumference) }
  }

  claim every rejected: [Flaw] {
    if every each in stretches { each.rests_on(rejected, circumference) } {
      every each in result { each.rests_on(rejected, circumference) }
    }
  }

  var last = stretches.last() else return []
  var rest = stretches[..stretches.size - 1]
  while rest.first() is some(first) and @joined(last, first, circumference) is some(both) {
    last = both
    rest = rest[1..]
  }

  rest + [last]
}

// Returns the stretches in order around the pipe, each just as deep as its deepest flaw.
fn Repair.laid_out(self, rejected: [Flaw], circumference: Extent) -> List<Stretch> {
  require rejected.all(each => each.arc.fits(circumference))

  claim every each in rejected {
    any stretch in result { stretch.removes(each, circumference) }
  }

  claim every stretch in result { stretch.rests_on(rejected, circumference) }

  cuts = rejected.map(each => @cut_for(each, circumference)).sorted_by(cut => cut.arc.start)
  prove every each in rejected {
    any cut in cuts { cut.removes(each, circumference) }
  }

  var stretches = List<Stretch>()
  for cut in cuts { @add(edit stretches, cut, circumference) }

  plan = @joined_at_datum(stretches, circumference).sorted_by(stretch => stretch.arc.start)
  prove every cut in cuts { is_planned(cut, plan, circumference) }
  plan
}

// How deep to cut for a flaw that goes down to `deepest`. `min_wall` only takes from the margin,
// since a cut that stopped any higher would leave some of the flaw in the weld.
fn Repair.depth_for(self, deepest: Extent, wall: Extent) -> Extent {
  max(deepest, min(deepest + @depth_margin, wall - @min_wall))
}

// Says whether a flaw is cut out whole, with its depth margin or else as far as `min_wall`.
pub spec fn Repair.is_deep_enough(self, stretch: Stretch, rejected: Flaw, pipe: Pipe) -> Bool {
  stretch.removes(rejected, pipe.circumference)
    and (stretch.depth >= rejected.bottom + @depth_margin or pipe.wall - stretch.depth <= @min_wall)
}

// Says whether a flaw in the stretch accounts for all of its depth. The margin counts only once,
// and less than `min_wall` is left only to just reach the flaw's deepest point.
pub spec fn Repair.calls_for(self, stretch: Stretch, rejected: Flaw, pipe: Pipe) -> Bool {
  stretch.removes(rejected, pipe.circumference)
    and stretch.depth <= rejected.bottom + @depth_margin
    and (pipe.wall - stretch.depth >= @min_wall or stretch.depth == rejected.bottom)
}

// Returns the stretches in order around the pipe.
pub fn Repair.plan(self, rejected: [Flaw], pipe: Pipe) -> List<Stretch> {
  require rejected.all(each => each.fits(pipe))

  claim every each in rejected {
    any stretch in result { @is_deep_enough(stretch, each, pipe) }
  }

  claim every stretch in result {
    any each in rejected { @calls_for(stretch, each, pipe) }
  }

  claim every stretch in result { stretch.depth <= pipe.wall }
  claim result.map(stretch => stretch.arc)
    == @laid_out(rejected, pipe.circumference).map(stretch => stretch.arc)

  var stretches = @laid_out(rejected, pipe.circumference)
  for edit stretch in stretches { stretch.depth = @depth_for(stretch.depth, pipe.wall) }
  stretches
}

// Says whether the rules are the same, apart from how deep they cut.
pub spec fn Repair.differs_only_in_depth(self, other: Repair) -> Bool {
  other == Repair { ..self, depth_margin: other.depth_margin, min_wall: other.min_wall }
}

pub proof fn depths_move_no_stretch(a: Repair, b: Repair, rejected: [Flaw], pipe: Pipe) {
  require a.differs_only_in_depth(b), rejected.all(each => each.fits(pipe))

  claim if a.plan(rejected, pipe) returns first and b.plan(rejected, pipe) returns second {
    first.map(stretch => stretch.arc) == second.map(stretch => stretch.arc)
  }
}
