// How far a flaw can reach toward another, worked out from its own size alone. That lets a pair be
// ruled out by subtracting and comparing.
import ./arc
import ./flaw { Microns, Packed, Pipe }
import ./interaction { Spacing, Spacings }
import ./units { Distance, Extent }

// The greater of a distance and a part of the flaw's size. `rate` is in 65,536ths, rounded up.
pub type Reach { least: Microns, rate: Int where 0 <= it < 1 << 30 }

fn rate_of(spacing: Spacing) -> Int {
  claim 0 <= result < 1 << 30

  (spacing.percent << 16).ceil_div(if spacing.of is :mean { 200 } else { 100 })
}

// For a flaw that's waiting to be compared with others.
pub fn Reach.stored(spacing: Spacing) -> Reach {
  Reach { least: i32(spacing.fixed.units), rate: rate_of(spacing) }
}

// For the one that it's compared with. If the smaller size counts, the stored flaw's reach is
// enough by itself, so a huge probe isn't near everything.
pub fn Reach.probing(spacing: Spacing) -> Reach {
  Reach { least: 0, rate: if spacing.of is :smaller { 0 } else { rate_of(spacing) } }
}

// In micrometres.
pub inline fn Reach.of(self, size: Microns) -> Int {
  max(Int(@least), (Int(size) * @rate + 0xffff) >> 16)
}

// Where a flaw's reach begins and ends around the pipe, in micrometres and without wrapping.
pub data Span { from: Int, to: Int }

pub inline fn span_around(given: Packed, around: Reach) -> Span {
  extra = around.of(given.length)
  Span { from: Int(given.start) - extra, to: Int(given.start) + Int(given.length) + extra }
}

pub inline fn Span.crosses_datum(self, pipe: Pipe) -> Bool {
  (@from < 0) | (@to >= pipe.circumference.units)
}

// The same through the wall.
pub inline fn span_through(given: Packed, through: Reach) -> Span {
  extra = through.of(given.bottom - given.top)
  Span { from: Int(given.top) - extra, to: Int(given.bottom) + extra }
}

// `lap` moves the other span along.
pub spec fn Span.overlaps(self, other: Span, lap: Int) -> Bool {
  @from <= other.to + lap and other.from + lap <= @to
}

pub spec fn Span.overlaps_on_some_lap(self, other: Span, pipe: Pipe) -> Bool {
  lap = pipe.circumference.units
  @overlaps(other, -lap) or @overlaps(other, 0) or @overlaps(other, lap)
}

pub data Reaches { around: Reach, through: Reach }

pub fn Reaches.stored(spacings: Spacings) -> Reaches {
  Reaches { around: Reach.stored(spacings.around), through: Reach.stored(spacings.through) }
}

pub fn Reaches.probing(spacings: Spacings) -> Reaches {
  Reaches { around: Reach.probing(spacings.around), through: Reach.probing(spacings.through) }
}

pub proof fn reaches_meet_across_a_bridge(spacing: Spacing, gap: Distance, a: Extent, b: Extent) {
  claim if spacing.bridges(gap, a, b) {
    gap.units <= Reach.stored(spacing).of(i32(a.units)) + Reach.probing(spacing).of(i32(b.units))
  }

  // So a stored flaw's outline will also do for a probe.
  claim Reach.probing(spacing).of(i32(b.units)) <= Reach.stored(spacing).of(i32(b.units))
}

// Two flaws that interact have spans that overlap, with either kind of reach for the probe.
pub proof fn spans_overlap(
  spacings: Spacings,
  stored: Packed,
  probe: Packed,
  reaches: Reaches,
  pipe: Pipe,
) {
  spec own = Reaches.stored(spacings)

  require spacings.join(stored, probe, pipe), reaches == own or reaches == Reaches.probing(spacings)

  claim span_around(stored, own.around)
    .overlaps_on_some_lap(span_around(probe, reaches.around), pipe)
  claim span_through(stored, own.through).overlaps(span_through(probe, reaches.through), 0)

  (a, b) = (stored.unpacked(), probe.unpacked())
  gap = arc.gap(a.arc, b.arc, pipe.circumference)
  reaches_meet_across_a_bridge(spacings.around, gap, a.arc.length, b.arc.length)
  reaches_meet_across_a_bridge(spacings.through, flaw.depth_gap(a, b), a.height(), b.height())
}
