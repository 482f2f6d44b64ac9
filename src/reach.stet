// How far a flaw can reach toward another, worked out from its own size alone. That lets a pair be
// ruled out by subtracting and comparing.
import ./flaw { Microns }
import ./interaction { Spacing, Spacings }
import ./units { Distance, Extent }

// The greater of a distance and a part of the flaw's size. `rate` is in 65,536ths, rounded up.
pub type Reach { least: Microns, rate: Int where 0 <= it < 1 << 30 }

fn rate_of(spacing: Spacing) -> Int {
  claim 0 <= result < 1 << 30

  (spacing.percent << 16).ceil_div(if spacing.of is :mean { 200 } else { 100 })
}

// For a flaw that's waiting to be compared with others.
pub fn Reach.stored(spacing: Spacing) -> Reach {
  Reach { least: i32(spacing.fixed.units), rate: rate_of(spacing) }
}

// For the one that it's compared with. If the smaller size counts, the stored flaw's reach is
// enough by itself, so a huge probe isn't near everything.
pub fn Reach.probing(spacing: Spacing) -> Reach {
  Reach { least: 0, rate: if spacing.of is :smaller { 0 } else { rate_of(spacing) } }
}

// In micrometres.
pub inline fn Reach.of(self, size: Microns) -> Int {
  max(Int(@least), (Int(size) * @rate + 0xffff) >> 16)
}

pub data Reaches { around: Reach, through: Reach }

pub fn Reaches.stored(spacings: Spacings) -> Reaches {
  Reaches { around: Reach.stored(spacings.around), through: Reach.stored(spacings.through) }
}

pub fn Reaches.probing(spacings: Spacings) -> Reaches {
  Reaches { around: Reach.probing(spacings.around), through: Reach.probing(spacings.through) }
}

pub proof fn reaches_meet_across_a_bridge(spacing: Spacing, gap: Distance, a: Extent, b: Extent) {
  claim if spacing.bridges(gap, a, b) {
    gap.units <= Reach.stored(spacing).of(i32(a.units)) + Reach.probing(spacing).of(i32(b.units))
  }

  // So a stored flaw's outline will also do for a probe.
  claim Reach.probing(spacing).of(i32(b.units)) <= Reach.stored(spacing).of(i32(b.units))
}
