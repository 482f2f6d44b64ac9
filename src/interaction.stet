// When two flaws act as one, and the flaw that they then make.
//
// The two lemmas at the end are why merging has one outcome, in whatever order it's done. Take any
// finished set of groups. By the first, flaws that interact lie in the same group, and by the
// second, so does their merged box. outcome.stet goes on from there.
import json { Json }
import ./arc
import ./flaw { Flaw, Packed, Pipe }
import ./units { Distance, Extent, Mm }

pub type Percent = Int where 0 <= it <= 1_000_000

// Which of two flaws' sizes a percentage is taken of.
pub type Basis = smaller | larger | mean

// The widest gap that two flaws interact across, in one direction: the greater of a fixed distance
// and a percentage of their size in that direction.
pub data Spacing { fixed: Distance = 0, percent: Percent = 0, of: Basis = :larger }

// A spacing as a rules file gives it. A forgotten number mustn't count as 0, which merges too
// little.
pub data StatedSpacing { fixed: Distance?, percent: Percent?, of: Basis? }
  where of is none or percent is not none,
    `has "of" but no "percent". Add "percent", or remove "of" and give "fixed"`,
    fixed is not none or percent is not none,
    `has no number. Add "fixed", "percent" or both`

StatedSpacing is Json { null_is_none = false }

pub Spacing is StandIn {
  fn stand_in(self) -> StatedSpacing { StatedSpacing { fixed: @fixed, percent: @percent, of: @of } }

  fn from_stand_in(take stated: StatedSpacing) -> Spacing? {
    Spacing {
      fixed: stated.fixed else 0,
      percent: stated.percent else 0,
      of: stated.of else :larger,
    }
  }
}

pub data Spacings { around: Spacing, through: Spacing }

pub fn Spacing.bridges(self, gap: Distance, a: Extent, b: Extent) -> Bool {
  // The fixed distance is always bridged, so flaws that touch always are. Past that, a gap is
  // bridged if it's within the percentage of both sizes, and isn't if it's within that of neither.
  spec is_within_a = gap * 100 <= a * @percent
  spec is_within_b = gap * 100 <= b * @percent
  claim if gap <= @fixed or (is_within_a and is_within_b) { result }
  claim if gap > @fixed and not is_within_a and not is_within_b { not result }
  claim if gap > @fixed and @of is :smaller { result == (is_within_a and is_within_b) }
  claim if gap > @fixed and @of is :larger { result == (is_within_a or is_within_b) }

  // Both sides are doubled, so that a mean needs no rounding.
  twice_size: Mm = match @of {
    :smaller => min(a, b) * 2
    :larger => max(a, b) * 2
    :mean => a + b
  }

  gap <= @fixed or gap * 200 <= twice_size * @percent
}

pub fn Spacings.interact(self, a: Flaw, b: Flaw, pipe: Pipe) -> Bool {
  require a.fits(pipe), b.fits(pipe)

  @around.bridges(arc.gap(a.arc, b.arc, pipe.circumference), a.arc.length, b.arc.length)
    and @through.bridges(flaw.depth_gap(a, b), a.height(), b.height())
}

// The same for proofs about the long lists, which don't need to know the rule.
pub spec fn Spacings.join(self, a: Packed, b: Packed, pipe: Pipe) -> Bool {
  opaque

  a.fits(pipe) and b.fits(pipe) and @interact(a.unpacked(), b.unpacked(), pipe)
}

// A flaw whose two ends interact around the back of the pipe becomes a full ring. Without this, a
// gap that two flaws bridge could stay open if each had first merged the other way around, and the
// result would depend on the order.
pub fn Spacings.closed(self, open: Flaw, pipe: Pipe) -> Flaw {
  require open.fits(pipe)

  claim result.fits(pipe) and result.encloses(open, pipe)

  // It changes only if its own ends interact, and then only into a ring.
  claim if @around.bridges(pipe.circumference - open.arc.length, open.arc.length, open.arc.length) {
    result.arc.length == pipe.circumference
      and result.top == open.top
      and result.bottom == open.bottom
  } else {
    result == open
  }

  length = open.arc.length
  if not @around.bridges(pipe.circumference - length, length, length) { return open }
  Flaw { ..open, arc: arc.ring(pipe.circumference) }
}

pub fn Spacings.merged(self, a: Flaw, b: Flaw, pipe: Pipe) -> Flaw {
  require a.fits(pipe), b.fits(pipe)

  claim result.fits(pipe) and result.encloses(a, pipe) and result.encloses(b, pipe)

  both = Flaw {
    arc: arc.enclosing(a.arc, b.arc, pipe.circumference),
    top: min(a.top, b.top),
    bottom: max(a.bottom, b.bottom),
  }

  @closed(both, pipe)
}

pub proof fn a_pair_has_no_order(spacings: Spacings, a: Flaw, b: Flaw, pipe: Pipe) {
  require a.fits(pipe), b.fits(pipe)

  claim spacings.interact(a, b, pipe) == spacings.interact(b, a, pipe)
  claim if spacings.interact(a, b, pipe) {
    spacings.merged(a, b, pipe) == spacings.merged(b, a, pipe)
  }
}

pub proof fn joining_has_no_order(spacings: Spacings, a: Packed, b: Packed, pipe: Pipe) {
  about spacings.join(a, b, pipe)

  claim spacings.join(a, b, pipe) == spacings.join(b, a, pipe)
}

// Says whether `after` is the same flaw, measured from a datum that's `shift` further back.
pub spec fn is_turned(before: Flaw, after: Flaw, shift: Distance, pipe: Pipe) -> Bool {
  (after.top, after.bottom, after.arc.length) == (before.top, before.bottom, before.arc.length)
    and (after.arc.start == before.arc.start + shift
      or after.arc.start + pipe.circumference == before.arc.start + shift
      or after.arc.length == pipe.circumference)
}

pub proof fn the_datum_does_not_matter(
  spacings: Spacings,
  a: Flaw,
  b: Flaw,
  turned_a: Flaw,
  turned_b: Flaw,
  shift: Distance,
  pipe: Pipe,
) {
  require a.fits(pipe), b.fits(pipe), turned_a.fits(pipe), turned_b.fits(pipe)
  require shift < pipe.circumference
  require is_turned(a, turned_a, shift, pipe), is_turned(b, turned_b, shift, pipe)

  claim spacings.interact(a, b, pipe) == spacings.interact(turned_a, turned_b, pipe)
  claim if spacings.interact(a, b, pipe) {
    is_turned(spacings.merged(a, b, pipe), spacings.merged(turned_a, turned_b, pipe), shift, pipe)
  }
}

pub proof fn growing_never_parts_a_pair(
  spacings: Spacings,
  a: Flaw,
  b: Flaw,
  grown: Flaw,
  pipe: Pipe,
) {
  require a.fits(pipe), b.fits(pipe), grown.fits(pipe), grown.encloses(a, pipe)

  claim if spacings.interact(a, b, pipe) { spacings.interact(grown, b, pipe) }
}

pub proof fn merging_stays_inside_a_group(
  spacings: Spacings,
  a: Flaw,
  b: Flaw,
  group: Flaw,
  pipe: Pipe,
) {
  require a.fits(pipe), b.fits(pipe), group.fits(pipe), spacings.closed(group, pipe) == group
  require group.encloses(a, pipe), group.encloses(b, pipe), spacings.interact(a, b, pipe)

  claim group.encloses(spacings.merged(a, b, pipe), pipe)
}
