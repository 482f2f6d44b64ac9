// Parts of a pipe's circumference, which may run on past the datum, where positions start again
// from 0. Other modules leave that wrapping to this one, apart from the two that work on their own
// ranges of micrometres: the SIMD search (reach.stet, grid.stet) and the totals (coverage.stet).
import ./units { Distance, Extent, Mm }

pub data Arc { start: Distance, length: Extent }

// The whole circumference has no start of its own, so it's always given this one.
pub fn ring(circumference: Extent) -> Arc { Arc { start: 0, length: circumference } }

pub fn Arc.fits(self, circumference: Extent) -> Bool {
  @start < circumference and @length <= circumference
}

// Says whether the arc, with both its ends, includes a position.
pub spec fn Arc.has(self, position: Mm, circumference: Extent) -> Bool {
  0 <= position < circumference
    and (@start <= position <= @start + @length or position + circumference <= @start + @length)
}

// Says whether the arc includes the weld just past a position.
spec fn Arc.has_after(self, position: Mm, circumference: Extent) -> Bool {
  @start <= position < @start + @length
    or position + circumference < @start + @length
    or (position == circumference and @start == 0)
}

// The distance between two positions, going the shorter way around.
spec fn distance(a: Mm, b: Mm, circumference: Extent) -> Mm {
  min(max(a, b) - min(a, b), circumference - (max(a, b) - min(a, b)))
}

// How far it is from one position forward to another.
fn ahead(from: Distance, to: Distance, circumference: Extent) -> Distance {
  require from < circumference, to < circumference

  if to >= from { to - from } else { to - from + circumference }
}

pub fn Arc.crosses_datum(self, circumference: Extent) -> Bool { @start + @length > circumference }

// Where the arc stops. That's at or before its start if it crosses the datum.
pub fn Arc.end(self, circumference: Extent) -> Extent {
  require @fits(circumference)

  end = @start + @length
  if end > circumference { end - circumference } else { end }
}

// The arc as it lies on an unrolled drawing: in two pieces if it crosses the datum.
pub fn Arc.unrolled(self, circumference: Extent) -> List<Arc> {
  require @fits(circumference)

  if not @crosses_datum(circumference) { return [self] }
  [
    Arc { start: @start, length: circumference - @start },
    Arc { start: 0, length: @end(circumference) },
  ]
}

// The sound metal between two arcs, by the shorter way around. It's 0 if they touch or overlap.
pub fn gap(a: Arc, b: Arc, circumference: Extent) -> Distance {
  require a.fits(circumference), b.fits(circumference)

  // No two points of the arcs are closer than this.
  claim every p: Distance, q: Distance {
    if a.has(p, circumference) and b.has(q, circumference) {
      result <= distance(p, q, circumference)
    }
  }

  // And two are just that close, since the start of one arc is that far from the other.
  claim if result == 0 {
    a.has(b.start, circumference) or b.has(a.start, circumference)
  } else {
    result == distance(a.end(circumference), b.start, circumference)
      or result == distance(b.end(circumference), a.start, circumference)
  }

  after_a = ahead(a.start, b.start, circumference) - a.length
  after_b = ahead(b.start, a.start, circumference) - b.length
  max(min(after_a, after_b), 0)
}

pub fn Arc.covers(self, inner: Arc, circumference: Extent) -> Bool {
  require @fits(circumference), inner.fits(circumference)

  claim if result {
    every p: Distance {
      if inner.has(p, circumference) { @has(p, circumference) }
    }
  }

  // Otherwise the inner arc has a micrometre of weld that this one lacks.
  claim result
    or not @has_after(inner.start, circumference)
    or (inner.has_after(@end(circumference), circumference)
      and not @has_after(@end(circumference), circumference))

  @length == circumference or ahead(@start, inner.start, circumference) + inner.length <= @length
}

// Adds `margin` at both ends.
pub fn Arc.widened(self, margin: Distance, circumference: Extent) -> Arc {
  require @fits(circumference)

  claim result.fits(circumference) and result.covers(self, circumference)

  length = @length + margin * 2
  if length >= circumference { return ring(circumference) }
  Arc { start: ahead(margin, @start, circumference), length }
}

// Lengthens the arc forward until it covers `other`.
fn Arc.extended_over(self, other: Arc, circumference: Extent) -> Arc {
  require @fits(circumference), other.fits(circumference)

  length = max(@length, ahead(@start, other.start, circumference) + other.length)
  if length >= circumference { ring(circumference) } else { Arc { start: @start, length } }
}

// The shortest arc that covers both.
pub fn enclosing(a: Arc, b: Arc, circumference: Extent) -> Arc {
  require a.fits(circumference), b.fits(circumference)

  claim result.fits(circumference)
  claim result.covers(a, circumference) and result.covers(b, circumference)
  claim every other: Arc {
    if other.fits(circumference)
        and other.covers(a, circumference)
        and other.covers(b, circumference) {
      result.length <= other.length
    }
  }

  from_a = a.extended_over(b, circumference)
  from_b = b.extended_over(a, circumference)
  if from_a.length <= from_b.length { from_a } else { from_b }
}
