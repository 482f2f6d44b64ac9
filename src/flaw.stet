// A flaw is the box around an indication, or around several that act as one.
import ./arc { Arc }
import ./units { Distance, Extent, Mm }

pub data Pipe { circumference: Extent, wall: Extent }

// `top` and `bottom` are depths below the outer surface.
pub data Flaw { arc: Arc, top: Distance, bottom: Extent } where top < bottom

pub fn Flaw.height(self) -> Extent { @bottom - @top }

pub fn Flaw.fits(self, pipe: Pipe) -> Bool {
  @arc.fits(pipe.circumference) and @bottom <= pipe.wall
}

pub fn Flaw.encloses(self, inner: Flaw, pipe: Pipe) -> Bool {
  require @fits(pipe), inner.fits(pipe)

  @arc.covers(inner.arc, pipe.circumference) and @top <= inner.top and inner.bottom <= @bottom
}

pub type Microns = i32 where 0 <= it <= units.max_distance.units

// A flaw in half the space, for the long lists.
pub data Packed { start: Microns, length: Microns, top: Microns, bottom: Microns }
  where length > 0 and top < bottom

pub inline fn Flaw.packed(self) -> Packed {
  claim result.unpacked() == self

  Packed {
    start: i32(@arc.start.units),
    length: i32(@arc.length.units),
    top: i32(@top.units),
    bottom: i32(@bottom.units),
  }
}

pub inline fn Packed.unpacked(self) -> Flaw {
  Flaw {
    arc: Arc { start: Mm.units(@start), length: Mm.units(@length) },
    top: Mm.units(@top),
    bottom: Mm.units(@bottom),
  }
}

pub spec fn Packed.fits(self, pipe: Pipe) -> Bool { @unpacked().fits(pipe) }

pub spec fn Packed.encloses(self, inner: Packed, pipe: Pipe) -> Bool {
  opaque

  @fits(pipe) and inner.fits(pipe) and @unpacked().encloses(inner.unpacked(), pipe)
}

pub proof fn enclosing_is_transitive(outer: Packed, middle: Packed, inner: Packed, pipe: Pipe) {
  about outer.encloses(middle, pipe), middle.encloses(inner, pipe)

  claim if outer.encloses(middle, pipe) and middle.encloses(inner, pipe) {
    outer.encloses(inner, pipe)
  }
}

pub proof fn a_box_encloses_itself(box: Packed, pipe: Pipe) {
  claim box.encloses(box, pipe) == box.fits(pipe)
}

// Puts flaws in order by their start, and then by their top.
pub inline fn Packed.corner(self) -> Int { (Int(@start) << 30) + Int(@top) }

// The sound metal between two flaws, through the wall. It's 0 if they share a depth.
pub fn depth_gap(a: Flaw, b: Flaw) -> Distance {
  // No two depths in the flaws are closer than this, and their facing edges are just that close.
  claim every p: Distance, q: Distance {
    if a.top <= p <= a.bottom and b.top <= q <= b.bottom { result <= max(p, q) - min(p, q) }
  }

  claim result == 0 or result == b.top - a.bottom or result == a.top - b.bottom
  claim if result == 0 { a.top <= b.top <= a.bottom or b.top <= a.top <= b.bottom }

  max(max(a.top, b.top) - min(a.bottom, b.bottom), 0)
}
