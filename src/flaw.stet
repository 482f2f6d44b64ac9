// A flaw is the box around an indication, or around several that act as one.
import ./arc { Arc }
import ./units { Distance, Extent }

pub data Pipe { circumference: Extent, wall: Extent }

// `top` and `bottom` are depths below the outer surface.
pub data Flaw { arc: Arc, top: Distance, bottom: Extent } where top < bottom

pub fn Flaw.height(self) -> Extent { @bottom - @top }

pub fn Flaw.fits(self, pipe: Pipe) -> Bool {
  @arc.fits(pipe.circumference) and @bottom <= pipe.wall
}

pub fn Flaw.encloses(self, inner: Flaw, pipe: Pipe) -> Bool {
  require @fits(pipe), inner.fits(pipe)

  @arc.covers(inner.arc, pipe.circumference) and @top <= inner.top and inner.bottom <= @bottom
}

// The sound metal between two flaws, through the wall. It's 0 if they share a depth.
pub fn depth_gap(a: Flaw, b: Flaw) -> Distance {
  max(max(a.top, b.top) - min(a.bottom, b.bottom), 0)
}
