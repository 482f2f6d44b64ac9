// Values that several modules' tests share.
import ./arc { Arc }
import ./flaw { Flaw, Pipe }
import ./interaction { Spacing, Spacings }
import ./units { Distance, Extent }

pub const metre_pipe = Pipe { circumference: 1000, wall: 20 }

pub fn flaw_at(start: Distance, length: Extent, top: Distance = 5, bottom: Extent = 7) -> Flaw {
  Flaw { arc: Arc { start, length }, top, bottom }
}

pub fn fixed_spacings(around: Distance, through: Distance) -> Spacings {
  Spacings { around: Spacing { fixed: around }, through: Spacing { fixed: through } }
}
