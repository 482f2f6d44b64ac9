// A grid of 256 by 256 cells over part of a weld. Flaws whose reaches share no cell can't interact.
import ./flaw { Packed, Pipe }
import ./interaction { Spacings }
import ./reach { Reaches }
import ./scale { Scale }

// The cells that a flaw reaches. If it `wraps`, they run from `first` on, and from 0 to `last`.
pub data Outline { first: u8, last: u8, top: u8, bottom: u8, wraps: Bool }

// Says whether a stored outline, which never wraps, shares a cell with a probe's.
pub spec fn Outline.meets(self, probe: Outline) -> Bool {
  (begun, unfinished) = (@first <= probe.last, @last >= probe.first)
  (if probe.wraps { begun or unfinished } else { begun and unfinished })
    and @top <= probe.bottom
    and @bottom >= probe.top
}

pub type Grid {
  pub readonly pipe: Pipe,
  pub readonly spacings: Spacings,
  stored_reaches: Reaches,
  probing_reaches: Reaches,
  around: Scale,
  through: Scale,
}
  claim @stored_reaches == Reaches.stored(@spacings)
  claim @probing_reaches == Reaches.probing(@spacings)

// It works for any flaws, but tells these apart best.
pub simd fn Grid.new(flaws: [Packed], spacings: Spacings, pipe: Pipe) -> Grid {
  require not flaws.is_empty()

  claim result.is_for(spacings, pipe)

  var left = flaws[0].start, right = left, top = flaws[0].top, bottom = top
  for given in flaws {
    (left, right) = (min(left, given.start), max(right, given.start))
    (top, bottom) = (min(top, given.top), max(bottom, given.top))
  }

  Grid {
    pipe,
    spacings,
    stored_reaches: Reaches.stored(spacings),
    probing_reaches: Reaches.probing(spacings),
    around: Scale(left, right),
    through: Scale(top, bottom),
  }
}

pub spec fn Grid.is_for(self, spacings: Spacings, pipe: Pipe) -> Bool {
  @spacings == spacings and @pipe == pipe
}

pub spec fn Grid.joins(self, a: Packed, b: Packed) -> Bool { @spacings.join(a, b, @pipe) }

inline fn Grid.outline_with(self, given: Packed, reaches: Reaches) -> Outline {
  var along = reach.span_around(given, reaches.around)
  wraps = along.crosses_datum(@pipe)
  if wraps {
    // One end comes back onto the pipe. If they pass each other, every cell is reached.
    if along.from < 0 {
      along.from += @pipe.circumference.units
    } else {
      along.to -= @pipe.circumference.units
    }
  }

  down = reach.span_through(given, reaches.through)
  Outline {
    first: @around.cell(along.from),
    last: @around.cell(along.to),
    top: @through.cell(down.from),
    bottom: @through.cell(down.to),
    wraps,
  }
}

// For a flaw that's waiting to be compared with others. One across the datum is taken to go all the
// way around, so that a lane never wraps.
pub inline fn Grid.stored(self, given: Packed) -> Outline {
  claim @stores(given, result) and not result.wraps

  cells = @outline_with(given, @stored_reaches)
  Outline {
    ..cells,
    first: if cells.wraps { 0 } else { cells.first },
    last: if cells.wraps { 255 } else { cells.last },
    wraps: false,
  }
}

// For the one that it's compared with.
pub inline fn Grid.outline(self, probe: Packed) -> Outline {
  claim @finds_all(probe, result)

  prove every given: Packed, lane: Outline {
    if @stores(given, lane) and @joins(probe, given) {
      lane.meets(@outline_with(probe, @probing_reaches))
    }
  } by {
    outlines_meet(self, given, lane, probe, @probing_reaches)
  }

  @outline_with(probe, @probing_reaches)
}

// Says whether `lane` is the flaw's stored outline.
pub spec fn Grid.stores(self, given: Packed, lane: Outline) -> Bool {
  opaque

  cells = @outline_with(given, @stored_reaches)
  not lane.wraps
    and (lane.top, lane.bottom) == (cells.top, cells.bottom)
    and if cells.wraps { lane.first == 0 and lane.last == 255 } else { lane == cells }
}

// Says whether a search with `cells` rules out no stored flaw that interacts with `probe`.
pub spec fn Grid.finds_all(self, probe: Packed, cells: Outline) -> Bool {
  every given: Packed, lane: Outline {
    if @stores(given, lane) and @joins(probe, given) { lane.meets(cells) }
  }
}

proof fn outlines_meet(grid: Grid, given: Packed, lane: Outline, probe: Packed, reaches: Reaches) {
  require grid.stores(given, lane), grid.joins(probe, given)
  require reaches == grid.stored_reaches or reaches == grid.probing_reaches

  claim lane.meets(grid.outline_with(probe, reaches))

  reach.spans_overlap(grid.spacings, given, probe, reaches, grid.pipe)
  prove given.fits(grid.pipe) and probe.fits(grid.pipe)

  down = reach.span_through(given, grid.stored_reaches.through)
  probe_down = reach.span_through(probe, reaches.through)
  scale.cells_keep_order(grid.through, down.from, probe_down.to)
  scale.cells_keep_order(grid.through, probe_down.from, down.to)

  along = reach.span_around(given, grid.stored_reaches.around)
  probe_along = reach.span_around(probe, reaches.around)
  lap = grid.pipe.circumference.units
  scale.cells_keep_order(grid.around, along.from, probe_along.to)
  scale.cells_keep_order(grid.around, probe_along.from, along.to)
  scale.cells_keep_order(grid.around, probe_along.from + lap, along.to)
}

// So a flaw that's already stored needs no second outline.
pub proof fn a_stored_outline_finds_all(grid: Grid, probe: Packed, cells: Outline) {
  require grid.stores(probe, cells)

  claim grid.finds_all(probe, cells)

  prove every given: Packed, lane: Outline {
    if grid.stores(given, lane) and grid.joins(probe, given) { lane.meets(cells) }
  } by {
    outlines_meet(grid, given, lane, probe, grid.stored_reaches)
  }
}
