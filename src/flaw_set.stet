// A set of flaws, laid out so that one more can be compared with all of them by SIMD.
//
// Each direction is kept in blocks of 64 flaws, as rows of 32-bit micrometres. A flaw's percentage
// spacing is worked out as it's added, so the hot loop only subtracts and compares.
import masks { Lane64 }
import ./flaw { Flaw, Pipe }
import ./interaction { Basis, Spacing, Spacings }
import ./units { Distance, Extent }

const lanes = 64
const max_microns = units.max_distance.units

type Microns = i32 where 0 <= it <= max_microns

// An end isn't wrapped at the datum, so it may be on the second lap.
type End = i32 where 0 <= it <= 2 * max_microns

// What's left of a micrometre after rounding down, in 200ths.
type Fraction = i32 where 0 <= it < 200

// One flaw in one direction. `reach` is the gap that the spacing allows for a flaw of its size. For
// a mean it's this flaw's half of that, and two halves' fractions may add up to one micrometre
// more.
data Span { start: Microns, end: End, reach: Microns, fraction: Fraction }

data Block {
  start: [Microns; lanes] = [0; lanes],
  end: [End; lanes] = [0; lanes],
  reach: [Microns; lanes] = [0; lanes],
  fraction: [Fraction; lanes] = [0; lanes],
}

// All the flaws, in one direction.
type Axis { spacing: Spacing, blocks: List<Block> = [] }

pub type FlawSet {
  pub readonly pipe: Pipe,
  pub readonly spacings: Spacings,
  pub readonly flaws: List<Flaw> = [],
  around: Axis,
  through: Axis,
}

fn Axis.span(self, start: Distance, size: Extent) -> Span {
  share = size.units * @spacing.percent

  // A gap is a whole number, so it's within a reach exactly when it's within that reach rounded
  // down. No gap is wider than max_microns, so a longer reach would bridge nothing more.
  reach = match @spacing.of {
    :smaller | :larger => max(share / 100, @spacing.fixed.units)
    :mean => share / 200
  }

  Span {
    start: i32(start.units),
    end: i32(start.units + size.units),
    reach: i32(min(reach, max_microns)),
    fraction: i32(share % 200),
  }
}

fn Axis.put(edit self, index: Size, span: Span) {
  if index == @blocks.size * lanes { @blocks.push(Block {}) }

  edit block = @blocks[index / lanes]
  lane = index % lanes
  block.start[lane] = span.start
  block.end[lane] = span.end
  block.reach[lane] = span.reach
  block.fraction[lane] = span.fraction
}

// The gap along a straight line. It's negative for an overlap.
inline fn Block.straight_gap(self, lane: Lane64, probe: Span) -> i32 {
  max(@start[lane] - probe.end, probe.start - @end[lane])
}

// The gap around the pipe, where the probe also lies one lap behind and one lap ahead.
inline fn Block.wrapped_gap(self, lane: Lane64, probe: Span, lap: Microns) -> i32 {
  across_datum = min(@start[lane] - (probe.end - lap), (probe.start + lap) - @end[lane])
  min(@straight_gap(lane, probe), across_datum)
}

// Returns a bit for each lane whose gap from the probe is within the spacing.
inline fn Block.bridged(self, probe: Span, spacing: Spacing, gap: fn(Lane64) -> i32) -> u64 {
  fixed = i32(spacing.fixed.units)
  match spacing.of {
    :smaller => masks.bitmask_x64(lane => gap(lane) <= min(@reach[lane], probe.reach))
    :larger => masks.bitmask_x64(lane => gap(lane) <= max(@reach[lane], probe.reach))
    :mean => masks.bitmask_x64(lane => {
      carry = i32(@fraction[lane] + probe.fraction >= 200)
      gap(lane) <= max(@reach[lane] + probe.reach + carry, fixed)
    })
  }
}

pub fn FlawSet.new(spacings: Spacings, pipe: Pipe) -> FlawSet {
  FlawSet {
    pipe,
    spacings,
    around: Axis { spacing: spacings.around },
    through: Axis { spacing: spacings.through },
  }
}

fn FlawSet.put_lanes(edit self, index: Size, stored: Flaw) {
  @around.put(index, @around.span(stored.arc.start, stored.arc.length))
  @through.put(index, @through.span(stored.top, stored.height()))
}

pub fn FlawSet.push(edit self, added: Flaw) {
  require added.fits(@pipe)

  @put_lanes(@flaws.size, added)
  @flaws.push(added)
}

// Removes a flaw, and moves the last one into its place.
pub fn FlawSet.swap_remove(edit self, index: Size) {
  require index < @flaws.size

  @put_lanes(index, @flaws[@flaws.size - 1])
  _ = @flaws.swap_remove(index)
}

// Returns the index of the last flaw that interacts with `probe`.
pub simd fn FlawSet.find_interacting(self, probe: Flaw) -> Int? {
  require probe.fits(@pipe)

  around = @around.span(probe.arc.start, probe.arc.length)
  through = @through.span(probe.top, probe.height())
  lap = i32(@pipe.circumference.units)

  for index in reverse 0..@flaws.size.ceil_div(lanes) {
    along = @around.blocks[index]
    var found = along.bridged(around, @around.spacing, lane => along.wrapped_gap(lane, around, lap))

    // Nearly every block is far away around the pipe, and then its depths are never loaded.
    if found == 0 { continue }
    down = @through.blocks[index]
    found &= down.bridged(through, @through.spacing, lane => down.straight_gap(lane, through))

    // The last block's spare lanes hold zeros, or flaws that were removed.
    used = @flaws.size - index * lanes
    if used < lanes { found &= (u64(1) << used) - 1 }
    if found != 0 { return index * lanes + found.bit_width() - 1 }
  }

  none
}
