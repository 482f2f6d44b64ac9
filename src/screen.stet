// Up to 1,024 flaws, laid out so that one more can be compared with all of them by SIMD.
//
// A lane is one byte. It holds the first or last cell of a 256 by 256 grid that a flaw and its
// reach touch. Flaws that share no cell can't interact, and the exact rule decides the few pairs
// that do.
import masks { Lane64 }
import ./flaw { Flaw, Microns, Packed, Pipe }
import ./interaction { Spacings }
import ./units { Mm }

pub const lanes = 64
pub const max_blocks = 16
pub const max_flaws = lanes * max_blocks

pub type BlockNumber = Int where 0 <= it < max_blocks
pub type Slot = Int where 0 <= it < max_flaws

type Position = Mm where -units.max_distance <= it <= units.max_distance * 2

// Cuts a distance into 256 cells. The first and last also stand for all that's beyond them.
pub type Scale { from: Position, to: Position, factor: Int where 0 <= it <= 1 << 40 }

pub fn Scale.new(from: Position, to: Position) -> Scale {
  require from <= to

  Scale { from, to, factor: (1 << 40) / ((to - from).units + 1) }
}

// Leaves a few cells spare at each end, so that what's beyond them shares none with what's inside.
fn Scale.with_margins(from: Microns, to: Microns) -> Scale {
  margin = (to - from) / 32
  Scale(Mm.units(from - margin), Mm.units(to + margin))
}

pub inline fn Scale.cell(self, position: Mm) -> u8 {
  offset = min(max(position, @from), @to) - @from
  u8((offset.units * @factor) >> 32)
}

// Where a flaw's reach begins and ends around the pipe, without wrapping.
pub data Reach { from: Mm, to: Mm }

pub inline fn reach_around(given: Flaw, spacings: Spacings) -> Reach {
  reach = spacings.around.reach(given.arc.length)
  Reach { from: given.arc.start - reach, to: given.arc.start + given.arc.length + reach }
}

pub inline fn Reach.crosses_datum(self, pipe: Pipe) -> Bool {
  @from < 0 or @to >= pipe.circumference
}

// The cells that a flaw reaches. If it `wraps`, they run from `first` on, and from 0 to `last`.
pub data Outline { first: u8, last: u8, top: u8, bottom: u8, wraps: Bool }

data Block {
  first: [u8; lanes] = [0; lanes],
  last: [u8; lanes] = [0; lanes],
  top: [u8; lanes] = [0; lanes],
  bottom: [u8; lanes] = [0; lanes],
}

pub type Screen {
  pipe: Pipe,
  spacings: Spacings,
  around: Scale,
  through: Scale,
  blocks: [Block; max_blocks] = [Block {}; max_blocks],
  pub readonly in_use: [u64; max_blocks] = [0; max_blocks],  // a bit for each slot
}

// Returns an empty screen. It works for any flaws, but its grid is laid over these.
pub simd fn Screen.new(flaws: [Packed], spacings: Spacings, pipe: Pipe) -> Screen {
  require not flaws.is_empty()

  var left = flaws[0].start, right = left, top = flaws[0].top, bottom = top
  for given in flaws {
    (left, right) = (min(left, given.start), max(right, given.start))
    (top, bottom) = (min(top, given.top), max(bottom, given.top))
  }

  around = Scale.with_margins(left, right)
  Screen { pipe, spacings, around, through: Scale.with_margins(top, bottom) }
}

pub inline fn Screen.outline(self, given: Flaw) -> Outline {
  var along = reach_around(given, @spacings)
  wraps = along.crosses_datum(@pipe)
  if wraps {
    // One end comes back onto the pipe. If they pass each other, every cell is reached.
    if along.from < 0 { along.from += @pipe.circumference } else { along.to -= @pipe.circumference }
  }

  reach = @spacings.through.reach(given.height())
  Outline {
    first: @around.cell(along.from),
    last: @around.cell(along.to),
    top: @through.cell(given.top - reach),
    bottom: @through.cell(given.bottom + reach),
    wraps,
  }
}

// Fills a slot's lanes. It isn't compared with anything until it's shown.
pub inline fn Screen.put(edit self, slot: Slot, cells: Outline) {
  edit block = @blocks[slot / lanes]
  lane = slot % lanes

  // A flaw across the datum is taken to go all the way around, so that a lane never wraps.
  block.first[lane] = if cells.wraps { 0 } else { cells.first }
  block.last[lane] = if cells.wraps { 255 } else { cells.last }
  block.top[lane] = cells.top
  block.bottom[lane] = cells.bottom
}

// What was put in a slot.
pub inline fn Screen.stored(self, slot: Slot) -> Outline {
  (block, lane) = (slot / lanes, slot % lanes)
  Outline {
    first: @blocks[block].first[lane],
    last: @blocks[block].last[lane],
    top: @blocks[block].top[lane],
    bottom: @blocks[block].bottom[lane],
    wraps: false,
  }
}

pub inline fn Screen.show(edit self, slot: Slot) {
  @in_use[slot / lanes] |= u64(1) << (slot % lanes)
}

pub inline fn Screen.hide(edit self, slot: Slot) {
  @in_use[slot / lanes] &= ~(u64(1) << (slot % lanes))
}

// Returns a bit for each flaw in a block that shares a cell with the probe.
pub inline fn Screen.near(self, number: BlockNumber, probe: Outline) -> u64 {
  block = @blocks[number]
  begun = masks.bitmask_x64(lane => block.first[lane] <= probe.last)
  unfinished = masks.bitmask_x64(lane => block.last[lane] >= probe.first)
  beside = @in_use[number] & if probe.wraps { begun | unfinished } else { begun & unfinished }

  // Nearly every block is far away around the pipe, and then its depths are never loaded.
  if beside == 0 { return 0 }
  beside
    & masks.bitmask_x64(lane => block.top[lane] <= probe.bottom)
    & masks.bitmask_x64(lane => block.bottom[lane] >= probe.top)
}

// Says whether a flaw that's shown interacts with `probe`, whose outline is `cells`. `flaws` has
// each slot's flaw, and may stop after the last one that's shown.
pub inline fn Screen.has_interacting(self, flaws: [Packed], probe: Packed, cells: Outline) -> Bool {
  for number in 0..flaws.size.ceil_div(lanes) {
    var found = @near(number, cells)
    while found != 0 {
      other = flaws[number * lanes + found.trailing_zeros()]
      if @spacings.interact(probe.unpacked(), other.unpacked(), @pipe) { return true }
      found = masks.clear_first_set_bit(found)
    }
  }

  false
}
