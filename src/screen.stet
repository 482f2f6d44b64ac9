// Up to 1,024 flaws, laid out so that one more can be compared with all of them by SIMD.
//
// A lane is one byte. It holds the first or last cell of a 256 by 256 grid that a flaw and its
// reach touch. Flaws that share no cell can't interact, and the exact rule decides the few pairs
// that do.
import masks
import ./flaw { Packed, Pipe }
import ./interaction { Spacings }
import ./reach { Reach, Reaches }
import ./scale { Scale }

pub const lanes = 64
pub const max_blocks = 16
pub const max_flaws = lanes * max_blocks

pub type BlockNumber = Int where 0 <= it < max_blocks
pub type Slot = Int where 0 <= it < max_flaws

// Where a flaw's reach begins and ends around the pipe, in micrometres and without wrapping.
pub data Span { from: Int, to: Int }

pub inline fn span_around(given: Packed, around: Reach) -> Span {
  extra = around.of(given.length)
  Span { from: Int(given.start) - extra, to: Int(given.start) + Int(given.length) + extra }
}

pub inline fn Span.crosses_datum(self, pipe: Pipe) -> Bool {
  (@from < 0) | (@to >= pipe.circumference.units)
}

// The cells that a flaw reaches. If it `wraps`, they run from `first` on, and from 0 to `last`.
pub data Outline { first: u8, last: u8, top: u8, bottom: u8, wraps: Bool }

data Block {
  first: [u8; lanes] = [0; lanes],
  last: [u8; lanes] = [0; lanes],
  top: [u8; lanes] = [0; lanes],
  bottom: [u8; lanes] = [0; lanes],
}

pub type Screen {
  pipe: Pipe,
  spacings: Spacings,
  stored_reaches: Reaches,
  probing_reaches: Reaches,
  around: Scale,
  through: Scale,
  blocks: [Block; max_blocks] = [Block {}; max_blocks],
  pub readonly in_use: [u64; max_blocks] = [0; max_blocks],  // a bit for each slot
  block_count: Int where 0 <= it <= max_blocks = 0,          // No later block has been used.
}

// Returns an empty screen. It works for any flaws, but its grid is laid over these.
pub simd fn Screen.new(flaws: [Packed], spacings: Spacings, pipe: Pipe) -> Screen {
  require not flaws.is_empty()

  var left = flaws[0].start, right = left, top = flaws[0].top, bottom = top
  for given in flaws {
    (left, right) = (min(left, given.start), max(right, given.start))
    (top, bottom) = (min(top, given.top), max(bottom, given.top))
  }

  Screen {
    pipe,
    spacings,
    stored_reaches: Reaches.stored(spacings),
    probing_reaches: Reaches.probing(spacings),
    around: Scale(left, right),
    through: Scale(top, bottom),
  }
}

inline fn Screen.outline_with(self, given: Packed, reaches: Reaches) -> Outline {
  var along = span_around(given, reaches.around)
  wraps = along.crosses_datum(@pipe)
  if wraps {
    // One end comes back onto the pipe. If they pass each other, every cell is reached.
    if along.from < 0 {
      along.from += @pipe.circumference.units
    } else {
      along.to -= @pipe.circumference.units
    }
  }

  extra = reaches.through.of(given.bottom - given.top)
  Outline {
    first: @around.cell(along.from),
    last: @around.cell(along.to),
    top: @through.cell(Int(given.top) - extra),
    bottom: @through.cell(Int(given.bottom) + extra),
    wraps,
  }
}

pub inline fn Screen.outline(self, probe: Packed) -> Outline {
  @outline_with(probe, @probing_reaches)
}

// Fills a slot's lanes. It isn't compared with anything until it's shown.
pub inline fn Screen.put(edit self, slot: Slot, given: Packed) {
  cells = @outline_with(given, @stored_reaches)
  edit block = @blocks[slot / lanes]
  lane = slot % lanes

  // A flaw across the datum is taken to go all the way around, so that a lane never wraps.
  block.first[lane] = if cells.wraps { 0 } else { cells.first }
  block.last[lane] = if cells.wraps { 255 } else { cells.last }
  block.top[lane] = cells.top
  block.bottom[lane] = cells.bottom
}

// What was put in a slot.
pub inline fn Screen.stored(self, slot: Slot) -> Outline {
  (block, lane) = (slot / lanes, slot % lanes)
  Outline {
    first: @blocks[block].first[lane],
    last: @blocks[block].last[lane],
    top: @blocks[block].top[lane],
    bottom: @blocks[block].bottom[lane],
    wraps: false,
  }
}

pub inline fn Screen.show(edit self, slot: Slot) {
  @in_use[slot / lanes] |= u64(1) << (slot % lanes)
  @block_count = max(@block_count, slot / lanes + 1)
}

pub inline fn Screen.hide(edit self, slot: Slot) {
  @in_use[slot / lanes] &= ~(u64(1) << (slot % lanes))
}

// Returns a bit for each flaw in a block that shares a cell with the probe.
pub inline fn Screen.near(self, number: BlockNumber, probe: Outline) -> u64 {
  block = @blocks[number]
  begun = masks.bitmask_x64(lane => block.first[lane] <= probe.last)
  unfinished = masks.bitmask_x64(lane => block.last[lane] >= probe.first)
  beside = if probe.wraps { begun | unfinished } else { begun & unfinished }
  beside
    & masks.bitmask_x64(lane => block.top[lane] <= probe.bottom)
    & masks.bitmask_x64(lane => block.bottom[lane] >= probe.top)
    & @in_use[number]
}

// Returns a bit for each block that has such a flaw.
pub inline fn Screen.blocks_near(self, probe: Outline) -> u64 {
  var found: u64 = 0
  for number in reverse 0..@block_count { found = found +% found +% u64(@near(number, probe) != 0) }
  found
}

// Says whether a flaw that's shown interacts with `probe`, whose outline is `cells`. `flaws` has
// each slot's flaw.
pub inline fn Screen.has_interacting(self, flaws: [Packed], probe: Packed, cells: Outline) -> Bool {
  var blocks = @blocks_near(cells)
  while blocks != 0 {
    number = blocks.trailing_zeros()
    blocks = masks.clear_first_set_bit(blocks)
    var found = @near(number, cells)
    while found != 0 {
      other = flaws[number * lanes + found.trailing_zeros()]
      if @spacings.interact(probe.unpacked(), other.unpacked(), @pipe) { return true }
      found = masks.clear_first_set_bit(found)
    }
  }

  false
}
