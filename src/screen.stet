// Up to 1,024 flaws, laid out so that one more can be compared with all of them by SIMD.
//
// A lane is one byte. It holds the first or last cell of a 256 by 256 grid that a flaw and its
// reach touch. Flaws that share no cell can't interact, and the exact rule decides the few pairs
// that do.
import masks
import ./flaw { Packed, Pipe }
import ./grid { Grid, Outline }
import ./interaction { Spacings }

pub const lanes = 64
pub const max_blocks = 16
pub const max_flaws = lanes * max_blocks

pub type BlockNumber = Int where 0 <= it < max_blocks
pub type Slot = Int where 0 <= it < max_flaws

pub data Block {
  first: [u8; lanes] = [0; lanes],
  last: [u8; lanes] = [0; lanes],
  top: [u8; lanes] = [0; lanes],
  bottom: [u8; lanes] = [0; lanes],
}

pub type Screen {
  pub readonly grid: Grid,
  pub readonly blocks: [Block; max_blocks] = [Block {}; max_blocks],
  pub readonly in_use: [u64; max_blocks] = [0; max_blocks],  // a bit for each slot
  block_count: Int where 0 <= it <= max_blocks = 0,
}
  claim every number in @block_count..max_blocks { @in_use[number] == 0 }

// Returns an empty screen. It works for any flaws, but its grid is laid over these.
pub fn Screen.new(flaws: [Packed], spacings: Spacings, pipe: Pipe) -> Screen {
  require not flaws.is_empty()

  claim result.grid.is_for(spacings, pipe)
  claim every slot in 0..max_flaws { not result.shows(slot) }

  Screen { grid: Grid(flaws, spacings, pipe) }
}

pub spec fn Screen.shows(self, slot: Int) -> Bool {
  0 <= slot < max_flaws and has_bit(@in_use[slot / lanes], slot % lanes)
}

// Says whether a slot's lanes were filled for this flaw.
pub spec fn Screen.holds(self, slot: Int, given: Packed) -> Bool {
  0 <= slot < max_flaws and @grid.stores(given, @stored(slot))
}

// Says whether each slot that's shown was filled for the flaw at its index.
pub spec fn Screen.mirrors(self, flaws: [Packed]) -> Bool {
  every slot in 0..max_flaws {
    if @shows(slot) { slot < flaws.size and @holds(slot, flaws[slot]) }
  }
}

// Fills a slot's lanes. It isn't compared with anything until it's shown.
pub inline fn Screen.put(edit self, slot: Slot, given: Packed) {
  claim @holds(slot, given)
  claim every other in 0..max_flaws { other == slot or @stored(other) == (old self).stored(other) }

  cells = @grid.stored(given)
  edit block = @blocks[slot / lanes]
  lane = slot % lanes
  block.first[lane] = cells.first
  block.last[lane] = cells.last
  block.top[lane] = cells.top
  block.bottom[lane] = cells.bottom
}

// What was put in a slot.
pub inline fn Screen.stored(self, slot: Slot) -> Outline {
  (block, lane) = (slot / lanes, slot % lanes)
  Outline {
    first: @blocks[block].first[lane],
    last: @blocks[block].last[lane],
    top: @blocks[block].top[lane],
    bottom: @blocks[block].bottom[lane],
    wraps: false,
  }
}

pub inline fn Screen.show(edit self, slot: Slot) {
  claim every other in 0..max_flaws { @shows(other) == (other == slot or (old self).shows(other)) }

  @in_use[slot / lanes] |= u64(1) << (slot % lanes)
  @block_count = max(@block_count, slot / lanes + 1)
}

pub inline fn Screen.hide(edit self, slot: Slot) {
  claim every other in 0..max_flaws { @shows(other) == (other != slot and (old self).shows(other)) }

  @in_use[slot / lanes] &= ~(u64(1) << (slot % lanes))
}

pub spec fn Screen.is_near(self, slot: Int, probe: Outline) -> Bool {
  @shows(slot) and @stored(slot).meets(probe)
}

// Returns a bit for each flaw in a block that shares a cell with the probe.
pub inline fn Screen.near(self, number: BlockNumber, probe: Outline) -> u64 {
  claim every lane in 0..lanes {
    has_bit(result, lane) == @is_near(number * lanes + lane, probe)
  }

  block = @blocks[number]
  begun = masks.bitmask_x64(lane => block.first[lane] <= probe.last)
  unfinished = masks.bitmask_x64(lane => block.last[lane] >= probe.first)
  beside = if probe.wraps { begun | unfinished } else { begun & unfinished }
  beside
    & masks.bitmask_x64(lane => block.top[lane] <= probe.bottom)
    & masks.bitmask_x64(lane => block.bottom[lane] >= probe.top)
    & @in_use[number]
}

// Returns a bit for each block that has such a flaw.
pub inline fn Screen.blocks_near(self, probe: Outline) -> u64 {
  claim result < 1 << max_blocks
  claim every slot in 0..max_flaws {
    if @is_near(slot, probe) { has_bit(result, slot / lanes) }
  }

  var found: u64 = 0
  for number in reverse 0..@block_count {
    invariant found < 1 << (@block_count - number)
    invariant every later in number..@block_count {
      has_bit(found, later - number) == (@near(later, probe) != 0)
    }

    found = found +% found +% u64(@near(number, probe) != 0)
  }

  found
}

// Says whether a slot is shown, and its flaw interacts with `probe`.
pub spec fn Screen.joins(self, slot: Int, flaws: [Packed], probe: Packed) -> Bool {
  @shows(slot) and slot < flaws.size and @grid.joins(probe, flaws[slot])
}

// Says whether a flaw that's shown interacts with `probe`, whose outline is `cells`. `flaws` has
// each slot's flaw.
pub inline fn Screen.has_interacting(self, flaws: [Packed], probe: Packed, cells: Outline) -> Bool {
  // The answer is that of a plain check of every flaw.
  spec is_ready = @grid.finds_all(probe, cells) and @mirrors(flaws)
  claim if is_ready {
    result == any slot in 0..max_flaws { @joins(slot, flaws, probe) }
  }

  var blocks = @blocks_near(cells)
  while blocks != 0 {
    invariant every slot in 0..max_flaws {
      if is_ready and @joins(slot, flaws, probe) { has_bit(blocks, slot / lanes) }
    }

    number = masks.first_set_bit(blocks)
    blocks = masks.clear_first_set_bit(blocks)
    var found = @near(number, cells)
    while found != 0 {
      invariant every lane in 0..lanes {
        if has_bit(found, lane) { @shows(number * lanes + lane) }
      }

      invariant every slot in number * lanes..(number + 1) * lanes {
        if is_ready and @joins(slot, flaws, probe) { has_bit(found, slot - number * lanes) }
      }

      other = flaws[number * lanes + masks.first_set_bit(found)]
      if @grid.spacings.interact(probe.unpacked(), other.unpacked(), @grid.pipe) { return true }
      found = masks.clear_first_set_bit(found)
    }
  }

  false
}
