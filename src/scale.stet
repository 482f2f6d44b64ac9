// Cuts a distance into at most 256 cells, so that a position fits in a byte.
import ./flaw { Microns }

// The first and last cells also stand for all that's beyond them.
pub type Scale { from: Int where -1 << 31 <= it <= 1 << 31, shift: Int where 0 <= it < 32 }

// Leaves a few cells spare at each end, so that what's far outside shares none with what's inside.
pub fn Scale.new(from: Microns, to: Microns) -> Scale {
  require from <= to

  margin = Int(to - from) / 64
  Scale { from: Int(from) - margin, shift: max((Int(to - from) + 2 * margin).bit_width() - 8, 0) }
}

pub inline fn Scale.cell(self, microns: Int) -> u8 {
  require -1 << 48 <= microns <= 1 << 48

  u8(min(max((microns - @from) >> @shift, 0), 255))
}

pub proof fn cells_keep_order(scale: Scale, low: Int, high: Int) {
  require -1 << 48 <= low <= 1 << 48, -1 << 48 <= high <= 1 << 48

  claim if low <= high { scale.cell(low) <= scale.cell(high) }
}
