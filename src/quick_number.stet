// Reads the sizes in up to 64 cells by SIMD, with each cell's bytes in one lane.
import masks
import ./units { Distance, Mm }

pub const at_once = 64

// In place of what isn't a distance.
pub const unread: i32 = -1

const each_byte: u64 = 0x0101_0101_0101_0101

// These are the bytes that `trim` takes off.
pub spec fn is_space(byte: u8) -> Bool { byte is ' ' | '\t' | '\n' | '\r' | '\u{c}' }

pub spec fn is_filled(cell: [u8]) -> Bool {
  any byte in cell { not is_space(byte) }
}

// The first digit is in the lowest byte.
inline fn eight_digits(digits: u64) -> u64 {
  pairs = (digits *% 10 +% (digits >> 8)) & 0x00ff_00ff_00ff_00ff
  fours = (pairs *% 100 +% (pairs >> 16)) & 0x0000_ffff_0000_ffff
  (fours & 0xffff) * 10_000 + (fours >> 32)
}

// Reads the usual spelling, which is digits with up to three more after a point, from the first
// `size` bytes.
inline fn read_word(word: u64, size: u64) -> i32 {
  claim result == unread or (size > 0 and not is_space(u8.wrap(word))) by bits

  // Each digit becomes its value, and the cell moves up to leave zeros before it.
  cell = (word ^ (each_byte * '0')) <<% Int((64 -% 8 *% size) & 63)

  // There's a 1 in each byte that isn't a digit, and that has to be just the point.
  point = (((cell +% each_byte * 0x76) | cell) >> 7) & each_byte
  scale: u64 = if point == 0 {
    1000
  } else if point == 1 << 48 {
    100
  } else if point == 1 << 40 {
    10
  } else {
    1
  }

  is_placed = (scale != 1) | (point == 1 << 32)
  is_point = (cell ^ (each_byte * ('.' ^ '0'))) & ((point <<% 8) -% point) == 0

  closed_up = ((cell & (point -% 1)) <<% 8) | (cell & ~((point <<% 8) -% 1))
  microns = (eight_digits(if point == 0 { cell } else { closed_up }) & 0xffff_ffff) * scale
  is_read = (size -% 1 < 8) & is_placed & is_point & (microns <= u64(units.max_distance.units))
  if is_read { i32.wrap(microns) } else { unread }
}

fn read_slowly(cell: [u8]) -> i32 {
  claim result == unread or is_filled(cell)

  value = Mm.read(cell.trim().utf8() else return unread) else return unread
  if Distance.of(value) is some(distance) { i32(distance.units) } else { unread }
}

pub spec fn is_filled_at(text: [u8], bounds: (Size, Size)) -> Bool {
  any at in bounds.0..min(bounds.1, text.size) { not is_space(text[at]) }
}

// Returns `Mm.read` of each trimmed cell, in micrometres. `bounds` gives a cell's start and end.
pub inline fn read(text: [u8], count: Int, bounds: fn(Int) -> (Size, Size)) -> [i32; at_once] {
  require 0 <= count <= at_once

  // A blank cell is never taken for a number.
  claim every lane in 0..count { result[lane] == unread or is_filled_at(text, bounds(lane)) }

  var words = [u64(0); at_once], sizes = [u64(0); at_once]
  for lane in 0..count {
    invariant every done in 0..at_once {
      sizes[done] == 0
        or (done < lane and (is_space(u8.wrap(words[done])) or is_filled_at(text, bounds(done))))
    }

    (start, end) = bounds(lane)
    if start + 8 <= text.size {
      (words[lane], sizes[lane]) = (text.load_le64(start), u64(end - start))
    }
  }

  var microns = [unread; at_once]
  for lane in 0..at_once { microns[lane] = read_word(words[lane], sizes[lane]) }

  var unusual = masks.bitmask_x64(lane => microns[lane] == unread)
  while unusual != 0 and unusual.trailing_zeros() < count {
    invariant every lane in 0..count { microns[lane] == unread or is_filled_at(text, bounds(lane)) }

    (start, end) = bounds(unusual.trailing_zeros())
    microns[unusual.trailing_zeros()] = read_slowly(text[start..end])
    unusual = masks.clear_first_set_bit(unusual)
  }

  microns
}
