// Reads a size from a cell, eight bytes at once.
import hint
import ./units { Mm }

const each_byte: u64 = 0x0101_0101_0101_0101
const microns_per_unit: [Int; 4] = [1000, 100, 10, 1]

// The first digit is in the lowest byte.
inline fn eight_digits(digits: u64) -> Int {
  pairs = (digits *% 10 +% (digits >> 8)) & 0x00ff_00ff_00ff_00ff
  fours = (pairs *% 100 +% (pairs >> 16)) & 0x0000_ffff_0000_ffff
  Int((fours *% 10_000 +% (fours >> 32)) & 0xffff_ffff)
}

fn read_slowly(cell: [u8]) -> Mm? {
  hint.no_inline()
  Mm.read(try cell.trim().utf8())
}

// The same as `Mm.read` of the trimmed cell that runs from `start` to `end`.
pub inline fn read(text: [u8], start: Size, end: Size) -> Mm? {
  require start <= end <= text.size

  size = end - start
  if not 1 <= size <= 8 or start + 8 > text.size { return read_slowly(text[start..end]) }

  // Each digit becomes its value, and the cell moves up to leave zeros before it.
  cell = (text.load_le64(start) ^ (each_byte * '0')) <<% (64 - 8 * size)
  others = ((cell +% each_byte * 0x76) | cell) & (each_byte * 0x80)
  if others == 0 { return Mm.units(eight_digits(cell) * 1000) }

  // There's a 1 in each byte that isn't a digit, and that has to be just the point.
  marks = others >> 7
  places = marks.leading_zeros() / 8
  is_point = marks & (marks - 1) == 0 and cell & (marks *% 0xff) == marks *% u64('.' ^ '0')
  if not is_point or places > 3 or size == 1 { return read_slowly(text[start..end]) }

  before = cell & (marks - 1)
  after = cell & ~((marks <<% 8) -% 1)
  Mm.units(eight_digits((before <<% 8) | after) * microns_per_unit[places])
}
