// Reads some whole lines of an indications file by SIMD. Whatever isn't an ordinary row with all
// its measurements is handed to the plain reader, so the rules for those are only written there.
import masks
import ./flaw { Packed, Pipe }
import ./indications { Columns, Indications, Measured }
import ./quick_number

// `line` is the file's first, with its ending.
pub data Header { line: Text, columns: Columns }

pub fn Header.of(line: [u8]) -> Header? {
  text = try line.utf8()
  Header { line: text, columns: indications.columns_of(text) catch _ { return none } }
}

// The lists are kept from one run of lines to the next, to save allocating them.
pub type Rows {
  pub found: Indications = Indications {},
  cell_ends: List<u32> = [],
  unusual: List<u8> = [],
}

pub fn Rows.new() -> Rows { Rows {} }

data Marks { separators: u64, line_feeds: u64, returns: u64, quotes: u64 }

inline fn marks_in(block: [u8]) -> Marks {
  require block.size == 64

  line_feeds = masks.bitmask_x64(at => block[at] == '\n')
  Marks {
    separators: line_feeds | masks.bitmask_x64(at => block[at] == ','),
    line_feeds,
    returns: masks.bitmask_x64(at => block[at] == '\r'),
    quotes: masks.bitmask_x64(at => block[at] == '"'),
  }
}

// Finds every comma and line feed, and returns the number of lines. Returns none if there's a quote
// or a stray carriage return, since then those may not be where the cells end.
inline fn find_cell_ends(lines: [u8], edit ends: List<u32>) -> Int? {
  var line_count = 0, unusual: u64 = 0, carried: u64 = 0, last_block = [u8(0); 64]
  last_block[..lines.size % 64].copy_from(lines.last_items(lines.size % 64))
  ends.clear()
  for at in 0..=lines.size by 64 {
    marks = marks_in(if at + 64 <= lines.size { lines[at..][..64] } else { last_block[..] })
    line_count += marks.line_feeds.count_ones()
    unusual |= marks.quotes | (((marks.returns <<% 1) | carried) & ~marks.line_feeds)
    carried = marks.returns >> 63

    // Adding a dozen at a time, and dropping the spare ones, saves a branch for each.
    size = ends.size + marks.separators.count_ones()
    var left = marks.separators
    while left != 0 {
      ends.grow_by(12, 0)
      edit dozen = ends.last_items(12)
      for k in 0..12 {
        dozen[k] = u32(at) +% u32(left.trailing_zeros())
        left &= left -% 1
      }
    }

    ends.truncate(size)
  }

  if unusual == 0 { line_count } else { none }
}

// One line's cells, which the last of `ends` is the line feed after.
data Row { text: [u8], start: Size, ends: [u32] }

inline fn Row.cell(self, column: Size) -> (Size, Size) {
  start = if column == 0 { @start } else { Int(@ends[column - 1]) + 1 }
  end = Int(@ends[column])
  (start, if end > start and @text[end - 1] == '\r' { end - 1 } else { end })
}

// In micrometres.
inline fn Row.number(self, column: Size) -> Int? {
  (start, end) = @cell(column)
  (try quick_number.read(@text, start, end)).units
}

inline fn Row.flaw(self, columns: Columns, pipe: Pipe) -> Packed? {
  start = try @number(columns.position)
  length = try @number(columns.length)
  depth = try @number(columns.depth)
  height = if columns.height is some(column) { try @number(column) } else { depth }
  lap = pipe.circumference.units
  if not (0 <= start < lap and 0 < length <= lap and 0 < height <= depth <= pipe.wall.units) {
    return none
  }

  Packed { start: i32(start), length: i32(length), top: i32(depth - height), bottom: i32(depth) }
}

// Returns false, and adds nothing, unless it's an ordinary row.
inline fn Row.add_to(self, edit found: Indications, columns: Columns, pipe: Pipe) -> Bool {
  measured = @flaw(columns, pipe) else return false
  var (start, end) = @cell(columns.id)
  while start < end and is_trimmed(@text[start]) { start += 1 }
  while start < end and is_trimmed(@text[end - 1]) { end -= 1 }
  if start == end { return false }
  found.measured.push(Measured {
    id: found.ids.add_first(end - start, of: @text[start..]),
    flaw: measured,
  })

  true
}

inline fn is_trimmed(byte: u8) -> Bool { byte <= ' ' and byte is ' ' | '\t' | '\u{c}' }

simd fn Rows.add_ordinary(edit self, lines: [u8], columns: Columns, pipe: Pipe) {
  line_count = find_cell_ends(lines, edit @cell_ends)
  count = columns.count
  var is_regular = line_count is some(total) and @cell_ends.size == total * count
  for at in count - 1..@cell_ends.size by count { is_regular &= lines[Int(@cell_ends[at])] == '\n' }
  if not is_regular { return @unusual.extend(lines) }

  var start = 0
  for first in 0..@cell_ends.size by count {
    row = Row { text: lines, start, ends: @cell_ends[first..][..count] }
    end = Int(row.ends[count - 1]) + 1
    if not row.add_to(edit @found, columns, pipe) { @unusual.extend(lines[start..end]) }
    start = end
  }
}

// Puts the lines' indications in `found`, in any order. Returns false if the lines can't be read by
// themselves. It doesn't look for repeated ids.
pub fn Rows.read(edit self, lines: [u8], header: Header, pipe: Pipe) -> Bool {
  require lines.size < 1 << 31, lines.is_empty() or lines.ends_with("\n")

  @found.clear()
  @unusual.clear()
  if lines.utf8() is none { return false }
  @add_ordinary(lines, header.columns, pipe)
  if @unusual.is_empty() { return true }

  @found.extend(indications.read(header.line + @unusual.utf8_lossy(), pipe) catch _ {
    return false
  })

  true
}
