// Reads some whole lines of an indications file by SIMD. Whatever isn't an ordinary row with all
// its measurements in range is handed to the plain reader, which decides what to make of it.
import cpu/simd512
import ./cell_starts
import ./flaw { Packed, Pipe }
import ./indications { Columns, Indications, Measured }
import ./quick_number { at_once }

// `line` is the file's first, with its ending.
pub data Header { line: Text, columns: Columns }

pub fn Header.of(line: [u8]) -> Header? {
  text = try line.utf8()
  Header { line: text, columns: indications.columns_of(text) catch _ { return none } }
}

// The lists are kept from one run of lines to the next, to save allocating them.
pub type Rows {
  pub found: Indications = Indications {},
  cell_starts: List<u32> = [],
  unusual: List<u8> = [],
}

pub fn Rows.new() -> Rows { Rows {} }

// Up to 64 lines, each with `width` cells. `starts` has one more, for the line after.
data Batch { text: [u8], starts: [u32], width: Size, count: Size }

inline fn Batch.cell(self, row: Int, column: Size) -> (Size, Size) {
  at = row * @width + column
  (start, end) = (Int(@starts[at]), Int(@starts[at + 1]) - 1)
  has_return = column == @width - 1 and @text[end - 1] == '\r'
  (start, end - Int(has_return))
}

simd fn Batch.numbers(self, column: Size) -> [i32; at_once] {
  simd512.enable()
  quick_number.read(@text, @count, row => @cell(row, column))
}

inline fn is_trimmed(byte: u8) -> Bool { byte <= ' ' and byte is ' ' | '\t' | '\u{c}' }

inline fn Batch.id(self, row: Int, column: Size) -> (Size, Size) {
  var (start, end) = @cell(row, column)
  while start < end and is_trimmed(@text[start]) { start += 1 }
  while start < end and is_trimmed(@text[end - 1]) { end -= 1 }
  (start, end)
}

inline fn Batch.add_to(
  self,
  edit found: Indications,
  edit unusual: List<u8>,
  columns: Columns,
  pipe: Pipe,
) {
  (lap, wall) = (i32(pipe.circumference.units), i32(pipe.wall.units))
  positions = @numbers(columns.position)
  lengths = @numbers(columns.length)
  depths = @numbers(columns.depth)
  heights = if columns.height is some(column) { @numbers(column) } else { depths }
  for row in 0..@count {
    (start, length, depth, height) = (positions[row], lengths[row], depths[row], heights[row])
    (id_start, id_end) = @id(row, columns.id)
    if id_start < id_end
        and 0 <= start < lap
        and 0 < length <= lap
        and 0 < height <= depth <= wall {
      id = found.ids.add_first(id_end - id_start, of: @text[id_start..])
      found.measured.push(Measured {
        id,
        flaw: Packed { start, length, top: depth - height, bottom: depth },
      })
    } else {
      unusual.extend(@text[Int(@starts[row * @width])..Int(@starts[(row + 1) * @width])])
    }
  }
}

simd fn Rows.add_ordinary(edit self, lines: [u8], columns: Columns, pipe: Pipe) {
  width = columns.count
  line_count = cell_starts.find(lines, edit @cell_starts) else return @unusual.extend(lines)
  var is_regular = @cell_starts.size == line_count * width + 1
  for at in width..@cell_starts.size by width {
    is_regular &= lines[Int(@cell_starts[at]) - 1] == '\n'
  }

  if not is_regular { return @unusual.extend(lines) }

  for first in 0..line_count by at_once {
    batch = Batch {
      text: lines,
      starts: @cell_starts[first * width..],
      width,
      count: min(line_count - first, at_once),
    }

    batch.add_to(edit @found, edit @unusual, columns, pipe)
  }
}

// Puts the lines' indications in `found`, in any order. Returns false if the lines can't be read by
// themselves. It doesn't look for repeated ids.
pub fn Rows.read(edit self, lines: [u8], header: Header, pipe: Pipe) -> Bool {
  require lines.size < 1 << 31, lines.is_empty() or lines.ends_with("\n")

  @found.clear()
  @unusual.clear()
  if lines.utf8() is none { return false }
  @add_ordinary(lines, header.columns, pipe)
  if @unusual.is_empty() { return true }

  @found.extend(indications.read(header.line + @unusual.utf8_lossy(), pipe) catch _ {
    return false
  })

  true
}
