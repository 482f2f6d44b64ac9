// Reads some whole lines of an indications file by SIMD. Whatever isn't an ordinary row with all
// its measurements in range is handed to the plain reader, which decides what to make of it.
import cpu/simd512
import ./cell_starts { is_line }
import ./flaw { Packed, Pipe }
import ./indications { Indications, Measured }
import ./quick_number { at_once, is_filled_at, unread }
import ./reading { Header, are_shared_out, is_full_row }
import ./sheet { Columns }

// The lists are kept from one run of lines to the next, to save allocating them.
pub type Rows {
  pub found: Indications = Indications {},
  cell_starts: List<u32> = [],
  unusual: List<u8> = [],
}

pub fn Rows.new() -> Rows { Rows {} }

// Up to 64 lines, each with `width` cells. `starts` has one more, for the line after.
data Batch { text: [u8], starts: [u32], width: Size, count: Size }

inline fn Batch.cell(self, row: Int, column: Size) -> (Size, Size) {
  at = row * @width + column
  (start, end) = (Int(@starts[at]), Int(@starts[at + 1]) - 1)
  has_return = column == @width - 1 and @text[end - 1] == '\r'
  (start, end - Int(has_return))
}

spec fn Batch.is_filled(self, row: Int, column: Int) -> Bool {
  at = row * @width + column
  0 <= at < @starts.size - 1
    and @starts[at + 1] > 0
    and is_filled_at(@text, (Size(@starts[at]), Size(@starts[at + 1] - 1)))
}

spec fn Batch.is_line(self, row: Int) -> Bool {
  0 <= row * @width
    and (row + 1) * @width < @starts.size
    and is_line(@starts[row * @width..=(row + 1) * @width], @text)
}

// Where a row begins, or the last one ends.
spec fn Batch.start_of(self, row: Int) -> Int {
  min(Int(@starts.get(row * @width) else 0), @text.size)
}

simd fn Batch.numbers(self, column: Size) -> [i32; at_once] {
  proved require column < @width, every row in 0..@count { @is_line(row) }

  claim @count <= at_once
    and every row in 0..@count { result[row] == unread or @is_filled(row, column) }

  simd512.enable()

  quick_number.read(@text, @count, row => @cell(row, column))
}

proof fn a_row_is_whole(batch: Batch, row: Int, columns: Columns) {
  require batch.is_line(row), batch.width == columns.count, not batch.text.has('"')

  spec from = batch.start_of(row)
  spec to = batch.start_of(row + 1)
  claim from < to
    and batch.text[to - 1] == '\n'
    and from == batch.starts[row * batch.width]
    and to == batch.starts[(row + 1) * batch.width]
  claim if batch.is_filled(row, columns.position)
      and batch.is_filled(row, columns.length)
      and batch.is_filled(row, columns.depth)
      and batch.is_filled(row, columns.height else columns.depth) {
    is_full_row(batch.text[from..to], columns)
  }

  cell_starts.cells_lie_between_starts(
    batch.starts[row * batch.width..=(row + 1) * batch.width],
    batch.text,
    batch.width,
  )
}

inline fn is_trimmed(byte: u8) -> Bool { byte <= ' ' and byte is ' ' | '\t' | '\u{c}' }

inline fn Batch.id(self, row: Int, column: Size) -> (Size, Size) {
  var (start, end) = @cell(row, column)
  while start < end and is_trimmed(@text[start]) { start += 1 }
  while start < end and is_trimmed(@text[end - 1]) { end -= 1 }
  (start, end)
}

inline fn Batch.add_to(
  self,
  edit found: Indications,
  edit unusual: List<u8>,
  columns: Columns,
  pipe: Pipe,
) {
  proved require @width == columns.count,
    not @text.has('"'),
    every row in 0..@count { @is_line(row) }
  proved require are_shared_out(@text[..@start_of(0)], found.measured.size, unusual, columns)

  claim are_shared_out(@text[..@start_of(@count)], found.measured.size, unusual, columns)
  claim found.unmeasured == old found.unmeasured

  (lap, wall) = (i32(pipe.circumference.units), i32(pipe.wall.units))
  positions = @numbers(columns.position)
  lengths = @numbers(columns.length)
  depths = @numbers(columns.depth)
  heights = if columns.height is some(column) { @numbers(column) } else { depths }
  for row in 0..@count {
    // Each row so far has been taken, or added to `unusual`.
    invariant are_shared_out(@text[..@start_of(row)], found.measured.size, unusual, columns)

    proof a_row_is_whole(self, row, columns)
    spec line = @text[@start_of(row)..@start_of(row + 1)]
    proof reading.sharing_out_more(
      @text[..@start_of(row)],
      found.measured.size,
      unusual,
      line,
      columns,
    )

    (start, length, depth, height) = (positions[row], lengths[row], depths[row], heights[row])
    (id_start, id_end) = @id(row, columns.id)
    if id_start < id_end
        and 0 <= start < lap
        and 0 < length <= lap
        and 0 < height <= depth <= wall {
      id = found.ids.add_first(id_end - id_start, of: @text[id_start..])
      found.measured.push(Measured {
        id,
        flaw: Packed { start, length, top: depth - height, bottom: depth },
      })
    } else {
      unusual.extend(@text[Int(@starts[row * @width])..Int(@starts[(row + 1) * @width])])
    }
  }
}

// Says whether every `width`th cell ends a line, and there are as many of those as `line_count`.
inline fn is_regular(lines: [u8], starts: [u32], width: Size, line_count: Int) -> Bool {
  claim if result and width > 0 { cell_starts.are_regular(starts, lines, width, line_count) }

  if starts.size != line_count * width + 1 { return false }
  var ends_lines = true
  for row in 1..line_count + 1 { ends_lines &= lines[Int(starts[row * width]) - 1] == '\n' }
  ends_lines
}

simd fn Rows.add_ordinary(edit self, lines: [u8], columns: Columns, pipe: Pipe) {
  proved require @found.measured.is_empty(),
    @unusual.is_empty(),
    lines.is_empty() or lines.last() == '\n'

  claim are_shared_out(lines, @found.measured.size, @unusual, columns)
  claim @found.unmeasured == old @found.unmeasured

  proof reading.sharing_out_more([], 0, [], lines, columns)

  width = columns.count
  line_count = cell_starts.find(lines, edit @cell_starts) else return @unusual.extend(lines)
  if not is_regular(lines, @cell_starts, width, line_count) { return @unusual.extend(lines) }

  for number in 0..line_count.ceil_div(at_once) {
    spec done = min(number * at_once, line_count)

    invariant done * width < @cell_starts.size and @cell_starts[done * width] <= lines.size
    invariant are_shared_out(
      lines[..@cell_starts[done * width]],
      @found.measured.size,
      @unusual,
      columns,
    )

    first = number * at_once
    batch = Batch {
      text: lines,
      starts: @cell_starts[first * width..],
      width,
      count: min(line_count - first, at_once),
    }

    prove every row in 0..batch.count { batch.is_line(row) } by {
      cell_starts.a_row_is_a_line(@cell_starts, lines, width, first + row)
    }

    batch.add_to(edit @found, edit @unusual, columns, pipe)
  }
}

// Puts the lines' indications in `found`, in any order. Returns false if the lines can't be read by
// themselves. It doesn't look for repeated ids.
pub fn Rows.read(edit self, lines: [u8], header: Header, pipe: Pipe) -> Bool {
  require lines.size < 1 << 31, lines.is_empty() or lines.ends_with("\n")

  claim if result {
    reading.is_piece_read(lines, reading.found_in(@found), header, pipe)
  }

  @found.clear()
  @unusual.clear()
  if lines.utf8() is none { return false }
  @add_ordinary(lines, header.columns, pipe)
  rest = header.read_plainly(@unusual, pipe) else return false
  @found.extend(rest)
  true
}
