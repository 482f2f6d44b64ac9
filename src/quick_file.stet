// Reads an indications file a piece at a time, on every core.
import ./flaw { Pipe }
import ./indications { Indications }
import ./quick_rows { Header, Rows }
import ./repeats

const pieces_at_once = 16

// Where the line that `at` is in stops.
fn line_end(lines: [u8], at: Size) -> Size {
  min(at + lines[at..].find_or_end('\n') + 1, lines.size)
}

// Adds the indications in some whole lines, or returns false.
fn add_lines(
  edit all: Indications,
  edit pieces: List<(Rows, Bool)>,
  lines: [u8],
  piece_size: Size,
  header: Header,
  pipe: Pipe,
) -> Bool {
  edit used = pieces.first_items(lines.size.ceil_div(piece_size))
  used.parallel_each((number, edit piece) => {
    from = if number == 0 { 0 } else { line_end(lines, number * piece_size) }
    to = line_end(lines, min((number + 1) * piece_size, lines.size))
    piece.1 = piece.0.read(lines[from..to], header, pipe)
  })

  for (rows, is_read) in used {
    if not is_read { return false }
    all.extend(rows.found)
  }

  true
}

// Returns what `indications.read` would, in any order, or none to leave the file to that. It does
// so for any file that's wrong, and for a few that aren't, such as one with a very long line.
//
// `read_at` fills a buffer from an offset, and returns less than its size only at the file's end.
// `size` is only a guess.
pub fn read<E>(
  size: Size,
  pipe: Pipe,
  piece_size: Size = 32_768,
  read_at: fn(Int, edit [u8]) -> Int fails E,
) -> Indications? {
  require 0 < piece_size <= 1 << 20

  var buffer = List<u8>.filled(min(size + 1, piece_size * pieces_at_once), 0)
  var all = Indications {}, pieces = List.filled(pieces_at_once, (Rows(), true))
  var header: Header? = none, offset = 0, is_last = false
  while not is_last {
    var filled = read_at(offset, edit buffer)
    is_last = filled < buffer.size
    if is_last and filled > 0 and buffer[filled - 1] != '\n' {
      if buffer[filled - 1] == '\r' { return none }
      buffer[filled] = '\n'
      filled += 1
    }

    // A line that's cut off is read again next time.
    end = if filled == 0 { 0 } else { (try buffer[..filled].find_last('\n')) + 1 }
    start = if offset == 0 { line_end(buffer[..end], 0) } else { 0 }
    if offset == 0 { header = Header.of(buffer[..start]) }
    if not add_lines(edit all, edit pieces, buffer[start..end], piece_size, try header, pipe) {
      return none
    }

    if offset == 0 { all.reserve_for(size / end + 1) }
    offset += end
  }

  if repeats.may_repeat(all) { none } else { all }
}
