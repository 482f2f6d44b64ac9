// Reads an indications file a piece at a time, on every core.
import parallel
import ./flaw { Pipe }
import ./indications { Indications }
import ./quick_rows { Rows }
import ./reading { Header }
import ./repeats

const pieces_at_once = 8

// Where the line that `at` is in stops.
fn line_end(lines: [u8], at: Size) -> Size {
  min(at + lines[at..].find_or_end('\n') + 1, lines.size)
}

// Whole lines, and the offset in the file after them.
data Lines { text: List<u8>, end: Size }

// A line that's cut off is left for next time. Returns none if there's no whole line.
fn lines_in(take text: List<u8>, offset: Size, file_size: Size) -> Lines? {
  if offset + text.size < file_size {
    text.truncate((try text.find_last('\n')) + 1)
    return Lines { end: offset + text.size, text }
  }

  if text.last() == '\r' { return none }
  if text.last() != '\n' { text.push('\n') }
  Lines { text, end: file_size }
}

data Piece { rows: Rows = Rows(), is_read: Bool = true }

fn read_pieces(
  edit pieces: List<Piece>,
  lines: [u8],
  piece_size: Size,
  header: Header,
  pipe: Pipe,
) {
  pieces.truncate(lines.size.ceil_div(piece_size))
  while pieces.size * piece_size < lines.size { pieces.push(Piece {}) }
  pieces.parallel_each((number, edit piece) => {
    from = if number == 0 { 0 } else { line_end(lines, number * piece_size) }
    to = line_end(lines, min((number + 1) * piece_size, lines.size))
    piece.is_read = piece.rows.read(lines[from..to], header, pipe)
  })
}

// Returns what `indications.read` would, in any order, or none to leave the file to that. It does
// so for any file that's wrong, and for a few that aren't, such as one with a very long line.
//
// `read_exact` returns that many bytes from an offset, or none if the file has become shorter.
pub fn read<E>(
  size: Size,
  pipe: Pipe,
  piece_size: Size = 32_768,
  read_exact: nonblocking fn(Size, Size) -> List<u8>? fails E,
) -> Indications? {
  require 0 < piece_size <= 1 << 20

  most = piece_size * pieces_at_once
  var lines = try lines_in(try read_exact(0, min(size, most)), 0, size)
  header = try Header.of(lines.text[..line_end(lines.text, 0)])
  lines.text.remove_range(0, header.line.size)

  // While the other cores read some lines, this one gathers the last ones and fetches the next.
  var all = Indications.with_room_for(size), finished = List<Piece>(), current = List<Piece>()
  while lines.end < size {
    (next, _) = parallel.both_complete(
      () => {
        for piece in finished { all.extend(piece.rows.found) }
        read_exact(lines.end, min(size - lines.end, most))
      },
      () => read_pieces(edit current, lines.text, piece_size, header, pipe),
    )

    if not current.all(piece => piece.is_read) { return none }
    swap(edit finished, edit current)
    lines = try lines_in(try next, lines.end, size)
  }

  read_pieces(edit current, lines.text, piece_size, header, pipe)
  if not current.all(piece => piece.is_read) { return none }
  for piece in finished { all.extend(piece.rows.found) }
  for piece in current { all.extend(piece.rows.found) }
  if repeats.may_repeat(all) { none } else { all }
}
