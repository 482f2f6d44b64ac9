// Reads an indications file a piece at a time, on every core.
import parallel
import ./flaw { Pipe }
import ./indications { Indications }
import ./quick_rows { Rows }
import ./reading { Found, Header, are_read, found_in }
import ./repeats
import ./sheet { Sheet }
import ./source { Source }

const pieces_at_once = 8

// Where the line that `at` is in stops.
fn line_end(lines: [u8], at: Size) -> Size {
  min(at + lines[at..].find_or_end('\n') + 1, lines.size)
}

// Whole lines, and the offset in the file after them.
data Lines { text: List<u8>, end: Size }

// A line that's cut off is left for next time. Returns none if there's no whole line.
fn lines_in(take text: List<u8>, offset: Size, file_size: Size) -> Lines? {
  claim if result is some(lines) {
    if offset + text.size < file_size {
      lines.text.is_prefix_of(text)
        and lines.text.last() == '\n'
        and lines.end == offset + lines.text.size
    } else {
      lines.text == reading.ended(text) and lines.end == file_size
    }
  }

  if offset + text.size < file_size {
    text.truncate((try text.find_last('\n')) + 1)
    return Lines { end: offset + text.size, text }
  }

  if text.last() == '\r' { return none }
  if text.last() != '\n' { text.push('\n') }
  Lines { text, end: file_size }
}

data Piece { rows: Rows = Rows(), is_read: Bool = true }

// Where a piece begins.
fn piece_start(lines: [u8], number: Size, piece_size: Size) -> Size {
  if number == 0 { 0 } else { line_end(lines, min(number * piece_size, lines.size)) }
}

spec fn found_by(pieces: [Piece]) -> Found {
  Found {
    measured: pieces.flat_map(piece => found_in(piece.rows.found).measured),
    missing: pieces.flat_map(piece => found_in(piece.rows.found).missing),
  }
}

proof fn one_more_piece(pieces: [Piece], count: Int) {
  require 0 <= count < pieces.size

  claim found_by(pieces[..=count])
    == found_by(pieces[..count]).plus(found_in(pieces[count].rows.found))
}

spec fn Piece.has_read(self, lines: [u8], from: Int, to: Int, header: Header, pipe: Pipe) -> Bool {
  0 <= from <= to <= lines.size
    and (not @is_read
      or reading.is_piece_read(lines[from..to], found_in(@rows.found), header, pipe))
}

// Returns false if some piece can't be read by itself.
fn read_pieces(
  edit pieces: List<Piece>,
  lines: [u8],
  piece_size: Size,
  header: Header,
  pipe: Pipe,
) -> Bool {
  require 0 < piece_size <= 1 << 20

  claim if result { are_read(lines, found_by(pieces), header, pipe) }

  pieces.truncate(lines.size.ceil_div(piece_size))
  while pieces.size * piece_size < lines.size { pieces.push(Piece {}) }
  starts = List.filled_by(pieces.size + 1, number => piece_start(lines, number, piece_size))
  pieces.parallel_each((number, edit piece) => {
    invariant every done in 0..number {
      pieces[done].has_read(lines, starts[done], starts[done + 1], header, pipe)
    }

    piece.is_read = piece.rows.read(lines[starts[number]..starts[number + 1]], header, pipe)
  })

  proof reading.no_lines_are_read(header, pipe)
  for number, piece in pieces {
    invariant starts[number] <= lines.size
      and are_read(lines[..starts[number]], found_by(pieces[..number]), header, pipe)

    if not piece.is_read { return false }
    proof {
      (own, found) = (lines[starts[number]..starts[number + 1]], found_in(piece.rows.found))
      reading.one_piece_is_read(own, found, header, pipe)
      reading.reading_more(
        lines[..starts[number]],
        found_by(pieces[..number]),
        own,
        found,
        header,
        pipe,
      )
      one_more_piece(pieces, number)
    }
  }

  true
}

fn gather(edit all: Indications, pieces: [Piece]) {
  claim found_in(all) == found_in(old all).plus(found_by(pieces))

  for done, piece in pieces {
    invariant found_in(all) == found_in(old all).plus(found_by(pieces[..done]))

    all.extend(piece.rows.found)
  }
}

// Says whether `text` is all of a file up to `end`, which is the end of a line.
spec fn is_start_of(contents: [u8], text: [u8], end: Int) -> Bool {
  text.last() == '\n'
    and if end < contents.size {
      0 <= end and text == contents[..end]
    } else {
      text == reading.ended(contents)
    }
}

// Returns what `plain_file.read` would, in any order, or none to leave the file to that. It
// does so for any file that's wrong, and for a few that aren't, such as one with a very long line.
pub fn read(edit file: Source, pipe: Pipe, piece_size: Size = 32_768) -> Sheet? {
  require 0 < piece_size <= 1 << 20

  // No row is lost or read twice, and no blank is taken for a number, if the file doesn't change.
  claim every contents: List<u8> {
    if succeeds and file.holds(contents) and result is some(found) {
      reading.is_file_read(contents, found.rows, pipe)
    }
  }

  (size, most) = (file.size, piece_size * pieces_at_once)
  var lines = try lines_in(try file.fetch(0, min(size, most)), 0, size)
  header = try Header.of(lines.text[..line_end(lines.text, 0)])
  lines.text.remove_range(0, header.line.size)

  // While the other cores read some lines, this one gathers the last ones and fetches the next.
  var all = Indications.with_room_for(size), finished = List<Piece>(), current = List<Piece>()
  spec var done: List<u8> = []
  proof reading.no_lines_are_read(header, pipe)
  while lines.end < size {
    invariant are_read(done, found_in(all).plus(found_by(finished)), header, pipe)
    invariant every contents: List<u8> {
      if file.holds(contents) {
        size == contents.size
          and is_start_of(contents, header.line.bytes + done + lines.text, lines.end)
      }
    }

    (next, is_read) = parallel.both_complete(
      () => {
        gather(edit all, finished)
        file.fetch(lines.end, min(size - lines.end, most))
      },
      () => read_pieces(edit current, lines.text, piece_size, header, pipe),
    )

    if not is_read { return none }
    proof reading.reading_more(done, found_in(all), lines.text, found_by(current), header, pipe)
    spec done = done + lines.text
    swap(edit finished, edit current)
    lines = try lines_in(try next, lines.end, size)
  }

  if not read_pieces(edit current, lines.text, piece_size, header, pipe) { return none }
  gather(edit all, finished)
  proof reading.reading_more(done, found_in(all), lines.text, found_by(current), header, pipe)
  gather(edit all, current)
  if repeats.may_repeat(all) { none } else { Sheet { headings: header.headings, rows: all } }
}
