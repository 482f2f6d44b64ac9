// What it means for the quick reader to keep every row, and to take no blank for a number.
//
// It takes a file in pieces. Each line of a piece is either a full row, which gives one measured
// indication, or is left to the plain reader, and then all that the plain reader finds is kept.
import ./flaw { Packed, Pipe }
import ./indications { Column, Indications }
import ./plain_file
import ./quick_number { is_filled }
import ./sheet { Columns, Headings }

// `line` is the file's first, with its ending.
pub data Header { line: Text, headings: Headings, columns: Columns }

pub fn Header.of(line: [u8]) -> Header? {
  claim if result is some(header) { header.line.bytes == line }

  text = try line.utf8()
  (headings, columns) = plain_file.header_of(text) catch _ { return none }
  Header { line: text, headings, columns }
}

// What the plain reader makes of some lines, or none if it refuses them.
pub fn Header.read_plainly(self, lines: [u8], pipe: Pipe) -> Indications? {
  if lines.is_empty() { return Indications {} }
  part = plain_file.read(@line + lines.utf8_lossy(), pipe) catch _ { return none }
  part.rows
}

// Says whether this is a single line with no quotes, which has all its cells, and no blank
// measurement.
pub spec fn is_full_row(line: [u8], columns: Columns) -> Bool {
  opaque

  if line.last() != '\n' { return false }
  row = line[..line.size - 1]
  cells = row.parts(',')
  not row.has('\n')
    and not row.has('"')
    and cells.size == columns.count
    and is_filled(cells[columns.position])
    and is_filled(cells[columns.length])
    and is_filled(cells[columns.depth])
    and is_filled(cells[columns.height else columns.depth])
}

// A full row that's taken, or else some whole lines that are left to the plain reader.
pub spec data Part { text: List<u8>, is_taken: Bool }

pub spec data Split { parts: List<Part> }

pub spec fn Split.shares_out(self, lines: [u8], taken: Int, left: [u8], columns: Columns) -> Bool {
  @parts.flat_map(part => part.text) == lines
    and @parts.count(part => part.is_taken) == taken
    and @parts.filter(part => not part.is_taken).flat_map(part => part.text) == left
    and every part in @parts {
      if part.is_taken { is_full_row(part.text, columns) } else { part.text.last() == '\n' }
    }
}

// Says whether the lines are `taken` full rows, and `left`.
pub spec fn are_shared_out(lines: [u8], taken: Int, left: [u8], columns: Columns) -> Bool {
  opaque

  any split: Split { split.shares_out(lines, taken, left, columns) }
}

pub proof fn sharing_out_more(lines: [u8], taken: Int, left: [u8], more: [u8], columns: Columns) {
  require are_shared_out(lines, taken, left, columns)

  claim if is_full_row(more, columns) { are_shared_out(lines + more, taken + 1, left, columns) }
  claim if more.last() == '\n' { are_shared_out(lines + more, taken, left + more, columns) }

  prove every split: Split {
    if split.shares_out(lines, taken, left, columns) and is_full_row(more, columns) {
      are_shared_out(lines + more, taken + 1, left, columns)
    }
  } by {
    prove Split { parts: split.parts + [Part { text: more, is_taken: true }] }.shares_out(
      lines + more,
      taken + 1,
      left,
      columns,
    )
  }

  prove every split: Split {
    if split.shares_out(lines, taken, left, columns) and more.last() == '\n' {
      are_shared_out(lines + more, taken, left + more, columns)
    }
  } by {
    prove Split { parts: split.parts + [Part { text: more, is_taken: false }] }.shares_out(
      lines + more,
      taken,
      left + more,
      columns,
    )
  }
}

// Some indications, without their ids.
pub spec data Found { measured: List<Packed>, missing: List<List<Column>> }

pub spec fn found_in(all: Indications) -> Found {
  Found { measured: all.flaws(), missing: all.unmeasured.map(each => each.missing) }
}

pub spec fn Found.plus(self, more: Found) -> Found {
  Found { measured: @measured + more.measured, missing: @missing + more.missing }
}

pub spec fn nothing_found() -> Found { Found { measured: [], missing: [] } }

// Says whether a piece's lines gave one indication for each full row that was taken, and then all
// that the plain reader made of the rest.
pub spec fn is_piece_read(lines: [u8], found: Found, header: Header, pipe: Pipe) -> Bool {
  opaque

  any taken: Size, left: List<u8> {
    are_shared_out(lines, taken, left, header.columns)
      and header.read_plainly(left, pipe) is some(rest)
      and taken <= found.measured.size
      and found.measured[taken..] == found_in(rest).measured
      and found.missing == found_in(rest).missing
  }
}

pub spec data Piece { lines: List<u8>, found: Found }

pub spec data Pieces { all: List<Piece> }

pub spec fn Pieces.make_up(self, lines: [u8], found: Found, header: Header, pipe: Pipe) -> Bool {
  @all.flat_map(piece => piece.lines) == lines
    and @all.flat_map(piece => piece.found.measured) == found.measured
    and @all.flat_map(piece => piece.found.missing) == found.missing
    and every piece in @all { is_piece_read(piece.lines, piece.found, header, pipe) }
}

// Says whether the lines were cut into pieces, and `found` has what each one gave, just once.
pub spec fn are_read(lines: [u8], found: Found, header: Header, pipe: Pipe) -> Bool {
  opaque

  any pieces: Pieces { pieces.make_up(lines, found, header, pipe) }
}

pub proof fn no_lines_are_read(header: Header, pipe: Pipe) {
  claim are_read([], nothing_found(), header, pipe)

  prove Pieces { all: [] }.make_up([], nothing_found(), header, pipe)
}

pub proof fn one_piece_is_read(lines: [u8], found: Found, header: Header, pipe: Pipe) {
  require is_piece_read(lines, found, header, pipe)

  claim are_read(lines, found, header, pipe)

  prove Pieces { all: [Piece { lines, found }] }.make_up(lines, found, header, pipe)
}

pub proof fn reading_more(
  lines: [u8],
  found: Found,
  more_lines: [u8],
  more: Found,
  header: Header,
  pipe: Pipe,
) {
  require are_read(lines, found, header, pipe), are_read(more_lines, more, header, pipe)

  claim are_read(lines + more_lines, found.plus(more), header, pipe)

  prove every a: Pieces, b: Pieces {
    if a.make_up(lines, found, header, pipe) and b.make_up(more_lines, more, header, pipe) {
      are_read(lines + more_lines, found.plus(more), header, pipe)
    }
  } by {
    prove Pieces { all: a.all + b.all }.make_up(lines + more_lines, found.plus(more), header, pipe)
  }
}

// The last line needn't have an ending.
pub spec fn ended(contents: [u8]) -> [u8] {
  if contents.last() == '\n' { contents } else { contents + ['\n'] }
}

// Says whether `all` was read from the whole of a file: its first line, and then all the others.
pub spec fn is_file_read(contents: [u8], all: Indications, pipe: Pipe) -> Bool {
  text = ended(contents)
  any header: Header {
    header.line.bytes.is_prefix_of(text)
      and header.line.bytes.find('\n') == header.line.size - 1
      and Header.of(header.line.bytes) == header
      and are_read(text[header.line.size..], found_in(all), header, pipe)
  }
}
