// Reads the inspector's CSV file. This is the plain reader, which has every rule about a row, and
// its message. The quick reader, in quick_file.stet, leaves to it whatever is unusual.
import csv
import ./arc { Arc }
import ./flaw { Flaw, Pipe }
import ./indications { Column, Indications, Measurement }
import ./sheet { Columns, Headings, InvalidLine, Sheet }
import ./units { Distance, Extent, Mm }

// A row's measurements as they were written. `height` is none if the file has no such column.
data Cells { line: Size, position: Str, length: Str, depth: Str, height: Str? }

// Returns none for a blank cell.
fn Cells.number(self, column: Column, cell: Str, least: Distance, most: Distance) -> Distance? {
  claim if succeeds { (result is none) == cell.is_empty() }
  claim if succeeds and result is some(value) { least <= value <= most }

  if cell.is_empty() { return none }
  value = Mm.read(cell) else fail InvalidLine {
    line: @line,
    problem: "{column.name} \"{cell}\" isn't a number of millimetres with at most 3 decimals",
  }

  if least <= value <= most { return value }
  range = "{units.shown(least)} to {units.shown(most)} mm"
  fail InvalidLine { line: @line, problem: "{column.name} {cell} is outside {range}" }
}

fn Cells.measurement(self, pipe: Pipe) -> Measurement {
  // A blank cell is never taken for a number, and what's complete lies in the pipe's wall.
  claim if succeeds {
    (result is :missing(_)) == (@position == "" or @length == "" or @depth == "" or @height == "")
  }

  claim if succeeds and result is :complete(measured) { measured.fits(pipe) }

  position = @number(:position, @position, 0, pipe.circumference - 0.001)
  length = @number(:length, @length, 0.001, pipe.circumference)
  depth = @number(:depth, @depth, 0.001, pipe.wall)

  // With no height, the safe reading is that the flaw rises all the way to the outer surface.
  height = if @height is some(cell) {
    @number(:height, cell, 0.001, depth else pipe.wall)
  } else {
    depth
  }

  if (position, length, depth, height) is (some(start), some(along), some(bottom), some(rise)) {
    return :complete(Flaw { arc: Arc { start, length: along }, top: bottom - rise, bottom })
  }

  var blank = List<Column>()
  if position is none { blank.push(:position) }
  if length is none { blank.push(:length) }
  if depth is none { blank.push(:depth) }
  if @height == "" { blank.push(:height) }
  :missing(blank)
}

// Spreadsheets leave rows of bare commas, and editors leave lines of spaces.
fn is_blank(row: [Text]) -> Bool { row.all(cell => cell.is_blank()) }

// Says whether no cell of some CSV has a line break.
spec fn has_one_line_rows(text: [u8]) -> Bool {
  csv.table_of(text, ',').all(row => row.all(cell => not cell.has('\n')))
}

spec fn is_nonblank_row(row: [List<u8>]) -> Bool {
  row.any(cell => not utf8_chars(cell).all(char => is_blank_char(char)))
}

// How many rows of some CSV aren't blank.
spec fn nonblank_rows(text: [u8]) -> Int {
  csv.table_of(text, ',').count(row => is_nonblank_row(row))
}

// Says whether it reads rows as `csv.table_of(_, ',')` gives them.
spec fn is_plain(reader: csv.Reader) -> Bool {
  reader.separator_byte() == ',' and not reader.is_exact()
}

fn broken_cell_on(line: Size) -> InvalidLine {
  InvalidLine {
    line,
    problem: "a quoted cell runs past the end of its line (remove any ditto mark or line break)",
  }
}

// CSV lets a quoted cell run over several lines, but then two ditto marks would hide the rows
// between them. A row's first such cell always begins on the row's first line.
fn next_row(edit reader: csv.Reader) -> Bool {
  proved require is_plain(reader)

  spec before = (old reader).remaining()
  claim is_plain(reader)
  claim if succeeds {
    has_one_line_rows(before) == has_one_line_rows(reader.remaining())
  }

  claim if succeeds {
    nonblank_rows(before)
      == Int(result and not is_blank(reader.row)) + nonblank_rows(reader.remaining())
  }

  claim if succeeds and not result { has_one_line_rows(before) and nonblank_rows(before) == 0 }

  is_row = reader.next() catch e {
    // Only such a cell can have led to a later line, so it's the first thing that's wrong.
    if e.line > reader.line { fail broken_cell_on(reader.line) }
    fail e
  }

  // Most cells are too short for `has` to be as quick as a plain loop.
  if is_row and reader.row.any(cell => cell.bytes.any(byte => byte == '\n')) {
    fail broken_cell_on(reader.line)
  }

  is_row
}

// csv.named_reader won't do. It refuses a repeated name even among the columns that are ignored,
// and a blank row of another width.
fn read_header(edit reader: csv.Reader) -> (Headings, Columns) {
  proved require is_plain(reader)

  spec before = (old reader).remaining()
  claim is_plain(reader)
  claim if succeeds {
    has_one_line_rows(before) == has_one_line_rows(reader.remaining())
  }

  claim if succeeds {
    nonblank_rows(before) == 1 + nonblank_rows(reader.remaining())
  }

  // It passes over no row that lacks a measurement.
  claim if succeeds {
    every csv.Reader.next(moved) returned _ { not is_incomplete(moved.row, result.1) }
  }

  loop {
    invariant is_plain(reader)
      and has_one_line_rows(before) == has_one_line_rows(reader.remaining())
      and nonblank_rows(before) == nonblank_rows(reader.remaining())
    invariant every csv.Reader.next(moved) returned _ { moved.row.all(cell => cell.is_blank()) }

    if not next_row(edit reader) {
      fail InvalidLine { line: 1, problem: "the file has no header" }
    }

    if not is_blank(reader.row) { break }
  }

  headings = Headings {
    line: reader.line,
    names: reader.row.map(name => name.trim().lower_ascii()),
  }

  (headings, headings.columns())
}

pub fn header_of(line: Str) -> (Headings, Columns) {
  var reader = csv.reader(line, ',')
  read_header(edit reader)
}

// Says whether a row isn't wholly blank, but lacks a measurement.
spec fn is_incomplete(row: [Text], columns: Columns) -> Bool {
  not row.all(cell => cell.is_blank())
    and any column in [
      columns.position,
      columns.length,
      columns.depth,
      columns.height else columns.depth,
    ] {
      column < row.size and row[column].trim() == ""
    }
}

// Reads a header and the rows below it, which may be only some of a file's. The rules about a whole
// file are left to `Sheet.into_indications`.
pub fn read(text: Str, pipe: Pipe) -> Sheet {
  // If the csv library gives a row with a blank measurement, the weld has an unmeasured indication.
  claim if succeeds and result.rows.unmeasured.is_empty() {
    any read_header(_) returned found {
      every csv.Reader.next(moved) returned is_row {
        not (is_row and is_incomplete(moved.row, found.1))
      }
    }
  }

  // Each row is one line, and there are as many indications as rows, less the header and blank
  // ones.
  spec body = csv.without_bom(text, true)
  claim if succeeds { has_one_line_rows(body) }
  claim if succeeds {
    result.rows.measured.size + result.rows.unmeasured.size == nonblank_rows(body) - 1
  }

  // It doesn't stop before the last row.
  claim if succeeds { last csv.Reader.next(_) returned false }

  var reader = csv.reader(text, ',')
  (headings, columns) = read_header(edit reader)

  var indications = Indications {}
  var line_of = Map<Text, Size>()
  while next_row(edit reader) {
    invariant is_plain(reader)
      and has_one_line_rows(body) == has_one_line_rows(reader.remaining())
      and nonblank_rows(body) - 1
        == indications.measured.size
          + indications.unmeasured.size
          + nonblank_rows(reader.remaining())
    invariant if indications.unmeasured.is_empty() {
      every csv.Reader.next(moved) returned is_row {
        not (is_row and is_incomplete(moved.row, columns))
      }
    }

    (row, line) = (reader.row, reader.line)
    if is_blank(row) { continue }
    if row.size != columns.count { fail csv.ParseError { line, kind: :wrong_cell_count } }

    id = row[columns.id].trim()
    if id.is_empty() { fail InvalidLine { line, problem: "the id is blank" } }
    if line_of.get(id) is some(earlier) {
      fail InvalidLine { line, problem: "the id \"{id}\" is also on line {earlier}" }
    }

    line_of[id] = line
    cells = Cells {
      line,
      position: row[columns.position].trim(),
      length: row[columns.length].trim(),
      depth: row[columns.depth].trim(),
      height: columns.height.map(at => row[at].trim()),
    }

    indications.add(id, cells.measurement(pipe))
  }

  Sheet { headings, rows: indications }
}
