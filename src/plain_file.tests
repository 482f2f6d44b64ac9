import sim
import ./samples { Indication, flaw_at, metre_pipe, rows_of }

const header = "id,position,length,depth,height\n"

fn rows(text: Str, pipe: Pipe) -> List<Indication> { rows_of(read(text, pipe).rows) }

fn measurement_of(row: Str) -> Measurement { rows("{header}{row}", metre_pipe)[0].measurement }

test "a row is a box that rises from its depth" {
  expect rows("{header}A,999.999,12.5,7,2\n", metre_pipe)
    == [Indication { id: "A", measurement: :complete(flaw_at(999.999, 12.5, 5, 7)) }]
  expect measurement_of("A,0,1000,20,20") == :complete(flaw_at(0, 1000, 0, 20))
}

test "with no height column, a flaw reaches the outer surface" {
  expect rows("id,position,length,depth\nA,10,5,3\n", metre_pipe)[0].measurement
    == :complete(flaw_at(10, 5, 0, 3))
}

test "a spreadsheet's file is read" {
  text = "\u{feff}Depth, Note ,ID,Length,Position\r\n 3 ,\"slag, faint\", A ,5,10\r\n,,,,\r\n\r\n"
  expect rows(text, metre_pipe)
    == [Indication { id: "A", measurement: :complete(flaw_at(10, 5, 0, 3)) }]
}

test "blank cells are missing measurements" {
  expect measurement_of("A,,5,7,2") == :missing([:position])
  expect measurement_of("A,10, ,7,2") == :missing([:length])
  expect measurement_of("A,10,5,,2") == :missing([:depth])
  expect measurement_of("A,10,5,7,") == :missing([:height])
  expect measurement_of("A,,,,") == :missing(Column.all)
}

test "a measurement that can't be true is refused" {
  (row, problem) = each(
    ("A,1000,5,7,2", "position 1000 is outside 0 to 999.999 mm"),
    ("A,-1,5,7,2", "position -1 is outside 0 to 999.999 mm"),
    ("A,10,0,7,2", "length 0 is outside 0.001 to 1000 mm"),
    ("A,,1001,7,2", "length 1001 is outside 0.001 to 1000 mm"),
    ("A,10,5,20.001,2", "depth 20.001 is outside 0.001 to 20 mm"),
    ("A,10,5,7,8", "height 8 is outside 0.001 to 7 mm"),
    ("A,10,n/a,7,2", `length "n/a" isn't a number of millimetres with at most 3 decimals`),
    ("A,10,5.0001,7,2", `length "5.0001" isn't a number of millimetres with at most 3 decimals`),
    (",10,5,7,2", "the id is blank"),
  )

  expect measurement_of(row) fails InvalidLine { line: 2, problem: found } and found == problem
}

test "a repeated id, a short row, a missing column and an empty file are refused" {
  expect rows("{header}A,1,1,1,1\nA,5,1,1,1\n", metre_pipe) fails InvalidLine {
    line: 3,
    problem: `the id "A" is also on line 2`,
  }

  expect rows("{header}A,1,1,1\n", metre_pipe) fails csv.ParseError { line: 2, .. }
  expect rows("id,position,length\n", metre_pipe) fails InvalidLine {
    line: 1,
    problem: "the header has no column called depth",
  }

  expect rows("", metre_pipe) fails InvalidLine { line: 1, .. }
}

test "whatever is put around a column's name, its cells are read or the file is refused" (
  before: Text,
  after: Text,
) {
  var names: List<Text> = ["id", "position", "length", "depth", "height"]
  at = each(0..5)
  names[at] = "{before}{each(names[at], names[at].upper_ascii())}{after}"
  var text = ""
  csv.add_exact_row(edit text, names, ',')

  body = "A,10,5,7,2\nB,20,5,7,\n"
  found = rows(text + body, metre_pipe) catch InvalidLine { line: 1, .. } { return }
  expect found == rows(header + body, metre_pipe)
}

test "other columns change nothing, whatever they're called and hold, apart from a line break" (
  extras: List<(u8, Text)>,
) {
  var table: List<List<Text>> = csv.rows("{header}A,10,5,7,2\nB,20,5,7,\n", ',')
  for (place, words) in extras {
    at = Int(place) % (table[0].size + 1)
    table[0].insert(at, sim.one_of(["", "note", " Note", "cap height", "({words})"]))
    for edit row in table[1..] { row.insert(at, words) }
  }

  var text = ""
  for row in table { csv.add_exact_row(edit text, row, ',') }
  if table.find_where(row => row.any(cell => cell.contains("\n"))) is some(first) {
    expect rows(text, metre_pipe) fails InvalidLine { line, .. } and line == first + 1
    return
  }

  expect rows(text, metre_pipe) == rows("{header}A,10,5,7,2\nB,20,5,7,\n", metre_pipe)
}

test "a column that's used can't be given twice, and a row can't be too long" {
  name = each("id", "position", "length", "depth", "height")
  expect rows(" {name.upper_ascii()},{header}", metre_pipe) fails InvalidLine { line: 1, problem }
    and problem == "the header has two columns called {name}"

  expect rows("{header}A,1,1,1,1,1\n", metre_pipe) fails csv.ParseError { line: 2, .. }
}

test "a line break in any cell is refused, on the line where the first such cell begins" {
  (text, line) = each(
    ("id,position,length,depth,height,\"long\nnote\"\n", 1),
    ("\n,\"\n\"\n{header}", 2),                 // a blank row above the header
    ("{header}A,1,1,1,1\n\n\" \n\",,,,\n", 4),  // and below it
    ("{header}\"A\nB\",1,1,1,1\nC,1,1,1,\"1\n\"", 2),
    ("{header}A,1,1,1,1\nB,1,1,1,\"1\n\"", 3),
    ("{header}A,1,\"\n\"\n", 2),                // The row is also too short.
    ("{header}A,1,1,1,\" \nB,1,1,1,\" \n", 2),  // A space follows the closing quote.
    ("{header}A,1,1,\"1\n\",\"1\n", 2),         // A later quote isn't closed.
  )

  expect rows(text.replace("\n", each("\n", "\r\n")), metre_pipe) fails InvalidLine {
    line: found,
    problem,
  }
    and found == line
    and problem.starts_with("a quoted cell runs past the end of its line")
}

test "a stray or unclosed quote is refused" {
  (cell, kind) = each(
    (`1"`, csv.ErrorKind.bare_quote),
    (`"1"0`, csv.ErrorKind.text_after_quote),
    (`"`, csv.ErrorKind.unclosed_quote),
  )

  expect rows("{header}\nA,1,1,1,{cell}\nB,9,1,1,1\n", metre_pipe) fails csv.ParseError {
    line: 3,
    kind: found,
  } and found == kind
}
