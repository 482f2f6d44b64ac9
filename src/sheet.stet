// What either reader finds in an indications file, and the rules about the file's header.
import ./indications { Indications }

pub data InvalidLine { line: Size, problem: Text }

// A header's names, trimmed and in lower case.
pub data Headings { line: Size, names: List<Text> }

fn Headings.find(self, name: Str) -> Int? {
  at = try @names.find_where(each => each == name)
  if @names[at + 1..].any(each => each == name) {
    fail InvalidLine { line: @line, problem: "the header has two columns called {name}" }
  }

  at
}

fn Headings.required(self, name: Str) -> Int {
  @find(name)
    else fail InvalidLine { line: @line, problem: "the header has no column called {name}" }
}

// This column is optional, so a heading such as "Height (mm)" would otherwise be ignored unnoticed.
fn Headings.height(self) -> Int? {
  if @find("height") is some(at) { return at }
  similar = try @names.first_where(name => name.contains("height"))
  fail InvalidLine {
    line: @line,
    problem: "the header has no column called height, but has \"{similar}\". "
      + "Call that \"height\" if it has the flaws' heights, or else take the word out of its name",
  }
}

// Where each column is in a row of `count` cells.
pub data Columns { count: Size, id: Size, position: Size, length: Size, depth: Size, height: Size? }
  where max(max(id, position), max(length, depth)) < count and (height else 0) < count

pub fn Headings.columns(self) -> Columns {
  Columns {
    count: @names.size,
    id: @required("id"),
    position: @required("position"),
    length: @required("length"),
    depth: @required("depth"),
    height: @height(),
  }
}

fn is_number(name: Str) -> Bool {
  name.bytes.any(byte => byte.is_digit())
    and name.bytes.all(byte => byte.is_digit() or byte == '.')
    and name.count(".") <= 1
}

// A header, and the indications in the rows below it. Their `lacks_heights` isn't set yet.
pub data Sheet { headings: Headings, rows: Indications }

// Applies the rules that need a whole file. They can't be in the plain reader, since the quick one
// also gives that the header with just a few odd lines. If those were all blank, a sound file would
// look like a header with no rows.
pub fn Sheet.into_indications(take self) -> Indications {
  // It loses and changes no indication.
  claim if succeeds {
    result == Indications { ..@rows, lacks_heights: result.lacks_heights }
  }

  // If the rows were joined onto the header's line, their sizes have become the names of ignored
  // columns, and the file mustn't pass as a weld with no flaws.
  if @rows.is_empty() and @headings.names.any(name => is_number(name)) {
    fail InvalidLine {
      line: @headings.line,
      problem: "the header has a number for a name, and no rows follow "
        + "(put each row on its own line)",
    }
  }

  Sheet { headings, rows } = take self
  Indications { ..rows, lacks_heights: headings.height() is none }
}
