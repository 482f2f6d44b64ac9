// Draws the unrolled weld in characters, with the datum at both edges and the outer surface on top.
import ./arc { Arc }
import ./assessment { Assessment, group_name }
import ./flaw { Flaw, Pipe }
import ./units { Extent, Mm, shown }

const columns = 72
const rows = 8

type Line = [u8; columns]

// The cells that a span touches, out of `count` across `whole`. Even the smallest flaw gets one.
fn cells(from: Mm, to: Mm, whole: Extent, count: Int) -> (Int, Int) {
  (from.units * count / whole.units, (to.units * count).ceil_div(whole.units))
}

fn paint(edit line: Line, along: Arc, circumference: Extent, mark: u8) {
  (left, right) = cells(along.start, along.end(circumference), circumference, columns)
  if along.crosses_datum(circumference) {
    line[left..].fill(mark)
    line[..right].fill(mark)
  } else {
    line[left..right].fill(mark)
  }
}

fn paint_box(edit lines: [Line; rows], box: Flaw, pipe: Pipe, mark: u8) {
  (top, bottom) = cells(box.top, box.bottom, pipe.wall, rows)
  for row in top..bottom { paint(edit lines[row], box.arc, pipe.circumference, mark) }
}

fn wall(weld: Assessment) -> [Line; rows] {
  var lines: [Line; rows] = [[' '; columns]; rows]
  lap = weld.pipe.circumference.units

  // The groups are in order, so once a column is full, the next ones add nothing until they leave
  // it.
  var full_until = 0
  for box in weld.groups.boxes {
    if Int(box.start) + Int(box.length) <= full_until { continue }
    paint_box(edit lines, box.unpacked(), weld.pipe, 'o')
    column = Int(box.start) * columns / lap
    if lines.all(line => line[column] == 'o') { full_until = (column + 1) * lap / columns }
  }

  // Rejected groups go last, so that an accepted one never hides them.
  for index in weld.rejected {
    paint_box(edit lines, weld.groups.flaw(index), weld.pipe, '#')
  }

  lines
}

// Names each rejected group under its start, where there's room.
fn labels(weld: Assessment) -> Text {
  var line = ""
  for index in weld.rejected {
    column = weld.groups.flaw(index).arc.start.units * columns / weld.pipe.circumference.units
    has_room = line.is_empty() or line.size < column
    if has_room { line = line.pad_end(column) + group_name(index) }
  }

  line
}

fn ruler(circumference: Extent) -> Text {
  var line = ""
  for quarter in 0..=4 {
    position = shown(Mm.units(circumference.units * quarter / 4))
    column = if quarter == 4 { columns + 1 - position.size } else { columns * quarter / 4 }
    line = line.pad_end(column) + position
  }

  line
}

pub fn draw(weld: Assessment) -> Text {
  surface = "+{"-".repeat(columns)}+"
  var drawing = "       {ruler(weld.pipe.circumference)}\nouter {surface}\n"
  for line in wall(weld) { drawing.add("      |{line.utf8_lossy()}|\n") }
  drawing.add("inner {surface}\n")

  if not weld.cuts.is_empty() {
    var line: Line = [' '; columns]
    for cut in weld.cuts { paint(edit line, cut.arc, weld.pipe.circumference, '=') }
    drawing.add("       {labels(weld)}\nrepair {line.utf8_lossy().trim_end()}\n")
  }

  drawing + "       # rejected   o within the limits   = to repair\n"
}
