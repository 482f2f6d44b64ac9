// Draws the unrolled weld in characters, with the datum at both edges and the outer surface on top.
import ./arc { Arc }
import ./assessment { Assessment, group_name }
import ./units { Extent, Mm, shown }

const columns = 72
const rows = 8

type Line = [u8; columns]

// The cells that a span touches, out of `count` across `whole`. Even the smallest flaw gets one.
fn cells(from: Mm, to: Mm, whole: Extent, count: Int) -> (Int, Int) {
  (from.units * count / whole.units, (to.units * count).ceil_div(whole.units))
}

fn paint(edit line: Line, along: Arc, circumference: Extent, mark: u8) {
  for piece in along.unrolled(circumference) {
    (left, right) = cells(piece.start, piece.start + piece.length, circumference, columns)
    line[left..right].fill(mark)
  }
}

fn wall(weld: Assessment) -> [Line; rows] {
  var lines: [Line; rows] = [[' '; columns]; rows]

  // Rejected groups go last, so that an accepted one never hides them.
  for (is_rejected, mark) in [(false, u8('o')), (true, u8('#'))] {
    for index in 0..weld.groups.boxes.size {
      if weld.is_rejected[index] != is_rejected { continue }
      box = weld.groups.flaw(index)
      (top, bottom) = cells(box.top, box.bottom, weld.pipe.wall, rows)
      for row in top..bottom {
        paint(edit lines[row], box.arc, weld.pipe.circumference, mark)
      }
    }
  }

  lines
}

// Names each rejected group under its start, where there's room.
fn labels(weld: Assessment) -> Text {
  var line = ""
  for index in weld.rejected {
    column = weld.groups.flaw(index).arc.start.units * columns / weld.pipe.circumference.units
    has_room = line.is_empty() or line.size < column
    if has_room { line = line.pad_end(column) + group_name(index) }
  }

  line
}

fn ruler(circumference: Extent) -> Text {
  var line = ""
  for quarter in 0..=4 {
    position = shown(Mm.units(circumference.units * quarter / 4))
    column = if quarter == 4 { columns + 1 - position.size } else { columns * quarter / 4 }
    line = line.pad_end(column) + position
  }

  line
}

pub fn draw(weld: Assessment) -> Text {
  surface = "+{"-".repeat(columns)}+"
  var drawing = "       {ruler(weld.pipe.circumference)}\nouter {surface}\n"
  for line in wall(weld) { drawing.add("      |{line.utf8_lossy()}|\n") }
  drawing.add("inner {surface}\n")

  if not weld.stretches.is_empty() {
    var cuts: Line = [' '; columns]
    for stretch in weld.stretches { paint(edit cuts, stretch.arc, weld.pipe.circumference, '=') }
    drawing.add("       {labels(weld)}\nrepair {cuts.utf8_lossy().trim_end()}\n")
  }

  drawing + "       # rejected   o within the limits   = to repair\n"
}
