// The report's table of groups, which can be written a page at a time.
import parallel
import unicode
import ./assessment { Assessment }
import ./figures
import ./flaw { Packed, Pipe }
import ./ids { Id, Ids }

const headings: [Str; 5] = ["From", "To", "Length", "Depth", "Height"]
const gap = 2

// Room for the widest row up to its ids, and for a word that's stored past that.
const max_row_size = 128

inline fn is_printable(byte: u8) -> Bool { (byte >= ' ') & (byte <= '~') }

// `number_ends` has the column after each number, and `ids_at` the one where the ids begin.
pub type GroupTable { number_ends: [Int; 5], ids_at: Int, within_limits: Result }

// A missing measurement could still join an accepted group to another, so that's only provisional.
table Result  | word: Str {
  heading     | "Result"
  accepted    | "accepted"
  provisional | "provisional"
  rejected    | "REJECTED"
  unmeasured  | "UNMEASURED"
}

// In micrometres, and in the order of the headings.
inline fn numbers(box: Packed, pipe: Pipe) -> [u32; 5] {
  to = u32(box.unpacked().arc.end(pipe.circumference).units)
  [u32(box.start), to, u32(box.length), u32(box.bottom), u32(box.bottom - box.top)]
}

inline fn shown_size(microns: u32) -> Int {
  figures.whole(Int(microns / 1000)).size + figures.fraction(Int(microns % 1000)).size
}

fn widest_numbers(boxes: [Packed], pipe: Pipe) -> [Int; 5] {
  var widths = [0; 5]
  for box in boxes {
    row = numbers(box, pipe)
    for column in 0..5 {
      widths[column] = max(widths[column], shown_size(row[column]))
    }
  }

  widths
}

pub fn GroupTable.new(weld: Assessment) -> GroupTable {
  widths =
    parallel.map(weld.groups.boxes.chunks(4096).list(), boxes => widest_numbers(boxes, weld.pipe))
  var number_ends = [0; 5], end = max("Group".size, "G{weld.group_count()}".size)
  for column in 0..5 {
    end += gap + max(headings[column].size, widths.map(part => part[column]).max() else 0)
    number_ends[column] = end
  }

  within_limits: Result = if weld.unmeasured.is_empty() { :accepted } else { :provisional }
  var results: List<Result> = [:heading]
  if weld.rejected.size < weld.groups.boxes.size { results.push(within_limits) }
  if not weld.rejected.is_empty() { results.push(:rejected) }
  if not weld.unmeasured.is_empty() { results.push(:unmeasured) }
  widest = results.map(result => result.word.size).max() else panic("there's a heading")
  GroupTable { number_ends, ids_at: end + gap + widest + gap, within_limits }
}

// A row up to its ids.
fn GroupTable.row_of(self, name: Str, cells: [Str; 5], result: Result) -> Text {
  var row = Text(name)
  for column in 0..5 {
    row = row.pad_end(@number_ends[column] - cells[column].size) + cells[column]
  }

  "{row}  {result.word}".pad_end(@ids_at)
}

pub fn GroupTable.heading(self) -> Text { "{@row_of("Group", headings, :heading)}Indications\n" }

// Adds an id as a table's cell shows it, with nothing that could upset a terminal.
fn add_unusual_id(edit out: List<u8>, id: Str) {
  if id.chars.any(character => character.is_unsafe_to_print()) {
    out.extend(unicode.format_table([[id]], []).trim_suffix("\n"))
  } else {
    out.extend(id)
  }
}

inline fn add_id(edit out: List<u8>, ids: Ids, id: Id) {
  if not ids.add_if_plain(id, edit out, is_printable) { add_unusual_id(edit out, ids.text(id)) }
}

// An id of nothing but invisible marks is left out, and then so is the padding before it.
inline fn add_only_id(edit out: List<u8>, ids: Ids, id: Id) {
  ids_at = out.size
  add_id(edit out, ids, id)
  if out.size == ids_at { out.truncate(out.trim_end().size) }
  out.push('\n')
}

inline fn GroupTable.add_numbers(
  self,
  edit out: List<u8>,
  number: Size,
  box: Packed,
  pipe: Pipe,
  result: [u8; 16],
) {
  start = out.size
  out.push('G')
  out.extend_number(number + 1, 10)
  out.extend([u8(' '); max_row_size])

  // Each word is stored with the spaces after it, so they have to go from left to right.
  edit row = out[start..][..max_row_size]
  cells = numbers(box, pipe)
  for column in 0..5 {
    (whole, fraction) =
      (figures.whole(Int(cells[column] / 1000)), figures.fraction(Int(cells[column] % 1000)))
    point = @number_ends[column] - fraction.size
    row.store_le64(point - whole.size, whole.bytes)
    row.store_le64(point, fraction.bytes)
  }

  row[@number_ends[4] + gap..][..16].copy_from(result)
  out.truncate(start + @ids_at)
}

fn Result.padded(self) -> [u8; 16] {
  var bytes = [u8(' '); 16]
  bytes[..@word.size].copy_from(@word.bytes)
  bytes
}

// Adds the part of the table that lists the groups' members from `from` up to `to`.
pub simd fn GroupTable.add_members(
  self,
  edit out: List<u8>,
  weld: Assessment,
  from: Size,
  to: Size,
) {
  (within_limits, rejected) = (@within_limits.padded(), Result.rejected.padded())
  var number = weld.groups.number_at(from), start = weld.groups.start_of(number)
  for at in from..to {
    if at + 16 < to {
      weld.ids.prefetch(weld.measured[weld.groups.members[at + 16]].id)
    }

    id = weld.measured[weld.groups.members[at]].id
    end = weld.groups.ends[number]
    if at == start {
      result = if weld.is_rejected[number] { rejected } else { within_limits }
      @add_numbers(edit out, number, weld.groups.boxes[number], weld.pipe, result)
    }

    if end == start + 1 {
      add_only_id(edit out, weld.ids, id)
    } else {
      add_id(edit out, weld.ids, id)
      if at + 1 < end { out.extend(", ") } else { out.push('\n') }
    }

    if at + 1 == end { (number, start) = (number + 1, end) }
  }
}

pub fn GroupTable.add_unmeasured(self, edit out: List<u8>, weld: Assessment) {
  for index, each in weld.unmeasured {
    out.extend(
      @row_of(assessment.group_name(weld.groups.boxes.size + index), ["?"; 5], :unmeasured)
    )
    add_only_id(edit out, weld.ids, each.id)
  }
}
