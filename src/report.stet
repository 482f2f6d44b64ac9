// The report that's printed.
import printf
import unicode
import ./acceptance { Reason }
import ./arc { Arc }
import ./assessment { Assessment, group_name, repair_name, total_name }
import ./flaw { Packed }
import ./group_table { GroupTable }
import ./pages { Paged }
import ./text_drawing
import ./units { Extent, Mm, shown }

pub fn headline(weld: Assessment) -> Text {
  rejected = weld.rejected.size
  lacking =
    "measurements are missing for {weld.unmeasured.size.with_noun("indication", "indications")}"
  match weld.verdict() {
    :pass => "PASS: no group is outside the limits"
    :incomplete => "INCOMPLETE: {lacking}"
    :reject => {
      outside = "REJECT: {rejected.with_noun("group is", "groups are")} outside the limits"
      if weld.unmeasured.is_empty() { outside } else { "{outside}, and {lacking}" }
    }
  }
}

pub fn summary(weld: Assessment) -> Text {
  (indications, groups) = (weld.indication_count(), weld.group_count())
  "{indications.with_noun("indication", "indications")} in {groups.with_noun("group", "groups")}. "
    + "Circumference {shown(weld.pipe.circumference)}, wall {shown(weld.pipe.wall)}. "
    + "All sizes are in mm."
}

pub const no_heights =
  "There is no height column, so each flaw is taken to reach the outer surface."

pub fn explanation(reason: Reason, length: Extent) -> Text {
  kind = if reason.is_surface { "surface flaw" } else { "flaw" }
  height = "{shown(reason.height)} high{if reason.is_surface { " to the surface" } else { "" }}"
  match reason.excess {
    :too_tall(tallest) => "{height}, but no {kind} may be over {shown(tallest)} high"
    :too_long(longest) =>
      "{shown(length)} long, but a flaw {height} may be at most {shown(longest)} long"
    :nothing_allowed => "the rules allow no {kind}"
  }
}

// Passes on each reason for rejecting a group.
pub inline fn explain(weld: Assessment, number: Size, add: fn(Text)) {
  length = weld.groups.flaw(number).arc.length
  for reason in weld.reasons(number) { add(explanation(reason, length)) }
  for index, tally in weld.tallies {
    if not tally.rejects(number) { continue }
    (flawed, within) = (Mm.units(tally.worst[number]), Mm.units(tally.cap.window.within))
    add(
      "{shown(flawed)} flawed in {shown(within)}, but {total_name(index)} allows {shown(tally.cap.limit)}"
    )
  }
}

fn arc_cells(along: Arc, circumference: Extent) -> List<Text> {
  [shown(along.start), shown(along.end(circumference)), shown(along.length)]
}

fn rejections(weld: Assessment) -> Text {
  var lines = "Reasons for rejection\n"
  for index in weld.rejected {
    explain(weld, index, reason => lines.add("{group_name(index)}: {reason}\n"))
  }

  lines
}

fn total_table(weld: Assessment) -> Text {
  var left = List<Packed>()
  for number, box in weld.groups.boxes {
    if not weld.is_rejected[number] { left.push(box) }
  }

  var rows: List<List<Text>> = [["Total", "Flaws", "Within", "Limit", "Found", "From", "Remaining"]]
  for index, tally in weld.tallies {
    cap = tally.cap
    (found, remaining) = (cap.worst(weld.groups.boxes, weld.pipe), cap.worst(left, weld.pipe))
    var row: List<Text> = [total_name(index), if cap.ligament is none { "all" } else { "surface" }]
    for size in [
      Mm.units(cap.window.within),
      cap.limit,
      found.flawed,
      found.from,
      remaining.flawed,
    ] {
      row.push(shown(size))
    }

    rows.push(row)
  }

  unicode.format_table(rows, [:left, :left, :right, :right, :right, :right, :right])
}

fn missing_measurements(weld: Assessment) -> Text {
  var lines = "Missing measurements, which may change the groups and the repairs\n"
  for each in weld.unmeasured {
    columns = each.missing.map(column => column.name).join(", ")
    lines.add("{printf.replace_control_chars(weld.ids.text(each.id))}: {columns}\n")
  }

  lines
}

// A rejected group is in the last cut that starts no later than it does, or else in the one
// that crosses the datum.
fn cut_of(rejected: Arc, weld: Assessment) -> Size {
  started = weld.cuts.partition_point(cut => cut.arc.start <= rejected.start)
  if started > 0 { started - 1 } else { weld.cuts.size - 1 }
}

pub fn wall_warning(weld: Assessment, index: Size) -> Text? {
  claim (result is not none) == weld.is_flagged(weld.cuts[index])

  cut = weld.cuts[index]
  if not weld.is_flagged(cut) { return none }
  left = weld.pipe.wall - cut.depth
  "{repair_name(index)} leaves {shown(left)} of wall, but min_wall is {shown(weld.min_wall)}."
}

fn repair_table(weld: Assessment) -> Text {
  var groups_in = List.filled(weld.cuts.size, List<Text>())
  for index in weld.rejected {
    groups_in[cut_of(weld.groups.flaw(index).arc, weld)].push(group_name(index))
  }

  var rows: List<List<Text>> = [["Repair", "From", "To", "Length", "Depth", "Groups"]]
  for index, cut in weld.cuts {
    var row: List<Text> = [repair_name(index)]
    row.append(arc_cells(cut.arc, weld.pipe.circumference))
    row.append([shown(cut.depth), groups_in[index].join(", ")])
    rows.push(row)
  }

  total = weld.cuts.sum(cut => cut.arc.length)
  var lines = unicode.format_table(rows, [:left, :right, :right, :right, :right])
    + "Repair {shown(total)} of {shown(weld.pipe.circumference)} in all.\n"
  for index in 0..weld.cuts.size {
    if wall_warning(weld, index) is some(warning) { lines.add("{warning}\n") }
  }

  lines
}

fn opening(weld: Assessment, groups: GroupTable) -> Text {
  notice = if weld.lacks_heights { "{no_heights}\n" } else { "" }
  drawing = "{headline(weld)}\n{summary(weld)}\n{notice}\n{text_drawing.draw(weld)}"
  if weld.group_count() == 0 { drawing } else { "{drawing}\n{groups.heading()}" }
}

fn add_ending(edit out: List<u8>, weld: Assessment, groups: GroupTable) {
  groups.add_unmeasured(edit out, weld)
  if not weld.tallies.is_empty() { out.extend("\n{total_table(weld)}") }
  if not weld.unmeasured.is_empty() { out.extend("\n{missing_measurements(weld)}") }
  if weld.verdict() == :reject { out.extend("\n{rejections(weld)}\n{repair_table(weld)}") }
}

// `page_size` counts indications.
pub type Report { weld: read Assessment, groups: GroupTable, page_size: Size where it > 0 }

pub fn Report.new(weld: Assessment, page_size: Size = 2048) -> Report {
  require page_size > 0

  Report { weld, groups: GroupTable(weld), page_size }
}

pub Report is Paged {
  fn page_count(self) -> Size { @weld.measured.size.ceil_div(@page_size) + 2 }

  fn fill(self, page: Size, edit out: List<u8>) {
    if page == 0 { return out.extend(opening(@weld, @groups)) }
    if page == @page_count() - 1 { return add_ending(edit out, @weld, @groups) }
    to = min(page * @page_size, @weld.measured.size)
    @groups.add_members(edit out, @weld, (page - 1) * @page_size, to)
  }
}
