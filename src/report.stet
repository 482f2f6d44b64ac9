// The report that's printed.
import printf
import unicode
import ./acceptance { Reason }
import ./arc { Arc }
import ./assessment { Assessment, group_name, stretch_name }
import ./text_drawing
import ./units { Extent, shown }

pub fn headline(weld: Assessment) -> Text {
  rejected = weld.rejected.size
  lacking =
    "measurements are missing for {weld.unmeasured.size.with_noun("indication", "indications")}"
  match weld.verdict() {
    :pass => "PASS: no group is outside the limits"
    :incomplete => "INCOMPLETE: {lacking}"
    :reject => {
      outside = "REJECT: {rejected.with_noun("group is", "groups are")} outside the limits"
      if weld.unmeasured.is_empty() { outside } else { "{outside}, and {lacking}" }
    }
  }
}

pub fn summary(weld: Assessment) -> Text {
  indications = weld.measured.size + weld.unmeasured.size
  groups = weld.groups.boxes.size + weld.unmeasured.size
  "{indications.with_noun("indication", "indications")} in {groups.with_noun("group", "groups")}. "
    + "Circumference {shown(weld.pipe.circumference)}, wall {shown(weld.pipe.wall)}. "
    + "All sizes are in mm."
}

pub fn explanation(reason: Reason, length: Extent) -> Text {
  kind = if reason.is_surface { "surface flaw" } else { "flaw" }
  height = "{shown(reason.height)} high{if reason.is_surface { " to the surface" } else { "" }}"
  match reason.excess {
    :too_tall(tallest) => "{height}, but no {kind} may be over {shown(tallest)} high"
    :too_long(longest) =>
      "{shown(length)} long, but a flaw {height} may be at most {shown(longest)} long"
    :nothing_allowed => "the rules allow no {kind}"
  }
}

fn arc_cells(along: Arc, circumference: Extent) -> List<Text> {
  [shown(along.start), shown(along.end(circumference)), shown(along.length)]
}

fn group_table(weld: Assessment) -> Text {
  var rows: List<List<Text>> = [
    ["Group", "From", "To", "Length", "Depth", "Height", "Result", "Indications"],
  ]

  // A missing measurement could still join an accepted group to another.
  within_limits = if weld.unmeasured.is_empty() { "accepted" } else { "provisional" }
  for index in 0..weld.groups.boxes.size {
    box = weld.groups.flaw(index)
    var row: List<Text> = [group_name(index)]
    row.append(arc_cells(box.arc, weld.pipe.circumference))
    row.append([shown(box.bottom), shown(box.height())])
    row.push(if weld.is_rejected[index] { "REJECTED" } else { within_limits })
    row.push(
      weld.groups.members_of(index)
        .map(member => Text(weld.ids.text(weld.measured[member].id)))
        .join(", ")
    )
    rows.push(row)
  }

  for index, each in weld.unmeasured {
    name = group_name(weld.groups.boxes.size + index)
    rows.push([name, "?", "?", "?", "?", "?", "UNMEASURED", weld.ids.text(each.id)])
  }

  unicode.format_table(rows, [:left, :right, :right, :right, :right, :right])
}

fn rejections(weld: Assessment) -> Text {
  var lines = "Reasons for rejection\n"
  for index in weld.rejected {
    for reason in weld.reasons(index) {
      lines.add("{group_name(index)}: {explanation(reason, weld.groups.flaw(index).arc.length)}\n")
    }
  }

  lines
}

fn missing_measurements(weld: Assessment) -> Text {
  var lines = "Missing measurements, which may change the groups and the repairs\n"
  for each in weld.unmeasured {
    columns = each.missing.map(column => column.name).join(", ")
    lines.add("{printf.replace_control_chars(weld.ids.text(each.id))}: {columns}\n")
  }

  lines
}

// A rejected group is in the last stretch that starts no later than it does, or else in the one
// that crosses the datum.
fn stretch_of(rejected: Arc, weld: Assessment) -> Size {
  started = weld.stretches.partition_point(stretch => stretch.arc.start <= rejected.start)
  if started > 0 { started - 1 } else { weld.stretches.size - 1 }
}

fn repair_table(weld: Assessment) -> Text {
  var groups_in = List.filled(weld.stretches.size, List<Text>())
  for index in weld.rejected {
    groups_in[stretch_of(weld.groups.flaw(index).arc, weld)].push(group_name(index))
  }

  var rows: List<List<Text>> = [["Repair", "From", "To", "Length", "Depth", "Groups"]]
  for index, stretch in weld.stretches {
    var row: List<Text> = [stretch_name(index)]
    row.append(arc_cells(stretch.arc, weld.pipe.circumference))
    row.append([shown(stretch.depth), groups_in[index].join(", ")])
    rows.push(row)
  }

  total = weld.stretches.sum(stretch => stretch.arc.length)
  unicode.format_table(rows, [:left, :right, :right, :right, :right])
    + "Repair {shown(total)} of {shown(weld.pipe.circumference)} in all.\n"
}

pub fn text(weld: Assessment) -> Text {
  var sections: List<Text> = ["{headline(weld)}\n{summary(weld)}\n", text_drawing.draw(weld)]
  if weld.groups.boxes.size + weld.unmeasured.size > 0 { sections.push(group_table(weld)) }
  if not weld.unmeasured.is_empty() { sections.push(missing_measurements(weld)) }
  if weld.verdict() == :reject { sections.append([rejections(weld), repair_table(weld)]) }
  sections.join("\n")
}
