import sim
import ./samples { PipeSize, any_assessment, assessed_alone, flaw_at }

// The plain version builds every cell, and leaves the layout to the library.
fn plain_group_table(weld: Assessment) -> Text {
  var rows: List<List<Text>> = [
    ["Group", "From", "To", "Length", "Depth", "Height", "Result", "Indications"],
  ]

  // A missing measurement could still join an accepted group to another.
  within_limits = if weld.unmeasured.is_empty() { "accepted" } else { "provisional" }
  for index in 0..weld.groups.boxes.size {
    box = weld.groups.flaw(index)
    var row: List<Text> = [group_name(index)]
    (start, length) = (box.arc.start, box.arc.length)
    end = Mm.units(((start + length).units - 1) % weld.pipe.circumference.units + 1)
    for size in [start, end, length, box.bottom, box.height()] { row.push(shown(size)) }
    row.push(if weld.is_rejected[index] { "REJECTED" } else { within_limits })
    row.push(
      weld.groups.members_of(index)
        .map(member => Text(weld.ids.text(weld.measured[member].id)))
        .join(", ")
    )
    rows.push(row)
  }

  for index, each in weld.unmeasured {
    name = group_name(weld.groups.boxes.size + index)
    rows.push([name, "?", "?", "?", "?", "?", "UNMEASURED", weld.ids.text(each.id)])
  }

  unicode.format_table(rows, [:left, :right, :right, :right, :right, :right])
}

fn plain_text(weld: Assessment) -> Text {
  var sections: List<Text> = ["{headline(weld)}\n{summary(weld)}\n", text_drawing.draw(weld)]
  if weld.lacks_heights {
    sections[0].add(
      "There is no height column, so each flaw is taken to reach the outer surface.\n"
    )
  }

  if weld.groups.boxes.size + weld.unmeasured.size > 0 { sections.push(plain_group_table(weld)) }
  if not weld.tallies.is_empty() { sections.push(total_table(weld)) }
  if not weld.unmeasured.is_empty() { sections.push(missing_measurements(weld)) }
  if weld.verdict() == :reject { sections.append([rejections(weld), repair_table(weld)]) }
  sections.join("\n")
}

type Count = Int where 0 <= it <= 60

test "the report is the plain version's" (seed: u64, count: Count, size: PipeSize) {
  weld = any_assessment(seed, count, size)
  expect pages.text_of(Report(weld, sim.one_of([1, 3, 1024]))) == plain_text(weld)
}

test "an id that shows as nothing leaves no padding" {
  var weld = assessed_alone([flaw_at(0, 1)], tallest: 3)
  weld.measured[0].id = weld.ids.add("\u{200e}")
  printed = pages.text_of(Report(weld, 1))
  expect printed == plain_text(weld) and printed.ends_with("accepted\n")
}

// The plain version above shares the table of repairs with the code.
test "each rejected group is listed beside a cut that removes it" (
  seed: u64,
  count: Count,
  size: PipeSize,
) {
  weld = any_assessment(seed, count, size)
  var listed = List<Text>()
  for index, line in repair_table(weld).lines()[1..][..weld.cuts.size] {
    for name in line.replace(",", "").words().list()[5..] {
      number = name[1..].to_int() else panic("a group's name has its number")
      expect weld.cuts[index].removes(weld.groups.flaw(number - 1), weld.pipe.circumference)
      listed.push(name)
    }
  }

  expect listed.sorted() == weld.rejected.map(number => group_name(number)).sorted()
}
