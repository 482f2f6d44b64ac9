// The header of an indications file: its columns' names, and rows that were joined onto it.
import sim
import server/scenarios { CommandResult, read_file, run_command, write_file }
import ../main { with_tool }
import ./helpers { RowCount, check, example_weld, header, refusal }

const no_heights = "There is no height column, so each flaw is taken to reach the outer surface."

fn no_rows_follow(line: Int) -> CommandResult {
  refusal(
    "rows.csv: line {line}: the header has a number for a name, and no rows follow "
      + "(put each row on its own line)"
  )
}

table Name    | text: Str                 | is_number: Bool {
  whole       | "45"                      | true
  zero        | "0"                       | true
  padded      | " 007\t"                  | true
  quoted      | `"70"`                    | true
  fine        | "1.23456"                 | true
  no_whole    | ".5"                      | true
  no_fraction | "5."                      | true
  huge        | "99999999999999999999999" | true
  blank       | ""                        | false
  point       | "."                       | false
  two_points  | "1.2.3"                   | false
  negative    | "-5"                      | false
  positive    | "+5"                      | false
  exponent    | "1e2"                     | false
  spaced      | "4 5"                     | false
  with_unit   | "45°"                     | false
  word        | "probe2"                  | false
}

test "columns that aren't used may share a name" with scenarios {
  with_tool(() => {
    write_file("rows.csv", "id,position,unit,length,unit,depth,Unit,height\nA,10,mm,5,mm,9,mm,1\n")
    expect run_command("rules.json rows.csv") == check("A,10,5,9,1\n")
  })
}

test "a mistake in the header is reported on its own line" with scenarios {
  with_tool(() => {
    write_file("rows.csv", "\n\nid,position,length\n")
    expect run_command("rules.json rows.csv")
      == refusal("rows.csv: line 3: the header has no column called depth")
  })
}

test "a blank height doesn't pass because its heading has a unit" with scenarios {
  with_tool(() => {
    write_file("rows.csv", "id,position,length,depth,Height (mm)\nA,10,5,1,\n")
    expect run_command("rules.json rows.csv") == refusal(
      `rows.csv: line 1: the header has no column called height, but has "height (mm)". `
        + `Call that "height" if it has the flaws' heights, or else take the word out of its name`
    )
  })
}

test "the report and the picture say so when there's no height column" with scenarios {
  with_tool(() => {
    write_file("rows.csv", "id,position,length,depth,h\nC,310,60,12,1.5\nK,1560,12,1.5,1.5\n")
    checked = run_command("rules.json rows.csv --svg weld.svg")
    expect checked.exit_code == 1
    expect checked.stdout.lines()[..4] == [
      "REJECT: 1 group is outside the limits",
      "2 indications in 2 groups. Circumference 1916, wall 19.1. All sizes are in mm.",
      no_heights,
      "",
    ]

    // The summary is at y = 56, and the scale at 92.
    picture = read_file("weld.svg") else panic("the picture was saved")
    expect picture.contains(
      "<text x='80.0' y='74.0' text-anchor='start' fill='#343a40'>{no_heights}<"
    )
  })
}

test "without heights, any weld is judged to the outer surface, and gains just the line that says so" (
  count: RowCount,
) with scenarios {
  // A blank first line leaves the file to the plain reader.
  start = "{each("", "\n")}id,position,length,depth"
  heading = sim.one_of(["", ",h", ",hieght", ","])
  var without = start + heading, to_surface = "{start},height"
  for line in example_weld.lines()[1..][..count] {
    (sizes, some(height)) = line.cut_last(',') else panic("a row has several cells")
    (others, some(measured)) = sizes.cut_last(',') else panic("a row has several cells")
    depth = sim.one_of([measured, measured, ""])
    without.add("\n{others},{depth}{if heading == "" { "" } else { ",{height}" }}")
    to_surface.add("\n{others},{depth},{if depth == "" { height } else { depth }}")
  }

  with_tool(() => {
    write_file("without.csv", without)
    write_file("to_surface.csv", to_surface)
    told = run_command("rules.json without.csv --svg without.svg")
    plain = run_command("rules.json to_surface.csv --svg to_surface.svg")
    var lines = plain.stdout.lines()
    lines.insert(2, no_heights)
    expect told.exit_code == plain.exit_code and told.stdout.lines() == lines

    picture = read_file("without.svg") else panic("the picture was saved")
    others = picture.lines().filter(line => not line.contains(no_heights))
    expect picture.count(no_heights) == 1
      and read_file("to_surface.svg") == others.join("\n") + "\n"
  })
}

test "a file on one line stops the check, and no picture is saved" with scenarios {
  (rows, line) = each(
    ("{header.trim()},note A,100,300,9,5,crack\n", 1),
    ("\n{header.trim()},note\u{2028}A,100.5,300.5,9.5,5.5,crack\u{2028}\n,,,\n", 2),
  )

  with_tool(() => {
    write_file("rows.csv", rows)
    expect run_command("rules.json rows.csv --svg weld.svg") == no_rows_follow(line)
    expect read_file("weld.svg") is none
  })
}

test "a file with indications may have numbers for its columns' names" with scenarios {
  with_tool(() => {
    write_file("angles.csv", "{header.trim()},45,70\nA,100,20,9,1,12,\n")
    checked = run_command("rules.json angles.csv")
    expect checked.exit_code == 0 and checked == check("A,100,20,9,1\n")
  })
}

test "rows that are joined to the header never pass, whatever joins them" (
  count: RowCount,
  joint: Text,
) with scenarios {
  lines = example_weld.lines()[..=count].map(line => "{line},note")
  between = sim.one_of([" ", "", ",", ";", "\t", `\n`, "\r", "\u{85}", "\u{2028}", joint])

  // If the joint is a real line break, Z gets the weld rejected.
  text = (lines + ["Z,640,20,18.5,2.8,note"]).join(between)
  with_tool(() => {
    write_file("rows.csv", each("", "\n") + text + sim.one_of(["", "\n", "\r\n,,\r\n"]))
    expect run_command("rules.json rows.csv").exit_code is 1 | 2
  })
}

test "a header is refused just when it has a number for a name and no indications" (
  names: List<Name>,
) with scenarios {
  (before, after) = (names[..names.size / 2], names[names.size / 2..])
  heading =
    (before.map(name => name.text) + [header.trim()] + after.map(name => name.text)).join(",")
  row = each("", "A,10,5,9,1", "A,10,5,,1")
  body = if row == "" { "" } else { "\n{",".repeat(before.size)}{row}{",".repeat(after.size)}" }

  // A blank first line leaves the file to the plain reader.
  blank_lines = each(0, 2)
  with_tool(() => {
    usual = check(row)
    ending = sim.one_of(["", "\n", "\r\n", "\n\n , ,\n"])
    write_file("rows.csv", "\n".repeat(blank_lines) + heading + body + ending)
    is_refused = row == "" and names.any(name => name.is_number)
    expect run_command("rules.json rows.csv")
      == if is_refused { no_rows_follow(blank_lines + 1) } else { usual }
  })
}

test "a file's other mistakes are reported before a number in its header" with scenarios {
  (rows, message) = each(
    ("id,position,length,45", "line 1: the header has no column called depth"),
    ("{header.trim()},45,id", "line 1: the header has two columns called id"),
    ("{header.trim()},45\n,1,1,1,1,1", "line 2: the id is blank"),
    ("{header.trim()},45\nA", "a row has a different number of cells than the header, on line 2"),
  )

  with_tool(() => {
    write_file("rows.csv", rows)
    expect run_command("rules.json rows.csv") == refusal("rows.csv: {message}")
  })
}
