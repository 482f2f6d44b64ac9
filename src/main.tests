// These tests run the real main on a simulated machine.
import file_details
import sim
import server/scenarios {
  CommandResult, check_all_or_nothing, main_host, read_file, run_command, write_file,
}
import ./units { Mm, shown }

const example_rules: Str = embed "../examples/rules.json"
const example_weld: Str = embed "../examples/weld.csv"
const example_report: Str = embed "../examples/report.txt"
const example_picture: Str = embed "../examples/weld.svg"
const saved_reports = embed "command/reports/"
const header = "id,position,length,depth,height\n"

fn with_tool(scene: fn()) {
  files = [("rules.json", example_rules), ("weld.csv", example_weld)]
  scenarios.run(main, autostart: false, files: files.map(x => (x.0, x.1.bytes)), scene)
}

fn check(rows: Str) -> CommandResult {
  write_file("rows.csv", "{header}{rows}")
  run_command("rules.json rows.csv")
}

fn refusal(message: Str) -> CommandResult {
  CommandResult { exit_code: 2, stderr: "weldcheck: {message}\n" }
}

// A run that prints the whole of a report in command/reports/.
fn saved_report(name: Str, exit_code: Int) -> CommandResult {
  (_, report) =
    saved_reports.first_where(file => file.0 == "{name}.txt") else panic("there's no such report")
  CommandResult { exit_code, stdout: report.utf8_lossy() }
}

// Says whether the report has this line, apart from the padding between a table's columns.
fn has_line(checked: CommandResult, expected: Str) -> Bool {
  checked.stdout.lines().any(line => line.words().list().join(" ") == expected)
}

test "the example weld is rejected, with its rows in either order" with scenarios {
  with_tool(() => {
    expected = CommandResult { exit_code: 1, stdout: example_report }
    expect run_command("rules.json weld.csv") == expected
    expect check(example_weld.lines()[1..].reversed().join("\n")) == expected
  })
}

test "a weld within the limits passes" with scenarios {
  with_tool(() => {
    passed = check(each("", "A,10,150,9,2\n"))
    expect passed.exit_code == 0
    expect passed.stdout.starts_with("PASS: no group is outside the limits\n")
    expect not passed.stdout.contains("Repair")
  })
}

test "a weld with any cell left blank doesn't pass" with scenarios {
  with_tool(() => {
    blank = each(0..4)
    var cells = ["500", "5", "9", "1"]
    cells[blank] = ""
    checked = check("A,10,5,9,1\nB,{cells.join(",")}\n")
    expect checked.exit_code == 3
    expect checked.stdout.starts_with("INCOMPLETE: measurements are missing for 1 indication\n")
    expect checked.stdout.contains("provisional  A\n")
      and checked.stdout.contains("UNMEASURED   B\n")
    expect checked.stdout.ends_with("\nB: {["position", "length", "depth", "height"][blank]}\n")
  })
}

test "an indication with a missing measurement isn't rejected, however long it is" with scenarios {
  with_tool(() => {
    checked = check("A,10,900,9,")
    expect checked.exit_code == 3 and checked.stdout.contains("UNMEASURED  A\n")
    expect not checked.stdout.contains("Repair")
  })
}

test "a rejection also tells of missing measurements" with scenarios {
  with_tool(() => {
    checked = check("A,10,151,9,2\n\u{1b}[2J,,,9,1\n")
    expect checked.exit_code == 1
    expect checked.stdout.lines()[0]
      == "REJECT: 1 group is outside the limits, and measurements are missing for 1 indication"
    expect not checked.stdout.contains("\u{1b}")
  })
}

test "a group just past the datum is listed in the stretch that crosses it" with scenarios {
  with_tool(() => {
    expect check("A,5,10,12,7\nB,900,10,12,7\n").stdout.ends_with("""
      Repair  From   To  Length  Depth  Groups
      R1       855  955     100     12  G2
      R2      1876   60     100     12  G1
      Repair 200 of 1916 in all.

      """)
  })
}

test "bad input gets no verdict" with scenarios {
  with_tool(() => {
    expect run_command("rules.json x") == refusal("x: no such file or folder")
    expect check("A,10,5,20,1\n")
      == refusal("rows.csv: line 2: depth 20 is outside 0.001 to 19.1 mm")
    expect check("A,10,5\n")
      == refusal("rows.csv: a row has a different number of cells than the header, on line 2")
    write_file("rules.json", example_rules.replace("margin", "margins"))
    expect check("")
      == refusal(`rules.json: "repair": line 21: margins isn't allowed here. Did you mean margin?`)
    expect run_command("rules.json").exit_code == 2
  })
}

test "a damaged file is checked or refused, without a panic" (
  is_in_rules: Bool,
  position: u16,
  new_byte: u8?,
) with scenarios {
  var damaged = copy (if is_in_rules { example_rules } else { example_weld }).bytes
  at = Int(position) % damaged.size
  if new_byte is some(byte) { damaged[at] = byte } else { damaged.truncate(at) }
  with_tool(() => {
    write_file(if is_in_rules { "rules.json" } else { "weld.csv" }, damaged)
    checked = run_command("rules.json weld.csv")
    expect checked.exit_code <= 3 and checked.stdout.is_empty() == (checked.exit_code == 2)
  })
}

test "the picture is saved beside the report, but never over an input" with scenarios {
  with_tool(() => {
    expect run_command("rules.json weld.csv --svg weld.svg")
      == CommandResult { exit_code: 1, stdout: example_report }
    expect read_file("weld.svg") == example_picture

    input = each("weld.csv", "rules.json")
    expect run_command("rules.json weld.csv --svg {input}")
      == refusal("{input}: the picture would overwrite an input")
    expect read_file("weld.csv") == example_weld and read_file("rules.json") == example_rules
  })
}

test "a check that stops leaves an earlier picture alone" with scenarios {
  with_tool(() => {
    write_file("weld.svg", "<svg>old")
    write_file("rows.csv", "{header}A,10,5,9,\"\nB,20,5,9,\"\n")
    expect run_command("rules.json rows.csv --svg weld.svg") == broken_cell_on(2)
    expect read_file("weld.svg") == "<svg>old"
  })
}

test "whatever fails, the picture is the old one or the new one" with scenarios {
  with_tool(() => {
    write_file("sound.csv", header)
    write_file("weld.svg", "<svg>old")
    check_all_or_nothing("rules.json sound.csv --svg weld.svg")
  })
}

test "a blank height doesn't pass because its heading has a unit" with scenarios {
  with_tool(() => {
    write_file("rows.csv", "id,position,length,depth,Height (mm)\nA,10,5,1,\n")
    expect run_command("rules.json rows.csv") == refusal(
      `rows.csv: line 1: the header has no column called height, but has "height (mm)". `
        + `Call that "height" if it has the flaws' heights, or else take the word out of its name`
    )
  })
}

test "columns that aren't used may share a name" with scenarios {
  with_tool(() => {
    write_file("rows.csv", "id,position,unit,length,unit,depth,Unit,height\nA,10,mm,5,mm,9,mm,1\n")
    expect run_command("rules.json rows.csv") == check("A,10,5,9,1\n")
  })
}

test "a last line of spaces is skipped, and so is an empty row above the header" with scenarios {
  with_tool(() => {
    write_file("rows.csv", each("{example_weld}  \n", ",,,,\n{example_weld}"))
    expect run_command("rules.json rows.csv")
      == CommandResult { exit_code: 1, stdout: example_report }
  })
}

test "a mistake in the header is reported on its own line" with scenarios {
  with_tool(() => {
    write_file("rows.csv", "\n\nid,position,length\n")
    expect run_command("rules.json rows.csv")
      == refusal("rows.csv: line 3: the header has no column called depth")
  })
}

test "blank rows change nothing, wherever they are and however wide" (blanks: List<(u8, u8)>)
    with scenarios {
  var lines = example_weld.lines().map(line => Text(line))
  for (place, width) in blanks {
    cells = List.filled_by(Int(width % 8), _ => Text(sim.one_of(["", " ", "\t", `""`, "\u{a0}"])))
    lines.insert(Int(place) % (lines.size + 1), cells.join(","))
  }

  with_tool(() => {
    write_file("rows.csv", lines.join("\n"))
    expect run_command("rules.json rows.csv")
      == CommandResult { exit_code: 1, stdout: example_report }
  })
}

fn broken_cell_on(line: Int) -> CommandResult {
  refusal(
    "rows.csv: line {line}: a quoted cell runs past the end of its line "
      + "(remove any ditto mark or line break)"
  )
}

test "ditto marks stop the check, and no picture is saved" with scenarios {
  (rows, line) = each(
    ("{header.trim()},note\nA,100,10,9,1,porosity\nB,400,10,9,1,\"\nC,800,300,9,5,\"\n", 3),
    (
      "id,remark,position,length,depth,height\r\n\r\nA,slag,100,10,9,1\r\n"
        + "B,\",400,300,9,5\r\nC,\",800,10,9,1\r\n",
      4,
    ),
  )

  with_tool(() => {
    write_file("rows.csv", rows)
    expect run_command("rules.json rows.csv --svg weld.svg") == broken_cell_on(line)
    expect read_file("weld.svg") is none
  })
}

test "a quoted cell on one line may hold commas and quotes" with scenarios {
  with_tool(() => {
    write_file(
      "notes.csv",
      [
        "id,position,length,depth,height,note",
        `A,100,10,9,1,"porosity, light"`,
        `B,400,10,9,1,""""`,
        `C,800,300,9,5,"24"" pipe"`,
      ].join("\n"),
    )

    checked = run_command("rules.json notes.csv")
    expect checked.exit_code == 1 and checked.stdout.contains("\n3 indications in 3 groups.")
    expect checked == check("A,100,10,9,1\nB,400,10,9,1\nC,800,300,9,5\n")
  })
}

// The example's rules, with these spacings.
fn rules_with(around: Str, through: Str) -> Text {
  example_rules
    .replace(`{ "fixed": 5, "percent": 100, "of": "smaller" }`, around)
    .replace(`{ "percent": 100, "of": "mean" }`, through)
}

test "a spacing that lacks its number stops the check, and no picture is saved" with scenarios {
  (around, through, message) = each(
    (
      `{ "percent": 100 }`,
      `{ "of": "mean" }`,
      `"spacing.through": has "of" but no "percent". Add "percent", or remove "of" and give "fixed"`,
    ),
    (
      `{ "fixed": 5, "of": "smaller" }`,
      `{ "percent": 100 }`,
      `"spacing.around": has "of" but no "percent". Add "percent", or remove "of" and give "fixed"`,
    ),
    (
      `{ "percent": 100 }`,
      `{}`,
      `"spacing.through": has no number. Add "fixed", "percent" or both`,
    ),
  )

  with_tool(() => {
    write_file("rules.json", rules_with(around, through))
    write_file("rows.csv", "{header}E,790,30,6,3\nF,828,24,9.5,2.5\n")
    expect run_command("rules.json rows.csv --svg weld.svg") == refusal("rules.json: {message}")
    expect read_file("weld.svg") is none
  })
}

test "a stated spacing of 0 merges only flaws that touch" with scenarios {
  with_tool(() => {
    write_file("rules.json", rules_with(`{ "percent": 100 }`, `{ "fixed": 0 }`))
    checked = check("E,790,30,6,3\nF,828,24,9.5,2.5\nG,1180,22,4,1.5\nH,1224,10,5,1\n")
    expect checked.exit_code == 0
    expect checked.stdout.ends_with("""
      G1      790   820      30      6       3  accepted  E
      G2      828   852      24    9.5     2.5  accepted  F
      G3     1180  1234      54      5     2.5  accepted  G, H

      """)
  })
}

const no_heights = "There is no height column, so each flaw is taken to reach the outer surface."

test "the report and the picture say so when there's no height column" with scenarios {
  with_tool(() => {
    write_file("rows.csv", "id,position,length,depth,h\nC,310,60,12,1.5\nK,1560,12,1.5,1.5\n")
    checked = run_command("rules.json rows.csv --svg weld.svg")
    expect checked.exit_code == 1
    expect checked.stdout.lines()[..4] == [
      "REJECT: 1 group is outside the limits",
      "2 indications in 2 groups. Circumference 1916, wall 19.1. All sizes are in mm.",
      no_heights,
      "",
    ]

    // The summary is at y = 56, and the scale at 92.
    picture = read_file("weld.svg") else panic("the picture was saved")
    expect picture.contains(
      "<text x='80.0' y='74.0' text-anchor='start' fill='#343a40'>{no_heights}<"
    )
  })
}

type RowCount = Int where 0 <= it <= 10

test "without heights, any weld is judged to the outer surface, and gains just the line that says so" (
  count: RowCount,
) with scenarios {
  // A blank first line leaves the file to the plain reader.
  start = "{each("", "\n")}id,position,length,depth"
  heading = sim.one_of(["", ",h", ",hieght", ","])
  var without = start + heading, to_surface = "{start},height"
  for line in example_weld.lines()[1..][..count] {
    (sizes, some(height)) = line.cut_last(',') else panic("a row has several cells")
    (others, some(measured)) = sizes.cut_last(',') else panic("a row has several cells")
    depth = sim.one_of([measured, measured, ""])
    without.add("\n{others},{depth}{if heading == "" { "" } else { ",{height}" }}")
    to_surface.add("\n{others},{depth},{if depth == "" { height } else { depth }}")
  }

  with_tool(() => {
    write_file("without.csv", without)
    write_file("to_surface.csv", to_surface)
    told = run_command("rules.json without.csv --svg without.svg")
    plain = run_command("rules.json to_surface.csv --svg to_surface.svg")
    var lines = plain.stdout.lines()
    lines.insert(2, no_heights)
    expect told.exit_code == plain.exit_code and told.stdout.lines() == lines

    picture = read_file("without.svg") else panic("the picture was saved")
    others = picture.lines().filter(line => not line.contains(no_heights))
    expect picture.count(no_heights) == 1
      and read_file("to_surface.svg") == others.join("\n") + "\n"
  })
}

// The example's rules, with these lists of totals.
fn rules_with_totals(all: Str, surface: Str = "") -> Text {
  example_rules
    .replace(`"surface"`, "\"totals\": [{all}], \"surface\"")
    .replace(`"ligament"`, "\"totals\": [{surface}], \"ligament\"")
}

const in_300 = `{"length": 100, "within": 300}`

test "empty lists of totals change nothing" with scenarios {
  with_tool(() => {
    write_file("rules.json", rules_with_totals(""))
    expect run_command("rules.json weld.csv --svg weld.svg")
      == CommandResult { exit_code: 1, stdout: example_report }
    expect read_file("weld.svg") == example_picture
  })
}

test "a total without exactly one limit, or with no stretch, stops the check" with scenarios {
  (total, message) = each(
    (`{"within": 300}`, `"acceptance.totals[1]": has no limit. Add "length" or "percent"`),
    (
      `{"length": 1, "percent": 1}`,
      `"acceptance.totals[1]": has both "length" and "percent". Remove one`,
    ),
    (`{"length": 1, "within": 0}`, `"acceptance.totals[1].within": must be more than 0`),
  )

  with_tool(() => {
    write_file("rules.json", rules_with_totals("{in_300}, {total}"))
    expect check("A,100,10,9,1\n") == refusal("rules.json: {message}")
  })
}

test "the picture gives a group's reason from each total that rejected it" with scenarios {
  with_tool(() => {
    write_file("rules.json", rules_with_totals(`{"percent": 5}, ` + in_300))
    write_file("rows.csv", "{header}A,1780,30,9,1.5\nB,1870,45,9,1.5\nC,60,40,9,1.5\n")
    expect run_command("rules.json rows.csv --svg weld.svg").exit_code == 1

    picture = read_file("weld.svg") else panic("the picture was saved")
    reasons = "G3: 115 flawed in 1916, but T1 allows 95.8; 115 flawed in 300, but T2 allows 100<"
    expect picture.contains(">{reasons}") and picture.contains(">B, in {reasons}")
    expect picture.contains(">G1: within the limits<")
  })
}

test "a stretch across the datum loses only its longest group" with scenarios {
  with_tool(() => {
    write_file("rules.json", rules_with_totals(in_300))
    checked = check("A,1780,30,9,1.5\nB,1870,45,9,1.5\nC,60,40,9,1.5\nD,900,80,9,1.5\n")
    expect has_line(checked, "G4: 115 flawed in 300, but T1 allows 100")
    expect has_line(checked, "T1 all 300 100 115 1780 80")
    expect checked == saved_report("total_across_datum", exit_code: 1)
  })
}

test "the whole weld loses its longest groups, and those of equal length together" with scenarios {
  with_tool(() => {
    write_file("rules.json", rules_with_totals(`{"percent": 12}`))
    checked =
      check("A,100,90,9,1.5\nB,450,70,9,1.5\nC,800,70,9,1.5\nD,1150,60,9,1.5\nE,1500,40,9,1.5\n")
    expect has_line(checked, "G1: 330 flawed in 1916, but T1 allows 229.92")
    expect has_line(checked, "G2: 240 flawed in 1916, but T1 allows 229.92")
    expect has_line(checked, "G3: 240 flawed in 1916, but T1 allows 229.92")
    expect checked == saved_report("total_of_whole_weld", exit_code: 1)
  })
}

test "groups count once where they overlap, with their gaps, and exactly the limit passes"
    with scenarios {
  with_tool(() => {
    write_file("rules.json", rules_with_totals(`{"length": 100, "within": 300}, {"percent": 12}`))
    checked = check(
      "A,200,60,5,1\nB,230,40,14,1\nC,440,10,9,1\nD,458,12,9,1\nE,1000,50,9,1\nF,1400,79.92,9,1\n"
    )
    expect has_line(checked, "T1 all 300 100 100 200 100")
    expect has_line(checked, "T2 all 1916 229.92 229.92 0 229.92")
    expect checked == saved_report("total_just_met", exit_code: 0)
  })
}

test "a group that fails by its own size is found, but costs its neighbours nothing"
    with scenarios {
  with_tool(() => {
    write_file("rules.json", rules_with_totals(in_300))
    checked = check("A,500,30,12,5\nB,600,50,9,1\nC,720,45,9,1\n")
    expect has_line(checked, "REJECT: 1 group is outside the limits")
    expect has_line(checked, "T1 all 300 100 125 500 95")
    expect checked == saved_report("total_with_large_group", exit_code: 1)
  })
}

test "a surface total counts and rejects only surface groups" with scenarios {
  with_tool(() => {
    write_file(
      "rules.json",
      rules_with_totals(
        `{"length": 100, "within": 300}, {"percent": 8}`,
        `{"length": 25, "within": 300}`,
      ),
    )
    checked = check("A,300,30,19.1,1\nB,400,20,2.5,1\nC,520,60,9,1\nD,1200,48,9,1\n")
    expect has_line(checked, "T3 surface 300 25 50 300 20")
    expect has_line(checked, "G1: 50 flawed in 300, but T3 allows 25")
    expect checked == saved_report("total_of_surface", exit_code: 1)
  })
}

test "an unmeasured indication counts for no total, and still stops a pass" with scenarios {
  with_tool(() => {
    write_file("rules.json", rules_with_totals(in_300))
    checked = check("A,100,40,9,1\nB,220,45,9,1\nC,330,90,,1\n")
    expect has_line(checked, "T1 all 300 100 85 100 85")
    expect checked == saved_report("total_with_unmeasured", exit_code: 3)
  })
}

test "a stretch is no longer than a small pipe" with scenarios {
  with_tool(() => {
    write_file(
      "rules.json",
      rules_with_totals(`{"percent": 25, "within": 300}, {"length": 70, "within": 100}`)
        .replace("1916", "189.5"),
    )
    checked = check("A,20,30,9,1\nB,120,25,9,1\n")
    expect has_line(checked, "T1 all 189.5 47.375 55 0 25")
    expect checked == saved_report("total_on_small_pipe", exit_code: 1)
  })
}

test "the table of totals follows the drawing if there are no indications" with scenarios {
  with_tool(() => {
    write_file("rules.json", rules_with_totals(in_300, `{"percent": 0}`))
    checked = check("")
    expect checked.exit_code == 0
    expect checked.stdout.ends_with("""
      = to repair

      Total  Flaws    Within  Limit  Found  From  Remaining
      T1     all         300    100      0     0          0
      T2     surface    1916      0      0     0          0

      """)
  })
}

// The example's rules, or others like them, with these added to `repair`.
fn rules_with_depths(members: Str, rules: Str = example_rules) -> Text {
  rules.replace(`"join_within": 100`, "\"join_within\": 100, {members}")
}

test "a cut goes below its deepest group, as far as the inner surface" with scenarios {
  with_tool(() => {
    write_file("rules.json", rules_with_depths(`"depth_margin": 2`))
    checked = run_command("rules.json weld.csv")
    expect has_line(checked, "R1 600 877 277 19.1 G2, G3")
    expect has_line(checked, "R2 1845 65 136 12.5 G7")
    expect checked == saved_report("cut_to_inner_surface", exit_code: 1)
  })
}

test "a negative depth margin stops the check" with scenarios {
  with_tool(() => {
    write_file("rules.json", rules_with_depths(`"depth_margin": -1`))
    expect check("A,200,90,9,3\n")
      == refusal(`rules.json: "repair.depth_margin": must be 0 to 1000000`)
  })
}

test "a cut stops where it would leave less than min_wall" with scenarios {
  with_tool(() => {
    write_file("rules.json", rules_with_depths(`"depth_margin": 2, "min_wall": 3`))
    checked = check("A,200,90,9,3\nB,700,90,15,3\nC,1200,30,12,1.5\n")
    expect has_line(checked, "R1 175 315 140 11 G1")
    expect has_line(checked, "R2 675 815 140 16.1 G2")
    expect checked == saved_report("cut_to_min_wall", exit_code: 1)
  })
}

test "min_wall stops a cut to the micrometre" with scenarios {
  with_tool(() => {
    write_file("rules.json", rules_with_depths(`"depth_margin": 2, "min_wall": 3`))
    checked = check("A,100,90,14.099,3\nB,500,90,14.1,3\nC,900,90,14.101,3\nD,1300,90,16.1,3\n")
    expect has_line(checked, "R1 75 215 140 16.099 G1")
    expect has_line(checked, "R3 875 1015 140 16.1 G3")
    expect checked == saved_report("cut_to_the_micrometre", exit_code: 1)
  })
}

test "joined cuts, and those for a total, get the depth margin once" with scenarios {
  with_tool(() => {
    write_file(
      "rules.json",
      rules_with_depths(`"depth_margin": 1.25, "min_wall": 3`, rules_with_totals(in_300)),
    )
    checked = check(
      "A,1800,80,6,3\nB,60,80,11.5,3\nC,900,30,9,1.5\nD,980,45,8,1.5\nE,1080,40,9,1.5\nF,500,20,,1\n"
    )
    expect has_line(checked, "R1 952.5 1052.5 100 9.25 G3")
    expect has_line(checked, "R2 1775 165 306 12.75 G1, G5")
    expect checked == saved_report("cuts_joined", exit_code: 1)
  })
}

test "min_wall by itself deepens no cut" with scenarios {
  with_tool(() => {
    write_file("rules.json", rules_with_depths(`"min_wall": 3`))
    checked = check("A,200,90,9,3\nB,700,90,15,3\n")
    expect has_line(checked, "R1 175 315 140 9 G1")
    expect has_line(checked, "R2 675 815 140 15 G2")
    expect checked == saved_report("cuts_with_no_margin", exit_code: 1)
  })
}

test "a weld passes with a min_wall just under its wall" with scenarios {
  with_tool(() => {
    write_file("rules.json", rules_with_depths(`"depth_margin": 2, "min_wall": 19.099`))
    checked = check("A,200,30,9,1.5\nB,700,40,12,2\n")
    expect checked == saved_report("pass_with_large_min_wall", exit_code: 0)
  })
}

test "a min_wall that isn't less than the wall stops the check, even with no flaws" with scenarios {
  with_tool(() => {
    write_file("rules.json", rules_with_depths("\"min_wall\": {each("19.1", "19.101")}"))
    expect check(each("", "A,200,90,9,3\n"))
      == refusal(`rules.json: "repair.min_wall" must be less than "pipe.wall"`)
  })
}

test "a group that reaches into min_wall is still cut out whole, and flagged" with scenarios {
  with_tool(() => {
    write_file("rules.json", rules_with_depths(`"depth_margin": 2, "min_wall": 3`))
    expect run_command("rules.json weld.csv") == CommandResult {
      exit_code: 1,
      stdout: example_report.replace("136   10.5  G7", "136   12.5  G7")
        + "R1 leaves 0.6 of wall, but min_wall is 3.\n",
    }

    expect example_report.contains("277   18.5  G2, G3")
  })
}

test "a depth margin and a min_wall of 0 change nothing" with scenarios {
  with_tool(() => {
    write_file("rules.json", rules_with_depths(`"depth_margin": 0, "min_wall": 0`))
    expect run_command("rules.json weld.csv --svg weld.svg")
      == CommandResult { exit_code: 1, stdout: example_report }
    expect read_file("weld.svg") == example_picture
  })
}

test "the picture shades each stretch to its cut's depth, and gives that in its tip"
    with scenarios {
  with_tool(() => {
    write_file("rules.json", rules_with_depths(`"depth_margin": 7, "min_wall": 3`))
    expect run_command("rules.json weld.csv --svg weld.svg").exit_code == 1

    // R1's flaw is already past min_wall. R2 goes from 10.5 to 16.1, of a wall 240 pixels high.
    expect read_file("weld.svg")
      == example_picture
        .replace(`height="131.9"`, `height="202.3"`)
        .replace("18.5 deep<", "18.5 deep. R1 leaves 0.6 of wall, but min_wall is 3.<")
        .replace("R2: 1845 to 65, 10.5 deep", "R2: 1845 to 65, 16.1 deep")
    expect example_picture.count(`height="131.9"`) == 2 and example_picture.count("10.5 deep") == 2
  })
}

fn not_a_picture(path: Str) -> CommandResult {
  refusal("{path}: the picture would overwrite a file that isn't a picture")
}

test "with the picture's name forgotten, another weld's measurements are kept" with scenarios {
  with_tool(() => {
    write_file("weld-1.csv", "{header}C,600,60,1,1\n")
    write_file("weld-2.csv", "{header}A,100,20,9,1\n")
    expect run_command("rules.json --svg weld-1.csv weld-2.csv") == not_a_picture("weld-1.csv")
    expect read_file("weld-1.csv") == "{header}C,600,60,1,1\n"
  })
}

test "an earlier picture is replaced" with scenarios {
  with_tool(() => {
    write_file("old.svg", "<svg xmlns=\"http://www.w3.org/2000/svg\"></svg>\n")
    write_file("weld-1.csv", "{header}C,600,60,1,1\n")
    checked = run_command("rules.json weld-1.csv --svg old.svg")
    expect checked.exit_code == 1 and checked == run_command("rules.json weld-1.csv --svg new.svg")
    expect read_file("old.svg") == read_file("new.svg")
  })
}

// How the name after --svg leads to a file.
type Route = direct | link | link_to_link | hard_link

fn Route.name_for(self, file: Path) -> Path {
  main_host().run_function(() => match self {
    :direct => {}
    :link => file_details.make_symlink(file, "out.svg")
    :link_to_link => {
      file_details.make_symlink(file, "between")
      file_details.make_symlink("between", "out.svg")
    }
    :hard_link => file_details.make_hard_link(file, "out.svg")
  })

  if self is :direct { file } else { "out.svg" }
}

// Unlike `read_file`, this follows links.
fn contents_at(path: Path) -> List<u8> { main_host().run_function(() => io.read(path)) }

test "a file is replaced only if it's empty or a picture, however it's reached" (rest: List<u8>)
    with scenarios {
  start = each("", "<", "<sv", "<svg", "<SVG", " <svg", "\u{feff}<svg", "<?xml?><svg", header)
  contents = concat([start, sim.one_of([[], rest])])
  route = sim.one_of(Route.all)
  file: Path = if Sim.below(2) == 0 { "kept.svg" } else { "/dev/shm/kept" }
  with_tool(() => {
    write_file("{file}", contents)
    name = route.name_for(file)
    checked = run_command("rules.json weld.csv --svg {name}")
    if contents.is_empty() or contents.first_items(4) == "<svg".bytes {
      expect checked == CommandResult { exit_code: 1, stdout: example_report }
      expect contents_at(name) == example_picture.bytes
    } else {
      expect checked == not_a_picture("{name}")
      expect contents_at(name) == contents and contents_at(file) == contents
    }
  })
}

test "a file that can't be read isn't replaced, whatever it holds" with scenarios {
  contents = each("", example_picture, example_weld)
  with_tool(() => {
    write_file("kept.svg", contents)
    name = each(Route.all).name_for("kept.svg")
    main_host().run_function(() => file_details.chmod("kept.svg", 0o200))
    expect run_command("rules.json weld.csv --svg {name}") == not_a_picture("{name}")
    expect read_file("kept.svg") == contents
  })
}

test "a link to a name that's free gets the picture" with scenarios {
  with_tool(() => {
    name = each(Route.link, Route.link_to_link).name_for("new.svg")
    expect run_command("rules.json weld.csv --svg {name}").exit_code == 1
    expect read_file("new.svg") == example_picture
  })
}

fn no_rows_follow(line: Int) -> CommandResult {
  refusal(
    "rows.csv: line {line}: the header has a number for a name, and no rows follow "
      + "(put each row on its own line)"
  )
}

test "a file on one line stops the check, and no picture is saved" with scenarios {
  (rows, line) = each(
    ("{header.trim()},note A,100,300,9,5,crack\n", 1),
    ("\n{header.trim()},note\u{2028}A,100.5,300.5,9.5,5.5,crack\u{2028}\n,,,\n", 2),
  )

  with_tool(() => {
    write_file("rows.csv", rows)
    expect run_command("rules.json rows.csv --svg weld.svg") == no_rows_follow(line)
    expect read_file("weld.svg") is none
  })
}

test "a file with indications may have numbers for its columns' names" with scenarios {
  with_tool(() => {
    write_file("angles.csv", "{header.trim()},45,70\nA,100,20,9,1,12,\n")
    checked = run_command("rules.json angles.csv")
    expect checked.exit_code == 0 and checked == check("A,100,20,9,1\n")
  })
}

test "rows that are joined to the header never pass, whatever joins them" (
  count: RowCount,
  joint: Text,
) with scenarios {
  lines = example_weld.lines()[..=count].map(line => "{line},note")
  between = sim.one_of([" ", "", ",", ";", "\t", `\n`, "\r", "\u{85}", "\u{2028}", joint])

  // If the joint is a real line break, Z gets the weld rejected.
  text = (lines + ["Z,640,20,18.5,2.8,note"]).join(between)
  with_tool(() => {
    write_file("rows.csv", each("", "\n") + text + sim.one_of(["", "\n", "\r\n,,\r\n"]))
    expect run_command("rules.json rows.csv").exit_code is 1 | 2
  })
}

table Name    | text: Str                 | is_number: Bool {
  whole       | "45"                      | true
  zero        | "0"                       | true
  padded      | " 007\t"                  | true
  quoted      | `"70"`                    | true
  fine        | "1.23456"                 | true
  no_whole    | ".5"                      | true
  no_fraction | "5."                      | true
  huge        | "99999999999999999999999" | true
  blank       | ""                        | false
  point       | "."                       | false
  two_points  | "1.2.3"                   | false
  negative    | "-5"                      | false
  positive    | "+5"                      | false
  exponent    | "1e2"                     | false
  spaced      | "4 5"                     | false
  with_unit   | "45°"                     | false
  word        | "probe2"                  | false
}

test "a header is refused just when it has a number for a name and no indications" (
  names: List<Name>,
) with scenarios {
  (before, after) = (names[..names.size / 2], names[names.size / 2..])
  heading =
    (before.map(name => name.text) + [header.trim()] + after.map(name => name.text)).join(",")
  row = each("", "A,10,5,9,1", "A,10,5,,1")
  body = if row == "" { "" } else { "\n{",".repeat(before.size)}{row}{",".repeat(after.size)}" }

  // A blank first line leaves the file to the plain reader.
  blank_lines = each(0, 2)
  with_tool(() => {
    usual = check(row)
    ending = sim.one_of(["", "\n", "\r\n", "\n\n , ,\n"])
    write_file("rows.csv", "\n".repeat(blank_lines) + heading + body + ending)
    is_refused = row == "" and names.any(name => name.is_number)
    expect run_command("rules.json rows.csv")
      == if is_refused { no_rows_follow(blank_lines + 1) } else { usual }
  })
}

test "a file's other mistakes are reported before a number in its header" with scenarios {
  (rows, message) = each(
    ("id,position,length,45", "line 1: the header has no column called depth"),
    ("{header.trim()},45,id", "line 1: the header has two columns called id"),
    ("{header.trim()},45\n,1,1,1,1,1", "line 2: the id is blank"),
    ("{header.trim()},45\nA", "a row has a different number of cells than the header, on line 2"),
  )

  with_tool(() => {
    write_file("rows.csv", rows)
    expect run_command("rules.json rows.csv") == refusal("rows.csv: {message}")
  })
}

test "a null for the surface's limits stops the check, but they may be left out" with scenarios {
  (start, some(rest)) = example_rules.cut_text(",\n    \"surface\"") else panic("there's a surface")
  (_, some(end)) = rest.cut_text("\n    }") else panic("the surface ends")
  with_tool(() => {
    expect check("A,10,20,18.5,2.8\n").exit_code == 1
    write_file("rules.json", start + end)
    expect check("A,10,20,18.5,2.8\n").exit_code == 0
    write_file("rules.json", "{start}, \"surface\": null{end}")
    expect run_command("rules.json rows.csv --svg weld.svg")
      == refusal(`rules.json: "acceptance.surface": is null`)
    expect read_file("weld.svg") is none
  })
}

test "each repair that leaves less than min_wall is flagged, to the micrometre" with scenarios {
  with_tool(() => {
    write_file("rules.json", rules_with_depths(`"depth_margin": 2, "min_wall": 3`))
    checked = check("A,100,90,16.1,3\nroot,640,60,19.1,2\nB,1200,90,16.101,3\nC,1600,20,18.5,1\n")
    expect has_line(checked, "R2 leaves 0 of wall, but min_wall is 3.")
    expect has_line(checked, "R3 leaves 2.999 of wall, but min_wall is 3.")
    expect checked == saved_report("cuts_flagged", exit_code: 1)
  })
}

type UnderWall = Int where 0 <= it < 19_100

test "the report and the picture flag just the repairs whose Depth leaves less than min_wall" (
  least: UnderWall,
  margin: UnderWall,
  count: RowCount,
) with scenarios {
  (wall, min_wall) = (Mm(19.1), Mm.units(least))
  var rows = ""
  for id in 0..count {
    near_limit = 19_100 - least + Sim.below(3) - 1
    depth = sim.one_of([near_limit.clamp(1, 19_100), 19_100, 1 + Sim.below(19_100)])
    rows.add("{id},{Sim.below(1916)},{sim.one_of([5, 151])},{Mm.units(depth)},0.001\n")
  }

  with_tool(() => {
    write_file(
      "rules.json",
      rules_with_depths("\"depth_margin\": {Mm.units(margin)}, \"min_wall\": {min_wall}"),
    )
    write_file("rows.csv", "{header}{rows}")
    checked = run_command("rules.json rows.csv --svg weld.svg")
    picture = read_file("weld.svg") else panic("the picture was saved")
    (table, ending) = checked.stdout.cut_text(" in all.\n")

    var warnings = ""
    for line in table.lines().filter(line => line.get(0) == 'R' and line[1].is_digit()) {
      [name, from, to, _, depth, ..] = line.words().list() else panic("a repair has six cells")
      left = wall - (Mm.read(depth) else panic("a depth is a number"))
      var tip = "<title>{name}: {from} to {to}, {depth} deep"
      if left < min_wall {
        warning = "{name} leaves {shown(left)} of wall, but min_wall is {shown(min_wall)}."
        warnings.add("{warning}\n")
        tip.add(". {warning}")
      }

      // A repair across the datum has two shapes.
      expect picture.count("{tip}<") == picture.count("<title>{name}: ") > 0
    }

    expect (ending else "") == warnings and not table.contains("min_wall")
  })
}

test "the picture names a shallow rejected group, and its repair" with scenarios {
  with_tool(() => {
    write_file("rows.csv", "{header}C,600,60,1,1\n")
    expect run_command("rules.json rows.csv --svg weld.svg").exit_code == 1
    picture = read_file("weld.svg") else panic("the picture was saved")
    expect picture.contains(">R1</text>") and picture.contains(">G1</text>")
  })
}
