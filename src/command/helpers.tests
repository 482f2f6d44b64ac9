// What the tests of the whole command share: the files that they give it, and how it should end.
import server/scenarios { CommandResult, run_command, write_file }

pub const example_rules: Str = embed "../../examples/rules.json"
pub const example_weld: Str = embed "../../examples/weld.csv"
pub const example_report: Str = embed "../../examples/report.txt"
pub const example_picture: Str = embed "../../examples/weld.svg"

pub const header = "id,position,length,depth,height\n"

// How many of the example's rows, or of generated ones, a weld has.
pub type RowCount = Int where 0 <= it <= 10

// The example's rules, with these spacings.
pub fn rules_with_spacings(around: Str, through: Str) -> Text {
  example_rules
    .replace(`{ "fixed": 5, "percent": 100, "of": "smaller" }`, around)
    .replace(`{ "percent": 100, "of": "mean" }`, through)
}

// The example's rules, with these lists of totals.
pub fn rules_with_totals(all: Str, surface: Str = "") -> Text {
  example_rules
    .replace(`"surface"`, "\"totals\": [{all}], \"surface\"")
    .replace(`"ligament"`, "\"totals\": [{surface}], \"ligament\"")
}

pub const in_300 = `{"length": 100, "within": 300}`

// The example's rules, or others like them, with these added to `repair`.
pub fn rules_with_depths(members: Str, rules: Str = example_rules) -> Text {
  rules.replace(`"join_within": 100`, "\"join_within\": 100, {members}")
}

// Checks these rows, below the usual header, by rules.json.
pub fn check(rows: Str) -> CommandResult {
  write_file("rows.csv", "{header}{rows}")
  run_command("rules.json rows.csv")
}

// Says whether the report has this line, apart from the padding between a table's columns.
pub fn has_line(checked: CommandResult, expected: Str) -> Bool {
  checked.stdout.lines().any(line => line.words().list().join(" ") == expected)
}

const saved_reports = embed "reports/"

// A run that prints the whole of a report in reports/.
pub fn saved_report(name: Str, exit_code: Int) -> CommandResult {
  (_, report) =
    saved_reports.first_where(file => file.0 == "{name}.txt") else panic("there's no such report")
  CommandResult { exit_code, stdout: report.utf8_lossy() }
}

pub fn refusal(message: Str) -> CommandResult {
  CommandResult { exit_code: 2, stderr: "weldcheck: {message}\n" }
}

pub fn broken_cell_on(line: Int) -> CommandResult {
  refusal(
    "rows.csv: line {line}: a quoted cell runs past the end of its line "
      + "(remove any ditto mark or line break)"
  )
}
