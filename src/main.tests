// These tests run the real main on a simulated machine. They're about its verdicts and exit codes,
// and command/ has those for each other topic.
import server/scenarios { CommandResult, run_command, write_file }
import ./command/helpers { check, example_report, example_rules, example_weld, header, refusal }

// The machine starts with the example's rules.json and weld.csv.
pub fn with_tool(scene: fn()) {
  files = [("rules.json", example_rules), ("weld.csv", example_weld)]
  scenarios.run(main, autostart: false, files: files.map(x => (x.0, x.1.bytes)), scene)
}

test "the example weld is rejected, with its rows in either order" with scenarios {
  with_tool(() => {
    expected = CommandResult { exit_code: 1, stdout: example_report }
    expect run_command("rules.json weld.csv") == expected
    expect check(example_weld.lines()[1..].reversed().join("\n")) == expected
  })
}

test "a weld within the limits passes" with scenarios {
  with_tool(() => {
    passed = check(each("", "A,10,150,9,2\n"))
    expect passed.exit_code == 0
    expect passed.stdout.starts_with("PASS: no group is outside the limits\n")
    expect not passed.stdout.contains("Repair")
  })
}

test "a weld with any cell left blank doesn't pass" with scenarios {
  with_tool(() => {
    blank = each(0..4)
    var cells = ["500", "5", "9", "1"]
    cells[blank] = ""
    checked = check("A,10,5,9,1\nB,{cells.join(",")}\n")
    expect checked.exit_code == 3
    expect checked.stdout.starts_with("INCOMPLETE: measurements are missing for 1 indication\n")
    expect checked.stdout.contains("provisional  A\n")
      and checked.stdout.contains("UNMEASURED   B\n")
    expect checked.stdout.ends_with("\nB: {["position", "length", "depth", "height"][blank]}\n")
  })
}

test "an indication with a missing measurement isn't rejected, however long it is" with scenarios {
  with_tool(() => {
    checked = check("A,10,900,9,")
    expect checked.exit_code == 3 and checked.stdout.contains("UNMEASURED  A\n")
    expect not checked.stdout.contains("Repair")
  })
}

test "a rejection also tells of missing measurements" with scenarios {
  with_tool(() => {
    checked = check("A,10,151,9,2\n\u{1b}[2J,,,9,1\n")
    expect checked.exit_code == 1
    expect checked.stdout.lines()[0]
      == "REJECT: 1 group is outside the limits, and measurements are missing for 1 indication"
    expect not checked.stdout.contains("\u{1b}")
  })
}

test "bad input gets no verdict" with scenarios {
  with_tool(() => {
    expect run_command("rules.json x") == refusal("x: no such file or folder")
    expect check("A,10,5,20,1\n")
      == refusal("rows.csv: line 2: depth 20 is outside 0.001 to 19.1 mm")
    expect check("A,10,5\n")
      == refusal("rows.csv: a row has a different number of cells than the header, on line 2")
    write_file("rules.json", example_rules.replace("margin", "margins"))
    expect check("")
      == refusal(`rules.json: "repair": line 21: margins isn't allowed here. Did you mean margin?`)
    expect run_command("rules.json").exit_code == 2
  })
}

test "a damaged file is checked or refused, without a panic" (
  is_in_rules: Bool,
  position: u16,
  new_byte: u8?,
) with scenarios {
  var damaged = copy (if is_in_rules { example_rules } else { example_weld }).bytes
  at = Int(position) % damaged.size
  if new_byte is some(byte) { damaged[at] = byte } else { damaged.truncate(at) }
  with_tool(() => {
    write_file(if is_in_rules { "rules.json" } else { "weld.csv" }, damaged)
    checked = run_command("rules.json weld.csv")
    expect checked.exit_code <= 3 and checked.stdout.is_empty() == (checked.exit_code == 2)
  })
}
