// The rows of an indications file: blank ones, quoted cells and ids.
import sim
import server/scenarios { CommandResult, read_file, run_command, write_file }
import ../main { with_tool }
import ./helpers {
  broken_cell_on, check, example_report, example_weld, header, refusal, saved_report,
}

test "a last line of spaces is skipped, and so is an empty row above the header" with scenarios {
  with_tool(() => {
    write_file("rows.csv", each("{example_weld}  \n", ",,,,\n{example_weld}"))
    expect run_command("rules.json rows.csv")
      == CommandResult { exit_code: 1, stdout: example_report }
  })
}

test "blank rows change nothing, wherever they are and however wide" (blanks: List<(u8, u8)>)
    with scenarios {
  var lines = example_weld.lines().map(line => Text(line))
  for (place, width) in blanks {
    cells = List.filled_by(Int(width % 8), _ => Text(sim.one_of(["", " ", "\t", `""`, "\u{a0}"])))
    lines.insert(Int(place) % (lines.size + 1), cells.join(","))
  }

  with_tool(() => {
    write_file("rows.csv", lines.join("\n"))
    expect run_command("rules.json rows.csv")
      == CommandResult { exit_code: 1, stdout: example_report }
  })
}

test "a quoted cell on one line may hold commas and quotes" with scenarios {
  with_tool(() => {
    write_file(
      "notes.csv",
      [
        "id,position,length,depth,height,note",
        `A,100,10,9,1,"porosity, light"`,
        `B,400,10,9,1,""""`,
        `C,800,300,9,5,"24"" pipe"`,
      ].join("\n"),
    )

    checked = run_command("rules.json notes.csv")
    expect checked.exit_code == 1 and checked.stdout.contains("\n3 indications in 3 groups.")
    expect checked == check("A,100,10,9,1\nB,400,10,9,1\nC,800,300,9,5\n")
  })
}

test "ditto marks stop the check, and no picture is saved" with scenarios {
  (rows, line) = each(
    ("{header.trim()},note\nA,100,10,9,1,porosity\nB,400,10,9,1,\"\nC,800,300,9,5,\"\n", 3),
    (
      "id,remark,position,length,depth,height\r\n\r\nA,slag,100,10,9,1\r\n"
        + "B,\",400,300,9,5\r\nC,\",800,10,9,1\r\n",
      4,
    ),
  )

  with_tool(() => {
    write_file("rows.csv", rows)
    expect run_command("rules.json rows.csv --svg weld.svg") == broken_cell_on(line)
    expect read_file("weld.svg") is none
  })
}

test "a spreadsheet's file is checked, with its own order, padding and empty rows" with scenarios {
  lines = [
    "\u{feff},,,,,",
    "Depth, Note ,ID,HEIGHT,Length,Position",
    ` 18.5 ,"crack, deep", A ,17.5,10,400`,
    ",,",
    `"9",slag,B,1,30,1900`,
    ",,C,1,12,",
    "",
  ]

  with_tool(() => {
    write_file("rows.csv", lines.join("\r\n") + "\r\n")
    expect run_command("rules.json rows.csv") == saved_report("spreadsheet", exit_code: 1)
  })
}

test "a repeated id stops the check, even with spaces around it" with scenarios {
  with_tool(() => {
    expect check("A,100,10,9,1\nB,400,10,9,1\n A ,800,10,9,1\n")
      == refusal(`rows.csv: line 4: the id "A" is also on line 2`)
  })
}
