// What a rules file has to give, and what it may leave out.
import server/scenarios { CommandResult, read_file, run_command, write_file }
import ../main { with_tool }
import ./helpers {
  check, example_picture, example_report, example_rules, header, in_300, refusal, rules_with_depths,
  rules_with_spacings, rules_with_totals, saved_report,
}

test "a spacing that lacks its number stops the check, and no picture is saved" with scenarios {
  (around, through, message) = each(
    (
      `{ "percent": 100 }`,
      `{ "of": "mean" }`,
      `"spacing.through": has "of" but no "percent". Add "percent", or remove "of" and give "fixed"`,
    ),
    (
      `{ "fixed": 5, "of": "smaller" }`,
      `{ "percent": 100 }`,
      `"spacing.around": has "of" but no "percent". Add "percent", or remove "of" and give "fixed"`,
    ),
    (
      `{ "percent": 100 }`,
      `{}`,
      `"spacing.through": has no number. Add "fixed", "percent" or both`,
    ),
  )

  with_tool(() => {
    write_file("rules.json", rules_with_spacings(around, through))
    write_file("rows.csv", "{header}E,790,30,6,3\nF,828,24,9.5,2.5\n")
    expect run_command("rules.json rows.csv --svg weld.svg") == refusal("rules.json: {message}")
    expect read_file("weld.svg") is none
  })
}

test "a stated spacing of 0 merges only flaws that touch" with scenarios {
  with_tool(() => {
    write_file("rules.json", rules_with_spacings(`{ "percent": 100 }`, `{ "fixed": 0 }`))
    checked = check("E,790,30,6,3\nF,828,24,9.5,2.5\nG,1180,22,4,1.5\nH,1224,10,5,1\n")
    expect checked.exit_code == 0
    expect checked.stdout.ends_with("""
      G1      790   820      30      6       3  accepted  E
      G2      828   852      24    9.5     2.5  accepted  F
      G3     1180  1234      54      5     2.5  accepted  G, H

      """)
  })
}

test "a null for the surface's limits stops the check, but they may be left out" with scenarios {
  (start, some(rest)) = example_rules.cut_text(",\n    \"surface\"") else panic("there's a surface")
  (_, some(end)) = rest.cut_text("\n    }") else panic("the surface ends")
  with_tool(() => {
    expect check("A,10,20,18.5,2.8\n").exit_code == 1
    write_file("rules.json", start + end)
    expect check("A,10,20,18.5,2.8\n").exit_code == 0
    write_file("rules.json", "{start}, \"surface\": null{end}")
    expect run_command("rules.json rows.csv --svg weld.svg")
      == refusal(`rules.json: "acceptance.surface": is null`)
    expect read_file("weld.svg") is none
  })
}

test "empty lists of totals change nothing" with scenarios {
  with_tool(() => {
    write_file("rules.json", rules_with_totals(""))
    expect run_command("rules.json weld.csv --svg weld.svg")
      == CommandResult { exit_code: 1, stdout: example_report }
    expect read_file("weld.svg") == example_picture
  })
}

test "a total without exactly one limit, or with no stretch, stops the check" with scenarios {
  (total, message) = each(
    (`{"within": 300}`, `"acceptance.totals[1]": has no limit. Add "length" or "percent"`),
    (
      `{"length": 1, "percent": 1}`,
      `"acceptance.totals[1]": has both "length" and "percent". Remove one`,
    ),
    (`{"length": 1, "within": 0}`, `"acceptance.totals[1].within": must be more than 0`),
  )

  with_tool(() => {
    write_file("rules.json", rules_with_totals("{in_300}, {total}"))
    expect check("A,100,10,9,1\n") == refusal("rules.json: {message}")
  })
}

test "a depth margin and a min_wall of 0 change nothing" with scenarios {
  with_tool(() => {
    write_file("rules.json", rules_with_depths(`"depth_margin": 0, "min_wall": 0`))
    expect run_command("rules.json weld.csv --svg weld.svg")
      == CommandResult { exit_code: 1, stdout: example_report }
    expect read_file("weld.svg") == example_picture
  })
}

test "a negative depth margin stops the check" with scenarios {
  with_tool(() => {
    write_file("rules.json", rules_with_depths(`"depth_margin": -1`))
    expect check("A,200,90,9,3\n")
      == refusal(`rules.json: "repair.depth_margin": must be 0 to 1000000`)
  })
}

test "a min_wall that isn't less than the wall stops the check, even with no flaws" with scenarios {
  with_tool(() => {
    write_file("rules.json", rules_with_depths("\"min_wall\": {each("19.1", "19.101")}"))
    expect check(each("", "A,200,90,9,3\n"))
      == refusal(`rules.json: "repair.min_wall" must be less than "pipe.wall"`)
  })
}

test "a weld passes with a min_wall just under its wall" with scenarios {
  with_tool(() => {
    write_file("rules.json", rules_with_depths(`"depth_margin": 2, "min_wall": 19.099`))
    checked = check("A,200,30,9,1.5\nB,700,40,12,2\n")
    expect checked == saved_report("pass_with_large_min_wall", exit_code: 0)
  })
}
