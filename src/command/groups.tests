// Which flaws merge, and the size that a group is judged by.
import server/scenarios { write_file }
import ../main { with_tool }
import ./helpers { check, example_rules, has_line, saved_report }

test "a flaw whose ends interact around the back is reported and cut out as a ring" with scenarios {
  with_tool(() => {
    checked = check("A,100,957,5,1\nB,100,958,14,1\n")
    expect has_line(checked, "G1 0 1916 1916 14 1 REJECTED B")
    expect has_line(checked, "G2 100 1057 957 5 1 REJECTED A")
    expect checked == saved_report("ring", exit_code: 1)
  })
}

test "a merged box interacts by its own size" with scenarios {
  with_tool(() => {
    checked = check("A,100,20,6,2\nB,125,20,9,2\nC,100,4,12,1\n")
    expect has_line(checked, "G1 100 145 45 12 8 REJECTED A, C, B")
    expect checked == saved_report("group_by_merged_box", exit_code: 1)
  })
}

test "a flaw that's judged out to the surface still merges by its measured size" with scenarios {
  with_tool(() => {
    expect check("A,100,20,2,0.5\nB,100,20,4.4,1\n")
      == saved_report("surface_flaw_not_merged", exit_code: 0)
    expect has_line(check("A,100,20,2,2\nB,100,20,4.4,1\n"), "G1 100 120 20 4.4 4.4 REJECTED A, B")
  })
}

test "empty surface limits reject a flaw at exactly the ligament, and none deeper" with scenarios {
  rules = example_rules
    .replace(`{ "height": 2, "length": 50 },`, "")
    .replace(`{ "height": 3, "length": 25 }`, "")

  with_tool(() => {
    write_file("rules.json", rules)
    checked = check("A,100,5,1.7,0.2\nB,700,5,1.701,0.2\n")
    expect has_line(checked, "G1: the rules allow no surface flaw")
    expect checked == saved_report("no_surface_flaw_allowed", exit_code: 1)
  })
}
