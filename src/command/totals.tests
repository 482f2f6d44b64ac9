// The groups that totals reject, and the table of totals.
import server/scenarios { write_file }
import ../main { with_tool }
import ./helpers { check, has_line, in_300, rules_with_totals, saved_report }

test "a stretch across the datum loses only its longest group" with scenarios {
  with_tool(() => {
    write_file("rules.json", rules_with_totals(in_300))
    checked = check("A,1780,30,9,1.5\nB,1870,45,9,1.5\nC,60,40,9,1.5\nD,900,80,9,1.5\n")
    expect has_line(checked, "G4: 115 flawed in 300, but T1 allows 100")
    expect has_line(checked, "T1 all 300 100 115 1780 80")
    expect checked == saved_report("total_across_datum", exit_code: 1)
  })
}

test "the whole weld loses its longest groups, and those of equal length together" with scenarios {
  with_tool(() => {
    write_file("rules.json", rules_with_totals(`{"percent": 12}`))
    checked =
      check("A,100,90,9,1.5\nB,450,70,9,1.5\nC,800,70,9,1.5\nD,1150,60,9,1.5\nE,1500,40,9,1.5\n")
    expect has_line(checked, "G1: 330 flawed in 1916, but T1 allows 229.92")
    expect has_line(checked, "G2: 240 flawed in 1916, but T1 allows 229.92")
    expect has_line(checked, "G3: 240 flawed in 1916, but T1 allows 229.92")
    expect checked == saved_report("total_of_whole_weld", exit_code: 1)
  })
}

test "equal groups that are slightly over a total can cost the whole weld" with scenarios {
  with_tool(() => {
    write_file("rules.json", rules_with_totals(`{"percent": 12}`))
    checked = check(List.filled_by(12, i => "P{i + 1},{i * 160},20,9,1\n").join(""))
    expect has_line(checked, "T1 all 1916 229.92 240 0 0")
    expect has_line(checked, "Repair 1916 of 1916 in all.")
    expect checked == saved_report("total_with_ties", exit_code: 1)
  })
}

test "groups count once where they overlap, with their gaps, and exactly the limit passes"
    with scenarios {
  with_tool(() => {
    write_file("rules.json", rules_with_totals(`{"length": 100, "within": 300}, {"percent": 12}`))
    checked = check(
      "A,200,60,5,1\nB,230,40,14,1\nC,440,10,9,1\nD,458,12,9,1\nE,1000,50,9,1\nF,1400,79.92,9,1\n"
    )
    expect has_line(checked, "T1 all 300 100 100 200 100")
    expect has_line(checked, "T2 all 1916 229.92 229.92 0 229.92")
    expect checked == saved_report("total_just_met", exit_code: 0)
  })
}

test "a group that fails by its own size is found, but costs its neighbours nothing"
    with scenarios {
  with_tool(() => {
    write_file("rules.json", rules_with_totals(in_300))
    checked = check("A,500,30,12,5\nB,600,50,9,1\nC,720,45,9,1\n")
    expect has_line(checked, "REJECT: 1 group is outside the limits")
    expect has_line(checked, "T1 all 300 100 125 500 95")
    expect checked == saved_report("total_with_large_group", exit_code: 1)
  })
}

test "a surface total counts and rejects only surface groups" with scenarios {
  with_tool(() => {
    write_file(
      "rules.json",
      rules_with_totals(
        `{"length": 100, "within": 300}, {"percent": 8}`,
        `{"length": 25, "within": 300}`,
      ),
    )
    checked = check("A,300,30,19.1,1\nB,400,20,2.5,1\nC,520,60,9,1\nD,1200,48,9,1\n")
    expect has_line(checked, "T3 surface 300 25 50 300 20")
    expect has_line(checked, "G1: 50 flawed in 300, but T3 allows 25")
    expect checked == saved_report("total_of_surface", exit_code: 1)
  })
}

test "an unmeasured indication counts for no total, and still stops a pass" with scenarios {
  with_tool(() => {
    write_file("rules.json", rules_with_totals(in_300))
    checked = check("A,100,40,9,1\nB,220,45,9,1\nC,330,90,,1\n")
    expect has_line(checked, "T1 all 300 100 85 100 85")
    expect checked == saved_report("total_with_unmeasured", exit_code: 3)
  })
}

test "a stretch is no longer than a small pipe" with scenarios {
  with_tool(() => {
    write_file(
      "rules.json",
      rules_with_totals(`{"percent": 25, "within": 300}, {"length": 70, "within": 100}`)
        .replace("1916", "189.5"),
    )
    checked = check("A,20,30,9,1\nB,120,25,9,1\n")
    expect has_line(checked, "T1 all 189.5 47.375 55 0 25")
    expect checked == saved_report("total_on_small_pipe", exit_code: 1)
  })
}

test "the table of totals follows the drawing if there are no indications" with scenarios {
  with_tool(() => {
    write_file("rules.json", rules_with_totals(in_300, `{"percent": 0}`))
    checked = check("")
    expect checked.exit_code == 0
    expect checked.stdout.ends_with("""
      = to repair

      Total  Flaws    Within  Limit  Found  From  Remaining
      T1     all         300    100      0     0          0
      T2     surface    1916      0      0     0          0

      """)
  })
}
