// The table of repairs: which groups each cut lists, how deep it goes, and when it's flagged.
import sim
import server/scenarios { CommandResult, read_file, run_command, write_file }
import ../main { with_tool }
import ../units { Mm, shown }
import ./helpers {
  RowCount, check, example_report, has_line, header, in_300, rules_with_depths, rules_with_totals,
  saved_report,
}

type UnderWall = Int where 0 <= it < 19_100

test "a group just past the datum is listed in the cut that crosses it" with scenarios {
  with_tool(() => {
    expect check("A,5,10,12,7\nB,900,10,12,7\n").stdout.ends_with("""
      Repair  From   To  Length  Depth  Groups
      R1       855  955     100     12  G2
      R2      1876   60     100     12  G1
      Repair 200 of 1916 in all.

      """)
  })
}

test "a cut goes below its deepest group, as far as the inner surface" with scenarios {
  with_tool(() => {
    write_file("rules.json", rules_with_depths(`"depth_margin": 2`))
    checked = run_command("rules.json weld.csv")
    expect has_line(checked, "R1 600 877 277 19.1 G2, G3")
    expect has_line(checked, "R2 1845 65 136 12.5 G7")
    expect checked == saved_report("cut_to_inner_surface", exit_code: 1)
  })
}

test "a cut stops where it would leave less than min_wall" with scenarios {
  with_tool(() => {
    write_file("rules.json", rules_with_depths(`"depth_margin": 2, "min_wall": 3`))
    checked = check("A,200,90,9,3\nB,700,90,15,3\nC,1200,30,12,1.5\n")
    expect has_line(checked, "R1 175 315 140 11 G1")
    expect has_line(checked, "R2 675 815 140 16.1 G2")
    expect checked == saved_report("cut_to_min_wall", exit_code: 1)
  })
}

test "min_wall stops a cut to the micrometre" with scenarios {
  with_tool(() => {
    write_file("rules.json", rules_with_depths(`"depth_margin": 2, "min_wall": 3`))
    checked = check("A,100,90,14.099,3\nB,500,90,14.1,3\nC,900,90,14.101,3\nD,1300,90,16.1,3\n")
    expect has_line(checked, "R1 75 215 140 16.099 G1")
    expect has_line(checked, "R3 875 1015 140 16.1 G3")
    expect checked == saved_report("cut_to_the_micrometre", exit_code: 1)
  })
}

test "joined cuts, and those for a total, get the depth margin once" with scenarios {
  with_tool(() => {
    write_file(
      "rules.json",
      rules_with_depths(`"depth_margin": 1.25, "min_wall": 3`, rules_with_totals(in_300)),
    )
    checked = check(
      "A,1800,80,6,3\nB,60,80,11.5,3\nC,900,30,9,1.5\nD,980,45,8,1.5\nE,1080,40,9,1.5\nF,500,20,,1\n"
    )
    expect has_line(checked, "R1 952.5 1052.5 100 9.25 G3")
    expect has_line(checked, "R2 1775 165 306 12.75 G1, G5")
    expect checked == saved_report("cuts_joined", exit_code: 1)
  })
}

test "min_wall by itself deepens no cut" with scenarios {
  with_tool(() => {
    write_file("rules.json", rules_with_depths(`"min_wall": 3`))
    checked = check("A,200,90,9,3\nB,700,90,15,3\n")
    expect has_line(checked, "R1 175 315 140 9 G1")
    expect has_line(checked, "R2 675 815 140 15 G2")
    expect checked == saved_report("cuts_with_no_margin", exit_code: 1)
  })
}

test "a cut may end inside an accepted flaw, and doesn't list it" with scenarios {
  with_tool(() => {
    write_file("rules.json", rules_with_depths(`"depth_margin": 2, "min_wall": 3`))
    checked = check("A,100,160,9,0.5\nB,150,20,11.5,1\n")
    expect has_line(checked, "G2 150 170 20 11.5 1 accepted B")
    expect has_line(checked, "R1 75 285 210 11 G1")
    expect checked == saved_report("cut_into_accepted_flaw", exit_code: 1)
  })
}

test "a group that reaches into min_wall is still cut out whole, and flagged" with scenarios {
  with_tool(() => {
    write_file("rules.json", rules_with_depths(`"depth_margin": 2, "min_wall": 3`))
    expect run_command("rules.json weld.csv") == CommandResult {
      exit_code: 1,
      stdout: example_report.replace("136   10.5  G7", "136   12.5  G7")
        + "R1 leaves 0.6 of wall, but min_wall is 3.\n",
    }

    expect example_report.contains("277   18.5  G2, G3")
  })
}

test "each repair that leaves less than min_wall is flagged, to the micrometre" with scenarios {
  with_tool(() => {
    write_file("rules.json", rules_with_depths(`"depth_margin": 2, "min_wall": 3`))
    checked = check("A,100,90,16.1,3\nroot,640,60,19.1,2\nB,1200,90,16.101,3\nC,1600,20,18.5,1\n")
    expect has_line(checked, "R2 leaves 0 of wall, but min_wall is 3.")
    expect has_line(checked, "R3 leaves 2.999 of wall, but min_wall is 3.")
    expect checked == saved_report("cuts_flagged", exit_code: 1)
  })
}

test "the report and the picture flag just the repairs whose Depth leaves less than min_wall" (
  least: UnderWall,
  margin: UnderWall,
  count: RowCount,
) with scenarios {
  (wall, min_wall) = (Mm(19.1), Mm.units(least))
  var rows = ""
  for id in 0..count {
    near_limit = 19_100 - least + Sim.below(3) - 1
    depth = sim.one_of([near_limit.clamp(1, 19_100), 19_100, 1 + Sim.below(19_100)])
    rows.add("{id},{Sim.below(1916)},{sim.one_of([5, 151])},{Mm.units(depth)},0.001\n")
  }

  with_tool(() => {
    write_file(
      "rules.json",
      rules_with_depths("\"depth_margin\": {Mm.units(margin)}, \"min_wall\": {min_wall}"),
    )
    write_file("rows.csv", "{header}{rows}")
    checked = run_command("rules.json rows.csv --svg weld.svg")
    picture = read_file("weld.svg") else panic("the picture was saved")
    (table, ending) = checked.stdout.cut_text(" in all.\n")

    var warnings = ""
    for line in table.lines().filter(line => line.get(0) == 'R' and line[1].is_digit()) {
      [name, from, to, _, depth, ..] = line.words().list() else panic("a repair has six cells")
      left = wall - (Mm.read(depth) else panic("a depth is a number"))
      var tip = "<title>{name}: {from} to {to}, {depth} deep"
      if left < min_wall {
        warning = "{name} leaves {shown(left)} of wall, but min_wall is {shown(min_wall)}."
        warnings.add("{warning}\n")
        tip.add(". {warning}")
      }

      // A repair across the datum has two shapes.
      expect picture.count("{tip}<") == picture.count("<title>{name}: ") > 0
    }

    expect (ending else "") == warnings and not table.contains("min_wall")
  })
}
