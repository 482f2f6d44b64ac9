// What the picture shows. saving.tests has where it may be saved.
import server/scenarios { read_file, run_command, write_file }
import ../main { with_tool }
import ./helpers { example_picture, header, in_300, rules_with_depths, rules_with_totals }

test "the picture names a shallow rejected group, and its repair" with scenarios {
  with_tool(() => {
    write_file("rows.csv", "{header}C,600,60,1,1\n")
    expect run_command("rules.json rows.csv --svg weld.svg").exit_code == 1
    picture = read_file("weld.svg") else panic("the picture was saved")
    expect picture.contains(">R1</text>") and picture.contains(">G1</text>")
  })
}

test "the picture gives a group's reason from each total that rejected it" with scenarios {
  with_tool(() => {
    write_file("rules.json", rules_with_totals(`{"percent": 5}, ` + in_300))
    write_file("rows.csv", "{header}A,1780,30,9,1.5\nB,1870,45,9,1.5\nC,60,40,9,1.5\n")
    expect run_command("rules.json rows.csv --svg weld.svg").exit_code == 1

    picture = read_file("weld.svg") else panic("the picture was saved")
    reasons = "G3: 115 flawed in 1916, but T1 allows 95.8; 115 flawed in 300, but T2 allows 100<"
    expect picture.contains(">{reasons}") and picture.contains(">B, in {reasons}")
    expect picture.contains(">G1: within the limits<")
  })
}

test "the picture shades each cut to its depth, and gives that in its tip" with scenarios {
  with_tool(() => {
    write_file("rules.json", rules_with_depths(`"depth_margin": 7, "min_wall": 3`))
    expect run_command("rules.json weld.csv --svg weld.svg").exit_code == 1

    // R1's flaw is already past min_wall. R2 goes from 10.5 to 16.1, of a wall 240 pixels high.
    expect read_file("weld.svg")
      == example_picture
        .replace(`height="131.9"`, `height="202.3"`)
        .replace("18.5 deep<", "18.5 deep. R1 leaves 0.6 of wall, but min_wall is 3.<")
        .replace("R2: 1845 to 65, 10.5 deep", "R2: 1845 to 65, 16.1 deep")
    expect example_picture.count(`height="131.9"`) == 2 and example_picture.count("10.5 deep") == 2
  })
}
