// Where the picture may be saved, and what's left untouched. test/run.sh tries pipes and devices.
import file_details
import io
import sim
import server/scenarios {
  CommandResult, check_all_or_nothing, main_host, read_file, run_command, write_file,
}
import ../main { with_tool }
import ./helpers {
  broken_cell_on, example_picture, example_report, example_rules, example_weld, header, refusal,
}

fn not_a_picture(path: Str) -> CommandResult {
  refusal("{path}: the picture would overwrite a file that isn't a picture")
}

// How the name after --svg leads to a file.
type Route = direct | link | link_to_link | hard_link

fn Route.name_for(self, file: Path) -> Path {
  main_host().run_function(() => match self {
    :direct => {}
    :link => file_details.make_symlink(file, "out.svg")
    :link_to_link => {
      file_details.make_symlink(file, "between")
      file_details.make_symlink("between", "out.svg")
    }
    :hard_link => file_details.make_hard_link(file, "out.svg")
  })

  if self is :direct { file } else { "out.svg" }
}

// Unlike `read_file`, this follows links.
fn contents_at(path: Path) -> List<u8> { main_host().run_function(() => io.read(path)) }

test "the picture is saved beside the report, but never over an input" with scenarios {
  with_tool(() => {
    expect run_command("rules.json weld.csv --svg weld.svg")
      == CommandResult { exit_code: 1, stdout: example_report }
    expect read_file("weld.svg") == example_picture

    input = each("weld.csv", "rules.json")
    expect run_command("rules.json weld.csv --svg {input}")
      == refusal("{input}: the picture would overwrite an input")
    expect read_file("weld.csv") == example_weld and read_file("rules.json") == example_rules
  })
}

test "an earlier picture is replaced" with scenarios {
  with_tool(() => {
    write_file("old.svg", "<svg xmlns=\"http://www.w3.org/2000/svg\"></svg>\n")
    write_file("weld-1.csv", "{header}C,600,60,1,1\n")
    checked = run_command("rules.json weld-1.csv --svg old.svg")
    expect checked.exit_code == 1 and checked == run_command("rules.json weld-1.csv --svg new.svg")
    expect read_file("old.svg") == read_file("new.svg")
  })
}

test "with the picture's name forgotten, another weld's measurements are kept" with scenarios {
  with_tool(() => {
    write_file("weld-1.csv", "{header}C,600,60,1,1\n")
    write_file("weld-2.csv", "{header}A,100,20,9,1\n")
    expect run_command("rules.json --svg weld-1.csv weld-2.csv") == not_a_picture("weld-1.csv")
    expect read_file("weld-1.csv") == "{header}C,600,60,1,1\n"
  })
}

test "a file is replaced only if it's empty or a picture, however it's reached" (rest: List<u8>)
    with scenarios {
  start = each("", "<", "<sv", "<svg", "<SVG", " <svg", "\u{feff}<svg", "<?xml?><svg", header)
  contents = concat([start, sim.one_of([[], rest])])
  route = sim.one_of(Route.all)
  file: Path = if Sim.below(2) == 0 { "kept.svg" } else { "/dev/shm/kept" }
  with_tool(() => {
    write_file("{file}", contents)
    name = route.name_for(file)
    checked = run_command("rules.json weld.csv --svg {name}")
    if contents.is_empty() or contents.first_items(4) == "<svg".bytes {
      expect checked == CommandResult { exit_code: 1, stdout: example_report }
      expect contents_at(name) == example_picture.bytes
    } else {
      expect checked == not_a_picture("{name}")
      expect contents_at(name) == contents and contents_at(file) == contents
    }
  })
}

test "a file that can't be read isn't replaced, whatever it holds" with scenarios {
  contents = each("", example_picture, example_weld)
  with_tool(() => {
    write_file("kept.svg", contents)
    name = each(Route.all).name_for("kept.svg")
    main_host().run_function(() => file_details.chmod("kept.svg", 0o200))
    expect run_command("rules.json weld.csv --svg {name}") == not_a_picture("{name}")
    expect read_file("kept.svg") == contents
  })
}

test "a link to a name that's free gets the picture" with scenarios {
  with_tool(() => {
    name = each(Route.link, Route.link_to_link).name_for("new.svg")
    expect run_command("rules.json weld.csv --svg {name}").exit_code == 1
    expect read_file("new.svg") == example_picture
  })
}

test "a check that stops leaves an earlier picture alone" with scenarios {
  with_tool(() => {
    write_file("weld.svg", "<svg>old")
    write_file("rows.csv", "{header}A,10,5,9,\"\nB,20,5,9,\"\n")
    expect run_command("rules.json rows.csv --svg weld.svg") == broken_cell_on(2)
    expect read_file("weld.svg") == "<svg>old"
  })
}

test "whatever fails, the picture is the old one or the new one" with scenarios {
  with_tool(() => {
    write_file("sound.csv", header)
    write_file("weld.svg", "<svg>old")
    check_all_or_nothing("rules.json sound.csv --svg weld.svg")
  })
}
