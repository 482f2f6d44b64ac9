// weldcheck RULES INDICATIONS [--svg FILE]
//
// Reads the two files, prints the report, and exits with the verdict's code.
import cli
import csv
import file_changes
import io
import json
import system
import ./assessment { Assessment, Verdict }
import ./indications { Indications }
import ./outcome
import ./pages
import ./project { Project }
import ./quick_file
import ./report { Report }
import ./source { Source }
import ./svg_drawing { Picture }

// The weld couldn't be checked, or the result couldn't be written. No verdict has this code.
const trouble_exit_code = 2

// Merges a pipe weld's interacting flaws, judges them and plans the repairs. Exits with 0 if the
// weld passes, 1 if it's rejected, 3 if measurements are missing, and 2 if it couldn't be checked.
data Options {
  rules: cli.File,        // JSON: the pipe, and the project's spacing, acceptance and repair rules
  indications: cli.File,  // CSV: id, position, length, depth and optionally height, in mm
  svg: cli.File?,         // also save the unrolled drawing as a picture
}

Options is cli.Cli {
  rules as "RULES", indications as "INDICATIONS", svg as "--svg FILE"
}

data Trouble { message: Text }

// Nothing is written to a path until it has been found safe.
claim never uses files except [
  files.read,
  io.save_or_print,
  file_changes.save_by_writer,
  file_changes.Writer.add,
  file_changes.Writer.flush,
]

claim before file_changes.save_by_writer(path, _, _) { last is_safe_to_write(path) returned true }

claim before io.save_or_print(out, _) {
  if out is some(path) { last is_safe_to_write(path) returned true }
}

fn read_rules(path: Path) -> Project {
  project.read(io.read(path)) catch json.Error(e) { fail Trouble { message: "{path}: {e}" } }
}

// Only a regular file can be read a second time, as it has to be if this returns none.
fn read_quickly(path: Path, rules: Project) -> Indications? {
  if io.stat(path)?.kind != :file { return none }
  file = io.open(path)
  file.fail_if_changed(() => {
    var source = Source(file)
    quick_file.read(edit source, rules.pipe)
  })
}

fn read_indications(path: Path, rules: Project) -> Indications {
  // Whatever stops the quick reader, the plain one gets past it or says what's wrong.
  if (read_quickly(path, rules) catch _ { none }) is some(all) { return all }

  text = io.read_text(path)
  indications.read_file(text, rules.pipe) catch e {
    message = match e {
      csv.ParseError(broken) => "{path}: {broken}"
      indications.InvalidLine(invalid) => "{path}: line {invalid.line}: {invalid.problem}"
    }

    fail Trouble { message }
  }
}

// Says whether the path is a new name or a regular file, and not a link, a pipe or a device.
fn is_ordinary(path: Path) -> Bool {
  found = io.stat_no_follow(path) catch _ { return false }
  (found?.kind else :file) == :file and not "{path}".starts_with("/dev/")
}

// The system writes and syncs a file faster if each write stops at a multiple of this.
const write_size = 256 * 1024

fn add_aligned(edit file: file_changes.Writer, bytes: [u8]) {
  var rest = bytes
  while not rest.is_empty() {
    part = rest.first_items(write_size - file.position() % write_size)
    file.add(part)
    if file.position() % write_size == 0 { file.flush() }
    rest = rest[part.size..]
  }
}

fn is_empty_or_picture(path: Path) -> Bool {
  claim never uses files except [files.read]
  claim every contents: List<u8> {
    if succeeds and io.holds(path.display(), contents) {
      result == (contents.is_empty() or contents.starts_with("<svg"))
    }
  }

  file = io.open(path)
  file.read_exact(0, 1) is none or file.read_exact(0, 4) == "<svg".bytes
}

// Says whether the path is a link to where standard output or error goes, as /dev/stdout is. A
// picture is then written to that stream, and replaces nothing.
fn is_standard_stream(path: Path) -> Bool {
  io.stat_no_follow(path)?.kind == :link
    and (io.is_same_file(path, "/dev/stdout") or io.is_same_file(path, "/dev/stderr"))
}

fn is_safe_to_write(path: Path) -> Bool {
  io.stat(path)?.kind != :file
    or (is_empty_or_picture(path) catch _ { false })
    or is_standard_stream(path)
}

fn save_picture(path: Path, weld: Assessment, options: Options) {
  if io.is_same_file(path, options.rules.path())
      or io.is_same_file(path, options.indications.path()) {
    fail Trouble { message: "{path}: the picture would overwrite an input" }
  }

  if not is_safe_to_write(path) {
    fail Trouble { message: "{path}: the picture would overwrite a file that isn't a picture" }
  }

  picture = Picture(weld)
  if is_ordinary(path) {
    file_changes.save_by_writer(
      path,
      (edit file) => pages.write(picture, page => add_aligned(edit file, page)),
    )
  } else {
    io.save_or_print(path, add => pages.write_in_turn(picture, add))
  }
}

fn run(options: Options) -> Verdict {
  // A weld only passes if every indication that was read is measured, and within the limits.
  claim if succeeds and result == :pass {
    any read_rules(_) returned given {
      any read_indications(_, _) returned all {
        all.unmeasured.is_empty()
          and given.acceptance.is_met(all.flaws(), given.pipe)
          and every each in all.measured {
            given.acceptance.accepts(each.flaw.unpacked(), given.pipe)
          }
      }
    }
  }

  // The verdict is that of the groups which those indications make, under the rules that were read.
  claim if succeeds {
    any read_rules(_) returned given {
      any read_indications(_, _) returned all {
        any assessment.assess(_, _) returned assessed {
          outcome.is_outcome(assessed.groups.boxes, all.flaws(), given.spacing, given.pipe)
            and (result != :reject) == given.acceptance.is_met(assessed.groups.boxes, given.pipe)
            and (result == :reject or (result == :pass) == all.unmeasured.is_empty())
        }
      }
    }
  }

  rules = read_rules(options.rules.path())
  weld = assessment.assess(read_indications(options.indications.path(), rules), rules)
  if options.svg is some(file) { save_picture(file.path(), weld, options) }

  // Stdout.write never waits, so it can run beside the other cores. with_stdout reports lost
  // output.
  io.with_stdout(_ => pages.write(Report(weld), page => Stdout.write(page)))
  weld.verdict()
}

fn main() -> u8 {
  // Apart from `--help`, only a pass exits with 0.
  claim result != 0 or run returned :pass or cli.report called

  options = cli.read<Options>("weldcheck") catch e { return cli.report(e) }
  verdict = run(options) catch e {
    message = match e {
      Trouble(trouble) => trouble.message
      io.Error(failed) => failed.unquoted()
    }

    return io.report(trouble_exit_code, "weldcheck: {system.unquoted_line(message)}")
  }

  verdict.exit_code
}
