// weldcheck RULES INDICATIONS [--svg FILE]
//
// Reads the two files, prints the report, and exits with the verdict's code.
import cli
import csv
import file_changes
import io
import json
import system
import ./assessment { Assessment, Verdict }
import ./indications { Indications }
import ./outcome
import ./pages
import ./picture_file
import ./plain_file
import ./project { Project }
import ./quick_file
import ./report { Report }
import ./sheet { InvalidLine, Sheet }
import ./source { Source }
import ./svg_drawing { Picture }

// The weld couldn't be checked, or the result couldn't be written. No verdict has this code.
const trouble_exit_code = 2

// Merges a pipe weld's interacting flaws, judges them and plans the repairs. Exits with 0 if the
// weld passes, 1 if it's rejected, 3 if measurements are missing, and 2 if it couldn't be checked.
data Options {
  rules: cli.File,        // JSON: the pipe, and the project's spacing, acceptance and repair rules
  indications: cli.File,  // CSV: id, position, length, depth and optionally height, in mm
  svg: cli.File?,         // also save the unrolled drawing as a picture
}

Options is cli.Cli {
  rules as "RULES", indications as "INDICATIONS", svg as "--svg FILE"
}

data Trouble { message: Text }

// Nothing is written to a path until it has been found safe.
claim never uses files except [
  files.read,
  io.save_or_print,
  file_changes.save_by_writer,
  file_changes.Writer.add,
  file_changes.Writer.flush,
]

claim before file_changes.save_by_writer(path, _, _) {
  last picture_file.destination_of(path, _) returned :file
}

claim before io.save_or_print(out, _) {
  if out is some(path) {
    last picture_file.destination_of(path, _) returned :indirect_file | :stream
  }
}

fn read_rules(path: Path) -> Project {
  project.read(io.read(path)) catch json.Error(e) { fail Trouble { message: "{path}: {e}" } }
}

// Only a regular file can be read a second time, as it has to be if this returns none.
fn read_quickly(path: Path, rules: Project) -> Sheet? {
  if io.stat(path)?.kind != :file { return none }
  file = io.open(path)
  file.fail_if_changed(() => {
    var source = Source(file)
    quick_file.read(edit source, rules.pipe)
  })
}

fn read_sheet(path: Path, rules: Project) -> Sheet {
  // Whatever stops the quick reader, the plain one gets past it or says what's wrong.
  if (read_quickly(path, rules) catch _ { none }) is some(found) { return found }
  plain_file.read(io.read_text(path), rules.pipe)
}

fn read_indications(path: Path, rules: Project) -> Indications {
  read_sheet(path, rules).into_indications() catch e {
    message = match e {
      csv.ParseError(broken) => "{path}: {broken}"
      InvalidLine(invalid) => "{path}: line {invalid.line}: {invalid.problem}"
      io.Error(failed) => fail failed
    }

    fail Trouble { message }
  }
}

fn save_picture(path: Path, weld: Assessment, options: Options) {
  inputs = [options.rules.path(), options.indications.path()]
  picture_file.save(Picture(weld), path, inputs) catch picture_file.Refusal(refusal) {
    fail Trouble { message: "{path}: {refusal.message}" }
  }
}

fn run(options: Options) -> Verdict {
  // A weld only passes if every indication that was read is measured, and within the limits.
  claim if succeeds and result == :pass {
    any read_rules(_) returned given {
      any read_indications(_, _) returned all {
        all.unmeasured.is_empty()
          and given.acceptance.is_met(all.flaws(), given.pipe)
          and every each in all.measured {
            given.acceptance.accepts(each.flaw.unpacked(), given.pipe)
          }
      }
    }
  }

  // The verdict is that of the groups which those indications make, under the rules that were read.
  claim if succeeds {
    any read_rules(_) returned given {
      any read_indications(_, _) returned all {
        any assessment.assess(_, _) returned assessed {
          outcome.is_outcome(assessed.groups.boxes, all.flaws(), given.spacing, given.pipe)
            and (result != :reject) == given.acceptance.is_met(assessed.groups.boxes, given.pipe)
            and (result == :reject or (result == :pass) == all.unmeasured.is_empty())
        }
      }
    }
  }

  rules = read_rules(options.rules.path())
  weld = assessment.assess(read_indications(options.indications.path(), rules), rules)
  if options.svg is some(file) { save_picture(file.path(), weld, options) }

  // Stdout.write never waits, so it can run beside the other cores. with_stdout reports lost
  // output.
  io.with_stdout(_ => pages.write(Report(weld), page => Stdout.write(page)))
  weld.verdict()
}

fn main() -> u8 {
  // Apart from `--help`, only a pass exits with 0.
  claim result != 0 or run returned :pass or cli.report called

  options = cli.read<Options>("weldcheck") catch e { return cli.report(e) }
  verdict = run(options) catch e {
    message = match e {
      Trouble(trouble) => trouble.message
      io.Error(failed) => failed.unquoted()
    }

    return io.report(trouble_exit_code, "weldcheck: {system.unquoted_line(message)}")
  }

  verdict.exit_code
}
