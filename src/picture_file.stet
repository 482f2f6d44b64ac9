// Saves the picture to the path after --svg, unless that would destroy some other file.
import file_changes
import io
import ./pages
import ./svg_drawing { Picture }

pub table Refusal | message: Str {
  input           | "the picture would overwrite an input"
  other_file      | "the picture would overwrite a file that isn't a picture"
}

// What a path leads to. A name that's free counts as an empty file.
type Destination =
  | file              // An empty file or an earlier picture, which is replaced all at once.
  | indirect_file     // The same, but reached by a link or a name in /dev.
  | stream            // A pipe, a device, or standard output or error. Nothing is replaced.
  | refused(Refusal)  // Any other file, which is left untouched.

fn destination_of(path: Path, inputs: [Path]) -> Destination {
  for input in inputs {
    if io.is_same_file(path, input) { return :refused(:input) }
  }

  if io.stat(path) is some(target) {
    // A folder ends up here too, and writing to it then fails.
    if target.kind != :file or is_standard_stream(path) { return :stream }
    if not (is_empty_or_picture(path) catch _ { false }) { return :refused(:other_file) }
  }

  // save_by_writer refuses most names in /dev, where a file can't be replaced by renaming another.
  // It isn't given a name that can't be looked up either, so that save_or_print says what's wrong.
  is_link = (io.stat_no_follow(path)?.kind == :link) catch _ { return :indirect_file }
  if is_link or "{path}".starts_with("/dev/") { :indirect_file } else { :file }
}

// Says whether the path is a link to where standard output or error goes, as /dev/stdout is. That
// may be a regular file, if the stream was redirected.
fn is_standard_stream(path: Path) -> Bool {
  io.stat_no_follow(path)?.kind == :link
    and (io.is_same_file(path, "/dev/stdout") or io.is_same_file(path, "/dev/stderr"))
}

fn is_empty_or_picture(path: Path) -> Bool {
  claim never uses files except [files.read]
  claim every contents: List<u8> {
    if succeeds and io.holds(path.display(), contents) {
      result == (contents.is_empty() or contents.starts_with("<svg"))
    }
  }

  file = io.open(path)
  file.read_exact(0, 1) is none or file.read_exact(0, 4) == "<svg".bytes
}

// save_or_print could write any of these, but its writes may wait. A Writer's don't, so the other
// cores can fill the next pages meanwhile.
pub fn save(picture: Picture, path: Path, inputs: [Path]) {
  match destination_of(path, inputs) {
    :file => file_changes.save_by_writer(
      path,
      (edit file) => pages.write(picture, page => add_aligned(edit file, page)),
    )
    :indirect_file | :stream => io.save_or_print(path, add => pages.write_in_turn(picture, add))
    :refused(refusal) => fail refusal
  }
}

// The system writes and syncs a file faster if each write stops at a multiple of this.
const write_size = 256 * 1024

fn add_aligned(edit file: file_changes.Writer, bytes: [u8]) {
  var rest = bytes
  while not rest.is_empty() {
    part = rest.first_items(write_size - file.position() % write_size)
    file.add(part)
    if file.position() % write_size == 0 { file.flush() }
    rest = rest[part.size..]
  }
}
