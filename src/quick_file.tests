import io
import random
import sim
import system { FakeDisk }
import ./plain_file
import ./samples { Indication, metre_pipe, rows_of }

with Fs, Disk, FileInfo, FileControl = FakeDisk.new()

// All that a sheet says, with its rows in order of their ids.
data Contents { headings: sheet.Headings, rows: List<Indication> }

fn by_id(found: Sheet) -> Contents {
  Contents { headings: found.headings, rows: rows_of(found.rows).sorted_by(row => row.id[..]) }
}

fn quick_rows_in(text: [u8], piece_size: Size) -> Contents? {
  Fs.files["weld.csv"] = text.list()
  file = io.open("weld.csv")
  var source = Source(file)
  by_id(try read(edit source, metre_pipe, piece_size))
}

fn plain_rows_in(text: [u8]) -> Contents? {
  by_id(plain_file.read(try text.utf8(), metre_pipe) catch _ { return none })
}

fn pick(edit rng: random.Rng, choices: [Str]) -> Text { choices[rng.below(choices.size)] }

// A sound file, with its columns in any order. About one cell in `odd_one_in` is unusual.
fn any_file(seed: u64, count: Int, odd_one_in: Int) -> Text {
  var rng = random.new(seed)
  var names: List<Text> = ["id", "position", "length", "depth", "height", "note"]
  names.truncate(4 + rng.below(3))
  rng.shuffle(edit names)
  ending = pick(edit rng, ["\n", "\r\n"])

  var text = pick(edit rng, ["", "\u{feff}"]) + names.join(",")
  for number in 0..count {
    cells = names.map(name => {
      cell: Text = match name[..] {
        "id" => "{pick(edit rng, ["", "é", "\u{b}", "\u{feff}", "a rather long name "])}{number}"
        "position" =>
          pick(edit rng, ["0", "999.999", "12.5", "{rng.below(1000)}.{rng.below(1000)}"])
        "length" => pick(edit rng, ["1000", "0.001", "1000.000", "00001000.0", ".5", "5.", "1e2"])
        "depth" => pick(edit rng, ["20", "2", "7.25", "19.9990"])
        "height" => pick(edit rng, ["2", "0.1", "+1"])
        else => pick(edit rng, ["", "slag"])
      }

      if rng.below(odd_one_in) > 0 { return cell }
      pick(edit rng, [
        " {cell}\t",
        "\u{c}{cell} ",
        "\"{cell}\"",
        if name == "id" { cell } else { "" },
      ])
    })

    if rng.below(odd_one_in * 2) == 0 {
      text.add(ending + pick(edit rng, ["", ",".repeat(names.size - 1)]))
    }

    text.add(ending + cells.join(","))
  }

  text + pick(edit rng, ["", ending])
}

type Count = Int where 0 <= it <= 60

test "a sound file is read as the plain reader reads it" (seed: u64, count: Count) {
  text = any_file(seed, count, sim.one_of([3, 30, 1000]))
  trace(text)
  expected = plain_rows_in(text) else panic("the file is sound")
  expect quick_rows_in(text, sim.one_of([16, 50, 200, 32_768])) == expected
}

test "a damaged file is read as the plain reader reads it, or left to that" (
  seed: u64,
  count: Count,
  position: u16,
) {
  var text = copy any_file(seed, count, sim.one_of([30, 1000])).bytes
  at = Int(position) % text.size
  damage = sim.one_of([u8(','), '\n', '\r', '"', '0', '9', '.', '-', ' ', 0, 0xff])
  match Sim.below(4) {
    0 => text[at] = damage
    1 => text.insert(at, damage)
    2 => text.remove(at)
    else => text.truncate(at)
  }

  if quick_rows_in(text, sim.one_of([16, 50, 32_768])) is some(rows) {
    expect plain_rows_in(text) == rows
  }
}

test "a file that's wrong is left to the plain reader" {
  rows = each(
    "A,1000,5,7,2",
    "A,1,0,7,2",
    "A,1,1000.001,7,2",
    "A,1,5,20.001,2",
    "A,1,5,7,7.001",
    "A,1,5,7,0",
    "A,-1,5,7,2",
    "A,1,5.0001,7,2",
    " ,1,5,7,2",
    "A,1,5,7",
    "A,1,5,7,2,2\n1,5,7,2",
    "A\r,1,5,7,2",
    "A,1,5,7,2\r",
    "A\"B,1,5,7,2",
    "A,1,5,7,2\n A ,9,5,7,2",
    "A,1,5,7,2\nA,,5,7,2",
  )

  text = "id,position,length,depth,height\n{rows}"
  expect plain_rows_in(text) is none and quick_rows_in(text, each(5, 100)) is none
  expect quick_rows_in("", 100) is none
}

test "a cell of several lines is left to the plain reader, wherever the pieces end" {
  text = "id,position,length,depth,note\nA,1,5,7,\"x\nB,9,5,7,y\nC,19,5,7,z\"\n"
  expect plain_rows_in(text) is none and quick_rows_in(text, each(2..=100)) is none
}

// A note is whole if it doesn't leave a quote open, or close one that it didn't open.
table Note | text: Str    | is_whole: Bool {
  empty    | ""           | true
  word     | "slag"       | true
  quoted   | `"a, ""b"""` | true
  ditto    | `"`          | false
  opening  | `"slag`      | false
  closing  | `24"`        | false
}

test "each line is one indication, unless a note's quotes get the file refused" (
  notes: List<Note>,
) {
  (ending, at) = (each("\n", "\r\n"), each(0, 2, 4))
  ids = List.filled_by(notes.size, number => "I{number}")
  var rows: List<List<Text>> = [["id", "position", "length", "depth"]]
  for id in ids { rows.push([id, "1", "5", "7"]) }
  for number, edit row in rows {
    row.insert(at, if number == 0 { "note" } else { notes[number - 1].text })
  }

  text = rows.map(row => row.join(",")).join(ending)

  expected: List<Text>? = if notes.all(note => note.is_whole) { ids.sorted() } else { none }
  for found in [plain_rows_in(text), quick_rows_in(text, sim.one_of([16, 50, 32_768]))] {
    expect found.map(all => all.rows.map(row => row.id)) == expected
  }
}

test "a number in the header doesn't leave a file with rows to the plain reader" {
  text = "id,position,length,depth,45\nA,1,5,7,\n\n,,,,\nB,9,5,7,\n\n"
  expected = plain_rows_in(text) else panic("the file is sound")
  expect quick_rows_in(text, each(5, 100)) == expected
}
