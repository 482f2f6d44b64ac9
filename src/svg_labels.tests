// These tests read the names back from the whole picture, and check what a reader needs of them.
import ./pages
import ./samples { PipeSize, any_assessment, assessed_alone, flaw_at, shallow_crowd }
import ./svg_drawing { Picture }
import ./units { Mm }

// A piece of text, taken to be 9 pixels wide for each character. `y` is its baseline.
data Shown { words: Text, left: F64, right: F64, y: F64 }

// The picture's numbers are rounded to a tenth of a pixel.
const rounding = 0.11

fn attribute(element: Str, name: Str) -> Str {
  (_, some(rest)) = element.cut_text(" {name}='") else panic("a text has each attribute")
  rest.cut('\'').0
}

fn texts_in(weld: Assessment) -> List<Shown> {
  pages.text_of(Picture(weld)).split_text("<text").list()[1..].map(element => {
    (_, some(rest)) = element.cut('>') else panic("a tag is closed")
    words = rest.cut('<').0
    (some(x), some(y)) = (attribute(element, "x").to_float(), attribute(element, "y").to_float())
      else panic("a text has a place")

    width = 9.0 * F64(words.size)
    left = match attribute(element, "text-anchor") {
      "start" => x
      "middle" => x - width / 2.0
      else => x - width
    }

    Shown { words, left, right: left + width, y }
  })
}

fn Shown.is_name(self, letter: u8) -> Bool { @words[0] == letter and @words[1].is_digit() }

fn Shown.index(self) -> Size { (@words[1..].to_int() else panic("a name has a number")) - 1 }

// How far the two run side by side, which is negative if there's a gap between them.
fn Shown.shared_width(self, left: F64, right: F64) -> F64 { min(@right, right) - max(@left, left) }

fn check_names(weld: Assessment) {
  (texts, pipe) = (texts_in(weld), weld.pipe)
  for at, name in texts {
    if not name.is_name('G') and not name.is_name('R') { continue }
    expect name.left >= 0.0 and name.right <= 1200.0 + rounding and 12.0 <= name.y <= 410.0

    // Capitals and digits are under 12 pixels high.
    for other_at, other in texts {
      expect other_at == at
        or name.shared_width(other.left, other.right) < rounding
        or (name.y - other.y).abs() >= 12.0
    }
  }

  // A group's name is at most two lines below the start of its box.
  groups = texts.filter(name => name.is_name('G'))
  for name in groups {
    box = weld.groups.flaw(name.index())
    expect name.left - rounding <= x_of(box.arc.start, pipe) <= name.right
    expect 12.0 <= name.y - y_of(box.bottom, pipe) <= 30.0 + rounding
  }

  // A rejected group's name is shown, unless another's is in the way of the first line below its
  // box that's clear of the repairs' names, which are at 116.
  rejected = groups.filter(name => weld.is_rejected[name.index()])
  for index in weld.rejected {
    box = weld.groups.flaw(index)
    width = 9.0 * F64(group_name(index).size)
    left = min(x_of(box.arc.start, pipe), 1200.0 - width)
    below = y_of(box.bottom, pipe) + 15.0
    expect rejected.any(
      name => name.shared_width(left, left + width) > -rounding
        and below - 14.0 - rounding < name.y < max(below, 130.0) + 14.0 + rounding
    )
  }

  // The repairs are named as if there were no groups.
  bare = Assessment { ..assessed_alone([], tallest: 1), pipe, cuts: weld.cuts }
  expect texts.filter(name => name.is_name('R')) == texts_in(bare).filter(name => name.is_name('R'))
}

type Count = Int where 0 <= it <= 60

test "on any weld, names are clear and by their shapes, and rejected groups have theirs" (
  seed: u64,
  count: Count,
  size: PipeSize,
) {
  check_names(any_assessment(seed, count, size))
}

test "names of different lengths are clear and by their shapes where shallow flaws crowd" (
  seed: u64,
  count: Count,
) {
  check_names(shallow_crowd(seed, count))
}

test "one shallow rejected group of any length has its name, clear of its repair's" {
  length = Mm(each(1..=100))
  check_names(assessed_alone([flaw_at(500, length, 0, 1)], tallest: 0.05))
}
