// The ids of a weld's indications, kept end to end in one list.
import masks

// No text has this byte, so it can mark where an id stops.
const end_mark: u8 = 0xff

// Where an id begins.
pub type Id = distinct Int

pub type Ids { bytes: List<u8> = [] }

pub fn Ids.new() -> Ids { Ids {} }

// Adds the first bytes of some text, which have to be UTF-8.
pub inline fn Ids.add_first(edit self, size: Size, of: [u8]) -> Id {
  id = Id(@bytes.size)

  // A copy of a fixed size needs no call.
  if size <= 16 <= of.size {
    @bytes.extend(of[..16])
    @bytes.truncate(Int(id) + size)
  } else {
    @bytes.extend(of[..size])
  }

  @bytes.push(end_mark)
  id
}

pub fn Ids.add(edit self, name: Str) -> Id { @add_first(name.size, of: name) }

// Returns what to add to each of the other's Ids, to find it here.
pub fn Ids.extend(edit self, more: Ids) -> Id {
  shift = Id(@bytes.size)
  @bytes.extend(more.bytes)
  shift
}

pub fn Ids.reserve(edit self, bytes: Size) { @bytes.reserve_exact(bytes) }

pub fn Ids.clear(edit self) { @bytes.clear() }

pub inline fn Ids.get(self, id: Id) -> [u8] {
  rest = @bytes[Int(id)..]
  rest[..rest.find_or_end(end_mark)]
}

pub fn Ids.text(self, id: Id) -> Str { @get(id).utf8() else panic("an id was added as text") }

pub inline fn Ids.prefetch(self, id: Id) { @bytes.prefetch(Int(id)) }

// Adds an id to `out` and returns true, unless it has a byte that isn't allowed, or is one of the
// last few. Only ASCII can be allowed.
pub inline fn Ids.add_if_plain(
  self,
  id: Id,
  edit out: List<u8>,
  is_allowed: fn(u8) -> Bool,
) -> Bool {
  size_before = out.size
  var at = Int(id)
  while at + 16 <= @bytes.size {
    sixteen = @bytes[at..][..16]
    out.extend(sixteen)
    others = masks.bitmask_x16(lane => not is_allowed(sixteen[lane]))
    if others != 0 {
      if sixteen[others.trailing_zeros()] != end_mark { break }
      out.truncate(out.size - 16 + others.trailing_zeros())
      return true
    }

    at += 16
  }

  out.truncate(size_before)
  false
}

// Passes on an id and its end mark, eight bytes at a time, and padded with zeros.
pub inline fn Ids.each_word(self, id: Id, visit: fn(u64)) {
  var rest = @bytes[Int(id)..]
  loop {
    word = rest.load_le64_padded()

    // The lowest of these bits is the top one of the end mark.
    marks = (~word -% 0x0101_0101_0101_0101) & word & 0x8080_8080_8080_8080
    visit(word & (marks ^ (marks -% 1)))
    if marks != 0 { return }
    rest = rest[8..]
  }
}
