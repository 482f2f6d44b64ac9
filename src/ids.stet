// The ids of a weld's indications, kept end to end in one list.

// No text has this byte, so it can mark where an id stops.
const end_mark: u8 = 0xff

// Where an id begins.
pub type Id = distinct Int

pub type Ids { bytes: List<u8> = [] }

pub fn Ids.new() -> Ids { Ids {} }

// Adds the first bytes of some text. It's quicker if there are more after them, since a copy of a
// fixed size needs no call.
inline fn add_first_to(edit out: List<u8>, size: Size, text: [u8]) {
  if size <= 16 <= text.size {
    end = out.size + size
    out.extend(text[..16])
    out.truncate(end)
  } else {
    out.extend(text[..size])
  }
}

// The first `size` bytes have to be UTF-8.
pub inline fn Ids.add_first(edit self, size: Size, of: [u8]) -> Id {
  id = Id(@bytes.size)
  add_first_to(edit @bytes, size, of)
  @bytes.push(end_mark)
  id
}

pub fn Ids.add(edit self, name: Str) -> Id { @add_first(name.size, of: name) }

// Returns what to add to each of the other's Ids, to find it here.
pub fn Ids.extend(edit self, more: Ids) -> Id {
  shift = Id(@bytes.size)
  @bytes.extend(more.bytes)
  shift
}

pub fn Ids.reserve_for(edit self, times: Size) { @bytes.reserve_exact(@bytes.size * times) }

pub fn Ids.clear(edit self) { @bytes.clear() }

pub inline fn Ids.get(self, id: Id) -> [u8] {
  rest = @bytes[Int(id)..]
  rest[..rest.find_or_end(end_mark)]
}

pub fn Ids.text(self, id: Id) -> Str { @get(id).utf8() else panic("an id was added as text") }

pub inline fn Ids.prefetch(self, id: Id) { @bytes.prefetch(Int(id)) }

// Adds an id to `out` and returns true, unless it has a byte that isn't `allowed`.
pub inline fn Ids.add_if_made_of(self, id: Id, allowed: AsciiSet, edit out: List<u8>) -> Bool {
  start = Int(id)
  end = @bytes.skip(start, allowed)
  if @bytes[end] != end_mark { return false }
  add_first_to(edit out, end - start, @bytes[start..])
  true
}

// Passes on an id and its end mark, eight bytes at a time, and padded with zeros.
pub inline fn Ids.each_word(self, id: Id, visit: fn(u64)) {
  var rest = @bytes[Int(id)..]
  loop {
    word = rest.load_le64_padded()

    // The lowest of these bits is the top one of the end mark.
    marks = (~word -% 0x0101_0101_0101_0101) & word & 0x8080_8080_8080_8080
    visit(word & (marks ^ (marks -% 1)))
    if marks != 0 { return }
    rest = rest[8..]
  }
}
