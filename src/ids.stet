// The ids of a weld's indications, kept end to end in one list.

// No text has this byte, so it can mark where an id stops.
const end_mark: u8 = 0xff

// Where an id begins.
pub type Id = distinct Int

pub type Ids { bytes: List<u8> = [] }

pub fn Ids.new() -> Ids { Ids {} }

pub fn Ids.add(edit self, name: Str) -> Id {
  id = Id(@bytes.size)
  @bytes.extend(name)
  @bytes.push(end_mark)
  id
}

pub inline fn Ids.get(self, id: Id) -> [u8] {
  rest = @bytes[Int(id)..]
  rest[..rest.find_or_end(end_mark)]
}

pub fn Ids.text(self, id: Id) -> Str { @get(id).utf8() else panic("an id was added as text") }

pub inline fn Ids.prefetch(self, id: Id) { @bytes.prefetch(Int(id)) }

// Adds an id to `out` and returns true, unless it has a byte that isn't `allowed`.
pub inline fn Ids.add_if_made_of(self, id: Id, allowed: AsciiSet, edit out: List<u8>) -> Bool {
  start = Int(id)
  end = @bytes.skip(start, allowed)
  if @bytes[end] != end_mark { return false }

  // A copy of a fixed size needs no call.
  if end <= start + 16 <= @bytes.size {
    size = out.size + (end - start)
    out.extend(@bytes[start..][..16])
    out.truncate(size)
  } else {
    out.extend(@bytes[start..end])
  }

  true
}
