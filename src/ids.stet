// The ids of a weld's indications, kept end to end in one list.

// No text has this byte, so it can mark where an id stops.
const end_mark: u8 = 0xff

// Where an id begins.
pub type Id = distinct Int

pub type Ids { bytes: List<u8> = [] }

pub fn Ids.new() -> Ids { Ids {} }

pub fn Ids.add(edit self, name: Str) -> Id {
  id = Id(@bytes.size)
  @bytes.extend(name)
  @bytes.push(end_mark)
  id
}

pub inline fn Ids.get(self, id: Id) -> [u8] {
  rest = @bytes[Int(id)..]
  rest[..rest.find_or_end(end_mark)]
}

pub fn Ids.text(self, id: Id) -> Str { @get(id).utf8() else panic("an id was added as text") }
