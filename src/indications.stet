// A weld's indications, as both readers give them and the rest of the program takes them.
import ./flaw { Flaw, Packed }
import ./ids { Id, Ids }

pub type Column = position | length | depth | height

// `missing` lists the columns that were left blank.
pub type Measurement = complete(Flaw) | missing(List<Column>)

pub data Measured { id: Id, flaw: Packed }

// It can't be compared with the others, so it's a group by itself.
pub data Unmeasured { id: Id, missing: List<Column> }

pub data Indications {
  ids: Ids = Ids(),
  measured: List<Measured> = [],
  unmeasured: List<Unmeasured> = [],
  lacks_heights: Bool = false,  // The file has no height column.
}

pub spec fn Indications.flaws(self) -> [Packed] { @measured.map(each => each.flaw) }

pub fn Indications.is_empty(self) -> Bool { @measured.is_empty() and @unmeasured.is_empty() }

pub fn Indications.add(edit self, name: Str, measurement: Measurement) {
  claim @unmeasured.size == old @unmeasured.size + Int(measurement is :missing(_))
  claim @measured.size == old @measured.size + Int(measurement is :complete(_))

  id = @ids.add(name)
  match measurement {
    :complete(found) => @measured.push(Measured { id, flaw: found.packed() })
    :missing(missing) => @unmeasured.push(Unmeasured { id, missing })
  }
}

pub fn Indications.extend(edit self, more: Indications) {
  claim @flaws() == (old self).flaws() + more.flaws()
  claim @unmeasured.map(each => each.missing)
    == (old @unmeasured + more.unmeasured).map(each => each.missing)

  shift = @ids.extend(more.ids)
  first = @measured.size
  @measured.extend(more.measured)
  for edit each in @measured[first..] { each.id += shift }
  for each in more.unmeasured { @unmeasured.push(Unmeasured { ..each, id: each.id + shift }) }
}

// Has room for a typical file of this size, so that the lists needn't be moved as they grow.
// Room that isn't used takes no memory.
pub fn Indications.with_room_for(file_size: Size) -> Indications {
  var all = Indications {}
  all.ids.reserve(file_size / 4)
  all.measured.reserve_exact(file_size / 20)
  all
}

pub fn Indications.clear(edit self) {
  @ids.clear()
  @measured.clear()
  @unmeasured.clear()
}
