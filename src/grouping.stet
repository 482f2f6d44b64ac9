// Merges interacting flaws into enclosing boxes until nothing more joins.
import ./flaw { Flaw, Pipe }
import ./flaw_set { FlawSet }
import ./interaction { Spacings }

// `members` are indexes into the flaws that were grouped, in rising order.
pub data Group { flaw: Flaw, members: List<Size> }

// Returns the groups in order around the pipe. It's quickest if the flaws are in that order too,
// since the search begins with the flaws that were added last.
pub fn group(flaws: [Flaw], spacings: Spacings, pipe: Pipe) -> List<Group> {
  require flaws.all(given => given.fits(pipe))

  // Every flaw is in exactly one group, whose box encloses it, and nothing more joins.
  tested claim result.flat_map(made => made.members).sorted() == List.filled_by(flaws.size, i => i)
  tested claim every made in result {
    every member in made.members { made.flaw.encloses(flaws[member], pipe) }
  }

  tested claim every i in 0..result.size {
    every j in 0..i { not spacings.interact(result[i].flaw, result[j].flaw, pipe) }
  }

  // No two settled boxes interact. Each search either settles a box or removes one, so there are
  // fewer than two searches for each flaw, however long a chain of merges is.
  var settled = FlawSet(spacings, pipe), members_of = List<List<Size>>()
  for index, given in flaws {
    var grown = spacings.closed(given, pipe), members: List<Size> = [index]
    while settled.find_interacting(grown) is some(at) {
      grown = spacings.merged(grown, settled.swap_remove(at), pipe)
      members = joined(members, members_of.swap_remove(at))
    }

    settled.push(grown)
    members_of.push(members)
  }

  var groups = List.filled_by(members_of.size, at => Group {
    flaw: settled.flaws[at],
    members: members_of[at].sorted(),
  })

  // No two have the same key, as boxes that shared a corner would have merged.
  groups.sort_by(made => (made.flaw.arc.start, made.flaw.top))
  groups
}

// Moves the shorter list, so that a group that grows one flaw at a time isn't copied each time.
fn joined(take a: List<Size>, take b: List<Size>) -> List<Size> {
  if a.size < b.size { swap(edit a, edit b) }
  a.append(b)
  a
}
