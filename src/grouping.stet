// Merges interacting flaws into enclosing boxes until nothing more joins.
import ./flaw { Flaw, Pipe }
import ./flaw_set { FlawSet }
import ./interaction { Spacings }

// `members` are indexes into the flaws that were grouped, in rising order.
pub data Group { flaw: Flaw, members: List<Size> }

spec fn Group.encloses_members(self, flaws: [Flaw], pipe: Pipe) -> Bool {
  @flaw.fits(pipe) and every member in @members {
    member < flaws.size and flaws[member].fits(pipe) and @flaw.encloses(flaws[member], pipe)
  }
}

spec fn Group.times_listed(self, index: Int) -> Int { @members.count(member => member == index) }

spec fn times_listed(groups: [Group], index: Int) -> Int {
  groups.sum(made => made.times_listed(index))
}

// Returns the groups in order around the pipe. It's quickest if the flaws are in that order too,
// since the search begins with the flaws that were added last.
pub fn group(flaws: [Flaw], spacings: Spacings, pipe: Pipe) -> List<Group> {
  require flaws.all(given => given.fits(pipe))

  // Every flaw is in exactly one group, whose box encloses it, and nothing more joins.
  claim every index in 0..flaws.size { times_listed(result, index) == 1 }
  claim every made in result { made.encloses_members(flaws, pipe) }
  tested claim every i in 0..result.size {
    every j in 0..i { not spacings.interact(result[i].flaw, result[j].flaw, pipe) }
  }

  // `boxes` mirrors `groups`, and no two of them interact. Each search either settles a group or
  // removes one, so there are under two searches for each flaw, however long a chain of merges is.
  var groups = List<Group>(), boxes = FlawSet(spacings, pipe)
  for index, given in flaws {
    // Each flaw so far is listed once, and no later one is listed yet.
    invariant every i in 0..flaws.size {
      times_listed(groups, i) == if i < index { 1 } else { 0 }
    }

    invariant every made in groups { made.encloses_members(flaws, pipe) }

    var grown = Group { flaw: spacings.closed(given, pipe), members: [index] }
    while boxes.find_interacting(grown.flaw) is some(at) {
      invariant every i in 0..flaws.size {
        times_listed(groups, i) + grown.times_listed(i) == if i <= index { 1 } else { 0 }
      }

      invariant every made in groups { made.encloses_members(flaws, pipe) }
      invariant grown.encloses_members(flaws, pipe)

      boxes.swap_remove(at)
      grown = joined(grown, groups.swap_remove(at), spacings, pipe)
    }

    boxes.push(grown.flaw)
    groups.push(grown)
  }

  in_order(groups)
}

fn in_order(take groups: List<Group>) -> List<Group> {
  claim every index: Int {
    times_listed(result, index) == times_listed(old groups, index)
  }

  for at in 0..groups.size {
    invariant every index: Int {
      times_listed(groups, index) == times_listed(old groups, index)
    }

    groups[at].members.sort()
  }

  // No two have the same key, as boxes that shared a corner would have merged.
  groups.sort_by(made => (made.flaw.arc.start, made.flaw.top))
  groups
}

// Moves the shorter list, so that a group that grows one flaw at a time isn't copied each time.
fn joined(take a: Group, take b: Group, spacings: Spacings, pipe: Pipe) -> Group {
  claim every index: Int {
    result.times_listed(index) == (old a).times_listed(index) + (old b).times_listed(index)
  }

  both = spacings.merged(a.flaw, b.flaw, pipe)
  if a.members.size < b.members.size { swap(edit a, edit b) }
  a.members.append(b.members)
  Group { flaw: both, members: a.members }
}
