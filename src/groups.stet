// Which flaws have been merged, and the finished groups.
import ./flaw { Flaw, Packed }

// While flaws are merged, each group is kept at the index of one of its flaws, its root. A root's
// link counts the group's other flaws. Any other link is negative, and leads toward the root.
pub type Link = Int

pub inline fn link_to(index: Size) -> Link { -1 - index }

// Shortens the path as it goes, so that a long chain of merges is only followed once.
inline fn root_of(edit links: [Link], index: Size) -> Size {
  var root = index
  while links[root] < 0 { root = -1 - links[root] }

  var at = index
  while at != root { at = -1 - replace(edit links[at], link_to(root)) }
  root
}

// The groups, in order around the pipe. `members` has each group's indexes into the flaws that were
// grouped, and `ends` says where each group's stop.
pub data Groups { boxes: List<Packed>, ends: List<Size>, members: List<Size> }

pub inline fn Groups.flaw(self, number: Size) -> Flaw { @boxes[number].unpacked() }

pub inline fn Groups.start_of(self, number: Size) -> Size {
  if number == 0 { 0 } else { @ends[number - 1] }
}

pub inline fn Groups.members_of(self, number: Size) -> [Size] {
  @members[@start_of(number)..@ends[number]]
}

// The group that a place in `members` belongs to.
pub fn Groups.number_at(self, place: Size) -> Size { @ends.partition_point(end => end <= place) }

// Leaves only the roots' boxes, in order, and returns those roots. It's quickest if they're nearly
// in order already. No two have the same corner, as they would have merged.
fn sorted_roots(edit boxes: List<Packed>, links: [Link]) -> List<Size> {
  count = links.count(link => link >= 0)
  var roots = List<Size>.filled(count, 0)
  var strays = List<(Packed, Size)>()
  var kept = 0
  var last_corner = -1
  for index, link in links {
    if link < 0 { continue }
    box = boxes[index]
    if box.corner() < last_corner {
      strays.push((box, index))
      continue
    }

    (boxes[kept], roots[kept], last_corner) = (box, index, box.corner())
    kept += 1
  }

  strays.sort_by_int(stray => stray.0.corner())
  for earlier, (box, root) in reverse strays {
    while kept > 0 and boxes[kept - 1].corner() > box.corner() {
      (boxes[kept + earlier], roots[kept + earlier]) = (boxes[kept - 1], roots[kept - 1])
      kept -= 1
    }

    (boxes[kept + earlier], roots[kept + earlier]) = (box, root)
  }

  boxes.truncate(count)
  roots
}

// `boxes` has each group's box at its root. Each group's members are listed in rising order.
pub fn Groups.new(take boxes: List<Packed>, take links: List<Link>) -> Groups {
  var ends = sorted_roots(edit boxes, links)
  if boxes.size < links.size / 2 { boxes.shrink_to_fit() }

  // From here on, a root's link is where its next member goes.
  var total = 0
  for edit end in ends {
    total += 1 + replace(edit links[end], total)
    end = total
  }

  var members = List<Size>.filled(links.size, 0)
  for index in 0..links.size {
    root = root_of(edit links, index)
    members[links[root]] = index
    links[root] += 1
  }

  Groups { boxes, ends, members }
}
