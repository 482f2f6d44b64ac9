// Which flaws have been merged, and the finished groups.
import ./counting
import ./flaw { Flaw, Packed, Pipe }

// While flaws are merged, each group is kept at the index of one of its flaws, its root. Any other
// flaw's link is negative, and leads toward the root.
pub type Link = Int

pub const root_link: Link = 0

pub inline fn link_to(index: Size) -> Link { -1 - index }

// Says whether each link leads to a box that encloses its own. `first` is the first box's index.
pub spec fn are_nested(boxes: [Packed], links: [Link], first: Int, pipe: Pipe) -> Bool {
  boxes.size == links.size and every index in 0..links.size {
    parent = -1 - links[index] - first
    links[index] >= 0 or (0 <= parent < boxes.size and boxes[parent].encloses(boxes[index], pipe))
  }
}

// The groups, in order around the pipe. `members` has each group's indexes into the flaws that were
// grouped, and `ends` says where each group's stop.
pub data Groups { boxes: List<Packed>, ends: List<Size>, members: List<Size> }

pub inline fn Groups.flaw(self, number: Size) -> Flaw { @boxes[number].unpacked() }

pub inline fn Groups.start_of(self, number: Size) -> Size {
  if number == 0 { 0 } else { @ends[number - 1] }
}

pub inline fn Groups.members_of(self, number: Size) -> [Size] {
  @members[@start_of(number)..@ends[number]]
}

// The group that a place in `members` belongs to.
pub fn Groups.number_at(self, place: Size) -> Size { @ends.partition_point(end => end <= place) }

// Says whether each of `count` flaws is listed in exactly one group, and no group is empty.
pub spec fn Groups.shares_out(self, count: Int) -> Bool {
  is_permutation(@members, range_list(0, count))
    and @ends.size == @boxes.size
    and (@ends.last() else 0) == count
    and every number in 0..@ends.size { @start_of(number) < @ends[number] <= count }
}

pub spec fn Groups.lists(self, number: Int, index: Int) -> Bool {
  0 <= number < @ends.size
    and any at in @start_of(number)..@ends[number] { at < @members.size and @members[at] == index }
}

// Says whether each group's box encloses all its members.
pub spec fn Groups.enclose(self, flaws: [Packed], pipe: Pipe) -> Bool {
  @ends.size == @boxes.size and every number in 0..@ends.size {
    every at in @start_of(number)..@ends[number] {
      at < @members.size
        and @members[at] < flaws.size
        and @boxes[number].encloses(flaws[@members[at]], pipe)
    }
  }
}

pub spec fn Groups.are_in_order(self) -> Bool { are_rising(@boxes, 0, @boxes.size) }

pub proof fn every_flaw_has_a_group(made: Groups, count: Int, index: Int) {
  require made.shares_out(count), 0 <= index < count

  claim any number in 0..made.ends.size { made.lists(number, index) }

  prove range_list(0, count)[index] == index
}

pub spec fn is_root(index: Int, links: [Link]) -> Bool {
  0 <= index < links.size and links[index] >= 0
}

// Says whether the box at each of these places is that of the root there.
spec fn are_paired(boxes: [Packed], roots: [Size], from: Int, to: Int, given: [Packed]) -> Bool {
  0 <= from
    and to <= boxes.size
    and to <= roots.size
    and every at in from..to { roots[at] < given.size and boxes[at] == given[roots[at]] }
}

// Leaves only the roots' boxes, in order, and returns those roots. It's quickest if they're nearly
// in order already. No two have the same corner, as they would have merged.
fn sorted_roots(edit boxes: List<Packed>, links: [Link]) -> List<Size> {
  require boxes.size == links.size

  claim every index: Size { result.count_of(index) == Int(is_root(index, links)) }
  claim boxes.size == result.size and are_paired(boxes, result, 0, result.size, old boxes)
  claim every at in 1..boxes.size { boxes[at - 1].corner() <= boxes[at].corner() }

  count = links.count(link => link >= 0)
  var roots = List<Size>.filled(count, 0)
  var strays = List<(Packed, Size)>()
  var kept = 0
  var last_corner = -1
  for index, link in links {
    invariant 0 <= kept <= index and kept + strays.size == links[..index].count(each => each >= 0)
    invariant every later in index..boxes.size { boxes[later] == (old boxes)[later] }
    invariant are_paired(boxes, roots, 0, kept, old boxes)
    invariant every stray in strays { stray.1 < boxes.size and stray.0 == (old boxes)[stray.1] }
    invariant every root: Size {
      roots[..kept].count_of(root) + strays.count(stray => stray.1 == root)
        == Int(root < index and is_root(root, links))
    }

    invariant are_rising(boxes, 0, kept) and (kept == 0 or last_corner == boxes[kept - 1].corner())

    if link < 0 { continue }
    box = boxes[index]
    if box.corner() < last_corner {
      strays.push((box, index))
      continue
    }

    (boxes[kept], roots[kept], last_corner) = (box, index, box.corner())
    kept += 1
  }

  strays.sort_by_int(stray => stray.0.corner())
  for earlier, (box, root) in reverse strays {
    invariant 0 <= kept and kept + earlier <= count
    invariant are_paired(boxes, roots, 0, kept, old boxes)
      and are_paired(boxes, roots, kept + earlier, count, old boxes)
    invariant every each: Size {
      roots[..kept].count_of(each)
          + strays[..earlier].count(stray => stray.1 == each)
          + roots[kept + earlier..].count_of(each)
        == Int(is_root(each, links))
    }

    invariant are_rising(boxes, 0, kept) and are_rising(boxes, kept + earlier, count)
    invariant kept + earlier == count
      or kept == 0
      or boxes[kept - 1].corner() <= boxes[kept + earlier].corner()
    invariant kept + earlier == count
      or earlier == 0
      or strays[earlier - 1].0.corner() <= boxes[kept + earlier].corner()

    while kept > 0 and boxes[kept - 1].corner() > box.corner() {
      spec moved = kept + earlier + 1

      invariant 0 <= kept and moved <= count
      invariant are_paired(boxes, roots, 0, kept, old boxes)
        and are_paired(boxes, roots, moved, count, old boxes)
      invariant every each: Size {
        roots[..kept].count_of(each)
            + strays[..=earlier].count(stray => stray.1 == each)
            + roots[moved..].count_of(each)
          == Int(is_root(each, links))
      }

      invariant are_rising(boxes, 0, kept) and are_rising(boxes, moved, count)
      invariant moved == count or kept == 0 or boxes[kept - 1].corner() <= boxes[moved].corner()
      invariant moved == count or box.corner() <= boxes[moved].corner()

      (boxes[kept + earlier], roots[kept + earlier]) = (boxes[kept - 1], roots[kept - 1])
      kept -= 1
    }

    (boxes[kept + earlier], roots[kept + earlier]) = (box, root)
  }

  boxes.truncate(count)
  roots
}

spec fn are_rising(boxes: [Packed], from: Int, to: Int) -> Bool {
  0 <= from
    and to <= boxes.size
    and every at in from + 1..to { boxes[at - 1].corner() <= boxes[at].corner() }
}

// The boxes that the links were made for, and the groups' boxes.
spec data Numbering { given: List<Packed>, boxes: List<Packed>, pipe: Pipe }

// Once the groups are numbered, a link that isn't negative is its flaw's group's number.
spec fn Numbering.holds(self, links: [Link]) -> Bool {
  are_nested(@given, links, 0, @pipe) and every index, link in links {
    link < 0 or (link < @boxes.size and @boxes[link].encloses(@given[index], @pipe))
  }
}

// Shortens the path as it goes, so that a long chain of merges isn't followed again and again.
inline fn numbered(edit links: [Link], index: Size, numbering: ProofOnly<Numbering>) -> Size {
  require index < links.size

  claim if numbering.holds(old links) { numbering.holds(links) }
  claim links[index] == result
  claim every other, link in old links { link < 0 or links[other] == link }

  var at = index
  while links[at] < 0 {
    invariant if numbering.holds(old links) {
      numbering.holds(links)
        and at < links.size
        and (at == index or numbering.given[at].encloses(numbering.given[index], numbering.pipe))
    }

    parent = -1 - links[at]
    if links[parent] < 0 { links[at] = links[parent] }
    at = parent
  }

  links[index] = links[at]
  links[at]
}

// Lists the indexes by their groups' numbers. `ends` has each group's count, and is left with its
// end.
fn listed(numbers: [Link], edit ends: [Size]) -> List<Size> {
  proved require every number in numbers { 0 <= number < ends.size }
  proved require every number in 0..ends.size { ends[number] == numbers.count_of(number) }

  claim is_permutation(result, range_list(0, numbers.size))
  claim every number in 0..ends.size { ends[number] == counting.start(numbers, number + 1) }
  claim result.size == numbers.size and every number in 0..ends.size {
    every at in counting.start(numbers, number)..ends[number] {
      at < result.size and result[at] < numbers.size and numbers[result[at]] == number
    }
  }

  var total = 0
  for number in 0..ends.size {
    invariant total == counting.start(numbers, number)

    proof counting.next_key_starts_after(numbers, number)
    total += replace(edit ends[number], total)
  }

  spec indexes = range_list(0, numbers.size)
  var members = List<Size>.filled(numbers.size, 0)
  for index, number in numbers {
    invariant every other in 0..ends.size { ends[other] == counting.next(numbers, index, other) }

    proof counting.placing_one_more<Int>(indexes, numbers, index, members)
    members[ends[number]] = index
    ends[number] += 1
  }

  proof counting.nothing_is_lost<Int>(indexes, numbers, members)
  prove every number in 0..ends.size { ends[number] == counting.start(numbers, number + 1) }

  prove every number in 0..ends.size {
    every at in counting.start(numbers, number)..ends[number] {
      at < members.size and members[at] < numbers.size and numbers[members[at]] == number
    }
  } by {
    counting.a_run_has_one_key(numbers, number, at)
  }

  members
}

// `boxes` has each group's box at its root. Each group's members are listed in rising order.
pub fn Groups.new(
  take boxes: List<Packed>,
  take links: List<Link>,
  pipe: ProofOnly<Pipe>,
) -> Groups {
  require boxes.size == links.size

  claim result.shares_out(boxes.size)
  claim if are_nested(boxes, links, 0, pipe) and every box in boxes { box.fits(pipe) } {
    result.enclose(boxes, pipe)
  }

  // The boxes are those of different roots, in order.
  claim every box in result.boxes {
    any root in 0..links.size { links[root] >= 0 and boxes[root] == box }
  }

  claim every a in 0..result.boxes.size {
    every b in 0..a {
      any i in 0..links.size {
        any j in 0..links.size {
          i != j
            and links[i] >= 0
            and links[j] >= 0
            and boxes[i] == result.boxes[a]
            and boxes[j] == result.boxes[b]
        }
      }
    }
  }

  claim result.are_in_order()

  spec given = boxes
  spec was = links
  var ends = sorted_roots(edit boxes, links)
  if boxes.size < links.size / 2 { boxes.shrink_to_fit() }

  spec roots = ends
  prove every a in 0..roots.size {
    every b in 0..a { roots[a] != roots[b] }
  } by {
    if roots[a] == roots[b] { count_of_repeated(roots, b, a) }
  }

  prove every root in roots { is_root(root, was) } by { count_of_positive(roots, root) }
  prove every index in 0..was.size { was[index] < 0 or roots.has(index) } by {
    count_of_positive<Int>(roots, index)
  }

  for number in 0..ends.size {
    invariant every other in 0..ends.size {
      ends[other] == if other < number { 0 } else { roots[other] }
    }

    invariant every other in 0..number { links[roots[other]] == other }
    invariant every index, link in was { link >= 0 or links[index] == link }

    links[replace(edit ends[number], 0)] = number
  }

  spec numbering = Numbering { given, boxes, pipe }
  spec is_nested = are_nested(given, was, 0, pipe) and every box in given { box.fits(pipe) }
  prove every box in given {
    if is_nested { box.encloses(box, pipe) }
  } by {
    flaw.a_box_encloses_itself(box, pipe)
  }

  for index in 0..links.size {
    invariant if is_nested { numbering.holds(links) }
    invariant every number in 0..roots.size { links[roots[number]] == number }
    invariant every link in links[..index] { 0 <= link < ends.size }
    invariant every number in 0..ends.size { ends[number] == links[..index].count_of(number) }

    spec before = links
    number = numbered(edit links, index, proof_only(numbering))
    prove links[..index] == before[..index]
    ends[number] += 1
  }

  members = listed(links, edit ends)
  prove every number in 0..ends.size {
    counting.start(links, number) < ends[number] <= links.size
  } by {
    counting.place_is_with_its_key(links, roots[number])
  }

  prove counting.start(links, 0) == 0 and counting.start(links, ends.size) == links.size
  Groups { boxes, ends, members }
}
