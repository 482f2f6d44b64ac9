// Merges interacting flaws into enclosing boxes until nothing more joins.
//
// The flaws are dealt into screens, and each screen's are merged by themselves, on any core. Then
// what's left of each is compared with all the others, and the few that interact are merged too.
part grouping/layout, grouping/growing, grouping/dealing

import parallel
import cpu/simd512
import ./all_pairs
import ./flaw { Packed, Pipe }
import ./grid
import ./groups { Groups, Link, are_nested, is_root, link_to, root_link }
import ./interaction { Spacings }
import ./outcome { have_grown, is_closed, is_forced }
import ./screen { Screen, lanes }

pub type PerScreen = Int where 1 <= it <= screen.max_flaws

// How many of the longest boxes are settled before all the pairs are compared.
const early_tries = 24

// Compares one box with all that the screens show, and merges it until it interacts with none. It
// does nothing if another box has absorbed this one.
simd fn settle(
  index: Size,
  edit screens: [Screen],
  edit boxes: [Packed],
  edit links: [Link],
  layout: Layout,
) {
  proved require layout.is_sound(boxes, links), layout.are_shown(screens, boxes, links, none)

  claim layout.is_sound(boxes, links) and layout.are_shown(screens, boxes, links, none)
  claim have_grown(boxes, old boxes, layout.spacings, layout.pipe)

  // It opens no pair, and closes all that this box was in.
  claim every a: Size, b: Size {
    if layout.is_open(a, b, boxes, links) {
      a != index and b != index and layout.is_open(a, b, old boxes, old links)
    }
  }

  simd512.enable()
  if links[index] < 0 { return }
  layout.hide(index, edit screens, boxes, links)
  var growing = Growing(index, boxes, links, layout)
  growing.absorb_all(edit screens, boxes, edit links, layout)
  growing.finish(edit boxes, edit links, layout)
  layout.show(growing.leader, edit screens, boxes, links)
}

fn settle_each(
  indexes: [Size],
  edit screens: [Screen],
  edit boxes: [Packed],
  edit links: [Link],
  layout: Layout,
) {
  proved require layout.is_sound(boxes, links), layout.are_shown(screens, boxes, links, none)

  claim layout.is_sound(boxes, links) and layout.are_shown(screens, boxes, links, none)
  claim have_grown(boxes, old boxes, layout.spacings, layout.pipe)
  claim every a: Size, b: Size {
    if layout.is_open(a, b, boxes, links) {
      not indexes.has(a) and not indexes.has(b) and layout.is_open(a, b, old boxes, old links)
    }
  }

  for index in indexes {
    spec before = boxes
    settle(index, edit screens, edit boxes, edit links, layout)
    proof outcome.growing_is_transitive(boxes, before, old boxes, layout.spacings, layout.pipe)
  }
}

// Returns one of each pair of roots that are still to be merged.
fn unsettled(screens: [Screen], boxes: [Packed], _links: [Link], layout: Layout) -> List<Size> {
  proved require layout.are_shown(screens, boxes, _links, none)

  claim every a: Size, b: Size {
    if layout.is_open(a, b, boxes, _links) and a / layout.per_screen < b / layout.per_screen {
      result.has(a) or result.has(b)
    }
  }

  all_pairs.unsettled(screens, boxes, layout.per_screen, layout.spacings, layout.pipe)
}

// Merges all the flaws, which leaves each group's box at its root.
fn merge(edit boxes: [Packed], edit links: [Link], layout: Layout) {
  require not boxes.is_empty(), boxes.size == links.size, layout.first == 0

  claim layout.is_sound(boxes, links) and have_grown(boxes, old boxes, layout.spacings, layout.pipe)
  claim layout.are_apart(boxes, links, 0, boxes.size)

  var (screens, longest) = merged_screens(edit boxes, edit links, layout)

  // In a crowded weld a long box may swallow the rest, and leave few pairs to compare.
  longest.sort_by_int(index => -Int(boxes[index].length))
  spec dealt = boxes
  settle_each(longest.first_items(early_tries), edit screens, edit boxes, edit links, layout)
  proof outcome.growing_is_transitive(boxes, dealt, old boxes, layout.spacings, layout.pipe)

  left = unsettled(screens, boxes, links, layout)
  settle_each(left, edit screens, edit boxes, edit links, layout)
}

// It's quickest if the flaws are in order around the pipe.
pub fn group(
  take boxes: List<Packed>,
  spacings: Spacings,
  pipe: Pipe,
  per_screen: PerScreen = screen.max_flaws,
) -> Groups {
  require boxes.all(given => given.unpacked().fits(pipe))

  // Every flaw is in exactly one group, whose box encloses it.
  claim result.shares_out(boxes.size) and result.enclose(boxes, pipe)

  // No other group's box does.
  claim every number in 0..result.boxes.size {
    every index in 0..boxes.size {
      result.lists(number, index) == result.boxes[number].encloses(boxes[index], pipe)
    }
  }

  // Nothing more joins, each group holds only what had to merge, and its box is the smallest.
  claim outcome.is_outcome(result.boxes, boxes, spacings, pipe)
  claim result.are_in_order()

  spec given = boxes
  var links = List<Link>.filled(boxes.size, root_link)
  layout = Layout { spacings, pipe, per_screen }
  if not boxes.is_empty() { merge(edit boxes, edit links, layout) }
  made = Groups(boxes, links, proof_only(pipe))
  prove every index in 0..given.size { outcome.is_inside(given[index], made.boxes, pipe) } by {
    groups.every_flaw_has_a_group(made, given.size, index)
  }

  prove every number in 0..made.boxes.size {
    every index in 0..given.size {
      made.lists(number, index) == made.boxes[number].encloses(given[index], pipe)
    }
  } by {
    groups.every_flaw_has_a_group(made, given.size, index)
    prove every own in 0..made.boxes.size {
      if made.lists(own, index) { own == number }
    } by {
      outcome.a_flaw_is_in_one_box(given[index], made.boxes, own, number, spacings, pipe)
    }
  }

  made
}
