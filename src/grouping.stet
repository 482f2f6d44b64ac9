// Merges interacting flaws into enclosing boxes until nothing more joins.
//
// The flaws are dealt into screens, and each screen's are merged by themselves, on any core. Then
// what's left of each is compared with all the others, and the few that interact are merged too.
import masks
import parallel
import cpu/simd512
import ./all_pairs
import ./flaw { Flaw, Packed, Pipe }
import ./groups { Groups, Link, link_to }
import ./interaction { Spacings }
import ./screen { BlockNumber, Screen, lanes }

pub type PerScreen = Int where 1 <= it <= screen.max_flaws

// `first` is the index of the first flaw, when only some of a weld's screens are being merged.
data Layout { spacings: Spacings, pipe: Pipe, per_screen: PerScreen, first: Size = 0 }

// A box that has been taken off its screen to grow. `leader` is the part that it starts with.
data Growing { flaw: Flaw, index: Size, leader: Size }

// Merges all of one block's flaws that it interacts with, or comes to. The screen's flaws begin
// at index `start`.
simd fn Growing.absorb(
  edit self,
  block: BlockNumber,
  edit shown: Screen,
  start: Size,
  boxes: [Packed],
  edit links: [Link],
  layout: Layout,
) {
  simd512.enable()
  var grown = @flaw, absorbed = 0
  loop {
    before = grown
    var found = shown.near(block, shown.outline(grown))
    while found != 0 {
      slot = block * lanes + found.trailing_zeros()
      found = masks.clear_first_set_bit(found)
      other = boxes[start + slot].unpacked()
      if not grown.encloses(other, layout.pipe) {
        if not layout.spacings.interact(grown, other, layout.pipe) { continue }
        grown = layout.spacings.merged(grown, other, layout.pipe)
        if grown.arc.start == other.arc.start { @leader = start + slot }
      }

      shown.hide(slot)
      absorbed += 1 + replace(edit links[start + slot], link_to(layout.first + @index))
    }

    if grown == before { break }
  }

  @flaw = grown
  links[@index] += absorbed
}

// Compares one box with all that the screens show, and merges it until it interacts with none.
simd fn settle(
  index: Size,
  edit screens: [Screen],
  edit boxes: [Packed],
  edit links: [Link],
  layout: Layout,
) {
  simd512.enable()
  screens[index / layout.per_screen].hide(index % layout.per_screen)
  var growing = Growing { flaw: boxes[index].unpacked(), index, leader: index }

  // A pass follows a chain of merges only in its own direction, so the passes go back and forth.
  var is_forward = false
  loop {
    before = growing.flaw
    for step in 0..screens.size {
      number = if is_forward { step } else { screens.size - 1 - step }
      edit shown = screens[number]
      var cells = shown.outline(growing.flaw)
      for block_step in 0..screen.max_blocks {
        block = if is_forward { block_step } else { screen.max_blocks - 1 - block_step }
        if shown.near(block, cells) == 0 { continue }
        growing.absorb(block, edit shown, number * layout.per_screen, boxes, edit links, layout)
        cells = shown.outline(growing.flaw)
      }
    }

    if growing.flaw == before { break }
    is_forward = not is_forward
  }

  // With its leader as its root, the group stays in order around the pipe.
  root = growing.leader
  if root != index {
    links[root] = replace(edit links[index], link_to(layout.first + root))
  }

  boxes[root] = growing.flaw.packed()
  edit home = screens[root / layout.per_screen]
  home.put(root % layout.per_screen, home.outline(growing.flaw))
  home.show(root % layout.per_screen)
}

// Merges one screen's flaws among themselves.
simd fn merged_screen(edit boxes: [Packed], edit links: [Link], layout: Layout) -> Screen {
  simd512.enable()
  for edit box in boxes {
    box = layout.spacings.closed(box.unpacked(), layout.pipe).packed()
  }

  var screens = [Screen(boxes, layout.spacings, layout.pipe)]
  for slot, box in boxes { screens[0].put(slot, screens[0].outline(box.unpacked())) }
  for slot in 0..boxes.size {
    if screens[0].has_interacting(boxes[..slot], boxes[slot], screens[0].stored(slot)) {
      settle(slot, edit screens, edit boxes, edit links, layout)
    } else {
      screens[0].show(slot)
    }
  }

  screens[0]
}

// It's quickest if the flaws are in order around the pipe.
pub fn group(
  take boxes: List<Packed>,
  spacings: Spacings,
  pipe: Pipe,
  per_screen: PerScreen = screen.max_flaws,
) -> Groups {
  require boxes.all(given => given.unpacked().fits(pipe))

  // Every flaw is in exactly one group, whose box encloses it, and nothing more joins.
  tested claim result.members.sorted() == range_list(0, old boxes.size)
  tested claim result.ends.size == result.boxes.size
    and result.start_of(result.ends.size) == old boxes.size
  tested claim every number in 0..result.boxes.size {
    result.flaw(number).fits(pipe) and every member in result.members_of(number) {
      result.flaw(number).encloses((old boxes)[member].unpacked(), pipe)
    }
  }

  tested claim every i in 0..result.boxes.size {
    every j in 0..i { not spacings.interact(result.flaw(i), result.flaw(j), pipe) }
  }

  if boxes.is_empty() { return Groups([], []) }
  layout = Layout { spacings, pipe, per_screen }
  count = boxes.size.ceil_div(per_screen)
  var links = List<Link>.filled(boxes.size, 0), longest = List<Size>.filled(count, 0)
  var screens = List.filled(count, Screen(boxes[..1], spacings, pipe))
  parallel.each_index(count, number => {
    edit own = boxes.chunk_up_to(number, per_screen)
    first = number * per_screen
    screens[number] = merged_screen(edit own, edit links.chunk_up_to(number, per_screen), Layout {
      ..layout,
      first,
    })

    longest[number] = first + (own.find_max_by(box => box.length) else panic("no screen is empty"))
  })

  // In a crowded weld a long box may swallow the rest, and leave few pairs to compare.
  for index in longest {
    if links[index] >= 0 { settle(index, edit screens, edit boxes, edit links, layout) }
  }

  for index in all_pairs.unsettled(screens, boxes, per_screen, spacings, pipe) {
    if links[index] >= 0 { settle(index, edit screens, edit boxes, edit links, layout) }
  }

  Groups(boxes, links)
}
