// Merges interacting flaws into enclosing boxes until nothing more joins.
//
// The flaws are dealt into screens, and each screen's are merged by themselves, on any core. Then
// what's left of each is compared with all the others, and the few that interact are merged too.
import parallel
import cpu/simd512
import ./all_pairs
import ./flaw { Packed, Pipe }
import ./groups { Groups, Link, link_to, root_link }
import ./interaction { Spacings }
import ./screen { Screen, Slot, lanes }

pub type PerScreen = Int where 1 <= it <= screen.max_flaws

// How many of the longest boxes are settled before all the pairs are compared.
const early_tries = 24

// `first` is the index of the first flaw, when only some of a weld's screens are being merged.
data Layout { spacings: Spacings, pipe: Pipe, per_screen: PerScreen, first: Size = 0 }

// A box that has been taken off its screen to grow. `leader` is the part that it starts with.
data Growing { box: Packed, index: Size, leader: Size }

// Clears the lowest or the highest bit that's set, and returns its number.
inline fn take_bit(edit bits: u64, is_lowest: Bool) -> Int {
  require bits != 0

  number = if is_lowest { bits.trailing_zeros() } else { 63 - bits.leading_zeros() }
  bits ^= u64(1) << number
  number
}

// Merges all of one screen's flaws that it interacts with, or comes to. They begin at index
// `start`. A chain of merges is followed soonest if it runs in the direction that's given.
inline fn Growing.absorb(
  edit self,
  edit shown: Screen,
  start: Size,
  boxes: [Packed],
  edit links: [Link],
  layout: Layout,
  is_forward: Bool,
) {
  loop {
    cells = shown.grid.outline(@box)
    var blocks = shown.blocks_near(cells)
    if blocks == 0 { return }

    var grown = @box.unpacked()
    while blocks != 0 {
      block = take_bit(edit blocks, is_forward)
      var found = shown.near(block, cells)
      while found != 0 {
        slot = block * lanes + take_bit(edit found, is_forward)
        other = boxes[start + slot].unpacked()
        if not grown.encloses(other, layout.pipe) {
          if not layout.spacings.interact(grown, other, layout.pipe) { continue }
          grown = layout.spacings.merged(grown, other, layout.pipe)
          if grown.arc.start == other.arc.start { @leader = start + slot }
        }

        shown.hide(slot)
        links[start + slot] = link_to(layout.first + @index)
      }
    }

    if grown.packed() == @box { return }
    @box = grown.packed()
  }
}

// Makes the leader the group's root, which keeps the groups in order around the pipe.
inline fn Growing.finish(
  self,
  edit home: Screen,
  slot: Slot,
  edit boxes: [Packed],
  edit links: [Link],
  layout: Layout,
) {
  if @leader != @index {
    links[@leader] = replace(edit links[@index], link_to(layout.first + @leader))
  }

  boxes[@leader] = @box
  home.put(slot, @box)
  home.show(slot)
}

// Merges one screen's flaws among themselves.
simd fn merged_screen(edit boxes: [Packed], edit links: [Link], layout: Layout) -> Screen {
  simd512.enable()

  // They're zeros already, but fresh memory costs twice as much if it's read before it's written.
  links.fill(root_link)
  for edit box in boxes {
    box = layout.spacings.closed(box.unpacked(), layout.pipe).packed()
  }

  var shown = Screen(boxes, layout.spacings, layout.pipe)
  for slot, box in boxes { shown.put(slot, box) }
  for slot in 0..boxes.size {
    if not shown.has_interacting(boxes, boxes[slot], shown.stored(slot)) {
      shown.show(slot)
      continue
    }

    var growing = Growing { box: boxes[slot], index: slot, leader: slot }
    growing.absorb(edit shown, 0, boxes, edit links, layout, is_forward: false)
    growing.finish(edit shown, growing.leader, edit boxes, edit links, layout)
  }

  shown
}

// Compares one box with all that the screens show, and merges it until it interacts with none. It
// does nothing if another box has absorbed this one.
simd fn settle(
  index: Size,
  edit screens: [Screen],
  edit boxes: [Packed],
  edit links: [Link],
  layout: Layout,
) {
  simd512.enable()
  if links[index] < 0 { return }
  screens[index / layout.per_screen].hide(index % layout.per_screen)
  var growing = Growing { box: boxes[index], index, leader: index }

  // A pass follows a chain of merges only in its own direction, so the passes go back and forth.
  var is_forward = false
  loop {
    before = growing.box
    for step in 0..screens.size {
      number = if is_forward { step } else { screens.size - 1 - step }
      growing.absorb(
        edit screens[number],
        number * layout.per_screen,
        boxes,
        edit links,
        layout,
        is_forward,
      )
    }

    if growing.box == before { break }
    is_forward = not is_forward
  }

  edit home = screens[growing.leader / layout.per_screen]
  growing.finish(edit home, growing.leader % layout.per_screen, edit boxes, edit links, layout)
}

// It's quickest if the flaws are in order around the pipe.
pub fn group(
  take boxes: List<Packed>,
  spacings: Spacings,
  pipe: Pipe,
  per_screen: PerScreen = screen.max_flaws,
) -> Groups {
  require boxes.all(given => given.unpacked().fits(pipe))

  // Every flaw is in exactly one group, whose box encloses it, and nothing more joins.
  tested claim result.members.sorted() == range_list(0, old boxes.size)
  tested claim result.ends.size == result.boxes.size
    and result.start_of(result.ends.size) == old boxes.size
  tested claim every number in 0..result.boxes.size {
    result.flaw(number).fits(pipe) and every member in result.members_of(number) {
      result.flaw(number).encloses((old boxes)[member].unpacked(), pipe)
    }
  }

  tested claim every i in 0..result.boxes.size {
    every j in 0..i { not spacings.interact(result.flaw(i), result.flaw(j), pipe) }
  }

  if boxes.is_empty() { return Groups([], [], proof_only(pipe)) }
  layout = Layout { spacings, pipe, per_screen }
  count = boxes.size.ceil_div(per_screen)
  var links = List<Link>.filled(boxes.size, root_link), longest = List<Size>.filled(count, 0)
  var screens = List.filled(count, Screen(boxes[..1], spacings, pipe))
  parallel.each_index(count, number => {
    edit own = boxes.chunk_up_to(number, per_screen)
    first = number * per_screen
    screens[number] = merged_screen(edit own, edit links.chunk_up_to(number, per_screen), Layout {
      ..layout,
      first,
    })

    longest[number] = first + (own.find_max_by(box => box.length) else panic("no screen is empty"))
  })

  // In a crowded weld a long box may swallow the rest, and leave few pairs to compare.
  longest.sort_by_int(index => -Int(boxes[index].length))
  for index in longest.first_items(early_tries) {
    settle(index, edit screens, edit boxes, edit links, layout)
  }

  for index in all_pairs.unsettled(screens, boxes, per_screen, spacings, pipe) {
    settle(index, edit screens, edit boxes, edit links, layout)
  }

  Groups(boxes, links, proof_only(pipe))
}
