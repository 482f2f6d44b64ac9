// Grows one box, by taking in the others that it interacts with.
part of grouping

// A box that has been taken off its screen to grow. `leader` is the part that it starts with.
data Growing { box: Packed, index: Size, leader: Size }

// Says whether the box has taken in only what it had to, and encloses all that's linked to it.
spec fn Growing.is_sound(self, boxes: [Packed], links: [Link], layout: Layout) -> Bool {
  boxes.size == links.size
    and @index < links.size
    and @leader < links.size
    and links[@index] >= 0
    and (@leader == @index or links[@leader] == -1 - layout.first - @index)
    and @box.encloses(boxes[@index], layout.pipe)
    and is_forced(@box, boxes, layout.spacings, layout.pipe)
    and (every box in boxes { is_closed(box, layout.spacings, layout.pipe) })
    and is_closed(@box, layout.spacings, layout.pipe)
    and are_nested(boxes.with_item_at(@index, @box), links, layout.first, layout.pipe)
}

inline fn Growing.new(index: Size, boxes: [Packed], links: [Link], layout: Layout) -> Growing {
  proved require layout.is_sound(boxes, links), index < links.size, links[index] >= 0

  claim result.is_sound(boxes, links, layout) and result.index == index

  Growing { box: boxes[index], index, leader: index }
}

// Takes in another root, if they interact.
inline fn Growing.take_in(
  edit self,
  other: Size,
  boxes: [Packed],
  edit links: [Link],
  layout: Layout,
) -> Bool {
  proved require @is_sound(boxes, links, layout),
    other != @index,
    other < links.size,
    links[other] >= 0

  claim @is_sound(boxes, links, layout)
    and @index == old @index
    and @box.encloses(old @box, layout.pipe)
  claim if result {
    links[other] < 0
      and links == (old links).with_item_at(other, links[other])
      and (@leader == old @leader or @leader == other)
  } else {
    links == old links
      and self == old self
      and not layout.spacings.join(@box, boxes[other], layout.pipe)
  }

  spec was = @box
  (grown, taken) = (@box.unpacked(), boxes[other].unpacked())
  if not grown.encloses(taken, layout.pipe) {
    if not layout.spacings.interact(grown, taken, layout.pipe) { return false }
    @box = layout.spacings.merged(grown, taken, layout.pipe).packed()
    if @box.start == boxes[other].start { @leader = other }
    proof outcome.merging_is_forced(was, boxes[other], @box, boxes, layout.spacings, layout.pipe)
  }

  links[other] = link_to(layout.first + @index)
  true
}

// Clears the lowest or the highest bit that's set, and returns its number.
inline fn take_bit(edit bits: u64, is_lowest: Bool) -> Int {
  require bits != 0

  claim 0 <= result < 64 and has_bit(old bits, result)
  claim every other in 0..64 {
    has_bit(bits, other) == (other != result and has_bit(old bits, other))
  }

  number = if is_lowest { bits.trailing_zeros() } else { 63 - bits.leading_zeros() }
  bits ^= u64(1) << number
  number
}

// Says whether a screen shows only roots other than this one, starting at index `start`.
spec fn Growing.can_search(
  self,
  shown: Screen,
  start: Size,
  boxes: [Packed],
  links: [Link],
  layout: Layout,
) -> Bool {
  shown.grid.is_for(layout.spacings, layout.pipe) and every slot in 0..screen.max_flaws {
    if shown.shows(slot) {
      start + slot < min(boxes.size, links.size)
        and start + slot != @index
        and links[start + slot] >= 0
        and shown.holds(slot, boxes[start + slot])
    }
  }
}

// Says whether just those links have changed whose flaws have been taken off the screen.
spec fn are_taken_off(
  shown: Screen,
  links: [Link],
  was_shown: Screen,
  old_links: [Link],
  start: Size,
) -> Bool {
  shown.grid == was_shown.grid
    and shown.blocks == was_shown.blocks
    and links.size == old_links.size
    and (every slot in 0..screen.max_flaws {
      shown.shows(slot)
        == (was_shown.shows(slot) and start + slot < links.size and links[start + slot] >= 0)
    })
    and every index in 0..links.size {
      links[index] == old_links[index] or was_shown.shows(index - start)
    }
}

// Says whether a slot is shown, and its flaw interacts with `box`.
spec fn is_joined(
  box: Packed,
  shown: Screen,
  slot: Int,
  start: Size,
  boxes: [Packed],
  layout: Layout,
) -> Bool {
  shown.shows(slot)
    and start + slot < boxes.size
    and layout.spacings.join(box, boxes[start + slot], layout.pipe)
}

// Merges all of one screen's flaws that it interacts with, or comes to. They begin at index
// `start`. A chain of merges is followed soonest if it runs in the direction that's given.
inline fn Growing.absorb(
  edit self,
  edit shown: Screen,
  start: Size,
  boxes: [Packed],
  edit links: [Link],
  layout: Layout,
  is_forward: Bool,
) {
  proved require @is_sound(boxes, links, layout), @can_search(shown, start, boxes, links, layout)

  claim @is_sound(boxes, links, layout)
    and @index == old @index
    and @box.encloses(old @box, layout.pipe)
  claim are_taken_off(shown, links, old shown, old links, start)
  claim @leader == old @leader or (old shown).shows(@leader - start)
  claim every slot in 0..screen.max_flaws { not is_joined(@box, shown, slot, start, boxes, layout) }

  loop {
    invariant are_taken_off(shown, links, old shown, old links, start)

    probe = @box
    cells = shown.grid.outline(probe)

    var blocks = shown.blocks_near(cells)
    while blocks != 0 {
      invariant every slot in 0..screen.max_flaws {
        if is_joined(probe, shown, slot, start, boxes, layout) {
          shown.stored(slot).meets(cells) and has_bit(blocks, slot / lanes)
        }
      }

      block = take_bit(edit blocks, is_forward)
      var found = shown.near(block, cells)
      while found != 0 {
        invariant every lane in 0..lanes {
          if has_bit(found, lane) { shown.shows(block * lanes + lane) }
        }

        invariant every slot in 0..screen.max_flaws {
          if is_joined(probe, shown, slot, start, boxes, layout) {
            shown.stored(slot).meets(cells)
              and (has_bit(blocks, slot / lanes) or has_bit(found, slot - block * lanes))
          }
        }

        slot = block * lanes + take_bit(edit found, is_forward)
        proof outcome.growing_keeps_a_pair(
          probe,
          boxes[start + slot],
          @box,
          layout.spacings,
          layout.pipe,
        )
        if @take_in(start + slot, boxes, edit links, layout) { shown.hide(slot) }
      }
    }

    if @box == probe { return }
  }
}

// Says whether another root interacts with `box`.
spec fn Growing.is_open(
  self,
  other: Int,
  box: Packed,
  boxes: [Packed],
  links: [Link],
  layout: Layout,
) -> Bool {
  other != @index
    and is_root(other, links)
    and other < boxes.size
    and layout.spacings.join(box, boxes[other], layout.pipe)
}

// Absorbs what it can from one of the screens.
inline fn Growing.absorb_from(
  edit self,
  number: Size,
  edit screens: [Screen],
  boxes: [Packed],
  edit links: [Link],
  layout: Layout,
  is_forward: Bool,
) {
  proved require @is_sound(boxes, links, layout),
    layout.are_shown(screens, boxes, links, @index),
    number < screens.size

  spec start = number * layout.per_screen
  claim @is_sound(boxes, links, layout)
    and @index == old @index
    and @box.encloses(old @box, layout.pipe)
  claim layout.are_shown(screens, boxes, links, @index)
  claim every index in 0..links.size { links[index] < 0 or (old links)[index] >= 0 }
  claim every index in start..start + layout.per_screen {
    not @is_open(index, old @box, boxes, links, layout)
  }

  spec was = @box
  @absorb(edit screens[number], number * layout.per_screen, boxes, edit links, layout, is_forward)

  prove every index in start..start + layout.per_screen {
    not @is_open(index, was, boxes, links, layout)
  } by {
    outcome.growing_keeps_a_pair(was, boxes[index], @box, layout.spacings, layout.pipe)
  }
}

// Absorbs from every screen, until the box interacts with no other.
inline fn Growing.absorb_all(
  edit self,
  edit screens: [Screen],
  boxes: [Packed],
  edit links: [Link],
  layout: Layout,
) {
  proved require @is_sound(boxes, links, layout), layout.are_shown(screens, boxes, links, @index)

  claim @is_sound(boxes, links, layout) and @index == old @index
  claim layout.are_shown(screens, boxes, links, @index)
  claim every index in 0..links.size { links[index] < 0 or (old links)[index] >= 0 }
  claim every index in 0..links.size { not @is_open(index, @box, boxes, links, layout) }

  // A pass follows a chain of merges only in its own direction, so the passes go back and forth.
  var is_forward = false
  loop {
    before = @box
    for step in 0..screens.size {
      spec from = if is_forward { 0 } else { (screens.size - step) * layout.per_screen }

      invariant every index in from..from + step * layout.per_screen {
        not @is_open(index, before, boxes, links, layout)
      }

      prove every box in boxes {
        if layout.spacings.join(before, box, layout.pipe) {
          layout.spacings.join(@box, box, layout.pipe)
        }
      } by {
        outcome.growing_keeps_a_pair(before, box, @box, layout.spacings, layout.pipe)
      }

      number = if is_forward { step } else { screens.size - 1 - step }
      @absorb_from(number, edit screens, boxes, edit links, layout, is_forward)
    }

    if @box == before { return }
    is_forward = not is_forward
  }
}

// Makes the leader the group's root, which keeps the groups in order around the pipe.
inline fn Growing.finish(self, edit boxes: [Packed], edit links: [Link], layout: Layout) {
  proved require @is_sound(boxes, links, layout)

  claim layout.is_sound(boxes, links) and have_grown(boxes, old boxes, layout.spacings, layout.pipe)
  claim boxes == (old boxes).with_item_at(@index, @box).with_item_at(@leader, @box)
  claim every index in 0..links.size {
    (links[index] >= 0) == (index == @leader or (index != @index and (old links)[index] >= 0))
  }

  links[@index] = link_to(layout.first + @leader)
  links[@leader] = root_link
  boxes[@index] = @box
  boxes[@leader] = @box
}
