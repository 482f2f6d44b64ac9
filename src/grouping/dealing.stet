// Deals the flaws into screens, and merges each screen's by themselves, on any core.
part of grouping

inline fn close_all(edit boxes: [Packed], layout: Layout) {
  claim have_grown(boxes, old boxes, layout.spacings, layout.pipe)

  for at in 0..boxes.size {
    boxes[at] = layout.spacings.closed(boxes[at].unpacked(), layout.pipe).packed()
    proof outcome.closing_is_forced(old boxes, at, layout.spacings, layout.pipe)
  }
}

// Merges one screen's flaws among themselves.
simd fn merged_screen(edit boxes: [Packed], edit links: [Link], layout: Layout) -> Screen {
  require boxes.size == links.size <= screen.max_flaws

  claim layout.is_sound(boxes, links) and have_grown(boxes, old boxes, layout.spacings, layout.pipe)
  claim layout.is_shown(result, 0, boxes.size, boxes, links, none)
  claim layout.are_apart(boxes, links, 0, boxes.size)

  simd512.enable()

  // They're zeros already, but fresh memory costs twice as much if it's read before it's written.
  links.fill(root_link)
  close_all(edit boxes, layout)

  var shown = Screen(boxes, layout.spacings, layout.pipe)
  for slot, box in boxes {
    invariant every done in 0..slot { shown.holds(done, boxes[done]) }

    shown.put(slot, box)
  }

  for slot in 0..boxes.size {
    invariant layout.is_shown(shown, 0, slot, boxes, links, none)
    invariant layout.are_apart(boxes, links, 0, slot)
    invariant every later in slot..boxes.size {
      links[later] >= 0 and shown.holds(later, boxes[later])
    }

    proof grid.a_stored_outline_finds_all(shown.grid, boxes[slot], shown.stored(slot))
    if not shown.has_interacting(boxes, boxes[slot], shown.stored(slot)) {
      shown.show(slot)
      continue
    }

    spec before = boxes
    spec links_before = links
    var growing = Growing(slot, boxes, links, layout)
    growing.absorb(edit shown, 0, boxes, edit links, layout, is_forward: false)
    prove every other in 0..slot {
      links[other] < 0
        or (links_before[other] >= 0
          and not layout.spacings.join(growing.box, boxes[other], layout.pipe))
    }

    growing.finish(edit boxes, edit links, layout)
    shown.put(growing.leader, growing.box)
    shown.show(growing.leader)
    proof outcome.growing_is_transitive(boxes, before, old boxes, layout.spacings, layout.pipe)
    prove every a in 0..=slot {
      every b in 0..=slot {
        if layout.is_open(a, b, boxes, links) {
          a < slot and b < slot and layout.is_open(a, b, before, links_before)
        }
      }
    }
  }

  shown
}

spec fn Layout.are_merged(
  self,
  shown: Screen,
  boxes: [Packed],
  links: [Link],
  given: [Packed],
) -> Bool {
  opaque

  @is_sound(boxes, links)
    and have_grown(boxes, given, @spacings, @pipe)
    and @is_shown(shown, 0, boxes.size, boxes, links, none)
    and @are_apart(boxes, links, 0, boxes.size)
}

// Says whether one screen's flaws have been merged among themselves, as `merged_screen` leaves
// them.
spec fn Layout.is_merged(
  self,
  number: Int,
  shown: Screen,
  boxes: [Packed],
  links: [Link],
  given: [Packed],
) -> Bool {
  (start, end) = (number * @per_screen, min(number * @per_screen + @per_screen, given.size))
  0 <= start < given.size <= 1 << 48
    and boxes.size == links.size == given.size
    and Layout { ..self, first: start }.are_merged(
      shown,
      boxes[start..end],
      links[start..end],
      given[start..end],
    )
}

// Says in terms of the whole weld what `is_merged` says of one screen's part.
proof fn a_merged_screen_in_place(
  layout: Layout,
  number: Int,
  shown: Screen,
  boxes: [Packed],
  links: [Link],
  given: [Packed],
) {
  require layout.is_merged(number, shown, boxes, links, given)

  spec start = number * layout.per_screen
  spec end = min(start + layout.per_screen, given.size)
  claim layout.is_shown(shown, start, start + layout.per_screen, boxes, links, none)
  claim layout.are_apart(boxes, links, start, end)
  claim every at in start..end {
    is_closed(boxes[at], layout.spacings, layout.pipe)
      and boxes[at].encloses(given[at], layout.pipe)
      and is_forced(boxes[at], given, layout.spacings, layout.pipe)
      and (links[at] >= 0
        or (-1 - links[at] < boxes.size and boxes[-1 - links[at]].encloses(boxes[at], layout.pipe)))
  }
}

// Says whether the screens are ready to be compared with each other.
spec fn Layout.are_dealt(
  self,
  screens: [Screen],
  boxes: [Packed],
  links: [Link],
  given: [Packed],
) -> Bool {
  @is_sound(boxes, links)
    and have_grown(boxes, given, @spacings, @pipe)
    and @are_shown(screens, boxes, links, none)
    and every a: Size, b: Size {
      not @is_open(a, b, boxes, links) or a / @per_screen != b / @per_screen
    }
}

proof fn merged_screens_are_dealt(
  layout: Layout,
  screens: [Screen],
  boxes: [Packed],
  links: [Link],
  given: [Packed],
) {
  require layout.first == 0,
    boxes.size == links.size == given.size,
    screens.size == boxes.size.ceil_div(layout.per_screen)
  require every number, shown in screens { layout.is_merged(number, shown, boxes, links, given) }

  claim layout.are_dealt(screens, boxes, links, given)

  per_screen = layout.per_screen

  prove every at in 0..boxes.size {
    is_closed(boxes[at], layout.spacings, layout.pipe)
      and boxes[at].encloses(given[at], layout.pipe)
      and is_forced(boxes[at], given, layout.spacings, layout.pipe)
      and (links[at] >= 0
        or (-1 - links[at] < boxes.size and boxes[-1 - links[at]].encloses(boxes[at], layout.pipe)))
  } by {
    a_merged_screen_in_place(layout, at / per_screen, screens[at / per_screen], boxes, links, given)
  }

  prove every a: Size, b: Size {
    not layout.is_open(a, b, boxes, links) or a / per_screen != b / per_screen
  } by {
    a_merged_screen_in_place(layout, a / per_screen, screens[a / per_screen], boxes, links, given)
  }
}

// Deals the flaws into screens and merges each screen's. Also returns the index of each one's
// longest box.
fn merged_screens(
  edit boxes: [Packed],
  edit links: [Link],
  layout: Layout,
) -> (List<Screen>, List<Size>) {
  require not boxes.is_empty(), boxes.size == links.size, layout.first == 0

  claim layout.are_dealt(result.0, boxes, links, old boxes)

  per_screen = layout.per_screen
  count = boxes.size.ceil_div(per_screen)
  var longest = List<Size>.filled(count, 0)
  var screens = List.filled(count, Screen(boxes[..1], layout.spacings, layout.pipe))
  parallel.each_index(count, number => {
    invariant every at in number * per_screen..boxes.size { boxes[at] == (old boxes)[at] }

    edit own = boxes.chunk_up_to(number, per_screen)
    first = number * per_screen
    screens[number] = merged_screen(edit own, edit links.chunk_up_to(number, per_screen), Layout {
      ..layout,
      first,
    })

    longest[number] = first + (own.find_max_by(box => box.length) else panic("no screen is empty"))
  })

  proof merged_screens_are_dealt(layout, screens, boxes, links, old boxes)
  (screens, longest)
}
