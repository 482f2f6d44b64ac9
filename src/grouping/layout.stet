// How the boxes, their links and the screens that show them have to agree.
part of grouping

// `first` is the index of the first flaw, when only some of a weld's screens are being merged.
data Layout { spacings: Spacings, pipe: Pipe, per_screen: PerScreen, first: Size = 0 }

// Says whether each box is closed, and lies inside the one that it's linked to.
spec fn Layout.is_sound(self, boxes: [Packed], links: [Link]) -> Bool {
  are_nested(boxes, links, @first, @pipe)
    and every box in boxes { is_closed(box, @spacings, @pipe) }
}

// Says whether two roots are still to be merged.
spec fn Layout.is_open(self, a: Int, b: Int, boxes: [Packed], links: [Link]) -> Bool {
  a != b
    and is_root(a, links)
    and is_root(b, links)
    and boxes.size == links.size
    and @spacings.join(boxes[a], boxes[b], @pipe)
}

// Says whether no two roots from `from` up to `to` interact.
spec fn Layout.are_apart(self, boxes: [Packed], links: [Link], from: Int, to: Int) -> Bool {
  every a in from..to {
    every b in from..to { not @is_open(a, b, boxes, links) }
  }
}

// Says whether a screen shows just the roots from `start` up to `end`, apart from the one at
// `taken`.
spec fn Layout.is_shown(
  self,
  shown: Screen,
  start: Int,
  end: Int,
  boxes: [Packed],
  links: [Link],
  taken: Size?,
) -> Bool {
  shown.grid.is_for(@spacings, @pipe)
    and boxes.size == links.size
    and every slot in 0..screen.max_flaws {
      index = start + slot
      if index < end and index != (taken else -1) and is_root(index, links) {
        shown.shows(slot) and shown.holds(slot, boxes[index])
      } else {
        not shown.shows(slot)
      }
    }
}

// Says whether the screens show every root but the one at `taken`, and nothing else.
spec fn Layout.are_shown(
  self,
  screens: [Screen],
  boxes: [Packed],
  links: [Link],
  taken: Size?,
) -> Bool {
  @first == 0
    and screens.size == boxes.size.ceil_div(@per_screen)
    and every number in 0..screens.size {
      @is_shown(
        screens[number],
        number * @per_screen,
        number * @per_screen + @per_screen,
        boxes,
        links,
        taken,
      )
    }
}

proof fn screens_do_not_overlap(number: Int, per_screen: PerScreen) {
  claim every other: Size {
    (other <= number or number * per_screen + per_screen <= other * per_screen)
      and (other >= number or other * per_screen + per_screen <= number * per_screen)
  }
}

// Takes a root off its screen, while it grows.
inline fn Layout.hide(self, index: Size, edit screens: [Screen], _boxes: [Packed], _links: [Link]) {
  proved require @are_shown(screens, _boxes, _links, none)

  claim @are_shown(screens, _boxes, _links, index)

  screens[index / @per_screen].hide(index % @per_screen)
}

// Puts a root on its screen.
inline fn Layout.show(self, index: Size, edit screens: [Screen], boxes: [Packed], _links: [Link]) {
  proved require @are_shown(screens, boxes, _links, index), is_root(index, _links)

  claim @are_shown(screens, boxes, _links, none)

  edit home = screens[index / @per_screen]
  home.put(index % @per_screen, boxes[index])
  home.show(index % @per_screen)
  proof screens_do_not_overlap(index / @per_screen, @per_screen)
}
