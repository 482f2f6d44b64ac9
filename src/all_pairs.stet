// Compares the flaws of each screen with those of all the other screens.
//
// That's billions of pairs on a large weld, so each gets only a four-bit subtraction at first: does
// the earlier flaw reach the sector where the later one's reach begins? The few flaws that do reach
// go on to that screen.
import parallel
import cpu/simd512
import ./flaw { Packed, Pipe }
import ./half_bytes
import ./interaction { Spacings }
import ./reach { Reach }
import ./screen { Screen, lanes }
import ./sectors { Sectors }

// A screen that the weld's other `flaws` are compared with. `own` has each of its slots' flaws.
data Target { shown: read Screen, own: [Packed], flaws: [Packed] }

// Says whether the flaw at an index interacts with one that the screen shows.
spec fn Target.joins(self, index: Int) -> Bool {
  opaque

  0 <= index < @flaws.size
    and @shown.mirrors(@own)
    and any slot in 0..screen.max_flaws { @shown.joins(slot, @own, @flaws[index]) }
}

spec fn Target.is_found(self, index: Int, found: [Size]) -> Bool {
  not @joins(index) or any each in found { each == index }
}

// Compares some slots of another screen, whose flaws begin at `start`.
inline fn Target.add_interacting(self, start: Size, slots: [u16], edit found: List<Size>) {
  claim every index in old found { found.has(index) }
  claim every slot in slots { @is_found(start + Int(slot), found) }

  for slot in slots {
    probe = @flaws[start + Int(slot)]
    if @shown.has_interacting(@own, probe, @shown.grid.outline(probe)) {
      found.push(start + Int(slot))
    }
  }
}

spec fn Target.are_found(self, start: Int, slots: [u16], found: [Size]) -> Bool {
  every slot in slots { @is_found(start + Int(slot), found) }
}

// The same for those of an earlier screen that reach one of this screen's sectors.
spec fn Target.are_tried(self, ours: Sectors, start: Int, theirs: Sectors, found: [Size]) -> Bool {
  every at in 0..theirs.slots.size {
    if theirs.is_tried(at, ours) { @is_found(start + Int(theirs.slots[at]), found) }
  }
}

inline fn Target.add_reaching(
  self,
  ours: Sectors,
  start: Size,
  theirs: Sectors,
  edit found: List<Size>,
) {
  claim every index in old found { found.has(index) }
  claim @are_tried(ours, start, theirs, found)

  if ours.first.is_empty() { return }
  for row, past_last in theirs.past_last {
    if half_bytes.any_reaches(past_last, ours.base, ours.first) {
      @add_interacting(start, theirs.slots.chunk_up_to(row, lanes), edit found)
    }
  }
}

// Returns the flaws of earlier screens that interact with one in this screen, and those of any
// other screen that do and reach across the datum.
simd fn Target.unsettled(self, number: Size, all: [Sectors], per_screen: Size) -> List<Size> {
  require number < all.size

  claim every other in 0..all.size {
    other == number or @are_found(other * per_screen, all[other].across_datum, result)
  }

  claim every other in 0..number {
    @are_tried(all[number], other * per_screen, all[other], result)
  }

  simd512.enable()
  var found = List<Size>()
  for other, theirs in all {
    invariant every done in 0..other {
      done == number or @are_found(done * per_screen, all[done].across_datum, found)
    }

    invariant every done in 0..min(other, number) {
      @are_tried(all[number], done * per_screen, all[done], found)
    }

    if other == number { continue }
    @add_interacting(other * per_screen, theirs.across_datum, edit found)
    if other < number {
      @add_reaching(all[number], other * per_screen, theirs, edit found)
    }
  }

  found
}

// Says whether each screen is for these rules, and mirrors its own part of `flaws`.
pub spec fn are_ready(
  screens: [Screen],
  flaws: [Packed],
  per_screen: Size,
  spacings: Spacings,
  pipe: Pipe,
) -> Bool {
  every number, shown in screens {
    number <= flaws.size
      and number * per_screen <= flaws.size
      and shown.grid.is_for(spacings, pipe)
      and shown.mirrors(flaws.chunk_up_to(number, per_screen))
  }
}

// Says whether the flaw at index `a` is shown by one screen, and the one at `b` by a later screen.
pub spec fn are_on_two_screens(a: Int, b: Int, screens: [Screen], per_screen: Int) -> Bool {
  0 < per_screen
    and 0 <= a / per_screen < b / per_screen < screens.size
    and screens[a / per_screen].shows(a % per_screen)
    and screens[b / per_screen].shows(b % per_screen)
}

// Returns indexes into `flaws`. It's quickest if the screens are in order around the pipe.
pub fn unsettled(
  screens: [Screen],
  flaws: [Packed],
  per_screen: Size,
  spacings: Spacings,
  pipe: Pipe,
) -> List<Size> {
  spec is_ready = are_ready(screens, flaws, per_screen, spacings, pipe)

  // They include one of each pair that interact and are shown by different screens.
  claim every a: Size, b: Size {
    if is_ready
        and are_on_two_screens(a, b, screens, per_screen)
        and a < b < flaws.size
        and spacings.join(flaws[a], flaws[b], pipe) {
      any index in result { index == a or index == b }
    }
  }

  around = Reach.stored(spacings.around)
  all = parallel.filled_by(screens.size, number => {
    Sectors(screens[number], flaws.chunk_up_to(number, per_screen), around, pipe)
  })

  // The last screens have the most to be compared with, so they start first.
  found = parallel.filled_by(screens.size, turn => {
    number = screens.size - 1 - turn
    Target { shown: screens[number], own: flaws.chunk_up_to(number, per_screen), flaws }.unsettled(
      number, all, per_screen,
    )
  })

  prove every a: Size, b: Size {
    if is_ready
        and are_on_two_screens(a, b, screens, per_screen)
        and a < b < flaws.size
        and spacings.join(flaws[a], flaws[b], pipe) {
      any list in found {
        any index in list { index == a or index == b }
      }
    }
  } by {
    (m, a_slot, n, b_slot) = (a / per_screen, a % per_screen, b / per_screen, b % per_screen)
    earlier = Target { shown: screens[m], own: flaws.chunk_up_to(m, per_screen), flaws }
    later = Target { shown: screens[n], own: flaws.chunk_up_to(n, per_screen), flaws }
    prove later.shown.joins(b_slot, later.own, flaws[a])
      and earlier.shown.joins(a_slot, earlier.own, flaws[b])
    prove later.joins(a) and earlier.joins(b)
    sectors.a_pair_is_tried(all[m], a_slot, flaws[a], all[n], b_slot, flaws[b], spacings, pipe)
    (by_m, by_n) = (found[screens.size - 1 - m], found[screens.size - 1 - n])
    prove earlier.are_found(n * per_screen, all[n].across_datum, by_m)
    prove later.are_found(m * per_screen, all[m].across_datum, by_n)
    prove later.are_tried(all[n], m * per_screen, all[m], by_n)
  }

  found.flatten()
}
