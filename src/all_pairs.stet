// Compares the flaws of each screen with those of all the other screens.
//
// That's billions of pairs on a large weld, so each gets only a four-bit subtraction at first: does
// the earlier flaw reach the sector where the later one's reach begins? Sectors are counted from
// the later screen's first, up to 7, which leaves the fourth bit for the sign. The few flaws that
// do reach go on to that screen.
import masks
import parallel
import cpu/simd512
import ./flaw { Packed, Pipe }
import ./interaction { Spacings }
import ./reach { Reach }
import ./scale { Scale }
import ./screen { Screen, lanes }

type Row = [u8; lanes]

// The flaws that a screen shows, with no gaps between them.
data Sectors {
  slots: List<u16> = [],
  past_last: List<Row> = [],     // the sector after the last that each one reaches
  base: u8 = 255,                // the first sector that any of them reaches
  first: List<Row> = [],         // Each one's first, counted from `base`. There are two to a byte.
  across_datum: List<u16> = [],  // These slots have no lane.
}

fn sectors(shown: Screen, flaws: [Packed], around: Reach, pipe: Pipe) -> Sectors {
  scale = Scale(0, i32(pipe.circumference.units))
  var found = Sectors {}, count = 0, slots = [u16(0); screen.max_flaws]

  // Spare lanes begin in the last sector, and reach none.
  var first = [[u8(255); lanes]; screen.max_blocks], past_last = [[u8(0); lanes]; screen.max_blocks]
  for number in 0..screen.max_blocks {
    var left = shown.in_use[number]
    while left != 0 {
      slot = number * lanes + left.trailing_zeros()
      left = masks.clear_first_set_bit(left)
      span = reach.span_around(flaws[slot], around)
      if span.crosses_datum(pipe) {
        found.across_datum.push(u16(slot))
        continue
      }

      // The last two sectors count as one, so that there's a number for the one after.
      (row, lane) = (count / lanes, count % lanes)
      first[row][lane] = min(scale.cell(span.from), 254)
      past_last[row][lane] = min(scale.cell(span.to), 254) + 1
      found.base = min(found.base, first[row][lane])
      slots[count] = u16(slot)
      count += 1
    }
  }

  found.slots.extend(slots[..count])
  found.past_last.extend(past_last[..count.ceil_div(lanes)])
  found.first = List.filled_by(count.ceil_div(2 * lanes), row => {
    var both: Row = [0; lanes]
    for lane in 0..lanes {
      both[lane] = min(first[2 * row][lane] - found.base, 7)
        | (min(first[2 * row + 1][lane] - found.base, 7) << 4)
    }

    both
  })

  found
}

// Says whether any of 64 earlier flaws reaches the first sector of any later one. A borrow between
// the halves of a byte does no harm, as it only comes once the answer is yes.
inline fn any_reaches(past_last: Row, base: u8, first: [Row]) -> Bool {
  var doubled: Row = [0; lanes], signs: [Row; 4] = [[0; lanes]; 4]
  for lane in 0..lanes {
    doubled[lane] = min(past_last[lane].saturating_sub(base), 8) * 0x11
  }

  for quarter in 0..4 {
    var probes: [Row; 16] = [[0; lanes]; 16]
    for row in 0..16 {
      for lane in 0..lanes { probes[row][lane] = doubled[quarter * 16 + row] }
    }

    for later in first {
      for row in 0..8 {
        for lane in 0..lanes {
          signs[row % 4][lane] |= (later[lane] -% probes[row][lane])
            | (later[lane] -% probes[row + 8][lane])
        }
      }
    }
  }

  masks.bitmask_x64(
    lane => (signs[0][lane] | signs[1][lane] | signs[2][lane] | signs[3][lane]) & 0x88 != 0
  ) != 0
}

// Compares some slots of another screen, whose flaws begin at `start`, with all that one shows.
inline fn find_interacting(
  shown: Screen,
  own: [Packed],
  flaws: [Packed],
  start: Size,
  slots: [u16],
  edit found: List<Size>,
) {
  for slot in slots {
    probe = flaws[start + Int(slot)]
    if shown.has_interacting(own, probe, shown.grid.outline(probe)) {
      found.push(start + Int(slot))
    }
  }
}

// Returns the flaws of earlier screens that interact with one in screen `number`, and those of any
// other screen that do and reach across the datum.
simd fn unsettled_by(
  number: Size,
  shown: Screen,
  all: [Sectors],
  flaws: [Packed],
  per_screen: Size,
) -> List<Size> {
  simd512.enable()
  own = flaws.chunk_up_to(number, per_screen)
  first = all[number].first[..]
  var found = List<Size>()
  for other, theirs in all {
    if other == number { continue }
    start = other * per_screen
    find_interacting(shown, own, flaws, start, theirs.across_datum, edit found)
    if other > number or first.is_empty() { continue }
    for row, past_last in theirs.past_last {
      if not any_reaches(past_last, all[number].base, first) { continue }
      find_interacting(shown, own, flaws, start, theirs.slots.chunk_up_to(row, lanes), edit found)
    }
  }

  found
}

// Returns indexes into `flaws`, which include one of each pair that interact and are shown by
// different screens. It's quickest if the screens are in order around the pipe.
pub fn unsettled(
  screens: [Screen],
  flaws: [Packed],
  per_screen: Size,
  spacings: Spacings,
  pipe: Pipe,
) -> List<Size> {
  all = parallel.filled_by(screens.size, number => {
    sectors(
      screens[number],
      flaws.chunk_up_to(number, per_screen),
      Reach.stored(spacings.around),
      pipe,
    )
  })

  // The last screens have the most to be compared with, so they start first.
  parallel
    .filled_by(screens.size, turn => {
      number = screens.size - 1 - turn
      unsettled_by(number, screens[number], all, flaws, per_screen)
    })
    .flatten()
}
