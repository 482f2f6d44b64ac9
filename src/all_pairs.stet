// Compares the flaws of each screen with those of all the other screens.
//
// That's billions of pairs on a large weld, so each gets only a one-byte subtraction at first: does
// the earlier flaw reach the sector where the later one's reach begins? The pipe has 128 sectors,
// which leaves a byte's top bit for the answer. The few flaws that do reach go on to the screen.
import masks
import parallel
import cpu/simd512
import ./flaw { Packed, Pipe }
import ./interaction { Spacings }
import ./screen { Scale, Screen, lanes }

type Row = [u8; lanes]

// The flaws that a screen shows, with no gaps between them.
data Sectors {
  slots: List<u16> = [],
  first: List<Row> = [],
  past_last: List<Row> = [],
  across_datum: List<u16> = [],  // These slots have no lane.
}

fn sectors(shown: Screen, flaws: [Packed], spacings: Spacings, pipe: Pipe) -> Sectors {
  scale = Scale(0, pipe.circumference)
  count = shown.in_use.sum(bits => bits.count_ones())

  // Spare lanes begin in the last sector, and reach none.
  var found = Sectors {
    first: List.filled(count.ceil_div(lanes), [127; lanes]),
    past_last: List.filled(count.ceil_div(lanes), [0; lanes]),
  }

  found.slots.reserve_exact(count)
  for number in 0..screen.max_blocks {
    var left = shown.in_use[number]
    while left != 0 {
      slot = number * lanes + left.trailing_zeros()
      left = masks.clear_first_set_bit(left)
      reach = screen.reach_around(flaws[slot].unpacked(), spacings)
      if reach.crosses_datum(pipe) {
        found.across_datum.push(u16(slot))
        continue
      }

      (row, lane) = (found.slots.size / lanes, found.slots.size % lanes)
      found.first[row][lane] = scale.cell(reach.from) / 2
      found.past_last[row][lane] = scale.cell(reach.to) / 2 + 1
      found.slots.push(u16(slot))
    }
  }

  found
}

// Says whether any of 64 earlier flaws reaches the first sector of any later one.
inline fn any_reaches(past_last: Row, first: [Row]) -> Bool {
  var signs: [Row; 4] = [[0; lanes]; 4]
  for eighth in 0..8 {
    var probes: [Row; 8] = [[0; lanes]; 8]
    for row in 0..8 {
      for lane in 0..lanes { probes[row][lane] = past_last[eighth * 8 + row] }
    }

    for later in first {
      for row in 0..4 {
        for lane in 0..lanes {
          signs[row][lane] |= (later[lane] -% probes[row][lane])
            | (later[lane] -% probes[row + 4][lane])
        }
      }
    }
  }

  masks.bitmask_x64(
    lane => signs[0][lane] | signs[1][lane] | signs[2][lane] | signs[3][lane] >= 128
  ) != 0
}

// Compares some slots of another screen, whose flaws begin at `start`, with all that one shows.
inline fn find_interacting(
  shown: Screen,
  own: [Packed],
  flaws: [Packed],
  start: Size,
  slots: [u16],
  edit found: List<Size>,
) {
  for slot in slots {
    probe = flaws[start + Int(slot)]
    if shown.has_interacting(own, probe, shown.outline(probe.unpacked())) {
      found.push(start + Int(slot))
    }
  }
}

// Returns the flaws of earlier screens that interact with one in screen `number`, and those of any
// other screen that do and reach across the datum.
simd fn unsettled_by(
  number: Size,
  shown: Screen,
  all: [Sectors],
  flaws: [Packed],
  per_screen: Size,
) -> List<Size> {
  simd512.enable()
  own = flaws.chunk_up_to(number, per_screen)
  first = all[number].first[..]
  var found = List<Size>()
  for other, theirs in all {
    if other == number { continue }
    start = other * per_screen
    find_interacting(shown, own, flaws, start, theirs.across_datum, edit found)
    if other > number or first.is_empty() { continue }
    for row, past_last in theirs.past_last {
      if not any_reaches(past_last, first) { continue }
      find_interacting(shown, own, flaws, start, theirs.slots.chunk_up_to(row, lanes), edit found)
    }
  }

  found
}

// Returns indexes into `flaws`, which include one of each pair that interact and are shown by
// different screens. It's quickest if the screens are in order around the pipe.
pub fn unsettled(
  screens: [Screen],
  flaws: [Packed],
  per_screen: Size,
  spacings: Spacings,
  pipe: Pipe,
) -> List<Size> {
  all = parallel.filled_by(screens.size, number => {
    sectors(screens[number], flaws.chunk_up_to(number, per_screen), spacings, pipe)
  })

  // The last screens have the most to be compared with, so they start first.
  parallel
    .filled_by(screens.size, turn => {
      number = screens.size - 1 - turn
      unsettled_by(number, screens[number], all, flaws, per_screen)
    })
    .flatten()
}
