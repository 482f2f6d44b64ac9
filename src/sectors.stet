// Cuts the whole pipe into sectors, and lists those that a screen's flaws reach.
import masks
import ./flaw { Packed, Pipe }
import ./half_bytes { Row, begins_by, halved, has_clear_signs }
import ./interaction { Spacings }
import ./reach { Reach }
import ./scale { Scale }
import ./screen { Screen, lanes }

// The flaws that a screen shows, with no gaps between them.
pub data Sectors {
  slots: List<u16> = [],
  past_last: List<Row> = [],     // the sector after the last that each one reaches
  base: u8 = 255,                // the first sector that any of them reaches
  first: List<Row> = [],         // Each one's first, counted from `base`. There are two to a byte.
  across_datum: List<u16> = [],  // These slots have no lane.
}

// The last two sectors count as one, so that there's a number for the one after.
inline fn sector_at(microns: Int, scale: Scale) -> u8 {
  require -1 << 48 <= microns <= 1 << 48

  min(scale.cell(microns), 254)
}

inline fn scale_of(pipe: Pipe) -> Scale { Scale(0, i32(pipe.circumference.units)) }

spec fn crosses_datum(given: Packed, around: Reach, pipe: Pipe) -> Bool {
  reach.span_around(given, around).crosses_datum(pipe)
}

// Says whether these are the sectors where a flaw's reach begins, and after it ends.
spec fn are_bounds(first: Int, past_last: Int, given: Packed, around: Reach, pipe: Pipe) -> Bool {
  opaque

  span = reach.span_around(given, around)
  not span.crosses_datum(pipe)
    and first == sector_at(span.from, scale_of(pipe))
    and past_last == sector_at(span.to, scale_of(pipe)) + 1
}

spec fn is_listed(
  slot: Int,
  slots: [u16],
  across_datum: [u16],
  flaws: [Packed],
  around: Reach,
  pipe: Pipe,
) -> Bool {
  0 <= slot < flaws.size
    and if crosses_datum(flaws[slot], around, pipe) {
      any each in across_datum { each == slot }
    } else {
      any each in slots { each == slot }
    }
}

// Says whether the flaw in a slot has a lane, or else is listed as across the datum.
pub spec fn Sectors.has(self, slot: Int, given: Packed, around: Reach, pipe: Pipe) -> Bool {
  if crosses_datum(given, around, pipe) {
    return any each in @across_datum { each == slot }
  }

  any at in 0..@slots.size {
    @slots[at] == slot and at / lanes < @past_last.size and any first: u8 {
      are_bounds(first, @past_last[at / lanes][at % lanes], given, around, pipe)
        and begins_by(@first, @base, first)
    }
  }
}

pub spec fn Sectors.describe(
  self,
  shown: Screen,
  flaws: [Packed],
  around: Reach,
  pipe: Pipe,
) -> Bool {
  has_clear_signs(@first) and every slot in 0..screen.max_flaws {
    if shown.shows(slot) { slot < flaws.size and @has(slot, flaws[slot], around, pipe) }
  }
}

pub fn Sectors.new(shown: Screen, flaws: [Packed], around: Reach, pipe: Pipe) -> Sectors {
  claim result.describe(shown, flaws, around, pipe)

  scale = scale_of(pipe)
  var found = Sectors {}, count = 0, slots = [u16(0); screen.max_flaws]

  // Spare lanes begin in the last sector, and reach none.
  var first = [[u8(255); lanes]; screen.max_blocks], past_last = [[u8(0); lanes]; screen.max_blocks]
  for number in 0..screen.max_blocks {
    invariant every at in 0..count {
      slots[at] < flaws.size
        and are_bounds(
          first[at / lanes][at % lanes],
          past_last[at / lanes][at % lanes],
          flaws[slots[at]],
          around,
          pipe,
        )
    }

    // Each flaw in the blocks so far has a lane, or is listed as across the datum.
    invariant every slot in 0..number * lanes {
      if shown.shows(slot) {
        is_listed(slot, slots[..count], found.across_datum, flaws, around, pipe)
      }
    }

    var left = shown.in_use[number]
    while left != 0 {
      invariant 0 <= count <= screen.max_flaws

      invariant every slot in 0..(number + 1) * lanes {
        if shown.shows(slot) and not has_bit(left, slot - number * lanes) {
          is_listed(slot, slots[..count], found.across_datum, flaws, around, pipe)
        }
      }

      slot = number * lanes + masks.first_set_bit(left)
      left = masks.clear_first_set_bit(left)
      span = reach.span_around(flaws[slot], around)
      if span.crosses_datum(pipe) {
        found.across_datum.push(u16(slot))
        continue
      }

      (row, lane) = (count / lanes, count % lanes)
      first[row][lane] = sector_at(span.from, scale)
      past_last[row][lane] = sector_at(span.to, scale) + 1
      found.base = min(found.base, first[row][lane])
      slots[count] = u16(slot)
      count += 1
    }
  }

  found.slots.extend(slots[..count])
  found.past_last.extend(past_last[..count.ceil_div(lanes)])
  found.first = halved(first, count, found.base)
  found
}

// Says whether the flaw in lane `at` reaches a sector where one of `ours` may begin.
pub spec fn Sectors.is_tried(self, at: Int, ours: Sectors) -> Bool {
  0 <= at < @slots.size
    and at / lanes < @past_last.size
    and has_clear_signs(ours.first)
    and begins_by(ours.first, ours.base, @past_last[at / lanes][at % lanes] - 1)
}

proof fn sectors_overlap(
  a: Packed,
  b: Packed,
  a_first: u8,
  a_past: u8,
  b_first: u8,
  b_past: u8,
  spacings: Spacings,
  pipe: Pipe,
) {
  spec around = Reach.stored(spacings.around)

  require spacings.join(a, b, pipe)
  require are_bounds(a_first, a_past, a, around, pipe), are_bounds(b_first, b_past, b, around, pipe)

  claim b_first < a_past

  reach.spans_overlap(spacings, a, b, reach.Reaches.stored(spacings), pipe)
  scale.cells_keep_order(
    scale_of(pipe),
    reach.span_around(b, around).from,
    reach.span_around(a, around).to,
  )
}

// Of two flaws that interact, one is across the datum, or else the earlier screen's gets tried.
pub proof fn a_pair_is_tried(
  earlier: Sectors,
  a_slot: Int,
  a: Packed,
  later: Sectors,
  b_slot: Int,
  b: Packed,
  spacings: Spacings,
  pipe: Pipe,
) {
  spec around = Reach.stored(spacings.around)

  require spacings.join(a, b, pipe), has_clear_signs(later.first)
  require earlier.has(a_slot, a, around, pipe), later.has(b_slot, b, around, pipe)

  claim (any each in earlier.across_datum { each == a_slot })
    or (any each in later.across_datum { each == b_slot })
    or any at in 0..earlier.slots.size {
      earlier.slots[at] == a_slot and earlier.is_tried(at, later)
    }

  prove every a_first: u8, a_past: u8, b_first: u8, b_past: u8 {
    if are_bounds(a_first, a_past, a, around, pipe)
        and are_bounds(b_first, b_past, b, around, pipe) {
      b_first < a_past
    }
  } by {
    sectors_overlap(a, b, a_first, a_past, b_first, b_past, spacings, pipe)
  }
}
