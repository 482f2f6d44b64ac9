// Compares sector numbers in four-bit lanes. Sectors are counted from a base, up to 7, which leaves
// the fourth bit for the sign of a subtraction.
import masks
import ./screen { lanes }

pub type Row = [u8; lanes]

spec fn lesser_half(both: u8) -> u8 { min(both & 0xf, both >> 4) }

pub spec fn has_clear_signs(rows: [Row]) -> Bool {
  every row in 0..rows.size {
    every lane in 0..lanes { rows[row][lane] & 0x88 == 0 }
  }
}

// Says whether some lane of `rows` begins no later than the sector `first`.
pub spec fn begins_by(rows: [Row], base: u8, first: Int) -> Bool {
  base <= first and any row in 0..rows.size {
    any lane in 0..lanes { lesser_half(rows[row][lane]) <= min(first - base, 7) }
  }
}

inline fn joined(low: Row, high: Row, base: u8) -> Row {
  claim every lane in 0..lanes {
    base <= low[lane]
      and base <= high[lane]
      and result[lane] & 0x88 == 0
      and lesser_half(result[lane]) == min(min(low[lane], high[lane]) - base, 7)
  }

  var both: Row = [0; lanes]
  for lane in 0..lanes {
    both[lane] = min(low[lane] - base, 7) | (min(high[lane] - base, 7) << 4)
  }

  both
}

// Two rows' sectors go in each row, counted from `base`.
pub inline fn halved(first: [Row; screen.max_blocks], count: Size, base: u8) -> List<Row> {
  claim has_clear_signs(result)
  claim every at in 0..min(count, screen.max_flaws) {
    begins_by(result, base, first[at / lanes][at % lanes])
  }

  List.filled_by(count.ceil_div(2 * lanes), row => joined(first[2 * row], first[2 * row + 1], base))
}

spec fn is_unsigned(signs: [Row; 4]) -> Bool {
  every row in 0..4 {
    every lane in 0..lanes { signs[row][lane] & 0x88 == 0 }
  }
}

// Says whether subtracting `probe` from each lane sets no sign.
spec fn is_past(later: Row, probe: u8) -> Bool {
  every lane in 0..lanes { (later[lane] -% probe) & 0x88 == 0 }
}

spec fn are_past(first: [Row], probes: [u8]) -> Bool {
  every row in 0..first.size {
    every k in 0..probes.size { is_past(first[row], probes[k]) }
  }
}

inline fn add_signs(edit signs: Row, later: Row, probe: Row, other: Row) {
  claim every lane in 0..lanes {
    (signs[lane] & 0x88 == 0)
      == ((old signs)[lane] & 0x88 == 0
        and (later[lane] -% probe[lane]) & 0x88 == 0
        and (later[lane] -% other[lane]) & 0x88 == 0)
  }

  for lane in 0..lanes {
    signs[lane] |= (later[lane] -% probe[lane]) | (later[lane] -% other[lane])
  }
}

// Says whether any of 64 earlier flaws reaches the first sector of any later one. A borrow between
// the halves of a byte does no harm, as it only comes once the answer is yes.
pub inline fn any_reaches(past_last: Row, base: u8, first: [Row]) -> Bool {
  claim every lane in 0..lanes {
    if has_clear_signs(first) and begins_by(first, base, past_last[lane] - 1) { result }
  }

  var doubled: Row = [0; lanes], signs: [Row; 4] = [[0; lanes]; 4]
  for lane in 0..lanes {
    doubled[lane] = min(past_last[lane].saturating_sub(base), 8) * 0x11
  }

  for quarter in 0..4 {
    // If no sign is set yet, every later flaw begins past the reach of the earlier ones so far.
    invariant if is_unsigned(signs) { are_past(first, doubled[..quarter * 16]) }

    var probes: [Row; 16] = [[0; lanes]; 16]
    for row in 0..16 {
      invariant every done in 0..row {
        every lane in 0..lanes { probes[done][lane] == doubled[quarter * 16 + done] }
      }

      for lane in 0..lanes { probes[row][lane] = doubled[quarter * 16 + row] }
    }

    for at, later in first {
      invariant if is_unsigned(signs) { are_past(first, doubled[..quarter * 16]) }
      invariant if is_unsigned(signs) {
        every done in 0..at {
          every k in quarter * 16..quarter * 16 + 16 { is_past(first[done], doubled[k]) }
        }
      }

      spec was_unsigned = is_unsigned(signs)
      for row in 0..8 {
        invariant if is_unsigned(signs) { was_unsigned }
        invariant if is_unsigned(signs) {
          every k in quarter * 16..quarter * 16 + 16 {
            if k % 8 < row { is_past(later, doubled[k]) }
          }
        }

        spec before = signs
        add_signs(edit signs[row % 4], later, probes[row], probes[row + 8])
        prove if is_unsigned(signs) { is_unsigned(before) }
      }
    }
  }

  masks.bitmask_x64(
    lane => (signs[0][lane] | signs[1][lane] | signs[2][lane] | signs[3][lane]) & 0x88 != 0
  ) != 0
}
