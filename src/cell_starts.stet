// Finds where the cells of some lines begin, 64 bytes at a time.
import masks

pub spec fn is_separator(byte: u8) -> Bool { byte == ',' or byte == '\n' }

pub spec fn has_no_separator(text: [u8], from: Int, to: Int) -> Bool {
  every at in max(from, 0)..min(to, text.size) { not is_separator(text[at]) }
}

// Says whether these are 0 and the place after each separator, up to the last of them.
pub spec fn are_starts(starts: [u32], text: [u8]) -> Bool {
  starts.first() == 0 and every k in 1..starts.size {
    starts[k - 1] < starts[k] <= text.size
      and is_separator(text[starts[k] - 1])
      and has_no_separator(text, starts[k - 1], starts[k] - 1)
  }
}

data Marks { separators: u64, line_feeds: u64, returns: u64, quotes: u64 }

proof fn the_lowest_bit_counts_once(mask: u64) {
  claim mask.count_ones() == (mask >> 1).count_ones() + Int(mask & 1) by bits
}

proof fn clearing_a_bit_counts_once(mask: u64) {
  claim (mask & (mask -% 1)).count_ones() == mask.count_ones() - Int(mask != 0) by bits
  claim (mask == 0) == (mask.count_ones() == 0) by bits
}

proof fn bits_count_bytes(mask: u64, bytes: [u8], byte: u8) {
  require bytes.size <= 64
  require every k in 0..64 { has_bit(mask, k) == (k < bytes.size and bytes[k] == byte) }
  decreases bytes.size

  claim mask.count_ones() == bytes.count_of(byte)

  if bytes.size == 0 {
    prove mask == 0
  } else {
    the_lowest_bit_counts_once(mask)
    prove every k in 0..64 { has_bit(mask >> 1, k) == has_bit(mask, k + 1) } by bits
    bits_count_bytes(mask >> 1, bytes[1..], byte)
    count_of_concat(bytes[..1], bytes[1..], byte)
    prove has_bit(mask, 0) == (mask & 1 == 1)
  }
}

inline fn marks_in(block: [u8]) -> Marks {
  require block.size == 64

  claim every k in 0..64 {
    has_bit(result.separators, k) == is_separator(block[k])
      and has_bit(result.line_feeds, k) == (block[k] == '\n')
      and has_bit(result.quotes, k) == (block[k] == '"')
  }

  line_feeds = masks.bitmask_x64(at => block[at] == '\n')
  Marks {
    separators: line_feeds | masks.bitmask_x64(at => block[at] == ','),
    line_feeds,
    returns: masks.bitmask_x64(at => block[at] == '\r'),
    quotes: masks.bitmask_x64(at => block[at] == '"'),
  }
}

// Says whether `left` has a bit for each separator in the block at `at` that isn't yet in `starts`.
spec fn are_left(left: u64, at: Int, starts: [u32], text: [u8]) -> Bool {
  opaque

  last = starts.last() else return false
  at >= 0
    and last <= at + 64
    and are_starts(starts, text)
    and has_no_separator(text, last, at)
    and every k in 0..64 {
      has_bit(left, k) == (last <= at + k < text.size and is_separator(text[at + k]))
    }
}

proof fn one_more_start(left: u64, at: Int, starts: [u32], text: [u8], start: u32) {
  require are_left(left, at, starts, text), left != 0, start == at + 1 + left.trailing_zeros()

  claim are_left(left & (left -% 1), at, starts + [start], text)

  unfold are_left(left, at, starts, text)
  unfold are_left(left & (left -% 1), at, starts + [start], text)
  prove masks.first_set_bit(left) == left.trailing_zeros()
    and masks.clear_first_set_bit(left) == left & (left -% 1)
}

// Adds the place after each separator in the block at `at`.
inline fn add_starts(edit starts: List<u32>, separators: u64, at: Size, _text: [u8]) {
  proved require are_left(separators, at, starts, _text), at <= _text.size < 1 << 31

  claim are_left(0, at, starts, _text)

  // Adding a dozen at a time, and dropping the spare ones, saves a branch for each.
  size = starts.size + separators.count_ones()
  var left = separators
  while left != 0 {
    invariant left == 0 or starts.size == size - left.count_ones()
    invariant 0 <= size - left.count_ones() <= starts.size
      and are_left(left, at, starts[..size - left.count_ones()], _text)

    spec first = starts.size
    starts.grow_by(12, 0)
    for k in 0..12 {
      invariant left == 0 or first + k == size - left.count_ones()
      invariant 0 <= size - left.count_ones() <= first + k
        and are_left(left, at, starts[..size - left.count_ones()], _text)

      spec before = starts[..size - left.count_ones()]
      starts.last_items(12)[k] = u32(at + 1) +% u32(left.trailing_zeros())
      proof clearing_a_bit_counts_once(left)
      proof if left != 0 {
        one_more_start(left, at, before, _text, starts[first + k])
        prove starts[..=first + k] == before + [starts[first + k]]
      } else {
        prove starts[..size] == before
      }

      left &= left -% 1
    }
  }

  starts.truncate(size)
}

// Lists 0 and the place after every comma and line feed, and returns the number of lines. Returns
// none if there's a quote or a stray carriage return, since then the cells may be somewhere else.
pub inline fn find(lines: [u8], edit starts: List<u32>) -> Int? {
  require lines.size < 1 << 31

  claim are_starts(starts, lines) and has_no_separator(lines, starts[starts.size - 1], lines.size)
  claim if result is some(count) { count == lines.count_of('\n') and not lines.has('"') }

  var line_count = 0, unusual: u64 = 0, carried: u64 = 0, last_block = [u8(0); 64]
  last_block[..lines.size % 64].copy_from(lines.last_items(lines.size % 64))
  starts.clear()
  starts.push(0)
  for number in 0..lines.size / 64 + 1 {
    spec done = min(number * 64, lines.size)

    invariant are_starts(starts, lines)
      and starts[starts.size - 1] <= number * 64
      and has_no_separator(lines, starts[starts.size - 1], done)
    invariant line_count == lines[..done].count_of('\n')
    invariant unusual != 0 or every place in 0..done { lines[place] != '"' }

    at = number * 64
    block = if at + 64 <= lines.size { lines[at..][..64] } else { last_block[..] }
    prove every k in 0..64 {
      block[k] == if at + k < lines.size { lines[at + k] } else { 0 }
    }

    marks = marks_in(block)
    spec end = min(at + 64, lines.size)
    proof bits_count_bytes(marks.line_feeds, lines[at..end], '\n')
    proof count_of_concat(lines[..at], lines[at..end], '\n')
    line_count += marks.line_feeds.count_ones()
    unusual |= marks.quotes | (((marks.returns <<% 1) | carried) & ~marks.line_feeds)
    prove unusual != 0 or marks.quotes == 0
    prove every place in at..end { marks.quotes != 0 or lines[place] != '"' } by {
      prove has_bit(marks.quotes, place - at)
    }

    carried = marks.returns >> 63
    add_starts(edit starts, marks.separators, at, lines)
    proof unfold are_left(0, at, starts, lines)
    prove every place in max(at, starts[starts.size - 1])..end {
      not is_separator(lines[place])
    } by {
      prove not has_bit(0, place - at)
    }
  }

  if unusual == 0 { line_count } else { none }
}
