// Finds where the cells of some lines begin, 64 bytes at a time.
import masks

pub spec fn is_separator(byte: u8) -> Bool { byte == ',' or byte == '\n' }

pub spec fn has_no_separator(text: [u8], from: Int, to: Int) -> Bool {
  every at in max(from, 0)..min(to, text.size) { not is_separator(text[at]) }
}

// Says whether these are 0 and the place after each separator, up to the last of them.
pub spec fn are_starts(starts: [u32], text: [u8]) -> Bool {
  starts.first() == 0 and every k in 1..starts.size {
    starts[k - 1] < starts[k] <= text.size
      and is_separator(text[starts[k] - 1])
      and has_no_separator(text, starts[k - 1], starts[k] - 1)
  }
}

// Says whether `starts` are those of one line's cells, and then of the next line.
pub spec fn is_line(starts: [u32], text: [u8]) -> Bool {
  starts.size > 1 and every k in 1..starts.size {
    starts[k - 1] < starts[k] <= text.size
      and text[starts[k] - 1] == (if k == starts.size - 1 { '\n' } else { ',' })
      and has_no_separator(text, starts[k - 1], starts[k] - 1)
  }
}

// The first `count` cells of a line are what lies between its commas.
pub proof fn cells_lie_between_starts(starts: [u32], text: [u8], count: Int) {
  require is_line(starts, text), 0 < count < starts.size
  decreases count

  claim starts[0] < starts[count] <= text.size
  claim text[starts[0]..starts[count] - 1].parts(',').size == count
  claim every k in 0..count {
    text[starts[0]..starts[count] - 1].parts(',')[k] == text[starts[k]..starts[k + 1] - 1]
  }

  claim every at in starts[0]..starts[count] - 1 { text[at] != '\n' }

  last = text[starts[count - 1]..starts[count] - 1]
  if count > 1 {
    cells_lie_between_starts(starts, text, count - 1)
    before = text[starts[0]..starts[count - 1] - 1]
    prove text[starts[0]..starts[count] - 1] == before + [','] + last
  }
}

// Says whether every `width`th cell ends a line.
pub spec fn are_regular(starts: [u32], text: [u8], width: Int, line_count: Int) -> Bool {
  width > 0 and starts.size == line_count * width + 1 and every row in 1..line_count + 1 {
    0 < starts[row * width] <= text.size and text[starts[row * width] - 1] == '\n'
  }
}

spec fn lines_before(starts: [u32], text: [u8], k: Int) -> Int {
  if 0 <= k < starts.size and starts[k] <= text.size { text[..starts[k]].count_of('\n') } else { 0 }
}

proof fn a_cell_may_end_a_line(starts: [u32], text: [u8], from: Int, to: Int) {
  require are_starts(starts, text), 0 <= from < to < starts.size
  decreases to

  claim lines_before(starts, text, to)
    >= lines_before(starts, text, from) + Int(text[starts[to] - 1] == '\n')

  if from < to - 1 { a_cell_may_end_a_line(starts, text, from, to - 1) }
  count_of_concat(text[..starts[to - 1]], text[starts[to - 1]..starts[to]], '\n')
}

proof fn each_row_ends_a_line(
  starts: [u32],
  text: [u8],
  width: Int,
  line_count: Int,
  from: Int,
  to: Int,
) {
  require are_starts(starts, text),
    are_regular(starts, text, width, line_count),
    0 <= from <= to <= line_count
  decreases to

  claim lines_before(starts, text, to * width)
    >= lines_before(starts, text, from * width) + to - from

  if from < to {
    each_row_ends_a_line(starts, text, width, line_count, from, to - 1)
    a_cell_may_end_a_line(starts, text, (to - 1) * width, to * width)
  }
}

// If there are no more line feeds than rows, none can be in the middle of a row.
pub proof fn a_row_is_a_line(starts: [u32], text: [u8], width: Int, row: Int) {
  spec line_count = text.count_of('\n')

  require are_starts(starts, text),
    are_regular(starts, text, width, line_count),
    0 <= row < line_count

  claim (row + 1) * width < starts.size and is_line(starts[row * width..=(row + 1) * width], text)

  each_row_ends_a_line(starts, text, width, line_count, 0, row)
  each_row_ends_a_line(starts, text, width, line_count, row + 1, line_count)
  count_of_concat(text[..starts[line_count * width]], text[starts[line_count * width]..], '\n')
  prove lines_before(starts, text, (row + 1) * width) <= lines_before(starts, text, row * width) + 1
  prove every k in row * width + 1..(row + 1) * width { text[starts[k] - 1] != '\n' } by {
    a_cell_may_end_a_line(starts, text, row * width, k)
    a_cell_may_end_a_line(starts, text, k, (row + 1) * width)
  }
}

data Marks { separators: u64, line_feeds: u64, returns: u64, quotes: u64 }

proof fn the_lowest_bit_counts_once(mask: u64) {
  claim mask.count_ones() == (mask >> 1).count_ones() + Int(mask & 1) by bits
}

proof fn clearing_a_bit_counts_once(mask: u64) {
  claim (mask & (mask -% 1)).count_ones() == mask.count_ones() - Int(mask != 0) by bits
  claim (mask == 0) == (mask.count_ones() == 0) by bits
}

proof fn bits_count_bytes(mask: u64, bytes: [u8], byte: u8) {
  require bytes.size <= 64
  require every k in 0..64 { has_bit(mask, k) == (k < bytes.size and bytes[k] == byte) }
  decreases bytes.size

  claim mask.count_ones() == bytes.count_of(byte)

  if bytes.size > 0 {
    the_lowest_bit_counts_once(mask)
    bits_count_bytes(mask >> 1, bytes[1..], byte)
  }
}

inline fn marks_in(block: [u8]) -> Marks {
  require block.size == 64

  claim every k in 0..64 {
    has_bit(result.separators, k) == is_separator(block[k])
      and has_bit(result.line_feeds, k) == (block[k] == '\n')
      and has_bit(result.quotes, k) == (block[k] == '"')
  }

  line_feeds = masks.bitmask_x64(at => block[at] == '\n')
  Marks {
    separators: line_feeds | masks.bitmask_x64(at => block[at] == ','),
    line_feeds,
    returns: masks.bitmask_x64(at => block[at] == '\r'),
    quotes: masks.bitmask_x64(at => block[at] == '"'),
  }
}

// Says whether `left` has a bit for each separator in the block at `at` that isn't yet in `starts`.
spec fn are_left(left: u64, at: Int, starts: [u32], text: [u8]) -> Bool {
  opaque

  last = starts.last() else return false
  at >= 0
    and last <= at + 64
    and are_starts(starts, text)
    and has_no_separator(text, last, at)
    and every k in 0..64 {
      has_bit(left, k) == (last <= at + k < text.size and is_separator(text[at + k]))
    }
}

proof fn one_more_start(left: u64, at: Int, starts: [u32], text: [u8], start: u32) {
  require are_left(left, at, starts, text), left != 0, start == at + 1 + left.trailing_zeros()

  claim are_left(left & (left -% 1), at, starts + [start], text)

  prove masks.first_set_bit(left) == left.trailing_zeros()
    and masks.clear_first_set_bit(left) == left & (left -% 1)
}

// Adds the place after each separator in the block at `at`.
inline fn add_starts(edit starts: List<u32>, separators: u64, at: Size, _text: [u8]) {
  proved require are_left(separators, at, starts, _text), at <= _text.size < 1 << 31

  claim are_left(0, at, starts, _text)

  // Adding a dozen at a time, and dropping the spare ones, saves a branch for each.
  size = starts.size + separators.count_ones()
  var left = separators
  while left != 0 {
    // Only the last dozen can have spare ones.
    invariant left == 0 or starts.size == size - left.count_ones()

    spec first = starts.size
    starts.grow_by(12, 0)
    for k in 0..12 {
      invariant left == 0 or first + k == size - left.count_ones()
      invariant 0 <= size - left.count_ones() <= first + k
        and are_left(left, at, starts[..size - left.count_ones()], _text)

      spec before = starts[..size - left.count_ones()]
      starts.last_items(12)[k] = u32(at + 1) +% u32(left.trailing_zeros())
      proof clearing_a_bit_counts_once(left)
      proof if left != 0 {
        one_more_start(left, at, before, _text, starts[first + k])
        prove starts[..=first + k] == before + [starts[first + k]]
      } else {
        prove starts[..size] == before
      }

      left &= left -% 1
    }
  }

  starts.truncate(size)
}

// Lists 0 and the place after every comma and line feed, and returns the number of lines. Returns
// none if there's a quote or a stray carriage return, since then the cells may be somewhere else.
pub inline fn find(lines: [u8], edit starts: List<u32>) -> Int? {
  require lines.size < 1 << 31

  claim are_starts(starts, lines) and has_no_separator(lines, starts[starts.size - 1], lines.size)
  claim if result is some(count) { count == lines.count_of('\n') and not lines.has('"') }

  var line_count = 0, unusual: u64 = 0, carried: u64 = 0, last_block = [u8(0); 64]
  last_block[..lines.size % 64].copy_from(lines.last_items(lines.size % 64))
  starts.clear()
  starts.push(0)
  for number in 0..lines.size / 64 + 1 {
    spec done = min(number * 64, lines.size)

    invariant are_starts(starts, lines)
      and starts[starts.size - 1] <= number * 64
      and has_no_separator(lines, starts[starts.size - 1], done)
    invariant line_count == lines[..done].count_of('\n')
    invariant unusual != 0 or every place in 0..done { lines[place] != '"' }

    at = number * 64
    block = if at + 64 <= lines.size { lines[at..][..64] } else { last_block[..] }
    prove every k in 0..64 {
      block[k] == if at + k < lines.size { lines[at + k] } else { 0 }
    }

    marks = marks_in(block)
    spec end = min(at + 64, lines.size)
    proof bits_count_bytes(marks.line_feeds, lines[at..end], '\n')
    line_count += marks.line_feeds.count_ones()
    unusual |= marks.quotes | (((marks.returns <<% 1) | carried) & ~marks.line_feeds)
    prove every place in at..end { marks.quotes != 0 or lines[place] != '"' }

    carried = marks.returns >> 63
    add_starts(edit starts, marks.separators, at, lines)
  }

  if unusual == 0 { line_count } else { none }
}
