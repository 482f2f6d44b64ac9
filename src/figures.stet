// Writes numbers by table, for the outputs that have a line for each group.

// Up to eight characters, with the first in the lowest byte, and spaces after the last.
pub data Word { bytes: u64, size: Int where 0 <= it <= 8 }

pub fn Word.of(text: Str) -> Word {
  Word { bytes: text.pad_end(8).bytes.load_le64(0), size: text.size }
}

// The same for up to four.
data ShortWord { bytes: u32, size: u8 where it <= 4 }

fn short_word(text: Str) -> ShortWord {
  ShortWord { bytes: text.pad_end(4).bytes.load_le32(0), size: u8(text.size) }
}

fn table_of(text_of: fn(Int) -> Text) -> [ShortWord; 1001] {
  var words = [short_word(""); 1001]
  for n in 0..=1000 { words[n] = short_word(text_of(n)) }
  words
}

const wholes = table_of(n => "{n}")
const three_digits = table_of(n => n.zero_pad(3))

const fractions =
  table_of(n => if n % 1000 == 0 { "" } else { ".{n.zero_pad(3)}".trim_end_chars("0") })

const four_spaces: u64 = 0x2020_2020 << 32

inline fn ShortWord.widened(self) -> Word {
  Word { bytes: u64(@bytes) | four_spaces, size: Int(@size) }
}

pub inline fn whole(n: Int) -> Word {
  require 0 <= n <= 1_000_000

  if n < 1000 { return wholes[n].widened() }
  thousands = wholes[n / 1000]
  shift = 8 * Int(thousands.size)
  rest = three_digits[n % 1000].widened().bytes <<% shift
  Word {
    bytes: (u64(thousands.bytes) & ((u64(1) << shift) - 1)) | rest,
    size: Int(thousands.size) + 3,
  }
}

// A point and up to three digits, or nothing.
pub inline fn fraction(thousandths: Int) -> Word {
  require 0 <= thousandths < 1000

  fractions[thousandths].widened()
}

pub inline fn Word.add_to(self, edit out: List<u8>) {
  end = out.size + @size
  out.put_le64(@bytes)
  out.truncate(end)
}

// What `to_fixed(1)` gives for every number within `error` of this one, or none if they may differ.
pub inline fn one_decimal(value: F64, error: F64) -> Word? {
  scaled = value * 10.0 + 0.5
  tenths = try scaled.to_int(0, 999_999)
  if not 20.0 * error < scaled - F64(tenths) < 1.0 - 20.0 * error { return none }

  digits = whole(tenths / 10)
  shift = 8 * digits.size
  point = (0x2020_2020_2020_302e + (u64(tenths % 10) << 8)) <<% shift
  Word { bytes: (digits.bytes & ((u64(1) << shift) - 1)) | point, size: digits.size + 2 }
}

pub inline fn digit_count(n: Size) -> Int {
  var count = 0, rest = n
  while rest >= 1000 { (count, rest) = (count + 3, rest / 1000) }
  count + Int(wholes[rest].size)
}
