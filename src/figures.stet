// Writes numbers by table, for the outputs that have a line for each group.

// Up to eight characters, with the first in the lowest byte, and spaces after the last.
pub data Word { bytes: u64, size: Int where 0 <= it <= 8 }

// The same for up to four.
data ShortWord { bytes: u32, size: u8 where it <= 4 }

fn short_word(text: Str) -> ShortWord {
  ShortWord { bytes: text.pad_end(4).bytes.load_le32(0), size: u8(text.size) }
}

fn table_of(text_of: fn(Int) -> Text) -> [ShortWord; 1001] {
  var words = [short_word(""); 1001]
  for n in 0..=1000 { words[n] = short_word(text_of(n)) }
  words
}

const wholes = table_of(n => "{n}")
const three_digits = table_of(n => n.zero_pad(3))

const fractions =
  table_of(n => if n % 1000 == 0 { "" } else { ".{n.zero_pad(3)}".trim_end_chars("0") })

const four_spaces: u64 = 0x2020_2020 << 32

inline fn ShortWord.widened(self) -> Word {
  Word { bytes: u64(@bytes) | four_spaces, size: Int(@size) }
}

pub inline fn whole(n: Int) -> Word {
  require 0 <= n <= 1_000_000

  if n < 1000 { return wholes[n].widened() }
  thousands = wholes[n / 1000]
  shift = 8 * Int(thousands.size)
  rest = three_digits[n % 1000].widened().bytes <<% shift
  Word {
    bytes: (u64(thousands.bytes) & ((u64(1) << shift) - 1)) | rest,
    size: Int(thousands.size) + 3,
  }
}

// A point and up to three digits, or nothing.
pub inline fn fraction(thousandths: Int) -> Word {
  require 0 <= thousandths < 1000

  fractions[thousandths].widened()
}

pub inline fn Word.add_to(self, edit out: List<u8>) {
  end = out.size + @size
  out.put_le64(@bytes)
  out.truncate(end)
}

// The same as `to_fixed(1)`.
pub inline fn one_decimal(value: F64) -> Word {
  require 0.0 <= value <= 99_999.0

  scaled = value * 10.0
  below = scaled.floor()

  // The product was rounded, so if it's just half way, the exact one may be a little short of that.
  is_up = (scaled - below > 0.5) | ((scaled - below == 0.5) & (value.mul_add(10.0, -scaled) >= 0.0))
  tenths = (below.to_int(0, 999_990) else panic("the value is in range")) + Int(is_up)
  digits = whole(tenths / 10)
  shift = 8 * digits.size
  point = (0x2020_2020_2020_302e + (u64(tenths % 10) << 8)) <<% shift
  Word { bytes: (digits.bytes & ((u64(1) << shift) - 1)) | point, size: digits.size + 2 }
}

pub inline fn digit_count(n: Size) -> Int {
  var count = 0, rest = n
  while rest >= 1000 { (count, rest) = (count + 3, rest / 1000) }
  count + Int(wholes[rest].size)
}
