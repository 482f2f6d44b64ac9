import ./units { Mm }

fn Word.text(self) -> Text {
  padded = @bytes.le_bytes().utf8_lossy()
  expect padded.trim_end().size == @size
  padded.trim_end()
}

test "a whole number is written as usual" (any: u32) {
  for n in [0, 9, 10, 999, 1000, 1001, 99_999, 999_999, 1_000_000, Int(any) % 1_000_001] {
    expect whole(n).text() == "{n}"
    expect digit_count(n) == "{n}".size
  }
}

test "every fraction is written as a size is shown" {
  for n in 0..1000 { expect "0{fraction(n).text()}" == units.shown(Mm.units(n)) }
}

test "one decimal is rounded as the library rounds it, unless it's too close to call" (any: u32) {
  half_way = F64(Int(any) % 12_000) / 10.0 + 0.05
  near = [-1, 0, 1].map(step => F64.from_bits(u64(Int(half_way.bits()) + step)))
  for value in near + [0.25, 999.95] { expect one_decimal(value, 1e-7) is none }
  for value in [0.0, 1.5, 99_999.0, half_way - 1e-6, half_way + 1e-6] {
    expect one_decimal(value, 1e-7) == Word.of(value.to_fixed(1))
  }
}
