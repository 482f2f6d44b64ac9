import ./units { Mm }

fn Word.text(self) -> Text {
  padded = @bytes.le_bytes().utf8_lossy()
  expect padded.trim_end().size == @size
  padded.trim_end()
}

test "a whole number is written as usual" (any: u32) {
  for n in [0, 9, 10, 999, 1000, 1001, 99_999, 999_999, 1_000_000, Int(any) % 1_000_001] {
    expect whole(n).text() == "{n}"
  }
}

test "every fraction is written as a size is shown" {
  for n in 0..1000 { expect "0{fraction(n).text()}" == units.shown(Mm.units(n)) }
}
