import sim

fn agrees(cell: Str) -> Bool {
  padded = "9,{cell},9999999999"
  read(padded, 2, 2 + cell.size) == Mm.read(cell.trim())
    and read(cell, 0, cell.size) == Mm.read(cell.trim())
}

test "every short cell is read as the library reads it" {
  characters = ["", "0", "9", ".", "/", ":", " ", "-", "e", "é"]
  for n in 0..10_000 {
    expect agrees(
      [n / 1000, n / 100 % 10, n / 10 % 10, n % 10].map(i => Text(characters[i])).join("")
    )
  }
}

test "a longer cell is too" (digits: u32, point: u8) {
  var cell = "{digits}".last_bytes(1 + Sim.below(10)).pad_start(Sim.below(9), '0')
  cell.insert(Int(point) % (cell.size + 1), sim.one_of([".", ".", ".", "", "..", "e", "\u{1e}"]))
  expect agrees(cell)
}
