import sim

fn agrees(cell: Str) -> Bool {
  value = Mm.read(cell.trim())
  expected = if value is some(size) and 0 <= size <= units.max_distance {
    i32(size.units)
  } else {
    unread
  }

  // The second is too near the end of the text to be loaded as a word.
  text = "9,{cell},9999999999,{cell}"
  found = read(text, 2, lane => if lane == 0 {
    (2, 2 + cell.size)
  } else {
    (text.size - cell.size, text.size)
  })

  found[0] == expected and found[1] == expected
}

test "every short cell is read as the library reads it" {
  set_time_limit(120s)
  characters = ["", "0", "9", ".", "/", ":", " ", "-", "e", "é"]
  for n in 0..10_000 {
    expect agrees(
      [n / 1000, n / 100 % 10, n / 10 % 10, n % 10].map(i => Text(characters[i])).join("")
    )
  }
}

test "a longer cell is read as the library reads it" (digits: u32, point: u8) {
  var cell = "{digits}".last_bytes(1 + Sim.below(10)).pad_start(Sim.below(9), '0')
  cell.insert(Int(point) % (cell.size + 1), sim.one_of([".", ".", ".", "", "..", "e", "\u{1e}"]))
  expect agrees(cell)
}
