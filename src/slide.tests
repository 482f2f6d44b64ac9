type Place = Int where -3 <= it <= 40
type Length = Int where 1 <= it <= 15

fn Slide.depth(self) -> Int {
  halves = @halves else return 0
  1 + max(halves.first.depth(), halves.second.depth())
}

test "a slide agrees with a plain list of moves" (marks: List<(Change, Place, Length)>) {
  size = 37
  var slide = Slide(37), gains = List.filled(size, 0), losses = List.filled(size, 0)
  for (change, low, length) in marks {
    slide.mark(change, low, low + length)
    for at in max(low, 0)..min(low + length, size) {
      if change is :gain { gains[at] = 1 } else { losses[at] = 1 }
    }
  }

  rises = List.filled_by(size + 1, at => gains[..at].sum() - losses[..at].sum())
  for low in 0..=size {
    expect slide.losses_before(low) == losses[..low].sum()
    for high in low..=size { expect slide.highest(low, high) == rises[low..=high].max() }
  }
}

test "marks that come in order don't make the tree deep" {
  var slide = Slide(1_000_000_000)
  step = each(3, -3)
  for i in 0..5000 { slide.mark(:gain, 20_000 + i * step, 20_001 + i * step) }
  expect slide.depth() <= 60 and slide.highest(0, 1_000_000_000) == 5000
}
