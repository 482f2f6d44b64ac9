import ./samples { any_weld }

fn box_at(start: Microns, length: Microns) -> Packed {
  require length > 0

  Packed { start, length, top: 0, bottom: 1 }
}

fn coverage_of(boxes: [Packed]) -> Coverage {
  var all = Coverage(Window { within: 30, lap: 100 })
  for box in boxes { all.add(box) }
  all
}

test "boxes count once where they overlap, and only inside the stretch" {
  all = coverage_of([box_at(10, 10), box_at(15, 10), box_at(35, 20)])
  expect all.worst_from(10, 10) == 20
}

test "a stretch runs on across the datum" {
  all = coverage_of([box_at(85, 5), box_at(95, 10), box_at(10, 20)])
  expect all.worst_from(85, 85) == 20
}

test "a stretch that only touches a box is near it" {
  all = coverage_of([box_at(40, 30)])
  expect all.worst_near(box_at(70, 1)) == 30 and all.worst_near(box_at(71, 1)) == 29
  expect all.worst_near(box_at(39, 1)) == 30 and all.worst_near(box_at(38, 1)) == 29
}

type Count = Int where 0 <= it <= 10
type Within = i32 where 1 <= it <= 60

test "every stretch has the flawed length of the cells that a model paints" (
  seed: u64,
  count: Count,
  within: Within,
) {
  lap = 60
  var all = Coverage(Window { within, lap: 60 }), is_flawed = List.filled(lap, false)
  for added in any_weld(seed, count, lap, 8).flaws {
    box = added.packed()
    (start, end) = (Int(box.start), Int(box.start + box.length))
    all.add(box)
    for at in start..end { is_flawed[at % lap] = true }

    flawed = List.filled_by(
      lap,
      from => List.filled_by(within, i => Int(is_flawed[(from + i) % lap])).sum(),
    )
    expect List.filled_by(lap, from => all.worst_from(from, from)) == flawed
    expect all.worst_near(box)
      == List.filled_by(end - start + within + 1, i => flawed[(end - i).floor_mod(lap)]).max()
  }
}
