import ./samples { PipeSize, any_assessment, assessed_alone, flaw_at }

fn plain_wall(weld: Assessment) -> [Line; rows] {
  var lines: [Line; rows] = [[' '; columns]; rows]

  // Rejected groups go last, so that an accepted one never hides them.
  for (is_rejected, mark) in [(false, u8('o')), (true, u8('#'))] {
    for index in 0..weld.groups.boxes.size {
      if weld.is_rejected[index] != is_rejected { continue }
      box = weld.groups.flaw(index)
      (top, bottom) = cells(box.top, box.bottom, weld.pipe.wall, rows)
      (left, right) =
        cells(box.arc.start, box.arc.start + box.arc.length, weld.pipe.circumference, columns)
      for row in top..bottom {
        for column in left..right { lines[row][column % columns] = mark }
      }
    }
  }

  lines
}

test "the wall is painted as the plain version paints it" (seed: u64, count: u8, size: PipeSize) {
  set_time_limit(120s)
  weld = any_assessment(seed, count, size)
  expect wall(weld) == plain_wall(weld)
}

test "a group that leaves a full column is still painted" {
  length = each(Mm(3.888), Mm(3.889))  // The first column ends at 13.888 and a bit.
  weld = assessed_alone([flaw_at(0, 1, 0, 20), flaw_at(10, length)], tallest: 20)
  expect wall(weld) == plain_wall(weld) and (wall(weld)[2][1] == 'o') == (length == 3.889)
}

test "a flaw across the datum shows at both edges" {
  lines = wall(assessed_alone([flaw_at(990, 30, 0, 2.5)], tallest: 3))
  expect lines[0].utf8_lossy() == "oo{" ".repeat(69)}o"
  expect lines[1].utf8_lossy().is_blank()
}

test "the smallest rejected flaw shows, even in an accepted one's cell" {
  (speck, number) =
    each((flaw_at(990, 0.001, 19.999, 20), 0), (flaw_at(999.999, 0.001, 19.999, 20), 1))
  var weld = assessed_alone([speck, flaw_at(991, 5, 18, 19)], tallest: 3)

  // No limits could reject the speck and accept the larger flaw.
  (weld.is_rejected[number], weld.rejected) = (true, [number])
  lines = wall(weld)
  expect lines[7].utf8_lossy() == "{" ".repeat(71)}#"
}

test "a name with no room is left out" {
  weld = assessed_alone([flaw_at(0, 1), flaw_at(30, 1), flaw_at(45, 1)], tallest: 1)
  expect labels(weld) == "G1 G3"
}
