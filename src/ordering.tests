import sim
import ./ids { Id }
import ./samples { PipeSize, any_weld }

type Count = Int where 0 <= it <= 400

test "the order is a plain sort's" (seed: u64, count: Count, size: PipeSize) {
  // The flaws may all be in one sector of the pipe, and many of them may have the same start.
  room = max(size.circumference / sim.one_of([1, 100, 1000, 1_000_000_000]), 1)
  weld = any_weld(seed, count, room, size.wall)
  given = List.filled_by(count, i => Measured { id: Id(i), flaw: weld.flaws[i].packed() })

  var all = copy given
  sort(edit all, Mm.units(size.circumference))
  expect all.is_sorted_by(each => (each.flaw.start, each.flaw.top))
  expect all.sorted_by(each => each.id) == given
}
