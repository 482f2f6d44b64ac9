import sim
import ./samples { PipeSize, any_weld }
import ./units { Mm }

type Count = Int where 0 <= it <= 400

test "the order is a plain sort's" (seed: u64, count: Count, size: PipeSize) {
  // The flaws may all be in one sector of the pipe, and many of them may have the same start.
  room = max(size.circumference / sim.one_of([1, 100, 1000, 1_000_000_000]), 1)
  weld = any_weld(seed, count, room, size.wall)
  var ids = Ids()
  given = List.filled_by(count, i => Measured { id: ids.add("{i}"), flaw: weld.flaws[i].packed() })

  var all = copy given
  sort(edit all, ids, Mm.units(size.circumference))
  expect all == given.sorted_by(each => (each.flaw.start, ids.text(each.id)))
}
