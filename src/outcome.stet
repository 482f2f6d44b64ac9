// What merging has to end with, in terms that don't mention how it's done.
//
// A set of boxes is settled if nothing more would join. Many settled sets cover a weld's flaws, and
// one ring around everything always does. The outcome is the one that fits inside all the others.
import ./flaw { Packed, Pipe }
import ./interaction { Spacings }

// Says whether a box lies in the wall, and has no gap around the back of the pipe left to close.
pub spec fn is_closed(box: Packed, spacings: Spacings, pipe: Pipe) -> Bool {
  opaque

  box.fits(pipe) and spacings.closed(box.unpacked(), pipe) == box.unpacked()
}

pub spec fn are_settled(boxes: [Packed], spacings: Spacings, pipe: Pipe) -> Bool {
  (every box in boxes { is_closed(box, spacings, pipe) }) and every a in 0..boxes.size {
    every b in 0..boxes.size { a == b or not spacings.join(boxes[a], boxes[b], pipe) }
  }
}

pub spec fn is_inside(inner: Packed, boxes: [Packed], pipe: Pipe) -> Bool {
  any box in boxes { box.encloses(inner, pipe) }
}

pub spec fn cover(boxes: [Packed], flaws: [Packed], pipe: Pipe) -> Bool {
  every given in flaws { is_inside(given, boxes, pipe) }
}

// Any number of boxes, even more than a List could hold.
pub spec data Rival { boxes: List<Packed> }

// Says whether all that's in a box had to merge: in every settled set that covers the flaws, a
// single box encloses the whole of it.
pub spec fn is_forced(box: Packed, flaws: [Packed], spacings: Spacings, pipe: Pipe) -> Bool {
  opaque

  every rival: Rival {
    if are_settled(rival.boxes, spacings, pipe) and cover(rival.boxes, flaws, pipe) {
      is_inside(box, rival.boxes, pipe)
    }
  }
}

pub spec fn is_outcome(boxes: [Packed], flaws: [Packed], spacings: Spacings, pipe: Pipe) -> Bool {
  are_settled(boxes, spacings, pipe)
    and cover(boxes, flaws, pipe)
    and every box in boxes { is_forced(box, flaws, spacings, pipe) }
}

// Says whether each flaw has grown into the box at its index, and no further than it had to.
pub spec fn have_grown(boxes: [Packed], flaws: [Packed], spacings: Spacings, pipe: Pipe) -> Bool {
  boxes.size == flaws.size and every at in 0..boxes.size {
    is_closed(boxes[at], spacings, pipe)
      and boxes[at].encloses(flaws[at], pipe)
      and is_forced(boxes[at], flaws, spacings, pipe)
  }
}

pub proof fn a_closed_box_fits(box: Packed, spacings: Spacings, pipe: Pipe) {
  about is_closed(box, spacings, pipe)

  claim if is_closed(box, spacings, pipe) { box.fits(pipe) and box.encloses(box, pipe) }
}

pub proof fn growing_keeps_a_pair(
  a: Packed,
  b: Packed,
  grown: Packed,
  spacings: Spacings,
  pipe: Pipe,
) {
  require grown.encloses(a, pipe)

  claim if spacings.join(a, b, pipe) { spacings.join(grown, b, pipe) }
}

// Settled boxes are one and the same if they enclose flaws that interact.
pub proof fn a_pair_shares_a_box(
  a: Packed,
  b: Packed,
  boxes: [Packed],
  i: Int,
  j: Int,
  spacings: Spacings,
  pipe: Pipe,
) {
  require are_settled(boxes, spacings, pipe), spacings.join(a, b, pipe)
  require 0 <= i < boxes.size,
    0 <= j < boxes.size,
    boxes[i].encloses(a, pipe),
    boxes[j].encloses(b, pipe)

  claim i == j

  growing_keeps_a_pair(a, b, boxes[i], spacings, pipe)
  growing_keeps_a_pair(b, boxes[i], boxes[j], spacings, pipe)
}

pub proof fn a_flaw_is_in_one_box(
  given: Packed,
  boxes: [Packed],
  i: Int,
  j: Int,
  spacings: Spacings,
  pipe: Pipe,
) {
  require are_settled(boxes, spacings, pipe), 0 <= i < boxes.size, 0 <= j < boxes.size
  require boxes[i].encloses(given, pipe), boxes[j].encloses(given, pipe)

  claim i == j
}

pub proof fn closing_is_forced(flaws: [Packed], at: Int, spacings: Spacings, pipe: Pipe) {
  require 0 <= at < flaws.size

  spec closed = spacings.closed(flaws[at].unpacked(), pipe).packed()
  claim if flaws[at].fits(pipe) {
    is_closed(closed, spacings, pipe) and closed.encloses(flaws[at], pipe)
  }

  claim if flaws[at].fits(pipe) { is_forced(closed, flaws, spacings, pipe) }
}

proof fn merging_stays_inside(
  a: Packed,
  b: Packed,
  both: Packed,
  boxes: [Packed],
  spacings: Spacings,
  pipe: Pipe,
) {
  require a.fits(pipe), b.fits(pipe), spacings.join(a, b, pipe)
  require both.unpacked() == spacings.merged(a.unpacked(), b.unpacked(), pipe)
  require are_settled(boxes, spacings, pipe), is_inside(a, boxes, pipe), is_inside(b, boxes, pipe)

  claim is_inside(both, boxes, pipe)

  i = boxes.find_where(box => box.encloses(a, pipe)) else 0
  j = boxes.find_where(box => box.encloses(b, pipe)) else 0
  a_pair_shares_a_box(a, b, boxes, i, j, spacings, pipe)
  prove is_closed(boxes[i], spacings, pipe)
  interaction.merging_stays_inside_a_group(
    spacings,
    a.unpacked(),
    b.unpacked(),
    boxes[i].unpacked(),
    pipe,
  )
}

pub proof fn merging_is_forced(
  a: Packed,
  b: Packed,
  both: Packed,
  flaws: [Packed],
  spacings: Spacings,
  pipe: Pipe,
) {
  require a.fits(pipe), b.fits(pipe), spacings.join(a, b, pipe)
  require both.unpacked() == spacings.merged(a.unpacked(), b.unpacked(), pipe)
  require is_forced(a, flaws, spacings, pipe), is_forced(b, flaws, spacings, pipe)

  claim is_closed(both, spacings, pipe) and both.encloses(a, pipe) and both.encloses(b, pipe)
  claim is_forced(both, flaws, spacings, pipe) by {
    prove every rival: Rival {
      if are_settled(rival.boxes, spacings, pipe) and cover(rival.boxes, flaws, pipe) {
        is_inside(both, rival.boxes, pipe)
      }
    } by {
      merging_stays_inside(a, b, both, rival.boxes, spacings, pipe)
    }
  }
}

pub proof fn growing_is_transitive(
  last: [Packed],
  boxes: [Packed],
  flaws: [Packed],
  spacings: Spacings,
  pipe: Pipe,
) {
  require have_grown(last, boxes, spacings, pipe), have_grown(boxes, flaws, spacings, pipe)

  claim have_grown(last, flaws, spacings, pipe)
}

pub proof fn same_flaws_have_the_same_outcome(
  boxes: [Packed],
  flaws: [Packed],
  others: [Packed],
  spacings: Spacings,
  pipe: Pipe,
) {
  require is_outcome(boxes, flaws, spacings, pipe)
  require every given in flaws { others.has(given) }, every given in others { flaws.has(given) }

  claim is_outcome(boxes, others, spacings, pipe)
}
