// Why judging each total by itself follows the rule's turns, and leaves no stretch over a limit.
import ./acceptance { Acceptance }
import ./coverage
import ./flaw { Packed, Pipe }
import ./outcome { cover }
import ./totals { Cap }

spec fn all_fit(boxes: [Packed], pipe: Pipe) -> Bool {
  every box in boxes { box.fits(pipe) }
}

// The groups that still count when those of this length have their turn.
pub spec fn still_counting(
  length: Int,
  boxes: [Packed],
  rules: Acceptance,
  pipe: Pipe,
) -> [Packed] {
  rules.small_enough(boxes, pipe)
    .filter(box => box.length <= length or not rules.rejects(box, boxes, pipe))
}

// The rule in its own words. At a group's turn, a stretch is over just if the groups that are no
// longer make it so, and then they give the same figure.
pub proof fn groups_are_rejected_in_turn(
  box: Packed,
  boxes: [Packed],
  rules: Acceptance,
  pipe: Pipe,
) {
  require all_fit(boxes, pipe)

  spec counting = still_counting(box.length, boxes, rules, pipe)
  spec small = rules.small_enough(boxes, pipe)
  claim every cap in rules.stated_caps(pipe) {
    every from in 0..cap.window.lap {
      max(cap.flawed(counting, from, pipe), cap.limit.units)
        == max(cap.window.flawed(cap.peers(box.length, small, pipe), from), cap.limit.units)
    }
  } by {
    longer_groups_have_left_a_stretch_that_is_over(cap, box.length, counting, small, from, pipe)
    coverage.more_flaws_are_never_better(
      cap.window,
      cap.peers(box.length, small, pipe),
      from,
      counting.filter(each => cap.counts(each, pipe)),
      from,
    )
  }

  claim rules.rejects(box, boxes, pipe)
    == (not rules.accepts(box.unpacked(), pipe) or any cap in rules.stated_caps(pipe) {
      cap.counts(box, pipe) and any from in 0..cap.window.lap {
        cap.window.touches(box, from) and cap.flawed(counting, from, pipe) > cap.limit.units
      }
    })
}

proof fn longer_groups_have_left_a_stretch_that_is_over(
  cap: Cap,
  length: Int,
  left: [Packed],
  boxes: [Packed],
  from: Int,
  pipe: Pipe,
) {
  require 0 <= from < cap.window.lap,
    cap.window.lap == pipe.circumference.units,
    all_fit(left, pipe)
  require every box in left {
    boxes.has(box) and (box.length <= length or not cap.rejects(box, boxes, pipe))
  }

  claim cap.flawed(left, from, pipe) <= cap.limit.units
    or cap.flawed(left, from, pipe) <= cap.window.flawed(cap.peers(length, boxes, pipe), from)

  // Otherwise the longest group in the stretch would have been rejected.
  counted = left.filter(box => cap.counts(box, pipe))
  near = counted.filter(box => cap.window.touches(box, from))
  longest = max(length, near.map(box => Int(box.length)).max() else length)
  coverage.more_flaws_are_never_better(
    cap.window,
    counted,
    from,
    cap.peers(longest, boxes, pipe),
    from,
  )
}

pub proof fn what_is_left_is_within_the_limits(
  left: [Packed],
  boxes: [Packed],
  rules: Acceptance,
  pipe: Pipe,
) {
  require all_fit(boxes, pipe)
  require every box in left { boxes.has(box) and not rules.rejects(box, boxes, pipe) }

  claim rules.is_met(left, pipe)

  small = rules.small_enough(boxes, pipe)
  prove every cap in rules.stated_caps(pipe) {
    every from in 0..cap.window.lap { cap.flawed(left, from, pipe) <= cap.limit.units }
  } by {
    longer_groups_have_left_a_stretch_that_is_over(cap, 0, left, small, from, pipe)
  }
}

pub proof fn only_a_weld_outside_the_limits_loses_a_group(
  boxes: [Packed],
  rules: Acceptance,
  pipe: Pipe,
) {
  require all_fit(boxes, pipe)

  claim rules.is_met(boxes, pipe) == every box in boxes { not rules.rejects(box, boxes, pipe) }

  if every box in boxes { not rules.rejects(box, boxes, pipe) } {
    what_is_left_is_within_the_limits(boxes, boxes, rules, pipe)
  }

  small = rules.small_enough(boxes, pipe)
  prove every cap in rules.stated_caps(pipe) {
    every box in boxes {
      every from in 0..cap.window.lap {
        cap.window.flawed(cap.peers(box.length, small, pipe), from) <= cap.flawed(boxes, from, pipe)
      }
    }
  } by {
    coverage.more_flaws_are_never_better(
      cap.window,
      cap.peers(box.length, small, pipe),
      from,
      boxes.filter(each => cap.counts(each, pipe)),
      from,
    )
  }
}

proof fn a_box_has_all_that_it_encloses(
  outer: Packed,
  inner: Packed,
  cap: Cap,
  from: Int,
  pipe: Pipe,
) {
  require outer.encloses(inner, pipe),
    cap.window.lap == pipe.circumference.units,
    0 <= from < cap.window.lap

  claim inner.length <= outer.length
  claim if cap.counts(inner, pipe) { cap.counts(outer, pipe) }
  claim if cap.window.touches(inner, from) { cap.window.touches(outer, from) }
  claim every offset in 0..cap.window.within {
    if cap.window.has(inner, from, offset) { cap.window.has(outer, from, offset) }
  }
}

proof fn larger_boxes_are_as_flawed(
  outer: [Packed],
  inner: [Packed],
  cap: Cap,
  from: Int,
  pipe: Pipe,
) {
  require cover(outer, inner, pipe),
    cap.window.lap == pipe.circumference.units,
    0 <= from < cap.window.lap

  claim cap.window.flawed(inner, from) <= cap.window.flawed(outer, from)

  prove every box in inner {
    every offset in 0..cap.window.within {
      if cap.window.has(box, from, offset) { cap.window.is_flawed(outer, from, offset) }
    }
  }
}

// So what's true of the groups is true of their indications, and no growth or merging lets a weld
// pass.
pub proof fn smaller_flaws_are_within_the_limits(
  outer: [Packed],
  inner: [Packed],
  rules: Acceptance,
  pipe: Pipe,
) {
  require cover(outer, inner, pipe), rules.is_met(outer, pipe)

  claim rules.is_met(inner, pipe)

  // Each is inside a box that's small enough.
  prove every box in inner { rules.accepts(box.unpacked(), pipe) } by {
    at = outer.find_where(each => each.encloses(box, pipe)) else 0
    acceptance.growing_never_excuses_a_flaw(rules, box.unpacked(), outer[at].unpacked(), pipe)
  }

  prove every cap in rules.stated_caps(pipe) {
    every from in 0..cap.window.lap {
      cap.flawed(inner, from, pipe) <= cap.flawed(outer, from, pipe)
    }
  } by {
    (large, small) =
      (outer.filter(box => cap.counts(box, pipe)), inner.filter(box => cap.counts(box, pipe)))

    larger_boxes_are_as_flawed(large, small, cap, from, pipe)
  }
}

// The stretch that was over is still over, since each group in it is still there or is in this one.
pub proof fn a_grown_group_is_still_rejected(
  box: Packed,
  grown: Packed,
  before: [Packed],
  after: [Packed],
  rules: Acceptance,
  pipe: Pipe,
) {
  require grown.encloses(box, pipe), after.has(grown), all_fit(before, pipe)
  require every other in before { after.has(other) or grown.encloses(other, pipe) }

  claim if rules.rejects(box, before, pipe) { rules.rejects(grown, after, pipe) }

  acceptance.growing_never_excuses_a_flaw(rules, box.unpacked(), grown.unpacked(), pipe)
  (small, grown_small) = (rules.small_enough(before, pipe), rules.small_enough(after, pipe))
  prove every cap in rules.stated_caps(pipe) {
    every from in 0..cap.window.lap {
      if rules.accepts(grown.unpacked(), pipe)
          and cap.counts(box, pipe)
          and cap.window.touches(box, from) {
        cap.counts(grown, pipe)
          and cap.window.touches(grown, from)
          and cap.window.flawed(cap.peers(box.length, small, pipe), from)
            <= cap.window.flawed(cap.peers(grown.length, grown_small, pipe), from)
      }
    }
  } by {
    a_box_has_all_that_it_encloses(grown, box, cap, from, pipe)
    (peers, grown_peers) =
      (cap.peers(box.length, small, pipe), cap.peers(grown.length, grown_small, pipe))
    prove grown_small.has(grown)
    prove grown_peers.has(grown)
    prove every peer in peers { outcome.is_inside(peer, grown_peers, pipe) } by {
      flaw.a_box_encloses_itself(peer, pipe)
      prove before.has(peer)
        and small.has(peer)
        and cap.counts(peer, pipe)
        and peer.length <= box.length
    }

    larger_boxes_are_as_flawed(grown_peers, peers, cap, from, pipe)
  }
}
