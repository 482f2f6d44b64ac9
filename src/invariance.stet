// Why a whole run doesn't depend on the order of the rows, or on where the circumference starts,
// and why how deep the repairs go changes nothing else.
//
// Turning a settled set of boxes leaves it settled. So of the outcomes for a weld and for the same
// weld turned, each fits inside the other, and they're the same.
import ./assessment { Assessment, assess }
import ./coverage { Window }
import ./flaw { Packed, Pipe }
import ./groups { Groups }
import ./indications { Indications }
import ./interaction { Spacings }
import ./outcome { are_settled, cover, is_closed, is_inside, is_outcome }
import ./project { Project }
import ./rejection
import ./totals { Cap }
import ./units { Distance }

// The same indications in another order get the same groups, with the same numbers and members, and
// the same verdict and repairs.
pub proof fn the_order_of_the_rows_does_not_matter(a: Indications, b: Indications, rules: Project) {
  require is_permutation(a.flaws(), b.flaws()), a.unmeasured.size == b.unmeasured.size

  claim if assess(a, rules) returns first and assess(b, rules) returns second {
    first.groups.boxes == second.groups.boxes
      and first.verdict() == second.verdict()
      and first.rejected == second.rejected
      and first.cuts == second.cuts
      and every number in 0..first.groups.boxes.size {
        every x in a.measured {
          every y in b.measured {
            x.flaw != y.flaw or first.lists(number, x) == second.lists(number, y)
          }
        }
      }
  } by {
    (first, second) = (assess(a, rules), assess(b, rules))
    outcome.same_flaws_have_the_same_outcome(
      first.groups.boxes,
      a.flaws(),
      b.flaws(),
      rules.spacing,
      rules.pipe,
    )
    there_is_one_outcome(first.groups, second.groups, b.flaws(), rules.spacing, rules.pipe)
  }
}

// `depth_margin` and `min_wall` change only the repairs' depths and flags. A reason comes from a
// group's box, the pipe, the acceptance rules and the tallies.
pub proof fn the_depths_of_cuts_change_nothing_else(all: Indications, a: Project, b: Project) {
  require b == Project { ..a, repair: b.repair }, a.repair.differs_only_in_depth(b.repair)

  claim if assess(all, a) returns first and assess(all, b) returns second {
    first == Assessment { ..second, cuts: first.cuts, min_wall: first.min_wall }
      and first.cuts.map(each => each.arc) == second.cuts.map(each => each.arc)
  }
}

// If the flaws are measured from another datum, in any order, the groups just turn with them. They
// keep their members, and the verdict is the same.
pub proof fn the_start_of_the_circumference_does_not_matter(
  a: Indications,
  b: Indications,
  shift: Distance,
  rules: Project,
) {
  require shift < rules.pipe.circumference
  require are_turned(a.flaws(), b.flaws(), shift, rules.pipe),
    a.unmeasured.size == b.unmeasured.size

  claim if assess(a, rules) returns first and assess(b, rules) returns second {
    are_turned(first.groups.boxes, second.groups.boxes, shift, rules.pipe)
      and first.verdict() == second.verdict()
      and every m, box in first.groups.boxes {
        every n, turned_box in second.groups.boxes {
          if is_turned(box, turned_box, shift, rules.pipe) {
            first.is_rejected[m] == second.is_rejected[n] and every x in a.measured {
              every y in b.measured {
                if is_turned(x.flaw, y.flaw, shift, rules.pipe) {
                  first.lists(m, x) == second.lists(n, y)
                }
              }
            }
          }
        }
      }
  } by {
    (first, second) = (assess(a, rules), assess(b, rules))
    the_outcome_turns(
      first.groups.boxes,
      second.groups.boxes,
      a.flaws(),
      b.flaws(),
      shift,
      rules.spacing,
      rules.pipe,
    )
    turning_keeps_what_is_rejected(first.groups.boxes, second.groups.boxes, shift, rules)
    prove (first.verdict() == :reject) == (second.verdict() == :reject)
  }
}

// `interaction.is_turned` for the long lists, whose proofs don't need to look inside it.
pub spec fn is_turned(before: Packed, after: Packed, shift: Distance, pipe: Pipe) -> Bool {
  opaque

  shift < pipe.circumference
    and before.fits(pipe)
    and after.fits(pipe)
    and interaction.is_turned(before.unpacked(), after.unpacked(), shift, pipe)
}

pub spec fn are_turned(before: [Packed], after: [Packed], shift: Distance, pipe: Pipe) -> Bool {
  (every a in before {
    any b in after { is_turned(a, b, shift, pipe) }
  })
    and every b in after {
      any a in before { is_turned(a, b, shift, pipe) }
    }
}

// A ring stays as it is.
spec fn turned(box: Packed, shift: Distance, pipe: Pipe) -> Packed {
  opaque

  claim if box.fits(pipe) and shift < pipe.circumference { is_turned(box, result, shift, pipe) }

  (lap, start) = (pipe.circumference.units, Int(box.start) + shift.units)
  if box.length >= lap or start >= 2 * lap { return box }
  Packed { ..box, start: i32(if start < lap { start } else { start - lap }) }
}

proof fn turning_keeps_what_encloses(
  a: Packed,
  b: Packed,
  turned_a: Packed,
  turned_b: Packed,
  shift: Distance,
  pipe: Pipe,
) {
  about is_turned(a, turned_a, shift, pipe),
    is_turned(b, turned_b, shift, pipe),
    a.encloses(b, pipe)

  claim if is_turned(a, turned_a, shift, pipe) and is_turned(b, turned_b, shift, pipe) {
    a.encloses(b, pipe) == turned_a.encloses(turned_b, pipe)
  }
}

proof fn turning_keeps_what_joins(
  a: Packed,
  b: Packed,
  turned_a: Packed,
  turned_b: Packed,
  shift: Distance,
  spacings: Spacings,
  pipe: Pipe,
) {
  require is_turned(a, turned_a, shift, pipe), is_turned(b, turned_b, shift, pipe)

  claim spacings.join(a, b, pipe) == spacings.join(turned_a, turned_b, pipe)

  interaction.the_datum_does_not_matter(
    spacings,
    a.unpacked(),
    b.unpacked(),
    turned_a.unpacked(),
    turned_b.unpacked(),
    shift,
    pipe,
  )
}

proof fn turning_keeps_what_is_accepted(shift: Distance, rules: Project) {
  claim every box: Packed, turned_box: Packed {
    if is_turned(box, turned_box, shift, rules.pipe) {
      rules.acceptance.accepts(box.unpacked(), rules.pipe)
        == rules.acceptance.accepts(turned_box.unpacked(), rules.pipe)
    }
  }
}

proof fn turning_keeps_a_place_in_a_stretch(
  window: Window,
  box: Packed,
  turned_box: Packed,
  from: Int,
  turned_from: Int,
  shift: Distance,
  pipe: Pipe,
) {
  require is_turned(box, turned_box, shift, pipe), window.lap == pipe.circumference.units
  require 0 <= from < window.lap, 0 <= turned_from < window.lap
  require turned_from == from + shift.units or turned_from + window.lap == from + shift.units

  claim window.touches(box, from) == window.touches(turned_box, turned_from)
  claim every offset in 0..window.within {
    window.has(box, from, offset) == window.has(turned_box, turned_from, offset)
  }
}

proof fn a_total_rejects_the_turned_group(
  cap: Cap,
  box: Packed,
  turned_box: Packed,
  boxes: [Packed],
  after: [Packed],
  shift: Distance,
  pipe: Pipe,
) {
  require is_turned(box, turned_box, shift, pipe), are_turned(boxes, after, shift, pipe)
  require cap.window.lap == pipe.circumference.units

  claim if cap.rejects(box, boxes, pipe) { cap.rejects(turned_box, after, pipe) }

  window = cap.window
  (peers, turned_peers) =
    (cap.peers(box.length, boxes, pipe), cap.peers(turned_box.length, after, pipe))
  prove every from in 0..window.lap {
    if window.touches(box, from) {
      any other in 0..window.lap {
        window.touches(turned_box, other)
          and window.flawed(peers, from) <= window.flawed(turned_peers, other)
      }
    }
  } by {
    turned_from = from
      + shift.units
      - if from + shift.units < window.lap { 0 } else { Int(window.lap) }
    turning_keeps_a_place_in_a_stretch(window, box, turned_box, from, turned_from, shift, pipe)
    prove every peer in peers {
      every offset in 0..window.within {
        if window.has(peer, from, offset) { window.is_flawed(turned_peers, turned_from, offset) }
      }
    } by {
      at = after.find_where(each => is_turned(peer, each, shift, pipe)) else 0
      turning_keeps_a_place_in_a_stretch(window, peer, after[at], from, turned_from, shift, pipe)
      prove turned_peers.has(after[at])
    }

    coverage.more_flaws_are_never_better(window, peers, from, turned_peers, turned_from)
  }
}

proof fn turning_keeps_what_is_rejected(
  boxes: [Packed],
  after: [Packed],
  shift: Distance,
  rules: Project,
) {
  require shift < rules.pipe.circumference, are_turned(boxes, after, shift, rules.pipe)

  claim rules.acceptance.is_met(boxes, rules.pipe) == rules.acceptance.is_met(after, rules.pipe)
  claim every box: Packed, turned_box: Packed {
    if is_turned(box, turned_box, shift, rules.pipe) {
      rules.acceptance.rejects(box, boxes, rules.pipe)
        == rules.acceptance.rejects(turned_box, after, rules.pipe)
    }
  }

  (acceptance, pipe) = (rules.acceptance, rules.pipe)
  (small, turned_small) =
    (acceptance.small_enough(boxes, pipe), acceptance.small_enough(after, pipe))
  back: Distance = if shift == 0 { 0 } else { pipe.circumference - shift }
  turning_keeps_what_is_accepted(shift, rules)

  prove are_turned(small, turned_small, shift, pipe)
  prove every cap in acceptance.stated_caps(pipe) {
    every box: Packed, turned_box: Packed {
      if is_turned(box, turned_box, shift, pipe) {
        cap.rejects(box, small, pipe) == cap.rejects(turned_box, turned_small, pipe)
      }
    }
  } by {
    a_total_rejects_the_turned_group(cap, box, turned_box, small, turned_small, shift, pipe)
    a_total_rejects_the_turned_group(cap, turned_box, box, turned_small, small, back, pipe)
  }

  prove every box: Packed, turned_box: Packed {
    if is_turned(box, turned_box, shift, pipe) {
      acceptance.rejects(box, boxes, pipe) == acceptance.rejects(turned_box, after, pipe)
    }
  }

  rejection.only_a_weld_outside_the_limits_loses_a_group(boxes, acceptance, pipe)
  rejection.only_a_weld_outside_the_limits_loses_a_group(after, acceptance, pipe)
}

// The box is one of `boxes`, which are settled, if it lies between two of them.
pub proof fn a_box_between_settled_ones(
  box: Packed,
  boxes: [Packed],
  at: Int,
  spacings: Spacings,
  pipe: Pipe,
) {
  require are_settled(boxes, spacings, pipe), is_closed(box, spacings, pipe)
  require 0 <= at < boxes.size, box.encloses(boxes[at], pipe), is_inside(box, boxes, pipe)

  claim box == boxes[at]

  outer = boxes.find_where(each => each.encloses(box, pipe)) else 0
  outcome.a_flaw_is_in_one_box(boxes[at], boxes, at, outer, spacings, pipe)
}

// Each of `boxes` is one of `others`, if each set fits inside the other.
proof fn nested_sets_are_equal(boxes: [Packed], others: [Packed], spacings: Spacings, pipe: Pipe) {
  require are_settled(boxes, spacings, pipe), are_settled(others, spacings, pipe)
  require cover(others, boxes, pipe), cover(boxes, others, pipe)

  claim every box in boxes { others.has(box) }

  prove every at, box in boxes { others.has(box) } by {
    outer = others.find_where(each => each.encloses(box, pipe)) else 0
    a_box_between_settled_ones(others[outer], boxes, at, spacings, pipe)
  }
}

proof fn corners_rise(made: Groups, spacings: Spacings, pipe: Pipe) {
  require made.are_in_order(), are_settled(made.boxes, spacings, pipe)

  claim made.boxes.strictly_sorted((a, b) => a.corner() < b.corner())
}

proof fn there_is_one_outcome(
  a: Groups,
  b: Groups,
  flaws: [Packed],
  spacings: Spacings,
  pipe: Pipe,
) {
  require is_outcome(a.boxes, flaws, spacings, pipe), is_outcome(b.boxes, flaws, spacings, pipe)
  require a.are_in_order(), b.are_in_order()

  claim a.boxes == b.boxes

  nested_sets_are_equal(a.boxes, b.boxes, spacings, pipe)
  corners_rise(a, spacings, pipe)
  same_members_sorted(a.boxes, b.boxes, (x, y) => x.corner() < y.corner())
}

spec fn all_turned(boxes: [Packed], shift: Distance, pipe: Pipe) -> [Packed] {
  boxes.map(box => turned(box, shift, pipe))
}

proof fn turning_keeps_boxes_settled(
  boxes: [Packed],
  shift: Distance,
  spacings: Spacings,
  pipe: Pipe,
) {
  require are_settled(boxes, spacings, pipe), shift < pipe.circumference

  spec after = all_turned(boxes, shift, pipe)
  claim are_settled(after, spacings, pipe)
  claim every at in 0..boxes.size { is_turned(boxes[at], after[at], shift, pipe) }

  prove every i in 0..boxes.size {
    every j in 0..boxes.size { i == j or not spacings.join(after[i], after[j], pipe) }
  } by {
    turning_keeps_what_joins(boxes[i], boxes[j], after[i], after[j], shift, spacings, pipe)
  }
}

// The outcome for the turned flaws fits inside the first one, turned.
proof fn the_turned_outcome_fits_inside(
  boxes: [Packed],
  after: [Packed],
  flaws: [Packed],
  turned_flaws: [Packed],
  shift: Distance,
  spacings: Spacings,
  pipe: Pipe,
) {
  require is_outcome(boxes, flaws, spacings, pipe), is_outcome(after, turned_flaws, spacings, pipe)
  require shift < pipe.circumference, are_turned(flaws, turned_flaws, shift, pipe)

  spec rival = all_turned(boxes, shift, pipe)
  claim cover(rival, after, pipe)

  turning_keeps_boxes_settled(boxes, shift, spacings, pipe)
}

proof fn the_outcome_turns(
  boxes: [Packed],
  after: [Packed],
  flaws: [Packed],
  turned_flaws: [Packed],
  shift: Distance,
  spacings: Spacings,
  pipe: Pipe,
) {
  require is_outcome(boxes, flaws, spacings, pipe), is_outcome(after, turned_flaws, spacings, pipe)
  require shift < pipe.circumference, are_turned(flaws, turned_flaws, shift, pipe)

  claim are_turned(boxes, after, shift, pipe)

  back: Distance = if shift == 0 { 0 } else { pipe.circumference - shift }
  the_turned_outcome_fits_inside(boxes, after, flaws, turned_flaws, shift, spacings, pipe)
  the_turned_outcome_fits_inside(after, boxes, turned_flaws, flaws, back, spacings, pipe)
  turning_keeps_boxes_settled(boxes, shift, spacings, pipe)
  turning_keeps_boxes_settled(after, back, spacings, pipe)

  forward = all_turned(boxes, shift, pipe)
  prove every at in 0..forward.size { is_inside(forward[at], after, pipe) }

  nested_sets_are_equal(forward, after, spacings, pipe)
}
