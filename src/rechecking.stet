// What happens when a weld is checked again: after its repairs, or after a flaw has grown.
import ./acceptance { Acceptance }
import ./assessment { assess }
import ./flaw { Packed, Pipe }
import ./indications { Indications }
import ./interaction { Spacings }
import ./invariance
import ./outcome { are_settled, cover, is_inside, is_outcome }
import ./project { Project }
import ./rejection
import ./totals { unmarked }

// One round of repairs is enough. If every row that's left is one that no rejected group listed,
// then nothing is rejected.
pub proof fn one_round_of_repairs_is_enough(a: Indications, b: Indications, rules: Project) {
  claim if assess(a, rules) returns first and assess(b, rules) returns second {
    if every each in b.measured {
      any given in a.measured {
        given.flaw == each.flaw
          and every number in first.rejected { not first.lists(number, given) }
      }
    } {
      second.verdict() != :reject
    }
  } by {
    (first, second) = (assess(a, rules), assess(b, rules))
    left = unmarked(first.groups.boxes, first.is_rejected)
    if every each in b.measured {
      any given in a.measured {
        given.flaw == each.flaw
          and every number in first.rejected { not first.lists(number, given) }
      }
    } {
      prove every given in a.measured {
        if every number in first.rejected { not first.lists(number, given) } {
          is_inside(given.flaw, left, rules.pipe)
        }
      } by {
        prove a.flaws().has(given.flaw)
        number = first.groups.boxes.find_where(box => box.encloses(given.flaw, rules.pipe)) else 0
        prove first.lists(number, given)
        prove not first.is_rejected[number]
      }

      prove cover(left, b.flaws(), rules.pipe)
      flaws_in_accepted_groups_pass(
        first.groups.boxes,
        first.is_rejected,
        second.groups.boxes,
        b.flaws(),
        rules,
      )
    }
  }
}

// A rejected weld stays rejected, however its flaws grow and whatever others are found.
pub proof fn more_flaws_never_excuse_a_weld(a: Indications, b: Indications, rules: Project) {
  require cover(b.flaws(), a.flaws(), rules.pipe)

  claim if assess(a, rules) returns first and assess(b, rules) returns second {
    first.verdict() != :reject or second.verdict() == :reject
  } by {
    (first, second) = (assess(a, rules), assess(b, rules))
    an_outcome_fits_inside(
      first.groups.boxes,
      second.groups.boxes,
      a.flaws(),
      rules.spacing,
      rules.pipe,
    )
    if second.verdict() != :reject {
      rejection.smaller_flaws_are_within_the_limits(
        second.groups.boxes, first.groups.boxes, rules.acceptance, rules.pipe,
      )
    }
  }
}

// A rejected group stays rejected when its flaws grow, or when new ones merge with it: that is,
// when all that has changed ends up in the group that now encloses it.
pub proof fn growing_never_excuses_a_group(a: Indications, b: Indications, rules: Project) {
  require cover(b.flaws(), a.flaws(), rules.pipe)

  claim if assess(a, rules) returns first and assess(b, rules) returns second {
    every m, box in first.groups.boxes {
      every n, grown in second.groups.boxes {
        if first.is_rejected[m] and grown.encloses(box, rules.pipe) and every each in b.flaws() {
          a.flaws().has(each) or grown.encloses(each, rules.pipe)
        } {
          second.is_rejected[n]
        }
      }
    }
  } by {
    (before, after) = (assess(a, rules).groups.boxes, assess(b, rules).groups.boxes)
    an_outcome_fits_inside(before, after, a.flaws(), rules.spacing, rules.pipe)
    prove every box in before {
      every n, grown in after {
        if rules.acceptance.rejects(box, before, rules.pipe)
            and grown.encloses(box, rules.pipe)
            and every each in b.flaws() {
              a.flaws().has(each) or grown.encloses(each, rules.pipe)
            } {
          rules.acceptance.rejects(grown, after, rules.pipe)
        }
      }
    } by {
      the_other_groups_stay(before, after, n, a.flaws(), b.flaws(), rules.spacing, rules.pipe)
      rejection.a_grown_group_is_still_rejected(
        box, grown, before, after, rules.acceptance, rules.pipe,
      )
    }
  }
}

proof fn an_outcome_fits_inside(
  boxes: [Packed],
  rival: [Packed],
  flaws: [Packed],
  spacings: Spacings,
  pipe: Pipe,
) {
  require is_outcome(boxes, flaws, spacings, pipe),
    are_settled(rival, spacings, pipe),
    cover(rival, flaws, pipe)

  claim cover(rival, boxes, pipe)
}

proof fn flaws_in_accepted_groups_pass(
  before: [Packed],
  is_rejected: [Bool],
  after: [Packed],
  flaws: [Packed],
  rules: Project,
) {
  require are_settled(before, rules.spacing, rules.pipe),
    is_outcome(after, flaws, rules.spacing, rules.pipe)
  require is_rejected == before.map(box => rules.acceptance.rejects(box, before, rules.pipe))
  require cover(unmarked(before, is_rejected), flaws, rules.pipe)

  claim rules.acceptance.is_met(after, rules.pipe)

  left = unmarked(before, is_rejected)
  some_of_a_settled_set_is_settled(before, is_rejected, rules.spacing, rules.pipe)

  // What's left is settled, so the new groups are no larger.
  an_outcome_fits_inside(after, left, flaws, rules.spacing, rules.pipe)
  rejection.what_is_left_is_within_the_limits(left, before, rules.acceptance, rules.pipe)
  rejection.smaller_flaws_are_within_the_limits(left, after, rules.acceptance, rules.pipe)
}

proof fn some_of_a_settled_set_is_settled(
  boxes: [Packed],
  marks: [Bool],
  spacings: Spacings,
  pipe: Pipe,
) {
  require are_settled(boxes, spacings, pipe)

  claim are_settled(unmarked(boxes, marks), spacings, pipe)

  if boxes.size > 0 and marks.size > 0 {
    some_of_a_settled_set_is_settled(boxes[1..], marks[1..], spacings, pipe)
  }
}

// The grown group and those that it hasn't taken in are settled, so nothing else has merged.
proof fn the_other_groups_stay(
  before: [Packed],
  after: [Packed],
  n: Int,
  flaws: [Packed],
  grown_flaws: [Packed],
  spacings: Spacings,
  pipe: Pipe,
) {
  require 0 <= n < after.size, cover(after, before, pipe)
  require is_outcome(before, flaws, spacings, pipe), is_outcome(after, grown_flaws, spacings, pipe)
  require every each in grown_flaws { flaws.has(each) or after[n].encloses(each, pipe) }

  claim every box in before { after.has(box) or after[n].encloses(box, pipe) }

  grown = after[n]
  marks = before.map(box => grown.encloses(box, pipe))
  others = unmarked(before, marks)
  some_of_a_settled_set_is_settled(before, marks, spacings, pipe)
  prove every box in others { not spacings.join(grown, box, pipe) } by {
    at = after.find_where(each => each.encloses(box, pipe)) else 0
    if spacings.join(grown, box, pipe) {
      outcome.a_pair_shares_a_box(grown, box, after, n, at, spacings, pipe)
    }
  }

  rival = [grown] + others
  prove every box in before { is_inside(box, rival, pipe) }
  an_outcome_fits_inside(after, rival, grown_flaws, spacings, pipe)
  prove every m, box in before { after.has(box) or grown.encloses(box, pipe) } by {
    if not grown.encloses(box, pipe) {
      at = after.find_where(each => each.encloses(box, pipe)) else 0
      invariance.a_box_between_settled_ones(after[at], before, m, spacings, pipe)
    }
  }
}
