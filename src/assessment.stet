// Groups a weld's indications, judges each group and plans the repairs.
import parallel
import ./acceptance { Acceptance, Reason }
import ./flaw { Packed, Pipe }
import ./grouping
import ./groups { Groups }
import ./ids { Ids }
import ./indications { Indications, Measured, Unmeasured }
import ./ordering
import ./outcome
import ./project { Project }
import ./rejection
import ./repair { Repair, Cut }
import ./totals { Tally }
import ./units { Distance }

// The groups, each one's members and the unmeasured indications are in an order that doesn't depend
// on the input's: around the pipe, or else by id.
//
// `is_rejected` and `rejected` say the same thing, as `assess` claims. The first answers at once
// for any group, and the second saves going through a million groups to find a few rejected ones.
pub data Assessment {
  pipe: Pipe,
  acceptance: Acceptance,
  ids: Ids,
  measured: List<Measured>,
  unmeasured: List<Unmeasured>,
  lacks_heights: Bool,      // The file has no height column.
  groups: Groups,           // Their members are indexes into `measured`.
  tallies: List<Tally>,     // for each total
  is_rejected: List<Bool>,  // for each group
  rejected: List<Size>,     // the numbers of those groups
  cuts: List<Cut>,
  min_wall: Distance,
}

pub table Verdict | exit_code: u8 {
  pass            | 0
  reject          | 1
  incomplete      | 3
}

pub fn group_name(index: Size) -> Text { "G{index + 1}" }

pub fn repair_name(index: Size) -> Text { "R{index + 1}" }

pub fn total_name(index: Size) -> Text { "T{index + 1}" }

pub fn Assessment.indication_count(self) -> Size { @measured.size + @unmeasured.size }

// Each unmeasured indication is a group by itself, though it has no box in `groups`.
pub fn Assessment.group_count(self) -> Size { @groups.boxes.size + @unmeasured.size }

// Why a group fails by its own size.
pub fn Assessment.reasons(self, number: Size) -> List<Reason> {
  @acceptance.reasons_to_reject(@groups.flaw(number), @pipe)
}

// A rejection comes first, since no missing measurement could undo it.
pub fn Assessment.verdict(self) -> Verdict {
  if not @rejected.is_empty() { return :reject }
  if @unmeasured.is_empty() { :pass } else { :incomplete }
}

// Says whether the welder has to be warned that a cut leaves too little wall.
pub fn Assessment.is_flagged(self, cut: Cut) -> Bool { cut.depth > @pipe.wall - @min_wall }

// Says whether a group lists an indication.
pub spec fn Assessment.lists(self, number: Int, each: Measured) -> Bool {
  opaque

  any index in 0..@measured.size { @measured[index] == each and @groups.lists(number, index) }
}

// Says whether each box fails by its own size.
fn judge_by_size(boxes: [Packed], rules: Acceptance, pipe: Pipe) -> List<Bool> {
  claim result.size == boxes.size
  claim every at in 0..boxes.size { result[at] == not rules.accepts(boxes[at].unpacked(), pipe) }

  // A short list isn't worth starting threads for.
  if boxes.size < 4096 {
    return boxes.map(box => not rules.reasons_to_reject(box.unpacked(), pipe).is_empty())
  }

  parallel.map(boxes, box => not rules.reasons_to_reject(box.unpacked(), pipe).is_empty())
}

// Also marks the groups that some total rejects.
fn with_rejections_by_totals(take is_rejected: List<Bool>, tallies: [Tally]) -> List<Bool> {
  claim result.size == is_rejected.size
  claim every number in 0..result.size {
    result[number] == (is_rejected[number] or any tally in tallies { tally.rejects(number) })
  }

  for tally in tallies {
    for number in 0..is_rejected.size {
      if tally.rejects(number) { is_rejected[number] = true }
    }
  }

  is_rejected
}

proof fn unmarked_boxes_are_small_enough(
  boxes: [Packed],
  is_too_large: [Bool],
  rules: Acceptance,
  pipe: Pipe,
) {
  require is_too_large.size == boxes.size
  require every at in 0..boxes.size {
    is_too_large[at] == not rules.accepts(boxes[at].unpacked(), pipe)
  }

  claim totals.unmarked(boxes, is_too_large) == rules.small_enough(boxes, pipe)

  if boxes.size > 0 {
    unmarked_boxes_are_small_enough(boxes[1..], is_too_large[1..], rules, pipe)
  }
}

// Returns each total's tally, and whether each box is rejected for any reason.
fn judge_by_size_and_totals(
  boxes: [Packed],
  rules: Acceptance,
  pipe: Pipe,
) -> (List<Tally>, List<Bool>) {
  claim result.0.map(tally => tally.cap) == rules.stated_caps(pipe)
  claim result.1 == boxes.map(box => rules.rejects(box, boxes, pipe))

  is_too_large = judge_by_size(boxes, rules, pipe)
  proof unmarked_boxes_are_small_enough(boxes, is_too_large, rules, pipe)
  tallies = parallel.map(rules.caps(pipe), cap => cap.tally(boxes, is_too_large, pipe))
  is_rejected = with_rejections_by_totals(is_too_large, tallies)
  (tallies, is_rejected)
}

fn numbers_of(is_chosen: [Bool]) -> List<Size> {
  claim result == range_list(0, is_chosen.size).filter(number => is_chosen[number])
  claim every number in result { number < is_chosen.size and is_chosen[number] }
  claim every number in 0..is_chosen.size {
    if is_chosen[number] { result.has(number) }
  }

  var numbers = List<Size>()
  for number, chosen in is_chosen {
    if chosen { numbers.push(number) }
  }

  numbers
}

spec fn is_cut_out(box: Packed, cuts: [Cut], pipe: Pipe) -> Bool {
  any cut in cuts { cut.removes(box.unpacked(), pipe.circumference) }
}

fn repairs_for(boxes: [Packed], rejected: [Size], rules: Repair, pipe: Pipe) -> List<Cut> {
  claim every number in rejected {
    number < boxes.size and is_cut_out(boxes[number], result, pipe)
  }

  rules.plan(rejected.map(number => boxes[number].unpacked()), pipe)
}

proof fn a_flaw_shares_its_groups_fate(
  given: Packed,
  box: Packed,
  cuts: [Cut],
  rules: Acceptance,
  pipe: Pipe,
) {
  require box.encloses(given, pipe)

  claim if not rules.accepts(given.unpacked(), pipe) { not rules.accepts(box.unpacked(), pipe) }
  claim if is_cut_out(box, cuts, pipe) { is_cut_out(given, cuts, pipe) }

  // The box is the flaw, grown.
  acceptance.growing_never_excuses_a_flaw(rules, given.unpacked(), box.unpacked(), pipe)
}

pub fn assess(take all: Indications, rules: Project) -> Assessment {
  // Each indication comes back exactly once, measured or not, and with its own id.
  claim is_permutation(result.measured, all.measured)
  claim is_permutation(result.unmeasured, all.unmeasured)
  claim result.ids == all.ids

  // Each measured one is in exactly one group, which is the only one whose box encloses it.
  claim result.groups.shares_out(result.measured.size)
  claim every number, box in result.groups.boxes {
    every each in all.measured {
      result.lists(number, each) == box.encloses(each.flaw, rules.pipe)
    }
  }

  // Nothing more joins, and nothing has merged that didn't have to.
  claim outcome.is_outcome(result.groups.boxes, all.flaws(), rules.spacing, rules.pipe)
  claim result.groups.are_in_order()

  claim if old all.unmeasured.size > 0 { result.verdict() != :pass }
  claim if all.unmeasured.is_empty() { result.verdict() != :incomplete }

  // The report marks just the groups that are outside the limits.
  claim result.is_rejected == result.groups.boxes.map(
    box => rules.acceptance.rejects(box, result.groups.boxes, rules.pipe)
  )
  claim result.rejected
    == range_list(0, result.is_rejected.size).filter(number => result.is_rejected[number])

  // The weld is rejected exactly when a group is too large, or a stretch is over a total's limit.
  claim (result.verdict() != :reject) == rules.acceptance.is_met(result.groups.boxes, rules.pipe)

  claim every box in result.groups.boxes {
    if rules.acceptance.rejects(box, result.groups.boxes, rules.pipe) {
      is_cut_out(box, result.cuts, rules.pipe)
    }
  }

  // Unless it's rejected, the indications themselves are within the totals too.
  claim result.verdict() == :reject or rules.acceptance.is_met(all.flaws(), rules.pipe)

  // The repairs depend on nothing else.
  claim result.cuts == repairs_for(result.groups.boxes, result.rejected, rules.repair, rules.pipe)

  // Each cut is as deep as its rejected groups need, and no deeper.
  claim every number in result.rejected {
    any cut in result.cuts {
      rules.repair.is_deep_enough(cut, result.groups.boxes[number].unpacked(), rules.pipe)
    }
  }

  claim every cut in result.cuts {
    any number in result.rejected {
      rules.repair.calls_for(cut, result.groups.boxes[number].unpacked(), rules.pipe)
    }
  }

  // No cut is deeper than the wall.
  claim every cut in result.cuts { cut.depth <= rules.pipe.wall }

  // A cut is flagged exactly when it leaves less than `min_wall`.
  claim every cut in result.cuts {
    result.is_flagged(cut) == (rules.pipe.wall - cut.depth < rules.repair.min_wall)
  }

  // An indication that would be rejected by itself can't get lost in a group.
  claim every each in old all.measured {
    if not rules.acceptance.accepts(each.flaw.unpacked(), rules.pipe) {
      result.verdict() == :reject and is_cut_out(each.flaw, result.cuts, rules.pipe)
    }
  }

  spec given = all.measured
  Project { pipe, spacing, acceptance, repair } = rules
  ordering.sort(edit all.measured, all.ids, pipe.circumference)
  Indications { ids, measured, unmeasured, lacks_heights } = take all
  spec flaws = measured.map(each => each.flaw)
  made = grouping.group(measured.map(each => each.flaw), spacing, pipe)
  proof permutation_has_same_items(measured, given)
  proof outcome.same_flaws_have_the_same_outcome(
    made.boxes,
    flaws,
    given.map(each => each.flaw),
    spacing,
    pipe,
  )

  (tallies, is_rejected) = judge_by_size_and_totals(made.boxes, acceptance, pipe)
  proof rejection.only_a_weld_outside_the_limits_loses_a_group(made.boxes, acceptance, pipe)
  prove if acceptance.is_met(made.boxes, pipe) {
    acceptance.is_met(given.map(each => each.flaw), pipe)
  } by {
    rejection.smaller_flaws_are_within_the_limits(
      made.boxes,
      given.map(each => each.flaw),
      acceptance,
      pipe,
    )
  }

  rejected = numbers_of(is_rejected)
  cuts = repairs_for(made.boxes, rejected, repair, pipe)
  prove every each in given {
    if not acceptance.accepts(each.flaw.unpacked(), pipe) {
      not rejected.is_empty() and is_cut_out(each.flaw, cuts, pipe)
    }
  } by {
    number = made.boxes.find_where(box => box.encloses(each.flaw, pipe)) else 0
    a_flaw_shares_its_groups_fate(each.flaw, made.boxes[number], cuts, acceptance, pipe)
  }

  by_id = unmeasured.sorted_by(each => ids.get(each.id))
  Assessment {
    pipe,
    acceptance,
    ids,
    measured,
    unmeasured: by_id,
    lacks_heights,
    groups: made,
    tallies,
    is_rejected,
    rejected,
    cuts,
    min_wall: repair.min_wall,
  }
}
