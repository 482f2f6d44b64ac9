// Groups a weld's indications, judges each group and plans the repairs.
import parallel
import ./acceptance { Acceptance, Reason }
import ./flaw { Packed, Pipe }
import ./grouping
import ./groups { Groups }
import ./ids { Ids }
import ./indications { Indications, Measured, Unmeasured }
import ./ordering
import ./project { Project }
import ./repair { Stretch }

// The groups, each one's members and the unmeasured indications are in an order that doesn't depend
// on the input's: around the pipe, or else by id.
pub data Assessment {
  pipe: Pipe,
  acceptance: Acceptance,
  ids: Ids,
  measured: List<Measured>,
  unmeasured: List<Unmeasured>,
  groups: Groups,           // Their members are indexes into `measured`.
  is_rejected: List<Bool>,  // for each group
  rejected: List<Size>,     // the numbers of those groups
  stretches: List<Stretch>,
}

pub table Verdict | exit_code: u8 {
  pass            | 0
  reject          | 1
  incomplete      | 3
}

pub fn group_name(index: Size) -> Text { "G{index + 1}" }

pub fn stretch_name(index: Size) -> Text { "R{index + 1}" }

pub fn Assessment.reasons(self, number: Size) -> List<Reason> {
  @acceptance.reasons_to_reject(@groups.flaw(number), @pipe)
}

// A rejection comes first, since no missing measurement could undo it.
pub fn Assessment.verdict(self) -> Verdict {
  if not @rejected.is_empty() { return :reject }
  if @unmeasured.is_empty() { :pass } else { :incomplete }
}

// Says whether each box is rejected.
fn judged(boxes: [Packed], rules: Acceptance, pipe: Pipe) -> List<Bool> {
  claim result.size == boxes.size
  claim every at in 0..boxes.size { result[at] == not rules.accepts(boxes[at].unpacked(), pipe) }

  // A short list isn't worth starting threads for.
  if boxes.size < 4096 {
    return boxes.map(box => not rules.reasons_to_reject(box.unpacked(), pipe).is_empty())
  }

  parallel.map(boxes, box => not rules.reasons_to_reject(box.unpacked(), pipe).is_empty())
}

fn numbers_of(is_chosen: [Bool]) -> List<Size> {
  claim every number in result { number < is_chosen.size and is_chosen[number] }
  claim every number in 0..is_chosen.size {
    if is_chosen[number] { result.has(number) }
  }

  var numbers = List<Size>()
  for number, chosen in is_chosen {
    if chosen { numbers.push(number) }
  }

  numbers
}

pub fn assess(take all: Indications, rules: Project) -> Assessment {
  // Each indication comes back exactly once, measured or not, and with its own id.
  claim is_permutation(result.measured, all.measured)
  claim is_permutation(result.unmeasured, all.unmeasured)
  claim result.ids == all.ids

  claim if old all.unmeasured.size > 0 { result.verdict() != :pass }

  claim (result.verdict() == :reject)
    == result.groups.boxes.any(box => not rules.acceptance.accepts(box.unpacked(), rules.pipe))

  claim every box in result.groups.boxes {
    if not rules.acceptance.accepts(box.unpacked(), rules.pipe) {
      any stretch in result.stretches { stretch.removes(box.unpacked(), rules.pipe.circumference) }
    }
  }

  // An indication that would be rejected by itself can't get lost in a group.
  tested claim every each in old all.measured {
    if not rules.acceptance.accepts(each.flaw.unpacked(), rules.pipe) {
      result.verdict() == :reject and any stretch in result.stretches {
        stretch.removes(each.flaw.unpacked(), rules.pipe.circumference)
      }
    }
  }

  Project { pipe, spacing, acceptance, repair } = rules
  ordering.sort(edit all.measured, all.ids, pipe.circumference)
  Indications { ids, measured, unmeasured } = take all
  made = grouping.group(measured.map(each => each.flaw), spacing, pipe)

  is_rejected = judged(made.boxes, acceptance, pipe)
  rejected = numbers_of(is_rejected)
  stretches = repair.plan(rejected.map(number => made.flaw(number)), pipe.circumference)
  by_id = unmeasured.sorted_by(each => ids.get(each.id))
  Assessment {
    pipe,
    acceptance,
    ids,
    measured,
    unmeasured: by_id,
    groups: made,
    is_rejected,
    rejected,
    stretches,
  }
}
