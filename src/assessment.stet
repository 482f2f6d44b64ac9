// Groups a weld's indications, judges each group and plans the repairs.
import ./acceptance { Reason }
import ./flaw { Flaw, Pipe }
import ./grouping
import ./indications { Column, Indication }
import ./project { Project }
import ./repair { Stretch }

pub data Measured { id: Text, flaw: Flaw }

// It can't be compared with the others, so it's a group by itself.
pub data Unmeasured { id: Text, missing: List<Column> }

// A final group of measured indications. It's accepted if there are no `reasons` to reject it.
pub data Finding { flaw: Flaw, members: List<Measured>, reasons: List<Reason> }

// The lists are in an order that doesn't depend on the input's: around the pipe, or else by id.
pub data Assessment {
  pipe: Pipe,
  findings: List<Finding>,
  unmeasured: List<Unmeasured>,
  stretches: List<Stretch>,
}

pub table Verdict | exit_code: u8 {
  pass            | 0
  reject          | 1
  incomplete      | 3
}

pub fn group_name(index: Size) -> Text { "G{index + 1}" }

pub fn stretch_name(index: Size) -> Text { "R{index + 1}" }

pub fn Finding.is_rejected(self) -> Bool { not @reasons.is_empty() }

// A rejection comes first, since no missing measurement could undo it.
pub fn Assessment.verdict(self) -> Verdict {
  if @findings.any(finding => finding.is_rejected()) { return :reject }
  if @unmeasured.is_empty() { :pass } else { :incomplete }
}

fn measured(all: [Indication]) -> List<Measured> {
  claim every each in all {
    if each.measurement is :complete(found) {
      any kept in result { kept.flaw == found }
    }
  }

  all
    .filter_map(each => match each.measurement {
      :complete(found) => Measured { id: each.id, flaw: found }
      :missing(_) => none
    })
    .sorted_by(each => (each.flaw.arc.start, each.id[..]))
}

fn unmeasured(all: [Indication]) -> List<Unmeasured> {
  all
    .filter_map(each => match each.measurement {
      :complete(_) => none
      :missing(missing) => Unmeasured { id: each.id, missing }
    })
    .sorted_by(each => each.id[..])
}

fn judge(located: [Measured], rules: Project) -> List<Finding> {
  claim every finding in result {
    finding.flaw.fits(rules.pipe)
      and finding.is_rejected() != rules.acceptance.accepts(finding.flaw, rules.pipe)
  }

  tested claim every each in located {
    each.flaw.fits(rules.pipe)
      and any finding in result { finding.flaw.encloses(each.flaw, rules.pipe) }
  }

  groups = grouping.group(located.map(each => each.flaw.packed()), rules.spacing, rules.pipe)
  List.filled_by(groups.boxes.size, number => Finding {
    flaw: groups.flaw(number),
    members: groups.members_of(number).map(index => located[index]),
    reasons: rules.acceptance.reasons_to_reject(groups.flaw(number), rules.pipe),
  })
}

pub fn assess(all: [Indication], rules: Project) -> Assessment {
  claim if all.any(each => each.measurement is :missing(_)) { result.verdict() != :pass }

  claim (result.verdict() == :reject)
    == result.findings.any(finding => not rules.acceptance.accepts(finding.flaw, rules.pipe))

  claim every finding in result.findings {
    if finding.is_rejected() {
      any stretch in result.stretches { stretch.removes(finding.flaw, rules.pipe.circumference) }
    }
  }

  // An indication that would be rejected by itself can't get lost in a group.
  tested claim every each in all {
    if each.measurement is :complete(alone) and not rules.acceptance.accepts(alone, rules.pipe) {
      result.verdict() == :reject
        and any stretch in result.stretches { stretch.removes(alone, rules.pipe.circumference) }
    }
  }

  located = measured(all)
  findings = judge(located, rules)
  rejected = findings.filter(finding => finding.is_rejected()).map(finding => finding.flaw)
  stretches = rules.repair.plan(rejected, rules.pipe.circumference)
  Assessment { pipe: rules.pipe, findings, unmeasured: unmeasured(all), stretches }
}
