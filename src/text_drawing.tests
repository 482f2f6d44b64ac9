import ./acceptance { Reason }
import ./assessment { Finding }
import ./flaw { Flaw }
import ./samples { flaw_at, metre_pipe }

fn accepted(at: Flaw) -> Finding { Finding { flaw: at, members: [], reasons: [] } }

fn rejected(at: Flaw) -> Finding {
  reason = Reason { is_surface: false, height: at.height(), excess: :nothing_allowed }
  Finding { flaw: at, members: [], reasons: [reason] }
}

fn weld_with(findings: [Finding]) -> Assessment {
  Assessment { pipe: metre_pipe, findings, unmeasured: [], stretches: [] }
}

test "a flaw across the datum shows at both edges" {
  lines = wall(weld_with([accepted(flaw_at(990, 30, 0, 2.5))]))
  expect lines[0].utf8_lossy() == "oo{" ".repeat(69)}o"
  expect lines[1].utf8_lossy().is_blank()
}

test "the smallest rejected flaw shows, even in an accepted one's cell" {
  speck = rejected(flaw_at(999.999, 0.001, 19.999, 20))
  lines = wall(weld_with([speck, accepted(flaw_at(990, 5, 18, 19))]))
  expect lines[7].utf8_lossy() == "{" ".repeat(71)}#"
}

test "a name with no room is left out" {
  weld = weld_with([rejected(flaw_at(0, 1)), rejected(flaw_at(30, 1)), rejected(flaw_at(45, 1))])
  expect labels(weld) == "G1 G3"
}
