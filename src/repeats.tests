import ./samples { flaw_at }

test "a repeat is found exactly when there is one" (names: List<(u8, u8, Bool)>) {
  var all = Indications {}, seen = Set<Text>()
  for (letter, size, is_measured) in names {
    name = "{"\u{0}".repeat(size % 20)}{["", "A", "é"][letter % 3]}"
    all.add(name, if is_measured { :complete(flaw_at(0, 1)) } else { :missing([:depth]) })
    is_new = seen.add(name)
    expect may_repeat(all) == not is_new
    if not is_new { return }
  }
}

test "a repeat is found between jobs" {
  var all = Indications {}
  for number in 0..ids_per_job + 10 { all.add("{number}", :complete(flaw_at(0, 1))) }
  expect not may_repeat(all)
  all.add("7", :complete(flaw_at(0, 1)))
  expect may_repeat(all)
}
