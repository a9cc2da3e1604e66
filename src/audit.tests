import ./history { Step, faults, history, rows }

fn audit_of(steps: [Step]) -> Audit {
  both = history(steps)
  run(both.deposits, both.emptyings, Limits {})
}

test "a frozen pair of readings is one fault, and not also a run of repeats" {
  found = audit_of([:tap("a", 0, 800), :tap("b", 0, 800), :tap("c", 0, 800)]).bins[0].findings
  expect faults(found) == [:stuck]
  expect rows(found) == [[1, 2, 3]]
}
