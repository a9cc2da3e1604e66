// Finds deposits that charge again for scraps that were already weighed.

import ./bins { Bin }
import ./findings { Finding }
import ./limits { Limits, has_risen }
import ./records { Deposit, Reading }

// Returns a finding for each load that has repeats. The first record of a visit isn't a repeat.
// Nor is a deposit in `stuck_rows`, whose readings come up again because they're frozen.
pub fn find(bin: Bin, stuck_rows: Set<Size>, limits: Limits) -> List<Finding> {
  var found = List<Finding>(), last_charged = Map<(Text, Int), Moment>()
  for load in bin.loads {
    var repeats = List<Deposit>(), readings_seen = Set<(Reading, Reading)>()
    var previous: Deposit? = none
    for deposit in load.deposits {
      if not has_risen(deposit) { continue }

      // A bin only fills between emptyings, so it can't pass through the same readings twice.
      has_same_readings = not readings_seen.add((deposit.before, deposit.after))
      has_same_start = previous is some(last) and includes(deposit, last, limits)
      has_same_weight = last_charged.get((deposit.card, deposit.grams())) is some(earlier)
        and deposit.time - earlier <= limits.repeat_window
      is_repeat = has_same_readings or has_same_start or has_same_weight
      if is_repeat and not stuck_rows.has(deposit.row) { repeats.push(deposit) }

      previous = deposit
      last_charged[(deposit.card, deposit.grams())] = deposit.time
    }

    if repeats.size > 0 { found.push(Finding { fault: :repeated, deposits: repeats }) }
  }

  found
}

// Whether a deposit started from the same reading as the one before, and so is charged for both.
// A heavy deposit doesn't count, since the reading also goes back when someone leans on the bin.
fn includes(deposit: Deposit, previous: Deposit, limits: Limits) -> Bool {
  deposit.before == previous.before
    and not limits.is_heavy(deposit)
    and not limits.is_heavy(previous)
}
