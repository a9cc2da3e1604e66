// Finds runs of deposits in which the reading didn't follow the scraps.

import ./bins { Bin }
import ./findings { Finding }
import ./limits { Limits, has_fallen, has_risen }
import ./records { Deposit }

// People do tap and walk away, so one or two visits that weigh nothing aren't a fault.
const min_visits = 3

pub fn find(bin: Bin, limits: Limits) -> List<Finding> {
  var found = List<Finding>(), run = List<Deposit>()
  for load in bin.loads {
    for at, deposit in load.deposits {
      if run.last() is some(last) and not is_frozen(last, deposit, was_emptied: at == 0) {
        if is_stuck(run, limits) { found.push(Finding { fault: :stuck, deposits: run }) }
        run = []
      }

      run.push(deposit)
    }
  }

  if run.size > 0 and is_stuck(run, limits) { found.push(Finding { fault: :stuck, deposits: run }) }
  found
}

// Whether two deposits in a row both weigh nothing, or share a reading that should have moved on.
fn is_frozen(first: Deposit, second: Deposit, was_emptied: Bool) -> Bool {
  if is_still(first) or is_still(second) { return is_still(first) and is_still(second) }

  // Every load starts from the same empty weight, so readings are compared only within one.
  not was_emptied and (first.before == second.before or first.after == second.after)
}

fn is_still(deposit: Deposit) -> Bool { not has_risen(deposit) and not has_fallen(deposit) }

// Whether a frozen run has enough visits, without the help of one unusually heavy deposit.
fn is_stuck(run: [Deposit], limits: Limits) -> Bool {
  set_aside = run.find_where(deposit => limits.is_heavy(deposit))
  var visits = 0, previous: Deposit? = none
  for at, deposit in run {
    if at == set_aside { continue }
    if not (previous is some(last) and is_same_visit(last, deposit, limits)) { visits += 1 }
    previous = deposit
  }

  visits >= min_visits
}

fn is_same_visit(first: Deposit, second: Deposit, limits: Limits) -> Bool {
  first.card == second.card and second.time - first.time <= limits.repeat_window
}
