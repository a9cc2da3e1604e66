// Finds runs of deposits in which the reading didn't follow the scraps.

import ./bins { Bin }
import ./findings { Finding }
import ./limits { Limits, is_same_reading, is_still }
import ./records { Deposit }

// People do tap and walk away, so one or two visits that weigh nothing aren't a fault.
const min_visits = 3

pub fn find(bin: Bin, limits: Limits) -> List<Finding> {
  // The reading is frozen until it comes free, and no heavy deposit is needed to show it.
  claim every finding in result {
    finding.fault == :stuck
      and bin.holds_all(finding.deposits)
      and bin.holds_in_a_row(finding.deposits)
      and is_stuck_period(finding.deposits, limits)
  }

  // A run may carry on through an emptying, so the loads are read as one.
  deposits = bin.loads.flat_map(load => load.deposits)
  opens_load = bin.loads.flat_map(load => List.filled_by(load.deposits.size, at => at == 0))

  // The last finding ends at `listed_end`, which is one past its run if the scale came free.
  var found = List<Finding>(), start = 0, listed_end = 0
  while start < deposits.size {
    end = end_of_run(deposits, opens_load, start)
    stuck = stuck_part(deposits[start..end], opens_with_freed: start < listed_end, limits)
    if stuck.size > 0 {
      listed_end = if comes_free_at(deposits, opens_load, end) { end + 1 } else { end }
      found.push(Finding { fault: :stuck, deposits: copy deposits[end - stuck.size..listed_end] })
    }

    start = end
  }

  found
}

// Returns where the frozen run that begins at `start` ends. Most have just one deposit.
fn end_of_run(deposits: [Deposit], opens_load: [Bool], start: Size) -> Size {
  require start < deposits.size
  claim start < result <= deposits.size and is_frozen_run(deposits[start..result])

  var end = start + 1
  while end < deposits.size
      and is_frozen(deposits[end - 1], deposits[end], was_emptied: opens_load[end]) {
    end += 1
  }

  end
}

// Whether the deposit at `at` starts from the frozen reading of the run before it, and so is
// charged for all that the scale missed.
fn comes_free_at(deposits: [Deposit], opens_load: [Bool], at: Size) -> Bool {
  [last, next, ..] = deposits[at - 1..] else return false
  not opens_load[at] and is_still(last) and is_same_reading(last.after, next.before)
}

// Returns the deposits of a frozen run that are stuck, if any. A deposit at which the scale came
// free belongs to the run before. It only counts again where that's all that would list the others:
// they're too few by themselves, and aren't ordinary deposits from its very start, which are
// repeats.
fn stuck_part(run: [Deposit], opens_with_freed: Bool, limits: Limits) -> [Deposit] {
  claim result.size <= run.size and result == run[run.size - result.size..]
  claim if result.size > 0 { stands_without_any_heavy(result, limits) }
  claim if is_frozen_run(run) { is_frozen_run(result) }

  if opens_with_freed {
    if is_stuck(run[1..], limits) { return run[1..] }
    if run.all(one => one.before == run[0].before and not limits.is_heavy(one)) { return [] }
  }

  if is_stuck(run, limits) { run } else { [] }
}

// Whether two deposits in a row both weigh nothing, or share a reading that should have moved on.
fn is_frozen(first: Deposit, second: Deposit, was_emptied: Bool) -> Bool {
  if is_still(first) or is_still(second) { return is_still(first) and is_still(second) }

  // Every load starts from the same empty weight, so readings are compared only within one.
  not was_emptied
    and (is_same_reading(first.before, second.before) or is_same_reading(first.after, second.after))
}

// Whether a frozen run has enough visits, without the help of one unusually heavy deposit.
fn is_stuck(run: [Deposit], limits: Limits) -> Bool {
  claim if result { stands_without_any_heavy(run, limits) }

  var visits = 0, previous: Deposit? = none, has_set_aside = false
  spec var start = 0
  for at, deposit in run {
    invariant 0 <= start and visits + (if has_set_aside { 1 } else { 0 }) <= at - start
    invariant every seen in start..at {
      if limits.is_heavy(run[seen]) { has_set_aside and not is_only_link(run, seen) }
    }

    if limits.is_heavy(deposit) and is_only_link(run, at) {
      visits = 0
      previous = none
      has_set_aside = false
      spec start = at + 1
    } else if limits.is_heavy(deposit) and not has_set_aside {
      has_set_aside = true
    } else {
      if not (previous is some(last) and limits.is_same_visit(last, deposit)) { visits += 1 }
      previous = deposit
    }

    if visits >= min_visits {
      prove is_enough(run, start, at + 1, limits)
      return true
    }
  }

  false
}

// Whether the run would fall into two without the deposit at `at`.
fn is_only_link(run: [Deposit], at: Size) -> Bool {
  0 < at < run.size - 1 and not is_frozen(run[at - 1], run[at + 1], was_emptied: false)
}

// A frozen run, and perhaps one more deposit that starts where its last, which weighs nothing,
// ended.
pub spec fn is_stuck_period(deposits: [Deposit], limits: Limits) -> Bool {
  if is_frozen_run(deposits) and stands_without_any_heavy(deposits, limits) { return true }
  if deposits.size < 2 { return false }

  run = deposits[..deposits.size - 1]
  last = run[run.size - 1]
  is_frozen_run(run)
    and stands_without_any_heavy(run, limits)
    and -20 < last.after - last.before < 20
    and -20 < deposits[run.size].before - last.after < 20
}

spec fn are_frozen(first: Deposit, second: Deposit) -> Bool {
  -20 < first.before - second.before < 20
    or -20 < first.after - second.after < 20
    or (-20 < first.after - first.before < 20 and -20 < second.after - second.before < 20)
}

spec fn is_frozen_run(run: [Deposit]) -> Bool {
  every at in 1..run.size { are_frozen(run[at - 1], run[at]) }
}

spec fn stands_without_any_heavy(run: [Deposit], limits: Limits) -> Bool {
  any start in 0..run.size {
    any end in 0..=run.size { is_enough(run, start, end, limits) }
  }
}

// There are three deposits in start..end, and with any heavy one taken out, there'd still be three
// and no break.
spec fn is_enough(run: [Deposit], start: Int, end: Int, limits: Limits) -> Bool {
  0 <= start and start + 3 <= end <= run.size and every at in start..end {
    if run[at].after - run[at].before >= limits.heavy_grams {
      start + 4 <= end and (at == start or at == end - 1 or are_frozen(run[at - 1], run[at + 1]))
    }
  }
}
