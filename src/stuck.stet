// Finds runs of deposits in which the reading didn't follow the scraps.

import ./bins { Bin, Load }
import ./findings { Finding }
import ./limits { Limits, is_same_reading, is_still }
import ./records { Deposit }

// People do tap and walk away, so one or two visits that weigh nothing aren't a fault.
const min_visits = 3

pub fn find(bin: Bin, limits: Limits) -> List<Finding> {
  // The reading is frozen until it comes free, and no heavy deposit is needed to show it.
  claim every finding in result {
    finding.fault == :stuck
      and bin.holds_all(finding.deposits)
      and bin.holds_in_a_row(finding.deposits)
      and is_stuck_period(finding.deposits, limits)
  }

  var found = List<Finding>(), run = List<Deposit>()
  spec all = bin.loads.flat_map(load => load.deposits)
  spec var start = 0
  for number, load in bin.loads {
    invariant run == all[start..start + run.size]
    invariant is_frozen_run(all[start..min(start + run.size + 1, all.size)])
    invariant every finding in found { bin.holds_in_a_row(finding.deposits) }
    invariant every finding in found {
      finding.fault == :stuck and is_stuck_period(finding.deposits, limits)
    }

    spec earlier = bin.loads[..number].flat_map(one => one.deposits)
    prove all == earlier + load.deposits + bin.loads[number + 1..].flat_map(one => one.deposits)
    for at, deposit in load.deposits {
      invariant 0 <= start and start + run.size == earlier.size + at

      run.push(deposit)
      next_in_load = load.deposits.get(at + 1)
      next: read Deposit? = next_in_load else first_deposit_in(bin.loads[number + 1..])

      // So if the run goes on, the invariant knows that its next deposit is frozen too.
      prove next == all.get(earlier.size + at + 1)
      if next is some(later) and is_frozen(deposit, later, was_emptied: next_in_load is none) {
        continue
      }

      // The run ends here. If the scale came free at its first deposit, the last finding has that.
      opens_with_freed = found.last()?.deposits.last()?.row == run[0].row
      stuck = stuck_part(run, opens_with_freed, limits)
      if stuck.size > 0 {
        var deposits = copy stuck
        if next_in_load is some(freed) and comes_free(deposit, freed) { deposits.push(freed) }
        spec first = earlier.size + at + 1 - stuck.size
        prove deposits == all[first..first + deposits.size]

        found.push(Finding { fault: :stuck, deposits })
      }

      spec start = earlier.size + at + 1
      run.clear()
    }
  }

  found
}

fn first_deposit_in(loads: [Load]) -> read Deposit? {
  claim result == loads.flat_map(load => load.deposits).first()

  loads.first_where(load => load.deposits.size > 0)?.deposits.first()
}

// Whether `next` starts from the frozen reading, and so is charged for all that the scale missed.
fn comes_free(last: Deposit, next: Deposit) -> Bool {
  is_still(last) and is_same_reading(last.after, next.before)
}

// Returns the deposits of a frozen run that are stuck, if any. A deposit at which the scale came
// free belongs to the run before. It only counts again where that's all that would list the others:
// they're too few by themselves, and aren't ordinary deposits from its very start, which are
// repeats.
fn stuck_part(run: [Deposit], opens_with_freed: Bool, limits: Limits) -> [Deposit] {
  claim result.size <= run.size and result == run[run.size - result.size..]
  claim if result.size > 0 { stands_without_any_heavy(result, limits) }
  claim if is_frozen_run(run) { is_frozen_run(result) }

  if opens_with_freed {
    if is_stuck(run[1..], limits) { return run[1..] }
    if run.all(one => one.before == run[0].before and not limits.is_heavy(one)) { return [] }
  }

  if is_stuck(run, limits) { run } else { [] }
}

// Whether two deposits in a row both weigh nothing, or share a reading that should have moved on.
fn is_frozen(first: Deposit, second: Deposit, was_emptied: Bool) -> Bool {
  if is_still(first) or is_still(second) { return is_still(first) and is_still(second) }

  // Every load starts from the same empty weight, so readings are compared only within one.
  not was_emptied
    and (is_same_reading(first.before, second.before) or is_same_reading(first.after, second.after))
}

// Whether a frozen run has enough visits, without the help of one unusually heavy deposit.
fn is_stuck(run: [Deposit], limits: Limits) -> Bool {
  claim if result { stands_without_any_heavy(run, limits) }

  var visits = 0, previous: Deposit? = none, has_set_aside = false
  spec var start = 0
  for at, deposit in run {
    invariant 0 <= start and visits + (if has_set_aside { 1 } else { 0 }) <= at - start
    invariant every seen in start..at {
      if limits.is_heavy(run[seen]) { has_set_aside and not is_only_link(run, seen) }
    }

    if limits.is_heavy(deposit) and is_only_link(run, at) {
      visits = 0
      previous = none
      has_set_aside = false
      spec start = at + 1
    } else if limits.is_heavy(deposit) and not has_set_aside {
      has_set_aside = true
    } else {
      if not (previous is some(last) and limits.is_same_visit(last, deposit)) { visits += 1 }
      previous = deposit
    }

    if visits >= min_visits {
      prove is_enough(run, start, at + 1, limits)
      return true
    }
  }

  false
}

// Whether the run would fall into two without the deposit at `at`.
fn is_only_link(run: [Deposit], at: Size) -> Bool {
  0 < at < run.size - 1 and not is_frozen(run[at - 1], run[at + 1], was_emptied: false)
}

// A frozen run, and perhaps one more deposit that starts where its last, which weighs nothing,
// ended.
pub spec fn is_stuck_period(deposits: [Deposit], limits: Limits) -> Bool {
  if is_frozen_run(deposits) and stands_without_any_heavy(deposits, limits) { return true }
  if deposits.size < 2 { return false }

  run = deposits[..deposits.size - 1]
  last = run[run.size - 1]
  is_frozen_run(run)
    and stands_without_any_heavy(run, limits)
    and -20 < last.after - last.before < 20
    and -20 < deposits[run.size].before - last.after < 20
}

spec fn are_frozen(first: Deposit, second: Deposit) -> Bool {
  -20 < first.before - second.before < 20
    or -20 < first.after - second.after < 20
    or (-20 < first.after - first.before < 20 and -20 < second.after - second.before < 20)
}

spec fn is_frozen_run(run: [Deposit]) -> Bool {
  every at in 1..run.size { are_frozen(run[at - 1], run[at]) }
}

spec fn stands_without_any_heavy(run: [Deposit], limits: Limits) -> Bool {
  any start in 0..run.size {
    any end in 0..=run.size { is_enough(run, start, end, limits) }
  }
}

// There are three deposits in start..end, and with any heavy one taken out, there'd still be three
// and no break.
spec fn is_enough(run: [Deposit], start: Int, end: Int, limits: Limits) -> Bool {
  0 <= start and start + 3 <= end <= run.size and every at in start..end {
    if run[at].after - run[at].before >= limits.heavy_grams {
      start + 4 <= end and (at == start or at == end - 1 or are_frozen(run[at - 1], run[at + 1]))
    }
  }
}
