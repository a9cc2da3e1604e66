// Finds deposits whose weight had gone by the next one, as when someone leans on the bin. That's no
// fault of the scale's.

import ./bins { Bin, Load }
import ./evidence
import ./findings { Finding }
import ./limits { Limits, is_same_reading }
import ./records { Deposit }

// The readings of the deposits in `miscounted_rows` aren't used.
pub fn find(bin: Bin, miscounted_rows: Set<Size>, limits: Limits) -> List<Deposit> {
  claim bin.holds_all(result)
  claim every found: List<Finding> {
    if evidence.are_miscounted_rows(miscounted_rows, found) {
      evidence.are_just_gone(result, bin, found, limits)
    }
  }

  var gone = List<Deposit>()
  for load in bin.loads {
    for at, deposit in load.deposits {
      if what_stayed(load, at, miscounted_rows, limits) is not none { gone.push(deposit) }
    }
  }

  gone
}

// Returns the grams that stayed of the deposit at `at`, or none if its weight hasn't gone.
pub fn what_stayed(load: Load, at: Size, miscounted_rows: Set<Size>, limits: Limits) -> Int? {
  require at < load.deposits.size

  deposit = load.deposits[at]
  next = try load.deposits.get(at + 1)
  if not has_gone(deposit, next, limits) { return none }
  if miscounted_rows.has(deposit.row) or miscounted_rows.has(next.row) { return none }
  max(next.before - deposit.before, 0)
}

// If the reading fell below where the deposit began, more than its weight went, as at an emptying.
fn has_gone(deposit: Deposit, next: Deposit, limits: Limits) -> Bool {
  deposit.after - next.before > limits.tolerance_grams
    and (next.before > deposit.before or is_same_reading(next.before, deposit.before))
}
