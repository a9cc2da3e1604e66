// Finds deposits whose weight had gone by the next one, as when someone leans on the bin. That's no
// fault of the scale's.

import ./bins { Bin }
import ./evidence
import ./findings { Finding }
import ./limits { Limits, is_same_reading }
import ./records { Deposit }

// The readings of the deposits in `doubted_rows` aren't used.
pub fn find(bin: Bin, doubted_rows: Set<Size>, limits: Limits) -> List<Deposit> {
  claim bin.holds_all(result)
  claim every found: List<Finding> {
    if every row: Size { doubted_rows.has(row) == evidence.is_miscounted(found, row) } {
      evidence.are_just_gone(result, bin, found, limits)
    }
  }

  var gone = List<Deposit>()
  for load in bin.loads {
    for at, deposit in load.deposits {
      if load.deposits.get(at + 1) is some(next)
          and has_gone(deposit, next, limits)
          and not doubted_rows.has(deposit.row)
          and not doubted_rows.has(next.row) {
        gone.push(deposit)
      }
    }
  }

  gone
}

// If the reading fell below where the deposit began, more than its weight went, as at an emptying.
fn has_gone(deposit: Deposit, next: Deposit, limits: Limits) -> Bool {
  deposit.after - next.before > limits.tolerance_grams
    and (next.before > deposit.before or is_same_reading(next.before, deposit.before))
}
