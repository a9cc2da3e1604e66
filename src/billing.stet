// Works out the grams that each deposit is billed, with the reported faults taken off.

import ./audit { Audit, BinAudit }
import ./bins { Load }
import ./findings { Reason, rows_in }
import ./gone
import ./limits { Limits }
import ./records { Deposit, HauledGrams }

// `reasons` are the review list's, so there are none if the deposit isn't on it.
pub data Item { deposit: Deposit, billed: Int, reasons: List<Reason> }

// Returns an item for each deposit, by bin and then by time. `limits` are those of the audit.
pub fn itemize(audit: Audit, limits: Limits) -> List<Item> {
  listed = Map.of(audit.charges, charge => (charge.deposit.row, charge.reasons))
  audit.bins.flat_map(bin => itemize_bin(bin, listed, limits))
}

fn itemize_bin(bin: BinAudit, listed: Map<Size, List<Reason>>, limits: Limits) -> List<Item> {
  miscounted_rows = rows_in(bin.findings.filter(finding => finding.fault is :repeated | :stuck))
  high_rows = rows_in(bin.findings.filter(finding => finding.reason() == :reads_high))
  bin.loads.flat_map(load => {
    billed = billed_weights(load, miscounted_rows, high_rows, limits)
    List.filled_by(load.deposits.size, at => {
      deposit = load.deposits[at]
      Item { deposit, billed: billed[at], reasons: listed.get(deposit.row) else [] }
    })
  })
}

// Returns the grams billed for each of the load's deposits. `high_rows` are those of a reported
// "reads high", which holds whole loads.
fn billed_weights(
  load: Load,
  miscounted_rows: Set<Size>,
  high_rows: Set<Size>,
  limits: Limits,
) -> List<Int> {
  weights = corrected_weights(load, miscounted_rows, limits)
  if load.deposits.all(deposit => high_rows.has(deposit.row))
      and load.emptying?.hauled is some(hauled)
      and weights.sum() > hauled {
    return share(hauled, weights)
  }

  weights
}

// Returns the weight of each of the load's deposits, less what was miscounted or has gone.
fn corrected_weights(load: Load, miscounted_rows: Set<Size>, limits: Limits) -> List<Int> {
  List.filled_by(load.deposits.size, at => {
    deposit = load.deposits[at]
    if miscounted_rows.has(deposit.row) { return 0 }
    gone.what_stayed(load, at, miscounted_rows, limits) else deposit.recorded()
  })
}

type WholeGrams = Decimal(0)

// Shares out the hauler's weight in proportion to `weights`. Each share is rounded down, and the
// spare grams go to the largest remainders, or to the earlier of two that tie.
fn share(hauled: HauledGrams, weights: [Int]) -> List<Int> {
  shares = WholeGrams.units(hauled).split_by_weights(weights)
    else panic("no weight is negative, and they total more than the hauler's")
  shares.map(grams => grams.units)
}
