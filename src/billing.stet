// Works out the grams that each deposit is billed, with the reported faults taken off.

import ./audit { Audit, BinAudit }
import ./bins { Load }
import ./findings { Reason, rows_in }
import ./gone
import ./limits { Limits }
import ./records { Deposit }

// `reasons` are the review list's, so there are none if the deposit isn't on it.
pub data Item { deposit: Deposit, billed: Int, reasons: List<Reason> }

// Returns an item for each deposit, by bin and then by time. `limits` are those of the audit.
pub fn itemize(audit: Audit, limits: Limits) -> List<Item> {
  listed = Map.of(audit.charges, charge => (charge.deposit.row, charge.reasons))
  audit.bins.flat_map(bin => itemize_bin(bin, listed, limits))
}

fn itemize_bin(bin: BinAudit, listed: Map<Size, List<Reason>>, limits: Limits) -> List<Item> {
  miscounted_rows = rows_in(bin.findings.filter(finding => finding.fault is :repeated | :stuck))
  bin.loads.flat_map(load => {
    billed = corrected_weights(load, miscounted_rows, limits)
    List.filled_by(load.deposits.size, at => {
      deposit = load.deposits[at]
      Item { deposit, billed: billed[at], reasons: listed.get(deposit.row) else [] }
    })
  })
}

// Returns the weight of each of the load's deposits, less what was miscounted or has gone.
fn corrected_weights(load: Load, miscounted_rows: Set<Size>, limits: Limits) -> List<Int> {
  List.filled_by(load.deposits.size, at => {
    deposit = load.deposits[at]
    if miscounted_rows.has(deposit.row) { return 0 }
    gone.what_stayed(load, at, miscounted_rows, limits) else deposit.recorded()
  })
}
