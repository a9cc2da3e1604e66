// Works out the grams that each deposit is billed, with the reported faults and the waivers taken
// off.

import ./audit { Audit, BinAudit }
import ./bins { Load }
import ./evidence
import ./findings { Finding, Reason, rows_in }
import ./gone
import ./limits { Limits }
import ./records { Deposit, HauledGrams }
import ./review

// `reasons` are the review list's, so there are none if the deposit isn't on it.
pub data Item { deposit: Deposit, billed: Int, reasons: List<Reason>, is_waived: Bool }

// Returns an item for each deposit, by bin and then by time. `limits` are those of the audit.
pub fn itemize(audit: Audit, waived_rows: Set<Int>, limits: Limits) -> List<Item> {
  proved require audit.lists_every_fault(limits)
  proved require every row in waived_rows { review.has_row(audit.charges, row) }

  // Each deposit of each load has one item, and is billed by the rules.
  claim result.map(item => item.deposit)
    == audit.bins.flat_map(bin => bin.loads.flat_map(load => load.deposits))
  claim every bin in audit.bins {
    every load in bin.loads {
      evidence.bills_load(result, load, bin.findings, waived_rows, limits)
    }
  }

  // Nobody pays for more than the scale recorded, and nobody is paid.
  claim every item in result {
    0 <= item.billed <= max(item.deposit.after - item.deposit.before, 0)
  }

  // Just the deposits that the manager named are waived. They cost nothing.
  claim every item in result { item.honors(waived_rows) }

  // An item has just the review list's reasons, and nothing is taken off without one.
  claim every item in result {
    every reason: Reason {
      item.reasons.has(reason) == review.lists(audit.charges, item.deposit, reason)
    }
  }

  claim every item in result {
    if item.reasons.is_empty() {
      item.billed == max(item.deposit.after - item.deposit.before, 0)
    }
  }

  listed = Map.of(audit.charges, charge => (charge.deposit.row, charge.reasons))
  audit.bins.flat_map(bin => itemize_bin(bin, waived_rows, listed, limits))
}

fn itemize_bin(
  bin: BinAudit,
  waived_rows: Set<Int>,
  listed: Map<Size, List<Reason>>,
  limits: Limits,
) -> List<Item> {
  claim result.map(item => item.deposit) == bin.loads.flat_map(load => load.deposits)
  claim every load in bin.loads {
    evidence.bills_load(result, load, bin.findings, waived_rows, limits)
  }

  claim every item in result { 0 <= item.billed <= item.deposit.recorded() }
  claim every item in result { item.reasons == (listed.get(item.deposit.row) else []) }
  claim every item in result { item.honors(waived_rows) }
  claim every item in result {
    item.billed == item.deposit.recorded()
      or waived_rows.has(item.deposit.row)
      or has_fault(bin, item.deposit, limits)
  }

  miscounted_rows = rows_in(bin.findings.filter(finding => finding.fault is :repeated | :stuck))
  high_rows = rows_in(bin.findings.filter(finding => finding.reason() == :reads_high))
  prove evidence.are_miscounted_rows(miscounted_rows, bin.findings)
  prove evidence.are_high_rows(high_rows, bin.findings)
  items = bin.loads.flat_map(
    load => itemize_load(load, miscounted_rows, high_rows, waived_rows, listed, limits)
  )

  prove every load in bin.loads {
    evidence.bills_load(items, load, bin.findings, waived_rows, limits)
  } by {
    spec own = itemize_load(load, miscounted_rows, high_rows, waived_rows, listed, limits)
    own_items_bill_load(items, own, load, bin.findings, waived_rows, limits)
  }

  items
}

fn itemize_load(
  load: Load,
  miscounted_rows: Set<Size>,
  high_rows: Set<Size>,
  waived_rows: Set<Int>,
  listed: Map<Size, List<Reason>>,
  limits: Limits,
) -> List<Item> {
  claim result.map(item => item.deposit) == load.deposits
  claim every item in result { 0 <= item.billed <= item.deposit.recorded() }
  claim every item in result { item.reasons == (listed.get(item.deposit.row) else []) }
  claim every item in result { item.honors(waived_rows) }
  claim every found: List<Finding> {
    if evidence.are_miscounted_rows(miscounted_rows, found)
        and evidence.are_high_rows(high_rows, found) {
      evidence.is_rightly_billed(load, result.map(item => item.billed), found, waived_rows, limits)
    }
  }

  billed = billed_weights(load, miscounted_rows, high_rows, waived_rows, limits)
  List.filled_by(load.deposits.size, at => {
    deposit = load.deposits[at]
    Item {
      deposit,
      billed: billed[at],
      reasons: listed.get(deposit.row) else [],
      is_waived: waived_rows.has(deposit.row),
    }
  })
}

// Returns the grams billed for each of the load's deposits. `high_rows` are those of a reported
// "reads high", which holds whole loads.
fn billed_weights(
  load: Load,
  miscounted_rows: Set<Size>,
  high_rows: Set<Size>,
  waived_rows: Set<Int>,
  limits: Limits,
) -> List<Int> {
  claim result.size == load.deposits.size
  claim every at, grams in result { 0 <= grams <= load.deposits[at].recorded() }
  claim every found: List<Finding> {
    if evidence.are_miscounted_rows(miscounted_rows, found)
        and evidence.are_high_rows(high_rows, found) {
      evidence.is_rightly_billed(load, result, found, waived_rows, limits)
    }
  }

  weights = corrected_weights(load, miscounted_rows, waived_rows, limits)
  if load.deposits.all(deposit => high_rows.has(deposit.row))
      and load.emptying?.hauled is some(hauled)
      and weights.sum() > hauled {
    return share(hauled, weights)
  }

  weights
}

// Returns the weight of each of the load's deposits, less what was miscounted, is waived or has
// gone.
fn corrected_weights(
  load: Load,
  miscounted_rows: Set<Size>,
  waived_rows: Set<Int>,
  limits: Limits,
) -> List<Int> {
  claim result.size == load.deposits.size
  claim every at, grams in result { 0 <= grams <= load.deposits[at].recorded() }
  claim every found: List<Finding> {
    if evidence.are_miscounted_rows(miscounted_rows, found) {
      every at, grams in result {
        grams == evidence.corrected(load, at, found, waived_rows, limits)
      }
    }
  }

  List.filled_by(load.deposits.size, at => {
    deposit = load.deposits[at]
    if miscounted_rows.has(deposit.row) or waived_rows.has(deposit.row) { return 0 }
    gone.what_stayed(load, at, miscounted_rows, limits) else deposit.recorded()
  })
}

type WholeGrams = Decimal(0)

// Shares out the hauler's weight in proportion to `weights`. Each share is rounded down, and the
// spare grams go to the largest remainders, or to the earlier of two that tie.
fn share(hauled: HauledGrams, weights: [Int]) -> List<Int> {
  claim result.size == weights.size and result.sum() == hauled
  claim every at, grams in result {
    evidence.is_in_proportion(grams, hauled, weights[at], weights.sum())
  }

  claim if weights.sum() > hauled {
    every at, grams in result { 0 <= grams <= weights[at] }
  }

  shares = WholeGrams.units(hauled).split_by_weights(weights)
    else panic("no weight is negative, and they total more than the hauler's")
  shares.map(grams => grams.units)
}

// The item is marked as waived just if its row is, and then it's billed nothing.
pub spec fn Item.honors(self, waived_rows: Set<Int>) -> Bool {
  @is_waived == waived_rows.has(@deposit.row) and if @is_waived { @billed == 0 }
}

// Whether one of the bin's findings holds the deposit's row, or its weight has gone.
spec fn has_fault(bin: BinAudit, deposit: Deposit, limits: Limits) -> Bool {
  (any finding in bin.findings {
    any one in finding.deposits { one.row == deposit.row }
  })
    or any load in bin.loads {
      any at, one in load.deposits {
        one == deposit and evidence.has_gone(load, at, bin.findings, limits)
      }
    }
}

// Names the grams that `bills_load` says exist: those of the load's `own` items.
proof fn own_items_bill_load(
  items: [Item],
  own: [Item],
  load: Load,
  found: [Finding],
  waived_rows: Set<Int>,
  limits: Limits,
) {
  require every item in own { items.has(item) }
  require own.map(item => item.deposit) == load.deposits
  require evidence.is_rightly_billed(load, own.map(item => item.billed), found, waived_rows, limits)

  claim evidence.bills_load(items, load, found, waived_rows, limits)
}
