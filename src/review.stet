// The list of charges that deserve review.

import ./findings { Finding, Reason }
import ./limits { Limits, has_fallen }
import ./records { Deposit }

pub data Charge { deposit: Deposit, reasons: List<Reason> }

// Lists the deposits that a finding puts in doubt, those that are odd in themselves and those whose
// weight has `gone`, by bin and then by time.
pub fn charges_to_review(
  deposits: [Deposit],
  findings: [Finding],
  gone: [Deposit],
  limits: Limits,
) -> List<Charge> {
  // No deposit is listed twice.
  claim every i in 0..result.size {
    every j in 0..i { result[i].deposit.row != result[j].deposit.row }
  }

  // None that's in doubt is left out, and it's listed with the reason.
  claim every finding in findings {
    every deposit in finding.deposits { lists(result, deposit, finding.reason()) }
  }

  claim every deposit in deposits {
    if deposit.after - deposit.before >= limits.heavy_grams { lists(result, deposit, :heavy) }
  }

  claim every deposit in deposits {
    if deposit.before - deposit.after >= 20 { lists(result, deposit, :fell) }
  }

  claim every deposit in gone { lists(result, deposit, :gone) }

  // Nothing else is listed, and no reason is made up or given twice.
  claim every charge in result { is_deserved(charge, deposits, findings, gone, limits) }

  var doubts = Doubts {}
  for at, finding in findings {
    invariant doubts.covers(findings[..at])
    invariant doubts.are_deserved(deposits, findings, gone, limits)

    for done, deposit in finding.deposits {
      invariant doubts.covers(findings[..at])
      invariant every added in finding.deposits[..done] { doubts.has(added.row, finding.reason()) }
      invariant doubts.are_deserved(deposits, findings, gone, limits)

      doubts.add(deposit, finding.reason())
    }
  }

  for at, deposit in deposits {
    invariant doubts.covers(findings)
    invariant every seen in deposits[..at] {
      if limits.is_heavy(seen) { doubts.has(seen.row, :heavy) }
    }

    invariant every seen in deposits[..at] {
      if has_fallen(seen) { doubts.has(seen.row, :fell) }
    }

    invariant doubts.are_deserved(deposits, findings, gone, limits)

    if limits.is_heavy(deposit) { doubts.add(deposit, :heavy) }
    if has_fallen(deposit) { doubts.add(deposit, :fell) }
  }

  for at, deposit in gone {
    invariant doubts.covers(findings)
    invariant every seen in gone[..at] { doubts.has(seen.row, :gone) }
    invariant doubts.are_deserved(deposits, findings, gone, limits)

    doubts.add(deposit, :gone)
  }

  doubts.charges()
}

// Returns the first of `rows` that isn't on the list.
pub fn first_unlisted(charges: [Charge], rows: [Int]) -> Int? {
  claim (result is none) == every row in rows { has_row(charges, row) }
  claim if result is some(row) { rows.has(row) and not has_row(charges, row) }

  if rows.is_empty() { return none }
  listed_rows = Set.of(charges.map(charge => Int(charge.deposit.row)))
  rows.first_where(row => not listed_rows.has(row))
}

pub spec fn has_row(charges: [Charge], row: Int) -> Bool {
  any charge in charges { charge.deposit.row == row }
}

pub spec fn lists(charges: [Charge], deposit: Deposit, reason: Reason) -> Bool {
  any charge in charges {
    charge.deposit.row == deposit.row and charge.reasons.has(reason)
  }
}

pub spec fn is_deserved(
  charge: Charge,
  deposits: [Deposit],
  findings: [Finding],
  gone: [Deposit],
  limits: Limits,
) -> Bool {
  (deposits.has(charge.deposit)
      or gone.has(charge.deposit)
      or any finding in findings { finding.deposits.has(charge.deposit) })
    and charge.reasons.size > 0
    and charge.reasons.all_distinct(reason => reason)
    and every reason in charge.reasons {
      is_odd(deposits, charge.deposit.row, reason, limits)
        or is_in_finding(findings, charge.deposit.row, reason)
        or is_gone(gone, charge.deposit.row, reason)
    }
}

pub spec fn is_odd(deposits: [Deposit], row: Size, reason: Reason, limits: Limits) -> Bool {
  any deposit in deposits {
    deposit.row == row
      and ((reason == :heavy and deposit.after - deposit.before >= limits.heavy_grams)
        or (reason == :fell and deposit.before - deposit.after >= 20))
  }
}

pub spec fn is_in_finding(findings: [Finding], row: Size, reason: Reason) -> Bool {
  any finding in findings {
    finding.reason() == reason and any deposit in finding.deposits { deposit.row == row }
  }
}

pub spec fn is_gone(gone: [Deposit], row: Size, reason: Reason) -> Bool {
  reason == :gone and any deposit in gone { deposit.row == row }
}

type Doubts { by_row: Map<Size, Charge> = Map() }
  claim every row, charge in @by_row { charge.deposit.row == row }

spec fn Doubts.has(self, row: Size, reason: Reason) -> Bool {
  @by_row.get(row) is some(charge) and charge.reasons.has(reason)
}

spec fn Doubts.covers(self, findings: [Finding]) -> Bool {
  every finding in findings {
    every deposit in finding.deposits { @has(deposit.row, finding.reason()) }
  }
}

spec fn Doubts.are_deserved(
  self,
  deposits: [Deposit],
  findings: [Finding],
  gone: [Deposit],
  limits: Limits,
) -> Bool {
  every _, charge in @by_row { is_deserved(charge, deposits, findings, gone, limits) }
}

fn Doubts.add(edit self, deposit: Deposit, reason: Reason) {
  claim @has(deposit.row, reason)
  claim every row: Size, other: Reason {
    if (old self).has(row, other) { @has(row, other) }
  }

  edit charge = @by_row.get_or_insert(deposit.row, Charge { deposit, reasons: [] })
  charge.reasons.push_unique(reason)
}

fn Doubts.charges(self) -> List<Charge> {
  claim every deposit: Deposit, reason: Reason {
    if @has(deposit.row, reason) { lists(result, deposit, reason) }
  }

  @by_row.values()
    .sorted_by(charge => (charge.deposit.bin[..], charge.deposit.time, charge.deposit.row))
}
