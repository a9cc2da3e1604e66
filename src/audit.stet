// Runs every check on every bin.

import ./bias
import ./bins { Bin, Load }
import ./coverage { Coverage }
import ./creep
import ./evidence
import ./findings { Finding, rows_in }
import ./gone
import ./heavy
import ./limits { Limits }
import ./records { Deposit, Emptying }
import ./repeats
import ./review { Charge }
import ./stuck
import ./weighings

// A bin is suspect if it has any findings, and those that a heavy deposit holds back don't count.
// Both are in order of time. `gone` has the deposits whose weight had gone by the next one.
pub data BinAudit {
  name: Text,
  loads: List<Load>,
  findings: List<Finding>,
  held_back: List<Finding>,
  gone: List<Deposit>,
  coverage: Coverage,
}

pub data Audit { bins: List<BinAudit>, charges: List<Charge> }

pub fn run(deposits: [Deposit], emptyings: [Emptying], limits: Limits) -> Audit {
  // Each bin is audited once, and its findings are borne out by its own records.
  claim result.bins.all_distinct(audit => audit.name)
  claim every deposit in deposits {
    any audit in result.bins { audit.name == deposit.bin }
  }

  claim every audit in result.bins {
    any bin: Bin {
      bins.is_sorted_from(bin, deposits, emptyings) and is_fair(audit, bin, limits)
    }
  }

  // The loads hold each deposit just once, so that's how often it's billed.
  claim is_permutation(
    result.bins.flat_map(audit => audit.loads.flat_map(load => load.deposits)),
    deposits,
  )

  // Every bin's findings reach the list, and no deposit is on it twice.
  claim result.lists_every_fault(limits)

  // Each deposit that's heavy or fell, or whose weight has gone, is on it too.
  claim every deposit in deposits {
    (if deposit.grams() >= limits.heavy_grams { review.lists(result.charges, deposit, :heavy) })
      and (if deposit.grams() <= -20 { review.lists(result.charges, deposit, :fell) })
  }

  claim every audit in result.bins {
    every deposit in audit.gone { review.lists(result.charges, deposit, :gone) }
  }

  // Nothing else is.
  claim every charge in result.charges { deposits.has(charge.deposit) and charge.reasons.size > 0 }

  claim every charge in result.charges {
    every reason in charge.reasons {
      review.is_odd(deposits, charge.deposit.row, reason, limits) or any audit in result.bins {
        review.is_in_finding(audit.findings, charge.deposit.row, reason)
          or review.is_gone(audit.gone, charge.deposit.row, reason)
      }
    }
  }

  audits = audit_bins(deposits, emptyings, limits)
  charges = charges_for(audits, deposits, limits)
  Audit { bins: audits, charges }
}

fn charges_for(audits: [BinAudit], deposits: [Deposit], limits: Limits) -> List<Charge> {
  proved require every audit in audits {
    (every one in audit.gone { deposits.has(one) }) and every finding in audit.findings {
      every one in finding.deposits { deposits.has(one) }
    }
  }

  claim every audit in audits {
    every finding in audit.findings {
      every one in finding.deposits { review.lists(result, one, finding.reason()) }
    }
  }

  claim every audit in audits {
    every one in audit.gone { review.lists(result, one, :gone) }
  }

  claim every charge in result { deposits.has(charge.deposit) and charge.reasons.size > 0 }
  claim every charge in result {
    every reason in charge.reasons {
      review.is_odd(deposits, charge.deposit.row, reason, limits) or any audit in audits {
        review.is_in_finding(audit.findings, charge.deposit.row, reason)
          or review.is_gone(audit.gone, charge.deposit.row, reason)
      }
    }
  }

  found = audits.flat_map(bin => bin.findings)
  all_gone = audits.flat_map(bin => bin.gone)
  review.charges_to_review(deposits, found, all_gone, limits)
}

fn audit_bins(deposits: [Deposit], emptyings: [Emptying], limits: Limits) -> List<BinAudit> {
  claim result.all_distinct(audit => audit.name)
  claim every deposit in deposits {
    any audit in result { audit.name == deposit.bin }
  }

  claim every audit in result {
    any bin: Bin {
      bins.is_sorted_from(bin, deposits, emptyings) and is_fair(audit, bin, limits)
    }
  }

  claim is_permutation(
    result.flat_map(audit => audit.loads.flat_map(load => load.deposits)),
    deposits,
  )

  gathered = bins.gather(deposits, emptyings)

  // Each bin's loads are moved into its audit, where a `map` would copy them.
  var audits = List<BinAudit>()
  for bin in take gathered { audits.push(audit_bin(bin, limits)) }

  proof loads_hold_named_bins(audits, deposits)
  audits
}

fn audit_bin(take bin: Bin, limits: Limits) -> BinAudit {
  claim is_fair(result, bin, limits)

  frozen = stuck.find(bin, limits)
  stuck_rows = rows_in(frozen)
  repeated = repeats.find(bin, stuck_rows, limits)

  // A deposit is miscounted if it's stuck or repeated. The other checks don't trust its readings.
  miscounted_rows = stuck_rows.union(rows_in(repeated))
  aftermath = heavy.follow(bin, limits)
  creeping = creep.find(bin, aftermath, miscounted_rows, limits)
  weighed = weighings.weigh(bin, aftermath, miscounted_rows, stuck_rows, limits)
  biased = bias.find(bin, weighed, limits)
  spec biases = biased.reported
  spec held_biases = biased.held_back
  spec miscounted = frozen + repeated
  found =
    (frozen + repeated + creeping.reported + biased.reported).sorted_by(finding => finding.start())
  held_back = (creeping.held_back + biased.held_back).sorted_by(finding => finding.start())

  prove every finding in miscounted { found.has(finding) }
  prove evidence.are_miscounted_rows(miscounted_rows, found)
  prove evidence.are_true_weighings(weighed, bin, found, limits)
  prove evidence.misses_no_bias(biases, bin, found, limits)
  prove evidence.hides_no_bias(biases, held_biases, bin, found, limits)
  prove every finding in biases { found.has(finding) }
  prove every finding in held_biases { held_back.has(finding) }
  BinAudit {
    name: bin.name,
    findings: found,
    held_back,
    gone: gone.find(bin, miscounted_rows, limits),
    coverage: coverage.measure(bin, weighed, limits),
    loads: bin.loads,
  }
}

// What billing relies on: a deposit that a finding holds, or whose weight has gone, is on the
// review list, and just once. Nothing is on it without a reason.
pub spec fn Audit.lists_every_fault(self, limits: Limits) -> Bool {
  @charges.all_distinct(charge => charge.deposit.row)
    and (every charge in @charges { charge.reasons.size > 0 })
    and every audit in @bins {
      (every finding in audit.findings {
        every deposit in finding.deposits { review.lists(@charges, deposit, finding.reason()) }
      })
        and every load in audit.loads {
          every at, deposit in load.deposits {
            if evidence.has_gone(load, at, audit.findings, limits) {
              review.lists(@charges, deposit, :gone)
            }
          }
        }
    }
}

spec fn is_fair(audit: BinAudit, bin: Bin, limits: Limits) -> Bool {
  audit.name == bin.name
    and audit.loads == bin.loads
    and evidence.misses_no_bias(audit.findings, bin, audit.findings, limits)
    and evidence.hides_no_bias(audit.findings, audit.held_back, bin, audit.findings, limits)
    and (every finding in audit.held_back {
      creep.has_moved_enough(finding, limits)
        or evidence.has_true_figures(finding, bin, audit.findings, limits)
    })
    and bin.holds_all(audit.gone)
    and evidence.are_just_gone(audit.gone, bin, audit.findings, limits)
    and every finding in audit.findings {
      bin.holds_all(finding.deposits) and is_justified(finding, bin, audit.findings, limits)
    }
}

spec fn is_justified(finding: Finding, bin: Bin, found: [Finding], limits: Limits) -> Bool {
  match finding.fault {
    :repeated => repeats.holds_repeats(finding, bin, limits)
    :stuck =>
      bin.holds_in_a_row(finding.deposits) and stuck.is_stuck_period(finding.deposits, limits)
    :creep(_, _) => creep.has_moved_enough(finding, limits)
    :bias(_) => evidence.is_true_bias(finding, bin, found, limits)
  }
}

proof fn loads_hold_named_bins(audits: [BinAudit], deposits: [Deposit]) {
  require audits.all_distinct(audit => audit.name)
  require every audit in audits {
    is_permutation(
      audit.loads.flat_map(load => load.deposits),
      deposits.filter(one => one.bin == audit.name),
    )
  }

  claim is_permutation(
    audits.flat_map(audit => audit.loads.flat_map(load => load.deposits)),
    deposits.filter(one => audits.any(audit => audit.name == one.bin)),
  )

  if audits.size > 0 { loads_hold_named_bins(audits[..audits.size - 1], deposits) }
}
