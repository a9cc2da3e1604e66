// Runs every check on every bin.

import ./bias
import ./bins { Bin }
import ./coverage { Coverage }
import ./creep
import ./findings { Finding, rows_in }
import ./limits { Limits }
import ./records { Deposit, Emptying }
import ./repeats
import ./review { Charge }
import ./stuck
import ./weighings

// A bin is suspect if it has any findings, which are in order of time.
pub data BinAudit { name: Text, deposit_count: Int, findings: List<Finding>, coverage: Coverage }

pub data Audit { bins: List<BinAudit>, charges: List<Charge> }

pub fn run(deposits: [Deposit], emptyings: [Emptying], limits: Limits) -> Audit {
  audits = bins.gather(deposits, emptyings).map(bin => audit_bin(bin, limits))
  found = audits.flat_map(bin => bin.findings)
  Audit { bins: audits, charges: review.charges_to_review(deposits, found, limits) }
}

fn audit_bin(bin: Bin, limits: Limits) -> BinAudit {
  frozen = stuck.find(bin, limits)
  stuck_rows = rows_in(frozen)
  repeated = repeats.find(bin, stuck_rows, limits)
  repeated_rows = rows_in(repeated)
  creeping = creep.find(bin, stuck_rows.union(repeated_rows), limits)
  weighed = weighings.weigh(bin, repeated_rows, stuck_rows, limits)
  found = frozen + repeated + creeping + bias.find(bin, weighed, limits)
  BinAudit {
    name: bin.name,
    deposit_count: bin.deposit_count(),
    findings: found.sorted_by(finding => finding.start()),
    coverage: coverage.measure(bin, weighed, limits),
  }
}
