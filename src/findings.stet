// What the checks find wrong with a scale, and the reasons that they give for reviewing a charge.

import ./records { Deposit, Reading }
import ./weighings { Direction }

pub type Fault = repeated | stuck | creep(from: Reading, to: Reading) | bias(Bias)

// The totals of consecutive emptyings that all disagree with the hauler in one direction.
pub data Bias { direction: Direction, emptyings: Int, charged: Int, hauled: Int }

// A fault of one bin in one period. It puts these deposits in doubt, which are in order of time.
pub data Finding { fault: Fault, deposits: List<Deposit> } where deposits.size > 0

// The faults in `held_back` meet every rule, except that they don't stand without a heavy deposit.
pub data Verdicts { reported: List<Finding>, held_back: List<Finding> }

pub table Reason | label: Str {
  repeated       | "repeated deposit"
  stuck          | "stuck reading"
  creep          | "creeping empty weight"
  reads_high     | "reads high"
  reads_low      | "reads low"
  heavy          | "unusually heavy"
  fell           | "reading fell"
  gone           | "weight gone"
}

pub fn Finding.reason(self) -> Reason {
  match @fault {
    :repeated => :repeated
    :stuck => :stuck
    :creep(_, _) => :creep
    :bias(bias) => if bias.direction == :high { :reads_high } else { :reads_low }
  }
}

pub fn Finding.start(self) -> Moment { @deposits[0].time }

pub fn Finding.end(self) -> Moment { @deposits[@deposits.size - 1].time }

pub fn rows_in(found: [Finding]) -> Set<Size> {
  claim every row: Size {
    result.has(row) == any finding in found {
      any deposit in finding.deposits { deposit.row == row }
    }
  }

  Set.of(found.flat_map(finding => finding.deposits.map(deposit => deposit.row)))
}
