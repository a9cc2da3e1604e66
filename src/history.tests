// Writes out a bin's history for a test. The first deposit is row 1.
import ./audit { Audit }
import ./bins { Bin }
import ./findings { Fault, Finding }
import ./limits { Limits }
import ./records { Deposit, Emptying, HauledGrams, Reading }

// Each step comes ten minutes after the one before it, unless a `wait` says otherwise.
pub type Step = tap(Text, Reading, Reading) | haul(HauledGrams?) | wait(Duration)

pub data History { deposits: List<Deposit> = [], emptyings: List<Emptying> = [] }

pub fn history(steps: [Step]) -> History {
  var result = History {}, time = Moment.epoch(), gap = 10m
  for step in steps {
    match step {
      :wait(duration) => {
        gap = duration
        continue
      }
      :tap(card, before, after) => {
        row = result.deposits.size + 1
        result.deposits.push(Deposit { row, bin: "A", time: time + gap, card, before, after })
      }
      :haul(hauled) => {
        row = result.emptyings.size + 1
        result.emptyings.push(Emptying { row, bin: "A", time: time + gap, hauled })
      }
    }

    time = time + gap
    gap = 10m
  }

  result
}

pub fn History.audit(self, limits: Limits = Limits {}) -> Audit {
  audit.run(@deposits, @emptyings, limits)
}

// What's reported of the one bin.
pub fn History.findings(self) -> List<Finding> { @audit().bins[0].findings }

pub fn audit_of(steps: [Step]) -> Audit { history(steps).audit() }

pub fn bin_of(steps: [Step]) -> Bin {
  both = history(steps)
  bins.gather(both.deposits, both.emptyings).first() else Bin { name: "A", loads: [] }
}

// The rows that each finding puts in doubt.
pub fn rows(found: [Finding]) -> List<List<Size>> {
  found.map(finding => finding.deposits.map(deposit => deposit.row))
}

pub fn faults(found: [Finding]) -> List<Fault> { found.map(finding => finding.fault) }
