// What the files' own figures say. Only claims use these, and they're kept apart from the code that
// they judge. This file has the terms for one load, and each part has those for one subject.

part evidence/heavy, evidence/bias, evidence/gone, evidence/billing

import ./billing { Item }
import ./bins { Bin, Load }
import ./findings { Finding }
import ./heavy { Aftermath }
import ./limits { Limits }
import ./records { Deposit, Reading }
import ./weighings { Direction, Weighing, is_beyond_tolerance }

// Whether a bin's findings call this row a repeat or stuck.
pub spec fn is_miscounted(found: [Finding], row: Size) -> Bool {
  any finding in found {
    (finding.fault == :repeated or finding.fault == :stuck)
      and any deposit in finding.deposits { deposit.row == row }
  }
}

pub spec fn are_miscounted_rows(rows: Set<Size>, found: [Finding]) -> Bool {
  every row: Size { rows.has(row) == is_miscounted(found, row) }
}

pub spec fn charged(load: Load, found: [Finding]) -> Int {
  load.deposits.sum(one => if is_miscounted(found, one.row) {
    0
  } else {
    max(one.after - one.before, 0)
  })
}

pub spec fn is_weighed(load: Load) -> Bool {
  load.emptying is some(emptying) and emptying.hauled is not none
}

pub spec fn hauled(load: Load) -> Int { load.emptying?.hauled else 0 }

pub spec fn is_off(load: Load, direction: Direction, found: [Finding], limits: Limits) -> Bool {
  excess = charged(load, found) - hauled(load)
  is_weighed(load)
    and is_beyond_tolerance(if direction == :high { excess } else { -excess }, hauled(load), limits)
}

// Whether less was recorded than was hauled, even with the miscounted deposits.
pub spec fn is_light_as_recorded(load: Load, limits: Limits) -> Bool {
  recorded = load.deposits.sum(one => max(one.after - one.before, 0))
  is_beyond_tolerance(hauled(load) - recorded, hauled(load), limits)
}

// No reading is more than the tolerance below an earlier one.
pub spec fn never_falls(load: Load, limits: Limits) -> Bool {
  every at, one in load.deposits {
    one.before - one.after <= limits.tolerance_grams and every earlier in load.deposits[..at] {
      earlier.after - one.before <= limits.tolerance_grams
    }
  }
}
