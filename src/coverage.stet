// How much of a bin could be compared with the hauler, so that silence isn't taken for health.

import ./bins { Bin }
import ./limits { Limits }
import ./weighings { Gap, Weighing }

// The loads that weren't compared for one reason.
pub data Skipped { gap: Gap, loads: Int, deposits: Int }

// `could_show_bias` says whether enough loads in a row were compared.
pub data Coverage { skipped: List<Skipped>, could_show_bias: Bool }

// `weighings` has an item for each of the bin's loads.
pub fn measure(bin: Bin, weighings: [Weighing], limits: Limits) -> Coverage {
  require weighings.size == bin.loads.size

  // Every deposit that wasn't compared is owned up to.
  claim result.skipped.sum(skipped => skipped.deposits)
    == uncompared(bin, weighings, bin.loads.size)
  claim if result.could_show_bias {
    any end in 0..=weighings.size { are_compared(weighings, end - limits.run_length, end) }
  }

  var by_gap = Map<Gap, Skipped>(), in_a_row = 0, could_show_bias = false
  for at, load in bin.loads {
    invariant by_gap.values().sum(skipped => skipped.deposits) == uncompared(bin, weighings, at)
    invariant in_a_row >= 0 and are_compared(weighings, at - in_a_row, at)

    match weighings[at] {
      :compared(_) => {
        in_a_row += 1

        if in_a_row >= limits.run_length { could_show_bias = true }
      }
      :skipped(gap) => {
        in_a_row = 0

        // Records that begin or end with an emptying leave nothing out.
        if load.deposits.is_empty() and (at == 0 or at == bin.loads.size - 1) { continue }
        edit skipped = by_gap.get_or_insert(gap, Skipped { gap, loads: 0, deposits: 0 })
        skipped.loads += 1
        skipped.deposits += load.deposits.size
      }
    }
  }

  Coverage { skipped: by_gap.values(), could_show_bias }
}

// Counts the deposits that weren't compared, in the loads before `end`.
spec fn uncompared(bin: Bin, weighings: [Weighing], end: Int) -> Int {
  range_list(0, end).sum(at => {
    if weighings.get(at) is some(:skipped(_)) and bin.loads.get(at) is some(load) {
      load.deposits.size
    } else {
      0
    }
  })
}

spec fn are_compared(weighings: [Weighing], start: Int, end: Int) -> Bool {
  0 <= start and end <= weighings.size and every at in start..end { weighings[at] is :compared(_) }
}
