// When a bias may be reported, and when one has to be.
part of evidence

// A load that was compared has its own figures, and is flagged if a heavy deposit may explain them.
pub spec fn are_true_weighings(
  weighings: [Weighing],
  bin: Bin,
  found: [Finding],
  limits: Limits,
) -> Bool {
  weighings.size == bin.loads.size and every at, load in bin.loads {
    if weighings[at] is :compared(weights) {
      is_weighed(load)
        and weights.hauled == hauled(load)
        and weights.charged == charged(load, found)
        and (if is_off(load, :low, found, limits) { is_light_as_recorded(load, limits) })
        and (if holds_heavy(load, limits) { weights.may_hold_heavy })
        and (if is_off(load, :low, found, limits)
            and (may_have_stray(bin, at, found, limits) or may_have_leftover(bin, at, limits)) {
              weights.may_hold_heavy
            })
    }
  }
}

// The finding is a bias that may be reported.
pub spec fn is_true_bias(finding: Finding, bin: Bin, found: [Finding], limits: Limits) -> Bool {
  any start in 0..=bin.loads.size {
    any end in 0..=bin.loads.size { is_bias_over(finding, bin, start, end, found, limits) }
  }
}

// The finding has true figures over start..end, and stands without any one load that a heavy
// deposit may explain.
pub spec fn is_bias_over(
  finding: Finding,
  bin: Bin,
  start: Int,
  end: Int,
  found: [Finding],
  limits: Limits,
) -> Bool {
  :bias(bias) = finding.fault else return false
  has_true_figures_over(finding, bin, start, end, found, limits) and every at in start..end {
    if may_owe_to_heavy(bin, at, bias.direction, found, limits) {
      at - start >= limits.run_length or end - (at + 1) >= limits.run_length
    }
  }
}

pub spec fn may_owe_to_heavy(
  bin: Bin,
  at: Int,
  direction: Direction,
  found: [Finding],
  limits: Limits,
) -> Bool {
  0 <= at < bin.loads.size
    and (holds_heavy(bin.loads[at], limits)
      or (direction == :low
        and (may_have_stray(bin, at, found, limits) or may_have_leftover(bin, at, limits))))
}

// The finding is a bias that may at least be shown as held back.
pub spec fn has_true_figures(finding: Finding, bin: Bin, found: [Finding], limits: Limits) -> Bool {
  any start in 0..=bin.loads.size {
    any end in 0..=bin.loads.size {
      has_true_figures_over(finding, bin, start, end, found, limits)
    }
  }
}

// The finding is a bias over just the loads in start..end, whose figures bear it out.
pub spec fn has_true_figures_over(
  finding: Finding,
  bin: Bin,
  start: Int,
  end: Int,
  found: [Finding],
  limits: Limits,
) -> Bool {
  :bias(bias) = finding.fault else return false
  if not (0 <= start <= end <= bin.loads.size) { return false }
  loads = bin.loads[start..end]
  bias.emptyings == end - start >= limits.run_length >= 3
    and finding.deposits == loads.flat_map(load => load.deposits)
    and bias.charged == loads.sum(load => charged(load, found))
    and bias.hauled == loads.sum(load => hauled(load))
    and (every at in start..end { is_off(bin.loads[at], bias.direction, found, limits) })
    and (if bias.direction == :low {
      every at in start..end { is_light_as_recorded(bin.loads[at], limits) }
    })
}

// The load is off, and nothing but a heavy deposit would explain it.
pub spec fn is_comparably_off(
  bin: Bin,
  at: Int,
  direction: Direction,
  found: [Finding],
  limits: Limits,
) -> Bool {
  load = bin.loads.get(at) else return false
  load.deposits.size > 0
    and is_off(load, direction, found, limits)
    and never_falls(load, limits)
    and (direction == :high
      or (at > 0 and every one in load.deposits { not is_miscounted(found, one.row) }))
}

// The load is off, and not even a heavy deposit would explain it.
pub spec fn is_plainly_off(
  bin: Bin,
  at: Int,
  direction: Direction,
  found: [Finding],
  limits: Limits,
) -> Bool {
  load = bin.loads.get(at) else return false
  is_comparably_off(bin, at, direction, found, limits)
    and not holds_heavy(load, limits)
    and (direction == :high
      or (not may_have_leftover(bin, at, limits)
        and not may_take_remains(bin, at, limits)
        and every near, other in bin.loads {
          if at - 3 <= near <= at + 3 { not holds_heavy(other, limits) }
        }))
}

// Each load that's comparably off was compared.
pub spec fn compares_off_loads(
  weighings: [Weighing],
  bin: Bin,
  found: [Finding],
  limits: Limits,
) -> Bool {
  every at, weighing in weighings {
    every direction: Direction {
      if is_comparably_off(bin, at, direction, found, limits) { weighing is :compared(_) }
    }
  }
}

// Each load that's plainly off was compared, and isn't put down to a heavy deposit.
pub spec fn compares_plain_loads(
  weighings: [Weighing],
  bin: Bin,
  found: [Finding],
  limits: Limits,
) -> Bool {
  every at, weighing in weighings {
    every direction: Direction {
      if is_plainly_off(bin, at, direction, found, limits) {
        weighing is :compared(weights) and not weights.may_hold_heavy and not weights.took_remains
      }
    }
  }
}

// Wherever enough loads in a row are off, whatever heavy deposits they have, a bias in `reported`
// or in `held_back` holds all of their deposits.
pub spec fn hides_no_bias(
  reported: [Finding],
  held_back: [Finding],
  bin: Bin,
  found: [Finding],
  limits: Limits,
) -> Bool {
  every first in 0..=bin.loads.size - limits.run_length {
    every direction: Direction {
      if every at in first..first + limits.run_length {
        is_comparably_off(bin, at, direction, found, limits)
      } {
        shows(reported, bin, first, first + limits.run_length, direction)
          or shows(held_back, bin, first, first + limits.run_length, direction)
      }
    }
  }
}

// Wherever enough loads in a row are plainly off, a bias in `reported` holds all of their deposits.
pub spec fn misses_no_bias(
  reported: [Finding],
  bin: Bin,
  found: [Finding],
  limits: Limits,
) -> Bool {
  every first in 0..=bin.loads.size - limits.run_length {
    every direction: Direction {
      if every at in first..first + limits.run_length {
        is_plainly_off(bin, at, direction, found, limits)
      } {
        shows(reported, bin, first, first + limits.run_length, direction)
      }
    }
  }
}

// One of the findings is a bias that holds all of the deposits of the loads in start..end.
pub spec fn shows(shown: [Finding], bin: Bin, start: Int, end: Int, direction: Direction) -> Bool {
  any finding in shown { takes_in(finding, bin, start, end, direction) }
}

pub spec fn takes_in(
  finding: Finding,
  bin: Bin,
  start: Int,
  end: Int,
  direction: Direction,
) -> Bool {
  finding.fault is :bias(bias) and bias.direction == direction and every at, load in bin.loads {
    if start <= at < end {
      every one in load.deposits { finding.deposits.has(one) }
    }
  }
}
