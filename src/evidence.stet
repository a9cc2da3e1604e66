// What the files' own figures say about a load. Only claims use these, and they're kept apart from
// the code that they judge.

import ./billing { Item }
import ./bins { Bin, Load }
import ./findings { Finding }
import ./heavy { Aftermath }
import ./limits { Limits }
import ./records { Deposit, Reading }
import ./weighings { Direction, Weighing, is_beyond_tolerance }

// Whether a bin's findings call this row a repeat or stuck.
pub spec fn is_miscounted(found: [Finding], row: Size) -> Bool {
  any finding in found {
    (finding.fault == :repeated or finding.fault == :stuck)
      and any deposit in finding.deposits { deposit.row == row }
  }
}

pub spec fn are_miscounted_rows(rows: Set<Size>, found: [Finding]) -> Bool {
  every row: Size { rows.has(row) == is_miscounted(found, row) }
}

pub spec fn charged(load: Load, found: [Finding]) -> Int {
  load.deposits.sum(one => if is_miscounted(found, one.row) {
    0
  } else {
    max(one.after - one.before, 0)
  })
}

pub spec fn is_weighed(load: Load) -> Bool {
  load.emptying is some(emptying) and emptying.hauled is not none
}

pub spec fn hauled(load: Load) -> Int { load.emptying?.hauled else 0 }

pub spec fn is_off(load: Load, direction: Direction, found: [Finding], limits: Limits) -> Bool {
  excess = charged(load, found) - hauled(load)
  is_weighed(load)
    and is_beyond_tolerance(if direction == :high { excess } else { -excess }, hauled(load), limits)
}

// Whether less was recorded than was hauled, even with the miscounted deposits.
pub spec fn is_light_as_recorded(load: Load, limits: Limits) -> Bool {
  recorded = load.deposits.sum(one => max(one.after - one.before, 0))
  is_beyond_tolerance(hauled(load) - recorded, hauled(load), limits)
}

pub spec fn holds_heavy(load: Load, limits: Limits) -> Bool {
  any one in load.deposits { one.after - one.before >= limits.heavy_grams }
}

// The loads have just the leftovers that the readings allow, and no remains that the hauler's
// weights or the next load's start rule out.
pub spec fn is_true_aftermath(aftermath: Aftermath, bin: Bin, limits: Limits) -> Bool {
  remains = aftermath.remains
  aftermath.leftovers.size == remains.size == bin.loads.size
    and (every at, has_leftover in aftermath.leftovers {
      has_leftover == begins_with_leftover(bin, at, limits)
    })
    and (every at in 0..remains.size - 1 {
      if remains[at] > remains[at + 1] { may_take_remains(bin, at, limits) }
    })
    and every at, grams in remains {
      if grams > 0 { follows_unconfirmed_heavy(bin, at, limits) }
    }
}

// Whether a load within three of `at` has a heavy deposit that may have left with it: the hauler
// didn't account for that load, or the readings don't show the emptying on this side of it.
pub spec fn may_have_stray(bin: Bin, at: Int, found: [Finding], limits: Limits) -> Bool {
  any near, load in bin.loads {
    near != at
      and at - 3 <= near <= at + 3
      and holds_heavy(load, limits)
      and (not is_weighed(load)
        or is_off(load, :high, found, limits)
        or not shows_emptying(bin, if near < at { near } else { near - 1 }))
  }
}

// Whether the load at `at`, or one of the three before it, may have begun with a heavy deposit in
// it.
pub spec fn may_have_leftover(bin: Bin, at: Int, limits: Limits) -> Bool {
  any near in at - 3..=at { begins_with_leftover(bin, near, limits) }
}

pub spec fn begins_with_leftover(bin: Bin, at: Int, limits: Limits) -> Bool {
  at < bin.loads.size and may_remain_before(bin, at, limits) and has_room_for_heavy(bin, at, limits)
}

// A load before `at` has a heavy deposit, and none of those in between shows that it had gone.
pub spec fn may_remain_before(bin: Bin, at: Int, limits: Limits) -> Bool {
  at <= bin.loads.size and any earlier in 0..at {
    holds_heavy(bin.loads[earlier], limits)
      and every between in earlier + 1..at { has_room_for_heavy(bin, between, limits) }
  }
}

// The load has no readings, or begins at least half a heavy weight above an earlier one.
spec fn has_room_for_heavy(bin: Bin, at: Int, limits: Limits) -> Bool {
  start = start_of(bin, at) else return true
  any earlier in 0..at {
    start_of(bin, earlier) is some(lower) and (start - lower) * 2 >= limits.heavy_grams
  }
}

// Part of an earlier heavy deposit may have been hauled with the load at `at`, since nothing shows
// that the next load begins as high as this one did.
pub spec fn may_take_remains(bin: Bin, at: Int, limits: Limits) -> Bool {
  follows_unconfirmed_heavy(bin, at, limits)
    and not (start_of(bin, at) is some(start)
      and start_of(bin, at + 1) is some(next)
      and next >= start)
}

pub spec fn follows_unconfirmed_heavy(bin: Bin, at: Int, limits: Limits) -> Bool {
  any earlier, load in bin.loads {
    earlier < at and holds_heavy(load, limits) and not is_confirmed(load, limits)
  }
}

// The hauler's weight is what the readings put in, give or take less than a residue or a creep.
pub spec fn is_confirmed(load: Load, limits: Limits) -> Bool {
  first = load.deposits.first() else return false
  missing = load.deposits[load.deposits.size - 1].after - first.before - hauled(load)
  is_weighed(load) and -500 < missing < 500 and -limits.creep_grams < missing < limits.creep_grams
}

pub spec fn start_of(bin: Bin, at: Int) -> Reading? { bin.loads.get(at)?.deposits.first()?.before }

// Whether the reading fell back after the load at `at`, to about where that load began.
pub spec fn shows_emptying(bin: Bin, at: Int) -> Bool {
  if not (0 <= at < bin.loads.size - 1) { return false }
  earlier = bin.loads[at].deposits
  later = bin.loads[at + 1].deposits
  earlier.size > 0
    and later.size > 0
    and earlier[earlier.size - 1].after - later[0].before > 500
    and -500 <= later[0].before - earlier[0].before <= 500
}

pub spec fn may_owe_to_heavy(
  bin: Bin,
  at: Int,
  direction: Direction,
  found: [Finding],
  limits: Limits,
) -> Bool {
  0 <= at < bin.loads.size
    and (holds_heavy(bin.loads[at], limits)
      or (direction == :low
        and (may_have_stray(bin, at, found, limits) or may_have_leftover(bin, at, limits))))
}

// A load that was compared has its own figures, and is flagged if a heavy deposit may explain them.
pub spec fn are_true_weighings(
  weighings: [Weighing],
  bin: Bin,
  found: [Finding],
  limits: Limits,
) -> Bool {
  weighings.size == bin.loads.size and every at, load in bin.loads {
    if weighings[at] is :compared(weights) {
      is_weighed(load)
        and weights.hauled == hauled(load)
        and weights.charged == charged(load, found)
        and (if is_off(load, :low, found, limits) { is_light_as_recorded(load, limits) })
        and (if holds_heavy(load, limits) { weights.may_hold_heavy })
        and (if is_off(load, :low, found, limits)
            and (may_have_stray(bin, at, found, limits) or may_have_leftover(bin, at, limits)) {
              weights.may_hold_heavy
            })
    }
  }
}

// The finding is a bias over just the loads in start..end, whose figures bear it out.
pub spec fn has_true_figures_over(
  finding: Finding,
  bin: Bin,
  start: Int,
  end: Int,
  found: [Finding],
  limits: Limits,
) -> Bool {
  :bias(bias) = finding.fault else return false
  if not (0 <= start <= end <= bin.loads.size) { return false }
  loads = bin.loads[start..end]
  bias.emptyings == end - start >= limits.run_length >= 3
    and finding.deposits == loads.flat_map(load => load.deposits)
    and bias.charged == loads.sum(load => charged(load, found))
    and bias.hauled == loads.sum(load => hauled(load))
    and (every at in start..end { is_off(bin.loads[at], bias.direction, found, limits) })
    and (if bias.direction == :low {
      every at in start..end { is_light_as_recorded(bin.loads[at], limits) }
    })
}

// It also stands without any one load that a heavy deposit may explain.
pub spec fn is_bias_over(
  finding: Finding,
  bin: Bin,
  start: Int,
  end: Int,
  found: [Finding],
  limits: Limits,
) -> Bool {
  :bias(bias) = finding.fault else return false
  has_true_figures_over(finding, bin, start, end, found, limits) and every at in start..end {
    if may_owe_to_heavy(bin, at, bias.direction, found, limits) {
      at - start >= limits.run_length or end - (at + 1) >= limits.run_length
    }
  }
}

pub spec fn is_true_bias(finding: Finding, bin: Bin, found: [Finding], limits: Limits) -> Bool {
  any start in 0..=bin.loads.size {
    any end in 0..=bin.loads.size { is_bias_over(finding, bin, start, end, found, limits) }
  }
}

pub spec fn has_true_figures(finding: Finding, bin: Bin, found: [Finding], limits: Limits) -> Bool {
  any start in 0..=bin.loads.size {
    any end in 0..=bin.loads.size {
      has_true_figures_over(finding, bin, start, end, found, limits)
    }
  }
}

// The load is off, and nothing but a heavy deposit would explain it.
pub spec fn is_comparably_off(
  bin: Bin,
  at: Int,
  direction: Direction,
  found: [Finding],
  limits: Limits,
) -> Bool {
  load = bin.loads.get(at) else return false
  load.deposits.size > 0
    and is_off(load, direction, found, limits)
    and never_falls(load, limits)
    and (direction == :high
      or (at > 0 and every one in load.deposits { not is_miscounted(found, one.row) }))
}

// The load is off, and nothing else would explain it.
pub spec fn is_plainly_off(
  bin: Bin,
  at: Int,
  direction: Direction,
  found: [Finding],
  limits: Limits,
) -> Bool {
  load = bin.loads.get(at) else return false
  load.deposits.size > 0
    and is_off(load, direction, found, limits)
    and not holds_heavy(load, limits)
    and never_falls(load, limits)
    and (direction == :high
      or (at > 0
        and not may_have_leftover(bin, at, limits)
        and not may_take_remains(bin, at, limits)
        and (every one in load.deposits { not is_miscounted(found, one.row) })
        and every near, other in bin.loads {
          if at - 3 <= near <= at + 3 { not holds_heavy(other, limits) }
        }))
}

// No reading is more than the tolerance below an earlier one.
pub spec fn never_falls(load: Load, limits: Limits) -> Bool {
  every at, one in load.deposits {
    one.before - one.after <= limits.tolerance_grams and every earlier in load.deposits[..at] {
      earlier.after - one.before <= limits.tolerance_grams
    }
  }
}

pub spec fn compares_plain_loads(
  weighings: [Weighing],
  bin: Bin,
  found: [Finding],
  limits: Limits,
) -> Bool {
  every at, weighing in weighings {
    every direction: Direction {
      if is_plainly_off(bin, at, direction, found, limits) {
        weighing is :compared(weights) and not weights.may_hold_heavy and not weights.took_remains
      }
    }
  }
}

pub spec fn compares_off_loads(
  weighings: [Weighing],
  bin: Bin,
  found: [Finding],
  limits: Limits,
) -> Bool {
  every at, weighing in weighings {
    every direction: Direction {
      if is_comparably_off(bin, at, direction, found, limits) { weighing is :compared(_) }
    }
  }
}

// Wherever enough loads in a row are off, whatever heavy deposits they have, a bias in `reported`
// or in `held_back` holds all of their deposits.
pub spec fn hides_no_bias(
  reported: [Finding],
  held_back: [Finding],
  bin: Bin,
  found: [Finding],
  limits: Limits,
) -> Bool {
  every first in 0..=bin.loads.size - limits.run_length {
    every direction: Direction {
      if every at in first..first + limits.run_length {
        is_comparably_off(bin, at, direction, found, limits)
      } {
        shows(reported, bin, first, first + limits.run_length, direction)
          or shows(held_back, bin, first, first + limits.run_length, direction)
      }
    }
  }
}

pub spec fn shows(shown: [Finding], bin: Bin, start: Int, end: Int, direction: Direction) -> Bool {
  any finding in shown { takes_in(finding, bin, start, end, direction) }
}

// Wherever enough loads in a row are plainly off, a bias in `reported` holds all of their deposits.
pub spec fn misses_no_bias(
  reported: [Finding],
  bin: Bin,
  found: [Finding],
  limits: Limits,
) -> Bool {
  every first in 0..=bin.loads.size - limits.run_length {
    every direction: Direction {
      if every at in first..first + limits.run_length {
        is_plainly_off(bin, at, direction, found, limits)
      } {
        any finding in reported {
          takes_in(finding, bin, first, first + limits.run_length, direction)
        }
      }
    }
  }
}

pub spec fn takes_in(
  finding: Finding,
  bin: Bin,
  start: Int,
  end: Int,
  direction: Direction,
) -> Bool {
  finding.fault is :bias(bias) and bias.direction == direction and every at, load in bin.loads {
    if start <= at < end {
      every one in load.deposits { finding.deposits.has(one) }
    }
  }
}

// The load's next deposit starts well below where the one at `at` ended, but not below its start.
pub spec fn has_gone(load: Load, at: Int, found: [Finding], limits: Limits) -> Bool {
  one = load.deposits.get(at) else return false
  next = load.deposits.get(at + 1) else return false
  one.after - next.before > limits.tolerance_grams
    and one.before - next.before < 20
    and not is_miscounted(found, one.row)
    and not is_miscounted(found, next.row)
}

// These are all of the bin's deposits whose weight has gone, and no others.
pub spec fn are_just_gone(gone: [Deposit], bin: Bin, found: [Finding], limits: Limits) -> Bool {
  (every load in bin.loads {
    every at, one in load.deposits {
      if has_gone(load, at, found, limits) { gone.has(one) }
    }
  })
    and every listed in gone {
      any load in bin.loads {
        any at, one in load.deposits { one == listed and has_gone(load, at, found, limits) }
      }
    }
}

// What the deposit at `at` is billed before any sharing.
pub spec fn corrected(
  load: Load,
  at: Int,
  found: [Finding],
  waived: Set<Int>,
  limits: Limits,
) -> Int {
  one = load.deposits.get(at) else return 0
  if waived.has(one.row) or is_miscounted(found, one.row) { return 0 }
  if has_gone(load, at, found, limits) { return max(load.deposits[at + 1].before - one.before, 0) }
  max(one.after - one.before, 0)
}

pub spec fn corrected_total(load: Load, found: [Finding], waived: Set<Int>, limits: Limits) -> Int {
  range_list(0, load.deposits.size).sum(at => corrected(load, at, found, waived, limits))
}

// Whether a bin's findings have this row in a scale that reads high.
pub spec fn reads_high(found: [Finding], row: Size) -> Bool {
  any finding in found {
    finding.fault is :bias(bias)
      and bias.direction == :high
      and any deposit in finding.deposits { deposit.row == row }
  }
}

pub spec fn are_high_rows(rows: Set<Size>, found: [Finding]) -> Bool {
  every row: Size { rows.has(row) == reads_high(found, row) }
}

pub spec fn is_shared(load: Load, found: [Finding], waived: Set<Int>, limits: Limits) -> Bool {
  (every one in load.deposits { reads_high(found, one.row) })
    and is_weighed(load)
    and corrected_total(load, found, waived, limits) > hauled(load)
}

// Whether `share` is less than a gram from the exact part of `whole` that `weight` is of `total`.
pub spec fn is_in_proportion(share: Int, whole: Int, weight: Int, total: Int) -> Bool {
  (share - 1) * total < whole * weight < (share + 1) * total
}

// `billed` has the grams for each of the load's deposits.
pub spec fn is_rightly_billed(
  load: Load,
  billed: [Int],
  found: [Finding],
  waived: Set<Int>,
  limits: Limits,
) -> Bool {
  total = corrected_total(load, found, waived, limits)
  billed.size == load.deposits.size
    and if is_shared(load, found, waived, limits) {
      billed.sum() == hauled(load) and every at, grams in billed {
        is_in_proportion(grams, hauled(load), corrected(load, at, found, waived, limits), total)
      }
    } else {
      every at, grams in billed { grams == corrected(load, at, found, waived, limits) }
    }
}

// The items have each of the load's deposits, rightly billed.
pub spec fn bills_load(
  items: [Item],
  load: Load,
  found: [Finding],
  waived: Set<Int>,
  limits: Limits,
) -> Bool {
  any billed: List<Int> {
    is_rightly_billed(load, billed, found, waived, limits) and has_items_for(items, load, billed)
  }
}

pub spec fn has_items_for(items: [Item], load: Load, billed: [Int]) -> Bool {
  every at, one in load.deposits {
    any item in items { item.deposit == one and item.billed == billed.get(at) }
  }
}
