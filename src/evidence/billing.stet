// What each deposit is billed.
part of evidence

// What the deposit at `at` is billed before any sharing.
pub spec fn corrected(
  load: Load,
  at: Int,
  found: [Finding],
  waived: Set<Int>,
  limits: Limits,
) -> Int {
  one = load.deposits.get(at) else return 0
  if waived.has(one.row) or is_miscounted(found, one.row) { return 0 }
  if has_gone(load, at, found, limits) { return max(load.deposits[at + 1].before - one.before, 0) }
  max(one.after - one.before, 0)
}

pub spec fn corrected_total(load: Load, found: [Finding], waived: Set<Int>, limits: Limits) -> Int {
  range_list(0, load.deposits.size).sum(at => corrected(load, at, found, waived, limits))
}

// Whether a bin's findings have this row in a scale that reads high.
pub spec fn reads_high(found: [Finding], row: Size) -> Bool {
  any finding in found {
    finding.fault is :bias(bias)
      and bias.direction == :high
      and any deposit in finding.deposits { deposit.row == row }
  }
}

pub spec fn are_high_rows(rows: Set<Size>, found: [Finding]) -> Bool {
  every row: Size { rows.has(row) == reads_high(found, row) }
}

pub spec fn is_shared(load: Load, found: [Finding], waived: Set<Int>, limits: Limits) -> Bool {
  (every one in load.deposits { reads_high(found, one.row) })
    and is_weighed(load)
    and corrected_total(load, found, waived, limits) > hauled(load)
}

// Whether `share` is less than a gram from the exact part of `whole` that `weight` is of `total`.
pub spec fn is_in_proportion(share: Int, whole: Int, weight: Int, total: Int) -> Bool {
  (share - 1) * total < whole * weight < (share + 1) * total
}

// `billed` has the grams for each of the load's deposits.
pub spec fn is_rightly_billed(
  load: Load,
  billed: [Int],
  found: [Finding],
  waived: Set<Int>,
  limits: Limits,
) -> Bool {
  total = corrected_total(load, found, waived, limits)
  billed.size == load.deposits.size
    and if is_shared(load, found, waived, limits) {
      billed.sum() == hauled(load) and every at, grams in billed {
        is_in_proportion(grams, hauled(load), corrected(load, at, found, waived, limits), total)
      }
    } else {
      every at, grams in billed { grams == corrected(load, at, found, waived, limits) }
    }
}

// The items have each of the load's deposits, rightly billed.
pub spec fn bills_load(
  items: [Item],
  load: Load,
  found: [Finding],
  waived: Set<Int>,
  limits: Limits,
) -> Bool {
  any billed: List<Int> {
    is_rightly_billed(load, billed, found, waived, limits) and has_items_for(items, load, billed)
  }
}

pub spec fn has_items_for(items: [Item], load: Load, billed: [Int]) -> Bool {
  every at, one in load.deposits {
    any item in items { item.deposit == one and item.billed == billed.get(at) }
  }
}
