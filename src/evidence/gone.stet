// When a deposit's weight has gone.
part of evidence

// The load's next deposit starts well below where the one at `at` ended, but not below its start.
pub spec fn has_gone(load: Load, at: Int, found: [Finding], limits: Limits) -> Bool {
  one = load.deposits.get(at) else return false
  next = load.deposits.get(at + 1) else return false
  one.after - next.before > limits.tolerance_grams
    and one.before - next.before < 20
    and not is_miscounted(found, one.row)
    and not is_miscounted(found, next.row)
}

// These are all of the bin's deposits whose weight has gone, and no others.
pub spec fn are_just_gone(gone: [Deposit], bin: Bin, found: [Finding], limits: Limits) -> Bool {
  (every load in bin.loads {
    every at, one in load.deposits {
      if has_gone(load, at, found, limits) { gone.has(one) }
    }
  })
    and every listed in gone {
      any load in bin.loads {
        any at, one in load.deposits { one == listed and has_gone(load, at, found, limits) }
      }
    }
}
