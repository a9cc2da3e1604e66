// Where a heavy deposit may have gone: as a stray, a leftover or remains.
part of evidence

// The loads have just the leftovers that the readings allow, and no remains that the hauler's
// weights or the next load's start rule out.
pub spec fn is_true_aftermath(aftermath: Aftermath, bin: Bin, limits: Limits) -> Bool {
  remains = aftermath.remains
  aftermath.leftovers.size == remains.size == bin.loads.size
    and (every at, has_leftover in aftermath.leftovers {
      has_leftover == begins_with_leftover(bin, at, limits)
    })
    and (every at in 0..remains.size - 1 {
      if remains[at] > remains[at + 1] { may_take_remains(bin, at, limits) }
    })
    and every at, grams in remains {
      if grams > 0 { follows_unconfirmed_heavy(bin, at, limits) }
    }
}

pub spec fn holds_heavy(load: Load, limits: Limits) -> Bool {
  any one in load.deposits { one.after - one.before >= limits.heavy_grams }
}

// Whether a load within three of `at` has a heavy deposit that may have left with it: the hauler
// didn't account for that load, or the readings don't show the emptying on this side of it.
pub spec fn may_have_stray(bin: Bin, at: Int, found: [Finding], limits: Limits) -> Bool {
  any near, load in bin.loads {
    near != at
      and at - 3 <= near <= at + 3
      and holds_heavy(load, limits)
      and (not is_weighed(load)
        or is_off(load, :high, found, limits)
        or not shows_emptying(bin, if near < at { near } else { near - 1 }))
  }
}

// Whether the reading fell back after the load at `at`, to about where that load began.
pub spec fn shows_emptying(bin: Bin, at: Int) -> Bool {
  if not (0 <= at < bin.loads.size - 1) { return false }
  earlier = bin.loads[at].deposits
  later = bin.loads[at + 1].deposits
  earlier.size > 0
    and later.size > 0
    and earlier[earlier.size - 1].after - later[0].before > 500
    and -500 <= later[0].before - earlier[0].before <= 500
}

// Whether the load at `at`, or one of the three before it, may have begun with a heavy deposit in
// it.
pub spec fn may_have_leftover(bin: Bin, at: Int, limits: Limits) -> Bool {
  any near in at - 3..=at { begins_with_leftover(bin, near, limits) }
}

pub spec fn begins_with_leftover(bin: Bin, at: Int, limits: Limits) -> Bool {
  at < bin.loads.size and may_remain_before(bin, at, limits) and has_room_for_heavy(bin, at, limits)
}

// A load before `at` has a heavy deposit, and none of those in between shows that it had gone.
pub spec fn may_remain_before(bin: Bin, at: Int, limits: Limits) -> Bool {
  at <= bin.loads.size and any earlier in 0..at {
    holds_heavy(bin.loads[earlier], limits)
      and every between in earlier + 1..at { has_room_for_heavy(bin, between, limits) }
  }
}

// The load has no readings, or begins at least half a heavy weight above an earlier one.
spec fn has_room_for_heavy(bin: Bin, at: Int, limits: Limits) -> Bool {
  start = start_of(bin, at) else return true
  any earlier in 0..at {
    start_of(bin, earlier) is some(lower) and (start - lower) * 2 >= limits.heavy_grams
  }
}

// Part of an earlier heavy deposit may have been hauled with the load at `at`, since nothing shows
// that the next load begins as high as this one did.
pub spec fn may_take_remains(bin: Bin, at: Int, limits: Limits) -> Bool {
  follows_unconfirmed_heavy(bin, at, limits)
    and not (start_of(bin, at) is some(start)
      and start_of(bin, at + 1) is some(next)
      and next >= start)
}

pub spec fn follows_unconfirmed_heavy(bin: Bin, at: Int, limits: Limits) -> Bool {
  any earlier, load in bin.loads {
    earlier < at and holds_heavy(load, limits) and not is_confirmed(load, limits)
  }
}

// The hauler's weight is what the readings put in, give or take less than a residue or a creep.
pub spec fn is_confirmed(load: Load, limits: Limits) -> Bool {
  first = load.deposits.first() else return false
  missing = load.deposits[load.deposits.size - 1].after - first.before - hauled(load)
  is_weighed(load) and -500 < missing < 500 and -limits.creep_grams < missing < limits.creep_grams
}

pub spec fn start_of(bin: Bin, at: Int) -> Reading? { bin.loads.get(at)?.deposits.first()?.before }
