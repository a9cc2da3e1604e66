// Works out what became of a bin's unusually heavy deposits, so that one can't condemn its scale.
// A heavy deposit that wasn't simply hauled with its own load may be any of four things:
//
// - A lean was never in the bin, since the next deposit starts where it did. The creep check reads
//   its load without it.
// - A stray is logged in one load, but was hauled with another nearby, as when an emptying is
//   mistimed. The bias check doesn't rely on a light load that may hold one.
// - A leftover stayed through an emptying, whole or nearly so, and may go any number of loads
//   later. The bias check doesn't rely on a light load that may hold one, and the creep check
//   doesn't rely on the empty weights around its coming and going.
// - Remains are the part that stuck when the rest was hauled. They may be far lighter than a
//   leftover and go a little at a time, so they're followed in grams. Both checks set aside just
//   what those grams explain.

import ./bins { Bin, Load, residue_grams }
import ./evidence
import ./limits { Limits, is_same_reading }
import ./records { Deposit, Reading }
import ./weighings { Weighing }

// A heavy deposit may be logged in one load and hauled with another. Emptyings that are logged late
// can put it two loads early, and it may then be left behind for a third.
pub const max_stray_loads = 3

// Returns the heavy deposits whose weight had gone by the next deposit, as when someone leans on
// the bin.
pub fn leaning_rows(load: Load, limits: Limits) -> List<Size> {
  var rows = List<Size>()
  for at, deposit in load.deposits {
    if limits.is_heavy(deposit)
        and load.deposits.get(at + 1) is some(next)
        and (next.before - deposit.before).abs() <= residue_grams {
      rows.push(deposit.row)
    }
  }

  rows
}

// Whether a heavy deposit that's recorded in a load nearby may have left with the one at `at`.
pub fn may_hold_stray(bin: Bin, weighings: [Weighing], at: Size, limits: Limits) -> Bool {
  require at < bin.loads.size == weighings.size

  claim result == any near, load in bin.loads {
    near != at
      and at - 3 <= near <= at + 3
      and evidence.holds_heavy(load, limits)
      and not (weighings[near] is :compared(own)
        and own.disagreement(limits) != :high
        and evidence.shows_emptying(bin, if near < at { near } else { near - 1 }))
  }

  for near in max(at - max_stray_loads, 0)..min(at + max_stray_loads + 1, bin.loads.size) {
    if near == at or not bin.loads[near].has_heavy_deposit(limits) { continue }

    // It didn't stray if the hauler weighed all of its own load, and the readings bear out the
    // emptying that it would have crossed.
    was_hauled = weighings[near] is :compared(own) and own.disagreement(limits) != :high
    crossed = if near < at { near } else { near - 1 }
    if not (was_hauled and bin.loads[crossed].is_seen_emptied_before(bin.loads[crossed + 1])) {
      return true
    }
  }

  false
}

// Returns, for each load, whether an earlier load's heavy deposit may still be in the bin when it
// begins. It's followed until a load begins less than half a heavy weight above the lowest so far.
// Those of the `cleared` loads are known to have gone, and aren't followed.
pub fn follow_leftovers(bin: Bin, limits: Limits, cleared: Set<Size>) -> List<Bool> {
  claim result.size == bin.loads.size
  claim if cleared.is_empty() {
    every at, has_leftover in result {
      has_leftover == evidence.begins_with_leftover(bin, at, limits)
    }
  }

  var leftovers = List<Bool>(), lowest_start: Reading? = none, may_be_in_bin = false
  for at, load in bin.loads {
    invariant if cleared.is_empty() { may_be_in_bin == evidence.may_remain_before(bin, at, limits) }

    invariant every earlier in 0..at {
      if evidence.start_of(bin, earlier) is some(start) {
        lowest_start is some(lowest) and lowest <= start
      }
    }

    invariant lowest_start is none
      or any earlier in 0..at { evidence.start_of(bin, earlier) == lowest_start }

    if load.deposits.first() is some(first) {
      lowest = lowest_start else first.before
      if (first.before - lowest) * 2 < limits.heavy_grams { may_be_in_bin = false }
      lowest_start = min(lowest, first.before)
    }

    leftovers.push(may_be_in_bin)
    if load.has_heavy_deposit(limits) and not cleared.has(at) { may_be_in_bin = true }
  }

  leftovers
}

// Less than this passes for residue, and can't make a creep by itself.
pub fn least_remains(limits: Limits) -> Int { min(residue_grams, limits.creep_grams) }

// Returns the grams of remains that each load may begin with. They're whatever it begins with above
// the level that they were left on, until a load is back at that level.
pub fn follow_remains(bin: Bin, limits: Limits) -> List<Int> {
  claim result.size == bin.loads.size
  claim every at in 0..result.size - 1 {
    if result[at] > result[at + 1] { evidence.may_take_remains(bin, at, limits) }
  }

  claim every at, grams in result {
    if grams > 0 { evidence.follows_unconfirmed_heavy(bin, at, limits) }
  }

  var remains = List<Int>(), floor: Reading? = none, last_floor: Reading? = none
  for at, load in bin.loads {
    invariant if floor is not none or last_floor is not none {
      evidence.follows_unconfirmed_heavy(bin, at, limits)
    }

    invariant every seen, grams in remains {
      grams >= 0 and if grams > 0 { evidence.follows_unconfirmed_heavy(bin, seen, limits) }
    }

    invariant if at > 0 and remains[at - 1] > 0 {
      floor is some(level)
        and evidence.start_of(bin, at - 1) is some(start)
        and remains[at - 1] == start - level
    }

    first = load.deposits.first() else {
      remains.push(0)
      continue
    }

    if last_floor is some(level) and first.before - level >= least_remains(limits) {
      floor = min(floor else level, level)
    }

    grams = max(first.before - (floor else first.before), 0)
    if grams == 0 { floor = none }
    remains.push(grams)
    last_floor = floor_under_remains(bin, at, limits)
  }

  remains
}

// Returns the level that a load's heavy deposit would leave remains on, or none if it has no such
// deposit or the hauler's weight shows that it went whole.
fn floor_under_remains(bin: Bin, at: Size, limits: Limits) -> Reading? {
  claim if result is not none { evidence.follows_unconfirmed_heavy(bin, at + 1, limits) }

  load = bin.loads[at]
  if load.deposits.count(deposit => limits.is_heavy(deposit)) <= leaning_rows(load, limits).size {
    return none
  }

  // A load may begin part full, so the one before it counts too. If that has no readings, an empty
  // bin is taken to read 0 g. A heavy deposit that starts far below the rest has a false reading.
  earlier = lowest_reading(bin, at - 1, limits) else 0
  lowest = min(earlier, lowest_reading(bin, at, limits) else earlier)
  start = load.deposits[0].before
  floor = if (lowest - start) * 2 < limits.heavy_grams { min(lowest, start) } else { lowest }
  hauled = load.emptying?.hauled else return floor

  // The hauler took either what the load put in, or all that the bin held.
  put_in = load.deposits[load.deposits.size - 1].after - start
  is_whole = (put_in - hauled).abs() < least_remains(limits)
    or load.deposits.all(deposit => deposit.after - floor - hauled < least_remains(limits))
  if is_whole { none } else { floor }
}

// The lowest that an ordinary deposit of the load at `at` starts from.
fn lowest_reading(bin: Bin, at: Int, limits: Limits) -> Reading? {
  load = try bin.loads.get(at)
  load.deposits.filter_map(one => if limits.is_heavy(one) { none } else { one.before }).min()
}

// Returns the loads whose own or leftover heavy deposits may have added, hidden or changed an empty
// weight.
pub fn unsettled_loads(bin: Bin, leans: Set<Size>, limits: Limits) -> List<Size> {
  claim result.is_sorted()

  cleared = cleared_loads(bin, leans, limits)
  leftovers = follow_leftovers(bin, limits, cleared)
  var unsettled = List<Size>()
  for at, load in bin.loads {
    invariant unsettled.is_sorted() and every earlier in unsettled { earlier < at }

    // While a leftover stays put, it shifts every empty weight alike.
    if leftovers[at] and load.deposits.size > 0 and not has_stayed_put(bin, at, cleared, limits) {
      unsettled.push(at)
      continue
    }

    if not load.has_heavy_deposit(limits) or has_left_with_load(bin, at, limits) { continue }

    kept = load.deposits.filter(deposit => not leans.has(deposit.row))
    gives_empty_weight = at > 0
      and kept.first() is some(first)
      and limits.is_heavy(first)
      and (kept.size == 1 or not starts_in_line(bin, at))
    changes_fall = kept.any(deposit => limits.is_heavy(deposit)) and has_any_fall(kept, limits)
    later = bin.loads[at + 1..].first_items(max_stray_loads)
    may_stay =
      later.any(near => near.deposits.size > 0) and not load.is_seen_emptied_before(later[0])
    if gives_empty_weight or changes_fall or may_stay { unsettled.push(at) }
  }

  unsettled
}

// Whether a load has heavy deposits, and the readings show that they left with it.
fn has_left_with_load(bin: Bin, at: Size, limits: Limits) -> Bool {
  [load, next, ..] = bin.loads[at..] else return false
  first = load.deposits.first() else return false
  following = next.deposits.first() else return false
  if limits.is_heavy(first) or not load.has_heavy_deposit(limits) { return false }

  var level = first.before, ordinary_grams = 0
  for deposit in load.deposits {
    if not is_same_reading(level, deposit.before) { return false }

    // A heavy deposit may have caused a fall this large, or may keep it from passing for an
    // emptying.
    fall = -deposit.grams()
    if fall > limits.tolerance_grams and fall * 2 > ordinary_grams { return false }
    if not limits.is_heavy(deposit) { ordinary_grams += deposit.grams() }
    level = deposit.after
  }

  (following.before - first.before).abs() * 2 < limits.heavy_grams
}

// Returns the loads whose heavy deposits can't be leftovers. A load that carries on from the last
// isn't one, since it may begin as high as an emptied bin with a heavy deposit still in it.
fn cleared_loads(bin: Bin, leans: Set<Size>, limits: Limits) -> Set<Size> {
  var cleared = Set<Size>(), last_used: Size? = none
  for at, load in bin.loads {
    first = load.deposits.first() else continue
    if has_left_with_load(bin, at, limits)
        and not (last_used is some(last) and bin.loads[last].carries_on_to(first, leans, limits)) {
      _ = cleared.add(at)
    }

    last_used = at
  }

  cleared
}

// Whether a load's leftover can't just have come, and doesn't go with it.
fn has_stayed_put(bin: Bin, at: Size, cleared: Set<Size>, limits: Limits) -> Bool {
  [previous, load, next, ..] = bin.loads[at - 1..] else return false
  (cleared.has(at - 1) or not previous.has_heavy_deposit(limits))
    and previous.is_seen_emptied_before(load)
    and load.is_seen_emptied_before(next)
}

// Whether the emptying before a load is borne out, and the load begins between its two neighbors.
fn starts_in_line(bin: Bin, at: Size) -> Bool {
  [previous, load, next, ..] = bin.loads[at - 1..] else return false
  if not previous.is_seen_emptied_before(load) or next.deposits.is_empty() { return false }
  starts = [previous, load, next].map(one => one.deposits[0].before)
  min(starts[0], starts[2]) <= starts[1] <= max(starts[0], starts[2])
}

// A heavy deposit can dwarf a fall or split it in two, so that it isn't taken for an emptying.
fn has_any_fall(deposits: [Deposit], limits: Limits) -> Bool {
  readings = deposits.flat_map(deposit => [deposit.before, deposit.after])
  for at in 1..readings.size {
    if (readings[at - 1] - readings[at]) * 2 > limits.tolerance_grams { return true }
  }

  false
}
