// Works out what became of a bin's unusually heavy deposits, so that one can't condemn its scale.
// A heavy deposit that wasn't simply hauled with its own load may be any of four things:
//
// - A lean was never in the bin, since the next deposit starts where it did. The creep check reads
//   its load without it.
// - A stray is logged in one load, but was hauled with another nearby, as when an emptying is
//   mistimed. The bias check doesn't rely on a light load that may hold one.
// - A leftover stayed through an emptying, whole or nearly so, and may go any number of loads
//   later. The bias check doesn't rely on a light load that may hold one, and the creep check
//   doesn't rely on the empty weights around its coming and going.
// - Remains are the part that stuck when the rest was hauled. They may be far lighter than a
//   leftover and go a little at a time, so they're followed in grams. Both checks set aside just
//   what those grams explain.

import ./bins { Bin, Load, residue_grams }
import ./evidence
import ./limits { Limits, is_same_reading }
import ./records { Deposit, Reading }

// A heavy deposit may be logged in one load and hauled with another. Emptyings that are logged late
// can put it two loads early, and it may then be left behind for a third.
pub const max_stray_loads = 3

// What the records show of one bin's heavy deposits. Strays aren't here, since they depend on how
// each load compares with the hauler.
pub data Aftermath {
  lean_rows: Set<Size>,
  leftovers: List<Bool>,        // whether each load may begin with one, for the bias check
  remains: List<Int>,           // the grams that each load may begin with
  unsettled_loads: List<Size>,  // those whose empty weights the creep check can't rely on
}

pub fn follow(bin: Bin, limits: Limits) -> Aftermath {
  claim evidence.is_true_aftermath(result, bin, limits)
  claim result.unsettled_loads.is_sorted()

  leans = lean_rows(bin, limits)
  Aftermath {
    lean_rows: leans,
    leftovers: leftovers_from(bin.loads.map(load => load.has_heavy_deposit(limits)), bin, limits),
    remains: follow_remains(bin, leans, limits),
    unsettled_loads: unsettled_loads(bin, leans, limits),
  }
}

// Whether a leftover may have been hauled with the load at `at`. Like any heavy deposit, it may
// stray from where the readings last show it.
pub fn Aftermath.may_hold_leftover(self, at: Size) -> Bool {
  claim every bin: Bin, limits: Limits {
    if evidence.is_true_aftermath(self, bin, limits) {
      result == evidence.may_have_leftover(bin, at, limits)
    }
  }

  @leftovers[max(at - max_stray_loads, 0)..at + 1].has(true)
}

// The grams of remains that may have been hauled with the load at `at`.
pub fn Aftermath.remains_taken(self, at: Size) -> Int {
  claim every bin: Bin, limits: Limits {
    if evidence.is_true_aftermath(self, bin, limits) and result > 0 {
      evidence.may_take_remains(bin, at, limits)
    }
  }

  max(@remains[at] - (@remains.get(at + 1) else 0), 0)
}

// Less than this passes for residue, and can't make a creep by itself.
pub fn least_remains(limits: Limits) -> Int { min(residue_grams, limits.creep_grams) }

// Whether a heavy deposit that's recorded in a load nearby may have left with the one at `at`.
// `was_hauled` says, for each load, whether the hauler's weight accounts for all that it recorded.
pub fn may_hold_stray(bin: Bin, was_hauled: [Bool], at: Size, limits: Limits) -> Bool {
  require at < bin.loads.size == was_hauled.size

  claim result == any near, load in bin.loads {
    near != at
      and at - 3 <= near <= at + 3
      and evidence.holds_heavy(load, limits)
      and not (was_hauled[near]
        and evidence.shows_emptying(bin, if near < at { near } else { near - 1 }))
  }

  for near in max(at - max_stray_loads, 0)..min(at + max_stray_loads + 1, bin.loads.size) {
    if near == at or not bin.loads[near].has_heavy_deposit(limits) { continue }

    // It didn't stray if the hauler weighed all of its own load, and the readings bear out the
    // emptying that it would have crossed.
    crossed = if near < at { near } else { near - 1 }
    if not (was_hauled[near]
        and bin.loads[crossed].is_seen_emptied_before(bin.loads[crossed + 1])) {
      return true
    }
  }

  false
}

// Returns the heavy deposits whose weight had gone by the next deposit, as when someone leans on
// the bin.
fn lean_rows(bin: Bin, limits: Limits) -> Set<Size> {
  var rows = Set<Size>()
  for load in bin.loads {
    for at, deposit in load.deposits {
      if limits.is_heavy(deposit)
          and load.deposits.get(at + 1) is some(next)
          and (next.before - deposit.before).abs() <= residue_grams {
        _ = rows.add(deposit.row)
      }
    }
  }

  rows
}

// Returns, for each load, whether an earlier load's heavy deposit may still be in the bin when it
// begins. It's followed until a load begins less than half a heavy weight above the lowest so far.
// `sources` says, for each load, whether it has a heavy deposit to follow.
fn leftovers_from(sources: [Bool], bin: Bin, limits: Limits) -> List<Bool> {
  require sources.size == bin.loads.size

  spec follows_all = every at, load in bin.loads {
    sources[at] == evidence.holds_heavy(load, limits)
  }

  claim result.size == bin.loads.size
  claim if follows_all {
    every at, has_leftover in result {
      has_leftover == evidence.begins_with_leftover(bin, at, limits)
    }
  }

  var leftovers = List<Bool>(), lowest_start: Reading? = none, may_be_in_bin = false
  for at, load in bin.loads {
    invariant if follows_all { may_be_in_bin == evidence.may_remain_before(bin, at, limits) }

    invariant every earlier in 0..at {
      if evidence.start_of(bin, earlier) is some(start) {
        lowest_start is some(lowest) and lowest <= start
      }
    }

    invariant lowest_start is none
      or any earlier in 0..at { evidence.start_of(bin, earlier) == lowest_start }

    if load.deposits.first() is some(first) {
      lowest = lowest_start else first.before
      if (first.before - lowest) * 2 < limits.heavy_grams { may_be_in_bin = false }
      lowest_start = min(lowest, first.before)
    }

    leftovers.push(may_be_in_bin)
    if sources[at] { may_be_in_bin = true }
  }

  leftovers
}

// Returns the grams of remains that each load may begin with. They're whatever it begins with above
// the level that they were left on, until a load is back at that level.
fn follow_remains(bin: Bin, leans: Set<Size>, limits: Limits) -> List<Int> {
  claim result.size == bin.loads.size
  claim every at in 0..result.size - 1 {
    if result[at] > result[at + 1] { evidence.may_take_remains(bin, at, limits) }
  }

  claim every at, grams in result {
    if grams > 0 { evidence.follows_unconfirmed_heavy(bin, at, limits) }
  }

  var remains = List<Int>(), floor: Reading? = none, last_floor: Reading? = none
  for at, load in bin.loads {
    invariant if floor is not none or last_floor is not none {
      evidence.follows_unconfirmed_heavy(bin, at, limits)
    }

    invariant every seen, grams in remains {
      grams >= 0 and if grams > 0 { evidence.follows_unconfirmed_heavy(bin, seen, limits) }
    }

    invariant if at > 0 and remains[at - 1] > 0 {
      floor is some(level)
        and evidence.start_of(bin, at - 1) is some(start)
        and remains[at - 1] == start - level
    }

    first = load.deposits.first() else {
      remains.push(0)
      continue
    }

    if last_floor is some(level) and first.before - level >= least_remains(limits) {
      floor = min(floor else level, level)
    }

    grams = max(first.before - (floor else first.before), 0)
    if grams == 0 { floor = none }
    remains.push(grams)
    last_floor = floor_under_remains(bin, at, leans, limits)
  }

  remains
}

// Returns the level that a load's heavy deposit would leave remains on, or none if it has no such
// deposit or the hauler's weight shows that it went whole.
fn floor_under_remains(bin: Bin, at: Size, leans: Set<Size>, limits: Limits) -> Reading? {
  claim if result is not none { evidence.follows_unconfirmed_heavy(bin, at + 1, limits) }

  load = bin.loads[at]
  if not load.deposits.any(one => limits.is_heavy(one) and not leans.has(one.row)) { return none }

  // A load may begin part full, so the one before it counts too. If that has no readings, an empty
  // bin is taken to read 0 g. A heavy deposit that starts far below the rest has a false reading.
  earlier = lowest_reading(bin, at - 1, limits) else 0
  lowest = min(earlier, lowest_reading(bin, at, limits) else earlier)
  start = load.deposits[0].before
  floor = if (lowest - start) * 2 < limits.heavy_grams { min(lowest, start) } else { lowest }
  hauled = load.emptying?.hauled else return floor

  // The hauler took either what the load put in, or all that the bin held.
  put_in = load.deposits[load.deposits.size - 1].after - start
  is_whole = (put_in - hauled).abs() < least_remains(limits)
    or load.deposits.all(deposit => deposit.after - floor - hauled < least_remains(limits))
  if is_whole { none } else { floor }
}

// The lowest that an ordinary deposit of the load at `at` starts from.
fn lowest_reading(bin: Bin, at: Int, limits: Limits) -> Reading? {
  load = try bin.loads.get(at)
  load.deposits.filter_map(one => if limits.is_heavy(one) { none } else { one.before }).min()
}

// Returns the loads whose own or leftover heavy deposits may have added, hidden or changed an empty
// weight.
fn unsettled_loads(bin: Bin, leans: Set<Size>, limits: Limits) -> List<Size> {
  claim result.is_sorted()

  sources = leftover_sources(bin, leans, limits)
  leftovers = leftovers_from(sources, bin, limits)
  var unsettled = List<Size>()
  for at, load in bin.loads {
    invariant unsettled.is_sorted() and every earlier in unsettled { earlier < at }

    // While a leftover stays put, it shifts every empty weight alike.
    may_move = leftovers[at] and load.deposits.size > 0 and not has_stayed_put(bin, at, sources)
    if may_move or unsettles_own_load(bin, at, leans, limits) { unsettled.push(at) }
  }

  unsettled
}

// Returns, for each load, whether the creep check follows its heavy deposits as leftovers. Unlike
// the bias check, it lets off those that have mostly left. But a load that carries on from the last
// may begin as high as an emptied bin with a heavy deposit still in it, so its readings show
// nothing.
fn leftover_sources(bin: Bin, leans: Set<Size>, limits: Limits) -> List<Bool> {
  var sources = List.filled(bin.loads.size, false), last_used: Size? = none
  for at, load in bin.loads {
    first = load.deposits.first() else continue
    if load.has_heavy_deposit(limits) {
      carries_on = last_used is some(last) and bin.loads[last].carries_on_to(first, leans, limits)
      sources[at] = carries_on or not has_mostly_left(bin, at, limits)
    }

    last_used = at
  }

  sources
}

// Whether a load's leftover can't just have come, and doesn't go with it.
fn has_stayed_put(bin: Bin, at: Size, sources: [Bool]) -> Bool {
  [previous, load, next, ..] = bin.loads[at - 1..] else return false
  not sources[at - 1]
    and previous.is_seen_emptied_before(load)
    and load.is_seen_emptied_before(next)
}

// Whether the load at `at` has a heavy deposit that may have added, hidden or changed an empty
// weight.
fn unsettles_own_load(bin: Bin, at: Size, leans: Set<Size>, limits: Limits) -> Bool {
  load = bin.loads[at]
  if not load.has_heavy_deposit(limits) or has_mostly_left(bin, at, limits) { return false }

  kept = load.deposits.filter(deposit => not leans.has(deposit.row))
  gives_empty_weight = at > 0
    and kept.first() is some(first)
    and limits.is_heavy(first)
    and (kept.size == 1 or not starts_in_line(bin, at))
  changes_fall = kept.any(deposit => limits.is_heavy(deposit)) and has_any_fall(kept, limits)
  later = bin.loads[at + 1..].first_items(max_stray_loads)
  may_stay = later.any(near => near.deposits.size > 0) and not load.is_seen_emptied_before(later[0])
  gives_empty_weight or changes_fall or may_stay
}

// Whether the readings show that the heavy deposits of the load at `at` went with it. Up to half a
// heavy weight may still have stayed, as remains.
fn has_mostly_left(bin: Bin, at: Size, limits: Limits) -> Bool {
  [load, next, ..] = bin.loads[at..] else return false
  first = load.deposits.first() else return false
  following = next.deposits.first() else return false
  if limits.is_heavy(first) { return false }

  var level = first.before, ordinary_grams = 0
  for deposit in load.deposits {
    if not is_same_reading(level, deposit.before) { return false }

    // A heavy deposit may have caused a fall this large, or may keep it from passing for an
    // emptying.
    fall = -deposit.grams()
    if fall > limits.tolerance_grams and fall * 2 > ordinary_grams { return false }
    if not limits.is_heavy(deposit) { ordinary_grams += deposit.grams() }
    level = deposit.after
  }

  (following.before - first.before).abs() * 2 < limits.heavy_grams
}

// Whether the emptying before a load is borne out, and the load begins between its two neighbors.
fn starts_in_line(bin: Bin, at: Size) -> Bool {
  [previous, load, next, ..] = bin.loads[at - 1..] else return false
  if not previous.is_seen_emptied_before(load) or next.deposits.is_empty() { return false }
  starts = [previous, load, next].map(one => one.deposits[0].before)
  min(starts[0], starts[2]) <= starts[1] <= max(starts[0], starts[2])
}

// A heavy deposit can dwarf a fall or split it in two, so that it isn't taken for an emptying.
fn has_any_fall(deposits: [Deposit], limits: Limits) -> Bool {
  readings = deposits.flat_map(deposit => [deposit.before, deposit.after])
  for at in 1..readings.size {
    if (readings[at - 1] - readings[at]) * 2 > limits.tolerance_grams { return true }
  }

  false
}
