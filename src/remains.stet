// Follows the part of a heavy deposit that sticks in the bin when the rest is hauled.

import ./bins { Bin, residue_grams }
import ./evidence
import ./limits { Limits }
import ./records { Reading }

// Less than this passes for residue, and can't make a creep by itself.
pub fn least_grams(limits: Limits) -> Int { min(residue_grams, limits.creep_grams) }

// Returns the grams of remains that each load may begin with. They're whatever it begins with above
// the level that they were left on, until a load is back at that level.
pub fn follow(bin: Bin, limits: Limits) -> List<Int> {
  claim result.size == bin.loads.size
  claim every at in 0..result.size - 1 {
    if result[at] > result[at + 1] { evidence.may_take_remains(bin, at, limits) }
  }

  claim every at, grams in result {
    if grams > 0 { evidence.follows_unconfirmed_heavy(bin, at, limits) }
  }

  var remains = List<Int>(), floor: Reading? = none, last_floor: Reading? = none
  for at, load in bin.loads {
    invariant if floor is not none or last_floor is not none {
      evidence.follows_unconfirmed_heavy(bin, at, limits)
    }

    invariant every seen, grams in remains {
      grams >= 0 and if grams > 0 { evidence.follows_unconfirmed_heavy(bin, seen, limits) }
    }

    invariant if at > 0 and remains[at - 1] > 0 {
      floor is some(level)
        and evidence.start_of(bin, at - 1) is some(start)
        and remains[at - 1] == start - level
    }

    first = load.deposits.first() else {
      remains.push(0)
      continue
    }

    if last_floor is some(level) and first.before - level >= least_grams(limits) {
      floor = min(floor else level, level)
    }

    grams = max(first.before - (floor else first.before), 0)
    if grams == 0 { floor = none }
    remains.push(grams)
    last_floor = floor_under_remains(bin, at, limits)
  }

  remains
}

// Returns the level that a load's heavy deposit would leave remains on, or none if it has no such
// deposit or the hauler's weight shows that it went whole.
fn floor_under_remains(bin: Bin, at: Size, limits: Limits) -> Reading? {
  claim if result is not none { evidence.follows_unconfirmed_heavy(bin, at + 1, limits) }

  load = bin.loads[at]
  if load.deposits.count(deposit => limits.is_heavy(deposit)) <= load.leaning_rows(limits).size {
    return none
  }

  // A load may begin part full, so the one before it counts too. If that has no readings, an empty
  // bin is taken to read 0 g. A heavy deposit that starts far below the rest has a false reading.
  earlier = lowest_reading(bin, at - 1, limits) else 0
  lowest = min(earlier, lowest_reading(bin, at, limits) else earlier)
  start = load.deposits[0].before
  floor = if (lowest - start) * 2 < limits.heavy_grams { min(lowest, start) } else { lowest }
  hauled = load.emptying?.hauled else return floor

  // The hauler took either what the load put in, or all that the bin held.
  put_in = load.deposits[load.deposits.size - 1].after - start
  is_whole = (put_in - hauled).abs() < least_grams(limits)
    or load.deposits.all(deposit => deposit.after - floor - hauled < least_grams(limits))
  if is_whole { none } else { floor }
}

// The lowest that an ordinary deposit of the load at `at` starts from.
fn lowest_reading(bin: Bin, at: Int, limits: Limits) -> Reading? {
  load = try bin.loads.get(at)
  load.deposits.filter_map(one => if limits.is_heavy(one) { none } else { one.before }).min()
}
