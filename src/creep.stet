// Finds periods in which a bin's empty weight crept up or down. The empty weight is the reading
// before the first deposit that follows an emptying.

import ./bins { Bin }
import ./findings { Finding, Verdicts }
import ./heavy { Aftermath, max_stray_loads }
import ./limits { Limits }
import ./records { Reading }

// One jump, such as a new container or scraps left behind, isn't a creep. So no emptying counts for
// more than a third of the limit.
const min_steps = 3

// Drips and residue may set the empty weight back by a fifth of the limit without ending a creep.
const setbacks_in_limit = 5

// `at` is its position among the bin's empty weights. `level` is the weight, or its negative in the
// search for a fall.
type Empty { at: Size, load: Size, weight: Reading, level: Int }

// The empty weight at `at` was a new peak. It counts for this many thirds of a gram.
type Rise { at: Size, thirds: Size }

// The empty weight had left `base` after `first`, and reached its peak at `last`.
type Climb { base: Empty, first: Empty, last: Empty, rises: List<Rise> = [] }

// One heavy deposit may have made, hidden or changed the rises to the empty weights in start..end.
type Upset { start: Int, end: Int }

// The readings of the deposits in `miscounted_rows` aren't used.
pub fn find(
  bin: Bin,
  aftermath: Aftermath,
  miscounted_rows: Set<Size>,
  limits: Limits,
) -> Verdicts {
  proved require aftermath.unsettled_loads.is_sorted()

  claim every finding in result.reported + result.held_back {
    finding.fault is :creep(_, _) and bin.holds_all(finding.deposits)
  }

  claim every finding in result.reported + result.held_back { has_moved_enough(finding, limits) }

  unsettled = aftermath.unsettled_loads
  var reported = List<Finding>(), held_back = List<Finding>()
  for sign in [1, -1] {
    empties = empty_weights(bin, miscounted_rows, aftermath.lean_rows, sign, limits)
    steady = without_blips(empties, limits.creep_grams / setbacks_in_limit)
    upsets = unsettled.map(load => upset_by(load, empties, steady))
    prove every i in 0..upsets.size {
      every j in 0..i {
        upsets[j].start <= upsets[i].start and upsets[j].end <= upsets[i].end
      }
    } by {
      later_load_upsets_later(unsettled[j], unsettled[i], empties, steady)
    }

    moved = moved_by_remains(steady, aftermath.remains, sign, limits)
    for climb in climbs(steady, limits.creep_grams) {
      if not is_convincing(climb, [], limits.creep_grams) { continue }
      finding = Finding {
        fault: :creep(from: climb.base.weight, to: climb.last.weight),
        deposits: bin.loads[climb.first.load..climb.last.load + 1].flat_map(load => load.deposits),
      }

      prove finding.fault is :creep(_, _) and bin.holds_all(finding.deposits)

      own = Climb { ..climb, rises: climb.rises.filter(rise => not moved.has(rise.at)) }
      if is_convincing(own, upsets, limits.creep_grams) {
        reported.push(finding)
      } else {
        held_back.push(finding)
      }
    }
  }

  Verdicts { reported, held_back }
}

// Returns the positions of the empty weights that a heavy deposit's remains may have moved: up in a
// jump as they come, and down by any amount while they're there.
fn moved_by_remains(steady: [Empty], remains: [Int], sign: Int, limits: Limits) -> Set<Size> {
  var moved = Set<Size>()
  for at in 1..steady.size {
    (from, to) = (steady[at - 1], steady[at])
    have_come = remains[from.load] == 0
      and remains[to.load] > 0
      and to.weight - from.weight >= heavy.least_remains(limits)
    if (sign > 0 and have_come) or (sign < 0 and remains[from.load] > 0) { _ = moved.add(to.at) }
  }

  moved
}

// A load is read as if its `leans` hadn't been made, or their fall would hide two empty weights.
fn empty_weights(
  bin: Bin,
  miscounted_rows: Set<Size>,
  leans: Set<Size>,
  sign: Int,
  limits: Limits,
) -> List<Empty> {
  claim every at, empty in result { empty.at == at and empty.level == sign * empty.weight }
  claim are_in_order(result)

  ignored_rows = miscounted_rows.union(leans)
  var empties = List<Empty>(), last_used = 0

  // Nothing says that the bin was empty when the records began.
  for load in 1..bin.loads.size {
    invariant are_in_order(empties) and every empty in empties { empty.load < load }
    invariant every at, empty in empties { empty.at == at and empty.level == sign * empty.weight }

    if bin.loads[load - 1].deposits.size > 0 { last_used = load - 1 }

    // An emptying that was logged early or late shows as a fall in the load after or before it.
    // The bin then wasn't empty at this load's first deposit.
    if bin.loads[load - 1..load + 1].any(
      near => near.has_unrecorded_emptying(ignored_rows, limits)
    ) {
      continue
    }

    if bin.loads[load].deposits.first_where(deposit => not leans.has(deposit.row)) is some(first)
        and not miscounted_rows.has(first.row)
        and not bin.loads[last_used].carries_on_to(first, leans, limits) {
      empties.push(Empty {
        at: empties.size,
        load,
        weight: first.before,
        level: sign * first.before,
      })
    }
  }

  empties
}

fn climbs(steady: [Empty], limit: Int) -> List<Climb> {
  proved require are_in_order(steady)
  claim every climb in result { are_rises_in_order(climb.rises) }
  claim every climb in result {
    steady.has(climb.base) and steady.has(climb.last) and has_capped_rises(climb, limit)
  }

  setback = limit / setbacks_in_limit
  var found = List<Climb>(), at = 0
  while at < steady.size {
    base = steady[at]
    var climb = Climb { base, first: base, last: base }

    // A climb is measured from its lowest weight, so one that's below the base begins another.
    while at < steady.size and steady[at].level >= max(climb.last.level - setback, base.level) {
      invariant are_rises_in_order(climb.rises)

      empty = steady[at]
      if empty.level <= base.level + setback { climb.first = empty }
      if empty.level > climb.last.level {
        thirds = min((empty.level - climb.last.level) * min_steps, limit)
        climb.rises.push(Rise { at: empty.at, thirds })
        climb.last = empty
      }

      at += 1
    }

    found.push(climb)
  }

  found
}

// Whether the climb reaches the limit, and does so wholly before or after each upset.
fn is_convincing(climb: Climb, upsets: [Upset], limit: Int) -> Bool {
  proved require limit > 0, are_rises_in_order(climb.rises), are_upsets_in_order(upsets)
  claim if result { climb.rises.sum(rise => rise.thirds) >= 3 * limit }
  claim if result {
    every upset in upsets {
      climb.rises.sum(rise => if rise.at < upset.start { rise.thirds } else { 0 }) >= 3 * limit
        or climb.rises.sum(rise => if rise.at >= upset.end { rise.thirds } else { 0 }) >= 3 * limit
    }
  }

  var thirds = 0
  for done, rise in climb.rises {
    invariant thirds == climb.rises[..done].sum(earlier => earlier.thirds)

    thirds += rise.thirds
    if thirds < limit * min_steps { continue }

    // The later upsets come too late to matter, and of the others, the last leaves least after it.
    upset =
      upsets[..upsets.partition_point(upset => upset.start <= rise.at)].last() else return true
    after = climb.rises.sum(later => if later.at >= upset.end { later.thirds } else { 0 })

    // An empty weight that was hidden may have been higher by as much as a setback.
    return after >= (limit + limit / setbacks_in_limit) * min_steps
  }

  false
}

// Besides the empty weights that the deposit may have reached, it takes in the one on each side.
// Whether those are blips depends on their neighbors, and so does the rise that follows.
fn upset_by(load: Size, empties: [Empty], steady: [Empty]) -> Upset {
  first_after = steady.partition_point(empty => empty.load <= load + max_stray_loads)
  Upset {
    start: empties.partition_point(empty => empty.load < load) - 1,
    end: if steady.get(first_after + 1) is some(second) { second.at + 1 } else { empties.size },
  }
}

// Drops each lone reading that's out of line with its two neighbors, so that one bad emptying
// doesn't cut a long creep into two that are too short to report.
fn without_blips(empties: [Empty], setback: Int) -> List<Empty> {
  proved require are_in_order(empties)
  claim are_in_order(result) and every empty in result { empties.has(empty) }

  var kept = List<Empty>()
  for at, empty in empties {
    is_blip = kept.last() is some(previous)
      and empties.get(at + 1) is some(next)
      and next.level >= previous.level - setback
      and not (previous.level - setback <= empty.level <= next.level + setback)
    if not is_blip { kept.push(empty) }
  }

  kept
}

pub spec fn has_moved_enough(finding: Finding, limits: Limits) -> Bool {
  finding.fault is :creep(from, to) and (to - from).abs() >= limits.creep_grams
}

// The rises count for no more than the climb's height, and none for more than a third of the limit.
spec fn has_capped_rises(climb: Climb, limit: Int) -> Bool {
  climb.rises.sum(rise => rise.thirds) <= 3 * (climb.last.level - climb.base.level)
    and every rise in climb.rises { rise.thirds <= limit }
}

spec fn are_in_order(empties: [Empty]) -> Bool {
  every i in 0..empties.size {
    every j in 0..i {
      empties[j].at < empties[i].at and empties[j].load < empties[i].load
    }
  }
}

spec fn are_rises_in_order(rises: [Rise]) -> Bool {
  every i in 0..rises.size {
    every j in 0..i { rises[j].at <= rises[i].at }
  }
}

spec fn are_upsets_in_order(upsets: [Upset]) -> Bool {
  every i in 0..upsets.size {
    every j in 0..i {
      upsets[j].start <= upsets[i].start and upsets[j].end <= upsets[i].end
    }
  }
}

proof fn later_load_upsets_later(first: Size, second: Size, empties: [Empty], steady: [Empty]) {
  require first <= second, are_in_order(empties), are_in_order(steady)
  require every empty in steady { empty.at < empties.size }
  claim upset_by(first, empties, steady).start <= upset_by(second, empties, steady).start
  claim upset_by(first, empties, steady).end <= upset_by(second, empties, steady).end
}
