// Finds periods in which a bin's empty weight crept up or down. The empty weight is the reading
// before the first deposit that follows an emptying.

import ./bins { Bin, Load }
import ./findings { Finding }
import ./limits { Limits }
import ./records { Reading }

// One jump, such as a new container or scraps left behind, isn't a creep. So no emptying counts for
// more than a third of the limit.
const min_steps = 3

// Drips and residue may set the empty weight back by a fifth of the limit without ending a creep.
const setbacks_in_limit = 5

// `level` is the weight, or its negative in the search for a fall.
type Empty { load: Size, weight: Reading, level: Int }

// The empty weight had left `base` after `first`, and reached its peak at `last`.
type Climb { base: Empty, first: Empty, last: Empty }

// The readings of the deposits in `doubted_rows` aren't used.
pub fn find(bin: Bin, doubted_rows: Set<Size>, limits: Limits) -> List<Finding> {
  leans = Set.of(bin.loads.flat_map(load => leaning_rows(load, limits)))
  var found = List<Finding>()
  for sign in [1, -1] {
    empties = empty_weights(bin, doubted_rows, leans, sign, limits)
    for climb in climbs(empties, limits.creep_grams) {
      found.push(Finding {
        fault: :creep(from: climb.base.weight, to: climb.last.weight),
        deposits: bin.loads[climb.first.load..climb.last.load + 1].flat_map(load => load.deposits),
      })
    }
  }

  found
}

// Returns the heavy deposits whose weight had gone by the next deposit, as when someone leans on
// the bin. The load is read as if they hadn't been made, or their fall would hide two empty
// weights.
fn leaning_rows(load: Load, limits: Limits) -> List<Size> {
  var rows = List<Size>()
  for at, deposit in load.deposits {
    if limits.is_heavy(deposit)
        and load.deposits.get(at + 1) is some(next)
        and (deposit.after - next.before) * 2 > deposit.grams() {
      rows.push(deposit.row)
    }
  }

  rows
}

fn empty_weights(
  bin: Bin,
  doubted_rows: Set<Size>,
  leans: Set<Size>,
  sign: Int,
  limits: Limits,
) -> List<Empty> {
  ignored_rows = doubted_rows.union(leans)
  var empties = List<Empty>()

  // Nothing says that the bin was empty when the records began.
  for load in 1..bin.loads.size {
    // An emptying that was logged early or late shows as a fall in the load after or before it.
    // The bin then wasn't empty at this load's first deposit.
    if bin.loads[load - 1..load + 1].any(
      near => near.has_unrecorded_emptying(ignored_rows, limits)
    ) {
      continue
    }

    if bin.loads[load].deposits.first_where(deposit => not leans.has(deposit.row)) is some(first)
        and not doubted_rows.has(first.row) {
      empties.push(Empty { load, weight: first.before, level: sign * first.before })
    }
  }

  empties
}

fn climbs(empties: [Empty], limit: Int) -> List<Climb> {
  setback = limit / setbacks_in_limit
  steady = without_blips(empties, setback)
  var found = List<Climb>(), at = 0
  while at < steady.size {
    base = steady[at]
    var climb = Climb { base, first: base, last: base }, thirds = 0
    while at < steady.size and steady[at].level >= climb.last.level - setback {
      empty = steady[at]
      if empty.level <= base.level + setback { climb.first = empty }
      if empty.level > climb.last.level {
        thirds += min((empty.level - climb.last.level) * min_steps, limit)
        climb.last = empty
      }

      at += 1
    }

    if thirds >= limit * min_steps { found.push(climb) }
  }

  found
}

// Drops each lone reading that's out of line with its two neighbors, so that one bad emptying
// doesn't cut a long creep into two that are too short to report.
fn without_blips(empties: [Empty], setback: Int) -> List<Empty> {
  var kept = List<Empty>()
  for at, empty in empties {
    is_blip = kept.last() is some(previous)
      and empties.get(at + 1) is some(next)
      and next.level >= previous.level - setback
      and not (previous.level - setback <= empty.level <= next.level + setback)
    if not is_blip { kept.push(empty) }
  }

  kept
}
