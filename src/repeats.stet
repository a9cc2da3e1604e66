// Finds deposits that charge again for scraps that were already weighed.

import ./bins { Bin }
import ./findings { Finding }
import ./limits { Limits, has_risen }
import ./records { Deposit, Reading }

// What two deposits by one card have in common, when they're one visit that was recorded twice.
type Likeness = same_weight(Int) | same_start(Reading)

// Returns a finding for each load that has repeats. The first record of a visit isn't a repeat.
// Nor is a deposit in `stuck_rows`, whose readings come up again because they're frozen.
pub fn find(bin: Bin, stuck_rows: Set<Size>, limits: Limits) -> List<Finding> {
  var found = List<Finding>(), last_seen = Map<(Text, Likeness), Moment>()
  for load in bin.loads {
    var repeats = List<Deposit>(), readings_seen = Set<(Reading, Reading)>()
    for deposit in load.deposits {
      if not has_risen(deposit) { continue }

      // A bin only fills between emptyings, so it can't pass through the same readings twice.
      var is_repeat = not readings_seen.add((deposit.before, deposit.after))
      for likeness in likenesses(deposit, limits) {
        key = (deposit.card, likeness)
        if last_seen.get(key) is some(earlier) and deposit.time - earlier <= limits.repeat_window {
          is_repeat = true
        }

        last_seen[key] = deposit.time
      }

      if is_repeat and not stuck_rows.has(deposit.row) { repeats.push(deposit) }
    }

    if repeats.size > 0 { found.push(Finding { fault: :repeated, deposits: repeats }) }
  }

  found
}

fn likenesses(deposit: Deposit, limits: Limits) -> List<Likeness> {
  // Someone who leans on the bin, and then tries again, starts from the same reading twice.
  if limits.is_heavy(deposit) { return [:same_weight(deposit.grams())] }
  [:same_weight(deposit.grams()), :same_start(deposit.before)]
}
