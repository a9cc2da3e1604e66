// Finds deposits that charge again for scraps that were already weighed.

import ./bins { Bin }
import ./findings { Finding }
import ./limits { Limits, has_fallen, has_risen, is_same_reading }
import ./records { Deposit, Reading }

// Returns a finding for each load that has repeats. The first record of a visit isn't a repeat.
// Nor is a deposit in `stuck_rows`, whose readings come up again because they're frozen.
pub fn find(bin: Bin, stuck_rows: Set<Size>, limits: Limits) -> List<Finding> {
  // A repeat has an earlier record, and one heavy deposit alone is neither of the two.
  claim every finding in result { holds_repeats(finding, bin, limits) }
  claim every finding in result { bin.holds_all(finding.deposits) }

  var found = List<Finding>(), last_charged = Map<(Text, Int), Moment>()
  for number, load in bin.loads {
    var repeats = List<Deposit>(), readings_seen = Set<(Reading, Reading)>()
    var previous: Deposit? = none

    // Whether `previous` is an old record that was sent again, and not just one that's doubled.
    var is_resent = false

    // Where the reading stands, leaving out heavy deposits and records that only copy another.
    var level = load.deposits.first()?.before else continue
    for at, deposit in load.deposits {
      invariant every repeat in repeats { is_repeat_in(bin, repeat, limits) }
      invariant every key, _ in last_charged { was_charged(bin, number, at, key) }
      invariant if previous is some(last) { load.deposits[..at].has(last) }
      invariant every pair in readings_seen {
        any seen in load.deposits[..at] { seen.before == pair.0 and seen.after == pair.1 }
      }

      is_copy = not readings_seen.add((deposit.before, deposit.after))
      if not has_risen(deposit) and not has_fallen(deposit) { continue }

      // A bin passes through the same readings again if a bag is taken back out, or an emptying
      // isn't logged. The deposits around them show that, unless they're copies too.
      next = deposit_after(bin, number, at)
      is_next_a_copy = next is some(later) and readings_seen.has((later.before, later.after))
      is_stale = is_copy
        and not if has_fallen(deposit) {
          fell_again(deposit, level, previous, is_resent)
        } else {
          fits_in(deposit, level, if is_next_a_copy { none } else { next }, limits)
        }

      if has_risen(deposit) {
        has_same_start =
          previous is some(last) and includes(deposit, last, load.deposits[at + 1..], limits)
        has_same_weight = last_charged.get((deposit.card, deposit.grams())) is some(earlier)
          and deposit.time - earlier <= limits.repeat_window
        is_repeat = is_stale or has_same_start or has_same_weight
        if is_repeat and not stuck_rows.has(deposit.row) { repeats.push(deposit) }
        last_charged[(deposit.card, deposit.grams())] = deposit.time
      }

      is_doubled =
        previous is some(last) and last.before == deposit.before and last.after == deposit.after
      if not is_doubled { is_resent = is_stale }
      if not is_stale and not limits.is_heavy(deposit) { level = deposit.after }
      previous = deposit
    }

    if repeats.size > 0 { found.push(Finding { fault: :repeated, deposits: repeats }) }
  }

  found
}

// An emptying that's logged late puts the next deposit in the next load.
fn deposit_after(bin: Bin, number: Size, at: Size) -> read Deposit? {
  bin.loads[number].deposits.get(at + 1) else bin.loads.get(number + 1)?.deposits.first()
}

// Whether the readings run through an ordinary deposit, which then isn't a stale record. They do if
// it starts from `level`, or if it moves the reading to where the `next` one starts.
fn fits_in(deposit: Deposit, level: Reading, next: read Deposit?, limits: Limits) -> Bool {
  if limits.is_heavy(deposit) or is_same_reading(level, deposit.after) { return false }
  if is_same_reading(level, deposit.before) { return true }
  later = next else return false

  // A heavy deposit's reading may be false, so it only counts against this one if it's at `level`.
  is_same_reading(later.before, deposit.after)
    or (limits.is_heavy(later) and not is_same_reading(later.before, level))
}

// Whether a fall that has an earlier one's readings really happened. It did if it starts from
// `level`, but one that carries on from the `previous` record is as real as that is.
fn fell_again(fall: Deposit, level: Reading, previous: Deposit?, is_resent: Bool) -> Bool {
  if previous is some(last) and is_same_reading(last.after, fall.before) { return not is_resent }
  is_same_reading(level, fall.before)
}

// Whether a deposit started from the same reading as the one before, and so is charged for both.
// It can't be if it's lighter, except where one visit is recorded again as the scale settles.
// A heavy deposit doesn't count, since the reading also goes back when someone leans on the bin.
// `later` has the rest of the load.
fn includes(deposit: Deposit, previous: Deposit, later: [Deposit], limits: Limits) -> Bool {
  deposit.before == previous.before
    and has_risen(previous)
    and (deposit.after > previous.after
      or is_same_reading(deposit.after, previous.after)
      or (limits.is_same_visit(previous, deposit)
        and is_settling(previous, deposit, later, limits)))
    and not limits.is_heavy(deposit)
    and not limits.is_heavy(previous)
}

// Whether a visit's lighter second record is the scale settling, and not a second try after a lean.
// It is if it's only a little lighter, or if the first one's weight is still there afterward.
fn is_settling(first: Deposit, second: Deposit, later: [Deposit], limits: Limits) -> Bool {
  if first.after - second.after <= limits.tolerance_grams { return true }
  next = later.first() else return false
  if not is_same_reading(next.before, first.after) { return false }
  if not limits.is_heavy(next) { return true }

  // A heavy deposit can't make a repeat by itself, so the one after it has to bear it out.
  following = later.get(1) else return false
  is_same_reading(following.before, next.after) or is_same_reading(following.before, first.after)
}

pub spec fn holds_repeats(finding: Finding, bin: Bin, limits: Limits) -> Bool {
  finding.fault == :repeated
    and every deposit in finding.deposits { is_repeat_in(bin, deposit, limits) }
}

spec fn is_repeat_in(bin: Bin, deposit: Deposit, limits: Limits) -> Bool {
  any number, load in bin.loads {
    any at, one in load.deposits { one == deposit and has_original(bin, number, at, limits) }
  }
}

// An earlier record has the same start, or the same card and weight. Both are heavy, or neither is.
spec fn has_original(bin: Bin, number: Int, at: Int, limits: Limits) -> Bool {
  if not (0 <= number < bin.loads.size and 0 <= at < bin.loads[number].deposits.size) {
    return false
  }

  repeat = bin.loads[number].deposits[at]
  grams = repeat.after - repeat.before
  was_charged(bin, number, at, (repeat.card, grams))
    or any original in bin.loads[number].deposits[..at] {
      original.before == repeat.before
        and (original.after - original.before >= limits.heavy_grams)
          == (grams >= limits.heavy_grams)
    }
}

// Whether a card was charged a weight before the deposit at `at` of load `number`.
spec fn was_charged(bin: Bin, number: Int, at: Int, charge: (Text, Int)) -> Bool {
  any earlier, load in bin.loads {
    any turn, one in load.deposits {
      (earlier < number or (earlier == number and turn < at))
        and one.card == charge.0
        and one.after - one.before == charge.1
    }
  }
}
