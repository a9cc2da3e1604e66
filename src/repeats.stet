// Finds deposits that charge again for scraps that were already weighed. There are three ways:
//
// - An earlier record of the load is sent again.
// - A deposit starts where the previous one did, and so is charged for both.
// - One card is charged the same weight again within the repeat window.

import ./bins { Bin }
import ./findings { Finding }
import ./limits { Limits, has_fallen, has_risen, is_same_reading, is_still }
import ./records { Deposit, Reading }

// Returns a finding for each load that has repeats. The first record of a visit isn't a repeat.
// Nor is a deposit in `stuck_rows`, whose readings come up again because they're frozen.
pub fn find(bin: Bin, stuck_rows: Set<Size>, limits: Limits) -> List<Finding> {
  // A repeat has an earlier record, and one heavy deposit alone is neither of the two.
  claim every finding in result { holds_repeats(finding, bin, limits) }
  claim every finding in result { bin.holds_all(finding.deposits) }

  var found = List<Finding>(), last_charged = Map<(Text, Int), Moment>()
  for number, load in bin.loads {
    if load.deposits.is_empty() { continue }
    resent = resent_records(load.deposits, bin.loads.get(number + 1)?.deposits.first(), limits)
    var repeats = List<Deposit>()
    for at, deposit in load.deposits {
      invariant every repeat in repeats { is_repeat_in(bin, repeat, limits) }
      invariant every key, _ in last_charged { was_charged(bin, number, at, key) }

      if not has_risen(deposit) { continue }
      is_repeat = resent[at]
        or is_charged_for_previous(load.deposits, at, limits)
        or is_charged_again(deposit, last_charged, limits)
      if is_repeat and not stuck_rows.has(deposit.row) { repeats.push(deposit) }
      last_charged[(deposit.card, deposit.grams())] = deposit.time
    }

    if repeats.size > 0 { found.push(Finding { fault: :repeated, deposits: repeats }) }
  }

  found
}

// A deposit's readings before and after.
type Readings = (Reading, Reading)

fn readings_of(deposit: Deposit) -> Readings { (deposit.before, deposit.after) }

// A record in which the reading rose or fell.
type Move { readings: Readings, is_resent: Bool }

// Returns, for each of a load's deposits, whether it's an old record that was sent again. Having an
// earlier one's readings isn't enough, since a bin passes through them again if a bag is taken back
// out, or an emptying isn't logged. `following` opens the next load, and comes straight after this
// one's last deposit if the emptying was logged late.
fn resent_records(deposits: [Deposit], following: read Deposit?, limits: Limits) -> List<Bool> {
  claim result.size == deposits.size
  claim every at, is_resent in result {
    if is_resent {
      has_readings(deposits[..at], deposits[at].before, deposits[at].after)
    }
  }

  var resent = List.filled(deposits.size, false), seen = Set<Readings>(), last_move: Move? = none

  // Where the reading stands, leaving out heavy deposits and records that were sent again.
  var level = deposits.first()?.before else return resent
  for at, deposit in deposits {
    invariant every pair in seen { has_readings(deposits[..at], pair.0, pair.1) }

    readings = readings_of(deposit)
    is_new = seen.add(readings)
    if is_still(deposit) { continue }
    if not is_new {
      next: read Deposit? = deposits.get(at + 1) else following
      resent[at] = not if has_fallen(deposit) {
        fell_again(deposit, level, last_move)
      } else {
        rose_again(deposit, level, next, seen, limits)
      }
    }

    // A move that's recorded twice in a row is as real as it was the first time.
    if last_move?.readings != readings { last_move = Move { readings, is_resent: resent[at] } }
    if not resent[at] and not limits.is_heavy(deposit) { level = deposit.after }
  }

  resent
}

// Whether a fall that has an earlier one's readings really happened. It did if it starts from
// `level`, but one that carries on from the last move is as real as that is.
fn fell_again(fall: Deposit, level: Reading, last_move: Move?) -> Bool {
  if last_move is some(last) and is_same_reading(last.readings.1, fall.before) {
    return not last.is_resent
  }

  is_same_reading(level, fall.before)
}

// Whether a rise that has an earlier one's readings really happened. An ordinary one did if it
// starts from `level`, or if the `next` deposit is new and starts where it ended.
fn rose_again(
  rise: Deposit,
  level: Reading,
  next: read Deposit?,
  seen: Set<Readings>,
  limits: Limits,
) -> Bool {
  if limits.is_heavy(rise) or is_same_reading(level, rise.after) { return false }
  if is_same_reading(level, rise.before) { return true }
  later = next else return false
  if seen.has(readings_of(later)) { return false }

  // A heavy deposit's reading may be false, so it only counts against this one if it's at `level`.
  is_same_reading(later.before, rise.after)
    or (limits.is_heavy(later) and not is_same_reading(later.before, level))
}

// Whether the deposit at `at` started from the same reading as the last one that weighed anything.
// It can't be charged for both if it's lighter, except where one visit is recorded again as the
// scale settles. A heavy deposit doesn't count, since the reading also goes back when someone leans
// on the bin.
fn is_charged_for_previous(deposits: [Deposit], at: Size, limits: Limits) -> Bool {
  deposit = deposits[at]
  previous = deposits[..at].last_where(one => not is_still(one)) else return false
  if deposit.before != previous.before or not has_risen(previous) { return false }
  if limits.is_heavy(deposit) or limits.is_heavy(previous) { return false }
  if deposit.after > previous.after or is_same_reading(deposit.after, previous.after) {
    return true
  }

  limits.is_same_visit(previous, deposit)
    and is_settling(previous, deposit, deposits[at + 1..], limits)
}

// Whether a visit's lighter second record is the scale settling, and not a second try after a lean.
// It is if it's only a little lighter, or if the first one's weight is still there afterward.
// `later` has the rest of the load.
fn is_settling(first: Deposit, second: Deposit, later: [Deposit], limits: Limits) -> Bool {
  if first.after - second.after <= limits.tolerance_grams { return true }
  next = later.first() else return false
  if not is_same_reading(next.before, first.after) { return false }
  if not limits.is_heavy(next) { return true }

  // A heavy deposit can't make a repeat by itself, so the one after it has to bear it out.
  following = later.get(1) else return false
  is_same_reading(following.before, next.after) or is_same_reading(following.before, first.after)
}

// `last_charged` says when each card was last charged each weight.
fn is_charged_again(
  deposit: Deposit,
  last_charged: Map<(Text, Int), Moment>,
  limits: Limits,
) -> Bool {
  last_charged.get((deposit.card, deposit.grams())) is some(earlier)
    and deposit.time - earlier <= limits.repeat_window
}

pub spec fn holds_repeats(finding: Finding, bin: Bin, limits: Limits) -> Bool {
  finding.fault == :repeated
    and every deposit in finding.deposits { is_repeat_in(bin, deposit, limits) }
}

spec fn is_repeat_in(bin: Bin, deposit: Deposit, limits: Limits) -> Bool {
  any number, load in bin.loads {
    any at, one in load.deposits { one == deposit and has_original(bin, number, at, limits) }
  }
}

// An earlier record has the same start, or the same card and weight. Both are heavy, or neither is.
spec fn has_original(bin: Bin, number: Int, at: Int, limits: Limits) -> Bool {
  if not (0 <= number < bin.loads.size and 0 <= at < bin.loads[number].deposits.size) {
    return false
  }

  repeat = bin.loads[number].deposits[at]
  grams = repeat.after - repeat.before
  was_charged(bin, number, at, (repeat.card, grams))
    or any original in bin.loads[number].deposits[..at] {
      original.before == repeat.before
        and (original.after - original.before >= limits.heavy_grams)
          == (grams >= limits.heavy_grams)
    }
}

// Whether a card was charged a weight before the deposit at `at` of load `number`.
spec fn was_charged(bin: Bin, number: Int, at: Int, charge: (Text, Int)) -> Bool {
  any earlier, load in bin.loads {
    any turn, one in load.deposits {
      (earlier < number or (earlier == number and turn < at))
        and one.card == charge.0
        and one.after - one.before == charge.1
    }
  }
}

spec fn has_readings(deposits: [Deposit], before: Int, after: Int) -> Bool {
  any one in deposits { one.before == before and one.after == after }
}
