import ./history { Step, audit_of, faults, history, rows }
import ./month { Trouble, days, deposits_per_day, month }

// The day of the month on which a trouble begins.
type Onset = Int where 0 <= it <= 24

test "a frozen pair of readings is one fault, and not also a run of repeats" {
  found = history([:tap("a", 0, 800), :tap("b", 0, 800), :tap("c", 0, 800)]).findings()
  expect faults(found) == [:stuck]
  expect rows(found) == [[1, 2, 3]]
}

test "a scale that overcharges by repeats isn't said to read low" {
  load: List<Step> = [:tap("a", 0, 1000), :tap("b", 0, 3000), :tap("c", 3000, 4000), :haul(4000)]
  outcome = audit_of([Step.haul(none)] + load + load + load)
  expect faults(outcome.bins[0].findings) == [:repeated, :repeated, :repeated]
  expect outcome.charges.map(charge => charge.deposit.row) == [2, 5, 8]
}

// Returns each finding's reason, and the first and last day of its period.
fn periods(seed: u32, trouble: Trouble) -> List<(findings.Reason, Int, Int)> {
  both = history(month(seed, trouble))
  both.findings().map(finding => {
    first = both.emptyings.count(emptying => emptying.time < finding.start()) - 1
    last = both.emptyings.count(emptying => emptying.time < finding.end()) - 1
    (finding.reason(), first, last)
  })
}

test "a healthy month has nothing to review" (seed: u32) {
  expect audit_of(month(seed, :healthy)).charges == []
}

test "each fault is found on its own days, and isn't taken for another" (seed: u32, day: Onset) {
  expect periods(seed, :records_twice(day)) == [(:repeated, day, day)]
  expect periods(seed, :freezes(day)) == [(:stuck, day, day)]
  expect periods(seed, :misreads(day, 110)) == [(:reads_high, day, days - 1)]
  expect periods(seed, :misreads(day, 90)) == [(:reads_low, day, days - 1)]

  // Residue can hide the first day's creep.
  expect periods(seed, :zero_creeps(day)) is [(:creep, first, last)]
    and day <= first <= day + 1
    and last == days - 1
}

test "every charge on a scale that reads high is listed, and no other" (seed: u32, day: Onset) {
  listed = audit_of(month(seed, :misreads(day, 110))).charges.map(charge => Int(charge.deposit.row))
  first = day * deposits_per_day + 1
  expect listed == List.filled_by((days - day) * deposits_per_day, at => first + at)
}

test "a file that holds everything twice lists each copy once, and shows no bias" (seed: u32) {
  both = history(month(seed, :healthy))
  copies = both.deposits.map(deposit => Deposit { ..deposit, row: deposit.row + 1000 })
  charges = run(both.deposits + copies, both.emptyings, Limits {}).charges
  expect charges.map(charge => charge.deposit) == copies.filter(deposit => deposit.grams() > 0)
  expect charges.all(charge => charge.reasons == [:repeated])
}

test "the order of the files' rows doesn't matter" (seed: u32, day: Onset) {
  both = history(month(seed, :misreads(day, 110)))
  expect run(both.deposits.reversed(), both.emptyings.reversed(), Limits {}) == both.audit()
}

type Minutes = Int where -100 <= it <= 100

test "emptyings that are logged early or late don't make a suspect of a healthy bin" (
  seed: u32,
  errors: [Minutes; 8],
) {
  var both = history(month(seed, :healthy))
  for day, minutes in errors { both.emptyings[day + 1].time += 1m * minutes }
  expect both.findings() == []
}

type Bag = Int where 100 <= it <= 2000
type Lean = Int where 501 <= it <= 15_000

test "just those who paid for weight that never stayed in the bin are listed" (
  visits: [(Bag, Lean?); 8],
) {
  var steps = List<Step>(), reading = 0, overcharged = List<Int>(), ends = List<Int>()
  for at, (bag, lean) in visits {
    steps.push(:tap("card {at}", reading, reading + bag + (lean else 0)))
    ends.push(reading + bag + (lean else 0))
    reading += bag
    if lean is not none { overcharged.push(at + 1) }
  }

  // Leans that happen to end on one reading are a stuck run, as the next test shows.
  ends.push(reading + 300)
  for at in 2..ends.size {
    if (ends[at - 2] - ends[at - 1]).abs() < 20 and (ends[at - 1] - ends[at]).abs() < 20 { return }
  }

  outcome = audit_of(steps + [Step.tap("last", reading, reading + 300), :haul(reading + 300)])
  expect outcome.charges.map(charge => Int(charge.deposit.row)) == overcharged
  expect outcome.charges.all(charge => charge.reasons.last()?.label == "weight gone")
  expect outcome.bins[0].findings == []
}

test "two leans and a bag that all end on one reading can't be told from a stuck scale" {
  outcome = audit_of([:tap("a", 0, 682), :tap("b", 100, 701), :tap("c", 200, 682)])
  expect faults(outcome.bins[0].findings) == [:stuck]
  expect rows(outcome.bins[0].findings) == [[1, 2, 3]]
}

type Flicker = Int where 0 <= it <= 19
type Visit = Int where 0 <= it <= 3
type FrozenVisits = Int where 3 <= it <= 6

// Each resident tips in a bag. The scale shows the true weight, except that the readings in
// `frozen` flicker just above `stuck_at`. A load's readings are numbered from 0, two to a visit.
fn stuck_load(visits: [(Bag, Flicker, Flicker)], frozen: [Int], stuck_at: Int) -> List<Step> {
  var steps = List<Step>(), in_bin = 0
  for at, (bag, flicker_before, flicker_after) in visits {
    before = if frozen.has(at * 2) { stuck_at + flicker_before } else { in_bin }
    in_bin += bag
    after = if frozen.has(at * 2 + 1) { stuck_at + flicker_after } else { in_bin }
    steps.push(:tap("card {at}", before, after))
  }

  steps + [Step.haul(in_bin)]
}

fn rows_listed_as(reason: findings.Reason, steps: [Step]) -> List<Int> {
  listed = audit_of(steps).charges.filter(charge => charge.reasons.has(reason))
  listed.map(charge => Int(charge.deposit.row))
}

test "just those who got a frozen reading are listed as stuck, whenever the scale comes free" (
  visits: [(Bag, Flicker, Flicker); 9],
  first: Visit,
  count: FrozenVisits,
) {
  // It comes free between two visits, or as the next bag lands.
  frozen = List.filled_by(count * 2 + each(0, 1), at => first * 2 + at)
  steps = stuck_load(visits, frozen, visits[..first].sum(visit => Int(visit.0)))
  var affected = frozen.map(reading => reading / 2 + 1).filter(row => row <= visits.size)
  affected.dedup()
  expect rows_listed_as(:stuck, steps) == affected
}

test "a frozen reading before or after lists just its own visits, however it flickers" (
  visits: [(Bag, Flicker, Flicker); 9],
  first: Visit,
  count: FrozenVisits,
) {
  (side, bags_shown) = each((0, first), (1, first + count))
  frozen = List.filled_by(count, at => (first + at) * 2 + side)
  steps = stuck_load(visits, frozen, visits[..bags_shown].sum(visit => Int(visit.0)))
  expect rows_listed_as(:stuck, steps) == List.filled_by(count, at => first + at + 1)
}

test "nobody pays unlisted for a neighbor's bag if a scale comes only half free" (
  visits: [(Bag, Flicker, Flicker); 9],
) {
  // Three visits weigh nothing, and then only the reading before stays frozen.
  count = each(3..=6)
  frozen = List.filled_by(6, at => at) + List.filled_by(count, at => 6 + at * 2)
  expect audit_of(stuck_load(visits, frozen, 0)).charges.map(charge => Int(charge.deposit.row))
    == List.filled_by(3 + count, at => at + 1)
}

type Pause = Int where 1 <= it <= 120

// Which of a visit's two records is wrong, where both start from the true reading.
type Slip = first_leans(Lean) | second_is_short(Bag)

test "of a visit's two records, the one whose weight isn't in the bin is listed" (
  visits: [(Bag, Slip?, Pause); 6],
) {
  var steps = List<Step>(), reading = 0, row = 0, expected = List<(Int, findings.Reason)>()
  for at, (bag, slip, pause) in visits {
    grams = bag + 2020
    real = Step.tap("card {at}", reading, reading + grams)
    match slip {
      some(:first_leans(lean)) => {
        steps += [:tap("card {at}", reading, reading + grams + lean), :wait(1s * pause), real]
        expected.push((row + 1, :gone))
      }
      some(:second_is_short(short)) => {
        steps += [real, :wait(500ms * pause), :tap("card {at}", reading, reading + grams - short)]
        expected.push((row + 2, :repeated))
      }
      none => steps.push(real)
    }

    row += if slip is none { 1 } else { 2 }
    reading += grams
  }

  charges = audit_of(steps + [Step.tap("last", reading, reading + 300)]).charges
  expect charges.map(one => (Int(one.deposit.row), one.reasons[one.reasons.size - 1])) == expected
}
