import random
import ./history { History, Step, history }
import ./month { Trouble, month }

fn items_of(steps: [Step], waived: [Int] = [], limits: Limits = Limits {}) -> List<Item> {
  itemize(history(steps).audit(limits), Set.of(waived), limits)
}

fn billed(steps: [Step], waived: [Int] = []) -> List<Int> {
  items_of(steps, waived).map(item => item.billed)
}

test "a deposit is billed as recorded, even if it's heavy, and a fall earns no refund" {
  steps: List<Step> = [:tap("a", 0, 800), :tap("b", 800, 12_800), :tap("c", 12_800, 12_500)]
  expect billed(steps) == [800, 12_000, 0]
  expect items_of(steps).map(item => item.reasons) == [[], [:heavy], [:fell]]
}

test "a repeated or stuck deposit is billed nothing" {
  expect billed([:tap("a", 0, 800), :wait(2s), :tap("a", 0, 800)]) == [800, 0]
  expect billed([:tap("a", 0, 800), :tap("b", 0, 800), :tap("c", 0, 800)]) == [0, 0, 0]
}

test "a deposit whose weight has gone is billed what stayed" {
  lean = Step.tap("a", 2000, 6000)
  expect billed([lean, :tap("b", 2700, 3000)]) == [700, 300]
  expect billed([lean, :tap("b", 1981, 2281)]) == [0, 300]
  expect billed([lean, :tap("b", 5500, 5800)]) == [4000, 300]
}

test "a healthy scale, a creep and one that reads low are billed as recorded" (seed: u32) {
  trouble = each(Trouble.healthy, Trouble.zero_creeps(5), Trouble.misreads(5, 90))
  items = items_of(month(seed, trouble))
  expect items.size == 600
  expect items.all(item => item.billed == item.deposit.after - item.deposit.before)
}

test "spare grams go to the largest remainders, and a tie to the first" {
  expect share(10, [3, 5, 6]) == [2, 4, 4]
  expect share(5000, [2000, 2000, 2000]) == [1667, 1667, 1666]
  expect share(1, [0, 7, 7]) == [0, 1, 0]
}

test "the largest weights are shared without overflow" {
  expect share(1_000_000_000, List.filled(3, 2_000_000_000))
    == [333_333_334, 333_333_333, 333_333_333]
}

const high_load: List<Step> = [:tap("a", 0, 2000), :tap("b", 2000, 6000), :haul(4500)]

test "the loads of a scale that reads high are billed the hauler's weight, once it's reported" {
  expect billed(high_load + high_load + high_load) == [1500, 3000, 1500, 3000, 1500, 3000]
  expect billed(high_load + high_load) == [2000, 4000, 2000, 4000]
}

test "a bias that's held back takes nothing off" {
  heavy_load: List<Step> = [:tap("a", 0, 12_000), :haul(9000)]
  expect billed(high_load + heavy_load + high_load) == [2000, 4000, 12_000, 2000, 4000]
}

test "a load isn't topped up to the hauler's weight after its lean is taken off" {
  leaned_on: List<Step> = [:tap("a", 0, 3000), :tap("b", 3000, 5500), :tap("c", 3500, 4000)]
  expect billed(high_load + high_load + leaned_on + [Step.haul(4500)])[4..] == [3000, 500, 500]
}

test "a waived deposit is billed nothing, and keeps its reasons" {
  steps: List<Step> = [:tap("a", 0, 800), :tap("b", 800, 12_800), :tap("c", 12_800, 12_500)]
  expect billed(steps, waived: [2, 3]) == [800, 0, 0]
  expect items_of(steps, waived: [2]).map(item => (item.reasons, item.is_waived))
    == [([], false), ([:heavy], true), ([:fell], false)]
}

test "a waived deposit's reading still shows what stayed of the one before it" {
  steps: List<Step> = [:tap("a", 2000, 6000), :tap("b", 2700, 14_700)]
  expect billed(steps, waived: [2]) == [700, 0]
  expect billed(steps, waived: [1]) == [0, 12_000]
}

test "the rest of a shared load share the hauler's weight, but aren't topped up to it" {
  steps = high_load
    + high_load
    + [:tap("a", 0, 1000), :tap("b", 1000, 3000), :tap("c", 3000, 6000), :haul(4500)]
  expect billed(steps)[4..] == [750, 1500, 2250]
  expect billed(steps, waived: [5]) == [1500, 3000, 1500, 3000, 0, 1800, 2700]
  expect billed(steps, waived: [6])[4..] == [1000, 0, 3000]
  expect billed(steps, waived: [5, 6, 7])[4..] == [0, 0, 0]
}

test "waiving a heavy deposit doesn't release the bias that it holds back" {
  heavy_load: List<Step> = [:tap("a", 0, 12_000), :haul(9000)]
  expect billed(high_load + heavy_load + high_load, waived: [3]) == [2000, 4000, 0, 2000, 4000]
}

// What may go wrong with a deposit.
type Mishap = repeated | frozen | leaned_on | heavy | fell

// Ten days at a bin whose scale mostly reads high. Bags come in few sizes, so that shares tie.
fn troubled_days(seed: u32) -> History {
  var rng = random.new(u64(seed)), steps = List<Step>()
  for _ in 0..10 {
    var reading = 0
    for turn in 0..3 + rng.below(6) {
      card = "card {turn}"
      var grams = 700 * (1 + rng.below(3))
      mishap = Mishap.all.get(rng.below(30))
      if mishap == :heavy { grams = 12_000 }
      if mishap == :fell { grams = -200 }
      lean = if mishap == :leaned_on { 400 + rng.below(1000) } else { 0 }
      tap = Step.tap(card, reading, reading + grams + lean)
      steps.push(tap)
      if mishap == :repeated { steps += [:wait(2s), tap] }
      if mishap == :frozen { steps += [tap, tap] }
      reading += grams
    }

    steps.push(:haul(HauledGrams.of(reading * (60 + rng.below(40)) / 100)))
  }

  history(steps)
}

// The rules for one load, as they're worded for the manager: from the review list's reasons.
fn plainly_billed(load: [Deposit], reasons: [[Reason]], waived: [Int], hauled: Int?) -> List<Int> {
  weights = List.filled_by(load.size, at => {
    if waived.has(load[at].row) { return 0 }
    if reasons[at].has(:repeated) or reasons[at].has(:stuck) { return 0 }
    end = if reasons[at].has(:gone) { load[at + 1].before } else { load[at].after }
    max(end - load[at].before, 0)
  })

  total = weights.sum()
  limit = hauled else return weights
  if total <= limit or not reasons[0].has(:reads_high) { return weights }

  var shares = weights.map(weight => weight * limit / total)
  var remainders = weights.map(weight => weight * limit % total)
  while shares.sum() < limit {
    var largest = 0
    for at, remainder in remainders {
      if remainder > remainders[largest] { largest = at }
    }

    shares[largest] += 1
    remainders[largest] = -1
  }

  shares
}

test "troubled days are billed as a plain reading of the rules has it" (seed: u32) {
  both = troubled_days(seed)
  outcome = both.audit()
  var rng = random.new(u64(seed))
  percent_waived = each(0, 15, 100)
  waived = outcome.charges
    .map(charge => Int(charge.deposit.row))
    .filter(_ => rng.below(100) < percent_waived)
  var expected = List<Item>(), start = Moment.epoch()
  for emptying in both.emptyings {
    load = both.deposits.filter(deposit => start < deposit.time <= emptying.time)
    reasons =
      load.map(one => outcome.charges.first_where(charge => charge.deposit == one)?.reasons else [])
    for at, grams in plainly_billed(load, reasons, waived, emptying.hauled) {
      is_waived = waived.has(load[at].row)
      expected.push(Item { deposit: load[at], billed: grams, reasons: reasons[at], is_waived })
    }

    start = emptying.time
  }

  expect itemize(outcome, Set.of(waived), Limits {}) == expected
}

test "a month on a scale that reads 10% high is billed what was hauled" (seed: u32) {
  steps = month(seed, :misreads(0, 110))
  expect billed(steps).sum() == history(steps).emptyings.sum(emptying => emptying.hauled else 0)
}

test "troubled days have each other fault within a bias that's reported" {
  var seen = List<Reason>()
  for seed in 0..40 {
    for charge in troubled_days(u32(seed)).audit().charges {
      if charge.reasons.has(:reads_high) { seen.extend(charge.reasons) }
    }
  }

  expect seen.has(each(Reason.repeated, Reason.stuck, Reason.gone, Reason.heavy, Reason.fell))
}
