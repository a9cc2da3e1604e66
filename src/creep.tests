import ./history { Step, bin_of, faults, rows }

type Noise = Int where -50 <= it <= 50
type Wander = Int where -300 <= it <= 300
type Gain = Int where 0 <= it <= 250
type Jump = Int where -100_000 <= it <= 100_000

const nothing = Verdicts { reported: [], held_back: [] }

fn verdicts(steps: [Step], stuck_rows: [Size] = []) -> Verdicts {
  bin = bin_of(steps)
  find(bin, heavy.follow(bin, Limits {}), Set.of(stuck_rows), Limits {})
}

// Checks a bin with one deposit in each load, which starts from one of these empty weights.
fn creeps(weights: [Int], stuck_rows: [Size] = []) -> List<Finding> {
  var steps = List<Step>()
  for weight in weights { steps += [:haul(none), :tap("a", weight, weight + 800)] }
  verdicts(steps, stuck_rows).reported
}

test "an empty weight that moves 500 g over three emptyings is creeping" {
  expect faults(creeps([0, 167, 334, 501])) == [:creep(from: 0, to: 501)]
  expect faults(creeps([0, -200, -400, -600])) == [:creep(from: 0, to: -600)]
  expect faults(creeps([0, 125, 250, 375, 500])) == [:creep(from: 0, to: 500)]
  expect creeps([0, 125, 250, 375, 499]) == []
  expect creeps([0, 5000, 10_000]) == []
}

test "the period leaves out the steady loads before and after" {
  expect rows(creeps([0, 10, 0, 200, 400, 600, 590, 0, 0])) == [[3, 4, 5, 6]]
}

test "a slow creep is found through small setbacks" {
  weights = List.filled_by(30, day => day * 20 + if day % 2 == 0 { 40 } else { -40 })
  expect faults(creeps(weights)) == [:creep(from: -20, to: 600)]
}

test "a little residue beforehand doesn't hide a creep" {
  expect faults(creeps([90, 0, 200, 400, 600])) == [:creep(from: 0, to: 600)]
}

test "one odd emptying doesn't hide a creep" {
  expect faults(creeps([0, 150, 300, each(4000, -4000), 450, 600])) == [:creep(from: 0, to: 600)]
}

test "a creep that starts again after cleaning is another period" {
  expect rows(creeps([0, 200, 400, 600, 0, 200, 400, 600])) == [[1, 2, 3, 4], [5, 6, 7, 8]]
}

test "a stuck reading and the first reading of the records aren't empty weights" {
  expect creeps([0, 200, 400, 30_000], stuck_rows: [4]) == []

  var steps: List<Step> = [:tap("a", 30_000, 30_800)]
  for weight in [400, 200, 0] { steps += [:haul(none), :tap("a", weight, 900)] }
  expect verdicts(steps) == nothing
}

test "a bin that wasn't emptied when the log says gives no empty weight" {
  logged_early = [(0, 2000), (200, 2200), (400, 2400), (2400, 3400)]
  never_emptied = [(0, 2000), (1950, 4100), (4100, 6000), (5900, 8000), (0, 2000)]
  steps = each(logged_early[..], never_emptied[..])
    .flat_map(((before, after)) => [Step.haul(none), :tap("a", before, after)])
  expect verdicts(steps) == nothing
}

test "one jump amid noise is never a creep, whether it stays or comes back" (
  before: List<Noise>,
  during: List<Noise>,
  after: List<Noise>,
  jump: Jump,
) {
  weights = before.map(noise => Int(noise))
    + during.map(noise => noise + jump)
    + after.map(noise => Int(noise))
  expect creeps(weights) == []
}

test "a plain creep is found, whatever comes before and after it" (
  before: [Wander; 3],
  gains: [Gain; 4],
  after: [Wander; 3],
) {
  // It's just long enough. It rests at both ends, so that neither is a lone odd reading.
  var weights: List<Int> = [0, 0], thirds = 0
  while thirds < 1500 {
    gain = gains.get(weights.size - 2) else min((1500 - thirds).ceil_div(3), 167)
    weights.push(weights[weights.size - 1] + gain)
    thirds += min(gain * 3, 500)
  }

  top = weights[weights.size - 1]
  whole = before.map(weight => Int(weight)) + weights + [top] + after.map(weight => top + weight)
  sign = each(1, -1)
  expect faults(creeps(whole.map(weight => weight * sign)))
    .any(fault => fault is :creep(from, to) and from * sign <= 0 and to * sign >= top)
}

type Bag = Int where 20 <= it <= 3000
type BagCount = Int where 0 <= it <= 3

test "no log of emptyings, however wrong, makes a creep of a drift that's below the limit" (
  days: [(BagCount, [(Bag, Bool); 3]); 8],
) {
  var steps = List<Step>()
  for number, (count, bags) in days {
    var reading = min(number * 160, 480)
    for (grams, follows_logged_emptying) in bags[..count] {
      if follows_logged_emptying { steps.push(:haul(none)) }
      steps.push(:tap("a", reading, reading + grams))
      reading += grams
    }
  }

  expect verdicts(steps) == nothing
}
