import ./history { Step, bin_of, rows }

fn repeated(steps: [Step]) -> List<List<Size>> { rows(find(bin_of(steps), Set(), Limits {})) }

test "the same readings twice in one load are a repeat, whenever and whoever" {
  card = each("a", "c")
  expect repeated([:tap("a", 0, 500), :tap("b", 500, 900), :tap(card, 0, 500)]) == [[3]]
  expect repeated([:tap("a", 0, 500), :haul(500), :tap(card, 0, 500)]) == []
}

test "one card's same weight is a repeat only within a minute" {
  expect repeated([:tap("a", 0, 500), :wait(60s), :tap("a", 500, 1000)]) == [[2]]
  expect repeated([:tap("a", 0, 500), :wait(61s), :tap("a", 500, 1000)]) == []
}

test "a visit that's recorded again as the scale settles is a repeat" {
  expect repeated([:tap("a", 0, 500), :wait(2s), :tap("a", 0, 520)]) == [[2]]
}

test "a deposit that's charged for the previous resident's scraps too is a repeat" {
  expect repeated([:tap("a", 900, 1400), :tap("b", 900, 2100)]) == [[2]]
  expect repeated([:tap("a", 900, 910), :tap("b", 900, 2100)]) == []
}

test "a second bag, a neighbor's equal bag and an empty tap aren't repeats" {
  expect repeated([:tap("a", 0, 500), :wait(20s), :tap("a", 500, 1100)]) == []
  expect repeated([:tap("a", 0, 500), :wait(20s), :tap("b", 500, 1000)]) == []
  expect repeated([:tap("a", 500, 500), :wait(5s), :tap("a", 500, 500)]) == []
}

test "leaning on the bin and trying again isn't a repeat" {
  expect repeated([:tap("a", 0, 30_000), :wait(20s), :tap("a", 0, 700)]) == []
}

test "a heavy deposit that's recorded twice is a repeat like any other" {
  expect repeated([:tap("a", 0, 30_000), :wait(1s), :tap("a", 0, 30_000)]) == [[2]]
}

test "each load's repeats make one finding" {
  load: List<Step> = [:tap("a", 0, 500), :tap("a", 0, 500), :tap("a", 0, 500), :haul(500)]
  expect repeated(load + load) == [[2, 3], [5, 6]]
}

test "a deposit after a bag was taken back out isn't a repeat" {
  after = each(900, 1200)
  expect repeated([:tap("a", 500, 900), :tap("a", 900, 500), :tap("b", 500, after)]) == []
}

test "a lighter deposit after an emptying that isn't logged doesn't include the one before" {
  expect repeated([:tap("a", 0, 2000), :tap(each("a", "b"), 0, 1500)]) == []
}

test "two days that begin alike aren't a repeat, although the emptying between isn't logged" {
  day: List<Step> = [:tap("a", 0, 800), :tap("b", 800, 3000)]
  expect repeated(day + [Step.tap("a", 0, 800), :tap("c", 800, 2100)]) == []
}

test "records that are sent again are repeats, wherever the reading then carries on" {
  sent: List<Step> = [:tap("a", 0, 500), :tap("b", 500, 500), :tap("c", 500, 900)]
  next = each([Step.tap("d", 900, 1500)], [Step.haul(900), :tap("d", 0, 600)], List<Step>())
  expect repeated(sent + sent + next) == [[4, 6]]
  expect repeated(sent + sent[..1] + next) == [[4]]
}

test "a real heavy deposit doesn't hide a record that's sent again beside it" {
  taps: List<Step> = [:tap("a", 0, 500), :tap("b", 500, 900)]
  heavy = Step.tap("c", 900, 30_900)
  expect repeated(taps + [heavy, taps[0]]) == [[4]]
  expect repeated(taps + [taps[0], heavy]) == [[3]]
}

test "a false heavy reading doesn't make a repeat after a bag was taken back out" {
  taps: List<Step> = [:tap("a", 0, 800), :tap("a", 800, 0), :tap("b", 0, 30_000), :tap("c", 0, 800)]
  expect repeated(taps) == []
}

test "a visit that settles lower is a repeat" {
  expect repeated([:tap("a", 0, 600), :wait(2s), :tap("a", 0, 500)]) == [[2]]
}

const tried_twice: List<Step> = [:tap("a", 0, 3000), :wait(30s), :tap("a", 0, 1000)]

test "a visit that settles far lower is a repeat if its load carries on from the first record" {
  expect repeated(tried_twice + [Step.tap("b", each(2981, 3019), 4000)]) == [[2]]
  expect repeated(tried_twice + [Step.tap("b", each(1000, 2980, 3020), 4000)]) == []
  expect repeated(tried_twice + [Step.haul(none), :tap("b", 3000, 4000)]) == []
  expect rows(find(bin_of(tried_twice), Set(), Limits { tolerance_grams: 2000 })) == [[2]]
}

test "a heavy deposit makes a repeat of a second try only if the next deposit bears it out" {
  steps = tried_twice + [Step.tap("b", 3000, 33_000)]
  expect repeated(steps) == []
  expect repeated(steps + [Step.tap("c", 1000, 2000)]) == []
  expect repeated(steps + [Step.tap("c", each(3000, 33_000), 34_000)]) == [[2]]
}

test "a false heavy reading doesn't make a repeat of a day that begins like the last" {
  taps: List<Step> = [
    :tap("a", 0, 800),
    :tap("b", 800, 3000),
    :tap("a", 0, 800),
    :tap("c", 800, 900),
  ]
  at = each(0..=4)
  heavy = each(Step.tap("d", 800, 30_800), :tap("d", -29_200, 800))
  expect repeated(taps[..at] + [heavy] + taps[at..]) == []
}

// How a day at a working scale goes. Any two of them have readings in common.
type Routine = usual | a_bag_is_taken_back | one_big_bag

// How many deposits late an emptying is logged.
type Lateness = Int where -5 <= it <= 5

fn readings_on(routine: Routine, number: Int) -> List<Int> {
  midday = 1000 + number
  match routine {
    :usual => [0, 800, midday, 7000, 7600]
    :a_bag_is_taken_back => [0, 800, midday, 800, midday, 800, midday + 4000]
    // A lone bag that a heavier one follows reads just as if that were charged for both.
    :one_big_bag => [0, 9000 - number * 20]
  }
}

test "a working scale has no repeats, whichever emptyings are missing or mistimed" (
  days: [(Routine, Lateness?); 6],
) {
  var taps = List<Step>(), logged_before = List<Int>()
  for number, (routine, lateness) in days {
    readings = readings_on(routine, number)
    for at in 1..readings.size { taps.push(:tap("a", readings[at - 1], readings[at])) }
    if lateness is some(late) { logged_before.push(taps.size + late) }
  }

  var steps = List<Step>()
  for at, tap in taps {
    if logged_before.has(at) { steps.push(:haul(none)) }
    steps.push(tap)
  }

  expect repeated(steps) == []
}

// No two of a load's readings are alike, unless only empty taps came between them.
type Change = bag(Kilograms) | fall(Spill) | empty_tap
type Kilograms = Int where 1 <= it <= 9
type Spill = Int where 20 <= it <= 120
type Place = Int where 0 <= it <= 8

fn taps_through(levels: [Int]) -> List<Step> {
  List.filled_by(levels.size - 1, at => Step.tap("a", levels[at], levels[at + 1]))
}

// The rows that charge something, where these taps are the rows after `offset`.
fn charging_rows(taps: [Step], offset: Int) -> List<Size> {
  List
    .filled_by(taps.size, at => Size(offset + at + 1))
    .filter(row => taps[row - offset - 1] is :tap(_, before, after) and after > before)
}

test "whichever records are sent again, just the copies that charge something are repeats" (
  changes: [Change; 8],
  places: [Place; 3],
) {
  var levels: List<Int> = [0]
  for at, change in changes {
    levels.push(
      levels[at] + match change {
        :bag(kilograms) => kilograms * 1000
        :fall(grams) => -grams
        :empty_tap => 0
      }
    )
  }

  taps = taps_through(levels)
  [start, end, at] = places.sorted() else panic("there are three places")
  found = repeated(taps[..at] + taps[start..end] + taps[at..])
  expect found.flat_map(load => load) == charging_rows(taps[start..end], at)
}

// With so few weights in the bin, the same bags often go in and come out again.
type Bags = Int where 0 <= it <= 3

test "bags that go in and out make no repeat, and hide no record that's doubled" (
  counts: [Bags; 9],
) {
  taps = taps_through(counts.map(count => count * 2000)[..])
  expect repeated(taps) == []

  doubled = taps.flat_map(tap => [tap, tap])
  expect repeated(doubled).flat_map(load => load) == charging_rows(taps, 0).map(row => row * 2)
}

test "a bag that went in, out and in again is only charged again if that's all sent again" {
  taps = taps_through([0, 3000, 5000, 3000, 5000])
  expect repeated(taps + taps) == [[5, 6, 8]]
  expect repeated(taps + taps[2..]) == []
}
