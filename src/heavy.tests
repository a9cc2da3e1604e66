// One unusually heavy deposit never condemns a scale, wherever it comes and whatever becomes of it.
import ./audit
import ./days { Day, Fate, Heavy, heavy_deposits, is_disguised, records_of, unruly_days }
import ./findings { Reason }
import ./history { History, Step, audit_of, history }
import ./report

// The reason for each fault that's reported.
fn reported(days: [Day], heavy: Heavy? = none) -> List<Reason> {
  records_of(days, heavy).findings().map(one => one.reason())
}

fn is_suspect(steps: [Step]) -> Bool { history(steps).findings().size > 0 }

// Returns the heavy deposits with which the bin is suspect.
fn condemning(days: [Day], grams: Int = 30_000) -> List<Heavy> {
  heavy_deposits(days, grams).filter(heavy => reported(days, heavy).size > 0)
}

// What the hauler makes of a load of 5,000 g.
table HaulerWeight | grams: Int {
  less             | 4000
  same             | 5000
  more             | 6000
}

fn six_days(hauls: [HaulerWeight], heavy_day: Int?, fate: Fate) -> List<Step> {
  var steps: List<Step> = [:haul(none)]
  for day, haul in hauls {
    steps.push(:tap("a", 0, 2000))
    if day == heavy_day { steps += [:wait(9s), :tap("b", 2000, 32_000)] }
    in_bin = if day == heavy_day and fate != :leaned_on_the_bin { 30_000 } else { 0 }
    hauled = if day == heavy_day and fate == :hauled { 30_000 } else { 0 }
    steps += [:wait(9s), :tap("b", 2000 + in_bin, 5000 + in_bin), :haul(haul.grams + hauled)]
  }

  steps
}

test "a heavy deposit never makes a suspect of a bin that wasn't one, in any six days" {
  for pattern in 0..3.pow(6) {
    hauls = List.filled_by(6, day => HaulerWeight.all[pattern / 3.pow(day) % 3])
    if is_suspect(six_days(hauls, none, :hauled)) { continue }
    for day in 0..6 {
      for fate in [Fate.hauled, :only_the_scale_saw_it, :leaned_on_the_bin] {
        outcome = audit_of(six_days(hauls, day, fate))
        expect outcome.bins[0].findings == []
        reasons: List<Reason> = if fate == :leaned_on_the_bin { [:heavy, :gone] } else { [:heavy] }

        expect outcome.charges.map(charge => charge.reasons) == [reasons]
      }
    }
  }
}

const low = Day { hauler_error: 1000 }

test "a heavy deposit that's hauled with the load before its own doesn't complete a bias" {
  days = [low, low, Day { logged_late: -5m }, Day { bags: each([2100, 3000], List<Int>()) }]
  expect reported(days) == []
  expect condemning(days) == []
}

test "a heavy deposit that's hauled with the load after its own doesn't complete a bias" {
  days = [
    Day { bags: each([2100, 3000], List<Int>()), logged_late: each(8m, 0m) },
    Day {},
    low,
    low,
  ]
  expect reported(days) == []
  expect condemning(days) == []
}

test "a heavy deposit that's logged a day early and hauled a day late doesn't complete a bias" {
  days = [Day { bags: [2100, 3000], logged_late: each(8m, 18m) }, Day {}, Day {}, low, low]
  expect reported(days) == []
  expect condemning(days) == []
}

test "a heavy deposit doesn't complete a bias where only the hauler's weights show it strayed" {
  swapped: List<Day> = [low, low, Day { logged_late: 18m }, Day { bags: [], logged_late: -15m }]
  left_behind: List<Day> = [
    Day { bags: [] },
    Day { bags: [], logged_late: 12m },
    Day { bags: [6500, 600], hauler_error: 7500 },
    low,
  ]
  days = each(swapped, left_behind)
  expect reported(days) == []
  expect condemning(days) == []
}

test "a heavy deposit that's hauled three loads after its own doesn't complete a bias" {
  late: List<Day> = [Day { bags: [1980], logged_late: 18m }, Day { bags: [], logged_late: 18m }]
  days = late + [Day { bags: [1349, 877] }, Day {}, low, low]
  expect reported(days) == []
  expect condemning(days) == []
}

test "a heavy deposit that's hauled with its own load doesn't hide a bias beside it" {
  heavy = Heavy { day: each(0, 4), turn: each(0..3), fate: :hauled }
  expect reported([Day {}, low, low, low, Day {}], heavy) == [:reads_low]
}

test "no heavy deposit in another load hides a scale that reads high" {
  high = Day { hauler_error: -1000 }
  fate = each(Fate.hauled, :only_the_scale_saw_it, :leaned_on_the_bin, :lifted_the_bin)
  heavy = Heavy { day: each(0, 4), turn: each(0..3), fate }
  expect reported([Day {}, high, high, high, Day {}], heavy) == [:reads_high]
}

test "a long bias is reported whole, although a heavy deposit may have strayed into it" {
  both = records_of([Day {}, low, low, low, low, low, low], Heavy {
    day: 0,
    turn: 1,
    fate: :hauled_late,
  })

  expect both.findings().map(one => (one.reason(), one.deposits.size)) == [(:reads_low, 12)]
}

fn drifting(empty_weights: [Int]) -> List<Day> {
  List.filled_by(empty_weights.size, at => {
    Day { empty_weight: empty_weights[at], bags: [2000 + at, 3000 + at] }
  })
}

test "a heavy deposit doesn't hide a creep if it's hauled on time, or was only someone leaning" {
  heavy = Heavy { day: each(0..4), turn: each(1, 2), fate: each(Fate.hauled, :leaned_on_the_bin) }
  expect reported(drifting([0, 200, 400, 600]), heavy) == [:creep]
  expect reported(drifting([0, 200, 400, 600]), Heavy {
    ..heavy,
    turn: 0,
    fate: :leaned_on_the_bin,
  }) == [:creep]
}

test "someone who leans on the bin doesn't hide the loads in which it was clean" {
  days = drifting([0, 200, 400, 0, 0, 400, 600])
  expect reported(days) == []
  expect reported(days, Heavy { day: each(0..7), turn: each(0..3), fate: :leaned_on_the_bin }) == []
}

test "a heavy deposit doesn't make a creep by hiding the loads in which the bin was clean" {
  days = drifting([0, 200, 400, 0, 0, 400, 600])
  expect reported(days) == []
  expect condemning(days) == []
}

test "a heavy deposit beside an emptying isn't the third step of a creep" {
  sign = each(1, -1)
  var days = drifting([0, 200, 400, 400, 400, 400].map(weight => weight * sign))
  days[2].logged_late = each(0m, 8m, -5m)
  days[each(2, 3)].bags.truncate(each(0, 2))
  expect reported(days) == []
  expect condemning(days) == []
}

test "a heavy deposit that opens a load counts if its empty weight is in line, and not alone" {
  heavy = Heavy { day: each(1, 2), turn: 0, fate: :hauled }
  var days = drifting([0, 200, 400, 600])
  expect reported(days, heavy) == [:creep]
  days[heavy.day].bags = []
  expect reported(days, heavy) == []
}

test "no heavy deposit hides a long creep, and nor does one in every load" {
  days = drifting(List.filled_by(16, day => day * 200))
  heavy = Heavy { day: each(0, 3, 4, 8, 15), turn: each(0..3), fate: each(Fate.all) }
  expect reported(days, heavy).has(:creep)
  expect reported(days.map(day => Day { ..day, bags: [12_000] })) == [:creep]
}

test "a heavy deposit that stays in the bin for days doesn't complete a bias when it goes" {
  days = List.filled(5, Day {}) + [low, low]
  expect reported(days) == []
  expect reported(days, Heavy { day: 0, turn: 1, fate: :hauled_late, days_late: 4 }) == []
}

test "a heavy deposit that stays in the bin for days doesn't complete a creep when it goes" {
  days = drifting([0, 0, 0, 0, 0, 0, 0, -200, -400, -530, -530])
  expect reported(days) == []
  expect reported(days, Heavy { day: 0, turn: 1, fate: :hauled_late, days_late: 9 }) == []
}

test "a heavy deposit that has gone isn't taken for a leftover when an emptying is logged early" {
  early = Day { bags: [8000, 1000], logged_late: -15m }
  days = [Day {}, Day {}, early, Day {}, low, low, low]
  expect reported(days, Heavy { day: 0, turn: 1, fate: :hauled }) == [:reads_low]
}

fn unfairly_condemning(days: [Day], seed: u32) -> List<Heavy> {
  grams = if seed % 2 == 0 { 10_000 } else { 30_000 }
  condemning(days, grams).filter(heavy => not is_disguised(days, heavy))
}

test "a heavy deposit doesn't make a suspect of a bin that's close to being one" (seed: u32) {
  days = unruly_days(seed)
  if reported(days) == [] { expect unfairly_condemning(days, seed) == [] }
}

// A long search with the test above found these seeds, which are too rare for it to draw.
test "a heavy deposit doesn't make a suspect of the unruly bins that it once did" {
  seed = u32(
    each(
      116,
      2480,
      4715,
      5578,
      7574,
      8732,
      12_985,
      494,
      747,
      1328,
      1546,
      2634,
      2945,
      3455,
      75_406,
      85_806,
      139_827,
      152_780,
    )
  )
  days = unruly_days(seed)
  expect reported(days) == []
  expect unfairly_condemning(days, seed) == []
}

// With so few readings, deposits often share them, and some weigh nothing or fall.
const readings: List<records.Reading> = [0, 700, 29_500, 30_000]

test "a heavy record with any readings doesn't make any three taps stuck or repeated" {
  set_time_limit(120s)
  var light = List<Step>(), heavy = List<Step>()
  for before in readings {
    for after in readings {
      edit kind = if after - before >= 10_000 { heavy } else { light }
      kind.push(:tap("a", before, after))
    }
  }

  for pattern in 0..light.size.pow(3) {
    taps = List.filled_by(3, at => light[pattern / light.size.pow(at) % light.size])
    if is_suspect(taps) { continue }
    for at in 0..=3 {
      for tap in heavy { expect not is_suspect(taps[..at] + [tap] + taps[at..]) }
    }
  }
}

// How far the empty weight moves at an emptying. It's less than half of a heavy deposit.
type Move = Int where -4999 <= it <= 4999
type Turn = Int where 1 <= it <= 3
type Jitter = Int where -19 <= it <= 19
type Error = Int where -400 <= it <= 400

// Each load has three bags, and may have a deposit of `grams` after the one at `Turn`. It's hauled
// whole, and weighed to within `error`.
fn creeps_with(
  loads: [(Move, Turn?)],
  grams: Int,
  jitter: Int,
  error: Int,
) -> List<findings.Fault> {
  var steps: List<Step> = [:haul(none)], empty_weight = 0
  for (move, extra_turn) in loads {
    var reading = empty_weight
    for turn in 1..=3 {
      steps.push(:tap("a", reading, reading + 3000))
      reading += 3000 + jitter
      if extra_turn == turn {
        steps.push(:tap("b", reading, reading + grams))
        reading += grams + jitter
      }
    }

    steps.push(:haul(reading - empty_weight + error))
    empty_weight += move
  }

  steps.push(:tap("a", empty_weight, empty_weight + 3000))
  history(steps).findings().map(one => one.fault)
}

test "heavy deposits that leave with their own loads change no creep, however fast or far" (
  loads: [(Move, Turn?); 7],
  jitter: Jitter,
  error: Error,
) {
  expect creeps_with(loads, each(10_000, 30_000), jitter, error)
    == creeps_with(loads, 800, jitter, error)
}

// Checks a bin whose loads each pass through these readings, one deposit at a time. The hauler
// takes what they put in.
fn reported_from_readings(loads: [List<records.Reading>]) -> List<Reason> {
  var steps: List<Step> = [:haul(none)]
  for load in loads {
    for at in 1..load.size { steps.push(:tap("a", load[at - 1], load[at])) }
    steps.push(:haul(load[load.size - 1] - load[0]))
  }

  history(steps).findings().map(one => one.reason())
}

// The empty weight rises by 600 g twice before this load, which begins at 1,200 g.
fn creep_through(load: List<records.Reading>, next_start: records.Reading) -> List<Reason> {
  reported_from_readings([[0, 3000], [600, 3600], load, [next_start, next_start + 3000]])
}

test "a heavy deposit has mostly left with its load if the next begins less than 5 kg from it" {
  expect creep_through([1200, 2200, 14_200], 6199) == [:creep]
  expect creep_through([1200, 2200, 14_200], 6200) == []
  expect creep_through([1200, 13_200, 14_200], 1800) == []
}

test "a heavy deposit doesn't make a creep by dwarfing a fall that would pass for an emptying" {
  expect creep_through([1200, 2200, 1699], 1800) == []
  expect creep_through([1200, 2200, 14_200, 13_699], 1800) == []
  expect creep_through([1200, 2200, 14_200, 13_700], 1800) == [:creep]
}

test "a heavy deposit that's taken back out doesn't make a creep by hiding two clean loads" {
  load: List<records.Reading> = each([0, 1000, 3000], [0, 1000, 13_000, 3000])
  before: List<List<records.Reading>> = [[0, 3000], [200, 3200], [400, 3400]]
  expect reported_from_readings(before + [load, [0, 3000], [400, 3400], [600, 3600]]) == []
}

test "a heavy deposit that's left behind doesn't pass for gone because its load began half full" {
  before: List<List<records.Reading>> = [[0, 3000], [200, 3200], [400, 8000]]
  expect reported_from_readings(before + [[8000, 9000], [400, 3400]]) == []
  expect reported_from_readings(before + [[8000, 9000, 19_000], [10_400, 13_400]]) == []
}

type Grams = Int where 0 <= it <= 12_000
type Portion = Int where 0 <= it <= 2000
type Zero = Int where -3000 <= it <= 3000
type Weighed = always | not_its_own_load | not_at_all

// What's left of `grams` each day, if one portion goes with each emptying.
fn dwindling(grams: Int, portions: [Portion]) -> List<Int> {
  List.filled_by(portions.size, at => max(grams - portions[..at].sum(one => Int(one)), 0))
}

test "no part of a heavy deposit makes a suspect, however much sticks and however it goes" (
  stuck: Grams,
  portions: [Portion; 16],
  zero: Zero,
  weighed: Weighed,
) {
  day = each(0, 1, 4)
  bags: List<Int> = each([2000, 3000], List.filled(12, 8000))
  days = List.filled_by(day + 17, at => {
    is_weighed = weighed == :always or (weighed == :not_its_own_load and at != day)
    Day { empty_weight: zero, bags, hauler_error: if is_weighed { 0 } else { none } }
  })

  remains = dwindling(stuck, each(portions[..], List.filled(16, portions[0])[..]))
  heavy = Heavy { day, turn: each(0..3), fate: :hauled, grams: 12_000, remains }
  expect reported(days, heavy) == []
}

test "remains that go slowly don't make a scale read low, and hide no bias once they've gone" {
  heavy = Heavy { day: 1, turn: 1, fate: :hauled, remains: [4500, 3750, 3000, 2250, 1500, 750] }
  days = List.filled(8, Day {})
  expect reported(days, heavy) == []
  expect reported(days + [Day {}, low, low, low], heavy) == [:reads_low]
}

test "no remains make a suspect where the records begin with their load, in a part-full bin" (
  stuck: Grams,
  earlier_scraps: Grams,
  portions: [Portion; 16],
) {
  days =
    [Day { empty_weight: earlier_scraps, hauler_error: earlier_scraps }] + List.filled(16, Day {})
  remains = dwindling(stuck, portions)
  both = records_of(days, Heavy { day: 0, turn: each(0..3), fate: :hauled, grams: 12_000, remains })
  found = audit.run(both.deposits, both.emptyings[1..], Limits {}).bins[0].findings

  // If as much sticks as the bin began with, the load is weighed as if it had gone whole.
  if (stuck - earlier_scraps).abs() >= 500 { expect found == [] }
}

test "what sticks of a heavy deposit isn't the third step of a creep, as it comes or as it goes" (
  more: Grams,
) {
  sign = each(1, -1)
  days = drifting([0, 0, 200, 400, 400, 400].map(weight => weight * sign))
  remains = List.filled(each(1..=4), 700 + more)
  expect reported(days, Heavy { day: each(0..5), turn: 1, fate: :hauled, remains }) == []
}

test "a jump is taken for remains unless the hauler's weight is less than 500 g short" {
  heavy = Heavy { day: 2, turn: 1, fate: :hauled }
  var days = drifting([0, 200, 400, 900])
  days[2].hauler_error = each(-499, 0, 5000)
  expect reported(days, heavy) == [:creep]

  days[2].hauler_error = each(some(-500), none)
  expect reported(days, heavy) == []
  expect reported(days, Heavy { ..heavy, fate: :leaned_on_the_bin }) == [:creep]
  expect reported(days + [Day { empty_weight: 1100 }], heavy) == [:creep]

  days[3].empty_weight = 899
  expect reported(days, heavy) == [:creep]
}

test "remains hide no creep that comes after they've gone, or that goes on below them" {
  remains: List<Int> = each(List<Int>(), [4500], [4500, 3000, 1500])
  heavy = Heavy { day: 1, turn: each(0..3), fate: :hauled, remains }
  sign = each(1, -1)
  expect reported(drifting(List.filled_by(14, day => day * 200 * sign)), heavy) == [:creep]
}

test "no false heavy reading passes for remains, and hides a creep that falls" {
  fate = each(Fate.only_the_scale_saw_it, :leaned_on_the_bin, :lifted_the_bin)
  heavy = Heavy { day: each(0, 1), turn: each(0..3), fate }
  days = drifting(List.filled(8, 0) + [-200, -400, -600, -800, -800, -800])
  expect reported(days, heavy) == [:creep]
}

test "remains that stay put hide no bias" {
  heavy = Heavy { day: 0, turn: 1, fate: :hauled, remains: List.filled(8, 4500) }
  expect reported(List.filled(5, Day {}) + [low, low, low, Day {}], heavy) == [:reads_low]
}

type Drift = Int where -400 <= it <= 400
type Stay = Int where 0 <= it <= 3

// Returns the report's lines about a bias or a creep, from any section, without their padding.
fn shown_faults(both: History, limits: Limits) -> List<Text> {
  report.as_text(both.audit(limits), :charges)
    .lines()
    .filter(line => line.contains("emptyings charged") or line.contains("the empty bin went"))
    .map(line => line.words().list().join(" "))
    .sorted()
}

test "the report shows just once each bias and creep that it would if no deposit were too heavy" (
  changes: [(Drift, Bool); 7],
  stay: Stay,
) {
  error = each(1000, -1000)
  var days = List<Day>()
  for (drift, is_off) in changes {
    days.push(Day {
      empty_weight: (days.last()?.empty_weight else 0) + drift,
      hauler_error: if is_off { error } else { 0 },
    })
  }

  fate: Fate = if stay == 0 { :hauled } else { :hauled_late }
  for day in 0..days.size {
    for turn in 0..3 {
      both = records_of(days, Heavy { day, turn, fate, grams: 10_000, days_late: stay })
      expect shown_faults(both, Limits {}) == shown_faults(both, Limits { heavy_grams: 1_000_000 })
    }
  }
}
