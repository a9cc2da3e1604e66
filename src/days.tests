// Simulates some days at one bin twice over: as they were, and with one heavy deposit added.
import random
import ./bins
import ./history { History }
import ./records { Deposit, Emptying, HauledGrams }

// The bags come ten minutes apart, and the bin is emptied ten minutes after the last.
pub data Day {
  empty_weight: Int = 0,
  bags: List<Int> = [2000, 3000],
  drained: Int = 0,            // what runs out after the second bag
  hauler_error: Int? = 0,      // none if the load isn't weighed
  logged_late: Duration = 0s,  // negative if the emptying is logged early
}

// What became of a heavy deposit's weight.
pub type Fate =
  | hauled
  | hauled_late
  | only_the_scale_saw_it
  | leaned_on_the_bin  // the reading after is too high
  | lifted_the_bin     // the reading before is too low

// It comes just before the bag at `turn`, or after the day's last bag. If it's hauled late, it
// stays in the bin for `days_late` more days. `remains` has the grams of it that stick, at the
// start of each day after its own.
pub data Heavy {
  day: Int,
  turn: Int,
  fate: Fate,
  grams: Int = 30_000,
  days_late: Int = 1,
  remains: List<Int> = [],
}

fn Heavy.remains_on(self, day: Int) -> Int { @remains.get(day - @day - 1) else 0 }

// The records open with an emptying. The heavy deposit is row 0.
pub fn records_of(days: [Day], heavy: Heavy?) -> History {
  var both = History {}, time = Moment.epoch()
  both.emptyings.push(Emptying { row: 0, bin: "A", time, hauled: none })
  for number, day in days {
    var reading = day.empty_weight, scraps = 0
    if heavy is some(big) and big.fate == :hauled_late {
      if big.day < number <= big.day + big.days_late { reading += big.grams }
      if number == big.day + big.days_late { scraps += big.grams }
    }

    if heavy is some(big) {
      reading += big.remains_on(number)
      scraps += big.remains_on(number) - big.remains_on(number + 1)
    }

    for turn in 0..=day.bags.size {
      time += 10m
      if heavy is some(big) and big.day == number and big.turn == turn {
        before = if big.fate == :lifted_the_bin { reading - big.grams } else { reading }
        both.deposits.push(deposit(0, time - 3m, before, big.grams))
        if big.fate is not :leaned_on_the_bin | :lifted_the_bin { reading += big.grams }
        if big.fate == :hauled { scraps += big.grams }
      }

      grams = day.bags.get(turn) else break
      both.deposits.push(deposit(number * 100 + turn + 1, time, reading, grams))
      reading += grams - if turn == 1 { day.drained } else { 0 }
      scraps += grams
    }

    hauled = if day.hauler_error is some(error) { HauledGrams.of(scraps + error) } else { none }
    row = number + 1
    both.emptyings.push(Emptying { row, bin: "A", time: time + day.logged_late, hauled })
  }

  both
}

fn deposit(row: Size, time: Moment, before: Int, grams: Int) -> Deposit {
  Deposit { row, bin: "A", time, card: "card {row}", before, after: before + grams }
}

// Returns every place for a heavy deposit, with every fate and every length of stay.
pub fn heavy_deposits(days: [Day], grams: Int = 30_000) -> List<Heavy> {
  var all = List<Heavy>()
  for number, day in days {
    for turn in 0..=day.bags.size {
      for fate in Fate.all { all.push(Heavy { day: number, turn, fate, grams }) }
      for days_late in 2..days.size - number {
        all.push(Heavy { day: number, turn, fate: :hauled_late, grams, days_late })
      }
    }
  }

  all
}

// Whether the files are just those of a harmless deposit in a bin with another history. That
// happens if it's left behind by an emptying that's logged at another time, and then either reads
// as a lean, or opens a load with the true empty weight of a day that had no other deposit,
// or seems to have left with its load.
pub fn is_disguised(days: [Day], heavy: Heavy) -> Bool {
  bags = days[heavy.day].bags
  if heavy.fate != :hauled_late or heavy.turn < bags.size { return false }

  both = records_of(days, heavy)
  if seems_to_have_left(both, days[heavy.day], heavy) { return true }

  at = both.deposits.find_where(one => one.row == 0) else panic("the heavy deposit is row 0")
  [big, next, ..] = both.deposits[at..] else return false
  not both.emptyings.any(emptying => big.time <= emptying.time < next.time)
    and (bags.is_empty() or (next.before - big.before).abs() <= 500)
}

// The heavy deposit's load begins at the day's third bag, after so much has drained away that the
// bin seems to have been emptied. The next begins about as high, with the heavy deposit in it.
fn seems_to_have_left(both: History, day: Day, heavy: Heavy) -> Bool {
  loads = bins.gather(both.deposits, both.emptyings)[0].loads
  at = loads.find_where(load => load.deposits.any(one => one.row == 0)) else return false
  first = loads[at].deposits[0]
  following = loads.get(at + 1)?.deposits.first() else return false
  first.row == heavy.day * 100 + 3
    and day.drained * 10 > day.bags.first_items(2).sum()
    and (following.before - first.before).abs() < 5000
}

// Days that come close to a bias or a creep, with loads of any size and some mistimed emptyings.
pub fn unruly_days(seed: u32) -> List<Day> {
  var rng = random.new(u64(seed)), days = List<Day>()
  direction = pick(edit rng, [1, 0, 0, -1])
  drift = pick(edit rng, [0, 1, 1, -1])
  scale = pick(edit rng, [1, 1, 40])
  for _ in 0..10 {
    count = pick(edit rng, [0, 1, 1, 2, 2, 2, 3, 3])
    bags = List.filled_by(count, _ => rng.between(100, 3000) * scale / 16 + rng.between(50, 2000))
    error = pick(edit rng, [1, 1, 1, 0, 0, -1]) * direction * (600 + bags.sum() / 10)

    // The emptyings are logged in the right order. If they weren't, the hauler's weights would
    // belong to other loads, and nothing in the files need show it.
    earliest = (days.last()?.logged_late else 0s) - 10m * (count + 1) + 1s
    days.push(Day {
      empty_weight: (days.last()?.empty_weight else 0)
        + drift * pick(edit rng, [0, 0, 0, 60, -90, 170, 170, 250, -400, 900]),
      bags,
      drained: bags.first_items(2).sum() * pick(edit rng, [0, 0, 1, 25]) / 100,
      hauler_error: if rng.below(12) == 0 { none } else { error },
      logged_late: max(1m * pick(edit rng, [0, 0, 0, 0, 0, 0, -15, -5, 8, 12, 18]), earliest),
    })
  }

  days
}

fn pick(edit rng: random.Rng, choices: [Int]) -> Int { choices[rng.below(choices.size)] }
