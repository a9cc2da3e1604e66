// Simulates some days at one bin twice over: as they were, and with one heavy deposit added.
import ./history { History }
import ./records { Deposit, Emptying }

// The bags come ten minutes apart, and the bin is emptied ten minutes after the last.
pub data Day {
  empty_weight: Int = 0,
  bags: List<Int> = [2000, 3000],
  drained: Int = 0,            // what runs out after the second bag
  hauler_error: Int? = 0,      // none if the load isn't weighed
  logged_late: Duration = 0s,  // negative if the emptying is logged early
}

// What became of a heavy deposit's weight.
pub type Fate =
  | hauled
  | hauled_a_day_late
  | only_the_scale_saw_it
  | leaned_on_the_bin  // the reading after is too high
  | lifted_the_bin     // the reading before is too low

// It comes just before the bag at `turn`, or after the day's last bag.
pub data Heavy { day: Int, turn: Int, fate: Fate, grams: Int = 30_000 }

// The records open with an emptying. The heavy deposit is row 0.
pub fn records_of(days: [Day], heavy: Heavy?) -> History {
  var both = History {}, time = Moment.epoch(), left_behind = 0
  both.emptyings.push(Emptying { row: 0, bin: "A", time, hauled: none })
  for number, day in days {
    var reading = day.empty_weight + left_behind, scraps = replace(edit left_behind, 0)
    for turn in 0..=day.bags.size {
      time += 10m
      if heavy is some(big) and big.day == number and big.turn == turn {
        before = if big.fate == :lifted_the_bin { reading - big.grams } else { reading }
        both.deposits.push(deposit(0, time - 3m, before, big.grams))
        if big.fate is not :leaned_on_the_bin | :lifted_the_bin { reading += big.grams }
        if big.fate == :hauled { scraps += big.grams }
        if big.fate == :hauled_a_day_late { left_behind = big.grams }
      }

      grams = day.bags.get(turn) else break
      both.deposits.push(deposit(number * 100 + turn + 1, time, reading, grams))
      reading += grams - if turn == 1 { day.drained } else { 0 }
      scraps += grams
    }

    hauled = day.hauler_error.map(error => max(scraps + error, 0))
    row = number + 1
    both.emptyings.push(Emptying { row, bin: "A", time: time + day.logged_late, hauled })
  }

  both
}

fn deposit(row: Size, time: Moment, before: Int, grams: Int) -> Deposit {
  Deposit { row, bin: "A", time, card: "card {row}", before, after: before + grams }
}

// Returns every place for a heavy deposit, with every fate.
pub fn heavy_deposits(days: [Day], grams: Int = 30_000) -> List<Heavy> {
  var all = List<Heavy>()
  for number, day in days {
    for turn in 0..=day.bags.size {
      for fate in Fate.all { all.push(Heavy { day: number, turn, fate, grams }) }
    }
  }

  all
}
