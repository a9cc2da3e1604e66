// Simulates a month at one bin, from the scraps that really went in and a scale that may be faulty.
import random
import ./history { Step }

// Day 0 is the first, and each day's scraps make one load.
pub type Trouble =
  | healthy
  | records_twice(day: Int)
  | freezes(day: Int)
  | zero_creeps(from_day: Int)
  | misreads(from_day: Int, percent: Int)

pub const days = 30
pub const deposits_per_day = 20

// Even a healthy month has residue, drips, a hauler who's up to 2% off and taps that add nothing.
pub fn month(seed: u32, trouble: Trouble) -> List<Step> {
  var rng = random.new(u64(seed)), steps: List<Step> = [:haul(none)]
  for day in 0..days {
    percent = if trouble is :misreads(from, share) and day >= from { share } else { 100 }
    drift = if trouble is :zero_creeps(from) and day > from { (day - from) * 150 } else { 0 }
    var reading = drift + rng.below(100), scraps = 0
    for turn in 0..deposits_per_day {
      grams = if turn == 7 { 0 } else { 200 + rng.below(2000) }
      is_frozen = trouble == :freezes(day) and turn >= 10
      after = if is_frozen { reading } else { reading + grams * percent / 100 }
      tap = Step.tap("card {rng.below(80)}", reading, after)
      steps.push(tap)
      if trouble == :records_twice(day) and turn == 3 { steps += [:wait(2s), tap] }
      reading = if is_frozen { after } else { after - rng.below(10) }
      scraps += grams
    }

    steps.push(:haul(scraps * (98 + rng.below(5)) / 100))
  }

  steps
}
