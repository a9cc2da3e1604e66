// The limits that separate a fault from ordinary noise, and the plain tests of a deposit's weight.

import ./records { Deposit, Grams, Reading, max_grams }

pub data Limits {
  heavy_grams: Grams = 10_000,
  repeat_window: Duration = 60s,
  creep_grams: CreepGrams = 500,
  tolerance_percent: Percent = 5,
  tolerance_grams: Grams = 500,
  run_length: Several = 3,
}

pub type CreepGrams = Int where 1 <= it <= max_grams
pub type Percent = Int where 0 <= it <= 100
pub type Several = Int where it >= 3

// A reading that changes by less than this is only jitter, as a scale that counts in tens
// may flicker by one.
const min_movement_grams = 20

pub fn Limits.is_heavy(self, deposit: Deposit) -> Bool { deposit.grams() >= @heavy_grams }

pub fn Limits.is_same_visit(self, first: Deposit, second: Deposit) -> Bool {
  first.card == second.card and second.time - first.time <= @repeat_window
}

pub fn is_same_reading(first: Reading, second: Reading) -> Bool {
  (first - second).abs() < min_movement_grams
}

pub fn has_risen(deposit: Deposit) -> Bool { deposit.grams() >= min_movement_grams }

pub fn has_fallen(deposit: Deposit) -> Bool { deposit.grams() <= -min_movement_grams }

pub fn is_still(deposit: Deposit) -> Bool { not has_risen(deposit) and not has_fallen(deposit) }
