// Sets what each load was charged beside what the hauler weighed.

import ./bins { Bin, Load }
import ./limits { Limits }
import ./records { Grams }

pub type Direction = high | low

// Why a load says nothing about its scale.
pub table Gap | label: Str {
  not_emptied | "no emptying is recorded after them"
  not_weighed | "the hauler gave no weight"
  no_deposits | "no deposits are recorded"
  fell        | "the reading fell, as if an emptying is missing or mistimed"
  incomplete  | "lighter than the hauler's, but some weights are stuck or before the records"
}

pub data Weights { charged: Int, hauled: Grams, has_heavy_deposit: Bool }

pub type Weighing = compared(Weights) | skipped(Gap)

pub fn Weighing.weights(self) -> Weights? {
  if self is :compared(load) { load } else { none }
}

pub fn Weighing.has_heavy_deposit(self) -> Bool {
  self is :compared(load) and load.has_heavy_deposit
}

pub fn Weighing.disagreement(self, limits: Limits) -> Direction? {
  if self is :compared(load) { load.disagreement(limits) } else { none }
}

// Returns which way the scale was off, or none if it agrees with the hauler.
pub fn Weights.disagreement(self, limits: Limits) -> Direction? {
  claim (result == :high) == is_beyond_tolerance(@charged - @hauled, @hauled, limits)
  claim (result == :low) == is_beyond_tolerance(@hauled - @charged, @hauled, limits)

  // A whole number of grams exceeds a share just when it exceeds that share rounded down.
  tolerance = max(@hauled * limits.tolerance_percent / 100, limits.tolerance_grams)
  if @charged > @hauled + tolerance { return :high }
  if @charged < @hauled - tolerance { return :low }
  none
}

pub spec fn is_beyond_tolerance(gap: Int, hauled: Int, limits: Limits) -> Bool {
  gap > limits.tolerance_grams and gap * 100 > hauled * limits.tolerance_percent
}

// Returns a weighing for each of the bin's loads. Repeated and stuck deposits are left out, so that
// those faults aren't reported a second time as a bias.
pub fn weigh(
  bin: Bin,
  repeated_rows: Set<Size>,
  stuck_rows: Set<Size>,
  limits: Limits,
) -> List<Weighing> {
  doubted_rows = repeated_rows.union(stuck_rows)
  List.filled_by(bin.loads.size, at => {
    load = bin.loads[at]
    may_be_short = at == 0 or load.deposits.any(deposit => stuck_rows.has(deposit.row))
    weigh_load(load, doubted_rows, may_be_short, limits)
  })
}

fn weigh_load(load: Load, doubted_rows: Set<Size>, may_be_short: Bool, limits: Limits) -> Weighing {
  emptying = load.emptying else return :skipped(:not_emptied)
  if load.deposits.is_empty() { return :skipped(:no_deposits) }
  hauled = emptying.hauled else return :skipped(:not_weighed)
  if load.has_unrecorded_emptying(doubted_rows, limits) { return :skipped(:fell) }

  counted =
    load.deposits.filter(deposit => deposit.grams() > 0 and not doubted_rows.has(deposit.row))
  weights = Weights {
    charged: counted.sum(deposit => deposit.grams()),
    hauled,
    has_heavy_deposit: counted.any(deposit => limits.is_heavy(deposit)),
  }

  // Missing weights would explain a total that's too low, but not one that's too high.
  if may_be_short and weights.disagreement(limits) == :low { return :skipped(:incomplete) }
  :compared(weights)
}
