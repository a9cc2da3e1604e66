// Sets what each load was charged beside what the hauler weighed.

import ./bins { Bin, Load }
import ./evidence
import ./findings { Finding }
import ./heavy { Aftermath }
import ./limits { Limits }
import ./records { Grams }

pub type Direction = high | low

// Why a load says nothing about its scale.
pub table Gap | label: Str {
  not_emptied | "no emptying is recorded after them"
  not_weighed | "the hauler gave no weight"
  no_deposits | "no deposits are recorded"
  fell        | "the reading fell, as if an emptying is missing or mistimed"
  incomplete  | "lighter than the hauler's, but some weights are stuck, repeated or before the records"
}

// A load `may_hold_heavy` if it has a heavy deposit, or is light and may have been hauled with a
// stray or a leftover. It `took_remains` if it's only light by what went with it of an earlier
// heavy deposit.
pub data Weights { charged: Int, hauled: Grams, may_hold_heavy: Bool, took_remains: Bool = false }

pub type Weighing = compared(Weights) | skipped(Gap)

pub fn Weighing.weights(self) -> Weights? {
  if self is :compared(load) { load } else { none }
}

pub fn Weighing.may_hold_heavy(self) -> Bool { self is :compared(load) and load.may_hold_heavy }

pub fn Weighing.took_remains(self) -> Bool { self is :compared(load) and load.took_remains }

pub fn Weighing.disagreement(self, limits: Limits) -> Direction? {
  if self is :compared(load) { load.disagreement(limits) } else { none }
}

// Returns which way the scale was off, or none if it agrees with the hauler.
pub fn Weights.disagreement(self, limits: Limits) -> Direction? {
  claim (result == :high) == is_beyond_tolerance(@charged - @hauled, @hauled, limits)
  claim (result == :low) == is_beyond_tolerance(@hauled - @charged, @hauled, limits)

  // A whole number of grams exceeds a share just when it exceeds that share rounded down.
  tolerance = max(@hauled * limits.tolerance_percent / 100, limits.tolerance_grams)
  if @charged > @hauled + tolerance { return :high }
  if @charged < @hauled - tolerance { return :low }
  none
}

pub spec fn is_beyond_tolerance(gap: Int, hauled: Int, limits: Limits) -> Bool {
  gap > limits.tolerance_grams and gap * 100 > hauled * limits.tolerance_percent
}

// Returns a weighing for each of the bin's loads. Miscounted deposits are left out, so that repeats
// and stuck readings aren't reported a second time as a bias.
pub fn weigh(
  bin: Bin,
  aftermath: Aftermath,
  miscounted_rows: Set<Size>,
  stuck_rows: Set<Size>,
  limits: Limits,
) -> List<Weighing> {
  proved require evidence.is_true_aftermath(aftermath, bin, limits)
  proved require every row in stuck_rows { miscounted_rows.has(row) }

  claim result.size == bin.loads.size

  // Each load that's compared has its own figures, and none that's off is passed over without
  // cause.
  claim every found: List<Finding> {
    if evidence.are_miscounted_rows(miscounted_rows, found) {
      evidence.are_true_weighings(result, bin, found, limits)
        and evidence.compares_plain_loads(result, bin, found, limits)
        and evidence.compares_off_loads(result, bin, found, limits)
    }
  }

  alone = List.filled_by(bin.loads.size, at => {
    load = bin.loads[at]
    may_be_short = at == 0 or load.deposits.any(deposit => stuck_rows.has(deposit.row))
    weigh_load(load, miscounted_rows, may_be_short, limits)
  })

  // A stray or leftover deposit adds to the hauler's weight, so it can only make a load read low.
  // The same goes for a deposit's remains.
  was_hauled = alone.map(one => one is :compared(own) and own.disagreement(limits) != :high)
  List.filled_by(alone.size, at => {
    :compared(weights) = alone[at] else return alone[at]
    if weights.disagreement(limits) != :low { return alone[at] }

    with_remains = Weights { ..weights, charged: weights.charged + aftermath.remains_taken(at) }
    Weighing.compared(Weights {
      ..weights,
      may_hold_heavy: weights.may_hold_heavy
        or aftermath.may_hold_leftover(at)
        or heavy.may_hold_stray(bin, was_hauled, at, limits),
      took_remains: with_remains.disagreement(limits) != :low,
    })
  })
}

fn weigh_load(
  load: Load,
  miscounted_rows: Set<Size>,
  may_be_short: Bool,
  limits: Limits,
) -> Weighing {
  claim if result is :compared(weights) {
    evidence.is_weighed(load)
      and weights.hauled == evidence.hauled(load)
      and weights.may_hold_heavy == evidence.holds_heavy(load, limits)
      and (if weights.disagreement(limits) == :low { evidence.is_light_as_recorded(load, limits) })
  }

  claim every found: List<Finding> {
    if result is :compared(weights) and evidence.are_miscounted_rows(miscounted_rows, found) {
      weights.charged == evidence.charged(load, found)
    }
  }

  claim every found: List<Finding> {
    if load.deposits.size > 0
        and evidence.never_falls(load, limits)
        and evidence.are_miscounted_rows(miscounted_rows, found)
        and (evidence.is_off(load, :high, found, limits)
          or (evidence.is_light_as_recorded(load, limits)
            and evidence.is_weighed(load)
            and not may_be_short)) {
      result is :compared(_)
    }
  }

  emptying = load.emptying else return :skipped(:not_emptied)
  if load.deposits.is_empty() { return :skipped(:no_deposits) }
  hauled = emptying.hauled else return :skipped(:not_weighed)
  if load.has_unrecorded_emptying(miscounted_rows, limits) { return :skipped(:fell) }

  counted =
    load.deposits.filter(deposit => deposit.grams() > 0 and not miscounted_rows.has(deposit.row))
  weights = Weights {
    charged: counted.sum(deposit => deposit.grams()),
    hauled,
    may_hold_heavy: load.has_heavy_deposit(limits),
  }

  // Missing weights would explain a total that's too low, but not one that's too high.
  // A repeat may hold scraps of its own, so the load has to be light with those counted too.
  as_recorded = Weights { ..weights, charged: load.deposits.sum(deposit => deposit.recorded()) }
  if weights.disagreement(limits) == :low
      and (may_be_short or as_recorded.disagreement(limits) != :low) {
    return :skipped(:incomplete)
  }

  :compared(weights)
}
