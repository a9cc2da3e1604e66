import ./history { Step, bin_of }

fn weighings_of(steps: [Step], repeated: [Size] = [], stuck: [Size] = []) -> List<Weighing> {
  bin = bin_of(steps)
  weigh(bin, heavy.follow(bin, Limits {}), Set.of(repeated + stuck), Set.of(stuck), Limits {})
}

// Weighs the load that these steps make, after an emptying that opens the records.
fn weighing(steps: List<Step>, repeated: [Size] = [], stuck: [Size] = []) -> Weighing {
  weighings_of([Step.haul(none)] + steps, repeated, stuck)[1]
}

fn first_load(hauled: Grams) -> Weighing { weighings_of([:tap("a", 0, 5000), :haul(hauled)])[0] }

fn compared(charged: Int, hauled: Grams, may_hold_heavy: Bool = false) -> Weighing {
  :compared(Weights { charged, hauled, may_hold_heavy })
}

fn disagreement(charged: Int, hauled: Grams) -> Direction? {
  Weights { charged, hauled, may_hold_heavy: false }.disagreement(Limits {})
}

test "a load disagrees only beyond both 5% and 500 g" {
  expect disagreement(each(95_000, 105_000), 100_000) is none
  expect disagreement(105_001, 100_000) == :high
  expect disagreement(94_999, 100_000) == :low
  expect disagreement(each(500, 1500), 1000) is none
  expect disagreement(1501, 1000) == :high
}

test "a load's charges are added up, without repeats or falling readings" {
  steps: List<Step> = [:tap("a", 0, 900), :tap("a", 0, 900), :tap("b", 900, 800), :haul(850)]
  expect weighing(steps, repeated: [2]) == compared(900, 850)
  expect weighing([:tap("a", 0, 10_000), :haul(850)]) == compared(10_000, 850, true)
}

test "a load that can't be compared says why" {
  expect weighing([:tap("a", 0, 900)]) == :skipped(:not_emptied)
  expect weighing([:tap("a", 0, 900), :haul(none)]) == :skipped(:not_weighed)
  expect weighing([:haul(900)]) == :skipped(:no_deposits)
}

test "a load that was emptied partway, with no record, isn't compared" {
  tare = each(0, 20_000)
  expect weighing([:tap("a", tare, tare + 4000), :tap("b", tare + 50, tare + 900), :haul(900)])
    == :skipped(:fell)
}

test "liquid that drains away isn't an emptying" {
  expect weighing([:tap("a", 0, 4000), :tap("b", 3300, 4000), :haul(4000)]) == compared(4700, 4000)
}

test "a load with missing weights can read high, but not low" {
  expect first_load(hauled: 4000) == compared(5000, 4000)
  expect first_load(hauled: 6000) == :skipped(:incomplete)

  steps: List<Step> = [:tap("a", 0, 5000), :tap("b", 5000, 5000)]
  expect weighing(steps + [Step.haul(4000)], stuck: [2]) == compared(5000, 4000)
  expect weighing(steps + [Step.haul(6000)], stuck: [2]) == :skipped(:incomplete)
}

test "a load with a repeat reads low only if it would with the repeat counted" {
  steps: List<Step> = [:tap("a", 0, 1000), :tap("b", 0, 3000)]
  expect weighing(steps + [Step.haul(1500)], repeated: [2]) == compared(1000, 1500)
  expect weighing(steps + [Step.haul(each(1501, 4500))], repeated: [2]) == :skipped(:incomplete)
  expect weighing(steps + [Step.haul(4501)], repeated: [2]) == compared(1000, 4501)
}
