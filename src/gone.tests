import ./history { Step, bin_of }

fn gone(steps: [Step], miscounted: [Size] = [], limits: Limits = Limits {}) -> List<Size> {
  find(bin_of(steps), Set.of(miscounted), limits).map(deposit => deposit.row)
}

const lean = Step.tap("a", 2000, 6000)

test "weight has gone if the next deposit starts beyond the tolerance, but not 20 g below it all" {
  expect gone([lean, :tap("b", each(5499, 2000, 1981), 7000)]) == [1]
  expect gone([lean, :tap("b", each(6600, 5500, 1980, 0), 7000)]) == []
  expect gone([lean, :tap("b", 5899, 7000)], limits: Limits { tolerance_grams: 100 }) == [1]
}

test "weight that goes with an emptying hasn't gone" {
  expect gone([lean, :haul(none), :tap("b", 2000, 3000)]) == []
}

test "a repeated or stuck deposit on either side shows nothing" {
  steps: List<Step> = [lean, :tap("b", 2000, 3000), :tap("c", 3000, 4000)]
  expect gone(steps, miscounted: [each(1, 2)]) == []
  expect gone(steps, miscounted: [3]) == [1]
}
