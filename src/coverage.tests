import ./heavy
import ./history { Step, bin_of }

const weighed: List<Step> = [:tap("a", 0, 900), :haul(900)]
const unweighed: List<Step> = [:tap("a", 0, 400), :tap("b", 400, 900), :haul(none)]

fn coverage(steps: [Step]) -> Coverage {
  bin = bin_of(steps)
  aftermath = heavy.follow(bin, Limits {})
  measure(bin, weighings.weigh(bin, aftermath, Set(), Set(), Limits {}), Limits {})
}

test "records that begin and end with an emptying are wholly compared" {
  expect coverage([Step.haul(5000)] + weighed + weighed + weighed)
    == Coverage { skipped: [], could_show_bias: true }
}

test "loads that weren't compared are counted by reason, and break a row" {
  steps = weighed + weighed + unweighed + weighed + unweighed + [Step.haul(9), :tap("a", 0, 70)]
  expect coverage(steps) == Coverage {
    skipped: [
      Skipped { gap: :not_weighed, loads: 2, deposits: 4 },
      Skipped { gap: :no_deposits, loads: 1, deposits: 0 },
      Skipped { gap: :not_emptied, loads: 1, deposits: 1 },
    ],
    could_show_bias: false,
  }
}
