import ./history { Step, history }
import ./month { Trouble, month }

fn items_of(steps: [Step], limits: Limits = Limits {}) -> List<Item> {
  both = history(steps)
  itemize(audit.run(both.deposits, both.emptyings, limits), limits)
}

fn billed(steps: [Step]) -> List<Int> { items_of(steps).map(item => item.billed) }

test "a deposit is billed as recorded, even if it's heavy, and a fall earns no refund" {
  steps: List<Step> = [:tap("a", 0, 800), :tap("b", 800, 12_800), :tap("c", 12_800, 12_500)]
  expect billed(steps) == [800, 12_000, 0]
  expect items_of(steps).map(item => item.reasons) == [[], [:heavy], [:fell]]
}

test "a repeated or stuck deposit is billed nothing" {
  expect billed([:tap("a", 0, 800), :wait(2s), :tap("a", 0, 800)]) == [800, 0]
  expect billed([:tap("a", 0, 800), :tap("b", 0, 800), :tap("c", 0, 800)]) == [0, 0, 0]
}

test "a deposit whose weight has gone is billed what stayed" {
  lean = Step.tap("a", 2000, 6000)
  expect billed([lean, :tap("b", 2700, 3000)]) == [700, 300]
  expect billed([lean, :tap("b", 1981, 2281)]) == [0, 300]
  expect billed([lean, :tap("b", 5500, 5800)]) == [4000, 300]
}

test "a healthy scale, a creep and one that reads low are billed as recorded" (seed: u32) {
  trouble = each(Trouble.healthy, Trouble.zero_creeps(5), Trouble.misreads(5, 90))
  items = items_of(month(seed, trouble))
  expect items.size == 600
  expect items.all(item => item.billed == item.deposit.after - item.deposit.before)
}
