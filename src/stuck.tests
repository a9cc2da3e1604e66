import ./history { Step, bin_of, rows }

fn stuck(steps: [Step]) -> List<List<Size>> { rows(find(bin_of(steps), Limits {})) }

// Each deposit is by another card.
fn taps(readings: [(records.Reading, records.Reading)]) -> List<Step> {
  List.filled_by(readings.size, at => Step.tap("card {at}", readings[at].0, readings[at].1))
}

test "three visits in a row that weigh nothing are stuck, and two aren't" {
  expect stuck(taps([(0, 500), (500, 500), (500, 519), (505, 500), (500, 900)])) == [[2, 3, 4, 5]]
  expect stuck(taps([(0, 500), (500, 500), (500, 500), (500, 900), (900, 900)])) == []
}

test "a reading that's frozen before, after or both is stuck" {
  expect stuck(taps([(100, 500), (100, 900), (100, 1600)])) == [[1, 2, 3]]
  expect stuck(taps([(100, 900), (300, 900), (600, 900)])) == [[1, 2, 3]]
  expect stuck(taps([(100, 900), (100, 900), (100, 900)])) == [[1, 2, 3]]
}

test "equal bags on a working scale aren't stuck" {
  expect stuck(taps([(0, 500), (500, 1000), (1000, 1500), (1500, 2000)])) == []
}

test "a scale stays stuck through an emptying" {
  expect stuck([:tap("a", 70, 70), :haul(9), :tap("b", 70, 70), :tap("c", 70, 70)]) == [[1, 2, 3]]
}

test "a scale stays stuck through loads that have no deposits" {
  idle: List<Step> = [:haul(9), :haul(none), :haul(9)]
  expect stuck(taps([(70, 70), (70, 70)]) + idle + taps([(70, 70)]) + idle) == [[1, 2, 3]]
}

test "a quiet bin with one deposit in each load isn't stuck" {
  load: List<Step> = [:tap("a", 0, 500), :haul(500)]
  expect stuck(load + load + load + load) == []
}

test "one resident who taps again and again is one visit" {
  again: List<Step> = [:wait(5s), :tap("a", 500, 500)]
  expect stuck(again + again + again + again) == []
}

test "a heavy deposit doesn't complete a run, and doesn't hide one" {
  expect stuck(taps([(0, 30_000), (0, 700), (0, 900)])) == []
  expect stuck(taps([(0, 30_000), (0, 700), (0, 900), (0, 1500)])) == [[1, 2, 3, 4]]
}

test "a heavy deposit doesn't join two short runs into one" {
  expect stuck(taps([(0, 700), (0, 30_000), (29_000, 30_000), (29_500, 30_000)])) == []
  expect stuck(taps([(0, 700), (0, 900), (0, 30_000), (29_000, 30_000)])) == []
  expect stuck(taps([(0, 700), (0, 30_000), (0, 900), (0, 1500)])) == [[1, 2, 3, 4]]
  expect stuck(taps([(0, 700), (10, 30_000), (20, 900), (20, 1500)])) == []
  expect stuck(taps([(0, 700), (10, 30_000), (19, 900), (20, 1500)])) == [[1, 2, 3, 4]]
}

const still: List<(records.Reading, records.Reading)> = [(500, 500), (500, 500), (500, 500)]

test "the one deposit that starts from a frozen reading is stuck too, whatever it weighs" {
  after = each(0, 900, 30_000)
  expect stuck(taps(still + [(each(481, 519), after), (after, 31_000)])) == [[1, 2, 3, 4]]
  expect stuck(taps(still + [(each(480, 520), after)])) == [[1, 2, 3]]
  expect stuck(taps(still) + [Step.haul(none), :tap("a", 500, after)]) == [[1, 2, 3]]
}

test "the deposit after a run that weighs something isn't stuck" {
  expect stuck(taps([(100, 500), (100, 900), (100, 1600), (1600, 2000)])) == [[1, 2, 3]]
}

test "a freed deposit doesn't count toward the next run, unless charges would go unlisted" {
  freed = still + [(500, 9000)]
  expect stuck(taps(freed + [(2000, 9000), (4000, 9000), (6000, 9000)]))
    == [[1, 2, 3, 4], [5, 6, 7]]
  expect stuck(taps(freed + [(2000, 9000), (4000, 9000)])) == [[1, 2, 3, 4], [4, 5, 6]]

  // The last two are repeats.
  expect stuck(taps(freed + [(500, 9500), (500, 9900)])) == [[1, 2, 3, 4]]
}
