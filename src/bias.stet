// Finds periods in which a scale kept disagreeing with the hauler in the same direction.

import ./bins { Bin }
import ./evidence
import ./findings { Bias, Finding, Verdicts }
import ./limits { Limits }
import ./weighings { Direction, Weighing, is_beyond_tolerance }

// The loads in start..end.
data Run { start: Size, end: Size, direction: Direction, is_held_back: Bool }

// `weighings` has an item for each of the bin's loads. In the claims, `found` stands for the bin's
// other findings, which say which deposits the weighings left out as miscounted.
pub fn find(bin: Bin, weighings: [Weighing], limits: Limits) -> Verdicts {
  require weighings.size == bin.loads.size

  // A reported finding is a bias, and holds only this bin's deposits.
  claim every finding in result.reported {
    finding.fault is :bias(_) and bin.holds_all(finding.deposits)
  }

  // It has its loads' true figures, and stands without any one load that a heavy deposit may
  // explain.
  claim every found: List<Finding> {
    if evidence.are_true_weighings(weighings, bin, found, limits) {
      every finding in result.reported { evidence.is_true_bias(finding, bin, found, limits) }
    }
  }

  // A bias that's held back has its loads' true figures too.
  claim every found: List<Finding> {
    if evidence.are_true_weighings(weighings, bin, found, limits) {
      every finding in result.held_back { evidence.has_true_figures(finding, bin, found, limits) }
    }
  }

  // No bias is missed where nothing else would explain its loads.
  claim every found: List<Finding> {
    if evidence.are_true_weighings(weighings, bin, found, limits)
        and evidence.compares_plain_loads(weighings, bin, found, limits) {
      evidence.misses_no_bias(result.reported, bin, found, limits)
    }
  }

  // None is held back in silence: enough loads in a row that are off are reported or held back.
  claim every found: List<Finding> {
    if evidence.are_true_weighings(weighings, bin, found, limits)
        and evidence.compares_off_loads(weighings, bin, found, limits) {
      evidence.hides_no_bias(result.reported, result.held_back, bin, found, limits)
    }
  }

  runs = biased_runs(weighings, limits)
  reported = findings_for(runs, bin, weighings, is_held_back: false)
  held_back = findings_for(runs, bin, weighings, is_held_back: true)
  prove every first: Int, direction: Direction {
    if is_plain_bias(weighings, first, direction, limits) {
      evidence.shows(reported, bin, first, first + limits.run_length, direction)
    }
  }

  prove every first: Int, direction: Direction {
    if all_disagree(weighings, first, first + limits.run_length, direction, limits) {
      evidence.shows(reported, bin, first, first + limits.run_length, direction)
        or evidence.shows(held_back, bin, first, first + limits.run_length, direction)
    }
  }

  prove every found: List<Finding> {
    if evidence.are_true_weighings(weighings, bin, found, limits)
        and evidence.compares_plain_loads(weighings, bin, found, limits) {
      evidence.misses_no_bias(reported, bin, found, limits)
    }
  } by {
    plain_biases_are_enough(reported, bin, weighings, found, limits)
  }

  prove every found: List<Finding> {
    if evidence.are_true_weighings(weighings, bin, found, limits)
        and evidence.compares_off_loads(weighings, bin, found, limits) {
      evidence.hides_no_bias(reported, held_back, bin, found, limits)
    }
  } by {
    disagreements_are_enough(reported, held_back, bin, weighings, found, limits)
  }

  Verdicts { reported, held_back }
}

fn findings_for(runs: [Run], bin: Bin, weighings: [Weighing], is_held_back: Bool) -> List<Finding> {
  claim every run in runs {
    if run.is_held_back == is_held_back {
      evidence.shows(result, bin, run.start, run.end, run.direction)
    }
  }

  chosen = runs.filter(run => run.is_held_back == is_held_back)
  chosen.map(run => finding_for(run, bin, weighings))
}

fn finding_for(run: Run, bin: Bin, weighings: [Weighing]) -> Finding {
  claim evidence.takes_in(result, bin, run.start, run.end, run.direction)
  claim bin.holds_all(result.deposits)
  claim every found: List<Finding>, limits: Limits {
    if evidence.are_true_weighings(weighings, bin, found, limits)
        and is_sound(run, weighings, limits) {
      evidence.is_bias_over(result, bin, run.start, run.end, found, limits)
    }
  }

  claim every found: List<Finding>, limits: Limits {
    if evidence.are_true_weighings(weighings, bin, found, limits)
        and run.end - run.start >= limits.run_length
        and all_disagree(weighings, run.start, run.end, run.direction, limits) {
      evidence.has_true_figures_over(result, bin, run.start, run.end, found, limits)
    }
  }

  weights = weighings[run.start..run.end].map(
    weighing => weighing.weights() else panic("every load of a run was compared")
  )
  Finding {
    fault: :bias(Bias {
      direction: run.direction,
      emptyings: weights.size,
      charged: weights.sum(load => load.charged),
      hauled: weights.sum(load => Int(load.hauled)),
    }),
    deposits: bin.loads[run.start..run.end].flat_map(load => load.deposits),
  }
}

fn biased_runs(weighings: [Weighing], limits: Limits) -> List<Run> {
  // A bias is several consecutive emptyings that disagree with the hauler in the same direction.
  claim every run in result {
    run.end - run.start >= limits.run_length >= 3
      and all_disagree(weighings, run.start, run.end, run.direction, limits)
  }

  // No heavy deposit condemns a scale: a run is held back unless enough such emptyings come wholly
  // before or after its load, and enough in a row aren't down to its remains.
  claim every run in result {
    run.is_held_back
      != (has_row_without_remains(weighings, run.start, run.end, limits)
        and every at in run.start..run.end {
          if may_hold_heavy(weighings, at) {
            at - run.start >= limits.run_length or run.end - (at + 1) >= limits.run_length
          }
        })
  }

  // No bias is missed, where its loads have no heavy deposit.
  claim every first: Int, direction: Direction {
    if is_plain_bias(weighings, first, direction, limits) {
      covers(result, first, first + limits.run_length, direction)
    }
  }

  // With them, none is held back in silence, and none is both reported and held back.
  claim every first: Int, direction: Direction {
    if all_disagree(weighings, first, first + limits.run_length, direction, limits) {
      any run in result { run.takes_in(first, first + limits.run_length, direction) }
    }
  }

  claim every i in 0..result.size {
    every j in 0..i { result[j].end <= result[i].start }
  }

  var runs = List<Run>(), start = 0
  while start < weighings.size {
    invariant every first: Int, direction: Direction {
      if first < start
          and all_disagree(weighings, first, first + limits.run_length, direction, limits) {
        any run in runs { run.takes_in(first, first + limits.run_length, direction) }
      }
    }

    invariant every first: Int, direction: Direction {
      if first < start and is_plain_bias(weighings, first, direction, limits) {
        covers(runs, first, first + limits.run_length, direction)
      }
    }

    end = end_of_run(weighings, start, limits)

    if weighings[start].disagreement(limits) is some(direction)
        and end - start >= limits.run_length {
      is_held_back = rests_on_heavy_deposit(weighings, start, end, limits)
        or rests_on_remains(weighings, start, end, limits)
      runs.push(Run { start, end, direction, is_held_back })
    }

    start = end
  }

  runs
}

// Returns where the loads stop disagreeing, or not disagreeing, as the one at `start` does.
fn end_of_run(weighings: [Weighing], start: Size, limits: Limits) -> Size {
  require start < weighings.size
  claim start < result <= weighings.size
  claim every at in start..result {
    weighings[at].disagreement(limits) == weighings[start].disagreement(limits)
  }

  claim result == weighings.size
    or weighings[result].disagreement(limits) != weighings[start].disagreement(limits)

  direction = weighings[start].disagreement(limits)
  var end = start + 1
  while end < weighings.size and weighings[end].disagreement(limits) == direction { end += 1 }
  end
}

// Whether the run would be too short if one heavy deposit's load were cut out.
fn rests_on_heavy_deposit(weighings: [Weighing], start: Size, end: Size, limits: Limits) -> Bool {
  for at in start..end {
    longest_side = max(at - start, end - (at + 1))
    if weighings[at].may_hold_heavy() and longest_side < limits.run_length { return true }
  }

  false
}

// Whether the run would be too short without the loads that took a heavy deposit's remains. However
// many those are, they may all be one deposit's doing.
fn rests_on_remains(weighings: [Weighing], start: Size, end: Size, limits: Limits) -> Bool {
  claim result != has_row_without_remains(weighings, start, end, limits)

  var first = start
  for at in start..end {
    invariant start <= first <= at and at - first < limits.run_length
    invariant is_without_remains(weighings, first, at)

    if weighings[at].took_remains() { first = at + 1 }
    if at + 1 - first >= limits.run_length { return false }
  }

  true
}

spec fn has_row_without_remains(
  weighings: [Weighing],
  start: Int,
  end: Int,
  limits: Limits,
) -> Bool {
  any first in start..=end - limits.run_length {
    is_without_remains(weighings, first, first + limits.run_length)
  }
}

spec fn is_without_remains(weighings: [Weighing], start: Int, end: Int) -> Bool {
  every at in start..end {
    not (weighings.get(at) is some(:compared(load)) and load.took_remains)
  }
}

spec fn disagrees(weighing: Weighing, direction: Direction, limits: Limits) -> Bool {
  :compared(load) = weighing else return false
  match direction {
    :high => is_beyond_tolerance(load.charged - load.hauled, load.hauled, limits)
    :low => is_beyond_tolerance(load.hauled - load.charged, load.hauled, limits)
  }
}

spec fn all_disagree(
  weighings: [Weighing],
  start: Int,
  end: Int,
  direction: Direction,
  limits: Limits,
) -> Bool {
  0 <= start
    and end <= weighings.size
    and every at in start..end { disagrees(weighings[at], direction, limits) }
}

spec fn may_hold_heavy(weighings: [Weighing], at: Int) -> Bool {
  0 <= at < weighings.size and weighings[at] is :compared(load) and load.may_hold_heavy
}

spec fn is_plain_bias(
  weighings: [Weighing],
  first: Int,
  direction: Direction,
  limits: Limits,
) -> Bool {
  end = first + limits.run_length
  all_disagree(weighings, first, end, direction, limits)
    and is_without_remains(weighings, first, end)
    and every at in first..end { not may_hold_heavy(weighings, at) }
}

spec fn is_sound(run: Run, weighings: [Weighing], limits: Limits) -> Bool {
  run.end - run.start >= limits.run_length
    and all_disagree(weighings, run.start, run.end, run.direction, limits)
    and every at in run.start..run.end {
      if may_hold_heavy(weighings, at) {
        at - run.start >= limits.run_length or run.end - (at + 1) >= limits.run_length
      }
    }
}

spec fn covers(runs: [Run], start: Int, end: Int, direction: Direction) -> Bool {
  any run in runs { run.takes_in(start, end, direction) and not run.is_held_back }
}

spec fn Run.takes_in(self, start: Int, end: Int, direction: Direction) -> Bool {
  @start <= start and end <= @end and @direction == direction
}

proof fn plain_biases_are_enough(
  reported: [Finding],
  bin: Bin,
  weighings: [Weighing],
  found: [Finding],
  limits: Limits,
) {
  require evidence.are_true_weighings(weighings, bin, found, limits)
  require evidence.compares_plain_loads(weighings, bin, found, limits)
  require every first: Int, direction: Direction {
    if is_plain_bias(weighings, first, direction, limits) {
      evidence.shows(reported, bin, first, first + limits.run_length, direction)
    }
  }

  claim evidence.misses_no_bias(reported, bin, found, limits)
}

proof fn disagreements_are_enough(
  reported: [Finding],
  held_back: [Finding],
  bin: Bin,
  weighings: [Weighing],
  found: [Finding],
  limits: Limits,
) {
  require evidence.are_true_weighings(weighings, bin, found, limits)
  require evidence.compares_off_loads(weighings, bin, found, limits)
  require every first: Int, direction: Direction {
    if all_disagree(weighings, first, first + limits.run_length, direction, limits) {
      evidence.shows(reported, bin, first, first + limits.run_length, direction)
        or evidence.shows(held_back, bin, first, first + limits.run_length, direction)
    }
  }

  claim evidence.hides_no_bias(reported, held_back, bin, found, limits)
}
