// Sorts the records into bins, and each bin's deposits into the loads that the hauler took away.

import ./evidence
import ./limits { Limits }
import ./records { Deposit, Emptying, Reading }

// How far the reading may wander by itself, as residue builds up or liquid drains away.
pub const residue_grams = 500

// Up to a tenth of a load may drain away while it waits in the bin.
const drains_in_load = 10

// The deposits between two emptyings, in order of time, and the emptying that ended them.
pub data Load { deposits: List<Deposit>, emptying: Emptying? }

// The first load began before the records do, and the last is still in the bin. Any load may have
// no deposits.
pub data Bin { name: Text, loads: List<Load> }

// Whether the reading fell by more than half of what had gone into the bin, and by more than noise.
// The readings of the deposits in `miscounted_rows` are ignored.
pub fn Load.has_unrecorded_emptying(self, miscounted_rows: Set<Size>, limits: Limits) -> Bool {
  claim if evidence.never_falls(self, limits) { not result }

  var readings = List<Reading>()
  for done, deposit in @deposits {
    invariant readings.size == 0
      or any one in @deposits[..done] { one.after == readings[readings.size - 1] }
    invariant if evidence.never_falls(self, limits) {
      every at in 1..readings.size { readings[at - 1] - readings[at] <= limits.tolerance_grams }
    }

    if not miscounted_rows.has(deposit.row) { readings += [deposit.before, deposit.after] }
  }

  for at in 1..readings.size {
    fall = readings[at - 1] - readings[at]
    if fall > limits.tolerance_grams and fall * 2 > readings[at - 1] - readings[0] { return true }
  }

  false
}

pub fn Load.has_heavy_deposit(self, limits: Limits) -> Bool {
  @deposits.any(deposit => limits.is_heavy(deposit))
}

// Whether the readings bear out the emptying between this load and the next, by falling back to
// where this load began. If it was logged early or late, they carry on, and if scraps were left
// behind, they don't fall that far.
pub fn Load.is_seen_emptied_before(self, next: Load) -> Bool {
  first = @deposits.first() else return false
  last = @deposits.last() else return false
  following = next.deposits.first() else return false
  last.after - following.before > residue_grams
    and (following.before - first.before).abs() <= residue_grams
}

// Whether a deposit starts about where this load ended, so that the bin wasn't emptied between
// them. A heavy deposit may be false or out of place, so the load's end is also tried without any.
pub fn Load.carries_on_to(self, next: Deposit, leans: Set<Size>, limits: Limits) -> Bool {
  var lowest: Reading? = none, end = 0, ordinary_end: Int? = none, heavy_grams = 0
  for deposit in @deposits {
    if leans.has(deposit.row) { continue }
    lowest = min(lowest else deposit.before, deposit.before)
    end = deposit.after
    if limits.is_heavy(deposit) {
      heavy_grams += deposit.grams()
    } else {
      ordinary_end = end - heavy_grams
    }
  }

  start = lowest else return false
  [end, ordinary_end else end].any(top => (next.before - top).abs() * drains_in_load < top - start)
}

// Returns every bin that either file names, in order of name.
pub fn gather(deposits: [Deposit], emptyings: [Emptying]) -> List<Bin> {
  // A bin's loads hold all of its deposits and no others, each with the emptying that took it away.
  claim every bin in result { is_sorted_from(bin, deposits, emptyings) }
  claim every deposit in deposits {
    any bin in result { bin.name == deposit.bin }
  }

  claim every bin in result {
    every load in bin.loads {
      every one in load.deposits { deposits.has(one) }
    }
  }

  claim result.all_distinct(bin => bin.name)

  deposits_by_bin = deposits.group_by(deposit => deposit.bin)
  emptyings_by_bin = emptyings.group_by(emptying => emptying.bin)
  var names = (deposits_by_bin.keys() + emptyings_by_bin.keys()).sorted()
  names.dedup()
  prove every deposit in deposits { deposits_by_bin.keys().has(deposit.bin) }
  prove every deposit in deposits { names.has(deposit.bin) }
  names.map(name => Bin {
    name,
    loads: split_into_loads(deposits_by_bin.get(name) else [], emptyings_by_bin.get(name) else []),
  })
}

fn split_into_loads(deposits: [Deposit], emptyings: [Emptying]) -> List<Load> {
  claim are_loads_of(result, deposits, emptyings)
  claim every load in result {
    every one in load.deposits { deposits.has(one) }
  }

  // A bin's reading rises as it fills, which orders the deposits that share a time.
  in_order = deposits.sorted_by(deposit => (deposit.time, deposit.before, deposit.after))
  var loads = List<Load>(), start = 0
  schedule = emptyings.sorted_by(emptying => emptying.time)
  for done, emptying in schedule {
    invariant every at in 0..done { loads[at].emptying == schedule[at] }
    invariant loads.flat_map(load => load.deposits) == in_order[..start]
    invariant every at in 0..done {
      every one in loads[at].deposits { is_due(one, schedule, at) }
    }

    invariant every one in in_order[start..] { done == 0 or one.time > schedule[done - 1].time }

    end = in_order.partition_point(deposit => deposit.time <= emptying.time)
    loads.push(Load { deposits: copy in_order[start..end], emptying })
    start = end
  }

  loads.push(Load { deposits: copy in_order[start..], emptying: none })
  prove loads.filter_map(load => load.emptying) == schedule
  loads
}

pub spec fn is_sorted_from(bin: Bin, deposits: [Deposit], emptyings: [Emptying]) -> Bool {
  are_loads_of(
    bin.loads,
    deposits.filter(deposit => deposit.bin == bin.name),
    emptyings.filter(emptying => emptying.bin == bin.name),
  )
}

// Each emptying ends a load, and each deposit is in just the load that it's due, in order of time.
spec fn are_loads_of(loads: [Load], deposits: [Deposit], emptyings: [Emptying]) -> Bool {
  schedule = loads.filter_map(load => load.emptying)
  loads.size == schedule.size + 1
    and is_permutation(schedule, emptyings)
    and is_permutation(loads.flat_map(load => load.deposits), deposits)
    and (every at in 1..schedule.size { schedule[at - 1].time <= schedule[at].time })
    and is_in_order_of_time(loads.flat_map(load => load.deposits))
    and every at, load in loads {
      load.emptying == schedule.get(at) and every one in load.deposits { is_due(one, schedule, at) }
    }
}

spec fn is_in_order_of_time(deposits: [Deposit]) -> Bool {
  every at in 1..deposits.size { deposits[at - 1].time <= deposits[at].time }
}

spec fn is_due(deposit: Deposit, schedule: [Emptying], at: Int) -> Bool {
  (if schedule.get(at - 1) is some(previous) { previous.time < deposit.time })
    and (if schedule.get(at) is some(next) { deposit.time <= next.time })
}

pub spec fn Bin.holds_all(self, deposits: [Deposit]) -> Bool {
  every deposit in deposits {
    any load in @loads { load.deposits.has(deposit) }
  }
}

// Whether these deposits came one straight after another.
pub spec fn Bin.holds_in_a_row(self, deposits: [Deposit]) -> Bool {
  all = @loads.flat_map(load => load.deposits)
  any start in 0..=all.size - deposits.size { all[start..start + deposits.size] == deposits }
}
