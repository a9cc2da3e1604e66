// Sorts the records into bins, and each bin's deposits into the loads that the hauler took away.

import ./limits { Limits }
import ./records { Deposit, Emptying, Reading }

// How far the reading may wander by itself, as residue builds up or liquid drains away.
pub const residue_grams = 500

// A heavy deposit may be logged in one load and hauled with another. Emptyings that are logged late
// can put it two loads early, and it may then be left behind for a third.
pub const max_stray_loads = 3

// The deposits between two emptyings, in order of time, and the emptying that ended them.
pub data Load { deposits: List<Deposit>, emptying: Emptying? }

// The first load began before the records do, and the last is still in the bin. Any load may have
// no deposits.
pub data Bin { name: Text, loads: List<Load> }

pub fn Bin.deposit_count(self) -> Int { @loads.sum(load => load.deposits.size) }

// Whether the reading fell by more than half of what had gone into the bin, and by more than noise.
// The readings of the deposits in `doubted_rows` are ignored.
pub fn Load.has_unrecorded_emptying(self, doubted_rows: Set<Size>, limits: Limits) -> Bool {
  var readings = List<Reading>()
  for deposit in @deposits {
    if not doubted_rows.has(deposit.row) { readings += [deposit.before, deposit.after] }
  }

  for at in 1..readings.size {
    fall = readings[at - 1] - readings[at]
    if fall > limits.tolerance_grams and fall * 2 > readings[at - 1] - readings[0] { return true }
  }

  false
}

pub fn Load.has_heavy_deposit(self, limits: Limits) -> Bool {
  @deposits.any(deposit => limits.is_heavy(deposit))
}

// Whether the readings bear out the emptying between this load and the next, by falling back to
// where this load began. If it was logged early or late, they carry on, and if scraps were left
// behind, they don't fall that far.
pub fn Load.is_seen_emptied_before(self, next: Load) -> Bool {
  first = @deposits.first() else return false
  last = @deposits.last() else return false
  following = next.deposits.first() else return false
  last.after - following.before > residue_grams
    and (following.before - first.before).abs() <= residue_grams
}

// Returns every bin that either file names, in order of name.
pub fn gather(deposits: [Deposit], emptyings: [Emptying]) -> List<Bin> {
  deposits_by_bin = deposits.group_by(deposit => deposit.bin)
  emptyings_by_bin = emptyings.group_by(emptying => emptying.bin)
  var names = (deposits_by_bin.keys() + emptyings_by_bin.keys()).sorted()
  names.dedup()
  names.map(name => Bin {
    name,
    loads: split_into_loads(deposits_by_bin.get(name) else [], emptyings_by_bin.get(name) else []),
  })
}

fn split_into_loads(deposits: [Deposit], emptyings: [Emptying]) -> List<Load> {
  // A bin's reading rises as it fills, which orders the deposits that share a time.
  in_order = deposits.sorted_by(deposit => (deposit.time, deposit.before, deposit.after))
  var loads = List<Load>(), start = 0
  for emptying in emptyings.sorted_by(emptying => emptying.time) {
    end = in_order.partition_point(deposit => deposit.time <= emptying.time)
    loads.push(Load { deposits: copy in_order[start..end], emptying })
    start = end
  }

  loads.push(Load { deposits: copy in_order[start..], emptying: none })
  loads
}
