type Hour = Int where 0 <= it <= 5
type Name = north | south

fn deposit(row: Size, bin: Str, hour: Int, before: records.Reading = 0) -> Deposit {
  Deposit { row, bin, time: Moment.epoch() + 1h * hour, card: "a", before, after: 900 }
}

fn emptying(bin: Str, hour: Int) -> Emptying {
  Emptying { row: 2, bin, time: Moment.epoch() + 1h * hour, hauled: none }
}

fn rows(bin: Bin) -> List<List<Size>> {
  bin.loads.map(load => load.deposits.map(deposit => deposit.row))
}

test "a deposit at the time of an emptying goes out with it" {
  deposits = [deposit(2, "A", 3), deposit(3, "A", 2), deposit(4, "A", 1)]
  expect rows(gather(deposits, [emptying("A", 2)])[0]) == [[4, 3], [2]]
}

test "deposits that share a time are ordered by reading, and then by row" {
  deposits = [deposit(2, "A", 1, 500), deposit(3, "A", 1, 0), deposit(4, "A", 1, 0)]
  expect rows(gather(deposits, [])[0]) == [[3, 4, 2]]
}

test "a bin that only one file names is kept" {
  expect gather([deposit(2, "B", 1)], [emptying("A", 1)]).map(bin => bin.name) == ["A", "B"]
}

test "each deposit is in one load, after all of its bin's earlier emptyings" (
  tips: List<(Name, Hour)>,
  hauls: List<(Name, Hour)>,
) {
  deposits = List.filled_by(tips.size, row => deposit(row, tips[row].0.name, tips[row].1))
  emptyings = hauls.map(((name, hour)) => emptying(name.name, hour))
  bins = gather(deposits, emptyings)
  expect bins.sum(bin => bin.loads.sum(load => load.deposits.size)) == deposits.size
  for one in deposits {
    bin = bins.first_where(bin => bin.name == one.bin) else panic("the bin was lost")
    earlier = emptyings.count(other => other.bin == one.bin and other.time < one.time)
    expect bin.loads[earlier].deposits.has(one)
  }
}
