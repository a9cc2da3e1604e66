import ./records { Deposit }

fn item(card: Str, recorded: Int, billed: Int) -> Item {
  Item {
    deposit: Deposit { row: 2, bin: "A", time: Moment.epoch(), card, before: 0, after: recorded },
    billed,
    reasons: if billed < recorded { [:gone] } else { [] },
    is_waived: false,
  }
}

test "each card has one bill, in order of name, and it's rounded once" {
  items = [item("101-302", 70, 70), item("101-1103", 900, 0), item("101-302", 800, 70)]
  expect for_each_card(items, 130) == [
    Bill { card: "101-1103", deposits: 1, to_review: 1, recorded: 900, billed: 0, won: 0 },
    Bill { card: "101-302", deposits: 2, to_review: 1, recorded: 870, billed: 140, won: 10 },
  ]
}

test "won are rounded down to a multiple of 10" {
  expect won_for(76, 130) == 0
  expect won_for(77, 130) == 10
  expect won_for(9999, 1) == 0
  expect won_for(10_000, 1) == 10
}

test "a million of the largest deposits can be billed at the highest price" {
  expect won_for(2_000_000_000_000_000, 10_000) == 20_000_000_000_000_000
}

test "a statement is in order of time and then row, whatever the bin" {
  var items = List.filled(4, item("q", 500, 500)) + [item("p", 500, 500)]
  for at, (bin, row, minutes) in [("A", 9, 1), ("A", 2, 2), ("B", 7, 0), ("B", 8, 1)] {
    items[at].deposit = Deposit {
      ..items[at].deposit,
      bin,
      row,
      time: Moment.epoch() + 1m * minutes,
    }
  }

  expect (try statement(items, "q", 130)).items.map(one => one.deposit.row) == [7, 8, 9, 2]
  expect statement(items, "Q", 130) is none
}
