// Totals the billed deposits for each card, and prices them.

import time { YearMonth }
import ./billing { Item }
import ./local_time

// Whole won for a kilogram.
pub type Price = Int where 1 <= it <= 10_000

// One card's bill, over all bins. `recorded` and `billed` are grams.
pub data Bill { card: Text, deposits: Int, to_review: Int, recorded: Int, billed: Int, won: Int }

// The deposits behind one card's bill, in order of time and then row.
pub data Statement { bill: Bill, items: List<Item> }

pub fn Bill.taken_off(self) -> Int { @recorded - @billed }

// Keeps the items whose deposits were made in `month`, or all of them if it's none.
pub fn in_month(take items: List<Item>, month: YearMonth?) -> List<Item> {
  claim result == match month {
    some(chosen) => (old items).filter(item => is_made_in(item, chosen))
    none => old items
  }

  items.into_filtered(item => month is none or local_time.month_of(item.deposit.time) == month)
}

// Returns a bill for each card that has an item, in order of name.
pub fn for_each_card(items: [Item], price: Price) -> List<Bill> {
  claim every item in items {
    any bill in result { bill.card == item.deposit.card }
  }

  claim every at in 1..result.size { result[at - 1].card < result[at].card }
  claim every bill in result {
    bill.deposits > 0
      and is_bill_for(bill, items.filter(item => item.deposit.card == bill.card), price)
  }

  by_card = items.group_by(item => item.deposit.card)
  by_card.keys().sorted().map(card => bill_for(card, by_card[card], price))
}

// Returns none if the card has no item.
pub fn statement(items: [Item], card: Str, price: Price) -> Statement? {
  claim (result is none) == every item in items { item.deposit.card != card }
  claim if result is some(found) {
    found.bill.card == card
      and is_permutation(found.items, items.filter(item => item.deposit.card == card))
      and found.items.is_sorted_by(item => (item.deposit.time, item.deposit.row))
      and is_bill_for(found.bill, found.items, price)
  }

  own = items.filter(item => item.deposit.card == card)
  if own.is_empty() { return none }
  Statement {
    bill: bill_for(card, own, price),
    items: own.sorted_by(item => (item.deposit.time, item.deposit.row)),
  }
}

pub proof fn a_statement_adds_up_to_its_bill(items: [Item], card: Str, price: Price) {
  claim every bill in for_each_card(items, price) {
    if bill.card == card { statement(items, card, price)?.bill == bill }
  }
}

fn bill_for(card: Str, items: [Item], price: Price) -> Bill {
  claim result.card == card and is_bill_for(result, items, price)

  billed = items.sum(item => item.billed)
  Bill {
    card,
    deposits: items.size,
    to_review: items.count(item => item.reasons.size > 0),
    recorded: items.sum(item => item.deposit.recorded()),
    billed,
    won: won_for(billed, price),
  }
}

// Rounds down once, to a multiple of 10 won. The grams times the price may not fit in an Int.
fn won_for(grams: Int, price: Price) -> Int {
  require grams >= 0

  Int(i128(grams) * price / 10_000) * 10
}

// The bill has the totals of these items, and charges at most their price, by less than 10 won.
spec fn is_bill_for(bill: Bill, items: [Item], price: Int) -> Bool {
  bill.deposits == items.size
    and bill.to_review == items.count(item => not item.reasons.is_empty())
    and bill.recorded == items.sum(item => max(item.deposit.after - item.deposit.before, 0))
    and bill.billed == items.sum(item => item.billed)
    and bill.won % 10 == 0
    and bill.won * 1000 <= bill.billed * price < (bill.won + 10) * 1000
}

spec fn is_made_in(item: Item, month: YearMonth) -> Bool {
  date = time.date(item.deposit.time)
  date.year == month.year and date.month == month.month
}
