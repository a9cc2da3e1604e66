// Totals the billed deposits for each card, and prices them.

import time { YearMonth }
import ./billing { Item }
import ./local_time

// Whole won for a kilogram.
pub type Price = Int where 1 <= it <= 10_000

// One card's bill, over all bins. `recorded` and `billed` are grams.
pub data Bill { card: Text, deposits: Int, to_review: Int, recorded: Int, billed: Int, won: Int }

// The deposits behind one card's bill, in order of time and then row.
pub data Statement { bill: Bill, items: List<Item> }

pub fn Bill.taken_off(self) -> Int { @recorded - @billed }

// Keeps the items whose deposits were made in `month`, or all of them if it's none.
pub fn in_month(take items: List<Item>, month: YearMonth?) -> List<Item> {
  items.into_filtered(item => month is none or local_time.month_of(item.deposit.time) == month)
}

// Returns a bill for each card that has an item, in order of name.
pub fn for_each_card(items: [Item], price: Price) -> List<Bill> {
  by_card = items.group_by(item => item.deposit.card)
  by_card.keys().sorted().map(card => bill_for(card, by_card[card], price))
}

// Returns none if the card has no item.
pub fn statement(items: [Item], card: Str, price: Price) -> Statement? {
  own = items.filter(item => item.deposit.card == card)
  if own.is_empty() { return none }
  Statement {
    bill: bill_for(card, own, price),
    items: own.sorted_by(item => (item.deposit.time, item.deposit.row)),
  }
}

fn bill_for(card: Str, items: [Item], price: Price) -> Bill {
  billed = items.sum(item => item.billed)
  Bill {
    card,
    deposits: items.size,
    to_review: items.count(item => item.reasons.size > 0),
    recorded: items.sum(item => item.deposit.recorded()),
    billed,
    won: won_for(billed, price),
  }
}

// Rounds down once, to a multiple of 10 won. The grams times the price may not fit in an Int.
fn won_for(grams: Int, price: Price) -> Int { Int(i128(grams) * price / 10_000) * 10 }
