# Notes

## Open questions about the spec
- **May the deposit at which a stuck scale came free ever count toward another run?** The ticket
  says never, but also that no charge in doubt is left off the list. They clash if just two more
  visits share a reading with it, and don't have its very start, which would make them repeats. It
  then counts, so that they're listed, and it's in both periods.
- **May a heavy deposit alone show that a scale was settling?** By the ticket, a card's much lighter
  second record is a repeat if the load's next deposit starts where the first ended. If that one is
  heavy, it would condemn the scale, against rule 4. So it only counts if the load's deposit after
  it starts less than 20 g from where it or the first record ended. Otherwise the first record is
  "weight gone".
- **Should a frozen reading after count across an emptying, and a repeat be found just before a load
  that a heavy deposit opens?** Neither is today, so a charge in doubt can go unlisted. They're 6 and
  8 in REVIEWS.md. No ticket gives a rule for them, and each could blame a working scale.

## Rules that must always hold
1. Weights are whole grams. Nothing is rounded on the way to a verdict.
2. Each deposit is listed for review at most once, and only for reasons that are true of it.
3. No charge that a suspect scale puts in doubt is left off the list. No other is on it, unless it's
   unusually heavy, its reading fell or its weight has gone.
4. One unusually heavy deposit never condemns a scale. This comes before finding a fault, and may
   only fail where the files hide what happened, as README.md says.
5. A bias is reported only when several consecutive emptyings disagree with the hauler in the same
   direction.
6. What couldn't be checked is never passed off as fine: a bad row stops the run, and the report
   says what it couldn't compare with the hauler.
7. No bias or creep is held back in silence, and none is both reported and held back.
8. No deposit is billed more than was recorded, or less than 0 g. One that isn't on the review list
   is billed exactly as recorded.
9. A shared load is billed exactly the hauler's weight, to the gram, even across two months.
10. Each deposit is in just one card's bill for one month, and a statement adds up to that bill.
11. A waived deposit costs its household nothing, and their statement says so. Only one that's on the
    review list can be waived.
12. Waiving never changes which bins are suspect or which charges are listed.

## Other rules that a user would notice
- Times are Korean local time, with optional seconds. One with seconds and an offset, such as `Z`,
  is converted.
- Names of bins and cards match exactly, apart from the spaces around them.
- A deposit is known by its row, as a spreadsheet numbers it. The header is row 1.
- A deposits file with no deposits is refused. So are two emptyings of one bin at one time, a
  negative hauler's weight, and any weight beyond 1,000 tonnes. A reading may be negative.
- A deposit at the very time of an emptying goes out with it.
- A change of less than 20 g weighs nothing: it's no repeat and no fall, and can be a stuck reading.
- Only the later record of a repeat is listed. A stuck deposit isn't also called a repeat.
- An earlier deposit's readings aren't a repeat if the bin really came back to them. That shows if
  the deposit starts where the reading stood, or if the next one is new and carries on from it.
  A heavy neighbor's false reading doesn't count against it, and a heavy copy is always a repeat.
  So is a copy that the reading falls to, if another copy or no deposit follows it.
- A copy of a fall is listed as "reading fell", and is never a repeat. It only brings the bin back to
  earlier readings if it starts where the reading stood, and doesn't carry on from a record that was
  sent again.
- A deposit that starts where the previous one started isn't a repeat if it's 20 g or more lighter,
  unless both are one card's within the repeat window, and the scale was *settling*, as README.md
  has it.
- A heavy deposit that's recorded twice is a repeat. One that only shares its starting reading with
  its neighbor isn't, since someone may have leaned on the bin.
- In a stuck run, one card's taps within the repeat window are one visit, and one heavy deposit
  isn't counted. The count starts again after a heavy deposit that's all that links its neighbors.
  A run of deposits that weigh nothing carries on through an emptying.
- The deposit at which a stuck scale comes free is in the run's period and evidence, even if it's
  heavy or its reading fell. It isn't one of the three visits.
- A creep may go up or down, and is measured from its farthest weight. It survives setbacks of up to
  a fifth of its limit. A lone odd reading is left out, even if it's the creep's first or last.
  Loads that are steady before and after it aren't in its period.
- A heavy deposit is a *lean* if the load's next deposit starts within 500 g of where it did. The
  creep check reads the load without it.
- A heavy deposit has *left with its load* if it isn't the load's first, each of the load's deposits
  starts within 20 g of where the last ended, and the next load begins less than half of
  `--heavy-grams` from where this one began. It then holds back no creep, except where rule 4 comes
  first. One case is a deposit of the load that falls by more than `--tolerance-grams`, and by more
  than half of the ordinary deposits before it. The other is a load that carries on from the last,
  whose heavy deposit can still be a leftover. A third is remains.
- *Remains* are measured from the lowest reading before a deposit in the heavy one's load and the load
  before it. If that earlier load has no ordinary deposit, 0 g counts too, since an export may begin
  with a part-full bin. A heavy deposit's own reading only counts if it opens its load, less than half
  of `--heavy-grams` below the others. A lean leaves no remains.
- A heavy deposit's load was *hauled whole* if the hauler's weight is less than 500 g from what its
  readings put in, or less than 500 g short of the most that the bin held above that lowest reading.
- Any other heavy deposit *upsets* the creep check if the emptying after its load isn't borne out. So
  does one that isn't a lean, if its load has a fall of over half of `--tolerance-grams`, or if it
  opens the load, unless that has other deposits, follows a borne-out emptying and begins between
  its neighbors. A creep must then be complete before the last empty weight ahead of that load, or
  add a fifth more than its limit after the next three loads and two more empty weights.
- Two or more heavy deposits can make a suspect together.
- A load's total leaves out repeated and stuck deposits, and those whose reading fell.
- A load that has stuck deposits, or comes before the bin's first emptying, may be missing weight.
  So it can read high, but not low. One with repeats reads low only if it would with them counted.
- An emptying is *borne out* if the reading falls across it by more than 500 g, to within 500 g of
  where the load began.
- A heavy deposit may have been hauled with any of the three loads before or after its own. That's
  ruled out if its own load was compared and doesn't read high, and the emptying on that side is
  borne out. Otherwise, such a load that reads low counts as having a heavy deposit.
- The loads after a heavy deposit's have a *leftover*, until one begins less than half of
  `--heavy-grams` above the lowest start so far. If such a load or one of the next three reads low,
  that counts as having a heavy deposit. A leftover in a load with deposits also upsets the creep
  check, unless both its emptyings are borne out and the load before has no heavy deposit.
- If the reading falls within a load by more than half of what went in, and by more than
  `--tolerance-grams`, an emptying is probably missing or mistimed. That load isn't compared, and
  neither it nor the next gives an empty weight.
- Nor does a load give an empty weight if it *carries on*: it begins where the deposits before it
  ended, to within a tenth of what their load had put in, with or without its heavy deposits.
  A creep that needs such a weight isn't shown, even as held back.
- A period runs from its first doubted deposit to its last.
- `--csv` begins with a byte-order mark, and puts a ' before a name that a spreadsheet would run or
  convert, such as 101-705.
- Without `--month`, a card has one bill for all of the records, rounded down once.
- `--card` matches a name as the files do, apart from the spaces around it.
- In the bills, grams, won and the price have commas. Counts and rows don't, as in the other tables.
- A waiver is taken off before a load is shared, so the neighbors' shares may rise, though never above
  what was recorded. If the rest of the load then totals no more than the hauler's weight, it isn't
  shared.
- If several waived rows aren't on the review list, the first that was given is named. A number that
  doesn't fit in 64 bits is refused as out of range, by the option's name, as for the other options.
