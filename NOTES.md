# Notes

## Rules that must always hold
1. Weights are whole grams. Nothing is rounded on the way to a verdict.
2. The review list has every charge that a suspect scale puts in doubt, apart from the limits in
   README.md. No other is on it, unless it's unusually heavy, its reading fell or its weight has
   gone. Each is listed at most once, and only for reasons that are true of it.
3. One unusually heavy deposit never condemns a scale, though two or more can together. This comes
   before finding a fault, and may only fail where the files hide what happened, as README.md says.
4. A bias is reported only when several consecutive emptyings disagree with the hauler in the same
   direction.
5. What couldn't be checked is never passed off as fine: a bad row stops the run, and the report
   says what it couldn't compare with the hauler.
6. No bias or creep is held back in silence, and none is both reported and held back.
7. No deposit is billed more than was recorded, or less than 0 g. One that isn't on the review list
   is billed exactly as recorded.
8. A shared load is billed exactly the hauler's weight, to the gram, even across two months.
9. Each deposit is in just one card's bill for one month, and a statement adds up to that bill.
10. Only a deposit that's on the review list can be waived. It then costs its household nothing, and
    their statement says so. Waiving never changes which bins are suspect or which charges are listed.

## Other rules that a user would notice
These add to SPEC.md and README.md, and use README.md's terms.

### The files and the report
- A time's seconds are optional. One with seconds and an offset, such as `Z`, is converted to Korean
  time. Deposits that share a time are put in order of their readings.
- A deposit is known by its row, as a spreadsheet numbers it. The header is row 1.
- Names of bins and cards match exactly, apart from the spaces around them, in `--card` too.
- A deposits file with no deposits is refused. So are two emptyings of one bin at one time, a
  negative hauler's weight, and any weight beyond 1,000 tonnes. A reading may be negative.
- If several waived rows aren't on the review list, the first that was given is named.
- A period runs from the first deposit that its fault puts in doubt to the last.
- `--csv` begins with a byte-order mark, and puts a ' before a name that a spreadsheet would run or
  convert, such as 101-705.
- In the bills, grams, won and the price have commas. Counts and rows don't.

### Readings and loads
- A change of less than 20 g weighs nothing: it's no repeat and no fall, and can be a stuck reading.
- A deposit at the very time of an emptying goes out with it.
- A load's total leaves out repeated and stuck deposits, and those whose reading fell. A load that
  has stuck deposits, or comes before the bin's first emptying, may be missing weight, so it can read
  high, but not low. One with repeats reads low only if it would with them counted.
- An emptying is *borne out* if the reading falls across it by more than 500 g, to within 500 g of
  where the load began.
- If the reading falls within a load by more than half of what went in, and by more than
  `--tolerance-grams`, an emptying is probably missing or mistimed. That load isn't compared, and
  neither it nor the next gives an empty weight.
- Nor does a load give an empty weight if it *carries on*: it begins where the deposits before it
  ended, to within a tenth of what their load had put in, with or without its heavy deposits.
  A creep that needs such a weight isn't shown, even as held back.

### Repeats
- Only the later record of a repeat is listed. A stuck deposit isn't also called a repeat.
- A *copy* has both readings of an earlier deposit in its load. It's a repeat unless the bin really
  came back to them, which shows if it starts where the reading stood, or if the next deposit is new
  and carries on from it. A heavy neighbor's false reading doesn't count against it. A heavy copy is
  always a repeat, and so is one that the reading falls to, if another copy or no deposit follows it.
- A copy of a fall is listed as "reading fell", and is never a repeat. It only brings the bin back to
  earlier readings if it starts where the reading stood, and doesn't carry on from a record that was
  sent again.
- A deposit that starts where the previous one started is charged for that one's scraps too. That
  isn't so if either is heavy, since someone may have leaned on the bin, or if it's 20 g or more
  lighter and the scale wasn't settling.

### Stuck readings
- One card's taps in a row, within the repeat window, are one visit. One heavy deposit isn't counted,
  and the count starts again after a heavy deposit that's all that links its neighbors.
- Only a run of deposits that weigh nothing carries on through an emptying.
- The deposit at which a stuck scale comes free is in that run's period and evidence, even if it's
  heavy or its reading fell, but isn't one of its three visits. It counts toward a second run only
  where charges would otherwise go unlisted: the visits after it are too few by themselves, and
  aren't repeats from its very start. It's then in both periods.

### Creeps
- A creep may go up or down, and is measured from its farthest weight. It survives setbacks of up to
  a fifth of its limit. Loads that are steady before and after it aren't in its period.
- A lone odd reading is left out, even if it's the creep's first or last, unless the readings on
  each side of it show a setback of more than that fifth.

### What became of a heavy deposit
- It's a *lean* if the load's next deposit starts within 500 g of where it did. The creep check reads
  the load without it, and it leaves no remains.
- It's a *stray* if it may have been hauled with one of the three loads before or after its own.
  That's ruled out if its own load was compared and doesn't read high, and the emptying on that side
  is borne out.
- It's a *leftover* in each load after its own, until one begins less than half of `--heavy-grams`
  above the lowest start so far.
- For a bias, a load that reads low counts as having a heavy deposit if it may hold a stray, or if it
  or one of the three before it has a leftover.
- Its *remains* are measured from the lowest reading before a deposit in its load and the load before
  it. If that earlier load has no ordinary deposit, 0 g counts too, since an export may begin with a
  part-full bin. Its own reading only counts if it opens its load, less than half of `--heavy-grams`
  below the others. It leaves none if the hauler's weight is less than 500 g from what its load's
  readings put in, or less than 500 g short of the most that the bin held above that lowest reading.
- It has *mostly left with its load* if it isn't the load's first, each of the load's deposits starts
  within 20 g of where the last ended, and the next load begins less than half of `--heavy-grams`
  from where this one began. It then holds back no creep, with three exceptions:
  1. It may have left remains.
  2. A deposit of its load falls by more than `--tolerance-grams`, and by more than half of the
     ordinary deposits before it.
  3. Its load carries on from the last, so it can still be a leftover.
- Any other heavy deposit *upsets* the creep check if the emptying after its load isn't borne out. So
  does one that isn't a lean, if its load has a fall of over half of `--tolerance-grams`, or if it
  opens the load, unless that has other deposits, follows a borne-out emptying and begins between
  its neighbors. So does a leftover in a load with deposits, unless both its emptyings are borne out
  and it can't have come from the load just before.
- After an upset, a creep must be complete before the last empty weight ahead of that load, or add a
  fifth more than its limit after the next three loads and two more empty weights.

### Bills
- A waiver is taken off before a load is shared, so if the rest of the load then totals no more than
  the hauler's weight, it isn't shared.
