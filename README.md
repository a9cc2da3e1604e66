# scalecheck

Finds food waste bins whose scales have drifted, stuck or double-counted, before residents are
billed by weight. It reports the suspect bins and periods, and lists the charges that deserve
review, or each household's bill with the faults taken off. It only reads the two files that you
name.

    stet build
    tmp/main examples/deposits.csv examples/emptyings.csv
    tmp/main examples/deposits.csv examples/emptyings.csv --csv > tmp/review.csv

The first run prints [this report](examples/report.txt). The second prints only the charges, for a
spreadsheet. The exit code is 0 if there's nothing to review, 1 if there is, 2 for bad input and 3
if the report couldn't be written.

## The two files
Both are UTF-8 CSV (in Excel, "CSV UTF-8"). Rows and columns may come in any order, and other
columns are ignored, though no two may share a name. Weights are whole grams. A bad row stops the
run, and is named.

Deposits have the scale's readings before and after each tap. The charge is the difference. A reading
is the weight of all that's in the bin, so a machine that zeroes itself before each deposit isn't
supported.

    bin,time,card,before_g,after_g
    101동,2026-12-01 08:10:05,101-302,0,2400

Emptyings have the hauler's weight for the scraps alone, which is blank if they weren't weighed.
A weight of 0 is the same as a blank.

    bin,time,hauler_g
    101동,2026-12-02 05:30,4100

## What it looks for
A *load* is the deposits between two emptyings. These faults make a bin suspect, and put the
deposits concerned on the list:

| Fault | When | Options |
|-|-|-|
| Repeated deposit | One card is charged the same weight again within 60 seconds. Or, within a load, a deposit has both readings of an earlier one although the bin didn't come back to them, or is charged for the previous one's scraps too. | `--repeat-seconds` |
| Stuck reading | Three visits in a row weigh nothing, or share their reading before or their reading after, with less than 20 g between one and the next. If they weigh nothing, their load's next deposit is stuck too if it starts less than 20 g from where they ended, since it holds what the scale missed. | |
| Creeping empty weight | The first reading after each emptying moves 500 g in one direction. No emptying counts for more than a third of that, so one jump isn't a creep. | `--creep-grams` |
| Reads high, or low | Three loads in a row are all heavier, or all lighter, than the hauler says, each by more than both 5% and 500 g. A load that can't be compared breaks the row. | `--run-length`, `--tolerance-percent`, `--tolerance-grams` |

These put a deposit on the list too, but don't make its bin suspect:

| Reason | When | Options |
|-|-|-|
| Unusually heavy | It weighs 10 kg or more. | `--heavy-grams` |
| Reading fell | It ends 20 g or more below where it started. | |
| Weight gone | Its load's next deposit starts more than 500 g below where it ended, but not 20 g or more below where it started, as when someone leans on the bin. Neither of the two is repeated or stuck. It still counts in its load's total. | `--tolerance-grams` |

A card may record twice from the same start within 60 seconds, and be lighter the second time. That's
a repeat, from a scale that's settling, if it's lighter by no more than `--tolerance-grams`, or if
the load's next deposit starts less than 20 g from where the first record ended. A heavy deposit only
shows that if the one after it agrees. Otherwise it's a second try after a lean, and is judged as if
it had come later.

A fault has to stand without any one heavy deposit. For a bias, there must be three disagreeing
loads in a row wholly before or after that deposit's load, and any light load that it may have been
hauled with. For a creep, the same goes for the empty weights that it may have upset, and at any
time after those, it has to move a fifth further. A heavy deposit that the readings and the hauler's
weight show leaving with its own load holds back no creep, apart from three cases in NOTES.md where it
could be the cause.

Part of a heavy deposit may stick in the bin. **If the next load begins 500 g or more higher, that's
taken for the deposit's *remains*, unless the hauler's weight for its load is less than 500 g short.**
Both limits are `--creep-grams` if that's less. A creep has to stand without that jump, and without
any fall until the empty weight is back where it was. A scale that reads low needs three loads in a
row that aren't just light by the remains that went with them. So a real creep that needs such a
step is only shown as held back, if that load wasn't weighed or the hauler's weight is short.

A bias or a creep that meets every other rule is shown under "Held back by a heavy deposit". It may
be real, or be the deposit's doing, so it makes no bin suspect, lists no charge and doesn't change
the exit code.

The report also says which loads couldn't be compared with the hauler, and why. Read both parts
before billing, even if no bin is suspect. With `--csv`, they're printed to standard error.

**The log of emptyings is trusted** where the readings fit both a fault and a wrong log.

## Billing a month
Export the month with some days on each side, since runs of loads cross the ends of months. Then
give the price, in whole won a kilogram from 1 to 10,000:

    tmp/main examples/deposits.csv examples/emptyings.csv --bill 130 --month 2026-12

In [that report](examples/bills.txt), "Bills" takes the place of the charges. Each card has one line
over all bins, and some are left out here:

    Bills
    Card      Deposits  To review  Recorded  Taken off    Billed    Won
    101-302          2          0   3,480 g        0 g   3,480 g    450
    102-203          2          2   8,280 g    1,080 g   7,200 g    930
    103-101          3          2   2,700 g    1,350 g   1,350 g    170
    ...
    Total: 55,500 g billed of 59,010 g recorded, 7,160 won at 130 won a kg.

A card's won are rounded down once, to a multiple of 10, and the total is the sum of the cards'.
`--month` bills only the deposits made in that month, by Korean time, and without it all are billed.
The checks, the sharing below, the rest of the report and the exit code still cover both whole files.

If a resident disputes a bill, add `--card 102-203` for their statement:

    Statement for 102-203
    Row  Bin    Time                 Recorded   Billed  Why
      8  102동  2026-12-01 09:01:44   3,450 g  3,000 g  reads high
     11  102동  2026-12-03 19:48:17   4,830 g  4,200 g  reads high
    Total: 7,200 g billed of 8,280 g recorded, 930 won at 130 won a kg.

If you review a charge and find that it's false, waive it by its row on the review list:

    tmp/main examples/deposits.csv examples/emptyings.csv --bill 130 --month 2026-12 --waive 4

Its 18,500 g are taken off 101-705's bill, and with `--card 101-705` their statement says so:

    Statement for 101-705
    Row  Bin    Time                 Recorded  Billed  Why
      4  101동  2026-12-02 10:15:48  18,500 g     0 g  unusually heavy; waived
    Total: 0 g billed of 18,500 g recorded, 0 won at 130 won a kg.

Give `--waive` once for each false charge. A row that isn't on the review list is refused. A waived
deposit still counts under "Deposits" and "To review", and the checks still use its readings, so the
rest of the report and the exit code don't change. **Give the same waivers for the bills and for
every statement,** even those of another month or card, since a waiver can raise the others' shares
in step 4 below. Rows belong to one export, so look them up again if you export again.

With `--csv`, only the bills or the statement are printed, with no totals. `--month`, `--card` and
`--waive` need `--bill`. The first two are refused if they leave no deposit to bill.

A deposit's *recorded* weight is its reading after less its reading before, or 0 if that's negative.
1. One that's waived, or is listed as repeated or stuck, is billed 0 g.
2. One that's listed as "weight gone" is billed what stayed: the next deposit's reading before, less
   its own, but at least 0 g.
3. Any other is billed as recorded, including heavy deposits, creeps and scales that read low.
4. If a load of a reported "reads high" still totals more than the hauler's weight, that weight is
   shared in proportion. Shares are rounded down, and the spare grams go to the largest remainders,
   or in a tie to the first in the load.

**A fault that isn't reported is billed as recorded.** That includes a bias that's held back, is too
short or is in loads that couldn't be compared, so read those parts of the report before you bill.
A bias at the end of a month can be reported from one export and not from another that has fewer of
its loads. The two months' bills for a load only add up to the hauler's weight if both exports hold
all of that load, both report the bias, and the same deposits of it are waived in both.

## Known limits
Some records can't be told from a fault, and some faults can't be told from ordinary use. A *lean*
here is someone resting on the bin, so that a reading is too high for a moment.

**These wrong charges aren't listed, so they're billed in full and can't be waived:**
- A lean of under 10 kg is missed if it's the last deposit before an emptying, if it's recorded twice,
  or if the next deposit starts 20 g or more below where it did.
- A bag that's taken back out at a second tap is still charged for. Only the fall is listed.
- A record that's sent again is missed if it comes just after the emptying, or if it ends its load
  and a heavy deposit opens the next.
- A small bag that's recorded twice is missed if the two records differ slightly in start and weight.
- If the reading after each tap stays frozen through an emptying, one or two such visits on either
  side of the emptying are missed.

**These charges are listed, but are billed wrongly:**
- A fall or an empty tap that's sent again can make the real deposit before it "weight gone", so that
  its household pays too little.
- Two taps with the same time can be read backwards after a lean or a fall, so that one household pays
  for another's scraps. Export the times with seconds.
- Where a scale reads high, the hauler's weight is trusted, even if it's a slip such as 480 for 4800.

**A working scale can be blamed,** and a deposit that's wrongly called repeated or stuck is free:
- If emptyings are missing from the log, a day's only bag can be "weight gone", a heavier bag the next
  day can be a repeat, and three days' only bags can be stuck.
- A second bag of the same weight from one card within a minute is a repeat. So can a real bag be, if
  it has the same time as one that's taken back out.
- Two residents whose empty taps alternate count as three visits, which is a stuck reading. So do
  leans and bags that happen to end on one reading.
- A lean in each of three loads can read high, and scraps that go in without a tap can read low.
- Scraps that are left behind once can complete a creep, if residue had been building up and the bin
  is washed next.
- If the emptyings begin earlier than the deposits, a bin that was part full when the deposits begin
  can complete a creep or read low. Start both files at the same time.
- One heavy deposit can complete a fault where the files hide what became of it, as the end of this
  page explains.

**A real fault can be hidden,** and is then billed as recorded:
- A heavy deposit can hold back a real bias or creep. The report does show that.
- One lean can keep its load from being compared, and so break up a bias. One of under 10 kg can hide
  a creep too. The report then only says that the load wasn't compared.
- A reading that's frozen for two visits on each side of an emptying makes no suspect, unless those
  visits weigh nothing.
- Two stray `"` marks in a column that's ignored join the rows between them into one cell. Those
  deposits are neither checked nor billed, so compare the report's count with your export's.

## How sure it is
**Proved,** for any records and limits. The proofs start from the records as they were read, and end
at the findings, the review list and the bills, before they're printed. They cover the runs that
finish.

Finding repeats, stuck readings and creeps is mostly only tested, and the other proofs take those
findings as given. So a bill follows the steps above, but it's wrong if such a fault was missed or
was pinned on the wrong deposit. The known limits have cases of that.

- **Loads.** Each deposit is in one load of its own bin, between the emptyings before and after it.
  A bin's deposits are in order of time.
- **The review list.** No row is on it twice. It has every deposit of a reported fault, and every one
  that's heavy, whose reading fell or whose weight has gone, as the tables above have it, each with
  that reason. It has no other deposit, and no other reason.
- **A bias,** reported or held back, covers at least three weighed loads in a row, and holds just
  their deposits. The loads are all heavier, or all lighter, than the hauler says, beyond the
  tolerance. Their totals are exact to the gram, and leave out falls, repeats and stuck deposits.
  A light load is still light with its repeats and stuck deposits counted.
- **No reported bias rests on one load that a heavy deposit may explain.** There are three kinds:
  - A load that has a heavy deposit.
  - A light load within three loads of a heavy deposit that may have strayed. It may have if its own
    load wasn't weighed or reads high, or if the readings don't show the emptying on that side.
  - A light load that has a *leftover*, or is up to three loads after one. The loads after a heavy
    deposit's have one, until a load begins less than half of `--heavy-grams` above the lowest start
    so far.
- **No plain bias is missed or held back in silence.** A plain bias is `--run-length` loads in a row
  that are off in the same direction, beyond the tolerance. Each has deposits, and no fall of more
  than `--tolerance-grams`, even after a lean. A light one also follows an emptying, and has no
  repeated or stuck deposit. Such a bias is always reported or shown as held back. It's reported if
  its loads have no heavy deposit and, where they're light, are over three loads from any heavy
  deposit and from any earlier leftover, and can't have taken remains. A load can't if the next
  begins at least as high, or if each earlier load with a heavy deposit was weighed at less than
  500 g, and `--creep-grams`, from what its readings put in.
- **A stuck run** is deposits that came one straight after another. Each has a reading before or
  after that's less than 20 g from the next one's, or both weigh nothing. Three in a row would still
  do so with any one heavy deposit taken out. If the last weighs nothing, one more may follow that
  starts less than 20 g from where it ended. That this one is in the same load is only tested.
- **A repeat** has an earlier record with the same start, or with the same card and weight. Both are
  heavy, or neither is. The rest of the rule for a repeat is only tested.
- **A creep,** reported or held back, gives two weights that are at least `--creep-grams` apart. The
  sums that limit each step to a third of that, and that set aside a heavy deposit's stretch, are
  proved by themselves. That they get the right weights, and decide the verdict, is only tested.
- **Coverage.** Given which loads were compared, the deposits of the others are all counted, and a
  bin only passes for checked if enough loads in a row were compared.
- **What a deposit is billed.** Each is billed once, from 0 g to what was recorded, and exactly as
  recorded if it isn't on the review list. It's billed as steps 1 to 3 say, unless step 4 shares its
  load. That load is then billed exactly the hauler's weight, and each share is less than a gram
  from its exact proportion.
- **Waivers.** Just the deposits in the given rows are marked as waived, in a statement too, and each
  is billed 0 g, even in a shared load. They keep the review list's reasons. A waiver is refused as
  unlisted if its row isn't on the review list, and only then.
- **The bills.** A month keeps just the deposits that are dated in it, with their grams unchanged.
  Each card that has any gets one bill, in order of name, with the counts and totals of just its own
  deposits. Its won are its billed grams at the price, rounded down to a multiple of 10.
- **A statement** has just that card's deposits, in order of time and then row, with the review
  list's reasons. They add up to its totals, which are the same as that card's bill if the price,
  month, limits and waivers are the same.

**Only tested:**
- Reading the files, including that each deposit gets its own row number, and the options.
- The order of deposits that share a time. They're put in order of their readings, which can be wrong
  after a lean or a fall, so export the times with seconds.
- Which reason each kind of finding gives, the order of reasons, printing, and the exit code.
- That the price, month and card that you gave are the ones applied, and that the list of bills gets
  your waivers, as a statement does.
- Converting times to Korean time, which deposits of a shared load get the spare grams, the grams
  taken off, and the line of totals.
- That a statement prints "waived", and that waivers change neither the rest of the report nor the
  exit code.
- That repeats, stuck readings and creeps aren't missed, their time limits, and their periods.
- That a working scale has no repeats or creep where a bag is taken back out, or an emptying is
  missing or mistimed, apart from where the log is trusted.
- That a bias leaves out the loads that have an unlogged emptying, or that may be missing weight.
- That a heavy deposit that was hauled whole with its load holds back no creep, and that a creep that
  one does hold back is shown. That no bias or creep is both reported and held back.
- That a heavy deposit's remains make no creep or bias on a steady scale, however slowly they go.
- That adding one heavy deposit to a clean bin never makes it suspect. The tests try it at every
  place in simulated days, with drifting empty weights and mistimed emptyings, and have it hauled,
  left behind for any number of days, or be a false reading.

That last rule can fail where the files hide what happened: if two emptyings are logged in the wrong
order, if a heavy deposit is hauled more than three loads from where the readings show it, or if
it's left behind by a mistimed emptying and happens to read just as a harmless one would, such as one
that left with its load. Remains can also complete a fault:
- If less than 500 g sticks, or the hauler's own error brings the load within 500 g of whole.
- If about as much sticks as the bin held when the records began, so that the load is weighed as whole.
- If a change in the scale's own empty weight, or a mistimed emptying, hides their coming or going.

The tests include simulated months with each fault, but no real bin's data, so none has tried the
default limits. A million deposits take about a second and 350 MB, or 470 MB to bill them all.
