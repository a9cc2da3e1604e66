# scalecheck

scalecheck is for the manager of an apartment complex whose residents tap a card, tip their food waste
into a bin and pay by weight. It checks the bins' readings against each other and against the hauler's
weights, to find scales that have drifted, stuck or counted a deposit twice. It tells you which bins
are suspect and which charges to review, and then works out each household's bill with the faults
taken off. It only reads the two files that you name.

## Billing a month
Export the deposits and the emptyings as [two CSV files](#the-two-files). Take in some days on each
side of the month, since a fault can run across its ends. The commands below use the files in
examples/, and run as shown from this folder.

**1. Build the program, and check the scales.**

    stet build
    tmp/main examples/deposits.csv examples/emptyings.csv

[The report](examples/report.txt) begins with this line:

    Checked 21 deposits in 4 bins: 3 suspect bins, 13 charges to review.

It names each suspect bin with its fault and period, and ends with the charges to review. Between
those, it shows any fault that's "Held back by a heavy deposit", and what was "Not compared with the
hauler". **Read both of those parts even if no bin is suspect,** because a fault that isn't reported is
billed as recorded.

**2. Print the bills.** Give the price in whole won a kilogram, from 1 to 10,000, and the month.

    tmp/main examples/deposits.csv examples/emptyings.csv --bill 130 --month 2026-12

In [that report](examples/bills.txt), the bills take the place of the charges. Each card has one line
over all bins, and some are left out here:

    Bills
    Card      Deposits  To review  Recorded  Taken off    Billed    Won
    101-302          2          0   3,480 g        0 g   3,480 g    450
    101-705          1          1  18,500 g        0 g  18,500 g  2,400
    102-203          2          2   8,280 g    1,080 g   7,200 g    930
    103-101          3          2   2,700 g    1,350 g   1,350 g    170
    ...
    Total: 55,500 g billed of 59,010 g recorded, 7,160 won at 130 won a kg.

Repeated and stuck deposits cost nothing, and weight that didn't stay in the bin is taken off. Where a
scale reads high, its households share the hauler's weight. Everything else is billed as recorded.

**3. If a resident disputes a bill, print their statement.**

    tmp/main examples/deposits.csv examples/emptyings.csv --bill 130 --month 2026-12 --card 102-203

That report ends with each of their deposits:

    Statement for 102-203
    Row  Bin    Time                 Recorded   Billed  Why
      8  102동  2026-12-01 09:01:44   3,450 g  3,000 g  reads high
     11  102동  2026-12-03 19:48:17   4,830 g  4,200 g  reads high
    Total: 7,200 g billed of 8,280 g recorded, 930 won at 130 won a kg.

**4. If you find that a listed charge is false, waive it by its row.**

    tmp/main examples/deposits.csv examples/emptyings.csv --bill 130 --month 2026-12 --waive 4 --card 101-705

The charge is taken off that household's bill, and their statement says so:

    Statement for 101-705
    Row  Bin    Time                 Recorded  Billed  Why
      4  101동  2026-12-02 10:15:48  18,500 g     0 g  unusually heavy; waived
    Total: 0 g billed of 18,500 g recorded, 0 won at 130 won a kg.

Give `--waive` once for each false charge. A row that isn't on the review list is refused. **Give the
same waivers for the bills and for every statement,** even those of another month or card, since a
waiver can raise the neighbors' shares where a scale reads high. Rows belong to one export, so look
them up again if you export again.

Add `--csv` to any of these commands to print just the charges, the bills or the statement for a
spreadsheet, with no totals. What was held back or not compared then goes to standard error.

The exit code is 0 if there's nothing to review, 1 if there is, 2 for bad input and 3 if the report
couldn't be written.

## The two files
Both are UTF-8 CSV, which Excel calls "CSV UTF-8". Rows and columns may come in any order, and other
columns are ignored, though no two may share a name. Weights are whole grams, and times are Korean
time. A bad row stops the run, and the message names it.

The deposits file has the scale's readings before and after each tap. A reading is the weight of all
that's in the bin, so a machine that zeroes itself before each deposit isn't supported.

    bin,time,card,before_g,after_g
    101동,2026-12-01 08:10:05,101-302,0,2400

The emptyings file has the hauler's weight for the scraps alone. It's blank or 0 if they weren't
weighed.

    bin,time,hauler_g
    101동,2026-12-02 05:30,4100

## What it looks for
A *load* is the deposits between two emptyings. These faults make a bin suspect, and put the
deposits concerned on the list:

| Fault | When | Options |
|-|-|-|
| Repeated deposit | One card is charged the same weight again within 60 seconds. Or, within a load, a deposit has both readings of an earlier one although the bin didn't come back to them, or is charged for the previous one's scraps too. | `--repeat-seconds` |
| Stuck reading | Three visits in a row weigh nothing, or share their reading before or their reading after, with less than 20 g between one and the next. If they weigh nothing, their load's next deposit is stuck too if it starts less than 20 g from where they ended, since it holds what the scale missed. | |
| Creeping empty weight | The first reading after each emptying moves 500 g in one direction. No emptying counts for more than a third of that, so one jump isn't a creep. | `--creep-grams` |
| Reads high, or low | Three loads in a row are all heavier, or all lighter, than the hauler says, each by more than both 5% and 500 g. A load that can't be compared breaks the row. | `--run-length`, `--tolerance-percent`, `--tolerance-grams` |

These put a deposit on the list too, but don't make its bin suspect:

| Reason | When | Options |
|-|-|-|
| Unusually heavy | It weighs 10 kg or more. | `--heavy-grams` |
| Reading fell | It ends 20 g or more below where it started. | |
| Weight gone | Its load's next deposit starts more than 500 g below where it ended, but not 20 g or more below where it started, as when someone leans on the bin. Neither of the two is repeated or stuck. It still counts in its load's total. | `--tolerance-grams` |

A scale that reads high or low has a *bias*. One heavy deposit never makes a bin suspect, so a bias or
a creep that depends on one is only shown as *held back*. It may be real, or be that deposit's doing.
It lists no charge and doesn't change the exit code.

Where a limit has an option, this page gives its default.

## Known limits
The program can be wrong in the ways below. A *lean* is someone resting on the bin, so that a reading
is too high for a moment.

**These wrong charges aren't listed, so they're billed in full and can't be waived:**
- A lean of under 10 kg is missed if it's the last deposit before an emptying, if it's recorded twice,
  or if the next deposit starts 20 g or more below where it did.
- A bag that's taken back out at a second tap is still charged for. Only the fall is listed.
- A record that's sent again is missed if it comes just after the emptying, or if it ends its load
  and a heavy deposit opens the next.
- A small bag that's recorded twice is missed if the two records differ slightly in start and weight.
- If the reading after each tap stays frozen through an emptying, one or two such visits on either
  side of the emptying are missed.

**These charges are listed, but are billed wrongly:**
- A fall or an empty tap that's sent again can make the real deposit before it "weight gone", so that
  its household pays too little.
- Two taps with the same time can be read backwards after a lean or a fall, so that one household pays
  for another's scraps. Export the times with seconds.
- Where a scale reads high, the hauler's weight is trusted, even if it's a slip such as 480 for 4800.

**A working scale can be blamed,** and a deposit that's wrongly called repeated or stuck is free:
- The log of emptyings is trusted. If some are missing, a day's only bag can be "weight gone", a
  heavier bag the next day can be a repeat, and three days' only bags can be stuck.
- A second bag of the same weight from one card within a minute is a repeat. So can a real bag be, if
  it has the same time as one that's taken back out.
- Two residents whose empty taps alternate count as three visits, which is a stuck reading. So do
  leans and bags that happen to end on one reading.
- A lean in each of three loads can read high, and scraps that go in without a tap can read low.
- Scraps that are left behind once can complete a creep, if residue had been building up and the bin
  is washed next.
- If the emptyings begin earlier than the deposits, a bin that was part full when the deposits begin
  can complete a creep or read low. Start both files at the same time.
- One heavy deposit can complete a fault where the files hide what became of it, as the finer rules
  explain.

**A real fault can be hidden,** and is then billed as recorded:
- A heavy deposit can hold back a real bias or creep. The report does show that.
- One lean can keep its load from being compared, and so break up a bias. One of under 10 kg can hide
  a creep too. The report then only says that the load wasn't compared.
- A reading that's frozen for two visits on each side of an emptying makes no suspect, unless those
  visits weigh nothing.
- Two stray `"` marks in a column that's ignored join the rows between them into one cell. Those
  deposits are neither checked nor billed, so compare the report's count with your export's.

## What is proved, and what is only tested
**These are proved** for any records and limits, in every run that finishes. The proofs start after
the files are read, and stop before the report is printed.

- Each deposit is counted once, in the right load of its own bin.
- No deposit is listed for review twice. The list has every deposit of a reported fault, and every one
  that's heavy, whose reading fell or whose weight has gone. It has no other deposit or reason.
- A bias is at least three weighed loads in a row that are off in the same direction, and its totals
  are exact. One that's reported still has three in a row without any one load that has a heavy
  deposit.
- Three such loads are always reported or shown as held back, if each has deposits and its reading
  never drops by more than 500 g. Light loads must also follow an emptying, and have no repeated or
  stuck deposit. In a bin with no heavy deposit, they're always reported.
- A repeat has an earlier record with the same start, or the same card and weight. A stuck run has at
  least three frozen deposits in a row, and doesn't need a heavy one to make up the three. A creep
  gives two weights that are at least 500 g apart.
- The deposits of the loads that weren't compared with the hauler are all counted.
- Each deposit is billed once, by the steps below, and never more than was recorded or less than 0 g.
  One that isn't on the review list is billed exactly as recorded. A shared load is billed exactly the
  hauler's weight, and each share is less than a gram from its exact proportion.
- Just the rows that you waive are marked as waived, and they cost nothing. A row is refused as
  unlisted exactly when it isn't on the review list.
- Each card gets one bill, for just its own deposits of the month, at the price and rounded down to
  10 won. Its statement adds up to that bill, given the same options.

`stet prove --list-claims` gives each promise in its exact terms, and some go further than these.

**These are only tested:**
- Finding repeats, stuck readings and creeps is only tested, apart from the little that's said above.
  The proofs take those findings as given, so a bill is wrong if such a fault was missed or was pinned
  on the wrong deposit.
- That one heavy deposit never makes a clean bin suspect is only tested as a whole. The tests put one
  at every place in simulated days, and have it hauled, left behind, partly stuck or falsely read. Which
  creeps are held back, and which loads can't be compared, are only tested too.
- Reading the files and the options, converting times, ordering deposits that share a time, and
  applying the price, month, card and waivers that you gave are only tested.
- So are the wording and totals of the report, the exit code, who gets a shared load's spare grams,
  and that a waiver changes nothing but the bills and statements.

The tests include simulated months with each fault, but no real bin's data, so the default limits
haven't been tried on a real bin. A million deposits take about a second and 350 MB, or 470 MB to
bill them all.

## The finer rules
[NOTES.md](NOTES.md) has the rules that must always hold, and those that are finer still.

### What a deposit is billed
A deposit's *recorded* weight is its reading after less its reading before, or 0 if that's negative.
1. One that's waived, or is listed as repeated or stuck, is billed 0 g.
2. One that's listed as "weight gone" is billed what stayed: the next deposit's reading before, less
   its own, but at least 0 g.
3. Any other is billed as recorded, including heavy deposits, creeps and scales that read low.
4. If a load of a reported "reads high" still totals more than the hauler's weight, that weight is
   shared in proportion. Shares are rounded down, and the spare grams go to the largest remainders,
   or in a tie to the first in the load.

The bills are in order of card. A card's won are rounded down once, to a multiple of 10, and the total
is the sum of the cards'. A statement is in order of time and then row. A waived deposit still counts
under "Deposits" and "To review", and the checks still use its readings.

`--month` bills only the deposits made in that month, and without it all are billed. The checks, the
sharing, the rest of the report and the exit code still cover both whole files. `--month`, `--card`
and `--waive` need `--bill`, and the first two are refused if they leave no deposit to bill.

A bias at the end of a month can be reported from one export and not from another that has fewer of
its loads. The two months' bills for a load only add up to the hauler's weight if both exports hold
all of that load, both report the bias, and the same deposits of it are waived in both.

### A card that records twice
A card may record twice from the same start within 60 seconds, and be lighter the second time. That's
a repeat, from a scale that's *settling*, if it's lighter by no more than `--tolerance-grams`, or if
the load's next deposit starts less than 20 g from where the first record ended. A heavy deposit alone
never shows that: the one after it has to start less than 20 g from where it or the first record
ended. Otherwise the second record is a second try after a lean, and is judged as if it had come later.

### Heavy deposits
A fault has to stand without any one heavy deposit. For a bias, there must be three disagreeing
loads in a row wholly before or after that deposit's load, and any light load that it may have been
hauled with. For a creep, the same goes for the empty weights that it may have upset, and at any
time after those, it has to move a fifth further.

A heavy deposit that the readings show has *mostly left with its load* holds back no creep, with three
exceptions. It may have left remains, its load may have a large fall, or its load may carry on from
the last one as if the bin hadn't been emptied. NOTES.md has the figures.

*Remains* are the part of a heavy deposit that sticks in the bin. If the next load begins 500 g or
more higher, that's taken for remains, unless the hauler's weight for the deposit's load is less than
500 g short. Both limits are `--creep-grams` if that's less. A creep has to stand without that jump,
and without any fall until the empty weight is back where it was. A scale that reads low needs three
loads in a row that aren't just light by the remains that went with them. So a real creep that needs
such a step is only shown as held back, if that load wasn't weighed or the hauler's weight is short.

One heavy deposit can still complete a fault where the files hide what happened:
- Two emptyings are logged in the wrong order, or it's hauled more than three loads from where the
  readings show it.
- It's left behind by a mistimed emptying, and happens to read just as a harmless one would.
- Less than 500 g of it sticks, or the hauler's own error brings its load within 500 g of whole.
- About as much of it sticks as the bin held when the records began, so its load is weighed as whole.
- A change in the scale's own empty weight, or a mistimed emptying, hides its remains coming or going.
