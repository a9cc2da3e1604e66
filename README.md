# scalecheck

Finds food waste bins whose scales have drifted, stuck or double-counted, before residents are
billed by weight. It reports the suspect bins and periods, and lists the charges that deserve
review. It only reads the two files that you name.

    stet build
    tmp/main examples/deposits.csv examples/emptyings.csv
    tmp/main examples/deposits.csv examples/emptyings.csv --csv > tmp/review.csv

The first run prints [this report](examples/report.txt). The second prints only the charges, for a
spreadsheet. The exit code is 0 if there's nothing to review, 1 if there is, 2 for bad input and 3
if the report couldn't be written.

## The two files
Both are UTF-8 CSV (in Excel, "CSV UTF-8"). Rows and columns may come in any order, and other
columns are ignored. Weights are whole grams. A bad row stops the run, and is named.

Deposits have the scale's readings before and after each tap. The charge is the difference.

    bin,time,card,before_g,after_g
    101동,2026-12-01 08:10:05,101-302,0,2400

Emptyings have the hauler's weight for the scraps alone, which is blank if they weren't weighed.

    bin,time,hauler_g
    101동,2026-12-02 05:30,4100

## What it looks for
A *load* is the deposits between two emptyings. These faults make a bin suspect, and put the
deposits concerned on the list:

| Fault | When | Options |
|-|-|-|
| Repeated deposit | One card is charged the same weight again within 60 seconds. Or, within a load, a deposit has both readings of an earlier one, or starts where the previous one started. | `--repeat-seconds` |
| Stuck reading | Three visits in a row weigh nothing, or share their reading before or their reading after. | |
| Creeping empty weight | The first reading after each emptying moves 500 g in one direction. No emptying counts for more than a third of that, so one jump isn't a creep. | `--creep-grams` |
| Reads high, or low | Three loads in a row are all heavier, or all lighter, than the hauler says, each by more than both 5% and 500 g. | `--run-length`, `--tolerance-percent`, `--tolerance-grams` |

A deposit of 10 kg or more (`--heavy-grams`), or one whose reading fell, is listed too, but doesn't
make its bin suspect. A bias has to stand without any one heavy deposit: there must be three
disagreeing loads in a row wholly before or after that deposit's load.

The report also says which loads couldn't be compared with the hauler, and why. Read that part even
when there's nothing to review.

## How sure it is
**Proved,** for any input:
- No row of the deposits file is on the review list twice. Every deposit that a check has put in
  doubt is on it, with that reason, and so is every unusually heavy one.
- Given each load's total and whether it has a heavy deposit, a bias is found only where at least
  three consecutive loads are beyond the tolerance in the same direction, and never depends on one
  load that has a heavy deposit. None is missed where enough such loads in a row have no heavy
  deposit. The comparison is exact, to the gram.

**Only tested:** reading the files; sorting deposits into loads, adding them up and deciding which
can be compared; finding repeats, stuck readings and creep, and that a heavy deposit sets off none
of those; picking out a bias's deposits; and printing. The tests include simulated months with each
fault, but no real bin's data. A million deposits take about a second and 350 MB.
