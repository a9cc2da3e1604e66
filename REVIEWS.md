# Reviews
Bugs 1, 2, 3, 5, 7 and 9 have since been fixed, and the owner has ruled that a waiver may raise the
neighbors' shares. The rest still stand.

## 2027-01-07, after `--waive`
I ran the built program on odd times, names, CSV and options, on cut, doubled, linked and piped
files, and on the million deposits of test/size.sh. I compared 1,500 random sets of bills and
statements, with waivers and two months, with a model of the billing steps, and added a heavy deposit
to 811 random bins that weren't suspect. None of that found a bug. These five came from cases made by
hand, in which the wrong charges are listed or a working scale is blamed.

Each file needs its usual header. Bills are by `--bill 130`.

### Bugs, worst first
**1. A resident who leans on the bin and tries again pays for the lean, and it can't be waived.**

    A,2026-12-01 08:00:00,a,0,8000
    A,2026-12-01 09:00:00,b,8000,17000
    A,2026-12-01 09:00:30,b,8000,9500

    emptyings: A,2026-12-02 05:30,9500

- Right: row 3 is listed, and b pays for 1,500 g, or 190 won. The next reading and the hauler both
  show that the 9 kg didn't stay. That's the answer if row 4 is at 09:01:01.
- Seen: only row 4, the real deposit, is listed, as a repeat, and the bin is suspect. b pays for
  9,000 g, or 1,170 won. `--waive 3` is refused. The load is billed 17,000 g, and the hauler took
  9,500 g. NOTES.md lets one card's lighter record be a repeat, but by its rule 3, a charge that's in
  doubt must be on the list.

**2. When a stuck scale comes free, the next resident pays for the scraps that it missed.**

    A,2026-12-01 08:00,a,0,3000
    A,2026-12-01 09:00,b,3000,3000
    A,2026-12-01 10:00,c,3000,3000
    A,2026-12-01 11:00,d,3000,3000
    A,2026-12-01 12:00,e,3000,11000
    A,2026-12-01 13:00,f,11000,12000

    emptyings: A,2026-12-02 05:30,12000

- Right: row 6 is listed. It starts from the very reading that the report calls frozen, so it holds
  whatever b, c and d put in. Rule 3 asks for that, and so does README.md's "share their reading
  before". A test in src/stuck.tests expects such a deposit to be left out of the run.
- Seen: rows 3 to 5 are listed as stuck, and row 6 isn't listed. e pays for all 8,000 g, or 1,040 won,
  with nothing to review. `--waive 6` is refused.

**3. A stuck reading that flickers by 10 g is missed, and one resident pays for the whole load.**

    A,2026-12-01 08:00,a,0,2000
    A,2026-12-01 09:00,b,10,4000
    A,2026-12-01 10:00,c,0,6000
    A,2026-12-01 11:00,d,10,8000
    A,2026-12-01 12:00,e,0,9500

    emptyings: A,2026-12-02 05:30,9500

- Right: the bin is suspect, and all five are stuck, as they are if each 10 is a 0. NOTES.md says
  that a change of less than 20 g weighs nothing, and can be a stuck reading.
- Seen: "0 suspect bins". Rows 2 to 5 are "weight gone", and cost 0 won. Row 6 isn't listed, so e pays
  for 9,500 g, or 1,230 won, where the readings after show 1,500 g. `--waive 6` is refused.

**4. Two taps in one minute can be read backwards, so one household pays for another's scraps.**
Times may come without seconds.

    A,2026-12-01 07:00,a,0,2000
    A,2026-12-01 08:00,b,2000,33500
    A,2026-12-01 08:00,c,2000,5000
    A,2026-12-01 09:00,d,5000,6000

    emptyings: A,2026-12-02 05:30,6000

- Right: b leaned, and pays for 0 g. c pays for 3,000 g, and isn't listed. d starts where c ended, so
  c came second. That's the answer with the times 08:00:05 and 08:00:50.
- Seen: c's real deposit is listed as "weight gone" and billed 0 g, and b pays for its 3,000 g.
- Likewise, take `07:59,a,0,2000`, `08:00,a,2000,0`, `08:00,b,0,2500` and `09:00,d,2500,3500`, in which
  a bag is taken back out. The bin is suspect, and b's deposit is a repeat that's billed 0 g. With
  seconds, neither happens.

**5. One heavy deposit condemns a working scale, if part of it stays in the bin.** The bin is emptied
at 05:00 on December 1 to 9. On each of the first eight days it gets 2,000 g at 08:00 and then 1,500 g,
and on the 3rd it gets 12,000 g between those. 4,500 g of that sticks, and goes over three emptyings.
So the days begin at 0, 0, 0, 4,500, 3,000, 1,500, 0 and 0 g. The first emptying isn't weighed, and the
others weigh 3,500, 3,500, 11,000, 5,000, 5,000, 5,000, 3,500 and 3,500 g.

- Right: no suspect, by SPEC.md and rule 4, which comes first. The files hide nothing, since the
  hauler's weights show the 4,500 g staying and then going. If 6,000 g sticks, the creep is held back.
  The owner's rule for a deposit that has "left with its load" covers this input too, so the two meet.
- Seen: the bin is suspect, for a "creeping empty weight" from 4,500 g to 0 g, and eight sound charges
  are listed. The same report holds back those loads' "reads low" as the heavy deposit's doing.

### Gaps, for the owner to decide
Each follows a written rule, and I saw each in the built program.
- **A false charge that isn't listed can't be waived.** That also makes bugs 1 to 3 worse.
  - A 9 kg lean that's its load's last deposit costs 1,170 won, and the exit code is 0, although the
    hauler took 2,000 g of the 11,000 g.
  - A 9 kg lean costs nothing if it's recorded once, but 1,170 won if it's recorded twice, as in two
    exports that overlap. Only the copy is listed.
  - A 4 kg bag that's taken back out at a second tap costs 520 won. Only the fall is listed.
- **A waiver raises the neighbors' shares.** In a load of 5,000 g and 1,000 g that reads high, and was
  hauled at 4,800 g, waiving the second takes the first from 4,000 g to 4,800 g. That statement
  doesn't say why. It's the open question in NOTES.md.
- **A hauler's slip is billed** within a bias. With 480 for 4800, that load's bills fall to a tenth.
- **A bias that's held back is billed in full.** Five loads that read 30% high, with a heavy deposit
  in the middle one, cost 5,070 won and not 3,900. The report does show the bias.
- **A working scale can be suspect, and its deposits free.** Three days' only bags are stuck if their
  emptyings aren't logged. One card's second bag of the same weight within a minute is a repeat, even
  if the readings and the hauler both show two bags.

## 2027-01-07, a second look
The code is as it was, so bugs 1 to 5 stand, and these are numbered on from them. I tried what the
first review didn't: faults that meet an emptying or each other, records that are sent again later,
and the two ends of an export. I also ran 3,000 random files with extreme readings and limits, each
in two orders of rows, and timed 200,000 bins, 500,000 emptyings and 100,000 stuck runs. Those gave
no panic, no answer that hung on the order, and no run of over a second. The seven bugs came from
cases made by hand. Headers and bills are as above.

### Bugs, worst first
**6. A reading that stays frozen through an emptying is billed in full, and can't be waived.**

    A,2026-12-01 18:00,a,5000,9000
    A,2026-12-01 19:00,b,6000,9000
    A,2026-12-01 20:00,c,7500,9000
    A,2026-12-02 08:00,d,0,9000

    emptyings: A,2026-12-02 05:00,8500 and A,2026-12-03 05:00,1000

- Right: row 5 is stuck too, and costs 0 won, as it does without the first emptying. It's the fourth
  visit in a row to share its reading after, which is README.md's rule, and the hauler took 1,000 g.
- Seen: only rows 2 to 4 are listed. d pays for 9,000 g, or 1,170 won. `--waive 5` is refused.
- With two such visits on each side of the emptying, there are "0 suspect bins". Drop row 4 and add
  `2026-12-02 09:00,e,1000,9000`, and e pays 1,040 won, unlisted.

**7. Records that are sent again are billed twice, if one of them is a fall.**

    A,2026-12-01 08:00,a,0,3000
    A,2026-12-01 09:00,b,3000,2980
    A,2026-12-01 10:00,c,2980,7000
    A,2026-12-01 11:00,d,7000,9500
    A,2026-12-01 12:00,a,0,3000
    A,2026-12-01 13:00,b,3000,2980
    A,2026-12-01 14:00,c,2980,7000
    A,2026-12-01 15:00,d,7000,9500
    A,2026-12-01 18:00,e,9500,10500

    emptyings: A,2026-12-02 05:00,10500

- Right: rows 6, 8 and 9 are repeats, as they are with 2990 for each 2980. They have both readings of
  earlier deposits, and the hauler took each bag once. c pays 520 won, and d pays 320.
- Seen: only row 6 is a repeat. c pays 1,040 won and d pays 650, with nothing to review. If just b's,
  c's and d's records are sent again, the bin isn't even suspect.

**8. A real heavy deposit hides the last day's repeat, and the resident pays twice.**

    A,2026-12-01 08:00,a,0,2000
    A,2026-12-01 09:00,b,2000,5000
    A,2026-12-01 10:00,c,5000,6000
    A,2026-12-01 10:30,b,2000,5000
    A,2026-12-02 08:00,d,0,12000
    A,2026-12-02 09:00,e,12000,13000

    emptyings: A,2026-12-02 05:00,6000 and A,2026-12-03 05:00,13000

- Right: row 5 is a repeat, and b pays 390 won, as when d's bag is 9,990 g. The repeat doesn't rest on
  the heavy deposit, which starts from an empty bin, and which e and the hauler both bear out.
- Seen: "0 suspect bins", and nothing is held back. b pays 780 won. `--waive 5` is refused.

**9. One heavy deposit condemns a working scale, if it sticks in an export's first load.** The records
begin on December 1, with `08:00,a,8000,9000` and `09:00,h,9000,21000`. The bin is emptied at 05:00 on
the 2nd to the 7th. Each of the next five days gets 4,000 g and then 3,000 g. All 12,000 g of h's
sticks, and goes over three emptyings, so those days begin at 12,000, 8,000, 4,000, 0 and 0 g. The
hauler weighs 9,000, 11,000, 11,000, 11,000, 7,000 and 7,000 g.

- Right: no suspect, by SPEC.md and rule 4, as when the first load begins at 0 g. The log is right,
  and the hauler's weights show the 12,000 g staying. Unlike in bug 5, all of it stays, and all that
  it takes is an export that begins with a part-full bin. It meets "left with its load" as that does.
- Seen: a "creeping empty weight" from 12,000 g to 0 g, and eight sound charges are listed. The same
  report holds back those loads' "reads low" as the heavy deposit's doing.

**10. One odd empty weight completes a creep.** The bin is emptied at 05:00 each day, and then gets
4,000 g and 3,000 g. The hauler agrees with the readings. Seven days begin at 0, 0, 170, 340, 3,000, 0
and 0 g, as when a little residue builds up, scraps are left behind once, and the bin is washed.

- Right: no suspect. NOTES.md says that a lone odd reading is left out, "even if it's the creep's
  first or last", and the rest move only 340 g. That's the answer if the sixth day begins at 340 g.
- Seen: "the empty bin went from 0 g to 3,000 g", and eight charges are listed. The same weights in
  reverse give "from 3,000 g to 0 g".

**11. A log of emptyings that begins before the deposits turns a part-full bin into a fault.** The
deposits begin with `2026-12-01 01:00,a,6000,7000`. The bin is emptied at 05:00 on the 1st to the 5th,
and the days get 4,000 g and 3,000 g, beginning at 340, 170, 0 and 0 g. The hauler agrees with the
readings. Now add the emptyings of November 29 and 30 to the log, at 7,000 g each.

- Right: no suspect, as without those two rows. The first deposit's 6,000 g are scraps from before
  the export, and the hauler took them. Nothing says that the two files must begin together.
- Seen: "the empty bin went from 6,000 g to 0 g", and seven charges are listed.
- A bias goes the same way. With one earlier emptying, that cut load is compared as 1,000 g against
  7,000 g. Two loads that read 9% low then make "3 emptyings charged 15,000 g, hauled 22,400 g (-33%)".

**12. Two visits count as three if their taps interleave.** a taps at 08:00:00, b at 08:00:20 and a at
08:00:40, each from 2,000 g to 2,000 g, between two sound deposits.

- Right: no suspect. By NOTES.md, one card's taps within the repeat window are one visit.
- Seen: the bin is suspect for a stuck reading. No bill changes.

### Gaps, for the owner to decide
Each follows a written rule, and I saw each in the built program.
- **One lean hides a bias, and it isn't shown as held back.** Five loads read 30% high, and the middle
  one opens with a lean of 9 kg or 12 kg. The lean is listed as "weight gone", yet its load isn't
  compared, "as if an emptying is missing or mistimed". The bills come to 5,060 won, not 3,900.
- **A 9 kg lean hides a creep that a 10 kg one doesn't.** The days begin at 0, 200, 400, 600 and 800 g,
  and the lean opens the third.
- **Weight that isn't the scale's fault can make a bias.** A 1 kg lean in each of three loads is "reads
  high", though README.md lists "weight gone" among what makes no suspect. 2 kg a day that's tipped in
  with no tap is "reads low", though the last readings match the hauler to the gram.
- **More false charges that aren't listed,** each with exit code 0, so none can be waived:
  - A record that's sent again just after the emptying. A 4,000 g bag costs 1,040 won.
  - One card's `2000,2450` and, five seconds later, `2010,2450`. It's billed 890 g.
  - A 9 kg lean late in a load, if the next deposit starts 20 g below where it did. It costs 1,170 won.
- **Two stray quotes in an ignored column drop deposits in silence.** A lone `"` as the memo of rows 2
  and 4 makes one cell of all that's between, so rows 3 and 4 aren't checked or billed. It's valid CSV.
