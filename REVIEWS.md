# Reviews

## 2027-01-07, after `--waive`
I ran the built program on odd times, names, CSV and options, on cut, doubled, linked and piped
files, and on the million deposits of test/size.sh. I compared 1,500 random sets of bills and
statements, with waivers and two months, with a model of the billing steps, and added a heavy deposit
to 811 random bins that weren't suspect. None of that found a bug. These five came from cases made by
hand, in which the wrong charges are listed or a working scale is blamed.

Each file needs its usual header. Bills are by `--bill 130`.

### Bugs, worst first
**1. A resident who leans on the bin and tries again pays for the lean, and it can't be waived.**

    A,2026-12-01 08:00:00,a,0,8000
    A,2026-12-01 09:00:00,b,8000,17000
    A,2026-12-01 09:00:30,b,8000,9500

    emptyings: A,2026-12-02 05:30,9500

- Right: row 3 is listed, and b pays for 1,500 g, or 190 won. The next reading and the hauler both
  show that the 9 kg didn't stay. That's the answer if row 4 is at 09:01:01.
- Seen: only row 4, the real deposit, is listed, as a repeat, and the bin is suspect. b pays for
  9,000 g, or 1,170 won. `--waive 3` is refused. The load is billed 17,000 g, and the hauler took
  9,500 g. NOTES.md lets one card's lighter record be a repeat, but by its rule 3, a charge that's in
  doubt must be on the list.

**2. When a stuck scale comes free, the next resident pays for the scraps that it missed.**

    A,2026-12-01 08:00,a,0,3000
    A,2026-12-01 09:00,b,3000,3000
    A,2026-12-01 10:00,c,3000,3000
    A,2026-12-01 11:00,d,3000,3000
    A,2026-12-01 12:00,e,3000,11000
    A,2026-12-01 13:00,f,11000,12000

    emptyings: A,2026-12-02 05:30,12000

- Right: row 6 is listed. It starts from the very reading that the report calls frozen, so it holds
  whatever b, c and d put in. Rule 3 asks for that, and so does README.md's "share their reading
  before". A test in src/stuck.tests expects such a deposit to be left out of the run.
- Seen: rows 3 to 5 are listed as stuck, and row 6 isn't listed. e pays for all 8,000 g, or 1,040 won,
  with nothing to review. `--waive 6` is refused.

**3. A stuck reading that flickers by 10 g is missed, and one resident pays for the whole load.**

    A,2026-12-01 08:00,a,0,2000
    A,2026-12-01 09:00,b,10,4000
    A,2026-12-01 10:00,c,0,6000
    A,2026-12-01 11:00,d,10,8000
    A,2026-12-01 12:00,e,0,9500

    emptyings: A,2026-12-02 05:30,9500

- Right: the bin is suspect, and all five are stuck, as they are if each 10 is a 0. NOTES.md says
  that a change of less than 20 g weighs nothing, and can be a stuck reading.
- Seen: "0 suspect bins". Rows 2 to 5 are "weight gone", and cost 0 won. Row 6 isn't listed, so e pays
  for 9,500 g, or 1,230 won, where the readings after show 1,500 g. `--waive 6` is refused.

**4. Two taps in one minute can be read backwards, so one household pays for another's scraps.**
Times may come without seconds.

    A,2026-12-01 07:00,a,0,2000
    A,2026-12-01 08:00,b,2000,33500
    A,2026-12-01 08:00,c,2000,5000
    A,2026-12-01 09:00,d,5000,6000

    emptyings: A,2026-12-02 05:30,6000

- Right: b leaned, and pays for 0 g. c pays for 3,000 g, and isn't listed. d starts where c ended, so
  c came second. That's the answer with the times 08:00:05 and 08:00:50.
- Seen: c's real deposit is listed as "weight gone" and billed 0 g, and b pays for its 3,000 g.
- Likewise, take `07:59,a,0,2000`, `08:00,a,2000,0`, `08:00,b,0,2500` and `09:00,d,2500,3500`, in which
  a bag is taken back out. The bin is suspect, and b's deposit is a repeat that's billed 0 g. With
  seconds, neither happens.

**5. One heavy deposit condemns a working scale, if part of it stays in the bin.** The bin is emptied
at 05:00 on December 1 to 9. On each of the first eight days it gets 2,000 g at 08:00 and then 1,500 g,
and on the 3rd it gets 12,000 g between those. 4,500 g of that sticks, and goes over three emptyings.
So the days begin at 0, 0, 0, 4,500, 3,000, 1,500, 0 and 0 g. The first emptying isn't weighed, and the
others weigh 3,500, 3,500, 11,000, 5,000, 5,000, 5,000, 3,500 and 3,500 g.

- Right: no suspect, by SPEC.md and rule 4, which comes first. The files hide nothing, since the
  hauler's weights show the 4,500 g staying and then going. If 6,000 g sticks, the creep is held back.
  The owner's rule for a deposit that has "left with its load" covers this input too, so the two meet.
- Seen: the bin is suspect, for a "creeping empty weight" from 4,500 g to 0 g, and eight sound charges
  are listed. The same report holds back those loads' "reads low" as the heavy deposit's doing.

### Gaps, for the owner to decide
Each follows a written rule, and I saw each in the built program.
- **A false charge that isn't listed can't be waived.** That also makes bugs 1 to 3 worse.
  - A 9 kg lean that's its load's last deposit costs 1,170 won, and the exit code is 0, although the
    hauler took 2,000 g of the 11,000 g.
  - A 9 kg lean costs nothing if it's recorded once, but 1,170 won if it's recorded twice, as in two
    exports that overlap. Only the copy is listed.
  - A 4 kg bag that's taken back out at a second tap costs 520 won. Only the fall is listed.
- **A waiver raises the neighbors' shares.** In a load of 5,000 g and 1,000 g that reads high, and was
  hauled at 4,800 g, waiving the second takes the first from 4,000 g to 4,800 g. That statement
  doesn't say why. It's the open question in NOTES.md.
- **A hauler's slip is billed** within a bias. With 480 for 4800, that load's bills fall to a tenth.
- **A bias that's held back is billed in full.** Five loads that read 30% high, with a heavy deposit
  in the middle one, cost 5,070 won and not 3,900. The report does show the bias.
- **A working scale can be suspect, and its deposits free.** Three days' only bags are stuck if their
  emptyings aren't logged. One card's second bag of the same weight within a minute is a repeat, even
  if the readings and the hauler both show two bags.
