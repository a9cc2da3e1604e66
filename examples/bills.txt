Checked 21 deposits in 4 bins: 3 suspect bins, 13 charges to review.

Suspect bins and periods
Bin    From                 To                   Fault                  Evidence
102동  2026-12-01 09:01:44  2026-12-03 19:48:17  reads high             3 emptyings charged 16,560 g, hauled 14,400 g (+15%)
103동  2026-12-01 07:20:12  2026-12-01 07:20:12  repeated deposit       1 repeat charged 1,350 g again
103동  2026-12-04 07:31:50  2026-12-04 19:55:41  stuck reading          3 deposits in a row on a frozen reading, charged 0 g
104동  2026-12-01 18:05:33  2026-12-04 18:58:47  creeping empty weight  the empty bin went from 0 g to 690 g

Not compared with the hauler
Bin    Loads  Deposits  Why
103동      1         3  no emptying is recorded after them

Bills
Card      Deposits  To review  Recorded  Taken off    Billed    Won
101-1103         2          0   3,670 g        0 g   3,670 g    470
101-302          2          0   3,480 g        0 g   3,480 g    450
101-401          1          0   2,550 g        0 g   2,550 g    330
101-705          1          1  18,500 g        0 g  18,500 g  2,400
102-1501         1          1   5,520 g      720 g   4,800 g    620
102-203          2          2   8,280 g    1,080 g   7,200 g    930
102-904          1          1   2,760 g      360 g   2,400 g    310
103-101          3          2   2,700 g    1,350 g   1,350 g    170
103-1204         1          1       0 g        0 g       0 g      0
103-602          2          1   2,100 g        0 g   2,100 g    270
103-808          1          0   1,700 g        0 g   1,700 g    220
104-1002         1          1   2,350 g        0 g   2,350 g    300
104-303          1          1   2,100 g        0 g   2,100 g    270
104-501          2          2   3,300 g        0 g   3,300 g    420
Total: 55,500 g billed of 59,010 g recorded, 7,160 won at 130 won a kg.
