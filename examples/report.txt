Checked 21 deposits in 4 bins: 3 suspect bins, 13 charges to review.

Suspect bins and periods
Bin    From                 To                   Fault                  Evidence
102동  2026-12-01 09:01:44  2026-12-03 19:48:17  reads high             3 emptyings charged 16,560 g, hauled 14,400 g (+15%)
103동  2026-12-01 07:20:12  2026-12-01 07:20:12  repeated deposit       1 repeat charged 1,350 g again
103동  2026-12-04 07:31:50  2026-12-04 19:55:41  stuck reading          3 deposits in a row on a frozen reading, charged 0 g
104동  2026-12-01 18:05:33  2026-12-04 18:58:47  creeping empty weight  the empty bin went from 0 g to 690 g

Not compared with the hauler
Bin    Loads  Deposits  Why
103동      1         3  no emptying is recorded after them

Charges to review
Row  Bin    Time                 Card        Weight  Why
  4  101동  2026-12-02 10:15:48  101-705   18,500 g  unusually heavy
  8  102동  2026-12-01 09:01:44  102-203    3,450 g  reads high
  9  102동  2026-12-01 21:12:03  102-904    2,760 g  reads high
 10  102동  2026-12-02 18:30:56  102-1501   5,520 g  reads high
 11  102동  2026-12-03 19:48:17  102-203    4,830 g  reads high
 13  103동  2026-12-01 07:20:12  103-101    1,350 g  repeated deposit
 16  103동  2026-12-04 07:31:50  103-101        0 g  stuck reading
 17  103동  2026-12-04 12:18:06  103-602        0 g  stuck reading
 18  103동  2026-12-04 19:55:41  103-1204       0 g  stuck reading
 19  104동  2026-12-01 18:05:33  104-501    1,800 g  creeping empty weight
 20  104동  2026-12-02 19:21:14  104-1002   2,350 g  creeping empty weight
 21  104동  2026-12-03 20:40:02  104-501    1,500 g  creeping empty weight
 22  104동  2026-12-04 18:58:47  104-303    2,100 g  creeping empty weight
