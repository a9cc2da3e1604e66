bin,time,card,before_g,after_g
101동,2026-12-01 08:10:05,101-302,0,2400
101동,2026-12-01 19:42:31,101-1103,2400,4150
101동,2026-12-02 10:15:48,101-705,20,18520
101동,2026-12-02 20:03:12,101-302,18520,19600
101동,2026-12-03 07:55:20,101-1103,10,1930
101동,2026-12-03 18:27:09,101-401,1930,4480
102동,2026-12-01 09:01:44,102-203,0,3450
102동,2026-12-01 21:12:03,102-904,3450,6210
102동,2026-12-02 18:30:56,102-1501,10,5530
102동,2026-12-03 19:48:17,102-203,0,4830
103동,2026-12-01 07:20:10,103-101,0,1350
103동,2026-12-01 07:20:12,103-101,0,1350
103동,2026-12-02 08:45:39,103-602,0,2100
103동,2026-12-03 08:02:27,103-808,30,1730
103동,2026-12-04 07:31:50,103-101,0,0
103동,2026-12-04 12:18:06,103-602,0,0
103동,2026-12-04 19:55:41,103-1204,0,0
104동,2026-12-01 18:05:33,104-501,0,1800
104동,2026-12-02 19:21:14,104-1002,220,2570
104동,2026-12-03 20:40:02,104-501,450,1950
104동,2026-12-04 18:58:47,104-303,690,2790
