bin,time,hauler_g
101동,2026-12-02 05:30,4100
101동,2026-12-03 05:30,17900
101동,2026-12-04 05:30,4500
102동,2026-12-02 05:35,5400
102동,2026-12-03 05:35,4800
102동,2026-12-04 05:35,4200
103동,2026-12-02 05:40,1400
103동,2026-12-03 05:40,2100
103동,2026-12-04 05:40,1700
104동,2026-12-01 05:45,
104동,2026-12-02 05:45,1800
104동,2026-12-03 05:45,2300
104동,2026-12-04 05:45,1500
104동,2026-12-05 05:45,2100
