date,agent,delivered,returned,arrived
2026-12-24,S1,150,30,
2026-12-24,S2,100,0,
2026-12-24,S3,50,18,
2026-12-24,H1,100,17,
2026-12-24,H2,50,0,
2026-12-25,S1,150,0,
2026-12-25,S2,100,0,
2026-12-25,S3,50,9,
2026-12-25,H1,100,19,
2026-12-25,H2,50,0,
2026-12-26,S1,150,39,
2026-12-26,S2,100,0,
2026-12-26,S3,50,14,
2026-12-26,H1,100,16,
2026-12-26,H2,50,0,
2026-12-27,S1,150,6,
2026-12-27,S2,100,0,
2026-12-27,S3,50,24,
2026-12-27,H1,100,18,
2026-12-27,H2,50,0,
2026-12-28,S1,150,36,
2026-12-28,S2,100,0,
2026-12-28,S3,50,16,
2026-12-28,H1,100,37,
2026-12-28,H2,50,0,
2026-12-29,S1,150,33,
2026-12-29,S2,100,7,
2026-12-29,S3,50,20,
2026-12-29,H1,100,0,
2026-12-29,H2,50,0,
2026-12-30,S1,150,35,
2026-12-30,S2,100,0,
2026-12-30,S3,50,4,
2026-12-30,H1,100,27,
2026-12-30,H2,50,0,
2026-12-31,S1,150,33,
2026-12-31,S2,100,0,
2026-12-31,S3,50,19,
2026-12-31,H1,100,7,
2026-12-31,H2,50,0,
2027-01-01,S1,150,1,
2027-01-01,S2,100,0,
2027-01-01,S3,50,9,
2027-01-01,H1,100,26,
2027-01-01,H2,50,0,
2027-01-02,S1,150,22,
2027-01-02,S2,100,0,
2027-01-02,S3,50,17,
2027-01-02,H1,100,100,no
2027-01-02,H2,50,50,no
2027-01-03,S1,150,33,
2027-01-03,S2,100,0,
2027-01-03,S3,50,20,
2027-01-03,H1,100,19,
2027-01-03,H2,50,0,
2027-01-04,S1,150,30,
2027-01-04,S2,100,1,
2027-01-04,S3,50,13,
2027-01-04,H1,100,25,
2027-01-04,H2,50,0,
2027-01-05,S1,150,41,
2027-01-05,S2,100,0,
2027-01-05,S3,50,18,
2027-01-05,H1,100,0,
2027-01-05,H2,50,0,
2027-01-06,S1,150,33,
2027-01-06,S2,100,0,
2027-01-06,S3,50,13,
2027-01-06,H1,100,19,
2027-01-06,H2,50,0,
