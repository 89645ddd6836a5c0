seconds,density
0,4000
60,4179
120,4350
180,4508
240,4646
300,4757
360,4839
420,4887
480,4900
540,4876
600,4818
660,4728
720,4608
780,4464
840,4301
900,4127
960,3947
1020,3770
1080,3602
1140,3449
1200,3319
1260,3216
1320,3144
1380,3106
1440,3103
1500,3137
1560,3205
1620,3305
1680,3432
1740,3582
1800,3749
1860,3925
1920,4105
1980,4280
2040,4445
2100,4591
2160,4714
2220,4809
2280,4871
2340,4899
2400,4890
2460,4847
2520,4769
2580,4661
2640,4526
2700,4371
2760,4201
2820,4022
2880,3843
2940,3670
3000,3510
3060,3370
3120,3255
3180,3170
3240,3117
3300,3100
3360,3119
3420,3173
3480,3259
3540,3376
