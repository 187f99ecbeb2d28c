Lowest tested setting that keeps every rack within 60 mg: 29 L/min (warm 12, cold 9, final 8).

Settings in L/min (3 of 4 shown)
warm  cold  final  Water L  Racks over  Worst mg  Worst rack  Result
   6     9      8       92           1    64.492  C           FAIL
  12     9      3       96           1    64.240  C           FAIL
  12     9      8      116           0    51.569  C           pass

Residue per rack at 29 L/min (warm 12, cold 9, final 8)
Rack  Recipe  Ready     Start     Finish    nitric mg  Total mg  Result
A     r       08:00:00  08:00:00  08:02:00     35.025    35.025  ok
B     r       08:00:00  08:01:00  08:03:00     47.653    47.653  ok
C     r       08:00:00  08:02:00  08:04:00     51.569    51.569  ok

No bath needs renewing today.

Forecast for 3 working days like this one (today is day 1)
Bath  Renewals  First due      Why
acid         0  no rule given
Every rack stays within the limit.

Tanks at the end of today
Tank         nitric
acid    198.802 g/L
warm   842.235 mg/L
cold    15.262 mg/L
final  515.687 mg/L

Where the material went today, in grams
Substance   At start  + Added  = In tanks  + On racks  + Drained  + Dumped
nitric     10000.000    0.000    9953.852       0.134     46.014     0.000
