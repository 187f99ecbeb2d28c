Lowest tested flow that keeps every rack within 100 mg: 20 L/min.

Flows tested
L/min  Water L  Racks over  Worst mg  Worst rack  Result
   20       40           0    37.089  A           pass

Residue per rack at 20 L/min
Rack  Recipe  Ready     Start     Finish    nitric mg  Total mg  Result
A     r       08:00:00  08:00:00  08:02:00     37.089    37.089  ok

No bath needs renewing today.

Forecast for 3,650 working days like this one (today is day 1)
Bath  Renewals  First due           Why
acid       125  day 29 at 08:01:00  nitric below 150 g/L after A
Every rack stays within the limit.

Tanks at the end of today
Tank         nitric
acid    198.000 g/L
final  370.889 mg/L

Where the material went today, in grams
Substance  At start  + Added  = In tanks  + On racks  + Drained  + Dumped
nitric     2000.000    0.000    1987.418       0.037     12.545     0.000
