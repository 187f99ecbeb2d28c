Lowest tested flow that keeps every rack within 12 mg: 6 L/min.
Warning: at that flow, rack R1 is over the limit on day 6.
Lowest tested flow that passes all 10 days: 12 L/min.

Flows tested
L/min  Water L  Racks over  Worst mg  Worst rack  Result
    6       54           0     7.233  R2          pass
   12      108           0     2.147  R2          pass
   24      216           0     0.213  R2          pass

Residue per rack at 6 L/min
Rack  Recipe  Ready     Start     Finish    alkali mg  nitric mg  Total mg  Result
R1    p       08:00:00  08:00:00  08:04:00      0.723      5.782     6.505  ok
R2    p       08:05:00  08:05:00  08:09:00      1.434      5.800     7.233  ok

No bath needs renewing today.

Baths to dose today
Time      Bath  Substance  Add g  Why
08:07:00  acid  nitric     3.719  nitric below 18.5 g/L after R2

Forecast for 10 working days like this one (today is day 1)
Bath      Renewals  First due      Why
degrease         0  no rule given
acid             0  after day 10
Doses for acid: 10, the first on day 1 at 08:07:00.
Warning: on day 6, rack R1 is over the limit.

Tanks at the end of today
Tank           alkali       nitric
degrease   48.020 g/L   0.000 mg/L
acid        4.601 g/L   20.000 g/L
final     14.332 mg/L  57.992 mg/L

Where the material went today, in grams
Substance  At start  + Added  = In tanks  + On racks  + Drained  + Dumped
alkali      250.000    0.000     249.445       0.002      0.553     0.000
nitric       40.000    3.719      40.580       0.012      3.127     0.000
