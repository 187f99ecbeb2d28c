Lowest tested flow that keeps every rack within 198 mg: 0 L/min.
Warning: at that flow, rack A is over the limit on day 2.
Lowest tested flow that passes all 2 days: 5 L/min.

Flows tested
L/min  Water L  Racks over  Worst mg  Worst rack  Result
    0        0           0   198.000  B           pass
    5       15           0    96.743  B           pass

Residue per rack at 0 L/min
Rack  Recipe  Ready     Start     Finish    nitric mg  Total mg  Result
A     r       08:00:00  08:00:00  08:02:00    100.000   100.000  ok
B     r       08:00:00  08:01:00  08:03:00    198.000   198.000  ok

No bath needs renewing today.

Forecast for 2 working days like this one (today is day 1)
Bath  Renewals  First due          Why
acid         1  day 2 at 08:01:00  nitric below 98.01 g/L after A
Warning: on day 2, rack A is over the limit.

Tanks at the end of today
Tank       nitric
acid   98.010 g/L
water   1.980 g/L

Where the material went today, in grams
Substance  At start  + Added  = In tanks  + On racks  + Drained  + Dumped
nitric     1000.000    0.000     999.702       0.298      0.000     0.000
