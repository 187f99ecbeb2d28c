Lowest tested flow that keeps every rack within 150 mg: 2 L/min.
Warning: at that flow, rack R1 is over the limit on day 2.
No tested flow passes all 4 days.

Flows tested
L/min  Water L  Racks over  Worst mg  Worst rack  Result
    2        4           0    90.086  R1          pass

Residue per rack at 2 L/min
Rack  Recipe  Ready     Start     Finish    nitric mg  citric mg  Total mg  Result
R1    p       08:00:00  08:00:00  08:02:00     90.086      0.000    90.086  ok

No bath needs renewing today.

No bath needs dosing today.

Forecast for 4 working days like this one (today is day 1)
Bath   Renewals  First due    Why
acid          0  after day 4
spare         0  after day 4
Doses for acid: 2, the first on day 2 at 08:01:00.
Doses for spare: none.
Warning: on day 2, rack R1 is over the limit.

Tanks at the end of today
Tank         nitric      citric
acid    198.000 g/L  0.000 mg/L
spare    0.000 mg/L  50.000 g/L
final  900.858 mg/L  0.000 mg/L

Where the material went today, in grams
Substance  At start  + Added  = In tanks  + On racks  + Drained  + Dumped
nitric     2000.000    0.000    1998.017       0.090      1.893     0.000
citric      500.000    0.000     500.000       0.000      0.000     0.000
