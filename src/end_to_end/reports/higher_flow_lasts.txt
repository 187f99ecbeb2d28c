Lowest tested flow that keeps every rack within 0.2 mg: 1 L/min.
Warning: at that flow, rack A is over the limit on day 2.
Lowest tested flow that passes all 5 days: 4 L/min.

Flows tested
L/min  Water L  Racks over  Worst mg  Worst rack  Result
    1       12           0     0.144  B           pass
    2       24           0     0.113  B           pass
    4       48           0     0.073  B           pass
    8       96           0     0.036  B           pass

Residue per rack at 1 L/min
Rack  Recipe  Ready     Start     Finish    nitric mg  Total mg  Result
A     etch    08:00:00  08:00:00  08:07:00      0.057     0.057  ok
B     etch    08:00:00  08:05:00  08:12:00      0.144     0.144  ok

No bath needs renewing today.

Forecast for 5 working days like this one (today is day 1)
Bath  Renewals  First due      Why
acid         0  no rule given
Warning: on day 2, rack A is over the limit.

Tanks at the end of today
Tank         nitric
acid    199.001 g/L
first  801.327 mg/L
final    2.873 mg/L

Where the material went today, in grams
Substance  At start  + Added  = In tanks  + On racks  + Drained  + Dumped
nitric     4000.000    0.000    3996.109       0.000      3.891     0.000
