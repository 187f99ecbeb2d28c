Lowest tested flow that keeps every rack within 0.2 mg: 2 L/min.
Warning: at that flow, rack B is over the limit on day 3.
No tested flow passes all 5 days.

Flows tested
L/min  Water L  Racks over  Worst mg  Worst rack  Result
    2       24           0     0.113  B           pass

Residue per rack at 2 L/min
Rack  Recipe  Ready     Start     Finish    nitric mg  Total mg  Result
A     etch    08:00:00  08:00:00  08:07:00      0.051     0.051  ok
B     etch    08:00:00  08:05:00  08:12:00      0.113     0.113  ok

No bath needs renewing today.

Forecast for 5 working days like this one (today is day 1)
Bath  Renewals  First due      Why
acid         0  no rule given
Warning: on day 3, rack B is over the limit.

Tanks at the end of today
Tank         nitric
acid    199.001 g/L
first  655.348 mg/L
final    2.251 mg/L

Where the material went today, in grams
Substance  At start  + Added  = In tanks  + On racks  + Drained  + Dumped
nitric     4000.000    0.000    3993.177       0.000      6.823     0.000
