No tested flow keeps every rack within 0.2 mg.

Flows tested
L/min  Water L  Racks over  Worst mg  Worst rack  Result
    1       17           1     0.246  C           FAIL

Residue per rack at 1 L/min
Rack  Recipe  Ready     Start     Finish    nitric mg  Total mg  Result
A     etch    08:00:00  08:00:00  08:07:00      0.057     0.057  ok
B     etch    08:00:00  08:05:00  08:12:00      0.144     0.144  ok
C     etch    08:00:00  08:10:00  08:17:00      0.246     0.246  OVER

No bath needs renewing today.

Forecast for 5 working days like this one (today is day 1)
Bath  Renewals  First due      Why
acid         0  no rule given
Warning: on day 1, rack C is over the limit.

Tanks at the end of today
Tank        nitric
acid   198.504 g/L
first    1.072 g/L
final   4.907 mg/L

Where the material went today, in grams
Substance  At start  + Added  = In tanks  + On racks  + Drained  + Dumped
nitric     4000.000    0.000    3991.622       0.000      8.377     0.000
