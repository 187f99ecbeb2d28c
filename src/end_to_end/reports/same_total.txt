Lowest tested setting that keeps every rack within 1.1 mg: 2 L/min (first 1, final 1).

Settings in L/min (2 of 4 shown)
first  final  Water L  Racks over  Worst mg  Worst rack  Result
    0      1       20           1     1.198  C           FAIL
    1      1       40           0     0.607  C           pass

Residue per rack at 2 L/min (first 1, final 1)
Rack  Recipe  Ready     Start     Finish    alkali mg  nitric mg  Total mg  Result
A     etch    08:00:00  08:00:00  08:10:00      0.001      0.193     0.193  ok
B     etch    08:00:00  08:05:00  08:15:00      0.001      0.412     0.412  ok
C     etch    08:00:00  08:10:00  08:20:00      0.001      0.607     0.607  ok

No bath needs renewing today.

Forecast for 2 working days like this one (today is day 1)
Bath  Renewals  First due          Why
soap         0  no rule given
acid         2  day 2 at 08:08:00  alkali above 0.0025 g/L after A
Every rack stays within the limit.

Tanks at the end of today
Tank         alkali       nitric
soap     49.626 g/L   0.000 mg/L
wash   372.199 mg/L   0.000 mg/L
acid     1.856 mg/L  198.507 g/L
first    0.015 mg/L    1.982 g/L
final    0.000 mg/L  12.138 mg/L

Where the material went today, in grams
Substance  At start  + Added  = In tanks  + On racks  + Drained  + Dumped
alkali     1000.000    0.000    1000.000       0.000      0.000     0.000
nitric     4000.000    0.000    3980.304       0.001     19.694     0.000
