Lowest tested setting that keeps every rack within 0.2 mg: 2 L/min (warm 0, cold 2).

Settings in L/min (2 of 4 shown)
warm  cold  Water L  Racks over  Worst mg  Worst rack  Result
   0     0        0           1     0.371  C           FAIL
   0     2       40           0     0.168  C           pass

Residue per rack at 2 L/min (warm 0, cold 2)
Rack  Recipe  Ready     Start     Finish    alkali mg  nitric mg  Total mg  Result
A     etch    08:00:00  08:00:00  08:10:00      0.001      0.051     0.051  ok
B     etch    08:00:00  08:05:00  08:15:00      0.001      0.113     0.113  ok
C     etch    08:00:00  08:10:00  08:20:00      0.001      0.168     0.168  ok

No bath needs renewing today.

Forecast for 1 working day like this one (today is day 1)
Bath  Renewals  First due      Why
soap         0  no rule given
acid         0  after day 1
Every rack stays within the limit.

Tanks at the end of today
Tank         alkali        nitric
soap     49.626 g/L    0.000 mg/L
wash   372.199 mg/L    0.000 mg/L
acid     1.856 mg/L   198.507 g/L
first    0.005 mg/L  802.117 mg/L
final    0.000 mg/L    3.359 mg/L
warm     0.000 mg/L    0.000 mg/L
cold     0.000 mg/L    0.000 mg/L

Where the material went today, in grams
Substance  At start  + Added  = In tanks  + On racks  + Drained  + Dumped
alkali     1000.000    0.000    1000.000       0.000      0.000     0.000
nitric     4000.000    0.000    3986.259       0.000     13.741     0.000
