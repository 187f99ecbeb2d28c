Lowest tested flow that keeps every rack within 0.2 mg: 2 L/min.

Flows tested
L/min  Water L  Racks over  Worst mg  Worst rack  Result
    1       17           1     0.246  C           FAIL
    2       34           0     0.169  C           pass
    4       68           0     0.090  C           pass
    8      136           0     0.038  C           pass

Residue per rack at 2 L/min
Rack  Recipe  Ready     Start     Finish    nitric mg  Total mg  Result
A     etch    23:55:00  23:55:00  24:02:00      0.051     0.051  ok
B     etch    23:55:00  24:00:00  24:07:00      0.113     0.113  ok
C     etch    24:00:00  24:05:00  24:12:00      0.169     0.169  ok

No bath needs renewing today.

Forecast for 1 working day like this one (today is day 1)
Bath  Renewals  First due      Why
acid         0  no rule given
Every rack stays within the limit.

Tanks at the end of today
Tank         nitric
acid    198.504 g/L
first  804.116 mg/L
final    3.368 mg/L

Where the material went today, in grams
Substance  At start  + Added  = In tanks  + On racks  + Drained  + Dumped
nitric     4000.000    0.000    3986.225       0.000     13.775     0.000
