Lowest tested flow that keeps every rack within 0.2 mg: 1 L/min.

Flows tested
L/min  Water L  Racks over  Worst mg  Worst rack  Result
    1     1087           0     0.057  A           pass
    2     2174           0     0.051  A           pass
    4     4348           0     0.042  A           pass
    8     8696           0     0.029  A           pass

Residue per rack at 1 L/min
Rack  Recipe  Ready     Start     Finish    nitric mg  Total mg  Result
A     etch    06:00:00  06:00:00  06:07:00      0.057     0.057  ok
B     etch    17:59:00  17:59:00  18:06:00      0.057     0.057  ok
C     etch    24:00:00  24:00:00  24:07:00      0.057     0.057  ok

No bath needs renewing today.

Forecast for 1 working day like this one (today is day 1)
Bath  Renewals  First due      Why
acid         0  no rule given
Every rack stays within the limit.

Tanks at the end of today
Tank         nitric
acid    198.504 g/L
first  449.167 mg/L
final    1.120 mg/L

Where the material went today, in grams
Substance  At start  + Added  = In tanks  + On racks  + Drained  + Dumped
nitric     4000.000    0.000    3979.081       0.000     20.919     0.000
