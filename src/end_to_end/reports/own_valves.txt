Lowest tested setting that keeps every rack within 0.2 mg: 2.5 L/min (wash 0.5, final 2).
Warning: at that setting, rack C is over the limit on day 2.
Lowest tested setting that passes all 3 days: 4.5 L/min (wash 0.5, final 4).

Settings in L/min (2 of 8 shown)
wash  final  Water L  Racks over  Worst mg  Worst rack  Result
 0.5      1       30           1     0.245  C           FAIL
 0.5      2       50           0     0.168  C           pass

Residue per rack at 2.5 L/min (wash 0.5, final 2)
Rack  Recipe  Ready     Start     Finish    alkali mg  nitric mg  Total mg  Result
A     etch    08:00:00  08:00:00  08:10:00      0.001      0.051     0.051  ok
B     etch    08:00:00  08:05:00  08:15:00      0.001      0.113     0.113  ok
C     etch    08:00:00  08:10:00  08:20:00      0.001      0.168     0.168  ok

No bath needs renewing today.

Forecast for 3 working days like this one (today is day 1)
Bath  Renewals  First due          Why
soap         0  no rule given
acid         3  day 2 at 08:08:00  alkali above 0.0025 g/L after A
Warning: on day 2, rack C is over the limit.

Tanks at the end of today
Tank         alkali        nitric
soap     49.626 g/L    0.000 mg/L
wash   270.376 mg/L    0.000 mg/L
acid     1.673 mg/L   198.507 g/L
first    0.005 mg/L  802.117 mg/L
final    0.000 mg/L    3.359 mg/L

Where the material went today, in grams
Substance  At start  + Added  = In tanks  + On racks  + Drained  + Dumped
alkali     1000.000    0.000     997.960       0.000      2.040     0.000
nitric     4000.000    0.000    3986.259       0.000     13.741     0.000
