Lowest tested setting that keeps every rack within 150 mg: 6 L/min (wash 0, final 6).

Settings in L/min (2 of 6 shown)
wash  final  Water L  Racks over  Worst mg  Worst rack  Result
   0      2       25           3   238.039  R4          FAIL
   0      6       75           0   119.008  R4          pass

Residue per rack at 6 L/min (wash 0, final 6)
Rack  Recipe  Ready     Start     Finish    alkali mg  nitric mg  Total mg  Result
R1    p       08:00:00  08:00:00  08:03:30      0.004     73.147    73.151  ok
R2    p       08:03:00  08:03:00  08:06:30      0.013    102.125   102.137  ok
R3    p       08:06:00  08:06:00  08:09:30      0.026    114.615   114.641  ok
R4    p       08:09:00  08:09:00  08:12:30      0.045    118.963   119.008  ok

Baths to renew today
Time      Bath      Why
08:07:00  degrease  alkali below 47.5 g/L after R3

Baths to dose today
Time      Bath  Substance   Add g  Why
08:05:30  acid  nitric     39.408  nitric below 196.5 g/L after R2
08:11:30  acid  nitric     39.408  nitric below 196.5 g/L after R4

Forecast for 5 working days like this one (today is day 1)
Bath      Renewals  First due          Why
degrease         6  day 1 at 08:07:00  alkali below 47.5 g/L after R3
acid             0  after day 5
Doses for acid: 10, the first on day 1 at 08:05:30.
Every rack stays within the limit.

Tanks at the end of today
Tank           alkali       nitric
degrease   49.000 g/L   0.000 mg/L
wash        3.751 g/L   0.000 mg/L
acid      92.914 mg/L  200.000 g/L
final      0.448 mg/L    1.190 g/L

Where the material went today, in grams
Substance  At start  + Added  = In tanks  + On racks  + Drained  + Dumped
alkali      250.000  250.000     264.692       0.000      0.010   235.298
nitric     2000.000   78.816    2023.793       0.409     54.614     0.000
