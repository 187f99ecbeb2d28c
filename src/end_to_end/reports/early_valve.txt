Lowest tested setting that keeps every rack within 140 mg: 14 L/min (wash 8, final 6).

Settings in L/min (3 of 12 shown)
wash  final  Water L  Racks over  Worst mg  Worst rack  Result
   2      6       56           2   196.085  D           FAIL
   8      4       84           2   181.889  D           FAIL
   8      6       98           0   124.407  D           pass

Residue per rack at 14 L/min (wash 8, final 6)
Rack  Recipe  Ready     Start     Finish    alkali mg  nitric mg  Total mg  Result
A     r       08:00:00  08:00:00  08:04:00      0.003     64.496    64.499  ok
B     r       08:00:00  08:01:00  08:05:00      0.007     98.589    98.595  ok
C     r       08:00:00  08:02:00  08:06:00      0.011    116.040   116.051  ok
D     r       08:00:00  08:03:00  08:07:00      0.017    124.391   124.407  ok

No bath needs renewing today.

Forecast for 1 working day like this one (today is day 1)
Bath  Renewals  First due      Why
soap         0  no rule given
acid         0  after day 1
Every rack stays within the limit.

Tanks at the end of today
Tank        alkali       nitric
soap    49.007 g/L   0.000 mg/L
wash   11.017 mg/L   0.000 mg/L
acid   18.630 mg/L  110.861 g/L
final   0.162 mg/L    1.244 g/L

Where the material went today, in grams
Substance  At start  + Added  = In tanks  + On racks  + Drained  + Dumped
alkali     1000.000    0.000     980.299       0.000     19.701     0.000
nitric      600.000    0.000     566.746       0.404     32.850     0.000
