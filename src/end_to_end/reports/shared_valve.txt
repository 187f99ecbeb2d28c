Lowest tested setting that keeps every rack within 0.19 mg: 9 L/min (wash 4, first 1, final 4).

Settings in L/min (3 of 8 shown)
wash  first  final  Water L  Racks over  Worst mg  Worst rack  Result
   2      1      2      100           1     0.204  C           FAIL
   4      0      4      160           1     0.196  C           FAIL
   4      1      4      180           0     0.153  C           pass

Residue per rack at 9 L/min (wash 4, first 1, final 4)
Rack  Recipe  Ready     Start     Finish    alkali mg  nitric mg  Total mg  Result
A     etch    08:00:00  08:00:00  08:10:00      0.001      0.049     0.049  ok
B     etch    08:00:00  08:05:00  08:15:00      0.001      0.104     0.104  ok
C     etch    08:00:00  08:10:00  08:20:00      0.001      0.153     0.153  ok

No bath needs renewing today.

Forecast for 1 working day like this one (today is day 1)
Bath  Renewals  First due      Why
soap         0  no rule given
acid         0  after day 1
Every rack stays within the limit.

Tanks at the end of today
Tank        alkali       nitric
soap    49.626 g/L   0.000 mg/L
wash   37.807 mg/L   0.000 mg/L
acid    0.982 mg/L  198.507 g/L
first   0.004 mg/L    1.069 g/L
final   0.000 mg/L   3.058 mg/L

Where the material went today, in grams
Substance  At start  + Added  = In tanks  + On racks  + Drained  + Dumped
alkali     1000.000    0.000     993.295       0.000      6.705     0.000
nitric     4000.000    0.000    3991.587       0.000      8.413     0.000
