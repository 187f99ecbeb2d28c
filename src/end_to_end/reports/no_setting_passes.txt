No tested setting keeps every rack within 0.2 mg.

Settings in L/min (2 of 2 shown)
wash  first  final  Water L  Racks over  Worst mg  Worst rack  Result
0.25      0      1       25           1     0.304  C           FAIL
0.25      1      1       45           1     0.245  C           FAIL

Residue per rack at 2.25 L/min (wash 0.25, first 1, final 1)
Rack  Recipe  Ready     Start     Finish    alkali mg  nitric mg  Total mg  Result
A     etch    08:00:00  08:00:00  08:10:00      0.001      0.057     0.057  ok
B     etch    08:00:00  08:05:00  08:15:00      0.001      0.144     0.144  ok
C     etch    08:00:00  08:10:00  08:20:00      0.001      0.245     0.245  OVER

No bath needs renewing today.

Forecast for 1 working day like this one (today is day 1)
Bath  Renewals  First due      Why
soap         0  no rule given
acid         0  after day 1
Warning: on day 1, rack C is over the limit.

Tanks at the end of today
Tank         alkali       nitric
soap     49.626 g/L   0.000 mg/L
wash   316.812 mg/L   0.000 mg/L
acid     1.760 mg/L  198.507 g/L
first    0.006 mg/L    1.069 g/L
final    0.000 mg/L   4.892 mg/L

Where the material went today, in grams
Substance  At start  + Added  = In tanks  + On racks  + Drained  + Dumped
alkali     1000.000    0.000     998.890       0.000      1.110     0.000
nitric     4000.000    0.000    3991.624       0.000      8.376     0.000
