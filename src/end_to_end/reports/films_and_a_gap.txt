Lowest tested flow that keeps every rack within 60 mg: 6 L/min.

Flows tested
L/min  Water L  Racks over  Worst mg  Worst rack  Result
    2       33           1    64.884  C           FAIL
    6       98           0    34.242  C           pass

Residue per rack at 6 L/min
Rack  Recipe  Ready     Start     Finish    nitric mg  Total mg  Result
A     long    08:00:00  08:00:00  08:06:45     27.681    27.681  ok
B     long    08:00:00  08:05:05  08:11:50     33.332    33.332  ok
C     long    08:00:00  08:10:10  08:16:55     34.242    34.242  ok
D     rewash  08:06:00  08:06:45  08:08:05     21.013    21.013  ok

No bath needs renewing today.

Forecast for 1 working day like this one (today is day 1)
Bath  Renewals  First due      Why
acid         0  no rule given
Every rack stays within the limit.

Tanks at the end of today
Tank         nitric
acid     96.297 g/L
final  570.698 mg/L

Where the material went today, in grams
Substance  At start  + Added  = In tanks  + On racks  + Drained  + Dumped
nitric     1000.000    0.000     974.381       0.116     25.503     0.000

The film that each rack carries out of each tank
Rack  Tank   In        Out       Film mL        nitric
A     acid   08:00:00  08:05:00      125   100.000 g/L
A     final  08:05:05  08:06:05       60  461.334 mg/L
B     acid   08:05:05  08:10:05      125    98.750 g/L
B     final  08:10:10  08:11:10       60  555.529 mg/L
C     acid   08:10:10  08:15:10      125    97.516 g/L
C     final  08:15:15  08:16:15       60  570.698 mg/L
D     final  08:06:45  08:07:45       75  280.162 mg/L
