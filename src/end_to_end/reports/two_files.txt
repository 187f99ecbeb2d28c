Lowest tested flow that keeps every rack within 1 mg: 1 L/min.

Flows tested
L/min  Water L  Racks over  Worst mg  Worst rack  Result
    1       34           0     0.821  B           pass
    4      134           0     0.297  B           pass

Residue per rack at 1 L/min
Rack  Recipe  Ready     Start     Finish    nitric mg  Total mg  Result
A     r       08:00:00  08:00:00  08:18:30      0.427     0.427  ok
B     r       08:05:00  08:15:10  08:33:40      0.821     0.821  ok

Baths to renew today
Time      Bath  Why
08:00:00  acid  nitric below 180 g/L at the start

Forecast for 1 working day like this one (today is day 1)
Bath  Renewals  First due          Why
acid         1  day 1 at 08:00:00  nitric below 180 g/L at the start
Every rack stays within the limit.

Tanks at the end of today
Tank        nitric
acid   196.020 g/L
first    1.240 g/L
final   8.207 mg/L

Where the material went today, in grams
Substance  At start   + Added  = In tanks  + On racks  + Drained  + Dumped
nitric     1700.000  2000.000    1985.157       0.001     14.842  1700.000
