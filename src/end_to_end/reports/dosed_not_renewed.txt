Lowest tested flow that keeps every rack within 250 mg: 8 L/min.

Flows tested
L/min  Water L  Racks over  Worst mg  Worst rack  Result
    1        8           2   323.420  R4          FAIL
    8       64           0   115.810  R4          pass

Residue per rack at 8 L/min
Rack  Recipe  Ready     Start     Finish    nitric mg  Total mg  Result
R1    p       08:00:00  08:00:00  08:02:00     66.920    66.920  ok
R2    p       08:02:00  08:02:00  08:04:00     96.309    96.309  ok
R3    p       08:04:00  08:04:00  08:06:00    108.847   108.847  ok
R4    p       08:06:00  08:06:00  08:08:00    115.810   115.810  ok

No bath needs renewing today.

Baths to dose today
Time      Bath  Substance   Add g  Why
08:05:00  acid  nitric     59.402  nitric below 195 g/L after R3

Forecast for 3 working days like this one (today is day 1)
Bath  Renewals  First due    Why
acid         0  after day 3
Doses for acid: 4, the first on day 1 at 08:05:00.
Every rack stays within the limit.

Tanks at the end of today
Tank        nitric
acid   198.000 g/L
final    1.158 g/L

Where the material went today, in grams
Substance  At start  + Added  = In tanks  + On racks  + Drained  + Dumped
nitric     2000.000   59.402    2003.162       0.388     55.852     0.000
