Lowest tested setting that keeps every rack within 2 mg: 3 L/min (final 3).

Settings in L/min (1 of 1 shown)
final  Water L  Racks over  Worst mg  Worst rack  Result
    3        9           0     0.849  A           pass

Residue per rack at 3 L/min (final 3)
Rack  Recipe  Ready     Start     Finish    nitric mg  Total mg  Result
A     r       08:00:00  08:00:00  08:03:00      0.849     0.849  ok

Baths to renew today
Time      Bath   Why
08:02:00  still  nitric above 1 g/L after A

Forecast for 2 working days like this one (today is day 1)
Bath   Renewals  First due          Why
acid          0  no rule given
still         2  day 1 at 08:02:00  nitric above 1 g/L after A
Every rack stays within the limit.

Tanks at the end of today
Tank        nitric
acid   199.800 g/L
still   0.000 mg/L
final   8.487 mg/L

Where the material went today, in grams
Substance   At start  + Added  = In tanks  + On racks  + Drained  + Dumped
nitric     20000.000    0.000   19980.170       0.001      0.027    19.802
