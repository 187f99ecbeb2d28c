Lowest tested flow that keeps every rack within 2 mg: 1 L/min.

Flows tested
L/min  Water L  Racks over  Worst mg  Worst rack  Result
    1        3           0     0.938  A           pass
    4       12           0     0.808  A           pass

Residue per rack at 1 L/min
Rack  Recipe  Ready     Start     Finish    nitric mg  Total mg  Result
A     r       08:00:00  08:00:00  08:03:00      0.938     0.938  ok

Baths to renew today
Time      Bath   Why
08:02:00  still  nitric above 1 g/L after A

Forecast for 2 working days like this one (today is day 1)
Bath   Renewals  First due          Why
acid          0  no rule given
still         2  day 1 at 08:02:00  nitric above 1 g/L after A
Every rack stays within the limit.

Tanks at the end of today
Tank        nitric
acid   199.800 g/L
still   0.000 mg/L
final   9.374 mg/L

Where the material went today, in grams
Substance   At start  + Added  = In tanks  + On racks  + Drained  + Dumped
nitric     20000.000    0.000   19980.187       0.001      0.010    19.802
