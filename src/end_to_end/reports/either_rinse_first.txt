Lowest tested flow that keeps every rack within 77 mg: 16 L/min at each of 2 inlets.

Flows tested
L/min  Water L  Racks over  Worst mg  Worst rack  Result
    8      176           1    85.756  B           FAIL
   12      264           1    77.309  B           FAIL
   16      352           0    72.040  B           pass

Residue per rack at 16 L/min
Rack  Recipe  Ready     Start     Finish    nitric mg  Total mg  Result
A     r       08:00:00  08:00:00  08:06:00     69.792    69.792  ok
B     r       08:00:00  08:05:00  08:11:00     72.040    72.040  ok

No bath needs renewing today.

Forecast for 1 working day like this one (today is day 1)
Bath  Renewals  First due      Why
acid         0  no rule given
Every rack stays within the limit.

Tanks at the end of today
Tank         nitric
first  804.717 mg/L
final  450.244 mg/L
acid    219.297 g/L

Where the material went today, in grams
Substance   At start  + Added  = In tanks  + On racks  + Drained  + Dumped
nitric     22000.000    0.000   21954.756       0.142     45.103     0.000
