Lowest tested flow that keeps every rack within 150 mg: 2 L/min.

Flows tested
L/min  Water L  Racks over  Worst mg  Worst rack  Result
    2        4           0   102.248  R1          pass

Residue per rack at 2 L/min
Rack  Recipe  Ready     Start     Finish    nitric mg  dichromate mg  wetter mg  iron mg  Total mg  Result
R1    p       08:00:00  08:00:00  08:02:00     90.086          9.009      1.352    1.802   102.248  ok

No bath needs renewing today.

Baths to dose today
Time      Bath  Substance     Add g  Why
08:00:00  acid  nitric      300.000  nitric below 180 g/L at the start
08:00:00  acid  dichromate   10.000  nitric below 180 g/L at the start

Forecast for 1 working day like this one (today is day 1)
Bath  Renewals  First due    Why
acid         0  after day 1
Doses for acid: 1, the first on day 1 at 08:00:00.
Every rack stays within the limit.

Tanks at the end of today
Tank         nitric   dichromate       wetter         iron
acid    198.000 g/L   19.800 g/L    2.970 g/L    3.960 g/L
final  900.858 mg/L  90.086 mg/L  13.513 mg/L  18.017 mg/L

Where the material went today, in grams
Substance   At start  + Added  = In tanks  + On racks  + Drained  + Dumped
nitric      1700.000  300.000    1998.017       0.090      1.893     0.000
dichromate   190.000   10.000     199.802       0.009      0.189     0.000
wetter        30.000    0.000      29.970       0.001      0.028     0.000
iron          40.000    0.000      39.960       0.002      0.038     0.000
