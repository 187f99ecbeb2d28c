No tested flow keeps every rack within 52 mg.

Flows tested
L/min  Water L  Racks over  Worst mg  Worst rack  Result
    3       19           1    54.950  B           FAIL
    6       38           1    54.950  B           FAIL

Residue per rack at 6 L/min
Rack  Recipe  Ready     Start     Finish    soda mg  nitric mg  Total mg  Result
A     wash    08:00:00  08:00:00  08:02:10    5.000      0.000     5.000  ok
B     etch    08:00:00  08:01:10  08:03:20    4.950     50.000    54.950  OVER

Baths to renew today
Time      Bath  Why
08:00:00  soap  soda below 5 g/L at the start

Forecast for 30 working days like this one (today is day 1)
Bath  Renewals  First due          Why
soap         1  day 1 at 08:00:00  soda below 5 g/L at the start
acid        15  day 2 at 08:02:10  nitric below 98.5 g/L after B
Warning: on day 1, rack B is over the limit.

Tanks at the end of today
Tank          soda      nitric
soap     9.900 g/L  0.000 mg/L
acid    0.000 mg/L  99.000 g/L
still  99.000 mg/L   1.000 g/L
left    0.000 mg/L  0.000 mg/L
right   0.000 mg/L  0.000 mg/L

Where the material went today, in grams
Substance  At start  + Added  = In tanks  + On racks  + Drained  + Dumped
soda         10.000  100.000      99.980       0.010      0.010    10.000
nitric     1000.000    0.000     999.900       0.050      0.050     0.000
