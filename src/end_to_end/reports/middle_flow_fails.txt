Lowest tested flow that keeps every rack within 5 mg: 0.1 L/min.

Flows tested
L/min  Water L  Racks over  Worst mg  Worst rack  Result
  0.1        0           0     0.990  A           pass
   10       10           1    36.485  A           FAIL
   60       60           0     1.792  A           pass

Residue per rack at 0.1 L/min
Rack  Recipe  Ready     Start     Finish    salt mg  Total mg  Result
A     r       08:00:00  08:00:00  08:01:00    0.990     0.990  ok

No bath needs renewing today.

Forecast for 1 working day like this one (today is day 1)
Bath   Renewals  First due      Why
spare         0  no rule given
Every rack stays within the limit.

Tanks at the end of today
Tank           salt
dirty  990.051 mg/L
clean    9.800 mg/L
spare    0.000 mg/L

Where the material went today, in grams
Substance  At start  + Added  = In tanks  + On racks  + Drained  + Dumped
salt         10.000    0.000       9.999       0.001      0.001     0.000
