Lowest tested setting that keeps every rack within 140 mg: 4.5 L/min (‎صابن‎ 0.5, ‎آخری-ٹینک‎ 4).
Warning: at that setting, rack ‎قینچی‎ is over the limit on day 2.
Lowest tested setting that passes all 2 days: 8.5 L/min (‎صابن‎ 0.5, ‎آخری-ٹینک‎ 8).

Settings in L/min (2 of 6 shown)
‎صابن‎  ‎آخری-ٹینک‎  Water L  Racks over  Worst mg  Worst rack  Result
 0.5          1       11           1   177.235  ‎قینچی‎       FAIL
 0.5          4       32           0   133.929  ‎قینچی‎       pass

Residue per rack at 4.5 L/min (‎صابن‎ 0.5, ‎آخری-ٹینک‎ 4)
Rack   Recipe  Ready     Start     Finish    alkali mg  ‎تیزاب‎ mg  Total mg  Result
A      r       08:00:00  08:00:00  08:05:00      0.001    80.767    80.768  ok
‎قینچی‎  r       08:00:00  08:02:00  08:07:00      0.004   133.926   133.929  ok

No bath needs renewing today.

Baths to dose today
Time      Bath  Substance   Add g  Why
08:06:00  ‎حوض2‎  ‎تیزاب‎      39.408  ‎تیزاب‎ below 197 g/L after ‎قینچی‎

Forecast for 2 working days like this one (today is day 1)
Bath      Renewals  First due      Why
degrease         0  no rule given
‎حوض2‎             0  after day 2
Doses for ‎حوض2‎: 2, the first on day 1 at 08:06:00.
Warning: on day 2, rack ‎قینچی‎ is over the limit.

Tanks at the end of today
Tank             alkali        ‎تیزاب‎
degrease     49.501 g/L   0.000 mg/L
‎صابن‎       437.092 mg/L   0.000 mg/L
‎حوض2‎         7.043 mg/L  200.000 g/L
‎آخری-ٹینک‎    0.035 mg/L    1.339 g/L

Where the material went today, in grams
Substance  At start  + Added  = In tanks  + On racks  + Drained  + Dumped
alkali     1000.000    0.000     998.838       0.000      1.162     0.000
‎تیزاب‎      2000.000   39.408    2026.785       0.215     12.408     0.000
