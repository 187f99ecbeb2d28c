Lowest tested setting that keeps every rack within 0.03 mg: 6 L/min (degrease-2 1, pickle-2 1, polish-2 1, acid-2 3).
Warning: at that setting, rack R31 is over the limit on day 2.
No tested setting passes all 30 days.

Settings in L/min (2 of 10000 shown)
degrease-2  pickle-2  polish-2  acid-2  Water L  Racks over  Worst mg  Worst rack  Result
         1         1         1       2     2622          12     0.039  R59         FAIL
         1         1         1       3     3146           0     0.020  R59         pass

Residue per rack at 6 L/min (degrease-2 1, pickle-2 1, polish-2 1, acid-2 3)
Rack  Recipe  Ready     Start     Finish    alkali mg  hydrochloric mg  phosphoric mg  sulphuric mg  nitric mg  Total mg  Result
R0    r       08:00:00  08:00:00  08:42:40      0.000            0.000          0.000         0.000      0.001     0.001  ok
R1    r       08:00:00  08:08:10  08:50:50      0.000            0.000          0.000         0.000      0.001     0.001  ok
R2    r       08:00:00  08:16:20  08:59:00      0.000            0.000          0.000         0.000      0.001     0.001  ok
R3    r       08:00:00  08:24:30  09:07:10      0.000            0.000          0.000         0.000      0.001     0.001  ok
R4    r       08:00:00  08:32:40  09:15:20      0.000            0.000          0.000         0.000      0.001     0.001  ok
R5    r       08:00:00  08:40:50  09:23:30      0.000            0.000          0.000         0.000      0.001     0.001  ok
R6    r       08:00:00  08:49:00  09:31:40      0.000            0.000          0.000         0.000      0.001     0.001  ok
R7    r       08:00:00  08:57:10  09:39:50      0.000            0.000          0.000         0.000      0.002     0.002  ok
R8    r       08:00:00  09:05:20  09:48:00      0.000            0.000          0.000         0.000      0.002     0.002  ok
R9    r       08:00:00  09:13:30  09:56:10      0.000            0.000          0.000         0.000      0.002     0.002  ok
R10   r       08:00:00  09:21:40  10:04:20      0.000            0.000          0.000         0.000      0.003     0.003  ok
R11   r       08:00:00  09:29:50  10:12:30      0.000            0.000          0.000         0.000      0.003     0.003  ok
R12   r       08:00:00  09:38:00  10:20:40      0.000            0.000          0.000         0.000      0.003     0.003  ok
R13   r       08:00:00  09:46:10  10:28:50      0.000            0.000          0.000         0.000      0.004     0.004  ok
R14   r       08:00:00  09:54:20  10:37:00      0.000            0.000          0.000         0.000      0.004     0.004  ok
R15   r       08:00:00  10:02:30  10:45:10      0.000            0.000          0.001         0.000      0.004     0.004  ok
R16   r       08:00:00  10:10:40  10:53:20      0.000            0.000          0.001         0.000      0.005     0.005  ok
R17   r       08:00:00  10:18:50  11:01:30      0.000            0.000          0.001         0.001      0.005     0.005  ok
R18   r       08:00:00  10:27:00  11:09:40      0.000            0.000          0.001         0.001      0.005     0.005  ok
R19   r       08:00:00  10:35:10  11:17:50      0.000            0.000          0.001         0.001      0.006     0.006  ok
R20   r       08:00:00  10:43:20  11:26:00      0.000            0.000          0.001         0.001      0.006     0.006  ok
R21   r       08:00:00  10:51:30  11:34:10      0.000            0.000          0.001         0.001      0.007     0.007  ok
R22   r       08:00:00  10:59:40  11:42:20      0.000            0.000          0.001         0.001      0.007     0.007  ok
R23   r       08:00:00  11:07:50  11:50:30      0.000            0.000          0.001         0.001      0.007     0.007  ok
R24   r       08:00:00  11:16:00  11:58:40      0.000            0.000          0.001         0.001      0.008     0.008  ok
R25   r       08:00:00  11:24:10  12:06:50      0.000            0.000          0.001         0.001      0.008     0.008  ok
R26   r       08:00:00  11:32:20  12:15:00      0.000            0.000          0.001         0.001      0.008     0.008  ok
R27   r       08:00:00  11:40:30  12:23:10      0.000            0.000          0.001         0.001      0.009     0.009  ok
R28   r       08:00:00  11:48:40  12:31:20      0.000            0.000          0.001         0.001      0.009     0.009  ok
R29   r       08:00:00  11:56:50  12:39:30      0.000            0.000          0.001         0.001      0.009     0.009  ok
R30   r       08:00:00  12:05:00  12:47:40      0.000            0.000          0.001         0.001      0.010     0.010  ok
R31   r       08:00:00  12:13:10  12:55:50      0.000            0.000          0.001         0.001      0.010     0.010  ok
R32   r       08:00:00  12:21:20  13:04:00      0.000            0.000          0.001         0.001      0.011     0.011  ok
R33   r       08:00:00  12:29:30  13:12:10      0.000            0.000          0.001         0.001      0.011     0.011  ok
R34   r       08:00:00  12:37:40  13:20:20      0.000            0.000          0.001         0.001      0.011     0.011  ok
R35   r       08:00:00  12:45:50  13:28:30      0.000            0.000          0.001         0.001      0.012     0.012  ok
R36   r       08:00:00  12:54:00  13:36:40      0.000            0.000          0.001         0.001      0.012     0.012  ok
R37   r       08:00:00  13:02:10  13:44:50      0.000            0.000          0.001         0.001      0.012     0.012  ok
R38   r       08:00:00  13:10:20  13:53:00      0.000            0.000          0.001         0.001      0.013     0.013  ok
R39   r       08:00:00  13:18:30  14:01:10      0.000            0.000          0.001         0.001      0.013     0.013  ok
R40   r       08:00:00  13:26:40  14:09:20      0.000            0.000          0.001         0.001      0.013     0.013  ok
R41   r       08:00:00  13:34:50  14:17:30      0.000            0.000          0.001         0.001      0.014     0.014  ok
R42   r       08:00:00  13:43:00  14:25:40      0.000            0.000          0.001         0.001      0.014     0.014  ok
R43   r       08:00:00  13:51:10  14:33:50      0.000            0.000          0.001         0.001      0.014     0.014  ok
R44   r       08:00:00  13:59:20  14:42:00      0.000            0.000          0.001         0.001      0.015     0.015  ok
R45   r       08:00:00  14:07:30  14:50:10      0.000            0.000          0.001         0.001      0.015     0.015  ok
R46   r       08:00:00  14:15:40  14:58:20      0.000            0.000          0.001         0.001      0.015     0.015  ok
R47   r       08:00:00  14:23:50  15:06:30      0.000            0.000          0.001         0.001      0.016     0.016  ok
R48   r       08:00:00  14:32:00  15:14:40      0.000            0.000          0.001         0.001      0.016     0.016  ok
R49   r       08:00:00  14:40:10  15:22:50      0.000            0.000          0.001         0.001      0.017     0.017  ok
R50   r       08:00:00  14:48:20  15:31:00      0.000            0.000          0.001         0.001      0.017     0.017  ok
R51   r       08:00:00  14:56:30  15:39:10      0.000            0.000          0.001         0.001      0.017     0.017  ok
R52   r       08:00:00  15:04:40  15:47:20      0.000            0.000          0.001         0.001      0.018     0.018  ok
R53   r       08:00:00  15:12:50  15:55:30      0.000            0.000          0.001         0.001      0.018     0.018  ok
R54   r       08:00:00  15:21:00  16:03:40      0.000            0.000          0.001         0.001      0.018     0.018  ok
R55   r       08:00:00  15:29:10  16:11:50      0.000            0.000          0.001         0.001      0.019     0.019  ok
R56   r       08:00:00  15:37:20  16:20:00      0.000            0.000          0.001         0.001      0.019     0.019  ok
R57   r       08:00:00  15:45:30  16:28:10      0.000            0.000          0.001         0.001      0.019     0.019  ok
R58   r       08:00:00  15:53:40  16:36:20      0.000            0.000          0.001         0.001      0.020     0.020  ok
R59   r       08:00:00  16:01:50  16:44:30      0.000            0.000          0.001         0.001      0.020     0.020  ok

No bath needs renewing today.

Forecast for 30 working days like this one (today is day 1)
Bath      Renewals  First due          Why
degrease         3  day 9 at 10:10:30  alkali below 40 g/L after R15
pickle           3  day 9 at 10:21:00  hydrochloric below 80 g/L after R15
polish           3  day 9 at 10:31:30  phosphoric below 640 g/L after R15
acid             3  day 9 at 10:42:00  nitric below 176 g/L after R15
dragout          0  no rule given
Warning: on day 2, rack R31 is over the limit.

Tanks at the end of today
Tank              alkali  hydrochloric   phosphoric    sulphuric       nitric
degrease      48.668 g/L    0.000 mg/L   0.000 mg/L   0.000 mg/L   0.000 mg/L
degrease-1  369.631 mg/L    0.000 mg/L   0.000 mg/L   0.000 mg/L   0.000 mg/L
degrease-2    4.188 mg/L    0.000 mg/L   0.000 mg/L   0.000 mg/L   0.000 mg/L
pickle        0.119 mg/L    97.337 g/L   0.000 mg/L   0.000 mg/L   0.000 mg/L
pickle-1      0.001 mg/L  841.310 mg/L   0.000 mg/L   0.000 mg/L   0.000 mg/L
pickle-2      0.000 mg/L    9.546 mg/L   0.000 mg/L   0.000 mg/L   0.000 mg/L
polish        0.000 mg/L    0.237 mg/L  778.694 g/L  486.684 g/L   0.000 mg/L
polish-1      0.000 mg/L    0.002 mg/L    7.663 g/L    4.789 g/L   0.000 mg/L
polish-2      0.000 mg/L    0.000 mg/L  87.076 mg/L  54.422 mg/L   0.000 mg/L
acid          0.000 mg/L    0.000 mg/L   1.898 mg/L   1.186 mg/L  214.141 g/L
acid-1        0.000 mg/L    0.000 mg/L   0.000 mg/L   0.000 mg/L  53.162 mg/L
acid-2        0.000 mg/L    0.000 mg/L   0.000 mg/L   0.000 mg/L   0.217 mg/L
dragout       0.000 mg/L    0.000 mg/L   0.049 mg/L   0.031 mg/L   14.155 g/L

Where the material went today, in grams
Substance       At start  + Added  = In tanks  + On racks  + Drained  + Dumped
alkali         10000.000    0.000    9763.483       0.000    236.517     0.000
hydrochloric   20000.000    0.000   19535.459       0.000    464.541     0.000
phosphoric    160000.000    0.000  156359.128       0.000   3640.872     0.000
sulphuric     100000.000    0.000   97724.455       0.000   2275.545     0.000
nitric         44000.000    0.000   43964.808       0.001     35.191     0.000
