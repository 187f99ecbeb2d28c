#!/bin/sh
# Tests the output and exit codes of the built program.
. "$(dirname "$0")/helpers.sh"

# The first four runs are the examples in README.md.
expect_exit 0 "$examples/line.txt" "$examples/today.txt"
expect_top <<'END'
Lowest tested flow that keeps every rack within 0.2 mg: 4 L/min at each of 2 inlets.

Flows tested
L/min  Water L  Racks over  Worst mg  Worst rack  Result
  0.5      184           3     0.355  F4          FAIL
    1      369           1     0.298  F4          FAIL
    2      737           1     0.221  F4          FAIL
    4     1475           0     0.144  F4          pass
    8     2949           0     0.085  F4          pass
END

sed 's/^limit .*/limit 0.15 mg/' "$examples/line.txt" > strict
expect_exit 0 strict "$examples/today.txt"
expect_text out 'within 0.15 mg: 4 L/min'
expect_text out 'Warning: at that flow, rack F4 is over the limit on day 2.'
expect_text out 'Lowest tested flow that passes all 30 days: 8 L/min.'

sed 's|fresh water|& 0.5 1 2 4 8 L/min|' strict > valved
expect_exit 0 valved "$examples/today.txt"
expect_top <<'END'
Lowest tested setting that keeps every rack within 0.15 mg: 4.5 L/min (soap-rinse 0.5, final 4).
Warning: at that setting, rack F4 is over the limit on day 2.
Lowest tested setting that passes all 30 days: 8.5 L/min (soap-rinse 0.5, final 8).

Settings in L/min (2 of 25 shown)
soap-rinse  final  Water L  Racks over  Worst mg  Worst rack  Result
       0.5      2      461           1     0.221  F4          FAIL
       0.5      4      830           0     0.144  F4          pass

Residue per rack at 4.5 L/min (soap-rinse 0.5, final 4)
END

awk '{ print } /nitric below/ { print "dose when due" }' "$examples/line.txt" > dosed
expect_exit 0 dosed "$examples/today.txt"
cat > expected <<'END'
No bath needs renewing today.

Baths to dose today
Time      Bath  Substance     Add g  Why
09:31:40  acid  nitric     4002.395  nitric below 180 g/L after F4

END
grep -A 5 '^No bath needs renewing' out | diff expected -

expect_exit 1 "$examples/line.txt" "$examples/today.txt" --flow 0
expect_text out 'No tested flow'

expect_exit 2 "$examples/line.txt"
expect_text err 'the plan has no racks'

expect_exit 0 --help
expect_text out usage
