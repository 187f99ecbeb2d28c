#!/bin/sh
# Runs searches of 10,000 settings that one substance settles. Each would take minutes if every
# setting were run, and has to end within 10 s.
. "$(dirname "$0")/helpers.sh"
time_limit=10

stage() {
  printf 'bath %s 200 L\nholds %s %s g/L\n%s\n' "$1" "$2" "$3" "${4-}"
  echo "renew when $2 below $(($3 * 8 / 10)) g/L"
  printf 'rinse %s-1 80 L\nrinse %s-2 80 L\noverflows to %s-1\n' "$1" "$1" "$1"
  echo "fresh water 1 2 3 4 5 6 7 8 9 10 L/min"
}

{
  stage degrease alkali 50
  stage pickle hydrochloric 100
  stage polish phosphoric 800 "holds sulphuric 500 g/L"
  stage acid nitric 220
  printf 'bath dragout 80 L\nload l film 160 mL\nfilm 90 mL after 10 s\nrecipe r\n'
  for bath in degrease pickle polish acid; do
    echo "dip $bath 8 min drain 10 s"
    [ $bath != acid ] || echo "dip dragout 30 s drain 10 s"
    printf 'dip %s-1 1 min drain 10 s\ndip %s-2 1 min drain 10 s\n' $bath $bath
  done
  for rack in $(seq 0 59); do echo "rack R$rack load l recipe r ready 08:00"; done
  echo "limit 0.03 mg"
} > line

# Nitric builds up in the dragout, and is over the limit by day 19 at every flow.
expect_exit 0 line
expect_top <<'END'
Lowest tested setting that keeps every rack within 0.03 mg: 6 L/min (degrease-2 1, pickle-2 1, polish-2 1, acid-2 3).
Warning: at that setting, rack R31 is over the limit on day 2.
No tested setting passes all 30 days.
END
diff "$tests/no_setting_lasts.txt" out

# With no dragout, nitric is over the limit today.
sed '/dragout/d; s/^limit .*/limit 0.04 mg/' line > today
expect_exit 1 today
expect_top <<'END'
No tested setting keeps every rack within 0.04 mg.

Settings in L/min (5 of 10000 shown)
degrease-2  pickle-2  polish-2  acid-2  Water L  Racks over  Worst mg  Worst rack  Result
         9        10        10      10    20423          58     0.048  R8          FAIL
        10         9        10      10    20423          58     0.048  R8          FAIL
        10        10         9      10    20423          58     0.048  R8          FAIL
        10        10        10       9    20423          58     0.056  R9          FAIL
        10        10        10      10    20947          58     0.048  R8          FAIL

Residue per rack at 40 L/min (degrease-2 10, pickle-2 10, polish-2 10, acid-2 10)
END

# Just one flow will do for nitric, and it's so high that nearly every setting comes first.
sed '/overflows to acid-1/{n;s/10 L/40 L/;}' today > last_today
expect_exit 0 last_today
expect_top <<'END'
Lowest tested setting that keeps every rack within 0.04 mg: 43 L/min (degrease-2 1, pickle-2 1, polish-2 1, acid-2 40).
END

sed '/overflows to acid-1/{n;s/10 L/40 L/;}' line > last
expect_exit 0 last
expect_top <<'END'
Lowest tested setting that keeps every rack within 0.03 mg: 6 L/min (degrease-2 1, pickle-2 1, polish-2 1, acid-2 3).
Warning: at that setting, rack R31 is over the limit on day 2.
Lowest tested setting that passes all 30 days: 43 L/min (degrease-2 1, pickle-2 1, polish-2 1, acid-2 40).
END

# A second valve can affect nitric, by way of a renewal.
awk '{ print } /nitric below/ { print "renew when phosphoric above 5 mg/L" }' line > watched

# A recipe that no rack uses would carry nitric to every valve.
{ cat line; printf 'recipe back\ndip acid 1 s drain 0 s\ndip degrease 1 s drain 0 s\n'; } > unused

for plan in watched unused; do
  expect_exit 0 $plan
  expect_top <<'END'
Lowest tested setting that keeps every rack within 0.03 mg: 6 L/min (degrease-2 1, pickle-2 1, polish-2 1, acid-2 3).
Warning: at that setting, rack R31 is over the limit on day 2.
No tested setting passes all 30 days.
END
done
