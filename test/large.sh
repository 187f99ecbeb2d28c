#!/bin/sh
# Runs a far larger day than a workshop's, the most settings that are allowed, and a plan with every
# measurement at its limit.
. "$(dirname "$0")/helpers.sh"

# There are 10 baths, each with a cascade of three rinses, and 2,000 racks that are ready at once.
awk 'BEGIN {
  for (b = 0; b < 10; b++) {
    printf "bath b%d 500 L\nholds s%d 100 g/L\nrenew when s%d below 90 g/L\n", b, b, b
    printf "rinse x%d 200 L\nrinse y%d 200 L\noverflows to x%d\n", b, b, b
    printf "rinse z%d 200 L\noverflows to y%d\nfresh water\n", b, b
  }
  for (r = 0; r < 10; r++) {
    printf "recipe r%d\n", r
    for (step = 0; step < 3; step++) {
      b = (r + step * 3) % 10
      printf "dip b%d %d s drain 5 s\ndip x%d 10 s drain 5 s\n", b, 30 + r, b
      printf "dip y%d 10 s drain 5 s\ndip z%d 10 s drain 5 s\n", b, b
    }
  }
  for (n = 0; n < 2000; n++) printf "rack R%d load l recipe r%d ready 06:00\n", n, n * n % 11 % 10
  print "load l film 100 mL\nlimit 5 mg\nflows 0.5 1 2 4 8 16 L/min"
}' > large
expect_exit 0 large --dips
[ "$(grep -c ' ok$' out)" = 2000 ]

# Each bath is dosed after every rack, which is 6,000 times a day.
awk '{ sub(/below 90/, "below 100"); print } /^renew/ { print "dose when due" }' large > dosed
expect_exit 0 dosed --days 2
[ "$(grep -c ' below 100 g/L after R[0-9]*$' out)" = 6000 ]
[ "$(awk '/^Doses for/ { count += $4 } END { print count }' out)" = 12000 ]

# None of these 10,000 settings passes, so the search has to run or skip every one.
flows=$(awk 'BEGIN { for (n = 1; n <= 100; n++) printf "%.1f ", n / 10 }')
sed "s|fresh water|& $flows L/min|; s/^limit .*/limit 0.01 mg/" "$examples/line.txt" > many
expect_exit 1 many "$examples/today.txt"
grep -q '^Settings in L/min (3 of 10000 shown)$' out

cat > extreme <<'END'
bath huge 1000000 L
  holds salt 5000 g/L
  renew when salt below 5000 g/L
rinse sea 1000000 L
  starts with salt 5000 g/L
  fresh water
  overflows to drop
rinse drop 0.001 mL
load all film 1000000 L
  film 0.001 mL after 24 h
recipe slow
  dip huge 24 h drain 0 s
  dip huge 1 s drain 0 s
  dip sea 1 s drain 86399 s
  dip drop 24 h drain 24 h
rack A load all recipe slow ready 36:00
rack B load all recipe slow ready 47:59
limit 1000000 g
flows 0 0.000001 1000000 L/min
END
expect_exit 0 extreme --dips
grep -q '^Lowest tested flow' out

# The first dip carries off the whole bath.
awk '{ print } /renew when/ { print "dose when due" }' extreme > emptied
expect_exit 0 emptied --days 1
grep -qx '60:00:00   huge  salt       5000000000.000  salt below 5000 g/L after A' out
