# A passivation line: degrease, rinse, nitric acid, and two rinses in a cascade.

bath degrease 120 L
  holds alkali 50 g/L
  renew when alkali below 40 g/L

rinse soap-rinse 80 L
  fresh water

bath acid 100 L
  holds nitric 220 g/L
  starts with nitric 181 g/L  # this morning's titration
  renew when nitric below 180 g/L
  renew when alkali above 2 g/L

rinse first 80 L
  overflows to drain

rinse final 80 L
  fresh water
  overflows to first

load forceps film 160 mL
  film 90 mL after 10 s
  film 60 mL after 30 s

load scissors film 110 mL
  film 55 mL after 10 s
  film 40 mL after 30 s

recipe passivate
  dip degrease    5 min  drain 20 s
  dip soap-rinse  1 min  drain 10 s
  dip acid       20 min  drain 20 s
  dip first       1 min  drain 10 s
  dip final       1 min  drain 30 s

recipe quick
  dip degrease    3 min  drain 10 s
  dip soap-rinse 30 s    drain 10 s
  dip acid        8 min  drain 5 s
  dip first      30 s    drain 5 s
  dip final      30 s    drain 10 s

limit 0.2 mg
flows 0.5 1 2 4 8 L/min
