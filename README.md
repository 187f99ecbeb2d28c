# Rinse Tank Carryover

Follows the film of liquid on racks of instruments from tank to tank. It finds the lowest tested
rinse flow that gets every rack clean enough, and says when each bath will need renewing.

    stet build                                             # writes tmp/main
    tmp/main examples/line.txt examples/today.txt
    tmp/main examples/line.txt examples/today.txt --flow 2 --days 90 --dips

The report begins:

    Lowest tested flow that keeps every rack within 0.2 mg: 4 L/min at each of 2 inlets.

    Flows tested
    L/min  Water L  Racks over  Worst mg  Worst rack  Result
      0.5      184           3     0.355  F4          FAIL
        1      369           1     0.298  F4          FAIL
        2      737           1     0.221  F4          FAIL
        4     1475           0     0.144  F4          pass
        8     2949           0     0.085  F4          pass

It goes on with each rack's times and residue, today's renewals, a forecast, the tanks'
concentrations and a balance of the material. Those are at the passing flow, or else the highest.

- `--flow N` tests just that flow, in L/min.
- `--days N` forecasts that many working days like today, in place of 30.
- `--dips` lists every dip, with the film that the rack carries out of it.

It exits with 0 if a flow passes, 1 if none does, 2 if the plan can't be used, and 3 if the report
couldn't be written.

## Writing a plan

A plan is plain text, in one file or several, so the line can be kept apart from the day's racks.
Its sections may come in any order. Each name is one word, and `#` starts a comment.

    bath acid 100 L
      holds nitric 220 g/L              # when it's freshly made up
      starts with nitric 190 g/L        # this morning, if it isn't fresh
      renew when nitric below 180 g/L   # or `above`, for something that's carried in

    rinse first 80 L                    # overflows to the drain, unless it says otherwise
      starts with nitric 50 mg/L        # if it isn't clean water this morning

    rinse final 80 L
      fresh water                       # gets the flow that's being tested
      overflows to first

    load forceps film 160 mL            # what clings to a rack as it leaves the liquid
      film 90 mL after 10 s             # and what's left after draining, if you've measured it
      film 60 mL after 30 s

    recipe passivate
      dip acid 20 min drain 20 s
      dip first 1 min drain 10 s
      dip final 1 min drain 30 s

    rack F1 load forceps recipe passivate ready 08:00
    rack F2 load forceps recipe passivate ready 08:10

    limit 0.2 mg                        # on each rack, of all substances together
    flows 0.5 1 2 4 8 L/min

The units are L, mL, g/L, mg/L, g, mg, L/min, s, min and h. To measure a film, weigh a loaded rack
dry and again wet: a gram of water is a millilitre. A still rinse that's dumped when it's dirty is
a `bath` that holds nothing and has a `renew when … above` line.

## What it assumes

- A film mixes fully into a tank as soon as the rack goes in, so poor agitation or liquid that's
  trapped in a box joint will leave more than it says. Nothing reacts or evaporates.
- Racks start clean and dry. Drips fall back into the tank that the rack has just left, which no
  other rack can use until the draining is over. Moving to the next tank takes no time.
- When a rack leaves, its tank is brought back to its volume, by overflowing or with clean water.
- Fresh water runs from the day's first dip until its last lift, and is mixed in once a second.

## What's proved, and what's tested

Proved, for every input:

- For each substance, what was there at the start or was added equals, to the picogram, what's in
  the tanks, on racks, drained and dumped.
- The flow that's picked is the lowest tested one at which every rack's computed residue is within
  the limit, and none is picked only if none passes. No flow or rack is left out.
- The start times never have two racks in or over one tank at once, and no rack starts before it's
  ready. Each dip of a recipe begins as the one before it ends.
- Overflows are only accepted if every tank's gets to the drain, and a loop that's reported is real.

Checked at every move of every run: the rack follows its recipe's order, the tank that it goes into
is empty, and a bath isn't past its renewal level.

Only tested: the concentrations, residues and renewal times themselves (against worked examples,
the textbook rule for a counterflow cascade, and a separate model on generated days), that each
rack gets the earliest start that fits, the forecast, reading the plan and printing the report.
Nothing has been compared with measurements from a real line.
