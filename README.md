# Rinse Tank Carryover

Follows the film of liquid on racks of instruments from tank to tank. It finds the lowest tested
rinse flow that gets every rack clean enough, and says when each bath will need renewing or dosing.

    stet build                                             # writes tmp/main
    tmp/main examples/line.txt examples/today.txt
    tmp/main examples/line.txt examples/today.txt --flow 2 --days 90 --dips

The report begins:

    Lowest tested flow that keeps every rack within 0.2 mg: 4 L/min at each of 2 inlets.

    Flows tested
    L/min  Water L  Racks over  Worst mg  Worst rack  Result
      0.5      184           3     0.355  F4          FAIL
        1      369           1     0.298  F4          FAIL
        2      737           1     0.221  F4          FAIL
        4     1475           0     0.144  F4          pass
        8     2949           0     0.085  F4          pass

It goes on with each rack's times and residue, today's renewals and any doses, a forecast, the
tanks' concentrations and a balance of the material. Those are at the passing flow, or else the
highest.

- `--flow N` tests just that flow, in L/min, in place of the `flows` line, which isn't needed then.
- `--set RINSE=N` gives that rinse's inlet its own valve, at just that flow. It can be repeated.
- `--days N` forecasts that many working days like today, in place of 30.
- `--dips` lists every dip, with the film that the rack carries out of it.

The flow in the first line is judged on today's racks alone. If its forecast has a rack over the
limit, two more lines follow it. With a limit of 0.15 mg, the example begins:

    Lowest tested flow that keeps every rack within 0.15 mg: 4 L/min at each of 2 inlets.
    Warning: at that flow, rack F4 is over the limit on day 2.
    Lowest tested flow that passes all 30 days: 8 L/min.

If none will do, the third line says so. The rest of the report is still at the first line's flow.

It exits with 0 if a flow or a setting passes today, 1 if none does, 2 if the plan can't be used,
and 3 if the report couldn't be written. A closed pipe ends it quietly, with 141.

## Writing a plan

A plan is plain text, in one file or several, so the line can be kept apart from the day's racks.
Its sections may come in any order. Each name is one word, and `#` starts a comment.

    bath acid 100 L
      holds nitric 220 g/L              # when it's freshly made up
      starts with nitric 190 g/L        # this morning, if it isn't fresh
      renew when nitric below 180 g/L   # or `above`, for something that's carried in

    rinse first 80 L                    # overflows to the drain, unless it says otherwise
      starts with nitric 50 mg/L        # if it isn't clean water this morning

    rinse final 80 L
      fresh water                       # gets each of `flows`, unless it lists its own
      overflows to first

    load forceps film 160 mL            # what clings to a rack as it leaves the liquid
      film 90 mL after 10 s             # and what's left after draining, if you've measured it
      film 60 mL after 30 s

    recipe passivate
      dip acid 20 min drain 20 s
      dip first 1 min drain 10 s
      dip final 1 min drain 30 s

    rack F1 load forceps recipe passivate ready 08:00
    rack F2 load forceps recipe passivate ready 08:10

    limit 0.2 mg                        # on each rack, of all substances together
    flows 0.5 1 2 4 8 L/min

The units are L, mL, g/L, mg/L, g, mg, L/min, s, min and h. To measure a film, weigh a loaded rack
dry and again wet: a gram of water is a millilitre. A still rinse that's dumped when it's dirty is
a `bath` that holds nothing and has a `renew when … above` line.

A tank can only start with a substance that some bath holds or has a rule for, so that a misspelling
is refused. For any other, put `holds iron 0 g/L` under a bath. A misspelling in a lone `holds` line
isn't caught: it makes a new substance, which counts toward the residue but not toward a renewal
rule for the right spelling.

On a night shift, write midnight as 24:00 and 1 a.m. as 25:00. A plan is refused if there are 12
hours or more from one rack's ready time to the next, so run separate days separately. A slip that
leaves a shorter gap isn't caught: with racks at 08:00, 16:00 and 01:00, the last is run at the
start of the day, and the hours of rinsing that follow it can make too low a flow pass.

## Doses

A bath with a `renew when` line may also say `dose when due`. It's then dosed when it would have
been renewed: each substance that's weaker than its `holds` strength is brought up to that, and the
others and the volume stay as they are. With that line under the example's acid, the report has:

    Baths to dose today
    Time      Bath  Substance     Add g  Why
    09:31:40  acid  nitric     4002.395  nitric below 180 g/L after F4

The grams are of the substance itself, so allow for the strength of your stock. They count under
"+ Added" in the balance, and the forecast says how many doses each such bath gets, and when it gets
the first.

A dose takes nothing out. So whenever the bath is past a `renew when … above` level, it's renewed
and not dosed, and is listed with the renewals. Without such a rule it's never dumped, and what
racks carry into it builds up from day to day.

## Valves

Inlets with plain `fresh water` share one valve, and each gets its whole flow. A rinse that says
`fresh water 0.5 1 2 L/min` has its own valve, with those flows to test. A lone flow is fixed. If
every inlet has its own valve, the plan needs no `flows` line, and `--flow` is refused.

A setting is one flow for each valve, and every combination counts. More than 10,000 are refused.
Settings are ordered by their total over all inlets, then by today's worst residue, and then by the
flow at the first inlet where they differ. You're given the first that passes. With
`0.5 1 2 4 8 L/min` at both inlets and a limit of 0.15 mg, the example begins:

    Lowest tested setting that keeps every rack within 0.15 mg: 4.5 L/min (soap-rinse 0.5, final 4).
    Warning: at that setting, rack F4 is over the limit on day 2.
    Lowest tested setting that passes all 30 days: 8.5 L/min (soap-rinse 0.5, final 8).

    Settings in L/min (2 of 25 shown)
    soap-rinse  final  Water L  Racks over  Worst mg  Worst rack  Result
           0.5      2      461           1     0.221  F4          FAIL
           0.5      4      830           0     0.144  F4          pass

The table has the reported setting, and what comes of turning each valve down a step. If none
passes, the report has every valve at its highest.

## What it assumes

- A film mixes fully into a tank as soon as the rack goes in, so poor agitation or liquid that's
  trapped in a box joint will leave more than it says. Nothing reacts or evaporates.
- Racks start clean and dry. Drips fall back into the tank that the rack has just left, which no
  other rack can use until the draining is over. Moving to the next tank takes no time.
- When a rack leaves, its tank is brought back to its volume, by overflowing or with clean water.
- You renew or dose each bath at the time that the report gives, before the next rack goes in.
- Fresh water runs from the day's first dip until its last lift, and is mixed in once a second.

## What's proved, and what's tested

Proved, for every plan that's been read, of any run that finishes:

- For each substance, what was there at the start or was added equals, to the picogram, what's in
  the tanks, on racks, drained and dumped.
- A rack's whole film goes into the tank that it's dipped in, and it lifts out its drained film's
  share of that tank, rounded down to a picogram. An overflow moves its share of one tank to where
  that tank's pipe leads, and changes nothing else. How much liquid is in a tank, how much of it
  overflows and when are only tested.
- A film is the measured one at a measured drain time, on the straight line between two of them, and
  the last one after that. A longer drain never leaves more.
- The flow that's picked is the lowest tested one at which every rack's residue is within the limit,
  and none is picked only if none passes. A residue is all that's on the rack at the end of that
  flow's run, and no flow or rack is left out.
- The setting that's picked keeps every rack within the limit. No combination of the valves' flows
  with a lower total does, nor one with the same total and a lower worst residue. None is picked
  only if none passes, and then every valve is at its highest. That the last ties go by the plan's
  order of inlets is only tested.
- For each second that the water runs, each inlet lets in a second of its valve's flow in that
  setting, today and in the forecast. Which valve an inlet is on, when the water starts and stops,
  and printing those flows are only tested.
- No plan that has an inlet on its own valve is accepted with more than 10,000 settings. That 10,000
  are accepted is only tested.
- No plan with 12 hours or more from one ready time to the next is given a flow. That shorter gaps
  are accepted is only tested.
- In the moves that every day is run from, each rack makes all of its recipe's dips, once each, in
  order, for the recipe's times, and not before it's ready. None goes into a tank until the one
  before it has been lifted and has finished draining. That the run then keeps to those moves is
  checked as it goes.
- No rack goes into a bath that's past any of its renewal levels. A bath is only renewed when it's
  past one, and then holds what a fresh one does. Every renewal is in the day's list. This rests on
  the check of the plan below.
- A bath that's dosed when due gets a dose just when it's past a `below` level and no `above` one,
  and isn't renewed then. No other bath gets one. A dose adds to each substance just what it lacks
  of its fresh strength, to the picogram, and leaves the bath within all of its levels. Every dose
  is in the day's list, with those amounts. Which level and rack are named as the reason, for a dose
  or a renewal, is only tested.
- The forecast runs the number of days that was asked for, all at the reported flow or setting. It
  counts all of their renewals and doses, and names each bath's first of each, and the first rack
  that's over the limit. That each day begins with the tanks as the last one left them is only
  tested.
- A flow that's said to pass all the days was run for that many, and kept every rack within the
  limit on each. Every lower tested flow had a rack over it on one of them, and it only says that no
  flow passes if they all had. The same goes for a setting, and those that come before it.
- Overflows are only accepted if every tank's gets to the drain, and a loop that's reported is real.
  Reading them from the plan is only tested.

Checked on every run, which stops if one is false:

- As the plan is read: a fresh bath is within its levels, and no inlet or overflow runs into a tank
  that has a renewal rule.
- At every move: the rack is ready and follows its recipe's order, and it has soaked or drained for
  the recipe's time. The tank that it goes into is empty, has no rack draining over it, and isn't
  past a renewal level. At the end of the day, every rack has finished.

Only tested:

- The concentrations, residues, doses and renewal times that those steps add up to. They're compared
  with worked examples, the textbook rule for a counterflow cascade, and a separate model on
  generated days. Those days have two baths, three rinses and two substances, with any flow up to 12
  L/min at each inlet, tanks that don't start fresh, and up to two renewal rules for a bath, which
  may be dosed.
- That every flow is tried and forecast from this morning's tanks, with each day's carried on to the
  next, and that each rack gets the earliest start that fits.
- Reading the plan and `--set`, printing the report, which settings its table shows, when the
  warning under the first line appears, and the exit code. The proofs stop at the numbers that the
  report is made from.

Nothing has been compared with measurements from a real line.
