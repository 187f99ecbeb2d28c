# Rinse Tank Carryover

This command is for the supervisor of a workshop that dips racks of surgical instruments through
cleaning and treatment baths. Each rack carries a film of liquid from one tank into the next, which
weakens the baths, dirties the rinses and leaves a residue on the instruments.

You describe your tanks, your recipes and the day's racks. The command finds the lowest tested flow
of rinse water that gets every rack clean enough, and says when each bath will need renewing or
dosing. Its answers haven't been compared with measurements from a real line.

## Running it

In this folder, build the command and run it on the example. [line.txt](examples/line.txt) describes
a passivation line, and [today.txt](examples/today.txt) lists eight racks.

    stet build
    tmp/main examples/line.txt examples/today.txt

The report begins:

    Lowest tested flow that keeps every rack within 0.2 mg: 4 L/min at each of 2 inlets.

    Flows tested
    L/min  Water L  Racks over  Worst mg  Worst rack  Result
      0.5      184           3     0.355  F4          FAIL
        1      369           1     0.298  F4          FAIL
        2      737           1     0.221  F4          FAIL
        4     1475           0     0.144  F4          pass
        8     2949           0     0.085  F4          pass

So you'd run both fresh water inlets at 4 L/min. At 2 L/min, rack F4 would leave with 0.221 mg on
it, which is over the limit. "Water L" is what the inlets use today, without top-ups or renewals.

The report goes on with each rack's times and residue, today's renewals and any doses, a forecast of
30 working days like today, the tanks' concentrations and a balance of the material. Those are at
the flow that you're given, or at the highest if none passes.

There are four options:

- `--flow N` tests just that flow, in L/min, in place of the `flows` line, which isn't needed then.
- `--set RINSE=N` gives that rinse's inlet its own valve, at just that flow. It can be repeated.
- `--days N` forecasts that many days, in place of 30. The most is 3,650.
- `--dips` lists every dip, with the film that the rack carries out of it.

The command exits with 0 if a flow, or a setting of several [valves](#valves), passes today, and
with 1 if none does. It exits with 2 if your files or options can't be used, and with 3 if the
report couldn't be written. A closed pipe ends it quietly, with 141.

## Writing a plan

What you describe is called a plan. It's plain text, in one file or several, so the line can be kept
apart from the day's racks. Its sections may come in any order. Each name is one word, and `#`
starts a comment. This is a whole plan:

    bath acid 100 L
      holds nitric 220 g/L              # when it's freshly made up
      starts with nitric 190 g/L        # this morning, if it isn't fresh
      renew when nitric below 180 g/L   # or `above`, for something that's carried in

    rinse first 80 L                    # overflows to the drain, unless it says otherwise
      starts with nitric 50 mg/L        # if it isn't clean water this morning

    rinse final 80 L
      fresh water                       # gets each of `flows`, unless it lists its own
      overflows to first

    load forceps film 160 mL            # what clings to a rack as it leaves the liquid
      film 90 mL after 10 s             # and what's left after draining, if you've measured it
      film 60 mL after 30 s

    recipe passivate
      dip acid 20 min drain 20 s
      dip first 1 min drain 10 s
      dip final 1 min drain 30 s

    rack F1 load forceps recipe passivate ready 08:00
    rack F2 load forceps recipe passivate ready 08:10

    limit 0.2 mg                        # on each rack, of all substances together
    flows 0.5 1 2 4 8 L/min

The units are L, mL, g/L, mg/L, g, mg, L/min, s, min and h. To measure a film, weigh a loaded rack
dry and again wet: a gram of water is a millilitre. A still rinse that's dumped when it's dirty is
a `bath` that holds nothing and has a `renew when … above` line.

### Names

A tank can only start with a substance that some bath holds or has a rule for, so that a misspelling
is refused. For any other, put `holds iron 0 g/L` under a bath. A misspelling in a lone `holds` line
isn't caught: it makes a new substance, which counts toward the residue but not toward a renewal
rule for the right spelling.

Pasted text can bring unseen marks with it. A plan and `--set` are read as if U+061C, U+200B, U+200E,
U+200F, U+2060 and U+FEFF weren't there. Other names that look alike still differ, such as one with
an Urdu yeh (U+06CC) and one with an Arabic yeh (U+064A), or with and without a U+200C.

A name that has an Urdu or other right-to-left letter is printed with an unseen U+200E on each side,
so that the columns stay in order on a display that supports such text. Refusals have no such marks.

### Times

On a night shift, write midnight as 24:00 and 1 a.m. as 25:00. A plan is refused if there are 12
hours or more from one rack's ready time to the next, so run separate days separately. A slip that
leaves a shorter gap isn't caught: with racks at 08:00, 16:00 and 01:00, the last is run at the
start of the day, and the hours of rinsing that follow it can make too low a flow pass.

The same goes for 1 p.m. typed as 01:00, and not 13:00. On the example's line, `quick` racks of
forceps at 08:00, 12:55, 12:55 and 01:00 are given 0.5 L/min, though with 13:00 they need 2 L/min.

## Later days

The flow in the report's first line is judged on today's racks alone. If its forecast has a rack
over the limit, two more lines follow it. With a limit of 0.15 mg, the example begins:

    Lowest tested flow that keeps every rack within 0.15 mg: 4 L/min at each of 2 inlets.
    Warning: at that flow, rack F4 is over the limit on day 2.
    Lowest tested flow that passes all 30 days: 8 L/min.

If none will do, the third line says so. The rest of the report is still at the first line's flow.

## Doses

A bath with a `renew when` line may also say `dose when due`. It's then dosed when it would have
been renewed: each substance that's weaker than its `holds` strength is brought up to that, and the
others and the volume stay as they are. With that line under the example's acid, the report has:

    Baths to dose today
    Time      Bath  Substance     Add g  Why
    09:31:40  acid  nitric     4002.395  nitric below 180 g/L after F4

The grams are of the substance itself, so allow for the strength of your stock. They count under
"+ Added" in the balance, and the forecast says how many doses each such bath gets, and when it gets
the first.

A dose takes nothing out. So whenever the bath is past a `renew when … above` level, it's renewed
and not dosed, and is listed with the renewals. Without such a rule it's never dumped, and what
racks carry into it builds up from day to day. The forecast still shows its first renewal as
"after day 30", though it will never be renewed.

## Valves

Inlets with plain `fresh water` share one valve, and each gets its whole flow. A rinse that says
`fresh water 0.5 1 2 L/min` has its own valve, with those flows to test. A lone flow is fixed. If
every inlet has its own valve, the plan needs no `flows` line, and `--flow` is refused.

A setting is one flow for each valve, and every combination counts. More than 10,000 are refused.
Settings are ordered by their total over all inlets, then by today's worst residue, and then by the
flow at the first inlet where they differ. You're given the first that passes. With
`0.5 1 2 4 8 L/min` at both inlets and a limit of 0.15 mg, the example begins:

    Lowest tested setting that keeps every rack within 0.15 mg: 4.5 L/min (soap-rinse 0.5, final 4).
    Warning: at that setting, rack F4 is over the limit on day 2.
    Lowest tested setting that passes all 30 days: 8.5 L/min (soap-rinse 0.5, final 8).

    Settings in L/min (2 of 25 shown)
    soap-rinse  final  Water L  Racks over  Worst mg  Worst rack  Result
           0.5      2      461           1     0.221  F4          FAIL
           0.5      4      830           0     0.144  F4          pass

The table has the reported setting, and what comes of turning each valve down a step. If none
passes, the report has every valve at its highest.

### How long a search takes

More water isn't always cleaner, so no setting is judged by a higher or a lower one. But if one
substance alone is over the limit, every setting that differs only in valves that can't affect that
substance is skipped without being run. A valve can affect a substance if its water runs through a
tank that the substance can get to, on the way to a rack's last dip. It also can if it affects what
such a bath has a `renew when` rule for, even a rule that never comes due.

With 60 racks and four valves of ten flows each, a substance that fails and that one or two valves
can affect settles the search in a second or two. These searches can still be slow, and print nothing
until they end:

- The failing substance can be affected by most of the valves. With three of those four it takes
  about 20 s, and with all four, minutes. The first bath's chemical is usually carried to them all.
- Many settings fail only on several substances together, and on none alone.
- `--days` is large, or the shared valve is the only one and has thousands of flows.

To shorten one, list fewer flows, fix a valve with `--set`, or forecast fewer days.

## What it assumes

- A film mixes fully into a tank as soon as the rack goes in, so poor agitation or liquid that's
  trapped in a box joint will leave more than it says. Nothing reacts or evaporates.
- Racks start clean and dry. Drips fall back into the tank that the rack has just left, which no
  other rack can use until the draining is over. Moving to the next tank takes no time.
- When a rack leaves, its tank is brought back to its volume, by overflowing or with clean water.
- You renew or dose each bath at the time that the report gives, before the next rack goes in.
- Fresh water runs from the day's first dip until its last lift, and is mixed in once a second.
  That's only close to a steady flow, and less so with a high flow, a small tank or a short dip. So
  a residue that's very near the limit could really be on its other side.
- Each second, the inlet with the fewest tanks between it and the drain takes its water first. Ties
  go by the code points of the rinses' names, so the order of your sections changes no residue.

## What's proved

Stet's prover has shown that these hold for every plan, in any run that finishes. They're about the
plan as it was read, and the numbers that the report is made from. What they leave out is under
[What's only tested](#whats-only-tested).

### Material and water

- For each substance, what was there at the start or was added equals, to the picogram, what's in
  the tanks, on racks, drained and dumped.
- A rack's whole film goes into the tank that it's dipped in. It leaves with its drained film's
  share of that tank, rounded down to a picogram.
- A film is the measured one at a measured drain time, on the straight line between two of them, and
  the last one after that. A longer drain never leaves more.
- An overflow goes only where its tank's pipe leads. Pipes are only accepted if every tank's
  overflow gets to the drain, and a loop that's reported is real.
- Each inlet is given its valve's flow in the setting that's being run, today and in the forecast.
- The inlets take each second's water from the drain up, and then by name.

### Racks

- In the timetable, each rack makes all of its recipe's dips, once each, in order, for the recipe's
  times, and not before it's ready. None goes into a tank until the one before it has been lifted
  and has finished draining.
- No plan with 12 hours or more from one ready time to the next is given a flow.

### Renewals and doses

- No rack goes into a bath that's past any of its `renew when` levels. This rests on the check of
  the plan below.
- A bath is only renewed when it's past a level, and then holds what a fresh one does.
- A `dose when due` bath is dosed, and not renewed, just when it's past a `below` level and no
  `above` one. No other bath is dosed.
- A dose adds just what each substance lacks of its fresh strength, to the picogram, and leaves the
  bath within all of its levels.
- Every renewal is in the day's list, and so is every dose, with its amounts.

### The flow or setting that you're given

A search [skips a setting](#how-long-a-search-takes) only if one substance was over the limit when
it was run by itself. What's said of other flows and settings, here and under "The forecast", covers
those that can't be skipped. Today's flows are never skipped if no inlet has its own valve.

- It keeps every rack within the limit today, counting all that's on the rack when it finishes.
- No lower tested flow does. With own valves, no setting with a lower total does, nor one with the
  same total and a lower worst residue.
- You're told that none passes only if none does, and then every valve is at its highest.
- No plan that has an inlet on its own valve is accepted with more than 10,000 settings.

### The forecast

- The forecast runs every one of its days at the reported flow or setting. It counts all of their
  renewals and doses, and names each bath's first renewal and first dose, and the first rack that's
  over the limit.
- A flow or setting that's said to pass all the days kept every rack within the limit on each day
  of its forecast. Every lower flow, or setting that's ordered before it, had a rack over the limit
  on some day. You're told that none passes only if they all had.
- No forecast is longer than 3,650 days.

## What's checked on every run

The run stops if one of these is false.

- When the plan is read, every fresh bath has to be within its levels, and no inlet or overflow may
  run into a tank that has a renewal rule.
- The run has to keep to the timetable. At every move, the rack is ready and follows its recipe's
  order, and it has soaked or drained for the recipe's time. The tank that it goes into is empty,
  has no rack draining over it, and isn't past a renewal level. At the end of the day, every rack
  has finished.

## What's only tested

These have been tried on examples and on generated plans, but aren't proved.

- **A whole day's numbers.** Its concentrations, residues, doses and renewal times are compared with
  worked examples, the textbook rule for a counterflow cascade, and a separate model on generated
  days. Those days have two baths, three rinses and two substances, with any flow up to 12 L/min at
  each inlet, tanks that don't start fresh, and up to two renewal rules for a bath, which may be
  dosed.
- **Water.** Tests check how much a flow washes out of a tank, how much liquid a tank holds, when it
  overflows, and when the water starts and stops. They also check that the order of the sections
  changes no residue.
- **Racks and baths.** Tests check that each rack gets the earliest start that fits, and which level
  and rack are named as the reason for a renewal or a dose.
- **Settings.** Tests check the listing of an own valve's flows, the adding up of a setting's total,
  and the breaking of the last ties by the order of inlets.
- **Skipping.** Tests check that a skipped setting would have failed, and how long a search takes.
  On generated lines with three baths and four rinses, each substance's residues by itself are
  compared with the whole line's at every setting, and both searches with running every setting.
- **The forecast.** Tests check that it's as long as you asked for. They also check that every flow
  is tried and forecast from this morning's tanks, with its own renewals and doses, and that each
  day starts with the tanks as the day before left them.
- **Reading.** Tests check the reading of the plan and the options, including where each pipe leads
  and which valve an inlet is on. They also check that a gap of under 12 hours is accepted, and that
  10,000 settings are.
- **Printing.** Tests check the report's text, which settings its table shows, when the warning
  under the first line appears, and the exit code.

## Working on it

`stet prove --thorough` checks the proofs, and `stet test --thorough --scripts` runs the tests.

In src/, plan.stet reads a plan, findings.stet works out the answers, and report.stet writes them.
Both searches are in search.stet, and workshop.stet runs a day. The tests in src/end_to_end/ run the
whole command, with a file for each subject, and src/model.tests has the separate model. The scripts
in test/ try the built command on the examples and on the largest plans.
