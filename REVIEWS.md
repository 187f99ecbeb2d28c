# Reviews

## 2027-01-08, at 403ffc0 (after doses)
**No bug found.**

### What was tried
- 4,000 random plans against a model written for this review. They had up to 3 baths, 4 rinses and 3
  substances, with doses, `above` and `below` rules, levels at fresh strength, shared and own valves,
  repeated dips, moves in the same second, and limits at the edge of a residue. Every report's words
  and numbers agreed, and so did the exit codes. The model was written after reading the code, and
  follows NOTES.md, so it checks the sums and the report, and not the physics. It didn't use `--dips`.
- Odd numbers (`0,5`, `1e1`, `-0`), keywords as names, Urdu and Chinese names, no-break spaces,
  UTF-16, a stray byte-order mark, a file given twice, a link, a pipe, the report as a plan, and a
  full disk. Each was read rightly or stopped with a message.
- A plan cut short at every byte. It's refused unless the cut leaves only whole statements, and then
  the lost racks can't be noticed.
- 1,000 racks with 200 recipes (under 1 s), 3,650 days (3 s), and 10,000 settings (see 5).

### For the owner to decide
README.md or NOTES.md names 1 to 4, and an earlier ticket accepted 3 and 4. "The example" is
examples/line.txt with examples/today.txt.

1. **A `dose when due` bath is still dumped when it's past an `above` level,** though the ticket says
   that it's dosed whenever it's due. Add `dose when due` and `starts with alkali 2.1 g/L` under the
   example's acid: it's renewed at 08:00:00. That looks right, since no dose could mend it. If its
   only rule is an `above`, the line is accepted and can never do anything. Should that be refused?
2. **A dosed bath with no `above` rule is never dumped, and the report doesn't show what builds up
   after today.** In the example, add `dose when due` under the acid, and remove its `alkali above`
   line and both `dip soap-rinse` lines. The report says "Every rack stays within the limit", and the
   acid's first renewal is "after day 30", though none will ever come. With `--days 365`, F4 is over
   the limit on day 249. Should the forecast say "never" for such a bath?
3. **A night time that's typed on the wrong day can still give too low a flow.** On the example's
   line, run `quick` racks of forceps at 08:00, 16:00, 24:55, 24:55 and 01:00. They're given
   0.5 L/min. With the last as 25:00 they need 2 L/min.
4. **A misspelled lone `holds` hides a spent bath.** Dip a rack with a 100 mL film in a bath that
   `holds nitirc 200 g/L`, and then in a 10 L bath with `holds nitric 0 g/L` and
   `renew when nitric above 1 g/L`. The report says "No bath needs renewing today". Spelled rightly,
   the second bath is due after that rack.
5. **Finding the setting that passes all the days can take minutes, with nothing printed meanwhile.**
   In the example, dose the acid, add `bath dragout 80 L`, and dip in it for 30 s after the acid
   (draining for 10 s in `passivate` and 5 s in `quick`). Give both inlets the 100 flows from 5.05 to
   10 L/min, and set `limit 0.015 mg`. All 10,000 settings fail late (the lowest on day 14, the
   highest on day 27), and the run takes 115 s. With `--days 1` it takes 0.01 s. It isn't counted as a
   bug, since more water mustn't be assumed to be cleaner, so every setting has to be forecast.

### What README.md called proved
In a copy, these slips were made together, and `stet prove` still passed. The program has none of
them, and README.md now says that these jobs are only tested.
- An inlet's water flushes a tank about ten times too fast (`* 6` for `* 60` in `Workshop.spill`).
- A flow of 0 is left out of a valve's own flows (`Plan.choices`).
- A setting's total counts only its first valve (`Line.total_flow`).
- `main` ignores `--days` for the forecast, and says that a flow "passes all 30 days" after running 2.

## 2027-01-08, at b34156b (a second look)
**Two bugs found.** The first needs a residue that's close to the limit, and the second a large line.

### Bug 1: the order of a plan's sections can change the flow
    rinse first 20 L
      fresh water
      overflows to final
    rinse final 20 L
      fresh water
    bath acid 100 L
      holds nitric 220 g/L
    load l film 160 mL
    recipe r
      dip acid 5 min drain 0 s
      dip first 30 s drain 0 s
      dip final 30 s drain 0 s
    rack A load l recipe r ready 08:00
    rack B load l recipe r ready 08:00
    flows 8 12 16 L/min
    limit 77 mg

- **Right answer:** the same flow whichever rinse is written first, since it's the same line, and
  README.md says that sections may come in any order. With water mixed in every millisecond, B
  carries 77.222 mg at 12 L/min, so that flow fails.
- **What it did:** as written, it gives **12 L/min**, with B at 76.556 mg. With the two rinse sections
  swapped it gives **16 L/min**, and B has 77.309 mg at 12. With `--flow 12`, they exit with 0 and 1.
- **How far it goes:** shuffling the sections changed a residue in 138 of 1,500 random plans, always
  where two inlets' water runs through one tank. The worst rack's moved by up to 1.3%, or 0.1% if
  all the water ran against the racks.

### Bug 2: seven minutes to say that no setting passes all the days
This prints a plan with four baths, two rinses and a valve for each, and 60 racks in a 9-hour day:

    stage() {
      echo "bath $1 200 L"; echo "holds $2 $3 g/L"; echo "$4"
      echo "renew when $2 below $(($3 * 8 / 10)) g/L"
      echo "rinse $1-1 80 L"; echo "rinse $1-2 80 L"; echo "overflows to $1-1"
      echo "fresh water 1 2 3 4 5 6 7 8 9 10 L/min"
    }
    stage degrease alkali 50; stage pickle hydrochloric 100
    stage polish phosphoric 800 "holds sulphuric 500 g/L"; stage acid nitric 220
    echo "bath dragout 80 L"; echo "load l film 160 mL"; echo "film 90 mL after 10 s"
    echo "recipe r"
    for b in degrease pickle polish acid; do
      echo "dip $b 8 min drain 10 s"
      [ $b != acid ] || echo "dip dragout 30 s drain 10 s"
      echo "dip $b-1 1 min drain 10 s"; echo "dip $b-2 1 min drain 10 s"
    done
    for n in $(seq 0 59); do echo "rack R$n load l recipe r ready 08:00"; done
    echo "limit 0.03 mg"

- **Right answer:** "No tested setting passes all 30 days", in seconds. Nitric alone is over the limit
  at all ten of acid-2's flows, and it never meets another valve's water. The program shows that in
  0.8 s, with the other substances at 0 g/L, their rules removed and their valves fixed by `--set`.
- **What it did:** it printed nothing for **418 s**, and then gave that answer. With `--days 1` it
  takes 0.13 s. Today's search can be slow too: without the dragout, and with `limit 0.04 mg`, it
  takes about 90 s to say that none passes.
- This is the last review's item 5, which it didn't count. It's counted here since ten flows at each
  of four valves is ordinary input, and the answer doesn't need more water to be cleaner.

### What else was tried
- 1,500 random plans, with up to 120 racks, 6 rinses, branching pipes and one substance:
  - Every time and film in `--dips` agreed with a search of every second for each rack's first start.
  - Against water that flows continuously, the worst residue (where it's over 1 mg) was from 0.7%
    too low to 2.7% too high. If all the water ran against the racks, it was at most 0.02% too low.
  - The report was the same with the plan cut into three files, with `--flow` for `flows`, and with
    `--set` for a rinse's own flow.
  - With renewal rules added, the report was byte for byte that of 4a46160, from before doses.
- About 45 odd command lines, a file name that isn't UTF-8, a closed output, a day that runs past
  24 hours, and a dosed bath that starts empty, weak or too strong. All were handled or refused.
- The 24 given cases pass.

### For the owner to decide
1. **Urdu names can put numbers under the wrong headings,** wherever the report is shown with
   right-to-left support. In the example, call soap-rinse `صابن` and final `آخری`, and give each
   `0.5 1 2 4 8 L/min`. The two headings of the settings table swap places and the flows don't, so
   the final rinse seems to need 0.5 L/min, and not 4. An Urdu substance's row in the balance is
   reversed too. The bytes are right. This was seen through FriBidi's layout, and not on a terminal.
2. **The known `holds` gap needs no visible misspelling.** In the last review's item 4, spell nitric
   rightly but follow it with an unseen U+200F, as text pasted from an Urdu document may. The report
   has two columns headed "nitric mg", and says "No bath needs renewing today".
3. **The known gap for night times also catches 1 p.m. typed as 01:00.** On the example's line, `quick`
   racks of forceps at 08:00, 12:55, 12:55 and 01:00 are given 0.5 L/min. With 13:00 they need
   2 L/min. README.md warns of this only under night shifts.
4. Two small things: `--flow 2 --flow 4` tests just 4 without a word, though a rinse that's set twice
   is refused. And g/L can be rounded up wrongly in the last digit: 10.0004999 is shown as 10.001.
