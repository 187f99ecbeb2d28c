# Reviews

## 2027-01-08, at 403ffc0 (after doses)
**No bug found.**

### What was tried
- 4,000 random plans against a model written for this review. They had up to 3 baths, 4 rinses and 3
  substances, with doses, `above` and `below` rules, levels at fresh strength, shared and own valves,
  repeated dips, moves in the same second, and limits at the edge of a residue. Every report's words
  and numbers agreed, and so did the exit codes. The model was written after reading the code, and
  follows NOTES.md, so it checks the sums and the report, and not the physics. It didn't use `--dips`.
- Odd numbers (`0,5`, `1e1`, `-0`), keywords as names, Urdu and Chinese names, no-break spaces,
  UTF-16, a stray byte-order mark, a file given twice, a link, a pipe, the report as a plan, and a
  full disk. Each was read rightly or stopped with a message.
- A plan cut short at every byte. It's refused unless the cut leaves only whole statements, and then
  the lost racks can't be noticed.
- 1,000 racks with 200 recipes (under 1 s), 3,650 days (3 s), and 10,000 settings (see 5).

### For the owner to decide
README.md or NOTES.md names 1 to 4, and an earlier ticket accepted 3 and 4. "The example" is
examples/line.txt with examples/today.txt.

1. **A `dose when due` bath is still dumped when it's past an `above` level,** though the ticket says
   that it's dosed whenever it's due. Add `dose when due` and `starts with alkali 2.1 g/L` under the
   example's acid: it's renewed at 08:00:00. That looks right, since no dose could mend it. If its
   only rule is an `above`, the line is accepted and can never do anything. Should that be refused?
2. **A dosed bath with no `above` rule is never dumped, and the report doesn't show what builds up
   after today.** In the example, add `dose when due` under the acid, and remove its `alkali above`
   line and both `dip soap-rinse` lines. The report says "Every rack stays within the limit", and the
   acid's first renewal is "after day 30", though none will ever come. With `--days 365`, F4 is over
   the limit on day 249. Should the forecast say "never" for such a bath?
3. **A night time that's typed on the wrong day can still give too low a flow.** On the example's
   line, run `quick` racks of forceps at 08:00, 16:00, 24:55, 24:55 and 01:00. They're given
   0.5 L/min. With the last as 25:00 they need 2 L/min.
4. **A misspelled lone `holds` hides a spent bath.** Dip a rack with a 100 mL film in a bath that
   `holds nitirc 200 g/L`, and then in a 10 L bath with `holds nitric 0 g/L` and
   `renew when nitric above 1 g/L`. The report says "No bath needs renewing today". Spelled rightly,
   the second bath is due after that rack.
5. **Finding the setting that passes all the days can take minutes, with nothing printed meanwhile.**
   In the example, dose the acid, add `bath dragout 80 L`, and dip in it for 30 s after the acid
   (draining for 10 s in `passivate` and 5 s in `quick`). Give both inlets the 100 flows from 5.05 to
   10 L/min, and set `limit 0.015 mg`. All 10,000 settings fail late (the lowest on day 14, the
   highest on day 27), and the run takes 115 s. With `--days 1` it takes 0.01 s. It isn't counted as a
   bug, since more water mustn't be assumed to be cleaner, so every setting has to be forecast.

### What README.md called proved
In a copy, these slips were made together, and `stet prove` still passed. The program has none of
them, and README.md now says that these jobs are only tested.
- An inlet's water flushes a tank about ten times too fast (`* 6` for `* 60` in `Workshop.spill`).
- A flow of 0 is left out of a valve's own flows (`Plan.choices`).
- A setting's total counts only its first valve (`Line.total_flow`).
- `main` ignores `--days` for the forecast, and says that a flow "passes all 30 days" after running 2.
