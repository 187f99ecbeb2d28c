# Notes

## Open questions about the spec
None.

## Rules that must always hold
1. No dissolved material appears or vanishes: all that was put in is in a tank, on a rack, down the drain or in a dumped bath.
2. A flow or a setting passes only if every rack meets my residue limit.
3. The flow that I'm given is the lowest tested one that passes, and I'm told if none does.
4. A tank holds one rack at a time, and takes no other while that one drains over it.
5. Each rack visits its tanks in recipe order, for the recipe's times, and not before it's ready.
6. Overflows that run in a loop are refused, and no others are called a loop.
7. No rack goes into a bath that's already past its renewal limit.
8. No plan with a gap of 12 hours or more between ready times is given a flow or a setting.
9. A flow that's said to pass all the days keeps every rack within the limit on each of them, and no lower tested flow does.
10. The setting that I'm given keeps every rack within the limit, and no tested setting with a lower total does. The same goes for the one that's said to pass all the days.
11. Each inlet is run at just the flow that the report gives for it.
12. What I'm told to add is just what brings each weak substance back to its fresh strength.
13. Every dose that today's run makes is in today's list.
14. A plan with no `dose when due` line has nothing about doses in its report, and its baths are only ever renewed.
15. The order of my bath and rinse sections never changes a rack's residue at a given setting.
16. A plan gives the same report with U+061C, U+200B, U+200E, U+200F, U+2060 and U+FEFF as without them.
17. The setting that I'm given is the first that passes, today or for all the days, and I'm told that none passes only if none does.
18. A `dose when due` bath that's past an `above` level is renewed, and not dosed.

## Other rules that a user would notice
- The residue limit is on all of a rack's substances together, in the film that it carries off the line.
- A rack waits for a busy tank before its first dip, and never between tanks. There's no hoist to queue for, so any number of racks may be moved at once.
- Each fresh water inlet gets the whole flow of its valve, even if it shares that valve.
- A rinse has one `fresh water` line, so all of its own valve's flows go on that line.
- The limit of 10,000 settings is counted after `--set` and `--flow`, and without repeats. A plan with no inlet on its own valve may list any number of flows.
- With `--set`, the flows that its rinse lists are still checked, though they aren't tested. The rinse's name is all that comes before the last `=`.
- In "2 of 25 shown", the 25 counts every setting, though those with a higher total than the chosen one needn't be run, nor those that one substance rules out.
- A spent bath is renewed or dosed as soon as the rack that spent it is lifted, and that takes no time.
- When a `dose when due` bath has to be renewed, "Why" names the first `above` level that it's past, even if it's weak as well.
- A dose has a row for every substance that it adds any of, even if that rounds to 0.000 g.
- `dose when due` may come before or after its bath's `renew when` lines.
- One pass through the racks is one working day, however long it takes.
- Racks are booked in the order that they're ready, and then as listed. A later one may start first if it fits in a gap.
- A residue exactly at the limit passes, and a bath exactly at its level isn't renewed or dosed.
- Residues are shown rounded up to 0.001 mg, so any trace shows. Verdicts use the unrounded amounts.
- Material moves in whole picograms, rounded down, and the rest stays in the tank. A flow isn't rounded, however small it is.
- With `--flow`, a `flows` line that's there is still checked, though its flows aren't tested.
- In the forecast, each day starts with the tanks as the day before left them. Rinses aren't dumped overnight.
- To find the flow or setting that passes all the days, each is forecast from this morning's tanks, with its own renewals and doses. Nothing is said of it when none passes today, or when the chosen one's forecast is clean.
- A bath that starts the day past its level is renewed or dosed before the first rack.
- Between two measured drain times a film is on the straight line between them. After the last it shrinks no more.
- A rinse can't overflow into a bath, and a bath gets no fresh water flow. A bath's own excess goes to the drain.
- "Water L" counts the inlets alone, and not top-ups or renewals.
- A rack can be ready up to 47:59, and the report's hours run on past midnight too.
- The refusal of a 12-hour gap names the racks on each side of the first such gap, and gives the earlier one's file and line.
- A plan is refused if a rack's film after draining is larger than the tank that it came from, if a fresh bath would already be spent, or if it names a substance that no tank holds or starts with.
- A line, and so a comment, ends at any kind of line break: LF, CR LF, a lone CR, or one of Unicode's others.
- In the report, a name's control characters and direction overrides are shown as �.
- Urdu digits and punctuation aren't letters, so by themselves they get a name no U+200E marks.
- Times are whole seconds, a dip lasts at least 1 s, and a dip or a drain at most 24 h. Measurements go up to 1,000,000 L, L/min or g, and 5,000 g/L. One that's too fine to keep exactly is refused, and not rounded.
