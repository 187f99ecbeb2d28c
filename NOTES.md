# Notes

## Open questions about the spec
None.

## Rules that must always hold
1. No dissolved material appears or vanishes: all that was put in is in a tank, on a rack, down the drain or in a dumped bath.
2. The flow or setting that I'm given is the first tested one, in README.md's order, that keeps every rack within my residue limit, and I'm told that none passes just when none does. That goes for today's, and for the one that's said to pass all the days.
3. Each inlet is run at just the flow that the report gives for it.
4. A tank holds one rack at a time, and takes no other while that one drains over it.
5. Each rack visits its tanks in recipe order, for the recipe's times, and not before it's ready.
6. No rack goes into a bath that's already past a renewal level.
7. Only a `dose when due` bath is dosed, and even that is renewed when it's past an `above` level.
8. Every dose that today's run makes is in today's list, which tells me to add just what brings each weak substance back to its fresh strength.
9. Overflows that run in a loop are refused, and no others are called a loop.
10. No plan with a gap of 12 hours or more between ready times is given a flow or a setting.
11. The order of my bath and rinse sections never changes a rack's residue at a given setting.
12. A plan gives the same report with U+061C, U+200B, U+200E, U+200F, U+2060 and U+FEFF as without them.

## Other rules that a user would notice

### Plans and options
- A line, and so a comment, ends at any kind of line break: LF, CR LF, a lone CR, or one of Unicode's others.
- Times are whole seconds, a dip lasts at least 1 s, and a dip or a drain at most 24 h. Measurements go up to 1,000,000 L, L/min or g, and 5,000 g/L. One that's too fine to keep exactly is refused, and not rounded.
- A rack can be ready up to 47:59, and the report's hours run on past midnight too.
- The refusal of a 12-hour gap names the racks on each side of the first such gap, and gives the earlier one's file and line.
- A plan is refused if a rack's film after draining is larger than the tank that it came from, if a fresh bath would already be spent, or if it names a substance that no tank holds or starts with.
- A rinse can't overflow into a bath, and a bath gets no fresh water flow. A bath's own excess goes to the drain.
- `dose when due` may come before or after its bath's `renew when` lines.
- A rinse has one `fresh water` line, so all of its own valve's flows go on that line.
- The flows that `--flow` or `--set` takes the place of are still checked, though they aren't tested.
- In `--set`, the rinse's name is all that comes before the last `=`.
- The limit of 10,000 settings is counted after `--set` and `--flow`, and without repeats. A plan with no inlet on its own valve may list any number of flows.

### The run
- Racks are booked in the order that they're ready, and then as listed. A later one may start first if it fits in a gap.
- A rack waits for a busy tank before its first dip, and never between tanks. There's no hoist to queue for, so any number of racks may be moved at once.
- A residue exactly at the limit passes, and a bath exactly at its level isn't renewed or dosed.
- A spent bath is renewed or dosed as soon as the rack that spent it is lifted, or before the first rack if it starts the day spent. That takes no time.
- Material moves in whole picograms, rounded down, and the rest stays in the tank. A flow isn't rounded, however small it is.
- One pass through the racks is one working day, however long it takes. Rinses aren't dumped overnight.

### The report
- Nothing is said of a flow or setting for all the days when none passes today.
- In "2 of 25 shown", the 25 counts every setting, even those that didn't have to be run.
- Residues are shown rounded up to 0.001 mg, so any trace shows. Verdicts use the unrounded amounts.
- When a `dose when due` bath has to be renewed, "Why" names the first `above` level that it's past, even if it's weak as well.
- A dose has a row for every substance that it adds any of, even if that rounds to 0.000 g.
- A name's control characters and direction overrides are shown as �.
- Urdu digits and punctuation aren't letters, so by themselves they get a name no U+200E marks.
