# Notes

## Open questions about the spec
- **What is the residue limit a limit on?** It's taken as the milligrams of all substances together in the film that a rack carries off the line. It isn't per substance, or per area of steel.
- **Where does a rack wait for a busy tank?** Before its first dip, so that it never overstays in acid or dries between tanks. Any number of racks may be moved at once: there's no hoist to queue for.
- **What does "the flow" mean with several fresh water inlets?** Each inlet gets the whole tested flow.
- **Is a spent bath renewed, or only reported?** It's renewed as soon as the rack that spent it is lifted, and that takes no time.

## Rules that must always hold
1. No dissolved material appears or vanishes: all that was put in is in a tank, on a rack, down the drain or in a dumped bath.
2. A flow passes only if every rack meets my residue limit.
3. The flow that I'm given is the lowest tested one that passes, and I'm told if none does.
4. A tank holds one rack at a time.
5. Each rack visits its tanks in recipe order, for the recipe's times, and not before it's ready.
6. Overflows that run in a loop are refused, and no others are called a loop.
7. No rack goes into a bath that's already past its renewal limit.
