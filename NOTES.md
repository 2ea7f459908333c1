# Notes

## Open questions about the spec
None.

## Rules that must always hold
1. No guest is pushed below its guaranteed minimum: not by its target, not by its balloon, and not by the host's swapping.
2. The targets never add up to more than the host has, and no guest holds more than its target.
3. Of two otherwise equal guests, the idler never gets the larger target. The idler is the one with the lower estimate. If their limits differ, the idler only gets the larger target while the busier one's target is its limit.
4. Ballooned pages are never written to swap, by the guest or by the host.
5. The host swaps only when the balloon couldn't do the job, and never a guest that holds less than its target.
6. Sampling is cheap: it costs a fixed number of traps, however large or busy the guest is.
7. Every fault, and every page that's swapped twice, is counted once.
8. Adding the same number to every tick of a scenario changes nothing in the output but the timeline's `tick` column, and the ticks before the first cost no time or memory.
9. With `--lend`, a guest's target is never below both its due and its need. So lending never takes a page that it holds, but for the freed ones that it hands back, and after a recall it has at least its due in the next tick. Rules 1 to 8 hold with `--lend` too.
10. Without `--lend`, a guest's headroom changes nothing in the output, and lending costs no time.
11. A guest never holds more of the host's memory than its limit, whatever the options. Its target, its due and its need are never above that.
12. A limit at or above the guest's memory changes nothing in the output.
13. Handing back never takes a page that's in use. It only happens with `--lend`, and changes nothing in a run that frees nothing.
14. A run takes about as long wherever its pages lie: no tick's work grows with the gaps between them.

## Other rules
- Workloads come from a text file, in the format that README.md gives.
- A scenario whose minimums add up to more than the host has is refused.
- A limit below the guest's minimum is refused, and so is `limit=0`.
- Guests that differ only in their limits are twins. So they cap each other's credit and raise each other's need, and a limit lets the idler get ahead only as rule 3 says.
- A limit is on what's resident, so a guest's pages in the host's swap don't count toward it.
- A target is a hard cap within its tick, even with `--lend`. Without that option, memory that one guest hasn't touched isn't lent to another, except as the tax lowers its target.
- A headroom of 0 is refused with or without `--lend`. One that exceeds the guest's memory is reported as it was given.
- A guest's due comes from the estimates and credits of the run that lends, so it isn't the target that a run without `--lend` would show.
- Twins' needs are compared by the estimates from the tick before, as their credits are. Twins with equal estimates get the same need, as far as their limits allow.
- A guest that runs out needs all of its memory, up to its limit, whether or not it had lent any, but that's only a recall if it had.
- A guest counts as fully busy until it's sampled. Its estimate rises at once, and falls by a quarter of the gap in each tick.
- Only pages outside the balloon are sampled. If all of the samples were used, the guest may be starved, so it's credited with twice what the balloon leaves it, up to its memory. Credit is let off the tax, and falls as an estimate does.
- A guest never gets more credit than one with the same memory, minimum and shares whose estimate is at least as high. So a guest that wakes may be slowed by its twins.
- A balloon takes the guest's free pages first, and then those that the guest's clock evicts. It deflates at once, whatever its `speed`.
- The host may swap a guest that holds all of its target in the tick in which its slow balloon catches up, to read back a page that the guest evicts. Rule 5 allows that, as a cost of the earlier shortfall.
- If a balloon or handing back takes a resident page from a guest that the host has already swapped down to its minimum, the host reads another back to make up for it. That counts as a host fault.
- The first touch of a page isn't a fault, and every eviction is a write, since pages aren't tracked as clean or dirty.
- The host can't see that a guest has freed a page, and keeps it until the balloon takes it or the guest hands it back.
- With `--lend`, a guest hands back all that it has freed and not reused, in each tick, once the targets are set and before its balloon moves. The host drops it in the order that the balloon would take it. Neither `balloon` nor `speed` caps the amount, but with either at 0, or with `--no-balloons`, nothing is handed back.
- A page that's swapped twice wastes two transfers, the host's write and its read. It's counted each time that it happens.
- With the same seed, a workload touches the same pages whatever the other options are.
- A guest's name has only ASCII letters, digits, `-`, `_` and `.`, and is declared before its workload. A scenario with no workload at all is refused.
