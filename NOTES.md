# Notes

## Rules that must always hold
1. No guest is pushed below its guaranteed minimum: not by its target, not by its balloon, and not by the host's swapping.
2. The targets never add up to more than the host has. A guest's resident memory is never above its target, even within a tick, and its target, its due and its need are never above its limit.
3. Of two twins, the one with the lower estimate never gets the larger target, unless the other's target is its limit. So a guest never gets more credit than a twin whose estimate is at least as high, and never a greater need, as far as that twin's limit allows. The estimates are those from the tick before.
4. Ballooned pages are never written to swap, by the guest or by the host.
5. The host swaps only when the balloon couldn't do the job, and never a guest that has less than its target resident. That includes the tick in which a slow balloon catches up, when the host may swap to read back a page that the guest evicts.
6. Sampling is cheap: it costs a fixed number of traps, however large or busy the guest is.
7. Every fault, and every page that's swapped twice, is counted once.
8. Adding the same number to every tick of a scenario changes nothing in the output but the timeline's `tick` column, and the ticks before the first cost no time or memory.
9. With `--lend`, a guest's target is never below both its due and its need, and after a recall it has at least its due in the next tick. Lending never takes a page that the guest holds, but for the freed ones that it hands back, and handing back never takes a page that's in use.
10. What doesn't apply changes nothing in the output: a limit at or above the guest's memory, a headroom without `--lend`, or handing back in a run that frees nothing. Without `--lend`, nothing is lent or handed back, and lending costs no time.
11. A run takes about as long wherever its pages lie: no tick's work grows with the gaps between them.

## Other rules
- A guest's name has only ASCII letters, digits, `-`, `_` and `.`, and is declared before its workload. A scenario with no workload at all is refused.
- A headroom of 0 is refused even without `--lend`. One that exceeds the guest's memory is reported as it was given.
- With the same seed, a workload touches the same pages whatever the other options are.
- A balloon takes the guest's free pages first, and then those that the guest's clock evicts. It deflates at once, whatever its `speed`.
- The host can't see that a guest has freed a page, and keeps it until the balloon takes it or the guest hands it back.
- If the host drops a resident page of a guest that it has already swapped down to its minimum, it reads another back to make up for it. That counts as a host fault.
- The first touch of a page isn't a fault, and every eviction is a write, since pages aren't tracked as clean or dirty.
- A page that's swapped twice wastes two transfers, the host's write and its read. It's counted each time that it happens.
