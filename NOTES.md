# Notes

## Open questions about the spec
- **Where do the workloads come from?** The spec names no format, so the program reads a text file of its own design.
- **Who is "the idler"?** The balancer only knows what it sampled, so the idler is the guest with the lower estimate. Two guests whose real use differs by less than the sampling error can be ranked either way.
- **What if the minimums add up to more than the host has?** Two of the rules below can't then both hold, so the scenario is refused.

## Rules that must always hold
1. No guest is pushed below its guaranteed minimum: not by its target, not by its balloon, and not by the host's swapping.
2. The targets never add up to more than the host has, and no guest holds more than its target.
3. Of two otherwise equal guests, the idler never gets the larger target.
4. Ballooned pages are never written to swap, by the guest or by the host.
5. The host swaps only when the balloon couldn't do the job.
6. Sampling is cheap: it costs a fixed number of traps, however large or busy the guest is.
7. Every fault, and every page that's swapped twice, is counted once.
