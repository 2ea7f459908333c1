# Reviews

## 2027-01-08, at fb04052: no bug found

### What was tried
All of it ran on the built program.

- **About 44,000 generated scenarios, against a slow model in C++.** Every timeline matched exactly. They had up to 9 guests of up to 1.2 million pages, with twins, limits, every kind of balloon, frees, dense and scattered traces, shuffled lines, ticks near 2^63, and every option. Some had CR LF, a byte order mark, or guests named `host`, `touch` or `0`. The model's paging and sampling follow src/plain, so it can't catch a mistake that's in there too.
- **Edges:** malformed numbers, ranges, settings and options, limits from 0 to 16T, and workloads just under and at 16T. Each was run or refused as README.md says.
- **Input and output:** a link, a FIFO, a half-read standard input, a pipe that stalls for 40 s, a file that's truncated or replaced while it's read, the same scenario twice, the program's own output, and a full or closed output.
- **Size:** guests of almost 16T, 5,000 guests in one trace, a week of one-second ticks, a line of 300 MB, and traces in reverse or random order. None panicked. The slowest was freeing 64G in each of 1,000 ticks, at 26 s.
- README.md's two sample outputs match the program's, and two guests' rows of a summary with a limit and `--lend` match its timeline.

### For the owner to decide
None of these counts as a bug, but each could hurt a user. README.md names the first four.

1. **The twin that really uses less can get the larger target,** since "idler" goes by the estimate. On a host of 1G, take two guests of 1G with `0..100 a touch 0..200M` and `0..100 b random 0..1G 60000`. `b` uses about 5% more, yet gets the smaller target in 4 to 14 of the 100 ticks, with seeds 1 to 3. Is that close enough to SPEC.md's "never"?
2. **A guest that wakes is slowed by its twins.** Among 30 twins at `--tax 99`, one took 13 ticks and 306,506 faults to get 100M back. With `shares=1001`, so that it had no twin, it took 3 ticks and 63,700.
3. **An idle twin that holds memory keeps its twins from lending.** On a host of 1G with `--lend`, take three guests of 1G: one with `shares=999` that uses 600M, one that touched 300M once, and one that uses 16M. The last lends 26 MiB, or 155 MiB with `shares=1001`, and the run's swap traffic is 542,030 pages against 321,078.
4. **`--lend` can cost more than it saves.** It makes the swap traffic of examples/waking.txt four times as large.
5. **A limit on one guest can raise another's faults, even as it gives that guest more memory.** On `host 916` with `--lend`, take `guest a memory=1000 balloon=0` and `guest b memory=1000`, with `0..60 a touch 0..185` and `0..60 b touch 0..901`. With `limit=34` on `a`, the target of `b` rises from 699 to 882, and its faults from 31,531 to 53,159. A sweep that doesn't fit can miss on every page, or on only about half, depending on the order that earlier targets left the guest's clock in. That's fair for a clock, but it can mislead someone who's measuring what a limit saves the others. With `random` workloads, the effect was far smaller.
6. **A few touches over a wide range can take gigabytes to simulate.** 24 guests with `memory=16G balloon=0`, each with `0..10 NAME random 0..1T 100`, took 15 GB for 24,000 touches. That's within README.md's figures only if its "more for each GiB" means each GiB that the workload covers, and not each that the guest holds.

## 2027-01-08, at 1400e52: one bug, of speed

### Bug: one distant page can turn a run of seconds into minutes
A large guest loads its memory, and then spends a day of one-second ticks on 64M and one other page:

```text
host 512G
guest db memory=512G
0        db touch  0..512G
1..86400 db random 0..64M 140000
1..86400 db touch  511G
```

- **Right answer:** about 16 s. That's what it takes with `touch 64M` as the last line, which makes as many touches, has no faults either, and prints the same summary byte for byte. One page that's already resident shouldn't cost more than the tick's other 140,000 touches.
- **What it did:** it took 254 s. With `130000` in place of `140000`, it took 25 s, so 8% more touches take ten times as long. The answers are right, and nothing in README.md warns of the cost.
- **It needs neither `random` nor so large a guest.** With `touch 0..512M` and `touch 511G..523272M` as the last two lines, it took 246 s, against 24 s with the second range at `512M..520M`. A guest of 64G, with `1..604800 db random 0..64M 20000` and `touch 63G`, took 126 s, against 23 s with `touch 64M`.

### What was tried
All of it ran on the built program, in places that the review above left out. It found no wrong answer.

- **About 37,000 small generated scenarios, checked without src/plain.** Targets, dues, needs, balloons and estimates were worked out from the documented rules, with targets as real numbers and so to within a few pages. Without frees, every page was accounted for, and faults were never fewer than the best possible policy's. Each summary matched its timeline. Each scenario gave the same timeline when rewritten as one line for each page, with scattered addresses, other spellings and another order.
- **Against theory:** each layer's fault rate on random workloads, and the samples' average against `used`. A guest that woke after 100 idle ticks stopped faulting within 6, at taxes of 0, 75 and 99.
- **Other machines:** one to four cores, and valgrind's processor, which has no AVX-512, gave the same output. With too little memory it exits with 102.
- **Input:** a terminal, a socket, non-blocking pipes, a closed input, odd file names and repeated options. Each of 600 mistakes deep in a long trace was refused with the right line number.
- **Speed:** 18 shapes of workload, such as overlapping lines, quiet large guests, long similar names and a host of one page. One led to the bug above, and the rest took at most 13 s.

### For the owner to decide
Neither counts as a bug. The six above still stand.

1. **A guest that fills its memory once and frees it may never lend.** README.md says that freed pages count until the balloon takes them, but the balloon only takes them down to the guest's target. On `host 1G` with `--lend`, take `guest busy memory=1G` and `guest job memory=768M`, with `0..60 busy random 0..900M 1000000` and `0..60 job random 0..16M 20000`. `job` lends 143 MiB, and the swap traffic is 694,750 pages. Add `0 job touch 16M..700M` and `0 job free 16M..700M`, and it lends nothing in any tick. The traffic is then 16,038,354, just as without `--lend`.
2. **A trace that isn't in order of ticks takes about 80 bytes a line,** where README.md says 2 to 8 if a guest has many lines in a tick. 3 million lines over 1,000 ticks took 13 MB in order, and 246 MB with the ticks interleaved.
