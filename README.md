# balloon

`balloon` is a simulator for a team that has promised its virtual machines, or **guests**, more memory than their **host** has. You describe the host, the guests and their workloads in a text file, called a **scenario**. The command replays it, shifts memory from idle guests to busy ones, and reports how much swapping that costs. It doesn't touch any real virtual machine.

A host has two ways to take memory back. One is a **balloon**, which is a driver inside the guest that takes some of the guest's memory and gives it to the host. The guest then chooses what to give up, and writes pages to its own swap if it has none free. The other is for the host to write the guest's pages to the host's swap. It chooses those at random, since it can't tell what they hold.

Neither layer knows what the other has swapped. So a page can be **swapped twice**: the host swaps it, and then has to read it back only for the guest to write it to its own swap. The report shows that waste.

Time passes in steps called **ticks**, and a tick stands for whatever interval you would rebalance at. In each one, the command does four things for every guest:

1. It sets a **target**, which is the most host memory that the guest may have in that tick. Idle memory is taxed, so an idle guest gets less.
2. It inflates or deflates the guest's balloon, to bring the guest to that target.
3. It has the host swap whatever the balloon couldn't reclaim.
4. It runs the guest's workload, and **samples** a few of its pages to estimate how much memory it uses.

## Running it

Build the command at the top of this project, and give it a scenario. This one has four guests, which have been promised 2 GiB of a host that has 1.25 GiB:

    stet build -o balloon
    ./balloon examples/office.txt

```text
A host of 1280.0 MiB, with 2048.0 MiB promised to 4 guests
60 ticks, idle tax 75%, balloons on

Memory in MiB, averaged over the ticks
guest   memory  minimum   used  estimate  target  resident  balloon  host swap
web      512.0    128.0  126.9     153.7   313.6     302.1    198.4        0.0
db       512.0    256.0  291.7     312.1   445.9     302.6     66.1        0.0
batch    512.0     64.0  118.6     144.3   272.4     210.0    186.7      108.2
legacy   512.0     64.0   75.2     112.0   248.1     215.1      0.0      296.9

Paging, in pages
guest      touches  traps  guest faults  guest writes  host faults  host writes  swapped twice
web      6,499,712  2,123        99,245       550,864            0            0              0
db      15,000,000  3,660        30,970        30,970            0            0              0
batch    6,514,688  2,068             3        43,810       55,327       78,772         22,064
legacy   3,812,992    869        13,926        22,118      105,786      185,860         13,130
(all)   31,827,392  8,720       144,144       647,762      161,113      264,632         35,194

Pages read from or written to swap: 1,217,651
Pages needlessly swapped twice: 35,194, which wasted 5.78% of that traffic
Touches that trapped for sampling: 0.03%
```

The first table shows where the memory went. `memory` is what a guest was promised, and `minimum` is what it's guaranteed. `used` is the different pages that its workload really touched in a tick, and `estimate` is what sampling made of that. `resident` is the host memory that it has, `balloon` is what its balloon has taken, and `host swap` is what the host has swapped.

The second table shows what that cost. A touch is one use of a page, and it's a trap if it's the tick's first use of a sampled one. A layer's `faults` are the pages that it read back from its swap, and its `writes` are those that it put there. Here only `batch` and `legacy` have pages swapped twice, because one has a slow balloon and the other has none.

These commands show what the balloons and the tax are worth, and what happens in each tick:

    ./balloon examples/office.txt --no-balloons
    ./balloon examples/office.txt --tax 0
    ./balloon examples/office.txt --timeline

| Option | Default | Meaning |
|-|-|-|
| `--tax PERCENT` | 75 | From 0 to 99. An idle page costs 1 / (1 - tax) times as much of a guest's share as one in use, so four times at 75. |
| `--samples N` | 100 | Pages sampled in each guest in each tick. Each traps at most once. |
| `--seed N` | 1 | The same scenario, options and seed give the same output. |
| `--no-balloons` | | Reclaims only by host swapping. |
| `--lend` | | Lends the memory that a guest doesn't hold to the others, and has guests hand back what they free. See [Lending](#lending). |
| `--timeline` | | Prints a row of CSV for each guest in each tick, in pages, in place of the summary. |

With no file, the command reads standard input. It exits with 1 for an invalid scenario, 2 for a wrong option or unreadable input, and 3 if output was lost. A closed pipe ends it quietly with 141, and memory that can't be allocated with 102.

## Writing a scenario

A scenario has a `host` line, a `guest` line for each guest, and lines that say which pages a guest touches or frees in which ticks. You can save this one as mine.txt, and run it with `./balloon mine.txt`:

```text
host 1G                             # A comment runs to the end of its line.
guest web memory=768M minimum=128M shares=2000
guest old memory=768M balloon=256M speed=16M

0      old touch  0..768M           # In tick 0, touch each of these pages, in order.
0..30  web random 0..700M 200000    # In ticks 0 to 29, touch 200,000 of these at random.
20     old free   512M..768M        # The guest no longer needs these.
21     old touch  4711              # One page, as in a recorded trace.
```

A size or an address is a number of 4 KiB pages, or of bytes if it ends in `K`, `M`, `G` or `T`. A range leaves out its end. Addresses are the guest's virtual ones, so a workload may be larger than the guest's memory. A guest's lines run in the file's order within a tick.

A `guest` line can have these settings:

| A guest's setting | Default | Meaning |
|-|-|-|
| `memory` | required | What it was promised, and believes that it has. |
| `minimum` | 1 page | What it's guaranteed. The minimums have to fit in the host. |
| `limit` | no limit | The most host memory that it may be given. It can't be below `minimum`, and changes nothing at or above `memory`. |
| `shares` | 1000 | Its weight against the others, from 1 to 1000000. |
| `balloon` | no limit | The most that its balloon can hold. 0 means that it has no driver. |
| `speed` | no limit | The most that its balloon can grow in a tick. |
| `headroom` | a 32nd of `memory`, rounded up to a page | The room to grow that it keeps when it [lends](#lending). It's at least a page, may exceed `memory`, and has no effect without `--lend`. |

The host, each guest and the pages that each workload covers have to be below 16T.

The run lasts from the lowest tick that any line names to the highest, so ticks can be Unix times, or come from the middle of a longer recording. Every guest begins at that first tick, empty and counted as fully busy until it's sampled, even if its own lines come later or it has none. The summary counts and averages only the run's ticks, and the timeline gives them the scenario's own numbers.

Empty ticks between the first and the last still run and count, since idle time is real. A run's time grows with that span, so ticks shouldn't be finer than the interval that you would rebalance at. To get idle ticks before the work starts, name the tick to start from in a line that does nothing:

```text
0 a random 0 0                      # No touches, so ticks 0 to 2 are idle.
3 a touch  0..4
```

## How targets are set

A guest's **estimate** is how much memory its samples show it using. Only pages outside the balloon are sampled, so the samples can't show more than the balloon leaves the guest. The estimate rises at once, and falls by a quarter of the gap in each tick.

Its **credit** is the amount of its memory that's let off the tax. Credit follows the samples just as the estimate does, with one exception. If every sampled page was used, the guest may be starved, so it's credited with twice what the balloon leaves it, up to its memory.

Each guest gets a budget in proportion to its shares, and its target is the pages that this buys, but at least its minimum and at most its limit. The pages beyond its credit count as idle, and cost more, as `--tax` says. The budgets are raised together, as far as the host's memory allows. A target is a hard cap within its tick, so what a guest leaves empty inside it goes to nobody else.

What a `limit` keeps from a guest goes to the others by the usual rules, and stays unassigned if none can take it. The guest still believes that it has all of its `memory`, so its balloon and the host's swapping bring it to its target as usual. Its estimate, its credit, its default headroom and the summary's promised total still go by `memory`.

Guests with the same memory, minimum and shares are **twins**, whatever their limits. A guest never gets more credit than a twin whose estimate is at least as high, which keeps the idler one from getting ahead. The balancer only knows what it sampled, so that has two drawbacks:

- **The idler is the one with the lower estimate, and that can be the one that's really busier:** by the sampling error, for some ticks after their use changes, or while its balloon leaves it too little to show what it would use.
- **A guest that wakes may be slowed by its twins,** since its target can't pass that of one whose estimate is higher, unless that one is at its limit. Among 30 twins, one took 7 ticks to get its memory back, or 27 at a tax of 99%.

## Lending

With `--lend`, memory that a guest would leave empty inside its target is lent to the others.

In examples/lending.txt, three guests of 1G share a host of 1G. One keeps using 900M, and the others 16M each. That all fits, yet the busy guest takes 18,198,600 faults, while 368 MiB lies empty inside the others' targets. With `--lend` it takes 552,002:

    ./balloon examples/lending.txt --lend

```text
A host of 1024.0 MiB, with 3072.0 MiB promised to 3 guests
60 ticks, idle tax 75%, balloons on

Memory in MiB, averaged over the ticks
guest  memory  minimum   used  estimate  target  resident  balloon  host swap
busy   1024.0      0.0  888.2     892.2   918.2     890.6    105.8        0.0
idle1  1024.0      0.0   15.9      66.4    52.9      16.0    971.1        0.0
idle2  1024.0      0.0   15.9      66.4    52.9      16.0    971.1        0.0

Paging, in pages
guest     touches  traps  guest faults  guest writes  host faults  host writes  swapped twice
busy   60,000,000  5,746       552,002       552,002            0            0              0
idle1   1,200,000  1,956             0             0            0            0              0
idle2   1,200,000  1,953             0             0            0            0              0
(all)  62,400,000  9,655       552,002       552,002            0            0              0

Lending, in MiB averaged over the ticks
guest  headroom   need   lent  borrowed  recalls
busy       32.0  934.9    0.0     294.4        0
idle1      32.0   64.3  147.2       0.0        0
idle2      32.0   64.3  147.2       0.0        0

Pages read from or written to swap: 1,104,004
Pages needlessly swapped twice: 0, which wasted 0.00% of that traffic
Touches that trapped for sampling: 0.02%
```

Each tick's targets are then set like this:

1. A guest's **due** is the target that the usual rules give it, from this run's estimates and credits.
2. What it **holds** is its `resident` plus its `host swap` at the end of the tick before, which includes the pages that it freed in that tick.
3. Its **need** is what it holds plus its `headroom`, but at least its minimum and at most its limit, which is its memory if it has no lower one. In the run's first tick, or if it has run out by holding its last target or more, it needs its limit.
4. Its need is raised to that of any twin whose estimate is no higher than its own, whatever their headroom, but not past its own limit.
5. The host is divided as usual, by shares, credit and tax. But if the needs add up to more than the host has, no target is above its guest's need, and otherwise none is below it.

Once the targets are set, and before its balloon moves, a guest **hands back** all the memory that it has freed and not reused. The host drops that from memory and from swap as if the balloon had taken it: in the same order, and reading pages back if that cuts into the minimum. But the balloon doesn't grow, the guest can still use that memory, and neither `balloon` nor `speed` caps the amount. So memory that's freed in one tick is handed back in the next, and can be lent in the one after. A guest that fills and frees it in every tick keeps it. With `balloon=0`, `speed=0` or `--no-balloons` nothing is handed back, and freed pages go on counting.

A guest has `lent` the amount by which its target is below its due, or `borrowed` the amount by which it's above. Neither its due nor its target is above its limit, so it can't borrow past that, and what the limit keeps from it doesn't count as lent. A **recall** is a tick in which a guest has lent something, and which it ends holding its target or more. A guest with many recalls wants more headroom. The timeline has four more columns: `need`, `lent` and `borrowed` in pages, and `recalls`, which is 0 or 1.

Lending has two drawbacks:

- **A lender that wakes pages for one tick before it gets its memory back, which can cost more than the loan saved.** Its target is still a hard cap within the tick. In examples/waking.txt, `--lend` raises the pages read from or written to swap from 415,828 to 1,768,134. With `headroom=400M` for the guest that wakes, they're 359,898.
- **A guest can't lend what an idler twin needs,** since the idler mustn't get the larger target. So a twin that filled its memory and went idle without freeing it keeps its busier twins from lending that much, however little they hold.

## Speed and memory

A large host takes a few seconds to simulate:

| On four cores with AVX-512 | Time | Memory |
|-|-|-|
| The example | 0.09 s | 10 MB |
| A host of 128 GiB with 24 guests, and a billion touches | 2.3 s | 270 MB |
| A trace of 5 million lines | 0.1 s | 23 MB |

`python3 slow/loads.py FOLDER` writes the last two, and some others to time.

A tick's time goes by how many pages it touches, frees and swaps, and not by how far apart they lie. Touches that are spread over hundreds of GiB do take a few times as long, since they miss the processor's cache, and a trace takes about twice as long to read if it's scattered, as defined below.

### Sizing a run

A run needs at most 20 MB, plus each row of this table that applies, for each guest. An MB is a million bytes.

| For | It takes up to | For each |
|-|-|-|
| Any guest | 10 KB | guest |
| | 0.2 MB | GiB that it covers |
| | 1.4 MB | GiB that it can hold |
| | 16 bytes | page of `--samples`, up to the pages that it can hold |
| A guest that has a `free` line | 1.4 MB | GiB that it covers |
| A guest that the host may swap | 1.4 MB | GiB that it covers |
| | 1.4 MB | GiB that it can hold |
| | 8 bytes | tick of the run, unless it has no balloon at all |
| Its lines | 120 bytes | line, except a single touch whose guest's previous line is a single touch in the same tick |
| Its single touches | 4 bytes, or 8 if they're scattered | single touch |
| | 40 bytes | different page, if they're scattered |
| | 200 bytes | 256 KiB of the scenario's text that has any of them |

- A guest **covers** every page that its lines name, counted once. That's all of a `random` or `free` line's range, however few of those pages are ever touched, and not the gaps between ranges.
- It **can hold** its `memory` or what it covers, whichever is less.
- **The host may swap it** with `--no-balloons`, or if its `balloon` or its `speed` is less than its `memory` minus its `minimum`.
- A **single touch** is a `touch` line of one page in one tick. A guest's are **scattered** if the range from the lowest to the highest has more than two pages for each of them. Otherwise it covers all of that range.

So a wide workload costs far more than its touches suggest, and a trace is far smaller in order of ticks than with its ticks interleaved:

| Scenario | By the table | Measured |
|-|-|-|
| `guest a memory=16G balloon=0` with `0..10 a random 0..1T 100` | 20 + 1,024 × 1.6 + 16 × 2.8 = 1,703 MB | 1,068 MB |
| Four such guests | 6,753 MB | 4,293 MB |
| 3 million single touches of 100,000 pages, with line `i` in tick `i` modulo 1,000 | 20 + 3 × 124 + 1 = 393 MB | 256 MB |
| The same lines, in order of ticks | 20 + 3 × 4 + 1 = 33 MB | 12 MB |

The figures are for peak resident memory on four cores, where a large run typically takes two thirds of what they give. `python3 slow/memory.py ./balloon` checks them. They leave out a line of over 256 KiB, which takes about twice its size while it's read.

## What's proved

`stet prove` proves the following of the simulator that the command runs, for every scenario, with or without `--lend`. A guest's limit here is its memory, if it has no lower one.

Targets:

- No guest is pushed below its minimum. Its target is at least that, and its balloon leaves it at least that. While less than that is resident, none of its pages are in the host's swap.
- The targets never add up to more than the host has. They leave less than a page per guest unassigned, unless every guest's target is its limit.
- A guest's resident memory is never above its target, and its target is never above its limit, whatever the options. Its pages in the host's swap don't count toward either.
- Of two guests with the same memory, minimum and shares, the idler never gets the larger target, unless the other's target is its limit. The idler is the one whose estimate was lower at the end of the tick before, which may not be the one that really uses less.

With `--lend`:

- A guest's due is the target that the usual rules give it. Neither its due nor its need is above its limit.
- Its need is at least what it holds, resident or in the host's swap, plus its headroom, up to its limit.
- Its target is never below both its due and its need. So it only lends memory that it doesn't hold, though it can still lose what it holds beyond its due.
- It has at least its due in the first tick, and in the tick after it runs out or is recalled.
- Handing back leaves the host with none of a guest's freed memory, unless its `balloon` or `speed` is 0 or `--no-balloons` is given. In those cases, and without `--lend`, the host only drops what the balloon takes.
- Handing back never takes a page that's in use, writes to either swap or moves the balloon. A page that's in use stays where it is, or is read back from the host's swap.

Balloons and swapping:

- Ballooned pages are never written to swap, by the guest or by the host. The host has dropped a page, from memory and from swap, before the balloon takes it.
- Unless `--no-balloons` is given, a balloon only falls short of the guest's target if it's as large as its `balloon` setting allows, or has grown at its full `speed`.
- The host only swaps a guest in a tick in which its balloon falls short, or in the next one if that left pages in the host's swap.
- A new target never makes the host swap a guest that has less than that resident.

Sampling and counts:

- Sampling costs a guest at most `--samples` traps in each tick, however large or busy it is.
- The latest samples show a guest using the share of them that trapped, of its memory outside the balloon. Its estimate is never below that amount, and never rises to more than that.
- Each read and write of either layer's swap is counted once, and so is each page that's swapped twice.
- Every touch that reaches a guest finds its page in memory or brings it in, so none of its faults is missed.

The proofs don't cover reading the scenario and the options, turning the scenario's lines into touches and frees, or printing the results. Nor do they say that a busier guest or one with more shares gets more memory. Those are only tested.

They're about runs that don't panic: indexes, arithmetic and `require` lines that the compiler couldn't prove safe are checked at run time. They take the standard library's claims and parallel loops as given.

src/plain has a plain machine, which is easier to read, and which only the tests run. It has its own proofs of the minimum, and that ballooned pages are never swapped.

## What's only tested

`stet test --scripts` checks the following on examples and on generated inputs. None of it is proved, except where it says so.

- The simulator gives the plain machine's results, on generated guests and on whole runs. That's the only check of which page a layer chooses to swap, and which sampled frames trap.
- A guest's own touches only make the host swap once all of its target is resident.
- Starting a guest over changes no result. The simulator keeps fewer details of some large guests, and repeats such a guest's ticks if it turns out to need the rest. It's proved to do that in time, and with the same targets.
- A starved guest's credit gets it its memory back.
- Plain models agree with how shares and the tax divide the host, with the guest's page replacement, and with the touches and frees that a workload's lines make, and their order.
- Lending gives a borrower the memory that the others don't need. The exact needs and the targets that they lead to are compared with a plain model, and what's reported as lent, borrowed and recalled with examples.
- Freed memory is handed back in the plain machine's order, so the same pages are read back for it.
- A run takes about as long wherever its pages lie, which is checked by timing the built program. The figures for memory are only measured.
- What a limit keeps from a guest goes to the same others as in a plain model, and a limit at or above its memory changes nothing.
- A run has just the ticks that its lines span, and adding the same number to every tick changes only the timeline's `tick` column. Finding the lowest tick among the lines that were read, and counting their ticks from it, is proved.
- The estimates follow real use, and the `used` that they're compared with is counted correctly.
- The options and the scenario are read correctly, including each guest's minimum and limit. Renumbering the scenario's pages changes no result, and the reports print the right figures.
