// Whole runs with `--lend`. Handing back has its own tests, beside these.
import server/scenarios
import ../credit
import ./drawn { Few, SmallGuests, small_scenario }
import ../main { output, refused, run_tool, timeline_rows }
import ../simulation { Policy, finished, lending_policy, started, targets_of }
import ../targets { Tax }

with scenarios

test "lending gives a busy guest the memory that the others don't hold" {
  text = """
    host 1000
    guest busy memory=1000
    guest a memory=1000
    guest b memory=1000
    0..40 busy touch 0..900
    0..40 a touch 0..16
    0..40 b touch 0..16
    """

  expect targets_of(finished(text))[0] < 900

  // The busy guest only has to read back what didn't fit in its third of the host in the first
  // tick.
  expect finished(text, lending_policy).guests[0].machine.guest_faults == 900 - 333
}

test "lending takes no page that a guest holds, and a recall gets it its due" (
  guests: SmallGuests,
  spare: Few,
  tax: Tax,
) {
  text = """
    {small_scenario(guests, spare + 10)}
    guest waking memory=30
    {spare}..18 waking touch 0..9
    """

  policy = Policy { ..lending_policy, tax, samples: 5, has_balloons: each(false, true) }
  var run = started(text, policy)
  while not run.is_finished() {
    before = copy run
    run.run_tick()
    demands = credit.demands(before.guests.map(guest => guest.machine.usage()))
    for index, due in targets.divide(before.host, demands, tax) {
      backing = before.guests[index].machine.backing
      held = backing.resident + backing.swapped()
      expect targets_of(run)[index] >= min(due, held)
      if before.ticks_done == 0 or held >= targets_of(before)[index] {
        expect targets_of(run)[index] >= due
      }
    }
  }
}

test "a lender that wakes is recalled, and has its due in the next tick" {
  text = """
    host 100
    guest a memory=100
    guest b memory=90 headroom=5
    500..506 a touch 0..80
    500..506 b touch 0..10
    502..506 b touch 10..40
    """

  rows = """
    500,a,80,87,50,50,50,0,80,50,0,30,0,0,0,100,0,0,0
    500,b,10,70,50,10,40,0,10,10,0,0,0,0,0,90,0,0,0
    501,a,80,85,85,80,15,0,80,80,30,0,0,0,0,100,0,35,0
    501,b,10,55,15,10,75,0,10,10,0,0,0,0,0,15,35,0,0
    502,a,80,83,84,80,16,0,80,80,0,0,0,0,0,84,0,34,0
    502,b,40,45,16,16,74,0,40,16,0,24,0,0,0,15,34,0,1
    503,a,80,75,51,51,49,0,80,51,78,107,0,0,0,84,0,0,0
    503,b,40,43,49,40,41,0,40,40,24,0,0,0,0,90,0,0,0
    504,a,80,70,55,55,45,0,80,55,80,76,0,0,0,100,0,2,0
    504,b,40,42,45,40,45,0,40,40,0,0,0,0,0,45,2,0,0
    505,a,80,66,55,55,45,0,80,55,80,80,0,0,0,100,0,1,0
    505,b,40,41,45,40,45,0,40,40,0,0,0,0,0,45,1,0,0

    """

  expect timeline_rows(text, "--lend") == rows
}

test "needs that fit in the host are the least that guests get, and freed pages count" {
  text = """
    host 100
    guest a memory=60
    guest b memory=70 minimum=20
    guest c memory=65 shares=500
    0..5 a touch 0..45
    0..5 b touch 0..5
    0..5 c touch 0..8
    2 c free 0..8
    """

  rows = """
    0,a,45,55,40,40,20,0,45,40,0,5,0,0,0,60,0,0,0
    0,b,5,53,40,5,30,0,5,5,0,0,0,0,0,70,0,0,0
    0,c,8,50,20,8,45,0,8,8,0,0,0,0,0,65,0,0,0
    1,a,45,52,60,45,0,0,45,45,5,0,0,0,0,60,0,20,0
    1,b,5,41,27,5,43,0,5,5,0,0,0,0,0,20,13,0,0
    1,c,8,39,13,8,52,0,8,8,0,0,0,0,0,11,7,0,0
    2,a,45,50,47,45,13,0,45,45,0,0,0,0,0,47,0,7,0
    2,b,5,32,35,5,35,0,5,5,0,0,0,0,0,20,5,0,0
    2,c,8,31,17,8,48,0,8,8,0,0,0,0,0,11,3,0,0
    3,a,45,48,47,45,13,0,45,45,0,0,0,0,0,47,0,4,0
    3,b,5,25,33,5,37,0,5,5,0,0,0,0,0,20,1,0,0
    3,c,8,25,19,8,46,0,8,8,0,0,0,0,0,11,2,0,0
    4,a,45,47,47,45,13,0,45,45,0,0,0,0,0,47,0,0,0
    4,b,5,20,30,5,40,0,5,5,0,0,0,0,0,20,0,0,0
    4,c,8,20,23,8,42,0,8,8,0,0,0,0,0,11,0,0,0

    """

  expect timeline_rows(text, "--lend") == rows
}

test "a guest can't lend what an idler twin needs" {
  text = """
    host 150
    guest busy memory=100
    guest loaded memory=100
    guest small memory=100
    0..5 busy touch 0..95
    0 loaded touch 0..30
    0..5 small touch 0..8
    """

  rows = """
    0,busy,95,87,50,50,50,0,95,50,0,45,0,0,0,100,0,0,0
    0,loaded,30,82,50,30,50,0,30,30,0,0,0,0,0,100,0,0,0
    0,small,8,77,50,8,50,0,8,8,0,0,0,0,0,100,0,0,0
    1,busy,95,95,100,95,0,0,95,95,45,0,0,0,0,100,0,50,0
    1,loaded,0,61,34,30,66,0,0,0,0,0,0,0,0,34,16,0,0
    1,small,8,59,16,8,84,0,8,8,0,0,0,0,0,12,34,0,0
    2,busy,95,95,99,95,1,0,95,95,0,0,0,0,0,99,0,49,0
    2,loaded,0,45,34,30,66,0,0,0,0,0,0,0,0,34,16,0,0
    2,small,8,46,17,8,83,0,8,8,0,0,0,0,0,12,33,0,0
    3,busy,95,91,82,82,18,0,95,82,62,75,0,0,0,99,0,27,0
    3,loaded,0,33,34,30,66,0,0,0,0,0,0,0,0,34,13,0,0
    3,small,8,36,34,8,66,0,8,8,0,0,0,0,0,34,14,0,0
    4,busy,95,88,82,82,18,0,95,82,95,95,0,0,0,100,0,16,0
    4,loaded,0,24,34,30,66,0,0,0,0,0,0,0,0,34,7,0,0
    4,small,8,29,34,8,66,0,8,8,0,0,0,0,0,34,9,0,0

    """

  expect timeline_rows(text, "--lend") == rows
}

test "what the host has swapped counts as held" {
  text = """
    host 100
    guest slow memory=100 speed=10
    guest old memory=80 balloon=0 headroom=4
    0..7 slow random 0..90 300
    0..7 old touch 0..6
    4..7 old touch 6..45
    """

  rows = """
    0,slow,86,96,50,50,10,36,300,86,0,0,54,90,0,100,0,0,0
    0,old,6,61,50,6,0,0,6,6,0,0,0,0,0,80,0,0,0
    1,slow,89,94,90,89,10,1,300,89,0,0,35,0,0,100,0,40,0
    1,old,6,47,10,6,0,0,6,6,0,0,0,0,0,10,40,0,0
    2,slow,88,92,90,90,10,0,300,88,0,0,1,0,0,100,0,38,0
    2,old,6,36,10,6,0,0,6,6,0,0,0,0,0,10,38,0,0
    3,slow,88,91,90,90,10,0,300,88,0,0,0,0,0,100,0,31,0
    3,old,6,28,10,6,0,0,6,6,0,0,0,0,0,10,31,0,0
    4,slow,90,90,90,90,10,0,300,90,0,0,0,0,0,100,0,27,0
    4,old,45,45,10,10,0,35,45,45,0,0,0,35,0,10,26,0,1
    5,slow,90,87,53,53,20,27,300,80,41,51,110,137,27,100,0,0,0
    5,old,45,45,47,45,0,0,45,45,0,0,35,0,0,80,0,0,0
    6,slow,88,82,53,53,30,17,300,70,78,88,90,80,46,100,0,0,0
    6,old,45,45,47,45,0,0,45,45,0,0,0,0,0,49,0,0,0

    """

  expect timeline_rows(text, "--lend") == rows
}

test "a headroom has no effect without lending" {
  text = """
    host 100
    guest a memory=100
    guest b memory=90 headroom=5
    0..3 a touch 0..80
    0..3 b touch 0..10
    """

  rows = """
    0,a,80,87,50,50,50,0,80,50,0,30,0,0,0
    0,b,10,70,50,10,40,0,10,10,0,0,0,0,0
    1,a,80,77,50,50,50,0,80,50,80,80,0,0,0
    1,b,10,55,50,10,40,0,10,10,0,0,0,0,0
    2,a,80,70,50,50,50,0,80,50,80,80,0,0,0
    2,b,10,43,50,10,40,0,10,10,0,0,0,0,0

    """

  expect timeline_rows(text) == rows
}

test "a headroom of 0 is refused, with or without lending" {
  args = each("--lend", "")
  expect run_tool(args, "host 8\nguest a memory=8 headroom=0\n0 a touch 0\n")
    == refused("line 2: a guest needs a `headroom` of at least a page")
}

test "a summary has a table of what was lent" {
  text = """
    host 16M
    guest busy memory=16M
    guest idle1 memory=16M
    guest idle2 memory=16M
    0..20 busy random 0..14M 16000
    0..20 idle1 random 0..256K 300
    0..20 idle2 random 0..256K 300
    """

  summary = """
    A host of 16.0 MiB, with 48.0 MiB promised to 3 guests
    20 ticks, idle tax 75%, balloons on

    Memory in MiB, averaged over the ticks
    guest  memory  minimum  used  estimate  target  resident  balloon  host swap
    busy     16.0      0.0  13.8      13.9    14.0      13.6      2.0        0.0
    idle1    16.0      0.0   0.2       2.6     1.0       0.2     15.0        0.0
    idle2    16.0      0.0   0.2       2.6     1.0       0.3     15.0        0.0

    Paging, in pages
    guest  touches  traps  guest faults  guest writes  host faults  host writes  swapped twice
    busy   320,000  1,918         8,835         8,835            0            0              0
    idle1    6,000    635             0             0            0            0              0
    idle2    6,000    633             0             0            0            0              0
    (all)  332,000  3,186         8,835         8,835            0            0              0

    Lending, in MiB averaged over the ticks
    guest  headroom  need  lent  borrowed  recalls
    busy        0.5  14.6   0.0       5.6        0
    idle1       0.5   1.5   2.8       0.0        0
    idle2       0.5   1.5   2.8       0.0        0

    Pages read from or written to swap: 17,670
    Pages needlessly swapped twice: 0, which wasted 0.00% of that traffic
    Touches that trapped for sampling: 0.96%

    """

  expect output(text, "--lend") == summary
}

test "lending works with the other options, and with a headroom above the memory" {
  text = """
    host 6M
    guest a memory=4M
    guest keeps memory=3M headroom=8M
    guest lends memory=5M headroom=64K
    0..8 a touch 0..4M
    0..8 keeps touch 0..128K
    0..8 lends touch 0..128K
    5..8 lends touch 0..1M
    """

  summary = """
    A host of 6.0 MiB, with 12.0 MiB promised to 3 guests
    8 ticks, idle tax 0%, balloons off

    Memory in MiB, averaged over the ticks
    guest  memory  minimum  used  estimate  target  resident  balloon  host swap
    a         4.0      0.0   4.0       4.0     2.6       2.6      0.0        1.4
    keeps     3.0      0.0   0.1       1.1     2.6       0.1      0.0        0.0
    lends     5.0      0.0   0.5       1.9     0.8       0.4      0.0        0.1

    Paging, in pages
    guest  touches  traps  guest faults  guest writes  host faults  host writes  swapped twice
    a        8,192    800             0             0        4,120        4,512              0
    keeps      256     35             0             0            0            0              0
    lends    1,024     72             0             0          208          208              0
    (all)    9,472    907             0             0        4,328        4,720              0

    Lending, in MiB averaged over the ticks
    guest  headroom  need  lent  borrowed  recalls
    a           0.1   4.0   0.0       0.6        0
    keeps       8.0   3.0   0.0       0.6        0
    lends       0.1   1.5   1.3       0.0        1

    Pages read from or written to swap: 9,048
    Pages needlessly swapped twice: 0, which wasted 0.00% of that traffic
    Touches that trapped for sampling: 9.58%

    """

  expect output(text, "--lend --tax 0 --no-balloons") == summary
}

test "a recall in the run's last tick is counted" {
  start = "host 100\nguest a memory=100\nguest b memory=90 headroom=5\n0..2 a touch 0..80\n"
  summary = run_tool("--lend", "{start}0 b touch 0..10\n1 b touch 10..40").stdout
  expect summary.contains("\nb           0.0   0.2   0.1       0.0        1\n")
}

// `a` always needs the whole host. `b` fills its one page of headroom in every other tick.
test "the summary counts all of a guest's recalls, with commas" {
  var text = "host 5000\nguest a memory=5000 headroom=5000\nguest b memory=4000 headroom=1"
  for tick in 0..2002 { text += "\n{tick} b touch {tick}" }
  lines = run_tool("--lend --tax 0 --samples 1", text).stdout.lines()
  expect lines[lines.size - 5].starts_with("b ") and lines[lines.size - 5].ends_with(" 1,001")
}
