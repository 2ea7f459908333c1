// Whole runs in which a guest has a `limit`.
import random
import server/scenarios
import ./drawn { Few, Lines, SmallGuests, shifted_scenario, small_scenario }
import ../main { output, refused, run_tool, timeline_rows }
import ../simulation { Policy, finished, idle_and_busy, started, targets_of, usual }
import ../targets { Tax }

with scenarios

test "a guest is held to its limit from the first tick, though the host has room" {
  text = """
    host 100
    guest a memory=16 limit=10
    0..3 a touch 0..12
    """

  rows = """
    0,a,12,14,10,10,6,0,12,10,0,2,0,0,0
    1,a,12,13,10,10,6,0,12,10,12,12,0,0,0
    2,a,12,12,10,10,6,0,12,10,12,12,0,0,0

    """

  expect timeline_rows(text) == rows
}

test "what a limit keeps from a guest goes to the others" {
  text = """
    host 60
    guest batch memory=80 limit=12
    guest web memory=60
    guest db memory=70 shares=2000
    0..2 batch touch 0..40
    0..2 web touch 0..16
    0..2 db touch 0..32
    """

  rows = """
    0,batch,40,63,12,12,68,0,40,12,0,28,0,0,0
    0,web,16,49,16,16,44,0,16,16,0,0,0,0,0
    0,db,32,60,32,32,38,0,32,32,0,0,0,0,0
    1,batch,40,50,12,12,68,0,40,12,40,40,0,0,0
    1,web,16,40,16,16,44,0,16,16,0,0,0,0,0
    1,db,32,53,32,32,38,0,32,32,0,0,0,0,0

    """

  expect timeline_rows(text, "--tax 0") == rows
}

test "the tax moves memory between the twins of a guest that's at its limit" {
  text = """
    host 90
    guest capped memory=60 limit=20
    guest busy memory=60
    guest idle memory=60
    0..6 capped touch 0..50
    0..6 busy touch 0..50
    0..6 idle touch 0..2
    """

  rows = """
    0,capped,50,50,20,20,40,0,50,20,0,30,0,0,0
    0,busy,50,53,35,35,25,0,50,35,0,15,0,0,0
    0,idle,2,45,35,2,25,0,2,2,0,0,0,0,0
    1,capped,50,42,20,20,40,0,50,20,50,50,0,0,0
    1,busy,50,48,35,35,25,0,50,35,50,50,0,0,0
    1,idle,2,34,35,2,25,0,2,2,0,0,0,0,0
    2,capped,50,36,20,20,40,0,50,20,50,50,0,0,0
    2,busy,50,45,36,36,24,0,50,36,50,49,0,0,0
    2,idle,2,26,34,2,26,0,2,2,0,0,0,0,0
    3,capped,50,32,20,20,40,0,50,20,50,50,0,0,0
    3,busy,50,44,44,44,16,0,50,44,43,35,0,0,0
    3,idle,2,20,26,2,34,0,2,2,0,0,0,0,0
    4,capped,50,29,20,20,40,0,50,20,50,50,0,0,0
    4,busy,50,50,50,50,10,0,50,50,6,0,0,0,0
    4,idle,2,15,20,2,40,0,2,2,0,0,0,0,0
    5,capped,50,26,20,20,40,0,50,20,50,50,0,0,0
    5,busy,50,50,55,50,5,0,50,50,0,0,0,0,0
    5,idle,2,11,15,2,45,0,2,2,0,0,0,0,0

    """

  expect timeline_rows(text, "--tax 99") == rows
}

test "the host swaps a guest down to its limit until its slow balloon gets there" {
  text = """
    host 100
    guest a memory=16 limit=40K speed=2
    0 a touch 0..16
    1..4 a touch 0..2
    """

  rows = """
    0,a,16,15,10,10,2,4,16,14,0,2,1,5,1
    1,a,2,11,10,8,4,4,2,2,2,4,1,1,1
    2,a,2,8,10,7,6,3,2,2,0,2,1,0,1
    3,a,2,6,10,7,6,3,2,2,0,0,0,0,0

    """

  expect timeline_rows(text) == rows
}

test "limits that aren't reached leave the host divided as usual" {
  text = """
    host 30
    guest a memory=20 limit=1G
    guest b memory=24 limit=20
    0..2 a touch 0..15
    0..2 b touch 0..15
    """

  rows = """
    0,a,15,18,15,15,5,0,15,15,0,0,0,0,0
    0,b,15,21,15,15,9,0,15,15,0,0,0,0,0
    1,a,15,17,15,15,5,0,15,15,0,0,0,0,0
    1,b,15,19,15,15,9,0,15,15,0,0,0,0,0

    """

  expect timeline_rows(text) == rows
}

test "a summary goes by a limited guest's memory, and its limit holds without balloons" {
  text = """
    host 8M
    guest batch memory=4M minimum=512K limit=1M
    guest web memory=6M
    0..4 batch touch 0..2M
    0..4 web touch 0..5M
    """

  summary = """
    A host of 8.0 MiB, with 10.0 MiB promised to 2 guests
    4 ticks, idle tax 75%, balloons off

    Memory in MiB, averaged over the ticks
    guest  memory  minimum  used  estimate  target  resident  balloon  host swap
    batch     4.0      0.5   2.0       3.0     1.0       1.0      0.0        1.0
    web       6.0      0.0   5.0       5.5     6.0       5.0      0.0        0.0

    Paging, in pages
    guest  touches  traps  guest faults  guest writes  host faults  host writes  swapped twice
    batch    2,048    200             0             0        1,205        1,461              0
    web      5,120    334             0             0            0            0              0
    (all)    7,168    534             0             0        1,205        1,461              0

    Pages read from or written to swap: 2,666
    Pages needlessly swapped twice: 0, which wasted 0.00% of that traffic
    Touches that trapped for sampling: 7.45%

    """

  expect output(text, "--no-balloons") == summary
}

test "a guest can't borrow past its limit" {
  text = """
    host 60
    guest busy memory=80 limit=40
    guest idle memory=64
    0..3 busy touch 0..50
    0..3 idle touch 0..4
    """

  rows = """
    0,busy,50,67,30,30,50,0,50,30,0,20,0,0,0,40,0,0,0
    0,idle,4,49,30,4,34,0,4,4,0,0,0,0,0,64,0,0,0
    1,busy,50,60,40,40,40,0,50,40,30,20,0,0,0,40,0,10,0
    1,idle,4,37,20,4,44,0,4,4,0,0,0,0,0,6,10,0,0
    2,busy,50,55,40,40,40,0,50,40,40,40,0,0,0,40,0,10,0
    2,idle,4,28,20,4,44,0,4,4,0,0,0,0,0,6,10,0,0

    """

  expect timeline_rows(text, "--lend") == rows
}

test "a limited guest lends only from its due, and its headroom goes by its memory" {
  text = """
    host 16M
    guest busy memory=16M
    guest small memory=32M limit=4M
    0..4 busy touch 0..13M
    0..4 small touch 0..1M
    """

  summary = """
    A host of 16.0 MiB, with 48.0 MiB promised to 2 guests
    4 ticks, idle tax 75%, balloons on

    Memory in MiB, averaged over the ticks
    guest  memory  minimum  used  estimate  target  resident  balloon  host swap
    busy     16.0      0.0  13.0      14.4    13.3      12.8      2.8        0.0
    small    32.0      0.0   1.0      16.9     2.8       1.0     29.3        0.0

    Paging, in pages
    guest  touches  traps  guest faults  guest writes  host faults  host writes  swapped twice
    busy    13,312    385           256           256            0            0              0
    small    1,024    155             0             0            0            0              0
    (all)   14,336    540           256           256            0            0              0

    Lending, in MiB averaged over the ticks
    guest  headroom  need  lent  borrowed  recalls
    busy        0.5  14.8   0.0       1.3        0
    small       1.0   2.5   1.3       0.0        0

    Pages read from or written to swap: 512
    Pages needlessly swapped twice: 0, which wasted 0.00% of that traffic
    Touches that trapped for sampling: 3.77%

    """

  expect output(text, "--lend") == summary
}

test "a limit that isn't whole pages, or is below the minimum, is refused" {
  (settings, reason) = each(
    ("limit=42K", "`42K` isn't a whole number of 4K pages"),
    ("minimum=8 limit=7", "a guest's `limit` can't be below its minimum"),
  )

  expect run_tool("", "host 100\nguest a memory=16 {settings}\n0 a touch 0\n")
    == refused("line 2: {reason}")
}

test "a limit at or above the memory changes nothing" (lines: Lines) {
  args = each("", "--timeline --lend")
  text = shifted_scenario(lines, 0)
  limited =
    text.replace("a memory=10", "a memory=10 limit=10").replace("speed=1", "speed=1 limit=1T")
  expect output(limited, args) == output(text, args)
}

test "a guest never holds more than its limit, whatever the options" (
  guests: SmallGuests,
  spare: Few,
  tax: Tax,
  seed: u64,
) {
  var rng = random.new(seed)
  limits = guests.map(guest => 1 + guest.minimum + rng.between(0, guest.extra))
  text = small_scenario(guests, 4 * spare, limits)
  policy = Policy {
    tax,
    samples: 5,
    seed,
    has_balloons: each(false, true),
    lends: each(false, true),
  }

  var run = started(text, policy)
  while not run.is_finished() {
    run.run_tick()
    for index, guest in run.guests {
      expect guest.machine.backing.resident <= guest.machine.target() <= limits[index]
      expect guest.machine.target() >= 1 + guests[index].minimum
    }

    for index, grant in run.grants { expect max(grant.due, grant.need) <= limits[index] }
  }
}

test "a busy guest's limit doesn't hold back its idler twin" {
  text = idle_and_busy.replace("busy memory=1000", "busy memory=1000 limit=300")
  expect targets_of(finished(text, Policy { ..usual, lends: each(false, true) })) == [1000, 300]
}

// If these weren't twins, the idler's credit would take it past the busier guest when it wakes.
test "a limit that isn't reached doesn't let an idler twin get ahead" {
  (idler, busier) = each(("limit=999", ""), ("", "limit=999"))
  text = """
    host 1300
    guest idler memory=1000 {idler}
    guest busier memory=1000 {busier}
    0..32 busier touch 0..600
    30..32 idler touch 0..450
    """

  expect targets_of(finished(text, Policy { ..usual, samples: 1000 })) == [650, 650]
}
