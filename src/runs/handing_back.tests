// Whole runs in which a guest frees memory, and hands it back for the host to lend.
import server/scenarios
import ./drawn { Few }
import ../main { output, timeline_rows }
import ../simulation { Policy, lending_policy, started }

with scenarios

test "a guest that fills its memory once and frees it hands it back, and then lends it" {
  text = """
    host 100
    guest busy memory=100
    guest job memory=80
    0..5 busy touch 0..85
    0..5 job touch 0..4
    0 job touch 4..40
    0 job free 4..40
    """

  rows = """
    0,busy,85,87,50,50,50,0,85,50,0,35,0,0,0,100,0,0,0
    0,job,40,70,50,40,30,0,40,40,0,0,0,0,0,80,0,0,0
    1,busy,85,79,57,57,43,0,85,57,85,78,0,0,0,100,0,7,0
    1,job,4,53,43,4,37,0,4,4,0,0,0,0,0,43,7,0,0
    2,busy,85,85,93,85,7,0,85,85,28,0,0,0,0,100,0,43,0
    2,job,4,40,7,4,73,0,4,4,0,0,0,0,0,7,43,0,0
    3,busy,85,85,89,85,11,0,85,85,0,0,0,0,0,89,0,33,0
    3,job,4,31,11,4,69,0,4,4,0,0,0,0,0,7,33,0,0
    4,busy,85,85,89,85,11,0,85,85,0,0,0,0,0,89,0,27,0
    4,job,4,24,11,4,69,0,4,4,0,0,0,0,0,7,27,0,0

    """

  expect timeline_rows(text, "--lend") == rows
}

test "a summary shows what a guest lent of the memory that it freed" {
  text = """
    host 16M
    guest busy memory=16M
    guest job memory=12M
    0..20 busy random 0..14M 16000
    0..20 job random 0..256K 300
    0 job touch 256K..11M
    0 job free 256K..11M
    """

  summary = """
    A host of 16.0 MiB, with 28.0 MiB promised to 2 guests
    20 ticks, idle tax 75%, balloons on

    Memory in MiB, averaged over the ticks
    guest  memory  minimum  used  estimate  target  resident  balloon  host swap
    busy     16.0      0.0  13.8      13.9    13.9      13.4      2.1        0.0
    job      12.0      0.0   0.8       2.4     2.1       0.6      9.9        0.0

    Paging, in pages
    guest  touches  traps  guest faults  guest writes  host faults  host writes  swapped twice
    busy   320,000  1,913        12,269        12,269            0            0              0
    job      8,752    423            63           767            0            0              0
    (all)  328,752  2,336        12,332        13,036            0            0              0

    Lending, in MiB averaged over the ticks
    guest  headroom  need  lent  borrowed  recalls
    busy        0.5  14.7   0.0       2.7        0
    job         0.4   1.8   2.7       0.0        0

    Pages read from or written to swap: 25,368
    Pages needlessly swapped twice: 0, which wasted 0.00% of that traffic
    Touches that trapped for sampling: 0.71%

    """

  expect output(text, "--lend") == summary
}

test "a small or a slow balloon hands back everything, and one that can't grow nothing" {
  text = """
    host 200
    guest slow memory=40 speed=1
    guest small memory=41 balloon=1
    guest none memory=42 balloon=0
    guest stuck memory=43 speed=0
    0 slow touch 0..20
    0 slow free 5..20
    0 small touch 0..20
    0 small free 5..20
    0 none touch 0..20
    0 none free 5..20
    0 stuck touch 0..20
    0 stuck free 5..20
    2 slow touch 0
    """

  rows = """
    0,slow,20,35,40,20,0,0,20,20,0,0,0,0,0,40,0,0,0
    0,small,20,35,41,20,0,0,20,20,0,0,0,0,0,41,0,0,0
    0,none,20,36,42,20,0,0,20,20,0,0,0,0,0,42,0,0,0
    0,stuck,20,37,43,20,0,0,20,20,0,0,0,0,0,43,0,0,0
    1,slow,0,26,40,5,0,0,0,0,0,0,0,0,0,22,0,0,0
    1,small,0,26,41,5,0,0,0,0,0,0,0,0,0,22,0,0,0
    1,none,0,27,42,20,0,0,0,0,0,0,0,0,0,22,0,0,0
    1,stuck,0,27,43,20,0,0,0,0,0,0,0,0,0,22,0,0,0
    2,slow,1,19,40,5,0,0,1,1,0,0,0,0,0,7,0,0,0
    2,small,0,19,41,5,0,0,0,0,0,0,0,0,0,7,0,0,0
    2,none,0,20,42,20,0,0,0,0,0,0,0,0,0,22,0,0,0
    2,stuck,0,20,43,20,0,0,0,0,0,0,0,0,0,22,0,0,0

    """

  expect timeline_rows(text, "--lend") == rows
}

test "a guest that fills and frees its memory in every tick still needs it" {
  text = """
    host 100
    guest a memory=64
    0..4 a touch 0..4
    0..2 a touch 10..30
    0..2 a free 10..30
    1 a touch 40..46
    """

  rows = """
    0,a,24,54,64,24,0,0,24,24,0,0,0,0,0,64,0,0,0
    1,a,30,46,64,24,0,0,30,24,0,0,0,0,0,26,0,0,0
    2,a,4,35,64,10,0,0,4,4,0,0,0,0,0,26,0,0,0
    3,a,4,27,64,10,0,0,4,4,0,0,0,0,0,12,0,0,0

    """

  expect timeline_rows(text, "--lend") == rows
}

test "the host reads pages back if handing back cuts into the minimum" {
  text = """
    host 10
    guest a memory=24 minimum=8 speed=1
    0 a touch 0..20
    0 a free 8..20
    1..3 a touch 0..2
    """

  rows = """
    0,a,20,23,10,10,1,10,20,20,0,0,0,10,0,24,0,0,0
    1,a,2,17,10,8,2,0,2,2,0,0,5,0,0,24,0,0,0
    2,a,2,13,10,8,3,0,2,2,0,0,0,0,0,9,0,0,0

    """

  expect timeline_rows(text, "--lend") == rows
}

test "a limited guest hands back from the host's swap too, and then lends" {
  text = """
    host 70
    guest busy memory=64
    guest job memory=48 minimum=6 limit=20 speed=2
    900..905 busy touch 0..58
    900..905 job touch 0..3
    900 job touch 3..36
    901 job free 3..36
    """

  rows = """
    900,busy,58,60,50,50,14,0,58,50,0,8,0,0,0,64,0,0,0
    900,job,36,45,20,20,2,16,36,36,0,0,0,16,0,20,0,0,0
    901,busy,58,57,50,50,14,0,58,50,58,58,0,0,0,64,0,0,0
    901,job,3,34,20,20,4,16,3,3,0,0,3,3,0,20,0,0,0
    902,busy,58,55,50,50,14,0,58,50,58,58,0,0,0,64,0,0,0
    902,job,3,26,20,3,6,0,3,3,0,0,1,0,0,20,0,0,0
    903,busy,58,58,64,58,0,0,58,58,8,0,0,0,0,64,0,14,0
    903,job,3,20,6,3,8,0,3,3,0,0,0,0,0,6,14,0,0
    904,busy,58,58,60,58,4,0,58,58,0,0,0,0,0,60,0,10,0
    904,job,3,15,10,3,10,0,3,3,0,0,0,0,0,6,10,0,0

    """

  expect timeline_rows(text, "--lend") == rows
}

test "nothing is handed back without balloons" {
  text = """
    host 100
    guest busy memory=100
    guest job memory=80
    0..3 busy touch 0..85
    0..3 job touch 0..4
    0 job touch 4..40
    0 job free 4..40
    """

  rows = """
    0,busy,85,96,50,50,0,35,85,85,0,0,0,35,0,100,0,0,0
    0,job,40,70,50,40,0,0,40,40,0,0,0,0,0,80,0,0,0
    1,busy,85,93,57,57,0,28,85,85,0,0,47,40,0,100,0,7,0
    1,job,4,53,43,40,0,0,4,4,0,0,0,0,0,43,7,0,0
    2,busy,85,91,57,57,0,28,85,85,0,0,53,53,0,100,0,7,0
    2,job,4,40,43,40,0,0,4,4,0,0,0,0,0,43,7,0,0

    """

  expect timeline_rows(text, "--lend --no-balloons") == rows
}

data Job { tick: Few, more_ticks: Few, page: Few, more_pages: Few, is_free: Bool }

// A page is in use from its touch until it's freed. Guest b is only there to squeeze the other.
test "with lending, a guest holds no more than it had in use in the latest tick" (
  jobs: List<Job>,
  balloon: Few,
  speed: Few,
  minimum: Few,
) {
  host = each(14, 30, 60)
  var text = """
    host {host}
    guest a memory=30 minimum={1 + minimum} balloon={1 + balloon} speed={1 + speed}
    guest b memory=30
    0..27 b touch 0..30
    """

  for job in jobs {
    ticks = "{job.tick}..{job.tick + job.more_ticks + 1}"
    pages = "{job.page}..{job.page + job.more_pages + 1}"
    text += "\n{ticks} a {if job.is_free { "free" } else { "touch" }} {pages}"
  }

  var run = started(text, Policy { ..lending_policy, samples: 5 })
  var in_use = Set<Int>()
  for tick in 0..27 {
    var most = in_use.size
    for job in jobs.filter(job => job.tick <= tick <= job.tick + job.more_ticks) {
      for page in job.page..=job.page + job.more_pages {
        if job.is_free { _ = in_use.swap_remove(page) } else { in_use.add(page) }
      }

      most = max(most, in_use.size)
    }

    run.run_tick()
    guest = run.guests[0]
    expect guest.held() <= most

    // If the host has room for everything, no page that's in use is taken.
    if host == 60 {
      expect guest.machine.backing.resident == most and guest.machine.kernel.swap_outs == 0
    }
  }
}
