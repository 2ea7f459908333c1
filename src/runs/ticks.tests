// Which ticks a run has, and how they're numbered.
import server/scenarios
import ./drawn { Lines, Name, shifted_scenario }
import ../main { output, run_tool, timeline_rows }

with scenarios

test "a summary counts and averages only the ticks from the first that's named" {
  text = """
    host 1G
    guest a memory=1G
    guest b memory=1G
    3600..3660 a touch 0..600M
    3600..3660 b touch 0..100M
    """

  summary = """
    A host of 1024.0 MiB, with 2048.0 MiB promised to 2 guests
    60 ticks, idle tax 75%, balloons on

    Memory in MiB, averaged over the ticks
    guest  memory  minimum   used  estimate  target  resident  balloon  host swap
    a      1024.0      0.0  600.0     616.6   685.1     594.1    338.9        0.0
    b      1024.0      0.0  100.0     146.4   338.9     100.0    685.1        0.0

    Paging, in pages
    guest     touches  traps  guest faults  guest writes  host faults  host writes  swapped twice
    a       9,216,000  5,226       535,227       535,227            0            0              0
    b       1,536,000  1,797             0             0            0            0              0
    (all)  10,752,000  7,023       535,227       535,227            0            0              0

    Pages read from or written to swap: 1,070,454
    Pages needlessly swapped twice: 0, which wasted 0.00% of that traffic
    Touches that trapped for sampling: 0.07%

    """

  expect output(text) == summary
}

test "a run of one late tick is summarized as one tick" {
  text = """
    host 4M
    guest a memory=4M
    1700000000000 a touch 0..2M
    """

  summary = """
    A host of 4.0 MiB, with 4.0 MiB promised to 1 guest
    1 tick, idle tax 75%, balloons on

    Memory in MiB, averaged over the ticks
    guest  memory  minimum  used  estimate  target  resident  balloon  host swap
    a         4.0      0.0   2.0       3.5     4.0       2.0      0.0        0.0

    Paging, in pages
    guest  touches  traps  guest faults  guest writes  host faults  host writes  swapped twice
    a          512     50             0             0            0            0              0
    (all)      512     50             0             0            0            0              0

    Pages read from or written to swap: 0
    Pages needlessly swapped twice: 0, which wasted 0.00% of that traffic
    Touches that trapped for sampling: 9.77%

    """

  expect output(text) == summary
}

test "the timeline has a trace's own ticks, and the empty ones between them" {
  text = """
    host 12
    guest a memory=8
    guest b memory=8
    1700000000 a touch 4711
    1700000000 a touch 4712
    1700000001 b touch 9
    1700000001 a touch 4711
    1700000004 a touch 4713
    """

  rows = """
    1700000000,a,2,6,6,2,2,0,2,2,0,0,0,0,0
    1700000000,b,0,6,6,0,2,0,0,0,0,0,0,0,0
    1700000001,a,1,4,6,2,2,0,1,1,0,0,0,0,0
    1700000001,b,1,4,6,1,2,0,1,1,0,0,0,0,0
    1700000002,a,0,3,6,2,2,0,0,0,0,0,0,0,0
    1700000002,b,0,3,6,1,2,0,0,0,0,0,0,0,0
    1700000003,a,0,2,6,2,2,0,0,0,0,0,0,0,0
    1700000003,b,0,2,6,1,2,0,0,0,0,0,0,0,0
    1700000004,a,1,1,6,3,2,0,1,1,0,0,0,0,0
    1700000004,b,0,1,6,1,2,0,0,0,0,0,0,0,0

    """

  expect timeline_rows(text) == rows
}

test "every guest begins at the lowest tick, wherever its line is" {
  text = """
    host 60
    guest late memory=40 speed=4
    guest early memory=40 balloon=0
    guest unused memory=20
    104..108 late touch 0..38
    103..107 early random 0..50 90
    101 early touch 0..40
    """

  rows = """
    101,late,0,30,20,0,4,0,0,0,0,0,0,0,0
    101,early,40,40,20,20,0,20,40,40,0,0,0,20,0
    101,unused,0,15,20,0,0,0,0,0,0,0,0,0,0
    102,late,0,22,22,0,8,0,0,0,0,0,0,0,0
    102,early,0,30,22,20,0,20,0,0,0,0,0,0,0
    102,unused,0,11,16,0,4,0,0,0,0,0,0,0,0
    103,late,0,16,22,0,12,0,0,0,0,0,0,0,0
    103,early,43,40,24,24,0,16,90,40,9,17,44,40,14
    103,unused,0,8,14,0,6,0,0,0,0,0,0,0,0
    104,late,38,24,19,19,16,5,38,24,0,14,4,9,4
    104,early,34,38,28,28,0,12,90,34,8,9,27,23,5
    104,unused,0,6,13,0,7,0,0,0,0,0,0,0,0
    105,late,38,25,25,25,15,0,38,25,38,37,5,0,5
    105,early,40,38,25,25,0,15,90,38,12,12,48,51,9
    105,unused,0,4,10,0,10,0,0,0,0,0,0,0,0
    106,late,38,25,25,25,15,0,38,25,38,38,0,0,0
    106,early,42,40,25,25,0,15,90,40,19,19,41,41,11
    106,unused,0,3,9,0,11,0,0,0,0,0,0,0,0
    107,late,38,26,26,26,14,0,38,26,38,37,0,0,0
    107,early,0,30,26,25,0,15,0,0,0,0,0,0,0
    107,unused,0,2,8,0,12,0,0,0,0,0,0,0,0

    """

  expect timeline_rows(text) == rows
}

test "a line that only frees can begin a run" {
  text = """
    host 8
    guest a memory=8
    52 a touch 0..4
    50 a free 0
    """

  rows = """
    50,a,0,6,8,0,0,0,0,0,0,0,0,0,0
    51,a,0,4,8,0,0,0,0,0,0,0,0,0,0
    52,a,4,4,8,4,0,0,4,4,0,0,0,0,0

    """

  expect timeline_rows(text) == rows
}

test "a line of no touches gives idle ticks before the work starts" {
  text = """
    host 8
    guest a memory=8
    0 a random 0 0
    3 a touch 0..4
    """

  rows = """
    0,a,0,6,8,0,0,0,0,0,0,0,0,0,0
    1,a,0,4,8,0,0,0,0,0,0,0,0,0,0
    2,a,0,3,8,0,0,0,0,0,0,0,0,0,0
    3,a,4,4,8,4,0,0,4,4,0,0,0,0,0

    """

  expect timeline_rows(text) == rows
}

test "a run can end at the highest tick that can be named" {
  text = """
    host 8
    guest a memory=8
    9223372036854775805 a touch 0..4
    9223372036854775806 a touch 7
    """

  rows = """
    9223372036854775805,a,4,7,8,4,0,0,4,4,0,0,0,0,0
    9223372036854775806,a,1,5,8,5,0,0,1,1,0,0,0,0,0

    """

  expect timeline_rows(text) == rows
}

test "a run has just the ticks that its lines span, and shifting them changes only their numbers" (
  lines: Lines,
) {
  first = lines.map(line => line.tick).min() else panic("there are no lines")
  last = lines.map(line => line.tick + line.more_ticks).max() else panic("there are no lines")
  count = last - first + 1
  start = each(1, 1_700_000_000, Int.max_value() - count)
  from_zero = shifted_scenario(lines, -first)
  later = shifted_scenario(lines, start - first)
  summary = run_tool("", later)
  expect summary.stdout.lines()[1].starts_with("{count} tick")
  expect summary == run_tool("", from_zero)

  rows = timeline_rows(from_zero)
  expect rows.lines().size == count * Name.all.size
  var renumbered = ""
  for at, row in rows.lines() {
    renumbered += "{start + at / Name.all.size}{row[row.find_or_end(',')..]}\n"
  }

  expect timeline_rows(later) == renumbered
}
