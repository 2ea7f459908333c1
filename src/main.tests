// These tests run the real main on a simulated machine.
import server/scenarios { CommandResult, run_command, start_command }

// The host can hold one of the guest's four pages, so nothing is left to chance. In the second
// tick the guest evicts two pages, both of which the host has swapped unless there's a balloon.
const squeezed = """
  host 1
  guest solo memory=4
  0 solo touch 0..4
  1 solo touch 4..6
  """

with scenarios

fn with_tool(scene: fn()) {
  scenarios.run(main, autostart: false, files: [("in", squeezed)], scene)
}

pub fn run_tool(arguments: Str, stdin: Str = "") -> CommandResult {
  var ran: CommandResult? = none
  with_tool(() => { ran = run_command(arguments, input: stdin) })
  ran else panic("the scene wasn't run")
}

// What's printed for a scenario, in a run that has to succeed.
pub fn output(text: Str, options: Str = "") -> Text {
  ran = run_tool(options, text)
  expect ran.exit_code == 0 and ran.stderr == ""
  ran.stdout
}

// Checks the timeline's heading, and returns the rest. A run that lends has four more columns.
pub fn timeline_rows(text: Str, options: Str = "") -> Text {
  amounts = "used,estimate,target,resident,balloon,host_swap"
  counts = "touches,traps,guest_faults,guest_writes,host_faults,host_writes,swapped_twice"
  loans = if options.contains("--lend") { ",need,lent,borrowed,recalls" } else { "" }
  timeline = output(text, "--timeline {options}")
  (heading, rows) = timeline.cut('\n')
  expect heading == "tick,guest,{amounts},{counts}{loans}"
  rows else panic("a timeline has a heading")
}

// How a run ends if its scenario is invalid.
pub fn refused(reason: Str) -> CommandResult {
  CommandResult { exit_code: 1, stderr: "balloon: {reason}\n" }
}

const idle_and_busy = """
  host 3M
  guest idle memory=2M minimum=512K
  guest busy memory=2M
  0..4 busy touch 0..2M
  """

// The busy guest's targets are 384, 384, 442 and 485 pages, as the other's estimate falls.
const idle_and_busy_summary = """
  A host of 3.0 MiB, with 4.0 MiB promised to 2 guests
  4 ticks, idle tax 75%, balloons on

  Memory in MiB, averaged over the ticks
  guest  memory  minimum  used  estimate  target  resident  balloon  host swap
  idle      2.0      0.5   0.0       1.0     1.3       0.0      0.7        0.0
  busy      2.0      0.0   2.0       1.8     1.7       1.7      0.3        0.0

  Paging, in pages
  guest  touches  traps  guest faults  guest writes  host faults  host writes  swapped twice
  idle         0      0             0             0            0            0              0
  busy     2,048    400         1,268         1,295            0            0              0
  (all)    2,048    400         1,268         1,295            0            0              0

  Pages read from or written to swap: 2,563
  Pages needlessly swapped twice: 0, which wasted 0.00% of that traffic
  Touches that trapped for sampling: 19.53%

  """

test "it summarizes a run" { expect output(idle_and_busy) == idle_and_busy_summary }

test "it reports the pages that were swapped twice" {
  // The host writes 5 pages and reads 2, and the guest writes 2.
  expect run_tool("in --no-balloons").stdout.contains("""
    Pages read from or written to swap: 9
    Pages needlessly swapped twice: 2, which wasted 44.44% of that traffic
    """)

  expect run_tool("in").stdout.contains("""
    Pages read from or written to swap: 5
    Pages needlessly swapped twice: 0, which wasted 0.00% of that traffic
    """)
}

test "the timeline has each tick's own counts" {
  expect timeline_rows(squeezed, "--no-balloons")
    == "0,solo,4,4,1,1,0,3,4,4,0,0,0,3,0\n1,solo,2,3,1,1,0,3,2,2,0,2,2,2,2\n"
  expect timeline_rows(squeezed)
    == "0,solo,4,3,1,1,3,0,4,1,0,3,0,0,0\n1,solo,2,2,1,1,3,0,2,1,0,2,0,0,0\n"
}

test "the tax and the sample's size can be set" {
  // In the last tick the busy guest still has half of the host, and 7 of its touches trap.
  rows = run_tool("--timeline --tax 0 --samples 7", idle_and_busy).stdout.lines()
  expect rows[8].starts_with("3,busy,512,424,384,384,128,0,512,7,")
}

test "the same seed gives the same run, and another doesn't" {
  input = "host 50\nguest a memory=100 balloon=20\n0..5 a random 0..120 1000"
  first = run_tool("--seed 7", input)
  expect run_tool("--seed 7", input) == first
  expect run_tool("--seed 8", input) != first
}

test "each kind of mistake has its exit code" {
  expect run_tool("", "host 1\nhost 2") == refused("line 2: there's already a `host` line")
  expect run_tool("") == refused("there's no `host` line")
  expect run_tool("x")
    == CommandResult { exit_code: 2, stderr: "balloon: \"x\": no such file or folder\n" }
  expect run_tool("in --tax 100").exit_code == 2
  expect run_tool("in --samples 0").exit_code == 2
  expect run_tool("--help").stdout.contains("usage")
}

test "a reader that goes away ends the tool with 141" {
  with_tool(() => {
    process = start_command("in")
    process.close_output()
    expect process.wait_for_exit(1m) == 141
  })
}

test "a guest that fills its memory once and frees it hands it back, and then lends it" {
  text = """
    host 100
    guest busy memory=100
    guest job memory=80
    0..5 busy touch 0..85
    0..5 job touch 0..4
    0 job touch 4..40
    0 job free 4..40
    """

  rows = """
    0,busy,85,87,50,50,50,0,85,50,0,35,0,0,0,100,0,0,0
    0,job,40,70,50,40,30,0,40,40,0,0,0,0,0,80,0,0,0
    1,busy,85,79,57,57,43,0,85,57,85,78,0,0,0,100,0,7,0
    1,job,4,53,43,4,37,0,4,4,0,0,0,0,0,43,7,0,0
    2,busy,85,85,93,85,7,0,85,85,28,0,0,0,0,100,0,43,0
    2,job,4,40,7,4,73,0,4,4,0,0,0,0,0,7,43,0,0
    3,busy,85,85,89,85,11,0,85,85,0,0,0,0,0,89,0,33,0
    3,job,4,31,11,4,69,0,4,4,0,0,0,0,0,7,33,0,0
    4,busy,85,85,89,85,11,0,85,85,0,0,0,0,0,89,0,27,0
    4,job,4,24,11,4,69,0,4,4,0,0,0,0,0,7,27,0,0

    """

  expect timeline_rows(text, "--lend") == rows
}

test "a summary shows what a guest lent of the memory that it freed" {
  text = """
    host 16M
    guest busy memory=16M
    guest job memory=12M
    0..20 busy random 0..14M 16000
    0..20 job random 0..256K 300
    0 job touch 256K..11M
    0 job free 256K..11M
    """

  summary = """
    A host of 16.0 MiB, with 28.0 MiB promised to 2 guests
    20 ticks, idle tax 75%, balloons on

    Memory in MiB, averaged over the ticks
    guest  memory  minimum  used  estimate  target  resident  balloon  host swap
    busy     16.0      0.0  13.8      13.9    13.9      13.4      2.1        0.0
    job      12.0      0.0   0.8       2.4     2.1       0.6      9.9        0.0

    Paging, in pages
    guest  touches  traps  guest faults  guest writes  host faults  host writes  swapped twice
    busy   320,000  1,913        12,269        12,269            0            0              0
    job      8,752    423            63           767            0            0              0
    (all)  328,752  2,336        12,332        13,036            0            0              0

    Lending, in MiB averaged over the ticks
    guest  headroom  need  lent  borrowed  recalls
    busy        0.5  14.7   0.0       2.7        0
    job         0.4   1.8   2.7       0.0        0

    Pages read from or written to swap: 25,368
    Pages needlessly swapped twice: 0, which wasted 0.00% of that traffic
    Touches that trapped for sampling: 0.71%

    """

  expect output(text, "--lend") == summary
}

test "a small or a slow balloon hands back everything, and one that can't grow nothing" {
  text = """
    host 200
    guest slow memory=40 speed=1
    guest small memory=41 balloon=1
    guest none memory=42 balloon=0
    guest stuck memory=43 speed=0
    0 slow touch 0..20
    0 slow free 5..20
    0 small touch 0..20
    0 small free 5..20
    0 none touch 0..20
    0 none free 5..20
    0 stuck touch 0..20
    0 stuck free 5..20
    2 slow touch 0
    """

  rows = """
    0,slow,20,35,40,20,0,0,20,20,0,0,0,0,0,40,0,0,0
    0,small,20,35,41,20,0,0,20,20,0,0,0,0,0,41,0,0,0
    0,none,20,36,42,20,0,0,20,20,0,0,0,0,0,42,0,0,0
    0,stuck,20,37,43,20,0,0,20,20,0,0,0,0,0,43,0,0,0
    1,slow,0,26,40,5,0,0,0,0,0,0,0,0,0,22,0,0,0
    1,small,0,26,41,5,0,0,0,0,0,0,0,0,0,22,0,0,0
    1,none,0,27,42,20,0,0,0,0,0,0,0,0,0,22,0,0,0
    1,stuck,0,27,43,20,0,0,0,0,0,0,0,0,0,22,0,0,0
    2,slow,1,19,40,5,0,0,1,1,0,0,0,0,0,7,0,0,0
    2,small,0,19,41,5,0,0,0,0,0,0,0,0,0,7,0,0,0
    2,none,0,20,42,20,0,0,0,0,0,0,0,0,0,22,0,0,0
    2,stuck,0,20,43,20,0,0,0,0,0,0,0,0,0,22,0,0,0

    """

  expect timeline_rows(text, "--lend") == rows
}

test "a guest that fills and frees its memory in every tick still needs it" {
  text = """
    host 100
    guest a memory=64
    0..4 a touch 0..4
    0..2 a touch 10..30
    0..2 a free 10..30
    1 a touch 40..46
    """

  rows = """
    0,a,24,54,64,24,0,0,24,24,0,0,0,0,0,64,0,0,0
    1,a,30,46,64,24,0,0,30,24,0,0,0,0,0,26,0,0,0
    2,a,4,35,64,10,0,0,4,4,0,0,0,0,0,26,0,0,0
    3,a,4,27,64,10,0,0,4,4,0,0,0,0,0,12,0,0,0

    """

  expect timeline_rows(text, "--lend") == rows
}

test "the host reads pages back if handing back cuts into the minimum" {
  text = """
    host 10
    guest a memory=24 minimum=8 speed=1
    0 a touch 0..20
    0 a free 8..20
    1..3 a touch 0..2
    """

  rows = """
    0,a,20,23,10,10,1,10,20,20,0,0,0,10,0,24,0,0,0
    1,a,2,17,10,8,2,0,2,2,0,0,5,0,0,24,0,0,0
    2,a,2,13,10,8,3,0,2,2,0,0,0,0,0,9,0,0,0

    """

  expect timeline_rows(text, "--lend") == rows
}

test "nothing is handed back without balloons" {
  text = """
    host 100
    guest busy memory=100
    guest job memory=80
    0..3 busy touch 0..85
    0..3 job touch 0..4
    0 job touch 4..40
    0 job free 4..40
    """

  rows = """
    0,busy,85,96,50,50,0,35,85,85,0,0,0,35,0,100,0,0,0
    0,job,40,70,50,40,0,0,40,40,0,0,0,0,0,80,0,0,0
    1,busy,85,93,57,57,0,28,85,85,0,0,47,40,0,100,0,7,0
    1,job,4,53,43,40,0,0,4,4,0,0,0,0,0,43,7,0,0
    2,busy,85,91,57,57,0,28,85,85,0,0,53,53,0,100,0,7,0
    2,job,4,40,43,40,0,0,4,4,0,0,0,0,0,43,7,0,0

    """

  expect timeline_rows(text, "--lend --no-balloons") == rows
}

test "a refusal counts one page in the singular" {
  expect run_tool("", "host 0\nguest a memory=4\n0 a touch 0\n")
    == refused("the minimums add up to 1 page, but the host has only 0")
}
