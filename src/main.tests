// These tests run the real main on a simulated machine, to check its reports, options and exit
// codes. Those in runs/ have a file for each other subject, and share the helpers here.
import server/scenarios { CommandResult, run_command, start_command, write_file }

// The host can hold one of the guest's four pages, so nothing is left to chance. In the second
// tick the guest evicts two pages, both of which the host has swapped unless there's a balloon.
const squeezed = """
  host 1
  guest solo memory=4
  0 solo touch 0..4
  1 solo touch 4..6
  """

with scenarios

fn with_tool(scene: fn()) {
  scenarios.run(main, autostart: false, files: [("in", squeezed)], scene)
}

pub fn run_tool(arguments: Str, stdin: Str = "") -> CommandResult {
  var ran: CommandResult? = none
  with_tool(() => { ran = run_command(arguments, input: stdin) })
  ran else panic("the scene wasn't run")
}

// What's printed for a scenario, in a run that has to succeed.
pub fn output(text: Str, options: Str = "") -> Text {
  ran = run_tool(options, text)
  expect ran.exit_code == 0 and ran.stderr == ""
  ran.stdout
}

// Checks the timeline's heading, and returns the rest. A run that lends has four more columns.
pub fn timeline_rows(text: Str, options: Str = "") -> Text {
  amounts = "used,estimate,target,resident,balloon,host_swap"
  counts = "touches,traps,guest_faults,guest_writes,host_faults,host_writes,swapped_twice"
  loans = if options.contains("--lend") { ",need,lent,borrowed,recalls" } else { "" }
  timeline = output(text, "--timeline {options}")
  (heading, rows) = timeline.cut('\n')
  expect heading == "tick,guest,{amounts},{counts}{loans}"
  rows else panic("a timeline has a heading")
}

// How a run ends if its scenario is invalid.
pub fn refused(reason: Str) -> CommandResult {
  CommandResult { exit_code: 1, stderr: "balloon: {reason}\n" }
}

const idle_and_busy = """
  host 3M
  guest idle memory=2M minimum=512K
  guest busy memory=2M
  0..4 busy touch 0..2M
  """

// The busy guest's targets are 384, 384, 442 and 485 pages, as the other's estimate falls.
const idle_and_busy_summary = """
  A host of 3.0 MiB, with 4.0 MiB promised to 2 guests
  4 ticks, idle tax 75%, balloons on

  Memory in MiB, averaged over the ticks
  guest  memory  minimum  used  estimate  target  resident  balloon  host swap
  idle      2.0      0.5   0.0       1.0     1.3       0.0      0.7        0.0
  busy      2.0      0.0   2.0       1.8     1.7       1.7      0.3        0.0

  Paging, in pages
  guest  touches  traps  guest faults  guest writes  host faults  host writes  swapped twice
  idle         0      0             0             0            0            0              0
  busy     2,048    400         1,268         1,295            0            0              0
  (all)    2,048    400         1,268         1,295            0            0              0

  Pages read from or written to swap: 2,563
  Pages needlessly swapped twice: 0, which wasted 0.00% of that traffic
  Touches that trapped for sampling: 19.53%

  """

test "it summarizes a run" { expect output(idle_and_busy) == idle_and_busy_summary }

test "it reads a file that has comments and CR LF, with a seed and a small sample" {
  text = """
    # Two guests on a small host.
    host 2M

    guest web.1 memory=2M minimum=256K shares=2000  # The busy one.
    guest old-db memory=1M balloon=0
    0..6 web.1 random 0..1536K 900
    0..6 old-db random 0..1280K 400

    """

  summary = """
    A host of 2.0 MiB, with 3.0 MiB promised to 2 guests
    6 ticks, idle tax 75%, balloons on

    Memory in MiB, averaged over the ticks
    guest   memory  minimum  used  estimate  target  resident  balloon  host swap
    web.1      2.0      0.3   1.4       1.6     1.3       1.3      0.7        0.0
    old-db     1.0      0.0   0.9       0.9     0.7       0.7      0.0        0.3

    Paging, in pages
    guest   touches  traps  guest faults  guest writes  host faults  host writes  swapped twice
    web.1     5,400     30           476           519            0            0              0
    old-db    2,400     25           330           394          813          899            264
    (all)     7,800     55           806           913          813          899            264

    Pages read from or written to swap: 3,431
    Pages needlessly swapped twice: 264, which wasted 15.39% of that traffic
    Touches that trapped for sampling: 0.71%

    """

  with_tool(() => {
    write_file("plans/small.txt", text.replace("\n", "\r\n"))
    expect run_command("plans/small.txt --seed 7 --samples 5") == CommandResult { stdout: summary }
  })
}

test "it reports the pages that were swapped twice" {
  // The host writes 5 pages and reads 2, and the guest writes 2.
  expect run_tool("in --no-balloons").stdout.contains("""
    Pages read from or written to swap: 9
    Pages needlessly swapped twice: 2, which wasted 44.44% of that traffic
    """)

  expect run_tool("in").stdout.contains("""
    Pages read from or written to swap: 5
    Pages needlessly swapped twice: 0, which wasted 0.00% of that traffic
    """)
}

test "the timeline has each tick's own counts" {
  expect timeline_rows(squeezed, "--no-balloons")
    == "0,solo,4,4,1,1,0,3,4,4,0,0,0,3,0\n1,solo,2,3,1,1,0,3,2,2,0,2,2,2,2\n"
  expect timeline_rows(squeezed)
    == "0,solo,4,3,1,1,3,0,4,1,0,3,0,0,0\n1,solo,2,2,1,1,3,0,2,1,0,2,0,0,0\n"
}

test "a page counts once as used, whether its touches overlap or lie far apart" {
  text = """
    host 50
    guest a memory=60
    0..3 a touch 0..20
    0..3 a touch 10..30
    0..3 a random 0..4G 6
    1 a touch 3G
    1 a touch 15
    1 a free 0..5
    1 a touch 2
    3 a touch 3G
    """

  rows = """
    0,a,36,54,50,36,10,0,46,36,0,0,0,0,0
    1,a,37,49,50,43,10,0,49,37,0,0,0,0,0
    2,a,36,45,50,49,10,0,46,36,0,0,0,0,0
    3,a,1,34,50,49,10,0,1,1,0,0,0,0,0

    """

  expect timeline_rows(text) == rows
}

test "the tax and the sample's size can be set" {
  // In the last tick the busy guest still has half of the host, and 7 of its touches trap.
  rows = run_tool("--timeline --tax 0 --samples 7", idle_and_busy).stdout.lines()
  expect rows[8].starts_with("3,busy,512,424,384,384,128,0,512,7,")
}

test "the same seed gives the same run, and another doesn't" {
  input = "host 50\nguest a memory=100 balloon=20\n0..5 a random 0..120 1000"
  first = run_tool("--seed 7", input)
  expect run_tool("--seed 7", input) == first
  expect run_tool("--seed 8", input) != first
}

test "each kind of mistake has its exit code" {
  expect run_tool("", "host 1\nhost 2") == refused("line 2: there's already a `host` line")
  expect run_tool("") == refused("there's no `host` line")
  expect run_tool("x")
    == CommandResult { exit_code: 2, stderr: "balloon: \"x\": no such file or folder\n" }
  overtaxed = run_tool("in --tax 100")
  expect overtaxed.exit_code == 2 and overtaxed.stdout == "" and overtaxed.stderr.contains("--tax")
  expect run_tool("in --samples 0").exit_code == 2
  expect run_tool("--help").stdout.contains("usage")
}

test "a reader that goes away ends the tool with 141" {
  with_tool(() => {
    process = start_command("in")
    process.close_output()
    expect process.wait_for_exit(1m) == 141
  })
}

test "a refusal counts one page in the singular" {
  expect run_tool("", "host 0\nguest a memory=4\n0 a touch 0\n")
    == refused("the minimums add up to 1 page, but the host has only 0")
}

test "a refusal gives the total of the minimums in plain digits" {
  guests = "guest a memory=900 minimum=600\nguest b memory=900 minimum=401"
  expect run_tool("", "host 1000\n{guests}\n0 a touch 0\n")
    == refused("the minimums add up to 1001 pages, but the host has only 1000")
}

test "of several mistakes, a bad line is reported first, and minimums that don't fit last" {
  (text, reason) = each(
    (
      "host 100\nguest a memory=16 minimum=8 limit=7\n0 nobody touch 0\n",
      "line 2: a guest's `limit` can't be below its minimum",
    ),
    ("0 a touch 0", "line 1: no guest named `a` is declared above"),
    ("guest a memory=9\n0 a touch 0..16T", "there's no `host` line"),
    ("host 4\nguest a memory=9 minimum=5", "no guest has a workload"),
    (
      "host 4\nguest a memory=9 minimum=5\n0 a touch 0..16T\n",
      "the workload of `a` is too large: it has to cover less than 16T",
    ),
  )

  expect run_tool("", text) == refused(reason)
}
