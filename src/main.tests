// These tests run the real main on a simulated machine, to check its reports, options and exit
// codes. Those in runs/ have a file for each other subject, and share the helpers here.
import server/scenarios { CommandResult, run_command, start_command }

// The host can hold one of the guest's four pages, so nothing is left to chance. In the second
// tick the guest evicts two pages, both of which the host has swapped unless there's a balloon.
const squeezed = """
  host 1
  guest solo memory=4
  0 solo touch 0..4
  1 solo touch 4..6
  """

with scenarios

fn with_tool(scene: fn()) {
  scenarios.run(main, autostart: false, files: [("in", squeezed)], scene)
}

pub fn run_tool(arguments: Str, stdin: Str = "") -> CommandResult {
  var ran: CommandResult? = none
  with_tool(() => { ran = run_command(arguments, input: stdin) })
  ran else panic("the scene wasn't run")
}

// What's printed for a scenario, in a run that has to succeed.
pub fn output(text: Str, options: Str = "") -> Text {
  ran = run_tool(options, text)
  expect ran.exit_code == 0 and ran.stderr == ""
  ran.stdout
}

// Checks the timeline's heading, and returns the rest. A run that lends has four more columns.
pub fn timeline_rows(text: Str, options: Str = "") -> Text {
  amounts = "used,estimate,target,resident,balloon,host_swap"
  counts = "touches,traps,guest_faults,guest_writes,host_faults,host_writes,swapped_twice"
  loans = if options.contains("--lend") { ",need,lent,borrowed,recalls" } else { "" }
  timeline = output(text, "--timeline {options}")
  (heading, rows) = timeline.cut('\n')
  expect heading == "tick,guest,{amounts},{counts}{loans}"
  rows else panic("a timeline has a heading")
}

// How a run ends if its scenario is invalid.
pub fn refused(reason: Str) -> CommandResult {
  CommandResult { exit_code: 1, stderr: "balloon: {reason}\n" }
}

const idle_and_busy = """
  host 3M
  guest idle memory=2M minimum=512K
  guest busy memory=2M
  0..4 busy touch 0..2M
  """

// The busy guest's targets are 384, 384, 442 and 485 pages, as the other's estimate falls.
const idle_and_busy_summary = """
  A host of 3.0 MiB, with 4.0 MiB promised to 2 guests
  4 ticks, idle tax 75%, balloons on

  Memory in MiB, averaged over the ticks
  guest  memory  minimum  used  estimate  target  resident  balloon  host swap
  idle      2.0      0.5   0.0       1.0     1.3       0.0      0.7        0.0
  busy      2.0      0.0   2.0       1.8     1.7       1.7      0.3        0.0

  Paging, in pages
  guest  touches  traps  guest faults  guest writes  host faults  host writes  swapped twice
  idle         0      0             0             0            0            0              0
  busy     2,048    400         1,268         1,295            0            0              0
  (all)    2,048    400         1,268         1,295            0            0              0

  Pages read from or written to swap: 2,563
  Pages needlessly swapped twice: 0, which wasted 0.00% of that traffic
  Touches that trapped for sampling: 19.53%

  """

test "it summarizes a run" { expect output(idle_and_busy) == idle_and_busy_summary }

test "it reports the pages that were swapped twice" {
  // The host writes 5 pages and reads 2, and the guest writes 2.
  expect run_tool("in --no-balloons").stdout.contains("""
    Pages read from or written to swap: 9
    Pages needlessly swapped twice: 2, which wasted 44.44% of that traffic
    """)

  expect run_tool("in").stdout.contains("""
    Pages read from or written to swap: 5
    Pages needlessly swapped twice: 0, which wasted 0.00% of that traffic
    """)
}

test "the timeline has each tick's own counts" {
  expect timeline_rows(squeezed, "--no-balloons")
    == "0,solo,4,4,1,1,0,3,4,4,0,0,0,3,0\n1,solo,2,3,1,1,0,3,2,2,0,2,2,2,2\n"
  expect timeline_rows(squeezed)
    == "0,solo,4,3,1,1,3,0,4,1,0,3,0,0,0\n1,solo,2,2,1,1,3,0,2,1,0,2,0,0,0\n"
}

test "the tax and the sample's size can be set" {
  // In the last tick the busy guest still has half of the host, and 7 of its touches trap.
  rows = run_tool("--timeline --tax 0 --samples 7", idle_and_busy).stdout.lines()
  expect rows[8].starts_with("3,busy,512,424,384,384,128,0,512,7,")
}

test "the same seed gives the same run, and another doesn't" {
  input = "host 50\nguest a memory=100 balloon=20\n0..5 a random 0..120 1000"
  first = run_tool("--seed 7", input)
  expect run_tool("--seed 7", input) == first
  expect run_tool("--seed 8", input) != first
}

test "each kind of mistake has its exit code" {
  expect run_tool("", "host 1\nhost 2") == refused("line 2: there's already a `host` line")
  expect run_tool("") == refused("there's no `host` line")
  expect run_tool("x")
    == CommandResult { exit_code: 2, stderr: "balloon: \"x\": no such file or folder\n" }
  expect run_tool("in --tax 100").exit_code == 2
  expect run_tool("in --samples 0").exit_code == 2
  expect run_tool("--help").stdout.contains("usage")
}

test "a reader that goes away ends the tool with 141" {
  with_tool(() => {
    process = start_command("in")
    process.close_output()
    expect process.wait_for_exit(1m) == 141
  })
}

test "a refusal counts one page in the singular" {
  expect run_tool("", "host 0\nguest a memory=4\n0 a touch 0\n")
    == refused("the minimums add up to 1 page, but the host has only 0")
}
