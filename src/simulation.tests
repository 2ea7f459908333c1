// Tests of the balancer's loop: the tax, twins, swapping, agreeing with the plain models, and
// starting over. Ticks, lending, limits and handing back each have a file in runs/.
import tasks
import ./comparing { checked_run }
import ./runs/drawn { Few, SmallGuests, random_line, small_scenario }

pub const usual = Policy { tax: 75, samples: 100, seed: 1, has_balloons: true }
pub const lending_policy = Policy { ..usual, lends: true }

pub fn started(text: Str, policy: Policy = usual) -> Simulation {
  Simulation.new(scenario.parse(text), policy)
}

pub fn finished(text: Str, policy: Policy = usual) -> Simulation {
  var run = started(text, policy)
  while not run.is_finished() { run.run_tick() }
  run
}

pub fn targets_of(run: Simulation) -> List<Pages> {
  run.guests.map(guest => guest.machine.target())
}

pub const idle_and_busy = """
  host 1500
  guest idle memory=1000
  guest busy memory=1000
  0 idle touch 0..1000
  0..40 busy touch 0..1000
  """

test "the tax moves memory from an idle guest to a busy one" {
  untaxed = finished(idle_and_busy, Policy { ..usual, tax: 0 })
  taxed = finished(idle_and_busy)
  expect targets_of(untaxed) == [750, 750] and targets_of(taxed) == [500, 1000]
  expect taxed.guests[1].machine.guest_faults * 4 < untaxed.guests[1].machine.guest_faults
}

test "a guest that wakes up gets its share back" {
  expect targets_of(finished("{idle_and_busy}\n30..40 idle touch 0..1000")) == [750, 750]
}

test "even the highest tax doesn't keep a guest that wakes up starved" {
  text = "{idle_and_busy}\n38..40 idle touch 0..1000"
  expect targets_of(finished(text, Policy { ..usual, tax: 99 })) == [750, 750]
}

// Every page is sampled. In the last tick but one, the idler fills the 425 pages that it was left.
test "a guest that wakes up doesn't overtake its busier twin" {
  text = """
    host 1300
    guest idler memory=1000
    guest busier memory=1000
    0..32 busier touch 0..600
    30..32 idler touch 0..450
    """

  expect targets_of(finished(text, Policy { ..usual, samples: 1000 })) == [650, 650]
}

// Every page is sampled, so a guest's traps are just the frames that it used. The first guest
// touches some of the pages that the second does, and the third only competes with them.
test "a twin that has never used more never gets the larger target" (seed: u64) {
  (tax, lends) = (each(50, 75, 99), each(false, true))
  var rng = random.new(seed)
  var text = "host {rng.between(100, 250)}"
  for name in ["a", "b", "c"] { text += "\nguest {name} memory=100" }
  var busier = 0
  for phase in 0..6 {
    ticks = "{8 * phase}..{8 * phase + 8}"
    if phase == 0 or rng.chance(0.3) { busier = rng.between(1, 100) }
    text += "\n{ticks} b touch 0..{busier}\n{ticks} c touch 0..{rng.between(1, 100)}"
    if rng.chance(0.6) { text += "\n{ticks} a touch 0..{rng.between(1, busier)}" }
  }

  var run = started(text, Policy { ..usual, tax, lends })
  while not run.is_finished() {
    before = run.guests.map(guest => guest.machine.sampler.traps)
    run.run_tick()
    expect targets_of(run)[0] <= targets_of(run)[1]
    used = run.guests.map(guest => guest.machine.sampler.traps - before[guest.index])
    if used[0] > used[1] { return }
  }
}

test "only a run without balloons swaps pages twice" {
  text = "host 600\nguest a memory=1000\n0..10 a random 0..1200 5000"
  with_balloon = finished(text).guests[0].machine
  without = finished(text, Policy { ..usual, has_balloons: false }).guests[0].machine
  expect (with_balloon.backing.swap_outs, with_balloon.swapped_twice) == (0, 0)
  expect without.swapped_twice > 1000
}

test "a workload touches the same pages under every policy" {
  text = "host 600\nguest a memory=1000\n0..10 a random 0..1200 1000"
  other = Policy { ..usual, tax: 0, samples: 7, has_balloons: false }
  expect finished(text).guests[0].machine.used == finished(text, other).guests[0].machine.used
}

test "a huge guest with a small workload is simulated in little memory" {
  driver = each("", "balloon=0", "speed=1M")
  last_step = each("touch 0", "free 0")
  text = "host 15T\nguest a memory=15T {driver}\n0..3 a touch 0..10\n0..3 a {last_step}"
  expect tasks.isolated(limits: tasks.Limits { memory: 1 << 20 }, () => finished(text).ticks_done)
    == 3
}

test "the guests fit in the host, keep their minimums, and are only swapped at their targets" (
  guests: SmallGuests,
  spare: Few,
  tax: Tax,
) {
  host = guests.sum(guest => 1 + guest.minimum) + spare
  text = small_scenario(guests, spare)
  policy = Policy { ..usual, tax, samples: 5, lends: each(false, true) }
  var run = started(text, policy)
  while not run.is_finished() {
    before = run.guests.map(guest => guest.machine.backing)
    run.run_tick()
    expect targets_of(run).sum() <= host
    expect run.guests.sum(guest => guest.machine.backing.resident) <= host
    for index, guest in run.guests {
      machine = guest.machine
      minimum = 1 + guests[index].minimum
      expect machine.target() >= minimum and machine.kernel.usable >= minimum
      expect machine.backing.resident >= minimum or machine.backing.swapped() == 0
      if max(before[index].resident, machine.backing.resident) < machine.target() {
        expect machine.backing.swap_outs == before[index].swap_outs
      }
    }
  }

  expect run.ticks_done == 18
}

test "a whole run agrees with plain machines that take one line at a time" (seed: u64) {
  declarations = """
    host 60
    guest g0 memory=40
    guest g1 memory=40 balloon=0
    guest g2 memory=40 minimum=12 speed=4
    """

  var rng = random.new(seed)
  stride = each(1, 50)
  start = each(0, 1_700_000_000)
  lines = List.filled_by(600, at => {
    random_line(edit rng, "g{rng.below(3)}", at / 60, stride, start)
  })

  _ = checked_run(declarations, lines, 61 * stride + 20, seed)
}

// Each guest begins at its own time, and fills its memory slowly, so it has some to lend until
// then.
test "a whole run that lends agrees with plain machines and the plain model" (seed: u64) {
  var rng = random.new(seed)
  declarations = """
    host {rng.between(40, 200)}
    guest g0 memory=60
    guest g1 memory=60 balloon=0 headroom=7
    guest g2 memory=60 speed=4 headroom={rng.between(1, 70)}
    guest g3 memory=50 minimum=12 shares=2000 balloon=20
    """

  start = each(0, 1_700_000_000)
  lines = List.filled_by(200, at => {
    random_line(edit rng, "g{rng.below(1 + at / 50)}", at / 12, 1, start)
  })

  _ = checked_run(declarations, lines, 240, seed, lends: true)
}

// The first three are twins, whose limits may differ.
test "a whole run with limits agrees with plain machines and the plain model" (seed: u64) {
  var rng = random.new(seed)
  declarations = """
    host {rng.between(40, 200)}
    guest g0 memory=60 limit={rng.between(1, 70)}
    guest g1 memory=60 limit={rng.between(1, 70)} balloon=0 headroom=7
    guest g2 memory=60 speed=4
    guest g3 memory=50 minimum=12 limit={rng.between(12, 50)} shares=2000 speed=9
    """

  lines = List.filled_by(200, at => random_line(edit rng, "g{rng.below(1 + at / 50)}", at / 12, 1))
  _ = checked_run(declarations, lines, 240, seed, each(false, true))
}

// The later guests are busier, so the longest jobs aren't already first.
test "busy guests agree with plain machines, whether they're few or are put in order" {
  count = each(schedule.few_jobs, schedule.few_jobs + 2)
  guests = List.filled_by(count, at => "guest g{at} memory={30 + at} speed={at}")
  lines = List.filled_by(count, at => "0..3 g{at} random 0..200 {500 + 200 * at}")
  run = checked_run("host 90\n{guests.join("\n")}", lines, 200, 1, each(false, true))
  expect schedule.is_worth_sharing(run.guests.map(guest => guest.effort(guest.machine.target())))
  expect run.guests.map(guest => guest.name) == List.filled_by(count, at => "g{at}")
}

test "a large guest whose balloon cuts into its minimum starts over, and loses nothing" {
  // The balloon reaches the frames in use after 4 ticks, when the host has swapped most of them.
  declarations = "host 100\nguest g0 memory=262400 minimum=100 speed=65500"
  start = each(0, 3, 1_700_000_000)
  lines: List<Text> = [
    "{start}..{start + 8} g0 random 0..600 500",
    "{start + 2} g0 free 0..50",
    "{start + 3} g0 touch 7",
    "{start + 6} g0 touch 9",
  ]
  expect started("{declarations}\n{lines[0]}").guests[0].machine.can_need_more_detail()
  machine = checked_run(declarations, lines, 600, 1, each(false, true)).guests[0].machine
  expect machine.backing.lineup.detail is :everything
}

// The balloon takes 8 ticks to reach the frames in use. Until then the targets vary, and decide
// what the host swaps. Then they stay at the minimum, so that the balloon has to cut into it.
test "a guest that starts over repeats each tick with its own target" (seed: u64) {
  var rng = random.new(seed)
  lines = List.filled_by(100, at => random_line(edit rng, "g", at / 10, 5))
  text = """
    host 1000
    guest g memory=262400 minimum=20 speed=32800
    0..12 g touch 0..300
    0..12 g random 0..400 200
    {lines.join("\n")}
    """

  var guest = boot(scenario.parse(text).guests[0], 0, Policy { ..usual, seed })
  var detailed = Guest { ..guest, machine: guest.machine.in_full_detail() }
  for tick in 0..12 {
    expect guest.machine.can_need_more_detail() == (tick <= 7)
    target = if tick == 7 { 20 } else { rng.between(20, 250) }
    guest.workload.advance_to(tick)
    guest.run_tick(target)
    detailed.workload.advance_to(tick)
    detailed.run_tick(target)
    expect comparing.figures(guest.machine) == comparing.figures(detailed.machine)
    expect guest.machine.used == detailed.machine.used
  }
}

// The balloon never reaches the frames in use. Handing back cuts into the minimum in tick 3, and by
// then it has dropped frames in tick 1 too, which has to be repeated.
test "a large guest starts over if handing back cuts into its minimum" (seed: u64) {
  declarations = "host 200\nguest g0 memory=262400 minimum=100 speed=1"
  lines: List<Text> = [
    "0 g0 touch 0..600",
    "0 g0 free 0..50",
    "2 g0 free 50..450",
    "0..6 g0 random 400..600 40",
  ]

  lends = each(false, true)
  machine = checked_run(declarations, lines, 600, seed, lends).guests[0].machine
  expect machine.backing.lineup.detail == if lends { :everything } else { :positions }
}
