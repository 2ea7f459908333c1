// Helpers that compare the fast machine, and whole runs of it, with the models in plain/.
import random
import ./credit
import ./lending { Grant, Headroom, Standing }
import ./machine { Machine }
import ./pages { Page, Pages }
import ./plain/lending as plain_lending
import ./plain/machine as plain
import ./range { Range }
import ./scenario { Scenario }
import ./simulation { Policy, Simulation, usual }
import ./targets
import ./workload { Step }

// These two list all that a report or a target can depend on.
pub fn figures(machine: Machine) -> List<Int> {
  [
    machine.touches,
    machine.guest_faults,
    machine.swapped_twice,
    machine.kernel.in_use,
    machine.kernel.usable,
    machine.kernel.swap_outs,
    machine.backing.resident,
    machine.backing.backed,
    machine.backing.faults,
    machine.backing.swap_outs,
    machine.sampler.estimate,
    machine.sampler.credit,
    machine.sampler.traps,
  ]
}

pub fn plain_figures(machine: plain.Machine) -> List<Int> {
  [
    machine.touches,
    machine.kernel.faults,
    machine.swapped_twice,
    machine.kernel.in_use,
    machine.kernel.usable,
    machine.kernel.swap_outs,
    machine.backing.resident,
    machine.backing.backed,
    machine.backing.faults,
    machine.backing.swap_outs,
    machine.sampler.estimate,
    machine.sampler.credit,
    machine.sampler.traps,
  ]
}

// Replays one guest's lines a touch at a time on a plain machine, whose pages aren't packed.
data PlainGuest { steps: List<Step>, headroom: Headroom, machine: plain.Machine, rng: random.Rng }

// Returns how many different pages the tick touched.
fn PlainGuest.run_tick(edit self, tick: Int, target: Pages) -> Int {
  var touched = Set<Int>()
  @machine.set_target(target)
  @machine.begin_tick()
  for step in @steps.filter(step => step.ticks.from <= tick < step.ticks.to) {
    Range { from, to } = step.pages
    pages = if step.action is :random(count) {
      List.filled_by(count, _ => from + @rng.below(to - from))
    } else {
      List.filled_by(to - from, at => from + at)
    }

    for page in pages {
      if step.action is :free { @machine.free(Page(page)) } else { @machine.touch(Page(page)) }
    }

    if step.action is not :free { touched.extend(pages) }
  }

  @machine.end_tick()
  touched.size
}

fn PlainGuest.standing(self, is_first_tick: Bool) -> Standing {
  last_target = if is_first_tick { none } else { @machine.target() }
  Standing {
    usage: @machine.usage(),
    headroom: @headroom,
    held: @machine.backing.backed,
    last_target,
  }
}

// The model of a whole run.
data PlainRun { host: Pages, policy: Policy, guests: List<PlainGuest> }

// The steps are read from the lines again, since the scenario's have been renumbered.
fn PlainRun.new(plan: Scenario, lines: [Text], page_count: Pages, policy: Policy) -> PlainRun {
  guests = List.filled_by(plan.guests.size, index => {
    var seeds = random.stream(policy.seed, index)
    rng = random.new(seeds.next())
    guest = plan.guests[index]
    machine = plain.Machine.new(
      guest.contract,
      guest.driver,
      page_count,
      policy.samples,
      seeds.next(),
      hands_back: policy.lends,
    )

    own_lines = lines.filter(line => line.contains(" {guest.name} "))
    steps = own_lines.filter_map(line => scenario.parse_step(line.words().list()))
    PlainGuest { steps, headroom: guest.headroom, machine, rng }
  })

  PlainRun { host: plan.host, policy, guests }
}

fn PlainRun.ticks(self) -> Range {
  named = @guests.flat_map(guest => guest.steps.map(step => step.ticks))
  Range {
    from: named.map(ticks => ticks.from).min() else panic("there are no lines"),
    to: named.map(ticks => ticks.to).max() else panic("there are no lines"),
  }
}

fn PlainRun.dues(self) -> List<Pages> {
  targets.divide(@host, credit.demands(@guests.map(guest => guest.machine.usage())), @policy.tax)
}

fn PlainRun.lending_grants(self, is_first_tick: Bool) -> List<Grant> {
  plain_lending.divide(@host, @guests.map(guest => guest.standing(is_first_tick)), @policy.tax)
}

// For these two, `run` has just taken the tick that the model is about to.
fn PlainRun.check_targets(self, run: Simulation, is_first_tick: Bool) {
  given = run.guests.map(guest => guest.machine.target())
  if @policy.lends {
    grants = @lending_grants(is_first_tick)
    expect run.grants == grants and given == grants.map(grant => grant.target)
  } else {
    expect given == @dues()
  }
}

fn PlainRun.follow_tick(edit self, run: Simulation, tick: Int) {
  for index, guest in run.guests {
    edit model = @guests[index]
    expect guest.machine.used == model.run_tick(tick, guest.machine.target())
    expect figures(guest.machine) == plain_figures(model.machine)
  }
}

// Runs a scenario, and compares every tick with the model's. Its pages are below `page_count`.
pub fn checked_run(
  declarations: Str,
  lines: [Text],
  page_count: Pages,
  seed: u64,
  lends: Bool = false,
) -> Simulation {
  plan = scenario.parse("{declarations}\n{lines.join("\n")}")
  policy = Policy { ..usual, seed, samples: 9, lends }
  var run = Simulation.new(plan, policy), model = PlainRun.new(plan, lines, page_count, policy)
  ticks = model.ticks()
  for tick in ticks.from..ticks.to {
    expect not run.is_finished()
    run.run_tick()
    model.check_targets(run, is_first_tick: tick == ticks.from)
    model.follow_tick(run, tick)
  }

  expect run.is_finished()
  run
}
