// The balancer's loop. In each tick it sets the targets from the estimates so far, reclaims memory
// down to them, and samples the guests while their workloads run.
import parallel
import random
import ./credit
import ./lending { Grant, Headroom, Standing }
import ./machine { Driver, Machine }
import ./pages { Pages }
import ./sampler { SampleSize }
import ./scenario { Scenario }
import ./schedule
import ./targets { Tax }
import ./workload { Workload }

pub data Policy {
  tax: Tax,
  samples: SampleSize,
  seed: u64,
  has_balloons: Bool,
  lends: Bool = false,
}

pub type Guest {
  index: Size,  // Its place in the scenario.
  pub readonly name: Text,
  pub readonly headroom: Headroom,
  pub readonly machine: Machine,
  workload: Workload,
  past_targets: List<u32> = [],  // Only kept while the machine may have to start over.
}
  claim @machine.is_between_ticks()
  claim if @machine.can_need_more_detail() {
    @past_targets.size == @machine.targets.size
      and every tick, target in @past_targets { target == @machine.targets[tick] }
  }

  claim @machine.sampler.traps <= @machine.targets.size * @machine.sampler.size

pub type Simulation {
  pub readonly host: Pages,
  pub readonly policy: Policy,
  pub readonly guests: List<Guest>,
  pub readonly first_tick: Int,  // Only for reports, since the workloads count from 0.
  pub readonly ticks_done: Int = 0,
  pub readonly grants: List<Grant> = [],  // Each guest's in the latest tick.
}
  claim @guests.sum(guest => guest.machine.contract.minimum) <= @host
  claim every at, guest in @guests { guest.index == at }

  // The targets never add up to more than the host has.
  claim @guests.sum(guest => guest.machine.target()) <= @host

  // The targets that the guests were given are the ones that were granted.
  claim if @ticks_done > 0 {
    @grants.size == @guests.size
      and every at, guest in @guests { guest.machine.target() == @grants[at].target }
  }

  // Sampling costs a guest at most `samples` traps for each tick, whatever its size and workload.
  claim every guest in @guests {
    guest.machine.targets.size == @ticks_done and guest.machine.sampler.size == @policy.samples
  }
  claim every guest in @guests { guest.machine.sampler.traps <= @ticks_done * @policy.samples }

pub fn Simulation.new(take scenario: Scenario, policy: Policy) -> Simulation {
  claim result.host == old scenario.host and result.guests.size == old scenario.guests.size
  claim result.first_tick == old scenario.first_tick and result.ticks_done == 0
  claim every at, plan in old scenario.guests {
    result.guests[at].machine.contract == plan.contract
      and result.guests[at].headroom == plan.headroom
      and result.guests[at].machine.hands_back == policy.lends
      and if policy.has_balloons {
        result.guests[at].machine.driver == plan.driver
      } else {
        result.guests[at].machine.driver.max_size == 0
      }
  }

  var guests = List<Guest>()
  (host, first_tick) = (scenario.host, scenario.first_tick)
  for index, plan in take scenario.into_guests() { guests.push(boot(plan, index, policy)) }

  Simulation { host, policy, guests, first_tick }
}

// The workload has a generator of its own, so it touches the same pages under every policy.
fn boot(take plan: scenario.Guest, index: Size, policy: Policy) -> Guest {
  claim result.index == index and result.headroom == old plan.headroom
  claim result.machine.hands_back == policy.lends
  claim if policy.has_balloons {
    result.machine.driver == old plan.driver
  } else {
    result.machine.driver.max_size == 0
  }

  claim not result.machine.has_target() and result.machine.sampler.size == policy.samples
  claim result.machine.contract == old plan.contract
    and result.machine.target() == old plan.contract.minimum

  var seeds = random.stream(policy.seed, index)
  workload = Workload.new(take plan.steps, take plan.chunks, random.new(seeds.next()))
  driver = if policy.has_balloons { plan.driver } else { Driver { max_size: 0 } }
  machine = Machine.new(
    plan.contract,
    driver,
    workload.footprint,
    policy.samples,
    seeds.next(),
    hands_back: policy.lends,
  )

  Guest { index, name: plan.name, headroom: plan.headroom, machine, workload }
}

pub fn Simulation.is_finished(self) -> Bool {
  @guests.all(guest => guest.workload.end <= @ticks_done)
}

pub fn Simulation.run_tick(edit self) {
  claim @host == old @host and @guests.size == old @guests.size
  claim every at, guest in old @guests {
    @guests[at].machine.contract == guest.machine.contract
      and @guests[at].machine.driver == guest.machine.driver
      and @guests[at].machine.hands_back == guest.machine.hands_back
      and @guests[at].headroom == guest.headroom
  }

  // Of two guests with the same memory, minimum and shares, the one that seemed idler never gets
  // the larger target, unless the other is at its limit.
  claim every i, idler in old @guests {
    every j, busier in old @guests {
      if idler.machine.contract.memory == busier.machine.contract.memory
          and idler.machine.contract.minimum == busier.machine.contract.minimum
          and idler.machine.contract.shares == busier.machine.contract.shares
          and idler.machine.sampler.estimate <= busier.machine.sampler.estimate {
        min(@guests[i].machine.target(), busier.machine.contract.limit)
          <= @guests[j].machine.target()
      }
    }
  }

  // Nobody goes short while memory is left over, apart from less than a page for each guest.
  claim @host - @guests.sum(guest => guest.machine.target()) < @guests.size
    or every guest in @guests { guest.machine.target() == guest.machine.contract.limit }

  // No guest is given or holds more than its limit, or is due or needs more.
  claim every at, guest in @guests {
    limit = guest.machine.contract.limit
    guest.machine.backing.resident <= guest.machine.target() <= limit
      and max(@grants[at].due, @grants[at].need) <= limit
  }

  // A guest's due is the target that it gets if the policy doesn't lend.
  claim every at, due in (old self).dues() {
    @grants[at].due == due and (@policy.lends or @guests[at].machine.target() == due)
  }

  // A target is never below both the due and the need, and a need leaves the guest its headroom.
  claim every at, guest in old @guests {
    @guests[at].machine.target() >= min(@grants[at].due, @grants[at].need)
      and @grants[at].need >= min(guest.held() + guest.headroom, guest.machine.contract.limit)
  }

  // So lending never takes a page that a guest has in the host's memory or swap.
  claim every at, guest in old @guests {
    @guests[at].machine.target()
      >= min(@grants[at].due, guest.machine.backing.resident + guest.machine.backing.swapped())
  }

  // A guest has at least its due in the first tick, and after it runs out or is recalled.
  claim every at, guest in old @guests {
    if old @ticks_done == 0
        or guest.held() >= guest.machine.target()
        or (old @grants)[at].is_recalled(guest.held()) {
      @guests[at].machine.target() >= @grants[at].due
    }
  }

  if @policy.lends {
    @grants = @grants_with_loans()
  } else {
    grant_dues(@dues(), @guests, edit @grants)
  }

  // Twins' grants are in order. Saying so before the guests run keeps the proof quick.
  prove every i, idler in @guests {
    every j, busier in @guests {
      if idler.machine.usage().is_idler_twin_of(busier.machine.usage()) {
        min(@grants[i].target, busier.machine.contract.limit) <= @grants[j].target
      }
    }
  }

  for edit guest in @guests { guest.workload.advance_to(@ticks_done) }
  run_guests(edit @guests, @grants)
  prove @guests.sum(guest => guest.machine.target()) == @grants.sum(grant => grant.target)
  @ticks_done += 1
}

// The next tick's targets if nothing is lent.
fn Simulation.dues(self) -> List<Pages> {
  targets.divide(@host, credit.demands(@guests.map(guest => guest.machine.usage())), @policy.tax)
}

// Without lending, each guest gets its due. None has anything to spare, so its need is its limit.
// The list is reused, since a new one would slow down a run of many quiet ticks.
fn grant_dues(dues: [Pages], guests: [Guest], edit grants: List<Grant>) {
  proved require dues.size == guests.size
  claim grants.size == dues.size and grants.sum(grant => grant.target) == dues.sum()
  claim every at, due in dues {
    grants[at] == Grant { due, need: guests[at].machine.contract.limit, target: due }
  }

  grants.clear()
  for at, due in dues {
    grants.push(Grant { due, need: guests[at].machine.contract.limit, target: due })
  }
}

fn Simulation.grants_with_loans(self) -> List<Grant> {
  claim result.size == @guests.size
  claim every at, due in @dues() { result[at].due == due }
  claim every at, guest in @guests {
    result[at].need >= min(guest.held() + guest.headroom, guest.machine.contract.limit)
  }

  claim every at, guest in @guests {
    if @ticks_done == 0 or guest.held() >= guest.machine.target() {
      result[at].need == guest.machine.contract.limit
    }
  }

  standings = @guests.map(guest => guest.standing(@ticks_done))
  prove standings.map(guest => guest.usage) == @guests.map(guest => guest.machine.usage())
  lending.divide(@host, standings, @policy.tax)
}

// What the guest has in the host's memory and swap, with any freed pages not yet handed back.
pub fn Guest.held(self) -> Pages { @machine.backing.backed }

fn Guest.standing(self, ticks_done: Int) -> Standing {
  last_target = if ticks_done > 0 { @machine.target() } else { none }
  Standing { usage: @machine.usage(), headroom: @headroom, held: @held(), last_target }
}

// A guest never holds more than its target, so within a tick they don't affect each other.
fn run_guests(edit guests: [Guest], grants: [Grant]) {
  proved require grants.size == guests.size and every at, guest in guests { guest.index == at }
  claim every at, guest in guests { guest.has_run((old guests)[at], grants[at].target) }

  efforts = guests.map(guest => guest.effort(grants[guest.index].target))
  if not schedule.is_worth_sharing(efforts) {
    for edit guest in guests { guest.run_tick(grants[guest.index].target) }
  } else if guests.size <= schedule.few_jobs {
    run_together(edit guests, grants)
  } else {
    run_longest_first(edit guests, grants, schedule.places(efforts))
  }
}

fn run_together(edit guests: [Guest], grants: [Grant]) {
  proved require grants.size == guests.size
  claim every at, guest in guests { guest.has_run((old guests)[at], grants[at].target) }

  bounds = List.filled_by(guests.size + 1, at => at)
  parallel.parts(edit guests, bounds, (at, edit part) => part[0].run_tick(grants[at].target))
}

fn run_longest_first(edit guests: [Guest], grants: [Grant], places: [Int]) {
  proved require grants.size == guests.size and every at, guest in guests { guest.index == at }
  claim every at, guest in guests { guest.has_run((old guests)[at], grants[at].target) }

  schedule.arrange(edit guests, guest => places[guest.index])
  guests.parallel_each((_, edit guest) => guest.run_tick(grants[guest.index].target))
  schedule.arrange(edit guests, guest => guest.index)
}

// Whether this is the same guest as `earlier`, after one more tick with the given target.
spec fn Guest.has_run(self, earlier: Guest, target: Pages) -> Bool {
  @index == earlier.index
    and @headroom == earlier.headroom
    and @machine.contract == earlier.machine.contract
    and @machine.driver == earlier.machine.driver
    and @machine.hands_back == earlier.machine.hands_back
    and @machine.sampler.size == earlier.machine.sampler.size
    and @machine.target() == target
    and @machine.targets == earlier.machine.targets + [target]
}

fn Guest.effort(self, target: Pages) -> F64 {
  reclaimed = max(@machine.backing.resident - target, @machine.frames_to_hand_back())
  @workload.effort(target) + workload.effort_of_miss * F64(reclaimed) + F64(@machine.sampler.size)
}

fn Guest.run_tick(edit self, target: Pages) {
  claim @has_run(old self, target)

  if @machine.needs_more_detail(target) { @start_over() }
  if @machine.can_need_more_detail() { @past_targets.push(u32(target)) }
  @machine.set_target(target)
  @workload.play(edit @machine)
}

// Repeats the ticks so far on a machine that stores everything. This happens at most once.
fn Guest.start_over(edit self) {
  proved require @machine.can_need_more_detail()
  claim @machine.backing.lineup.detail is :everything
  claim @machine.contract == old @machine.contract and @machine.driver == old @machine.driver
  claim @machine.hands_back == old @machine.hands_back
  claim @machine.sampler.size == old @machine.sampler.size

  // The new machine is given the same targets as the old one, in the same order.
  claim @machine.targets == old @machine.targets

  @machine = @machine.in_full_detail()
  @workload.rewind()
  past_targets = replace(edit @past_targets, [])
  for tick, target in past_targets {
    @workload.advance_to(tick)
    @machine.set_target(target)
    @workload.play(edit @machine)
  }

  @workload.advance_to(past_targets.size)
}
