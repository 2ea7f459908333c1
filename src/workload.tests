import ./machine { Driver }
import ./plain/machine as plain_machine
import ./targets { Contract }

fn contract_of(memory: Pages) -> Contract {
  Contract { memory, minimum: memory, limit: memory, shares: 1 }
}

fn machine_of(memory: Pages, footprint: Footprint) -> Machine {
  Machine.new(contract_of(memory), Driver {}, footprint, 1, 1)
}

test "random touches stay in their range, and reach all of it" {
  step = Step {
    ticks: Range { from: 0, to: 1 },
    action: :random(2 * draws.block_size + 1),
    pages: Range { from: 5, to: 15 },
  }

  var workload = Workload.new([step], [], random.new(1))
  var machine = machine_of(20, workload.footprint)
  workload.advance_to(0)
  workload.play(edit machine)
  expect (machine.touches, machine.used, machine.kernel.in_use)
    == (2 * draws.block_size + 1, 10, 10)
}

type Few = Int where 0 <= it < 5
data SmallStep { tick: Few, more_ticks: Few, page: Few, more_pages: Few, is_free: Bool }

fn SmallStep.step(self) -> Step {
  Step {
    ticks: Range { from: @tick, to: @tick + 1 + @more_ticks },
    action: if @is_free { :free } else { :touch },
    pages: Range { from: 3 * @page, to: 3 * @page + 1 + @more_pages },
  }
}

test "it agrees with trying every step in every tick" (small_steps: List<SmallStep>) {
  steps = small_steps.map(small => small.step())
  var workload = Workload.new(steps, [], random.new(1))
  var machine = machine_of(4, workload.footprint)
  var plain = plain_machine.Machine.new(contract_of(4), Driver {}, 20, 1, 1)
  for tick in 0..10 {
    var touched = Set<Int>()
    due = steps.filter(step => step.ticks.from <= tick < step.ticks.to)
    for step in due {
      for number in step.pages.from..step.pages.to {
        if step.action is :free {
          plain.free(Page(number))
        } else {
          plain.touch(Page(number))
          touched.add(number)
        }
      }
    }

    workload.advance_to(tick)
    workload.play(edit machine)
    expect due.is_empty() or tick < workload.end
    expect (machine.used, machine.touches) == (touched.size, plain.touches)
    expect machine.kernel.in_use == plain.kernel.in_use
    expect machine.guest_faults == plain.kernel.faults
    expect machine.kernel.swap_outs == plain.kernel.swap_outs
  }
}

// Ranges of up to 4096 pages, so that some touches are listed, and the ranges of others are swept.
data WideStep { tick: Few, more_ticks: Few, page: Few, width: Few, touches: u8 }

fn WideStep.step(self) -> Step {
  Step {
    ticks: Range { from: @tick, to: @tick + 1 + @more_ticks },
    action: :random(Int(@touches) % 40),
    pages: Range { from: 1001 * @page, to: 1001 * @page + (1 << (3 * @width)) },
  }
}

test "each page that a tick touches is counted once, wherever it lies" (
  wide_steps: List<WideStep>,
  seed: u64,
) {
  steps = wide_steps.map(wide => wide.step())
  var workload = Workload.new(steps, [], random.new(seed)), rng = random.new(seed)
  var machine = machine_of(50, workload.footprint)
  for tick in 0..10 {
    var touched = Set<Int>()
    for step in steps {
      if step.ticks.from <= tick < step.ticks.to and step.action is :random(count) {
        for _ in 0..count { touched.add(step.pages.from + rng.below(step.pages.size())) }
      }
    }

    workload.advance_to(tick)
    workload.play(edit machine)
    expect machine.used == touched.size
  }
}
