const no_driver = Driver { max_size: 0 }

// Returns a machine of 100 frames, all of which hold a page. Its workload has 200 pages.
fn full_machine(driver: Driver, minimum: Pages = 1) -> Machine {
  contract = Contract { memory: 100, minimum, limit: 100, shares: 1 }
  var machine = Machine.new(contract, driver, 200, 10, 1)
  machine.set_target(100)
  machine.touch_range(0, 100)
  machine
}

fn Machine.touch_range(edit self, from: Int, to: Int) {
  for number in from..to { @touch(Page(number)) }
}

fn Machine.swap_outs(self) -> (Int, Int) { (@kernel.swap_outs, @backing.swap_outs) }

test "a balloon makes the guest swap, and the host doesn't" {
  var machine = full_machine(Driver {})
  machine.set_target(60)
  expect (machine.kernel.balloon(), machine.backing.resident) == (40, 60)
  expect machine.swap_outs() == (40, 0)
}

test "a balloon takes free memory for nothing, where the host would swap it" {
  has_driver = each(true, false)
  var machine = full_machine(if has_driver { Driver {} } else { no_driver })
  for number in 0..40 { machine.free(Page(number)) }
  machine.set_target(60)
  expect machine.swap_outs() == (0, if has_driver { 0 } else { 40 })
}

test "the host swaps what a small or a slow balloon leaves" {
  var machine = full_machine(each(Driver { max_size: 15 }, Driver { pages_per_tick: 15 }))
  machine.set_target(60)
  expect (machine.kernel.balloon(), machine.backing.resident) == (15, 60)
  expect machine.swap_outs() == (15, 25)
}

test "a higher target deflates the balloon at once" {
  var machine = full_machine(Driver { pages_per_tick: 10 })
  for _ in 0..4 { machine.set_target(60) }
  expect machine.kernel.balloon() == 40
  machine.set_target(95)
  expect machine.kernel.balloon() == 5
}

test "a page that the host swapped is swapped twice when the guest evicts it" {
  var machine = full_machine(no_driver)
  machine.set_target(1)
  machine.touch(99)
  faults = machine.backing.faults

  // Only page 99 is resident, and the guest evicts pages 0 to 49.
  machine.touch_range(100, 150)
  expect machine.swapped_twice == 50 and machine.backing.faults == faults + 50
  expect (machine.kernel.swap_outs, machine.kernel.faults) == (50, 0)
}

test "a balloon that arrives after the host has swapped makes pages swap twice" {
  var machine = full_machine(Driver { pages_per_tick: 1 })
  machine.set_target(1)
  for _ in 0..98 {
    swapped = machine.backing.swapped_set()
    before = machine.swapped_twice
    machine.set_target(1)
    expect machine.swapped_twice == before + Int(swapped.has(machine.ballooned()[0]))
  }

  expect machine.swapped_twice > 90 and machine.backing.swapped() == 0
}

fn Backing.swapped_set(self) -> Set<Frame> { Set.of(@lineup.frames[@resident..@backed]) }

// The frame that the balloon took last comes first.
fn Machine.ballooned(self) -> [Frame] { @kernel.lineup.frames[@kernel.usable..] }

type Few = Int where 0 <= it < 12
type Target = Int where 3 <= it <= 8
type Step = touch(Few) | touch_up_to(Few) | free(Few) | set_target(Target)

fn Machine.checked_touch(edit self, page: Page) {
  before = copy self
  @touch(page)
  var kernel = copy @kernel
  frame = kernel.reference(page) else panic("a page that was just touched has a frame")
  was_swapped = before.backing.swapped_set().has(frame)
  did_evict = @kernel.swap_outs > before.kernel.swap_outs
  expect @backing.is_resident(frame) and not @ballooned().has(frame)
  expect @backing.faults == before.backing.faults + Int(was_swapped)
  expect @swapped_twice == before.swapped_twice + Int(was_swapped and did_evict)
}

test "the rules hold after every step" (steps: List<Step>, size: Few, speed: Few, seed: u8) {
  driver = Driver { max_size: size, pages_per_tick: speed }
  contract = Contract { memory: 8, minimum: 3, limit: 8, shares: 1 }
  var machine = Machine.new(contract, driver, 12, 4, seed, hands_back: each(false, true))
  machine.set_target(8)
  for step in steps {
    match step {
      :touch(number) => machine.checked_touch(Page(number))
      :touch_up_to(last) => for number in 0..=last { machine.checked_touch(Page(number)) }
      :free(number) => machine.free(Page(number))
      :set_target(target) => machine.set_target(target)
    }

    backing = machine.backing
    expect machine.ballooned().all(frame => not backing.is_resident(frame))
    expect machine.ballooned().all(frame => not backing.is_swapped(frame))
    expect machine.kernel.balloon() <= min(size, 8 - machine.target())
    expect backing.resident <= machine.target()
    expect backing.resident >= 3 or backing.swapped() == 0

    // A driver that can take all 5 pages above the minimum in one tick leaves the host no work.
    if size >= 5 and speed >= 5 { expect backing.swap_outs == 0 and machine.swapped_twice == 0 }
  }
}
