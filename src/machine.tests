import bitset { BitSet }
import random
import ./comparing { figures, plain_figures }
import ./plain/machine as plain

const no_driver = Driver { max_size: 0 }

// Returns a machine of 100 frames, all of which hold a page. Its workload has 200 pages.
fn full_machine(driver: Driver, hands_back: Bool = false) -> Machine {
  contract = Contract { memory: 100, minimum: 1, limit: 100, shares: 1 }
  footprint = Footprint { page_count: 200, has_frees: true }
  var machine = Machine.new(contract, driver, footprint, 10, 1, hands_back)
  machine.set_target(100)
  machine.touch_range(0, 100)
  machine
}

fn Machine.touch_range(edit self, from: Int, to: Int) {
  @touch_all(List.filled_by(to - from, at => Page(from + at)))
}

fn Machine.swap_outs(self) -> (Int, Int) { (@kernel.swap_outs, @backing.swap_outs) }

test "a balloon makes the guest swap, and the host doesn't" {
  var machine = full_machine(Driver {})
  machine.set_target(60)
  expect (machine.kernel.balloon(), machine.backing.resident) == (40, 60)
  expect machine.swap_outs() == (40, 0)
}

test "a balloon takes free memory for nothing, where the host would swap it" {
  has_driver = each(true, false)
  var machine = full_machine(if has_driver { Driver {} } else { no_driver })
  for number in 0..40 { machine.free(Page(number)) }
  machine.set_target(60)
  expect machine.swap_outs() == (0, if has_driver { 0 } else { 40 })
}

test "freed memory is handed back with no balloon or swapping, and can be used again" {
  var machine = full_machine(Driver { max_size: 1, pages_per_tick: 1 }, hands_back: true)
  for number in 0..40 { machine.free(Page(number)) }
  machine.set_target(100)
  expect (machine.kernel.balloon(), machine.backing.resident) == (0, 60)
  machine.touch_range(0, 100)
  expect machine.backing.resident == 100 and machine.swap_outs() == (0, 0)
  expect (machine.guest_faults, machine.backing.faults) == (0, 0)
}

test "the host swaps what a small or a slow balloon leaves" {
  var machine = full_machine(each(Driver { max_size: 15 }, Driver { pages_per_tick: 15 }))
  machine.set_target(60)
  expect (machine.kernel.balloon(), machine.backing.resident) == (15, 60)
  expect machine.swap_outs() == (15, 25)
}

// This is the one way for the host to swap in a tick whose balloon reaches its target.
test "a late balloon costs the host a write, to read back a page that the guest evicts" {
  var machine = full_machine(Driver { pages_per_tick: 40 })
  machine.set_target(20)
  expect machine.swap_outs() == (40, 40)
  machine.set_target(20)
  expect machine.kernel.usable == 20 and machine.swap_outs() == (80, 41)
  machine.touch_range(0, 200)
  machine.set_target(10)
  expect machine.backing.swap_outs == 41
}

test "the host doesn't swap for a late balloon if the target has risen" {
  var machine = full_machine(Driver { pages_per_tick: 40 })
  machine.set_target(1)
  expect machine.swap_outs() == (40, 59)
  machine.set_target(30)
  expect machine.kernel.usable == 30 and machine.swap_outs() == (70, 59)
}

test "a higher target deflates the balloon at once" {
  var machine = full_machine(Driver { pages_per_tick: 10 })
  for _ in 0..4 { machine.set_target(60) }
  expect machine.kernel.balloon() == 40
  machine.set_target(95)
  expect machine.kernel.balloon() == 5
}

test "a page that the host swapped is swapped twice when the guest evicts it" {
  var machine = full_machine(no_driver)
  machine.set_target(1)
  machine.touch_all([99])
  faults = machine.backing.faults

  // Only page 99 is resident, and the guest evicts pages 0 to 49.
  machine.touch_range(100, 150)
  expect machine.swapped_twice == 50 and machine.backing.faults == faults + 50
  expect (machine.kernel.swap_outs, machine.guest_faults) == (50, 0)
}

// Runs the fast machine and the plain one through the same random ticks. The seed also chooses the
// kind of guest, so that each of the host's levels of detail comes up.
fn expect_same_as_plain(memory: Pages, seed: u64, ticks: Int, hands_back: Bool = false) {
  var rng = random.new(seed)
  contract = Contract {
    memory,
    minimum: 1 + rng.below(memory.ceil_div(2)),
    limit: memory,
    shares: 1,
  }

  drivers = [
    Driver {},
    no_driver,
    Driver { max_size: rng.below(memory + 1) },
    Driver { pages_per_tick: rng.below(1 + memory / 8) },
  ]

  driver = drivers[rng.below(drivers.size)]
  page_count = if rng.chance(0.5) { memory } else { 1 + rng.below(3 * memory) }
  has_frees = rng.chance(0.4) or hands_back
  samples = 1 + rng.below(min(2 * memory, 200))
  footprint = Footprint { page_count, has_frees }
  var fast = Machine.new(contract, driver, footprint, samples, seed, hands_back)
  if fast.backing.lineup.detail is :everything and rng.chance(0.5) {
    fast = Machine.with_detail(:positions, contract, driver, footprint, samples, seed, hands_back)
  }

  fast.slots_per_watched = 1 << rng.below(5)  // Even a small guest then opens windows.
  var slow = plain.Machine.new(contract, driver, page_count, samples, seed, hands_back)
  for _ in 0..ticks {
    target = if rng.chance(0.2) { contract.minimum } else { rng.between(contract.minimum, memory) }
    if fast.needs_more_detail(target) { return }  // simulation.tests starts over.
    fast.set_target(target)
    slow.set_target(target)
    fast.begin_tick()
    slow.begin_tick()
    var touched = BitSet.new(), trail = Trail.new()
    for _ in 0..rng.below(6) {
      from = if rng.chance(0.5) { 0 } else { rng.below(page_count) }
      count = if rng.chance(0.5) { page_count - from } else { 1 + rng.below(page_count - from) }
      pages = if rng.chance(0.3) {
        List.filled_by(count, at => Page(from + at))
      } else {
        List.filled_by(rng.below(page_count + 3 * group_size), _ => Page(from + rng.below(count)))
      }

      if has_frees and rng.chance(0.3) {
        for page in pages[..rng.below(pages.size + 1)] {
          fast.free(page)
          slow.free(page)
        }
      } else {
        fast.touch_all(pages)
        if trail.add(pages.size, Range { from, to: from + count }) is :by_list { trail.list(pages) }
        for page in pages {
          slow.touch(page)
          touched.add(Int(page))
        }
      }

      expect figures(fast) == plain_figures(slow)
    }

    fast.end_tick(trail)
    slow.end_tick()
    expect figures(fast) == plain_figures(slow) and fast.used == touched.count()
  }
}

test "a small guest does just what a plain one does" (size: u8, seed: u64) {
  expect_same_as_plain(1 + Int(size) % 40, seed, ticks: 20)
}

test "a guest with windows does just what a plain one does" (size: u8, seed: u64) {
  expect_same_as_plain(100 + 3 * Int(size), seed, ticks: 10)
}

test "a guest that hands back does just what a plain one does" (size: u8, seed: u64) {
  expect_same_as_plain(each(1 + Int(size) % 40, 100 + Int(size)), seed, ticks: 12, hands_back: true)
}

// A window opens here while the hand is past the last slot, and the guest grows before it evicts.
test "opening a window doesn't move the hand" {
  expect_same_as_plain(112, 2_085_956_723_163_875_045, ticks: 10)
}

test "a large guest does just what a plain one does" (seed: u64) {
  expect_same_as_plain(5000, seed, ticks: 5)
}
