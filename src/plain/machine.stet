// One virtual machine: a guest's kernel on top of the host's backing. Each layer pages without
// knowing what the other has done, and this is where that waste is counted.
//
// This folder is the plain version, with a table for every question. Only tests use it, to check
// the fast one in the folder above.
import random
import ./backing { Backing }
import ../credit { Usage }
import ./kernel { Kernel }
import ../machine { Driver }
import ../pages { Frame, Page, Pages }
import ./sampler { SampleSize, Sampler }
import ../targets { Contract }

pub type Machine {
  pub readonly contract: Contract,
  pub readonly driver: Driver,
  hands_back: Bool,  // Whether the run asks its driver to give freed memory back.
  pub readonly kernel: Kernel,
  pub readonly backing: Backing,
  pub readonly sampler: Sampler,
  pub readonly touches: Int = 0,
  pub readonly swapped_twice: Int = 0,
}
  claim @kernel.lineup.frames.size == @contract.memory
  claim @backing.lineup.frames.size == @contract.memory

  // The balloon leaves the guest its minimum, and that's the minimum which the host keeps for it.
  claim @kernel.usable >= @contract.minimum and @backing.minimum == @contract.minimum

  // A ballooned frame is neither in the host's swap nor in the memory that the host swaps from.
  claim every frame: Frame {
    if @kernel.is_ballooned(frame) { not @backing.holds(frame) }
  }

// The workload may use the pages from 0 up to `page_count`. The target starts at the minimum.
pub fn Machine.new(
  contract: Contract,
  driver: Driver,
  page_count: Pages,
  samples: SampleSize,
  seed: u64,
  hands_back: Bool = false,
) -> Machine {
  Machine {
    contract,
    driver,
    hands_back,
    kernel: Kernel.new(contract.memory, page_count),
    backing: Backing.new(contract.memory, contract.minimum, random.stream(seed, 0)),
    sampler: Sampler.new(contract.memory, samples, random.stream(seed, 1)),
  }
}

pub fn Machine.target(self) -> Pages { @backing.target }

pub fn Machine.usage(self) -> Usage {
  Usage { contract: @contract, estimate: @sampler.estimate, credit: @sampler.credit }
}

// Hands back freed memory, and moves the balloon toward the target, as far as the driver does
// either. The host swaps out the rest.
pub fn Machine.set_target(edit self, target: Pages) {
  require @contract.minimum <= target <= @contract.limit
  claim @target() == target and @kernel.usable >= target

  // A higher target applies at once, since giving up frames may make the host read pages back.
  if target > @target() { @backing.set_target(target) }
  if @hands_back and @driver.max_size > 0 and @driver.pages_per_tick > 0 { @hand_back() }
  wanted = min(@contract.memory - target, @driver.max_size)
  if wanted < @kernel.balloon() {
    @kernel.deflate(@kernel.balloon() - wanted)
  } else {
    for _ in 0..min(wanted - @kernel.balloon(), @driver.pages_per_tick) { @inflate() }
  }

  @backing.set_target(target)
}

pub fn Machine.begin_tick(edit self) {
  @sampler.begin_tick(@kernel.lineup.frames[..@kernel.usable])
}

pub fn Machine.end_tick(edit self) { @sampler.end_tick() }

pub inline fn Machine.touch(edit self, page: Page) {
  frame = @kernel.reference(page) else @page_in(page)
  @backing.touch(frame)
  @sampler.touch(frame)
  @touches += 1
}

pub fn Machine.free(edit self, page: Page) { @kernel.free(page) }

fn Machine.page_in(edit self, page: Page) -> Frame {
  claim not @kernel.is_ballooned(result)

  if not @kernel.is_full() { return @kernel.load(page) }
  frame = @kernel.replace(page)
  @write_to_guest_swap(frame)
  frame
}

// The host drops the free frames, in the order that the balloon would take them.
fn Machine.hand_back(edit self) {
  for frame in reverse @kernel.lineup.frames[@kernel.in_use..@kernel.usable] {
    @backing.discard(frame)
  }
}

fn Machine.inflate(edit self) {
  proved require @kernel.usable > @contract.minimum
  claim @kernel.usable == old @kernel.usable - 1

  if @kernel.is_full() { @write_to_guest_swap(@kernel.evict()) }
  @backing.discard(@kernel.inflate())
}

// The guest has to read a frame to write it out. If the host had swapped that frame, it now reads
// it back only for the guest to put it on disk again. The sampler doesn't count this as use.
fn Machine.write_to_guest_swap(edit self, frame: Frame) {
  proved require not @kernel.is_ballooned(frame)

  if @backing.is_swapped(frame) { @swapped_twice += 1 }
  @backing.touch(frame)
}
