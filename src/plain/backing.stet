// The host's side of one guest: which of its frames are in real memory, and which in the host's
// swap. The host can't tell what a frame holds, so it swaps frames at random.
import random
import ./lineup { Lineup }
import ../pages { Frame, Pages }

// The lineup has three runs: the resident frames, the swapped ones from `resident`, and from
// `backed` those that the host keeps nothing for.
pub type Backing {
  pub readonly lineup: Lineup,
  pub readonly resident: Pages = 0,
  pub readonly backed: Pages = 0,
  pub readonly minimum: Pages,
  pub readonly target: Pages,
  rng: random.Rng,
  pub readonly faults: Int = 0,  // Frames read back from the host's swap.
  pub readonly swap_outs: Int = 0,
}
  claim @resident <= @backed <= @lineup.frames.size
  claim 1 <= @minimum <= @target and @resident <= @target

  // A guest that holds less than its minimum has nothing in the host's swap.
  claim @resident >= @minimum or @resident == @backed

pub fn Backing.new(memory: Pages, minimum: Pages, take rng: random.Rng) -> Backing {
  require minimum >= 1

  Backing { lineup: Lineup.new(memory), minimum, target: minimum, rng }
}

// Whether the frame is in the host's memory or in its swap.
pub spec fn Backing.holds(self, frame: Frame) -> Bool { @lineup.is_before(frame, @backed) }

pub fn Backing.is_resident(self, frame: Frame) -> Bool { @lineup.position_of(frame) < @resident }

pub fn Backing.is_swapped(self, frame: Frame) -> Bool {
  @resident <= @lineup.position_of(frame) < @backed
}

pub fn Backing.swapped(self) -> Int { @backed - @resident }

// Makes a frame resident. At the target, another of the guest's frames is swapped out for it.
pub inline fn Backing.touch(edit self, frame: Frame) {
  claim @is_resident(frame)
  claim every other: Frame { @holds(other) == (other == frame or (old self).holds(other)) }

  if not @is_resident(frame) { @bring_in(frame) }
}

fn Backing.bring_in(edit self, frame: Frame) {
  proved require not @is_resident(frame)

  if @is_swapped(frame) {
    @faults += 1
  } else {
    @lineup.move(frame, @backed)
    @backed += 1
  }

  if @resident < @target {
    @lineup.move(frame, @resident)
    @resident += 1
  } else {
    @lineup.move(frame, @rng.below(@resident))  // The displaced frame lands in the swapped run.
    @swap_outs += 1
  }
}

// Drops a frame that the guest has given up, from memory or from swap, without writing it anywhere.
pub fn Backing.discard(edit self, frame: Frame) {
  claim every other: Frame {
    @holds(other) == (other != frame and (old self).holds(other))
  }

  claim @swap_outs == old @swap_outs

  if @lineup.position_of(frame) >= @backed { return }
  if @is_resident(frame) {
    @resident -= 1
    @lineup.move(frame, @resident)
  }

  @backed -= 1
  @lineup.move(frame, @backed)

  // The guest can't tell which frames are resident, so one that it hands back or gives to its
  // balloon may cut into the minimum, if the host has already swapped it down to that. The guest
  // then gets a swapped frame back.
  if @resident < @minimum and @resident < @backed {
    @resident += 1
    @faults += 1
  }
}

// Swaps out whatever the guest holds beyond the new target, and no more.
pub fn Backing.set_target(edit self, target: Pages) {
  require target >= @minimum
  claim @target == target and @resident == min(old @resident, target)
  claim @swap_outs - old @swap_outs == old @resident - @resident
  claim every frame: Frame { @holds(frame) == (old self).holds(frame) }

  while @resident > target {
    victim = @lineup.frames[@rng.below(@resident)]
    @resident -= 1
    @lineup.move(victim, @resident)
    @swap_outs += 1
  }

  @target = target
}
