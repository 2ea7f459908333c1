// The host's side of one guest: which of its frames are in real memory, and which in the host's
// swap. The host can't tell what a frame holds, so it swaps frames at random.
//
// The lineup has the resident frames, and then the swapped ones from `resident` up to `backed`.
import random
import cpu/simd512
import ./dice { Dice }
import ./lineup { Lineup }
import ./page_table { Entry, PageTable, max_watched }
import ./pages { Page, Pages, lookahead }
import ./window { Window }

const batch_size = 128

pub type Backing {
  pub readonly lineup: Lineup,
  pub readonly resident: Pages = 0,
  pub readonly backed: Pages = 0,
  pub readonly minimum: Pages,
  pub readonly limit: Pages,
  dice: Dice,
  window: Window = Window.new(),  // The frames that the upcoming rolls will swap out.
  window_taken: Size = 0,
  pub readonly faults: Int = 0,  // Frames read back from the host's swap.
  pub readonly swap_outs: Int = 0,
}
  claim @resident <= @backed
  claim 1 <= @minimum <= @limit and @resident <= @limit

  // A guest that holds less than its minimum has nothing in the host's swap.
  claim @resident >= @minimum or @resident == @backed

pub fn Backing.new(take lineup: Lineup, minimum: Pages, take rng: random.Rng) -> Backing {
  require minimum >= 1

  Backing { lineup, minimum, limit: minimum, dice: Dice.new(rng) }
}

pub fn Backing.swapped(self) -> Int { @backed - @resident }

pub inline fn Backing.is_watching(self) -> Bool { @window.is_open() }

pub inline fn Backing.victims_left(self) -> Int { @window.size - @window_taken }

// Watches up to `size` of the next victims. The guest has to be at its limit.
pub simd fn Backing.open_window(edit self, size: Int, edit table: PageTable) {
  if @is_watching() { @close_window(edit table) }
  @dice.roll_ahead(@resident)
  rolls = @dice.upcoming()
  for at in 0..min(min(size, max_watched), rolls.size) {
    if at + 3 * lookahead < rolls.size {
      @lineup.prefetch_at(rolls[at + 3 * lookahead])
      table.prefetch(@lineup.frame_at(rolls[at + lookahead]))
    }

    if not @window.add(@lineup.frame_at(rolls[at]), edit table) { break }
  }
}

pub simd fn Backing.close_window(edit self, edit table: PageTable) {
  simd512.enable()
  @window.close(@window_taken, edit table, Entry.swapped_by_host)
  @window_taken = 0
}

// Makes frames resident that weren't, for a lineup that stores no positions. `added` of them
// weren't backed, and the rest were swapped. They have to fit below the limit or in the window.
pub inline fn Backing.bring_in_all(edit self, frames: [Page], added: Size) {
  require added <= frames.size <= added + @swapped()
  require @resident == @limit or @resident + frames.size <= @limit

  if @resident < @limit {
    @lineup.append(@resident, frames)
    @resident += frames.size
  } else {
    rolls = @dice.upcoming()[..frames.size]
    for at, frame in frames { @lineup.bring_in(frame, none, rolls[at]) }
    @dice.skip(frames.size)
    @window_taken += frames.size
    @swap_outs += frames.size
  }

  @backed += added
  @faults += frames.size - added
}

// The window's victim that comes this many after the next one, if it has one.
pub inline fn Backing.later_victim(self, distance: Int) -> Page? {
  @window.pages[..@window.size].get(@window_taken + distance)
}

// Backs a frame that the host kept nothing for.
pub inline fn Backing.add(edit self, frame: Page, edit table: PageTable) {
  @make_resident(frame, true, edit table)
}

// Reads a swapped frame back. The caller updates the frame's own entry.
pub inline fn Backing.read_back(edit self, frame: Page, edit table: PageTable) {
  @faults += 1
  @make_resident(frame, false, edit table)
}

// For a frame that has no page, and so no entry to say whether it's swapped.
pub inline fn Backing.is_swapped(self, frame: Page) -> Bool {
  @resident < @backed and (@lineup.position_of(frame, @resident) else @resident) >= @resident
}

// At the limit, another of the guest's frames is swapped out, and takes this one's position.
inline fn Backing.make_resident(edit self, frame: Page, is_new: Bool, edit table: PageTable) {
  require is_new or @resident < @backed

  new_at = if is_new { @backed } else { none }
  if is_new { @backed += 1 }
  if @resident < @limit {
    @lineup.bring_in(frame, new_at, @resident)
    @resident += 1
  } else {
    to = @dice.roll(@resident)
    if @window.is_open() {
      @window_taken += 1
    } else {
      table.update(@lineup.frame_at(to), Entry.swapped_by_host)
    }

    @lineup.bring_in(frame, new_at, to)
    @swap_outs += 1
  }
}

// These two follow the kernel as it gives a frame to another page.
pub inline fn Backing.rename(edit self, frame: Page, page: Page) {
  @lineup.rename(frame, page, @resident)
}

pub fn Backing.exchange_names(edit self, frame: Page, other: Page) {
  @lineup.exchange_names(frame, other, @resident)
}

// Making up for a discarded frame takes the order of the swapped ones, which may not be stored.
pub spec fn Backing.can_discard(self, count: Int) -> Bool {
  count <= 0 or @lineup.detail is :everything or @swapped() == 0 or @resident - count >= @minimum
}

// Drops a frame that the balloon has taken, from memory or from swap, without writing it anywhere.
pub inline fn Backing.discard(edit self, frame: Page, edit table: PageTable) {
  require @backed > 0
  proved require @can_discard(1)
  claim @backed == old @backed - 1 and @swap_outs == old @swap_outs

  var position: Pages = @lineup.position_of(frame, @resident) else @resident
  if not @is_swapped(frame) {
    @resident -= 1
    @lineup.take_out(position, @resident)
    position = @resident
  }

  @backed -= 1
  if @lineup.detail is :everything { @lineup.take_out(position, @backed) }

  // The balloon can't tell which frames are resident, so it may cut into the minimum when the host
  // has already swapped the guest down to it. The guest then gets a swapped frame back.
  if @resident < @minimum and @resident < @backed {
    prove @lineup.detail is :everything  // Otherwise the machine would have started over.
    table.update(@lineup.frame_at(@resident), Entry.read_back_by_host)
    @resident += 1
    @faults += 1
  }
}

// Does the same for frames that the guest has just written to its swap. It had to read each one to
// do that, so this returns how many of them the host read back first.
pub simd fn Backing.discard_evicted(edit self, frames: [Page], edit table: PageTable) -> Int {
  proved require @can_discard(frames.size)
  claim @backed == old @backed - frames.size
  claim @resident >= old @resident - frames.size and @swapped() <= old @swapped()
  claim if old @swapped() == 0 or old @backed <= @limit { @swap_outs == old @swap_outs }

  if @lineup.detail is :counts and @swapped() == 0 {
    (@resident, @backed) = (@resident - frames.size, @backed - frames.size)
    return 0
  }

  var read = 0
  for frame in frames { @lineup.prefetch_first(frame) }
  for frame in frames { @lineup.prefetch_second(frame) }
  for at, frame in frames {
    invariant @resident >= old @resident - at and @swapped() <= old @swapped()

    if @resident > lookahead {
      @lineup.prefetch_first(@lineup.frame_at(@resident - lookahead))
    }

    if @is_swapped(frame) {
      @read_back(frame, edit table)
      read += 1
    }

    @discard(frame, edit table)
  }

  read
}

// Swaps out whatever the guest holds beyond the new limit, and no more.
pub simd fn Backing.set_limit(edit self, limit: Pages, edit table: PageTable) {
  require limit >= @minimum
  claim @limit == limit and @resident == min(old @resident, limit)
  claim @swap_outs - old @swap_outs == old @resident - @resident and @backed == old @backed

  while @resident > limit {
    count = min(@resident - limit, batch_size)
    var positions = [u32(0); batch_size]
    for at in 0..count {
      positions[at] = u32(@dice.roll(@resident - at))
      @lineup.prefetch_at(positions[at])
    }

    for at in 0..count {
      victim = @lineup.frame_at(positions[at])
      table.prefetch(victim)
      if @lineup.detail is :everything { @lineup.prefetch_first(victim) }
      @lineup.prefetch_first(@lineup.frame_at(@resident - 1 - at))
    }

    for position in positions[..count] {
      table.update(@lineup.frame_at(position), Entry.swapped_by_host)
      @resident -= 1
      @lineup.take_out(position, @resident)
    }

    @swap_outs += count
  }

  @limit = limit
}
