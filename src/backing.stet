// The host's side of one guest: which of its frames are in real memory, and which in the host's
// swap. The host can't tell what a frame holds, so it swaps frames at random.
//
// The frames stand in a lineup of two runs: the resident ones, and the swapped ones from `resident`
// up to `backed`.
import random
import ./lineup { Lineup }
import ./page_table { Entry, PageTable }
import ./pages { Page, Pages }

pub type Backing {
  lineup: Lineup,
  pub readonly resident: Pages = 0,
  pub readonly backed: Pages = 0,
  pub readonly minimum: Pages,
  pub readonly limit: Pages,
  rng: random.Rng,
  pub readonly faults: Int = 0,  // Frames read back from the host's swap.
  pub readonly swap_outs: Int = 0,
}
  tested claim @resident <= @backed
  tested claim 1 <= @minimum <= @limit and @resident <= @limit

  // A guest that holds less than its minimum has nothing in the host's swap.
  tested claim @resident >= @minimum or @resident == @backed

pub fn Backing.new(take lineup: Lineup, minimum: Pages, take rng: random.Rng) -> Backing {
  require minimum >= 1

  Backing { lineup, minimum, limit: minimum, rng }
}

pub fn Backing.swapped(self) -> Int { @backed - @resident }

// Backs a frame that the host kept nothing for.
pub inline fn Backing.add(edit self, frame: Page, edit table: PageTable) {
  @make_resident(frame, @backed, edit table)
}

// Reads a swapped frame back. The caller updates the frame's own entry.
pub inline fn Backing.read_back(edit self, frame: Page, edit table: PageTable) {
  require @resident < @backed

  @faults += 1
  @make_resident(frame, @lineup.position_of(frame) else @resident, edit table)
}

// Makes a free frame resident, which has no entry to say whether it is.
pub fn Backing.touch_free(edit self, frame: Page, edit table: PageTable) {
  if @lineup.position_of(frame) is some(position) and position >= @resident {
    @read_back(frame, edit table)
  }
}

// At the limit, another of the guest's frames is swapped out, and takes this one's position.
inline fn Backing.make_resident(edit self, frame: Page, position: Pages, edit table: PageTable) {
  require @resident <= position <= @backed

  if position == @backed { @backed += 1 }
  if @resident < @limit {
    @lineup.move(frame, position, @resident)
    @resident += 1
  } else {
    to = @rng.below(@resident)
    table.update(@lineup.frame_at(to), Entry.swapped_by_host)
    @lineup.move(frame, position, to)
    @swap_outs += 1
  }
}

// These two follow the kernel as it gives a frame to another page.
pub inline fn Backing.rename(edit self, frame: Page, page: Page) { @lineup.rename(frame, page) }

pub fn Backing.exchange_names(edit self, frame: Page, other: Page) {
  @lineup.exchange_names(frame, other)
}

// Drops a frame that the balloon has taken, from memory or from swap, without writing it anywhere.
pub inline fn Backing.discard(edit self, frame: Page, edit table: PageTable) {
  require @backed > 0
  tested claim @backed == old @backed - 1 and @swap_outs == old @swap_outs

  var position: Pages = @lineup.position_of(frame) else 0
  if position < @resident {
    @resident -= 1
    @lineup.move(frame, position, @resident)
    position = @resident
  }

  @backed -= 1
  @lineup.move(frame, position, @backed)

  // The balloon can't tell which frames are resident, so it may cut into the minimum when the host
  // has already swapped the guest down to it. The guest then gets a swapped frame back.
  if @resident < @minimum and @resident < @backed {
    table.update(@lineup.frame_at(@resident), Entry.read_back_by_host)
    @resident += 1
    @faults += 1
  }
}

// Swaps out whatever the guest holds beyond the new limit, and no more.
pub fn Backing.set_limit(edit self, limit: Pages, edit table: PageTable) {
  require limit >= @minimum
  tested claim @limit == limit and @resident == min(old @resident, limit)
  tested claim @swap_outs - old @swap_outs == old @resident - @resident and @backed == old @backed

  while @resident > limit {
    position = @rng.below(@resident)
    table.update(@lineup.frame_at(position), Entry.swapped_by_host)
    @resident -= 1
    @lineup.move(@lineup.frame_at(@resident), @resident, position)
    @swap_outs += 1
  }

  @limit = limit
}
