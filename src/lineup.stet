// The order that the host keeps a guest's frames in, which decides what it swaps at random. As in
// the kernel, a frame goes by the name of its page.
//
// It has two runs: the resident frames, and then the swapped ones. Each part of it that's stored
// costs a cache miss or two for every fault, so a guest stores only what its results depend on.
import ./pages { Page, Pages }

pub type Detail =
  | counts      // The host never has to swap, so nothing is stored.
  | residents   // The first run. That's enough if no frame is discarded or changes its name.
  | positions   // Also where each resident frame is. That's enough if none has to be made up for.
  | everything  // Both runs, and where every frame is.

pub type Lineup {
  pub readonly detail: Detail,
  pub readonly frames: List<Page>,
  positions: List<u32>,
}

// Whether all that it stores is true of a guest with these frames in memory and in swap.
pub spec fn Lineup.lists(
  self,
  in_memory: SpecSet<Page>,
  swapped: SpecSet<Page>,
  resident: Int,
  backed: Int,
) -> Bool {
  match @detail {
    :counts => true
    :residents => 0 <= resident <= @frames.size and every at in 0..resident {
      in_memory.has(@frames[at]) and every earlier in 0..at { @frames[earlier] != @frames[at] }
    }
    :positions => @has_run(in_memory, 0, resident)
    :everything => @has_run(in_memory, 0, resident) and @has_run(swapped, resident, backed)
  }
}

// Whether the run has just these frames, and `positions` says where each one is.
spec fn Lineup.has_run(self, frames: SpecSet<Page>, from: Int, to: Int) -> Bool {
  0 <= from <= to <= @frames.size
    and every at in from..to {
      frames.has(@frames[at]) and @stored_position(@frames[at]) == at
    }
    and every frame: Page {
      at = @stored_position(frame)
      if frames.has(frame) { from <= at < to and @frames[at] == frame }
    }
}

spec fn Lineup.stored_position(self, frame: Page) -> Int {
  if Int(frame) < @positions.size { @positions[Int(frame)] } else { -1 }
}

pub fn Lineup.new(memory: Pages, page_count: Pages, detail: Detail) -> Lineup {
  Lineup {
    detail,
    frames: List.filled(if detail is :counts { 0 } else { min(memory, page_count) }, Page(0)),
    positions: List.filled(if detail is :counts | :residents { 0 } else { page_count }, u32(0)),
  }
}

pub inline fn Lineup.has_positions(self) -> Bool { @detail is :positions | :everything }

pub inline fn Lineup.frame_at(self, position: Int) -> Page { @frames[position] }

// Returns none if the frame's position isn't stored. What's left from when a swapped frame was
// resident doesn't count.
pub inline fn Lineup.position_of(self, frame: Page, resident: Pages) -> Pages? {
  if not @has_positions() { return none }
  position = Int(@positions[Int(frame)])
  if @detail is :everything or (position < resident and @frames[position] == frame) {
    position
  } else {
    none
  }
}

// Puts a frame that isn't resident at `to`. The one that was there takes its place, which for a new
// frame is the end of the lineup.
pub inline fn Lineup.bring_in(edit self, frame: Page, new_at: Pages?, to: Pages) {
  if @detail is :everything {
    from = new_at else Int(@positions[Int(frame)])
    if from != to { @put(from, @frames[to]) }
  }

  if @detail is not :counts { @put(to, frame) }
}

// Only for a lineup that has no positions.
pub inline fn Lineup.append(edit self, at: Pages, frames: [Page]) {
  if @detail is :residents { @frames[at..][..frames.size].copy_from(frames) }
}

// Moves a frame to the end of its run, which is about to be cut off there.
pub inline fn Lineup.take_out(edit self, position: Pages, last: Pages) {
  if @detail is :counts { return }
  frame = @frames[position]
  @put(position, @frames[last])
  if @detail is :everything { @put(last, frame) }
}

pub inline fn Lineup.rename(edit self, frame: Page, page: Page, resident: Pages) {
  if @position_of(frame, resident) is some(position) { @put(position, page) }
}

pub fn Lineup.exchange_names(edit self, frame: Page, other: Page, resident: Pages) {
  other_position = @position_of(other, resident)
  @rename(frame, other, resident)
  if other_position is some(position) { @put(position, frame) }
}

inline fn Lineup.put(edit self, position: Pages, frame: Page) {
  @frames[position] = frame
  if @has_positions() { @positions[Int(frame)] = u32(position) }
}

pub inline fn Lineup.prefetch_at(self, position: Int) { @frames.prefetch(position) }

// Finding a frame takes its position and then what's there, so it's prefetched in two steps.
pub inline fn Lineup.prefetch_first(self, frame: Page) {
  if @has_positions() { @positions.prefetch(Int(frame)) }
}

pub inline fn Lineup.prefetch_second(self, frame: Page) {
  if @has_positions() { @prefetch_at(@positions[Int(frame)]) }
}
