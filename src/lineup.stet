// The order that the host keeps a guest's frames in, which decides what it swaps at random. As in
// the kernel, a frame goes by the name of its page.
import ./pages { Page, Pages }

// How much of the order a guest's results can depend on. The rest isn't stored.
pub type Detail =
  | counts     // The host never has to swap.
  | residents  // It swaps, but a frame is never discarded or given to another page.
  | everything

pub type Lineup {
  pub readonly detail: Detail,
  frames: List<Page>,
  positions: List<u32>,  // Empty unless the detail is `:everything`.
}

pub fn Lineup.new(memory: Pages, page_count: Pages, detail: Detail) -> Lineup {
  Lineup {
    detail,
    frames: List.filled(if detail is :counts { 0 } else { min(memory, page_count) }, Page(0)),
    positions: List.filled(if detail is :everything { page_count } else { 0 }, u32(0)),
  }
}

pub inline fn Lineup.frame_at(self, position: Int) -> Page { @frames[position] }

pub inline fn Lineup.prefetch_at(self, position: Int) { @frames.prefetch(position) }

// A move needs a frame's position, and then what's at that position, so it's prefetched in two
// steps.
pub inline fn Lineup.prefetch_first(self, frame: Page) { @positions.prefetch(Int(frame)) }

pub inline fn Lineup.prefetch_second(self, frame: Page) {
  if @position_of(frame) is some(position) { @prefetch_at(position) }
}

// Returns none if positions aren't stored.
pub inline fn Lineup.position_of(self, frame: Page) -> Pages? {
  if @detail is :everything { Int(@positions[Int(frame)]) } else { none }
}

// The frame that was at `to` goes to `from`.
pub inline fn Lineup.move(edit self, frame: Page, from: Pages, to: Pages) {
  match @detail {
    :counts => {}
    :residents => @frames[to] = frame
    :everything => {
      if from != to { @put(from, @frames[to]) }
      @put(to, frame)
    }
  }
}

// Only for a lineup that stores no positions.
pub inline fn Lineup.append(edit self, at: Pages, frames: [Page]) {
  if @detail is :residents { @frames[at..][..frames.size].copy_from(frames) }
}

pub inline fn Lineup.rename(edit self, frame: Page, page: Page) {
  if @position_of(frame) is some(position) { @put(position, page) }
}

pub fn Lineup.exchange_names(edit self, frame: Page, other: Page) {
  if @position_of(frame) is some(from) and @position_of(other) is some(to) {
    @move(frame, from, to)
  }
}

inline fn Lineup.put(edit self, position: Pages, frame: Page) {
  @frames[position] = frame
  @positions[Int(frame)] = u32(position)
}
