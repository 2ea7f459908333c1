// The operating system inside a guest: its clock replacement and its balloon driver. Like a real
// one, it can't tell which of its frames the host has swapped.
//
// The frames stand in a row of slots, which has three runs: those in use, the free ones from
// `in_use`, and the balloon from `usable`. The clock's hand goes round the first. A frame has no
// number, and goes by the name of the page that it holds, or held last.
import ./page_table { Entry, PageTable }
import ./pages { Page, Pages, lookahead }

pub type Kernel {
  pub readonly memory: Pages,
  slots: List<Page>,   // A workload can't fill more slots than it has pages.
  slot_of: List<u32>,  // Only `free` has to find a page, so this is empty if nothing is freed.
  pub readonly in_use: Pages = 0,
  pub readonly usable: Pages,
  hand: Pages = 0,
  pub readonly swap_outs: Int = 0,
}
  tested claim @in_use <= @usable <= @memory

// A page that has gone to the guest's swap.
pub data Evicted { page: Page, was_in_host_swap: Bool }

pub fn Kernel.new(memory: Pages, page_count: Pages, has_frees: Bool) -> Kernel {
  Kernel {
    memory,
    slots: List.filled(min(memory, page_count), Page(0)),
    slot_of: List.filled(if has_frees { page_count } else { 0 }, u32(0)),
    usable: memory,
  }
}

pub fn Kernel.balloon(self) -> Int { @memory - @usable }

pub fn Kernel.is_full(self) -> Bool { @in_use == @usable }

pub fn Kernel.page_at(self, slot: Int) -> Page { @slots[slot] }

// Gives the first free frame to a page that has none.
pub inline fn Kernel.load(edit self, page: Page) {
  require not @is_full()

  @put(@in_use, page)
  @in_use += 1
}

// If one of the free frames before `end` is still named after the page, it changes names with the
// first free frame, so that the page can be loaded without two frames sharing a name.
pub fn Kernel.pass_name_on(edit self, page: Page, end: Pages) -> Bool {
  slot = Int(@slot_of[Int(page)])
  if not (@in_use <= slot < end and @slots[slot] == page) { return false }
  @exchange(slot, @in_use)
  true
}

// Swaps a page out, and gives its frame to a page that has none.
pub inline fn Kernel.replace(edit self, page: Page, edit table: PageTable) -> Evicted {
  evicted = @swap_out_next(edit table)
  @put(@hand, page)
  @hand += 1
  evicted
}

// Swaps a page out, which leaves its frame as the first free one.
pub inline fn Kernel.evict(edit self, edit table: PageTable) -> Evicted {
  evicted = @swap_out_next(edit table)
  if @in_use > lookahead { table.prefetch(@slots[@in_use - lookahead]) }
  @release(@hand)
  evicted
}

// Frees the frame of a page that has one, and returns the slot that it left.
pub fn Kernel.free(edit self, page: Page) -> Pages {
  slot = @slot_of[Int(page)]
  @release(slot)
  slot
}

// Moves the last free frames into the balloon.
pub fn Kernel.inflate(edit self, count: Pages) {
  require count <= @usable - @in_use

  @usable -= count
}

pub fn Kernel.deflate(edit self, count: Pages) {
  require count <= @balloon()

  @usable += count
}

// Moves the hand to the first page that hasn't been referenced since the hand last passed it, and
// writes that page to the guest's swap.
inline fn Kernel.swap_out_next(edit self, edit table: PageTable) -> Evicted {
  require @in_use > 0

  loop {
    if @hand >= @in_use { @hand = 0 }
    if @hand + lookahead < @in_use { table.prefetch(@slots[@hand + lookahead]) }
    page = @slots[@hand]
    entry = table.update(page, Entry.unreferenced)
    if not entry.is_referenced() {
      table.set(page, entry.swapped_by_guest())
      @swap_outs += 1
      return Evicted { page, was_in_host_swap: entry.is_in_host_swap() }
    }

    @hand += 1
  }
}

inline fn Kernel.release(edit self, slot: Int) {
  require @in_use > 0

  @in_use -= 1
  @exchange(slot, @in_use)
}

inline fn Kernel.exchange(edit self, slot: Int, other: Int) {
  page = @slots[slot]
  @put(slot, @slots[other])
  @put(other, page)
}

inline fn Kernel.put(edit self, slot: Int, page: Page) {
  @slots[slot] = page
  if not @slot_of.is_empty() { @slot_of[Int(page)] = u32(slot) }
}
