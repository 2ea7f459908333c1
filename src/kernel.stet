// The operating system inside a guest: its clock replacement and its balloon driver. Like a real
// one, it can't tell which of its frames the host has swapped.
//
// The frames stand in a row of slots, which has three runs: those in use, the free ones from
// `in_use`, and the balloon from `usable`. The clock's hand goes round the first. A frame has no
// number, and goes by the name of the page that it holds, or held last.
import cpu/simd
import cpu/simd512
import ./page_table { Entry, PageTable, max_watched }
import ./pages { Page, Pages, lookahead }
import ./window { Window }

// The slots are read in order, but too slowly for the processor to prefetch them by itself.
const slot_lookahead = 2 * max_watched

pub type Kernel {
  pub readonly memory: Pages,
  slots: List<Page>,   // A workload can't fill more slots than it has pages.
  slot_of: List<u32>,  // Only `free` has to find a page, so this is empty if nothing is freed.

  // If pages never leave their slots, only the sampler reads them. The first slots are then left
  // unwritten for as long as the pages come in order, and take no memory.
  in_order: Pages?,
  pub readonly in_use: Pages = 0,
  pub readonly usable: Pages,
  hand: Pages = 0,
  window: Window = Window.new(),  // The pages in the slots from `window_start`.
  window_start: Pages = 0,
  victims: [u8; max_watched] = [0; max_watched],  // Where it has unreferenced ones.
  victim_count: Size = 0,
  victims_taken: Size = 0,
  pub readonly swap_outs: Int = 0,
}
  claim @in_use <= @usable <= @memory

// A page that has gone to the guest's swap.
pub data Evicted { page: Page, was_in_host_swap: Bool }

pub fn Kernel.new(memory: Pages, page_count: Pages, has_frees: Bool, moves_pages: Bool) -> Kernel {
  Kernel {
    memory,
    slots: List.filled(min(memory, page_count), Page(0)),
    slot_of: List.filled(if has_frees { page_count } else { 0 }, u32(0)),
    in_order: if moves_pages { none } else { 0 },
    usable: memory,
  }
}

pub fn Kernel.balloon(self) -> Int { @memory - @usable }

pub fn Kernel.is_full(self) -> Bool { @in_use == @usable }

pub fn Kernel.page_at(self, slot: Int) -> Page {
  if slot < (@in_order else 0) { Page(slot) } else { @slots[slot] }
}

pub inline fn Kernel.is_watching(self) -> Bool { @window.is_open() }

// How many more of the window's pages can be replaced.
pub inline fn Kernel.victims_left(self) -> Int { @victim_count - @victims_taken }

// Watches up to `size` pages ahead of the hand. Until the window is closed, the kernel can only be
// asked to replace its victims.
pub simd fn Kernel.open_window(edit self, size: Int, edit table: PageTable) {
  simd512.enable()
  simd.enable_gathers()
  if @is_watching() { @close_window(edit table) }

  // The hand itself only wraps around for an eviction, since more slots may be in use by then.
  @window_start = if @hand >= @in_use { 0 } else { @hand }
  @window.open(@slots[@window_start..@in_use].first_items(min(size, max_watched)), edit table)
  var count = 0
  for at, entry in @window.entries[..@window.size] {
    @victims[count] = u8(at)
    count += Int(not entry.is_referenced())
  }

  @victim_count = count
}

pub simd fn Kernel.close_window(edit self, edit table: PageTable) {
  simd512.enable()
  passed = if @victims_taken == 0 { 0 } else { @hand - @window_start }
  @window.close(passed, edit table, Entry.passed_by_hand)
  @victim_count = 0
  @victims_taken = 0
}

// Replaces as many of the window's pages as there are new ones.
pub inline fn Kernel.replace_all(edit self, pages: [Page]) {
  if pages.is_empty() { return }
  for at, page in pages {
    slot = @window_start + @victims[@victims_taken + at]
    @slots.prefetch(slot + slot_lookahead)
    @put(slot, page)
  }

  @hand = @window_start + @victims[@victims_taken + pages.size - 1] + 1
  @victims_taken += pages.size
  @swap_outs += pages.size
}

// The window's victim that comes this many after the next one, if it has one.
pub inline fn Kernel.later_victim(self, distance: Int) -> Page? {
  at = try @victims[..@victim_count].get(@victims_taken + distance)
  @window.pages[at]
}

// Gives the first free frame to a page that has none.
pub inline fn Kernel.load(edit self, page: Page) {
  require not @is_full()

  if @in_order == @in_use and Int(page) == @in_use {
    @in_order = @in_use + 1
  } else {
    @put(@in_use, page)
  }

  @in_use += 1
}

pub inline fn Kernel.load_all(edit self, pages: [Page]) {
  require pages.size <= @usable - @in_use

  if @in_order == @in_use and counts_up_from(pages, @in_use) {
    @in_order = @in_use + pages.size
  } else if @slot_of.is_empty() {
    @slots[@in_use..][..pages.size].copy_from(pages)
  } else {
    for at, page in pages { @put(@in_use + at, page) }
  }

  @in_use += pages.size
}

inline fn counts_up_from(pages: [Page], first: Pages) -> Bool {
  for at, page in pages {
    if Int(page) != first + at { return false }
  }

  true
}

// If one of the free frames before `end` is still named after the page, it changes names with the
// first free frame, so that the page can be loaded without two frames sharing a name.
pub fn Kernel.pass_name_on(edit self, page: Page, end: Pages) -> Bool {
  slot = Int(@slot_of[Int(page)])
  if not (@in_use <= slot < end and @slots[slot] == page) { return false }
  @exchange(slot, @in_use)
  true
}

// Swaps a page out, and gives its frame to a page that has none.
pub inline fn Kernel.replace(edit self, page: Page, edit table: PageTable) -> Evicted {
  evicted = if @window.is_open() { @swap_out_watched() } else { @swap_out_next(edit table) }
  @put(@hand, page)
  @hand += 1
  evicted
}

// Swaps out as many pages as `evicted` has room for, and moves their frames into the balloon.
// Whether a page was referenced is too random to predict, so this doesn't branch on it.
pub simd fn Kernel.inflate_by_evicting(edit self, edit evicted: [Page], edit table: PageTable) {
  require @is_full(), evicted.size < @in_use

  var hand = @hand, in_use = @in_use, count = 0
  while count < evicted.size {
    if hand >= in_use { hand = 0 }
    if hand + lookahead < in_use {
      @slots.prefetch(hand + slot_lookahead)
      @slots.prefetch(in_use - slot_lookahead)
      table.prefetch(@slots[hand + lookahead])
      table.prefetch(@slots[in_use - lookahead])
    }

    page = @slots[hand]
    is_victim = Int(not table.update(page, Entry.passed_by_hand).is_referenced())
    evicted[count] = page
    count += is_victim
    in_use -= is_victim
    @put(hand, @slots[hand + is_victim * (in_use - hand)])  // The last page fills a victim's slot.
    hand += 1 - is_victim
  }

  (@hand, @in_use, @usable) = (hand, in_use, in_use)
  @swap_outs += count
}

// Frees the frame of a page that has one, and returns the slot that it left.
pub fn Kernel.free(edit self, page: Page) -> Pages {
  slot = @slot_of[Int(page)]
  @release(slot)
  slot
}

// Moves the last free frames into the balloon.
pub fn Kernel.inflate(edit self, count: Pages) {
  require count <= @usable - @in_use

  @usable -= count
}

pub fn Kernel.deflate(edit self, count: Pages) {
  require count <= @balloon()

  @usable += count
}

// Moves the hand to the first page that hasn't been referenced since the hand last passed it, and
// writes that page to the guest's swap.
inline fn Kernel.swap_out_next(edit self, edit table: PageTable) -> Evicted {
  require @in_use > 0

  loop {
    if @hand >= @in_use { @hand = 0 }
    @slots.prefetch(@hand + slot_lookahead)
    if @hand + lookahead < @in_use { table.prefetch(@slots[@hand + lookahead]) }
    page = @slots[@hand]
    entry = table.update(page, Entry.unreferenced)
    if not entry.is_referenced() {
      table.set(page, entry.swapped_by_guest())
      @swap_outs += 1
      return Evicted { page, was_in_host_swap: entry.is_in_host_swap() }
    }

    @hand += 1
  }
}

inline fn Kernel.swap_out_watched(edit self) -> Evicted {
  at = @victims[@victims_taken]
  @victims_taken += 1
  @hand = @window_start + at
  @slots.prefetch(@hand + slot_lookahead)
  @swap_outs += 1
  Evicted { page: @window.pages[at], was_in_host_swap: @window.entries[at].is_in_host_swap() }
}

inline fn Kernel.release(edit self, slot: Int) {
  require @in_use > 0

  @in_use -= 1
  @exchange(slot, @in_use)
}

inline fn Kernel.exchange(edit self, slot: Int, other: Int) {
  page = @slots[slot]
  @put(slot, @slots[other])
  @put(other, page)
}

inline fn Kernel.put(edit self, slot: Int, page: Page) {
  @slots[slot] = page
  if not @slot_of.is_empty() { @slot_of[Int(page)] = u32(slot) }
}
