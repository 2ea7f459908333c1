// The operating system inside a guest: its clock replacement and its balloon driver. Like a real
// one, it can't tell which of its frames the host has swapped.
//
// The frames stand in a row of slots, which has three runs: those in use, the free ones from
// `in_use`, and the balloon from `usable`. The clock's hand goes round the first. A frame has no
// number, and goes by the name of the page that it holds, or held last. It loses that name when
// it's handed back, or before the balloon takes it.
import cpu/simd
import cpu/simd512
import ./page_table { Entry, PageTable, Place, max_watched }
import ./pages { Page, Pages, lookahead }
import ./roster { Roster, are_distinct }
import ./swap { Swap }
import ./window { Window }

// The slots are read in order, but too slowly for the processor to prefetch them by itself.
const slot_lookahead = 2 * max_watched

pub type Kernel {
  pub readonly memory: Pages,
  slots: List<Page>,   // A workload can't fill more slots than it has pages.
  slot_of: List<u32>,  // Only `free` has to find a page, so this is empty if nothing is freed.

  // If pages never leave their slots, only the sampler reads them. The first slots are then left
  // unwritten for as long as the pages come in order, and take no memory.
  pub readonly in_order: Pages?,
  pub readonly in_use: Pages = 0,
  pub readonly usable: Pages,
  hand: Pages = 0,
  pub readonly window: Window = Window.new(),  // The pages in the slots from `window_start`.
  window_start: Pages = 0,
  victims: [u8; max_watched] = [0; max_watched],  // Where it has unreferenced ones.
  victim_count: Size = 0,
  victims_taken: Size = 0,
  pub readonly swap_outs: Int = 0,

  // The names of the first slots' frames. The rest haven't held a page since the guest began, or
  // since they were handed back or taken by the balloon.
  pub readonly named: ProofOnly<Roster> = proof_only(Roster.of([])),
  pub readonly swap: ProofOnly<Swap> = proof_only(Swap.empty()),
}
  // No frame in the balloon has a name, and no two frames share one.
  claim @in_use <= @named.pages.size <= @usable <= @memory
  claim has_names(@slots, @slot_of, @in_order else 0, @named)
  claim if @in_order is some(end) {
    end <= @in_use and @slot_of.is_empty() and not @is_watching()
  }

  claim @swap_outs == @swap.writes
  claim every page: Page { not (@has_frame(page) and @swap.has(page)) }

  // The victims are the window's unreferenced pages, in order.
  claim @victims_taken <= @victim_count <= @window.size
  claim every k in 0..@victim_count {
    @past_victims(k) <= @victims[k] < @window.size
      and not @window.entries[@victims[k]].is_referenced()
      and every at in @past_victims(k)..@victims[k] { @window.entries[at].is_referenced() }
  }

  // Those that the hand has passed are in swap, and the window's other pages are in their slots.
  claim if @is_watching() { @is_full() and @window_start + @window.size <= @in_use }
  claim if @victims_taken > 0 { @hand == @window_start + @past_victims(@victims_taken) }
  claim every at, page in @window.watched.pages {
    if at < @past_victims(@victims_taken) and not @window.entries[at].is_referenced() {
      @swap.has(page)
    } else {
      @named.pages[@window_start + at] == page
    }
  }

spec fn has_names(slots: [Page], slot_of: [u32], in_order: Int, named: Roster) -> Bool {
  every slot, name in named.pages {
    (if slot < in_order { Int(name) == slot } else { slot < slots.size and slots[slot] == name })
      and (slot_of.is_empty() or (Int(name) < slot_of.size and slot_of[Int(name)] == slot))
  }
}

// How far into the window the hand is, once it has taken this many victims.
spec fn Kernel.past_victims(self, count: Int) -> Int {
  if 0 < count <= max_watched { @victims[count - 1] + 1 } else { 0 }
}

pub spec fn Kernel.has_frame(self, page: Page) -> Bool { 0 <= @named.position(page) < @in_use }

// Where the guest believes that a page is.
pub spec fn Kernel.place(self, page: Page) -> Place {
  if @has_frame(page) { :memory } else if @swap.has(page) { :guest_swap } else { :nowhere }
}

// Whether the clock can go by the page table.
pub spec fn Kernel.can_read(self, table: PageTable) -> Bool {
  not @is_watching() and every page: Page {
    if @has_frame(page) { table.place(page) is :memory | :host_swap }
  }
}

// What the table will say about a page once the window is closed.
pub spec fn Kernel.place_after_closing(self, page: Page, table: PageTable) -> Place {
  if not @window.has(page) { return table.place(page) }
  if @has_frame(page) { @window.entry(page).place() } else { :guest_swap }
}

// A page that has gone to the guest's swap.
pub data Evicted { page: Page, was_in_host_swap: Bool }

pub fn Kernel.new(memory: Pages, page_count: Pages, has_frees: Bool, moves_pages: Bool) -> Kernel {
  proved require moves_pages or not has_frees

  Kernel {
    memory,
    slots: List.filled(min(memory, page_count), Page(0)),
    slot_of: List.filled(if has_frees { page_count } else { 0 }, u32(0)),
    in_order: if moves_pages { none } else { 0 },
    usable: memory,
  }
}

pub fn Kernel.balloon(self) -> Int { @memory - @usable }

pub fn Kernel.is_full(self) -> Bool { @in_use == @usable }

pub fn Kernel.page_at(self, slot: Int) -> Page {
  claim if 0 <= slot < @named.pages.size { result == @named.pages[slot] }

  if slot < (@in_order else 0) { Page(slot) } else { @slots[slot] }
}

pub inline fn Kernel.is_watching(self) -> Bool { @window.is_open() }

// How many more of the window's pages can be replaced.
pub inline fn Kernel.victims_left(self) -> Int { @victim_count - @victims_taken }

// Watches up to `size` pages ahead of the hand. Until the window is closed, the kernel can only be
// asked to replace its victims.
pub simd fn Kernel.open_window(edit self, size: Int, edit table: PageTable) {
  proved require @is_full() and @in_order is none and not @is_watching()
  proved require every page: Page {
    if @has_frame(page) { table.entry(page).has_frame() }
  }

  claim @window.came_from(old table, table)
  claim every page: Page {
    if @window.has(page) { @has_frame(page) }
  }

  simd512.enable()
  simd.enable_gathers()

  // The hand itself only wraps around for an eviction, since more slots may be in use by then.
  @window_start = if @hand >= @in_use { 0 } else { @hand }
  @window.open(@slots[@window_start..@in_use].first_items(min(size, max_watched)), edit table)
  var count = 0
  for at, entry in @window.entries[..@window.size] {
    invariant count <= at and @past_victims(count) <= at
    invariant every i in @past_victims(count)..at { @window.entries[i].is_referenced() }

    @victims[count] = u8(at)
    count += Int(not entry.is_referenced())
  }

  @victim_count = count
}

pub simd fn Kernel.close_window(edit self, edit table: PageTable) {
  proved require @window.is_marked_in(table)
  claim not @is_watching() and table.size() == old table.size()
  claim every page: Page {
    table.place(page) == (old self).place_after_closing(page, old table)
  }

  claim every page: Page {
    old @window.has(page) or table.entry(page) == old table.entry(page)
  }

  simd512.enable()
  passed = if @victims_taken == 0 { 0 } else { @hand - @window_start }
  @window.close(passed, edit table, Entry.passed_by_hand)
  @victim_count = 0
  @victims_taken = 0
}

// Replaces as many of the window's pages as there are new ones.
pub inline fn Kernel.replace_all(edit self, pages: [Page]) {
  proved require pages.size <= @victims_left() and are_distinct(pages)
  proved require every page in pages { not @has_frame(page) and not @window.has(page) }
  claim @named.pages.size == old @named.pages.size
  claim @swap.reads == old @swap.reads + pages.count(page => old @swap.has(page))
  claim every page: Page {
    if pages.has(page) {
      @has_frame(page)
    } else if @window.has(page) {
      (old self).has_frame(page) or not @has_frame(page)
    } else {
      @place(page) == (old self).place(page)
    }
  }

  for at, page in pages {
    invariant @victims_left() == (old self).victims_left() - at
    invariant @named.pages.size == old @named.pages.size
    invariant @swap.reads == old @swap.reads + pages[..at].count(done => old @swap.has(done))
    invariant every other: Page {
      if pages[..at].has(other) {
        @has_frame(other)
      } else if @window.has(other) {
        (old self).has_frame(other) or not @has_frame(other)
      } else {
        @place(other) == (old self).place(other)
      }
    }

    _ = @replace_watched(page)
  }
}

// The window's victim that comes this many after the next one, if it has one.
pub inline fn Kernel.later_victim(self, distance: Int) -> Page? {
  at = try @victims[..@victim_count].get(@victims_taken + distance)
  @window.pages[at]
}

// Gives the first free frame to a page that has none.
pub inline fn Kernel.load(edit self, page: Page) {
  require not @is_full()
  proved require not @named.has(page) or @named.position(page) == @in_use
  claim @named == old @named.with_page_at(old @in_use, page) and @in_use == old @in_use + 1
  claim identical(@swap, old @swap.after_needing(page))
  claim (@in_order is none) == (old @in_order is none)

  if @in_order == @in_use and Int(page) == @in_use {
    @in_order = @in_use + 1
  } else {
    put(edit @slots, edit @slot_of, @in_use, page)
  }

  @named = proof_only(@named.with_page_at(@in_use, page))
  @swap = proof_only(@swap.after_needing(page))
  @in_use += 1
}

pub inline fn Kernel.load_all(edit self, pages: [Page]) {
  require pages.size <= @usable - @in_use
  proved require @in_use == @named.pages.size and are_distinct(pages)
  proved require every page in pages { not @named.has(page) }
  claim @named == old @named.followed_by(pages) and @in_use == old @in_use + pages.size
  claim identical(@swap, old @swap.after_needing_all(pages))
  claim (@in_order is none) == (old @in_order is none)

  if @in_order == @in_use and counts_up_from(pages, @in_use) {
    @in_order = @in_use + pages.size
  } else if @slot_of.is_empty() {
    @slots[@in_use..][..pages.size].copy_from(pages)
  } else {
    for at, page in pages {
      invariant every k in 0..at {
        @in_use + k < @slots.size
          and @slots[@in_use + k] == pages[k]
          and Int(pages[k]) < @slot_of.size
          and @slot_of[Int(pages[k])] == @in_use + k
      }

      put(edit @slots, edit @slot_of, @in_use + at, page)
    }
  }

  @named = proof_only(@named.followed_by(pages))
  @swap = proof_only(@swap.after_needing_all(pages))
  @in_use += pages.size
}

inline fn counts_up_from(pages: [Page], first: Pages) -> Bool {
  claim if result {
    every at, page in pages { Int(page) == first + at }
  }

  for at, page in pages {
    if Int(page) != first + at { return false }
  }

  true
}

// If one of the free frames before `end` is still named after the page, it changes names with the
// first free frame, so that the page can be loaded without two frames sharing a name.
pub fn Kernel.pass_name_on(edit self, page: Page, end: Pages) -> Bool {
  proved require end == @named.pages.size and not @has_frame(page)
  claim result == old @named.has(page)
  claim @named
    == if result { (old @named).exchanged(old @named.position(page), @in_use) } else { old @named }

  slot = Int(@slot_of[Int(page)])
  if not (@in_use <= slot < end and @slots[slot] == page) { return false }
  exchange(edit @slots, edit @slot_of, edit @named, slot, @in_use)
  true
}

// Whether the only change is that `victim` went to swap, and its frame to `page`.
pub spec fn Kernel.has_replaced(self, earlier: Kernel, victim: Page, page: Page) -> Bool {
  earlier.has_frame(victim)
    and not earlier.named.has(page)
    and @named == earlier.named.with_page_at(earlier.named.position(victim), page)
    and identical(@swap, earlier.swap.after_writing(victim).after_needing(page))
}

// Every write to the guest's swap is noted here, or `swap_outs` wouldn't match. So the guest only
// ever writes out a frame that has a name, and never one that's in the balloon.
spec fn after_writing_out(swap: Swap, page: Page, named: Roster) -> Swap {
  require named.has(page) and not swap.has(page)

  swap.after_writing(page)
}

// These two swap a page out, and give its frame to a page that has none.
pub inline fn Kernel.replace_watched(edit self, page: Page) -> Evicted {
  proved require @victims_left() > 0 and not @has_frame(page) and not @window.has(page)
  claim @has_replaced(old self, result.page, page) and @window.has(result.page)
  claim result.was_in_host_swap == (@window.entry(result.page).place() is :host_swap)
  claim @victims_left() == (old self).victims_left() - 1

  at = @victims[@victims_taken]
  slot = @window_start + at
  @slots.prefetch(slot + slot_lookahead)
  put(edit @slots, edit @slot_of, slot, page)
  @swap = proof_only(after_writing_out(@swap, @window.pages[at], @named).after_needing(page))
  @named = proof_only(@named.with_page_at(slot, page))
  @hand = slot + 1
  @victims_taken += 1
  @swap_outs += 1
  Evicted { page: @window.pages[at], was_in_host_swap: @window.entries[at].is_in_host_swap() }
}

pub inline fn Kernel.replace(edit self, page: Page, edit table: PageTable) -> Evicted {
  proved require @is_full() and @in_order is none and @can_read(table) and not @has_frame(page)
  claim @has_replaced(old self, result.page, page) and table.size() == old table.size()
  claim result.was_in_host_swap == (old table.place(result.page) is :host_swap)
  claim every other: Page {
    table.place(other) == if other == result.page { :guest_swap } else { old table.place(other) }
  }

  (victim, entry) = @choose_victim(edit table)
  table.set(victim, entry.swapped_by_guest())
  put(edit @slots, edit @slot_of, @hand, page)
  @swap = proof_only(after_writing_out(@swap, victim, @named).after_needing(page))
  @named = proof_only(@named.with_page_at(@hand, page))
  @hand += 1
  @swap_outs += 1
  Evicted { page: victim, was_in_host_swap: entry.is_in_host_swap() }
}

// Swaps out as many pages as `evicted` has room for, and frees their frames for the balloon.
// Whether a page was referenced is too random to predict, so this doesn't branch on it.
pub simd fn Kernel.evict_all(edit self, edit evicted: [Page], edit table: PageTable) {
  require @is_full(), evicted.size < @in_use
  proved require @in_order is none and @can_read(table)
  claim @named.pages.size == @in_use == old @in_use - evicted.size
  claim are_distinct(evicted) and table.size() == old table.size()
  claim @swap.reads == old @swap.reads and @swap_outs == old @swap_outs + evicted.size
  claim every page: Page {
    if evicted.has(page) {
      old @named.has(page) and @place(page) is :guest_swap and table.place(page) is :guest_swap
    } else {
      @place(page) == (old self).place(page) and table.place(page) == old table.place(page)
    }
  }

  var hand = @hand, in_use = @in_use, count = 0
  while count < evicted.size {
    invariant @named.pages.size == in_use == @in_use - count and count <= evicted.size
    invariant has_names(@slots, @slot_of, 0, @named) and table.size() == old table.size()
    invariant @swap.reads == old @swap.reads and @swap.writes == @swap_outs + count
    invariant every k in 0..count {
      (old @named).has(evicted[k])
        and not @named.has(evicted[k])
        and every earlier in 0..k { evicted[earlier] != evicted[k] }
    }

    invariant every page: Page {
      if old @named.has(page) and not @named.has(page) {
        @swap.has(page)
          and table.place(page) is :guest_swap
          and any k in 0..count { evicted[k] == page }
      } else {
        @named.has(page) == old @named.has(page)
          and @swap.has(page) == old @swap.has(page)
          and table.place(page) == old table.place(page)
      }
    }

    if hand >= in_use { hand = 0 }
    if hand + lookahead < in_use {
      @slots.prefetch(hand + slot_lookahead)
      @slots.prefetch(in_use - slot_lookahead)
      table.prefetch(@slots[hand + lookahead])
      table.prefetch(@slots[in_use - lookahead])
    }

    page = @slots[hand]
    is_victim = Int(not table.update(page, Entry.passed_by_hand).is_referenced())
    evicted[count] = page
    count += is_victim
    in_use -= is_victim

    // The last page fills a victim's slot.
    put(edit @slots, edit @slot_of, hand, @slots[hand + is_victim * (in_use - hand)])
    @swap = proof_only(if is_victim == 1 { after_writing_out(@swap, page, @named) } else { @swap })
    @named = proof_only(
      if is_victim == 1 { @named.exchanged(hand, in_use).without_last() } else { @named }
    )
    hand += 1 - is_victim
  }

  (@hand, @in_use) = (hand, in_use)
  @swap_outs += count
}

// Frees the frame of a page that has one, and returns the slot that it left.
pub fn Kernel.free(edit self, page: Page) -> Pages {
  proved require @has_frame(page) and not @is_watching()
  claim @in_use == old @in_use - 1
    and @named == (old @named).exchanged(old @named.position(page), @in_use)

  slot = @slot_of[Int(page)]
  @in_use -= 1
  exchange(edit @slots, edit @slot_of, edit @named, slot, @in_use)
  slot
}

// Frees a page that has no frame. Only its entry says that it's in swap, so this is for proofs.
pub inline fn Kernel.free_swapped(edit self, page: Page) {
  proved require not @is_watching()

  @swap = proof_only(@swap.after_dropping(page))
}

// Takes the name off the last frame that has one, which has to be free, and returns it.
pub inline fn Kernel.take_last_name(edit self, slot: Int) -> Page {
  proved require @in_use <= slot and slot == @named.pages.size - 1
  claim result == old @named.pages[slot] and @named == old @named.without_last()

  name = @page_at(slot)
  @named = proof_only(@named.without_last())
  name
}

// Moves the last free frames into the balloon.
pub fn Kernel.inflate(edit self, count: Pages) {
  require count <= @usable - @in_use
  proved require count <= @usable - @named.pages.size

  @usable -= count
}

pub fn Kernel.deflate(edit self, count: Pages) {
  require count <= @balloon()
  proved require not @is_watching()

  @usable += count
}

// Moves the hand to the first page that hasn't been referenced since the hand last passed it.
inline fn Kernel.choose_victim(edit self, edit table: PageTable) -> (Page, Entry) {
  require @in_use > 0
  proved require @in_order is none and @can_read(table)
  claim @hand < @in_use and result.0 == @named.pages[@hand]
  claim table.has_places_of(old table) and result.1.place() == table.place(result.0)

  loop {
    invariant table.has_places_of(old table)

    if @hand >= @in_use { @hand = 0 }
    @slots.prefetch(@hand + slot_lookahead)
    if @hand + lookahead < @in_use { table.prefetch(@slots[@hand + lookahead]) }
    page = @slots[@hand]
    entry = table.update(page, Entry.unreferenced)
    if not entry.is_referenced() { return (page, entry) }
    @hand += 1
  }
}

inline fn exchange(
  edit slots: [Page],
  edit slot_of: [u32],
  edit named: ProofOnly<Roster>,
  a: Int,
  b: Int,
) {
  proved require 0 <= a < named.pages.size and 0 <= b < named.pages.size
  proved require has_names(slots, slot_of, 0, named)
  claim named == old named.exchanged(a, b) and has_names(slots, slot_of, 0, named)

  page = slots[a]
  put(edit slots, edit slot_of, a, slots[b])
  put(edit slots, edit slot_of, b, page)
  named = proof_only(named.exchanged(a, b))
}

inline fn put(edit slots: [Page], edit slot_of: [u32], slot: Int, page: Page) {
  slots[slot] = page
  if not slot_of.is_empty() { slot_of[Int(page)] = u32(slot) }
}
