// Touches many pages at once, with the same effect as touching them in order.
//
// A hit only sets two bits, so hits can be done in any order, a group at a time. A miss may swap
// another page out, so the pages that the kernel and the host will look at next are watched. While
// none of those is touched, the misses can't affect the hits. They're queued, and brought in
// together when the windows run out of victims.
part of machine

// Opening a window costs about as much as this many touches.
const min_window = 32

// Touches that have been marked in the page table, but whose pages are still to be brought in.
data Queue {
  pages: [Page; max_watched] = [Page(0); max_watched],
  entries: [Entry; max_watched] = [page_table.unused; max_watched],  // As they were before.
  size: Size = 0,
  room: Size = 0,  // How many it can have before a page that isn't watched has to be swapped.
}

// Whether the pending pages are just those in this part of the queue, each with its old entry.
spec fn Machine.has_queued(self, from: Int, to: Int) -> Bool {
  0 <= from <= to <= max_watched
    and every at in from..to {
      (page, entry) = (@queue.pages[at], @queue.entries[at])
      @pending.has(page)
        and entry.fits()
        and entry.place() == @place(page)
        and entry.place() is not :memory
        and every earlier in from..at { @queue.pages[earlier] != page }
    }
    and every page: Page {
      if @pending.has(page) {
        any at in from..to { @queue.pages[at] == page }
      }
    }
}

spec fn Machine.has_empty_queue(self) -> Bool {
  @queue.size == 0 and @queue.room == 0 and every page: Page { not @pending.has(page) }
}

spec fn Machine.has_valid_queue(self) -> Bool {
  @has_queued(0, @queue.size) and @queue.size <= @queue.room <= @room() and @has_counted_faults()
}

// How many misses can be brought in before a page that isn't watched has to be swapped.
spec fn Machine.room(self) -> Int { min(min(@kernel_room(), @host_room()), max_watched) }

spec fn Machine.kernel_room(self) -> Int {
  if @table.size() <= @kernel.usable { return max_watched }
  @kernel.usable - @kernel.in_use + @kernel.victims_left()
}

spec fn Machine.host_room(self) -> Int {
  if @has_reached_target() { return max_watched }
  @backing.target - @backing.resident + @backing.victims_left()
}

pub simd fn Machine.touch_all(edit self, batch: [Page]) {
  proved require @has_target() and @is_settled()
  claim @is_settled()

  // No touch is left out, and so no fault is missed.
  claim @served == old @served + batch and @touches == old @touches + batch.size

  // The host swaps nothing for a guest whose balloon has reached its target.
  claim if @has_reached_target() { @backing.swap_outs == old @backing.swap_outs }

  simd512.enable()
  simd.enable_gathers()
  @touches += batch.size
  var at = 0
  while at + group_size <= batch.size {
    invariant @has_valid_queue()
    invariant @served == old @served + batch[..at]

    group = batch[at..at + group_size]
    var lookup = @table.look_up(group)
    if lookup.misses == 0 {
      @table.mark_hits(group, lookup)
      @note_served(proof_only(group))
      at += group_size
      continue
    }

    spec all_misses = lookup.misses
    blocked = lookup.watched() | without_first_bits(lookup.misses, @queue.room - @queue.size)
    size = masks.first_set_bit(blocked)
    if size < group_size { lookup.truncate(size) }
    proof fewer_bits(
      lookup.misses,
      all_misses & ~without_first_bits(all_misses, @queue.room - @queue.size),
    )
    if lookup.misses.count_ones() < size { @table.mark_hits(group, lookup) }
    @queue_misses(group, lookup.misses)
    @note_served(proof_only(group[..size]))
    at += size
    if size < group_size { at += @unblock(group[size..]) }
  }

  @bring_in_queued()
  @touch_singly(batch[at..])
}

// For proofs. A touch has only been served if its page is in memory, or is pending.
inline fn Machine.note_served(edit self, pages: ProofOnly<List<Page>>) {
  proved require every page in pages { @place(page) is :memory or @pending.has(page) }

  @served = proof_only(@served + pages)
}

inline fn without_first_bits(mask: u64, count: Int) -> u64 {
  claim result & ~mask == 0 and (mask & ~result).count_ones() <= max(count, 0)

  if mask.count_ones() <= count { return 0 }
  var rest = mask
  for cleared in 0..count {
    invariant rest & ~mask == 0 and (mask & ~rest).count_ones() <= cleared

    rest = masks.clear_first_set_bit(rest)
  }

  rest
}

proof fn fewer_bits(mask: u64, larger: u64) {
  require mask & ~larger == 0
  claim mask.count_ones() <= larger.count_ones()
}

inline fn Machine.queue_misses(edit self, group: [Page], misses: u64) {
  proved require @has_valid_queue() and misses.count_ones() <= @queue.room - @queue.size
  proved require every at, page in group {
    if has_bit(misses, at) { @table.place(page) is not :window }
  }

  claim @has_valid_queue()
  claim every at, page in group {
    if has_bit(misses, at) or old @table.place(page) is :memory { @table.place(page) is :memory }
  }

  var left = misses, size = @queue.size
  while left != 0 {
    invariant @has_queued(0, size) and size + left.count_ones() <= @queue.room
    invariant every at, page in group {
      if has_bit(left, at) { @table.place(page) is not :window }
    }

    invariant every page: Page { @is_tracked(page) }
    invariant @table.size() == old @table.size()
    invariant every at, page in group {
      if (has_bit(misses, at) and not has_bit(left, at)) or old @table.place(page) is :memory {
        @table.place(page) is :memory
      }
    }

    page = group[masks.first_set_bit(left)]
    entry = @table.mark_touched(page)
    @pending = proof_only(if entry.is_in_memory() { @pending } else { @pending.with_key(page) })
    (@queue.pages[size], @queue.entries[size]) = (page, entry)
    size += Int(not entry.is_in_memory())  // A page that comes twice in a group misses only once.
    left = masks.clear_first_set_bit(left)
  }

  @queue.size = size
}

// The first of the pages is watched, or is a miss that the queue has no room for. This gets past
// that, and returns how many of the pages it had to touch.
fn Machine.unblock(edit self, pages: [Page]) -> Int {
  proved require @has_target() and @has_valid_queue()
  claim @has_valid_queue() and 0 <= result <= pages.size
  claim @served == old @served + pages[..result]
  claim if @has_reached_target() { @backing.swap_outs == old @backing.swap_outs }

  @bring_in_queued()
  if @table.get(pages[0]).is_watched() {
    @touch_singly(pages[..1])
    return 1
  }

  window_size = @kernel.in_use / @slots_per_watched
  @queue.room = min(@room_in_kernel(window_size), @room_in_host(window_size))
  if @queue.room > 0 { return 0 }
  @touch_singly(pages)
  pages.size
}

// These two return how many misses a layer can take, and open a new window if it needs one.
inline fn Machine.room_in_kernel(edit self, window_size: Int) -> Int {
  proved require @has_empty_queue()
  claim 0 <= result <= min(@kernel_room(), max_watched)

  if @table.size() <= @kernel.usable { return max_watched }
  if not @kernel.is_full() { return min(@kernel.usable - @kernel.in_use, max_watched) }
  if @kernel.victims_left() == 0 and window_size >= min_window {
    if @kernel.is_watching() { @kernel.close_window(edit @table) }
    @kernel.open_window(window_size, edit @table)
  }

  @kernel.victims_left()
}

inline fn Machine.room_in_host(edit self, window_size: Int) -> Int {
  proved require @has_target() and @has_empty_queue()
  claim 0 <= result <= min(@host_room(), max_watched)

  if @kernel.usable <= @backing.target { return max_watched }
  if @backing.resident < @backing.target {
    return min(@backing.target - @backing.resident, max_watched)
  }

  // A freed frame can't be watched, since it may be renamed without any touch of its old page.
  has_freed_frames = @kernel.in_use < @backing.backed
  if @backing.victims_left() == 0 and window_size >= min_window and not has_freed_frames {
    if @backing.is_watching() { @backing.close_window(edit @table) }
    @backing.open_window(window_size, edit @table)
  }

  @backing.victims_left()
}

simd fn Machine.bring_in_queued(edit self) {
  proved require @has_target() and @has_valid_queue()
  claim @has_empty_queue() and @has_counted_faults()
  claim if @has_reached_target() { @backing.swap_outs == old @backing.swap_outs }

  size = @queue.size
  (@queue.size, @queue.room) = (0, 0)
  if size == 0 { return }
  pages = @queue.pages[..size]
  entries = @queue.entries[..size]
  if @backing.lineup.has_positions() or @kernel.in_use < @backing.backed {
    @bring_in_each_queued(size)
    return
  }

  prove roster.are_distinct(pages)
  prove every page: Page { @pending.has(page) == pages.has(page) }
  prove entries.count(Entry.is_in_guest_swap) == pages.count(page => @kernel.swap.has(page))
  proof if @table.size() <= @kernel.usable and not @kernel.has_frame(pages[0]) {
    @has_a_frame_for(pages[0])
  }

  @pending = proof_only(SpecSet<Page>())
  @guest_faults += entries.count(Entry.is_in_guest_swap)
  if @backing.lineup.detail is :counts and @kernel.is_full() {
    @kernel.replace_all(pages)
    @backing.note_guest_writes(size)
    @backing.rename_all(proof_only(@kernel.named.pages))
    return
  }

  added = entries.count(entry => not entry.has_frame())
  prove added == size - pages.count(page => @backing.swap.has(page))
  if added == size {
    @kernel.load_all(pages)
  } else if added > 0 {
    for at, page in pages {
      invariant @kernel.named.pages.size
        == @kernel.in_use
        == old @kernel.in_use + entries[..at].count(entry => not entry.has_frame())
      invariant @kernel.swap.reads
        == old @kernel.swap.reads + entries[..at].count(Entry.is_in_guest_swap)
      invariant (@kernel.in_order is none) == (old @kernel.in_order is none)
      invariant every other: Page {
        @kernel.place(other)
          == if pages[..at].has(other) { :memory } else { old @kernel.place(other) }
      }

      if not entries[at].has_frame() { @kernel.load(page) }
    }
  }

  @backing.bring_in_all(pages, added)
}

// Each page takes several reads from tables that are far too large for the cache.
inline fn Machine.bring_in_each_queued(edit self, size: Int) {
  proved require @has_target()
    and @has_queued(0, size)
    and size <= @room()
    and @has_counted_faults()
  claim @has_queued(size, size) and @has_counted_faults()
  claim if @has_reached_target() { @backing.swap_outs == old @backing.swap_outs }

  for page in @queue.pages[..min(size, lookahead)] { @backing.lineup.prefetch_first(page) }
  for at in 0..size {
    invariant @has_queued(at, size) and size - at <= @room() and @has_counted_faults()

    (near, far) = (at + lookahead / 2, at + lookahead)
    lineup = @backing.lineup
    if far < size { lineup.prefetch_first(@queue.pages[far]) }
    if @kernel.later_victim(lookahead) is some(page) { lineup.prefetch_first(page) }
    if @kernel.later_victim(lookahead / 2) is some(page) { lineup.prefetch_second(page) }
    if lineup.detail is :everything {
      if near < size { lineup.prefetch_second(@queue.pages[near]) }
      if @backing.later_victim(lookahead) is some(frame) { lineup.prefetch_first(frame) }
    }

    @bring_in(@queue.pages[at], @queue.entries[at])
  }
}

simd fn Machine.touch_singly(edit self, pages: [Page]) {
  proved require @has_target() and @has_empty_queue() and @has_counted_faults()
  claim @is_settled() and @served == old @served + pages
  claim if @has_reached_target() { @backing.swap_outs == old @backing.swap_outs }

  if @kernel.is_watching() { @kernel.close_window(edit @table) }
  if @backing.is_watching() { @backing.close_window(edit @table) }
  for at, page in pages {
    invariant @is_settled() and @served == old @served + pages[..at]

    entry = @table.mark_touched(page)
    @pending = proof_only(@pending.with_key(page))
    @bring_in(page, entry)
    @note_served(proof_only([page]))
  }
}
