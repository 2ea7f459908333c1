// One virtual machine: a guest's kernel on top of the host's backing. Each layer pages without
// knowing what the other has done, and this is where that waste is counted.
//
// It gives the same results as plain/machine.stet, which is the one to read first.
part batches

import masks
import random
import cpu/simd
import cpu/simd512
import ./backing { Backing }
import ./credit { Usage }
import ./kernel { Kernel }
import ./lineup { Detail, Lineup }
import ./page_table { Entry, PageTable, Place, group_size, max_watched }
import ./pages { Page, Pages, lookahead, max_pages }
import ./range { Range }
import ./roster
import ./sampler { SampleSize, Sampler }
import ./targets { Contract }
import ./trail { Trail }

// What a guest's balloon driver can do. A guest with no driver has a `max_size` of 0.
pub data Driver { max_size: Pages = max_pages, pages_per_tick: Pages = max_pages }

// The most that the balloon can take in one tick.
fn Driver.reach(self) -> Pages { min(@max_size, @pages_per_tick) }

// What a workload may do. It uses the pages from 0 up to `page_count`.
pub data Footprint { page_count: Pages, has_frees: Bool }

// A smaller guest's tables stay in the cache, so storing less of them isn't worth the risk.
const min_memory_to_start_over = 1 << 18

pub type Machine {
  pub readonly contract: Contract,
  pub readonly driver: Driver,
  pub readonly hands_back: Bool,  // Whether the run asks its driver to give freed memory back.
  footprint: Footprint,
  seed: u64,
  table: PageTable,
  pub readonly kernel: Kernel,
  pub readonly backing: Backing,
  pub readonly sampler: Sampler,
  queue: Queue = Queue {},

  // The pages that the table already has in memory, though they may still have to be brought in.
  pending: ProofOnly<SpecSet<Page>> = proof_only(SpecSet<Page>()),
  served: ProofOnly<List<Page>> = proof_only([]),  // Every touch so far. See `note_served`.

  // A touch of a watched page wastes the windows, so they have to be a small part of the guest.
  slots_per_watched: Int = 256,

  // How many different pages the latest tick touched. It's the truth that the sampler estimates,
  // and is only for reports.
  pub readonly used: Int = 0,
  pub readonly touches: Int = 0,
  pub readonly guest_faults: Int = 0,  // Pages read back from the guest's swap.
  pub readonly swapped_twice: Int = 0,
  pub readonly targets: ProofOnly<List<Pages>> = proof_only([]),  // All that it has been set to.
}
  claim @kernel.memory == @contract.memory

  // The balloon leaves the guest its minimum, and that's the minimum which the host keeps for it.
  claim @kernel.usable >= @contract.minimum and @backing.minimum == @contract.minimum

  // The guest never holds more of the host's memory than its limit, even within a tick.
  claim @backing.resident <= @target() <= @contract.limit

  // The host holds just the frames that have names, and those in the balloon have none. So a
  // ballooned frame is neither in the host's swap nor in the memory that the host swaps from.
  claim @kernel.in_use <= @backing.backed <= @kernel.usable
  claim @backing.backed == @kernel.named.pages.size
  claim every frame: Page { @backing.holds(frame) == @kernel.named.has(frame) }

  // The page table says where each page really is.
  claim every page: Page { @is_tracked(page) }
  claim every page: Page {
    if @kernel.named.has(page) { @table.covers(page) }
  }
  claim @kernel.in_use == @backing.backed or (@footprint.has_frees and not @backing.is_watching())

  // Each page that the guest swaps while the host has it swapped is counted once.
  claim @backing.guest_writes.all == @kernel.swap_outs
  claim @backing.guest_writes.twice == @swapped_twice

  // The host only stores less for a guest whose driver and workload allow that.
  claim allows(@backing.lineup.detail, @contract, @driver, @footprint)
  claim @table.size() == page_table.size_for(@footprint.page_count)
  claim @backing.lineup.detail is :residents or @kernel.in_order is none
  claim @kernel.balloon() <= @driver.max_size and (@driver.reach() > 0 or @kernel.balloon() == 0)
  claim if @backing.lineup.detail is :counts {
    @backing.swap_outs == 0
      and @backing.swapped() == 0
      and if @has_target() { @has_reached_target() } else { @backing.backed == 0 }
  }

spec fn allows(detail: Detail, contract: Contract, driver: Driver, footprint: Footprint) -> Bool {
  match detail {
    :counts => driver.reach() >= contract.memory - contract.minimum
    :residents => driver.reach() == 0
      and not footprint.has_frees
      and page_table.size_for(footprint.page_count) <= contract.memory
    :positions | :everything => true
  }
}

pub spec fn Machine.has_target(self) -> Bool { @targets.size > 0 }

// Where a page really is.
spec fn Machine.place(self, page: Page) -> Place {
  if @kernel.has_frame(page) { @backing.place(page) } else { @kernel.place(page) }
}

// Whether the page's entry is right, allowing for the two windows and for the queue.
spec fn Machine.is_tracked(self, page: Page) -> Bool {
  is_marked = @table.entry(page) == page_table.while_watched and not @pending.has(page)
  if @kernel.window.has(page) {
    is_marked
      and not @backing.window.has(page)
      and (not @kernel.has_frame(page) or @kernel.window.entry(page).place() == @place(page))
  } else if @backing.window.has(page) {
    is_marked and @kernel.has_frame(page)
  } else {
    @table.place(page) == if @pending.has(page) { :memory } else { @place(page) }
  }
}

spec fn Machine.has_no_windows(self) -> Bool {
  not @kernel.is_watching() and not @backing.is_watching()
}

// Each page that the guest has read from its swap has been counted, once.
spec fn Machine.has_counted_faults(self) -> Bool { @guest_faults == @kernel.swap.reads }

// Whether every touch so far has been dealt with in full.
pub spec fn Machine.is_settled(self) -> Bool {
  @has_no_windows() and @has_empty_queue() and @has_counted_faults()
}

pub spec fn Machine.is_between_ticks(self) -> Bool { @is_settled() and @sampler.is_between_ticks() }

// Whether the balloon has done the whole job, so that all of the guest's frames fit in its target.
pub spec fn Machine.has_reached_target(self) -> Bool { @kernel.usable <= @target() }

// The target starts at the minimum.
pub fn Machine.new(
  contract: Contract,
  driver: Driver,
  footprint: Footprint,
  samples: SampleSize,
  seed: u64,
  hands_back: Bool = false,
) -> Machine {
  claim result.is_between_ticks()

  detail = first_detail(contract, driver, footprint)
  Machine.with_detail(detail, contract, driver, footprint, samples, seed, hands_back)
}

fn Machine.with_detail(
  detail: Detail,
  contract: Contract,
  driver: Driver,
  footprint: Footprint,
  samples: SampleSize,
  seed: u64,
  hands_back: Bool,
) -> Machine {
  proved require allows(detail, contract, driver, footprint)

  Contract { memory, minimum, .. } = contract
  lineup = Lineup.new(memory, footprint.page_count, detail)
  Machine {
    contract,
    driver,
    hands_back,
    footprint,
    seed,
    table: PageTable.new(footprint.page_count),
    kernel: Kernel.new(memory, footprint.page_count, footprint.has_frees, detail is not :residents),
    backing: Backing.new(lineup, minimum, random.stream(seed, 0)),
    sampler: Sampler.new(memory, samples, random.stream(seed, 1)),
  }
}

// A large guest with a limited driver may turn out to need more, which `needs_more_detail` says.
fn first_detail(contract: Contract, driver: Driver, footprint: Footprint) -> Detail {
  reach = driver.reach()
  if reach >= contract.memory - contract.minimum { return :counts }
  reuses_frames = footprint.has_frees or page_table.size_for(footprint.page_count) > contract.memory
  if reach == 0 {
    return if reuses_frames { :positions } else { :residents }
  }

  if contract.memory >= min_memory_to_start_over { :positions } else { :everything }
}

// The order of the swapped frames only matters if handing back or the balloon cuts into the
// minimum, and the host reads one of them back. If this target might do that, the caller has to
// start over with `in_full_detail`, and repeat all that it has done.
pub fn Machine.needs_more_detail(self, target: Pages) -> Bool {
  discards =
    max(@frames_to_hand_back(), @balloon_growth(target) - (@kernel.usable - @backing.backed))
  @backing.lineup.detail is :positions
    and @backing.swapped() > 0
    and @backing.resident - discards < @contract.minimum
}

pub fn Machine.can_need_more_detail(self) -> Bool {
  @backing.lineup.detail is :positions and @driver.reach() > 0
}

// Returns the machine as it was when it was new.
pub fn Machine.in_full_detail(self) -> Machine {
  Machine.with_detail(
    :everything, @contract, @driver, @footprint, @sampler.size, @seed, @hands_back,
  )
}

pub fn Machine.target(self) -> Pages { @backing.target }

pub fn Machine.usage(self) -> Usage {
  Usage { contract: @contract, estimate: @sampler.estimate, credit: @sampler.credit }
}

// Hands back freed memory, and moves the balloon toward the target, as far as the driver does
// either. The host swaps out the rest.
pub simd fn Machine.set_target(edit self, target: Pages) {
  require @contract.minimum <= target <= @contract.limit
  proved require @is_settled() and not @needs_more_detail(target)
  claim @is_settled()
  claim @target() == target and @kernel.usable >= target
  claim @targets == old @targets + [target]

  // No freed frame is kept, however small or slow the balloon is.
  claim if @hands_back and @driver.max_size > 0 and @driver.pages_per_tick > 0 {
    @backing.backed == @kernel.in_use
  }

  // Otherwise the host only loses the frames that the balloon leaves no room for.
  claim if not @hands_back or @driver.max_size == 0 or @driver.pages_per_tick == 0 {
    @backing.backed == min(old @backing.backed, @kernel.usable)
  }

  // The balloon only falls short if it's as large as it can be, or has grown as fast as it can.
  claim @has_reached_target()
    or @kernel.balloon() == @driver.max_size
    or @kernel.balloon() == old @kernel.balloon() + @driver.pages_per_tick

  // The host only swaps if the balloon falls short, or is still catching up with what was swapped.
  claim if @has_reached_target() and old @backing.swapped() == 0 {
    @backing.swap_outs == old @backing.swap_outs and @backing.swapped() == 0
  }

  claim if @has_reached_target() and (old self).has_reached_target() {
    @backing.swap_outs == old @backing.swap_outs
  }

  // Nothing is swapped out of a guest that holds less than its target.
  claim if old @backing.resident < target { @backing.swap_outs == old @backing.swap_outs }

  // A higher target applies at once, since giving up frames may make the host read pages back.
  if target > @target() { @backing.set_target(target, edit @table) }

  // Even with nothing to do, handing back and inflating would each cost a miss in the cache.
  if @kernel.in_use < @backing.backed { @hand_back() }
  growth = @balloon_growth(target)
  if growth < 0 { @kernel.deflate(-growth) } else if growth > 0 { @inflate(growth) }
  @backing.set_target(target, edit @table)
  @targets = proof_only(@targets + [target])
}

fn Machine.balloon_growth(self, target: Pages) -> Int {
  wanted = min(@contract.memory - target, @driver.max_size)
  min(wanted - @kernel.balloon(), @driver.pages_per_tick)
}

// The host still backs the frames that were freed and not reused. A balloon that can grow at all
// hands back every one of them.
pub fn Machine.frames_to_hand_back(self) -> Pages {
  if @hands_back and @driver.reach() > 0 { @backing.backed - @kernel.in_use } else { 0 }
}

spec fn Machine.has_kept(self, page: Page, earlier: Machine) -> Bool {
  @place(page) == earlier.place(page)
    or (earlier.place(page) is :host_swap and @place(page) is :memory)
}

// The host drops the freed frames in the order that the balloon would take them, but they stay the
// guest's to use.
inline fn Machine.hand_back(edit self) {
  proved require @is_settled() and @backing.can_discard(@frames_to_hand_back())
  claim @is_settled() and @backing.backed == old @backing.backed - (old self).frames_to_hand_back()
  claim @kernel.usable == old @kernel.usable and @kernel.in_use == old @kernel.in_use
  claim @kernel.swap_outs == old @kernel.swap_outs and @backing.swap_outs == old @backing.swap_outs
  claim @backing.swapped() <= old @backing.swapped()
  claim 0 <= old @backing.resident - @backing.resident <= (old self).frames_to_hand_back()

  // A page that's in use stays where it is, unless the host reads it back to keep the minimum.
  claim every page: Page { @has_kept(page, old self) }

  @drop_freed_frames(@frames_to_hand_back())
}

// Whether the host has dropped this many freed frames, at no cost to any page that's in use.
spec fn Machine.has_dropped_freed(self, count: Int, earlier: Machine) -> Bool {
  @is_settled()
    and @backing.backed == earlier.backing.backed - count
    and @backing.swap_outs == earlier.backing.swap_outs
    and @backing.swapped() <= earlier.backing.swapped()
    and 0 <= earlier.backing.resident - @backing.resident <= count
    and every page: Page { @has_kept(page, earlier) }
}

// The host drops the last `count` of the freed frames that it still backs.
inline fn Machine.drop_freed_frames(edit self, count: Pages) {
  proved require @is_settled() and @backing.can_discard(count)
  proved require count <= @backing.backed - @kernel.in_use
  claim @has_dropped_freed(count, old self)

  for done in 0..count {
    invariant @has_dropped_freed(done, old self) and @backing.can_discard(count - done)

    @backing.discard(@kernel.take_last_name(@backing.backed - 1), edit @table)
  }
}

// Whether the driver and the guest's minimum let the balloon take this many more frames.
spec fn Machine.can_grow_balloon(self, count: Pages) -> Bool {
  @kernel.usable - count >= @contract.minimum
    and count <= @driver.reach()
    and @kernel.balloon() + count <= @driver.max_size
}

// Whether both layers have lost just the frames that a larger balloon leaves no room for. The host
// may only have swapped to read a frame back for a guest that had all of its target resident.
spec fn Machine.has_inflated(self, earlier: Machine) -> Bool {
  may_swap = earlier.backing.swapped() > 0
    and not earlier.has_reached_target()
    and earlier.backing.resident >= earlier.target()
  @is_settled()
    and @backing.backed == min(earlier.backing.backed, @kernel.usable)
    and @kernel.in_use == min(earlier.kernel.in_use, @kernel.usable)
    and @backing.resident <= earlier.backing.resident
    and (earlier.backing.swapped() > 0 or @backing.swapped() == 0)
    and (may_swap or @backing.swap_outs == earlier.backing.swap_outs)
}

// The balloon takes the free frames, beginning with those that the host doesn't back, and only then
// makes the guest evict.
inline fn Machine.inflate(edit self, count: Pages) {
  proved require @is_settled()
  proved require @can_grow_balloon(count)
  proved require @backing.can_discard(count - (@kernel.usable - @backing.backed))
  claim @has_inflated(old self) and @kernel.usable == old @kernel.usable - count

  free = min(count, @kernel.usable - @kernel.in_use)
  unbacked = min(free, @kernel.usable - @backing.backed)
  @drop_freed_frames(free - unbacked)
  @give_to_balloon(free)
  @evict_for_balloon(count - free)
}

// The guest has no free frames left, so it writes `count` pages to its swap and gives up theirs.
inline fn Machine.evict_for_balloon(edit self, count: Pages) {
  proved require @is_settled() and @can_grow_balloon(count) and @backing.can_discard(count)
  proved require count == 0 or @kernel.is_full()
  claim @has_inflated(old self) and @kernel.usable == old @kernel.usable - count

  goal = @kernel.usable - count
  while @kernel.usable > goal {
    invariant @has_inflated(old self) and @backing.can_discard(@kernel.usable - goal)
    invariant goal <= @kernel.usable <= goal + count
    invariant @kernel.usable == goal or @kernel.is_full()

    var buffer = [Page(0); max_watched]
    edit evicted = buffer[..min(@kernel.usable - goal, buffer.size)]
    @kernel.evict_all(edit evicted, edit @table)
    @swapped_twice += @backing.discard_evicted(evicted, edit @table)
    @give_to_balloon(evicted.size)
  }
}

// The balloon only takes frames that have no name. As this is a method, its caller has to prove the
// machine's claims first, and so that the host has already dropped those frames.
inline fn Machine.give_to_balloon(edit self, count: Pages) {
  proved require count <= @kernel.usable - @backing.backed and not @kernel.is_watching()
  proved require @can_grow_balloon(count)

  @kernel.inflate(count)
}

// Touches and frees have to be inside a tick, and targets are set between ticks.
pub fn Machine.begin_tick(edit self) {
  proved require @sampler.is_between_ticks()

  // The estimate will be a share of just the frames that are outside the balloon.
  claim @sampler.usable == @kernel.usable
    and @sampler.size_drawn == min(@sampler.size, @kernel.usable)

  @sampler.begin_tick(@kernel.usable, @footprint.page_count)
}

// All the tick's touches have to be on the trail.
pub fn Machine.end_tick(edit self, trail: Trail) {
  proved require @is_settled()
  claim @is_between_ticks()

  @sampler.end_tick(slot => {
    slot < @kernel.in_use and @table.get(@kernel.page_at(slot)).is_touched()
  })

  @used = @table.clear_touched_pages(trail.pages)
  for range in trail.ranges { @used += @table.clear_touched_range(range) }
}

// Other guests have pushed the page table out of the cache since the last tick. If the touches will
// reach most of a range's entries, it's quicker to fetch them in order than as they come up.
pub fn Machine.prepare_for(self, touches: Int, range: Range) {
  if touches / 4 > range.size() / page_table.entries_per_line { @table.prefetch_range(range) }
}

// With several pages pending, only watched ones may be swapped out for them.
spec fn Machine.can_bring_in(self, page: Page) -> Bool {
  @pending.has(page)
    and (@room() > 0
      or (@has_no_windows() and every other: Page { other == page or not @pending.has(other) }))
}

spec fn Machine.has_brought_in(self, page: Page, earlier: Machine) -> Bool {
  @place(page) is :memory
    and @room() >= earlier.room() - 1
    and @kernel.swap.reads == earlier.kernel.swap.reads + Int(earlier.place(page) is :guest_swap)
    and (not @has_reached_target() or @backing.swap_outs == earlier.backing.swap_outs)
    and every other: Page {
      if other != page and @pending.has(other) { @place(other) == earlier.place(other) }
    }
}

// Gets a page into memory, from wherever its entry says that it is.
inline fn Machine.bring_in(edit self, page: Page, entry: Entry) {
  proved require @has_target() and @can_bring_in(page)
  proved require entry.fits() and entry.place() == @place(page)
  claim @has_brought_in(page, old self)
  claim identical(@pending, old @pending.without(page))
  claim @guest_faults == old @guest_faults + Int((old self).place(page) is :guest_swap)

  if not entry.has_frame() {
    @guest_faults += Int(entry.is_in_guest_swap())
    @page_in(page)
  } else if entry.is_in_host_swap() {
    @backing.read_back(page, edit @table)
  }

  @pending = proof_only(@pending.without(page))
}

// Forgets a page, wherever it is. The host isn't told, and goes on backing the frame.
pub fn Machine.free(edit self, page: Page) {
  require @footprint.has_frees
  proved require @is_settled()
  claim @is_settled()

  entry = @table.update(page, Entry.freed)
  if entry.has_frame() {
    slot = @kernel.free(page)
    @sampler.follow_free(slot, @kernel.in_use, entry.is_touched())
  } else {
    @kernel.free_swapped(page)
  }
}

inline fn Machine.page_in(edit self, page: Page) {
  proved require @has_target() and @can_bring_in(page)
  proved require not @kernel.has_frame(page)
  claim @has_brought_in(page, old self)

  proof if @table.size() <= @kernel.usable { @has_a_frame_for(page) }
  if @kernel.is_full() {
    evicted = if @kernel.is_watching() {
      @kernel.replace_watched(page)
    } else {
      @kernel.replace(page, edit @table)
    }

    // The guest has to read a frame to write it out. If the host had swapped that frame, it now
    // reads it back only for the guest to put it on disk again.
    @backing.note_guest_write(evicted.page)
    if evicted.was_in_host_swap {
      @swapped_twice += 1
      @backing.read_back(evicted.page, edit @table)
    }

    @backing.rename(evicted.page, page)
  } else if @kernel.in_use < @backing.backed {
    @reuse_freed_frame(page)
  } else {
    @kernel.load(page)
    @backing.add(page, edit @table)
  }
}

fn Machine.reuse_freed_frame(edit self, page: Page) {
  require @kernel.in_use < @backing.backed
  proved require @has_target() and @can_bring_in(page)
  proved require not @kernel.has_frame(page)
  claim @has_brought_in(page, old self)

  frame = @kernel.page_at(@kernel.in_use)
  if @kernel.pass_name_on(page, @backing.backed) {
    @backing.exchange_names(frame, page)
  } else {
    @backing.rename(frame, page)
  }

  @kernel.load(page)
  if @backing.is_swapped(page) { @backing.read_back(page, edit @table) }
}

// A guest with a frame for each of its table's pages never has to evict one.
proof fn Machine.has_a_frame_for(self, page: Page) {
  require @table.size() <= @kernel.usable, @table.covers(page), not @kernel.has_frame(page)
  claim not @kernel.is_full()

  if @kernel.is_full() { roster.has_room(@kernel.named, page, @table.size()) }
}
