// The host's side of one guest: which of its frames are in real memory, and which in the host's
// swap. The host can't tell what a frame holds, so it swaps frames at random.
//
// The lineup has the resident frames, and then the swapped ones from `resident` up to `backed`.
import random
import cpu/simd512
import ./dice { Dice }
import ./lineup { Lineup }
import ./page_table { Entry, PageTable, Place, max_watched }
import ./pages { Page, Pages, lookahead }
import ./roster { are_distinct }
import ./swap { GuestWrites, Swap, exchanged, mirrored, with_all, without_all }
import ./window { Window }

const batch_size = 128

pub type Backing {
  pub readonly lineup: Lineup,
  pub readonly resident: Pages = 0,
  pub readonly backed: Pages = 0,
  pub readonly minimum: Pages,
  pub readonly target: Pages,
  dice: Dice,
  pub readonly window: Window = Window.new(),  // The frames that the upcoming rolls will swap out.
  window_taken: Size = 0,
  pub readonly faults: Int = 0,  // Frames read back from the host's swap.
  pub readonly swap_outs: Int = 0,
  in_memory: ProofOnly<SpecSet<Page>> = proof_only(SpecSet<Page>()),
  pub readonly swap: ProofOnly<Swap> = proof_only(Swap.empty()),
  pub readonly guest_writes: ProofOnly<GuestWrites> = proof_only(GuestWrites {}),
}
  claim @resident <= @backed
  claim 1 <= @minimum <= @target and @resident <= @target

  // A guest that holds less than its minimum has nothing in the host's swap.
  claim @resident >= @minimum or @resident == @backed

  claim @lineup.lists(@in_memory, @swap.pages, @resident, @backed)
  claim every frame: Page { not (@in_memory.has(frame) and @swap.has(frame)) }
  claim @swap.pages.size() == @backed - @resident

  // Each write and each fault is counted once.
  claim @swap_outs == @swap.writes and @faults == @swap.reads

  // The window's first frames have been swapped out, and the upcoming rolls lead to the rest.
  claim @window_taken <= @window.size
  claim if @is_watching() {
    @lineup.detail is not :counts
      and @resident == @target == @dice.sides
      and @victims_left() <= @dice.upcoming().size
  }
  claim every at, frame in @window.watched.pages {
    @window.entries[at].place() is :memory
      and if at < @window_taken {
        @swap.has(frame)
      } else {
        @lineup.frames[@dice.upcoming()[at - @window_taken]] == frame
      }
  }

pub spec fn Backing.place(self, frame: Page) -> Place {
  if @in_memory.has(frame) { :memory } else if @swap.has(frame) { :host_swap } else { :nowhere }
}

// Whether the frame is in the host's memory or in its swap.
pub spec fn Backing.holds(self, frame: Page) -> Bool { @place(frame) is not :nowhere }

// Whether a frame can be made resident without swapping one that isn't watched.
pub spec fn Backing.has_room(self) -> Bool { @resident < @target or @victims_left() > 0 }

// Whether the page table has kept up with what the host did to a frame, when there's no window.
// The entry of a frame that has no page is left alone.
pub spec fn has_followed(
  frame: Page,
  backing: Backing,
  table: PageTable,
  old_backing: Backing,
  old_table: PageTable,
) -> Bool {
  before = old_table.place(frame)
  if not old_backing.holds(frame) or before is :nowhere | :guest_swap {
    return table.place(frame) == before
  }

  before != old_backing.place(frame) or table.place(frame) == backing.place(frame)
}

// Whether a frame is where it was, or else was swapped out of the window.
pub spec fn Backing.has_kept(self, frame: Page, earlier: Backing) -> Bool {
  @holds(frame) == earlier.holds(frame)
    and (@place(frame) == earlier.place(frame) or @window.has(frame))
}

// Whether `frame` was made resident, and the only other change is to the frame that made way.
pub spec fn has_brought_in(
  frame: Page,
  backing: Backing,
  table: PageTable,
  old_backing: Backing,
  old_table: PageTable,
) -> Bool {
  backing.place(frame) is :memory
    and table.size() == old_table.size()
    and table.place(frame) == old_table.place(frame)
    and if old_backing.has_room() {
      identical(table, old_table)
        and every other: Page { other == frame or backing.has_kept(other, old_backing) }
    } else {
      every other: Page {
        other == frame
          or (backing.holds(other) == old_backing.holds(other)
            and has_followed(other, backing, table, old_backing, old_table))
      }
    }
}

pub spec fn Backing.can_bring_in(self, frame: Page) -> Bool {
  not @window.has(frame) and (@has_room() or (not @is_watching() and @lineup.detail is not :counts))
}

// Every write to the host's swap is noted here, or `swap_outs` wouldn't match. So the host only
// ever writes a frame that it holds.
inline fn note_write(
  frame: ProofOnly<Page>,
  edit in_memory: ProofOnly<SpecSet<Page>>,
  edit swap: ProofOnly<Swap>,
) {
  proved require in_memory.has(frame) and not swap.has(frame)

  in_memory = proof_only(in_memory.without(frame))
  swap = proof_only(swap.after_writing(frame))
}

inline fn note_need(
  frame: ProofOnly<Page>,
  edit in_memory: ProofOnly<SpecSet<Page>>,
  edit swap: ProofOnly<Swap>,
) {
  in_memory = proof_only(in_memory.with_key(frame))
  swap = proof_only(swap.after_needing(frame))
}

pub fn Backing.new(take lineup: Lineup, minimum: Pages, take rng: random.Rng) -> Backing {
  require minimum >= 1

  Backing { lineup, minimum, target: minimum, dice: Dice.new(rng) }
}

pub fn Backing.swapped(self) -> Int { @backed - @resident }

pub inline fn Backing.is_watching(self) -> Bool { @window.is_open() }

pub inline fn Backing.victims_left(self) -> Int { @window.size - @window_taken }

// Watches up to `size` of the next victims. The guest has to be at its target.
pub simd fn Backing.open_window(edit self, size: Int, edit table: PageTable) {
  proved require not @is_watching() and @resident == @target and @lineup.detail is not :counts
  proved require every frame: Page {
    if @place(frame) is :memory {
      table.place(frame) is :memory or table.entry(frame) == page_table.while_watched
    }
  }

  claim @window.came_from(old table, table)
  claim every frame: Page {
    if @window.has(frame) {
      @place(frame) is :memory and old table.place(frame) is :memory
    }
  }

  @dice.roll_ahead(@resident)
  rolls = @dice.upcoming()
  for at in 0..min(min(size, max_watched), rolls.size) {
    invariant @window.size == at and @window.came_from(old table, table)

    if at + 3 * lookahead < rolls.size {
      @lineup.prefetch_at(rolls[at + 3 * lookahead])
      table.prefetch(@lineup.frame_at(rolls[at + lookahead]))
    }

    if not @window.add(@lineup.frame_at(rolls[at]), edit table) { break }
  }
}

pub simd fn Backing.close_window(edit self, edit table: PageTable) {
  proved require @window.is_marked_in(table)
  claim not @is_watching() and table.size() == old table.size()
  claim every frame: Page {
    if old @window.has(frame) {
      table.place(frame) == @place(frame)
    } else {
      table.entry(frame) == old table.entry(frame)
    }
  }

  simd512.enable()
  @window.close(@window_taken, edit table, Entry.swapped_by_host)
  @window_taken = 0
}

// Makes frames resident that weren't, for a lineup that stores no positions. `added` of them
// weren't backed, and the rest were swapped. They have to fit below the target or in the window.
pub inline fn Backing.bring_in_all(edit self, frames: [Page], added: Size) {
  require added <= frames.size <= added + @swapped()
  require @resident == @target or @resident + frames.size <= @target
  proved require not @lineup.has_positions() and are_distinct(frames)
  proved require @resident < @target or frames.size <= @victims_left()
  proved require every frame in frames { @place(frame) is not :memory and not @window.has(frame) }
  proved require added == frames.size - frames.count(frame => @swap.has(frame))
  claim @backed == old @backed + added
  claim @resident == min(old @resident + frames.size, @target)
  claim @swap_outs == old @swap_outs + (if old @resident == @target { frames.size } else { 0 })
  claim every frame: Page {
    if frames.has(frame) { @place(frame) is :memory } else { @has_kept(frame, old self) }
  }

  if @resident < @target {
    @lineup.append(@resident, frames)
    @resident += frames.size
    @in_memory = proof_only(with_all(@in_memory, frames))
    @swap = proof_only(@swap.after_needing_all(frames))
  } else {
    rolls = @dice.upcoming()[..frames.size]
    for at, frame in frames {
      invariant @lineup.lists(@in_memory, @swap.pages, @resident, @backed)
      invariant @swap.writes == @swap_outs + at
      invariant @swap.reads == @faults + frames[..at].count(done => old @swap.has(done))
      invariant @swap.pages.size() == @backed - @resident + at - (@swap.reads - @faults)
      invariant every other: Page { not (@in_memory.has(other) and @swap.has(other)) }
      invariant every other: Page {
        if frames[..at].has(other) { @place(other) is :memory } else { @has_kept(other, old self) }
      }

      invariant every k, watched in @window.watched.pages {
        if k < @window_taken + at {
          @swap.has(watched)
        } else {
          @lineup.frames[@dice.upcoming()[k - @window_taken]] == watched
        }
      }

      prove @lineup.frames[rolls[at]] == @window.watched.pages[@window_taken + at]
      note_write(proof_only(@lineup.frames[rolls[at]]), edit @in_memory, edit @swap)
      note_need(proof_only(frame), edit @in_memory, edit @swap)
      @lineup.bring_in(frame, none, rolls[at])
    }

    @dice.skip(frames.size)
    @window_taken += frames.size
    @swap_outs += frames.size
  }

  @backed += added
  @faults += frames.size - added
}

// The window's victim that comes this many after the next one, if it has one.
pub inline fn Backing.later_victim(self, distance: Int) -> Page? {
  @window.pages[..@window.size].get(@window_taken + distance)
}

// Backs a frame that the host kept nothing for.
pub inline fn Backing.add(edit self, frame: Page, edit table: PageTable) {
  proved require not @holds(frame) and @can_bring_in(frame)

  @make_resident(frame, true, edit table)
}

// Reads a swapped frame back. The caller updates the frame's own entry.
pub inline fn Backing.read_back(edit self, frame: Page, edit table: PageTable) {
  proved require @place(frame) is :host_swap and @can_bring_in(frame)

  @make_resident(frame, false, edit table)
}

// These two are for proofs. Every write to the guest's swap has to be noted, before the host reads
// the frame back for it, or the machine's counts wouldn't match.
pub inline fn Backing.note_guest_write(edit self, frame: Page) {
  @guest_writes = proof_only(
    GuestWrites { all: @guest_writes.all + 1, twice: @guest_writes.twice + Int(@swap.has(frame)) },
  )
}

pub inline fn Backing.note_guest_writes(edit self, count: Size) {
  proved require @swapped() == 0

  @guest_writes = proof_only(GuestWrites { ..@guest_writes, all: @guest_writes.all + count })
}

// For a frame that has no page, and so no entry to say whether it's swapped.
pub inline fn Backing.is_swapped(self, frame: Page) -> Bool {
  claim if @holds(frame) and (@lineup.has_positions() or @swapped() == 0) {
    result == @swap.has(frame)
  }

  @resident < @backed and (@lineup.position_of(frame, @resident) else @resident) >= @resident
}

// At the target, another of the guest's frames is swapped out, and takes this one's position.
inline fn Backing.make_resident(edit self, frame: Page, is_new: Bool, edit table: PageTable) {
  require is_new or @resident < @backed
  proved require @place(frame) == (if is_new { :nowhere } else { :host_swap })
    and @can_bring_in(frame)
  claim has_brought_in(frame, self, table, old self, old table)
  claim @backed == old @backed + Int(is_new) and @faults == old @faults + Int(not is_new)
  claim @resident == min(old @resident + 1, @target)
  claim @swap_outs == old @swap_outs + Int(old @resident == @target)
  claim @victims_left() == max((old self).victims_left() - 1, 0)

  new_at = if is_new { @backed } else { none }
  if is_new { @backed += 1 } else { @faults += 1 }
  if @resident < @target {
    @lineup.bring_in(frame, new_at, @resident)
    @resident += 1
  } else {
    to = @dice.roll(@resident)
    if @window.is_open() {
      @window_taken += 1
    } else {
      table.update(@lineup.frame_at(to), Entry.swapped_by_host)
    }

    note_write(proof_only(@lineup.frames[to]), edit @in_memory, edit @swap)
    @lineup.bring_in(frame, new_at, to)
    @swap_outs += 1
  }

  note_need(proof_only(frame), edit @in_memory, edit @swap)
}

pub spec fn Backing.has_exchanged(self, earlier: Backing, a: Page, b: Page) -> Bool {
  every frame: Page { @place(frame) == earlier.place(mirrored(frame, a, b)) }
}

// These three follow the kernel as it gives frames to other pages.
pub inline fn Backing.rename(edit self, frame: Page, page: Page) {
  proved require @lineup.detail is not :residents and @holds(frame) and not @holds(page)
  proved require not @window.has(frame)
  claim @has_exchanged(old self, frame, page)

  @lineup.rename(frame, page, @resident)
  @in_memory = proof_only(exchanged(@in_memory, frame, page))
  @swap = proof_only(@swap.with_names_exchanged(frame, page))
}

pub fn Backing.exchange_names(edit self, frame: Page, other: Page) {
  proved require @lineup.detail is not :residents and @holds(frame) and @holds(other)
  proved require not @is_watching()
  claim @has_exchanged(old self, frame, other)

  @lineup.exchange_names(frame, other, @resident)
  @in_memory = proof_only(exchanged(@in_memory, frame, other))
  @swap = proof_only(@swap.with_names_exchanged(frame, other))
}

// A host that stores no names has nothing to do, so this is for proofs.
pub inline fn Backing.rename_all(edit self, names: ProofOnly<List<Page>>) {
  proved require @lineup.detail is :counts and @swapped() == 0
  claim every frame: Page {
    @place(frame) == if names.has(frame) { :memory } else { :nowhere }
  }

  @in_memory = proof_only(with_all(SpecSet<Page>(), names))
}

// Making up for a discarded frame takes the order of the swapped ones, which may not be stored.
pub spec fn Backing.can_discard(self, count: Int) -> Bool {
  count <= 0 or match @lineup.detail {
    :counts => @swapped() == 0
    :residents => false
    :positions => @swapped() == 0 or @resident - count >= @minimum
    :everything => true
  }
}

// Drops a frame that the guest has given up, from memory or from swap, without writing it anywhere.
pub inline fn Backing.discard(edit self, frame: Page, edit table: PageTable) {
  require @backed > 0
  proved require @can_discard(1) and not @is_watching()
  proved require @holds(frame) and table.place(frame) is :nowhere | :guest_swap
  claim table.size() == old table.size()
  claim every other: Page {
    @holds(other) == (other != frame and (old self).holds(other))
      and has_followed(other, self, table, old self, old table)
  }

  claim old @resident - 1 <= @resident <= old @resident and @swapped() <= old @swapped()
  claim if old @place(frame) is :memory and old @resident > @minimum { @resident < old @resident }
  claim @backed == old @backed - 1 and @swap_outs == old @swap_outs

  var position: Pages = @lineup.position_of(frame, @resident) else @resident
  if not @is_swapped(frame) {
    @resident -= 1
    @lineup.take_out(position, @resident)
    position = @resident
  }

  @backed -= 1
  @in_memory = proof_only(@in_memory.without(frame))
  @swap = proof_only(@swap.after_dropping(frame))
  if @lineup.detail is :everything { @lineup.take_out(position, @backed) }

  // The guest can't tell which frames are resident, so one that it hands back or gives to its
  // balloon may cut into the minimum, if the host has already swapped it down to that. The guest
  // then gets a swapped frame back.
  if @resident < @minimum and @resident < @backed {
    prove @lineup.detail is :everything  // Otherwise the machine would have started over.
    prove @lineup.lists(@in_memory, @swap.pages, @resident, @backed)
    note_need(proof_only(@lineup.frames[@resident]), edit @in_memory, edit @swap)
    table.update(@lineup.frame_at(@resident), Entry.read_back_by_host)
    @resident += 1
    @faults += 1
  }
}

// Does the same for frames that the guest has just written to its swap. It had to read each one to
// do that, so this returns how many of them the host read back first.
pub simd fn Backing.discard_evicted(edit self, frames: [Page], edit table: PageTable) -> Int {
  proved require @can_discard(frames.size) and not @is_watching() and are_distinct(frames)
  proved require every frame in frames { @holds(frame) and table.place(frame) is :guest_swap }
  claim table.size() == old table.size()
  claim every frame: Page {
    @holds(frame) == ((old self).holds(frame) and not frames.has(frame))
      and has_followed(frame, self, table, old self, old table)
  }

  claim @backed == old @backed - frames.size
  claim @guest_writes.all == old @guest_writes.all + frames.size
  claim @guest_writes.twice == old @guest_writes.twice + result
  claim old @resident - frames.size <= @resident <= old @resident and @swapped() <= old @swapped()
  claim if old @swapped() == 0 or old @backed <= @target or old @resident < @target {
    @swap_outs == old @swap_outs
  }

  if @lineup.detail is :counts and @swapped() == 0 {
    @note_guest_writes(frames.size)
    (@resident, @backed) = (@resident - frames.size, @backed - frames.size)
    @in_memory = proof_only(without_all(@in_memory, frames))
    return 0
  }

  var read = 0
  for frame in frames { @lineup.prefetch_first(frame) }
  for frame in frames { @lineup.prefetch_second(frame) }
  for at, frame in frames {
    invariant old @resident - at <= @resident <= old @resident and @swapped() <= old @swapped()
    invariant @guest_writes.all == old @guest_writes.all + at
    invariant table.size() == old table.size() and @backed == old @backed - at
    invariant every other: Page {
      @holds(other) == ((old self).holds(other) and not frames[..at].has(other))
        and has_followed(other, self, table, old self, old table)
    }

    if @resident > lookahead {
      @lineup.prefetch_first(@lineup.frame_at(@resident - lookahead))
    }

    @note_guest_write(frame)
    if @is_swapped(frame) {
      @read_back(frame, edit table)
      read += 1
    }

    @discard(frame, edit table)
  }

  read
}

// Swaps out whatever the guest holds beyond the new target, and no more.
pub simd fn Backing.set_target(edit self, target: Pages, edit table: PageTable) {
  require target >= @minimum
  proved require not @is_watching() and (@lineup.detail is not :counts or @resident <= target)
  claim table.size() == old table.size()
  claim every frame: Page {
    @holds(frame) == (old self).holds(frame)
      and has_followed(frame, self, table, old self, old table)
  }

  claim @target == target and @resident == min(old @resident, target)
  claim @swap_outs - old @swap_outs == old @resident - @resident and @backed == old @backed

  while @resident > target {
    count = min(@resident - target, batch_size)
    var positions = [u32(0); batch_size]
    for at in 0..count {
      invariant every k in 0..at { positions[k] < @resident - k }

      positions[at] = u32(@dice.roll(@resident - at))
      @lineup.prefetch_at(positions[at])
    }

    for at in 0..count {
      victim = @lineup.frame_at(positions[at])
      table.prefetch(victim)
      if @lineup.detail is :everything { @lineup.prefetch_first(victim) }
      @lineup.prefetch_first(@lineup.frame_at(@resident - 1 - at))
    }

    spec first_resident = @resident
    for at, position in positions[..count] {
      invariant @lineup.lists(@in_memory, @swap.pages, @resident, @backed)
      invariant @swap.pages.size() == @backed - @resident and @swap.reads == @faults
      invariant every frame: Page { not (@in_memory.has(frame) and @swap.has(frame)) }
      invariant every frame: Page {
        @holds(frame) == (old self).holds(frame)
          and has_followed(frame, self, table, old self, old table)
      }

      invariant @resident == first_resident - at

      note_write(proof_only(@lineup.frames[position]), edit @in_memory, edit @swap)
      table.update(@lineup.frame_at(position), Entry.swapped_by_host)
      @resident -= 1
      @lineup.take_out(position, @resident)
    }

    @swap_outs += count
  }

  @target = target
}
