// Estimates how much of its memory a guest uses.
//
// In each tick the host unmaps a few frames, so that the first touch of each one traps. The share
// of them that trap is the share of the guest's memory that's in use. The cost depends only on the
// size of the sample.
//
// No touch is tested against the sample as it happens. A frame has trapped if its page was touched,
// so that's looked up when the tick ends, or earlier if the frame is freed.
import bitset { BitSet }
import random
import ./pages { Pages, max_pages }

pub type SampleSize = Int where 1 <= it <= max_pages

pub type Sampler {
  memory: Pages,
  pub readonly size: SampleSize,
  rng: random.Rng,
  pub readonly usable: Pages = 0,  // How many frames the sample was drawn from.
  pub readonly size_drawn: Pages = 0,
  slots: List<u32> = [],  // Every slot that a frame of the sample which may trap has been in.
  has_freed: Bool = false,
  armed: BitSet = BitSet.new(),  // Once a frame is freed, the slots whose frames may still trap.
  hits: Pages = 0,
  pub readonly estimate: Pages,
  pub readonly credit: Pages,  // The estimate, with an allowance for a guest that may be starved.
  pub readonly traps: Int = 0,
  may_trap: ProofOnly<SpecSet<Int>> = proof_only(SpecSet<Int>()),  // `armed`, for proofs to count.
}
  claim every slot: Int { @armed.has(slot) == @may_trap.has(slot) }
  claim every slot: Int {
    if @may_trap.has(slot) { @has_freed and @slots.any(drawn => drawn == slot) }
  }

  // Each frame of the sample traps at most once.
  claim @hits + (if @has_freed { @may_trap.size() } else { @slots.size }) <= @size

pub spec fn Sampler.is_between_ticks(self) -> Bool {
  @slots.is_empty() and @hits == 0 and not @has_freed
}

// A guest counts as fully busy until it has been sampled.
pub fn Sampler.new(memory: Pages, size: SampleSize, take rng: random.Rng) -> Sampler {
  Sampler { memory, size, rng, estimate: memory, credit: memory }
}

// Picks one frame from each of `size` equal stretches of the frames outside the balloon. That never
// picks a frame twice, and is more accurate than free picks when the busy frames lie together.
//
// A workload of `page_count` pages fills no more slots than that. Picks beyond them can't trap, and
// aren't kept, so that `armed` doesn't grow with memory that the guest was only promised.
pub fn Sampler.begin_tick(edit self, usable: Pages, page_count: Pages) {
  proved require @is_between_ticks()

  @usable = usable
  @size_drawn = min(@size, usable)
  var start = 0
  for stretch in 0..@size_drawn {
    end = part(usable, stretch + 1, @size_drawn)
    slot = @rng.between(start, end - 1)
    if slot < page_count { @slots.push(u32(slot)) }
    start = end
  }
}

// Follows a frame that was freed, and so has changed places with the last one in use.
pub fn Sampler.follow_free(edit self, slot: Pages, last: Pages, was_touched: Bool) {
  if not @has_freed {
    for at, drawn in @slots {
      invariant @may_trap.size() <= at
      invariant every n: Int { @armed.has(n) == @may_trap.has(n) }

      @armed.add(drawn)
      @may_trap = proof_only(@may_trap.with_key(Int(drawn)))
    }

    @has_freed = true
  }

  was_armed = @disarm(slot)
  if @disarm(last) { @arm(slot) }
  if was_armed and was_touched { @hits += 1 } else if was_armed { @arm(last) }
}

fn Sampler.arm(edit self, slot: Pages) {
  proved require @has_freed and @hits + @may_trap.size() < @size

  @armed.add(slot)
  @may_trap = proof_only(@may_trap.with_key(slot))
  @slots.push(u32(slot))
}

// Returns whether the slot was armed.
fn Sampler.disarm(edit self, slot: Pages) -> Bool {
  @may_trap = proof_only(@may_trap.without(slot))
  @armed.remove(slot)
}

// `is_touched` says whether a slot has a page that was touched in the tick.
pub fn Sampler.end_tick(edit self, is_touched: fn(Pages) -> Bool) {
  claim @is_between_ticks()

  // A tick costs no more traps than the size of the sample.
  claim 0 <= @traps - old @traps <= @size

  // Guests are ranked by their estimates, so one never rises above what the samples showed.
  claim @estimate <= old @estimate or @estimate * @size_drawn <= @usable * (@traps - old @traps)

  // Nor is it ever below that, rounded down, so a busy guest can't pass for an idle one.
  claim (@estimate + 1) * @size_drawn > @usable * (@traps - old @traps)

  for at, slot in @slots {
    invariant @hits + (if @has_freed { @may_trap.size() } else { @slots.size - at }) <= @size
    invariant every n: Int { @armed.has(n) == @may_trap.has(n) }
    invariant every n: Int {
      if @may_trap.has(n) {
        @has_freed and any later in at..@slots.size { @slots[later] == n }
      }
    }

    @may_trap = proof_only(@may_trap.without(Int(slot)))
    if not @has_freed or @armed.remove(slot) { @hits += Int(is_touched(slot)) }
  }

  observed = part(@usable, @hits, @size_drawn)
  @estimate = smoothed(@estimate, observed)

  // A guest that used all that it had may have wanted more, which no sample can show. It's credited
  // with twice as much, or else the tax would treat the memory that it's starved of as idle.
  @credit =
    smoothed(@credit, if @hits == @size_drawn { min(2 * @usable, @memory) } else { observed })
  @traps += @hits
  @hits = 0
  @has_freed = false
  @slots.clear()
}

fn part(whole: Pages, numerator: Pages, denominator: Pages) -> Pages {
  Int(u64(whole) * u64(numerator) / u64(denominator))
}

// The estimate rises at once and falls by a quarter of the gap, so a guest that wakes up gets its
// memory back quickly, and one that pauses doesn't lose it.
fn smoothed(estimate: Pages, observed: Pages) -> Pages {
  claim if observed >= estimate { result == observed } else { observed <= result < estimate }

  observed + max(estimate - observed, 0) * 3 / 4
}
