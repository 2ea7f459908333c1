// Estimates how much of its memory a guest uses.
//
// In each period the host unmaps a few frames, so that the first touch of each one traps. The share
// of them that trap is the share of the guest's memory that's in use. The cost depends only on the
// size of the sample.
//
// No touch is tested against the sample as it happens. A frame has trapped if its page was touched,
// so that's looked up when the period ends, or earlier if the frame is freed.
import bitset { BitSet }
import random
import ./pages { Pages, max_pages }

pub type SampleSize = Int where 1 <= it <= max_pages

pub type Sampler {
  memory: Pages,
  pub readonly size: SampleSize,
  rng: random.Rng,
  usable: Pages = 0,  // How many frames the sample was drawn from.
  size_drawn: Pages = 0,
  slots: List<u32> = [],  // Every slot of the kernel's that a frame of the sample has been in.
  has_freed: Bool = false,
  armed: BitSet = BitSet.new(),  // Once a frame is freed, the slots whose frames may still trap.
  hits: Pages = 0,
  pub readonly estimate: Pages,
  pub readonly traps: Int = 0,
}

// A guest counts as fully busy until it has been sampled.
pub fn Sampler.new(memory: Pages, size: SampleSize, take rng: random.Rng) -> Sampler {
  Sampler { memory, size, rng, estimate: memory }
}

// Picks one frame from each of `size` equal stretches of the frames outside the balloon. That never
// picks a frame twice, and is more accurate than free picks when the busy frames lie together.
pub fn Sampler.begin_period(edit self, usable: Pages) {
  @usable = usable
  @size_drawn = min(@size, usable)
  var start = 0
  for stretch in 0..@size_drawn {
    end = part(usable, stretch + 1, @size_drawn)
    @slots.push(u32(@rng.between(start, end - 1)))
    start = end
  }
}

// Follows a frame that was freed, and so has changed places with the last one in use.
pub fn Sampler.follow_free(edit self, slot: Pages, last: Pages, was_touched: Bool) {
  if not @has_freed {
    for drawn in @slots { @armed.add(drawn) }
    @has_freed = true
  }

  was_armed = @armed.remove(slot)
  if @armed.remove(last) { @arm(slot) }
  if was_armed and was_touched { @hits += 1 } else if was_armed { @arm(last) }
}

fn Sampler.arm(edit self, slot: Pages) {
  @armed.add(slot)
  @slots.push(u32(slot))
}

// `is_touched` says whether a slot has a page that was touched in the period.
pub fn Sampler.end_period(edit self, is_touched: fn(Pages) -> Bool) {
  for slot in @slots {
    if not @has_freed or @armed.remove(slot) { @hits += Int(is_touched(slot)) }
  }

  @estimate = smoothed(@estimate, @observed())
  @traps += @hits
  @hits = 0
  @has_freed = false
  @slots.clear()
}

// A guest that used all that it had may have wanted more, which no sample can show. It's credited
// with twice as much, or else the tax would treat the memory that it's starved of as idle.
fn Sampler.observed(self) -> Pages {
  if @hits == @size_drawn { min(2 * @usable, @memory) } else { part(@usable, @hits, @size_drawn) }
}

fn part(whole: Pages, numerator: Pages, denominator: Pages) -> Pages {
  Int(u64(whole) * u64(numerator) / u64(denominator))
}

// The estimate rises at once and falls by a quarter of the gap, so a guest that wakes up gets its
// memory back quickly, and one that pauses doesn't lose it.
fn smoothed(estimate: Pages, observed: Pages) -> Pages {
  claim if observed >= estimate { result == observed } else { observed <= result < estimate }

  observed + max(estimate - observed, 0) * 3 / 4
}
