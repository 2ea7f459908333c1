// Estimates how much of its memory a guest uses.
//
// In each tick the host unmaps a few frames, so that the first touch of each one traps. The share
// of them that trap is the share of the guest's memory that's in use. The cost depends only on the
// size of the sample.
import bitset { BitSet }
import random
import ../pages { Frame, Pages, max_pages }

pub type SampleSize = Int where 1 <= it <= max_pages

pub type Sampler {
  memory: Pages,
  size: SampleSize,
  rng: random.Rng,
  usable: Pages = 0,  // How many frames the sample was drawn from.
  sample: List<Frame> = [],
  armed: BitSet = BitSet.new(),  // The frames of the sample that haven't trapped yet.
  hits: Pages = 0,
  pub readonly estimate: Pages,
  pub readonly credit: Pages,  // The estimate, with an allowance for a guest that may be starved.
  pub readonly traps: Int = 0,
}

// A guest counts as fully busy until it has been sampled.
pub fn Sampler.new(memory: Pages, size: SampleSize, take rng: random.Rng) -> Sampler {
  Sampler { memory, size, rng, estimate: memory, credit: memory }
}

// Picks one frame from each of `size` equal stretches of the frames outside the balloon. That never
// picks a frame twice, and is more accurate than free picks when the busy frames lie together.
pub fn Sampler.begin_tick(edit self, usable: [Frame]) {
  @usable = usable.size
  count = min(@size, @usable)
  for stretch in 0..count {
    at = @rng.between(part(@usable, stretch, count), part(@usable, stretch + 1, count) - 1)
    @sample.push(usable[at])
    @armed.add(Int(usable[at]))
  }
}

pub inline fn Sampler.touch(edit self, frame: Frame) {
  if @armed.has(Int(frame)) {
    @armed.remove(Int(frame))
    @hits += 1
  }
}

pub fn Sampler.end_tick(edit self) {
  @estimate = smoothed(@estimate, @observed())
  @credit = smoothed(@credit, @credited())
  @traps += @hits
  @hits = 0
  for frame in @sample { @armed.remove(Int(frame)) }
  @sample.clear()
}

fn Sampler.observed(self) -> Pages { part(@usable, @hits, @sample.size) }

// A guest that used all that it had may have wanted more, which no sample can show. It's credited
// with twice as much, or else the tax would treat the memory that it's starved of as idle.
fn Sampler.credited(self) -> Pages {
  if @hits == @sample.size { min(2 * @usable, @memory) } else { @observed() }
}

fn part(whole: Pages, numerator: Pages, denominator: Pages) -> Pages {
  Int(u64(whole) * u64(numerator) / u64(denominator))
}

// The estimate rises at once and falls by a quarter of the gap, so a guest that wakes up gets its
// memory back quickly, and one that pauses doesn't lose it.
fn smoothed(estimate: Pages, observed: Pages) -> Pages {
  claim if observed >= estimate { result == observed } else { observed <= result < estimate }

  observed + max(estimate - observed, 0) * 3 / 4
}
