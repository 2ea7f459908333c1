// Estimates how much of its memory a guest uses.
//
// In each period the host unmaps a few frames, so that the first touch of each one traps. The share
// of them that trap is the share of the guest's memory that's in use. The cost depends only on the
// size of the sample.
import bitset { BitSet }
import random
import ./pages { Frame, Pages, max_pages }

pub type SampleSize = Int where 1 <= it <= max_pages

pub type Sampler {
  memory: Pages,
  size: SampleSize,
  rng: random.Rng,
  sample: List<Size> = [],
  armed: BitSet = BitSet.new(),  // The frames of the sample that haven't trapped yet.
  hits: Pages = 0,
  pub readonly estimate: Pages,
  pub readonly traps: Int = 0,
}

// A guest counts as fully busy until it has been sampled.
pub fn Sampler.new(memory: Pages, size: SampleSize, take rng: random.Rng) -> Sampler {
  require memory >= 1

  Sampler { memory, size: min(size, memory), rng, estimate: memory }
}

// Picks one frame from each of `size` equal stretches of memory. That never picks a frame twice,
// and is more accurate than picking from all of it when the busy frames lie together.
pub fn Sampler.begin_period(edit self) {
  for stretch in 0..@size {
    frame = @rng.between(@part_of_memory(stretch), @part_of_memory(stretch + 1) - 1)
    @sample.push(frame)
    @armed.add(frame)
  }
}

pub inline fn Sampler.touch(edit self, frame: Frame) {
  if @armed.has(Int(frame)) {
    @armed.remove(Int(frame))
    @hits += 1
  }
}

pub fn Sampler.end_period(edit self) {
  @estimate = smoothed(@estimate, @part_of_memory(@hits))
  @traps += @hits
  @hits = 0
  for frame in @sample { @armed.remove(frame) }
  @sample.clear()
}

// Returns how many frames `count` samples stand for.
fn Sampler.part_of_memory(self, count: Pages) -> Pages {
  Int(u64(count) * u64(@memory) / u64(@size))
}

// The estimate rises at once and falls by a quarter of the gap, so a guest that wakes up gets its
// memory back quickly, and one that pauses doesn't lose it.
fn smoothed(estimate: Pages, observed: Pages) -> Pages {
  claim if observed >= estimate { result == observed } else { observed <= result < estimate }

  observed + max(estimate - observed, 0) * 3 / 4
}
