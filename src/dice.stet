// A generator that can show its next rolls before they're taken, and gives the same numbers as if
// it hadn't.
import random { Rng }
import ./draws
import ./pages { Pages }

// Rolls are wasted when the number of sides changes, so a small guest gets only a few at a time.
const small_batch = 256
const min_sides_for_block = 16 * draws.block_size

pub type Dice {
  rng: Rng,    // The state after the last of `rolls`.
  start: Rng,  // The state before the first of them.
  pub readonly sides: Pages = 0,
  rolls: List<u32> = [],
  taken: Size = 0,
}
  claim @taken <= @rolls.size and every roll in @rolls { roll < @sides }

// Whether the upcoming rolls are those that `earlier` had, after `count` were taken.
pub spec fn Dice.follows(self, earlier: Dice, count: Int) -> Bool {
  @sides == earlier.sides and @rolls == earlier.rolls and @taken == earlier.taken + count
}

pub fn Dice.new(rng: Rng) -> Dice { Dice { rng, start: rng } }

pub inline fn Dice.roll(edit self, sides: Pages) -> Pages {
  claim result < sides
  claim if sides == old @sides and not (old self).upcoming().is_empty() {
    result == (old self).upcoming()[0] and @follows(old self, 1)
  }

  if @taken < @rolls.size {
    if sides == @sides {
      @taken += 1
      return @rolls[@taken - 1]
    }

    @put_back()
  }

  @rng.below(sides)
}

// Makes sure that there's at least one upcoming roll, and that they all have this many sides.
pub fn Dice.roll_ahead(edit self, sides: Pages) {
  claim @sides == sides

  if @taken < @rolls.size {
    if sides == @sides { return }
    @put_back()
  }

  size = if sides >= min_sides_for_block { draws.block_size } else { small_batch }
  @rolls.truncate(size)
  @rolls.grow_to(size, 0)
  (@start, @sides, @taken) = (@rng, sides, 0)
  draws.fill(edit @rolls, 0, sides, edit @rng, number => number)
}

pub inline fn Dice.upcoming(self) -> [u32] { @rolls[@taken..] }

pub inline fn Dice.skip(edit self, count: Size) {
  require count <= @upcoming().size

  @taken += count
}

fn Dice.put_back(edit self) {
  @rng = @start
  for _ in 0..@taken { _ = @rng.below(@sides) }
  @taken = @rolls.size
}
