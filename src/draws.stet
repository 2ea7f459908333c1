// Draws random pages eight at a time, and gives exactly the numbers that `Rng.below` would.
//
// The generator, xoshiro256**, is linear over the bits of its state. So the state that it will have
// after n draws is a sum of its next 256 states, and x^n modulo its characteristic polynomial says
// which. That lets each of eight lanes jump to its own stretch of one sequence.
import random { Rng }
import cpu/simd512
import ./pages { Pages }

const lanes = 8

// The jump costs as much as 160 draws in each lane, so a stretch has to be much longer.
const stretch = 2048

pub const block_size = lanes * stretch

// Fills `pages` with `first + rng.below(count)`.
pub fn fill<T: Plain>(
  edit pages: [T],
  first: Pages,
  count: Pages,
  edit rng: Rng,
  item: fn(u32) -> T,
) {
  require count >= 1
  claim every page in pages { is_among(page, first, count, item) }

  if pages.size == block_size and fill_block(edit pages, u32(first), u32(count), edit rng, item) {
    return
  }

  var local = rng  // A local stays in registers.
  for edit page in pages { page = item(u32(first + local.below(count))) }
  rng = local
}

pub spec fn is_among<T: Plain>(page: T, first: Int, count: Int, item: fn(u32) -> T) -> Bool {
  any number: u32 {
    first <= number < first + count and identical(page, item(number))
  }
}

type Row = [u64; lanes]

// The four words of a generator's state, for each lane.
data Generators { a: Row, b: Row, c: Row, d: Row }

inline fn Generators.advance(edit self) {
  for k in 0..lanes {
    shifted = @b[k] <<% 17
    @c[k] ^= @a[k]
    @d[k] ^= @b[k]
    @b[k] ^= @c[k]
    @a[k] ^= @d[k]
    @c[k] ^= shifted
    @d[k] = @d[k].rotate_left(45)
  }
}

// Returns the top 64 bits of each lane's next draw times `count`, which is a product of 96 bits.
// The high half is the number below `count`.
inline fn Generators.next_scaled(edit self, count: u32) -> Row {
  claim if count >= 1 {
    every number in result { number >> 32 < count }
  }

  var scaled = [u64(0); lanes]
  for k in 0..lanes {
    rotated = (@b[k] +% (@b[k] <<% 2)).rotate_left(7)
    draw = rotated +% (rotated <<% 3)
    scaled[k] = (draw >> 32) * u64(count) + (((draw & 0xffff_ffff) * u64(count)) >> 32)
  }

  @advance()
  scaled
}

// Without its x^256 term, and with the lowest terms first.
const characteristic: [u64; 4] = [
  0x9d11_6f2b_b0f0_f001, 0x0280_002b_cefd_1a5e, 0x04b4_edcf_2625_9f85, 0x0003_c03c_3f3e_cb19,
]

// Lane k has the four words of x^(k * stretch), modulo the characteristic polynomial.
const jumps = jump_polynomials()

fn jump_polynomials() -> [Row; 4] {
  var rows = [[u64(0); lanes]; 4], power: [u64; 4] = [1, 0, 0, 0]
  for k in 0..lanes {
    for word in 0..4 { rows[word][k] = power[word] }
    for _ in 0..stretch { power = times_x(power) }
  }

  rows
}

fn times_x(polynomial: [u64; 4]) -> [u64; 4] {
  var product = [u64(0); 4], carry: u64 = 0
  for word in 0..4 {
    product[word] = (polynomial[word] <<% 1) | carry
    if polynomial[3] >> 63 == 1 { product[word] ^= characteristic[word] }
    carry = polynomial[word] >> 63
  }

  product
}

// Lane k starts where `rng` will be after k stretches.
inline fn spread(rng: Rng) -> Generators {
  (a, b, c, d) = rng.stand_in()
  zeros = [u64(0); lanes]
  var next = Generators { a: [a; lanes], b: [b; lanes], c: [c; lanes], d: [d; lanes] }
  var sum = Generators { a: zeros, b: zeros, c: zeros, d: zeros }
  for word in jumps {
    var terms = word
    for _ in 0..64 {
      for k in 0..lanes {
        mask = u64(0) -% (terms[k] & 1)
        terms[k] >>= 1
        sum.a[k] ^= next.a[k] & mask
        sum.b[k] ^= next.b[k] & mask
        sum.c[k] ^= next.c[k] & mask
        sum.d[k] ^= next.d[k] & mask
      }

      next.advance()
    }
  }

  sum
}

// Each word holds two numbers.
spec fn is_pair_below(pair: u64, count: u32) -> Bool {
  u32.wrap(pair) < count and pair >> 32 < count
}

spec fn are_below(rows: [Row; lanes], count: u32) -> Bool {
  every row in 0..lanes {
    every k in 0..lanes { is_pair_below(rows[row][k], count) }
  }
}

// Three shuffles of eight rows transpose them.
inline fn shuffled(rows: [Row; lanes]) -> [Row; lanes] {
  claim every count: u32 {
    if are_below(rows, count) { are_below(result, count) }
  }

  var out = [[u64(0); lanes]; lanes]
  for row in 0..4 {
    for k in 0..4 {
      out[2 * row][2 * k] = rows[row][k]
      out[2 * row][2 * k + 1] = rows[row + 4][k]
      out[2 * row + 1][2 * k] = rows[row][k + 4]
      out[2 * row + 1][2 * k + 1] = rows[row + 4][k + 4]
    }
  }

  out
}

// `below` draws again if the low 64 bits of its product are very small, which would shift all the
// later draws. If that may have happened, which is once in 2^32 draws, this returns false and
// leaves `rng` as it was.
simd fn fill_block<T: Plain>(
  edit pages: [T],
  first: u32,
  count: u32,
  edit rng: Rng,
  item: fn(u32) -> T,
) -> Bool {
  require pages.size == block_size
  proved require count >= 1
  claim every page in pages { is_among(page, first, count, item) }

  simd512.enable()
  var generators = spread(rng), least = [u64.max_value(); lanes]
  for at in 0..stretch by 2 * lanes {
    // Each lane has filled its stretch as far as `at`.
    invariant every i, page in pages {
      if i % stretch < at { is_among(page, first, count, item) }
    }

    var pairs = [[u64(0); lanes]; lanes]
    for row in 0..lanes {
      invariant are_below(pairs, count)

      even = generators.next_scaled(count)
      odd = generators.next_scaled(count)
      for k in 0..lanes {
        pairs[row][k] = (even[k] >> 32) | (odd[k] & 0xffff_ffff_0000_0000)
        least[k] = min(least[k], u64(u32.wrap(even[k])) * u64(u32.wrap(odd[k])))
      }
    }

    by_lane = shuffled(shuffled(shuffled(pairs)))
    for lane in 0..lanes {
      invariant every i, page in pages {
        if i % stretch < at or (i % stretch < at + 2 * lanes and i / stretch < lane) {
          is_among(page, first, count, item)
        }
      }

      var numbers = [u32(0); 2 * lanes]
      for k in 0..lanes {
        invariant every number in numbers { number < count }

        numbers[2 * k] = u32.wrap(by_lane[lane][k])
        numbers[2 * k + 1] = u32(by_lane[lane][k] >> 32)
      }

      for k in 0..2 * lanes { pages[lane * stretch + at + k] = item(first + numbers[k]) }
    }
  }

  if least.has(0) { return false }
  last = lanes - 1
  state = (generators.a[last], generators.b[last], generators.c[last], generators.d[last])
  rng = Rng.from_stand_in(state) else panic("a generator never reaches an invalid state")
  true
}
