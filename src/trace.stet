// The pages of a recorded trace, which can have millions of lines.

// The pages of one guest's single touches, from one piece of the scenario. Each is kept as its
// distance from the lowest, in as few bits as the highest needs.
pub type Chunk {
  pub readonly size: Size,
  pub readonly lowest: Int,
  spread: Int,
  words: List<u64>,  // With one to spare, so that any page can be read from two.
}

pub fn Chunk.of(pages: [Int]) -> Chunk {
  var chunk = Chunk { size: 0, lowest: 0, spread: 0, words: [] }
  chunk.assign(pages)
  chunk
}

// Replaces the pages, and reuses their memory.
pub simd fn Chunk.assign(edit self, pages: [Int]) {
  var lowest = pages.first() else 0, highest = lowest
  for page in pages { (lowest, highest) = (min(lowest, page), max(highest, page)) }
  width = (highest - lowest).bit_width()
  @words.clear()
  @words.grow_to(pages.size * width / 64 + 2, 0)
  var bit: Size = 0
  for page in pages {
    distance = u64(page - lowest)
    @words[bit >> 6] |= distance <<% (bit & 63)
    @words[(bit >> 6) + 1] = (distance >> 1) >> (63 - (bit & 63))
    bit += width
  }

  (@size, @lowest, @spread) = (pages.size, lowest, highest - lowest)
}

pub fn Chunk.highest(self) -> Int { @lowest + @spread }

// Fills `out` with the pages from `start` on.
pub inline fn Chunk.read<T>(self, start: Size, edit out: [T], item: fn(Int) -> T) {
  require start + out.size <= @size

  width = @spread.bit_width()
  mask = (u64(1) << width) - 1
  var bit = start * width
  for edit page in out {
    low = @words[bit >> 6] >> (bit & 63)
    high = (@words[(bit >> 6) + 1] <<% 1) <<% (63 - (bit & 63))
    page = item(@lowest + Int((low | high) & mask))
    bit += width
  }
}

pub simd fn Chunk.list(self) -> List<Int> {
  var pages = List.filled(@size, 0)
  @read(0, edit pages, page => page)
  pages
}

// Adds the same amount to every page.
pub fn Chunk.shift(edit self, amount: Int) { @lowest += amount }

test "a chunk gives back its pages" (drawn: List<u64>, bits: u8) {
  pages = drawn.map(number => Int(number >> (1 + Int(bits) % 63)))
  expect Chunk.of(pages).list() == pages
}
