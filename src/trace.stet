// The pages of a recorded trace, which can have millions of lines.

// The pages of one guest's single touches, from one piece of the scenario. Each is kept as its
// distance from the lowest, in as few bits as the highest needs.
pub type Chunk {
  pub readonly size: Size,
  pub readonly lowest: Int,
  spread: Int,
  words: List<u64>,  // With one to spare, so that any page can be read from two.
}

pub fn Chunk.of(pages: [Int]) -> Chunk {
  lowest = pages.min() else 0
  spread = (pages.max() else 0) - lowest
  width = spread.bit_width()
  var words = List.filled(pages.size * width / 64 + 2, u64(0))
  for at, page in pages {
    (word, shift) = (at * width / 64, at * width % 64)
    distance = u64(page - lowest)
    words[word] |= distance <<% shift
    words[word + 1] = (distance >> 1) >> (63 - shift)
  }

  Chunk { size: pages.size, lowest, spread, words }
}

pub fn Chunk.highest(self) -> Int { @lowest + @spread }

pub inline fn Chunk.get(self, at: Size) -> Int {
  width = @spread.bit_width()
  (word, shift) = (at * width / 64, at * width % 64)
  bits = (@words[word] >> shift) | ((@words[word + 1] <<% 1) <<% (63 - shift))
  @lowest + Int(bits & ((u64(1) << width) - 1))
}

pub fn Chunk.list(self) -> List<Int> { List.filled_by(@size, at => @get(at)) }

// Adds the same amount to every page.
pub fn Chunk.shift(edit self, amount: Int) { @lowest += amount }

test "a chunk gives back its pages" (drawn: List<u64>, bits: u8) {
  pages = drawn.map(number => Int(number >> (1 + Int(bits) % 63)))
  expect Chunk.of(pages).list() == pages
}
