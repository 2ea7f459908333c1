import ./workload { Excerpt }

fn packed(ranges: [(Int, Int)]) -> List<(Int, Int)> {
  var steps = ranges.map(((from, to)) => {
    Step { ticks: Range { from: 0, to: 1 }, action: :touch, pages: Range { from, to } }
  })

  var chunks = List<Chunk>()
  pack(edit steps, edit chunks)
  steps.map(step => (step.pages.from, step.pages.to))
}

test "only the pages that are named count toward the limit" {
  top = Int.max_value()
  expect packed([(top - 1, top), (1, max_pages)])
    == [(max_pages - 1, max_pages), (0, max_pages - 1)]
  expect packed([(top - 1, top), (0, max_pages)]) fails TooManyPages {}
}

type Few = Int where 0 <= it < 12

test "a page's new number is how many named pages come before it" (drawn: List<(Few, Few)>) {
  ranges = drawn.map(((start, more)) => (8 * start, 8 * start + 1 + more))
  var named = Set<Int>()
  for (from, to) in ranges {
    for page in from..to { named.add(page) }
  }

  expect packed(ranges) == ranges.map(((from, to)) => {
    (named.count(page => page < from), named.count(page => page < to))
  })
}

// Packs a range and a trace, and returns the range's first page and the trace's pages.
fn packed_trace(range: Range, pieces: [List<Int>]) -> (Int, List<Int>) {
  ticks = Range { from: 0, to: 1 }
  replay = Step { ticks, action: :replay(Excerpt { chunk: 0, start: 0, size: 1 }), pages: range }
  var steps: List<Step> = [Step { ticks, action: :touch, pages: range }, replay]
  var chunks = pieces.map(pages => Chunk.of(pages))
  pack(edit steps, edit chunks)
  numbers = chunks.flat_map(chunk => chunk.list())
  expect steps[0].pages.size() == range.size()
  expect numbers.all(number => steps[1].pages.from <= number < steps[1].pages.to)
  (steps[0].pages.from, numbers)
}

test "a trace's pages stay apart, and keep their places in a range" (drawn: List<u8>, start: u8) {
  stride = each(1, 1 << 40)
  pages = [7] + drawn.map(number => Int(number) % (1 + drawn.size) * stride)
  range = Range { from: start / 16 * stride, to: start / 16 * stride + 5 }
  (first, numbers) = packed_trace(range, pages.chunks(10).map(part => copy part))
  for at, page in pages {
    expect numbers.find(numbers[at]) == pages.find(page)
    if range.from <= page < range.to {
      expect numbers[at] - first == page - range.from
    } else {
      expect not first <= numbers[at] < first + 5
    }
  }
}

test "the gaps in a trace don't count toward the limit" {
  range = Range { from: 100, to: 100 + max_pages - 2 }
  expect packed_trace(range, [[1, 3, 1]]) == (0, [max_pages - 2, max_pages - 1, max_pages - 2])
  expect packed_trace(range, [[1, 3, 2]]) fails TooManyPages {}
}
