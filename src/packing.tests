fn packed(spans: [(Int, Int)]) -> List<(Int, Int)> {
  var steps = spans.map(((from, to)) => {
    Step { ticks: Span { from: 0, to: 1 }, action: :touch, pages: Span { from, to } }
  })

  pack(edit steps)
  steps.map(step => (step.pages.from, step.pages.to))
}

test "only the pages that are named count toward the limit" {
  top = Int.max_value()
  expect packed([(top - 1, top), (1, max_pages)])
    == [(max_pages - 1, max_pages), (0, max_pages - 1)]
  expect packed([(top - 1, top), (0, max_pages)]) fails TooManyPages {}
}

type Few = Int where 0 <= it < 12

test "a page's new number is how many named pages come before it" (drawn: List<(Few, Few)>) {
  spans = drawn.map(((start, more)) => (8 * start, 8 * start + 1 + more))
  var named = Set<Int>()
  for (from, to) in spans {
    for page in from..to { named.add(page) }
  }

  expect packed(spans) == spans.map(((from, to)) => {
    (named.count(page => page < from), named.count(page => page < to))
  })
}
