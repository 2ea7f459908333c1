// Closes the gaps between the pages that a workload names, so that a trace of real addresses needs
// a page table only as large as the memory that it covers.
import ./pages { max_pages }
import ./workload { Span, Step }

pub data TooManyPages {}

// Renumbers the pages from 0, keeping their order.
pub fn pack(edit steps: [Step]) {
  var order = List.filled_by(steps.size, at => at)
  order.sort_by_int(at => steps[at].pages.from)
  var covered_to = 0, skipped = 0
  for at in order {
    Span { from, to } = steps[at].pages
    if from > covered_to { skipped += from - covered_to }
    covered_to = max(covered_to, to)
    steps[at].pages = Span { from: from - skipped, to: to - skipped }
  }

  if covered_to - skipped > max_pages { fail TooManyPages {} }
}
