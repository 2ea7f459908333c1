// For proofs only: what's in a layer's swap, and the transfers that it took to get there. The code
// keeps only counts, which are proved equal to these.
import ./pages { Page }
import ./roster { are_distinct }

pub spec type Swap {
  pub readonly pages: SpecSet<Page> = SpecSet<Page>(),
  pub readonly writes: Int = 0,
  pub readonly reads: Int = 0,
}

pub spec fn Swap.empty() -> Swap { Swap {} }

pub spec fn Swap.has(self, page: Page) -> Bool { @pages.has(page) }

pub spec fn Swap.after_writing(self, page: Page) -> Swap {
  require not @has(page)

  Swap { ..self, pages: @pages.with_key(page), writes: @writes + 1 }
}

// Needing a page is a fault only if it's in swap, and then it's there no longer.
pub spec fn Swap.after_needing(self, page: Page) -> Swap {
  Swap { ..self, pages: @pages.without(page), reads: @reads + Int(@has(page)) }
}

pub spec fn Swap.after_needing_all(self, needed: [Page]) -> Swap {
  opaque

  require are_distinct(needed)
  claim every page: Page { result.has(page) == (@has(page) and not needed.has(page)) }
  claim result.writes == @writes and result.reads == @reads + needed.count(page => @has(page))
  claim result.pages.size() == @pages.size() - (result.reads - @reads)

  last = needed.last() else return self
  @after_needing_all(needed[..needed.size - 1]).after_needing(last)
}

// Nobody wants the page any more, so it isn't read.
pub spec fn Swap.after_dropping(self, page: Page) -> Swap {
  Swap { ..self, pages: @pages.without(page) }
}

pub spec fn Swap.with_names_exchanged(self, a: Page, b: Page) -> Swap {
  Swap { ..self, pages: exchanged(@pages, a, b) }
}

// The guest's writes to its swap, and how many of them were of a frame that was in the host's.
pub spec data GuestWrites { all: Int = 0, twice: Int = 0 }

pub spec fn exchanged(pages: SpecSet<Page>, a: Page, b: Page) -> SpecSet<Page> {
  opaque

  claim result.size() == pages.size()
  claim every page: Page { result.has(page) == pages.has(mirrored(page, a, b)) }

  if pages.has(a) == pages.has(b) { return pages }
  if pages.has(a) { pages.without(a).with_key(b) } else { pages.without(b).with_key(a) }
}

pub spec fn mirrored(page: Page, a: Page, b: Page) -> Page {
  if page == a { b } else if page == b { a } else { page }
}

pub spec fn with_all(pages: SpecSet<Page>, more: [Page]) -> SpecSet<Page> {
  opaque

  claim every page: Page { result.has(page) == (pages.has(page) or more.has(page)) }

  pages.union(SpecSet.of(more))
}

pub spec fn without_all(pages: SpecSet<Page>, fewer: [Page]) -> SpecSet<Page> {
  opaque

  claim every page: Page {
    result.has(page) == (pages.has(page) and not fewer.has(page))
  }

  pages.difference(SpecSet.of(fewer))
}
