// For proofs only: a row of pages, none of which comes twice.
import ./pages { Page }

pub spec fn are_distinct(pages: [Page]) -> Bool {
  every at in 0..pages.size {
    every earlier in 0..at { pages[earlier] != pages[at] }
  }
}

pub spec type Roster { pub readonly pages: List<Page> }
  claim are_distinct(@pages)

pub spec fn Roster.of(pages: [Page]) -> Roster {
  require are_distinct(pages)
  claim result.pages == pages

  Roster { pages }
}

// Returns -1 for a page that isn't there.
pub spec fn Roster.position(self, page: Page) -> Int {
  opaque

  claim -1 <= result < @pages.size and (result == -1 or @pages[result] == page)
  claim every at, other in @pages { (other == page) == (at == result) }

  @pages.find_where(other => other == page) else -1
}

pub spec fn Roster.has(self, page: Page) -> Bool { @position(page) >= 0 }

// Puts a page at a position, or just past the last. The one that was there is dropped.
pub spec fn Roster.with_page_at(self, at: Int, page: Page) -> Roster {
  opaque

  require 0 <= at <= @pages.size, not @has(page) or @position(page) == at
  claim result.pages.size == max(@pages.size, at + 1)
  claim every i, other in result.pages {
    other == if i == at { page } else { @pages[i] }
  }

  claim every other: Page {
    result.position(other)
      == if other == page { at } else if @position(other) == at { -1 } else { @position(other) }
  }

  Roster { pages: if at == @pages.size { @pages + [page] } else { @pages.with_item_at(at, page) } }
}

pub spec fn Roster.exchanged(self, a: Int, b: Int) -> Roster {
  opaque

  require 0 <= a < @pages.size, 0 <= b < @pages.size
  claim result.pages.size == @pages.size
  claim every at, page in result.pages { page == @pages[mirrored(at, a, b)] }
  claim every page: Page { result.position(page) == mirrored(@position(page), a, b) }

  Roster { pages: @pages.with_item_at(a, @pages[b]).with_item_at(b, @pages[a]) }
}

pub spec fn mirrored(at: Int, a: Int, b: Int) -> Int {
  if at == a { b } else if at == b { a } else { at }
}

pub spec fn Roster.without_last(self) -> Roster {
  opaque

  require @pages.size > 0
  claim result.pages.size == @pages.size - 1
  claim every at, page in result.pages { page == @pages[at] }
  claim every page: Page {
    result.position(page) == if @position(page) == @pages.size - 1 { -1 } else { @position(page) }
  }

  Roster { pages: @pages[..@pages.size - 1] }
}

pub spec fn Roster.followed_by(self, more: [Page]) -> Roster {
  opaque

  require are_distinct(more), every page in more { not @has(page) }
  claim result.pages == @pages + more
  claim every page: Page { result.has(page) == (@has(page) or more.has(page)) }

  Roster { pages: @pages + more }
}

// If a page below `end` is missing, the roster is shorter than that.
pub proof fn has_room(roster: Roster, missing: Page, end: Int) {
  require Int(missing) < end,
    not roster.has(missing),
    every page: Page {
      if roster.has(page) { Int(page) < end }
    }

  claim roster.pages.size < end

  prove every page in roster.pages { roster.has(page) }

  pigeonhole_in_range(roster.pages + [missing], page => Int(page), 0, end)
}
